// What a wait is recorded as, and how the records are shown.

import unicode

// What a thread waited for. A directory's path is the one by which the thread reached it,
// and a file's is the one by which it was opened.
pub type Place = directory(Text) | file(Text) | group(Size)

Place is Shown {
  fn text(self) -> Text {
    match self {
      :directory(path) => "directory {path}"
      :file(path) => "file {path}"
      :group(number) => "group {number}"
    }
  }
}

// One thread's waits at one place. Those for locks are all counted and timed. Those for latches are
// sampled, and have a row of their own that `is_estimate`. Its `total` stands for all of them, and
// its `count` and `longest` are of the few that were caught.
pub data Waits {
  thread: Text,
  place: Place,
  count: Size,
  total: Duration,
  longest: Duration,
  is_estimate: Bool = false,
}

// Where threads waited, with the longest total first. It prints as a table.
pub data Report { rows: List<Waits> }

// A thread's name, and a place.
internal type RowKey = (Text, Place)

// A wait that stands for `weight` like it. `start` is measured from any one fixed time. Only
// one that `is_meeting` shows that another thread was there, so the others can't start a row.
internal data Sample { start: Duration, wait: Duration, weight: Size, is_meeting: Bool }

// What some samples add up to, and when the first began and the last ended.
data Estimate { count: Size, total: Duration, longest: Duration, start: Duration, end: Duration }

// Adds up waits as they happen.
internal type Tally { rows: Map<RowKey, Waits> = Map(), estimates: Map<RowKey, Estimate> = Map() }
  claim every key, row in @rows {
    key.0 == row.thread and key.1 == row.place and not row.is_estimate
  }

internal fn Tally.new() -> Tally { Tally {} }

internal fn Tally.add_wait(edit self, thread: Str, place: Place, time: Duration) {
  claim every key: RowKey {
    @count(key) == (old self).count(key) + Int(key.0 == thread and key.1 == place)
  }

  @add(Waits { thread, place, count: 1, total: time, longest: time })
}

internal fn Tally.add_all(edit self, other: Tally) {
  claim every key: RowKey { @count(key) == (old self).count(key) + other.count(key) }

  for _, waits in other.rows { @add(waits) }
  for key, estimate in other.estimates { add_estimate(edit @estimates, key, estimate) }
}

internal fn Tally.add_sample(edit self, thread: Str, place: Place, sample: Sample) {
  claim identical(@rows, old @rows)

  // A meeting always gets a row, under the thread's name, and nothing else starts one.
  claim every key: RowKey {
    @estimates.has(key)
      == ((old @estimates).has(key) or (sample.is_meeting and key.0 == thread and key.1 == place))
  }

  Sample { start, wait, weight, is_meeting } = sample
  row: RowKey = (thread, place)
  if not is_meeting and not @estimates.has(row) { return }
  estimate = Estimate { count: 1, total: wait * weight, longest: wait, start, end: start + wait }
  add_estimate(edit @estimates, row, estimate)
}

fn add_estimate(edit estimates: Map<RowKey, Estimate>, take key: RowKey, more: Estimate) {
  if edit estimates.get(key) is some(sum) {
    sum.count += more.count
    sum.total += more.total
    sum.longest = max(sum.longest, more.longest)
    sum.start = min(sum.start, more.start)
    sum.end = max(sum.end, more.end)
  } else {
    estimates[key] = more
  }
}

// A thread can't have lost more time than passed while it was seen to wait.
fn Estimate.row(self, key: RowKey) -> Waits {
  claim result.is_estimate and result.total <= @end - @start

  total = min(@total, @end - @start)
  Waits { thread: key.0, place: key.1, count: @count, total, longest: @longest, is_estimate: true }
}

fn Tally.add(edit self, waits: Waits) {
  proved require not waits.is_estimate

  claim every key: RowKey { @count(key) == (old self).count(key) + waits.count_for(key) }

  key = (copy waits.thread, copy waits.place)
  if edit @rows.get(key) is some(row) {
    row.count += waits.count
    row.total += waits.total
    row.longest = max(row.longest, waits.longest)
  } else {
    @rows[key] = waits
  }
}

internal fn Tally.report(self) -> Report {
  claim every key: RowKey { result.count(key) == @count(key) }

  var rows = @rows.values()
  for key, estimate in @estimates { rows.push(estimate.row(key)) }
  rows.sort_with((a, b) => a.total > b.total)
  Report { rows }
}

Report is Shown {
  fn text(self) -> Text {
    if @rows.is_empty() { return "No thread waited." }
    var lines: List<List<Text>> = [["thread", "waited for", "times", "total", "longest"]]
    for row in @rows {
      (more, about) = if row.is_estimate { ("+", "about ") } else { ("", "") }
      (times, total) = ("{row.count}{more}", "{about}{row.total}")
      lines.push([row.thread, "{row.place}", times, total, "{about}{row.longest}"])
    }

    unicode.format_table(lines, [:left, :left, :right, :right, :right]).trim_end()
  }
}

// How many times a thread waited for the lock of a place.
internal spec fn Report.count(self, key: RowKey) -> Int { @rows.sum(row => row.count_for(key)) }

internal spec fn Tally.count(self, key: RowKey) -> Int {
  @rows.values().sum(row => row.count_for(key))
}

spec fn Waits.count_for(self, key: RowKey) -> Int {
  if @thread == key.0 and @place == key.1 and not @is_estimate { @count } else { 0 }
}
