// What a wait for a lock is recorded as, and how the records are shown.

import unicode

// A lock that a thread waited for. A directory's path is the one by which the thread reached it,
// and a file's is the one by which it was opened.
pub type Place = directory(Text) | file(Text) | group(Size)

Place is Shown {
  fn text(self) -> Text {
    match self {
      :directory(path) => "directory {path}"
      :file(path) => "file {path}"
      :group(number) => "group {number}"
    }
  }
}

// All of one thread's waits at one place.
pub data Waits { thread: Text, place: Place, count: Size, total: Duration, longest: Duration }

// Where threads waited, with the longest total first. It prints as a table.
pub data Report { rows: List<Waits> }

// A thread's name, and a place.
internal type RowKey = (Text, Place)

// Adds up waits as they happen.
internal type Tally { rows: Map<RowKey, Waits> = Map() }
  claim every key, row in @rows { key.0 == row.thread and key.1 == row.place }

internal fn Tally.new() -> Tally { Tally {} }

internal fn Tally.add_wait(edit self, thread: Str, place: Place, time: Duration) {
  claim every key: RowKey {
    @count(key) == (old self).count(key) + Int(key.0 == thread and key.1 == place)
  }

  @add(Waits { thread, place, count: 1, total: time, longest: time })
}

internal fn Tally.add_all(edit self, other: Tally) {
  claim every key: RowKey { @count(key) == (old self).count(key) + other.count(key) }

  for _, waits in other.rows { @add(waits) }
}

fn Tally.add(edit self, waits: Waits) {
  claim every key: RowKey { @count(key) == (old self).count(key) + waits.count_for(key) }

  key = (copy waits.thread, copy waits.place)
  if edit @rows.get(key) is some(row) {
    row.count += waits.count
    row.total += waits.total
    row.longest = max(row.longest, waits.longest)
  } else {
    @rows[key] = waits
  }
}

internal fn Tally.report(self) -> Report {
  claim every key: RowKey { result.count(key) == @count(key) }

  var rows = @rows.values()
  rows.sort_with((a, b) => a.total > b.total)
  Report { rows }
}

Report is Shown {
  fn text(self) -> Text {
    if @rows.is_empty() { return "No thread waited." }
    var lines: List<List<Text>> = [["thread", "waited for", "times", "total", "longest"]]
    for row in @rows {
      lines.push([row.thread, "{row.place}", "{row.count}", "{row.total}", "{row.longest}"])
    }

    unicode.format_table(lines, [:left, :left, :right, :right, :right]).trim_end()
  }
}

// How many times a thread waited at a place.
internal spec fn Report.count(self, key: RowKey) -> Int { @rows.sum(row => row.count_for(key)) }

internal spec fn Tally.count(self, key: RowKey) -> Int {
  @rows.values().sum(row => row.count_for(key))
}

spec fn Waits.count_for(self, key: RowKey) -> Int {
  if @thread == key.0 and @place == key.1 { @count } else { 0 }
}
