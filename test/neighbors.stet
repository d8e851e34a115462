// Times one thread's appends, while others work on files with the same home, or watch its file.

import cores
import groupfs { Device, Report, Session }
import io
import ./support/checks { check, check_in_some_try, skip_if_short_of_cores, threads }
import ./support/progress { Outcome, Progress, Workers }
import ./support/trees { set_up }

const appends = 10_000_000
const tries = 5

// Returns how many nanoseconds a small append to a feed takes, while three other threads append
// large records to feeds on every `step`th file after it.
fn time_beside_feeds(step: Size) -> Int {
  with groupfs.Volume = groupfs.format(Device { blocks_per_group: 1 << 19 }),
      Workers = Progress.new(threads - 1) {
    var first = set_up(["/live", "/archive"])
    for n in 0..64 { first.create("/live/{n}").close() }
    feed = first.open_feed("/live/0", "/archive", 1 << 40)
    first.append_to_feed(feed, "x")
    cores.each(threads, thread => {
      var session = Session.new()
      if thread > 0 {
        own = session.open_feed("/live/{thread * step}", "/archive", 1 << 40)
        for _ in 0..100_000 { session.append_to_feed(own, [u8(7); 9000]) }
        return Workers.finish(thread, Outcome {})
      }

      var count = 0
      start = Clock.monotonic()
      while count == 0 or Workers.are_busy() {
        for _ in 0..1000 { session.append_to_feed(feed, "12345678") }
        count += 1000
      }

      time_per_thousand = (Clock.monotonic() - start) * 1000 / count
      Workers.finish(thread, Outcome { time: time_per_thousand })
    })

    Workers.outcome_of(0).time.micros()
  }
}

fn median(times: [Int]) -> Int { times.sorted()[times.size / 2] }

fn separate_feeds_keep_apart() -> Bool {
  runs = List.filled_by(5, _ => (time_beside_feeds(step: 1), time_beside_feeds(step: 16)))
  (apart, time) = (median(runs.map(run => run.0)), median(runs.map(run => run.1)))
  Log.line("an append: {time} ns with one home, and {apart} ns with four")
  time * 4 <= apart * 5
}

// Returns how long ten million appends take while some readers keep asking whether the file is
// sealed, and the report.
fn time_among_readers(readers: Size, is_feed: Bool) -> (Duration, Report) {
  with groupfs.Volume = groupfs.format(Device { blocks_per_group: 8192 }),
      Workers = Progress.new(1) {
    var first = set_up(["/live", "/archive"])
    first.create("/live/fx").close()
    feed = if is_feed { some(first.open_feed("/live/fx", "/archive", 1 << 30)) } else { none }
    cores.each(1 + readers, thread => {
      var session = Session.new("t{thread}")
      file = session.open("/live/fx")
      while thread > 0 and Workers.are_busy() {
        for _ in 0..1000 { check(not file.is_sealed(), "the file isn't sealed") }
      }

      if thread > 0 { return }
      start = Clock.monotonic()
      for _ in 0..appends {
        if feed is some(open) {
          session.append_to_feed(open, "12345678")
        } else {
          session.append(file, "12345678")
        }
      }

      Workers.finish(thread, Outcome { time: Clock.monotonic() - start })
    })

    (Workers.outcome_of(0).time, groupfs.take_wait_report())
  }
}

fn reports_a_watched_writer(is_feed: Bool) -> Bool {
  (alone, lone_report) = time_among_readers(0, is_feed)
  check(lone_report.rows == [], "a writer that's alone has no row")
  (time, report) = time_among_readers(threads - 1, is_feed)
  rows = report.rows.filter(row => row.thread == "t0" and row.place == :file("/live/fx"))
  (told, lost) = (rows.sum(row => row.total.ms()), (time - alone).ms())
  Log.line("a watched writer: {told} of {lost} ms, and {alone.ms()} ms alone")
  time <= alone * 2 or 3 * told >= lost
}

fn main() {
  if skip_if_short_of_cores() { return }
  _turn = io.lock("test/")  // The scripts take turns, since some of them time every core.
  check_in_some_try(
    "feeds whose files have one home don't hold each other up",
    separate_feeds_keep_apart,
    tries,
  )
  for is_feed in [true, false] {
    what = "the report has a third of the time that a writer lost to readers"
    check_in_some_try(what, () => reports_a_watched_writer(is_feed), tries)
  }
}
