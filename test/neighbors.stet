// Times one thread's appends, while others work on files that have the same home.

import cores
import groupfs { Device, Session }
import io

const threads = 4

// Other programs can slow any one run, so a comparison of times may be made this often.
const tries = 5

locked port Others = Progress { finish, are_busy }

type Progress { busy: Size }

fn Progress.finish(edit self) { @busy -= 1 }

fn Progress.are_busy(self) -> Bool { @busy > 0 }

locked port Result = Stopwatch { set, nanoseconds }

type Stopwatch { value: Int = 0 }

fn Stopwatch.set(edit self, nanoseconds: Int) { @value = nanoseconds }

fn Stopwatch.nanoseconds(self) -> Int { @value }

fn check(holds: Bool, what: Str) {
  if holds { return }
  Log.line("expected that {what}")
  panic("a check failed")
}

// Returns how many nanoseconds a small append to a feed takes, while three other threads append
// large records to feeds on every `step`th file after it.
fn time_beside_feeds(step: Size) -> Int {
  with groupfs.Volume = groupfs.format(Device { blocks_per_group: 1 << 19 }),
      Others = Progress { busy: threads - 1 },
      Result = Stopwatch {} {
    var first = Session.new()
    for path in ["/live", "/archive"] { first.make_directory(path) }
    for n in 0..64 { first.create("/live/{n}").close() }
    feed = first.open_feed("/live/0", "/archive", 1 << 40)
    first.append_to_feed(feed, "x")
    cores.each(threads, thread => {
      var session = Session.new()
      if thread > 0 {
        own = session.open_feed("/live/{thread * step}", "/archive", 1 << 40)
        for _ in 0..100_000 { session.append_to_feed(own, [u8(7); 9000]) }
        return Others.finish()
      }

      var appends = 0
      start = Clock.monotonic()
      while appends == 0 or Others.are_busy() {
        for _ in 0..1000 { session.append_to_feed(feed, "12345678") }
        appends += 1000
      }

      Result.set((Clock.monotonic() - start).micros() * 1000 / appends)
    })

    Result.nanoseconds()
  }
}

fn median(times: [Int]) -> Int { times.sorted()[times.size / 2] }

fn check_separate_feeds() {
  for _ in 0..tries {
    runs = List.filled_by(5, _ => (time_beside_feeds(step: 1), time_beside_feeds(step: 16)))
    (apart, time) = (median(runs.map(run => run.0)), median(runs.map(run => run.1)))
    Log.line("an append: {time} ns with one home, and {apart} ns with four")
    if time * 4 <= apart * 5 { return }
  }

  check(false, "feeds whose files have one home don't hold each other up")
}

fn main() {
  if cores.count() < threads {
    return io.save(
      "{Env.get("SKIP_FILE") else "tmp/skipped"}",
      "it takes four cores to time four threads",
    )
  }

  _turn = io.lock("test/")  // The scripts take turns, since some of them time every core.
  check_separate_feeds()
}
