// Runs swaps on real threads, at full size and under real limits.

import cores
import groupfs { Device, Session }
import io
import tasks
import ./support/checks { check }
import ./support/progress { Outcome, Progress, Workers }
import ./support/trees { set_up, shuffle_directories }

const device = Device { groups: 16, blocks_per_group: 8192 }
const workers = 3

fn text_of(session: Session, path: Str) -> Text { session.read(session.open(path)).utf8_lossy() }

fn record(thread: Int, count: Int) -> Text { "{thread} {count}".pad_end(64) }

fn swap_the_archive_of_a_busy_feed() {
  var first = set_up(["/live", "/archive", "/next"])
  feed = first.open_feed("/live/fx", "/archive", 640)
  cores.each(workers + 2, thread => {
    var session = Session.new()
    if thread < workers {
      positions = List.filled_by(30_000, n => {
        session.append_to_feed(feed, record(thread, n)) catch problem {
          panic("refused: {problem}")
        }
      })

      Workers.finish(thread, Outcome { positions })
    } else if thread == workers {
      while Workers.are_busy() { session.rotate_feed(feed) }
    } else {
      while Workers.are_busy() { session.swap("/archive", "/next") }
    }
  })

  files = read_both_archives(first) + [text_of(first, "/live/fx")]
  check(files.sum(file => file.size) == 90_000 * 64, "no record is extra")
  for thread in 0..workers {
    for n, at in Workers.outcome_of(thread).positions {
      check(files[at.number - 1][at.offset..].starts_with(record(thread, n)), "it's in place")
    }
  }
}

// Returns what each archived file has, in the order of their numbers.
fn read_both_archives(session: Session) -> List<Text> {
  var found = List<(Text, Text)>()
  for directory in ["/archive", "/next"] {
    for listed in session.list(directory) {
      found.push((listed.name, text_of(session, "{directory}/{listed.name}")))
    }
  }

  found.sort()
  for n, (name, _) in found {
    check(name == "fx.{(n + 1).zero_pad(6)}", "each number is used once")
  }

  found.map(((_, text)) => copy text)
}

fn set_up_pair() -> Session {
  var session = set_up(["/a", "/b"])
  session.append(session.create("/a/x"), "one")
  session.append(session.create("/b/y"), "two!")
  session
}

fn swap_pair(thread: Int, times: Size) {
  session = Session.new()
  (path, other) = if thread == 0 { ("/b/y", "/a/x") } else { ("/a/x", "/b/y") }
  for _ in 0..times {
    session.swap(path, other) catch problem { panic("a swap failed: {problem}") }
  }
}

fn check_and_clear_pair(session: Session) {
  paths = ["/a/x", "/b/y"]
  check(paths.map(path => text_of(session, path)).sorted() == ["one", "two!"], "each has a name")
  for path in paths { session.remove(path) }
  usage = groupfs.usage()
  check(usage.files == 0 and usage.free_blocks.sum() == 131_072, "every block is free")
}

fn swap_one_pair_from_three_threads() {
  first = set_up_pair()
  cores.each(workers + 1, thread => {
    if thread < workers {
      swap_pair(thread, 10_001)
      return Workers.finish(thread, Outcome {})
    }

    session = Session.new()
    while Workers.are_busy() {
      for path in ["/a/x", "/b/y"] { session.open(path).close() }
    }
  })

  check(text_of(first, "/a/x") == "two!" and text_of(first, "/b/y") == "one", "each swap counted")
  stop_by_cpu_time(first, workers)
}

// Several threads are mostly stopped as they wait, and a single one in the middle of its changes.
fn stop_by_cpu_time(outside: Session, threads: Size) {
  stops = cores.map(List.filled_by(threads, thread => thread), thread => {
    var stopped = 0
    for _ in 0..100 {
      tasks.isolated(tasks.Limits { cpu: :total(1ms) }, () => {
        swap_pair(thread, 10_000)
      }) catch tasks.StopReport(report) {
        check(report.reason is :cpu, "it was the limit that stopped the thread")
        stopped += 1
      }
    }

    stopped
  })

  Log.line("{stops.sum()} of {100 * threads} runs were stopped")
  check_and_clear_pair(outside)
}

// Under the smallest limits, each of a stopped thread's cleanups is stopped after every step too.
fn stop_by_memory(memory: Size) {
  outside = set_up_pair()
  tasks.isolated(tasks.Limits { memory }, () => swap_pair(0, 3)) catch tasks.StopReport(report) {
    check(report.reason is :memory, "it was the limit that stopped the thread")
  }

  check_and_clear_pair(outside)
}

fn swap_directories_at_random() {
  successes = shuffle_directories([2, 2, 2, 2], swappers: workers)
  check(successes[..workers].sum() > 1000, "many swaps succeeded")
}

// A file that fills the device is swapped with a large directory, each at the bottom of a deep
// tree.
fn swap_the_largest() {
  var session = Session.new(), left = "", right = ""
  for _ in 0..2000 {
    left.add("/l")
    right.add("/r")
    for path in [left[..], right[..]] { session.make_directory(path) }
  }

  session.make_directory("/many")
  for n in 0..100_000 { session.create("/many/{n}").close() }
  session.append(session.create("{left}/f"), List.filled(64 << 20, u8(7)))
  before = groupfs.usage()
  session.swap("/many", right)
  session.swap("{left}/f", right)
  check(session.list("{left}/f").size == 100_000, "the directory has all of its names")
  check(session.open(right).size() == 64 << 20, "the file has all of its bytes")
  check(groupfs.usage() == before and before.free_blocks.sum() == 0, "the device is just as full")
}

fn main() {
  _turn = io.lock("test/")  // The scripts take turns, since some of them time every core.
  with groupfs.Volume = groupfs.format(device), Workers = Progress.new(workers) {
    swap_the_archive_of_a_busy_feed()
  }

  with groupfs.Volume = groupfs.format(device), Workers = Progress.new(workers) {
    swap_one_pair_from_three_threads()
  }

  with groupfs.Volume = groupfs.format(device) { stop_by_cpu_time(set_up_pair(), threads: 1) }
  for memory in 20..8000 by 20 {
    with groupfs.Volume = groupfs.format(device) { stop_by_memory(memory) }
  }

  with groupfs.Volume = groupfs.format() { swap_directories_at_random() }
  with groupfs.Volume = groupfs.format() { swap_the_largest() }
}
