// Runs feeds on real threads, at full size and under real limits.

import cores
import groupfs { Device, Feed, Position, Session }
import io
import tasks
import ./support/checks { check, threads }
import ./support/progress { Outcome, Progress, Workers }
import ./support/trees { set_up }

const device = Device { groups: 16, blocks_per_group: 8192 }
const records = 1_000_000
const megabyte = 1 << 20

// A record that has its thread and count over and over.
fn stamped(thread: Int, count: Int, size: Size) -> List<u8> {
  var record = List<u8>()
  for _ in 0..size / 8 { record.put_le64(u64(count * threads + thread)) }
  record
}

// Reads and removes each file that it finds in the archive, until the writers are done.
fn collect_archive() -> List<List<u8>> {
  session = Session.new()
  var files = List<List<u8>>()
  loop {
    is_last_pass = not Workers.are_busy()
    for listed in session.list("/archive") {
      check(listed.name == "fx.{(files.size + 1).zero_pad(6)}", "the numbers have no gap")
      file = session.open("/archive/{listed.name}")
      check(file.is_sealed(), "an archived file is sealed when it's first opened")
      files.push(session.read(file))
      session.remove(file.path)
    }

    if is_last_pass { return files }
  }
}

fn check_records(take files: List<List<u8>>) {
  check(files.size == 244 and files.all(file => file.size == megabyte), "244 files are full")
  session = Session.new()
  files.push(session.read(session.open("/live/fx")))
  check(files[244].size == 147_456, "the live file has the rest")
  for thread in 0..threads {
    positions = Workers.outcome_of(thread).positions
    check(positions.map(at => (at.number, at.offset)).is_sorted(), "its records are in order")
    for n, at in positions {
      check(files[at.number - 1][at.offset..].starts_with(stamped(thread, n, 64)), "it's in place")
    }
  }
}

fn share_a_feed_with_an_archiver() {
  var first = set_up(["/live", "/archive"])
  feed = first.open_feed("/live/fx", "/archive", megabyte)
  cores.each(threads + 2, thread => {
    var session = Session.new()
    if thread < threads {
      positions = List.filled_by(records, n => session.append_to_feed(feed, stamped(thread, n, 64)))
      Workers.finish(thread, Outcome { positions })
    } else if thread == threads {
      check_records(collect_archive())
    } else {
      while Workers.are_busy() { session.open("/live/fx").close() }
    }
  })

  rows = groupfs.take_wait_report().rows
  check(rows.any(row => row.place == :file("/live/fx")), "the report has waits for the feed")
}

fn has_whole_records(bytes: [u8]) -> Bool {
  bytes.size % 24 == 0 and bytes.chunks(24).all(record => record[..16] == record[8..])
}

// Checks the files of a closed feed with ten records to a file, and removes them.
fn check_and_clear(session: Session, what: Str) {
  for n in 1..=session.list("/archive").size {
    file = session.open("/archive/fx.{n.zero_pad(6)}")
    check(file.is_sealed(), "an archived file is sealed {what}")
    check(file.size() == 240 and has_whole_records(session.read(file)), "it has ten records {what}")
    session.remove(file.path)
  }

  for listed in session.list("/live") {
    path = "/live/{listed.name}"
    check(has_whole_records(session.read(session.open(path))), "live records are whole {what}")
    session.remove(path)
  }

  usage = groupfs.usage()
  check(usage.files == 0 and usage.free_blocks.sum() == 131_072, "every block is free {what}")
}

fn stop_writers(limits_of: concurrent fn(Int) -> tasks.Limits) {
  var first = set_up(["/live", "/archive"])
  feed = first.open_feed("/live/fx", "/archive", 240)
  stops = cores.map([0, 1, 2, 3], thread => {
    var stopped = 0
    for run in 0..100 {
      tasks.isolated(limits_of(run * threads + thread), () => {
        var session = Session.new()
        for n in 0..2000 {
          session.append_to_feed(feed, stamped(thread, run * 2000 + n, 24))
        }
      }) catch tasks.StopReport(report) {
        check(report.reason is :cpu | :memory, "it was the limit that stopped the thread")
        stopped += 1
      }
    }

    stopped
  })

  Log.line("{stops.sum()} of 400 runs were stopped, with {first.list("/archive").size} rotations")
  check(not first.open("/live/fx").is_sealed(), "there's still a live file")
  feed.close()
  check_and_clear(first, "after the stops")
}

// Here the thread that's stopped has the feed to itself, so its cleanups have to close it. Every
// sixteenth file has the same seat, so the live file has to leave home if the first has taken that.
fn stop_owner(memory: Size, is_seat_taken: Bool) {
  var outside = set_up(["/live", "/archive"])
  for n in 0..16 { outside.create("/live/{n}").close() }
  outside.append(outside.create("/live/fx"), stamped(0, 0, 9 * 24))
  neighbor = outside.open("/live/0")
  if is_seat_taken { outside.append(neighbor, stamped(0, 0, 24)) }
  start = Clock.monotonic()
  tasks.isolated(tasks.Limits { memory }, () => {
    var session = Session.new()
    feed = session.open_feed("/live/fx", "/archive", 240)
    for n in 0..25 { session.append_to_feed(feed, stamped(0, n, 24)) }
  }) catch tasks.StopReport(report) {
    check(report.reason is :memory, "it was the limit that stopped the thread")
  }

  what = "under a limit of {memory} bytes"
  check(Clock.monotonic() - start < 4s, "no cleanup hangs {what}")
  outside.open_feed("/live/fx", "/archive", 240).close()
  neighbor.close()
  check_and_clear(outside, what)
}

fn reopen_until_stopped(thread: Int) {
  for _ in 0..100 {
    tasks.isolated(tasks.Limits { cpu: :total(1ms) }, () => {
      var session = Session.new()
      for _ in 0..1000 {
        feed = session.open_feed("/live/{thread}", "/archive", 4)
        for _ in 0..3 { session.append_to_feed(feed, "abcd") }
      }
    }) catch tasks.StopReport(report) {
      check(report.reason is :cpu, "it was the limit that stopped the thread")
    }
  }

  Workers.finish(thread, Outcome {})
}

// Removes each file that it finds in the archive until the writers are done, and then the live
// ones.
fn check_numbers_of_reopened_feeds() {
  var session = Session.new(), found = [0; threads], is_last_pass = false
  while not is_last_pass {
    is_last_pass = not Workers.are_busy()
    for listed in session.list("/archive") {
      thread = listed.name[..1].to_int() else panic("a feed is named for its thread")
      found[thread] += 1
      check(listed.name == "{thread}.{found[thread].zero_pad(6)}", "each number comes once")
      session.remove("/archive/{listed.name}")
    }
  }

  for thread, last in found {
    feed = session.open_feed("/live/{thread}", "/archive", 4)
    check(session.append_to_feed(feed, "").number == last + 1, "the live file has the next number")
  }

  Log.line("reopened feeds archived {found.sum()} files")
  for thread in 0..threads { session.remove("/live/{thread}") }
  check(groupfs.usage().free_blocks.sum() == 131_072, "every block is free after the reopenings")
}

fn compete_for_a_name() {
  _ = set_up(["/archive", "/0", "/1", "/2", "/3", "/4", "/5", "/6", "/7"])
  cores.each(8, thread => {
    var session = Session.new()
    feed = some(session.open_feed("/{thread}/fx", "/archive", 4)) catch :in_use { none }
    positions: List<Position> = if feed is some(open) {
      [session.append_to_feed(open, "x")]
    } else {
      []
    }

    Workers.finish(thread, Outcome { positions })
    while Workers.are_busy() and tasks.sleep(1ms) is :woke {}
  })

  records_of = List.filled_by(8, thread => Workers.outcome_of(thread).positions)
  check(records_of.flatten().size == 1, "one thread gets the name")
  check(groupfs.usage().files == 1, "the others create nothing")
}

fn insist(edit session: Session, feed: Feed, record: [u8]) -> Position {
  loop {
    return session.append_to_feed(feed, record) catch :not_found { continue }
  }
}

fn cross_two_feeds() {
  var first = set_up(["/a", "/b"])
  feeds = [first.open_feed("/a/x", "/b", 8), first.open_feed("/b/y", "/a", 8)]
  cores.each(threads + 1, thread => {
    var session = Session.new()
    if thread < threads {
      feed = feeds[thread % 2]
      positions = List.filled_by(10_000, n => insist(edit session, feed, stamped(thread, n, 8)))
      return Workers.finish(thread, Outcome { positions })
    }

    while Workers.are_busy() {
      session.rename("/a", "/b/a")
      session.rename("/b/a", "/a")
    }
  })

  check(first.list("/a").size == 20_000 and first.list("/b").size == 20_000, "no file is extra")
  for thread in 0..threads {
    (live, archived) = [("/a/x", "/b/x"), ("/b/y", "/a/y")][thread % 2]
    for n, at in Workers.outcome_of(thread).positions {
      path = if at.number == 20_000 { "{live}" } else { "{archived}.{at.number.zero_pad(6)}" }
      check(first.read(first.open(path)) == stamped(thread, n, 8), "each record has its own file")
    }
  }
}

fn main() {
  _turn = io.lock("test/")  // The scripts take turns, since some of them time every core.
  with groupfs.Volume = groupfs.format(device), Workers = Progress.new(threads) {
    share_a_feed_with_an_archiver()
  }

  with groupfs.Volume = groupfs.format(device), Workers = Progress.new(threads) {
    cross_two_feeds()
  }

  with groupfs.Volume = groupfs.format(device) {
    stop_writers(_ => tasks.Limits { cpu: :total(1ms) })
  }

  with groupfs.Volume = groupfs.format(device) {
    stop_writers(run => tasks.Limits { memory: 20 + 30 * run })
  }

  with groupfs.Volume = groupfs.format(device), Workers = Progress.new(threads) {
    _ = set_up(["/live", "/archive"])
    cores.each(threads + 1, thread => {
      if thread < threads {
        reopen_until_stopped(thread)
      } else {
        check_numbers_of_reopened_feeds()
      }
    })
  }

  for _ in 0..200 {
    with groupfs.Volume = groupfs.format(device), Workers = Progress.new(8) { compete_for_a_name() }
  }

  for memory in 20..16_000 by 20 {
    for is_seat_taken in [false, true] {
      with groupfs.Volume = groupfs.format(device) { stop_owner(memory, is_seat_taken) }
    }
  }
}
