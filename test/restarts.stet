// Reopens many feeds that share one large archive.

import groupfs { Device, Feed, Position, Session }
import io
import ./support/checks { check }

const device = Device { blocks_per_group: 65_536 }
const feed_count = 8000

fn open_symbol(edit session: Session, n: Int) -> Feed {
  session.open_feed("/live/sym{n}", "/archive", 64)
}

fn next_number(edit session: Session, n: Int) -> Size {
  feed = open_symbol(edit session, n)
  Position { number, offset } = session.append_to_feed(feed, [u8(7); 64])
  check(offset == 0, "each record has a file to itself")
  number
}

// Archives 100 files for each feed, and returns how long the appends took.
fn fill_archive(edit session: Session) -> Duration {
  for path in ["/live", "/archive"] { session.make_directory(path) }
  feeds = List.filled_by(feed_count, n => open_symbol(edit session, n))
  start = Clock.monotonic()
  for feed in feeds {
    for _ in 0..101 { session.append_to_feed(feed, [u8(7); 64]) }
  }

  Clock.monotonic() - start
}

// It gives up as soon as the time has run out, since a slow restart takes minutes.
fn reopen_within(time: Duration, edit session: Session) {
  start = Clock.monotonic()
  _feeds = List.filled_by(feed_count, n => {
    feed = open_symbol(edit session, n)
    check(Clock.monotonic() - start <= time, "reopening is as quick as archiving, at feed {n}")
    feed
  })

  Log.line("reopening: {(Clock.monotonic() - start).ms()} ms, and {time.ms()} ms to archive")
}

fn restart_with_live_files() {
  var session = Session.new()
  time = fill_archive(edit session)
  reopen_within(time, edit session)
  check(next_number(edit session, 7) == 102, "a feed goes on from its live file")
  for path in ["/live/sym7", "/archive/sym7.000101"] { session.remove(path) }
  check(next_number(edit session, 7) == 101, "only what's there counts")
}

fn restart_without_live_files() {
  var session = Session.new()
  time = fill_archive(edit session)
  for n in 0..feed_count { session.remove("/live/sym{n}") }
  reopen_within(time, edit session)
}

fn main() {
  _turn = io.lock("test/")  // The scripts take turns, since some of them time every core.
  with groupfs.Volume = groupfs.format(device) { restart_with_live_files() }
  with groupfs.Volume = groupfs.format(device) { restart_without_live_files() }
}
