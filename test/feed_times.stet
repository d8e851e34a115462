// Times threads that each have a feed, against ordinary files and against a single thread.

import cores
import groupfs { Device, Session }
import io
import ./support/checks { check, check_in_some_try, skip_if_short_of_cores, threads }
import ./support/trees { set_up }

const device = Device { groups: 16, blocks_per_group: 8192 }
const records = 1_000_000
const megabyte = 1 << 20

fn write_to_own_feed(thread: Int, limit: Size, count: Size) {
  var session = Session.new()
  feed = session.open_feed("/live/{thread}", "/archive", limit)
  for _ in 0..count { session.append_to_feed(feed, [u8(7); 64]) }
}

fn rotate_by_hand(thread: Int) {
  var session = Session.new(), file = session.create("/live/{thread}")
  for n in 0..records {
    if n > 0 and n % (megabyte / 64) == 0 {
      file = session.rotate("/live/{thread}", "/archive/{thread}.{n}")
    }

    session.append(file, [u8(7); 64])
  }
}

// Returns how long some threads take on a new volume, where they have to archive so many files.
fn time_threads(
  count: Size,
  archived: Size,
  work: concurrent fn(Int) fails groupfs.Problem,
) -> Duration {
  first = set_up(["/live", "/archive"])
  start = Clock.monotonic()
  cores.each(count, work)
  time = Clock.monotonic() - start
  check(first.list("/archive").size == archived, "the archive has {archived} files")
  time
}

fn keeps_up_with_ordinary_files() -> Bool {
  by_hand = with groupfs.Volume = groupfs.format(device) {
    time_threads(threads, 244, thread => rotate_by_hand(thread))
  }

  time = with groupfs.Volume = groupfs.format(device) {
    time_threads(threads, 244, thread => write_to_own_feed(thread, megabyte, records))
  }

  Log.line("feeds: {time.ms()} ms, and {by_hand.ms()} ms by hand")
  time <= by_hand * 2
}

fn time_with_latency(count: Size) -> Duration {
  with groupfs.Volume = groupfs.format(Device { ..device, latency: 1ms }) {
    time_threads(count, 9 * count, thread => write_to_own_feed(thread, 640, 100))
  }
}

fn overlaps_with_latency() -> Bool {
  (alone, time) = (time_with_latency(1), time_with_latency(threads))
  Log.line("with latency: {time.ms()} ms, and {alone.ms()} ms alone")
  time * 2 <= alone * 3
}

fn main() {
  if skip_if_short_of_cores() { return }
  _turn = io.lock("test/")  // The scripts take turns, since some of them time every core.
  check_in_some_try("feeds take at most twice as long as files", keeps_up_with_ordinary_files)
  check_in_some_try("separate feeds overlap", overlaps_with_latency)
}
