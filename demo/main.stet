// Four capture threads append ticks to files of their own, and rotate them into an archive. The
// same work runs on a device with one allocation group and on one with four, to show where threads
// wait.

import cores
import groupfs { Device, Session }

const feeds: List<Text> = ["bonds", "equities", "futures", "fx"]

fn capture(feed: Str) {
  var session = Session.new(feed)
  live = "/live/{feed}.log"
  var file = session.create(live)
  for hour in 9..12 {
    for tick in 0..50 {
      session.append(file, "{feed} {hour}:00 tick {tick}".pad_end(255) + "\n")
    }

    file = session.rotate(live, "/archive/{feed}-{hour}.log")
  }
}

fn trading_day(groups: Size) {
  device = Device { groups, blocks_per_group: 1024 / groups, block_size: 256, latency: 1ms }
  with groupfs.Volume = groupfs.format(device) {
    var session = Session.new("main")
    session.make_directory("/live")
    session.make_directory("/archive")

    start = Clock.monotonic()
    cores.each(feeds.size, thread => capture(feeds[thread]))
    time = Clock.monotonic() - start

    archived = session.list("/archive").size
    Console.print("With {groups.with_noun("group", "groups")}: {archived} files in {time.ms()} ms")
    Console.print("{groupfs.take_wait_report()}\n")
  }
}

fn main() {
  trading_day(1)
  trading_day(4)
}
