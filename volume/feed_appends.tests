import cores
import sim

const large = Device { groups: 16, blocks_per_group: 8192 }

with Volume = format(large)

// Returns a file's text, and whether it's sealed.
fn Session.state_of(self, path: Str) -> (Text, Bool) { (@text_of(path), @open(path).is_sealed()) }

test "a feed rotates before a record that would pass its limit" {
  with Volume = format(Device { ..large, latency: each(0s, 1ms) }) {
    var session = desk()
    feed = session.open_feed("/live/fx", "/archive", 10)
    long = "d".repeat(25)
    records: List<Str> = ["aaaa", "bbbbbb", "", "c", long, "", "e"]
    expect records.map(record => session.feed(feed, record))
      == [(1, 0), (1, 4), (1, 10), (2, 0), (3, 0), (3, 25), (4, 0)]
    expect session.names_in("/archive") == ["fx.000001", "fx.000002", "fx.000003"]
    expect session.state_of("/archive/fx.000001") == ("aaaabbbbbb", true)
    expect session.state_of("/archive/fx.000002") == ("c", true)
    expect session.state_of("/archive/fx.000003") == (long, true)
    expect session.state_of("/live/fx") == ("e", false)
    expect session.rotate_feed(feed) == 4
    expect session.rotate_feed(feed) is none
    expect session.feed(feed, "f") == (5, 0)
  }
}

test "a feed takes over a file, which is in use and then sealed" {
  var session = desk()
  for name in ["fx.000007", "fx.000041", "fx.99", "fxx.000900"] {
    session.create("/archive/{name}").close()
  }

  handle = session.create("/live/fx")
  session.append(handle, "old")
  feed = session.open_feed("/live/fx", "/archive", 5)
  expect session.feed(feed, "ab") == (42, 3)
  expect session.append(handle, "z") fails :in_use
  expect session.remove("/live/fx") fails :in_use
  expect session.rename("/live/fx", "/x") fails :in_use
  expect session.rotate("/live/fx", "/x") fails :in_use
  expect session.rename("/archive/fx.99", "/live/fx") fails :in_use
  expect session.open_feed("/live/fx", "/archive", 5) fails :in_use
  expect session.create("/live/fx") fails :exists

  expect session.feed(feed, "c") == (43, 0)
  expect handle.is_sealed() and session.read(handle) == "oldab".bytes
  for record in ["z", ""] { expect session.append(handle, record) fails :sealed }
  session.rename("/archive/fx.000042", "/x")
  expect session.open_feed("/x", "/archive", 5) fails :sealed

  feed.close()
  expect session.append(session.open("/live/fx"), "d") == 1
  session.remove("/live/fx")
}

test "an append that finds no space rotates nothing" {
  with Volume = format(Device { groups: 1, blocks_per_group: 2, block_size: 4 }) {
    var session = desk()
    feed = session.open_feed("/live/fx", "/archive", 4)
    expect session.feed(feed, "aaaa") == (1, 0)
    expect session.feed(feed, "bbbb") == (2, 0)
    expect session.feed(feed, "c") fails :no_space
    expect session.names_in("/archive") == ["fx.000001"] and is_everything_reachable()
    expect session.state_of("/live/fx") == ("bbbb", false)
    session.remove("/archive/fx.000001")
    expect session.feed(feed, "c") == (3, 0)
  }
}

test "each rotation looks up both paths, and one that fails changes nothing and takes no blocks" {
  var session = desk()
  expect session.open_feed("/live/new", "/none", 4) fails :not_found
  expect session.names_in("/live") == []

  feed = session.open_feed("/live/fx", "/archive", 4)
  expect session.feed(feed, "aaaa") == (1, 0)
  session.rename("/archive", "/away")
  expect session.feed(feed, "b") fails :not_found
  session.rename("/away", "/archive")
  session.create("/archive/fx.000001").close()
  expect session.feed(feed, "b") fails :exists
  session.remove("/archive/fx.000001")
  session.rename("/live", "/old")
  session.make_directory("/live")
  session.create("/live/fx").close()
  expect session.feed(feed, "b") fails :not_found
  expect session.state_of("/live/fx") == ("", false)
  expect session.state_of("/old/fx") == ("aaaa", false)
  expect Volume.take_blocks.calls.size == 1

  session.remove("/live/fx")
  session.remove("/live")
  session.rename("/old", "/live")
  expect session.feed(feed, "b") == (2, 0)
  expect is_everything_reachable()
}

test "an append that doesn't rotate locks no directory, and is one step if it needs no blocks" {
  var session = desk(), other = Session.new()
  feed = session.open_feed("/live/fx", "/archive", 10)
  _held = session.lock_move(["live", "fx"], ["archive", "fx"], :refuse)
  expect other.feed(feed, "ab") == (1, 0)
  opens = Volume.try_open.calls.size
  _rotating = session.lock_feed(feed)
  expect other.feed(feed, "cd") == (1, 2)
  expect Volume.try_open.calls.size == opens and take_wait_report().rows == []
}

test "a file that a session remembers may be closed, freed or in another feed, and is left alone" {
  var session = desk(), other = Session.new()
  first = session.open_feed("/live/fx", "/archive", 10)
  expect session.feed(first, "ab") == (1, 0)
  (node, remembered) = (first.node.id, session.open("/live/fx").id)
  first.close()

  second = other.open_feed("/live/rates", "/archive", 10)
  expect second.node.id == node
  fate = each(0..3)
  if fate == 0 { other.remove("/live/fx") }
  _third = if fate == 1 { some(other.open_feed("/live/fx", "/archive", 10)) } else { none }
  expect session.feed(second, "cd") == (1, 0)
  expect session.text_of("/live/rates") == "cd"
    and (fate == 0 or session.text_of("/live/fx") == "ab")
  expect Volume.can_take_in(remembered.stripe, Id { ..remembered, stripe: root_stripe })
}

test "64 feeds each have a seat, whoever made their files and however often they rotate" {
  var session = desk()
  for n in 0..64 { session.create("/live/{n}").close() }
  feeds = List.filled_by(64, n => session.open_feed("/live/{n}", "/archive", 20))
  for _ in 0..4 {
    for feed in feeds {
      for _ in 0..20 { session.append_to_feed(feed, "x") }
    }

    files = feeds.map(feed => live_file(feed.node.id).id)
    expect Set.of(files.map(file => Volume.stripe_of_contents(file.stripe, file))).size == 64
  }
}

test "a record that comes during a rotation goes in the new file, even if the old one has room" {
  sim.set_max_delay(0ms)
  with Volume = format(Device { ..large, latency: 1s }) {
    var first = desk()
    feed = first.open_feed("/live/fx", "/archive", 10)
    first.append_to_feed(feed, "aaaaaa")
    cores.each(2, thread => {
      var session = Session.new()
      _ = tasks.sleep(1500ms * thread)
      expect session.feed(feed, ["bbbbbb", "c"][thread]) == (2, 6 * thread)
    })
  }
}

// Returns how long some threads take over 100 records each, on a device with latency.
fn time_feeds(threads: Size, feed_count: Size) -> (Duration, Size, Report) {
  with Volume = format(Device { ..large, latency: 1ms }) {
    var first = desk()
    feeds = List.filled_by(feed_count, n => first.open_feed("/live/{n}", "/archive", 640))
    start = Clock.monotonic()
    cores.each(threads, thread => {
      var session = Session.new()
      for _ in 0..100 {
        session.append_to_feed(feeds[thread % feed_count], [u8(7); 64])
      }
    })

    (Clock.monotonic() - start, first.list("/archive").size, take_wait_report())
  }
}

test "separate feeds overlap, and waits for a shared one are under its live path" {
  sim.set_max_delay(0ms)
  (alone, _, _) = time_feeds(threads: 1, feed_count: 1)
  (together, archived, _) = time_feeds(threads: 4, feed_count: 4)
  expect together == alone and archived == 36
  (_, _, report) = time_feeds(threads: 4, feed_count: 1)
  expect report.rows.map(row => copy row.place) == List.filled(4, Place.file("/live/0"))
}

test "threads get their turns at a feed, even if every append rotates it" {
  sim.set_max_delay(0ms)
  with Volume = format(Device { ..large, latency: 1ms }) {
    var first = desk()
    feed = first.open_feed("/live/fx", "/archive", 1)
    cores.each(3, _ => {
      var session = Session.new()
      var last = 0
      for _ in 0..60 {
        number = session.append_to_feed(feed, "x").number
        expect number - last <= 5 + quick_tries
        last = number
      }
    })
  }
}
