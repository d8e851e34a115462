import cores
import sim

with Volume = format()

test "a rotation archives and seals the live file, unless that's empty" {
  var session = build(["/live/", "/live/in/", "/archive/", "/z/", "/live/fx"])
  archive = each("/archive", "/z", "/live", "/live/in", "/")
  early = session.open("/live/fx")
  feed = session.open_feed("/live/fx", archive, 10)
  expect not early.is_sealed()

  // A new session's lane doesn't know the way, so it takes the ordinary one.
  is_quick = each(true, false)
  if not is_quick { session = Session.new() }
  expect session.rotate_feed(feed) == 1
  expect (Volume.hold_ways returned some(_)) == is_quick
  expect session.rotate_feed(feed) is none
  expect early.is_sealed() and session.text_of("{archive}/fx.000001") == "/live/fx"
  expect session.text_of("/live/fx") == "" and not session.open("/live/fx").is_sealed()
  expect session.remove("/live/fx") fails :in_use
  expect usage().files == 2 and is_everything_reachable()
}

test "a sealed file can be read, moved and removed, but stays sealed and takes no more" {
  with Volume = format(Device { ..tiny, latency: each(0s, 1ms) }) {
    var session = build(["/fx"])
    session.rotate_feed(session.open_feed("/fx", "/", 10))
    session.rename("/fx.000001", "/x")
    expect not session.rotate("/x", "/y").is_sealed()
    expect session.open_feed("/y", "/", 10) fails :sealed
    file = session.open("/y")
    for path in ["/fx", "/x", "/y"] { session.remove(path) }
    expect session.append(file, each("", "z")) fails :sealed
    expect file.is_sealed() and session.read(file) == "/fx".bytes
    file.close()
    expect usage() == Usage { directories: 1, files: 0, free_blocks: [4, 4, 4] }

    // One of these gets the sealed file's slot.
    for n in 0..file_stripes { expect not session.create("/{n}").is_sealed() }
  }
}

test "an ordinary rotation seals nothing" {
  var session = build(["/fx"])
  session.open_feed("/fx", "/", 10).close()
  session.rotate("/fx", "/fx.000001").close()
  expect session.append(session.open("/fx.000001"), "x") == 3
}

test "a feed starts just above the highest number that has its name, a dot and 6 to 12 digits" {
  (other, first) = each(
    ("fx.000000", 4),
    ("fx.000041", 42),
    ("fx.000041/", 42),
    ("fx.999999", 1_000_000),
    ("fx.000000000041", 42),
    ("fx.999999999999", 1_000_000_000_000),
    ("fx.0000000000041", 4),
    ("fx.00041", 4),
    ("fx.+00041", 4),
    ("fx.00004a", 4),
    ("fx.000041.gz", 4),
    ("fx-000041", 4),
    ("fxx.000041", 4),
    ("f.000041", 4),
  )

  var session = build(["/archive/", "/archive/fx.000003", "/archive/{other}", "/fx"])
  expect session.rotate_feed(session.open_feed("/fx/", "/archive", 10)) == first
  expect session.text_of("/archive/fx.{first.zero_pad(6)}") == "/fx"
}

test "a cancel ends a rotation's wait for any of its locks, and it uses no number" {
  sim.set_max_delay(0ms)
  var session = build(["/live/", "/archive/", "/live/fx"])
  feed = session.open_feed("/live/fx", "/archive", 10)
  file = session.open("/live/fx")
  (busy, place) = match each(0..4) {
    0 => (session.lock_feed(feed), Place.file("/live/fx"))
    1 => (session.lock_file(file).0, Place.file("/live/fx"))
    2 => (session.walk(["live"], 1, :shared).held, Place.directory("/live"))
    else => (session.walk(["archive"], 1, :shared).held, Place.directory("/archive"))
  }

  if each(true, false) { session = Session.new("session 0") }
  expect tasks.limit_waits(1s, () => session.rotate_feed(feed)) fails :canceled
  expect take_wait_report().rows
    == [Waits { thread: "session 0", place, count: 1, total: 1s, longest: 1s }]
  expect not file.is_sealed() and usage().files == 1
  _ = take busy
  expect session.rotate_feed(feed) == 1
}

test "a rotation whose lane knows the way doesn't wait for the directories above" {
  var session = desk()
  feed = session.open_feed("/live/fx", "/archive", 1)
  _root = session.walk([], 0, :exclusive)
  for number in 1..=3 { expect session.append_to_feed(feed, "x").number == number }
}

test "wherever a thread is stopped, its rotation and its record are whole or absent"
    with Volume = format(tiny), Fuse = Countdown {} {
  (is_quick, is_away) = (each(true, false), each(false, true))
  var session = build(["/live/", "/archive/", "/live/fx"])
  feed = session.open_feed("/live/fx", "/archive", 8)
  id = live_file(feed.node.id).id
  if is_away { expect move_contents(id, id.stripe, first_file_stripe + 100) }
  for _ in 0..lanes * Int(is_quick) { _ = Session.new().tree() }
  steps = each(0..=most_steps)
  is_stopped = with Volume = Stopper {} {
    is_stopped_after(steps, () => {
      var stopped = Session.new()
      stopped.append_to_feed(feed, "a record")
    })
  }

  expect is_stopped or steps > 20
  has_rotated = session.list("/archive").size == 1
  expect has_rotated or is_stopped
  expect session.remove("/live/fx") fails :in_use
  expect session.append_to_feed(feed, "x") == Position { number: 2 + Int(has_rotated), offset: 0 }
  for at, name in session.names_in("/archive") {
    expect session.text_of("/archive/{name}") == ["/live/fx", "a record"][at]
    expect session.open("/archive/{name}").is_sealed()
  }

  feed.close()
  session.expect_all_freed_by_removing(session.tree())
}

test "under any limit on memory, a feed rotates whole or not at all, however long its name is" {
  name = "n".repeat(each(20_000, 70_000))
  path = "/live/{name}"
  raise_memory_limit(step: name.size / 2, most: 40 * name.size, limits => {
    with Volume = format(tiny) {
      var session = desk()
      directories = session.tree()
      session.append(session.create(path), "old")
      stop = stop_of(limits, () => {
        var limited = Session.new()
        _ = limited.append_to_feed(limited.open_feed(path, "/archive", 3), "new")
      })

      files = session.tree().filter(left => not left.ends_with("/"))
      found = files.map(left => "{session.text_of(left)} {session.open(left).is_sealed()}")
      expect found == ["old true", "new false"] or (stop is not none and found == ["old false"])
      session.open_feed(path, "/archive", 3).close()
      session.expect_all_freed_by_removing(directories + files)
      stop is not none
    }
  })
}

test "an append that races with its file's archiving is either read whole or refused" {
  with Volume = format(Device { block_size: 4 }) {
    var first = desk()
    file = first.create("/live/fx")
    first.append(file, "old")
    record = "x".repeat(9000)
    outcomes = simulate(only: [], () => cores.map([0, 1], thread => {
      var session = Session.new()
      if thread == 0 {
        return "{session.append(file, record)}" catch problem { problem.name }
      }

      session.rotate_feed(session.usual_feed())
      session.text_of("/archive/fx.000001")
    }))

    (answer, read) = (outcomes[0], outcomes[1])
    expect if answer == "3" { read == "old" + record } else { read == "old" }
    expect answer is "3" | "in_use" | "sealed"
    expect first.text_of("/archive/fx.000001") == read
  }
}

// The order that matters most above, which doesn't depend on a simulation's search.
test "an append that finds its file sealed once it has the lock adds nothing" {
  with Volume = format(Device { block_size: 4 }) {
    var first = desk()
    file = first.create("/live/fx")
    first.append(file, "old")

    // The append's first step finds an ordinary file, and then the feed overtakes it.
    var late = Session.new()
    Volume.try_append.answer_next(:needs_blocks)
    first.rotate_feed(first.usual_feed())
    expect late.append(file, "x".repeat(9000)) fails :sealed
    expect Volume.try_append never returned :refused(_)
    expect first.text_of("/archive/fx.000001") == "old"
  }
}
