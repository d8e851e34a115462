import cores
import random
import sim

with Volume = format()

test "a feed keeps the file that's there or creates one, and leaves an ordinary file" {
  var session = build(["/live/", "/archive/", "/live/old"])
  (path, text) = each(("/live/old", "/live/old"), ("/live/new", ""), ("//top/", ""))
  feed = session.open_feed(path, each("/archive", "/live/", "/"), 10)
  expect session.text_of(path) == text
  feed.close()
  expect session.append(session.open(path), "x") == text.size
  session.open_feed(path, "/archive", 10).close()
  session.remove(path)
  expect is_everything_reachable()
}

test "opening a feed has the usual problems, the archive's first, and then creates nothing" {
  var session = build(["/archive/", "/archive/in/", "/file", "/live/"])
  tree = session.tree()
  (path, archive, problem) = each(
    ("/live/new", "/none", Problem.not_found),
    ("/live/new", "/file", Problem.not_a_directory),
    ("/live/new", "archive", Problem.bad_path),
    ("live", "/none", Problem.not_found),
    ("/none/new", "/file", Problem.not_a_directory),
    ("live", "/archive", Problem.bad_path),
    ("/none/new", "/archive", Problem.not_found),
    ("/file/new", "/archive", Problem.not_a_directory),
    ("/", "/archive", Problem.is_a_directory),
    ("/live", "/archive", Problem.is_a_directory),
    ("/archive", "/archive", Problem.is_a_directory),
    ("/archive", "/archive/in", Problem.is_a_directory),
  )

  expect problem_of(() => session.open_feed(path, archive, 1).close()) == problem
  expect session.tree() == tree and is_everything_reachable()
}

test "of several threads that open a feed on one path, exactly one gets it" {
  _ = desk()
  problems = simulate(only: [], () => cores.map([0, 1, 2], _ => problem_of(() => {
    var session = Session.new()
    _feed = session.open_feed("/live/fx", "/archive", 10)
    _ = tasks.sleep(1h)
  })))

  expect problems.count(problem => problem == :in_use) == 2 and problems.has(none)
}

test "opening a feed waits its turn among the appends to its file, and refuses those behind it" {
  sim.set_max_delay(0ms)
  with Volume = format(Device { latency: 1s }) {
    var first = desk()
    file = first.create("/live/fx")
    cores.each(4, thread => {
      var session = Session.new()
      _ = tasks.sleep(200ms * thread)
      match thread {
        0 => expect session.append(file, "early") == 0
        1 => expect session.append(file, "next") == 5
        3 => expect session.append(file, "late") fails :in_use
        else => {
          expect tasks.limit_waits(100ms, () => {
            session.open_feed("/live/fx", "/archive", 10).close()
          }) fails :canceled

          _feed = session.open_feed("/live/fx", "/archive", 10)
          expect file.size() == 9
          _ = tasks.sleep(1s)  // The feed is still open when the last append gets its turn.
        }
      }
    })
  }
}

test "an opening holds no directory while it waits for its file, and then looks at the path again" {
  sim.set_max_delay(0ms)
  with Volume = format(Device { latency: 1s }) {
    var first = desk()
    file = first.create("/live/fx")
    cores.each(3, thread => {
      var session = Session.new()
      _ = tasks.sleep(100ms * thread)
      match thread {
        0 => session.append(file, "ab")
        1 => expect session.feed(session.usual_feed(), "c") == (8, 0)
        else =>
          tasks.limit_waits(1ms, () => session.rotate("/live/fx", "/archive/fx.000007").close())
      }
    })

    expect first.append(file, "d") == 2 and first.text_of("/live/fx") == "c"
  }
}

test "an opening that has waited for a file that's away from home still lets it come back" {
  sim.set_max_delay(0ms)
  with Volume = format(Device { latency: 100ms }) {
    var first = desk()
    for n in 0..=16 { first.create("/live/{n}").close() }
    seated = first.open("/live/0")
    expect first.open("/live/16").id.stripe == seated.id.stripe
    first.append(seated, "a")
    cores.each(2, thread => {
      var session = Session.new(["second", "third"][thread])
      if thread == 0 {
        session.append(session.open("/live/16"), "bb")
      } else {
        _ = tasks.sleep(50ms)
        expect session.feed(session.open_feed("/live/16", "/archive", 4), "c") == (1, 2)
      }
    })

    expect first.text_of("/live/16") == "bbc"
    expect take_wait_report().rows.map(row => (copy row.thread, copy row.place, row.count))
      == [("third", :file("/live/16"), 1)]
    seated.close()
    for n in 0..=16 { first.remove("/live/{n}") }
    expect usage().free_blocks.sum() == 16_384
  }
}

test "wherever a thread is stopped as it opens, rotates or closes a feed, the feed is closed"
    with Volume = format(tiny), Fuse = Countdown {} {
  path = each("/live/old", "/live/new")
  var session = build(["/live/", "/archive/", "/live/old"])
  _ = with Volume = Stopper {} {
    is_stopped_after(each(0..=most_steps), () => {
      var stopped = Session.new()
      feed = stopped.open_feed(path, "/archive", 1)
      stopped.append_to_feed(feed, "x")
    })
  }

  expect Volume.add_node.calls.count(call => call.args.contents is :feed(_))
    == Volume.discard_node.calls.size
  session.append(session.open_or_create(path), "y")
  session.open_feed(path, "/archive", 1).close()
  session.expect_all_freed_by_removing(session.tree())
}

test "a reopened feed goes on from its number, whatever has left the archive" {
  var session = build(["/live/", "/archive/", "/next/"]), feed = session.usual_feed()
  expect session.feed(feed, "aaaa") == (1, 0)
  expect session.feed(feed, "bbbb") == (2, 0)
  session.remove("/archive/fx.000001")
  feed.close()
  feed = session.usual_feed()
  expect session.feed(feed, "cccc") == (3, 0)
  expect session.names_in("/archive") == ["fx.000002"]
  expect session.text_of("/archive/fx.000002") == "bbbb"

  expect session.rotate_feed(feed) == 3
  session.swap("/archive", "/next")
  feed.close()
  feed = session.usual_feed()
  expect session.feed(feed, "d") == (4, 0)
  expect session.names_in("/archive") == []
  expect session.names_in("/next") == ["fx.000002", "fx.000003"]
}

test "a number goes with its file, and only an empty file gives way to the archive's" {
  var session = build(["/live/", "/other/", "/archive/", "/next/"])
  feed = session.usual_feed()
  expect session.feed(feed, "aaaa") == (1, 0)
  expect session.feed(feed, "bb") == (2, 0)
  feed.close()
  session.create("/archive/fx.000005").close()
  expect session.usual_feed() fails :exists
  expect session.append(session.open("/live/fx"), "x") == 2

  session.rename("/live/fx", "/other/eq")
  expect session.feed(session.open_feed("/other/eq", "/archive", 4), "y") == (2, 3)
  session.usual_feed().close()
  session.create("/archive/fx.000009").close()
  expect session.feed(session.usual_feed(), "z") == (10, 0)
  session.remove("/live/fx")
  expect session.feed(session.open_feed("/live/fx", "/next", 4), "w") == (1, 0)
}

test "a second feed with an open one's name and archive is refused, and creates nothing" {
  var session = build(["/live/", "/other/", "/archive/", "/next/"])
  feed = session.usual_feed()
  expect session.open_feed("/other/fx", "//archive/", 4) fails :in_use
  expect session.names_in("/other") == []
  session.swap("/archive", "/next")
  expect session.open_feed("/other/fx", "//archive/", 4) fails :in_use

  same_name = session.open_feed("/other/fx", "/next", 4)
  same_archive = session.open_feed("/other/eq", "/archive", 4)
  for open in take [feed, same_name, same_archive] { open.close() }
  session.open_feed("/other/fx", "/archive", 4).close()
}

test "a name that's in use comes after the file's own problems, and before its number's" {
  var session =
    build(["/archive/", "/live/", "/old/", "/old/fx", "/sealed/", "/tree/", "/tree/fx/"])
  session.rotate_feed(session.open_feed("/old/fx", "/archive", 4))
  session.rename("/archive/fx.000001", "/sealed/fx")
  session.append(session.open("/old/fx"), "x")
  session.create("/archive/fx.000002").close()
  feed = session.usual_feed()
  expect session.open_feed("/none/fx", "/archive", 4) fails :not_found
  expect session.open_feed("/tree/fx", "/archive", 4) fails :is_a_directory
  expect session.open_feed("/sealed/fx", "/archive", 4) fails :sealed
  expect session.open_feed("/old/fx", "/archive", 4) fails :in_use
  feed.close()
  expect session.open_feed("/old/fx", "/archive", 4) fails :exists
  session.usual_feed().close()
}

test "two feeds with one name meet each other's files if their archives are swapped" {
  var session = build(["/live/", "/other/", "/archive/", "/next/"])
  (first, second) = (session.usual_feed(), session.open_feed("/other/fx", "/next", 4))
  expect session.feed(first, "aaaa") == (1, 0)
  expect session.feed(first, "bbbb") == (2, 0)
  expect session.feed(second, "xxxx") == (1, 0)
  session.swap("/archive", "/next")
  expect session.feed(second, "y") fails :exists
  expect session.text_of("/other/fx") == "xxxx"
  session.remove("/next/fx.000001")
  expect session.feed(second, "y") == (2, 0)
  expect session.text_of("/next/fx.000001") == "xxxx"
}

test "numbers go on with 13 digits, which a new live file doesn't count or replace" {
  var session = desk()
  session.create("/archive/fx.999999999999").close()
  var feed = session.usual_feed()
  expect session.feed(feed, "aaaa") == (1_000_000_000_000, 0)
  expect session.feed(feed, "bb") == (1_000_000_000_001, 0)
  feed.close()
  feed = session.usual_feed()
  expect session.feed(feed, "c") == (1_000_000_000_001, 2)
  feed.close()

  session.remove("/live/fx")
  feed = session.usual_feed()
  expect session.feed(feed, "dddd") == (1_000_000_000_000, 0)
  expect session.feed(feed, "e") fails :exists
  expect session.text_of("/archive/fx.1000000000000") == "aaaa"
}

test "a feed shows its arguments as they were given, and its problems print as sentences" {
  var session = build(["/live/", "/other/", "/archive/"])
  feed = session.open_feed("//live/fx/", "/archive//", 4)
  expect feed.path == "//live/fx/" and feed.archive == "/archive//" and feed.limit == 4
  problem = problem_of(() => session.open_feed("/other/fx", "/archive", 4).close())
  expect problem.map(found => "{found}")
    == "an open feed has the file, or the same name and archive"
  expect "{Problem.sealed}" == "the file was archived by a feed, and can't be appended to"
}

test "a limit of 0 panics, and leaves nothing behind" {
  sim.allow_panics(1)
  var session = desk()
  limit = session.list("/live").size  // The compiler would refuse a plain 0.
  expect tasks.isolated(() => {
    var mistaken = Session.new()
    mistaken.open_feed("/live/fx", "/archive", limit).close()
  }) fails tasks.StopReport { reason: :panic, .. }

  expect session.names_in("/live") == []
  expect session.feed(session.usual_feed(), "a") == (1, 0)
}

// Tries any one call that gives, moves or takes a name in /a or /z, in the quick or the ordinary
// way.
fn Session.change_some_name(edit self, edit rng: random.Rng) {
  [path, to] = List.filled_by(2, _ => {
    (directory, name) = (["a", "z"][rng.below(2)], ["fx", "fx.000001"][rng.below(2)])
    "/{directory}/{name}.{rng.below(4).zero_pad([5, 6, 12][rng.below(3)])}{"/".repeat(rng.below(2))}"
  }) else panic("there are two")

  calls = PathCall.all.list() + [PathCall.remove, PathCall.remove]
  call_on_paths(edit self, calls[rng.below(calls.size)], path, to, :replace) catch _ {}
}

test "an opening knows the highest number however the archive has changed, and reads it only once" (
  seed: u64,
) {
  var session = build(["/a/", "/z/"]), rng = random.new(seed), pages_read = 0
  for _ in 0..60 {
    for _ in 0..rng.below(8) { session.change_some_name(edit rng) }
    if rng.below(8) == 0 { session.swap("/a", "/z") }
    (archive, name) = (["/a", "/z"][rng.below(2)], ["fx", "fx.000001"][rng.below(2)])
    numbers = session.names_in(archive).filter_map(listed => {
      digits = try listed.strip_prefix("{name}.")
      if digits.size is 6 | 12 { digits.to_int() } else { none }
    })

    pages_before = Volume.list_page.calls.size
    feed = session.open_feed("/{name}", archive, 1)
    pages_read += Volume.list_page.calls.size - pages_before
    expect session.feed(feed, "x") == ((numbers.max() else 0) + 1, 0)
    if rng.below(8) == 0 { session.rotate_feed(feed) }
    feed.close()
    session.remove("/{name}")
  }

  expect pages_read <= 2
}
