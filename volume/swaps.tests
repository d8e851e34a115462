import cores
import sim

with Volume = format(Device { blocks_per_group: 8192 })

test "two files swap names, and a handle follows its file" {
  var session = build(["/a/", "/b/"])
  file = session.create("/a/x")
  session.append(file, "one")
  session.append(session.create("/b/y"), "two!")
  before = usage()
  session.swap("/a/x", "/b/y")
  expect session.text_of("/a/x") == "two!" and session.text_of("/b/y") == "one"
  expect usage() == before
  expect session.append(file, "+") == 3 and session.text_of("/b/y") == "one+"
}

test "a directory is swapped with all that it holds, for every session that knew the way" {
  third = build(["/today/", "/today/p", "/today/sub/", "/today/sub/q", "/next/", "/next/r"])
  sessions = [Session.new(), Session.new(), third]
  _files = sessions[..2].map(session => session.open("/today/sub/q"))
  (path, other) = each(("/today", "/next"), ("/next", "/today"))
  sessions[2].swap(path, other)
  for session in sessions {
    expect session.names_in("/today") == ["r"] and session.names_in("/next") == ["p", "sub"]
    expect session.text_of("/next/sub/q") == "/today/sub/q"
    expect session.open("/today/sub/q") fails :not_found
  }

  sessions[2].swap("/today/r", "/next/sub")
  for session in sessions {
    expect session.names_in("/today/r") == ["q"] and session.text_of("/next/sub") == "/next/r"
    expect session.list("/next/sub") fails :not_a_directory
  }
}

test "a swap's problems come in a rename's order, and change nothing" {
  session = build(["/d/", "/f"])
  before = usage()
  expect session.swap("/f", "/none") fails :not_found
  expect session.swap("/none", "/f") fails :not_found
  expect session.swap("/none", "/none") fails :not_found
  expect session.swap("/f/x", "/none/y") fails :not_a_directory
  expect session.swap("/none/y", "/f/x") fails :not_found
  expect session.swap("/none", "/f/x") fails :not_a_directory
  expect session.swap("f", "/d") fails :bad_path
  expect session.swap("/", "/d/..") fails :bad_path
  expect session.swap("/", "/") fails :is_root
  expect session.swap("/none/y", "/") fails :is_root
  session.swap("/d", "//d/")
  expect session.tree() == ["/d/", "/f"] and session.text_of("/f") == "/f" and usage() == before
}

test "a directory can't be swapped with something inside it, and other problems come first" {
  var session = build(["/a/", "/a/b/", "/a/b/c/", "/a/f"])
  _feed = session.open_feed("/a/fx", "/", 4)
  before = session.tree()
  (inner, problem) = each(
    ("/a/b", Problem.into_itself),
    ("/a/b/c", Problem.into_itself),
    ("/a/f", Problem.into_itself),
    ("/a/none", Problem.not_found),
    ("/a/f/x", Problem.not_a_directory),
    ("/a/fx", Problem.in_use),
  )

  expect problem_of(() => session.swap("/a", inner)) == problem
  expect problem_of(() => session.swap(inner, "/a")) == problem
  expect session.tree() == before and is_everything_reachable()
}

test "a feed goes on into a swapped archive, its live file stays, and a seal follows its file" {
  var session = build(["/live/", "/archive/", "/next/"])
  session.append(session.create("/f"), "z")
  feed = session.open_feed("/live/fx", "/archive", 4)
  expect session.append_to_feed(feed, "aaaa") == Position { number: 1, offset: 0 }
  expect session.append_to_feed(feed, "bbbb") == Position { number: 2, offset: 0 }
  session.swap("/archive", "/next")
  expect session.append_to_feed(feed, "c") == Position { number: 3, offset: 0 }
  expect session.names_in("/next") == ["fx.000001"]
  expect session.names_in("/archive") == ["fx.000002"]

  expect session.swap("/live/fx", "/f") fails :in_use
  expect session.swap("/f", "/live/fx") fails :in_use
  expect session.swap("/live/fx", "/none") fails :not_found
  expect session.swap("/none", "/live/fx") fails :not_found
  session.swap("/live/fx", "/live/fx")
  expect session.text_of("/live/fx") == "c"
  expect session.remove("/live/fx") fails :in_use

  session.swap("/next/fx.000001", "/f")
  expect session.text_of("/f") == "aaaa" and session.open("/f").is_sealed()
  expect session.text_of("/next/fx.000001") == "z"
  expect not session.open("/next/fx.000001").is_sealed()
}

test "a feed can't rotate while the directory above its live file is swapped away" {
  var session = build(["/live/", "/live/fx", "/archive/", "/other/", "/other/fx"])
  feed = session.open_feed("/live/fx", "/archive", 4)
  session.swap("/live", "/other")
  expect session.rotate_feed(feed) fails :not_found
  expect session.swap("/live/fx", "/other/fx") fails :in_use
  session.swap("/live", "/other")
  expect session.rotate_feed(feed) == 1 and session.text_of("/archive/fx.000001") == "/live/fx"
  feed.close()
  session.swap("/live/fx", "/other/fx")
  expect session.text_of("/live/fx") == "/other/fx"
}

test "a swap works on a full device, takes none of its time, and doesn't wait for an append" {
  sim.set_max_delay(0ms)
  with Volume = format(Device { groups: 1, blocks_per_group: 1, latency: 1s }) {
    session = build(["/d/", "/f"])
    file = session.open("/f")
    _appending = session.lock_file(file)
    start = Clock.monotonic()
    session.swap("/d", "/f")
    expect Clock.monotonic() == start and usage().free_blocks == [0]
    expect session.tree() == ["/d", "/f/"] and take_wait_report().rows == []
  }
}

test "a swap's wait for a directory or a lane is reported, and a cancel ends it with no change" {
  sim.set_max_delay(0ms)
  session = build(["/a/", "/a/x/", "/a/x/f", "/b/", "/b/y/", "/b/y/g"])
  before = session.tree()
  (parent, child) = each(("a", "x"), ("b", "y"))
  busy = if each(true, false) {
    session.walk([parent], 1, :shared).held
  } else {
    reached = session.reach("/{parent}/{child}") else panic("the lane knows the way")
    take reached.parent_share else panic("only the root has no share above it")
  }

  (path, other) = each(("/a/x", "/b/y"), ("/b/y", "/a/x"))
  expect tasks.limit_waits(1s, () => session.swap(path, other)) fails :canceled
  place = Place.directory("/{parent}")
  expect take_wait_report().rows
    == [Waits { thread: "session 0", place, count: 1, total: 1s, longest: 1s }]
  _ = take busy
  expect session.tree() == before
  session.swap(path, other)
  expect session.names_in("/a/x") == ["g"] and session.names_in("/b/y") == ["f"]
  expect take_wait_report().rows == []
}

test "a thread that finds one name swapped finds the other swapped too, and neither missing" {
  _ = build(["/a/", "/a/d/", "/a/d/f", "/a/f", "/z/", "/z/d/", "/z/d/f", "/z/f"])
  (path, other, below) = each(("/a/f", "/z/f", ""), ("/a/d", "/z/d", "/f"), ("/a", "/z", "/f"))
  (first, second) = each((path + below, other + below), (other + below, path + below))
  watcher = Session.new()
  _ = watcher.tree()
  simulate(only: [], () => cores.each(2, thread => {
    if thread == 0 { return Session.new().swap(path, other) }
    seen = (watcher.text_of(first), watcher.text_of(second))
    expect seen != (second, second)
  }))
}

test "two swaps can't put directories inside each other" {
  _ = build(["/p/", "/p/a/", "/p/a/x/", "/p/a/x/f", "/q/", "/q/b/", "/q/b/y/", "/q/b/y/g"])
  swaps = [("/p/a", "/q/b/y/g"), ("/q/b", "/p/a/x/f")]
  outcomes = simulate(only: [], () => cores.map(swaps, ((path, other)) => {
    problem_of(() => Session.new().swap(path, other))
  }))

  expect outcomes == [none, :not_a_directory] or outcomes == [:not_a_directory, none]
  expect is_everything_reachable()
}

const two_branches: List<Str> = ["/a/", "/a/d/", "/a/d/p", "/a/f", "/z/", "/z/d/", "/z/d/q"]

fn tree_after_swap(path: Str, other: Str) -> List<Text> {
  with Volume = format(tiny) {
    session = build(two_branches)
    session.swap(path, other)
    session.tree()
  }
}

test "wherever a thread is stopped, its swap is whole or absent, in every lane"
    with Volume = format(tiny), Fuse = Countdown {} {
  (path, other) = each(("/a/d", "/z/d"), ("/z/d", "/a/f"), ("/a/f", "/a/d"), ("/a", "/z"))
  session = build(two_branches)
  before = session.tree()
  is_stopped = with Volume = Stopper {} {
    is_stopped_after(each(0..=most_steps), () => Session.new().swap(path, other))
  }

  (tree, after) = (session.tree(), tree_after_swap(path, other))
  expect after != before
  expect tree == after or (is_stopped and tree == before)
  for _ in 0..lanes { expect Session.new().tree() == tree }
  session.expect_all_freed_by_removing(tree)
}
