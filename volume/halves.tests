import sim

with Volume = format(tiny)

test "a rename needs no memory for a long name, so a limit can't stop it halfway" {
  name = "n".repeat(40_000)
  (from, to) = ("/a/{name}", "/z/{name}")
  session = build(["/a/", "/z/"])
  Session.new().create(from).close()
  for _ in 0..lanes { _ = Session.new().tree() }
  tasks.isolated(tasks.Limits { memory: 20_000 }, () => Session.new().rename(from, to))
  expect tasks.limit_waits(1s, () => session.list("/a").size + session.list("/z").size) == 1
}

// Between them, these go through every change that has two halves.
fn changes(name: Str) -> List<(PathCall, Text, Text)> {
  (file, directory, free) = ("/m/f{name}", "/m/d{name}", "/m/n{name}")
  [
    (:make_directory, free, ""),
    (:create, free, ""),
    (:create, "{directory}/f", ""),
    (:remove, file, ""),
    (:remove, directory, ""),
    (:rename, file, free),
    (:rename, file, "/a/n{name}"),
    (:rename, file, "/z/f{name}"),
    (:rename, "/z", free),
    (:rename, "/z", directory),
    (:rotate, file, "/a/n{name}"),
    (:rotate, file, "/z/n{name}"),
    (:swap, file, directory),
    (:swap, directory, "/z/f{name}"),
    (:swap, "/z", directory),
  ]
}

// Makes a call on a new volume, under a limit on memory. Returns whether it was stopped, and the
// tree that it left, which has to be unlocked and hold everything that the volume counts.
fn try_within(
  limits: tasks.Limits,
  name: Str,
  call: PathCall,
  path: Str,
  to: Str,
) -> (Bool, List<Text>) {
  with Volume = format(tiny) {
    var session = build(["/a/", "/m/", "/z/", "/m/d{name}/"])
    for file in ["/m/f{name}", "/z/f{name}"] { session.append(session.create(file), "abcd") }
    for _ in 0..lanes {
      for known in ["/a", "/m", "/z"] { _ = Session.new().list(known) }
    }

    stop = stop_of(limits, () => {
      var limited = Session.new()
      call_on_paths(edit limited, call, path, to, :replace)
    })

    tree = tasks.limit_waits(1s, () => session.tree())
    tasks.limit_waits(1s, () => session.expect_all_freed_by_removing(tree))
    (stop is not none, tree)
  }
}

test "under any limit on memory, a call is made whole or not at all, however long its names are" {
  name = "n".repeat(each(20_000, 70_000))
  (call, path, to) = changes(name)[each(0..changes("").size)]
  from = path + each("", "/")  // The slash makes it take the ordinary way.
  ample = tasks.Limits { memory: 1 << 30 }
  (_, before) = try_within(ample, name, :list, "/", "")
  (_, after) = try_within(ample, name, call, from, to)
  raise_memory_limit(step: name.size / 2, most: 20 * name.size, limits => {
    (is_stopped, tree) = try_within(limits, name, call, from, to)
    expect tree == after or (is_stopped and tree == before)
    is_stopped
  })
}

test "under any limit on memory, a stopped wait ends at once, however long its path" {
  sim.set_max_delay(0ms)
  sim.allow_panics(1000)
  name = "n".repeat(each(20_000, 70_000))
  path = "/{name}{each("", "/")}"
  session = build(["/{name}/"])
  _busy = session.walk([name], 1, :exclusive)
  for memory in 1..20 * name.size by name.size / 4 {
    start = Clock.monotonic()
    stop = stop_of(tasks.Limits { memory }, () => {
      _ = tasks.all(
        () => Session.new().list(path),
        () => if tasks.sleep(1s) is :woke { panic("a bug in another of the caller's tasks") },
      )
    })

    waited = 1s * Int(stop?.reason == :panic)
    expect Clock.monotonic() - start == waited
    expect take_wait_report().rows.sum(row => row.total.ms()) == waited.ms()
  }
}
