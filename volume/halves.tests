import sim

with Volume = format(tiny)

test "a rename needs no memory for a long name, so a limit can't stop it halfway" {
  name = "n".repeat(40_000)
  (from, to) = ("/a/{name}", "/z/{name}")
  session = build(["/a/", "/z/"])
  Session.new().create(from).close()
  for _ in 0..lanes { _ = Session.new().tree() }
  tasks.isolated(tasks.Limits { memory: 20_000 }, () => Session.new().rename(from, to))
  expect tasks.limit_waits(1s, () => session.list("/a").size + session.list("/z").size) == 1
}

// Between them, these go through every change that has two halves.
fn changes(name: Str) -> List<(PathCall, Text, Text)> {
  (file, directory, free) = ("/m/f{name}", "/m/d{name}", "/m/n{name}")
  [
    (:make_directory, free, ""),
    (:create, free, ""),
    (:create, "{directory}/f", ""),
    (:remove, file, ""),
    (:remove, directory, ""),
    (:rename, file, free),
    (:rename, file, "/a/n{name}"),
    (:rename, file, "/z/f{name}"),
    (:rename, "/z", free),
    (:rename, "/z", directory),
    (:rotate, file, "/a/n{name}"),
    (:rotate, file, "/z/n{name}"),
    (:swap, file, directory),
    (:swap, directory, "/z/f{name}"),
    (:swap, "/z", directory),
  ]
}

// Makes a call on a new volume, under a limit on memory. Returns whether it was stopped, and the
// tree that it left, which has to be unlocked and hold everything that the volume counts.
fn try_within(memory: Int, name: Str, call: PathCall, path: Str, to: Str) -> (Bool, List<Text>) {
  with Volume = format(tiny) {
    var session = build(["/a/", "/m/", "/z/", "/m/d{name}/"]), is_stopped = false
    for file in ["/m/f{name}", "/z/f{name}"] { session.append(session.create(file), "abcd") }
    for _ in 0..lanes {
      for known in ["/a", "/m", "/z"] { _ = Session.new().list(known) }
    }

    tasks.isolated(tasks.Limits { memory }, () => {
      var limited = Session.new()
      call_on_paths(edit limited, call, path, to, :replace)
    }) catch tasks.StopReport(_) {
      is_stopped = true
    }

    tree = tasks.limit_waits(1s, () => session.tree())
    tasks.limit_waits(1s, () => for left in reverse tree { session.remove(left) })
    expect usage() == Usage { directories: 1, files: 0, free_blocks: [4, 4, 4] }
    (is_stopped, tree)
  }
}

test "under any limit on memory, a call is made whole or not at all, however long its names are" {
  sim.allow_panics(1000)
  name = "n".repeat(each(20_000, 70_000))
  (call, path, to) = changes(name)[each(0..changes("").size)]
  from = path + each("", "/")  // The slash makes it take the ordinary way.
  (_, before) = try_within(1 << 30, name, :list, "/", "")
  (_, after) = try_within(1 << 30, name, call, from, to)
  for memory in 1..20 * name.size by name.size / 2 {
    (is_stopped, tree) = try_within(memory, name, call, from, to)
    expect tree == after or (is_stopped and tree == before)
    if not is_stopped { return }
  }

  panic("no limit was high enough")
}

test "under any limit on memory, a stopped wait ends at once, however long its path" {
  sim.set_max_delay(0ms)
  sim.allow_panics(1000)
  name = "n".repeat(each(20_000, 70_000))
  path = "/{name}{each("", "/")}"
  session = build(["/{name}/"])
  _busy = session.walk([name], 1, :exclusive)
  for memory in 1..20 * name.size by name.size / 4 {
    start = Clock.monotonic()
    var has_waited = false
    tasks.isolated(tasks.Limits { memory }, () => {
      _ = tasks.all(
        () => Session.new().list(path),
        () => if tasks.sleep(1s) is :woke { panic("a bug in another of the caller's tasks") },
      )
    }) catch tasks.StopReport(report) {
      has_waited = report.reason is :panic
    }

    waited = 1s * Int(has_waited)
    expect Clock.monotonic() - start == waited
    expect take_wait_report().rows.sum(row => row.total.ms()) == waited.ms()
  }
}
