import cores
import sim

with Volume = format(tiny)

test "a file can be created, opened and removed" {
  var session = Session.new()
  session.make_directory("/live")
  session.create("/fx").close()
  expect session.list("/")
    == [Listed { name: "fx", kind: :file }, Listed { name: "live", kind: :directory }]

  expect session.open("/fx").path == "/fx"
  session.remove("/fx")
  expect session.open("/fx") fails :not_found
  expect usage().files == 0
}

test "files and directories aren't mistaken for each other" {
  var session = Session.new()
  session.make_directory("/live")
  session.create("/fx").close()
  expect session.create(each("/", "/live", "/fx")) fails :exists
  expect session.make_directory("/fx") fails :exists
  expect session.open("/live") fails :is_a_directory
  expect session.open_or_create("/live") fails :is_a_directory
  expect session.create("/fx/usd") fails :not_a_directory
  expect session.list("/fx") fails :not_a_directory
}

test "a removed file lasts until it's closed" {
  var session = Session.new()
  first = session.create("/fx")
  second = session.open("/fx")
  session.remove("/fx")
  first.close()
  expect session.list("/") == [] and usage().files == 1
  second.close()
  expect usage().files == 0
}

test "files that are open at once get different stripes" {
  var sessions = List.filled_by(4, _ => Session.new())
  files = List.filled_by(8, n => sessions[n % 4].create("/{n}"))
  expect Set.of(files.map(file => file.id.stripe)).size == 8
}

test "so do many files that one session opens, to hand out to threads" {
  var session = Session.new()
  files = List.filled_by(20, n => session.create("/{n}"))
  expect Set.of(files.map(file => file.id.stripe)).size == 20
}

test "files that have to share a stripe keep their own bytes" {
  with Volume = format(Device { ..tiny, blocks_per_group: 100 }) {
    var session = Session.new()
    files = List.filled_by(file_stripes + 10, n => session.create("/{n}"))
    for n, file in files { session.append(file, "{n}") }
    for n, file in files { expect session.read(file).utf8_lossy() == "{n}" }
  }
}

test "of the threads that create one name, exactly one succeeds" {
  outcomes = simulate(only: [], () => cores.map([0, 1, 2, 3], thread => {
    var session = Session.new()
    problem_of(() => {
      if thread == 3 { session.make_directory("/fx") } else { session.create("/fx").close() }
    })
  }))

  expect outcomes.count(outcome => outcome is none) == 1
  expect outcomes.count(outcome => outcome == :exists) == 3
  expect usage().files + usage().directories == 2
}

type Creator = create | make_directory | rotate | rename

test "exactly one wins a name, whichever call each makes, in the quick way or the ordinary way" {
  first = build(["/a/", "/a/0", "/m/", "/z/", "/z/1"])
  for _ in 0..lanes { _ = Session.new().tree() }
  calls = [each(Creator.all), each(Creator.all)]
  targets = ["/m/fx", each("/m/fx", "/m/fx/")]  // The slash makes a call take the ordinary way.
  outcomes = simulate(only: [], () => cores.map([0, 1], thread => {
    var session = Session.new()
    (source, target) = (["/a/0", "/z/1"][thread], targets[thread])
    problem_of(() => match calls[thread] {
      :create => session.create(target).close()
      :make_directory => session.make_directory(target)
      :rotate => session.rotate(source, target).close()
      :rename => session.rename(source, target, :refuse)
    })
  }))

  expect outcomes == [none, :exists] or outcomes == [:exists, none]
  expect first.names_in("/m") == ["fx"] and is_everything_reachable()
}

test "threads that open or create one name all get the same file" {
  ids = simulate(only: [], () => cores.map([0, 1, 2], _ => {
    var session = Session.new()
    file = session.open_or_create("/fx")
    file.id
  }))

  expect ids.all(id => id == ids[0]) and usage().files == 1
}

test "a file that is opened, closed and removed at once is freed" {
  var first = Session.new()
  first.create("/fx").close()
  simulate(only: [], () => cores.each(3, thread => {
    session = Session.new()
    if thread == 0 {
      session.remove("/fx")
    } else {
      session.open("/fx").close() catch :not_found {}
    }
  }))

  expect usage().files == 0
}

test "a file is refused by any volume but its own" {
  sim.allow_panics(1)
  var session = Session.new()
  file = session.create("/fx")
  with Volume = format(tiny) {
    expect tasks.isolated(() => Session.new().read(file)) fails tasks.StopReport {
      reason: :panic,
      ..,
    }
  }
}
