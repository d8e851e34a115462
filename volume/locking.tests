import cores
import sim

with Volume = format(Device { ..tiny, groups: 1, latency: 1s })

test "the report shows who waited for a file and for a group" {
  sim.set_max_delay(0ms)
  cores.each(3, thread => {
    var session = Session.new(["ann", "bo", "cy"][thread])
    _ = tasks.sleep(100ms * thread)
    session.append(session.open_or_create(["/fx", "/fx", "/rates"][thread]), "ab")
  })

  expect "{take_wait_report()}" == """
    thread  waited for  times  total  longest
    bo      file /fx        1   1.9s     1.9s
    cy      group 0         1  800ms    800ms
    """

  expect "{take_wait_report()}" == "No thread waited."
}

test "the report adds up a thread's waits for a directory, even those that it gave up" {
  sim.set_max_delay(0ms)
  var session = Session.new()
  session.make_directory("/a")
  session.make_directory("/a/b")
  _busy = session.walk(["a", "b"], 2, :exclusive)
  expect tasks.limit_waits(3s, () => session.create("/a/b/f")) fails :canceled
  expect tasks.limit_waits(1s, () => session.remove("/a/b")) fails :canceled
  expect take_wait_report().rows
    == [Waits { thread: "session 0", place: :directory("/a/b"), count: 2, total: 4s, longest: 3s }]
}

test "a slow append doesn't hold up reading, moving or removing its file" {
  sim.set_max_delay(0ms)
  var first = Session.new()
  file = first.create("/fx")
  _appending = first.lock_file(file)
  expect first.read(first.open("/fx")) == []
  first.rotate("/fx", "/fx.1").close()
  first.remove("/fx.1")
  expect take_wait_report().rows == []
}

test "a thread that panics lets go of its locks and its files" {
  sim.allow_panics(1)
  tasks.isolated(() => {
    var session = Session.new()
    file = session.create("/fx")
    _root = session.walk([], 0, :exclusive)
    _file = session.lock_file(file)
    if file.size() == 0 { panic("a bug in the caller") }
  }) catch tasks.StopReport(_) {}

  var session = Session.new()
  session.append(session.open("/fx"), "ab")
  session.remove("/fx")
  expect usage().files == 0
}

test "the report shows the wait of a thread that was stopped in the middle of it" {
  sim.set_max_delay(0ms)
  sim.allow_panics(1)
  session = build(["/a/", "/a/f"])
  _busy = session.walk(["a"], 1, :exclusive)
  path = each("/a/f", "/a/f/")  // The slash makes it take the ordinary way.
  tasks.isolated(() => {
    _ = tasks.all(
      () => session.remove(path),
      () => if tasks.sleep(1s) is :woke { panic("a bug in another of the caller's tasks") },
    )
  }) catch tasks.StopReport(_) {}

  expect take_wait_report().rows
    == [Waits { thread: "session 0", place: :directory("/a"), count: 1, total: 1s, longest: 1s }]
}

test "each kind of place has a name in the report" {
  places: List<Place> = [:directory("/live"), :file("/live/fx"), :group(3)]
  expect places.map(place => "{place}") == ["directory /live", "file /live/fx", "group 3"]
}
