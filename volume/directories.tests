import cores

with Volume = format(tiny)

test "directories can be made, listed and removed" {
  var session = Session.new()
  for path in ["/live", "/live/fx", "/archive"] { session.make_directory(path) }
  expect session.names_in("/") == ["archive", "live"] and session.names_in("/live/") == ["fx"]
  expect usage().directories == 4

  session.remove("/live/fx")
  expect session.list("/live") == [] and usage().directories == 3
}

test "a refusal says what's wrong, and leaves no lock behind" {
  var session = Session.new()
  session.make_directory("/live")
  session.make_directory("/live/fx")
  expect session.make_directory(each("/", "/live/fx")) fails :exists
  expect session.make_directory("/live/rates/usd") fails :not_found
  expect session.make_directory("live") fails :bad_path
  expect session.remove("/live") fails :not_empty
  expect session.remove("/archive") fails :not_found
  expect session.remove("/") fails :is_root
  session.remove("/live/fx")
  session.remove("/live")
}

test "a walk that waits holds the parent, and has let go of everything above it" {
  var session = Session.new()
  for path in ["/a", "/a/b", "/a/b/c"] { session.make_directory(path) }
  var busy = some(session.walk(["a", "b"], 2, :exclusive))
  (_, names) = tasks.all(
    () => {
      _ = tasks.sleep(1s)
      var other = Session.new()
      other.make_directory("/z")
      expect tasks.limit_waits(1s, () => other.make_directory("/a/z")) fails :canceled
      busy = none
    },
    () => Session.new().list("/a/b/c"),
  )

  expect names == []
  session.make_directory("/a/z")
}

test "a directory is never removed from under a thread that is adding to it" {
  var session = Session.new()
  session.make_directory("/a")
  outcomes = simulate(only: [], () => cores.map([0, 1, 2], thread => {
    var mine = Session.new()
    problem_of(() => if thread == 0 { mine.remove("/a") } else { mine.make_directory("/a/b") })
  }))

  if outcomes[0] is none {
    expect outcomes == [none, :not_found, :not_found] and usage().directories == 1
  } else {
    expect outcomes[0] == :not_empty and outcomes.has(none) and outcomes.has(:exists)
    expect usage().directories == 3
  }
}

test "a listing of several pages has every name once" {
  var session = Session.new()
  width = each(3, 40)  // Long names are all in the pages, and short ones mostly in slots.
  names = List.filled_by(each(256, 257, 600), n => n.zero_pad(width))
  for name in reverse names { session.make_directory("/{name}") }
  expect session.names_in("/") == names
}
