import cores
import sim

with Volume = format(tiny)

test "a walk teaches its own lane the way, and no other" {
  session = build(["/a/", "/a/b/", "/a/b/f"])
  expect session.reach(each("/a", "/a/b", "//a//b/")) is not none
  expect session.reach(each("/b", "/a/b/f", "/a/..", "/a/./b")) is none
  expect Session.new().reach("/a") is none
}

test "every lane forgets a directory that is moved, and keeps what's below it" {
  first = build(["/a/", "/a/b/", "/a/b/f", "/z/"])
  sessions = List.filled_by(lanes + 1, _ => Session.new())
  for session in sessions { expect session.names_in("/a/b") == ["f"] }
  first.rename("/a", "/z/y")
  for session in sessions {
    expect session.open("/a/b/f") fails :not_found
    expect session.names_in("/z/y") == ["b"] and session.reach("/z/y/b") is not none
  }
}

test "a name that's used again leads to its new directory" {
  var session = build(["/a/", "/b/", "/b/f"])
  other = Session.new()
  expect other.list("/a") == []
  if each(true, false) { session.remove("/a") }
  session.rename("/b", "/a")
  session.make_directory("/c")
  expect other.names_in("/a") == ["f"]
}

test "a lane learns a name again after a removal that was refused" {
  session = build(["/a/", "/a/f"])
  expect session.remove("/a") fails :not_empty
  expect session.names_in("/a") == ["f"] and session.reach("/a") is not none
}

test "a walk in a lane holds the parent, and has let go of everything above it" {
  sim.set_max_delay(0ms)
  session = build(["/a/", "/a/b/", "/a/b/f"])
  _reached = session.reach("/a/b") else panic("the lane knows the way")
  expect tasks.limit_waits(1s, () => session.rename("/a/b", "/b")) fails :canceled
  expect take_wait_report().rows.map(row => copy row.place) == [:directory("/a")]
  session.rename("/a", "/z")
}

test "a directory is never removed from under a thread whose lane knows it" {
  _ = build(["/a/"])
  outcomes = simulate(only: [], () => cores.map([0, 1, 2], thread => {
    var mine = Session.new()
    problem_of(() => {
      _ = mine.list("/a")
      if thread == 0 { mine.remove("/a") } else { mine.create("/a/{thread}").close() }
    })
  }))

  expect outcomes[0] is not none or outcomes == [none, :not_found, :not_found]
  expect is_everything_reachable()
}
