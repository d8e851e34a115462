import cores
import sim

with Volume = format(Device { ..tiny, blocks_per_group: 8 })

const directories = ["/", "/a/", "/a/b/", "/z/"]

test "a file is moved quickly between any two directories that the lane knows" {
  (from, to) = ("{each(directories)}f", "{each(directories)}g")
  session = build(["/a/", "/a/b/", "/z/", "/a/b/x", "/z/x", from])
  if each(true, false) { Session.new().create(to).close() }
  expect session.move_quickly(from, to, :file_or_nothing, Timer.start())
  expect session.text_of(to) == from and is_everything_reachable()
  expect session.open(from) fails :not_found
}

test "a file is rotated quickly between any two directories that the lane knows" {
  (from, to) = ("{each(directories)}f", "{each(directories)}g")
  var session = build(["/a/", "/a/b/", "/z/", "/a/b/x", "/z/x", from])
  session.append(session.rotate_quickly(from, to) else panic("it was refused"), "new")
  expect session.text_of(to) == from and session.text_of(from) == "new"
  expect is_everything_reachable()
}

test "a quick move that meets a busy directory changes nothing, and leaves nothing locked" {
  var session = build(["/a/", "/a/f", "/z/", "/z/f"])
  (from, to) = each(("/a/f", "/z/g"), ("/z/f", "/a/g"), ("/a/f", "/a/g"))
  busy = session.walk(["a"], 1, each(Mode.all))
  expect tasks.limit_waits(1s, () => session.rotate(from, to)) fails :canceled
  expect take_wait_report().rows.map(row => copy row.place) == [:directory("/a")]
  _ = take busy
  expect session.tree() == ["/a/", "/a/f", "/z/", "/z/f"] and is_everything_reachable()
  session.rename("/a", "/z/a")
  expect take_wait_report().rows == []
}

test "nothing above either end can be moved while a quick move holds its ways" {
  sim.set_max_delay(0ms)
  session = build(["/a/", "/a/b/", "/a/b/f", "/z/", "/z/f"])
  (_, _, ways) = Volume.hold_ways(session.lane_stripe(), session.root, "/a/b", "/z")
    else panic("the lane knows both ways")
  held = HeldWays { ways }
  from = each("/a", "/a/b", "/z")
  expect tasks.limit_waits(1s, () => session.rename(from, "/y")) fails :canceled
  _ = take held
  session.rename(from, "/y")
}

test "a file that is moved quickly is always under one of its names" {
  _ = build(["/a/", "/z/"])
  (from, to) = each(("/a/f", "/z/f"), ("/z/f", "/a/f"))
  Session.new().create(from).close()
  sessions = List.filled_by(2, _ => Session.new())
  for session in sessions { _ = session.tree() }
  simulate(only: [], () => cores.each(2, thread => {
    if thread == 0 {
      sessions[0].rename(from, to)
    } else if problem_of(() => sessions[1].open(from).close()) == :not_found {
      sessions[1].open(to).close()
    } else if problem_of(() => sessions[1].open(to).close()) is none {
      expect sessions[1].open(from) fails :not_found
    }
  }))
}
