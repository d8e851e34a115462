import sim

with Volume = format(tiny)

test "a rename that is stopped by a limit on memory leaves one name, however long it is" {
  sim.allow_panics(1)
  name = "n".repeat(40_000)
  (from, to) = ("/a/{name}", "/z/{name}")
  session = build(["/a/", "/z/"])
  Session.new().create(from).close()
  for _ in 0..lanes { _ = Session.new().tree() }
  limits = tasks.Limits { memory: 20_000 }
  tasks.isolated(limits, () => Session.new().rename(from, to)) catch tasks.StopReport(_) {}

  expect tasks.limit_waits(1s, () => session.list("/a").size + session.list("/z").size) == 1
}
