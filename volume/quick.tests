import sim

with Volume = format(tiny)

test "calls in a directory that the lane knows don't touch the directories above it" {
  var session = build(["/a/", "/a/b/", "/a/b/f"])
  _busy = session.walk([], 0, :exclusive)
  session.create("/a/b/g").close()
  session.open_or_create("/a/b/h").close()
  session.remove("/a/b/g")
  expect session.names_in("/a/b") == ["f", "h"] and session.text_of("/a/b/f") == "/a/b/f"
}

test "a quick call leaves a directory alone while it's locked against it" {
  var session = build(["/a/", "/a/f"])
  mode = each(Mode.all)
  _busy = session.walk(["a"], 1, mode)
  read_problem: Problem? = if mode is :shared { none } else { :canceled }
  expect problem_within_1s(() => _ = session.create_quickly("/a/g")) == :canceled
  expect problem_within_1s(() => _ = session.remove_quickly("/a/f")) == :canceled
  expect problem_within_1s(() => _ = session.open_quickly("/a/f")) == read_problem
  expect problem_within_1s(() => _ = session.list_quickly("//a/")) == read_problem
  expect usage().files == 1
  expect take_wait_report().rows.map(row => copy row.place) == [:directory("/a")]
}

fn problem_within_1s(call: fn() fails Problem) -> Problem? {
  problem_of(() => tasks.limit_waits(1s, call))
}

test "a quick call that waits holds nothing, and isn't handed the lock" {
  sim.set_max_delay(0ms)
  session = build(["/a/", "/a/f"])
  var busy = some(session.walk(["a"], 1, :exclusive))
  _ = tasks.all(
    () => {
      _ = tasks.sleep(1s)
      id = (busy else panic("it's still held")).held.id
      session.rename("/a", "/b")
      busy = none
      expect Volume.is_open_to(id.stripe, id, :exclusive)
    },
    () => { expect session.remove("/a/f") fails :not_found },
  )

  expect session.names_in("/b") == ["f"]
}

test "a call that has been overtaken eight times keeps its place, and each wait is reported" {
  sim.set_max_delay(0ms)
  first = build(["/a/", "/a/f"])
  (call, names) = each(("remove", ""), ("create", "f g"), ("rename", "g"), ("rotate", "f g"))
  var late = Session.new()
  _ = late.list("/a")
  _ = tasks.all(
    () => {
      _ = tasks.sleep(500ms)
      match call {
        "remove" => late.remove("/a/f")
        "create" => late.create("/a/g").close()
        "rename" => late.rename("/a/f", "/a/g")
        else => late.rotate("/a/f", "/a/g").close()
      }
    },
    () => for _ in 0..20 {
      _busy = first.walk(["a"], 1, :exclusive)
      _ = tasks.sleep(1s)
    },
  )

  waits = take_wait_report().rows.filter(row => row.thread == late.name)
  expect waits.map(row => (row.count, row.total)) == [(9, 8500ms)]
  expect first.names_in("/a").join(" ") == names and is_everything_reachable()
}

test "a bad path is refused even if the lane knows most of it" {
  var session = build(["/a/", "/a/f"])
  path = each("a/f", "/a/.", "/a/..", "/a/../f", "/./a/f", "")
  expect session.create(path) fails :bad_path
  expect session.open(path) fails :bad_path
  expect session.remove(path) fails :bad_path
  expect session.list(path) fails :bad_path
}

test "a file that was freed after its name was read isn't opened, even if its slot is reused" {
  session = build(["/f"])
  entry = Volume.look_up(root_stripe, session.root, "f") else panic("it was just made")
  session.remove("/f")
  expect open_entry(entry, "/f") is none
  expect Volume.add_file(entry.id.stripe).slot == entry.id.slot
  expect open_entry(entry, "/f") is none
}
