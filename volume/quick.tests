with Volume = format(tiny)

test "calls in a directory that the lane knows don't touch the directories above it" {
  var session = build(["/a/", "/a/b/", "/a/b/f"])
  _busy = session.walk([], 0, :exclusive)
  session.create("/a/b/g").close()
  session.open_or_create("/a/b/h").close()
  session.remove("/a/b/g")
  expect session.names_in("/a/b") == ["f", "h"] and session.text_of("/a/b/f") == "/a/b/f"
}

test "a quick call leaves a directory alone while it's locked against it" {
  var session = build(["/a/", "/a/f"])
  mode = each(Mode.all)
  _busy = session.walk(["a"], 1, mode)
  expect session.create_quickly("/a/g") is none and not session.remove_quickly("/a/f")
  expect (session.open_quickly("/a/f") is not none) == (mode is :shared)
  expect (session.list_quickly("/a") is not none) == (mode is :shared)
  expect usage().files == 1
}

test "a bad path is refused even if the lane knows most of it" {
  var session = build(["/a/", "/a/f"])
  path = each("a/f", "/a/.", "/a/..", "/a/../f", "/./a/f", "")
  expect session.create(path) fails :bad_path
  expect session.open(path) fails :bad_path
  expect session.remove(path) fails :bad_path
  expect session.list(path) fails :bad_path
}

test "a file that was freed after its name was read isn't opened, even if its slot is reused" {
  session = build(["/f"])
  entry = Volume.look_up(root_stripe, session.root, "f") else panic("it was just made")
  session.remove("/f")
  expect open_entry(entry, "/f") is none
  expect Volume.add_file(entry.id.stripe).slot == entry.id.slot
  expect open_entry(entry, "/f") is none
}
