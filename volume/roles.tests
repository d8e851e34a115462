with Volume = format()

test "a live file can't be moved, replaced or removed, and the old problems come first" {
  var session = build(["/a/", "/a/f", "/live/", "/live/f", "/z/", "/z/f"])
  _feed = session.open_feed("/live/fx", "/a", 10)
  tree = session.tree()
  live = each("/live/fx", "/live/fx/")  // The slash makes it take the ordinary way.
  other = each("/a", "/live", "/z")

  expect session.remove(live) fails :in_use
  expect session.rename(live, "{other}/new") fails :in_use
  expect session.rename(live, "{other}/f") fails :in_use
  expect session.rename("{other}/f", live) fails :in_use
  expect session.rotate(live, "{other}/new") fails :in_use
  expect session.open_feed(live, other, 10) fails :in_use

  expect session.create(live) fails :exists
  expect session.rename(live, "/none/new") fails :not_found
  expect session.rename("{other}/none", live) fails :not_found
  expect session.rename(live, "{other}/f", :refuse) fails :exists
  expect session.rename("{other}/f", live, :refuse) fails :exists
  expect session.rename(live, "/z") fails :is_a_directory
  expect session.rename("/z", live) fails :not_a_directory
  expect session.rotate(live, "{other}/f") fails :exists
  expect session.rotate("{other}/f", live) fails :exists

  session.rename(live, live)
  session.open_or_create(live).close()
  expect session.tree() == tree and is_everything_reachable()
}

test "a live file stays in use when a directory above it moves, until its feed is closed" {
  var session = desk()
  feed = session.open_feed("/live/fx", "/archive", 10)
  session.rename("/live", "/old")
  expect session.remove("/old/fx") fails :in_use
  feed.close()
  session.rename("/old/fx", "/fx")
}

test "an append to a live file is refused without a wait, even if the file is locked" {
  with Volume = format(Device { latency: each(0s, 1ms) }) {
    var session = desk()
    _feed = session.open_feed("/live/fx", "/archive", 10)
    file = session.open("/live/fx")
    _locked = session.lock_file(file)
    expect session.append(file, each("", "x")) fails :in_use
  }
}
