test "a path is split into its names" {
  expect parse("/") == []
  expect parse("/live/fx.log") == ["live", "fx.log"]
  expect parse("//live///.hidden/.../") == ["live", ".hidden", "..."]
}

test "a path has to lead straight down from the root" {
  expect parse(each("", "live", "live/fx.log", "/live/..", "/./live", "/../live")) is none
}

test "a path's text reads back as the same names" (path: Text) {
  rooted = "/{path}"
  if parse(rooted) is some(names) { expect parse(text(names)) == names }
}

test "a path's last name is the one that parsing finds" {
  path = each("", "/", "a") + each("", "/", "/a", "/..") + each("", "/", "/b", "/.", "/..", "/b/")
  if split_last(path) is some((directory, name)) {
    expect parse(path) == parse("{directory}/").map(names => names + [name])
  } else {
    expect parse(path) is none or path.ends_with("/")
  }
}

test "directories are in the order of their names, however their paths are spelled" {
  all = ["", "/", "/a", "//a/", "/a/b", "/a//c", "/a-b", "/ab", "/b", "/b/a"]
  (a, b) = (each(all), each(all))
  expect precedes(a, b) == ((parse(a) else []) < (parse(b) else []))
}
