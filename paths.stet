// Paths as callers write them. The rest of the package works on lists of names.

// Splits a path such as "/live/fx.log" into its names. The root has none. Extra slashes are
// ignored.
//
// Returns none if the path doesn't start at the root, or has a "." or a "..". Following ".." would
// lock a parent after its child, which could deadlock.
internal fn parse(path: Str) -> List<Str>? {
  if not path.starts_with("/") { return none }
  var names = List<Str>()
  for name in path.split('/') {
    if name == "." or name == ".." { return none }
    if not name.is_empty() { names.push(name) }
  }

  names
}

// Splits a path at its last slash, into its directory and a name that could be in one. The
// directory isn't checked, and is empty for the root. Returns none if the path doesn't end in such
// a name.
internal fn split_last(path: Str) -> (Str, Str)? {
  if not path.starts_with("/") { return none }
  (directory, after) = path.cut_last('/')
  name = try after
  if name.is_empty() or name == "." or name == ".." { none } else { (directory, name) }
}

// Whether the directory at `a` is locked before the one at `b`, as order.stet has it.
internal fn precedes(a: Str, b: Str) -> Bool {
  var left = a, right = b
  loop {
    (left_name, left_rest) = left.trim_start_chars("/").cut('/')
    (right_name, right_rest) = right.trim_start_chars("/").cut('/')
    if left_name != right_name or left_name.is_empty() { return left_name < right_name }
    (left, right) = (left_rest else "", right_rest else "")
  }
}

internal fn text(names: [Str]) -> Text { "/" + names.join("/") }
