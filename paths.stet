// Paths as callers write them. The rest of the package works on lists of names.

// Splits a path such as "/live/fx.log" into its names. The root has none. Extra slashes are
// ignored.
//
// Returns none if the path doesn't start at the root, or has a "." or a "..". Following ".." would
// lock a parent after its child, which could deadlock.
internal fn parse(path: Str) -> List<Str>? {
  if not path.starts_with("/") { return none }
  var names = List<Str>()
  var at = 0
  while next_name(path, edit at) is some(name) {
    if name == "." or name == ".." { return none }
    names.push(name)
  }

  names
}

// Returns the first name from offset `at` on, and moves `at` past it. Names are short, so a plain
// loop beats a search.
internal inline fn next_name(path: Str, edit at: Int) -> Str? {
  while at < path.size and path[at] == '/' { at += 1 }
  start = at
  while at < path.size and path[at] != '/' { at += 1 }
  if at == start { none } else { path[start..at] }
}

// Splits a path at its last slash, into its directory and a name that could be in one. The
// directory isn't checked, and is empty for the root. Returns none if the path doesn't end in such
// a name.
internal fn split_last(path: Str) -> (Str, Str)? {
  if not path.starts_with("/") { return none }
  var slash = path.size - 1
  while path[slash] != '/' { slash -= 1 }
  (directory, name) = (path[..slash], path[slash + 1..])
  if name.is_empty() or name == "." or name == ".." { none } else { (directory, name) }
}

// Whether the directory at `a` is locked before the one at `b`, as order.stet has it.
internal fn precedes(a: Str, b: Str) -> Bool {
  var in_a = 0, in_b = 0
  loop {
    from_b = next_name(b, edit in_b) else return false
    from_a = next_name(a, edit in_a) else return true
    if from_a != from_b { return from_a < from_b }
  }
}

internal fn text(names: [Str]) -> Text { "/" + names.join("/") }
