// Paths as callers write them. The rest of the package works on lists of names.

// Splits a path such as "/live/fx.log" into its names. The root has none. Extra slashes are
// ignored.
//
// Returns none if the path doesn't start at the root, or has a "." or a "..". Following ".." would
// lock a parent after its child, which could deadlock.
internal fn parse(path: Str) -> List<Str>? {
  if not path.starts_with("/") { return none }
  var names = List<Str>()
  for name in path.split('/') {
    if name == "." or name == ".." { return none }
    if not name.is_empty() { names.push(name) }
  }

  names
}

internal fn text(names: [Str]) -> Text { "/" + names.join("/") }
