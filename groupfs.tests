// Helpers for the tests of this module's parts.

// Makes a call, and returns what it failed with, if it did.
fn problem_of(call: fn() fails Problem) -> Problem? {
  call() catch problem { return problem }
  none
}

fn Session.names_in(self, path: Str) -> List<Text> { @list(path).map(listed => copy listed.name) }

// It holds 48 bytes, so that short appends cross blocks and groups, and fill it.
const tiny = Device { groups: 3, blocks_per_group: 4, block_size: 4 }

fn Session.text_of(self, path: Str) -> Text { @read(@open(path)).utf8_lossy() }

// Makes a directory for each path that ends in a slash, and otherwise a file that holds its own
// path.
fn build(tree: [Str]) -> Session {
  var session = Session.new()
  for path in tree {
    if path.ends_with("/") {
      session.make_directory(path)
    } else {
      session.append(session.create(path), path)
    }
  }

  session
}

// Returns every path that can be reached below a directory, written as for `build`.
fn Session.tree(self, directory: Str = "/") -> List<Text> {
  @list(directory).flat_map(listed => match listed.kind {
    :file => ["{directory}{listed.name}"].list()
    :directory => ["{directory}{listed.name}/"].list() + @tree("{directory}{listed.name}/")
  })
}

// A subtree that was cut off, or made into a loop, would be counted but not reached.
fn is_everything_reachable() -> Bool {
  Session.new().tree().size + 1 == usage().directories + usage().files
}
