// Helpers for the tests of this module's parts.

// Makes a call, and returns what it failed with, if it did.
fn problem_of(call: fn() fails Problem) -> Problem? {
  call() catch problem { return problem }
  none
}

fn Session.names_in(self, path: Str) -> List<Text> { @list(path).map(listed => copy listed.name) }
