// Helpers for the tests of this module's parts.

// Makes a call, and returns what it failed with, if it did.
fn problem_of(call: fn() fails Problem) -> Problem? {
  call() catch problem { return problem }
  none
}

fn Session.names_in(self, path: Str) -> List<Text> { @list(path).map(listed => copy listed.name) }

// It holds 48 bytes, so that short appends cross blocks and groups, and fill it.
const tiny = Device { groups: 3, blocks_per_group: 4, block_size: 4 }

fn Session.text_of(self, path: Str) -> Text { @read(@open(path)).utf8_lossy() }
