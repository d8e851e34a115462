// How the scripts in test/ check things.

import cores
import io

// A script that times threads runs this many, and needs a core for each.
pub const threads = 4

pub fn check(holds: Bool, what: Str) {
  if holds { return }
  Log.line("expected that {what}")
  panic("a check failed")
}

// Other programs can slow any one run, so a comparison of times may be made several times.
pub fn check_in_some_try<E>(what: Str, holds: fn() -> Bool fails E, tries: Size = 10) fails E {
  for _ in 0..tries {
    if holds() { return }
  }

  check(false, what)
}

// Returns true if there are too few cores to time the threads, and has the script shown as skipped.
pub fn skip_if_short_of_cores() -> Bool {
  if cores.count() >= threads { return false }
  io.save("{Env.get("SKIP_FILE") else "tmp/skipped"}", "it takes four cores to time four threads")
  true
}
