// The trees of directories that the scripts work in.

import cores
import groupfs { Session }
import random
import ./checks { check }

pub fn set_up(directories: [Str]) -> Session {
  var session = Session.new()
  for path in directories { session.make_directory(path) }
  session
}

// Four threads move directories into each other at random, and the first `swappers` of them swap
// those instead. A loop would take some out of reach. `widths` says how many children a directory
// starts with at each depth. Returns how many of each thread's calls succeeded.
pub fn shuffle_directories(widths: [Size], swappers: Size) -> List<Int> {
  var first = Session.new(), level: List<Text> = [""], made = 1
  for width in widths {
    level = level.flat_map(parent => List.filled_by(width, name => "{parent}/{name}"))
    for path in level { first.make_directory(path) }
    made += level.size
  }

  successes = cores.map([0, 1, 2, 3], thread => {
    session = Session.new()
    var rng = random.new(u64(thread)), count = 0
    for _ in 0..50_000 {
      (path, other) = (random_path(edit rng, widths[0]), random_path(edit rng, widths[0]))
      if thread < swappers {
        session.swap(path, other) catch :not_found | :into_itself { continue }
      } else {
        session.rename(path, other, :refuse) catch :not_found | :into_itself | :exists { continue }
      }

      count += 1
    }

    count
  })

  var reached = 0, to_visit: List<Text> = ["/"]
  while to_visit.pop() is some(directory) {
    reached += 1
    check(reached <= made, "no directory has two names")
    for listed in first.list(directory) { to_visit.push("{directory}{listed.name}/") }
  }

  check(reached == made, "every directory can be reached")
  successes
}

fn random_path(edit rng: random.Rng, names: Size) -> Text {
  List.filled_by(1 + rng.below(4), _ => "/{rng.below(names)}").join("")
}
