// Swapping two names.
//
// A swap is a move, as in renames.stet, in which what was at the target takes the source's name. It
// has no quick way.

part of groupfs

// Makes each of two paths name what the other did, in one step. Both have to exist, and either may
// be a file or a directory. A directory can't be swapped with something inside it.
pub fn Session.swap(self, path: Str, other: Str) fails Problem uses Volume, tasks, Clock {
  // A swap of two different names exchanges them once if it succeeds, and nothing else changes a
  // name.
  claim if fails { Move.exchange never called }
  claim if succeeds {
    Move.exchange.calls.size == Int(paths.parse(path) != paths.parse(other))
  }

  claim never uses Volume.link except [Move.exchange]
  claim never uses finish except [Move.exchange, release]
  claim Volume.unlink never called and Held.owe_change never called
  claim Volume.try_set never called and Volume.try_move_within never called

  // It still has all of its locks when it exchanges them.
  claim before Move.exchange {
    after Session.lock_swap returned _ { locks_held() == 0 }
  }

  // No file or directory is given up, and the device isn't used.
  claim if succeeds { has_given_up_nothing() }
  claim if fails { has_given_up_nothing() }
  claim Volume.take_blocks never called and Session.wait_for_device never called

  from = parse(path)
  to = parse(other)
  move = @lock_swap(from, to) else return
  source = move.source.entry else fail :not_found
  target = move.target.entry else fail :not_found
  source.refuse_if_live()
  target.refuse_if_live()

  @recall(move.source.directory, from, source)
  prove after Session.lock_swap returned _ { locks_held() == 0 }
  @recall(move.target.directory, to, target)
  move.exchange(source, from[from.size - 1], target, to[to.size - 1])
}

// Gives each of two entries the other's name. No lane may know either.
fn Move.exchange(self, source: Entry, source_name: Str, target: Entry, target_name: Str) {
  // Nothing else changes, nothing is given up, and no lock is let go.
  claim @has_linked(source, source_name, target_name) and Volume.unlock never called
  claim if succeeds {
    @has_left_behind(Entry { kind: target.kind, id: target.id, lanes: 0 })
  }

  claim if succeeds { has_given_up_nothing() }

  @link_target(source, source_name, target_name)
  finish(:set_noted(@source.directory, target.renamed()))
}

// Locks both ends of a swap. Returns none if it's of a name with itself, which does nothing.
fn Session.lock_swap(self, from: [Str], to: [Str]) -> Move? {
  // Neither end is ever inside the other, which would make a loop and cut it off.
  claim if succeeds and result is not none {
    not order.is_within(to, from) and not order.is_within(from, to)
  }

  claim if succeeds { (result is none) == (from == to) }
  claim if succeeds and result is some(move) { move.is_locked_for(from, to) }
  claim if succeeds and result is not none {
    order.relate(from, to) is :forks(depth) and holds_both_ways(from, to, depth)
  }

  if from.is_empty() or to.is_empty() { fail Problem.is_root }
  relation = order.relate(from, to)
  if relation is :forks(depth) { return @lock_both_ends(from, to, depth, :refuse) }

  // One path is the start of the other, so the longer one has the problems of both.
  parent = @walk_to_parent(if from.size < to.size { to } else { from }, :shared)
  inner = parent.entry else fail Problem.not_found
  if relation is :same { return none }
  inner.refuse_if_live()
  fail Problem.into_itself
}
