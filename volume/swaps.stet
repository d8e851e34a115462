// Swapping two names.
//
// A swap is a move, as in renames.stet, in which what was at the target takes the source's name. It
// has no quick way.

part of groupfs

// Makes each of two paths name what the other did, in one step. Both have to exist, and either may
// be a file or a directory. A directory can't be swapped with something inside it.
pub fn Session.swap(self, path: Str, other: Str) fails Problem uses Volume, tasks, Clock {
  from = parse(path)
  to = parse(other)
  move = @lock_swap(from, to) else return
  source = move.source.entry else fail :not_found
  target = move.target.entry else fail :not_found
  source.refuse_if_live()
  target.refuse_if_live()

  @recall(move.source.parent, from, source)
  @recall(move.target.parent, to, target)
  successor = Successor { entry: Entry { kind: target.kind, id: target.id } }
  _nothing_replaced = move.commit(source, from[from.size - 1], to[to.size - 1], successor)
}

// Locks both ends of a swap. Returns none if it's of a name with itself, which does nothing.
fn Session.lock_swap(self, from: [Str], to: [Str]) -> Move? {
  if from.is_empty() or to.is_empty() { fail Problem.is_root }
  relation = order.relate(from, to)
  if relation is :forks(depth) { return @lock_both_ends(from, to, depth, :refuse) }

  // One path is the start of the other, so the longer one has the problems of both.
  parent = @walk_to_parent(if from.size < to.size { to } else { from }, :shared)
  inner = parent.entry else fail Problem.not_found
  if relation is :same { return none }
  inner.refuse_if_live()
  fail Problem.into_itself
}
