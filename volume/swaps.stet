// Swapping two names.
//
// A swap takes the locks of a move that replaces nothing, so renames.stet's argument covers it too.
// It has no quick way.

part of groupfs

// Makes each of two paths name what the other did, in one step. Both have to exist, and either may
// be a file or a directory. A directory can't be swapped with something inside it.
pub fn Session.swap(self, path: Str, other: Str) fails Problem uses Volume, tasks, Clock {
  from = parse(path)
  to = parse(other)
  move = @lock_swap(from, to) else return
  source = move.source.entry else fail :not_found
  target = move.target.entry else fail :not_found
  source.refuse_if_live()
  target.refuse_if_live()
  @recall(move.source.parent, from, source)
  @recall(move.target.parent, to, target)
  move.exchange(source, target, from[from.size - 1], to[to.size - 1])
}

// Locks both ends of a swap. Returns none if it's of a name with itself, which does nothing.
fn Session.lock_swap(self, from: [Str], to: [Str]) -> Move? {
  if from.is_empty() or to.is_empty() { fail Problem.is_root }
  relation = order.relate(from, to)
  if relation is :forks(depth) { return @lock_both_ends(from, to, depth, :refuse) }

  // One path is the start of the other, so the longer one has the problems of both.
  parent = @walk_to_parent(if from.size < to.size { to } else { from }, :shared)
  inner = parent.entry else fail Problem.not_found
  if relation is :same { return none }
  inner.refuse_if_live()
  fail Problem.into_itself
}

// Gives what's at each end the other's name, in the two halves of halves.stet. No lane may know
// either name.
fn Move.exchange(self, source: Entry, target: Entry, source_name: Str, target_name: Str) {
  entry = Entry { kind: source.kind, id: source.id }
  link = Link { directory: @target.parent, name: target_name, entry, replaced: target.id }
  Volume.note_name(@source.parent.stripe, @source.parent, source_name)
  Volume.link(@target.parent.stripe, link)
  finish(:set_noted(@source.parent, Entry { kind: target.kind, id: target.id }))
}
