// The quick way to rename or rotate a file, under the same terms as in quick.stet.
//
// It holds its lane's shares all the way down to both directories, so neither can be moved or
// removed meanwhile. Then it locks the one that comes first in order.stet, changes the other in one
// visit, and comes back. Directories are never moved this way.

part of groupfs

// The slots of the last shares on the ways to two directories. The root has none.
data Ways { lane_stripe: Size, source: Size?, target: Size? }

// The shares on two ways, which this thread holds until the value is dropped.
unique type HeldWays { ways: Ways } cleanup release_ways(ways)

// One end of a quick move.
type Spot { directory: Id, name: Str }

// A file that takes the name which another is moved away from.
type Successor { entry: Entry, unnamed: Unnamed }

// What a quick move replaced, if it was made.
type MoveAttempt = moved(Entry?) | refused

fn release_ways(ways: Ways) { Volume.release_ways(ways.lane_stripe, ways) }

fn Session.rotate_quickly(edit self, path: Str, to: Str) -> File? {
  (file, unnamed) = @new_file(path)
  successor = Successor { entry: file.entry(), unnamed }
  if @move_quickly(path, to, :nothing, successor) { file } else { none }
}

// Returns whether it moved a file. `at_target` is what the new name has to stand for.
fn Session.move_quickly(
  self,
  from: Str,
  to: Str,
  at_target: Wanted,
  take successor: Successor?,
) -> Bool {
  (from_parent, old_name) = paths.split_last(from) else return false
  (to_parent, new_name) = paths.split_last(to) else return false
  (source_id, target_id, ways) =
    Volume.hold_ways(first_lane_stripe + @lane, @root, from_parent, to_parent) else return false
  held_ways = HeldWays { ways }
  source = Spot { directory: source_id, name: old_name }
  target = Spot { directory: target_id, name: new_name }
  left_behind = successor?.entry

  var last_step: Owed? = none, attempt = MoveAttempt.refused
  if source_id == target_id {
    attempt = Volume.try_move_within(source_id.stripe, source, new_name, at_target, left_behind)
  } else if paths.precedes(from_parent, to_parent) {
    (held, moved) = source.try_lock(:file) else return false
    replaced = target.try_set(at_target, moved) else return false
    last_step = source.set_and_unlock_later(held, left_behind)
    attempt = :moved(replaced.entry)
  } else {
    (held, replaced) = target.try_lock(at_target) else return false
    moved = source.try_set(:file, left_behind) else return false
    last_step = target.set_and_unlock_later(held, moved.entry)
    attempt = :moved(replaced)
  }

  :moved(replaced) = attempt else return false
  if take successor is some(named) { named.keep() }
  _replaced = replaced.map(Unlinked.of)
  _ = take last_step
  _ = take held_ways  // Freeing a large file takes a while.
  true
}

fn Successor.keep(take self) { (take @unnamed).cancel_cleanup() }

// Locks the directory and returns the name's entry, unless the lock is busy or the entry isn't
// what's wanted.
fn Spot.try_lock(self, wanted: Wanted) -> (Held, Entry?)? {
  :found(entry) =
    Volume.try_visit(@directory.stripe, @directory, :exclusive, @name) else return none
  held = Held { id: @directory, mode: :exclusive }
  if wanted.is_met_by(entry?.kind) { (held, entry) } else { none }
}

// What a name stood for before it was changed.
data Previous { entry: Entry? }

// Returns none, and changes nothing, if the lock is busy or the name's entry isn't what's wanted.
fn Spot.try_set(self, wanted: Wanted, entry: Entry?) -> Previous? {
  :found(found) =
    Volume.try_set(@directory.stripe, @directory, @name, wanted, entry) else return none
  if wanted.is_met_by(found?.kind) { Previous { entry: found } } else { none }
}

fn Spot.set_and_unlock_later(self, take held: Held, entry: Entry?) -> Owed {
  held.cancel_cleanup()
  Owed { half: :set_and_unlock(@directory, @name, entry) }
}

internal fn Stripe.set_and_unlock(edit self, stripe: Int, directory: Id, name: Str, entry: Entry?)
    uses tasks {
  set_entry(edit @entries(directory), name, entry)
  @unlock(stripe, directory, :exclusive)
}

internal fn Stripe.try_move_within(
  edit self,
  _stripe: Int,
  source: Spot,
  new_name: Str,
  at_target: Wanted,
  left_behind: Entry?,
) -> MoveAttempt {
  if source.name == new_name or not @node(source.directory).lock.is_idle() { return :refused }
  edit entries = @entries(source.directory)
  moved: Entry? = entries.get(source.name)
  replaced: Entry? = entries.get(new_name)
  if moved?.kind != :file or not at_target.is_met_by(replaced?.kind) { return :refused }
  set_entry(edit entries, source.name, left_behind)
  set_entry(edit entries, new_name, moved)
  :moved(replaced)
}

// Returns the directories that two paths lead to, and locks every share on the way to each.
internal fn Stripe.hold_ways(
  edit self,
  _stripe: Int,
  root: Id,
  from: Str,
  to: Str,
) -> (Id, Id, Ways)? {
  (source, last_to_source) = try @follow(root, from)
  (target, last_to_target) = try @follow(root, to)
  for last in [last_to_source, last_to_target] {
    var next = last
    while next is some(slot) {
      if not @nodes[slot].lock.try_acquire(:shared) { panic("a share closed during a visit") }
      next = @nodes[slot].share().above
    }
  }

  (source, target, Ways { lane_stripe: @number, source: last_to_source, target: last_to_target })
}

internal fn Stripe.release_ways(edit self, _stripe: Int, ways: Ways) uses tasks {
  for last in [ways.source, ways.target] {
    var next = last
    while next is some(slot) {
      edit node = @nodes[slot]
      node.unlock(:shared)
      next = node.share().above
    }
  }
}
