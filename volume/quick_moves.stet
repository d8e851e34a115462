// The quick way to rename or rotate a file, under the same terms as in quick.stet.
//
// It holds its lane's shares all the way down to both directories, so neither can be moved or
// removed meanwhile. Then it locks the one that comes first in order.stet, changes the other in one
// visit, and comes back. Directories are never moved this way.

part of groupfs

// The slots of the last shares on the ways to two directories. The root has none.
data Ways { lane_stripe: Size, source: Size?, target: Size? }

// The shares on two ways, which this thread holds until the value is dropped.
unique type HeldWays { ways: Ways } cleanup release_ways(ways)

// One end of a quick move.
type Spot { directory: Id, name: Str }

// What takes the name that something is moved away from. Only in a swap can it be a directory.
type Successor { entry: Entry? = none, unlinked: Unnamed? = none }

// How a try at a quick move ended. `moved` has the file that it replaced.
type MoveAttempt = moved(Unlinked?) | refused | source_busy | target_busy
type MoveWithin = moved(Entry?) | refused | busy

fn release_ways(ways: Ways) { Volume.release_ways(ways.lane_stripe, ways) }

fn Session.rotate_quickly(edit self, path: Str, to: Str) -> File? {
  (file, unnamed) = @new_file(path)
  successor = Successor { entry: file.entry(), unlinked: unnamed }
  may_be_timed = @start_timer().is_on
  if @move_quickly(path, to, :nothing, successor, may_be_timed) { file } else { none }
}

// Returns whether it moved a file. `at_target` is what the new name has to stand for.
fn Session.move_quickly(
  self,
  from: Str,
  to: Str,
  at_target: Wanted,
  take successor: Successor = Successor {},
  may_be_timed: Bool = true,
) -> Bool {
  claim before move_within(source, _, wanted, _, _) {
    wanted == at_target and holds_ways_to(source.directory, source.directory)
  }

  claim before move_source_first(source, target, wanted, _, _) {
    wanted == at_target and holds_ways_to(source.directory, target.directory)
  }

  claim before move_target_first(source, target, wanted, _, _) {
    wanted == at_target and holds_ways_to(source.directory, target.directory)
  }

  (from_parent, old_name) = paths.split_last(from) else return false
  (to_parent, new_name) = paths.split_last(to) else return false
  is_source_first = paths.precedes(from_parent, to_parent)
  for _ in 0..quick_tries {
    var timer = if may_be_timed { Timer.start() } else { Timer { is_on: false } }
    timer.enter(@lane_stripe())
    (source_id, target_id, ways) =
      Volume.hold_ways(first_lane_stripe + @lane, @root, from_parent, to_parent) else return false
    held_ways = HeldWays { ways }
    source = Spot { directory: source_id, name: old_name }
    target = Spot { directory: target_id, name: new_name }
    attempt = if source_id == target_id {
      move_within(source, new_name, at_target, edit successor, edit timer)
    } else if is_source_first {
      move_source_first(source, target, at_target, edit successor, edit timer)
    } else {
      move_target_first(source, target, at_target, edit successor, edit timer)
    }

    timer.enter(@lane_stripe())
    _ = take held_ways  // This comes before a wait, and before a replaced file is freed.
    @sign_in(timer, stripe => {
      known_directory(if stripe == source_id.stripe { from_parent } else { to_parent })
    })

    match attempt {
      :moved(_) => return true
      :refused => return false
      :source_busy => @wait_until_free(source_id, :exclusive, known_directory(from_parent))
      :target_busy => @wait_until_free(target_id, :exclusive, known_directory(to_parent))
    }
  }

  false
}

fn move_within(
  source: Spot,
  new_name: Str,
  at_target: Wanted,
  edit successor: Successor,
  edit timer: Timer,
) -> MoveAttempt {
  claim before Volume.try_move_within(_, _, _, wanted, _) { wanted == at_target }

  stripe = source.directory.stripe
  timer.enter(stripe)
  match Volume.try_move_within(stripe, source, new_name, at_target, successor.entry) {
    :moved(replaced) => settle(replaced, edit successor)
    :refused => :refused
    :busy => :source_busy
  }
}

fn move_source_first(
  source: Spot,
  target: Spot,
  at_target: Wanted,
  edit successor: Successor,
  edit timer: Timer,
) -> MoveAttempt {
  // Either the file gets the new name and loses the old one, or neither name changes.
  claim if succeeds and result is :moved(_) {
    source.was_left_with(old successor.entry)
      and any Spot.try_lock(spot) returned some((_, file)) {
        spot == source and file is not none and target.was_set(at_target, file)
      }
  }

  claim if succeeds and result is not :moved(_) { has_changed_no_name() }

  timer.enter(source.directory.stripe)
  (held, moved) = source.try_lock() else return :source_busy
  if not Wanted.file.is_met_by(moved) { return :refused }
  timer.enter(target.directory.stripe)
  replaced = target.try_set(at_target, moved) else return :target_busy
  if not at_target.is_met_by(replaced.entry) { return :refused }
  _second_half = source.owe_change(held, successor.entry)
  attempt = settle(replaced.entry, edit successor)
  timer.enter(source.directory.stripe)
  attempt
}

fn move_target_first(
  source: Spot,
  target: Spot,
  at_target: Wanted,
  edit successor: Successor,
  edit timer: Timer,
) -> MoveAttempt {
  claim if succeeds and result is :moved(_) {
    source.was_set(:file, old successor.entry)
      and (any Volume.try_set returned some(file) { target.was_left_with(file.entry) })
      and any Spot.try_lock(spot) returned some((_, found)) {
        spot == target and at_target.allows(found)
      }
  }

  claim if succeeds and result is not :moved(_) { has_changed_no_name() }

  timer.enter(target.directory.stripe)
  (held, replaced) = target.try_lock() else return :target_busy
  if not at_target.is_met_by(replaced) { return :refused }
  timer.enter(source.directory.stripe)
  moved = source.try_set(:file, successor.entry) else return :source_busy
  if not Wanted.file.is_met_by(moved.entry) { return :refused }
  _second_half = target.owe_change(held, moved.entry)
  attempt = settle(replaced, edit successor)
  timer.enter(target.directory.stripe)
  attempt
}

// Accounts for the name that a move has given, and the one that it has taken away.
fn settle(replaced: Entry?, edit successor: Successor) -> MoveAttempt {
  keep_name(edit successor.unlinked)
  :moved(replaced.map(Unlinked.of))
}

// Locks the directory if it's free, and notes the name there for `owe_change`.
fn Spot.try_lock(self) -> (Held, Entry?)? {
  found = try Volume.try_visit(@directory.stripe, @directory, :exclusive, @name)
  held = Held { id: @directory, mode: :exclusive }
  Volume.note_name(@directory.stripe, @directory, @name)
  (held, found.entry)
}

fn Spot.try_set(self, wanted: Wanted, entry: Entry?) -> Found? {
  Volume.try_set(@directory.stripe, @directory, @name, wanted, entry)
}

// When the result is dropped, the name is changed and the directory is unlocked.
fn Spot.owe_change(self, take held: Held, entry: Entry?) -> Owed {
  claim result.half == :set_and_unlock(@directory, entry)

  held.cancel_cleanup()
  Owed { half: :set_and_unlock(@directory, entry) }
}

internal fn Stripe.set_and_unlock(edit self, _stripe: Int, directory: Id, entry: Entry?)
    uses tasks {
  claim @has_only_set(old self, directory, @noted_name(directory.slot), entry)

  name = @noted_names[directory.slot]
  @entries(directory).set(name, entry)
  @node(directory).unlock(:exclusive)
}

internal fn Stripe.try_move_within(
  edit self,
  _stripe: Int,
  source: Spot,
  new_name: Str,
  at_target: Wanted,
  left_behind: Entry?,
) -> MoveWithin {
  spec was = old self
  spec here = source.directory.slot

  claim if result is :moved(replaced) {
    was.is_open(source.directory, :exclusive)
      and replaced == was.entry_of(here, new_name)
      and at_target.allows(replaced)
      and every slot: Size {
        every name: Text {
          @entry_of(slot, name)
            == if slot == here and name == new_name {
              was.entry_of(here, source.name)
            } else if slot == here and name == source.name {
              left_behind
            } else {
              was.entry_of(slot, name)
            }
        }
      }
  } else {
    @has_same_names(was)
  }

  claim if left_behind?.kind != :directory { @has_same_directories(was) }

  if source.name == new_name { return :refused }
  if not @node(source.directory).lock.is_idle() { return :busy }
  edit entries = @entries(source.directory)
  moved = entries.names.get(source.name)
  replaced = entries.names.get(new_name)
  if not Wanted.file.is_met_by(moved) or not at_target.is_met_by(replaced) { return :refused }
  entries.set(source.name, left_behind)
  entries.set(new_name, moved)
  :moved(replaced)
}

// Returns the directories that two paths lead to, and locks every share on the way to each.
internal fn Stripe.hold_ways(
  edit self,
  _stripe: Int,
  root: Id,
  from: Str,
  to: Str,
) -> (Id, Id, Ways)? {
  (source, last_to_source) = try @follow(root, from)
  (target, last_to_target) = try @follow(root, to)
  for last in [last_to_source, last_to_target] {
    var next = last
    while next is some(slot) {
      if not @nodes[slot].lock.try_acquire(:shared) { panic("a share closed during a visit") }
      next = @nodes[slot].share().above
    }
  }

  (source, target, Ways { lane_stripe: @number, source: last_to_source, target: last_to_target })
}

internal fn Stripe.release_ways(edit self, _stripe: Int, ways: Ways) uses tasks {
  for last in [ways.source, ways.target] {
    var next = last
    while next is some(slot) {
      edit node = @nodes[slot]
      node.unlock(:shared)
      next = node.share().above
    }
  }
}
