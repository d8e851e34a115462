// The quick way to rename or rotate a file, under the same terms as in quick.stet.
//
// It holds its lane's shares all the way down to both directories, so neither can be moved or
// removed meanwhile. Then it locks the one that comes first in order.stet, changes the other in one
// visit, and comes back. Directories are never moved this way.

part of groupfs

// The slots of the last shares on the ways to two directories. The root has none.
data Ways { lane_stripe: Size, source: Size?, target: Size? }

// The shares on two ways, which this thread holds until the value is dropped.
unique type HeldWays { ways: Ways } cleanup release_ways(ways)

// A move whose directories the lane has found. `at_target` is what the new name has to stand for.
type QuickMove {
  source: Id,
  old_name: Str,
  target: Id,
  new_name: Str,
  at_target: Wanted = :nothing,
}

// How a try in the quick way ended. With `refused`, the move is left to the ordinary way.
type MoveAttempt<T> = done(T) | refused | source_busy | target_busy

fn release_ways(ways: Ways) { Volume.release_ways(ways.lane_stripe, ways) }

fn Session.rotate_quickly(edit self, path: Str, to: Str) -> File? {
  (file, unnamed) = @new_file(path)
  @calls += 1
  timer = @start_timer()
  if @move_quickly(path, to, :nothing, timer, unnamed) { file } else { none }
}

// Returns whether it moved a file. The old name goes to `successor`, if there is one.
inline fn Session.move_quickly(
  self,
  from: Str,
  to: Str,
  at_target: Wanted,
  take first_timer: Timer,
  take successor: Unnamed? = none,
) -> Bool {
  claim before QuickMove.within(move, _, _) {
    move.at_target == at_target and holds_ways_to(move.source, move.source)
  }

  claim before QuickMove.source_first(move, _, _) {
    move.at_target == at_target and holds_ways_to(move.source, move.target)
  }

  claim before QuickMove.target_first(move, _, _) {
    move.at_target == at_target and holds_ways_to(move.source, move.target)
  }

  (from_parent, old_name) = paths.split_last(from) else return false
  (to_parent, new_name) = paths.split_last(to) else return false
  is_source_first = paths.precedes(from_parent, to_parent)
  replaced = @try_with_ways(from_parent, to_parent, first_timer, (source, target, ways, timer) => {
    move = QuickMove { source, old_name, target, new_name, at_target }
    attempt = if source == target {
      move.within(edit successor, edit timer)
    } else if is_source_first {
      move.source_first(edit successor, edit timer)
    } else {
      move.target_first(edit successor, edit timer)
    }

    timer.enter(@lane_stripe())
    _ = take ways  // This comes before a replaced file is freed.
    attempt
  })

  replaced is not none
}

// Holds the ways to two directories, and hands them to `attempt`, which only keeps them if it's
// done. If a directory is busy, this waits for it and tries again. Returns none if the move is left
// to the ordinary way. `timer` is for the first try, and `weight` for the step that takes the ways.
inline fn Session.try_with_ways<T>(
  self,
  from: Str,
  to: Str,
  take timer: Timer,
  attempt: fn(Id, Id, take HeldWays, edit Timer) -> MoveAttempt<T>,
  weight: Size = 1,
) -> T? {
  for _ in 0..quick_tries {
    timer.enter(@lane_stripe(), weight)
    (source, target, ways) = try Volume.hold_ways(@lane_stripe(), @root, from, to)
    outcome = attempt(source, target, HeldWays { ways }, edit timer)
    @sign_in(timer, stripe => known_directory(if stripe == source.stripe { from } else { to }))
    match take outcome {
      :done(result) => return some(result)
      :refused => return none
      :source_busy => @wait_until_free(source, :exclusive, known_directory(from))
      :target_busy => @wait_until_free(target, :exclusive, known_directory(to))
    }

    timer = Timer.start()
  }

  none
}

// This and the next two each make a move. If they're done, they have any file that it replaced.
fn QuickMove.within(self, edit successor: Unnamed?, edit timer: Timer) -> MoveAttempt<Unlinked?> {
  claim before Volume.try_move_within(_, move, _) { identical(move, self) }

  timer.enter(@source.stripe)
  match Volume.try_move_within(@source.stripe, self, successor?.entry()) {
    :done(replaced) => settle(replaced, edit successor)
    :refused => :refused
    :source_busy | :target_busy => :source_busy
  }
}

fn QuickMove.source_first(
  self,
  edit successor: Unnamed?,
  edit timer: Timer,
) -> MoveAttempt<Unlinked?> {
  // Either the file gets the new name and loses the old one, or neither name changes.
  claim if succeeds and result is :done(_) {
    was_left_with(@source, @old_name, (old successor)?.entry())
      and any try_lock_end(directory, name) returned some((_, end)) {
        directory == @source
          and name == @old_name
          and end.entry is not none
          and was_set(@target, @new_name, @at_target, end.entry)
      }
  }

  claim if succeeds and result is not :done(_) { has_changed_no_name() }

  timer.enter(@source.stripe)
  (held, moved) = try_lock_and_note(@source, @old_name) else return :source_busy
  if not Wanted.file.is_met_by(moved) { return :refused }
  timer.enter(@target.stripe)
  replaced =
    Volume.try_set(@target.stripe, @target, @new_name, @at_target, moved) else return :target_busy
  if not @at_target.is_met_by(replaced.entry) { return :refused }
  _second_half = held.owe_change(successor?.entry())
  attempt = settle(replaced.entry, edit successor)
  timer.enter(@source.stripe)
  attempt
}

fn QuickMove.target_first(
  self,
  edit successor: Unnamed?,
  edit timer: Timer,
) -> MoveAttempt<Unlinked?> {
  claim if succeeds and result is :done(_) {
    was_set(@source, @old_name, :file, (old successor)?.entry())
      and (any Volume.try_set returned some(file) { was_left_with(@target, @new_name, file.entry) })
      and any try_lock_end(directory, name) returned some((_, end)) {
        directory == @target and name == @new_name and @at_target.allows(end.entry)
      }
  }

  claim if succeeds and result is not :done(_) { has_changed_no_name() }

  timer.enter(@target.stripe)
  (held, replaced) = try_lock_and_note(@target, @new_name) else return :target_busy
  if not @at_target.is_met_by(replaced) { return :refused }
  timer.enter(@source.stripe)
  moved = Volume.try_set(@source.stripe, @source, @old_name, :file, successor?.entry())
    else return :source_busy
  if not Wanted.file.is_met_by(moved.entry) { return :refused }
  _second_half = held.owe_change(moved.entry)
  attempt = settle(replaced, edit successor)
  timer.enter(@target.stripe)
  attempt
}

// Accounts for the name that a move has given, and the one that it has taken away.
fn settle(replaced: Entry?, edit successor: Unnamed?) -> MoveAttempt<Unlinked?> {
  keep_name(edit successor)
  :done(replaced.map(Unlinked.of))
}

// Locks a directory if it's free, and looks up a name there.
fn try_lock_end(directory: Id, name: Str) -> (Held, End)? {
  Found { entry } = try Volume.try_visit(directory.stripe, directory, :exclusive, name)
  (Held { id: directory, mode: :exclusive }, End { directory, entry })
}

// The same, and notes the name there for `owe_change`.
fn try_lock_and_note(directory: Id, name: Str) -> (Held, Entry?)? {
  (held, end) = try try_lock_end(directory, name)
  Volume.note_name(directory.stripe, directory, name)
  (held, end.entry)
}

// When the result is dropped, the directory's noted name is changed, and it's unlocked.
fn Held.owe_change(take self, entry: Entry?) -> Owed {
  claim result.half == :set_and_unlock(@id, entry)

  directory = @id
  @cancel_cleanup()
  Owed { half: :set_and_unlock(directory, entry) }
}

internal fn Stripe.set_and_unlock(edit self, _stripe: Int, directory: Id, entry: Entry?)
    uses tasks {
  claim @has_only_set(old self, directory, @noted_name(directory.slot), entry)

  name = @noted_names[directory.slot]
  @entries(directory).set(name, entry)
  @node(directory).unlock(:exclusive)
}

internal fn Stripe.try_move_within(
  edit self,
  _stripe: Int,
  move: QuickMove,
  left_behind: Entry?,
) -> MoveAttempt<Entry?> {
  spec was = old self
  spec here = move.source.slot

  claim if result is :done(replaced) {
    was.is_open(move.source, :exclusive)
      and replaced == was.entry_of(here, move.new_name)
      and move.at_target.allows(replaced)
      and every slot: Size {
        every name: Text {
          @entry_of(slot, name)
            == if slot == here and name == move.new_name {
              was.entry_of(here, move.old_name)
            } else if slot == here and name == move.old_name {
              left_behind
            } else {
              was.entry_of(slot, name)
            }
        }
      }
  } else {
    @has_same_names(was)
  }

  claim if left_behind?.kind != :directory { @has_same_directories(was) }

  if move.old_name == move.new_name { return :refused }
  if not @node(move.source).lock.is_idle() { return :source_busy }
  edit entries = @entries(move.source)
  moved = entries.names.get(move.old_name)
  replaced = entries.names.get(move.new_name)
  if not Wanted.file.is_met_by(moved) or not move.at_target.is_met_by(replaced) { return :refused }
  entries.set(move.old_name, left_behind)
  entries.set(move.new_name, moved)
  :done(replaced)
}

// Returns the directories that two paths lead to, and locks every share on the way to each.
internal fn Stripe.hold_ways(
  edit self,
  _stripe: Int,
  root: Id,
  from: Str,
  to: Str,
) -> (Id, Id, Ways)? {
  (source, last_to_source) = try @follow(root, from)
  (target, last_to_target) = try @follow(root, to)
  for last in [last_to_source, last_to_target] {
    var next = last
    while next is some(slot) {
      if not @nodes[slot].lock.try_acquire(:shared) { panic("a share closed during a visit") }
      next = @nodes[slot].share().above
    }
  }

  (source, target, Ways { lane_stripe: @number, source: last_to_source, target: last_to_target })
}

internal fn Stripe.release_ways(edit self, _stripe: Int, ways: Ways) uses tasks {
  for last in [ways.source, ways.target] {
    var next = last
    while next is some(slot) {
      edit node = @nodes[slot]
      node.unlock(:shared)
      next = node.share().above
    }
  }
}
