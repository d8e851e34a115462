// The terms for claims about which locks a thread holds, and what it found under them.

part of groupfs

// Whether a directory comes after every one that has been locked so far in this call.
spec fn is_next_in_order(names: [Str], depth: Int) -> Bool {
  every Session.lock_directory(_, _, _, earlier, earlier_depth) returned _ {
    earlier_depth <= earlier.size
      and 0 <= depth <= names.size
      and order.precedes(earlier[..earlier_depth], names[..depth])
  }
}

// Whether the directories that have been locked so far are all on one path, between two depths.
spec fn has_only_locked(names: [Str], low: Int, high: Int) -> Bool {
  every Session.lock_directory(_, _, _, path, depth) returned _ {
    identical(path, names) and low <= depth <= high
  }
}

// Whether each share and directory that the quick way has locked has been let go since.
spec fn holds_no_quick_lock() -> Bool {
  (after Volume.walk_lane returned some((_, share)) { is_unlocked(share, :shared) })
    and (after Volume.hold_ways returned some((_, _, ways)) {
      Volume.release_ways(ways.lane_stripe, ways) called
    })
    and (after Volume.try_visit(_, id, mode, _) returned some(_) {
      is_unlocked(id, mode) or Volume.set_and_unlock(id.stripe, id) called
    })
}

// Whether each share that a recall has locked has been let go since.
spec fn holds_no_recalled_share() -> Bool {
  after Session.lock_share(_, share, _) returned _ { is_unlocked(share, :exclusive) }
}

spec fn holds_no_tried_group() -> Bool {
  after Volume.try_lock_with_room(_, id, _) returned :locked | :locked_but_short {
    is_unlocked(id, :exclusive)
  }
}

spec fn holds_no_tried_group_but(groups: [Held]) -> Bool {
  after Volume.try_lock_with_room(_, id, _) returned :locked | :locked_but_short {
    is_unlocked(id, :exclusive) or any held in groups { held.id == id and held.mode is :exclusive }
  }
}

spec fn holds_only_groups_below(next: Int) -> Bool {
  holds_no_tried_group()
    and (after Session.lock_group(_, group) returned held {
      group < next or is_unlocked(held.id, :exclusive)
    })
}

spec fn is_unlocked(id: Id, mode: Mode) -> Bool { Volume.unlock(id.stripe, id, mode) called }

// Whether there has been just one record of a wait, under this thread's name, in a group's stripe.
spec fn Session.has_recorded_one_wait(self, place: Place) -> Bool {
  Volume.open_wait.calls.size == 1
    and Volume.record_wait.calls.size == 1
    and after Volume.open_wait(stripe, thread, at) returned number {
      first_group_stripe <= stripe < first_group_stripe + @device.groups
        and thread == @name
        and at == place
        and Volume.record_wait(stripe, number, _) called
    }
}

spec fn Stripe.has_same_open_waits(self, was: Stripe, but: Int) -> Bool {
  every number: Size {
    number == but or @open_waits.get(number) == was.open_waits.get(number)
  }
}

// Whether a directory was locked as the one at some depth of a path, and had `entry` under the next
// name.
spec fn has_visited(directory: Id, mode: Mode, names: [Str], depth: Int, entry: Entry?) -> Bool {
  any Session.lock_directory(_, id, locked_as, path, at) returned visit {
    id == directory
      and locked_as == mode
      and identical(path, names)
      and at == depth
      and visit.entry == entry
  }
}

// The same, for a directory from a move's fork down. The last one is locked exclusively.
spec fn has_reached(
  fork: Id,
  fork_depth: Int,
  end_depth: Int,
  names: [Str],
  depth: Int,
  directory: Id,
  entry: Entry?,
) -> Bool {
  if depth == fork_depth {
    directory == fork
      and any Volume.look_up(_, id, name) returned found {
        id == fork and name == names.get(depth) and found == entry
      }
  } else {
    has_visited(
      directory,
      if depth == end_depth { :exclusive } else { :shared },
      names,
      depth,
      entry,
    )
  }
}

// Whether the directory that was locked one level up had this one under the path's next name.
spec fn was_found_above(id: Id, depth: Int) -> Bool {
  any Session.lock_directory(_, _, _, _, above) returned parent {
    above == depth - 1 and is_directory(parent.entry, id)
  }
}

spec fn is_directory(found: Entry?, id: Id) -> Bool {
  found is some(entry) and entry.kind is :directory and entry.id == id
}

spec fn has_lane(set: LaneSet, lane: Int) -> Bool { 0 <= lane < 16 and set & (1 << lane) != 0 }

// How many of the locks that were taken in the ordinary way are still held.
spec fn locks_held() -> Int {
  Session.lock_directory.calls.size + Session.lock_share.calls.size - Volume.unlock.calls.size
}

// Whether a name was found under an exclusive lock, and is a file's or a drained, empty
// directory's.
spec fn may_remove(directory: Id, name: Str) -> Bool {
  any Session.walk_to_parent(_, names, mode) returned parent {
    mode is :exclusive
      and parent.held.id == directory
      and name == names.last()
      and parent.entry is some(entry)
      and (entry.kind is :file
        or Session.is_empty_once_drained(_, directory, entry, names) returned true)
  }
}

// Whether this is the move that was locked, every lane has forgotten a directory that it moves, and
// one that it replaces is empty.
spec fn Move.may_commit(self, moved: Entry, old_name: Str, new_name: Str) -> Bool {
  any Session.lock_move(_, from, to, _) returned locked {
    identical(locked, self)
      and old_name == from.last()
      and new_name == to.last()
      and @source.entry == moved
      and (moved.kind is :file or Session.recall(_, @source.directory, from, moved) returned _)
      and (@target.entry?.kind != :directory or @target.is_empty_directory)
  }
}

// Whether this is the swap that was locked for two paths, these are its two ends' names and
// entries, and every lane has forgotten both.
spec fn Move.may_swap(
  self,
  path: Str,
  other: Str,
  source: Entry,
  source_name: Str,
  target: Entry,
  target_name: Str,
) -> Bool {
  any Session.lock_swap(_, from, to) returned some(locked) {
    identical(locked, self)
      and paths.parse(path) == from
      and paths.parse(other) == to
      and source_name == from.last()
      and target_name == to.last()
      and @source.entry == source
      and @target.entry == target
      and Session.recall(_, @source.directory, from, source) returned _
      and Session.recall(_, @target.directory, to, target) returned _
  }
}

// Whether each end was found by its own path, in a directory that's locked exclusively.
spec fn Move.is_locked_for(self, from: [Str], to: [Str]) -> Bool {
  @source.is_locked_for(from, from.size - 1)
    and @target.is_locked_for(to, to.size - 1)
    and @target.has_been_drained_if_empty(to)
}

spec fn End.is_locked_for(self, names: [Str], depth: Int) -> Bool {
  Session.lock_directory(_, @directory, :exclusive) returned _
    and any Session.lock_end(_, _, path, _, end_depth, _) returned (end, _) {
      identical(path, names) and end_depth == depth and end == self
    }
}

spec fn End.has_been_drained_if_empty(self, names: [Str]) -> Bool {
  not @is_empty_directory
    or (@entry is some(entry)
      and Session.is_empty_once_drained(_, @directory, entry, names) returned true)
}

// Whether a lock is held for the fork, and for each directory from there down to both ends.
spec fn holds_both_ways(from: [Str], to: [Str], fork_depth: Int) -> Bool {
  locks_held() == 1 + (from.size - 1 - fork_depth) + (to.size - 1 - fork_depth)
}

// The root has nothing above it, and needs no share.
spec fn Session.holds_share_above(self, directory: Id) -> Bool {
  if directory != @root {
    (last Volume.walk_lane returned some((reached, _)) and reached == directory)
      and Volume.walk_lane never returned none
      and Volume.unlock.calls.size < Volume.walk_lane.calls.size
  }
}

spec fn holds_ways_to(source: Id, target: Id) -> Bool {
  (last Volume.hold_ways returned some((from, to, _)) and from == source and to == target)
    and Volume.hold_ways never returned none
    and Volume.release_ways.calls.size < Volume.hold_ways.calls.size
}

// Whether a node's lock could be taken without a wait.
spec fn Stripe.is_open(self, id: Id, mode: Mode) -> Bool {
  @nodes.get(id.slot) is some(node) and node.lock.is_open_to(mode)
}

// Whether a node's lock keeps out all that a holder in `mode` has to keep out.
spec fn Stripe.is_held(self, id: Id, mode: Mode) -> Bool {
  not @is_open(id, :exclusive) and (mode is :shared or not @is_open(id, :shared))
}

spec fn Stripe.has_settled_locks(self) -> Bool {
  every node in @nodes { node.lock.is_settled() }
}
