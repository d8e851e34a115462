// Claims about the locks that the public calls take. Nothing here is ever run.

part of groupfs

type PathCall = make_directory | list | remove | create | open | open_or_create | rename | rotate

// Makes any one of the calls that take a path. Add a case here for each new one.
internal fn call_on_paths(
  edit session: Session,
  call: PathCall,
  path: Str,
  to: Str,
  existing: Existing,
) {
  // Directories are locked in order, and no other kind of lock is mixed in.
  claim before Session.lock_directory(_, _, _, names, depth) { is_next_in_order(names, depth) }
  claim Session.lock_file never called and Session.lock_group never called
  claim Volume.try_lock_with_room never called

  // A directory only loses its name once every lane has forgotten it.
  claim before Volume.unlink(stripe, directory, name, _) {
    stripe == directory.stripe and (call is not :remove or may_remove(directory, name))
  }

  claim never uses Volume.unlink except [Session.remove, Move.commit]

  claim before Move.commit(move, moved, old_name, new_name, _) {
    move.may_commit(moved, old_name, new_name)
  }

  // A move still has all of its locks when it commits.
  claim before Move.commit {
    after Session.lock_move returned _ { locks_held() == 0 }
  }

  // Nothing else changes what a lane knows.
  claim never uses Volume.forget_route except [Session.recall_from]
  claim never uses Session.pass_into except [Session.walk, Session.lock_end]

  // Shares are only taken by the quick way and by a recall, whose own claims say that they hold
  // none when they wait or end.
  claim never uses Volume.walk_lane except [
    Session.list_quickly,
    Session.remove_quickly,
    Session.create_quickly,
    Session.open_quickly,
  ]
  claim never uses Volume.hold_ways except [Session.move_quickly]
  claim never uses Session.lock_share except [Session.recall]

  // There's no other way to take a lock, or to wait.
  claim never uses Volume.try_visit except [Session.lock_directory, Session.move_quickly]
  claim never uses Volume.try_lock except [Session.lock_directory, Session.lock_share]
  claim never uses tasks except [Session.wait_for_lock, Session.wait_until_free, Volume]

  match call {
    :make_directory => session.make_directory(path)
    :list => _ = session.list(path)
    :remove => session.remove(path)
    :create => session.create(path).close()
    :open => session.open(path).close()
    :open_or_create => session.open_or_create(path).close()
    :rename => session.rename(path, to, existing)
    :rotate => session.rotate(path, to).close()
  }
}

type QuickCall = list | remove | create | open | rename | rotate

// Makes any one of the calls in the quick way.
internal fn call_quickly(
  edit session: Session,
  call: QuickCall,
  path: Str,
  to: Str,
  wanted: Wanted,
) {
  // It only takes locks that are free, and is never handed one after a wait.
  claim Session.wait_for_lock never called
  claim Volume.try_lock never called

  // It holds nothing when it waits, when it starts another try, or when it ends.
  claim before Session.wait_until_free { holds_no_quick_lock() }
  claim before Volume.walk_lane { holds_no_quick_lock() }
  claim before Volume.hold_ways { holds_no_quick_lock() }
  claim holds_no_quick_lock()

  // It still holds the share that led to a directory when it goes into that.
  claim before Volume.try_look_up(_, directory, _) { (old session).holds_share_above(directory) }
  claim before Volume.try_list(_, directory) { (old session).holds_share_above(directory) }
  claim before Volume.try_set(_, directory, _, _, _) {
    call is :rename | :rotate or (old session).holds_share_above(directory)
  }

  // It never gives a name to a directory, or takes one from it. The steps' own claims do the rest.
  claim before Volume.try_set(_, _, _, _, entry) { entry?.kind != :directory }
  claim before Volume.try_move_within(_, _, _, _, left_behind) { left_behind?.kind != :directory }
  claim before Spot.owe_change(spot, _, entry) {
    entry?.kind != :directory and spot.is_held_without_directory()
  }

  claim never uses Volume.unlink
  claim never uses Volume.link except [run_half]
  claim never uses finish except [release]

  match call {
    :list => _ = session.list_quickly(path)
    :remove => _ = session.remove_quickly(path)
    :create => if session.create_quickly(path) is some(file) { file.close() }
    :open => if session.open_quickly(path) is some(file) { file.close() }
    :rename => _ = session.move_quickly(path, to, wanted)
    :rotate => if session.rotate_quickly(path, to) is some(file) { file.close() }
  }
}

internal fn append_to(edit session: Session, file: File, bytes: [u8]) {
  // An append locks no directory, and only one file, which comes before any group.
  claim Session.lock_directory never called
  claim Session.lock_file.calls.size <= 1
  claim before Session.lock_group { Session.lock_file returned _ }
  claim before Volume.try_lock_with_room { Session.lock_file returned _ }

  // When it may wait for a group it holds only lower ones, and before it has its file, none.
  claim before Session.lock_group(_, next) { holds_only_groups_below(next) }
  claim before Session.wait_until_free { Session.lock_file never called }

  // There's no other way to take a lock, or to wait for anything but the device.
  claim never uses Volume.try_lock except [Session.lock_file, Session.lock_group]
  claim never uses tasks except [
    Session.wait_for_lock,
    Session.wait_until_free,
    Session.wait_for_device,
    Volume,
  ]

  // An append that succeeds adds all of its bytes to its file in one step. One that fails adds
  // none.
  claim succeeds == has_appended()
  claim before Volume.try_append(_, id, _, added) {
    not has_appended() and id == file.id and added == bytes
  }

  claim before Volume.finish_append(_, id, head, frozen, tail) {
    not has_appended() and id == file.id and head + new_bytes(frozen, tail) == bytes
  }

  // Blocks only leave a stripe in the functions whose claims say where they go.
  claim never uses Volume.take_blocks except [Held.move_blocks_to]
  claim never uses Volume.take_spares except [Held.make_room]
  claim never uses Volume.pop_loose except [give_back_loose]

  session.append(file, bytes)
}

// Whether a directory comes after every one that has been locked so far in this call.
spec fn is_next_in_order(names: [Str], depth: Int) -> Bool {
  every Session.lock_directory(_, _, _, earlier, earlier_depth) returned _ {
    earlier_depth <= earlier.size
      and 0 <= depth <= names.size
      and order.precedes(earlier[..earlier_depth], names[..depth])
  }
}

// Whether the directories that have been locked so far are all on one path, between two depths.
spec fn has_only_locked(names: [Str], low: Int, high: Int) -> Bool {
  every Session.lock_directory(_, _, _, path, depth) returned _ {
    identical(path, names) and low <= depth <= high
  }
}

// Whether each share and directory that the quick way has locked has been let go since.
spec fn holds_no_quick_lock() -> Bool {
  (after Volume.walk_lane returned some((_, share)) { is_unlocked(share, :shared) })
    and (after Volume.hold_ways returned some((_, _, ways)) {
      Volume.release_ways(ways.lane_stripe, ways) called
    })
    and (after Volume.try_visit(_, id, mode, _) returned some(_) {
      is_unlocked(id, mode) or Volume.set_and_unlock(id.stripe, id) called
    })
}

// Whether each share that a recall has locked has been let go since.
spec fn holds_no_recalled_share() -> Bool {
  after Session.lock_share(_, share, _) returned _ { is_unlocked(share, :exclusive) }
}

spec fn holds_only_groups_below(next: Int) -> Bool {
  (after Volume.try_lock_with_room(_, id, _) returned :locked | :locked_but_short {
    is_unlocked(id, :exclusive)
  })
    and (after Session.lock_group(_, group) returned held {
      group < next or is_unlocked(held.id, :exclusive)
    })
}

spec fn is_unlocked(id: Id, mode: Mode) -> Bool { Volume.unlock(id.stripe, id, mode) called }

// Whether there has been just one record of a wait, under this thread's name, in a group's stripe.
spec fn Session.has_recorded_one_wait(self, place: Place) -> Bool {
  Volume.record_wait.calls.size == 1
    and every Volume.record_wait(stripe, thread, at, _) returned _ {
      first_group_stripe <= stripe < first_group_stripe + @device.groups
        and thread == @name
        and at == place
    }
}

// Whether a directory was locked as the one at some depth of a path, and had `entry` under the next
// name.
spec fn has_visited(directory: Id, mode: Mode, names: [Str], depth: Int, entry: Entry?) -> Bool {
  any Session.lock_directory(_, id, locked_as, path, at) returned visit {
    id == directory
      and locked_as == mode
      and identical(path, names)
      and at == depth
      and visit.entry == entry
  }
}

// The same, for a directory from a move's fork down. The last one is locked exclusively.
spec fn has_reached(
  fork: Id,
  fork_depth: Int,
  names: [Str],
  depth: Int,
  directory: Id,
  entry: Entry?,
) -> Bool {
  if depth == fork_depth {
    directory == fork
      and any Volume.look_up(_, id, name) returned found {
        id == fork and name == names.get(depth) and found == entry
      }
  } else {
    has_visited(
      directory,
      if depth + 1 == names.size { :exclusive } else { :shared },
      names,
      depth,
      entry,
    )
  }
}

// Whether the directory that was locked one level up had this one under the path's next name.
spec fn was_found_above(id: Id, depth: Int) -> Bool {
  any Session.lock_directory(_, _, _, _, above) returned parent {
    above == depth - 1 and is_directory(parent.entry, id)
  }
}

spec fn is_directory(found: Entry?, id: Id) -> Bool {
  found is some(entry) and entry.kind is :directory and entry.id == id
}

spec fn has_lane(set: LaneSet, lane: Int) -> Bool { 0 <= lane < 16 and set & (1 << lane) != 0 }

// How many of the locks that were taken in the ordinary way are still held.
spec fn locks_held() -> Int {
  Session.lock_directory.calls.size + Session.lock_share.calls.size - Volume.unlock.calls.size
}

// Whether a name was found under an exclusive lock, and is a file's or a drained, empty
// directory's.
spec fn may_remove(directory: Id, name: Str) -> Bool {
  any Session.walk_to_parent(_, names, mode) returned parent {
    mode is :exclusive
      and parent.held.id == directory
      and name == names.last()
      and parent.entry is some(entry)
      and (entry.kind is :file
        or Session.is_empty_once_drained(_, directory, entry, names) returned true)
  }
}

// Whether this is the move that was locked, every lane has forgotten a directory that it moves, and
// one that it replaces is empty.
spec fn Move.may_commit(self, moved: Entry, old_name: Str, new_name: Str) -> Bool {
  any Session.lock_move(_, from, to, _) returned some(locked) {
    identical(locked, self)
      and old_name == from.last()
      and new_name == to.last()
      and @source.entry == moved
      and (moved.kind is :file or Session.recall(_, @source.parent, from, moved) returned _)
      and (@target.entry?.kind != :directory or @target.is_empty_directory)
  }
}

// Whether each end was found by its own path, in a directory that's locked exclusively.
spec fn Move.is_locked_for(self, from: [Str], to: [Str]) -> Bool {
  @source.is_locked_for(from)
    and @target.is_locked_for(to)
    and @target.has_been_drained_if_empty(to)
}

spec fn End.is_locked_for(self, names: [Str]) -> Bool {
  Session.lock_directory(_, @parent, :exclusive) returned _
    and any Session.lock_end(_, _, path, _, _) returned end {
      identical(path, names) and identical(end, self)
    }
}

spec fn End.has_been_drained_if_empty(self, names: [Str]) -> Bool {
  not @is_empty_directory
    or (@entry is some(entry)
      and Session.is_empty_once_drained(_, @parent, entry, names) returned true)
}

// Whether a lock is held for the fork, and for each directory from there down to both ends.
spec fn holds_both_ways(from: [Str], to: [Str], fork_depth: Int) -> Bool {
  locks_held() == 1 + (from.size - 1 - fork_depth) + (to.size - 1 - fork_depth)
}

// The root has nothing above it, and needs no share.
spec fn Session.holds_share_above(self, directory: Id) -> Bool {
  if directory != @root {
    (last Volume.walk_lane returned some((reached, _)) and reached == directory)
      and Volume.walk_lane never returned none
      and Volume.unlock.calls.size < Volume.walk_lane.calls.size
  }
}

spec fn holds_ways_to(source: Id, target: Id) -> Bool {
  (last Volume.hold_ways returned some((from, to, _)) and from == source and to == target)
    and Volume.hold_ways never returned none
    and Volume.release_ways.calls.size < Volume.hold_ways.calls.size
}

// Whether a node's lock could be taken without a wait.
spec fn Stripe.is_open(self, id: Id, mode: Mode) -> Bool {
  @nodes.get(id.slot) is some(node) and node.lock.is_open_to(mode)
}

// Whether a node's lock keeps out all that a holder in `mode` has to keep out.
spec fn Stripe.is_held(self, id: Id, mode: Mode) -> Bool {
  not @is_open(id, :exclusive) and (mode is :shared or not @is_open(id, :shared))
}

spec fn Stripe.has_settled_locks(self) -> Bool {
  every node in @nodes { node.lock.is_settled() }
}
