// Claims about the locks that the public calls take. Nothing here is ever run.

part of groupfs

type PathCall =
  | make_directory
  | list
  | remove
  | create
  | open
  | open_or_create
  | rename
  | rotate
  | swap

// Makes any one of the calls that take a path. Add a case here for each new one. `open_feed` isn't
// among them, since it also locks a file.
internal fn call_on_paths(
  edit session: Session,
  call: PathCall,
  path: Str,
  to: Str,
  existing: Existing,
) {
  // Directories are locked in order, and no other kind of lock is mixed in.
  claim before Session.lock_directory(_, _, _, names, depth) { is_next_in_order(names, depth) }
  claim Session.lock_file never called and Session.lock_group never called
  claim Volume.try_lock_with_room never called
  claim Volume.try_lock_file never called and Volume.try_lock_live never called

  // A directory only loses its name once every lane has forgotten it.
  claim before Volume.unlink(stripe, directory, name) {
    stripe == directory.stripe and may_remove(directory, name)
  }

  claim never uses Volume.note_name except [Move.commit, Move.exchange, try_lock_and_note]
  claim never uses Volume.set_noted except [run_half]
  claim never uses finish except [Move.commit, Move.exchange, release]

  claim before Move.commit(move, moved, old_name, new_name, _) {
    call is not :swap and move.may_commit(moved, old_name, new_name)
  }

  claim before Move.exchange(move, source, source_name, target, target_name) {
    call is :swap and move.may_swap(path, to, source, source_name, target, target_name)
  }

  // Nothing loses its name before it's known not to be live.
  claim before Volume.unlink {
    any Session.walk_to_parent returned parent { is_not_live(parent.entry) }
  }

  claim before Move.commit(move, moved, _, _, _) {
    is_not_live(moved) and is_not_live(move.target.entry)
  }

  claim before Move.exchange(_, source, _, target, _) {
    is_not_live(source) and is_not_live(target)
  }

  // A move still has all of its locks when it commits.
  claim before Move.commit {
    after Session.lock_move returned _ { locks_held() == 0 }
  }

  // Nothing else changes what a lane knows.
  claim never uses Volume.forget_route except [Session.recall_from]
  claim never uses Session.pass_into except [Session.walk, Session.lock_end]
  claim never uses Volume.add_route except [Session.pass_into]
  claim never uses Volume.mark_route except [Session.pass_into, Session.recall_from]

  // Shares are only taken by the quick way and by a recall, whose own claims say that they hold
  // none when they wait or end.
  claim never uses Volume.walk_lane except [
    Session.list_quickly,
    Session.remove_quickly,
    Session.create_quickly,
    Session.open_quickly,
  ]
  claim never uses Volume.hold_ways except [Session.move_quickly]
  claim never uses Session.lock_share except [Session.recall]

  // There's no other way to take a lock, or to wait.
  claim never uses Volume.try_visit except [Session.lock_directory, Session.move_quickly]
  claim never uses Volume.try_lock except [Session.lock_directory, Session.lock_share]
  claim never uses tasks except [Session.wait_for_lock, Session.wait_until_free, Volume]

  match call {
    :make_directory => session.make_directory(path)
    :list => _ = session.list(path)
    :remove => session.remove(path)
    :create => session.create(path).close()
    :open => session.open(path).close()
    :open_or_create => session.open_or_create(path).close()
    :rename => session.rename(path, to, existing)
    :rotate => session.rotate(path, to).close()
    :swap => session.swap(path, to)
  }
}

type QuickCall = list | remove | create | open | rename | rotate

// Makes any one of the calls in the quick way.
internal fn call_quickly(
  edit session: Session,
  call: QuickCall,
  path: Str,
  to: Str,
  wanted: Wanted,
) {
  // It only takes locks that are free, and is never handed one after a wait.
  claim Session.wait_for_lock never called
  claim Volume.try_lock never called

  // It holds nothing when it waits, when it starts another try, or when it ends.
  claim before Session.wait_until_free { holds_no_quick_lock() }
  claim before Volume.walk_lane { holds_no_quick_lock() }
  claim before Volume.hold_ways { holds_no_quick_lock() }
  claim holds_no_quick_lock()

  // It still holds the share that led to a directory when it goes into that.
  claim before Volume.try_look_up(_, directory, _) { (old session).holds_share_above(directory) }
  claim before Volume.try_list(_, directory) { (old session).holds_share_above(directory) }
  claim before Volume.try_set(_, directory, _, _, _) {
    call is :rename | :rotate or (old session).holds_share_above(directory)
  }

  // It never gives a name to a directory, or takes one from it. The steps' own claims do the rest.
  claim before Volume.try_set(_, _, _, _, entry) { entry?.kind != :directory }
  claim before Volume.try_move_within(_, _, left_behind) { left_behind?.kind != :directory }
  claim before Held.owe_change(held, entry) {
    entry?.kind != :directory and held.has_noted_no_directory()
  }

  claim never uses Volume.unlink
  claim never uses Volume.link
  claim never uses Volume.set_noted except [run_half]
  claim never uses finish except [release]

  match call {
    :list => _ = session.list_quickly(path)
    :remove => _ = session.remove_quickly(path)
    :create => if session.create_quickly(path) is some(file) { file.close() }
    :open => if session.open_quickly(path) is some(file) { file.close() }
    :rename => _ = session.move_quickly(path, to, wanted, Timer.start())
    :rotate => if session.rotate_quickly(path, to) is some(file) { file.close() }
  }
}

internal fn append_to(edit session: Session, file: File, bytes: [u8]) {
  // An append locks no directory, and only one file, which comes before any group.
  claim Session.lock_directory never called
  claim Session.lock_file.calls.size <= 1
  claim before Session.lock_group { Session.lock_file returned _ }
  claim before Volume.try_lock_with_room { Session.lock_file returned _ }

  // When it may wait for a group it holds only lower ones, and before it has its file, none.
  claim before Session.lock_group(_, next) { holds_only_groups_below(next) }
  claim before Session.wait_until_free { Session.lock_file never called }

  // There's no other way to take a lock, or to wait for anything but the device.
  claim never uses Volume.try_lock except [Session.lock_file, Session.lock_group]
  claim never uses Volume.try_lock_file except [Session.lock_file]
  claim Volume.try_lock_live never called
  claim never uses tasks except [
    Session.wait_for_lock,
    Session.wait_until_free,
    Session.wait_for_device,
    Volume,
  ]

  // An append that succeeds adds all of its bytes to its file in one step. One that fails adds
  // none.
  claim succeeds == has_appended()
  claim Volume.try_feed never called
  claim never uses Session.append_and_unlock except [Session.append_under_lock]
  claim before Volume.try_append(_, id, _, added) {
    not has_appended() and id == file.id and added == bytes
  }

  claim before Volume.finish_append(_, id, head, frozen, tail) {
    not has_appended()
      and head + new_bytes(frozen, tail) == bytes
      and any Volume.try_lock_file(_, asked) returned some((contents, _)) {
        asked == file.id and contents == id
      }
  }

  // Blocks only leave a stripe in the functions whose claims say where they go.
  claim never uses Volume.take_blocks except [Held.move_blocks_to]
  claim never uses Volume.take_spares except [Held.make_room]
  claim never uses Volume.pop_loose except [give_back_loose]
  claim never uses Volume.send_off except [travel]
  claim never uses travel except [move_contents]
  claim never uses Volume.take_in except [travel, deliver]
  claim never uses Volume.forget_parcel except [travel, deliver]
  claim never uses Volume.cancel_booking except [travel]

  session.append(file, bytes)
}
