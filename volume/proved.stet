// Claims about the locks that the public calls take. Nothing here is ever run.

part of groupfs

type PathCall = make_directory | list | remove | create | open | open_or_create | rename | rotate

// Makes any one of the calls that take a path. Add a case here for each new one.
internal fn call_on_paths(
  edit session: Session,
  call: PathCall,
  path: Str,
  to: Str,
  existing: Existing,
) {
  // Directories are locked in order, and no other kind of lock is mixed in.
  claim before Session.lock_directory(_, _, _, names, depth) { is_next_in_order(names, depth) }
  claim Session.lock_file never called and Session.lock_group never called
  claim Volume.try_lock_with_room never called

  match call {
    :make_directory => session.make_directory(path)
    :list => _ = session.list(path)
    :remove => session.remove(path)
    :create => session.create(path).close()
    :open => session.open(path).close()
    :open_or_create => session.open_or_create(path).close()
    :rename => session.rename(path, to, existing)
    :rotate => session.rotate(path, to).close()
  }
}

type QuickCall = list | remove | create | open | rename | rotate

// Makes any one of the calls in the quick way.
internal fn call_quickly(
  edit session: Session,
  call: QuickCall,
  path: Str,
  to: Str,
  wanted: Wanted,
) {
  // It only takes locks that are free, and is never handed one after a wait.
  claim Session.wait_for_lock never called

  match call {
    :list => _ = session.list_quickly(path)
    :remove => _ = session.remove_quickly(path)
    :create => if session.create_quickly(path) is some(file) { file.close() }
    :open => if session.open_quickly(path) is some(file) { file.close() }
    :rename => _ = session.move_quickly(path, to, wanted)
    :rotate => if session.rotate_quickly(path, to) is some(file) { file.close() }
  }
}

internal fn append_to(edit session: Session, file: File, bytes: [u8]) {
  // An append locks no directory, and only one file, which comes before any group.
  claim Session.lock_directory never called
  claim Session.lock_file.calls.size <= 1
  claim before Session.lock_group { Session.lock_file returned _ }
  claim before Volume.try_lock_with_room { Session.lock_file returned _ }

  session.append(file, bytes)
}

// Whether a directory comes after every one that has been locked so far in this call.
spec fn is_next_in_order(names: [Str], depth: Int) -> Bool {
  every Session.lock_directory(_, _, _, earlier, earlier_depth) returned _ {
    earlier_depth <= earlier.size
      and 0 <= depth <= names.size
      and order.precedes(earlier[..earlier_depth], names[..depth])
  }
}

// Whether the directories that have been locked so far are all on one path, between two depths.
spec fn has_only_locked(names: [Str], low: Int, high: Int) -> Bool {
  every Session.lock_directory(_, _, _, path, depth) returned _ {
    identical(path, names) and low <= depth <= high
  }
}
