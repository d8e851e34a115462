// Moving files and directories.
//
// There's no lock for renames as a whole. A move walks to the directory where its two paths fork,
// and locks the way down to each end, in the order of order.stet. It keeps all of those locks, so
// neither end can be moved under the other until it's done. Only the two directories that change
// are locked exclusively, so other threads still walk through the rest.

part of groupfs

// What a rename does if its new name is in use.
pub type Existing = replace | refuse

// Both ends of a move, which stay as they were found until this is dropped.
type Move { source: End, target: End, _locks: MoveLocks }

// A directory that's locked exclusively, and what the path's next name stands for in it.
data End { directory: Id, entry: Entry?, is_empty_directory: Bool = false }

// In the quick way, only a feed's rotation locks both ends. They share a lock if they're in one
// directory.
type MoveLocks = ordinary(Branches) | quick(Held, Held?, HeldWays)

// The locks from where two paths fork, down to an end on each.
type Branches { _first: List<Visit>, _second: List<Visit>, _fork: Visit }

// Moves a file or a directory in one step. A file can replace a file, and a directory can replace
// an empty directory.
pub fn Session.rename(self, from: Str, to: Str, existing: Existing = :replace) fails Problem
    uses Volume, tasks, Clock {
  // It only replaces something if it may, and then only one of the same kind.
  claim before Session.move_quickly(_, _, _, wanted, _) {
    existing is :replace or wanted is :nothing
  }

  claim before Move.commit(move, moved, _, _, _) {
    if move.target.entry is some(replaced) { existing is :replace and replaced.kind == moved.kind }
  }

  // It still has all of its locks when it commits.
  claim before Move.commit {
    after Session.lock_move returned _ { locks_held() == 0 }
  }

  at_target: Wanted = if existing is :replace { :file_or_nothing } else { :nothing }
  if @move_quickly(from, to, at_target, Timer.start()) { return }
  source = parse(from)
  target = parse(to)
  if existing is :replace and source == target { return @check_movable(source) }
  move = @lock_move(source, target, existing)
  entry = move.source.entry else fail :not_found
  if move.target.entry is some(replaced) {
    if refusal_to_replace(entry.kind, replaced.kind, move.target.is_empty_directory, existing)
        is some(problem) {
      fail problem
    }

    replaced.refuse_if_live()
  }

  entry.refuse_if_live()
  @recall(move.source.directory, source, entry)
  _replaced = move.commit(entry, source[source.size - 1], target[target.size - 1])
  _ = take move  // Freeing a large file takes a while, and doesn't need the directories.
}

// Moves a file to a name that isn't in use, and returns a new, empty file under the old name. No
// other thread finds the old name missing. Handles that are already open stay with the moved file.
pub fn Session.rotate(edit self, path: Str, to: Str) -> File fails Problem
    uses Volume, tasks, Clock {
  // It never replaces anything, and is refused if its file is there and the new name is in use.
  claim before Session.move_quickly(_, _, _, at_target, _) { at_target is :nothing }
  claim before Move.commit(move, _, _, _, successor) {
    move.target.entry is none and successor is not none
  }

  claim every Session.lock_move returned move {
    if move.source.entry is not none and move.target.entry is not none { fails :exists }
  }

  // proved.stet says these of every move, and is quicker to prove with them here.
  claim before Move.commit(_, moved, _, _, _) { is_not_live(moved) }
  claim before Move.commit(move, moved, old_name, new_name, _) {
    move.may_commit(moved, old_name, new_name)
  }

  claim before Move.commit {
    after Session.lock_move returned _ { locks_held() == 0 }
  }

  if @rotate_quickly(path, to) is some(file) { return file }
  source = parse(path)
  target = parse(to)
  move = @lock_move(source, target, :refuse)
  entry = move.source.entry else fail :not_found
  if move.target.entry is not none { fail :exists }
  if entry.kind is :directory { fail :is_a_directory }
  entry.refuse_if_live()

  (file, unnamed) = @new_file(path)
  _nothing_replaced = move.commit(entry, source[source.size - 1], target[target.size - 1], unnamed)
  file
}

fn refusal_to_replace(moved: Kind, replaced: Kind, is_empty: Bool, existing: Existing) -> Problem? {
  if existing is :refuse { return :exists }
  match (moved, replaced) {
    (:file, :file) => none
    (:file, :directory) => :is_a_directory
    (:directory, :file) => :not_a_directory
    (:directory, :directory) => if is_empty { none } else { :not_empty }
  }
}

// Locks both ends of a move. A name that replaces itself doesn't move, and is left to the caller.
fn Session.lock_move(self, from: [Str], to: [Str], existing: Existing) -> Move {
  proved require existing is :refuse or from != to

  // Neither end of a move is ever inside the other.
  claim if succeeds {
    not order.is_within(to, from) and not order.is_within(from, to)
  }

  claim if succeeds { result.is_locked_for(from, to) }
  claim if succeeds {
    order.relate(from, to) is :forks(depth) and holds_both_ways(from, to, depth)
  }

  if from.is_empty() or to.is_empty() { fail Problem.is_root }
  match order.relate(from, to) {
    :forks(depth) => @lock_both_ends(from, to, depth, existing)
    :into_itself => {
      _parent = @walk_to_parent(to, :shared)  // A path that leads nowhere is reported as such.
      fail Problem.into_itself
    }
    :same | :onto_ancestor => {
      @check_movable(from)
      fail if existing is :refuse { Problem.exists } else { Problem.not_empty }
    }
  }
}

// Fails unless a path names something other than the root.
fn Session.check_movable(self, names: [Str]) {
  if names.is_empty() { fail Problem.is_root }
  parent = @walk_to_parent(names, :shared)
  if parent.entry is none { fail Problem.not_found }
}

inline fn Session.lock_both_ends(
  self,
  from: [Str],
  to: [Str],
  depth: Size,
  existing: Existing,
) -> Move {
  proved require order.forks_at(from, to, depth)

  claim if succeeds { result.is_locked_for(from, to) }
  claim if succeeds { holds_both_ways(from, to, depth) }

  (source, target, branches) =
    @lock_branches(from, from.size - 1, to, depth, may_replace: existing is :replace)
  Move { source, target, _locks: :ordinary(branches) }
}

// Locks the directory that's `first_depth` names down one path, the parent of another, and the ways
// to both from their fork. If both paths are wrong, it's the first that's reported. With
// `may_replace`, it also finds out whether the second path names an empty directory.
fn Session.lock_branches(
  self,
  first: [Str],
  first_depth: Size,
  second: [Str],
  fork_depth: Size,
  may_replace: Bool,
) -> (End, End, Branches) {
  proved require fork_depth <= first_depth <= first.size
  proved require fork_depth < second.size

  // Both ends go on from the directory where the paths fork.
  claim before Session.lock_end(_, fork, _, from_depth, _, _) {
    from_depth == fork_depth
      and any Session.walk(_, names, at, _) returned visit {
        identical(names, first) and at == fork_depth and visit.held.id == fork
      }
  }

  claim if succeeds {
    result.0.is_locked_for(first, first_depth)
      and result.1.is_locked_for(second, second.size - 1)
      and result.1.has_been_drained_if_empty(second)
  }

  claim if succeeds {
    locks_held() == 1 + (first_depth - fork_depth) + (second.size - 1 - fork_depth)
  }

  proof order.ancestors_come_first(first)
  proof order.ancestors_come_first(second)
  proof order.smaller_branch_comes_first(first, second, fork_depth)
  proof order.smaller_branch_comes_first(second, first, fork_depth)

  second_depth = second.size - 1
  is_fork_an_end = min(first_depth, second_depth) == fork_depth
  fork = @walk(first, fork_depth, if is_fork_an_end { :exclusive } else { :shared })
  id = fork.held.id
  if fork_depth == first.size or first[fork_depth] < second[fork_depth] {
    (one, to_one) = @lock_end(id, first, fork_depth, first_depth, may_replace: false)
    (other, to_other) = @lock_end(id, second, fork_depth, second_depth, may_replace)
    return (one, other, Branches { _first: to_one, _second: to_other, _fork: fork })
  }

  (other, to_other) = @lock_end(id, second, fork_depth, second_depth, may_replace) catch problem {
    _first = @lock_end(id, first, fork_depth, first_depth, may_replace: false)
    fail problem
  }

  (one, to_one) = @lock_end(id, first, fork_depth, first_depth, may_replace: false)
  (one, other, Branches { _first: to_one, _second: to_other, _fork: fork })
}

// Locks each directory from below the fork down to the one at `end_depth`.
fn Session.lock_end(
  self,
  fork: Id,
  names: [Str],
  fork_depth: Size,
  end_depth: Size,
  may_replace: Bool,
) -> (End, List<Visit>) {
  proved require fork_depth <= end_depth <= names.size
  proved require not may_replace or end_depth == names.size - 1

  claim has_only_locked(names, fork_depth + 1, names.size)

  // Each directory is the one that the fork, or the one before, had under the next name.
  claim before Session.lock_directory(_, id, _, _, depth) {
    depth == fork_depth + 1 + Session.lock_directory.calls.size
      and if depth == fork_depth + 1 {
        any Volume.look_up(_, directory, name) returned found {
          directory == fork and name == names[fork_depth] and is_directory(found, id)
        }
      } else {
        was_found_above(id, depth)
      }
  }

  claim if succeeds {
    has_reached(fork, fork_depth, end_depth, names, end_depth, result.0.directory, result.0.entry)
  }

  claim before Session.pass_into(_, parent, name, found) {
    above = fork_depth + Session.lock_directory.calls.size
    name == names.get(above)
      and has_reached(fork, fork_depth, end_depth, names, above, parent, found)
  }

  claim if succeeds { result.0.has_been_drained_if_empty(names) }

  // It keeps each directory on the way.
  claim before Session.lock_directory(_, _, _, _, depth) { locks_held() == depth - 1 - fork_depth }
  claim if succeeds { locks_held() == end_depth - fork_depth }

  var directory = fork, entry = Volume.look_up(fork.stripe, fork, names.get(fork_depth))
  var visits = List<Visit>()
  for depth in fork_depth + 1..end_depth + 1 {
    invariant has_only_locked(names, fork_depth + 1, depth - 1)
    invariant Session.lock_directory.calls.size == depth - fork_depth - 1
    invariant locks_held() == depth - fork_depth - 1
    invariant has_reached(fork, fork_depth, end_depth, names, depth - 1, directory, entry)

    directory = @pass_into(directory, names[depth - 1], entry)
    mode: Mode = if depth == end_depth { :exclusive } else { :shared }
    visit = @lock_directory(directory, mode, names, depth)
    entry = visit.entry
    visits.push(visit)
  }

  is_empty_directory = may_replace
    and entry is some(last)
    and last.kind is :directory
    and @is_empty_once_drained(directory, last, names)
  (End { directory, entry, is_empty_directory }, visits)
}

// No lane may know either name, and a directory that this replaces has to be drained. The old name
// goes to `successor` if there is one. Returns what the move replaced.
fn Move.commit(
  self,
  moved: Entry,
  old_name: Str,
  new_name: Str,
  take successor: Unnamed? = none,
) -> Unlinked? {
  // What loses its old name gets the new one, nothing else changes, and no lock is let go.
  claim @has_linked(moved, old_name, new_name) and Volume.unlock never called
  claim if succeeds { @has_left_behind(successor?.entry()) }

  // What was at the target is left with no name, and is the caller's to give up.
  claim (result is none) == (@target.entry is none)
  claim if succeeds and successor is none { has_given_up_nothing() }

  left_behind = successor?.entry()
  @link_target(moved, old_name, new_name)
  keep_name(edit successor)
  replaced = @target.entry.map(Unlinked.of)
  finish(:set_noted(@source.directory, left_behind))
  replaced
}

// The first half of a move. The caller then owes `set_noted` at the source, as in halves.stet.
inline fn Move.link_target(self, moved: Entry, old_name: Str, new_name: Str) {
  entry = moved.renamed()
  link = Link { directory: @target.directory, name: new_name, entry, replaced: @target.entry?.id }
  Volume.note_name(@source.directory.stripe, @source.directory, old_name)
  Volume.link(@target.directory.stripe, link)
}

// No lane knows an entry under its new name, and a file that can be moved isn't live.
fn Entry.renamed(self) -> Entry { Entry { kind: @kind, id: @id } }
