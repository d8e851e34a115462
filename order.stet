// The order in which directories are locked, and which moves are safe.
//
// Directories are locked in the order of their paths: a parent before anything inside it, and of
// two siblings, everything under the smaller name first.
//
// Renames change that order, but never under a thread that relies on it. The directories that a
// thread holds are always connected, the one that it waits for is a child of one of them, and a
// directory's entries can't change while someone else holds it. So if some threads were all stuck,
// each would be waiting for a lock that comes after all of its own, in the tree as it is then.
// `no_circle_of_waits` shows that there can be no such threads.

// How the two paths of a move are related. In `forks`, the number is how many names they share.
internal type Relation = same | into_itself | onto_ancestor | forks(Size)

internal fn relate(from: [Str], to: [Str]) -> Relation {
  claim match result {
    :same => from == to
    :into_itself => from.size < to.size and is_within(to, from)
    :onto_ancestor => to.size < from.size and is_within(from, to)
    :forks(depth) => forks_at(from, to, depth)
  }

  // Only paths that fork are moved. Such a move never puts a directory below itself, which would
  // make a loop, and never replaces one of its own ancestors, which would cut it off.
  claim (result is :forks(_)) == (not is_within(to, from) and not is_within(from, to))

  depth = shared_depth(from, to)
  if depth < min(from.size, to.size) {
    :forks(depth)
  } else if from.size < to.size {
    :into_itself
  } else if to.size < from.size {
    :onto_ancestor
  } else {
    :same
  }
}

// How many names two paths have in common, from the root on.
internal fn shared_depth(a: [Str], b: [Str]) -> Size {
  claim result <= min(a.size, b.size) and every i in 0..result { a[i] == b[i] }
  claim result == min(a.size, b.size) or a[result] != b[result]

  for depth in 0..min(a.size, b.size) {
    if a[depth] != b[depth] { return depth }
  }

  min(a.size, b.size)
}

// Whether `path` is `ancestor`, or is somewhere below it.
internal spec fn is_within(path: [Str], ancestor: [Str]) -> Bool {
  ancestor.size <= path.size and every i in 0..ancestor.size { path[i] == ancestor[i] }
}

// Whether two paths share their first `depth` names, and then go different ways.
internal spec fn forks_at(a: [Str], b: [Str], depth: Int) -> Bool {
  0 <= depth < min(a.size, b.size) and a[depth] != b[depth] and every i in 0..depth { a[i] == b[i] }
}

// Whether the directory at `a` has to be locked before the one at `b`.
internal spec fn precedes(a: [Str], b: [Str]) -> Bool {
  if a.size == 0 or b.size == 0 { return a.size < b.size }
  if a[0] == b[0] { precedes(a[1..], b[1..]) } else { a[0] < b[0] }
}

// A walk down a path is in order.
internal proof fn ancestors_come_first(path: [Str]) {
  claim every j in 0..=path.size {
    every i in 0..j { precedes(path[..i], path[..j]) }
  }
}

// The way to a fork comes before b's branch, and so does all of a's branch if its name is smaller.
internal proof fn smaller_branch_comes_first(a: [Str], b: [Str], fork: Int) {
  claim if forks_at(a, b, fork) {
    every j in fork + 1..=b.size {
      every i in 0..=a.size {
        if i <= fork or a[fork] < b[fork] { precedes(a[..i], b[..j]) }
      }
    }
  }
}

pub proof fn nothing_precedes_itself(a: [Str]) { claim not precedes(a, a) }

pub proof fn order_is_transitive(a: [Str], b: [Str], c: [Str]) {
  claim if precedes(a, b) and precedes(b, c) { precedes(a, c) }

  if a.size > 0 and b.size > 0 and c.size > 0 { order_is_transitive(a[1..], b[1..], c[1..]) }
}

// Say that each thread in a chain holds the lock that the one before it wants, and so wants a later
// one. The chain can't come back around to the lock that it began with.
pub proof fn no_circle_of_waits(wanted: [[Str]]) {
  require wanted.size > 1, every i in 1..wanted.size { precedes(wanted[i - 1], wanted[i]) }

  claim precedes(wanted[0], wanted[wanted.size - 1])
  claim not identical(wanted[0], wanted[wanted.size - 1])

  last = wanted.size - 1
  if last > 1 {
    no_circle_of_waits(wanted[..last])
    order_is_transitive(wanted[0], wanted[last - 1], wanted[last])
  }
}
