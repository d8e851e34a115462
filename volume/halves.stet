// Changes that span two stripes, such as taking a name out of one directory and into another.
//
// The locks keep other threads from seeing such a change half made. But a thread can be stopped
// between the halves, by a limit on its CPU time or memory. So the second half is always run as a
// cleanup, which happens even then, and before the thread's locks are released.

part of groupfs

// Each of these is one call of the volume, so it either has run or hasn't.
type SecondHalf =
  | link(Link)
  | set_and_unlock(Id, Text, Entry?)
  | discard_directory(Id)
  | add_loose(Id, Blocks)
  | give_back(Freed)
  | teach(Route, Id)
  | unmark(Route)

// A name that's to be put in a directory, and the node that it takes the place of.
data Link { directory: Id, name: Text, entry: Entry, replaced: Id? = none }

// Build this as the very next thing after the first half. A thread isn't stopped in between.
unique type Owed { half: SecondHalf } cleanup run_half(half)

fn finish(take half: SecondHalf) {
  claim if succeeds { run_half(half) called and run_half.calls.size == 1 }

  _owed = Owed { half }
}

fn run_half(half: SecondHalf) {
  claim before Volume.add_route(stripe, route, child) {
    half == :teach(route, child) and stripe == first_lane_stripe + route.lane
  }

  claim before Volume.mark_route(_, route, _) { half == :unmark(route) }
  claim before Volume.link(stripe, link) { half == :link(link) and stripe == link.directory.stripe }

  match half {
    :link(link) => Volume.link(link.directory.stripe, link)
    :set_and_unlock(id, name, entry) => Volume.set_and_unlock(id.stripe, id, name, entry)
    :discard_directory(id) => Volume.discard_node(id.stripe, id)
    :add_loose(file, blocks) => Volume.add_loose(file.stripe, file, blocks)
    :give_back(freed) => Volume.give_back(freed.group.stripe, freed)
    :teach(route, child) => Volume.add_route(first_lane_stripe + route.lane, route, child)
    :unmark(route) => Volume.mark_route(route.parent.stripe, route, false)
  }
}
