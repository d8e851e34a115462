// Walking without touching the directories that every thread passes.
//
// Each session belongs to a *lane*, which has a *share* of every directory that its sessions have
// walked through. A share is a lock, and a copy of the names of the subdirectories that they took.
// A walk hands locks from parent to child along its lane's shares, and ends holding the last one
// until it has been into the directory that it wants. So walks in different lanes never meet.
//
// A directory's entry says which lanes know it. Before that name is removed or moved, it's recalled
// from each of them, under the exclusive lock of the parent's share. A thread that's stopped may
// leave a lane listed which doesn't know the name, so every walk teaches it again.
//
// A thread that holds a share never waits for anything. So shares come last in the order of locks.
// If a name isn't in the lane, the walk starts again from the root with the directories' own locks,
// which also teaches the lane.

part of groupfs

// `above` is the slot of the share that the last walk came from. It can't change while that one is
// held.
type Share { subdirectories: NameMap<Id> = NameMap.new(), above: Size? = none }

// A directory that can't be moved or removed until this is dropped. The root needs no lock for
// that.
type Reached { directory: Id, parent_share: Held? }

// One name of a directory, in one lane.
data Route { lane: Size, parent: Id, name: Str }

fn Session.lane_stripe(self) -> Size { stripe_of_lane(@lane) }

// Returns none if the lane doesn't know the way, or a name on it is being recalled.
fn Session.reach(self, directory: Str) -> Reached? {
  if directory.is_empty() { return Reached { directory: @root, parent_share: none } }
  (id, share) = try Volume.walk_lane(@lane_stripe(), @root, directory)
  Reached { directory: id, parent_share: Held { id: share, mode: :shared } }
}

// Returns the subdirectory that a name stands for, and teaches it to the session's lane. The caller
// holds `parent`.
fn Session.pass_into(self, parent: Id, name: Str, found: Entry?) -> Id {
  // A lane only learns what the directory has under a name, and only once that entry names the
  // lane.
  claim before Volume.add_route(stripe, route, child) {
    stripe == first_lane_stripe + @lane
      and route.lane == @lane
      and route.parent == parent
      and route.name == name
      and is_directory(found, child)
      and (has_lane(found?.lanes else 0, @lane)
        or Volume.mark_route(parent.stripe, route, true) returned _)
  }

  entry = found else fail Problem.not_found
  if entry.kind is :file { fail Problem.not_a_directory }
  route = Route { lane: @lane, parent, name }
  if not entry.is_known_in(@lane) { Volume.mark_route(parent.stripe, route, true) }
  Volume.add_route(@lane_stripe(), route, entry.id)
  entry.id
}

// Makes every lane forget the last name of a path, once the walks that have used it are over. The
// caller holds `parent` exclusively, so no lane can learn it again.
fn Session.recall(self, parent: Id, names: [Str], entry: Entry) {
  // It only waits for a share, and holds none then, or when it ends.
  claim never uses tasks except [Session.lock_share, Volume]
  claim before Session.lock_share { holds_no_recalled_share() }
  claim holds_no_recalled_share()
  claim if succeeds { locks_held() == 0 }

  // Each lane that knew the name forgets it, while this thread has the lane's share to itself.
  claim if succeeds {
    every lane in 0..lanes {
      if has_lane(entry.lanes, lane) { Session.recall_from(_, lane, parent, names) returned _ }
    }
  }

  for lane in 0..lanes {
    if entry.is_known_in(lane) { @recall_from(lane, parent, names) }
  }
}

fn Session.recall_from(self, lane: Size, parent: Id, names: [Str]) {
  claim if succeeds { Volume.forget_route called }
  claim before Volume.forget_route(stripe, share, name) {
    Volume.share_of(first_lane_stripe + lane, parent) returned share
      and Session.lock_share(_, share) returned _
      and Volume.unlock never called
      and stripe == share.stripe
      and name == names.last()
  }

  // The directory's entry names the lane until then.
  claim before Volume.mark_route(_, route, _) {
    Volume.forget_route returned _
      and route.lane == lane
      and route.parent == parent
      and route.name == names.last()
  }

  last = names.size - 1
  route = Route { lane, parent, name: names[last] }
  share = Volume.share_of(stripe_of_lane(lane), parent)
  _held = @lock_share(share, names[..last])
  Volume.forget_route(share.stripe, share, route.name)
  Volume.mark_route(parent.stripe, route, false)
}

fn Entry.is_known_in(self, lane: Size) -> Bool { (@lanes >> lane) & 1 == 1 }

// Numbers the directories with few gaps. One that takes over a removed directory's number also gets
// its shares, which are empty by then.
fn Id.directory_number(self) -> Size { Int(@slot) * first_lane_stripe + @stripe }

fn Node.share(self) -> edit Share {
  :share(share) = edit @contents else panic("the node isn't a share")
  share
}

// Returns the directory that a path leads to, and the share of its parent, which is left locked.
internal fn Stripe.walk_lane(edit self, stripe: Int, root: Id, path: Str) -> (Id, Id)? {
  claim if result is some((_, share)) {
    (old self).is_open(share, :shared) and @is_held(share, :shared)
  }

  (directory, last) = try @follow(root, path)
  share = @id_of(try last)
  if @try_lock(stripe, share, :shared) { (directory, share) } else { none }
}

// Returns the directory that a path leads to, and the slot of the last share on the way. Nobody
// could see a lock that's handed on within one visit, so it's enough that each could be taken.
fn Stripe.follow(edit self, root: Id, path: Str) -> (Id, Size?)? {
  @check_volume(root)
  var directory = root, last: Size? = none, at = 0
  while paths.next_name(path, edit at) is some(name) {
    slot = try @share_slot(directory)
    edit node = @nodes[slot]
    if not node.lock.is_open_to(:shared) { return none }
    node.share().above = last
    directory = try node.share().subdirectories.get(name)
    last = slot
  }

  (directory, last)
}

fn Stripe.share_slot(self, directory: Id) -> Size? {
  try @share_slots.get(directory.directory_number())
}

// Returns the lane's share of a directory, which is made if there's none.
internal fn Stripe.share_of(edit self, stripe: Int, directory: Id) -> Id {
  claim @share_slot(directory) == result.slot
  claim every number, slot in old @share_slots {
    slot is none or @share_slots.get(number) == some(slot)
  }

  if @share_slot(directory) is some(slot) { return @id_of(slot) }
  share = @add_node(stripe, :share(Share {}))
  @share_slots.grow_to(directory.directory_number() + 1, none)
  @share_slots[directory.directory_number()] = share.slot
  share
}

internal fn Stripe.add_route(edit self, stripe: Int, route: Route, child: Id) {
  claim @share_slot(route.parent) is some(slot)
    and @has_only_routed(old self, slot, route.name, child)

  share = @share_of(stripe, route.parent)
  @node(share).share().subdirectories.set(route.name, child)
}

internal fn Stripe.forget_route(edit self, _stripe: Int, share: Id, name: Str) {
  claim @has_only_routed(old self, share.slot, name, none)

  @node(share).share().subdirectories.set(name, none)
}

internal fn Stripe.mark_route(edit self, _stripe: Int, route: Route, is_known: Bool) {
  // It changes what one entry says of one lane.
  claim (old self).entry_of(route.parent.slot, route.name) is some(was)
    and @entry_of(route.parent.slot, route.name) is some(now)
    and @has_only_set(old self, route.parent, route.name, Entry { ..was, lanes: now.lanes })
    and every lane in 0..lanes {
      has_lane(now.lanes, lane)
        == if lane == route.lane { is_known } else { has_lane(was.lanes, lane) }
    }

  edit entries = @entries(route.parent)
  entry = entries.names.get(route.name) else panic("a directory changed while it was locked")
  bit = LaneSet(1) << route.lane
  lanes_now = if is_known { entry.lanes | bit } else { entry.lanes & ~bit }
  entries.set(route.name, Entry { ..entry, lanes: lanes_now })
}
