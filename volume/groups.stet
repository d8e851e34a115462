// Allocation groups, which give blocks to files and take them back.
//
// A thread holds a group's lock from when it counts the free blocks until the device has recorded
// which ones it took. It already holds its file's lock, and takes groups in rising order.

part of groupfs

// A part of the device, with its own record of free space.
type Group { space: FreeSpace, borrowers: Set<Borrower> = Set() }

// Blocks that are next to each other on the device.
data Blocks { group: Size, run: Run }

const no_blocks = Blocks { group: 0, run: Run { start: 0, count: 0 } }

// Runs that are on their way back to one group.
data Freed { group: Id, runs: List<Run> }

// The blocks that an append has taken for a file, which go back if it's stopped before it ends.
unique type LooseBlocks { file: Id } cleanup give_back_loose(file)

// With `locked_but_short`, there's only room if the group's spare blocks make it up.
type Attempt = locked | locked_but_short | busy | too_full

fn Group.new(device: Device) -> Group { Group { space: FreeSpace.new(device.blocks_per_group) } }

fn Id.of_group(volume: tasks.Notify, group: Size) -> Id {
  Id { volume, stripe: u32(first_group_stripe + group), slot: 0 }
}

fn Id.group_number(self) -> Size { Int(@stripe) - first_group_stripe }

fn Session.group_id(self, group: Size) -> Id { Id.of_group(@root.volume, group) }

// Adds loose blocks to a file, and lists them in `taken`, or fails and adds none. It only waits if
// every group with room is in use. `last` has the blocks of the file's tail.
//
// If the last run is on loan, this returns the group's lock, to be held until that's in the tail.
fn Session.allocate(
  edit self,
  file: Id,
  last: Blocks,
  blocks: Size,
  edit taken: List<Blocks>,
) -> Held? {
  claim before Session.lock_group(_, next) { holds_only_groups_below(next) }

  claim if succeeds { block_count(taken) >= block_count(old taken) + blocks }
  claim @device == old @device

  // A file only gets spare blocks once its group has it as a borrower.
  claim before Held.move_blocks_to(from, to, _, _, spares) {
    to == file and (spares == 0 or Volume.lend(_, from.id, file) returned spares)
  }

  claim if succeeds { (result is not none) == (Volume.lend called) }

  @calls += 1
  var timer = @start_timer()
  found = @lock_group_with_room(blocks, edit timer)
  @sign_in(timer, stripe => :group(stripe - first_group_stripe))
  held = take found else {
    @allocate_across_groups(file, blocks, edit taken)
    return none
  }

  if @device.spares_to_ask(last, @group, blocks) is some(asked) {
    spares = Volume.lend(held.id.stripe, held.id, file, blocks, asked)
    held.move_blocks_to(file, blocks, edit taken, spares)
    return held
  }

  held.move_blocks_to(file, blocks, edit taken)
  @wait_for_device()
  none
}

// Tries the session's own group, and then the others in turn. The session stays with the one that
// it gets, so threads that have met in a group don't meet again at their next appends.
fn Session.lock_group_with_room(edit self, blocks: Size, edit timer: Timer) -> Held? {
  claim before Session.lock_group { holds_only_groups_below(0) }
  claim if succeeds and result is none { holds_only_groups_below(0) }

  // It only waits once it has tried every group, and found one busy.
  claim before Volume.try_lock_with_room(stripe, _, _) {
    stripe
      == first_group_stripe
        + (old @group + Volume.try_lock_with_room.calls.size) % old @device.groups
  }

  claim before Session.lock_group {
    Volume.try_lock_with_room.calls.size == old @device.groups
      and Volume.try_lock_with_room returned :busy
      and Volume.try_lock_with_room never returned :locked
  }

  var first_busy: Size? = none
  for step in 0..@device.groups {
    group = (@group + step) % @device.groups
    id = @group_id(group)
    timer.enter(id.stripe)
    attempt = Volume.try_lock_with_room(id.stripe, id, blocks)
    timer.leave()
    match attempt {
      :locked => {
        @group = group
        return Held { id, mode: :exclusive }
      }
      :locked_but_short => {
        held = Held { id, mode: :exclusive }
        if held.make_room(blocks) < blocks { continue }
        @group = group
        return held
      }
      :busy => first_busy = first_busy else group
      :too_full => {}
    }
  }

  @group = try first_busy
  held = @lock_group(@group)
  if held.make_room(blocks) >= blocks { held } else { none }
}

// Adds blocks to a file from as many groups as it takes, or fails and adds none. It only waits if
// the idle groups don't have enough between them.
fn Session.allocate_across_groups(self, file: Id, blocks: Size, edit taken: List<Blocks>) {
  claim before Session.lock_group(_, next) { holds_only_groups_below(next) }
  claim if succeeds { block_count(taken) >= block_count(old taken) + blocks }

  // It's only refused by a count that's made under its locks.
  claim if fails :no_space {
    any count_free_blocks(counted) returned free {
      free.sum() < blocks and were_locked_for(counted, blocks)
    }
  }

  groups = @lock_idle_groups(blocks) else @lock_groups_in_order(blocks)

  // While this waited for a later group, blocks may have been taken there and freed in an earlier
  // one. Now that none can be taken, they're counted again.
  free = count_free_blocks(groups)
  if free.sum() < blocks { fail Problem.no_space }

  var missing = blocks
  for group, held in groups {
    invariant missing == max(blocks - free[..group].sum(), 0)
    invariant block_count(taken) + missing >= block_count(old taken) + blocks

    count = min(missing, free[group])
    held.move_blocks_to(file, count, edit taken)
    missing -= count
  }

  @wait_for_device()
}

// Locks groups that have some room and that nobody else holds, until they have enough.
fn Session.lock_idle_groups(self, blocks: Size) -> List<Held>? {
  claim Session.lock_group never called
  claim if result is none { holds_no_tried_group() }
  claim if result is not none { has_found_room_for(blocks) }

  var groups = List<Held>(), found = 0
  for group in 0..@device.groups {
    invariant found == Held.make_room.calls.sum(call => call.result else 0)
    invariant holds_no_tried_group_but(groups)

    id = @group_id(group)
    if Volume.try_lock_with_room(id.stripe, id, 1) is :busy | :too_full { continue }
    held = Held { id, mode: :exclusive }
    found += held.make_room(blocks - found)
    groups.push(held)
    if found >= blocks { return groups }
  }

  // Letting go of them one at a time shows the prover that none is kept.
  while not groups.is_empty() {
    invariant holds_no_tried_group_but(groups)

    _ = groups.pop()
  }

  none
}

// Keeps each lock until it has enough, so it only falls short if the whole device does at one
// instant.
fn Session.lock_groups_in_order(self, blocks: Size) -> List<Held> {
  claim before Session.lock_group(_, next) {
    every Session.lock_group(_, earlier) returned _ { earlier < next }
  }

  claim if succeeds { result.size == @device.groups or has_found_room_for(blocks) }

  var groups = List<Held>(), found = 0
  for group in 0..@device.groups {
    invariant groups.size == group
    invariant found == Held.make_room.calls.sum(call => call.result else 0)
    invariant every Session.lock_group(_, earlier) returned _ { earlier < group }

    held = @lock_group(group)
    found += held.make_room(blocks - found)
    groups.push(held)
    if found >= blocks { break }
  }

  groups
}

fn count_free_blocks(groups: [Held]) -> List<Size> {
  claim result.size == groups.size

  groups.map(held => Volume.free_blocks(held.id.stripe, held.id))
}

// The last run may have up to `spares` more blocks.
fn Held.move_blocks_to(self, file: Id, count: Size, edit taken: List<Blocks>, spares: Size = 0) {
  // Each run that's taken from the group goes to the file, once.
  claim if succeeds {
    Volume.add_loose.calls.size == Volume.take_blocks.calls.size
      and after Volume.take_blocks returned blocks {
        Volume.add_loose(file.stripe, file, blocks) called
      }
  }

  claim block_count(taken) >= block_count(old taken) + count

  var left: Int = count
  while left > 0 {
    invariant block_count(taken) + left == block_count(old taken) + count

    blocks = Volume.take_blocks(@id.stripe, @id, left + spares)
    finish(:add_loose(file, blocks))
    taken.push(blocks)
    left -= blocks.run.count
  }
}

// Giving blocks back needs no group's lock, so a close never waits: a holder only relies on there
// being at least as many blocks as it counted.
fn give_back_loose(file: Id) {
  claim if succeeds {
    Volume.give_back.calls.size == Volume.pop_loose.calls.size - 1
      and (last Volume.pop_loose returned none)
      and after Volume.pop_loose returned some(freed) { is_given_back(freed) }
  }

  while Volume.pop_loose(file.stripe, file) is some(freed) { finish(:give_back(freed)) }
}

// A cancel only cuts the delay short, so a call that has begun to change things always finishes.
fn Session.wait_for_device(self) {
  if @device.latency > 0s { _ = tasks.sleep(@device.latency) }
}

fn Stripe.group(self, id: Id) -> edit Group {
  if id.stripe != @number { panic("a group was looked for in another's stripe") }
  :group(group) = edit @node(id).contents else panic("the node isn't a group")
  group
}

internal fn Stripe.free_blocks(self, _stripe: Int, group: Id) -> Size {
  @group(group).space.free_blocks
}

internal fn Stripe.try_lock_with_room(edit self, stripe: Int, group: Id, blocks: Size) -> Attempt {
  claim if result is :locked | :locked_but_short {
    (old self).is_open(group, :exclusive) and @is_held(group, :exclusive)
  }

  claim if result is :busy { not @is_open(group, :exclusive) }

  is_short = @free_blocks(stripe, group) < blocks
  if is_short and (@group(group).borrowers.is_empty() or blocks > @device.blocks_per_group) {
    return :too_full
  }

  if not @try_lock(stripe, group, :exclusive) { return :busy }
  if is_short { :locked_but_short } else { :locked }
}

// Takes the blocks for one extent, which may be fewer than `most`.
internal fn Stripe.take_blocks(edit self, _stripe: Int, group: Id, most: Size) -> Blocks {
  claim 1 <= result.run.count <= most
  claim every block: Block {
    @owners(block) + Int(result.has(block)) == (old self).owners(block)
  }

  run = @group(group).space.take_run(min(most, @device.blocks_per_extent()))
  Blocks { group: group.group_number(), run }
}

internal fn Stripe.give_back(edit self, _stripe: Int, freed: Freed) {
  claim every block: Block {
    @owners(block) == (old self).owners(block) + freed.count_of(block)
  }

  edit space = @group(freed.group).space
  spec before = space
  for done, run in freed.runs {
    invariant every block: Block {
      Int(space.is_free(block.number))
        == Int(before.is_free(block.number)) + count_in(freed.runs[..done], block)
    }

    space.give_back(run)
  }
}

internal fn Stripe.add_loose(edit self, _stripe: Int, file: Id, blocks: Blocks) {
  claim every block: Block {
    @owners(block) == (old self).owners(block) + Int(blocks.has(block))
  }

  @inode(file).loose.push(blocks)
}

// Takes out the file's last few loose runs that are in one group.
internal fn Stripe.pop_loose(edit self, _stripe: Int, file: Id) -> Freed? {
  claim @has_only_freed(old self, result)

  edit loose = @inode(file).loose
  group = (try loose.last()).group
  var runs = List<Run>()
  while runs.size < extents_per_visit and loose.last() is some(blocks) and blocks.group == group {
    runs.push(blocks.run)
    loose.pop()
  }

  Freed { group: Id.of_group(file.volume, group), runs }
}
