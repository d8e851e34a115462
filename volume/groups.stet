// Allocation groups, which give blocks to files and take them back.
//
// A thread holds a group's lock from when it counts the free blocks until the device has recorded
// which ones it took. It already holds its file's lock, and takes groups in rising order.

part of groupfs

// A part of the device, with its own record of free space.
type Group { space: FreeSpace, bytes: List<u8> }

// Some of a file's blocks. `first_block` is how many of the file's blocks come before them.
data Extent { first_block: Size, group: Id, run: Run }

type Attempt = locked | busy | too_full

fn Group.new(device: Device) -> Group {
  Group {
    space: FreeSpace.new(device.blocks_per_group),
    bytes: List.filled(device.blocks_per_group * device.block_size, u8(0)),
  }
}

fn Session.group_id(self, group: Size) -> Id {
  Id { volume: @root.volume, stripe: first_group_stripe + group, slot: 0 }
}

// Adds blocks to a file, or fails and adds none. It only waits if every group with room is in use.
fn Session.allocate(edit self, file: Id, blocks: Size) {
  held = @lock_group_with_room(blocks) else return @allocate_across_groups(file, blocks)
  held.move_blocks_to(file, blocks)
  @wait_for_device()
}

// Tries the session's own group, and then the others in turn. The session stays with the one that
// it gets, so threads that have met in a group don't meet again at their next appends.
fn Session.lock_group_with_room(edit self, blocks: Size) -> Held? {
  var first_busy: Size? = none
  for step in 0..@device.groups {
    group = (@group + step) % @device.groups
    id = @group_id(group)
    match Volume.try_lock_with_room(id.stripe, id, blocks) {
      :locked => {
        @group = group
        return Held { id, mode: :exclusive }
      }
      :busy => first_busy = first_busy else group
      :too_full => {}
    }
  }

  @group = try first_busy
  held = @lock_group(@group)
  if Volume.free_blocks(held.id.stripe, held.id) >= blocks { held } else { none }
}

// Adds blocks to a file from as many groups as it takes, or fails and adds none. It keeps each lock
// until it has enough, so it only fails if the whole device is short of blocks at one instant.
fn Session.allocate_across_groups(self, file: Id, blocks: Size) {
  claim before Session.lock_group(_, next) {
    every Session.lock_group(_, earlier) returned _ { earlier < next }
  }

  var shares = List<(Held, Size)>(), missing = blocks
  for group in 0..@device.groups {
    held = @lock_group(group)
    share = min(missing, Volume.free_blocks(held.id.stripe, held.id))
    shares.push((held, share))
    missing -= share
    if missing == 0 { break }
  }

  if missing > 0 { fail Problem.no_space }
  for (held, share) in shares { held.move_blocks_to(file, share) }
  @wait_for_device()
}

fn Held.move_blocks_to(self, file: Id, blocks: Size) {
  var left = blocks
  while left > 0 {
    run = Volume.take_run(@id.stripe, @id, left)
    finish(:add_extent(file, @id, run))
    left -= run.count
  }
}

// Gives back the blocks of a file that no other thread can reach. That needs no group's lock, so a
// close never waits: a holder only relies on there being at least as many blocks as it counted.
fn free_blocks_of(file: Id) {
  while Volume.pop_extent(file.stripe, file) is some(extent) { finish(:give_back(extent)) }
}

// A cancel only cuts the delay short, so a call that has begun to change things always finishes.
fn Session.wait_for_device(self) {
  if @device.latency > 0s { _ = tasks.sleep(@device.latency) }
}

fn Stripe.group(self, id: Id) -> edit Group {
  :group(group) = edit @node(id).contents else panic("the node isn't a group")
  group
}

internal fn Stripe.free_blocks(self, _stripe: Int, group: Id) -> Size {
  @group(group).space.free_blocks
}

internal fn Stripe.try_lock_with_room(edit self, stripe: Int, group: Id, blocks: Size) -> Attempt {
  if @free_blocks(stripe, group) < blocks { return :too_full }
  if @try_lock(stripe, group, :exclusive) { :locked } else { :busy }
}

internal fn Stripe.take_run(edit self, _stripe: Int, group: Id, most: Size) -> Run {
  @group(group).space.take_run(most)
}

internal fn Stripe.give_back(edit self, _stripe: Int, group: Id, run: Run) {
  @group(group).space.give_back(run)
}

fn Inode.blocks(self) -> Size {
  last = @extents.last() else return 0
  last.first_block + last.run.count
}

internal fn Stripe.add_extent(edit self, _stripe: Int, file: Id, group: Id, run: Run) {
  edit inode = @inode(file)
  if edit inode.extents.last() is some(last)
      and last.group == group
      and last.run.start + last.run.count == run.start {
    last.run.count += run.count
  } else {
    inode.extents.push(Extent { first_block: inode.blocks(), group, run })
  }
}

internal fn Stripe.pop_extent(edit self, _stripe: Int, file: Id) -> Extent? {
  @inode(file).extents.pop()
}
