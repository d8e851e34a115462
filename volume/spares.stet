// Spare blocks, which let a file grow without a visit to its group.
//
// A group *lends* a growing file more blocks than it asked for. Until the file writes in them they
// are *spare*, and still count as free. A freed file leaves its last extent in its slot, as spare
// blocks for the next file there. Spare blocks that a file has passed over wait in its stripe.
//
// A group that is short of blocks takes all of its spare ones back, so they never change an
// answer. Both lending and taking back happen under the group's lock. A device with latency lends
// nothing, since it has to record each block that's taken.

part of groupfs

// A group lends at most this fraction of its free blocks at a time.
const lending_divisor = 8

// A slot that may have spare blocks, in its file's tail or in its stripe.
data Borrower { stripe: Size, slot: Size }

fn Device.blocks_per_extent(self) -> Size { max(max_extent / @block_size, 1) }

// How many spare blocks to ask `group` for, along with the `needed` ones. Returns none if the file
// shouldn't borrow. Each extent may be eight times as long as the last, so a small file has few.
fn Device.spares_to_ask(self, last: Blocks, group: Size, needed: Size) -> Size? {
  most = @blocks_per_extent()
  if @latency > 0s or needed > most.ceil_div(4) { return none }
  if last.group != group { return 0 }
  (8 * last.run.count).clamp(needed, most) - needed
}

// Returns how many blocks the group has to give, after it has taken back its spare ones if that
// was fewer than `blocks`.
fn Held.make_room(self, blocks: Size) -> Size {
  // It only comes up short when no borrower is left, and one is only dropped when it has no spares.
  claim if result < blocks { last Volume.last_borrower(@id.stripe, @id) returned none }
  claim before Volume.drop_borrower(_, _, borrower) {
    last Volume.take_spares(borrower.stripe, borrower.slot, @id) returned none
  }

  claim if succeeds {
    after Volume.take_spares returned some(freed) { is_given_back(freed) }
  }

  claim if succeeds {
    Volume.give_back.calls.size == Volume.take_spares.calls.size - Volume.drop_borrower.calls.size
  }

  free = Volume.free_blocks(@id.stripe, @id)
  if free >= blocks { return free }

  // A borrower stays listed until it has nothing left, in case this thread is stopped.
  while Volume.last_borrower(@id.stripe, @id) is some(borrower) {
    while Volume.take_spares(borrower.stripe, borrower.slot, @id) is some(freed) {
      finish(:give_back(freed))
    }

    Volume.drop_borrower(@id.stripe, @id, borrower)
  }

  Volume.free_blocks(@id.stripe, @id)
}

fn Tail.used_blocks(self, block_size: Size) -> Size { @used.ceil_div(block_size) }

// Cuts the tail down to the blocks that it has written in, and returns the rest.
fn Tail.trim(edit self, block_size: Size) -> Run? {
  proved require block_size > 0

  claim @bytes() == (old self).bytes()
  claim @blocks.group == old @blocks.group and not @is_lent
  claim @used == old @used and @blocks.run.count == @used.ceil_div(block_size)
  claim every number: Int {
    Int(@blocks.run.has(number)) + Int(result is some(spare) and spare.has(number))
      == Int((old @blocks.run).has(number))
  }

  used = @used_blocks(block_size)
  spare = Run { start: @blocks.run.start + used, count: @blocks.run.count - used }
  @is_lent = false
  if spare.count == 0 { return none }
  @blocks.run.count = used
  @capacity = used * block_size
  @memory.truncate(@capacity)
  if spare.count * 4 > used { @memory.shrink_to_fit() }
  spare
}

// Leaves a tail's spare blocks with the stripe, until their group wants them.
fn Stripe.pass_over_spares(edit self, edit tail: Tail) {
  claim identical(self, Stripe { ..old self, passed_over: @passed_over })
  claim tail.bytes() == (old tail).bytes() and (tail.blocks.run.count > 0 or tail.used == 0)
  claim every block: Block {
    @owners(block) + Int(tail.blocks.has(block))
      == (old self).owners(block) + Int((old tail).blocks.has(block))
  }

  if tail.trim(@device.block_size) is some(spare) {
    @passed_over.get_or_insert(tail.blocks.group, []).push(spare)
  }
}

// Returns some of the spare blocks that a slot or its stripe has from a group.
internal fn Stripe.take_spares(edit self, _stripe: Int, slot: Size, group: Id) -> Freed? {
  claim @has_only_freed(old self, result)
  claim if result is none { @has_no_spares(slot, group.group_number()) }

  edit tail = @nodes[slot].inode().tail
  if tail.blocks.group == group.group_number() and tail.trim(@device.block_size) is some(spare) {
    return Freed { group, runs: [spare] }
  }

  @take_passed_over(group)
}

fn Stripe.take_passed_over(edit self, group: Id) -> Freed? {
  claim @has_only_freed(old self, result)

  edit runs = try @passed_over.get(group.group_number())
  if runs.is_empty() { return none }
  Freed { group, runs: runs.split_off(max(runs.size - extents_per_visit, 0)) }
}

// Lists a file's slot as a borrower, and returns how many of the spare blocks it may have.
internal fn Stripe.lend(
  edit self,
  _stripe: Int,
  id: Id,
  file: Id,
  needed: Size,
  spares: Size,
) -> Size {
  claim @has_borrower(id.slot, Borrower { stripe: file.stripe, slot: file.slot })

  edit group = @group(id)
  group.borrowers.add(Borrower { stripe: file.stripe, slot: file.slot })
  lent = min(spares, (group.space.free_blocks - needed) / lending_divisor)
  group.space.seek_run(needed + lent)
  lent
}

internal fn Stripe.last_borrower(self, _stripe: Int, group: Id) -> Borrower? {
  borrowers = @group(group).borrowers
  if borrowers.is_empty() { none } else { borrowers.key_at(borrowers.size - 1) }
}

internal fn Stripe.drop_borrower(edit self, _stripe: Int, group: Id, borrower: Borrower) {
  claim every other: Borrower {
    other == borrower
      or @has_borrower(group.slot, other) == (old self).has_borrower(group.slot, other)
  }

  @group(group).borrowers.swap_remove(borrower)
}
