// The terms for claims about who has each block.
//
// A block is in its group's free space, in a file, passed over in a stripe, or with a thread that
// is carrying it from one of those to another. Each step keeps the number of places that have a
// block, counting what it's given and what it returns. So that number stays at one.

part of groupfs

data Block { group: Size, number: Size }

spec fn Blocks.has(self, block: Block) -> Bool { @group == block.group and @run.has(block.number) }

spec fn Freed.count_of(self, block: Block) -> Int {
  if @group.stripe == first_group_stripe + block.group { count_in(@runs, block) } else { 0 }
}

spec fn count_in(runs: [Run], block: Block) -> Int { runs.count(run => run.has(block.number)) }

// How many places in a stripe have a block.
spec fn Stripe.owners(self, block: Block) -> Int {
  @nodes.sum(node => node.contents.owners(@number, block))
    + count_in(@passed_over.get(block.group) else [], block)
}

spec fn Contents.owners(self, stripe: Int, block: Block) -> Int {
  match self {
    :group(group) =>
      Int(stripe == first_group_stripe + block.group and group.space.is_free(block.number))
    :file(inode) => inode.owners(block)
    else => 0
  }
}

spec fn Inode.owners(self, block: Block) -> Int {
  @frozen.count(extent => extent.blocks.has(block))
    + Int(@tail.blocks.has(block))
    + @loose.count(blocks => blocks.has(block))
}

spec fn Luggage.owners(self, block: Block) -> Int {
  @frozen.count(extent => extent.blocks.has(block)) + Int(@tail.blocks.has(block))
}

// Whether the stripe has the blocks that it had, apart from those in `freed`.
spec fn Stripe.has_only_freed(self, was: Stripe, freed: Freed?) -> Bool {
  every block: Block {
    @owners(block) + (if freed is some(runs) { runs.count_of(block) } else { 0 })
      == was.owners(block)
  }
}

spec fn Stripe.inode_in(self, slot: Int) -> Inode? {
  if (try @nodes.get(slot)).contents is :file(inode) { inode } else { none }
}

// Whether a slot has written in each block that it has from a group, and none was passed over.
spec fn Stripe.has_no_spares(self, slot: Int, group: Int) -> Bool {
  (@passed_over.get(group) else []).is_empty()
    and @inode_in(slot) is some(Inode { tail, .. })
    and (tail.blocks.group != group
      or (not tail.is_lent and (tail.blocks.run.count - 1) * @device.block_size < tail.used))
}

spec fn Stripe.has_borrower(self, slot: Int, borrower: Borrower) -> Bool {
  @nodes.get(slot) is some(node)
    and node.contents is :group(group)
    and group.borrowers.has(borrower)
}

spec fn has_found_room_for(blocks: Int) -> Bool {
  Held.make_room.calls.sum(call => call.result else 0) >= blocks
}

// Whether these are the groups that a search for this many blocks ended with.
spec fn were_locked_for(groups: [Held], blocks: Int) -> Bool {
  (any Session.lock_idle_groups(_, asked) returned some(idle) {
    asked == blocks and identical(idle[..], groups)
  })
    or any Session.lock_groups_in_order(_, asked) returned ordered {
      asked == blocks and identical(ordered[..], groups)
    }
}

spec fn is_given_back(freed: Freed) -> Bool { Volume.give_back(freed.group.stripe, freed) called }

spec fn has_given_up_nothing() -> Bool {
  Volume.release never called and Volume.discard_node never called and Volume.give_back never called
}
