// The terms for claims about what names stand for.

part of groupfs

// What a name stands for in the directory that's in a slot. Other kinds of node have no names.
spec fn Stripe.entry_of(self, slot: Int, name: Str) -> Entry? {
  if (try @nodes.get(slot)).contents is :directory(entries) { entries.value_of(name) } else { none }
}

// Whether a node's lock could be taken without a wait.
spec fn Stripe.is_open(self, id: Id, mode: Mode) -> Bool {
  @nodes.get(id.slot) is some(node) and node.lock.is_open_to(mode)
}

spec fn Stripe.has_same_names(self, was: Stripe) -> Bool {
  every slot: Size {
    every name: Text { @entry_of(slot, name) == was.entry_of(slot, name) }
  }
}

// Whether one name now stands for `entry`, and all the others are as they were.
spec fn Stripe.has_only_set(self, was: Stripe, directory: Id, changed: Str, entry: Entry?) -> Bool {
  every slot: Size {
    every name: Text {
      @entry_of(slot, name)
        == if slot == directory.slot and name == changed { entry } else { was.entry_of(slot, name) }
    }
  }
}

// Whether no directory has gained or lost a name of its own.
spec fn Stripe.has_same_directories(self, was: Stripe) -> Bool {
  every slot: Size {
    every name: Text {
      (earlier, now) = (was.entry_of(slot, name), @entry_of(slot, name))
      if earlier?.kind == :directory or now?.kind == :directory { now == earlier }
    }
  }
}

spec fn Wanted.allows(self, found: Entry?) -> Bool {
  if found is some(entry) {
    entry.kind is :file and self is not :nothing
  } else {
    self is not :file
  }
}

// Where a name leads, in the share that's in a slot.
spec fn Stripe.route_of(self, slot: Int, name: Str) -> Id? {
  :share(share) = (try @nodes.get(slot)).contents else return none
  share.subdirectories.value_of(name)
}

spec fn Stripe.has_same_routes(self, was: Stripe) -> Bool {
  every slot: Size {
    every name: Text { @route_of(slot, name) == was.route_of(slot, name) }
  }
}

spec fn Stripe.has_only_routed(self, was: Stripe, share: Int, changed: Str, child: Id?) -> Bool {
  every slot: Size {
    every name: Text {
      @route_of(slot, name)
        == if slot == share and name == changed { child } else { was.route_of(slot, name) }
    }
  }
}
