// The terms for claims about what names stand for.

part of groupfs

// What a name stands for in the directory that's in a slot. Other kinds of node have no names.
spec fn Stripe.entry_of(self, slot: Int, name: Str) -> Entry? {
  if (try @nodes.get(slot)).contents is :directory(entries) {
    entries.names.value_of(name)
  } else {
    none
  }
}

spec fn Stripe.noted_name(self, slot: Int) -> Str { @noted_names.get(slot) else "" }

spec fn Stripe.has_same_names(self, was: Stripe) -> Bool {
  every slot: Size {
    every name: Text { @entry_of(slot, name) == was.entry_of(slot, name) }
  }
}

// Whether one name now stands for `entry`, and all the others are as they were.
spec fn Stripe.has_only_set(self, was: Stripe, directory: Id, changed: Str, entry: Entry?) -> Bool {
  every slot: Size {
    every name: Text {
      @entry_of(slot, name)
        == if slot == directory.slot and name == changed { entry } else { was.entry_of(slot, name) }
    }
  }
}

// Whether no directory has gained or lost a name of its own.
spec fn Stripe.has_same_directories(self, was: Stripe) -> Bool {
  every slot: Size {
    every name: Text {
      (earlier, now) = (was.entry_of(slot, name), @entry_of(slot, name))
      if earlier?.kind == :directory or now?.kind == :directory { now == earlier }
    }
  }
}

spec fn Wanted.allows(self, found: Entry?) -> Bool {
  if found is some(entry) {
    entry.kind is :file and not entry.may_be_live and self is not :nothing
  } else {
    self is not :file
  }
}

// Where a name leads, in the share that's in a slot.
spec fn Stripe.route_of(self, slot: Int, name: Str) -> Id? {
  :share(share) = (try @nodes.get(slot)).contents else return none
  share.subdirectories.value_of(name)
}

spec fn Stripe.has_same_routes(self, was: Stripe) -> Bool {
  every slot: Size {
    every name: Text { @route_of(slot, name) == was.route_of(slot, name) }
  }
}

spec fn Stripe.has_only_routed(self, was: Stripe, share: Int, changed: Str, child: Id?) -> Bool {
  every slot: Size {
    every name: Text {
      @route_of(slot, name)
        == if slot == share and name == changed { child } else { was.route_of(slot, name) }
    }
  }
}

// Whether a path's last name was found free, under an exclusive lock that hasn't been let go since.
spec fn is_kept_free(path: Str, directory: Id, name: Str) -> Bool {
  (after Session.walk_to_parent returned _ { Volume.unlock never called })
    and any Session.walk_to_parent(_, names, _) returned parent {
      paths.parse(path) == names
        and name == names.last()
        and parent.held.id == directory
        and parent.held.mode is :exclusive
        and parent.entry is none
    }
}

// Whether one name has been added, in place of nothing, and no lock has been let go.
spec fn has_only_linked(directory: Id, name: Str, entry: Entry) -> Bool {
  Volume.link.calls.size == 1
    and Volume.unlock never called
    and every Volume.link(stripe, link) returned _ {
      stripe == directory.stripe
        and link.directory == directory
        and link.name == name
        and link.entry == entry
        and link.replaced is none
    }
}

// Whether a move has noted its old name, and given its new one to what it moves, with no other
// link.
spec fn Move.has_linked(self, moved: Entry, old_name: Str, new_name: Str) -> Bool {
  Volume.note_name(@source.directory.stripe, @source.directory, old_name) called
    and Volume.link.calls.size == 1
    and any Volume.link(stripe, link) returned _ {
      stripe == @target.directory.stripe
        and link.directory == @target.directory
        and link.name == new_name
        and link.entry == Entry { kind: moved.kind, id: moved.id, lanes: 0 }
        and link.replaced == @target.entry?.id
    }
}

// Whether the one name that a move has noted was then made to stand for `entry`.
spec fn Move.has_left_behind(self, entry: Entry?) -> Bool {
  Volume.note_name.calls.size == 1
    and Volume.set_noted.calls.size == 1
    and after Volume.note_name returned _ {
      Volume.set_noted(@source.directory.stripe, @source.directory, entry) called
    }
}

// Takes the deciding steps of any number of quick creates of one name, in the order that the latch
// let them in, and returns how many won. It's never run.
internal fn race_to_create(edit stripe: Stripe, directory: Id, name: Str, files: [Entry]) -> Size {
  spec is_free = (old stripe).entry_of(directory.slot, name) is none

  claim result <= Int(is_free)
  claim if is_free and (old stripe).is_open(directory, :exclusive) and files.size > 0 {
    result == 1 and stripe.entry_of(directory.slot, name) == files[0]
  }

  var winners = 0
  for turn, file in files {
    invariant winners + Int(stripe.entry_of(directory.slot, name) is none) == Int(is_free)
    invariant if is_free and (old stripe).is_open(directory, :exclusive) {
      if turn == 0 {
        identical(stripe, old stripe)
      } else {
        stripe.entry_of(directory.slot, name) == files[0]
      }
    }

    answer = stripe.try_set(directory.stripe, directory, name, :nothing, file)
    winners += Int(answer is some(Found { entry: none }))
  }

  winners
}

// Whether this is the last directory that was locked, and the name that was then looked up and
// noted didn't stand for a directory.
spec fn Held.has_noted_no_directory(self) -> Bool {
  last Volume.try_visit(_, @id, Mode.exclusive, name) returned some(found)
    and found.entry?.kind != :directory
    and last Volume.note_name(_, @id, noted) returned _
    and name == noted
}

spec fn was_set(directory: Id, name: Str, wanted: Wanted, entry: Entry?) -> Bool {
  last Volume.try_set(_, directory, name, wanted, entry) returned some(found)
    and wanted.allows(found.entry)
}

spec fn was_left_with(directory: Id, name: Str, entry: Entry?) -> Bool {
  Volume.note_name.calls.size == 1
    and Volume.note_name(directory.stripe, directory, name) called
    and after Volume.note_name returned _ {
      Volume.set_and_unlock(directory.stripe, directory, entry) called
    }
}

spec fn has_changed_no_name() -> Bool {
  Volume.set_and_unlock never called
    and every Volume.try_set(_, _, _, wanted, _) returned answer {
      if answer is some(found) { not wanted.allows(found.entry) }
    }
}
