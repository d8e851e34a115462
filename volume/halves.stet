// Changes that span two stripes, such as taking a name out of one directory and into another.
//
// The locks keep other threads from seeing such a change half made. But a thread can be stopped
// between the halves, by a limit on its CPU time or memory. So the second half is always run as a
// cleanup, which happens even then, and before the thread's locks are released.
//
// A cleanup's fields are copied, under those same limits, and a name may be too long for that. So a
// move *notes* a name in its locked directory before the first half, and the second half finds it
// there.

part of groupfs

// Each of these is one call of the volume, so it either has run or hasn't.
type SecondHalf =
  | set_noted(Id, Entry?)
  | set_and_unlock(Id, Entry?)
  | discard_directory(Id)
  | add_loose(Id, Blocks)
  | give_back(Freed)
  | set_live_file(Id, LiveFile)

// Build this as the very next thing after the first half. A thread isn't stopped in between.
unique type Owed { half: SecondHalf } cleanup run_half(half)

fn finish(take half: SecondHalf) {
  claim if succeeds { run_half(half) called and run_half.calls.size == 1 }

  _owed = Owed { half }
}

fn run_half(half: SecondHalf) {
  claim before Volume.set_noted(stripe, id, entry) {
    half == :set_noted(id, entry) and stripe == id.stripe
  }

  match half {
    :set_noted(id, entry) => Volume.set_noted(id.stripe, id, entry)
    :set_and_unlock(id, entry) => Volume.set_and_unlock(id.stripe, id, entry)
    :discard_directory(id) => Volume.discard_node(id.stripe, id)
    :add_loose(file, blocks) => Volume.add_loose(file.stripe, file, blocks)
    :give_back(freed) => Volume.give_back(freed.group.stripe, freed)
    :set_live_file(feed, live) => Volume.set_live_file(feed.stripe, feed, live)
  }
}

// The caller holds the directory exclusively, so the note stays until it has been used.
internal fn Stripe.note_name(edit self, _stripe: Int, directory: Id, name: Str) {
  claim @noted_name(directory.slot) == name
  claim every slot: Size {
    slot == directory.slot or @noted_name(slot) == (old self).noted_name(slot)
  }

  @noted_names.grow_to(directory.slot + 1, "")
  @noted_names[directory.slot] = name
}

// Makes a directory's noted name stand for `entry`, or removes it.
internal fn Stripe.set_noted(edit self, _stripe: Int, directory: Id, entry: Entry?) {
  claim @has_only_set(old self, directory, @noted_name(directory.slot), entry)

  name = @noted_names[directory.slot]
  if @entries(directory).names.get(name) is none { panic("a missing name was moved") }
  @entries(directory).set(name, entry)
}
