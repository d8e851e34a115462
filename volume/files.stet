// Creating, opening and closing files. None of this takes a file's own lock, so a directory is
// never held up by an append.

part of groupfs

// How many other lanes' stripes a new file tries, if all of its own lane's have open files.
const stripe_tries = 4

// A stripe keeps the memory of this many freed files, if it's no more than `small_file` bytes.
const max_warm_slots = 16
const small_file = 4096

// `references` counts the file's name, if it still has one, and its open handles. Its bytes are in
// `frozen` and then `tail`. `loose` has the blocks that are on their way in or out. An inode
// with no references stays in its slot, for the next file. `away` and `pins` are for seats.stet.
type Inode {
  tail: Tail = Tail {},
  role: Role = :ordinary(none),
  frozen: List<Extent> = [],
  loose: List<Blocks> = [],
  references: Size = 0,
  handles: Size = 0,
  away: Size? = none,
  pins: Size = 0,
}

// An open file, which is closed when it's dropped. It follows the file through renames, and several
// threads may use it at once. `path` is the one that it was opened by.
pub unique type File { id: Id, pub readonly path: Text } cleanup release(id, :handle)

// A file that counts a name which no directory has, until this is dropped.
unique type Unnamed { id: Id } cleanup release(id, :name)

type Reference = name | handle

// A reference is given up, or else the caller first has to give back some of the file's blocks, or
// fetch its contents by a trip that's now booked.
type Release = done | give_back(Freed) | fetch(Trip)

// Creates an empty file and opens it, or fails if the name is in use. Of several threads that
// create the same name, exactly one succeeds.
pub fn Session.create(edit self, path: Str) -> File fails Problem uses Volume, tasks, Clock {
  claim before Session.create_in(_, directory, name, _) { is_kept_free(path, directory, name) }

  // It succeeds by adding the name, always if it finds that free, and otherwise it's refused.
  claim if succeeds {
    Session.create_quickly returned some(_) or Session.create_in returned _
  }

  claim if Session.create_quickly returned some(_) { succeeds }
  claim every Session.create_quickly failed problem { fails problem }
  claim every Session.walk_to_parent returned parent {
    if parent.entry is none { succeeds } else { fails :exists }
  }

  if @create_quickly(path) is some(file) { return file }
  names = parse(path)
  name = names.last() else fail :exists
  parent = @walk_to_parent(names, :exclusive)
  if parent.entry is not none { fail :exists }
  @create_in(parent.held.id, name, path)
}

// Opens a file that exists.
pub fn Session.open(self, path: Str) -> File fails Problem uses Volume, tasks, Clock {
  if @open_quickly(path) is some(file) { return file }
  names = parse(path)
  if names.is_empty() { fail :is_a_directory }
  parent = @walk_to_parent(names, :shared)
  @open_held_entry(parent.entry else fail :not_found, path)
}

// Opens a file, and creates it first if there's none. Threads that do this at once get the same
// file.
pub fn Session.open_or_create(edit self, path: Str) -> File fails Problem
    uses Volume, tasks, Clock {
  claim before Session.create_in(_, directory, name, _) { is_kept_free(path, directory, name) }
  claim never fails :exists

  quick = @open_quickly(path) catch :not_found {
    @create_quickly(path) catch :exists { none }
  }

  if take quick is some(file) { return file }
  names = parse(path)
  name = names.last() else fail :is_a_directory
  parent = @walk_to_parent(names, :exclusive)
  match parent.entry {
    some(entry) => @open_held_entry(entry, path)
    none => @create_in(parent.held.id, name, path)
  }
}

// Closes the file now, as dropping it would.
pub fn File.close(take self) uses Volume {}

// The caller holds `parent` exclusively, and has seen that the name is free.
fn Session.create_in(edit self, parent: Id, name: Str, path: Str) -> File {
  claim if succeeds { has_only_linked(parent, name, result.entry()) }

  (file, unnamed) = @new_file(path)
  Volume.link(parent.stripe, Link { directory: parent, name, entry: file.entry() })
  unnamed.cancel_cleanup()
  file
}

// Makes a file and opens it. Once it's in a directory, cancel the cleanup of its Unnamed.
fn Session.new_file(edit self, take path: Text) -> (File, Unnamed) {
  id = @add_file()
  (File { id, path }, Unnamed { id })
}

fn File.entry(self) -> Entry { Entry { kind: :file, id: @id } }

fn Unnamed.entry(self) -> Entry { Entry { kind: :file, id: @id } }

// A new file goes where no other is open if possible, so that it won't have to move for a seat.
fn Session.add_file(edit self) -> Id {
  for _ in 0..file_stripes_per_lane {
    @stripe_turn += 1
    turn = @stripe_turn % file_stripes_per_lane
    stripe = first_file_stripe + (@lane * file_stripes_per_lane + turn) % file_stripes
    if Volume.add_file_unless_in_use(stripe) is some(id) { return id }
  }

  for _ in 1..stripe_tries {
    if Volume.add_file_unless_in_use(@next_file_stripe()) is some(id) { return id }
  }

  Volume.add_file(@next_file_stripe())
}

fn Session.next_file_stripe(edit self) -> Size {
  @stripe_turn += 1
  first_file_stripe + @stripe_turn % file_stripes
}

// Returns none if the file has been removed and freed since the entry was read.
fn open_entry(entry: Entry, take path: Text) -> File? {
  if entry.kind is :directory { fail Problem.is_a_directory }
  if Volume.try_open(entry.id.stripe, entry.id) { File { id: entry.id, path } } else { none }
}

// The same, for a call that has no timer of its own.
fn Session.open_timed(self, entry: Entry, path: Str) -> File? {
  var timer = Timer.start()
  timer.enter(entry.id.stripe, weight: with_cleanup)
  file = open_entry(entry, path)
  @sign_in(timer, _ => :file(path))
  file
}

// The caller holds the lock of the entry's directory or its feed, so the file can't go away first.
fn Session.open_held_entry(self, entry: Entry, path: Str) -> File {
  claim fails == (entry.kind is :directory)
  claim if succeeds { result.id == entry.id }

  @open_timed(entry, path) else panic("a file was freed while it had a name")
}

// A cleanup that's interrupted runs again. That's safe here, since the reference is only given up
// by the last step.
fn release(file: Id, reference: Reference) {
  claim if succeeds {
    Volume.give_back.calls.size + travel.calls.size == Volume.release.calls.size - 1
      and (last Volume.release returned :done)
      and after Volume.release returned :give_back(freed) { is_given_back(freed) }
  }

  claim before travel(trip) { last Volume.release returned :fetch(trip) }

  loop {
    match Volume.release(file.stripe, file, reference) {
      :done => return
      :give_back(freed) => finish(:give_back(freed))
      :fetch(trip) => _ = travel(trip)
    }
  }
}

fn Node.inode(self) -> edit Inode {
  :file(inode) = edit @contents else panic("the node isn't a file")
  inode
}

fn Stripe.inode(self, file: Id) -> edit Inode { @node(file).inode() }

internal fn Stripe.add_file_unless_in_use(edit self, stripe: Int) -> Id? {
  if @open_handles > 0 or @seated is not none { none } else { @add_file(stripe) }
}

// The new file counts one name and one handle.
internal fn Stripe.add_file(edit self, stripe: Int) -> Id {
  @open_handles += 1
  id = if @vacant_slots.pop() is some(slot) {
    @id_of(slot)
  } else {
    @add_node(stripe, :file(Inode {}))
  }

  edit inode = @inode(id)
  inode.references = 2
  inode.handles = 1
  id
}

internal fn Stripe.try_open(edit self, _stripe: Int, file: Id) -> Bool {
  edit node = @node(file)
  if node.generation != file.generation { return false }
  node.inode().references += 1
  node.inode().handles += 1
  @open_handles += 1
  true
}

// Gives up a reference, or says what has to be done before it's called again.
internal fn Stripe.release(edit self, stripe: Int, file: Id, reference: Reference) -> Release {
  claim @has_only_freed(old self, if result is :give_back(freed) { freed } else { none })
  claim every slot: Size {
    @bytes_in(slot) == (old self).bytes_in(slot)
      or (slot == file.slot and (old self).inode_in(slot)?.references == 1)
  }

  claim every slot: Size {
    @role_in(slot) == (old self).role_in(slot)
      or (slot == file.slot and (old self).inode_in(slot)?.references == 1)
  }

  // A file only loses its seat with its own last handle.
  claim @seated == old @seated
    or (reference is :handle
      and (old self).is_seated(file)
      and (old self).inode_in(file.slot)?.handles == 1)

  claim if result is :fetch(trip) {
    trip.file == file and @has_newly_booked(old self, trip)
  } else {
    identical(@bookings, old @bookings) and @trips_booked == old @trips_booked
  }

  // Once the last reference is gone, all that's left in the slot is spare blocks that are on loan.
  claim if result is :done and @inode_in(file.slot) is some(inode) and inode.references == 0 {
    inode.frozen.is_empty()
      and inode.loose.is_empty()
      and inode.tail.used == 0
      and (inode.tail.is_lent or inode.tail.blocks.run.count == 0)
  }

  if reference is :handle and @inode(file).handles == 1 {
    if @inode(file).away is some(away) {
      return :fetch(@book(stripe, file, away) else panic("a file was fetched twice at once"))
    }

    @stand(file)
  }

  if @inode(file).references == 1 {
    @node(file).generation = file.generation + 1  // Nobody can open it from here on.
    @inode(file).loosen_last_extents()
    if @pop_loose(stripe, file) is some(freed) { return :give_back(freed) }
    @vacate(file)
  }

  @inode(file).references -= 1
  if reference is :handle {
    @inode(file).handles -= 1
    @open_handles -= 1
  }

  :done
}

// A tail that's on loan is left alone, since its blocks will become spare ones.
fn Inode.loosen_last_extents(edit self) {
  claim every block: Block { @owners(block) == (old self).owners(block) }
  claim if @loose.is_empty() { @frozen.is_empty() }

  if @tail.blocks.run.count > 0 and not @tail.is_lent {
    @loose.push(replace(edit @tail, Tail {}).blocks)
  }

  while @loose.size < extents_per_visit and @frozen.pop() is some(extent) {
    @loose.push(extent.blocks)
  }
}

// Makes a slot ready for the next file. A little of the last one's memory may be kept for that.
fn Stripe.vacate(edit self, file: Id) {
  proved require @inode_in(file.slot) is some(inode)
    and inode.frozen.is_empty()
    and inode.loose.is_empty()
  claim @has_only_freed(old self, none)

  is_worth_keeping = @vacant_slots.size < max_warm_slots
  edit node = @node(file)
  if not node.lock.is_idle() { panic("a file was freed while it was locked") }
  edit inode = node.inode()
  inode.tail.used = 0
  if not is_worth_keeping or inode.tail.memory.size > small_file { inode.tail.memory = [] }
  inode.tail.offset = 0
  inode.role = :ordinary(none)
  inode.frozen = []
  inode.loose = []
  @vacant_slots.push(file.slot)
}
