// Creating, opening and closing files. None of this takes a file's own lock, so a directory is
// never held up by an append.

part of groupfs

// How many stripes a new file tries, in search of one that has no open files.
const stripe_tries = 4

// `references` counts the file's name, if it still has one, and its open handles. Its bytes are in
// `frozen` and then `tail`. `loose` has the blocks that are on their way in or out.
type Inode {
  tail: Tail = Tail {},
  frozen: List<Extent> = [],
  loose: List<Blocks> = [],
  references: Size = 1,
}

// An open file, which is closed when it's dropped. It follows the file through renames, and several
// threads may use it at once. `path` is the one that it was opened by.
pub unique type File { id: Id, pub readonly path: Text } cleanup close_file(id)

// Creates an empty file and opens it, or fails if the name is in use. Of several threads that
// create the same name, exactly one succeeds.
pub fn Session.create(edit self, path: Str) -> File fails Problem uses Volume, tasks, Clock {
  // The name was seen to be free, under an exclusive lock on the directory that it's added to.
  claim before Session.create_in(_, directory) {
    any Session.walk_to_parent(_, _, _) returned visit {
      visit.held.id == directory and visit.held.mode is :exclusive and visit.entry is none
    }
  }

  names = parse(path)
  name = names.last() else fail :exists
  parent = @walk_to_parent(names, :exclusive)
  if parent.entry is not none { fail :exists }
  @create_in(parent.held.id, name, path)
}

// Opens a file that exists.
pub fn Session.open(self, path: Str) -> File fails Problem uses Volume, tasks, Clock {
  names = parse(path)
  if names.is_empty() { fail :is_a_directory }
  parent = @walk_to_parent(names, :shared)
  open_entry(parent.entry else fail :not_found, path)
}

// Opens a file, and creates it first if there's none. Threads that do this at once get the same
// file.
pub fn Session.open_or_create(edit self, path: Str) -> File fails Problem
    uses Volume, tasks, Clock {
  names = parse(path)
  name = names.last() else fail :is_a_directory
  parent = @walk_to_parent(names, :exclusive)
  match parent.entry {
    some(entry) => open_entry(entry, path)
    none => @create_in(parent.held.id, name, path)
  }
}

// Closes the file now, as dropping it would.
pub fn File.close(take self) uses Volume {}

// The caller holds `parent` exclusively, and has seen that the name is free.
fn Session.create_in(edit self, parent: Id, name: Str, path: Str) -> File {
  entry = Entry { kind: :file, id: Volume.add_node(@pick_file_stripe(), :file(Inode {})) }
  finish(:link(Link { directory: parent, name, entry }))
  open_entry(entry, path)
}

// Each append takes the latch of its file's stripe, so open files are kept apart where possible.
fn Session.pick_file_stripe(edit self) -> Size {
  var stripe: Size = first_file_stripe
  for _ in 0..stripe_tries {
    @nodes_made += 1
    stripe = first_file_stripe + @nodes_made % file_stripes
    if not Volume.has_open_files(stripe) { break }
  }

  stripe
}

// The caller holds the lock of the entry's directory, so the file can't go away first.
fn open_entry(entry: Entry, path: Str) -> File {
  if entry.kind is :directory { fail Problem.is_a_directory }
  Volume.open_file(entry.id.stripe, entry.id)
  File { id: entry.id, path }
}

// Keeps a file open while its name is unlinked, so that it's always a close that frees a file.
fn keep_open(entry: Entry) -> File? {
  if entry.kind is :file { open_entry(entry, "") } else { none }
}

// A cleanup that's interrupted runs again. That's safe here, since the last reference is only given
// up by the last step.
fn close_file(file: Id) {
  while Volume.close_file(file.stripe, file) is some(freed) { finish(:give_back(freed)) }
}

fn Node.inode(self) -> edit Inode {
  :file(inode) = edit @contents else panic("the node isn't a file")
  inode
}

fn Stripe.inode(self, file: Id) -> edit Inode { @node(file).inode() }

internal fn Stripe.has_open_files(self, _stripe: Int) -> Bool { @open_handles > 0 }

internal fn Stripe.open_file(edit self, _stripe: Int, file: Id) {
  @inode(file).references += 1
  @open_handles += 1
}

internal fn Stripe.forget_name(edit self, _stripe: Int, file: Id) { @inode(file).references -= 1 }

// Gives up a reference, and returns none. But while the caller has the last one and the file has
// blocks, this returns some of those instead, and has to be called again.
internal fn Stripe.close_file(edit self, stripe: Int, file: Id) -> Freed? {
  edit inode = @inode(file)
  if inode.references > 1 {
    inode.references -= 1
  } else {
    inode.loosen_last_extents()
    if @pop_loose(stripe, file) is some(freed) { return freed }
    @discard_node(stripe, file)
  }

  @open_handles -= 1
  none
}

fn Inode.loosen_last_extents(edit self) {
  if @tail.capacity > 0 { @loose.push(replace(edit @tail, Tail {}).blocks) }
  while @loose.size < extents_per_visit and @frozen.pop() is some(extent) {
    @loose.push(extent.blocks)
  }
}
