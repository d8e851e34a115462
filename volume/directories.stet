// Walking down the tree, and making, listing and removing directories.
//
// A thread only asks for a directory's lock while it holds the parent's. So a thread that holds a
// parent exclusively knows that nobody is on the way into its children.

part of groupfs

// What a name in a directory stands for.
data Entry { kind: Kind, id: Id }

// Makes an empty directory. Of several threads that make the same one, exactly one succeeds.
pub fn Session.make_directory(edit self, path: Str) fails Problem uses Volume, tasks, Clock {
  names = parse(path)
  name = names.last() else fail :exists
  parent = @walk(names[..names.size - 1], :exclusive)
  if look_up(parent.id, name) is not none { fail :exists }

  @nodes_made += 1
  stripe = first_directory_stripe + @nodes_made % directory_stripes
  atomic Volume[parent.id.stripe, stripe] {
    id = Volume.add_node(stripe, :directory(Map()))
    Volume.link(parent.id.stripe, parent.id, name, Entry { kind: :directory, id })
  }
}

// Returns what a directory held at one instant, sorted by name.
pub fn Session.list(self, path: Str) -> List<Listed> fails Problem uses Volume, tasks, Clock {
  directory = @walk(parse(path), :shared)
  var listing = Volume.list(directory.id.stripe, directory.id)
  _ = take directory
  listing.sort_by(listed => listed.name[..])
  listing
}

// Removes a file or an empty directory. A file that's open stays usable until it's closed.
pub fn Session.remove(self, path: Str) fails Problem uses Volume, tasks, Clock {
  names = parse(path)
  name = names.last() else fail :is_root
  parent = @walk(names[..names.size - 1], :exclusive)
  child = look_up(parent.id, name) else fail :not_found
  if child.kind is :directory and not @is_empty_once_drained(child.id, names) { fail :not_empty }
  _removed = keep_open(child)
  atomic Volume[parent.id.stripe, child.id.stripe] { unlink(parent.id, name, child) }
  _ = take parent  // Freeing a large file takes a while, and doesn't need the directory.
}

// Removes the name of a drained directory, or of a file that's kept open. Call it in an atomic
// block that holds both stripes.
fn unlink(parent: Id, name: Str, entry: Entry) {
  Volume.unlink(parent.stripe, parent, name)
  match entry.kind {
    :directory => Volume.discard_node(entry.id.stripe, entry.id)
    :file => Volume.forget_name(entry.id.stripe, entry.id)
  }
}

fn parse(path: Str) -> List<Str> { paths.parse(path) else fail Problem.bad_path }

// Locks the directory at `names` in `mode`. Each directory on the way is locked shared, and is let
// go once its child is locked.
fn Session.walk(self, names: [Str], mode: Mode) -> Held {
  var held = @lock_directory(@root, if names.is_empty() { mode } else { :shared }, names[..0])
  for index, name in names {
    child = subdirectory(held.id, name)
    is_last = index + 1 == names.size
    held = @lock_directory(child, if is_last { mode } else { :shared }, names[..index + 1])
  }

  held
}

// Waits for the threads inside a directory to leave it, and says whether it's then empty. The
// caller holds its parent exclusively, so nobody else can get in, and the answer stays true.
fn Session.is_empty_once_drained(self, directory: Id, path: [Str]) -> Bool {
  _held = @lock_directory(directory, :exclusive, path)
  Volume.entry_count(directory.stripe, directory) == 0
}

fn look_up(directory: Id, name: Str) -> Entry? { Volume.look_up(directory.stripe, directory, name) }

fn subdirectory(directory: Id, name: Str) -> Id {
  entry = look_up(directory, name) else fail Problem.not_found
  if entry.kind is :file { fail Problem.not_a_directory }
  entry.id
}

fn Stripe.entries(self, directory: Id) -> edit Map<Text, Entry> {
  :directory(entries) = edit @node(directory).contents else panic("the node isn't a directory")
  entries
}

internal fn Stripe.look_up(self, _stripe: Int, directory: Id, name: Str) -> Entry? {
  @entries(directory).get(name)
}

internal fn Stripe.entry_count(self, _stripe: Int, directory: Id) -> Size {
  @entries(directory).size
}

internal fn Stripe.list(self, _stripe: Int, directory: Id) -> List<Listed> {
  @entries(directory).map((name, entry) => Listed { name, kind: entry.kind })
}

internal fn Stripe.link(edit self, _stripe: Int, directory: Id, name: Str, entry: Entry) {
  if @entries(directory).put(name, entry) is not none { panic("a name was linked twice") }
}

internal fn Stripe.unlink(edit self, _stripe: Int, directory: Id, name: Str) {
  _ = @entries(directory).swap_remove(name) else panic("a missing name was unlinked")
}
