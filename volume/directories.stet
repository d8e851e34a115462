// Walking down the tree, and making, listing and removing directories.
//
// A thread only asks for a directory's lock while it holds the parent's. So a thread that holds a
// parent exclusively knows that nobody is on the way into its children.

part of groupfs

// Makes an empty directory. Of several threads that make the same one, exactly one succeeds.
pub fn Session.make_directory(edit self, path: Str) fails Problem uses Volume, tasks {
  names = parse(path)
  name = names.last() else fail :exists
  parent = @walk(names[..names.size - 1], :exclusive)
  if parent.look_up(name) is not none { fail :exists }

  @nodes_made += 1
  stripe = first_directory_stripe + @nodes_made % directory_stripes
  atomic Volume[parent.id.stripe, stripe] {
    Volume.link(parent.id.stripe, parent.id, name, Volume.add_node(stripe, :directory(Map())))
  }
}

// Returns the names in a directory, sorted.
pub fn Session.list(self, path: Str) -> List<Text> fails Problem uses Volume, tasks {
  directory = @walk(parse(path), :shared)
  var names = Volume.names(directory.id.stripe, directory.id)
  _ = take directory
  names.sort()
  names
}

// Removes an empty directory.
pub fn Session.remove(self, path: Str) fails Problem uses Volume, tasks {
  names = parse(path)
  name = names.last() else fail :is_root
  parent = @walk(names[..names.size - 1], :exclusive)
  child = parent.look_up(name) else fail :not_found
  if not @is_empty_once_drained(child) { fail :not_empty }
  atomic Volume[parent.id.stripe, child.stripe] {
    Volume.unlink(parent.id.stripe, parent.id, name)
    Volume.discard_node(child.stripe, child)
  }
}

fn parse(path: Str) -> List<Str> { paths.parse(path) else fail Problem.bad_path }

// Locks the directory at `names` in `mode`. Each directory on the way is locked shared, and is let
// go once its child is locked.
fn Session.walk(self, names: [Str], mode: Mode) -> Held {
  var held = acquire(@root, if names.is_empty() { mode } else { :shared })
  for index, name in names {
    child = held.look_up(name) else fail Problem.not_found
    held = acquire(child, if index + 1 == names.size { mode } else { :shared })
  }

  held
}

// Waits for the threads inside a directory to leave it, and says whether it's then empty. The
// caller holds its parent exclusively, so nobody else can get in, and the answer stays true.
fn Session.is_empty_once_drained(self, directory: Id) -> Bool {
  _held = acquire(directory, :exclusive)
  Volume.entry_count(directory.stripe, directory) == 0
}

fn Held.look_up(self, name: Str) -> Id? { Volume.look_up(@id.stripe, @id, name) }

fn Stripe.entries(self, directory: Id) -> edit Map<Text, Id> {
  :directory(entries) = edit @node(directory).contents else panic("the node isn't a directory")
  entries
}

internal fn Stripe.look_up(self, _stripe: Int, directory: Id, name: Str) -> Id? {
  @entries(directory).get(name)
}

internal fn Stripe.entry_count(self, _stripe: Int, directory: Id) -> Size {
  @entries(directory).size
}

internal fn Stripe.names(self, _stripe: Int, directory: Id) -> List<Text> {
  @entries(directory).keys()
}

internal fn Stripe.link(edit self, _stripe: Int, directory: Id, name: Str, child: Id) {
  if @entries(directory).put(name, child) is not none { panic("a name was linked twice") }
}

internal fn Stripe.unlink(edit self, _stripe: Int, directory: Id, name: Str) {
  _ = @entries(directory).swap_remove(name) else panic("a missing name was unlinked")
}
