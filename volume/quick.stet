// The quick way to make a call, for when the session's lane knows the path and no lock is busy.
//
// Each of these either makes the whole call, or changes nothing and leaves it to the ordinary way.
// None of them waits. A directory is read or changed in one visit. Nobody could see a lock that's
// taken and released within that, so it's enough that the directory's could be taken.

part of groupfs

// What a name has to stand for, if a change to it is to go ahead.
type Wanted = nothing | file | file_or_nothing

table Wanted.is_met_by(self, found: Kind?) -> Bool {
  :nothing or :file_or_nothing | none  => true
  :file or :file_or_nothing    | :file => true
  _                            | _     => false
}

fn Session.create_quickly(edit self, path: Str) -> File? fails Problem {
  (parent, name) = try paths.split_last(path)
  reached = try @reach(parent)
  directory = reached.directory
  (file, unnamed) = @new_file(path)
  :found(earlier) =
    Volume.try_set(directory.stripe, directory, name, :nothing, file.entry()) else return none
  if earlier is not none { fail :exists }
  unnamed.cancel_cleanup()
  file
}

fn Session.open_quickly(self, path: Str) -> File? fails Problem {
  (parent, name) = try paths.split_last(path)
  reached = try @reach(parent)
  :found(found) =
    Volume.try_look_up(reached.directory.stripe, reached.directory, name) else return none
  _ = take reached
  open_entry(found else fail :not_found, path)
}

// Returns whether it removed a file.
fn Session.remove_quickly(self, path: Str) -> Bool {
  (parent, name) = paths.split_last(path) else return false
  reached = @reach(parent) else return false
  attempt = Volume.try_set(reached.directory.stripe, reached.directory, name, :file, none)
  :found(some(Entry { kind: :file, id, .. })) = attempt else return false
  _unnamed = Unnamed { id }
  _ = take reached  // Freeing a large file takes a while.
  true
}

fn Session.list_quickly(self, path: Str) -> List<Listed>? {
  if not path.starts_with("/") { return none }
  reached = try @reach(if path == "/" { "" } else { path })
  Volume.try_list(reached.directory.stripe, reached.directory)
}

internal fn Stripe.try_look_up(self, stripe: Int, directory: Id, name: Str) -> VisitAttempt {
  if not @node(directory).lock.is_open_to(:shared) { return :busy }
  :found(@look_up(stripe, directory, name))
}

// Makes a name stand for `entry`, or removes it, but only if it stands for what's wanted.
internal fn Stripe.try_set(
  edit self,
  _stripe: Int,
  directory: Id,
  name: Str,
  wanted: Wanted,
  entry: Entry?,
) -> VisitAttempt {
  if not @node(directory).lock.is_idle() { return :busy }
  edit entries = @entries(directory)
  found: Entry? = entries.get(name)
  if wanted.is_met_by(found?.kind) { set_entry(edit entries, name, entry) }
  :found(found)
}

internal fn Stripe.try_list(self, stripe: Int, directory: Id) -> List<Listed>? {
  if not @node(directory).lock.is_open_to(:shared) { return none }
  if @entry_count(stripe, directory) > names_per_page { return none }
  @list_page(stripe, directory, 0)
}

fn set_entry(edit entries: Map<Text, Entry>, name: Str, entry: Entry?) {
  match entry {
    some(given) => entries.set(name, given)
    none => _ = entries.swap_remove(name)
  }
}
