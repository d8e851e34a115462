// The quick way to make a call, for when the session's lane knows the path.
//
// Each of these either makes the whole call, or changes nothing and leaves it to the ordinary way.
// A directory is read or changed in one visit. Nobody could see a lock that's taken and released
// within that, so it's enough that the directory's could be taken. If it can't, the call lets go of
// all that it holds, waits until the lock is free, and tries again.

part of groupfs

// After finding a lock busy this many times, a call takes the ordinary way, where it can't starve.
const quick_tries = 8

// What a name has to stand for, if a change to it is to go ahead.
type Wanted = nothing | file | file_or_nothing

// A file that may be live is left to the ordinary way.
fn Wanted.is_met_by(self, found: Entry?) -> Bool {
  entry = found else return self is :nothing | :file_or_nothing
  self is :file | :file_or_nothing and entry.kind is :file and not entry.may_be_live
}

// Runs `visit` on a directory while nothing can move it. That returns none if the directory's lock
// isn't open to `mode`.
fn Session.visit_quickly<T>(
  self,
  path: Str,
  mode: Mode,
  edit timer: Timer,
  visit: fn(Id) -> T?,
) -> T? {
  for _ in 0..quick_tries {
    timer.enter(@lane_stripe())
    reached = try @reach(path)
    directory = reached.directory
    timer.enter(directory.stripe)
    result = visit(directory)
    timer.enter(@lane_stripe())
    _ = take reached
    timer.leave()
    if result is not none { return result }
    @wait_until_free(directory, mode, known_directory(path))
  }

  none
}

fn known_directory(path: Str) -> Place {
  :directory(paths.text(paths.parse("{path}/") else panic("a lane knew a bad path")))
}

fn Session.create_quickly(edit self, path: Str) -> File? fails Problem {
  claim before Volume.try_set(_, directory, name, wanted, _) {
    wanted is :nothing
      and paths.split_last(path) is some((parent, last))
      and name == last
      and any Session.reach(_, walked) returned some(reached) {
        walked == parent and reached.directory == directory
      }
  }

  // It succeeds if that step found the name free, and is refused if it didn't.
  claim every Volume.try_set(_, _, _, _, added) returned answer {
    match answer {
      some(Found { entry: none }) => succeeds and result is some(file) and added == file.entry()
      some(_) => fails :exists
      none => true
    }
  }

  claim if succeeds and result is not none { Volume.try_set returned some(Found { entry: none }) }

  (parent, name) = try paths.split_last(path)
  (file, unnamed) = @new_file(path)
  @calls += 1
  var unlinked = some(unnamed), timer = @start_timer()
  earlier = try @visit_quickly(parent, :exclusive, edit timer, directory => {
    found = try Volume.try_set(directory.stripe, directory, name, :nothing, file.entry())
    if found.entry is none { keep_name(edit unlinked) }
    found
  })

  @sign_in(timer, _ => known_directory(parent))
  if earlier.entry is not none { fail :exists }
  file
}

// Call this as the very next thing after the file was put in a directory.
fn keep_name(edit unlinked: Unnamed?) {
  if unlinked.take() is some(unnamed) { unnamed.cancel_cleanup() }
}

fn Session.open_quickly(self, path: Str) -> File? fails Problem {
  (parent, name) = try paths.split_last(path)
  var timer = Timer.start()
  found = try @visit_quickly(parent, :shared, edit timer, directory => {
    Volume.try_look_up(directory.stripe, directory, name)
  })

  entry = found.entry else {
    @sign_in(timer, _ => known_directory(parent))
    fail :not_found
  }

  timer.enter(entry.id.stripe, weight: with_cleanup)
  file = open_entry(entry, path)
  @sign_in(timer, stripe => {
    if stripe == entry.id.stripe { :file(path) } else { known_directory(parent) }
  })

  file
}

// Returns whether it removed a file.
fn Session.remove_quickly(self, path: Str) -> Bool {
  (parent, name) = paths.split_last(path) else return false
  var timer = Timer.start()
  removed = @visit_quickly(parent, :exclusive, edit timer, directory => {
    found = try Volume.try_set(directory.stripe, directory, name, :file, none)
    is_file = Wanted.file.is_met_by(found.entry)
    some(if is_file { found.entry.map(entry => Unnamed { id: entry.id }) } else { none })
  })

  @sign_in(timer, _ => known_directory(parent))
  removed is some(some(_))
}

fn Session.list_quickly(self, path: Str) -> List<Listed>? {
  if not path.starts_with("/") { return none }
  var timer = Timer.start()
  page = try @visit_quickly(if path == "/" { "" } else { path }, :shared, edit timer, directory => {
    Volume.try_list(directory.stripe, directory)
  })

  timer.leave_with_copy(bytes_per_item * (page.slots.size + page.others.size))
  @sign_in(timer, _ => known_directory(path))
  if page.is_last { page.listing() } else { none }
}

internal fn Stripe.try_look_up(self, stripe: Int, directory: Id, name: Str) -> Found? {
  claim result
    == if @is_open(directory, :shared) {
      some(Found { entry: @entry_of(directory.slot, name) })
    } else {
      none
    }

  if not @is_open_to(stripe, directory, :shared) { return none }
  Found { entry: @entries(directory).names.get(name) }
}

// Makes a name stand for `entry`, or removes it, but only if it stands for what's wanted.
internal fn Stripe.try_set(
  edit self,
  _stripe: Int,
  directory: Id,
  name: Str,
  wanted: Wanted,
  entry: Entry?,
) -> Found? {
  spec earlier = (old self).entry_of(directory.slot, name)
  spec is_idle = (old self).is_open(directory, :exclusive)

  // A name is only changed if nobody has the lock, and a new file never takes a name that's in use.
  claim before NameMap.set(_, changed, _) {
    changed == name
      and Lock.is_idle(_) returned true
      and any NameMap<Entry>.get(_, asked) returned found {
        asked == name and (wanted is not :nothing or found is none)
      }
  }

  claim result == if is_idle { some(Found { entry: earlier }) } else { none }
  claim @has_only_set(
    old self,
    directory,
    name,
    if is_idle and wanted.allows(earlier) { entry } else { earlier },
  )
  claim if entry?.kind != :directory { @has_same_directories(old self) }

  if not @node(directory).lock.is_idle() { return none }
  edit entries = @entries(directory)
  found = entries.names.get(name)
  if wanted.is_met_by(found) { entries.set(name, entry) }
  Found { entry: found }
}

// Returns a directory's first page.
internal fn Stripe.try_list(self, stripe: Int, directory: Id) -> Page? {
  if @is_open_to(stripe, directory, :shared) { @list_page(stripe, directory, 0) } else { none }
}
