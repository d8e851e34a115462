// Walking down the tree, and making, listing and removing directories.
//
// A thread only asks for a directory's lock while it holds the parent's. So a thread that holds a
// parent exclusively, and has recalled a child from the lanes, knows that nobody is on the way in.

part of groupfs

// A listing lets go of the latch after this many names, as other directories share it.
const names_per_page = 256

// What a name in a directory stands for, and which lanes know that. `may_be_live` is for
// roles.stet.
data Entry { kind: Kind, id: Id, lanes: LaneSet = 0, may_be_live: Bool = false }

// A name that's to be put in a directory, and the node that it takes the place of.
data Link { directory: Id, name: Text, entry: Entry, replaced: Id? = none }

// A directory that's locked, and what the next name of the path stands for in it.
type Visit { held: Held, entry: Entry? }

// What a name stood for. A visit returns none in place of this if the directory's lock was busy.
data Found { entry: Entry? }

// Some of a directory's names. Those in slots are only made into text once the latch is let go.
data Page { slots: List<Slot<Entry>>, others: List<Listed>, is_last: Bool }

// Makes an empty directory. Of several threads that make the same one, exactly one succeeds.
pub fn Session.make_directory(edit self, path: Str) fails Problem uses Volume, tasks, Clock {
  claim before Volume.link(_, link) {
    link.replaced is none and is_kept_free(path, link.directory, link.name)
  }

  claim if succeeds { Volume.link called }
  claim every Session.walk_to_parent returned parent {
    if parent.entry is none { succeeds } else { fails :exists }
  }

  names = parse(path)
  name = names.last() else fail :exists
  parent = @walk_to_parent(names, :exclusive)
  if parent.entry is not none { fail :exists }

  @stripe_turn += 1
  stripe = first_directory_stripe + @stripe_turn % directory_stripes
  entry = Entry { kind: :directory, id: Volume.add_node(stripe, :directory(Directory.new())) }
  unnamed = Owed { half: :discard_directory(entry.id) }
  Volume.link(parent.held.id.stripe, Link { directory: parent.held.id, name, entry })
  unnamed.cancel_cleanup()
}

// Returns what a directory held at one instant, sorted by name.
pub fn Session.list(self, path: Str) -> List<Listed> fails Problem uses Volume, tasks, Clock {
  var listing = @list_quickly(path) else @list_under_lock(parse(path))
  listing.sort_by(listed => listed.name[..])
  listing
}

fn Session.list_under_lock(self, names: [Str]) -> List<Listed> {
  directory = @walk(names, names.size, :shared)
  listing_of(directory.held.id)
}

// The caller holds the directory.
fn listing_of(directory: Id) -> List<Listed> {
  var listing = List<Listed>(), number = 0
  loop {
    page = Volume.list_page(directory.stripe, directory, number)
    is_last = page.is_last
    listing.append(page.listing())
    if is_last { return listing }
    number += 1
  }
}

fn Page.listing(take self) -> List<Listed> {
  @others.reserve(@slots.size)
  for slot in @slots {
    @others.push(Listed { name: slot.name(), kind: slot.value.kind })
  }

  @others
}

// Removes a file or an empty directory. A file that's open stays usable until it's closed.
pub fn Session.remove(self, path: Str) fails Problem uses Volume, tasks, Clock {
  // The parent is still held when the name goes, so nothing has been put in an emptied directory.
  claim before Volume.unlink {
    after Session.walk_to_parent returned _ { locks_held() == 0 }
  }

  if @remove_quickly(path) { return }
  names = parse(path)
  name = names.last() else fail :is_root
  parent = @walk_to_parent(names, :exclusive)
  directory = parent.held.id
  child = parent.entry else fail :not_found
  if child.kind is :directory and not @is_empty_once_drained(directory, child, names) {
    fail :not_empty
  }

  child.refuse_if_live()
  Volume.unlink(directory.stripe, directory, name)
  _unlinked = Unlinked.of(child)
  _ = take parent  // Freeing a large file takes a while, and doesn't need the directory.
}

// Something that has lost its name, which is given up when this is dropped.
type Unlinked = file(Unnamed) | directory(Owed)

fn Unlinked.of(entry: Entry) -> Unlinked {
  match entry.kind {
    :file => :file(Unnamed { id: entry.id })
    :directory => :directory(Owed { half: :discard_directory(entry.id) })
  }
}

fn parse(path: Str) -> List<Str> { paths.parse(path) else fail Problem.bad_path }

// Locks the directory that the first `depth` names lead to, in `mode`. Each directory on the way is
// locked shared, and is let go once its child is locked.
fn Session.walk(self, names: [Str], depth: Size, mode: Mode) -> Visit {
  claim if succeeds { result.held.mode == mode }
  claim has_only_locked(names, 0, depth)

  // It locks the root, and then each directory that the one before had under the next name.
  claim before Session.lock_directory(_, id, _, _, at) {
    at == Session.lock_directory.calls.size
      and if at == 0 { id == @root } else { was_found_above(id, at) }
  }

  // It lets go of all but the last, and still has a directory's parent when it asks for that one.
  claim if succeeds {
    after Session.lock_directory(_, id, _, _, at) returned _ {
      at == depth or is_unlocked(id, :shared)
    }
  }

  claim before Session.lock_directory(_, _, _, _, at) { Volume.unlock.calls.size == max(at - 1, 0) }
  claim if succeeds { Volume.unlock.calls.size == depth }
  claim if succeeds {
    has_visited(result.held.id, mode, names, depth, result.entry)
  }

  // Its lane is only taught what the directory that it holds has just shown.
  claim before Session.pass_into(_, parent, name, found) {
    above = Volume.unlock.calls.size
    name == names.get(above) and has_visited(parent, :shared, names, above, found)
  }

  var visit = @lock_directory(@root, if depth == 0 { mode } else { :shared }, names, 0)
  for above in 0..depth {
    invariant has_only_locked(names, 0, above)
    invariant Session.lock_directory.calls.size == above + 1 and Volume.unlock.calls.size == above
    invariant has_visited(visit.held.id, visit.held.mode, names, above, visit.entry)
    invariant above == depth or visit.held.mode is :shared
    invariant after Session.lock_directory(_, id, _, _, at) returned _ {
      if at == above { id == visit.held.id } else { at < above and is_unlocked(id, :shared) }
    }

    child = @pass_into(visit.held.id, names[above], visit.entry)
    next = @lock_directory(child, if above + 1 == depth { mode } else { :shared }, names, above + 1)
    var timer = Timer.start()
    timer.enter(visit.held.id.stripe)
    visit = next
    @sign_in(timer, _ => :directory(paths.text(names[..above])))
  }

  visit
}

fn Session.walk_to_parent(self, names: [Str], mode: Mode) -> Visit {
  @walk(names, names.size - 1, mode)
}

// Waits for the threads inside a directory to leave it, and says whether it's then empty. The
// caller holds its parent exclusively, so nobody else can get in, and the answer stays true.
fn Session.is_empty_once_drained(self, parent: Id, entry: Entry, names: [Str]) -> Bool {
  claim before Session.lock_directory(_, id, mode, path, depth) {
    Session.recall(_, parent, names, entry) returned _
      and id == entry.id
      and mode is :exclusive
      and path == names
      and depth == names.size
  }

  claim before Volume.is_empty { Session.lock_directory returned _ and locks_held() == 1 }
  claim if succeeds {
    Volume.is_empty(entry.id.stripe, entry.id) returned result and locks_held() == 0
  }

  @recall(parent, names, entry)
  _visit = @lock_directory(entry.id, :exclusive, names, names.size)
  Volume.is_empty(entry.id.stripe, entry.id)
}

fn Stripe.entries(self, directory: Id) -> edit Directory<Entry> {
  :directory(entries) = edit @node(directory).contents else panic("the node isn't a directory")
  entries
}

internal fn Stripe.try_visit(
  edit self,
  _stripe: Int,
  directory: Id,
  mode: Mode,
  name: Str?,
) -> Found? {
  claim (result is not none) == (old self).is_open(directory, mode)
  claim if result is some(found) {
    @is_held(directory, mode)
      and (name is none
        or (name is some(given) and found.entry == @entry_of(directory.slot, given)))
  }

  if not @node(directory).lock.try_acquire(mode) { return none }
  Found { entry: if name is some(given) { @entries(directory).names.get(given) } else { none } }
}

internal fn Stripe.look_up(self, _stripe: Int, directory: Id, name: Str?) -> Entry? {
  claim if name is some(given) { result == @entry_of(directory.slot, given) }

  @entries(directory).names.get(try name)
}

internal fn Stripe.is_empty(self, _stripe: Int, directory: Id) -> Bool {
  claim result == every name: Text { @entry_of(directory.slot, name) is none }

  @entries(directory).names.is_empty()
}

internal fn Stripe.list_page(self, _stripe: Int, directory: Id, number: Size) -> Page {
  entries = @entries(directory)
  others = entries.names.other_names()
  first = number * names_per_page
  Page {
    slots: if number == 0 { entries.names.filled_slots() } else { [] },
    others: List.filled_by(min(names_per_page, others.size - first), i => {
      Listed { name: others.key_at(first + i), kind: others.value_at(first + i).kind }
    }),
    is_last: others.size - first <= names_per_page,
  }
}

internal fn Stripe.link(edit self, _stripe: Int, link: Link) {
  claim (old self).entry_of(link.directory.slot, link.name)?.id == link.replaced
  claim @has_only_set(old self, link.directory, link.name, link.entry)

  edit entries = @entries(link.directory)
  if entries.names.get(link.name)?.id != link.replaced {
    panic("a directory changed while it was locked")
  }

  entries.set(link.name, link.entry)
}

internal fn Stripe.unlink(edit self, _stripe: Int, directory: Id, name: Str) {
  claim @has_only_set(old self, directory, name, none)

  edit entries = @entries(directory)
  if entries.names.get(name) is none { panic("a missing name was unlinked") }
  entries.set(name, none)
}
