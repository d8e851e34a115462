// Opening and closing feeds.
//
// A feed has a node, which says which file is live, and it keeps a handle on that file. The node is
// in the stripe of the file's directory, which a rotation has to visit anyway.
//
// A feed also has a *stem* to itself, which is the path of its archived files without their
// numbers. That belongs to no directory, since the archive may be swapped, so the root's stripe has
// those that are taken.

part of groupfs

// A live file that rotates itself into an archive. It's closed when it's dropped, and several
// threads may use it at once.
pub unique type Feed {
  pub readonly path: Text,
  pub readonly archive: Text,
  pub readonly limit: Size,
  directory: Text,
  name: Text,

  // This is given up first, so that whoever finds the file ordinary again can open a feed on it.
  _stem: FeedStem,
  node: FeedNode,
}

// The stem's text is kept in the stripe, for the reason in halves.stet.
unique type FeedStem { ticket: Size } cleanup Volume.free_stem(root_stripe, ticket)

// A feed's node, and its hold on the live file. Each step of closing is a cleanup of its own, for
// the reason in trips.stet, and they run in this order.
type FeedNode { id: Id, _role: FeedRole, _handle: FeedHandle, _slot: FeedSlot }

unique type FeedRole { feed: Id } cleanup leave_feed(feed)
unique type FeedHandle { feed: Id } cleanup release(live_file(feed).id, :handle)
unique type FeedSlot { feed: Id } cleanup Volume.discard_node(feed.stripe, feed)

// `number` is the one that the file will have in the archive.
data LiveFile { id: Id, number: Size }

// A file that nobody can append to until this is dropped. The lock is let go before the handle.
type LockedFile { _held: Held, ending: Ending, file: File }

// What an opening has locked: the archive, the live path's directory, and any file that's there.
type Opening { archive: Id, directory: Id, found: LockedFile? = none, _locks: Branches }

// How an opening's last checks ended. With `admitted`, it has its stem's ticket and its first
// number.
type Admission = admitted(Size, Size) | refused(Problem)

// Opens a feed on the file at `path`, which is created if there's none. The file is rotated into
// the directory `archive` whenever a record would take it past `limit` bytes. A file that has been
// live before goes on from its number. No two open feeds have the same last name and archive.
pub fn Session.open_feed(edit self, path: Str, archive: Str, limit: Size) -> Feed fails Problem
    uses Volume, tasks, Clock {
  require limit > 0

  // An opening that fails has created nothing, changed no role, and taken no stem.
  claim if fails {
    Session.new_file never called
      and Volume.link never called
      and Volume.change_role never called
      and Volume.admit_feed never returned :admitted(_, _)
  }

  // One that succeeds has taken its stem. Its file is live under the number that was worked out
  // from the archive's highest, and from what the file's lock showed.
  claim if succeeds { Volume.admit_feed returned :admitted(_, _) }
  claim if succeeds {
    change_role.calls.size == 1 and any change_role(id, change) returned _ {
      change is :go_live(term) and any first_number(kept, size, highest) returned number {
        (Volume.admit_feed(_, _, number) returned :admitted(_, term.number))
          and (highest_number returned highest)
          and any Session.lock_opening returned opening {
            match opening.found {
              some(locked) => id == locked.file.id
                and size == locked.ending.size
                and if locked.ending.role is :ordinary(given) { kept == given }
              none => kept is none
            }
          }
      }
    }
  }

  archive_names = parse(archive)
  names = @parse_live_path(path, archive_names)
  (directory, name) = (paths.text(names[..names.size - 1]), names[names.size - 1])
  opening = @lock_opening(names, archive_names, path)
  (stem, number) = admit_feed(paths.text(archive_names + [name]), opening.number_for(name))

  // Nothing fails from here on.
  file = @open_marked(opening, name, path)
  node = FeedNode.new(opening.directory, file, number)
  Feed { path, archive, limit, directory, name, _stem: stem, node }
}

// Closes the feed now, as dropping it would. Its live file stays, as an ordinary one that keeps its
// number.
pub fn Feed.close(take self) uses Volume {}

// Splits a live path into its names. If it can't be a file's, the archive's problems still come
// first.
fn Session.parse_live_path(self, path: Str, archive: [Str]) -> List<Str> {
  from path
  claim if succeeds { result.size > 0 }

  parsed = paths.parse(path)
  if parsed is some(names) and not names.is_empty() { return names }
  _archive = @walk(archive, archive.size, :shared)
  fail if parsed is none { Problem.bad_path } else { Problem.is_a_directory }
}

// Locks a feed's two directories, and the file at its live path if there is one.
//
// A file's lock comes before a directory's. So if it's busy, this lets go of the directories, waits
// for it, and then looks whether the path still names that file.
fn Session.lock_opening(self, names: [Str], archive: [Str], path: Str) -> Opening {
  proved require names.size > 0

  fork_depth = order.shared_depth(archive, names[..names.size - 1])
  var waited_for: LockedFile? = none
  loop {
    (archived, live, branches) =
      @lock_branches(archive, archive.size, names, fork_depth, may_replace: false)
    var opening = Opening {
      archive: archived.directory,
      directory: live.directory,
      _locks: branches,
    }

    entry = live.entry else return opening
    file = @open_held_entry(entry, path)
    if role_of(file.id).refusal() is some(problem) { fail problem }
    if waited_for?.file.id == file.id {
      opening.found = waited_for
      return opening
    }

    waited_for = none
    match take @try_lock_file(file) {
      :locked(held, ending) => {
        opening.found = LockedFile { _held: held, ending, file }
        return opening
      }
      :busy(pinned) => {
        _ = take opening
        (held, ending) = @wait_for_file(file, pinned)
        waited_for = LockedFile { _held: held, ending, file }
      }
    }
  }
}

fn Opening.number_for(self, name: Str) -> Size? {
  highest = highest_number(@archive, name)
  first_number(@found?.ending.role.kept_number(), @found?.ending.size else 0, highest)
}

// The number that a feed starts with, on a file of `size` bytes that has `kept` one from an earlier
// feed. Returns none if the archive has caught up with that, and the file has bytes to lose.
fn first_number(kept: Size?, size: Size, highest: Size) -> Size? {
  // No number comes again, and bytes that were given one never end up under another.
  claim if result is some(number) { number > highest and number >= (kept else 0) }
  claim if result is some(number) and kept is some(given) and size > 0 { number == given }

  // It's only refused for the sake of such bytes, and skips no more numbers than it has to.
  claim (result is none) == (size > 0 and kept is some(given) and given <= highest)
  claim if result is some(number) { number == kept or number == highest + 1 }

  number = kept else return highest + 1
  if number > highest { number } else if size == 0 { highest + 1 } else { none }
}

// The caller holds the archive exclusively, so no name changes while it's read.
fn highest_number(archive: Id, name: Str) -> Size {
  if Volume.highest_number(archive.stripe, archive, name) is some(highest) { return highest }
  var numbers = Numbers.new()
  for listed in listing_of(archive) { numbers.add(listed.name) }
  highest = numbers.highest(name)
  Volume.keep_numbers(archive.stripe, archive, numbers)
  highest
}

// Takes a stem for a feed that has a number to start with, or fails and takes nothing.
fn admit_feed(stem: Str, number: Size?) -> (FeedStem, Size) {
  match Volume.admit_feed(root_stripe, stem, number) {
    :admitted(ticket, first) => (FeedStem { ticket }, first)
    :refused(problem) => fail problem
  }
}

// Opens or creates the file at the live path, and has its entry say that it may be live.
fn Session.open_marked(edit self, opening: Opening, name: Str, path: Str) -> File {
  directory = opening.directory
  file = match opening.found {
    some(locked) => @open_held_entry(locked.file.entry(), path)
    none => @create_in(directory, name, path)
  }

  Volume.link(directory.stripe, Link {
    directory,
    name,
    entry: file.marked_entry(),
    replaced: file.id,
  })

  file
}

// Makes a file live in a new feed, which takes over its handle. The cleanups are built from the
// last to run to the first, since after a stop the newest runs first.
fn FeedNode.new(directory: Id, take file: File, number: Size) -> FeedNode {
  live = LiveFile { id: file.id, number }
  id = Volume.add_node(directory.stripe, :feed(live))
  slot = FeedSlot { feed: id }
  file.cancel_cleanup()
  handle = FeedHandle { feed: id }
  role = FeedRole { feed: id }
  change_role(live.id, :go_live(live.term_in(id)))
  FeedNode { id, _role: role, _handle: handle, _slot: slot }
}

fn LiveFile.entry(self) -> Entry { Entry { kind: :file, id: @id } }

fn LiveFile.term_in(self, feed: Id) -> Term { Term { feed: feed.key(), number: @number } }

fn live_file(feed: Id) -> LiveFile { Volume.live_file(feed.stripe, feed) }

fn leave_feed(feed: Id) {
  live = live_file(feed)
  change_role(live.id, :leave_feed(live.term_in(feed)))
}

fn Node.live_file(self) -> edit LiveFile {
  :feed(live) = edit @contents else panic("the node isn't a feed")
  live
}

internal fn Stripe.live_file(self, _stripe: Int, feed: Id) -> LiveFile { @node(feed).live_file() }

internal fn Stripe.highest_number(self, _stripe: Int, archive: Id, name: Str) -> Size? {
  @entries(archive).highest_number(name)
}

internal fn Stripe.keep_numbers(edit self, _stripe: Int, archive: Id, take numbers: Numbers) {
  @entries(archive).keep_numbers(numbers)
}

// Both checks are in one step, since `in_use` comes before `exists`, and an opening that fails
// mustn't hold the stem even for a moment.
internal fn Stripe.admit_feed(edit self, _stripe: Int, stem: Str, number: Size?) -> Admission {
  claim (result == :refused(:in_use)) == (old @stems).has(stem)
  claim (result is :admitted(_, _)) == (not (old @stems).has(stem) and number is not none)
  claim if result is :admitted(_, first) {
    @stems.has(stem) and first == number
  } else {
    identical(@stems, old @stems)
  }

  if @stems.has(stem) { return :refused(:in_use) }
  first = number else return :refused(:exists)
  :admitted(@stems.add(stem), first)
}

internal fn Stripe.free_stem(edit self, _stripe: Int, ticket: Size) { @stems.free(ticket) }
