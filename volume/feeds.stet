// Opening and closing feeds.
//
// A feed has a node, which says which file is live, and it keeps a handle on that file. The node is
// in the stripe of the file's directory, which a rotation has to visit anyway.

part of groupfs

// A live file that rotates itself into an archive. It's closed when it's dropped, and several
// threads may use it at once.
pub unique type Feed {
  pub readonly path: Text,
  pub readonly archive: Text,
  pub readonly limit: Size,
  directory: Text,
  name: Text,
  first_number: Size,

  // Each step of closing is a cleanup of its own, for the reason in trips.stet. They run in this
  // order, and are built in the opposite one, since after a stop the newest runs first.
  _role: FeedRole,
  _handle: FeedHandle,
  node: FeedNode,
}

unique type FeedRole { feed: Id } cleanup leave_feed(feed)
unique type FeedHandle { feed: Id } cleanup release(live_file(feed).id, :handle)
unique type FeedNode { id: Id } cleanup Volume.discard_node(id.stripe, id)

// `rotations` is how many files the feed has archived before this one.
data LiveFile { id: Id, rotations: Size = 0 }

// Opens a feed on the file at `path`, which is created if there's none. The file is rotated into
// the directory `archive` whenever a record would take it past `limit` bytes.
pub fn Session.open_feed(edit self, path: Str, archive: Str, limit: Size) -> Feed fails Problem
    uses Volume, tasks, Clock {
  require limit > 0

  archive_names = parse(archive)
  visit = @walk(archive_names, archive_names.size, :shared)
  _ = take visit  // That was only so that the archive's problems come first.
  names = parse(path)

  // It takes the locks of a move into the archive, to a name that nothing can have.
  locked = @lock_move(names, archive_names + [""], :refuse) catch :is_root | :into_itself {
    fail :is_a_directory
  }

  move = take locked else panic("a move onto itself wasn't refused")
  name = names[names.size - 1]
  file = @open_for_feed(move.source, name, path)

  live = LiveFile { id: file.id }
  node = FeedNode { id: Volume.add_node(move.source.parent.stripe, :feed(live)) }
  file.cancel_cleanup()
  handle = FeedHandle { feed: node.id }
  role = FeedRole { feed: node.id }
  change_role(live.id, :go_live(live.term_in(node.id)))

  // The archive is only read now, since an earlier feed on the file could still have added to it.
  first_number = highest_number(move.into_target(), name) + 1
  directory = paths.text(names[..names.size - 1])
  feed = Feed {
    path,
    archive,
    limit,
    directory,
    name,
    first_number,
    _role: role,
    _handle: handle,
    node,
  }

  // An ordinary append that already has the file's lock has to end before the feed counts as open.
  opened = feed.open_held(live)
  _drained = @lock_file(opened)
  feed
}

// Closes the feed now, as dropping it would. Its live file stays, as an ordinary one.
pub fn Feed.close(take self) uses Volume {}

// Opens or creates the file at one end of a move, and marks its entry.
fn Session.open_for_feed(edit self, end: End, name: Str, path: Str) -> File {
  file = match end.entry {
    some(found) => open_held_entry(found, path)
    none => @create_in(end.parent, name, path)
  }

  if role_of(file.id).refusal() is some(problem) { fail problem }
  entry = Entry { ..file.entry(), may_be_live: true }
  Volume.link(end.parent.stripe, Link { directory: end.parent, name, entry, replaced: file.id })
  file
}

// Lets go of every directory but the one that the move is into.
fn Move.into_target(take self) -> Visit { @target.visits.pop() else take @fork }

fn highest_number(take archive: Visit, name: Str) -> Size {
  listing = archive.held.listing()
  _ = take archive
  listing.filter_map(listed => archived_number(name, listed.name)).max() else 0
}

// The caller keeps the feed from rotating, so the file can't go away first.
fn Feed.open_held(self, live: LiveFile) -> File { open_held_entry(live.entry(), @path) }

fn LiveFile.entry(self) -> Entry { Entry { kind: :file, id: @id } }

fn LiveFile.term_in(self, feed: Id) -> Term {
  Term { feed: feed.file_number(), rotations: @rotations }
}

fn live_file(feed: Id) -> LiveFile { Volume.live_file(feed.stripe, feed) }

fn leave_feed(feed: Id) {
  live = live_file(feed)
  change_role(live.id, :leave_feed(live.term_in(feed)))
}

fn Node.live_file(self) -> edit LiveFile {
  :feed(live) = edit @contents else panic("the node isn't a feed")
  live
}

internal fn Stripe.live_file(self, _stripe: Int, feed: Id) -> LiveFile { @node(feed).live_file() }
