// Rotating a feed.
//
// A rotation holds the feed's lock and then its live file's. It gets the next file ready while that
// has no name, and only then locks the two directories. So all that can fail comes before the first
// change, and no directory is held for the device's latency.
//
// Both directories are held until the last change, so nobody finds the archived file unsealed.

part of groupfs

// Archives a feed's live file and returns its number, or none if it's empty.
pub fn Session.rotate_feed(edit self, feed: Feed) -> ignorable Size? fails Problem
    uses Volume, tasks, Clock {
  require feed.node.id.volume == @root.volume

  _turn = @lock_feed(feed)
  live = live_file(feed.node.id)
  _ = try @rotate_live(feed, live, [])
  live.number
}

// Keeps other threads from rotating a feed.
fn Session.lock_feed(self, feed: Feed) -> Held {
  var timer = Timer.start()
  timer.enter(feed.node.id.stripe, weight: with_cleanup)
  held = feed.try_lock()
  @sign_in(timer, _ => :file(feed.path))
  take held else @wait_for_lock(feed.node.id, :exclusive, :file(feed.path))
}

fn Feed.try_lock(self) -> Held? {
  id = @node.id
  if Volume.try_lock(id.stripe, id, :exclusive) { Held { id, mode: :exclusive } } else { none }
}

// The caller holds the feed's lock. Returns the new live file, which starts with `record`, or none
// if the old one is empty.
fn Session.rotate_live(edit self, feed: Feed, live: LiveFile, record: [u8]) -> LiveFile? {
  // It commits just if it succeeds, and only once the next file has the record.
  claim (succeeds and result is not none) == (Feed.commit called)
  claim before Feed.commit(_, locked, archived, name, next, _) {
    archived == live
      and (any Session.lock_rotation(_, _, asked, free) returned found {
        asked == live
          and free == name
          and found.source == locked.source
          and found.target == locked.target
      })
      and (record.is_empty()
        or any Session.append(_, file, added) returned _ { file.id == next.id and added == record })
  }

  file = @open_held_entry(live.entry(), feed.path)
  (_held, ending) = @lock_file(file)
  if ending.size == 0 { return none }

  new_name = archived_name(feed.name, live.number)
  (next, unnamed) = @new_file(feed.path)
  if not record.is_empty() {
    // A feed that can't rotate mustn't take blocks, or it could leave other appends short.
    trial = @lock_rotation(feed, live, new_name)
    _ = take trial
    @append(next, record)
  }

  rotation = @lock_rotation(feed, live, new_name)
  feed.commit(rotation, live, new_name, next, unnamed)
}

// Locks a feed's two directories, or fails if its live file can't be moved to `new_name`.
fn Session.lock_rotation(self, feed: Feed, live: LiveFile, new_name: Str) -> Move {
  claim if succeeds {
    result.source.entry?.id == live.id and result.target.entry is none
  }

  rotation = @lock_rotation_quickly(feed, new_name) else @lock_rotation_as_move(feed, new_name)
  if rotation.source.entry?.id != live.id { fail Problem.not_found }
  if rotation.target.entry is not none { fail Problem.exists }
  rotation
}

fn Session.lock_rotation_as_move(self, feed: Feed, new_name: Str) -> Move {
  claim before Session.lock_directory(_, _, _, names, depth) { is_next_in_order(names, depth) }

  @lock_move(parse(feed.path), parse(feed.archive) + [new_name], :refuse)
}

// This is the quick way of quick_moves.stet, but that lets others see one half of a move's changes
// before it makes the other. So here both directories are locked.
fn Session.lock_rotation_quickly(self, feed: Feed, new_name: Str) -> Move? {
  claim before Session.wait_until_free { holds_no_way_or_end() }
  claim if succeeds and result is none { holds_no_way_or_end() }
  claim Session.wait_for_lock never called

  is_source_first = paths.precedes(feed.directory, feed.archive)
  @try_with_ways(feed.directory, feed.archive, Timer.start(), (source, target, ways, timer) => {
    move = QuickMove { source, old_name: feed.name, target, new_name }
    move.try_lock_both(is_source_first, ways, edit timer)
  }, weight: with_cleanup)
}

// If either directory is busy, this lets go of the other, and of the ways.
fn QuickMove.try_lock_both(
  self,
  is_source_first: Bool,
  take ways: HeldWays,
  edit timer: Timer,
) -> MoveAttempt<Move> {
  if is_source_first {
    timer.enter(@source.stripe, weight: with_cleanup)
    (first, source) = try_lock_end(@source, @old_name) else return :source_busy
    timer.enter(@target.stripe, weight: with_cleanup)
    (second, target) = try_lock_end(@target, @new_name) else return :target_busy
    return :done(Move { source, target, _locks: :quick(first, second, ways) })
  }

  timer.enter(@target.stripe, weight: with_cleanup)
  (first, target) = try_lock_end(@target, @new_name) else return :target_busy
  if @source == @target {
    source = End { directory: @source, entry: Volume.look_up(@source.stripe, @source, @old_name) }
    return :done(Move { source, target, _locks: :quick(first, none, ways) })
  }

  timer.enter(@source.stripe, weight: with_cleanup)
  (second, source) = try_lock_end(@source, @old_name) else return :source_busy
  :done(Move { source, target, _locks: :quick(first, second, ways) })
}

// Moves and seals the live file, and puts `next` in its place. The first change is the link, and
// each of the others is owed from then on, as in halves.stet.
fn Feed.commit(
  self,
  rotation: Move,
  live: LiveFile,
  new_name: Str,
  take next: File,
  take unnamed: Unnamed,
) -> LiveFile {
  proved require rotation.target.entry is none

  // The file that it archives is sealed, and the next one is live, before any lock is let go.
  claim Volume.unlock never called
  claim before Volume.link(_, link) { link.entry.id == live.id and link.replaced is none }
  claim result == LiveFile { id: next.id, number: live.number + 1 }
  claim if succeeds {
    change_role.calls.size == 2
      and change_role(live.id, :seal) returned _
      and change_role(result.id, :go_live(result.term_in(@node.id))) returned _
      and Volume.set_live_file(@node.id.stripe, @node.id, result) called
  }

  (feed, directory) = (@node.id, rotation.source.directory)
  successor = LiveFile { id: next.id, number: live.number + 1 }
  entry = next.marked_entry()
  rotation.link_target(live.entry(), @name, new_name)
  unnamed.cancel_cleanup()
  next.cancel_cleanup()  // Its handle is now the feed's, in place of the old file's.

  // These are dropped from the last to the first.
  _old_handle = File { id: live.id, path: "" }
  _name = Owed { half: :set_noted(directory, entry) }
  _switch = Owed { half: :set_live_file(feed, successor) }
  _go_live = OwedChange { file: successor.id, change: :go_live(successor.term_in(feed)) }
  _seal = OwedChange { file: live.id, change: :seal }
  successor
}

internal fn Stripe.set_live_file(edit self, _stripe: Int, feed: Id, live: LiveFile) {
  @node(feed).live_file() = live
}
