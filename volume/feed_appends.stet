// Appending to a feed.
//
// A session remembers each feed's live file, and appends there as it would through a handle. The
// file's role says whether it's still the right one. So the feed's own lock is only taken to rotate
// it.

part of groupfs

// Where a record is. `number` is the one that its file has, or will have, in the archive.
pub data Position { number: Size, offset: Size }

// Which of a feed's files a record is meant for, and the feed's limit.
data Quota { term: Term, limit: Size }

// How a try at one of a feed's files ended. With `wrong_file`, that file is full or is no longer
// the live one, so the record belongs in a later file. That's not a problem for the feed's caller.
type FeedAttempt<T> = done(T) | needs_seat | busy | wrong_file

// Adds a record to a feed. If that would take a live file that isn't empty past the limit, the feed
// rotates first. A call that fails adds nothing and rotates nothing.
pub fn Session.append_to_feed(edit self, feed: Feed, record: [u8]) -> ignorable Position
    fails Problem uses Volume, tasks, Clock {
  require feed.node.id.volume == @root.volume

  // The record goes in once if the call succeeds, at the position returned, and otherwise not at
  // all.
  claim if succeeds { has_fed_at(result.number, result.offset) }
  claim if fails { not has_fed() }
  claim before Session.feed_file(_, _, _, added) { not has_fed() and added == record }
  claim before Session.rotate_live(_, _, _, added) { not has_fed() and added == record }

  // Only a rotation locks a directory, or changes a name, a role or the feed's number.
  claim never uses Session.lock_directory except [Session.lock_rotation]
  claim never uses Volume.try_visit except [Session.lock_rotation]
  claim never uses Session.lock_rotation except [Session.rotate_live]
  claim never uses Feed.commit except [Session.rotate_live]
  claim never uses Volume.link except [Feed.commit]
  claim never uses Volume.change_role except [Feed.commit]

  @calls += 1
  if @live_files.get(feed.node.id.key()) is some(known) {
    live = copy known
    if @feed_file(feed, live, record) is :done(offset) {
      return Position { number: live.number, offset }
    }
  }

  (live, offset) = @catch_up_or_rotate(feed, record)
  @live_files[feed.node.id.key()] = live
  Position { number: live.number, offset }
}

// Returns the file that got the record, and its offset. A thread that finds another rotating only
// waits for that to end, as in quick.stet, since its record will usually fit in the new file.
fn Session.catch_up_or_rotate(edit self, feed: Feed, record: [u8]) -> (LiveFile, Size) {
  var turn: Held? = none, tries = 0
  loop {
    live = live_file(feed.node.id)
    if @feed_file(feed, live, record) is :done(offset) { return (live, offset) }
    if turn is not none {
      return (@rotate_live(feed, live, record) else panic("an empty file refused a record"), 0)
    }

    // Each try can be overtaken twice: at the file, and at the feed.
    turn = if 2 * tries < quick_tries { feed.try_lock() } else { @lock_feed(feed) }
    if turn is none { @wait_until_free(feed.node.id, :exclusive, :file(feed.path)) }
    tries += 1
  }
}

// Adds a record to a file that was live when the session last looked. It ends with the record's
// offset, or with `wrong_file`.
inline fn Session.feed_file(
  edit self,
  feed: Feed,
  live: LiveFile,
  record: [u8],
) -> FeedAttempt<Size> {
  claim if succeeds { result is :done(_) | :wrong_file }
  claim (succeeds and result is :done(_)) == has_appended()
  claim before Session.feed_quickly(_, _, target, added) {
    not has_appended() and target == live and added == record
  }

  claim before Session.feed_slowly(_, _, target, added, _) {
    not has_appended() and target == live and added == record
  }

  quick = @feed_quickly(feed, live, record)
  if quick is some(:done(offset)) { return :done(offset) }
  @feed_slowly(feed, live, record, quick)
}

// Tries to append in one step, which needs no handle, since it does nothing to any other file.
// Returns none if the append needs blocks or the device's time, and so has to lock the file.
inline fn Session.feed_quickly(
  edit self,
  feed: Feed,
  live: LiveFile,
  record: [u8],
) -> FeedAttempt<Size>? {
  claim (result is some(:done(_))) == has_appended()
  claim if result is some(attempt) {
    Volume.try_feed(_, live.id, _, record, _, feed.quota(live)) returned some(attempt)
  }

  if @device.latency > 0s { return none }
  stripe = @likely_stripe(live.id)
  var timer = @start_timer()
  timer.enter(stripe)
  attempt = Volume.try_feed(stripe, live.id, @group, record, @may_move(), feed.quota(live))
  @sign_in(timer, _ => :file(feed.path))
  attempt
}

// Goes on from how the `first` quick try ended.
//
// Opening a file visits its home, where another file may have the seat. So this only does that to
// find a seat or to keep a place in line. A live file that's locked can't be rotated, and so the
// feed's own handle keeps it open.
fn Session.feed_slowly(
  edit self,
  feed: Feed,
  live: LiveFile,
  record: [u8],
  first: FeedAttempt<Size>?,
) -> FeedAttempt<Size> {
  proved require first is not some(:done(_))

  claim if succeeds { result is :done(_) | :wrong_file }
  claim (succeeds and result is :done(_)) == has_appended()
  claim Volume.try_append never called and Session.append_under_lock never called
  claim before Session.feed_quickly(_, _, target, added) {
    not has_appended() and target == live and added == record
  }

  claim before Volume.try_lock_live(_, id, added, _, quota) {
    id == live.id and added == record and quota == feed.quota(live)
  }

  // Under the lock it found its own file, and doesn't take one that has bytes past the limit.
  claim before Session.append_and_unlock(_, held, ending, added) {
    not has_appended()
      and added == record
      and ((any Volume.try_lock_live returned :done((id, found)) {
        id == held.id and found == ending
      })
        or any Session.lock_file(_, file) returned (locked, found) {
          file.id == live.id
            and locked.id == held.id
            and found == ending
            and found.role == :live(feed.quota(live).term)
            and is_within(feed.limit, found.size, record)
        })
  }

  for tries in 0..quick_tries {
    quick = if tries == 0 { first } else { @feed_quickly(feed, live, record) }
    match quick else @feed_unless_locked(feed, live, record) {
      :done(offset) => return :done(offset)
      :wrong_file => return :wrong_file
      :needs_seat => {
        file = @open_timed(live.entry(), feed.path) else return :wrong_file
        @find_seat(file.id)
      }
      :busy if @device.latency > 0s => break
      :busy => {
        contents = live.id.contents_in(@likely_stripe(live.id))
        @wait_until_free(contents, :exclusive, :file(feed.path))
      }
    }
  }

  file = @open_timed(live.entry(), feed.path) else return :wrong_file
  (held, ending) = @lock_file(file)
  if not feed.quota(live).admits(ending.role, ending.size, record.size) { return :wrong_file }
  :done(@append_and_unlock(held, ending, record))
}

// Tries to append under the file's lock, without waiting for that.
fn Session.feed_unless_locked(
  edit self,
  feed: Feed,
  live: LiveFile,
  record: [u8],
) -> FeedAttempt<Size> {
  stripe = @likely_stripe(live.id)
  match Volume.try_lock_live(stripe, live.id, record, @may_move(), feed.quota(live)) {
    :done((id, ending)) => :done(@append_and_unlock(Held { id, mode: :exclusive }, ending, record))
    :needs_seat => :needs_seat
    :busy => :busy
    :wrong_file => :wrong_file
  }
}

fn Feed.quota(self, live: LiveFile) -> Quota {
  claim result.term.number == live.number and result.limit == @limit

  Quota { term: live.term_in(@node.id), limit: @limit }
}

fn Quota.admits(self, role: Role, size: Size, record: Size) -> Bool {
  role == :live(@term) and (size == 0 or record == 0 or size + record <= @limit)
}

// This is `try_append` for a feed, and returns none if the record needs blocks. It's a copy for the
// sake of speed, since one step for both made the desk's day 4% slower.
internal fn Stripe.try_feed(
  edit self,
  _stripe: Int,
  file: Id,
  group: Size,
  record: [u8],
  wants_seat: Bool,
  quota: Quota,
) -> FeedAttempt<Size>? {
  spec slot = (old self).slot_for(file)

  claim @has_only_appended(old self, slot, if result is some(:done(_)) { record } else { [] })
  claim if result is some(:done(offset)) {
    (old self).has_contents(file)
      and (old self).is_open(slot, :exclusive)
      and (old self).role_in(slot.slot) == :live(quota.term)
      and is_within(quota.limit, offset, record)
      and (@is_seated(file) or not wants_seat)
  }

  claim if result is some(:wrong_file) { identical(self, old self) }

  contents = @contents_of(file) else return :needs_seat

  // This comes before the seat, since the file may have been closed.
  Inode { role, tail, .. } = @inode(contents)
  if not quota.admits(role, tail.end(), record.size) { return :wrong_file }
  if not @sit(file) and wants_seat { return :needs_seat }
  edit node = @node(contents)
  if not node.lock.is_idle() { return :busy }
  :done(try node.inode().tail.try_add(group, @device.block_size, record))
}

// Locks a feed's live file, if that needs no wait and the record may go there.
internal fn Stripe.try_lock_live(
  edit self,
  stripe: Int,
  file: Id,
  record: [u8],
  wants_seat: Bool,
  quota: Quota,
) -> FeedAttempt<(Id, Ending)> {
  claim if result is :done((id, ending)) {
    (old self).contents_of(file) == id
      and (old self).is_open(id, :exclusive)
      and @is_held(id, :exclusive)
      and (old self).role_in(id.slot) == :live(quota.term)
      and is_within(quota.limit, ending.size, record)
      and (@is_seated(file) or not wants_seat)
  }

  contents = @contents_of(file) else return :needs_seat
  ending = @ending(stripe, contents)
  if not quota.admits(ending.role, ending.size, record.size) { return :wrong_file }
  if not @sit(file) and wants_seat { return :needs_seat }
  if @try_lock(stripe, contents, :exclusive) { :done((contents, ending)) } else { :busy }
}
