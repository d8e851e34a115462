// Helpers for the tests of this module's parts.

import sim

// Makes a call, and returns what it failed with, if it did.
fn problem_of(call: fn() fails Problem) -> Problem? {
  call() catch problem { return problem }
  none
}

fn Session.names_in(self, path: Str) -> List<Text> { @list(path).map(listed => copy listed.name) }

// It holds 48 bytes, so that short appends cross blocks and groups, and fill it.
const tiny = Device { groups: 3, blocks_per_group: 4, block_size: 4 }

// Its blocks are as small, but there are enough for hundreds of files.
const roomy = Device { groups: 2, blocks_per_group: 400, block_size: 4 }

fn Session.text_of(self, path: Str) -> Text { @read(@open(path)).utf8_lossy() }

// Makes a directory for each path that ends in a slash, and otherwise a file that holds its own
// path.
fn build(tree: [Str]) -> Session {
  var session = Session.new()
  for path in tree {
    if path.ends_with("/") {
      session.make_directory(path)
    } else {
      session.append(session.create(path), path)
    }
  }

  session
}

fn desk() -> Session { build(["/live/", "/archive/"]) }

fn Session.usual_feed(edit self) -> Feed { @open_feed("/live/fx", "/archive", 4) }

fn Session.feed(edit self, feed: Feed, record: Str) -> (Size, Size) {
  Position { number, offset } = @append_to_feed(feed, record)
  (number, offset)
}

// Returns every path that can be reached below a directory, written as for `build`.
fn Session.tree(self, directory: Str = "/") -> List<Text> {
  @list(directory).flat_map(listed => match listed.kind {
    :file => ["{directory}{listed.name}"].list()
    :directory => ["{directory}{listed.name}/"].list() + @tree("{directory}{listed.name}/")
  })
}

// A subtree that was cut off, or made into a loop, would be counted but not reached.
fn is_everything_reachable() -> Bool {
  Session.new().tree().size + 1 == usage().directories + usage().files
}

// Removes some paths from the last to the first, which has to leave nothing but the root, and every
// block free.
fn Session.expect_all_freed_by_removing(self, paths: [Text]) {
  for path in reverse paths { @remove(path) }
  free_blocks = List.filled(@device.groups, @device.blocks_per_group)
  expect usage() == Usage { directories: 1, files: 0, free_blocks }
}

// How many steps at a stripe have looked at a file, a seat or a feed.
fn steps_at(stripe: Size) -> Size {
  Volume.try_open(stripe).calls.size
    + Volume.release(stripe).calls.size
    + Volume.role_of(stripe).calls.size
    + Volume.file_size(stripe).calls.size
    + Volume.stripe_of_contents(stripe).calls.size
    + Volume.take_seat(stripe).calls.size
    + Volume.can_take_in(stripe).calls.size
    + Volume.try_append(stripe).calls.size
    + Volume.try_feed(stripe).calls.size
    + Volume.try_lock_file(stripe).calls.size
    + Volume.try_lock_live(stripe).calls.size
    + Volume.try_lock(stripe).calls.size
    + Volume.live_file(stripe).calls.size
    + Volume.add_usage(stripe).calls.size
}

shared port Fuse = Countdown { set, burn }

// With none, the fuse isn't lit.
type Countdown { steps_left: Size? = none }

fn Countdown.set(edit self, steps: Size) { @steps_left = steps }

// Returns true once, at the step where the fuse runs out.
fn Countdown.burn(edit self) -> Bool {
  left = @steps_left else return false
  @steps_left = Size.of(left - 1)
  left == 0
}

// Passes each step on to the volume, but stops the thread once, in place of the step at which the
// fuse runs out. That's where a limit would stop it, so its own cleanups have to do the rest.
type Stopper {}

fn counted<T>(step: fn() -> T) -> T {
  if Fuse.burn() { panic("the test stopped this thread") }
  step()
}

Stopper is Volume {
  forward add_file, add_file_unless_in_use, add_loose, add_route, add_sample, add_usage
  forward can_take_in, device_shape, drop_borrower, ending, file_size, free_blocks
  forward give_back, hold_ways, is_empty, is_open_to, is_waiting, join_line, last_borrower, lend
  forward list_page, live_file, look_up, open_wait, parcel_of, pop_loose, record_wait
  forward release_ways, role_of, set_and_unlock, share_of, sign_in, start_read, start_session
  forward stripe_of_contents, take_blocks, take_seat, take_spares, take_waits, try_append, try_feed
  forward try_list, try_lock, try_lock_with_room, try_look_up, try_move_within, try_set, unlink
  forward highest_number, keep_numbers, unpin, walk_lane, withdraw

  fn book(self, at: Int, file: Id, from: Size) -> Trip? {
    counted(() => Volume.book(at, file, from))
  }

  fn send_off(self, at: Int, trip: Trip) -> Parcel? { counted(() => Volume.send_off(at, trip)) }
  fn take_in(self, at: Int, parcel: Parcel) { counted(() => Volume.take_in(at, parcel)) }
  fn forget_parcel(self, at: Int, trip: Trip) { counted(() => Volume.forget_parcel(at, trip)) }
  fn unpack(self, at: Int, file: Id) { counted(() => Volume.unpack(at, file)) }
  fn cancel_booking(self, at: Int, trip: Trip) { counted(() => Volume.cancel_booking(at, trip)) }

  fn release(self, at: Int, file: Id, reference: Reference) -> Release {
    counted(() => Volume.release(at, file, reference))
  }

  fn try_open(self, at: Int, file: Id) -> Bool { counted(() => Volume.try_open(at, file)) }

  fn add_node(self, at: Int, take contents: Contents) -> Id {
    counted(() => Volume.add_node(at, contents))
  }

  fn discard_node(self, at: Int, id: Id) { counted(() => Volume.discard_node(at, id)) }

  fn try_visit(self, at: Int, id: Id, mode: Mode, name: Str?) -> Found? {
    counted(() => Volume.try_visit(at, id, mode, name))
  }

  fn try_lock_file(self, at: Int, file: Id) -> (Id, Ending?)? {
    counted(() => Volume.try_lock_file(at, file))
  }

  fn try_lock_live(
    self,
    at: Int,
    file: Id,
    record: [u8],
    wants_seat: Bool,
    quota: Quota,
  ) -> FeedAttempt<(Id, Ending)> {
    counted(() => Volume.try_lock_live(at, file, record, wants_seat, quota))
  }

  fn unlock(self, at: Int, id: Id, mode: Mode) { counted(() => Volume.unlock(at, id, mode)) }

  fn finish_append(
    self,
    at: Int,
    file: Id,
    head: [u8],
    take frozen: List<Extent>,
    take tail: Tail?,
  ) -> Freed? {
    counted(() => Volume.finish_append(at, file, head, frozen, tail))
  }

  fn forget_route(self, at: Int, share: Id, name: Str) {
    counted(() => Volume.forget_route(at, share, name))
  }

  fn mark_route(self, at: Int, route: Route, is_known: Bool) {
    counted(() => Volume.mark_route(at, route, is_known))
  }

  fn note_name(self, at: Int, id: Id, name: Str) { counted(() => Volume.note_name(at, id, name)) }

  fn link(self, at: Int, link: Link) { counted(() => Volume.link(at, link)) }

  fn set_noted(self, at: Int, id: Id, entry: Entry?) {
    counted(() => Volume.set_noted(at, id, entry))
  }

  fn change_role(self, at: Int, file: Id, change: RoleChange) -> Role? {
    counted(() => Volume.change_role(at, file, change))
  }

  fn admit_feed(self, at: Int, stem: Str, number: Size?) -> Admission {
    counted(() => Volume.admit_feed(at, stem, number))
  }

  fn free_stem(self, at: Int, ticket: Size) { counted(() => Volume.free_stem(at, ticket)) }

  fn set_live_file(self, at: Int, feed: Id, live: LiveFile) {
    counted(() => Volume.set_live_file(at, feed, live))
  }
}

// No work that a test stops has this many steps.
const most_steps = 64

// Stops `work` after some of its steps, and returns whether that was before its end. A test tries
// every point with `each(0..=most_steps)`. It has to provide the Stopper around this call itself,
// since a `with` in here wouldn't reach its closure.
fn is_stopped_after(steps: Size, work: concurrent fn() fails Problem) -> Bool {
  sim.allow_panics(1)
  Fuse.set(steps)
  is_stopped = stop_of(tasks.Limits {}, work) is not none
  expect steps < most_steps or not is_stopped
  is_stopped
}

// Tries ever higher limits on memory, until `is_stopped_under` says that one was enough.
fn raise_memory_limit(
  step: Size,
  most: Size,
  is_stopped_under: fn(tasks.Limits) -> Bool fails Problem,
) {
  sim.allow_panics(1000)
  for memory in 1..most by step {
    if not is_stopped_under(tasks.Limits { memory }) { return }
  }

  panic("no limit was high enough")
}

// Runs `work` until it ends or is stopped, and returns the report if it was stopped.
fn stop_of(limits: tasks.Limits, work: concurrent fn() fails Problem) -> tasks.StopReport? {
  tasks.isolated(limits, work) catch tasks.StopReport(report) { return report }
  none
}
