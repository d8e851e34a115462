// A file system on a simulated device, which many threads can use at once.
//
// Provide a Volume around the threads, and give each of them a Session.

pub module

part volume/stripes
part volume/locking
part volume/meetings
part volume/halves
part volume/directories
part volume/lanes
part volume/quick
part volume/files
part volume/groups
part volume/spares
part volume/contents
part volume/seats
part volume/trips
part volume/renames
part volume/quick_moves
part volume/swaps
part volume/roles
part volume/feeds
part volume/feed_rotations
part volume/feed_appends
part volume/proved
part proofs/locks
part proofs/names
part proofs/blocks
part proofs/bytes
part proofs/feeds

import tasks
import ./directory { Directory, Numbers, archived_name }
import ./free_space { FreeSpace, Run }
import ./lock { Lock, Mode }
import ./name_map { NameMap, Slot }
import ./order
import ./paths
import ./report { Tally }
import ./stems { Stems }

pub locked port Volume = Stripe

pub table Problem | message: Str {
  bad_path        | "a path has to start with a slash, and can't have . or .. as a name"
  not_found       | "no such file or directory"
  exists          | "the name is already in use"
  not_a_directory | "there is a file where a directory is needed"
  is_a_directory  | "there is a directory where a file is needed"
  not_empty       | "the directory isn't empty"
  into_itself     | "a directory can't be moved into itself"
  is_root         | "the root can't be moved, replaced or removed"
  no_space        | "the device doesn't have enough free blocks"
  canceled        | "the task was canceled, or ran out of time, while it waited for a lock"
  in_use          | "an open feed has the file, or the same name and archive"
  sealed          | "the file was archived by a feed, and can't be appended to"
}

Problem is Shown {
  fn text(self) -> Text { @message }
}

// The simulated device, which is split into `groups` allocation groups of equal size.
//
// `latency` is how long it takes to read or write a file's bytes, or to record that a group's
// blocks were taken. The device has no queue, so any number of those can overlap.
pub data Device {
  groups: Size = 16,
  blocks_per_group: Size = 1024,
  block_size: Size = 4096,
  latency: Duration = 0s,
} where groups > 0, blocks_per_group > 0, block_size > 0, latency >= 0s

pub type Report = report.Report
pub type Waits = report.Waits
pub type Place = report.Place

pub type Kind = file | directory

// A name in a directory.
pub data Listed { name: Text, kind: Kind }

// `files` includes those that have been removed but are still open. `free_blocks` has a count for
// each group.
pub data Usage { directories: Size = 0, files: Size = 0, free_blocks: List<Size> = [] }

// Returns an empty volume, to be provided as in `with groupfs.Volume = groupfs.format() { … }`.
pub fn format(device: Device = Device {}) -> List<Stripe> uses tasks {
  volume = tasks.Notify.new()
  var stripes = List.filled_by(device.stripe_count(), number => Stripe { volume, number, device })
  _ = stripes[root_stripe].add_node(root_stripe, :directory(Directory.new()))
  for stripe in first_file_stripe..first_group_stripe {
    _ = stripes[stripe].add_node(stripe, :file(Inode {}))
  }

  for stripe in first_group_stripe..stripes.size {
    _ = stripes[stripe].add_node(stripe, :group(Box.of(Group.new(device))))
  }

  stripes
}

// Counts what the volume holds, including the root. It's exact if no other call is in progress.
pub fn usage() -> Usage uses Volume, Clock {
  device = Volume.device_shape(root_stripe)
  var total = Usage { free_blocks: List.filled(device.groups, 0) }, timer = Timer.start()
  for stripe in 0..device.stripe_count() {
    timer.enter(stripe)
    Volume.add_usage(stripe, edit total)
    timer.sign_in_unnamed()
  }

  total
}

// Returns where threads have waited since the last call, and starts counting again. A
// wait is counted once it ends, even if that's by a cancel or because its thread is stopped.
pub fn take_wait_report() -> Report uses Volume {
  // Every group's stripe is asked, and the report counts each wait that they had, once.
  claim any Volume.device_shape returned device { Volume.take_waits.calls.size == device.groups }
  claim before Volume.take_waits(stripe) {
    stripe == first_group_stripe + Volume.take_waits.calls.size
  }

  claim every key: report.RowKey {
    result.count(key) == Volume.take_waits.calls.sum(call => if call.result is some(tally) {
      tally.count(key)
    } else {
      0
    })
  }

  var all = Tally.new()
  for stripe in first_group_stripe..Volume.device_shape(root_stripe).stripe_count() {
    invariant Volume.take_waits.calls.size == stripe - first_group_stripe

    all.add_all(Volume.take_waits(stripe))
  }

  all.report()
}

// One thread's way into the volume.
pub unique type Session {
  // What the report calls the thread, and how many sessions were started before it.
  pub readonly name: Text,
  number: Size,

  // Copies of what never changes in the volume, so that a call needn't ask for them.
  device: Device,
  root: Id,

  // The lane that it walks in, and the group where it will look for blocks first.
  lane: Size,
  pub readonly group: Size,

  // Where it is in its round of the stripes, which it makes to place a node or to find a seat.
  stripe_turn: Size,

  // This counts its appends, creates, rotations and allocations. It's a cheap stand-in for time,
  // and paces two things that would cost too much at every call.
  calls: Size = 0,

  // These say at which of those calls it may next move a file to a seat, and look at the clock.
  next_move: Size = 0,
  looks: Looks = Looks {},

  // Its guesses at the stripe that has a file's contents, by the file's home and slot, and at each
  // feed's live file, by the feed's key. Either may be out of date, which a step then finds.
  last_found: List<List<u8?>> = [],
  live_files: Map<Size, LiveFile> = Map(),
}
  // A recall visits its lane, and the report visits its group.
  claim @lane < lanes, @group < @device.groups

// `name` is what the report calls this thread. Without one, sessions are numbered.
pub fn Session.new(name: Str? = none) -> Session uses Volume {
  var session = Volume.start_session(root_stripe)
  if name is some(given) { session.name = given }
  session
}
