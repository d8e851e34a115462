// A file system on a simulated device, which many threads can use at once.
//
// Provide a Volume around the threads, and give each of them a Session.

pub module

part volume/stripes, volume/locking, volume/directories, volume/files

import tasks
import ./core/lock { Lock, Mode }
import ./core/paths

locked port Volume = Stripe

pub table Problem | message: Str {
  bad_path        | "a path has to start with a slash, and can't have . or .. as a name"
  not_found       | "no such file or directory"
  exists          | "the name is already in use"
  not_a_directory | "the path leads through a file"
  is_a_directory  | "the path names a directory"
  not_empty       | "the directory isn't empty"
  is_root         | "the root can't be moved, replaced or removed"
  canceled        | "the task was canceled, or ran out of time, while it waited for a lock"
}

Problem is Shown {
  fn text(self) -> Text { @message }
}

pub type Kind = file | directory

// A name in a directory.
pub data Listed { name: Text, kind: Kind }

// `files` includes those that have been removed but are still open.
pub data Usage { directories: Size = 0, files: Size = 0 }

// Returns an empty volume, to be provided as in `with groupfs.Volume = groupfs.format() { … }`.
pub fn format() -> List<Stripe> uses tasks {
  volume = tasks.Notify.new()
  var stripes = List.filled_by(stripe_count, number => Stripe { volume, number })
  _ = stripes[root_stripe].add_node(root_stripe, :directory(Map()))
  stripes
}

// Counts what the volume holds, including the root. It's exact if no other call is in progress.
pub fn usage() -> Usage uses Volume {
  var total = Usage {}
  for stripe in 0..stripe_count { Volume.add_usage(stripe, edit total) }
  total
}

// One thread's way into the volume.
pub unique type Session { root: Id, nodes_made: Size }

pub fn Session.new() -> Session uses Volume { Volume.start_session(root_stripe) }
