// A trading desk's day, which is the load that the package was tuned for.
//
//     desk THREADS [RECORDS [QUIET]]
//
// One record in QUIET goes to a thread's quiet feed. What it prints depends only on its arguments,
// so two builds can be compared. The times go to the log.

import cores
import groupfs { Device, File, Session }
import random

const device = Device { groups: 16, blocks_per_group: 8192 }
const day = "/archive/2027-01-07"
const feeds_per_thread = 4
const quiet_feed = 3
const kept_rotations = 16

locked port Desk = Progress { finish, is_open }

type Progress { capturing: Size }

fn Progress.finish(edit self) { @capturing -= 1 }

fn Progress.is_open(self) -> Bool { @capturing > 0 }

// `left` is how many more records the file gets before it's rotated.
type Feed { name: Text, live: Text, file: File, is_quiet: Bool, left: Int, rotations: Int = 0 }

fn feed_name(thread: Int, feed: Int) -> Text { "t{thread}-feed{feed}" }

fn records_per_file(is_quiet: Bool, edit rng: random.Rng) -> Int {
  if is_quiet { 10 } else { 1900 + rng.below(201) }
}

fn Feed.archived(self, rotation: Int, ending: Str) -> Text {
  "{day}/{@name}/{rotation.zero_pad(8)}.{ending}"
}

fn Feed.rotate(edit self, edit session: Session) {
  @file = session.rotate(@live, @archived(@rotations, "log"))

  marker_path = "/live/{@name}.done"
  marker = session.create(marker_path)
  session.append(marker, "rotation {@rotations} of {@name} is complete\n")
  marker.close()
  session.rename(marker_path, @archived(@rotations, "done"))

  if @rotations >= kept_rotations {
    session.remove(@archived(@rotations - kept_rotations, "log"))
    session.remove(@archived(@rotations - kept_rotations, "done"))
  }

  @rotations += 1
}

fn capture(thread: Int, records: Int, quiet: Int) {
  var session = Session.new("capture {thread}"), rng = random.new(u64(thread))
  ticks = List.filled_by(8192, _ => u8(rng.below(256)))
  var feeds = List.filled_by(feeds_per_thread, number => {
    name = feed_name(thread, number)
    live = "/live/{name}.log"
    is_quiet = number == quiet_feed
    left = records_per_file(is_quiet, edit rng)
    Feed { name, live, file: session.create(live), is_quiet, left }
  })

  for _ in 0..records {
    // One draw gives four numbers of 15 bits, so that the load costs little beside the appends.
    draw = rng.below(1 << 60)
    is_quiet = ((draw & 0x7fff) * quiet) >> 15 == 0
    edit feed = feeds[if is_quiet { quiet_feed } else { (((draw >> 15) & 0x7fff) * 3) >> 15 }]
    spread = (draw >> 30) & 0x7fff
    size = if spread < 32 { 4096 } else { 40 + ((spread * 261) >> 15) }
    start = draw >> 48
    session.append(feed.file, ticks[start..start + size])
    feed.left -= 1
    if feed.left == 0 {
      feed.rotate(edit session)
      feed.left = records_per_file(feed.is_quiet, edit rng)
    }
  }
}

// Reads back each feed's newest file and marker, over and over, until the day ends.
fn watch() {
  session = Session.new("reader")
  var passes = 0, files = 0, bytes = 0, waits = 0
  while Desk.is_open() {
    for feed in session.list(day) {
      for newest in session.list("{day}/{feed.name}").last_items(2) {
        file = session.open("{day}/{feed.name}/{newest.name}") catch :not_found { continue }
        bytes += session.read(file).size
        files += 1
      }
    }

    passes += 1
    if passes % 64 == 0 {
      waits += groupfs.take_wait_report().rows.sum(row => row.count)
    }
  }

  Log.line("read back {files} files and {bytes >> 20} MiB, and saw {waits} waits")
}

// Sums up the name and the bytes of every file in a directory.
fn digest(session: Session, directory: Str) -> u64 {
  var sum: u64 = 0
  for listed in session.list(directory) {
    bytes = session.read(session.open("{directory}/{listed.name}"))
    for byte in listed.name.bytes { sum = sum *% 31 +% u64(byte) }
    for word in bytes.chunks(8) { sum = sum *% 31 +% word.load_le64_padded() }
  }

  sum
}

fn argument(position: Int, otherwise: Int) -> Int {
  given = Env.args().get(position) else return otherwise
  given.to_int() else panic("usage: desk THREADS [RECORDS [QUIET]]")
}

fn main() {
  (threads, records, quiet) = (argument(0, 4), argument(1, 64_000_000), argument(2, 50))
  start = Clock.monotonic()
  with groupfs.Volume = groupfs.format(device), Desk = Progress { capturing: threads } {
    var session = Session.new("main")
    for path in ["/live", "/archive", day] { session.make_directory(path) }
    for thread in 0..threads {
      for feed in 0..feeds_per_thread { session.make_directory("{day}/{feed_name(thread, feed)}") }
    }

    cores.each(threads + 1, thread => {
      if thread == threads { return watch() }
      capture(thread, records / threads, quiet) catch problem { panic("capture failed: {problem}") }
      Desk.finish()
    })

    Log.line("the day took {(Clock.monotonic() - start).ms()} ms")
    var sum = digest(session, "/live")
    for feed in session.list(day) { sum = sum *% 31 +% digest(session, "{day}/{feed.name}") }
    usage = groupfs.usage()
    Console.print("{usage.files} files, {usage.free_blocks.sum()} free blocks, digest {sum}")
  }
}
