// Times each kind of call on one thread and on four, on a device with no latency.

import cores
import groupfs { Device, Session }
import unicode

table Load       | title: Str                           | calls: Size {
  small_appends  | "append 64 bytes, a file each"       | 8_000_000
  block_appends  | "append 4 KiB, a file each"          | 1_000_000
  shared_appends | "append 64 bytes, one file"          | 200_000
  creates        | "create or remove, a directory each" | 400_000
  shared_creates | "create or remove, one directory"    | 100_000
  rotations      | "rotate or remove, directories each" | 400_000
}

fn run(load: Load, thread: Int) {
  var session = Session.new()
  match load {
    :small_appends => append_and_discard(edit session, "/{thread}/live/f", 64, load.calls)
    :block_appends => append_and_discard(edit session, "/{thread}/live/f", 4096, load.calls)
    :shared_appends => {
      file = session.open_or_create("/0/live/f")
      for _ in 0..load.calls { session.append(file, [u8(7); 64]) }
    }
    :creates => create_and_remove(edit session, "/{thread}/live/f", load.calls)
    :shared_creates => create_and_remove(edit session, "/0/live/{thread}", load.calls)
    :rotations => {
      (live, old_path) = ("/{thread}/live/f", "/{thread}/old/f")
      session.create(live).close()
      for _ in 0..load.calls / 2 {
        session.rotate(live, old_path).close()
        session.remove(old_path)
      }
    }
  }
}

// Starts the file again after every 10,000 appends, so that the device never fills.
fn append_and_discard(edit session: Session, path: Str, size: Size, calls: Size) {
  record = List.filled(size, u8(7))
  for _ in 0..calls / 10_000 {
    file = session.create(path)
    for _ in 0..10_000 { session.append(file, record) }
    session.remove(path)
  }
}

fn create_and_remove(edit session: Session, path: Str, calls: Size) {
  for _ in 0..calls / 2 {
    session.create(path).close()
    session.remove(path)
  }
}

// Returns how many millions of calls a second the threads made between them.
fn rate(load: Load, threads: Size) -> Text {
  with groupfs.Volume = groupfs.format(Device { groups: 8, blocks_per_group: 16_384 }) {
    var session = Session.new()
    for thread in 0..threads {
      for below in ["", "/live", "/old"] { session.make_directory("/{thread}{below}") }
    }

    start = Clock.monotonic()
    cores.each(threads, thread => run(load, thread))
    seconds = (Clock.monotonic() - start).float_seconds()
    (F64(threads * load.calls) / seconds / 1e6).to_fixed(2)
  }
}

fn main() {
  var rows: List<List<Text>> = [["millions of calls a second", "1 thread", "4 threads"]]
  for load in Load.all { rows.push([load.title, rate(load, 1), rate(load, 4)]) }
  Console.print(unicode.format_table(rows, [:left, :right, :right]).trim_end())
}
