// Runs the package on real threads, and at sizes that the simulated tests don't reach.

import cores
import groupfs { Device, File, Session }
import io
import random
import tasks
import ./support/checks { check, threads }
import ./support/trees { set_up, shuffle_directories }

fn move_directories_at_random() {
  moves = shuffle_directories([3, 3, 2], swappers: 0)
  check(moves.sum() > 1000, "many moves succeeded")
}

// Every thread tries to create every name, in one directory.
fn race_to_create() {
  names = 100_000
  wins = cores.map(List.filled_by(threads, thread => thread), _ => {
    var session = Session.new(), won = 0
    for name in 0..names {
      session.create("/{name}").close() catch :exists { continue }
      won += 1
    }

    won
  })

  check(wins.sum() == names and Session.new().list("/").size == names, "each name had one winner")
}

// Each thread numbers its records, and appends them to a shared file and to one that it rotates.
fn capture_and_rotate() {
  (rotations, per_file) = (20, 5000)
  var first = Session.new()
  all = first.create("/all")
  cores.each(threads, thread => {
    var session = Session.new(), file = session.create("/{thread}")
    for rotation in 0..rotations {
      for n in rotation * per_file..(rotation + 1) * per_file {
        record = "{thread} {n}\n"
        session.append(file, record)
        session.append(all, record)
      }

      file = session.rotate("/{thread}", "/{thread}.{rotation}")
    }
  })

  mixed = first.read(all).utf8_lossy()
  for thread in 0..threads {
    expected = List.filled_by(rotations * per_file, n => "{thread} {n}")
    own = List.filled_by(rotations, n => first.read(first.open("/{thread}.{n}"))).flatten()
    check(own == (expected.join("\n") + "\n").bytes, "the rotated files have every record")
    lines = mixed.lines().filter(line => line.starts_with("{thread} "))
    check(lines.join("\n") == expected.join("\n"), "the shared file has every record, in order")
  }
}

// Two threads move their files back and forth, while two others swap the directories that those are
// in. A file that went into a directory as it was being replaced would be lost.
fn move_files_among_moving_directories() {
  var first = set_up(["/0", "/0/in", "/1", "/1/in"])
  for file in 0..2 { first.append(first.create("/0/in/{file}"), "file {file}") }
  cores.each(threads, thread => {
    var session = Session.new(), rng = random.new(u64(thread))
    for _ in 0..100_000 {
      (from, to) = (rng.below(2), rng.below(2))
      if thread < 2 {
        session.rename("/{from}/in/{thread}", "/{to}/in/{thread}") catch :not_found {}
      } else {
        session.rename("/{from}/in", "/{to}/in") catch :not_found | :not_empty {}
        session.make_directory("/{from}/in") catch :exists {}
      }
    }
  })

  for file in 0..2 {
    places = [0, 1].filter(top => first.list("/{top}/in").any(listed => listed.name == "{file}"))
    check(places.size == 1, "each file is in one place")
    check(first.read(first.open("/{places[0]}/in/{file}")) == "file {file}".bytes, "it's whole")
  }
}

// Threads append until they're refused, which has to be when the last spare block is used.
fn fill_from_every_thread(device: Device) {
  for round in 0..20 {
    cores.each(threads, thread => {
      var session = Session.new()
      files = List.filled_by(3, n => session.create("/{thread}.{n}"))
      var count = 0
      loop {
        session.append(files[count % 3], [u8(round); 100]) catch :no_space { break }
        count += 1
      }

      check(groupfs.usage().free_blocks.sum() == 0, "an append is only refused on a full device")
    })

    session = Session.new()
    for listed in session.list("/") { session.remove("/{listed.name}") }
    check(groupfs.usage().free_blocks.sum() == device.groups * device.blocks_per_group, "all freed")
  }
}

// Threads work until a limit on CPU time stops them, wherever they happen to be in a call.
fn stop_at_any_point(device: Device, thread_count: Size) {
  _ = set_up(["/a", "/b"])
  cores.each(thread_count, thread => {
    (here, there, log) = ("/a/{thread}", "/b/{thread}", "/a/{thread}.log")
    var outside = Session.new()
    outside.make_directory(here)
    for _ in 0..100 {
      tasks.isolated(limits: tasks.Limits { cpu: :total(5ms) }, () => {
        var session = Session.new()
        loop {
          session.rename(here, there) catch :not_found {}
          session.rename(there, here)
          session.append(session.open_or_create(log), "a record of a few blocks")
          session.rename(log, "{log}.1")
          session.rename("{log}.1", "{there}.1")
          session.remove("{log}.2") catch :not_found {}
          session.append(session.rotate("{there}.1", "{log}.2"), "another record")
        }
      }) catch tasks.StopReport(report) {
        check(report.reason is :cpu, "it was the limit that stopped the thread")
      }
    }

    for path in [here, there, log, "{log}.1", "{log}.2", "{there}.1"] {
      outside.remove(path) catch :not_found {}
    }
  })

  usage = groupfs.usage()
  check(usage.directories == 3 and usage.files == 0, "no directory or file was lost")
  check(usage.free_blocks.sum() == device.groups * device.blocks_per_group, "no block was lost")
}

// Threads keep reopening files that share a latch, so those keep moving to others and back. A limit
// on CPU time stops them at any point of that.
fn reopen_neighbors(device: Device) {
  var first = Session.new()
  for n in 0..48 { first.create("/{n}").close() }
  cores.each(
    threads,
    thread => for round in 0..40 {
      tasks.isolated(limits: tasks.Limits { cpu: :total(5ms) }, () => {
        var session = Session.new(), rng = random.new(u64(round * threads + thread))
        for _ in 0..2000 {
          numbers = [16 * rng.below(3), 16 * rng.below(3)]
          files = numbers.map(n => session.open("/{n}"))
          for at, file in files {
            record = List.filled(1 + rng.below(20), u8(numbers[at]))
            offset = session.append(file, record)
            check(session.read(file, offset, record.size) == record, "a record reads back")
          }
        }
      }) catch tasks.StopReport(report) {
        check(report.reason is :cpu, "it was the limit that stopped the thread")
      }
    },
  )

  for n in 0..48 {
    check(first.read(first.open("/{n}")).all(byte => byte == n), "a file has only its own records")
    first.remove("/{n}")
  }

  usage = groupfs.usage()
  check(usage.files == 0, "every file was closed")
  check(usage.free_blocks.sum() == device.groups * device.blocks_per_group, "no block was lost")
}

// What a thread does to a file that has to leave its home, before it runs out of memory.
type Errand = append | reopen | read | remove | replace | rotate | append_to_borrowed

fn Errand.run(self, borrowed: File) {
  var session = Session.new()
  file = session.open("/16")
  session.append(if self is :append_to_borrowed { borrowed } else { file }, [u8(1); 100])
  match self {
    :append | :append_to_borrowed => for _ in 0..100 { session.append(file, [u8(1); 100]) }
    :reopen => {
      file.close()
      session.append(session.open("/16"), [u8(1); 100])
    }
    :read => _ = session.read(file)
    :remove => session.remove("/16")
    :replace => session.rename("/1", "/16")
    :rotate => session.append(session.rotate("/16", "/old"), [u8(1); 100])
  }

  check(List.filled(1 << 20, session.group).has(session.group), "the limit comes first")
}

// Under the smallest limits, each of a stopped thread's cleanups is stopped after every step too.
fn stop_by_memory(errand: Errand, memory: Size) {
  var outside = Session.new()
  for n in 0..33 { outside.create("/{n}").close() }
  (home, borrowed) = (outside.open("/0"), outside.open("/32"))
  outside.append(home, "home")
  outside.append(outside.open("/16"), [u8(1); 9000])
  tasks.isolated(
    tasks.Limits { memory },
    () => errand.run(borrowed),
  ) catch tasks.StopReport(report) {
    check(report.reason is :memory, "it was the limit that stopped the thread")
  }

  what = "after {errand} under a limit of {memory} bytes"
  for file in take [home, borrowed] { file.close() }
  var most = 0
  for listed in outside.list("/") {
    bytes = outside.read(outside.open("/{listed.name}"))
    check(listed.name == "0" or bytes.size % 100 == 0, "records are whole {what}")
    most = max(most, bytes.count(byte => byte == 1))
    outside.remove("/{listed.name}")
  }

  check(most >= 9000 or errand is :remove | :replace, "the file has its bytes {what}")
  check(groupfs.usage().files == 0, "every file is closed {what}")
  check(groupfs.usage().free_blocks == [16, 16], "every block is free {what}")
}

// A rotation is one step, so wherever its thread is stopped, the old name is never missing.
fn stop_while_rotating(path: Str) {
  var outside = Session.new()
  outside.create(path).close()
  for _ in 0..100 {
    tasks.isolated(limits: tasks.Limits { cpu: :total(5ms) }, () => {
      var session = Session.new()
      loop {
        session.remove("/old") catch :not_found {}
        session.rotate(path, "/old").close()
      }
    }) catch tasks.StopReport(report) {
      check(report.reason is :cpu, "it was the limit that stopped the thread")
    }

    names = outside.list("/").map(listed => copy listed.name)
    check(names.has("log"), "a rotation that was stopped left the old name in use")
    check(groupfs.usage().files == names.size, "it lost no file")
  }
}

// One append fills the whole device, at the bottom of a very deep tree.
fn fill_the_device(device: Device) {
  var session = Session.new(), path = ""
  for _ in 0..2000 {
    path.add("/d")
    session.make_directory(path)
  }

  file = session.create("{path}/f")
  blocks = device.groups * device.blocks_per_group
  bytes = List.filled_by(blocks * device.block_size, i => u8(i % 251))
  session.append(file, bytes)
  check(groupfs.usage().free_blocks.sum() == 0 and session.read(file) == bytes, "it all reads back")
  session.rename("{path}/f", "/f")
  session.remove("/f")
  file.close()
  check(groupfs.usage().free_blocks.sum() == blocks, "every block is free again")
}

fn main() {
  _turn = io.lock("test/")  // The scripts take turns, since some of them time every core.
  with groupfs.Volume = groupfs.format() { move_directories_at_random() }
  with groupfs.Volume = groupfs.format() { race_to_create() }
  with groupfs.Volume = groupfs.format(Device { groups: 3 }) { capture_and_rotate() }
  with groupfs.Volume = groupfs.format() { move_files_among_moving_directories() }
  three_groups = Device { groups: 3, blocks_per_group: 500 }
  with groupfs.Volume = groupfs.format(three_groups) { fill_from_every_thread(three_groups) }
  small_blocks = Device { block_size: 8 }

  // Several threads are mostly stopped as they wait, and a single one in the middle of its changes.
  for count in [threads, 1] {
    with groupfs.Volume = groupfs.format(small_blocks) { stop_at_any_point(small_blocks, count) }
  }

  for block_size in [64, 4096] {
    device = Device { blocks_per_group: (1 << 20) / block_size, block_size }
    with groupfs.Volume = groupfs.format(device) { reopen_neighbors(device) }
  }

  for errand in Errand.all {
    for memory in 20..12_000 by 20 {
      with groupfs.Volume = groupfs.format(Device { groups: 2, blocks_per_group: 16 }) {
        stop_by_memory(errand, memory)
      }
    }
  }

  // A path that ends in a slash always takes the ordinary way.
  for path in ["/log", "/log/"] {
    with groupfs.Volume = groupfs.format() { stop_while_rotating(path) }
  }

  with groupfs.Volume = groupfs.format() { fill_the_device(Device {}) }
}
