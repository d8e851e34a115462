// Loads that test/new_program.stet runs from outside the project, with the import changed.
//
// This one file is all that's copied there, so it has its own copies of the checks in
// test/support/.

import cores
import groupfs { Device, File, Session }
import random
import tasks

const device = Device { groups: 16, blocks_per_group: 8192 }
const threads = 4
const record_size = 24

// Of 600 files that one session made, these have the same latch.
const neighbors = [0, 128, 256, 384, 512]

// Other programs can slow any one run, so a check that depends on times may be made this often.
const tries = 10

fn check(holds: Bool, what: Str) {
  if holds { return }
  Log.line("expected that {what}")
  panic("a check failed")
}

fn create_closed(count: Size) -> Session {
  var session = Session.new()
  for n in 0..count { session.create("/{n}").close() }
  session
}

fn check_all_freed_by_removing(session: Session) {
  for n in 0..600 { session.remove("/{n}") }
  check(groupfs.usage().free_blocks.sum() == 131_072, "every block is free again")
}

// Opens one of the neighbors, and appends twelve records of the byte that stands for it.
fn append_to_a_neighbor(edit session: Session, edit rng: random.Rng) {
  which = rng.below(neighbors.size)
  file = session.open("/{neighbors[which]}")
  record = List.filled(record_size, u8(which + 1))
  offsets = List.filled_by(12, _ => session.append(file, record))
  for at in offsets {
    check(session.read(file, at, record_size) == record, "a record reads back")
  }

  file.close()
}

// Returns how many bytes the neighbors have between them.
fn check_neighbors(session: Session) -> Int {
  var total = 0
  for which, number in neighbors {
    file = session.open("/{number}")
    check(file.size() % record_size == 0, "a file has whole records")
    check(session.read(file) == List.filled(file.size(), u8(which + 1)), "it has only its own")
    total += file.size()
  }

  total
}

fn reopen_neighbors() {
  setup = create_closed(600)
  cores.each(threads, thread => {
    var session = Session.new(), rng = random.new(u64(thread))
    for _ in 0..30_000 { append_to_a_neighbor(edit session, edit rng) }
  })

  check(check_neighbors(setup) == 34_560_000, "the files have every record")
  check_all_freed_by_removing(setup)
}

fn reopen_neighbors_until_stopped() {
  setup = create_closed(600)
  cores.each(
    threads,
    thread => for round in 0..100 {
      tasks.isolated(limits: tasks.Limits { cpu: :total(5ms) }, () => {
        var session = Session.new(), rng = random.new(u64(round * threads + thread))
        for _ in 0..2000 { append_to_a_neighbor(edit session, edit rng) }
      }) catch tasks.StopReport(report) {
        check(report.reason is :cpu, "it was the limit that stopped the thread")
      }
    },
  )

  _ = check_neighbors(setup)
  check_all_freed_by_removing(setup)
}

fn load(edit session: Session, file: File) {
  for _ in 0..10_000_000 { session.append(file, "12345678") }
  check(file.size() == 80_000_000, "the file has every record")
}

fn time_appends(are_files_new: Bool) -> Duration {
  with groupfs.Volume = groupfs.format(device) {
    if not are_files_new { _ = create_closed(64) }
    start = Clock.monotonic()
    cores.each(threads, thread => {
      var session = Session.new()
      path = "/{8 * thread}"
      load(edit session, if are_files_new { session.create(path) } else { session.open(path) })
    })

    Clock.monotonic() - start
  }
}

fn appends_at_full_speed() -> Bool {
  (full_speed, time) = (time_appends(are_files_new: true), time_appends(are_files_new: false))
  Console.print("closed files: {time.ms()} ms, and {full_speed.ms()} ms on new files")
  time * 2 <= full_speed * 3
}

fn reports_a_crowded_directory() -> Bool {
  with groupfs.Volume = groupfs.format(device) {
    var setup = Session.new()
    setup.make_directory("/live")
    cores.each(threads, thread => {
      var session = Session.new("t{thread}")
      path = "/live/t{thread}"
      for _ in 0..1_000_000 {
        session.create(path).close()
        session.remove(path)
      }
    })

    report = groupfs.take_wait_report()
    Console.print("{report}")
    first = report.rows.first_items(threads)
    first.all(row => row.is_estimate and row.place == :directory("/live"))
      and first.map(row => copy row.thread).sorted() == ["t0", "t1", "t2", "t3"]
  }
}

fn check_in_some_try(what: Str, holds: fn() -> Bool fails groupfs.Problem) {
  for _ in 0..tries {
    if holds() { return }
  }

  check(false, what)
}

fn main() {
  with groupfs.Volume = groupfs.format(device) { reopen_neighbors() }
  with groupfs.Volume = groupfs.format(device) { reopen_neighbors_until_stopped() }
  if cores.count() < threads {
    return Console.print("It takes four cores to time four threads.")
  }

  check_in_some_try("appends to files that were closed run at full speed", appends_at_full_speed)
  check_in_some_try("the first rows are estimates at /live", reports_a_crowded_directory)
}
