// Times real threads, to see that separate files don't slow each other down, and that the report
// says where threads did.

import cores
import groupfs { Device, File, Report, Session }

const device = Device { groups: 16, blocks_per_group: 8192 }
const threads = 4
const appends = 10_000_000

// Other programs can slow any one run, so a comparison of times may be made this often.
const tries = 10

fn check(holds: Bool, what: Str) {
  if holds { return }
  Log.line("expected that {what}")
  panic("a check failed")
}

fn time_threads(work: concurrent fn(Int) fails groupfs.Problem) -> Duration {
  start = Clock.monotonic()
  cores.each(threads, work)
  Clock.monotonic() - start
}

// One thread's part of the load.
fn load(edit session: Session, file: File) {
  for _ in 0..appends { session.append(file, "12345678") }
  check(file.size() == 80_000_000, "the file has every record")
}

fn load_on_new_files() -> Duration {
  with groupfs.Volume = groupfs.format(device) {
    time_threads(thread => {
      var session = Session.new()
      load(edit session, session.create("/{thread}"))
    })
  }
}

// Runs the load on every `step`th of some open files.
fn load_on(files: [File], step: Size) -> Duration {
  time_threads(thread => {
    var session = Session.new("t{thread}")
    load(edit session, files[thread * step])
  })
}

fn load_on_closed_files(count: Size, step: Size) -> Duration {
  var setup = Session.new()
  for n in 0..count { setup.create("/{n}").close() }
  time_threads(thread => {
    var session = Session.new()
    load(edit session, session.open("/{thread * step}"))
  })
}

fn load_on_rotated_files(step: Size) -> Duration {
  var setup = Session.new()
  for n in 0..64 {
    setup.append(setup.create("/{n}"), "head")
    setup.rotate("/{n}", "/old{n}").close()
  }

  time = load_on(List.filled_by(64, n => setup.open("/{n}")), step)
  check(setup.read(setup.open("/old8")) == "head".bytes, "a rotated file keeps its bytes")
  for listed in setup.list("/") { setup.remove("/{listed.name}") }
  check(groupfs.usage().free_blocks.sum() == 131_072, "every block is free again")
  time
}

// With `keeps_all` false, only the load's own files are still open when it starts.
fn load_among_open_files(step: Size, keeps_all: Bool) -> Duration {
  var setup = Session.new(), files = List.filled_by(1000, n => setup.create("/{n}"))
  if keeps_all { return load_on(files, step) }
  kept = List.filled_by(threads, thread => setup.open("/{thread * step}"))
  files.clear()
  load_on(kept, 1)
}

fn check_full_speed(files: Str, run: fn() -> Duration fails groupfs.Problem) {
  for _ in 0..tries {
    full_speed = load_on_new_files()
    time = run()
    Log.line("{files}: {time.ms()} ms, and {full_speed.ms()} ms on new files")
    if time * 2 <= full_speed * 3 { return }
  }

  check(false, "the load on {files} runs at full speed")
}

fn create_and_remove(edit session: Session, path: Str, times: Size) {
  for _ in 0..times {
    session.create(path).close()
    session.remove(path)
  }
}

// Returns how long some threads took on a new volume, and its report.
fn time_creates(is_crowded: Bool) -> (Duration, Report) {
  with groupfs.Volume = groupfs.format(device) {
    var setup = Session.new()
    for path in ["/live", "/0", "/1", "/2", "/3"] { setup.make_directory(path) }
    time = time_threads(thread => {
      var session = Session.new("t{thread}")
      directory = if is_crowded { "live" } else { "{thread}" }
      create_and_remove(edit session, "/{directory}/t{thread}", 1_000_000)
    })

    report = groupfs.take_wait_report()
    check("{groupfs.take_wait_report()}" == "No thread waited.", "a report starts again")
    (time, report)
  }
}

fn check_crowded_directory() {
  for _ in 0..tries {
    (apart, _) = time_creates(is_crowded: false)
    (time, report) = time_creates(is_crowded: true)
    Log.line("in /live: {time.ms()} ms, and {apart.ms()} ms apart")
    check(report.rows.all(row => row.total <= time), "no row is longer than the run")
    first = report.rows.first_items(threads).filter(row => row.place == :directory("/live"))
    is_everyone = first.map(row => copy row.thread).sorted() == ["t0", "t1", "t2", "t3"]
    if is_everyone and first.sum(row => row.total.micros()) >= (time - apart).micros() { return }
  }

  check(false, "the report's first rows have the time that each thread lost at /live")
}

locked port Done = Flag { raise, is_raised }

type Flag { value: Bool = false }

fn Flag.raise(edit self) { @value = true }

fn Flag.is_raised(self) -> Bool { @value }

// The other threads only keep the cores busy.
fn check_lone_thread() {
  with groupfs.Volume = groupfs.format(device), Done = Flag {} {
    cores.each(2 * threads, thread => {
      while thread > 0 and not Done.is_raised() {}
      if thread > 0 { return }
      var session = Session.new()
      session.make_directory("/live")
      create_and_remove(edit session, "/live/t0", 1_000_000)
      load(edit session, session.create("/0"))
      Done.raise()
    })

    check("{groupfs.take_wait_report()}" == "No thread waited.", "a lone thread has no row")
  }
}

fn main() {
  check_lone_thread()
  check_crowded_directory()
  for (count, step) in [(64, 8), (1000, 128), (1000, 256)] {
    check_full_speed("every {step}th of {count} closed files", () => {
      with groupfs.Volume = groupfs.format(device) { load_on_closed_files(count, step) }
    })
  }

  check_full_speed("rotated files", () => {
    with groupfs.Volume = groupfs.format(device) { load_on_rotated_files(8) }
  })

  for keeps_all in [true, false] {
    check_full_speed("{if keeps_all { "four" } else { "the last" }} of 1000 open files", () => {
      with groupfs.Volume = groupfs.format(device) { load_among_open_files(32, keeps_all) }
    })
  }
}
