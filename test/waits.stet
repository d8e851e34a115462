// Times real threads, to see that separate files don't slow each other down, and that the report
// says where threads did.

import cores
import groupfs { Device, File, Place, Report, Session }
import io
import ./support/checks { check, check_in_some_try, skip_if_short_of_cores, threads }
import ./support/progress { Outcome, Progress, Workers }

const device = Device { groups: 16, blocks_per_group: 8192 }
const appends = 10_000_000

fn time_threads(work: concurrent fn(Int) fails groupfs.Problem) -> Duration {
  start = Clock.monotonic()
  cores.each(threads, work)
  Clock.monotonic() - start
}

// One thread's part of the load.
fn load(edit session: Session, file: File) {
  for _ in 0..appends { session.append(file, "12345678") }
  check(file.size() == 80_000_000, "the file has every record")
}

fn load_on_new_files() -> Duration {
  with groupfs.Volume = groupfs.format(device) {
    time_threads(thread => {
      var session = Session.new()
      load(edit session, session.create("/{thread}"))
    })
  }
}

// Runs the load on every `step`th of some open files.
fn load_on(files: [File], step: Size) -> Duration {
  time = time_threads(thread => {
    var session = Session.new("t{thread}")
    load(edit session, files[thread * step])
  })

  check(groupfs.take_wait_report().rows == [], "appends to separate files never met")
  time
}

fn load_on_closed_files(count: Size, step: Size) -> Duration {
  var setup = Session.new()
  for n in 0..count { setup.create("/{n}").close() }
  time_threads(thread => {
    var session = Session.new()
    load(edit session, session.open("/{thread * step}"))
  })
}

fn load_on_rotated_files(step: Size) -> Duration {
  var setup = Session.new()
  for n in 0..64 {
    setup.append(setup.create("/{n}"), "head")
    setup.rotate("/{n}", "/old{n}").close()
  }

  time = load_on(List.filled_by(64, n => setup.open("/{n}")), step)
  check(setup.read(setup.open("/old8")) == "head".bytes, "a rotated file keeps its bytes")
  for listed in setup.list("/") { setup.remove("/{listed.name}") }
  check(groupfs.usage().free_blocks.sum() == 131_072, "every block is free again")
  time
}

// With `keeps_all` false, only the load's own files are still open when it starts.
fn load_among_open_files(step: Size, keeps_all: Bool) -> Duration {
  var setup = Session.new(), files = List.filled_by(1000, n => setup.create("/{n}"))
  if keeps_all { return load_on(files, step) }
  kept = List.filled_by(threads, thread => setup.open("/{thread * step}"))
  files.clear()
  load_on(kept, 1)
}

fn check_full_speed(files: Str, run: fn() -> Duration fails groupfs.Problem) {
  check_in_some_try("the load on {files} runs at full speed", () => {
    full_speed = load_on_new_files()
    time = run()
    Log.line("{files}: {time.ms()} ms, and {full_speed.ms()} ms on new files")
    time * 2 <= full_speed * 3
  })
}

fn create_and_remove(edit session: Session, path: Str, times: Size) {
  for _ in 0..times {
    session.create(path).close()
    session.remove(path)
  }
}

// Returns how long some threads took on a new volume, and its report.
fn time_creates(is_crowded: Bool) -> (Duration, Report) {
  with groupfs.Volume = groupfs.format(device) {
    var setup = Session.new()
    for path in ["/live", "/0", "/1", "/2", "/3"] { setup.make_directory(path) }
    time = time_threads(thread => {
      var session = Session.new("t{thread}")
      directory = if is_crowded { "live" } else { "{thread}" }
      create_and_remove(edit session, "/{directory}/t{thread}", 1_000_000)
    })

    report = groupfs.take_wait_report()
    check("{groupfs.take_wait_report()}" == "No thread waited.", "a report starts again")
    (time, report)
  }
}

fn reports_a_crowded_directory() -> Bool {
  (apart, _) = time_creates(is_crowded: false)
  (time, report) = time_creates(is_crowded: true)
  Log.line("in /live: {time.ms()} ms, and {apart.ms()} ms apart")
  check(report.rows.all(row => row.total <= time), "no row is longer than the run")
  first = report.rows.first_items(threads).filter(row => row.place == :directory("/live"))
  is_everyone = first.map(row => copy row.thread).sorted() == ["t0", "t1", "t2", "t3"]
  is_everyone and first.sum(row => row.total.micros()) >= (time - apart).micros()
}

// Each kind of call that threads can crowd at, and how often each of them makes it.
table Crowd         | calls: Size {
  creates_in_root   | 200_000
  opens             | 500_000
  reopens           | 500_000
  listings          | 300_000
  renames           | 200_000
  moves_out         | 200_000
  moves_in          | 200_000
  swaps             | 100_000
  new_directories   | 100_000
  one_lane          | 200_000
  appends           | 2_000_000
  appends_seatless  | 2_000_000
  reads             | 2_000_000
  allocations       | 20_000
  small_allocations | 20_000
  small_files       | 200_000
  empty_rotations   | 500_000
}

// Where the report has to say that a thread in the crowd lost its time.
fn Crowd.places(self, thread: Int) -> List<Place> {
  match self {
    :creates_in_root | :new_directories | :one_lane => [:directory("/")]
    :opens | :listings | :renames | :moves_out | :moves_in | :swaps => [:directory("/live")]
    :reopens => [:directory("/live"), :file("/live/all")]
    :appends | :reads => [:file("/live/all")]
    :empty_rotations => [:file("/live/t{thread}")]
    :appends_seatless => [:file("/spare/{16 * thread}")]
    :allocations | :small_allocations | :small_files => [:group(0)]
  }
}

fn Crowd.work(self, edit session: Session, thread: Int) {
  (live, own) = ("/live/t{thread}", "/z{thread}/f")
  match self {
    :creates_in_root => create_and_remove(edit session, "/t{thread}", @calls)
    :opens => for _ in 0..@calls { session.open(live).close() }
    :reopens => for _ in 0..@calls { session.open("/live/all").close() }
    :listings => for _ in 0..@calls { _ = session.list("/live") }
    :renames => move_and_return(session, live, "{live}.1", @calls)
    :moves_out => move_and_return(session, live, own, @calls)
    :moves_in => move_and_return(session, live, "/a{thread}/f", @calls)
    :swaps => for _ in 0..@calls { session.swap(live, "/live/all") }
    :new_directories => for _ in 0..@calls {
      session.make_directory(own)
      session.remove(own)
    }
    :one_lane => create_and_remove(edit session, own, @calls)
    :appends | :appends_seatless => {
      file = session.open(if self is :appends { "/live/all" } else { "/spare/{16 * thread}" })
      for _ in 0..@calls { session.append(file, "12345678") }
    }
    :reads => {
      file = session.open("/live/all")
      for _ in 0..@calls { _ = session.read(file) }
    }
    :empty_rotations => {
      feed = session.open_feed(live, "/z{thread}", 1)
      for _ in 0..@calls { session.rotate_feed(feed) }
    }
    :small_files => for _ in 0..@calls {
      file = session.create(own)
      session.append(file, [u8(7); 9000])
      session.remove(own)
    }
    :allocations | :small_allocations => {
      record = List.filled(if self is :allocations { 10_000 } else { 4096 }, u8(7))
      for _ in 0..@calls / 10 {
        file = session.create(own)
        for _ in 0..100 { session.append(file, record) }
        session.remove(own)
      }
    }
  }
}

fn move_and_return(session: Session, from: Str, to: Str, times: Size) {
  for _ in 0..times {
    session.rename(from, to)
    session.rename(to, from)
  }
}

// Makes the tree that the crowds work in, and returns the files that have to stay open.
fn Crowd.set_up(self) -> List<File> {
  var setup = Session.new()
  for path in ["/live", "/spare"] { setup.make_directory(path) }
  for n in 0..64 { setup.create("/spare/{n}").close() }
  setup.append(setup.create("/live/all"), "head")
  for thread in 0..threads {
    for path in ["/a{thread}", "/z{thread}"] { setup.make_directory(path) }
    setup.create("/live/t{thread}").close()
  }

  List.filled_by(if self is :appends_seatless { 1000 } else { 0 }, n => {
    var session = Session.new()
    file = session.create("/spare/open{n}")
    session.append(file, "head")
    file
  })
}

// Returns how long each thread took. Apart, each has a volume to itself.
fn Crowd.run(self, is_apart: Bool) -> (List<Duration>, Report) {
  shape = Device {
    ..device,
    groups: if self is :allocations | :small_allocations | :small_files {
      1
    } else {
      device.groups
    },
  }

  with groupfs.Volume = groupfs.format(shape), Workers = Progress.new(threads) {
    _open = @set_up()
    for _ in 0..16 { _ = Session.new() }
    cores.each(threads, thread => {
      if is_apart {
        // allow(per-core-state): these threads aren't meant to share anything.
        with groupfs.Volume = groupfs.format(shape) {
          _own = @set_up()
          Workers.finish(thread, Outcome { time: @time(thread) })
        }
      } else {
        Workers.finish(thread, Outcome { time: @time(thread) })
      }
    })

    times = List.filled_by(threads, thread => Workers.outcome_of(thread).time)
    (times, groupfs.take_wait_report())
  }
}

fn Crowd.time(self, thread: Int) -> Duration {
  var session = Session.new("t{thread}")

  // Sessions are dealt into groups as they are into lanes, and there are 16 of each.
  while self is :one_lane and session.group != 0 { session = Session.new("t{thread}") }
  start = Clock.monotonic()
  @work(edit session, thread)
  Clock.monotonic() - start
}

// The report has to give each thread between a quarter of the time that it lost, and twice that.
// Threads that only read lose less than two runs differ by, so they just have to have a row.
fn Crowd.is_reported(self) -> Bool {
  (apart, _) = @run(is_apart: true)
  (times, report) = @run(is_apart: false)
  var is_told = true, line = "{self}:"
  for thread, time in times {
    rows = report.rows.filter(row => row.thread == "t{thread}")
    check(rows.all(row => row.total <= time), "no row is longer than its thread's run")
    at_places = rows.filter(row => @places(thread).has(row.place))
    (told, lost) = (at_places.sum(row => row.total.ms()), (time - apart[thread]).ms())
    line.add(" {told} of {lost} ms")
    is_near = self is :opens | :listings | :reads or (lost <= 4 * told and told <= 2 * lost)
    if at_places.is_empty() or not is_near { is_told = false }
  }

  Console.print(line)
  is_told
}

// The other threads only keep the cores busy.
fn check_lone_thread() {
  with groupfs.Volume = groupfs.format(device), Workers = Progress.new(1) {
    cores.each(2 * threads, thread => {
      while thread > 0 and Workers.are_busy() {}
      if thread > 0 { return }
      var session = Session.new()
      session.make_directory("/live")
      create_and_remove(edit session, "/live/t0", 1_000_000)
      load(edit session, session.create("/0"))
      Workers.finish(thread, Outcome {})
    })

    check("{groupfs.take_wait_report()}" == "No thread waited.", "a lone thread has no row")
  }
}

fn main() {
  if skip_if_short_of_cores() { return }
  _turn = io.lock("test/")  // The scripts take turns, since some of them time every core.
  check_lone_thread()
  check_in_some_try(
    "the first rows have the time that each thread lost at /live",
    reports_a_crowded_directory,
  )
  for (count, step) in [(64, 8), (1000, 128), (1000, 256)] {
    check_full_speed("every {step}th of {count} closed files", () => {
      with groupfs.Volume = groupfs.format(device) { load_on_closed_files(count, step) }
    })
  }

  check_full_speed("rotated files", () => {
    with groupfs.Volume = groupfs.format(device) { load_on_rotated_files(8) }
  })

  for keeps_all in [true, false] {
    check_full_speed("{if keeps_all { "four" } else { "the last" }} of 1000 open files", () => {
      with groupfs.Volume = groupfs.format(device) { load_among_open_files(32, keeps_all) }
    })
  }

  for crowd in Crowd.all {
    what = "the report has about the time that each thread lost to {crowd}"
    check_in_some_try(what, () => crowd.is_reported())
  }
}
