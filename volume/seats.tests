import cores
import random

with Volume = format(roomy)

// Makes closed files that all have one home, and returns their paths.
fn neighbors(count: Size) -> List<Text> {
  var session = Session.new(), paths = List<Text>(), made = 0
  while paths.size < count {
    file = session.create("/{made}")
    made += 1
    if file.id.stripe == first_file_stripe {
      paths.push(file.path)
    } else {
      session.remove(file.path)
    }
  }

  paths
}

fn File.stripe(self) -> Size { Volume.stripe_of_contents(@id.stripe, @id) }

// Opens a file and appends to it, as a new thread would.
fn seated(path: Str, bytes: [u8]) -> File {
  var session = Session.new()
  file = session.open(path)
  session.append(file, bytes)
  file
}

test "a file moves away from a seat that's taken, and comes home with its last close" {
  paths = neighbors(2)
  seated(paths[1], "first, ").close()
  session = Session.new()
  (early, home) = (session.open(paths[1]), seated(paths[0], "home"))
  late = seated(paths[1], "second")
  expect home.stripe() == first_file_stripe and late.stripe() != first_file_stripe
  late.close()
  expect early.stripe() != first_file_stripe and early.size() == 13
  early.close()
  expect session.open(paths[1]).stripe() == first_file_stripe
  expect session.text_of(paths[1]) == "first, second" and session.text_of(paths[0]) == "home"
}

test "a file that's removed while it's away is freed by its last close" {
  paths = neighbors(2)
  (home, away) = (seated(paths[0], "home"), seated(paths[1], "a few blocks"))
  Session.new().remove(paths[1])
  expect usage().files == 2 and Session.new().read(away) == "a few blocks".bytes
  for file in take [home, away] { file.close() }
  Session.new().expect_all_freed_by_removing(paths[..1])
}

test "a session that last saw a file away finds it again, and not the next file in that seat" {
  paths = neighbors(3)
  _home = seated(paths[0], "home")
  var session = Session.new()
  first = session.open(paths[1])
  session.append(first, "a")
  seat = first.stripe()
  first.close()

  other = session.open(paths[2])
  expect move_contents(other.id, other.id.stripe, seat)
  expect session.text_of(paths[1]) == "a"
  expect session.append(session.open(paths[1]), each("b", "more than a block")) == 1
  expect other.size() == 0
}

test "the spare blocks of a file that has moved can still be taken back" {
  paths = neighbors(2)
  var session = Session.new()
  file = session.open(paths[1])
  for _ in 0..4 { session.append(file, "abcd") }
  file.close()

  _home = seated(paths[0], "abcd")
  away = session.open(paths[1])
  for _ in 0..12 { session.append(away, "abcd") }
  expect away.stripe() != first_file_stripe
  if each(false, true) { away.close() }
  session.append(session.create("/rest"), "x".repeat((800 - 17) * 4))
  expect usage().free_blocks == [0, 0] and session.text_of(paths[1]) == "abcd".repeat(16)
}

test "files share a latch while every seat is taken, and part again once some are closed" {
  paths = neighbors(2)
  var session = Session.new()
  _home = seated(paths[0], "home")
  var others = List.filled_by(file_stripes, n => session.create("/other{n}"))
  for other in others { _ = seated(other.path, "x") }
  file = session.open(paths[1])
  session.append(file, "x")
  expect file.stripe() == first_file_stripe

  others.clear()
  for _ in 0..calls_between_searches { session.append(file, "") }
  expect file.stripe() != first_file_stripe and file.size() == 1
}

test "threads that open, append to, read and close files with one home keep every record" {
  latency = each(0ms, 1ms)
  with Volume = format(Device { ..roomy, latency }) {
    paths = neighbors(2)
    records = ["aaaaa", "bbbbb", "ccccc", "ddddd"]
    simulate(
      only: [],
      () => cores.each(
        4,
        thread => for _ in 0..2 {
          var session = Session.new()
          file = session.open(paths[thread % 2])
          at = session.append(file, records[thread])
          expect session.read(file, at, 5) == records[thread].bytes and file.size() >= at + 5
        },
      ),
    )

    for thread, record in records {
      text = Session.new().text_of(paths[thread % 2])
      expect text.size == 20 and text.count(record) == 2
    }

    Session.new().expect_all_freed_by_removing(paths)
  }
}

test "a file stays where it is from when a thread finds it locked until that thread has the lock" {
  paths = neighbors(1)
  session = Session.new()
  file = session.open(paths[0])
  locked = session.lock_file(file)
  expect not move_contents(file.id, first_file_stripe, first_file_stripe + 1)
  expect Volume.try_lock_file(file.id.stripe, file.id) == some((file.id, none))
  pinned = Pinned { id: file.id }
  _ = take locked
  expect not move_contents(file.id, first_file_stripe, first_file_stripe + 1)
  _ = take pinned
  expect tasks.limit_waits(1s, () => {
    _locked = session.lock_file(file)
    _ = session.lock_file(file)
  }) fails :canceled

  expect move_contents(file.id, first_file_stripe, first_file_stripe + 1)
}

fn steps_away_from(seat: Size) -> Size {
  List.filled_by(first_group_stripe, stripe => steps_at(stripe)).sum() - steps_at(seat)
}

test "once a file has its seat, an append only goes there and to a group, whatever its size" {
  var rng = random.new(each(1, 2, 3))
  sizes = List.filled_by(200, _ => rng.below(1 << rng.below(12)))
  with Volume =
      format(Device { blocks_per_group: 1 << 16, block_size: 16, latency: each(0s, 1ms) }) {
    paths = neighbors(2)
    _home = seated(paths[0], "home")
    var session = Session.new()
    file = session.open(paths[1])
    feed = if each(true, false) { some(session.open_feed(paths[1], "/", 1 << 40)) } else { none }
    session.add_to(file, feed, 1)
    seat = file.stripe()
    steps_before = steps_away_from(seat)
    for size in sizes { session.add_to(file, feed, size) }
    expect steps_away_from(seat) == steps_before
    expect seat != file.id.stripe and file.size() == 1 + sizes.sum()
  }
}

fn Session.add_to(edit self, file: File, feed: Feed?, size: Size) {
  record = List.filled(size, u8(7))
  if feed is some(open) { @append_to_feed(open, record) } else { @append(file, record) }
}

// Something that was done with the files earlier. A number picks a session, a name or a handle.
type Chore =
  | create_closed(u8, u8)
  | create_open(u8, u8)
  | open_every(u8, u8)
  | keep_every(u8)
  | rotate(u8, u8)
  | remove(u8)
  | append_to_all(u8, u8)

// What some chores have left. `paths` has the files that still have names, and `contents` what each
// file should hold.
type History {
  sessions: List<Session>,
  paths: List<Text> = [],
  handles: List<File> = [],
  contents: Map<Id, List<u8>> = Map(),
}

fn History.run(edit self, chore: Chore) {
  match chore {
    :create_closed(who, count) => for _ in 0..count { @create(who).close() }
    :create_open(who, count) => for _ in 0..count { @handles.push(@create(who)) }
    :open_every(who, step) => for at in 0..@paths.size by 1 + step % 16 {
      @handles.push(@sessions[who % 20].open(@paths[at]))
    }
    :keep_every(step) => for at in reverse 0..@handles.size {
      if at % (1 + step % 16) != 0 { @handles.remove(at).close() }
    }
    :rotate(who, which) => if @paths.get(which) is some(path) {
      to = "/{@contents.size}"
      file = @sessions[who % 20].rotate(path, to)
      @contents[file.id] = []
      @handles.push(file)
      @paths.push(to)
    }
    :remove(which) => if which < @paths.size { @sessions[0].remove(@paths.remove(which)) }
    :append_to_all(who, size) => for at in 0..@handles.size { @append(who % 20, at, size % 20) }
  }
}

fn History.create(edit self, who: u8) -> File {
  file = @sessions[who % 20].create("/{@contents.size}")
  @contents[file.id] = []
  @paths.push(file.path)
  file
}

fn History.append(edit self, who: Size, handle: Size, size: Size) {
  edit contents = @contents.get(@handles[handle].id) else panic("every file is listed")
  record = List.filled_by(size, i => u8.wrap(handle + i))
  expect @sessions[who].append(@handles[handle], record) == contents.size
  contents.extend(record)
}

// The stripes of files that some appends go into.
fn stripes_visited(appends: fn() fails Problem) -> Set<Int> {
  (quick, locked) = (Volume.try_append.calls.size, Volume.try_lock_file.calls.size)
  appends()
  Set.of(
    Volume.try_append.calls[quick..].map(call => call.args._stripe)
      + Volume.try_lock_file.calls[locked..].map(call => call.args.stripe)
  )
}

type Chores = List<Chore> where it.size <= 6

test "whatever went before, threads that append to 64 open files share no latch" (
  chores: Chores,
  has_latency: Bool,
) {
  set_time_limit(120s)
  latency = 1ms * Int(has_latency)
  with Volume = format(Device { groups: 2, blocks_per_group: 50_000, block_size: 8, latency }) {
    var history = History { sessions: List.filled_by(20, _ => Session.new()) }
    for chore in chores + [:open_every(0, 7)] { history.run(chore) }
    history.handles.truncate(64)

    // Each handle goes to a new thread, whose first append may have to find the file.
    for at in 0..history.handles.size {
      history.sessions.push(Session.new())
      history.append(20 + at, at, 1)
    }

    var users = Map<Int, Id>()
    for at in 0..history.handles.size {
      id = history.handles[at].id
      for stripe in stripes_visited(
        () => for size in [1, 20] { history.append(20 + at, at, size) }
      ) {
        expect users.get_or_insert(stripe, id) == id
      }
    }

    session = Session.new()
    for file in history.handles { expect history.contents.get(file.id) == session.read(file) }
    history.handles.clear()
    for path in history.paths {
      file = session.open(path)
      expect history.contents.get(file.id) == session.read(file)
    }

    session.expect_all_freed_by_removing(history.paths)
  }
}
