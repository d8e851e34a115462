import cores
import random

const roomy = Device { groups: 2, blocks_per_group: 400, block_size: 4 }

with Volume = format(roomy)

// Makes closed files that all have one home, and returns their paths.
fn neighbors(count: Size) -> List<Text> {
  var session = Session.new(), paths = List<Text>(), made = 0
  while paths.size < count {
    file = session.create("/{made}")
    made += 1
    if file.id.stripe == first_file_stripe {
      paths.push(file.path)
    } else {
      session.remove(file.path)
    }
  }

  paths
}

fn File.stripe(self) -> Size { Volume.stripe_of_contents(@id.stripe, @id) }

// Opens a file and appends to it, as a new thread would.
fn seated(path: Str, bytes: [u8]) -> File {
  var session = Session.new()
  file = session.open(path)
  session.append(file, bytes)
  file
}

test "a file moves away from a seat that's taken, and comes home with its last close" {
  paths = neighbors(2)
  seated(paths[1], "first, ").close()
  session = Session.new()
  (early, home) = (session.open(paths[1]), seated(paths[0], "home"))
  late = seated(paths[1], "second")
  expect home.stripe() == first_file_stripe and late.stripe() != first_file_stripe
  late.close()
  expect early.stripe() != first_file_stripe and early.size() == 13
  early.close()
  expect session.open(paths[1]).stripe() == first_file_stripe
  expect session.text_of(paths[1]) == "first, second" and session.text_of(paths[0]) == "home"
}

test "a file that's removed while it's away is freed by its last close" {
  paths = neighbors(2)
  (home, away) = (seated(paths[0], "home"), seated(paths[1], "a few blocks"))
  Session.new().remove(paths[1])
  expect usage().files == 2 and Session.new().read(away) == "a few blocks".bytes
  for file in take [home, away] { file.close() }
  Session.new().expect_all_freed_by_removing(paths[..1])
}

test "a session that last saw a file away finds it again, and not the next file in that seat" {
  paths = neighbors(3)
  _home = seated(paths[0], "home")
  var session = Session.new()
  first = session.open(paths[1])
  session.append(first, "a")
  seat = first.stripe()
  first.close()

  other = session.open(paths[2])
  expect move_contents(other.id, other.id.stripe, seat)
  expect session.text_of(paths[1]) == "a"
  expect session.append(session.open(paths[1]), each("b", "more than a block")) == 1
  expect other.size() == 0
}

test "the spare blocks of a file that has moved can still be taken back" {
  paths = neighbors(2)
  var session = Session.new()
  file = session.open(paths[1])
  for _ in 0..4 { session.append(file, "abcd") }
  file.close()

  _home = seated(paths[0], "abcd")
  away = session.open(paths[1])
  for _ in 0..12 { session.append(away, "abcd") }
  expect away.stripe() != first_file_stripe
  if each(false, true) { away.close() }
  session.append(session.create("/rest"), "x".repeat((800 - 17) * 4))
  expect usage().free_blocks == [0, 0] and session.text_of(paths[1]) == "abcd".repeat(16)
}

test "files share a latch while every seat is taken, and part again once some are closed" {
  paths = neighbors(2)
  var session = Session.new()
  _home = seated(paths[0], "home")
  var others = List.filled_by(file_stripes, n => session.create("/other{n}"))
  for other in others { _ = seated(other.path, "x") }
  file = session.open(paths[1])
  session.append(file, "x")
  expect file.stripe() == first_file_stripe

  others.clear()
  for _ in 0..calls_between_searches { session.append(file, "") }
  expect file.stripe() != first_file_stripe and file.size() == 1
}

test "threads that open, append to, read and close files with one home keep every record" {
  latency = each(0ms, 1ms)
  with Volume = format(Device { ..roomy, latency }) {
    paths = neighbors(2)
    records = ["aaaaa", "bbbbb", "ccccc", "ddddd"]
    simulate(
      only: [],
      () => cores.each(
        4,
        thread => for _ in 0..2 {
          var session = Session.new()
          file = session.open(paths[thread % 2])
          at = session.append(file, records[thread])
          expect session.read(file, at, 5) == records[thread].bytes and file.size() >= at + 5
        },
      ),
    )

    for thread, record in records {
      text = Session.new().text_of(paths[thread % 2])
      expect text.size == 20 and text.count(record) == 2
    }

    Session.new().expect_all_freed_by_removing(paths)
  }
}

test "a file stays where it is from when a thread finds it locked until that thread has the lock" {
  paths = neighbors(1)
  session = Session.new()
  file = session.open(paths[0])
  locked = session.lock_file(file)
  expect not move_contents(file.id, first_file_stripe, first_file_stripe + 1)
  expect Volume.try_lock_file(file.id.stripe, file.id) == some((file.id, none))
  pinned = Pinned { id: file.id }
  _ = take locked
  expect not move_contents(file.id, first_file_stripe, first_file_stripe + 1)
  _ = take pinned
  expect tasks.limit_waits(1s, () => {
    _locked = session.lock_file(file)
    _ = session.lock_file(file)
  }) fails :canceled

  expect move_contents(file.id, first_file_stripe, first_file_stripe + 1)
}

fn steps_away_from(seat: Size) -> Size {
  List.filled_by(first_group_stripe, stripe => steps_at(stripe)).sum() - steps_at(seat)
}

test "once a file has its seat, an append only goes there and to a group, whatever its size" {
  var rng = random.new(each(1, 2, 3))
  sizes = List.filled_by(200, _ => rng.below(1 << rng.below(12)))
  with Volume =
      format(Device { blocks_per_group: 1 << 16, block_size: 16, latency: each(0s, 1ms) }) {
    paths = neighbors(2)
    _home = seated(paths[0], "home")
    var session = Session.new()
    file = session.open(paths[1])
    feed = if each(true, false) { some(session.open_feed(paths[1], "/", 1 << 40)) } else { none }
    session.add_to(file, feed, 1)
    seat = file.stripe()
    steps_before = steps_away_from(seat)
    for size in sizes { session.add_to(file, feed, size) }
    expect steps_away_from(seat) == steps_before
    expect seat != file.id.stripe and file.size() == 1 + sizes.sum()
  }
}

fn Session.add_to(edit self, file: File, feed: Feed?, size: Size) {
  record = List.filled(size, u8(7))
  if feed is some(open) { @append_to_feed(open, record) } else { @append(file, record) }
}
