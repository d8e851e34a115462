import cores
import sim

with Volume = format(tiny)

test "sessions start in different groups" {
  expect List.filled_by(4, _ => Session.new().group) == [0, 1, 2, 0]
}

test "a thread moves past a group that is busy, and stays where it lands" {
  var session = Session.new()
  file = session.create("/fx")
  busy = session.lock_group(0)
  session.append(file, "abcd")
  _ = take busy
  session.append(file, "efgh")
  expect session.group == 1 and usage().free_blocks == [4, 2, 4]
}

test "a thread moves past a group that is too full" {
  var session = Session.new()
  file = session.create("/fx")
  session.append(file, "x".repeat(12))
  session.append(file, "y".repeat(8))
  expect session.group == 1 and usage().free_blocks == [1, 2, 4]
}

test "an append that is canceled while every group is busy changes nothing" {
  var session = Session.new()
  file = session.create("/fx")
  busy = List.filled_by(3, group => session.lock_group(group))
  bytes = each("abcd", "more than a group holds")
  expect tasks.limit_waits(1s, () => session.append(file, bytes)) fails :canceled
  expect usage().free_blocks == [4, 4, 4]
  _ = take busy
  expect session.append(file, bytes) == 0
}

// How long four threads take to append a block each, on a device where a write takes a second.
fn time_to_append(groups: Size, files: Size) -> Duration {
  sim.set_max_delay(0ms)
  with Volume = format(Device { ..tiny, groups, latency: 1s }) {
    start = Clock.monotonic()
    cores.each(4, thread => {
      var session = Session.new()
      session.append(session.open_or_create("/{thread % files}"), "abcd")
    })

    Clock.monotonic() - start
  }
}

test "appends to separate files run side by side" {
  // Each append makes two writes: one to its group's record, and one of its own bytes.
  expect time_to_append(groups: 4, files: 4) == 2s
  expect time_to_append(groups: 4, files: 1) == 8s
  expect time_to_append(groups: 1, files: 4) == 5s
}

test "a thread that waited for a group looks elsewhere if it filled up meanwhile" {
  var first = Session.new()
  filler = first.create("/filler")
  var busy = List.filled_by(3, group => first.lock_group(group))
  _ = tasks.all(
    () => {
      _ = tasks.sleep(1s)
      var taken = List<Blocks>()
      busy[1].move_blocks_to(filler.id, 4, edit taken)
      busy.clear()
    },
    () => {
      var second = Session.new()
      second.append(second.create("/fx"), "abcd")
    },
  )

  expect first.text_of("/fx") == "abcd" and usage().free_blocks == [3, 0, 4]
}

test "an append isn't refused when blocks are freed behind it and taken ahead of it" {
  var first = Session.new(), second = Session.new(), third = Session.new()
  first.append(first.create("/old"), "x".repeat(16))
  second.append(second.create("/kept"), "x".repeat(12))
  expect usage().free_blocks == [0, 1, 4]

  // The append needs five blocks, and the device never has fewer. It has counted group 0's by the
  // time that it waits for group 1.
  var busy = some(second.lock_group(1))
  _ = tasks.all(
    () => {
      _ = tasks.sleep(1s)
      third.remove("/old")
      third.append(third.create("/new"), "x".repeat(16))
      expect usage().free_blocks == [4, 1, 0]
      busy = none
    },
    () => {
      var session = Session.new()
      session.append(session.create("/fx"), "y".repeat(20))
    },
  )

  expect first.text_of("/fx") == "y".repeat(20) and usage().free_blocks == [0, 0, 0]
}

test "an append that is stopped after it has taken its blocks adds nothing, and gives them back" {
  sim.allow_panics(1)
  with Volume = format(Device { ..tiny, latency: 1s }) {
    var session = Session.new()
    file = session.create("/fx")
    session.append(file, "a")
    (bytes, stop_at) = (each("one group", "more than a group holds"), each(500ms, 1500ms))
    tasks.isolated(() => {
      _ = tasks.all(
        () => {
          var other = Session.new()
          other.append(file, bytes)
        },
        () => {
          _ = tasks.sleep(stop_at)
          if usage().free_blocks.sum() < 11 { panic("a bug in another of the caller's tasks") }
        },
      )
    }) catch tasks.StopReport(_) {}

    expect usage().free_blocks == [3, 4, 4] and session.append(file, "b") == 1
  }
}

test "appends that are larger than a group run side by side" {
  sim.set_max_delay(0ms)
  with Volume = format(Device { ..tiny, groups: 8, latency: 1s }) {
    start = Clock.monotonic()
    cores.each(4, thread => {
      var session = Session.new()
      session.append(session.create("/{thread}"), "more than a group holds")
    })

    expect Clock.monotonic() - start == 2s and take_wait_report().rows == []
  }
}

test "a thread whose group filled up as it waited doesn't then wait for a full one" {
  var first = Session.new(), taken = List<Blocks>()
  filler = first.create("/filler")
  full = first.lock_group(0)
  full.move_blocks_to(filler.id, 4, edit taken)
  var busy = [1, 2].map(group => first.lock_group(group))
  _ = tasks.all(
    () => {
      _ = tasks.sleep(1s)
      var more = List<Blocks>()
      busy[0].move_blocks_to(filler.id, 4, edit more)
      busy.clear()
    },
    () => {
      var second = Session.new()
      tasks.limit_waits(10s, () => second.append(second.create("/fx"), "abcd"))
    },
  )

  expect first.text_of("/fx") == "abcd"
}

type UsedBlocks = Int where 0 <= it <= 4
data GroupState { used: UsedBlocks, is_busy: Bool }
type GroupStates = List<GroupState> where 1 <= it.size <= 6

// A busy group that has room for the whole append is filled and let go after a second. The others
// stay busy.
test "an append gets through whenever the idle groups have room for it" (groups: GroupStates) {
  with Volume = format(Device { ..tiny, groups: groups.size, latency: each(0s, 1ms) }) {
    var first = Session.new(), filling = List<Held>(), stuck = List<Held>(), taken = List<Blocks>()
    filler = first.create("/filler")
    blocks = each(1, 3, 5, 9)
    for number, group in groups {
      held = first.lock_group(number)
      held.move_blocks_to(filler.id, group.used, edit taken)
      if not group.is_busy { continue }
      if 4 - group.used >= blocks { filling.push(held) } else { stuck.push(held) }
    }

    (_, problem) = tasks.all(
      () => {
        _ = tasks.sleep(1s)
        for at, free in count_free_blocks(filling) {
          filling[at].move_blocks_to(filler.id, free, edit taken)
        }

        filling.clear()
      },
      () => problem_of(() => tasks.limit_waits(10s, () => {
        var session = Session.new()
        _ = session.append(session.create("/fx"), "abcd".repeat(blocks))
      })),
    )

    idle_room = groups.sum(group => if group.is_busy { 0 } else { 4 - group.used })
    expect (problem is none) == (idle_room >= blocks)
  }
}
