import cores

// Its groups are just large enough to lend a few blocks.
const lending = Device { groups: 2, blocks_per_group: 64, block_size: 4 }

with Volume = format(lending)

fn spare_blocks(group: Size) -> Size {
  id = Session.new().group_id(group)
  usage().free_blocks[group] - Volume.free_blocks(id.stripe, id)
}

// Returns a file of four blocks, whose tail has five spare ones.
fn Session.growing_file(edit self, path: Str) -> File {
  file = @create(path)
  for _ in 0..4 { @append(file, "abcd") }
  file
}

test "a growing file borrows blocks, which count as free, and uses them without its group" {
  var session = Session.new()
  file = session.growing_file("/f")
  expect spare_blocks(0) == 5 and usage().free_blocks == [60, 64]
  _busy = session.lock_group(0)
  session.append(file, "x".repeat(20))
  expect session.group == 0 and usage().free_blocks == [55, 64]
}

test "spare blocks that a file passes over go straight back with its next loan" {
  with Volume = format(Device { ..lending, blocks_per_group: 1000 }) {
    var session = Session.new()
    file = session.growing_file("/f")
    session.append(file, "x".repeat(24))
    expect spare_blocks(0) == 58 and usage().free_blocks[0] == 990
  }
}

test "a device with latency lends nothing" {
  with Volume = format(Device { ..lending, latency: 1ms }) {
    var session = Session.new()
    session.growing_file("/f").close()
    session.remove("/f")
    expect spare_blocks(0) == 0
  }
}

test "spare blocks are taken back from open files, freed files and stripes, to fill the device" {
  var session = Session.new()
  open = session.growing_file("/open")
  var other = Session.new()  // It uses the other group, so it passes over the spare blocks.
  other.append(session.growing_file("/passed"), "abcd")
  session.growing_file("/freed").close()
  session.remove("/freed")
  session.append(session.create("/rest"), "x".repeat(each(56, 119) * 4))
  expect usage().free_blocks[0] == 0 and session.read(open).size == 16
}

test "threads that borrow and take back at once can use every block, and no more" {
  outcomes = simulate(only: [], () => cores.map([0, 1, 2], thread => {
    var session = Session.new()
    file = session.growing_file("/{thread}")
    session.append(file, "y".repeat(if thread == 0 { 440 } else { 8 }))
    problem_of(() => session.append(file, "z"))
  }))

  expect outcomes.count(outcome => outcome is none) == 2 and outcomes.has(:no_space)
  expect usage().free_blocks == [0, 0]
}
