test "runs follow each other, across words" {
  var space = FreeSpace.new(200)
  expect space.take_run(3) == Run { start: 0, count: 3 }
  expect space.take_run(150) == Run { start: 3, count: 150 }
  expect space.take_run(150) == Run { start: 153, count: 47 }
  expect space.free_blocks == 0
}

test "a search goes around to blocks that were freed behind it" {
  blocks = each(10, 64, 65, 128)
  var space = FreeSpace.new(blocks)
  _ = space.take_run(blocks)
  space.give_back(Run { start: 2, count: 3 })
  expect space.take_run(9) == Run { start: 2, count: 3 }
}

test "a seek passes holes that are too short, and stays put if there are only those" {
  var space = FreeSpace.new(200)
  _ = space.take_run(200)
  for (start, count) in [(3, 2), (10, 7), (70, 8), (130, 20)] {
    space.give_back(Run { start, count })
  }

  (count, start) = each((1, 3), (3, 10), (8, 70), (9, 130), (21, 3), (500, 3))
  space.seek_run(count)
  expect space.take_run(1).start == start
}

type Step = allocate(u8) | free(u8)

test "it agrees with a list of flags" (blocks: u8, steps: List<Step>) {
  var space = FreeSpace.new(blocks), is_free = List.filled(blocks, true), runs = List<Run>()
  for step in steps {
    match step {
      :allocate(extra) => if is_free.has(true) {
        most = Int(extra) % 100 + 1
        run = space.take_run(most)
        end = run.start + run.count
        expect 1 <= run.count <= most and not is_free[run.start..end].has(false)
        expect run.count == most or is_free.get(end) != true
        is_free[run.start..end].fill(false)
        runs.push(run)
      }
      :free(pick) => if not runs.is_empty() {
        run = runs.remove(Int(pick) % runs.size)
        space.give_back(run)
        is_free[run.start..run.start + run.count].fill(true)
      }
    }

    expect space.free_blocks == is_free.count(flag => flag)
  }
}
