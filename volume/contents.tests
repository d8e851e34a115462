import cores

with Volume = format(tiny)

test "appends read back in order, from any offset" {
  var session = Session.new()
  fx = session.create("/fx")
  rates = session.create("/rates")
  expect session.append(fx, "EURUSD ") == 0
  session.append(rates, "SOFR 4.3")
  expect session.append(fx, "1.0842 1.0843 1.0841") == 7
  expect session.append(fx, "") == 27 and fx.size() == 27

  expect session.text_of("/rates") == "SOFR 4.3"
  whole = "EURUSD 1.0842 1.0843 1.0841"
  at = each(0..30)
  expect session.read(fx, at, 9).utf8_lossy() == whole[min(at, 27)..min(at + 9, 27)]
}

test "an append that doesn't fit changes nothing, and one that just fits succeeds" {
  var session = Session.new()
  file = session.create("/fx")
  session.append(file, "abc")
  before = usage()
  expect session.append(file, "x".repeat(46)) fails :no_space
  expect usage() == before and file.size() == 3
  session.append(file, "x".repeat(45))
  expect usage().free_blocks == [0, 0, 0]
}

test "a removed file keeps its blocks until it's closed" {
  var session = Session.new()
  file = session.create("/fx")
  session.append(file, "x".repeat(20))
  session.remove("/fx")
  session.append(file, "y")
  expect session.read(file, 19).utf8_lossy() == "xy" and usage().free_blocks.sum() == 6
  file.close()
  expect usage().free_blocks == [4, 4, 4]
}

test "an append of many pieces reads back the same" {
  with Volume = format(Device { groups: 2, blocks_per_group: 40 }) {
    var session = Session.new()
    file = session.create("/fx")
    bytes = List.filled_by(250_000, i => u8(i % 251))
    session.append(file, bytes)
    expect session.read(file) == bytes
  }
}

test "any range of a file with more extents than one visit handles reads back, and all are freed" {
  with Volume = format(Device { groups: 2, blocks_per_group: 100, block_size: 2, latency: 1ms }) {
    var session = Session.new()
    file = session.create("/fx")
    bytes = List.filled_by(301, i => u8(i % 251))
    for record in bytes.chunks(2) { session.append(file, record) }
    for at in [0, 1, 43, 172, 299, 300, 301] {
      for most in [0, 1, 128, 129, 257, 300, 400] {
        expect session.read(file, at, most) == bytes[at..].first_items(most)
      }
    }

    session.remove("/fx")
    file.close()
    expect usage().free_blocks == [100, 100]
  }
}

test "an append that fits in the last block still waits for one that holds the file" {
  var session = Session.new()
  file = session.create("/fx")
  session.append(file, "a")
  appending = session.lock_file(file)
  expect tasks.limit_waits(1s, () => session.append(file, "b")) fails :canceled
  expect take_wait_report().rows.map(row => copy row.place) == [:file("/fx")]
  _ = take appending
  expect session.append(file, "c") == 1 and session.text_of("/fx") == "ac"
}

test "an append that has waited for its file lands once, at the end" {
  var session = Session.new()
  file = session.create("/fx")
  session.append(file, "a")
  var appending = some(session.lock_file(file))
  (_, offset) = tasks.all(
    () => {
      _ = tasks.sleep(1s)
      appending = none
    },
    () => {
      var other = Session.new()
      other.append(file, "b")
    },
  )

  expect offset == 1 and session.text_of("/fx") == "ab"
}

test "threads that append to one file never mix their records, and readers see whole ones" {
  var first = Session.new()
  file = first.create("/fx")
  records = ["aaaaa", "bbbbb", "ccccc"]
  seen = simulate(only: [], () => cores.map([0, 1, 2], thread => {
    var session = Session.new()
    (session.append(file, records[thread]), session.read(file))
  }))

  whole = first.read(file)
  expect whole.size == 15
  for thread, (at, bytes) in seen {
    expect whole[at..at + 5] == records[thread].bytes
    expect whole.starts_with(bytes) and bytes.size % 5 == 0 and bytes.size >= at + 5
  }
}

test "of the threads that race for the last blocks, as many succeed as there is room for" {
  outcomes = simulate(only: [], () => cores.map([0, 1, 2], thread => {
    var session = Session.new()
    file = session.create("/{thread}")
    problem_of(() => session.append(file, "{thread}".repeat(24)))
  }))

  expect outcomes.count(outcome => outcome is none) == 2 and outcomes.has(:no_space)
  for thread, outcome in outcomes {
    expect Session.new().text_of("/{thread}") == "{thread}".repeat(24 * Int(outcome is none))
  }
}
