fn Lock.admit_all(edit self) -> List<Ticket> {
  var admitted = List<Ticket>()
  while @admit_next() is some(ticket) { admitted.push(ticket) }
  admitted
}

test "readers share the lock, and a writer has it alone" {
  var lock = Lock<Int>.new()
  expect lock.try_acquire(:shared) and lock.try_acquire(:shared)
  expect not lock.try_acquire(:exclusive)
  lock.release(:shared)
  lock.release(:shared)
  expect lock.is_idle() and lock.try_acquire(:exclusive)
  expect not lock.try_acquire(each(Mode.all))
}

test "a reader doesn't overtake a writer that is waiting" {
  var lock = Lock<Int>.new()
  expect lock.try_acquire(:shared)
  lock.join_line(1, :exclusive)
  expect not lock.try_acquire(:shared)
  lock.join_line(2, :shared)
  lock.join_line(3, :shared)
  expect lock.admit_all() == []

  lock.release(:shared)
  expect lock.admit_all() == [1] and lock.is_waiting(2)
  lock.release(:exclusive)
  expect lock.admit_all() == [2, 3]
}

test "a writer that gives up lets in the readers behind it" {
  var lock = Lock<Int>.new()
  expect lock.try_acquire(:shared)
  lock.join_line(1, :exclusive)
  lock.join_line(2, :shared)
  lock.withdraw(1, :exclusive)
  expect lock.admit_all() == [2]
}

test "a waiter that gives up just after it was admitted frees the lock" {
  var lock = Lock<Int>.new()
  mode = each(Mode.all)
  lock.join_line(1, mode)
  expect lock.admit_all() == [1]
  lock.withdraw(1, mode)
  expect lock.is_idle()
}
