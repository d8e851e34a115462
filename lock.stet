// The state of one reader-writer lock. It only keeps the books, and its user does the waiting.
//
// Waiters get the lock in the order in which they asked, so a stream of walks through a directory
// can't starve a thread that wants to change it.

internal type Mode = shared | exclusive

// A Ticket is whatever identifies a waiter to the lock's user.
internal type Lock<Ticket: Plain + Equal> {
  readers: Size = 0,
  has_writer: Bool = false,
  line: List<Waiter<Ticket>> = [],
}
  // A thread that has the lock exclusively has it alone.
  claim not (@has_writer and @readers > 0)

data Waiter<Ticket: Plain + Equal> { ticket: Ticket, mode: Mode }

internal fn Lock.new() -> Lock<Ticket> { Lock {} }

internal fn Lock.is_idle(self) -> Bool { @is_open_to(:exclusive) }

// Whether `try_acquire` would succeed.
internal fn Lock.is_open_to(self, mode: Mode) -> Bool {
  claim result == (@line.is_empty() and @could_grant(mode))

  @line.is_empty() and @has_room_for(mode)
}

internal fn Lock.is_waiting(self, ticket: Ticket) -> Bool {
  @line.any(waiter => waiter.ticket == ticket)
}

// Takes the lock if that needs no wait.
internal fn Lock.try_acquire(edit self, mode: Mode) -> Bool {
  claim result == (old @line.is_empty() and (old self).could_grant(mode))
  claim if result { @has_granted(old self, mode) } else { identical(self, old self) }

  if not @is_open_to(mode) { return false }
  @grant(mode)
  true
}

// Asks for the lock. After this, `release` or `withdraw`, call `admit_next` until it returns none.
internal fn Lock.join_line(edit self, ticket: Ticket, mode: Mode) {
  claim @line == old @line + [Waiter { ticket, mode }]

  @line.push(Waiter { ticket, mode })
}

// Gives the lock to the longest waiter if it can have it now, and returns its ticket.
internal fn Lock.admit_next(edit self) -> Ticket? {
  spec line = old @line

  claim (result is not none) == (line.size > 0 and (old self).could_grant(line[0].mode))
  claim if result is some(ticket) {
    ticket == line[0].ticket and @line == line[1..] and @has_granted(old self, line[0].mode)
  } else {
    identical(self, old self)
  }

  Waiter { ticket, mode } = try @line.first()
  if not @has_room_for(mode) { return none }
  @grant(mode)
  @line.remove(0)
  ticket
}

internal fn Lock.release(edit self, mode: Mode) {
  require if mode is :shared { @readers > 0 } else { @has_writer }

  claim not @has_writer and @readers == old @readers - Int(mode is :shared)

  match mode {
    :shared => @readers -= 1
    :exclusive => @has_writer = false
  }
}

// Undoes `join_line` for a waiter that has given up, even if it has been admitted in the meantime.
internal fn Lock.withdraw(edit self, ticket: Ticket, mode: Mode) {
  match @line.find_where(waiter => waiter.ticket == ticket) {
    some(position) => @line.remove(position)
    none => @release(mode)
  }
}

fn Lock.has_room_for(self, mode: Mode) -> Bool {
  not @has_writer and (mode is :shared or @readers == 0)
}

fn Lock.grant(edit self, mode: Mode) {
  proved require @could_grant(mode)

  match mode {
    :shared => @readers += 1
    :exclusive => @has_writer = true
  }
}

// Whether nobody is waiting at the front of the line for a lock that it could have.
internal spec fn Lock.is_settled(self) -> Bool {
  @line.is_empty() or not @could_grant(@line[0].mode)
}

spec fn Lock.could_grant(self, mode: Mode) -> Bool {
  match mode {
    :shared => not @has_writer
    :exclusive => not @has_writer and @readers == 0
  }
}

// Whether this is the lock `before` with one more holder.
spec fn Lock.has_granted(self, before: Lock<Ticket>, mode: Mode) -> Bool {
  match mode {
    :shared => not @has_writer and @readers == before.readers + 1
    :exclusive => @has_writer and @readers == 0
  }
}
