// Taking a node's lock, and waiting for it if need be.
//
// A call takes a feed's lock first, then one file's, and then either groups' locks in rising order
// or directories' in the order of order.stet. It may leave out any of those. It never holds a group
// together with a directory, and no lock is held between calls. The lock of a lane's share may be
// taken at any point, since its holders never wait. A rotation also locks its feed's next file,
// which no other thread can reach yet, and an opening of a feed tries its file's lock out of turn,
// without waiting.
//
// Most of a call's time goes to latches. So if a lock is free, it's taken in the same visit to its
// stripe that reads what the caller needs next.

part of groupfs

const retries = 7

// A lock that this thread holds, until the value is dropped.
unique type Held { id: Id, mode: Mode } cleanup unlock(id, mode)

// Stands for a thread in a lock's line. One that doesn't keep the lock only wants to hear that its
// turn has come.
data Ticket { key: tasks.Notify, mode: Mode, keeps_lock: Bool }

// A place in a lock's line, which is given up if the value is dropped.
unique type InLine { id: Id, ticket: Ticket } cleanup withdraw(id, ticket)

// A wait that's recorded when this is dropped, which happens even if the thread is stopped. Its
// place is kept in the stripe, for the reason in halves.stet.
unique type Waiting { stripe: Size, number: Size, start: MonotonicTime }
  cleanup record_wait(stripe, number, start)

// How a try at a file's lock ended. Contents that are busy are pinned in the same step, so that no
// trip takes them away before the thread has joined their line.
type FileAttempt = locked(Held, Ending) | busy(Pinned)

fn unlock(id: Id, mode: Mode) { Volume.unlock(id.stripe, id, mode) }

fn withdraw(id: Id, ticket: Ticket) { Volume.withdraw(id.stripe, id, ticket) }

// Locks the directory that the first `depth` names of a path lead to, and looks up the next one.
fn Session.lock_directory(self, id: Id, mode: Mode, names: [Str], depth: Size) -> Visit {
  claim if succeeds { result.held.id == id and result.held.mode == mode }

  // The name is looked up in the step that takes the lock, or after it, and the lock is kept.
  claim if succeeds {
    Volume.try_visit(id.stripe, id, mode, names.get(depth)) returned some(Found {
      entry: result.entry,
    }) or Volume.look_up(id.stripe, id, names.get(depth)) returned result.entry
  }

  claim before Volume.look_up { Session.wait_for_lock(_, id, mode) returned _ }
  claim if succeeds { Volume.unlock never called }

  next = names.get(depth)
  var timer = Timer.start()
  timer.enter(id.stripe, weight: if mode is :exclusive { with_cleanup } else { 1 })
  if Volume.try_visit(id.stripe, id, mode, next) is some(Found { entry }) {
    visit = Visit { held: Held { id, mode }, entry }
    @sign_in(timer, _ => :directory(paths.text(names[..depth])))
    return visit
  }

  held = @wait_for_lock(id, mode, :directory(paths.text(names[..depth])))
  Visit { held, entry: Volume.look_up(id.stripe, id, next) }
}

// Locks a file's contents, and returns where they end.
fn Session.lock_file(self, file: File) -> (Held, Ending) {
  claim if succeeds { result.0.mode is :exclusive and Volume.unlock never called }
  claim if succeeds {
    any Volume.try_lock_file(_, asked) returned some((id, ending)) {
      asked == file.id
        and id == result.0.id
        and (ending is not none or Session.wait_for_lock(_, id, :exclusive) returned _)
    }
  }

  match take @try_lock_file(file) {
    :locked(held, ending) => (held, ending)
    :busy(pinned) => @wait_for_file(file, pinned)
  }
}

fn Session.try_lock_file(self, file: File) -> FileAttempt {
  (id, found) = visit_contents(file.id, @likely_stripe(file.id), stripe => {
    Volume.try_lock_file(stripe, file.id)
  })

  ending = found else return :busy(Pinned { id })
  :locked(Held { id, mode: :exclusive }, ending)
}

// Locks the contents that a try has found busy.
fn Session.wait_for_file(self, file: File, take pinned: Pinned) -> (Held, Ending) {
  held = @wait_for_lock(pinned.id, :exclusive, :file(file.path))
  (held, Volume.ending(pinned.id.stripe, pinned.id))
}

fn Session.lock_group(self, group: Size) -> Held {
  claim if succeeds {
    result.id.stripe == first_group_stripe + group
      and result.mode is :exclusive
      and Volume.unlock never called
  }

  claim if succeeds {
    Volume.try_lock(result.id.stripe, result.id, :exclusive) returned true
      or Session.wait_for_lock(_, result.id, :exclusive) returned _
  }

  id = @group_id(group)
  if Volume.try_lock(id.stripe, id, :exclusive) { return Held { id, mode: :exclusive } }
  @wait_for_lock(id, :exclusive, :group(group))
}

// Locks a lane's share of the directory at `names`, against the walks that pass through it.
fn Session.lock_share(self, id: Id, names: [Str]) -> Held {
  claim if succeeds {
    Volume.try_lock(id.stripe, id, :exclusive) returned true
      or Session.wait_for_lock(_, id, :exclusive) returned _
  }

  if Volume.try_lock(id.stripe, id, :exclusive) { return Held { id, mode: :exclusive } }
  @wait_for_lock(id, :exclusive, :directory(paths.text(names)))
}

fn Session.wait_for_lock(self, id: Id, mode: Mode, place: Place) -> Held {
  claim if succeeds { @has_recorded_one_wait(place) }
  claim if fails { @has_recorded_one_wait(place) }
  claim if succeeds {
    result.id == id and result.mode == mode and Volume.unlock never called
  }

  claim if succeeds {
    Volume.try_lock(id.stripe, id, mode) returned true or wait_in_line(id, mode, true) returned true
  }

  _waiting = @start_wait(place)
  var held = retry_briefly(() => {
    if Volume.try_lock(id.stripe, id, mode) { Held { id, mode } } else { none }
  })

  if held is none and wait_in_line(id, mode, keeps_lock: true) { held = Held { id, mode } }
  held else fail Problem.canceled
}

// Waits for a turn at a lock, and doesn't take it. A lock that's handed to a sleeping thread stays
// busy until that wakes, so everyone else joins the line too, and the line never empties. The
// caller holds no lock, and tries again afterward. It does no harm if the node is gone.
fn Session.wait_until_free(self, id: Id, mode: Mode, place: Place) {
  claim if succeeds { @has_recorded_one_wait(place) }
  claim if fails { @has_recorded_one_wait(place) }
  claim before Volume.join_line(_, _, ticket) { not ticket.keeps_lock }

  _waiting = @start_wait(place)
  is_free = retry_briefly(() => if Volume.is_open_to(id.stripe, id, mode) { true } else { none })
    else wait_in_line(id, mode, keeps_lock: false)
  if not is_free { fail Problem.canceled }
}

// The record goes in the thread's own group, since the lock's stripe is already in demand.
fn Session.start_wait(self, place: Place) -> Waiting {
  (stripe, start) = (@group_id(@group).stripe, Clock.monotonic())
  Waiting { stripe, number: Volume.open_wait(stripe, @name, place), start }
}

fn record_wait(stripe: Size, number: Size, start: MonotonicTime) {
  Volume.record_wait(stripe, number, Clock.monotonic() - start)
}

// Most locks are held for far less time than it takes to wake a thread. So a thread first tries
// again a few times, and stays off the latch for twice as long each time. It can't overtake the
// line.
fn retry_briefly<T>(attempt: fn() -> T?) -> T? {
  for round in 0..retries {
    for _ in 0..1 << round {
      if tasks.sleep(0s) is not :woke { return none }
    }

    if attempt() is some(result) { return result }
  }

  none
}

// Returns false if the task is canceled first.
fn wait_in_line(id: Id, mode: Mode, keeps_lock: Bool) -> Bool {
  // A thread that says it was let in has seen that it's out of the line, and didn't withdraw.
  claim if result { Volume.is_waiting(id.stripe, id) returned false }
  claim if succeeds { result == (Volume.withdraw never called) }

  ticket = Ticket { key: tasks.Notify.new(), mode, keeps_lock }
  Volume.join_line(id.stripe, id, ticket)
  in_line = InLine { id, ticket }
  if not ticket.key.wait_until(() => not Volume.is_waiting(id.stripe, id, ticket)) { return false }
  in_line.cancel_cleanup()
  true
}

internal fn Stripe.is_open_to(self, _stripe: Int, id: Id, mode: Mode) -> Bool {
  @node(id).lock.is_open_to(mode)
}

internal fn Stripe.try_lock(edit self, _stripe: Int, id: Id, mode: Mode) -> Bool {
  claim result == (old self).is_open(id, mode)
  claim if result { @is_held(id, mode) }

  @node(id).lock.try_acquire(mode)
}

internal fn Stripe.unlock(edit self, _stripe: Int, id: Id, mode: Mode) uses tasks {
  @node(id).unlock(mode)
}

fn Node.unlock(edit self, mode: Mode) {
  @lock.release(mode)
  @wake_admitted()
}

internal fn Stripe.join_line(edit self, _stripe: Int, id: Id, ticket: Ticket) uses tasks {
  edit node = @node(id)
  node.lock.join_line(ticket, ticket.mode)
  node.wake_admitted()  // The holder may have left since `try_lock`.
}

internal fn Stripe.withdraw(edit self, _stripe: Int, id: Id, ticket: Ticket) uses tasks {
  edit node = @node(id)
  if ticket.keeps_lock or node.lock.is_waiting(ticket) { node.lock.withdraw(ticket, ticket.mode) }
  node.wake_admitted()
}

internal fn Stripe.is_waiting(self, _stripe: Int, id: Id, ticket: Ticket) -> Bool {
  @node(id).lock.is_waiting(ticket)
}

fn Node.wake_admitted(edit self) {
  claim @lock.is_settled()

  while @lock.admit_next() is some(ticket) {
    if not ticket.keeps_lock { @lock.release(ticket.mode) }
    ticket.key.wake_all()
  }
}

// Returns the number by which the wait is to be recorded.
internal fn Stripe.open_wait(edit self, _stripe: Int, thread: Str, place: Place) -> Size {
  claim @open_waits.get(result) is some(key) and key.0 == thread and key.1 == place
  claim @has_same_open_waits(old self, but: result)

  @waits_opened += 1
  @open_waits[@waits_opened] = (thread, place)
  @waits_opened
}

internal fn Stripe.record_wait(edit self, _stripe: Int, number: Size, time: Duration) {
  claim every key: report.RowKey {
    @waits.count(key) == (old @waits).count(key) + Int((old @open_waits).get(number) == key)
  }

  claim @has_same_open_waits(old self, but: number)

  (thread, place) = @open_waits.swap_remove(number) else panic("a wait was recorded twice")
  @waits.add_wait(thread, place, time)
}

internal fn Stripe.take_waits(edit self, _stripe: Int) -> Tally {
  claim identical(result, old @waits)
  claim every key: report.RowKey { @waits.count(key) == 0 }

  replace(edit @waits, Tally.new())
}
