// Taking a node's lock, and waiting for it if need be.

part of groupfs

// A lock that this thread holds, until the value is dropped.
unique type Held { id: Id, mode: Mode } cleanup unlock(id, mode)

// A place in a lock's line, which is given up if the value is dropped.
unique type InLine { id: Id, mode: Mode, ticket: tasks.Notify } cleanup withdraw(id, mode, ticket)

fn unlock(id: Id, mode: Mode) { Volume.unlock(id.stripe, id, mode) }

fn withdraw(id: Id, mode: Mode, ticket: tasks.Notify) {
  Volume.withdraw(id.stripe, id, mode, ticket)
}

fn acquire(id: Id, mode: Mode) -> Held {
  if Volume.try_lock(id.stripe, id, mode) { return Held { id, mode } }
  wait_for_lock(id, mode)
}

fn wait_for_lock(id: Id, mode: Mode) -> Held {
  ticket = tasks.Notify.new()
  Volume.join_line(id.stripe, id, mode, ticket)
  in_line = InLine { id, mode, ticket }
  is_admitted = ticket.wait_until(() => not Volume.is_waiting(id.stripe, id, ticket))
  if not is_admitted { fail Problem.canceled }
  in_line.cancel_cleanup()
  Held { id, mode }
}

internal fn Stripe.try_lock(edit self, _stripe: Int, id: Id, mode: Mode) -> Bool {
  @node(id).lock.try_acquire(mode)
}

internal fn Stripe.unlock(edit self, _stripe: Int, id: Id, mode: Mode) uses tasks {
  edit node = @node(id)
  node.lock.release(mode)
  node.wake_admitted()
}

internal fn Stripe.join_line(edit self, _stripe: Int, id: Id, mode: Mode, ticket: tasks.Notify)
    uses tasks {
  edit node = @node(id)
  node.lock.join_line(ticket, mode)
  node.wake_admitted()  // The holder may have left since `try_lock`.
}

internal fn Stripe.withdraw(edit self, _stripe: Int, id: Id, mode: Mode, ticket: tasks.Notify)
    uses tasks {
  edit node = @node(id)
  node.lock.withdraw(ticket, mode)
  node.wake_admitted()
}

internal fn Stripe.is_waiting(self, _stripe: Int, id: Id, ticket: tasks.Notify) -> Bool {
  @node(id).lock.is_waiting(ticket)
}

fn Node.wake_admitted(edit self) {
  while @lock.admit_next() is some(ticket) { ticket.wake_all() }
}
