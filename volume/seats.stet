// Keeping appends to separate files on separate latches.
//
// A file stays in its *home* stripe for life, and any number of files may have the same one. But a
// stripe has one *seat*, which a file takes when it's appended to, and keeps until it's closed.
// If another file has that, the file's contents go *away* to a stripe whose seat is free, and come
// home with its last close. trips.stet has how they move.
//
// Only open files have seats, and there are twice as many as the 64 that are promised.

part of groupfs

// Each file stripe keeps this slot for the contents of a file that's away from home.
const guest_slot = 0

// A move costs about as much as this many appends, so a session waits that long before its next.
const calls_between_moves = 8

// If it has found every seat taken, it waits for this many calls.
const calls_between_searches = 4096

// Keeps a file's contents where they are, while this thread waits for their lock.
unique type Pinned { id: Id } cleanup unpin(id)

fn unpin(contents: Id) { Volume.unpin(contents.stripe, contents) }

// Where the session last found a file's contents. It never hears of a close, so this is a guess,
// and a stripe says if it's wrong. It's kept by home and slot, since a Map would slow each append.
inline fn Session.likely_stripe(self, file: Id) -> Size {
  slots = @last_found.get(file.stripe) else return file.stripe
  if slots.get(file.slot) is some(some(stripe)) { stripe } else { file.stripe }
}

fn Session.may_move(self) -> Bool { @calls >= @next_move }

// Finds a file's contents, and gets them a seat if it can.
fn Session.find_seat(edit self, file: Id) {
  stripe = Volume.take_seat(file.stripe, file) else @move_to_free_seat(file) else file.stripe
  if stripe == @likely_stripe(file) { return }
  @last_found.grow_to(first_group_stripe, [])
  @last_found[file.stripe].grow_to(file.slot + 1, none)
  @last_found[file.stripe][file.slot] = u8(stripe)
}

fn Session.move_to_free_seat(edit self, file: Id) -> Size? {
  if not @may_move() { return none }
  for _ in 0..file_stripes {
    stripe = @next_file_stripe()
    if stripe == file.stripe or not Volume.can_take_in(stripe, file) { continue }
    @next_move = @calls + calls_between_moves
    return if move_contents(file, file.stripe, stripe) { stripe } else { none }
  }

  @next_move = @calls + calls_between_searches
  none
}

// Runs `visit` on the stripe that has a file's contents. That returns none in any other.
fn visit_contents<T>(file: Id, likely: Size, visit: fn(Size) -> T?) -> T {
  var stripe = likely
  loop {
    if visit(stripe) is some(result) { return result }
    listed = Volume.stripe_of_contents(file.stripe, file)

    // If they aren't where their home says, they're on the way there or back.
    if listed == stripe {
      deliver(file, file.stripe, listed)
      deliver(file, listed, file.stripe)
    }

    stripe = listed
  }
}

// The node for a file's bytes, blocks and lock, when those are in a given stripe.
fn Id.contents_in(self, stripe: Size) -> Id {
  if stripe == @stripe {
    self
  } else {
    Id { volume: @volume, stripe: u32(stripe), slot: guest_slot }
  }
}

fn Stripe.is_seated(self, file: Id) -> Bool { @seated == file.key() }

fn Stripe.has_contents(self, file: Id) -> Bool {
  @is_seated(file) or (file.stripe == @number and @inode(file).away is none)
}

fn Stripe.contents_of(self, file: Id) -> Id? {
  if @has_contents(file) { file.contents_in(@number) } else { none }
}

fn Stripe.has_free_seat(self) -> Bool { @seated is none and not @bookings.has(guest_slot) }

// The file's contents are here. Returns whether it has the seat.
fn Stripe.sit(edit self, file: Id) -> Bool {
  if @has_free_seat() { @seated = file.key() }
  @is_seated(file)
}

fn Stripe.stand(edit self, file: Id) {
  if @is_seated(file) { @seated = none }
}

internal fn Stripe.stripe_of_contents(self, _stripe: Int, file: Id) -> Size {
  @inode(file).away else @number
}

// Returns the stripe where a file has its seat, which is this one if that was free.
internal fn Stripe.take_seat(edit self, _stripe: Int, file: Id) -> Size? {
  @inode(file).away else if @sit(file) { @number } else { none }
}

internal fn Stripe.unpin(edit self, _stripe: Int, contents: Id) { @inode(contents).pins -= 1 }
