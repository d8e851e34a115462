// Keeping appends to separate files on separate latches.
//
// A file stays in its *home* stripe for life, and any number of files may have the same one. But a
// stripe has one *seat*, which a file takes when it's appended to, and keeps until it's closed.
// If another file has that, the file's contents go *away* to a stripe whose seat is free, and come
// home with its last close. So they never move again under a thread that has found them away.
//
// Only open files have seats, and there are twice as many as the 64 that are promised.

part of groupfs

// Each file stripe keeps this slot for the contents of a file that's away from home.
const guest_slot = 0

// A move costs about as much as this many appends, so a session waits that long before its next.
const calls_between_moves = 8

// If it has found every seat taken, it waits for this many calls.
const calls_between_searches = 4096

// A file's bytes and blocks, on their way to another stripe.
type Luggage { frozen: List<Extent>, tail: Tail }

// Keeps a file's contents where they are, while this thread waits for their lock.
unique type Pinned { id: Id } cleanup unpin(id)

fn unpin(contents: Id) { Volume.unpin(contents.stripe, contents) }

// Where the session last found a file's contents. It never hears of a close, so this is a guess,
// and a stripe says if it's wrong. It's kept by home and slot, since a Map would slow each append.
inline fn Session.likely_stripe(self, file: Id) -> Size {
  slots = @last_found.get(file.stripe) else return file.stripe
  if slots.get(file.slot) is some(some(stripe)) { stripe } else { file.stripe }
}

fn Session.may_move(self) -> Bool { @calls >= @next_move }

// Finds a file's contents, and gets them a seat if it can.
fn Session.find_seat(edit self, file: Id) {
  stripe = Volume.take_seat(file.stripe, file) else @move_to_free_seat(file) else file.stripe
  if stripe == @likely_stripe(file) { return }
  @last_found.grow_to(first_group_stripe, [])
  @last_found[file.stripe].grow_to(file.slot + 1, none)
  @last_found[file.stripe][file.slot] = u8(stripe)
}

fn Session.move_to_free_seat(edit self, file: Id) -> Size? {
  if not @may_move() { return none }
  for _ in 0..file_stripes {
    stripe = @next_file_stripe()
    if stripe == file.stripe or not Volume.can_take_in(stripe, file) { continue }
    @next_move = @calls + calls_between_moves
    return if move_contents(file, file.stripe, stripe) { stripe } else { none }
  }

  @next_move = @calls + calls_between_searches
  none
}

// Moves a file's contents away or home, in one step. Returns false if another thread is in the way.
fn move_contents(file: Id, from: Size, to: Size) -> Bool {
  // What leaves one stripe goes into the other, once, and only after that was found to have room.
  claim Volume.send_off.calls.size <= 1 and Volume.take_in.calls.size <= 1
  claim after Volume.send_off returned some(_) { Volume.take_in called }
  claim before Volume.take_in(stripe, id, luggage) {
    Volume.can_take_in(stripe, file) returned true
      and id == file
      and any Volume.send_off(_, sent, sent_to) returned some(packed) {
        sent == file and sent_to == stripe and identical(packed, luggage)
      }
  }

  atomic Volume[from, to] {
    if not Volume.can_take_in(to, file) { return false }
    Volume.take_in(to, file, Volume.send_off(from, file, to) else return false)
    true
  }
}

// Runs `visit` on the stripe that has a file's contents. That returns none in any other.
fn visit_contents<T>(file: Id, likely: Size, visit: fn(Size) -> T?) -> T {
  var stripe = likely
  loop {
    if visit(stripe) is some(result) { return result }
    stripe = Volume.stripe_of_contents(file.stripe, file)
  }
}

// The node for a file's bytes, blocks and lock, when those are in a given stripe.
fn Id.contents_in(self, stripe: Size) -> Id {
  if stripe == @stripe {
    self
  } else {
    Id { volume: @volume, stripe: u32(stripe), slot: guest_slot }
  }
}

// Files that are open at once have different numbers.
fn Id.file_number(self) -> Size { Int(@slot) * 256 + @stripe }

fn Stripe.is_seated(self, file: Id) -> Bool { @seated == file.file_number() }

fn Stripe.has_contents(self, file: Id) -> Bool {
  @is_seated(file) or (file.stripe == @number and @inode(file).away is none)
}

fn Stripe.contents_of(self, file: Id) -> Id? {
  if @has_contents(file) { file.contents_in(@number) } else { none }
}

// The file's contents are here. Returns whether it has the seat.
fn Stripe.sit(edit self, file: Id) -> Bool {
  if @seated is none { @seated = file.file_number() }
  @is_seated(file)
}

fn Stripe.stand(edit self, file: Id) {
  if @is_seated(file) { @seated = none }
}

internal fn Stripe.stripe_of_contents(self, _stripe: Int, file: Id) -> Size {
  @inode(file).away else @number
}

// Returns the stripe where a file has its seat, which is this one if that was free.
internal fn Stripe.take_seat(edit self, _stripe: Int, file: Id) -> Size? {
  @inode(file).away else if @sit(file) { @number } else { none }
}

internal fn Stripe.can_take_in(self, _stripe: Int, file: Id) -> Bool {
  claim if file.stripe != @number { result == (@seated is none) }

  if file.stripe == @number { @inode(file).handles == 1 } else { @seated is none }
}

// Spare blocks stay behind, where their group will look for them.
internal fn Stripe.send_off(edit self, _stripe: Int, file: Id, to: Size) -> Luggage? {
  spec from = (old self).slot_for(file)

  // The file's bytes and blocks all leave with it, or none do, and nobody has its lock.
  claim if result is some(luggage) {
    (old self).has_contents(file)
      and (old self).is_open(from, :exclusive)
      and luggage.bytes() == (old self).bytes_in(from.slot)
      and every slot: Size {
        @bytes_in(slot) == if slot == from.slot { [] } else { (old self).bytes_in(slot) }
      }
  } else {
    identical(self, old self)
  }

  claim if result is some(luggage) {
    every block: Block {
      @owners(block) + luggage.owners(block) == (old self).owners(block)
    }
  }

  claim @seated == old @seated or ((old self).is_seated(file) and @seated is none)

  contents = try @contents_of(file)
  if not @node(contents).lock.is_idle() or @inode(contents).pins > 0 { return none }
  @stand(file)
  if contents == file { @inode(file).away = to }
  var tail = replace(edit @inode(contents).tail, Tail {})
  @pass_over_spares(edit tail)
  Luggage { frozen: replace(edit @inode(contents).frozen, []), tail }
}

internal fn Stripe.take_in(edit self, _stripe: Int, file: Id, take luggage: Luggage) {
  spec to = (old self).slot_for(file)

  claim (old self).bytes_in(to.slot) == []
    and @has_only_appended(old self, to, (old luggage).bytes())
  claim every block: Block {
    @owners(block) == (old self).owners(block) + (old luggage).owners(block)
  }

  claim if file.stripe == @number { @seated == old @seated } else { @is_seated(file) }

  if file.stripe == @number { @inode(file).away = none } else { @seated = file.file_number() }
  edit inode = @inode(file.contents_in(@number))
  if not inode.frozen.is_empty() or inode.tail.used > 0 or inode.tail.blocks.run.count > 0 {
    panic("a file's contents were moved onto another's")
  }

  Luggage { frozen, tail } = take luggage
  inode.frozen = frozen
  inode.tail = tail
}

internal fn Stripe.unpin(edit self, _stripe: Int, contents: Id) { @inode(contents).pins -= 1 }
