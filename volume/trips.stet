// Moving a file's contents from one stripe to another.
//
// A package can't hold two latches at once, so a *trip* takes several steps. Its thread books a
// slot at the far end, and then sends the contents off as a *parcel*. That stays in the old stripe
// until the new one has it, so a thread that's stopped never takes it along.
//
// Any thread that misses the contents delivers the parcel itself, so nobody waits for a trip. Each
// step of a delivery may be repeated or come late, since no trip is ever booked again.
//
// Under a small limit on memory, a stopped thread's cleanup is stopped again after its first step
// that changes the volume. So a trip's thread owes each step as a cleanup of its own.

part of groupfs

// `number` tells it from every other trip to the same stripe.
data Trip { file: Id, from: Size, to: Size, number: Size }

// What follows a booking, in order. If the contents aren't sent off, only the last does anything.
type Step = send_off | take_in | forget_parcel | unpack | cancel_booking

// A step that's taken when this is dropped, even if its thread is stopped.
unique type OwedStep { trip: Trip, step: Step } cleanup take_step(trip, step)

// A file's bytes, blocks and role.
type Luggage { frozen: List<Extent>, tail: Tail, role: Role }

// The luggage is shared, so that a large file is as quick to move as a small one.
data Parcel { trip: Trip, luggage: Frozen<Luggage> }

// Keeps a slot for a trip, and has its luggage once that has come.
data Booking { trip: Trip, luggage: Frozen<Luggage>? = none }

// Returns false if another thread is in the way. The caller has a handle on the file.
fn move_contents(file: Id, from: Size, to: Size) -> Bool {
  // The contents only leave for a slot that's booked.
  claim travel.calls.size <= 1
  claim before travel(trip) { Volume.book(to, file, from) returned some(trip) }
  claim after Volume.book returned some(trip) { travel(trip) called }

  travel(Volume.book(to, file, from) else return false)
}

// Makes a trip, or calls it off and returns false. Call this as the very next thing after booking.
fn travel(trip: Trip) -> Bool {
  // What leaves one stripe is taken in at the other before it's forgotten, and is then unpacked.
  claim if succeeds {
    Volume.send_off.calls.size == 1 and Volume.send_off(trip.from, trip) returned _
  }

  claim if succeeds {
    Volume.take_in.calls.size == Int(result or Volume.parcel_of returned some(_))
      and result == (Volume.send_off returned some(_))
  }

  claim after Volume.parcel_of returned some(found) { was_taken_in(found) }
  claim after Volume.send_off returned some(sent) {
    any Volume.take_in(stripe, parcel) returned _ { stripe == trip.to and identical(parcel, sent) }
  }

  claim if succeeds {
    after Volume.take_in returned _ { Volume.unpack(trip.to, trip.file) called }
  }

  claim if succeeds {
    after Volume.forget_parcel returned _ {
      Volume.send_off never called and Volume.take_in never called
    }
  }

  claim if succeeds and not result { Volume.cancel_booking(trip.to, trip) called }

  // These are dropped from the last to the first.
  cancel = OwedStep { trip, step: :cancel_booking }
  _unpack = OwedStep { trip, step: :unpack }
  _forget = OwedStep { trip, step: :forget_parcel }
  take_in = OwedStep { trip, step: :take_in }
  send_off = OwedStep { trip, step: :send_off }

  sent = Volume.send_off(trip.from, trip)
  send_off.cancel_cleanup()
  Volume.take_in(trip.to, take sent else return false)
  take_in.cancel_cleanup()
  cancel.cancel_cleanup()
  true
}

fn take_step(trip: Trip, step: Step) {
  // A thread that's stopped takes in just the parcel that the old stripe has kept.
  claim if succeeds and step is :take_in { Volume.parcel_of(trip.from, trip.file) called }
  claim after Volume.parcel_of returned some(found) { was_taken_in(found) }
  claim before Volume.take_in(_, parcel) { was_found(parcel) }

  match step {
    :send_off => _ = Volume.send_off(trip.from, trip)
    :take_in => if Volume.parcel_of(trip.from, trip.file) is some(parcel) {
      Volume.take_in(parcel.trip.to, parcel)
    }
    :forget_parcel => Volume.forget_parcel(trip.from, trip)
    :unpack => Volume.unpack(trip.to, trip.file)
    :cancel_booking => Volume.cancel_booking(trip.to, trip)
  }
}

// Finishes any trip that a file's contents have begun between two stripes.
fn deliver(file: Id, from: Size, to: Size) {
  // A stripe only forgets a parcel once the far end has been given it.
  claim before Volume.take_in(_, parcel) { was_found(parcel) }
  claim before Volume.forget_parcel(_, trip) {
    any Volume.take_in(stripe, parcel) returned _ { parcel.trip == trip and stripe == trip.to }
  }

  claim after Volume.parcel_of returned some(found) { was_taken_in(found) }
  claim if succeeds {
    Volume.parcel_of(from, file) called and Volume.unpack(to, file) called
  }

  if Volume.parcel_of(from, file) is some(parcel) {
    Volume.take_in(parcel.trip.to, parcel)
    Volume.forget_parcel(from, parcel.trip)
  }

  Volume.unpack(to, file)
}

internal fn Stripe.can_take_in(self, _stripe: Int, file: Id) -> Bool {
  claim if file.stripe != @number {
    result == (@seated is none and not @bookings.has(guest_slot))
  }

  if file.contents_in(@number).slot == guest_slot { return @has_free_seat() }
  @inode(file).handles == 1 and not @bookings.has(file.slot)
}

internal fn Stripe.book(edit self, stripe: Int, file: Id, from: Size) -> Trip? {
  claim (result is not none) == (old self).can_take_in(stripe, file)
  claim if result is some(trip) {
    trip.file == file and trip.from == from and @has_newly_booked(old self, trip)
  } else {
    identical(self, old self)
  }

  if not @can_take_in(stripe, file) { return none }
  @trips_booked += 1
  trip = Trip { file, from, to: @number, number: @trips_booked }
  @bookings[file.contents_in(@number).slot] = Booking { trip }
  trip
}

// Spare blocks stay behind, where their group will look for them.
internal fn Stripe.send_off(edit self, _stripe: Int, trip: Trip) -> Parcel? {
  spec from = (old self).slot_for(trip.file)

  // The file's bytes and blocks all leave with it, or none do, and nobody has its lock.
  claim if result is some(Parcel { luggage, .. }) {
    (old self).has_contents(trip.file)
      and (old self).is_open(from, :exclusive)
      and luggage.bytes() == (old self).bytes_in(from.slot)
      and every slot: Size {
        @bytes_in(slot) == if slot == from.slot { [] } else { (old self).bytes_in(slot) }
      }
  } else {
    identical(self, old self)
  }

  claim if result is some(Parcel { luggage, .. }) {
    every block: Block {
      @owners(block) + luggage.owners(block) == (old self).owners(block)
    }
  }

  claim if result is some(Parcel { luggage, .. }) {
    luggage.role == (old self).role_in(from.slot)
      and @has_only_set_role(old self, from.slot, :ordinary(none))
  }

  claim @seated == old @seated or ((old self).is_seated(trip.file) and @seated is none)

  // The stripe keeps the parcel, and it doesn't take another's place.
  claim if result is some(parcel) {
    parcel.trip == trip
      and not (old @parcels).has(trip.file.key())
      and @has_only_kept(old self, trip.file, parcel)
  }

  file = trip.file
  contents = try @contents_of(file)
  if not @node(contents).lock.is_idle() or @inode(contents).pins > 0 { return none }
  if @parcels.has(file.key()) { return none }
  @stand(file)
  if contents == file { @inode(file).away = trip.to }
  var tail = replace(edit @inode(contents).tail, Tail {})
  @pass_over_spares(edit tail)
  role = replace(edit @inode(contents).role, :ordinary(none))
  luggage = Luggage { frozen: replace(edit @inode(contents).frozen, []), tail, role }
  parcel = Parcel { trip, luggage: Frozen.of(luggage) }
  @parcels[file.key()] = parcel
  parcel
}

internal fn Stripe.parcel_of(self, _stripe: Int, file: Id) -> Parcel? {
  claim identical(result, @parcels.get(file.key()))

  @parcels.get(file.key())
}

internal fn Stripe.take_in(edit self, _stripe: Int, parcel: Parcel) {
  spec slot = (old self).slot_for(parcel.trip.file).slot

  // A parcel is taken just if its own trip is still booked.
  claim if (old @bookings).get(slot)?.trip == parcel.trip {
    @has_only_booked(old self, slot, Booking { trip: parcel.trip, luggage: parcel.luggage })
  } else {
    identical(@bookings, old @bookings)
  }

  edit booking = @bookings.get(parcel.trip.file.contents_in(@number).slot) else return
  if booking.trip == parcel.trip { booking.luggage = parcel.luggage }
}

internal fn Stripe.forget_parcel(edit self, _stripe: Int, trip: Trip) {
  claim if (old @parcels).get(trip.file.key())?.trip == trip {
    @has_only_kept(old self, trip.file, none)
  } else {
    identical(@parcels, old @parcels)
  }

  key = trip.file.key()
  if @parcels.get(key)?.trip == trip { _ = @parcels.swap_remove(key) }
}

// Puts a file's luggage in its slot, if that has come. It's only copied if it's still shared.
internal fn Stripe.unpack(edit self, _stripe: Int, file: Id) {
  spec to = (old self).slot_for(file)
  spec arrived = (old self).luggage_for(file)

  // That ends the booking, so it can't happen twice.
  claim if arrived is some(luggage) {
    (old self).bytes_in(to.slot) == []
      and @has_only_appended(old self, to, luggage.bytes())
      and @has_only_booked(old self, to.slot, none)
      and @has_contents(file)
  } else {
    identical(self, old self)
  }

  claim if arrived is some(luggage) {
    every block: Block {
      @owners(block) == (old self).owners(block) + luggage.owners(block)
    }
  }

  claim if arrived is some(luggage) { @has_only_set_role(old self, to.slot, luggage.role) }
  claim if file.stripe == @number { @seated == old @seated }

  contents = file.contents_in(@number)
  edit booking = @bookings.get(contents.slot) else return
  if booking.trip.file != file { return }
  luggage = booking.luggage.take() else return
  _ = @bookings.swap_remove(contents.slot)
  if contents == file { @inode(file).away = none } else { @seated = file.key() }
  edit inode = @inode(contents)
  if not inode.frozen.is_empty() or inode.tail.used > 0 or inode.tail.blocks.run.count > 0 {
    panic("a file's contents were moved onto another's")
  }

  Luggage { frozen, tail, role } = luggage.into_owned()
  inode.frozen = frozen
  inode.tail = tail
  inode.role = role
}

internal fn Stripe.cancel_booking(edit self, _stripe: Int, trip: Trip) {
  spec booked = (old self).slot_for(trip.file).slot

  // No luggage goes with it, and no other trip loses its slot.
  claim if identical((old @bookings).get(booked), Booking { trip }) {
    @has_only_booked(old self, booked, none)
  } else {
    identical(@bookings, old @bookings)
  }

  slot = trip.file.contents_in(@number).slot
  if @bookings.get(slot) is some(booking) and booking.trip == trip and booking.luggage is none {
    _ = @bookings.swap_remove(slot)
  }
}
