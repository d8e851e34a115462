// The terms for claims about what's in a file.

part of groupfs

spec fn Tail.bytes(self) -> [u8] { @memory[..@used] }

spec fn frozen_bytes(extents: [Extent]) -> [u8] { extents.flat_map(extent => extent.bytes[..]) }

// What `finish_append` is given to add after the file's last block.
spec fn new_bytes(frozen: [Extent], tail: Tail?) -> [u8] {
  if tail is some(last) { frozen_bytes(frozen) + last.bytes() } else { [] }
}

// The contents of the file that's in a slot. Other kinds of node have none.
spec fn Stripe.bytes_in(self, slot: Int) -> [u8] {
  if @inode_in(slot) is some(inode) { frozen_bytes(inode.frozen) + inode.tail.bytes() } else { [] }
}

// Whether one file has grown by some bytes, and all the others are as they were.
spec fn Stripe.has_only_appended(self, was: Stripe, file: Id, added: [u8]) -> Bool {
  every slot: Size {
    @bytes_in(slot)
      == if slot == file.slot { was.bytes_in(slot) + added } else { was.bytes_in(slot) }
  }
}

spec fn block_count(runs: [Blocks]) -> Int { runs.sum(blocks => blocks.run.count) }

spec fn has_appended() -> Bool {
  Volume.try_append returned :appended(_)
    or Volume.try_feed returned some(:done(_))
    or Volume.finish_append returned _
}

// Stands for the slot that a file's contents have, if they're in this stripe.
spec fn Stripe.slot_for(self, file: Id) -> Id {
  if file.stripe == @number { file } else { Id { ..file, slot: guest_slot } }
}

spec fn Luggage.bytes(self) -> [u8] { frozen_bytes(@frozen) + @tail.bytes() }

// The luggage that has come to this stripe for a file, and isn't unpacked yet.
spec fn Stripe.luggage_for(self, file: Id) -> Frozen<Luggage>? {
  booking = try @bookings.get(@slot_for(file).slot)
  if booking.trip.file == file { booking.luggage } else { none }
}

// Whether one slot has this booking, and all the others have what they had.
spec fn Stripe.has_only_booked(self, was: Stripe, slot: Size, booking: Booking?) -> Bool {
  identical(@bookings.get(slot), booking) and every other: Size {
    other == slot or identical(@bookings.get(other), was.bookings.get(other))
  }
}

// Whether one file has this parcel, and all the others have what they had.
spec fn Stripe.has_only_kept(self, was: Stripe, file: Id, parcel: Parcel?) -> Bool {
  identical(@parcels.get(file.key()), parcel) and every other: Size {
    other == file.key() or identical(@parcels.get(other), was.parcels.get(other))
  }
}

// Whether a trip has got a new number, and a slot here that no other had.
spec fn Stripe.has_newly_booked(self, was: Stripe, trip: Trip) -> Bool {
  slot = was.slot_for(trip.file).slot
  trip.to == @number
    and trip.number == @trips_booked > was.trips_booked
    and not was.bookings.has(slot)
    and @has_only_booked(was, slot, Booking { trip })
}

spec fn was_found(parcel: Parcel) -> Bool {
  any Volume.parcel_of returned some(found) { identical(found, parcel) }
}

spec fn was_taken_in(parcel: Parcel) -> Bool {
  any Volume.take_in(stripe, given) returned _ {
    stripe == parcel.trip.to and identical(given, parcel)
  }
}
