// The terms for claims about feeds, and about files' roles.

part of groupfs

spec fn Stripe.role_in(self, slot: Int) -> Role { @inode_in(slot)?.role else :ordinary(none) }

// Whether one slot has this role, and all the others have what they had.
spec fn Stripe.has_only_set_role(self, was: Stripe, changed: Int, role: Role) -> Bool {
  every slot: Size {
    @role_in(slot) == if slot == changed { role } else { was.role_in(slot) }
  }
}

// Whether a record has gone into a feed's live file, or into the next one.
spec fn has_fed() -> Bool {
  Session.feed_file returned :done(_) or Session.rotate_live returned some(_)
}

// The same, for one file and offset.
spec fn has_fed_at(number: Int, offset: Int) -> Bool {
  (any Session.feed_file(_, _, live, _) returned :done(at) {
    live.number == number and at == offset
  }) or any Session.rotate_live returned some(next) { next.number == number and offset == 0 }
}

spec fn is_within(limit: Int, offset: Int, record: [u8]) -> Bool {
  offset == 0 or record.is_empty() or offset + record.size <= limit
}

spec fn is_not_live(found: Entry?) -> Bool {
  if found is some(entry) { Entry.refuse_if_live(entry) returned _ }
}

// Whether each share and directory that a quick rotation has locked has been let go since.
spec fn holds_no_way_or_end() -> Bool {
  (after Volume.hold_ways returned some((_, _, ways)) {
    Volume.release_ways(ways.lane_stripe, ways) called
  }) and after Volume.try_visit(_, id, mode, _) returned some(_) { is_unlocked(id, mode) }
}
