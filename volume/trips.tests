import cores
import sim

const far_stripe = first_file_stripe + 40

with Volume = format(roomy)

// The last step that a thread has taken of a trip.
type Progress = booked | sent_off | taken_in | forgotten | unpacked

// Takes the first steps of `travel`, as a thread that then stalls or is stopped would.
fn Trip.go_until(self, last: Progress) {
  if last is :booked { return }
  parcel = Volume.send_off(@from, self) else panic("the file was in use")
  if last is :sent_off { return }
  Volume.take_in(@to, parcel)
  if last is :taken_in { return }
  Volume.forget_parcel(@from, self)
  if last is :unpacked { Volume.unpack(@to, @file) }
}

// Books a trip to the far stripe, or takes the file there and books its way home.
fn File.book_trip(self, is_homeward: Bool) -> Trip {
  if is_homeward { expect move_contents(@id, @id.stripe, far_stripe) }
  (from, to) = if is_homeward { (far_stripe, Int(@id.stripe)) } else { (@id.stripe, far_stripe) }
  Volume.book(to, @id, from) else panic("there was no room")
}

// Takes the steps that a thread still owes once it has tried to send the contents off.
fn Trip.end(self) {
  for step in Step.all[1..] { take_step(self, step) }
}

fn file_with(text: Str) -> File {
  var session = Session.new()
  file = session.create("/fx")
  session.append(file, text)
  file
}

// Closes and removes the file, which has to leave no block, seat or parcel behind.
fn expect_only(take file: File, text: Str) {
  id = file.id
  file.close()
  expect Session.new().text_of("/fx") == text
  Session.new().expect_all_freed_by_removing(["/fx"])
  for stripe in first_file_stripe..first_group_stripe {
    expect Volume.parcel_of(stripe, id) is none
    expect Volume.can_take_in(stripe, Id { ..id, stripe: root_stripe })
  }
}

test "wherever a trip stalls, other threads use the file without waiting for it" {
  file = file_with("a few blocks")
  trip = file.book_trip(is_homeward: each(false, true))
  trip.go_until(each(Progress.all))

  var other = Session.new()
  opened = other.open("/fx")
  match each(0..3) {
    0 => expect opened.size() == 12
    1 => expect other.read(opened) == "a few blocks".bytes
    else => {}
  }

  expect other.append(opened, ", and more") == 12
  opened.close()
  expect take_wait_report().rows == []

  trip.end()
  expect_only(file, "a few blocks, and more")
}

test "wherever a trip's thread is stopped, its steps leave the file whole and lose no seat" {
  file = file_with("a few blocks")
  (trip, last) = (file.book_trip(is_homeward: each(false, true)), each(Progress.all))
  trip.go_until(last)
  trip.end()
  expect Volume.file_size(if last is :booked { trip.from } else { trip.to }, file.id) == 12
  if each(false, true) { trip.end() }  // A cleanup that's interrupted runs again.
  expect_only(file, "a few blocks")
}

// A trip has five steps, even if it's called off. The close fetches a file that's away by a second
// trip. Opening, locking, unlocking and closing are a step each.
test "a thread that's stopped after any step has the contents that it sent taken in"
    with Fuse = Countdown {} {
  is_called_off = each(false, true)
  all_steps = if is_called_off { 9 } else { 12 }
  steps = each(0..=all_steps)
  file_with("a few blocks").close()
  is_stopped = with Volume = Stopper {} {
    is_stopped_after(steps, () => {
      session = Session.new()
      file = session.open("/fx")
      _locked = if is_called_off { some(session.lock_file(file)) } else { none }
      _ = move_contents(file.id, file.id.stripe, far_stripe)
    })
  }

  // No other thread has come along to finish the trip.
  expect is_stopped == (steps < all_steps)
  expect after Volume.send_off returned some(sent) {
    Volume.unpack(sent.trip.to, sent.trip.file) called
      and any Volume.take_in(stripe, parcel) returned _ {
        stripe == sent.trip.to and parcel.trip == sent.trip
      }
  }

  expect_only(Session.new().open("/fx"), "a few blocks")
}

test "a delivery that comes late changes nothing, even if the file is on the same way again" {
  file = file_with("old")
  first = file.book_trip(is_homeward: false)
  late = Volume.send_off(first.from, first) else panic("the file was in use")
  first.end()
  var session = Session.new()
  session.append(file, " and new")
  expect move_contents(file.id, first.to, first.from)

  second = file.book_trip(is_homeward: false)
  second.go_until(each(Progress.all))
  Volume.take_in(first.to, late)
  Volume.forget_parcel(first.from, first)
  Volume.cancel_booking(first.to, first)
  Volume.unpack(first.to, file.id)
  second.end()
  expect_only(file, "old and new")
}

test "a seat that's booked goes to no other file" {
  file = file_with("a few blocks")
  var session = Session.new()
  other = session.create("/other")
  trip = Volume.book(other.id.stripe, file.id, file.id.stripe) else panic("there was no room")
  trip.go_until(each(Progress.all))
  session.append(other, "its own")
  expect Volume.stripe_of_contents(other.id.stripe, other.id) != trip.to
  expect session.read(other) == "its own".bytes

  trip.end()
  other.close()
  session.remove("/other")
  expect_only(file, "a few blocks")
}

test "a file that's opened during its last close keeps every record, whichever way it goes" {
  closing = file_with("first")
  expect move_contents(closing.id, closing.id.stripe, far_stripe)
  id = closing.id
  closing.cancel_cleanup()
  simulate(only: [], () => cores.each(3, thread => {
    if thread == 0 { return release(id, :handle) }
    var session = Session.new()
    file = session.open("/fx")
    expect file.size() >= 5
    at = session.append(file, "again")
    expect session.read(file, 0, at + 5) == ("first" + "again".repeat(at / 5)).bytes
  }))

  expect_only(Session.new().open("/fx"), "firstagainagain")
}

test "a trip needs no memory for a file's bytes or extents, so a small limit doesn't stop it" {
  with Volume = format(Device { groups: 1, blocks_per_group: 300, block_size: 1 << 16 }) {
    file = file_with("x".repeat(300 << 16))
    expect tasks.isolated(tasks.Limits { memory: 5000 }, () => {
      move_contents(file.id, file.id.stripe, far_stripe)
        and move_contents(file.id, far_stripe, file.id.stripe)
    })

    expect file.size() == 300 << 16
  }
}

test "a file's role goes with it on a trip, wherever that stalls" {
  with Volume = format(roomy) {
    file = file_with("old")
    var session = Session.new()
    feed = session.open_feed("/fx", "/", 10)
    trip = file.book_trip(is_homeward: false)
    trip.go_until(each(Progress.all))
    match each(0..3) {
      0 => expect session.append(file, "x") fails :in_use
      1 => expect session.remove("/fx") fails :in_use
      else => {}
    }

    feed.close()
    expect session.append(file, "er") == 3
    trip.end()
    expect_only(file, "older")
  }
}
