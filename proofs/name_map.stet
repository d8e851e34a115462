// The terms and lemmas behind the claims in name_map.stet.

part of name_map

spec fn byte_of(word: u64, k: Int) -> u8 {
  require 0 <= k < 8

  u8.wrap(word >> (8 * k))
}

spec fn byte_at(packed: Packed, at: Int) -> u8 {
  require 0 <= at < 32

  byte_of(packed[at / 8], at % 8)
}

spec fn is_word_at(word: u64, bytes: [u8], at: Int) -> Bool {
  every k in 0..8 { byte_of(word, k) == (bytes.get(at + k) else 0) }
}

spec fn spells(packed: Packed, name: [u8]) -> Bool {
  opaque

  claim if result { name.size <= max_short_name }

  name.size <= max_short_name
    and byte_at(packed, max_short_name) == name.size
    and every at in 0..max_short_name { byte_at(packed, at) == (name.get(at) else 0) }
}

proof fn words_spell(name: [u8], a: u64, b: u64, c: u64, d: u64) {
  require name.size <= max_short_name
  require is_word_at(a, name, 0),
    is_word_at(b, name, 8),
    is_word_at(c, name, 16),
    is_word_at(d, name, 24)

  claim spells([a, b, c, d | (u64(name.size) << 56)], name)
}

// Two names are packed alike only if they're the same.
proof fn packing_is_exact(a: Packed, a_name: [u8], b: Packed, b_name: [u8]) {
  about spells(a, a_name), spells(b, b_name)

  require spells(a, a_name), spells(b, b_name)

  claim (a[0] == b[0] and a[1] == b[1] and a[2] == b[2] and a[3] == b[3]) == (a_name == b_name)
}

// The powers of two from `window` to `max_slots`.
spec fn is_table_size(size: Int) -> Bool { size is 4 | 8 | 16 | 32 | 64 | 128 | 256 | 512 }

spec fn wrapped(at: Int, size: Int) -> Int {
  if at < 0 { at + size } else if at >= size { at - size } else { at }
}

spec fn is_at<Value: Plain>(slots: [Slot<Value>?], at: Int, name: Str) -> Bool {
  0 <= at < slots.size and slots[at] is some(slot) and slot.text == name
}

spec fn position<Value: Plain>(slots: [Slot<Value>?], name: Str) -> Int? {
  opaque

  claim match result {
    some(at) => is_at(slots, at, name)
    none => every at in 0..slots.size { not is_at(slots, at, name) }
  }

  slots.find_where(slot => slot is some(filled) and filled.text == name)
}

spec fn value_in<Value: Plain>(slots: [Slot<Value>?], name: Str) -> Value? {
  slots[try position(slots, name)]?.value
}

spec fn has_no_name_twice<Value: Plain>(slots: [Slot<Value>?]) -> Bool {
  every i in 0..slots.size {
    every j in 0..slots.size {
      if i != j and slots[i] is some(a) and slots[j] is some(b) { a.text != b.text }
    }
  }
}

// Whether a search from its home gets to the name in a slot.
spec fn is_findable<Value: Plain>(slots: [Slot<Value>?], at: Int) -> Bool {
  require 0 <= at < slots.size <= max_slots

  slot = slots[at] else return true
  start = home(slot.packed, slots.size)
  steps = wrapped(at - start, slots.size)
  steps < window and every passed in 0..slots.size {
    if wrapped(passed - start, slots.size) < steps { slots[passed] is not none }
  }
}

// The same, but a name that's at least `distance` past `gap` may have that in its way.
spec fn is_findable_but_for<Value: Plain>(
  slots: [Slot<Value>?],
  at: Int,
  gap: Int,
  distance: Int,
) -> Bool {
  require 0 <= at < slots.size <= max_slots

  slot = slots[at] else return true
  start = home(slot.packed, slots.size)
  steps = wrapped(at - start, slots.size)
  steps < window and every passed in 0..slots.size {
    if wrapped(passed - start, slots.size) < steps {
      slots[passed] is not none or (passed == gap and wrapped(at - gap, slots.size) >= distance)
    }
  }
}

// Whether this is the map `before`, with one more name.
spec fn NameMap.is_with(self, before: NameMap<Value>, slot: Slot<Value>) -> Bool {
  every name: Text {
    identical(
      @value_of(name),
      if name == slot.text { some(slot.value) } else { before.value_of(name) },
    )
  }
}

spec fn NameMap.has_same_names(self, other: NameMap<Value>) -> Bool {
  every name: Text { identical(@value_of(name), other.value_of(name)) }
}

proof fn swapping_keeps_names<Value: Plain>(slots: [Slot<Value>?], i: Int, j: Int) {
  require 0 <= i < slots.size, 0 <= j < slots.size, has_no_name_twice(slots)

  spec swapped = slots.with_item_at(i, slots[j]).with_item_at(j, slots[i])
  claim has_no_name_twice(swapped)
  claim every name: Text { identical(value_in(swapped, name), value_in(slots, name)) }
}
