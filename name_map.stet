// A map from names, for directories that several cores take turns at.
//
// What a change costs there is the cache lines that it has to fetch from another core. So a short
// name is kept in a slot together with its value, and a change writes nothing but slots, not even a
// count. Names that are long, or find no slot, go in an ordinary Map. That also bounds the harm
// from names that were chosen to collide.

part proofs/name_map

// A name is at most this many slots from where its hash points.
const window = 4
const max_slots = 512
const max_short_name = 31

// A short name's bytes, padded with zeros, and its size in the last byte.
type Packed = [u64; 4]

internal type Slot<Value: Plain> {
  packed: Packed,
  text: ProofOnly<Text>,
  pub readonly value: Value,
}
  claim spells(@packed, @text)

internal type NameMap<Value: Plain> {
  slots: List<Slot<Value>?> = [],
  rest: Map<Text, Value> = Map(),
}
  claim @slots.is_empty() or is_table_size(@slots.size)
  // No empty slot lies between a name and its home.
  claim every at in 0..@slots.size { is_findable(@slots, at) }
  // No name is in two places.
  claim has_no_name_twice(@slots)
  claim every at in 0..@slots.size {
    if @slots[at] is some(slot) { not @rest.has(slot.text) }
  }

internal fn NameMap.new() -> NameMap<Value> { NameMap {} }

internal fn NameMap.get(self, name: Str) -> Value? {
  claim identical(result, @value_of(name))

  if pack(name) is some(packed) and @find(packed) is some(at) { return @slots[at]?.value }
  if @rest.is_empty() { none } else { @rest.get(name) }
}

// Makes a name stand for a value, or removes it.
internal fn NameMap.set(edit self, name: Str, value: Value?) {
  claim identical(@value_of(name), value)
  claim every other: Text {
    other == name or identical(@value_of(other), (old self).value_of(other))
  }

  packed = pack(name)
  if packed is some(short) and @find(short) is some(at) {
    match value {
      some(given) => @slots[at] = Slot { packed: short, text: proof_only(name), value: given }
      none => @vacate(at)
    }

    return
  }

  given = value else {
    @rest.swap_remove(name)
    return
  }

  if packed is some(short) and (@rest.is_empty() or not @rest.has(name)) {
    @insert(Slot { packed: short, text: proof_only(name), value: given })
  } else {
    @rest.set(name, given)
  }
}

internal fn NameMap.is_empty(self) -> Bool {
  claim result == every name: Text { @value_of(name) is none }

  @rest.is_empty() and @slots.all(slot => slot is none)
}

// The names in slots, in no order. Those and `other_names` are all of them.
internal fn NameMap.filled_slots(self) -> List<Slot<Value>> { @slots.filter_map(slot => slot) }

internal fn NameMap.other_names(self) -> read Map<Text, Value> { @rest }

internal fn Slot.name(self) -> Text {
  claim result == @text

  var bytes = [u8(0); 32]
  for i, word in @packed { bytes.store_le64(8 * i, word) }
  prove every i in 0..32 { bytes[i] == byte_at(@packed, i) }
  bytes[..bytes[max_short_name]].utf8() else panic("a name was packed wrongly")
}

inline fn pack(name: Str) -> Packed? {
  claim if result is some(packed) { spells(packed, name) } else { name.size > max_short_name }

  if name.size > max_short_name { return none }
  bytes = name.bytes
  proof words_spell(
    bytes,
    word_at(bytes, 0),
    word_at(bytes, 8),
    word_at(bytes, 16),
    word_at(bytes, 24),
  )
  [
    word_at(bytes, 0),
    word_at(bytes, 8),
    word_at(bytes, 16),
    word_at(bytes, 24) | (u64(name.size) << 56),
  ]
}

// Returns eight bytes from `at` on, padded with zeros.
inline fn word_at(bytes: [u8], at: Size) -> u64 {
  claim is_word_at(result, bytes, at)

  left = bytes.size - at
  if left <= 0 { return 0 }
  if left >= 8 { return bytes.load_le64(at) }
  if at == 0 {
    bytes.load_le64_padded()
  } else {
    bytes.load_le64(bytes.size - 8) >> (64 - 8 * left)
  }
}

// Comparing whole arrays would read back, as one vector, words that were only just stored.
inline fn is_same(a: Packed, b: Packed) -> Bool {
  a[0] == b[0] and a[1] == b[1] and a[2] == b[2] and a[3] == b[3]
}

inline fn home(packed: Packed, slots: Size) -> Size {
  claim if slots > 0 { result < slots }

  low = (packed[0] *% 0x9e37_79b9_7f4a_7c15) ^ (packed[1] *% 0xc2b2_ae3d_27d4_eb4f)
  high = (packed[2] *% 0x1656_67b1_9e37_79f9) ^ (packed[3] *% 0xd6e8_feb8_6659_fd93)
  mixed = low ^ high
  Size(((mixed ^ (mixed >> 32)) *% 0x9e37_79b9_7f4a_7c15) >> 48) & (slots - 1)
}

// Brings a position that has gone past either end back among the slots.
inline fn wrap(at: Int, slots: Size) -> Int {
  claim if is_table_size(slots) and -slots <= at < 2 * slots { result == wrapped(at, slots) }

  at & (slots - 1)
}

inline fn NameMap.find(self, packed: Packed) -> Size? {
  claim match result {
    some(at) => at < @slots.size and @slots[at] is some(slot) and slot.packed == packed
    none => every at in 0..@slots.size {
      if @slots[at] is some(slot) { slot.packed != packed }
    }
  }

  if @slots.is_empty() { return none }
  start = home(packed, @slots.size)
  for step in 0..window {
    invariant every passed in 0..@slots.size {
      if wrapped(passed - start, @slots.size) < step {
        @slots[passed] is some(slot) and slot.packed != packed
      }
    }

    at = wrap(start + step, @slots.size)
    if is_same((try @slots[at]).packed, packed) { return at }
  }

  none
}

// Adds a name that isn't there. The slots double whenever a name finds none, up to their limit.
fn NameMap.insert(edit self, slot: Slot<Value>) {
  proved require @value_of(slot.text) is none
  claim @is_with(old self, slot)

  while not @place(slot) {
    invariant @has_same_names(old self)

    if @slots.size == max_slots { return @rest.set(slot.name(), slot.value) }
    spec before = self
    earlier = replace(edit @slots, List.filled(max(2 * @slots.size, window), none))
    for done, moved in earlier {
      invariant every name: Text {
        identical(
          @value_of(name),
          if position(earlier, name) is some(at) and at >= done {
            none
          } else {
            before.value_of(name)
          },
        )
      }

      if moved is some(filled) and not @place(filled) { @rest.set(filled.name(), filled.value) }
    }
  }
}

fn NameMap.place(edit self, slot: Slot<Value>) -> Bool {
  proved require @value_of(slot.text) is none
  claim if result { @is_with(old self, slot) } else { identical(self, old self) }

  if @slots.is_empty() { return false }
  start = home(slot.packed, @slots.size)
  for step in 0..window {
    invariant every passed in 0..@slots.size {
      if wrapped(passed - start, @slots.size) < step { @slots[passed] is not none }
    }

    edit place = @slots[wrap(start + step, @slots.size)]
    if place is none {
      place = slot
      return true
    }
  }

  false
}

// Empties a slot, and moves back each later name that would be cut off from its home.
fn NameMap.vacate(edit self, at: Size) {
  proved require at < @slots.size and @slots[at] is not none
  claim every name: Text {
    identical(
      @value_of(name),
      if is_at(old @slots, at, name) { none } else { (old self).value_of(name) },
    )
  }

  size = @slots.size
  var gap = at, distance = 1
  @slots[gap] = none
  while distance < window and @slots[wrap(gap + distance, size)] is some(later) {
    invariant @slots.size == size
      and 0 <= gap < size
      and 1 <= distance <= window
      and @slots[gap] is none
    invariant every other in 0..size { is_findable_but_for(@slots, other, gap, distance) }
    invariant has_no_name_twice(@slots)
    invariant every other in 0..size {
      if @slots[other] is some(slot) { not @rest.has(slot.text) }
    }

    invariant every name: Text {
      identical(
        value_in(@slots, name),
        if is_at(old @slots, at, name) { none } else { value_in(old @slots, name) },
      )
    }

    next = wrap(gap + distance, size)
    if wrap(next - home(later.packed, size), size) >= distance {
      proof swapping_keeps_names(@slots, gap, next)
      @slots.swap(gap, next)
      (gap, distance) = (next, 1)
    } else {
      distance += 1
    }
  }
}

// What a name stands for, wherever it's kept.
internal spec fn NameMap.value_of(self, name: Str) -> Value? {
  value_in(@slots, name) else @rest.get(name)
}
