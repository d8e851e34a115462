// A map from names, for directories that several cores take turns at.
//
// What a change costs there is the cache lines that it has to fetch from another core. So a short
// name is kept in a slot together with its value, and a change writes nothing but slots, not even a
// count. Names that are long, or find no slot, go in an ordinary Map. That also bounds the harm
// from names that were chosen to collide.

part proofs/name_map

// A name is at most this many slots from where its hash points.
const window = 4
const max_slots = 512
const max_short_name = 31

// A short name's bytes, padded with zeros, and its size in the last byte.
type Packed = [u64; 4]

internal type Slot<Value: Plain> {
  packed: Packed,
  text: ProofOnly<Text>,
  pub readonly value: Value,
}
  claim spells(@packed, @text)

// The number of slots is zero or a power of two. No empty slot lies between a name and its home.
internal type NameMap<Value: Plain> {
  slots: List<Slot<Value>?> = [],
  rest: Map<Text, Value> = Map(),
}

internal fn NameMap.new() -> NameMap<Value> { NameMap {} }

internal fn NameMap.get(self, name: Str) -> Value? {
  if pack(name) is some(packed) and @find(packed) is some(at) { return @slots[at]?.value }
  if @rest.is_empty() { none } else { @rest.get(name) }
}

// Makes a name stand for a value, or removes it.
internal fn NameMap.set(edit self, name: Str, value: Value?) {
  packed = pack(name)
  if packed is some(short) and @find(short) is some(at) {
    match value {
      some(given) => @slots[at] = Slot { packed: short, text: proof_only(name), value: given }
      none => @vacate(at)
    }

    return
  }

  given = value else {
    @rest.swap_remove(name)
    return
  }

  if packed is some(short) and (@rest.is_empty() or not @rest.has(name)) {
    @insert(Slot { packed: short, text: proof_only(name), value: given })
  } else {
    @rest.set(name, given)
  }
}

internal fn NameMap.is_empty(self) -> Bool { @rest.is_empty() and @slots.all(slot => slot is none) }

// The names in slots, in no order. Those and `other_names` are all of them.
internal fn NameMap.filled_slots(self) -> List<Slot<Value>> { @slots.filter_map(slot => slot) }

internal fn NameMap.other_names(self) -> read Map<Text, Value> { @rest }

internal fn Slot.name(self) -> Text {
  claim result == @text

  var bytes = [u8(0); 32]
  for i, word in @packed { bytes.store_le64(8 * i, word) }
  prove every i in 0..32 { bytes[i] == byte_at(@packed, i) }
  proof unfold spells(@packed, @text)
  bytes[..bytes[max_short_name]].utf8() else panic("a name was packed wrongly")
}

inline fn pack(name: Str) -> Packed? {
  claim if result is some(packed) { spells(packed, name) } else { name.size > max_short_name }

  if name.size > max_short_name { return none }
  bytes = name.bytes
  proof words_spell(
    bytes,
    word_at(bytes, 0),
    word_at(bytes, 8),
    word_at(bytes, 16),
    word_at(bytes, 24),
  )
  [
    word_at(bytes, 0),
    word_at(bytes, 8),
    word_at(bytes, 16),
    word_at(bytes, 24) | (u64(name.size) << 56),
  ]
}

// Returns eight bytes from `at` on, padded with zeros.
inline fn word_at(bytes: [u8], at: Size) -> u64 {
  claim is_word_at(result, bytes, at)

  left = bytes.size - at
  if left <= 0 { return 0 }
  if left >= 8 { return bytes.load_le64(at) }
  if at == 0 {
    bytes.load_le64_padded()
  } else {
    bytes.load_le64(bytes.size - 8) >> (64 - 8 * left)
  }
}

// Comparing whole arrays would read back, as one vector, words that were only just stored.
inline fn is_same(a: Packed, b: Packed) -> Bool {
  a[0] == b[0] and a[1] == b[1] and a[2] == b[2] and a[3] == b[3]
}

inline fn home(packed: Packed, slots: Size) -> Size {
  low = (packed[0] *% 0x9e37_79b9_7f4a_7c15) ^ (packed[1] *% 0xc2b2_ae3d_27d4_eb4f)
  high = (packed[2] *% 0x1656_67b1_9e37_79f9) ^ (packed[3] *% 0xd6e8_feb8_6659_fd93)
  mixed = low ^ high
  Size(((mixed ^ (mixed >> 32)) *% 0x9e37_79b9_7f4a_7c15) >> 48) & (slots - 1)
}

inline fn NameMap.find(self, packed: Packed) -> Size? {
  if @slots.is_empty() { return none }
  start = home(packed, @slots.size)
  for step in 0..window {
    at = (start + step) & (@slots.size - 1)
    if is_same((try @slots[at]).packed, packed) { return at }
  }

  none
}

// Adds a name that isn't there. The slots double whenever a name finds none, up to their limit.
fn NameMap.insert(edit self, slot: Slot<Value>) {
  while not @place(slot) {
    if @slots.size == max_slots { return @rest.set(slot.name(), slot.value) }
    earlier = replace(edit @slots, List.filled(max(2 * @slots.size, window), none))
    for moved in earlier {
      if moved is some(filled) and not @place(filled) { @rest.set(filled.name(), filled.value) }
    }
  }
}

fn NameMap.place(edit self, slot: Slot<Value>) -> Bool {
  if @slots.is_empty() { return false }
  start = home(slot.packed, @slots.size)
  for step in 0..window {
    edit place = @slots[(start + step) & (@slots.size - 1)]
    if place is none {
      place = slot
      return true
    }
  }

  false
}

// Empties a slot, and moves back each later name that would be cut off from its home.
fn NameMap.vacate(edit self, at: Size) {
  mask = @slots.size - 1
  var gap = at, distance = 1
  @slots[gap] = none
  while distance < window and @slots[(gap + distance) & mask] is some(later) {
    next = (gap + distance) & mask
    if (next - home(later.packed, @slots.size)) & mask >= distance {
      @slots.swap(gap, next)
      (gap, distance) = (next, 1)
    } else {
      distance += 1
    }
  }
}
