// The terms and lemmas behind the claims in name_map.stet.

part of name_map

spec fn byte_of(word: u64, k: Int) -> u8 {
  require 0 <= k < 8

  u8.wrap(word >> (8 * k))
}

spec fn byte_at(packed: Packed, at: Int) -> u8 {
  require 0 <= at < 32

  byte_of(packed[at / 8], at % 8)
}

spec fn is_word_at(word: u64, bytes: [u8], at: Int) -> Bool {
  every k in 0..8 { byte_of(word, k) == (bytes.get(at + k) else 0) }
}

spec fn spells(packed: Packed, name: [u8]) -> Bool {
  opaque

  claim if result { name.size <= max_short_name }

  name.size <= max_short_name
    and byte_at(packed, max_short_name) == name.size
    and every at in 0..max_short_name { byte_at(packed, at) == (name.get(at) else 0) }
}

proof fn words_spell(name: [u8], a: u64, b: u64, c: u64, d: u64) {
  require name.size <= max_short_name
  require is_word_at(a, name, 0),
    is_word_at(b, name, 8),
    is_word_at(c, name, 16),
    is_word_at(d, name, 24)

  claim spells([a, b, c, d | (u64(name.size) << 56)], name)
}

// Two names are packed alike only if they're the same.
proof fn packing_is_exact(a: Packed, a_name: [u8], b: Packed, b_name: [u8]) {
  about spells(a, a_name), spells(b, b_name)

  require spells(a, a_name), spells(b, b_name)

  claim (a[0] == b[0] and a[1] == b[1] and a[2] == b[2] and a[3] == b[3]) == (a_name == b_name)
}
