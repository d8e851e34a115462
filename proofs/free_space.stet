// The terms and lemmas behind the claims in free_space.stet.

part of free_space

spec fn is_set(words: [u64], bit: Int) -> Bool {
  0 <= bit < 64 * words.size and has_bit(words[bit / 64], bit % 64)
}

spec fn count_set(words: [u64]) -> Int { count_below(words, 64 * words.size) }

spec fn count_below(words: [u64], end: Int) -> Int {
  claim if words.all(word => word == 0) { result == 0 }

  if end <= 0 { 0 } else { count_below(words, end - 1) + Int(is_set(words, end - 1)) }
}

// Whether the bits from `start` to `end` are set only in `more`, and the rest are the same in both.
spec fn has_more_set(more: [u64], fewer: [u64], start: Int, end: Int) -> Bool {
  more.size == fewer.size
    and (start == end or end <= 64 * more.size)
    and every bit in 0..64 * more.size {
      if start <= bit < end {
        is_set(more, bit) and not is_set(fewer, bit)
      } else {
        is_set(more, bit) == is_set(fewer, bit)
      }
    }
}

proof fn counts_differ_by_run(more: [u64], fewer: [u64], start: Int, end: Int) {
  require 0 <= start <= end, has_more_set(more, fewer, start, end)

  claim count_set(more) == count_set(fewer) + end - start

  prove every limit in 0..=64 * more.size {
    count_below(more, limit) == count_below(fewer, limit) + min(end, limit) - min(start, limit)
  }
}
