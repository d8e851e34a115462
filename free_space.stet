// One allocation group's record of which of its blocks are free.

part proofs/free_space

// How far a search for a long run goes, in words of the bitmap.
const words_to_seek = 128

// Blocks that are next to each other, numbered from the start of their group.
internal data Run { start: Size, count: Size }

// Each bit of `words` is set if its block is free. A search starts at `cursor`, where the last one
// ended, so that a growing file gets neighboring blocks and the full ones aren't scanned again.
internal type FreeSpace { words: List<u64>, cursor: Size = 0, pub readonly free_blocks: Size = 0 }
  claim @free_blocks == count_set(@words)

internal fn FreeSpace.new(blocks: Size) -> FreeSpace {
  claim every block: Int { result.is_free(block) == (0 <= block < blocks) }
  claim result.free_blocks == blocks

  var space = FreeSpace { words: List.filled(blocks.ceil_div(64), u64(0)) }
  space.give_back(Run { start: 0, count: blocks })
  space
}

// Takes the next free block, and the free ones that directly follow it, up to `most` in all.
internal fn FreeSpace.take_run(edit self, most: Size) -> Run {
  require most > 0, @free_blocks > 0

  // Those blocks were all free, and are now the only ones that have stopped being so.
  claim 1 <= result.count <= most
  claim (old self).is_with(self, result)

  start = @next_free_block()
  limit = min(start + most, @words.size * 64)
  var end = start
  while end < limit {
    // The blocks from `start` to `end` have been taken, and no others.
    invariant start <= end <= limit and has_more_set(old @words, @words, start, end)

    edit word = @words[end / 64]
    count = min(ones_from(word, end % 64), limit - end)
    if count == 0 { break }
    word &= ~bits(end % 64, count)
    end += count
  }

  proof counts_differ_by_run(old @words, @words, start, end)
  @cursor = end % (@words.size * 64)
  @free_blocks -= end - start
  Run { start, count: end - start }
}

// Moves the cursor past short holes, to `count` free blocks in a row, if it finds them nearby.
internal fn FreeSpace.seek_run(edit self, count: Size) {
  require count > 0

  claim identical(self, FreeSpace { ..old self, cursor: @cursor })

  wanted = min(count, 64)
  var index = @cursor / 64, starts = @words[index] & (~u64(0) <<% (@cursor % 64))
  for _ in 0..words_to_seek {
    // Each bit that's left starts a run of `length` free blocks.
    var length = 1
    while length < wanted {
      shift = min(length, wanted - length)
      starts &= starts >> shift
      length += shift
    }

    if starts != 0 {
      @cursor = index * 64 + starts.trailing_zeros()
      return
    }

    index = if index + 1 == @words.size { 0 } else { index + 1 }
    starts = @words[index]
  }
}

internal fn FreeSpace.give_back(edit self, run: Run) {
  // None of those blocks was free, and they're the only ones that have become so.
  claim @is_with(old self, run)

  end = run.start + run.count
  var at = run.start
  while at < end {
    invariant run.start <= at <= end and has_more_set(@words, old @words, run.start, at)

    count = min(64 - at % 64, end - at)
    freed = bits(at % 64, count)
    edit word = @words[at / 64]
    if (word & freed) != 0 { panic("a block was freed twice") }
    word |= freed
    at += count
  }

  proof counts_differ_by_run(@words, old @words, run.start, end)
  @free_blocks += run.count
}

// Returns the first free block from the cursor on, going around the end of the group if need be.
fn FreeSpace.next_free_block(self) -> Size {
  claim @is_free(result)

  var index = @cursor / 64
  ahead = @words[index] >> (@cursor % 64)
  if ahead != 0 { return @cursor + ahead.trailing_zeros() }
  for _ in 0..@words.size {
    index = if index + 1 == @words.size { 0 } else { index + 1 }
    if @words[index] != 0 { return index * 64 + @words[index].trailing_zeros() }
  }

  panic("the count of free blocks disagrees with the bitmap")
}

// Returns a word with `count` bits set, from bit `first` up.
fn bits(first: Int, count: Int) -> u64 {
  require first >= 0, count >= 1, first + count <= 64

  claim every k in 0..64 { has_bit(result, k) == (first <= k < first + count) }

  (~u64(0) >> (64 - count)) << first
}

// Counts the set bits in a row, from bit `first` up.
inline fn ones_from(word: u64, first: Int) -> Int {
  require 0 <= first < 64

  claim 0 <= result <= 64 - first and not has_bit(word, first + result)
  claim every k in 0..64 {
    if first <= k < first + result { has_bit(word, k) }
  }

  (~(word >> first)).trailing_zeros()
}

internal spec fn FreeSpace.is_free(self, block: Int) -> Bool { is_set(@words, block) }

internal spec fn Run.has(self, block: Int) -> Bool { @start <= block < @start + @count }

// Whether the free blocks are those of `fewer` and those of `run`, which have none in common.
internal spec fn FreeSpace.is_with(self, fewer: FreeSpace, run: Run) -> Bool {
  @free_blocks == fewer.free_blocks + run.count and every block: Int {
    Int(@is_free(block)) == Int(fewer.is_free(block)) + Int(run.has(block))
  }
}
