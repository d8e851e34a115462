// One allocation group's record of which of its blocks are free.

// How far a search for a long run goes, in words of the bitmap.
const words_to_seek = 128

// Blocks that are next to each other, numbered from the start of their group.
internal data Run { start: Size, count: Size }

// Each bit of `words` is set if its block is free. A search starts at `cursor`, where the last one
// ended, so that a growing file gets neighboring blocks and the full ones aren't scanned again.
internal type FreeSpace { words: List<u64>, cursor: Size = 0, pub readonly free_blocks: Size = 0 }

internal fn FreeSpace.new(blocks: Size) -> FreeSpace {
  var space = FreeSpace { words: List.filled(blocks.ceil_div(64), u64(0)) }
  space.give_back(Run { start: 0, count: blocks })
  space
}

// Takes the next free block, and the free ones that directly follow it, up to `most` in all.
internal fn FreeSpace.take_run(edit self, most: Size) -> Run {
  require most > 0, @free_blocks > 0

  start = @next_free_block()
  limit = min(start + most, @words.size * 64)
  var end = start
  while end < limit {
    edit word = @words[end / 64]
    count = min((~(word >> (end % 64))).trailing_zeros(), limit - end)
    if count == 0 { break }
    word &= ~bits(end % 64, count)
    end += count
  }

  @cursor = end % (@words.size * 64)
  @free_blocks -= end - start
  Run { start, count: end - start }
}

// Moves the cursor past short holes, to `count` free blocks in a row, if it finds them nearby.
internal fn FreeSpace.seek_run(edit self, count: Size) {
  require count > 0

  wanted = min(count, 64)
  var index = @cursor / 64, starts = @words[index] & (~u64(0) <<% (@cursor % 64))
  for _ in 0..words_to_seek {
    // Each bit that's left starts a run of `length` free blocks.
    var length = 1
    while length < wanted {
      shift = min(length, wanted - length)
      starts &= starts >> shift
      length += shift
    }

    if starts != 0 {
      @cursor = index * 64 + starts.trailing_zeros()
      return
    }

    index = if index + 1 == @words.size { 0 } else { index + 1 }
    starts = @words[index]
  }
}

internal fn FreeSpace.give_back(edit self, run: Run) {
  end = run.start + run.count
  var at = run.start
  while at < end {
    count = min(64 - at % 64, end - at)
    freed = bits(at % 64, count)
    edit word = @words[at / 64]
    if (word & freed) != 0 { panic("a block was freed twice") }
    word |= freed
    at += count
  }

  @free_blocks += run.count
}

// Returns the first free block from the cursor on, going around the end of the group if need be.
fn FreeSpace.next_free_block(self) -> Size {
  var index = @cursor / 64
  ahead = @words[index] >> (@cursor % 64)
  if ahead != 0 { return @cursor + ahead.trailing_zeros() }
  for _ in 0..@words.size {
    index = if index + 1 == @words.size { 0 } else { index + 1 }
    if @words[index] != 0 { return index * 64 + @words[index].trailing_zeros() }
  }

  panic("the count of free blocks disagrees with the bitmap")
}

// Returns a word with `count` bits set, from bit `first` up.
fn bits(first: Int, count: Int) -> u64 {
  require first >= 0, count >= 1, first + count <= 64

  (~u64(0) >> (64 - count)) << first
}
