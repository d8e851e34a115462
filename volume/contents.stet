// Appending to files, and reading them.
//
// The device only has memory behind the blocks that are in use, and that memory is kept with the
// file that has them. So an append that needs no blocks is one visit, to its file's seat.
//
// A file only grows, so only its last extent ever changes. The others are frozen, and a reader
// copies them with no lock and no latch.

part of groupfs

// The most bytes in an extent, unless a single block is larger. A visit copies no more than that.
const max_extent = 32 << 10

// A file's first extent gets this much memory to begin with, and grows fourfold.
const least_memory = 64

// Later extents are cleared this far ahead of the appends. Leaving a latch waits for every store
// before it, so it's cheaper to take a page's cache misses together than a few at each append.
const write_ahead = 4096

// Each one-step append fetches this many cache lines of what will be cleared next.
const lines_to_fetch = 4
const cache_line = 64

// An append of this many bytes has enough misses of its own, and clears nothing.
const long_record = 1024

// The most extents that a read or a release handles in one visit, so that no latch is held for
// long.
const extents_per_visit = 64

// Some of a file's blocks, with the bytes that are in them. `offset` is where those are in the
// file.
data Extent { offset: Size, blocks: Blocks, bytes: Frozen<List<u8>> }

// A file's last extent. `capacity` is how many bytes its blocks can hold, including the spare ones.
// The file's bytes are the first `used` of `memory`, which grows up to that. If `is_lent`, its
// group has the slot among its borrowers.
type Tail {
  memory: List<u8> = [],
  used: Size = 0,
  capacity: Size = 0,
  offset: Size = 0,
  blocks: Blocks = no_blocks,
  is_lent: Bool = false,
}
  claim @used <= @memory.size

// Where a file ends, how many more bytes its last used block has room for, its tail's blocks and
// its role.
data Ending { size: Size, room: Size, blocks: Blocks, role: Role }

// What a read has to copy: `frozen` from offset `at` on, and then `rest`. If there are more extents
// than one visit handles, that's fewer than the `count` bytes that the read will return.
data Reading { count: Size, frozen: List<Extent> = [], rest: List<u8> = [] }

type AppendAttempt = appended(Size) | needs_blocks | needs_seat | busy | refused(Problem)

// Adds bytes to the end of a file, and returns the offset of the first. They all appear at once,
// and a call that fails adds none.
pub inline fn Session.append(edit self, file: File, bytes: [u8]) -> ignorable Size fails Problem
    uses Volume, tasks, Clock {
  require file.id.volume == @root.volume

  @calls += 1
  if @device.latency == 0s
      and @calls < @looks.next
      and Volume.try_append(@likely_stripe(file.id), file.id, @group, bytes, @may_move())
        is :appended(offset) {
    return offset
  }

  @append_slowly(file, bytes)
}

fn Session.append_slowly(edit self, file: File, bytes: [u8]) -> Size {
  // Whichever way it goes, it's for the same bytes, and it adds them once.
  claim before Session.append_under_lock(_, target, added) {
    not has_appended() and target.id == file.id and added == bytes
  }

  if @device.latency > 0s {
    // A refusal for the file's role needs no wait. A file that's found away from home has its seat.
    stripe = @likely_stripe(file.id)
    role = Volume.role_of(stripe, file.id)
    if (role else role_of(file.id)).refusal() is some(problem) { fail problem }
    if role is none or stripe == file.id.stripe { @find_seat(file.id) }
    return @append_under_lock(file, bytes)
  }

  for _ in 0..quick_tries {
    stripe = @likely_stripe(file.id)
    var timer = @start_timer()
    timer.enter(stripe)
    attempt = Volume.try_append(stripe, file.id, @group, bytes, @may_move())
    @sign_in(timer, _ => :file(file.path))
    match attempt {
      :appended(offset) => return offset
      :refused(problem) => fail problem
      :needs_blocks => break
      :needs_seat => @find_seat(file.id)
      :busy => @wait_until_free(file.id.contents_in(stripe), :exclusive, :file(file.path))
    }
  }

  @append_under_lock(file, bytes)
}

fn Session.append_under_lock(edit self, file: File, bytes: [u8]) -> Size {
  // Under the lock, it found an ordinary file.
  claim before Volume.finish_append {
    any Session.lock_file returned (_, found) { found.role is :ordinary(_) }
  }

  (held, ending) = @lock_file(file)
  if ending.role.refusal() is some(problem) { fail problem }
  @append_and_unlock(held, ending, bytes)
}

fn Session.append_and_unlock(edit self, take held: Held, ending: Ending, bytes: [u8]) -> Size {
  // A lender's lock is held until the loan is in the tail, where the group can find it.
  claim before Volume.finish_append {
    after Volume.lend returned _ { Volume.unlock never called }
  }

  claim before Volume.finish_append(_, _, _, _, tail) {
    if tail is some(last) { last.is_lent == (Volume.lend called) }
  }

  claim if succeeds {
    after Volume.finish_append returned some(freed) { is_given_back(freed) }
  }

  id = held.id
  unwritten = LooseBlocks { file: id }
  head = bytes.first_items(ending.room)
  var taken = List<Blocks>(), lender: Held? = none
  if head.size < bytes.size {
    needed = (bytes.size - head.size).ceil_div(@device.block_size)
    lender = @allocate(id, ending.blocks, needed, edit taken)
  }

  var frozen = List<Extent>(), tail: Tail? = none, done = head.size
  for number, blocks in taken {
    invariant done == min(bytes.size, head.size + block_count(taken[..number]) * @device.block_size)
    invariant head + new_bytes(frozen, tail) == bytes[..done]
    invariant tail is not none or frozen.is_empty()

    if tail.take() is some(full) { frozen.push(full.freeze()) }
    capacity = blocks.run.count * @device.block_size
    piece = bytes[done..].first_items(capacity)
    tail = Tail.new(ending.size + done, blocks, capacity, piece)
    done += piece.size
  }

  if edit tail is some(last) { last.is_lent = lender is not none }
  @wait_for_device()
  passed_over = Volume.finish_append(id.stripe, id, head, frozen, tail)
  unwritten.cancel_cleanup()
  held.cancel_cleanup()
  if take passed_over is some(freed) { finish(:give_back(freed)) }
  ending.size
}

// Returns up to `most` of a file's bytes, from offset `at` on. There are fewer if the file ends
// first.
pub fn Session.read(self, file: File, at: Size = 0, most: Size = Size.largest()) -> List<u8>
    uses Volume, tasks, Clock {
  require file.id.volume == @root.volume

  var reading = @start_read(file, at, most)
  @wait_for_device()
  if reading.frozen.is_empty() { return reading.rest }

  count = reading.count
  var bytes = List<u8>()
  bytes.reserve(count)
  loop {
    for extent in reading.frozen {
      bytes.extend(extent.bytes[at + bytes.size - extent.offset..].first_items(count - bytes.size))
    }

    bytes.extend(reading.rest)
    if bytes.size == count { return bytes }
    reading = @start_read(file, at + bytes.size, count - bytes.size)
  }
}

fn Session.start_read(self, file: File, at: Size, most: Size) -> Reading {
  var timer = Timer.start()
  reading = visit_contents(file.id, @likely_stripe(file.id), stripe => {
    timer.enter(stripe)
    Volume.start_read(stripe, file.id, at, most)
  })

  timer.leave_with_copy(reading.rest.size + bytes_per_item * reading.frozen.size)
  @sign_in(timer, _ => :file(file.path))
  reading
}

pub fn File.size(self) -> Size uses Volume, Clock {
  ask_contents(@id, stripe => Volume.file_size(stripe, @id))
}

// Asks the stripe that has a file's contents, in steps that are timed.
fn ask_contents<T>(file: Id, ask: fn(Size) -> T?) -> T {
  var timer = Timer.start()
  answer = visit_contents(file, file.stripe, stripe => {
    timer.enter(stripe)
    ask(stripe)
  })

  timer.sign_in_unnamed()
  answer
}

fn Tail.new(offset: Size, blocks: Blocks, capacity: Size, first_bytes: [u8]) -> Tail {
  claim result.bytes() == first_bytes

  var tail = Tail { offset, blocks, capacity }

  // Most files stay small, so the first extent only gets memory as it needs it.
  if offset > 0 { tail.memory.reserve_exact(min(capacity, max_extent)) }
  tail.add(first_bytes)
  tail
}

fn Tail.end(self) -> Size { @offset + @used }

// Adds bytes that fit in the tail's blocks.
inline fn Tail.add(edit self, bytes: [u8]) {
  claim @bytes() == (old self).bytes() + bytes

  end = @used + bytes.size
  if end <= @memory.size { @memory[@used..end].copy_from(bytes) } else { @grow_with(bytes) }
  @used = end
}

fn Tail.grow_with(edit self, bytes: [u8]) {
  end = @used + bytes.size
  wanted = if @offset == 0 {
    max(least_memory, 4 * @memory.size)
  } else if bytes.size < long_record {
    end + write_ahead
  } else {
    end
  }

  size = wanted.clamp(end, @capacity)
  @memory.truncate(@used)
  if @offset == 0 { @memory.reserve_exact(size - @used) }
  @memory.extend(bytes)
  @memory.grow_to(size, 0)
}

// How many more bytes the last block that's in use has room for.
fn Tail.room(self, block_size: Size) -> Size { @used_blocks(block_size) * block_size - @used }

fn Tail.freeze(take self) -> Extent {
  claim result.bytes[..] == @bytes() and result.blocks == @blocks

  @memory.truncate(@used)
  Extent { offset: @offset, blocks: @blocks, bytes: Frozen.of(take @memory) }
}

// Appends if that needs no wait, and no blocks but spare ones from `group`. Nobody could see a lock
// that's taken and released within one visit, so it's enough that the file's is free.
internal fn Stripe.try_append(
  edit self,
  _stripe: Int,
  file: Id,
  group: Size,
  bytes: [u8],
  wants_seat: Bool,
) -> AppendAttempt {
  spec contents = (old self).slot_for(file)

  claim @has_only_appended(old self, contents, if result is :appended(_) { bytes } else { [] })
  claim if result is not :needs_seat | :refused(_) {
    (result is :busy) == not (old self).is_open(contents, :exclusive)
  }

  claim if result is not :needs_seat {
    (result is :refused(_)) == ((old self).role_in(contents.slot) is not :ordinary(_))
  }

  // It only goes on where the file's contents are, and in the file's own seat if it's asked to.
  claim (result is :needs_seat)
    == (not (old self).has_contents(file) or (wants_seat and not @is_seated(file)))

  @check_volume(file)
  if not @is_seated(file) and (not @has_contents(file) or (not @sit(file) and wants_seat)) {
    return :needs_seat
  }

  edit node = @nodes[if file.stripe == @number { file.slot } else { guest_slot }]
  if node.inode().role.refusal() is some(problem) { return :refused(problem) }
  if not node.lock.is_idle() { return :busy }
  :appended(node.inode().tail.try_add(group, @device.block_size, bytes) else return :needs_blocks)
}

// Adds bytes if they fit in the last used block, or in spare ones from `group`. Returns their
// offset.
inline fn Tail.try_add(edit self, group: Size, block_size: Size, bytes: [u8]) -> Size? {
  room = if @blocks.group == group { @capacity - @used } else { @room(block_size) }
  if bytes.size > room { return none }
  offset = @end()
  @add(bytes)
  for line in 0..lines_to_fetch { @memory.prefetch(@used + write_ahead + cache_line * line) }
  offset
}

// Returns the file's contents, which it locks if it also says where they end, and otherwise pins.
internal fn Stripe.try_lock_file(edit self, stripe: Int, file: Id) -> (Id, Ending?)? {
  claim (result is not none) == (old self).has_contents(file)
  claim if result is some((id, ending)) {
    (old self).contents_of(file) == id
      and (ending is not none) == (old self).is_open(id, :exclusive)
      and (ending is none or @is_held(id, :exclusive))
  }

  contents = try @contents_of(file)
  if @try_lock(stripe, contents, :exclusive) { return (contents, some(@ending(stripe, contents))) }
  @inode(contents).pins += 1
  (contents, none)
}

internal fn Stripe.ending(self, _stripe: Int, file: Id) -> Ending {
  Inode { tail, role, .. } = @inode(file)
  Ending { size: tail.end(), room: tail.room(@device.block_size), blocks: tail.blocks, role }
}

// Adds `head` to the file's last block, and then the new extents, which have all of its loose
// blocks. It also unlocks the file.
//
// If the new tail is on loan, the caller holds its group's lock, and so can give back the spare
// blocks that this returns. Left here, they would break up the group's long runs.
internal fn Stripe.finish_append(
  edit self,
  _stripe: Int,
  file: Id,
  head: [u8],
  take frozen: List<Extent>,
  take tail: Tail?,
) -> Freed? uses tasks {
  claim @has_only_freed(old self, result)
  claim @has_only_appended(old self, file, head + new_bytes(frozen, tail))

  lender = if tail is some(last) and last.is_lent { last.blocks.group } else { none }
  @inode(file).tail.add(head)
  if take tail is some(new_tail) {
    if not is_made_of(@inode(file).loose, frozen, new_tail) {
      panic("an append's extents aren't the blocks that it took")
    }

    var full = replace(edit @inode(file).tail, new_tail)
    @pass_over_spares(edit full)
    edit inode = @inode(file)
    if full.blocks.run.count > 0 { inode.frozen.push(full.freeze()) }
    inode.frozen.append(frozen)
    inode.loose.clear()
  }

  prove @has_only_freed(old self, none)
  @node(file).unlock(:exclusive)
  @take_passed_over(Id.of_group(file.volume, try lender))
}

fn is_made_of(loose: [Blocks], frozen: [Extent], tail: Tail) -> Bool {
  claim if result {
    every block: Block {
      loose.count(blocks => blocks.has(block))
        == frozen.count(extent => extent.blocks.has(block)) + Int(tail.blocks.has(block))
    }
  }

  loose.size == frozen.size + 1
    and loose.last() == tail.blocks
    and every at in 0..frozen.size { loose[at] == frozen[at].blocks }
}

internal fn Stripe.file_size(self, _stripe: Int, file: Id) -> Size? {
  @inode(try @contents_of(file)).tail.end()
}

internal fn Stripe.start_read(self, _stripe: Int, file: Id, at: Size, most: Size) -> Reading? {
  Inode { frozen, tail, .. } = @inode(try @contents_of(file))
  var reading = Reading { count: (tail.end() - at).clamp(0, most) }
  if reading.count == 0 { return reading }
  end = at + reading.count
  if at < tail.offset {
    first = frozen.partition_point(extent => extent.offset <= at) - 1
    wanted = frozen[first..frozen.partition_point(extent => extent.offset < end)]
    reading.frozen = copy wanted.first_items(extents_per_visit)
    if wanted.size > extents_per_visit { return reading }
  }

  if end > tail.offset {
    reading.rest = copy tail.memory[max(at - tail.offset, 0)..end - tail.offset]
  }

  reading
}
