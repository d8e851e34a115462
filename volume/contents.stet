// Appending to files, and reading them.
//
// A file only grows, and its size moves once the new bytes are on the device. So the bytes below
// the size never change, and a read needs no lock.

part of groupfs

// The most bytes that are copied in one visit to a group's stripe, so that its latch is never held
// for long.
const max_piece = 64 << 10

// Some bytes that are next to each other on the device. `at` counts from the start of their group.
data Piece { group: Id, at: Size, size: Size }

// Where a file ends, and how many more bytes its blocks have room for. `spare` is the first piece
// of that room.
data Tail { size: Size, room: Size, spare: Piece? }

// Adds bytes to the end of a file, and returns the offset of the first. They all appear at once,
// and a call that fails adds none.
pub fn Session.append(edit self, file: File, bytes: [u8]) -> ignorable Size fails Problem
    uses Volume, tasks, Clock {
  require file.id.volume == @root.volume

  id = file.id
  (held, tail) = @lock_file(file)
  if bytes.size > tail.room {
    @allocate(id, (bytes.size - tail.room).ceil_div(@device.block_size))
  }

  var done = 0
  while done < bytes.size {
    piece = if done == 0 and tail.spare is some(spare) {
      spare
    } else {
      Volume.locate(id.stripe, id, tail.size + done)
    }

    count = min(piece.size, bytes.size - done)
    Volume.write(piece.group.stripe, piece, bytes[done..done + count])
    done += count
  }

  @wait_for_device()
  Volume.set_size_and_unlock(id.stripe, id, tail.size + bytes.size)
  held.cancel_cleanup()
  tail.size
}

// Returns up to `most` of a file's bytes, from offset `at` on. There are fewer if the file ends
// first.
pub fn Session.read(self, file: File, at: Size = 0, most: Size = Size.largest()) -> List<u8>
    uses Volume, tasks {
  require file.id.volume == @root.volume

  count = (file.size() - at).clamp(0, most)
  var bytes = List<u8>()
  bytes.reserve(count)
  while bytes.size < count {
    piece = Volume.locate(file.id.stripe, file.id, at + bytes.size)
    Volume.read(piece.group.stripe, piece, min(piece.size, count - bytes.size), edit bytes)
  }

  @wait_for_device()
  bytes
}

pub fn File.size(self) -> Size uses Volume { Volume.tail(@id.stripe, @id).size }

internal fn Stripe.try_lock_file(edit self, stripe: Int, file: Id) -> Tail? {
  if @try_lock(stripe, file, :exclusive) { @tail(stripe, file) } else { none }
}

internal fn Stripe.tail(self, stripe: Int, file: Id) -> Tail {
  size = @inode(file).size
  room = @inode(file).blocks() * @device.block_size - size
  Tail { size, room, spare: if room > 0 { @locate(stripe, file, size) } else { none } }
}

// Returns the piece of the device that starts at a file's byte `offset`.
internal fn Stripe.locate(self, _stripe: Int, file: Id, offset: Size) -> Piece {
  extents = @inode(file).extents[..]
  block_size = @device.block_size
  extent = extents[extents.partition_point(each => each.first_block * block_size <= offset) - 1]
  skipped = offset - extent.first_block * block_size
  Piece {
    group: extent.group,
    at: extent.run.start * block_size + skipped,
    size: min(extent.run.count * block_size - skipped, max_piece),
  }
}

internal fn Stripe.set_size_and_unlock(edit self, stripe: Int, file: Id, size: Size) uses tasks {
  @inode(file).size = size
  @unlock(stripe, file, :exclusive)
}

internal fn Stripe.write(edit self, _stripe: Int, piece: Piece, bytes: [u8]) {
  @group(piece.group).bytes[piece.at..piece.at + bytes.size].copy_from(bytes)
}

internal fn Stripe.read(self, _stripe: Int, piece: Piece, count: Size, edit out: List<u8>) {
  out.extend(@group(piece.group).bytes[piece.at..piece.at + count])
}
