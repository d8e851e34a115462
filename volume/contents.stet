// Appending to files, and reading them.
//
// A file only grows, and its size moves once the new bytes are on the device. So the bytes below
// the size never change, and a read needs no lock.

part of groupfs

// The most bytes that are copied in one visit to a group's stripe, so that its latch is never held
// for long.
const max_piece = 64 << 10

// Some bytes that are next to each other on the device. `at` counts from the start of their group.
data Piece { group: Id, at: Size, size: Size }

// Where a file ends, and how many more bytes its blocks have room for.
data Tail { size: Size, room: Size }

// Adds bytes to the end of a file, and returns the offset of the first. They all appear at once,
// and a call that fails adds none.
pub fn Session.append(edit self, file: File, bytes: [u8]) -> ignorable Size fails Problem
    uses Volume, tasks, Clock {
  require file.id.volume == @root.volume

  id = file.id
  _held = @lock_file(file)
  tail = Volume.tail(id.stripe, id)
  if bytes.size > tail.room {
    @allocate(id, (bytes.size - tail.room).ceil_div(@device.block_size))
  }

  var done = 0
  while done < bytes.size {
    piece = Volume.locate(id.stripe, id, tail.size + done, bytes.size - done)
    Volume.write(piece.group.stripe, piece, bytes[done..done + piece.size])
    done += piece.size
  }

  @wait_for_device()
  Volume.set_size(id.stripe, id, tail.size + bytes.size)
  tail.size
}

// Returns up to `most` of a file's bytes, from offset `at` on. There are fewer if the file ends
// first.
pub fn Session.read(self, file: File, at: Size = 0, most: Size = Size.largest()) -> List<u8>
    uses Volume, tasks {
  require file.id.volume == @root.volume

  count = (file.size() - at).clamp(0, most)
  var bytes = List<u8>()
  bytes.reserve(count)
  while bytes.size < count {
    piece = Volume.locate(file.id.stripe, file.id, at + bytes.size, count - bytes.size)
    Volume.read(piece.group.stripe, piece, edit bytes)
  }

  @wait_for_device()
  bytes
}

pub fn File.size(self) -> Size uses Volume { Volume.tail(@id.stripe, @id).size }

internal fn Stripe.tail(self, _stripe: Int, file: Id) -> Tail {
  inode = @inode(file)
  Tail { size: inode.size, room: inode.blocks() * @device.block_size - inode.size }
}

// Returns the piece of the device that starts at a file's byte `offset`, of at most `most` bytes.
internal fn Stripe.locate(self, _stripe: Int, file: Id, offset: Size, most: Size) -> Piece {
  extents = @inode(file).extents[..]
  block_size = @device.block_size
  extent = extents[extents.partition_point(each => each.first_block * block_size <= offset) - 1]
  skipped = offset - extent.first_block * block_size
  Piece {
    group: extent.group,
    at: extent.run.start * block_size + skipped,
    size: min(extent.run.count * block_size - skipped, min(most, max_piece)),
  }
}

internal fn Stripe.set_size(edit self, _stripe: Int, file: Id, size: Size) {
  @inode(file).size = size
}

internal fn Stripe.write(edit self, _stripe: Int, piece: Piece, bytes: [u8]) {
  @group(piece.group).bytes[piece.at..piece.at + piece.size].copy_from(bytes)
}

internal fn Stripe.read(self, _stripe: Int, piece: Piece, edit out: List<u8>) {
  out.extend(@group(piece.group).bytes[piece.at..piece.at + piece.size])
}
