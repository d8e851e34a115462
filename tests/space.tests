// A plain version of appending, reading and steering, to compare the package with. It counts each
// file's blocks one at a time, and shares no code with the package.

import groupfs { Device, File, Session }
import random

const sessions = 3
const files = 5

// `groups` has the group of each of the file's blocks.
type PlainFile { bytes: List<u8> = [], groups: List<Int> = [] }
type PlainDevice { device: Device, files: List<PlainFile>, free: List<Int>, steered: List<Int> }

fn PlainDevice.new(device: Device) -> PlainDevice {
  PlainDevice {
    device,
    files: List.filled_by(files, _ => PlainFile {}),
    free: List.filled(device.groups, device.blocks_per_group),
    steered: List.filled_by(sessions, session => session % device.groups),
  }
}

// Returns the offset, or none if there's no space.
fn PlainDevice.append(edit self, session: Int, file: Int, bytes: [u8]) -> Int? {
  offset = @files[file].bytes.size
  needed = (offset + bytes.size).ceil_div(@device.block_size) - @files[file].groups.size
  if needed > @free.sum() { return none }

  in_turn = List.filled_by(@free.size, step => (@steered[session] + step) % @free.size)
  roomy = in_turn.first_where(group => @free[group] >= needed)
  if roomy is some(group) { @steered[session] = group }
  for _ in 0..needed {
    group = roomy else @free.find_where(count => count > 0) else panic("the blocks were counted")
    @free[group] -= 1
    @files[file].groups.push(group)
  }

  @files[file].bytes.extend(bytes)
  offset
}

fn PlainDevice.empty(edit self, file: Int) {
  for group in replace(edit @files[file], PlainFile {}).groups { @free[group] += 1 }
}

// Takes random steps on the package and on the plain version. Sessions take turns in streaks, and
// most records are far shorter than `longest`.
fn compare(device: Device, longest: Int, steps: Int, seed: u64) {
  var rng = random.new(seed), plain = PlainDevice.new(device), turn = 0
  source = List.filled_by(longest + 251, i => u8(i % 251))
  with groupfs.Volume = groupfs.format(device) {
    var all = List.filled_by(sessions, _ => Session.new())
    var open: List<File> = List.filled_by(files, file => all[0].create("/{file}"))
    for _ in 0..steps {
      if rng.below(12) == 0 { turn = rng.below(sessions) }
      edit session = all[turn]
      file = rng.below(files)
      match rng.below(12) {
        0 => {
          session.remove("/{file}")
          open[file] = session.create("/{file}")
          plain.empty(file)
        }
        1 => {
          whole = plain.files[file].bytes[..]
          (at, most) = (rng.below(whole.size + 2), rng.below(whole.size + 2))
          expect session.read(open[file], at, most)
            == whole[min(at, whole.size)..].first_items(most)
        }
        else => {
          bytes = source[rng.below(251)..].first_items(rng.below(1 + (longest >> rng.below(6))))
          match plain.append(turn, file, bytes) {
            some(offset) => expect session.append(open[file], bytes) == offset
            none => expect session.append(open[file], bytes) fails :no_space
          }
        }
      }

      expect session.group == plain.steered[turn] and groupfs.usage().free_blocks == plain.free
    }

    for number, file in open { expect all[0].read(file) == plain.files[number].bytes }
  }
}

test "offsets, bytes, groups and free blocks agree with the plain version" (seed: u64) {
  var rng = random.new(seed)
  device = Device {
    groups: 1 + rng.below(4),
    blocks_per_group: 1 + rng.below(200),
    block_size: 1 + rng.below(16),
    latency: if rng.below(4) == 0 { 1ms } else { 0s },
  }

  compare(device, longest: device.block_size * (1 + rng.below(60)), steps: 120, seed)
}

test "they also agree with blocks and records of real sizes" {
  block_size = each(512, 4096, 40_000)
  device = Device { groups: 3, blocks_per_group: 400_000 / block_size, block_size }
  compare(device, longest: each(4096, 150_000), steps: 300, seed: 1)
}
