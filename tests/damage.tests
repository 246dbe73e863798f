// A block of the new disk goes bad without the disk noticing. For blocks 0 and 1, see
// superblocks.tests.

import ../device { Device }
import ../memory_disk { MemoryDisk }
import ../memory_old_volume { MemoryOldVolume }
import ../movein { Volume }
import ../old_volume { OldVolume, Unplugged }
import ./helpers { bytes_at, moved_in, nonzero, observatory, walk }
import ./viewing { view_of }

with Device = MemoryDisk.new(1000), OldVolume = MemoryOldVolume.new()

test "damage to any one block is harmless or reported, and never read as data" {
  var disk = MemoryDisk.new(1000)
  with OldVolume = observatory(), Device = edit disk {
    var volume = Volume.take_over()
    walk(edit volume)
  }

  with OldVolume = Unplugged {} {
    whole = view_of(disk)
    var reported = 0
    for block in 0..20 {
      var damaged = copy disk
      damaged.damage(block, 3)
      found = view_of(damaged) catch :damaged {
        reported += 1
        continue
      }

      expect found == whole
    }

    // These are the bitmap, the tree's one page, and the files' blocks.
    expect reported == 1 + 1 + 11
  }
}

fn block_that_starts_with(bytes: [u8]) -> Size {
  var block = [u8(0); 4096]
  for number in 0..Device.block_count() {
    device.load(number, edit block)
    if block.starts_with(bytes) { return number }
  }

  panic("no block has those bytes")
}

test "an erase fails on a damaged block that it clears in part, but a write can replace it" {
  data = nonzero(10_000)
  var volume = moved_in()
  file = volume.create("/x")
  volume.write(file, 0, data)
  volume.sync()
  Device.damage(block_that_starts_with(data[8192..]), 3)

  expect volume.erase(file, 0, 10_000) fails :damaged
  expect bytes_at(edit volume, file, 0, 8192) == data[..8192]
  volume.write(file, 0, List.filled(10_000, u8(0)))
  expect volume.read_all("/x") == List.filled(10_000, u8(0))
}
