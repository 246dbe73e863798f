// A block of the new disk goes bad without the disk noticing.

import ../device { Device }
import ../memory_disk { MemoryDisk }
import ../memory_old_volume { MemoryOldVolume }
import ../old_volume { OldVolume }
import ./helpers { bytes_at, moved_in, nonzero }

with Device = MemoryDisk.new(1000), OldVolume = MemoryOldVolume.new()

fn block_that_starts_with(bytes: [u8]) -> Size {
  var block = [u8(0); 4096]
  for number in 0..Device.block_count() {
    device.load(number, edit block)
    if block.starts_with(bytes) { return number }
  }

  panic("no block has those bytes")
}

test "an erase fails on a damaged block that it clears in part, but a write can replace it" {
  data = nonzero(10_000)
  var volume = moved_in()
  file = volume.create("/x")
  volume.write(file, 0, data)
  volume.sync()
  Device.damage(block_that_starts_with(data[8192..]), 3)

  expect volume.erase(file, 0, 10_000) fails :damaged
  expect bytes_at(edit volume, file, 0, 8192) == data[..8192]
  volume.write(file, 0, List.filled(10_000, u8(0)))
  expect volume.read_all("/x") == List.filled(10_000, u8(0))
}
