// A volume starts on a blank disk. For disks that aren't blank, see superblocks.tests.

import ../device { Device }
import ../memory_disk { MemoryDisk }
import ../movein { Options, Volume }
import ../old_volume { OldVolume }
import ./helpers { noise, observatory }

with OldVolume = observatory()

test "taking over lists nothing, and writes a few blocks however large the disk is" {
  var disk = MemoryDisk.new(1 << 40)
  with Device = edit disk { _ = Volume.take_over() }
  expect disk.blocks_written == 4 and OldVolume.list never called
}

test "a disk that's too small is refused untouched" {
  var disk = MemoryDisk.new(each(0, 1, 4, 5, 40))
  with Device = edit disk { expect Volume.take_over() fails :no_space }
  expect disk.blocks_written == 0
}

test "a power cut while taking over leaves a volume that works, or a disk that can be used again" {
  var disk = MemoryDisk.new(1000)
  disk.fail_after(each(0..8))
  options = each(Options {}, Options { cache_blocks: 0, sync_after_blocks: 0 })
  with Device = edit disk { expect Volume.take_over(options) fails :device_failed }
  disk.cut_power(each(0..9))
  with Device = edit disk {
    var volume = Volume.mount() catch :no_volume { Volume.take_over() }
    expect volume.read_all("/nights/jan/m31") == noise(10_000, 31)
  }
}
