// The disk fills up in the middle of the move.

import ../device { Device }
import ../memory_disk { MemoryDisk }
import ../memory_old_volume { MemoryOldVolume }
import ../movein { Volume }
import ../old_volume { OldVolume }
import ./helpers { noise }

with Device = MemoryDisk.new(1600), OldVolume = MemoryOldVolume.new()

fn read_by_blocks(edit volume: Volume, path: Str) -> List<u8> {
  file = volume.open(path)
  var bytes = List.filled(volume.size(file), u8(0))
  for at in 0..bytes.size by 4096 {
    _ = volume.read(file, at, edit bytes[at..min(at + 4096, bytes.size)])
  }

  bytes
}

// Writes a block at a time until the disk is full, and returns what was written.
fn fill_by_blocks(edit volume: Volume, path: Str) -> List<u8> {
  file = volume.open(path)
  var written = List<u8>()
  loop {
    block = noise(4096, written.size)
    volume.write(file, written.size, block) catch :no_space { return written }
    written.extend(block)
  }
}

test "a disk that was filled by reading a file with another name doesn't stay full" {
  big = noise(8_000_000)
  OldVolume.add_file("/a/big", big)
  OldVolume.add_outside_link("/a/big")
  for number in 0..200 { OldVolume.add_file("/b/{number}", "x") }

  var volume = Volume.take_over()
  expect read_by_blocks(edit volume, "/a/big") == big
  volume.remove("/a/big")
  expect volume.list("/b").size == 200
  while volume.step() {}
  expect volume.old_volume_is_removable()
  volume.write(volume.create("/new"), 0, big[..4_000_000])
}

test "a disk that was filled by writing a file still has room to find its other name" {
  OldVolume.add_file("/a/big", "x")
  OldVolume.add_link("/a/big", "/b/big")
  for number in 0..1000 { OldVolume.add_file("/b/{number}", "") }

  var volume = Volume.take_over()
  written = fill_by_blocks(edit volume, "/a/big")
  volume.remove("/a/big")
  expect volume.list("/b").size == 1001
  expect volume.read_all("/b/big") == written
  while volume.step() {}
}
