// The disk can't read a superblock.

import ../device { Device }
import ../memory_disk { MemoryDisk }
import ../memory_old_volume { MemoryOldVolume }
import ../movein { Volume }
import ../old_volume { OldVolume }
import ./helpers { moved_in }

with Device = MemoryDisk.new(1000), OldVolume = MemoryOldVolume.new()

// It fails any read that includes one of these blocks, though only after filling the buffer.
data Unreadable { blocks: List<Int> }

Unreadable is Device {
  forward block_count, write_blocks, flush

  fn read_blocks(self, first: Size, edit into: [u8]) -> Device.read_blocks {
    if Device.read_blocks(first, edit into) is not :done { return :failed }
    if @blocks.any(block => first <= block < first + into.size / 4096) { :failed } else { :done }
  }
}

fn with_log() -> Volume {
  var volume = moved_in()
  volume.write(volume.create("/log"), 0, "comet seen")
  volume.sync()
  volume
}

fn mounted_log() -> Text {
  var volume = Volume.mount()
  volume.read_all("/log").utf8_lossy()
}

test "a volume works with one superblock that can't be read" {
  _ = with_log()
  with Device = Unreadable { blocks: [each(0, 1)] } {
    var volume = Volume.mount()
    expect volume.read_all("/log") == "comet seen"
    volume.write(volume.open("/log"), 10, " twice")
    volume.sync()
    expect mounted_log() == "comet seen twice"
  }
}

test "a volume with no whole superblock to read is neither missing nor overwritten" {
  _ = with_log()
  is_flipped = each(false, true)
  if is_flipped { Device.damage(1, 20) }
  with Device = Unreadable { blocks: if is_flipped { [0] } else { [0, 1] } } {
    expect Volume.mount() fails :device_failed
    expect Volume.take_over() fails :device_failed
  }

  expect mounted_log() == "comet seen"
}
