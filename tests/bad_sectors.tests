// The disk can't read a superblock.

import ../device { Device }
import ../memory_disk { MemoryDisk }
import ../memory_old_volume { MemoryOldVolume }
import ../movein { Volume }
import ../old_volume { OldVolume }
import ./helpers { moved_in }

with Device = MemoryDisk.new(1000), OldVolume = MemoryOldVolume.new()

// It fails any read that includes one of these blocks, though only after filling the buffer.
data Unreadable { blocks: List<Int> }

Unreadable is Device {
  forward block_count, write_blocks, flush

  fn read_blocks(self, first: Size, edit into: [u8]) -> Device.read_blocks {
    if Device.read_blocks(first, edit into) is not :done { return :failed }
    if @blocks.any(block => first <= block < first + into.size / 4096) { :failed } else { :done }
  }
}

fn with_log() -> Volume {
  var volume = moved_in()
  volume.write(volume.create("/log"), 0, "comet seen")
  volume.sync()
  volume
}

fn mounted_log() -> Text {
  var volume = Volume.mount()
  volume.read_all("/log").utf8_lossy()
}

test "a volume works with one superblock that can't be read" {
  _ = with_log()
  with Device = Unreadable { blocks: [each(0, 1)] } {
    var volume = Volume.mount()
    expect volume.read_all("/log") == "comet seen"
    volume.write(volume.open("/log"), 10, " twice")
    volume.sync()
    expect mounted_log() == "comet seen twice"
  }
}

test "a volume with no whole superblock to read is neither missing nor overwritten" {
  _ = with_log()
  is_flipped = each(false, true)
  if is_flipped { Device.damage(1, 20) }
  with Device = Unreadable { blocks: if is_flipped { [0] } else { [0, 1] } } {
    expect Volume.mount() fails :device_failed
    expect Volume.take_over() fails :device_failed
  }

  expect mounted_log() == "comet seen"
}

type Harm = unharmed | torn | wiped | unreadable

test "any whole superblock is enough, and nothing is guessed of one that can't be read" {
  _ = with_log()
  harms = [each(Harm.all), each(Harm.all)]
  for block, harm in harms {
    if harm is :torn { Device.damage(block, 20) }
    if harm is :wiped { device.store(block, [u8(0); 4096]) }
  }

  written = Device.blocks_written
  with Device = Unreadable { blocks: [0, 1].filter(block => harms[block] is :unreadable) } {
    if harms.has(:unharmed) {
      expect mounted_log() == "comet seen"
      expect Volume.take_over() fails :disk_in_use
    } else if harms.has(:unreadable) {
      expect Volume.mount() fails :device_failed
      expect Volume.take_over() fails :device_failed
    }
  }

  expect harms.has(:unharmed) or Device.blocks_written == written
}

// The one that can't be read may be the newer, if a sync was cut short between the two.
test "a superblock that's unreadable for one mount does no harm later, wherever the work stops" {
  var volume = with_log()
  volume.write(volume.open("/log"), 10, " twice")
  Device.fail_after(each(0..=7))
  is_synced = {
    volume.sync()
    true
  } catch :device_failed {
    false
  }

  Device.recover()
  calls = each(0..=16)
  Device.fail_after(calls)
  seen: Text? = with Device = Unreadable { blocks: [each(0, 1)] } {
    some(mounted_log()) catch :device_failed { none }
  }

  expect seen is not none or calls < 16
  Device.cut_power(each(0..4))
  found = mounted_log()
  expect found == "comet seen twice" or (found == "comet seen" and not is_synced)
  expect seen is none or seen == found
}
