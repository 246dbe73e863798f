// The disk was written by version 1 of the format, which had no attributes or symbolic links.

import ../device { Device }
import ../memory_disk { MemoryDisk }
import ../memory_old_volume { MemoryOldVolume }
import ../movein { Volume }
import ../old_volume { OldVolume }
import ./helpers { attributes_of, stamp, usual }

// The first blocks of a disk of 400, as version 1 left it after it took over `two_files()`, listed
// /a, wrote hello to a new file /new, and synced. The rest are blank.
const sample: [u8] = embed "version_1.disk"

fn two_files() -> MemoryOldVolume {
  var source = MemoryOldVolume.new(usual: usual)
  source.add_file("/a/x", "old x")
  source.add_file("/b/y", "old y")
  source
}

with Device = MemoryDisk.new(400), OldVolume = two_files()

fn load_sample() {
  device.store(0, sample)
  device.flush()
}

// Version 1 fails with :other_version if both superblocks start with "move-in" and another digit.
fn formats() -> List<Text> {
  var both = [u8(0); 2 * 4096]
  device.load(0, edit both)
  [0, 4096].map(at => both[at..at + 8].utf8_lossy())
}

test "a disk from version 1 mounts, after which that version refuses it" {
  load_sample()
  expect formats() == ["move-in1", "move-in1"]
  expect Volume.take_over() fails :disk_in_use
  var volume = Volume.mount()
  expect formats() == ["move-in2", "move-in2"]
  expect volume.read_all("/new") == "hello" and volume.read_all("/b/y") == "old y"
}

test "what version 1 held has the plain attributes, and what's imported later has its own" {
  load_sample()
  var volume = Volume.mount()
  expect volume.read_all("/new") == "hello"
  for path in ["/new", "/a/x"] {
    expect attributes_of(edit volume, path) == stamp(0, 0o644, 0, 0)
  }

  for path in ["/", "/a", "/b"] {
    expect attributes_of(edit volume, path) == stamp(0, 0o755, 0, 0)
  }

  expect attributes_of(edit volume, "/b/y") == usual
  expect attributes_of(edit volume, "/b") == stamp(0, 0o755, 0, 0)
}

test "a power cut in the first mount of a disk from version 1 loses nothing" {
  load_sample()
  Device.fail_after(each(0..20))
  _ = Volume.mount() catch :device_failed { none }
  Device.cut_power(each(0..6))
  var volume = Volume.mount()
  expect formats() == ["move-in2", "move-in2"] and volume.read_all("/new") == "hello"
}

test "a damaged disk from version 1 isn't taken for a blank one" {
  load_sample()
  for block in 0..2 { Device.damage(block, 20) }
  expect Volume.mount() fails :damaged
  expect Volume.take_over() fails :damaged
}
