// The file that's erased is still being moved.

import ../device { Device }
import ../memory_disk { MemoryDisk }
import ../memory_old_volume { MemoryOldVolume }
import ../movein { Progress, Volume }
import ../old_volume { Identity, Listing, OldEntry, OldFile, OldVolume, Unplugged }
import ./audit { close_and_audit }
import ./helpers { bytes_at, noise, usual, zeroed }

with Device = MemoryDisk.new(400), OldVolume = MemoryOldVolume.new()

test "an erase needs no old volume, and the walk doesn't bring its bytes back" {
  data = noise(600_000)
  OldVolume.add_file("/f", data)
  at = each(0, 1, 4096, 262_143)
  length = each(1, 4096, 300_000, 1 << 56)
  var volume = Volume.take_over()
  file = volume.open("/f")
  _ = bytes_at(edit volume, file, 0, each(0, 5000, 400_000))
  with OldVolume = Unplugged {} { volume.erase(file, at, length) }

  volume.sync()
  volume = Volume.mount()
  while volume.step() {}
  with OldVolume = Unplugged {} {
    expect volume.read_all("/f") == zeroed(data, at, min(at + length, data.size))
  }

  close_and_audit(volume)
}

test "a name that's discovered later shows an erase, even if the first name has gone" {
  OldVolume.add_file("/a/x", noise(20_000))
  OldVolume.add_link("/a/x", "/b/x")
  var volume = Volume.take_over()
  volume.erase(volume.open("/a/x"), 100, 10_000)
  volume.remove("/a/x")
  expect volume.read_all("/b/x") == zeroed(noise(20_000), 100, 10_100)
}

test "the old volume is removable as soon as its last byte is erased, in whatever order" {
  OldVolume.add_file("/f", noise(10_000))
  var volume = Volume.take_over()
  var parts: List<(Size, Size)> = [(0, 100), (100, 4900), (5000, 4999), (9999, 1)]
  file = volume.open("/f")
  while not parts.is_empty() {
    expect not volume.old_volume_is_removable()
    (at, length) = parts.remove(each(0..parts.size))
    volume.erase(file, at, length)
  }

  expect volume.old_volume_is_removable() and OldVolume.read_file never called
}

test "a block doesn't wait for the old volume once a cut leaves only its erased part" {
  OldVolume.add_file("/f", noise(10_000))
  var volume = Volume.take_over()
  file = volume.open("/f")
  volume.erase(file, 0, 5000)
  volume.resize(file, each(4500, 5000))
  expect volume.old_volume_is_removable()
  volume.resize(file, 10_000)
  expect volume.read_all("/f") == List.filled(10_000, u8(0))
}

// It has one file, /huge, which is as large as a file can be and is all sevens.
data Huge {}

Huge is OldVolume {
  fn identify(self) -> OldVolume.identify {
    :found(Identity { volume: 1, root: 0, root_attributes: usual })
  }

  fn list(self, _directory: u64, _cursor: u64) -> OldVolume.list {
    huge = OldFile { size: 1 << 56, links: 1 }
    entry = OldEntry { name: "huge", id: 1, kind: :file(huge), attributes: usual }
    :listed(Listing { entries: [entry], next: none })
  }

  fn read_file(self, _file: u64, _at: Size, edit into: [u8]) -> OldVolume.read_file {
    into.fill(7)
    :done
  }
}

test "nearly all of a huge old file can be erased, and the walk then moves just the rest"
    with OldVolume = Huge {} {
  var volume = Volume.take_over(), steps = 0
  file = volume.open("/huge")
  volume.write(file, 1 << 40, "middle")
  volume.erase(file, 2, (1 << 56) - 4)
  expect volume.progress() == Progress { directories_left: 0, files_left: 1, blocks_left: 2 }
  while volume.step() { steps += 1 }

  expect steps <= 4
  expect bytes_at(edit volume, file, 0, 4) == [7, 7, 0, 0]
  expect bytes_at(edit volume, file, 1 << 40, 4) == [0, 0, 0, 0]
  expect bytes_at(edit volume, file, (1 << 56) - 4, 4) == [0, 0, 7, 7]
}
