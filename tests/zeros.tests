// A long run of zeros takes next to no space, however it came about.

import ../device { Device }
import ../memory_disk { MemoryDisk }
import ../memory_old_volume { MemoryOldVolume }
import ../movein { Handle, Volume }
import ../old_volume { Identity, Listing, OldEntry, OldFile, OldVolume, Unplugged }
import ./helpers { bytes_at, moved_in, nonzero, usual }

with Device = MemoryDisk.new(1000), OldVolume = MemoryOldVolume.new()

// It has one file, /sparse, which is this many zeros and then `end`.
data Sparse { zeros: Size }

Sparse is OldVolume {
  fn identify(self) -> OldVolume.identify {
    :found(Identity { volume: 1, root: 0, root_attributes: usual })
  }

  fn list(self, _directory: u64, _cursor: u64) -> OldVolume.list {
    file = OldFile { size: @zeros + 3, links: 1 }
    entry = OldEntry { name: "sparse", id: 1, kind: :file(file), attributes: usual }
    :listed(Listing { entries: [entry], next: none })
  }

  fn read_file(self, _file: u64, at: Size, edit into: [u8]) -> OldVolume.read_file {
    into.fill(0)
    for offset in max(at, @zeros)..at + into.size { into[offset - at] = "end"[offset - @zeros] }
    :done
  }
}

fn expect_zeros(edit volume: Volume, file: Handle, size: Size) {
  zeros = List.filled(1 << 20, u8(0))
  var bytes = copy zeros
  for at in 0..size by zeros.size {
    count = min(zeros.size, size - at)
    expect volume.read(file, at, edit bytes[..count]) == count and bytes == zeros
  }
}

test "a stream that's erased as it's written never fills the disk" {
  set_time_limit(120s)
  (record_size, count) = each((10_000, 100_000), (1_000_000, 4000))
  record = nonzero(record_size)
  var volume = moved_in()
  stream = volume.create("/stream")
  for n in 0..count {
    volume.write(stream, record_size * n, record)
    volume.erase(stream, record_size * n, record_size)
  }

  expect volume.size(stream) == record_size * count
  expect_zeros(edit volume, stream, record_size * count)
  volume.write(volume.create("/frame"), 0, nonzero(3_000_000))
}

test "an old file of a gibibyte of zeros is moved onto a small disk" {
  set_time_limit(120s)
  var volume = with OldVolume = Sparse { zeros: 1 << 30 } { moved_in() }
  expect volume.old_volume_is_removable()
  with OldVolume = Unplugged {} {
    volume = Volume.mount()
    file = volume.open("/sparse")
    expect volume.size(file) == (1 << 30) + 3 and bytes_at(edit volume, file, 1 << 30, 4) == "end"
    expect_zeros(edit volume, file, 1 << 30)
    volume.write(volume.create("/frame"), 0, nonzero(3_000_000))
  }
}
