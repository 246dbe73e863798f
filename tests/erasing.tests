import clock { FakeClock }
import ../device { Device }
import ../memory_disk { MemoryDisk }
import ../memory_old_volume { MemoryOldVolume }
import ../movein { Volume }
import ../old_volume { OldVolume }
import ./helpers { bytes_at, fill_disk, moved_in, nonzero, times, zeroed }

with Device = MemoryDisk.new(1000),
  OldVolume = MemoryOldVolume.new(),
  Clock = FakeClock { ms: 1_000_000, frozen: true }

test "erased bytes are zeros, and only the file gets a new time" {
  var volume = moved_in()
  log = volume.create("/log")
  volume.write(log, 0, "clear, comet seen")
  Clock.ms = 2_000_000
  volume.erase(log, 5, 7)
  expect volume.read_all("/log") == concat(["clear", [u8(0); 7], " seen"])
    and volume.size(log) == 17
  expect times(edit volume, ["/log", "/"]) == [2000, 1000]
}

test "what's past the end is ignored, and an erase of no bytes doesn't even set the time" {
  var volume = moved_in()
  file = volume.create("/f")
  volume.write(file, 0, nonzero(10_000))
  Clock.ms = 2_000_000
  for (at, length) in [(5, 0), (10_000, 100), (50_000, 100), (1 << 56, 1 << 56)] {
    volume.erase(file, at, length)
  }

  expect volume.read_all("/f") == nonzero(10_000) and times(edit volume, ["/f"]) == [1000]

  Clock.ms = 3_000_000
  volume.erase(file, 9000, 1 << 56)
  expect volume.read_all("/f") == zeroed(nonzero(10_000), 9000, 10_000)
  expect times(edit volume, ["/f"]) == [3000]

  Clock.ms = 4_000_000
  volume.erase(file, 9000, 1000)
  expect times(edit volume, ["/f"]) == [4000]
}

test "erasing makes room on a full disk" with Device = MemoryDisk.new(4000) {
  var volume = moved_in()
  frame = volume.create("/frame")
  fill_disk(edit volume, "/stream")
  before = volume.read_all("/stream")
  data = nonzero(7_000_000)
  expect volume.write(frame, 0, data) fails :no_space
  volume.erase(volume.open("/stream"), 100, 8_192_000)
  volume.write(frame, 0, data)
  expect volume.read_all("/stream") == zeroed(before, 100, 8_192_100)
  expect volume.read_all("/frame") == data
}

test "erases that free nothing never use up a full disk" with Device = MemoryDisk.new(400) {
  var volume = moved_in()
  fill_disk(edit volume, "/stream")
  var expected = volume.read_all("/stream")
  stream = volume.open("/stream")
  for n in 1..=200 {
    volume.erase(stream, 4096 * n - 1, 2)
    expected[4096 * n - 1..4096 * n + 1].fill(0)
  }

  volume.sync()
  volume = Volume.mount()
  expect volume.read_all("/stream") == expected and expected.count(byte => byte == 0) == 400
  volume.remove("/stream")
}

// It would never end if it looked at each block, or at each span.
test "erasing passes over a huge hole" {
  var volume = moved_in()
  file = volume.create("/f")
  volume.write(file, 0, "first")
  volume.write(file, 1 << 40, "middle")
  volume.write(file, (1 << 56) - 5, "final")
  volume.erase(file, 2, (1 << 56) - 4)
  expect volume.size(file) == 1 << 56
  expect bytes_at(edit volume, file, 0, 5) == ['f', 'i', 0, 0, 0]
  expect bytes_at(edit volume, file, 1 << 40, 6) == [0, 0, 0, 0, 0, 0]
  expect bytes_at(edit volume, file, (1 << 56) - 5, 5) == [0, 0, 0, 'a', 'l']
}

test "every name shows an erase and a later write, and a deleted file can't be erased" {
  var volume = moved_in(), expected = zeroed(nonzero(20_000), 4096, 12_288)
  file = volume.create("/a")
  volume.write(file, 0, nonzero(20_000))
  volume.link("/a", "/b")
  volume.erase(file, 4096, 8192)
  volume.write(file, 5000, "x")
  expected[5000] = 'x'
  expect volume.read_all("/b") == expected

  for path in ["/a", "/b"] { volume.remove(path) }
  expect volume.erase(file, 0, each(0, 1)) fails :stale_handle
}

test "after a power cut, an erase and its time are both wholly there or both missing" {
  data = nonzero(600_000)
  var volume = moved_in()
  file = volume.create("/f")
  volume.write(file, 0, data)
  volume.sync()

  Clock.ms = 2_000_000
  calls = each(0..=12)
  Device.fail_after(calls)
  is_synced = {
    volume.erase(file, 50_000, 500_000)
    volume.sync()
    true
  } catch :device_failed {
    false
  }

  expect is_synced or calls < 12
  Device.cut_power(each(0..4))
  volume = Volume.mount()
  found = (volume.read_all("/f"), times(edit volume, ["/f"])[0])
  expect found == (zeroed(data, 50_000, 550_000), 2000) or (found == (data, 1000) and not is_synced)
}
