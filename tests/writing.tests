import ../device { Device }
import ../memory_disk { MemoryDisk }
import ../movein { Volume }
import ../old_volume { OldVolume, Unplugged }
import ./helpers { noise, observatory }

with Device = MemoryDisk.new(1000), OldVolume = observatory()

const m42 = "/nights/jan/m42"

test "a write shows among the old bytes, wherever it starts and ends" {
  at = each(0, 1, 4095, 4096, 19_999, 20_000, 20_480, 262_143)
  data = noise(each(1, 4095, 4096, 4097, 300_000), 7)
  var volume = Volume.take_over(), expected = noise(20_000, 42)
  file = volume.open(m42)
  volume.write(file, at, data)

  expected.grow_to(at + data.size, 0)
  expected[at..at + data.size].copy_from(data)
  expect volume.read_all(m42) == expected
}

test "a write only needs the old volume for a block that it replaces in part" {
  var volume = Volume.take_over()
  file = volume.open(m42)
  with OldVolume = Unplugged {} {
    volume.write(file, 4096, noise(20_000 - 4096))
    expect volume.write(file, 1, noise(9000, 1)) fails :old_unreadable
  }

  expect volume.read_all(m42) == noise(4096, 42) + noise(20_000 - 4096)
}

test "zeros that were written hide the old bytes" {
  var volume = Volume.take_over()
  file = volume.open(m42)
  volume.write(file, 0, List.filled(20_000, u8(0)))
  expect volume.read_all(m42) == List.filled(20_000, u8(0))
}

test "a write that doesn't fit changes nothing" {
  var volume = Volume.take_over()
  file = volume.open(m42)
  expect volume.write(file, 0, noise(5_000_000)) fails :no_space
  expect volume.write(file, 1 << 56, "x") fails :too_large
  volume.write(file, 90_000, "")
  expect volume.read_all(m42) == noise(20_000, 42)
}

test "the last byte that a file can have is usable" {
  var volume = Volume.take_over(), bytes = [u8(9); 4]
  file = volume.open(m42)
  volume.write(file, (1 << 56) - 1, "x")
  expect volume.read(file, (1 << 56) - 2, edit bytes) == 2 and bytes[..2] == [0, 'x']
}

test "what was cut off doesn't come back when the file grows again" {
  size = each(0, 1, 4096, 5000, 19_999)
  var volume = Volume.take_over()
  file = volume.open(m42)
  if each(true, false) { _ = volume.read_all(m42) }
  with OldVolume = Unplugged {} {
    volume.resize(file, size)
    expect volume.size(file) == size
    volume.resize(file, 30_000)
  }

  expect volume.read_all(m42) == noise(20_000, 42)[..size] + List.filled(30_000 - size, u8(0))
}

test "cutting a file short frees its blocks" {
  var volume = Volume.take_over()
  file = volume.open(m42)
  for round in 0..3 {
    volume.write(file, 0, noise(3_000_000, round))
    volume.resize(file, 10)
  }

  expect volume.read_all(m42) == noise(10, 2)
}
