import ../device { Device }
import ../memory_disk { MemoryDisk }
import ../movein { Volume }
import ../old_volume { OldVolume, Unplugged }
import ./helpers { noise, observatory }

with Device = MemoryDisk.new(1000), OldVolume = observatory()

test "a read pulls just the blocks that it touches, and only once" {
  var volume = Volume.take_over(), bytes = [u8(0); 100]
  m42 = volume.open("/nights/jan/m42")
  expect OldVolume.bytes_read == 0

  expect volume.read(m42, 8150, edit bytes) == 100 and bytes[..] == noise(20_000, 42)[8150..8250]
  expect OldVolume.bytes_read == 2 * 4096
  expect volume.read_all("/nights/jan/m42") == noise(20_000, 42)
  expect OldVolume.bytes_read == 20_000

  volume.sync()
  with OldVolume = Unplugged {} {
    volume = Volume.mount()
    expect volume.read_all("/nights/jan/m42") == noise(20_000, 42)
    expect volume.read_all("/nights/jan/m31") fails :old_unreadable
  }
}

test "a read stops at the end of the file" {
  var volume = Volume.take_over(), bytes = [u8(0); 100]
  log = volume.open("/nights/jan/log")
  expect volume.read(log, 2, edit bytes) == 3 and bytes[..3] == "ear"
  expect volume.read(log, each(5, 6, 1 << 56), edit bytes) == 0
  expect volume.open("/nights") fails :is_directory
}

test "a file that's larger than the disk can still be read" {
  OldVolume.add_file("/survey", noise(5_000_000))
  var volume = Volume.take_over()
  for _ in 0..2 { expect volume.read_all("/survey") == noise(5_000_000) }
}
