import ../device { Device }
import ../memory_disk { MemoryDisk }
import ../memory_old_volume { MemoryOldVolume }
import ../movein { Volume }
import ../old_volume { OldVolume }
import ./helpers { noise }

fn linked() -> MemoryOldVolume {
  var source = MemoryOldVolume.new(page_size: 2)
  source.add_file("/raw/m31", noise(10_000))
  source.add_file("/raw/twin", noise(10_000))
  source.add_link("/raw/m31", "/raw/andromeda")
  source.add_link("/raw/m31", "/best/m31")
  source
}

with Device = MemoryDisk.new(1000), OldVolume = linked()

test "names that shared a file still do, across a restart, and equal contents aren't enough" {
  var volume = Volume.take_over()
  first = volume.info(each("/raw/m31", "/best/m31")).id
  volume.sync()
  Device.cut_power(0)

  volume = Volume.mount()
  for path in ["/raw/m31", "/raw/andromeda", "/best/m31"] { expect volume.info(path).id == first }
  expect volume.info("/raw/twin").id != first
}

test "a directory with a second name is reported, since it could lead round in a circle" {
  OldVolume.add_link("/raw", "/best/again")
  var volume = Volume.take_over()
  expect volume.list("/best") fails :old_invalid
  expect volume.list("/raw").size == 3
}

test "a name that's found later shows what was written, even after every known name has gone" {
  var volume = Volume.take_over()
  file = volume.open("/raw/m31")
  volume.write(file, 0, "stacked")
  volume.remove("/raw/m31")
  volume.rename("/raw/twin", "/raw/andromeda")
  volume.write(file, 7, " twice")
  volume.sync()
  Device.cut_power(0)

  volume = Volume.mount()
  expect volume.read_all("/best/m31") == concat(["stacked twice", noise(10_000)[13..]])
}
