import ../device { Device }
import ../memory_disk { MemoryDisk }
import ../memory_old_volume { MemoryOldVolume }
import ../movein { Volume }
import ../old_volume { OldVolume }
import ./helpers { noise }

fn linked() -> MemoryOldVolume {
  var source = MemoryOldVolume.new(page_size: 2)
  source.add_file("/raw/m31", noise(10_000))
  source.add_file("/raw/twin", noise(10_000))
  source.add_link("/raw/m31", "/raw/andromeda")
  source.add_link("/raw/m31", "/best/m31")
  source
}

with Device = MemoryDisk.new(1000), OldVolume = linked()

test "names that shared a file still do, across a restart, and equal contents aren't enough" {
  var volume = Volume.take_over()
  first = volume.info(each("/raw/m31", "/best/m31")).id
  volume.sync()
  Device.cut_power(0)

  volume = Volume.mount()
  for path in ["/raw/m31", "/raw/andromeda", "/best/m31"] { expect volume.info(path).id == first }
  expect volume.info("/raw/twin").id != first
}

test "a directory with a second name is reported, since it could lead round in a circle" {
  OldVolume.add_link("/raw", "/best/again")
  var volume = Volume.take_over()
  expect volume.list("/best") fails :old_invalid
  expect volume.list("/raw").size == 3
}

test "a name that's found later shows what was written, even after every known name has gone" {
  var volume = Volume.take_over()
  file = volume.open("/raw/m31")
  volume.write(file, 0, "stacked")
  volume.remove("/raw/m31")
  volume.rename("/raw/twin", "/raw/andromeda")
  volume.write(file, 7, " twice")
  volume.sync()
  Device.cut_power(0)

  volume = Volume.mount()
  expect volume.read_all("/best/m31") == concat(["stacked twice", noise(10_000)[13..]])
}

test "a deleted file keeps its handle only while another name may turn up" {
  OldVolume.add_outside_link("/raw/twin")
  var volume = Volume.take_over()
  twin = volume.open("/raw/twin")
  volume.remove("/raw/twin")
  expect volume.size(twin) == 10_000

  // This finishes the last directory. The walk hasn't freed the file, and its bytes may now be
  // lost.
  _ = volume.list("/best")
  expect volume.size(twin) fails :stale_handle
  expect volume.write(twin, 0, "x") fails :stale_handle
}

test "a file goes with its last name, even while other directories are unfinished" {
  OldVolume.add_directory("/later")
  var volume = Volume.take_over()
  m31 = volume.open("/raw/m31")
  for path in ["/raw/m31", "/raw/andromeda", "/best/m31"] {
    expect volume.size(m31) == 10_000
    volume.remove(path)
  }

  expect volume.size(m31) fails :stale_handle
}
