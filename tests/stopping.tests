// The new disk fails partway through a change or a sync.

import ../device { Device }
import ../memory_disk { MemoryDisk }
import ../movein { Volume }
import ../old_volume { OldVolume }
import ./helpers { noise, observatory }

with Device = MemoryDisk.new(1000), OldVolume = observatory()

test "no call sees or saves a change that was half made" {
  var volume = Volume.take_over(), bytes = [u8(0); 10]
  file = volume.open("/readme")
  volume.sync()

  // The first span of this write reaches the disk, and the second doesn't.
  Device.fail_after(1)
  expect volume.write(file, 0, noise(100 * 4096)) fails :device_failed
  Device.recover()
  written = Device.blocks_written

  expect volume.info("/readme") fails :stopped
  expect volume.set_attributes("/readme", mode: 0) fails :stopped
  expect volume.list("/") fails :stopped
  expect volume.open("/readme") fails :stopped
  expect volume.read_all("/readme") fails :stopped
  expect volume.read_target("/readme") fails :stopped
  expect volume.size(file) fails :stopped
  expect volume.read(file, 0, edit bytes) fails :stopped
  expect volume.write(file, 0, "") fails :stopped
  expect volume.resize(file, 0) fails :stopped
  expect volume.erase(file, 0, 0) fails :stopped
  expect volume.create("/readme") fails :stopped
  expect volume.make_directory("/spare") fails :stopped
  expect volume.make_symlink("/spare", "") fails :stopped
  expect volume.link("/readme", "/spare") fails :stopped
  expect volume.rename("/readme", "/readme") fails :stopped
  expect volume.remove("/missing") fails :stopped
  expect volume.remove_tree("/missing") fails :stopped
  expect volume.step() fails :stopped
  expect volume.sync() fails :stopped
  expect volume.progress() fails :stopped
  expect volume.dependents() fails :stopped
  expect volume.old_volume_is_removable() fails :stopped
  expect Device.blocks_written == written

  volume = Volume.mount()
  expect volume.read_all("/readme") == "Keep the dome shut in rain."
}

test "a sync that fails stops the volume, since what reached the disk isn't known" {
  var volume = Volume.take_over()
  _ = volume.create("/new")
  Device.fail_after(each(0..7))
  expect volume.sync() fails :device_failed
  Device.recover()
  expect volume.sync() fails :stopped
  expect volume.create("/newer") fails :stopped
}
