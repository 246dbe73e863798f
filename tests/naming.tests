import ../device { Device }
import ../memory_disk { MemoryDisk }
import ../movein { Volume }
import ../old_volume { OldVolume }
import ./helpers { names_in, noise, observatory }

with Device = MemoryDisk.new(1000), OldVolume = observatory()

test "a new name can't take the place of one that hasn't been imported yet" {
  var volume = Volume.take_over()
  expect volume.create("/nights/feb/log") fails :already_exists
  expect volume.make_directory("/nights/jan/m42") fails :already_exists
  volume.make_directory("/nights/mar")
  volume.link("/readme", "/nights/mar/readme")
  expect volume.info("/nights/mar/readme") == volume.info("/readme")
  expect volume.link("/nights", "/again") fails :is_directory
}

test "a deleted name stays deleted, and a new file of that name starts empty" {
  var volume = Volume.take_over()
  deleted = volume.open("/nights/jan/m31")
  volume.remove("/nights/jan/m31")
  volume.remove("/nights/jan/log")
  _ = volume.create("/nights/jan/log")
  expect volume.size(deleted) fails :stale_handle
  volume.sync()

  volume = Volume.mount()
  expect names_in(edit volume, "/nights/jan") == "log m42"
  expect volume.read_all("/nights/jan/log") == []
}

test "an unfinished directory isn't taken for an empty one" {
  var volume = Volume.take_over()
  expect volume.remove("/nights/feb") fails :not_empty
  expect volume.rename("/spare", "/nights/jan") fails :not_empty
  volume.remove("/spare")
  expect names_in(edit volume, "/") == "nights readme"
}

test "an unfinished directory can be renamed without being imported" {
  var volume = Volume.take_over()
  volume.rename("/nights", "/archive")
  volume.make_directory("/nights")
  expect OldVolume.entries_listed == 3
  expect names_in(edit volume, "/nights") == ""
  expect volume.read_all("/archive/feb/log") == "cloudy"
}

test "a rename replaces only its own kind, and a handle follows it" {
  var volume = Volume.take_over()
  log = volume.open("/nights/feb/log")
  volume.rename("/nights/feb/log", "/nights/jan/log")
  volume.write(log, 0, "C")
  expect volume.read_all("/nights/jan/log") == "Cloudy"
  expect volume.rename("/readme", "/spare") fails :is_directory
  expect volume.rename("/spare", "/readme") fails :not_directory
  expect volume.rename("/nights", "/nights/jan/all") fails :inside_itself
  expect volume.rename("/", "/top") fails :invalid_name
}

test "a full disk still lets a file be deleted, which makes room" {
  var volume = Volume.take_over(movein.Options { room_for_names: 0 }), count = 0
  {
    loop {
      file = volume.create("/spare/{count}")
      volume.write(file, 0, noise(40_000))
      count += 1
    }
  } catch :no_space {}

  expect count >= 90
  for number in 0..count { volume.remove("/spare/{number}") }
  file = volume.create("/large")
  volume.write(file, 0, noise(3_000_000))
}

test "a tree is removed without importing the rest of it" {
  var volume = Volume.take_over()
  _ = volume.read_all("/nights/jan/m31")
  listed = OldVolume.entries_listed
  volume.remove_tree("/nights")
  expect OldVolume.entries_listed == listed and names_in(edit volume, "/") == "readme spare"
  expect volume.dependents() == ["/readme", "/spare"]
}
