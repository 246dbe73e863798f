import ../device { Device }
import ../memory_disk { MemoryDisk }
import ../memory_old_volume { MemoryOldVolume }
import ../movein { Progress, Volume }
import ../old_volume { OldVolume, Unplugged }
import ./awkward { BadSector }
import ./helpers { names_in, noise, nonzero, observatory, walk, zeroed }

with Device = MemoryDisk.new(1000), OldVolume = observatory()

const all_bytes = 27 + 10_000 + 20_000 + 5 + 6

test "the walk reads everything once, even if it's restarted after every step" {
  OldVolume.add_file("/survey", noise(1_000_000))
  OldVolume.add_link("/survey", "/spare/survey")
  var volume = Volume.take_over()
  while volume.step() {
    volume.sync()
    volume = Volume.mount()
  }

  expect OldVolume.bytes_read == all_bytes + 1_000_000 and OldVolume.entries_listed == 11
  with OldVolume = Unplugged {} {
    expect volume.old_volume_is_removable() and not volume.step()
    expect volume.read_all("/spare/survey") == noise(1_000_000)
  }
}

test "the walk syncs as it goes, so a power cut loses little of its work" {
  OldVolume.add_file("/survey", noise(3_000_000))
  var volume = Volume.take_over(movein.Options { sync_after_blocks: 64 })
  while OldVolume.bytes_read < 2_500_000 { _ = volume.step() }
  Device.cut_power(0)
  volume = Volume.mount()
  walk(edit volume)
  expect OldVolume.bytes_read <= all_bytes + 3_000_000 + 2 * 64 * 4096
}

test "the walk doesn't overwrite a write, or bring back a name, that comes while it's copying" {
  OldVolume.add_file("/survey", noise(1_000_000))
  var volume = Volume.take_over(), expected = noise(1_000_000)
  while OldVolume.bytes_read < 100_000 { _ = volume.step() }
  survey = volume.open("/survey")
  for at in [10, 600_000] {
    volume.write(survey, at, "new")
    expected[at..at + 3].copy_from("new")
  }

  volume.remove("/nights/jan/m42")
  volume.rename("/nights/jan/m31", "/m31")
  walk(edit volume)
  with OldVolume = Unplugged {} {
    expect volume.read_all("/survey") == expected and volume.read_all("/m31") == noise(10_000, 31)
    expect names_in(edit volume, "/nights/jan") == "log"
  }
}

test "users alone can make the old volume removable, and a power cut doesn't take that back" {
  var volume = Volume.take_over()
  expect volume.progress() == Progress { directories_left: 1, files_left: 0, blocks_left: 0 }
  _ = volume.read_all("/nights/feb/log")
  _ = volume.list("/spare")
  volume.remove("/nights/jan/m31")
  volume.rename("/nights/feb/log", "/nights/jan/log")
  readme = volume.open("/readme")
  volume.resize(readme, 0)
  m42 = volume.open("/nights/jan/m42")
  volume.write(m42, 0, noise(16_384))
  expect volume.progress() == Progress { directories_left: 0, files_left: 1, blocks_left: 1 }
  expect not volume.old_volume_is_removable()

  volume.resize(m42, 16_384)
  expect volume.old_volume_is_removable()
  Device.cut_power(each(0..5))
  volume = Volume.mount()
  expect volume.old_volume_is_removable()
}

test "a deleted file whose other name is outside the tree isn't waited for or copied" {
  OldVolume.add_outside_link("/readme")
  var volume = Volume.take_over()
  readme = volume.open("/readme")
  volume.remove("/readme")
  walk(edit volume)
  expect volume.old_volume_is_removable() and OldVolume.bytes_read == all_bytes - 27
  expect volume.size(readme) fails :stale_handle
}

test "an unreadable file or directory holds up nothing else" {
  OldVolume.set_unreadable("/readme", true)
  OldVolume.set_unreadable("/spare", true)
  var volume = Volume.take_over()
  for _ in 0..30 {
    _ = volume.step() catch :old_unreadable { true }
  }

  expect volume.progress() == Progress { directories_left: 1, files_left: 1, blocks_left: 1 }
  expect volume.step() fails :old_unreadable

  OldVolume.set_unreadable("/readme", false)
  OldVolume.set_unreadable("/spare", false)
  walk(edit volume)
  expect volume.old_volume_is_removable()
}

test "a walk that fills the disk goes on once there's room" {
  OldVolume.add_file("/first", noise(2_500_000, 1))
  OldVolume.add_file("/second", noise(2_500_000, 2))
  var volume = Volume.take_over()
  walk(edit volume) catch :no_space {}
  expect not volume.old_volume_is_removable()

  volume.remove("/first")
  walk(edit volume)
  with OldVolume = Unplugged {} { expect volume.read_all("/second") == noise(2_500_000, 2) }
}

test "what can't be read can be found and given up, which frees the old volume" {
  OldVolume.set_unreadable("/nights/jan/m31", true)
  OldVolume.set_unreadable("/nights/feb", true)
  var volume = Volume.take_over()
  expect volume.dependents() == ["/"] and volume.dependents(limit: 0) == []
  for _ in 0..30 {
    _ = volume.step() catch :old_unreadable { true }
  }

  expect volume.dependents() == ["/nights/feb", "/nights/jan/m31"]
  expect volume.dependents(limit: 1) == ["/nights/feb"]

  for path in volume.dependents() { volume.remove_tree(path) }
  expect volume.old_volume_is_removable() and volume.dependents() == []
}

test "the walk passes over whole spans that a user has replaced, and copies only the rest" {
  OldVolume.add_file("/survey", noise(1_000_000))
  var volume = Volume.take_over()
  replaced = each(64, 128, 130) * 4096
  survey = volume.open("/survey")
  volume.write(survey, 0, noise(replaced, 1))
  for _ in 0..30 { _ = volume.step() }

  expect volume.old_volume_is_removable()
  expect OldVolume.bytes_read == all_bytes + 1_000_000 - replaced
  expect volume.read_all("/survey") == noise(replaced, 1) + noise(1_000_000)[replaced..]
}

test "dependents names what has been imported of an unfinished directory, after that directory"
    with OldVolume = MemoryOldVolume.new(page_size: 2) {
  for name in ["a", "b", "c"] { OldVolume.add_file("/d/{name}", "x") }
  var volume = Volume.take_over()
  for _ in 0..2 { _ = volume.step() }
  expect volume.dependents() == ["/d", "/d/a", "/d/b"]
  _ = volume.list("/d")
  expect volume.dependents() == ["/d/a", "/d/b", "/d/c"]
}

test "a bad sector holds up the walk in its file, until its whole block is erased"
    with OldVolume = MemoryOldVolume.new() {
  OldVolume.add_file("/x", nonzero(40_960))
  with OldVolume = BadSector { at: 5000 } {
    var volume = Volume.take_over()
    expect walk(edit volume) fails :old_unreadable
    expect volume.progress().blocks_left == 10

    file = volume.open("/x")
    volume.erase(file, 4608, 512)
    expect walk(edit volume) fails :old_unreadable
    expect volume.progress().blocks_left == 10

    volume.erase(file, 4096, 4096)
    walk(edit volume)
    expect volume.read_all("/x") == zeroed(nonzero(40_960), 4096, 8192)
  }
}

test "a directory whose listing failed waits for the files before it's tried again"
    with OldVolume = MemoryOldVolume.new() {
  OldVolume.add_file("/big", nonzero(1_000_000))
  OldVolume.add_directory("/d")
  OldVolume.set_unreadable("/d", true)
  var volume = Volume.take_over()
  expect volume.step()
  expect volume.step() fails :old_unreadable

  OldVolume.set_unreadable("/d", false)
  for _ in 0..4 { expect volume.step() }
  expect volume.progress() == Progress { directories_left: 1, files_left: 0, blocks_left: 0 }
  expect volume.step()
  expect volume.progress() == Progress { directories_left: 0, files_left: 0, blocks_left: 0 }
}
