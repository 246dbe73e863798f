import clock { FakeClock }
import ../device { Device }
import ../memory_disk { MemoryDisk }
import ../memory_old_volume { MemoryOldVolume }
import ../movein { Entry, Options, Volume }
import ../old_volume { OldVolume, Unplugged }
import ./helpers { attributes_of, noise, stamp, usual, walk }

with Device = MemoryDisk.new(400),
  OldVolume = MemoryOldVolume.new(usual: usual),
  Clock = FakeClock { frozen: true }

test "a link is never followed, and needs the old volume until its target has been read" {
  OldVolume.add_file("/nights/7/log", "clear")
  OldVolume.add_symlink("/latest", "nights/7")
  var volume = Volume.take_over()
  expect volume.list("/")[0] == Entry { name: "latest", kind: :symlink }
  expect volume.info("/latest").kind == :symlink and volume.info("/latest").size == 8
  expect volume.open(each("/latest", "/latest/", "/latest/log")) fails :is_symlink
  expect volume.list("/latest") fails :is_symlink
  expect volume.create("/latest/new") fails :is_symlink
  expect volume.read_target(each("/nights", "/nights/7/log", "/")) fails :not_symlink
  expect OldVolume.read_file never called

  expect volume.read_all("/nights/7/log") == "clear"
  expect not volume.old_volume_is_removable() and volume.dependents() == ["/latest"]
  expect volume.read_target("/latest") == "nights/7"
  expect volume.old_volume_is_removable()
  with OldVolume = Unplugged {} { expect volume.read_target("/latest") == "nights/7" }
}

test "an old target of any length and any bytes is moved by the walk as it is" {
  size = each(0, 1, 4095, 4096, 4097, 300_000)
  target = each(noise(size), List.filled(size, u8(0)))
  OldVolume.add_symlink("/l", target)
  var volume = Volume.take_over()
  walk(edit volume)
  volume = Volume.mount()
  with OldVolume = Unplugged {} {
    expect volume.read_target("/l") == target and volume.info("/l").size == size
  }
}

test "a target that would take the room for writes is read, but not kept" {
  OldVolume.add_symlink("/l", "there")
  var volume = Volume.take_over(Options { room_for_writes: 400 })
  expect volume.read_target("/l") == "there"
  expect walk(edit volume) fails :no_space
  expect volume.dependents() == ["/l"]
}

test "naming, removing and setting attributes act on the link itself" {
  long = "../".repeat(2000)
  OldVolume.add_file("/keep/f", "kept")
  OldVolume.add_directory("/tmp")
  OldVolume.add_symlink("/a/long", long.bytes)
  OldVolume.add_link("/a/long", "/b/long")
  var volume = Volume.take_over()
  Clock.ms = 4_000_000
  volume.make_symlink("/tmp/l", "/keep")
  volume.link("/tmp/l", "/l")
  volume.remove_tree("/tmp")
  expect volume.read_all("/keep/f") == "kept" and volume.read_target("/l") == "/keep"
  expect attributes_of(edit volume, "/l") == stamp(4000, 0o777, 7, 8)

  volume.set_attributes("/a/long", owner: 1)
  expect volume.info("/b/long").id == volume.info("/a/long").id
  expect attributes_of(edit volume, "/b/long") == stamp(100, 0o750, 1, 8)
  expect volume.read_target("/b/long") == long.bytes and volume.info("/b/long").size == 6000
}

test "a new target has 1 to 4,095 bytes" {
  var volume = Volume.take_over()
  expect volume.make_symlink("/l", noise(each(0, 4096))) fails :invalid_target
  expect volume.list("/") == [] and attributes_of(edit volume, "/") == usual
  target = each(noise(1), noise(4095), List.filled(4095, u8(0)))
  volume.make_symlink("/l", target)
  expect volume.read_target("/l") == target
}

test "a new target may use the room for writes, but not the room for names" {
  OldVolume.add_directory("/later")
  var volume = Volume.take_over(Options { room_for_names: 400, room_for_writes: 400 })
  expect volume.make_symlink("/l", "there") fails :no_space
  _ = volume.list("/later")
  volume.make_symlink("/l", "there")
}

test "after a power cut a new link is there with its target and its times, or none of them is" {
  var volume = Volume.take_over(Options { cache_blocks: 0, sync_after_blocks: 0 })
  Clock.ms = 4_000_000
  Device.fail_after(each(0..30))
  {
    volume.make_symlink("/l", noise(4095))
    volume.sync()
  } catch :device_failed {}

  Device.cut_power(each(0..4))
  volume = Volume.mount()
  if volume.list("/").is_empty() {
    expect attributes_of(edit volume, "/") == usual
  } else {
    expect volume.read_target("/l") == noise(4095)
    expect attributes_of(edit volume, "/l") == stamp(4000, 0o777, 7, 8)
    expect attributes_of(edit volume, "/") == stamp(4000, 0o750, 7, 8)
  }
}
