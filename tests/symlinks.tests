import clock { FakeClock }
import ../device { Device }
import ../memory_disk { MemoryDisk }
import ../memory_old_volume { MemoryOldVolume }
import ../movein { Entry, Options, Volume }
import ../old_volume { Listing, OldEntry, OldFile, OldVolume, Unplugged }
import ./helpers { noise, usual }

with Device = MemoryDisk.new(400),
  OldVolume = MemoryOldVolume.new(usual: usual),
  Clock = FakeClock { frozen: true }

fn walk(edit volume: Volume) {
  while volume.step() {}
}

test "a link is never followed, and needs the old volume until its target has been read" {
  OldVolume.add_file("/nights/7/log", "clear")
  OldVolume.add_symlink("/latest", "nights/7")
  var volume = Volume.take_over()
  expect volume.list("/")[0] == Entry { name: "latest", kind: :symlink }
  expect volume.info("/latest").kind == :symlink and volume.info("/latest").size == 8
  expect volume.open(each("/latest", "/latest/", "/latest/log")) fails :is_symlink
  expect volume.list("/latest") fails :is_symlink
  expect volume.create("/latest/new") fails :is_symlink
  expect volume.read_target(each("/nights", "/nights/7/log", "/")) fails :not_symlink
  expect OldVolume.read_file never called

  expect volume.read_all("/nights/7/log") == "clear"
  expect not volume.old_volume_is_removable() and volume.dependents() == ["/latest"]
  expect volume.read_target("/latest") == "nights/7"
  expect volume.old_volume_is_removable()
  with OldVolume = Unplugged {} { expect volume.read_target("/latest") == "nights/7" }
}

test "an old target of any length and any bytes is moved by the walk as it is" {
  size = each(0, 1, 4095, 4096, 4097, 300_000)
  target = each(noise(size), List.filled(size, u8(0)))
  OldVolume.add_symlink("/l", target)
  var volume = Volume.take_over()
  walk(edit volume)
  volume = Volume.mount()
  with OldVolume = Unplugged {} {
    expect volume.read_target("/l") == target and volume.info("/l").size == size
  }
}

test "a target that would take the room for writes is read, but not kept" {
  OldVolume.add_symlink("/l", "there")
  var volume = Volume.take_over(Options { room_for_writes: 400 })
  expect volume.read_target("/l") == "there"
  expect walk(edit volume) fails :no_space
  expect volume.dependents() == ["/l"]
}

test "a file and a link with the same old id are reported" {
  found = OldFile { size: 1, links: 2 }
  var entries: List<OldEntry> = [
    OldEntry { name: "a", id: 7, kind: :file(found), attributes: usual },
    OldEntry { name: "b", id: 7, kind: :symlink(found), attributes: usual },
  ]

  if each(true, false) { entries.reverse() }
  var volume = Volume.take_over()
  OldVolume.list.answer_next(:listed(Listing { entries, next: none }))
  expect volume.list("/") fails :old_invalid
}

test "a handle from another move of the same old volume can't rewrite a target" {
  OldVolume.add_symlink("/l", "there")
  foreign = with Device = MemoryDisk.new(400), OldVolume = MemoryOldVolume.new() {
    var other = Volume.take_over()
    other.create("/f")
  }

  var volume = Volume.take_over()
  expect volume.info("/l").id == Int(foreign.id)
  expect volume.write(foreign, 0, "w") fails :stale_handle
  expect volume.resize(foreign, 0) fails :stale_handle
}
