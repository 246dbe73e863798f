// However full the disk gets, there's still the spare, so everything can be deleted. For erasing
// and attributes on a full disk, see their own tests.

import ../device { Device }
import ../memory_disk { MemoryDisk }
import ../memory_old_volume { MemoryOldVolume }
import ../movein { Options, Volume }
import ../old_volume { OldVolume }
import ./audit { audit_volume }
import ./helpers { noise, observatory, walk }

with Device = MemoryDisk.new(1000), OldVolume = observatory()

test "a full disk still lets a file be deleted, which makes room" {
  var volume = Volume.take_over(Options { room_for_names: 0 }), count = 0
  {
    loop {
      file = volume.create("/spare/{count}")
      volume.write(file, 0, noise(40_000))
      count += 1
    }
  } catch :no_space {}

  expect count >= 90
  for number in 0..count { volume.remove("/spare/{number}") }
  file = volume.create("/large")
  volume.write(file, 0, noise(3_000_000))
}

test "a write that would leave no room to delete is refused, and changes nothing" {
  with Device = MemoryDisk.new(30_000), OldVolume = MemoryOldVolume.new() {
    var volume = Volume.take_over()
    file = volume.create("/f")
    expect volume.write(file, 0, List.filled(29_900 * 4096, u8(1))) fails :no_space
    expect volume.size(file) == 0
    volume.remove("/f")
  }
}

test "a tall tree on a full disk can be emptied, and gives back every block" {
  set_time_limit(120s)
  var source = observatory()
  for number in 0..1500 {
    source.add_file("/many/{"{number * 7919}".pad_start(255)}", "x")
  }

  with OldVolume = edit source, Device = MemoryDisk.new(6500) {
    var volume = Volume.take_over(Options { cache_blocks: 64 })
    walk(edit volume)

    // Each of these has a span of its own, so they fill the disk with rows as well as blocks.
    scattered = volume.create("/scattered")
    var spans = 0
    loop {
      volume.write(scattered, (spans * 64 + 63) * 4096, [1]) catch :no_space { break }
      spans += 1
    }

    volume.sync()
    expect volume.catalog.store.tree.height >= 3 and spans > 2000
    for entry in volume.list("/many") {
      volume.set_attributes(concat(["/many/", entry.name]), owner: 1)
    }

    volume.resize(scattered, spans * 32 * 4096)
    audit_volume(volume, is_complete: true)
    for entry in volume.list("/") { volume.remove_tree(entry.name) }
    audit_volume(volume, is_complete: true)
    expect volume.catalog.store.tree.pager.space.used_count() == 1
  }
}
