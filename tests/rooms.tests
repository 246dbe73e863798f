// The disk fills up in the middle of the move.

import ../device { Device }
import ../memory_disk { MemoryDisk }
import ../memory_old_volume { MemoryOldVolume }
import ../movein { Options, Volume }
import ../old_volume { OldVolume }
import ./audit { audit_volume }
import ./helpers { expect_rooms, noise, observatory, unneeded_blocks, walk }

with Device = MemoryDisk.new(1600), OldVolume = MemoryOldVolume.new()

fn read_by_blocks(edit volume: Volume, path: Str) -> List<u8> {
  file = volume.open(path)
  var bytes = List.filled(volume.size(file), u8(0))
  for at in 0..bytes.size by 4096 {
    _ = volume.read(file, at, edit bytes[at..min(at + 4096, bytes.size)])
  }

  bytes
}

// Writes a block at a time until the disk is full, and returns what was written.
fn fill_by_blocks(edit volume: Volume, path: Str) -> List<u8> {
  file = volume.open(path)
  var written = List<u8>()
  loop {
    block = noise(4096, written.size)
    volume.write(file, written.size, block) catch :no_space { return written }
    written.extend(block)
  }
}

test "a disk that was filled by reading a file with another name doesn't stay full" {
  big = noise(8_000_000)
  OldVolume.add_file("/a/big", big)
  OldVolume.add_outside_link("/a/big")
  for number in 0..200 { OldVolume.add_file("/b/{number}", "x") }

  var volume = Volume.take_over()
  expect read_by_blocks(edit volume, "/a/big") == big
  volume.remove("/a/big")
  expect volume.list("/b").size == 200
  walk(edit volume)
  expect volume.old_volume_is_removable()
  volume.write(volume.create("/new"), 0, big[..4_000_000])
}

test "a disk that was filled by writing a file still has room to find its other name" {
  OldVolume.add_file("/a/big", "x")
  OldVolume.add_link("/a/big", "/b/big")
  for number in 0..1000 { OldVolume.add_file("/b/{number}", "") }

  var volume = Volume.take_over()
  written = fill_by_blocks(edit volume, "/a/big")
  volume.remove("/a/big")
  expect volume.list("/b").size == 1001
  expect volume.read_all("/b/big") == written
  walk(edit volume)
}

type Filling = writes | reads | walk

// How many blocks can be stored on a disk of this size, with one directory left or none.
fn blocks_that_fit(
  disk_size: Size,
  options: Options,
  filling: Filling,
  is_unfinished: Bool,
) -> Int {
  var source = MemoryOldVolume.new()
  for number in 0..200 { source.add_file("/{number}", "x") }
  source.add_directory("/later")
  source.set_unreadable("/later", is_unfinished)
  with Device = MemoryDisk.new(disk_size), OldVolume = edit source {
    var volume = Volume.take_over(options)
    _ = volume.list("/later") catch :old_unreadable { [] }
    match filling {
      :writes => return fill_by_blocks(edit volume, "/0").size / 4096
      :reads => for number in 0..200 { expect volume.read_all("/{number}") == "x" }
      :walk => for _ in 0..200 {
        _ = volume.step() catch :old_unreadable | :no_space { true }
      }
    }

    200 - volume.progress().files_left
  }
}

test "each room takes just its own size, from just the contents that have to leave it" {
  (for_names, for_writes) =
    each((none, none), (some(0), some(5)), (some(7), some(0)), (some(7), none))
  filling = each(Filling.all)
  is_unfinished = each(true, false)
  var kept = 0
  if is_unfinished { kept += for_names else 12 }
  if filling is not :writes { kept += for_writes else 12 }

  options = Options { room_for_names: for_names, room_for_writes: for_writes }
  no_rooms = Options { room_for_names: 0, room_for_writes: 0 }
  fitted = blocks_that_fit(207, options, filling, is_unfinished)
  expect fitted > 100 and fitted == blocks_that_fit(207 - kept, no_rooms, filling, is_unfinished)
}

// On the larger disks, the write's block map takes more than any fixed spare.
test "the largest write that's accepted leaves the room for names, and room to delete" {
  (disk_size, at, room) =
    each((300, 0, 0), (2000, 4095, 500), (16_000, 1 << 40, 0), (16_000, 1, 1000))
  data = List.filled(disk_size * 4096, u8(1))
  with OldVolume = observatory(), Device = MemoryDisk.new(disk_size) {
    var volume = Volume.take_over(Options { room_for_names: room })
    file = volume.open("/readme")
    before = unneeded_blocks(volume)
    for blocks in reverse 1..disk_size {
      volume.write(file, at, data[..blocks * 4096]) catch :no_space {
        expect volume.size(file) == 27 and unneeded_blocks(volume) == before
        continue
      }

      break
    }

    expect volume.size(file) - at > data.size / 2
    expect_rooms(volume, room)
    volume.remove("/readme")
    audit_volume(volume)
  }
}

test "rooms that are larger than the disk stop nothing but storing contents, and aren't saved" {
  OldVolume.add_file("/a/log", noise(10_000))
  OldVolume.add_directory("/later")
  var volume = Volume.take_over()
  volume.write(volume.create("/new"), 0, noise(10_000))
  volume.sync()

  room = each(1601, 1 << 56)
  volume = Volume.mount(Options { room_for_names: room, room_for_writes: room })
  new = volume.open("/new")
  expect volume.write(new, 0, "x") fails :no_space
  expect volume.read_all("/a/log") == noise(10_000) and volume.progress().blocks_left == 3
  volume.resize(new, 5000)
  volume.make_directory("/b")
  _ = volume.create("/b/empty")
  volume.link("/a/log", "/b/log")
  volume.rename("/new", "/b/empty")
  volume.remove("/a/log")
  volume.remove_tree("/a")
  volume.sync()

  volume = Volume.mount()
  volume.write(volume.open("/b/empty"), 0, "x")
  walk(edit volume)
}

type WayOut = cut_short | delete_another | give_up

test "names that outgrow their room hold up the move until space is made, or they're given up" {
  OldVolume.add_file("/a/big", "x")
  OldVolume.add_outside_link("/a/big")
  for number in 0..1000 { OldVolume.add_file("/b/{"{number}".pad_start(255)}", "") }

  var volume = Volume.take_over(Options { room_for_names: 10 })
  volume.write(volume.create("/a/other"), 0, noise(1_000_000))
  big = volume.open("/a/big")
  _ = fill_by_blocks(edit volume, "/a/big")
  volume.remove("/a/big")
  expect volume.list("/b") fails :no_space

  match each(WayOut.all) {
    :cut_short => volume.resize(big, 0)
    :delete_another => volume.remove("/a/other")
    :give_up => volume.remove_tree("/b")
  }

  walk(edit volume)
  expect volume.old_volume_is_removable()
}

fn add_frames(edit source: MemoryOldVolume, count: Int) {
  for number in 0..count { source.add_file("/old/{number}", noise(500_000, number)) }
}

test "an old volume that doesn't fit leaves room for tonight's frames" {
  var source = MemoryOldVolume.new()
  add_frames(edit source, 30)
  with Device = MemoryDisk.new(3200), OldVolume = edit source {
    var volume = Volume.take_over()
    expect walk(edit volume) fails :no_space
    for number in 0..30 {
      expect read_by_blocks(edit volume, "/old/{number}") == noise(500_000, number)
    }

    volume.write(volume.create("/frame"), 0, noise(400_000))
    volume.rename("/frame", "/first-frame")
    expect not volume.old_volume_is_removable()
  }
}

test "a move that only just fits is finished by mounting with no room for writes" {
  var source = MemoryOldVolume.new()
  add_frames(edit source, 20)
  with Device = MemoryDisk.new(3200), OldVolume = edit source {
    var volume = Volume.take_over(Options { room_for_writes: 1000 })
    expect walk(edit volume) fails :no_space
    expect not volume.old_volume_is_removable()

    volume.sync()
    volume = Volume.mount(Options { room_for_writes: 0 })
    walk(edit volume)
    expect volume.old_volume_is_removable()
  }
}
