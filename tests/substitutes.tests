// The old volume has names that the new one can't hold.

import crc
import random
import ../device { Device }
import ../memory_disk { MemoryDisk }
import ../memory_old_volume { MemoryOldVolume }
import ../movein { Volume }
import ../old_volume { Listing, OldEntry, OldFile, OldVolume }
import ./awkward { AwkwardOldVolume, Inode }
import ./helpers { names_in, usual, walk }

with Device = MemoryDisk.new(1000), OldVolume = MemoryOldVolume.new()

test "a name that's too long arrives under a substitute, which is then an ordinary name" {
  OldVolume.add_file("/log", "clear")
  OldVolume.add_link("/log", "星".repeat(86))
  substitute = "{"星".repeat(82)}~7a032a33"

  var volume = Volume.take_over()
  expect names_in(edit volume, "/") == "log {substitute}"
  volume.write(volume.open("/log"), 5, ", comet")
  expect volume.read_all(substitute) == "clear, comet"
  volume.write(volume.open(substitute), 0, "C")
  expect volume.read_all("/log") == "Clear, comet"
  expect volume.open("星".repeat(86)) fails :invalid_name

  volume.remove(substitute)
  volume.sync()
  volume = Volume.mount()
  walk(edit volume)
  expect names_in(edit volume, "/") == "log"
}

// The root has these names, each with its number: 1 is a directory that holds f, and 2 to 4 are
// files.
fn old_root(children: [(Text, Int)]) -> AwkwardOldVolume {
  var inodes: List<Inode> = [
    Inode { kind: :directory, attributes: usual, children },
    Inode { kind: :directory, attributes: usual, children: [("f", 5)] },
  ]

  for number in 2..=5 {
    inodes.push(Inode { kind: :file, attributes: usual, contents: "file {number}".bytes })
  }

  var rng = random.new(each(0..4))
  AwkwardOldVolume.new(inodes, edit rng)
}

fn invalid_names() -> List<(Text, Int)> { [("a/b", 2), ("", 3), ("x{"星".repeat(86)}", 1)] }

test "every kind of invalid name arrives, for a file or a directory" {
  with OldVolume = old_root(invalid_names()) {
    var volume = Volume.take_over()
    directory = "x{"星".repeat(81)}~c260d654"
    expect names_in(edit volume, "/") == "a_b~07f4401c {directory} ~00000000"
    expect volume.read_all("/a_b~07f4401c") == "file 2"
    expect volume.read_all("/~00000000") == "file 3"
    expect volume.read_all("/{directory}/f") == "file 5"
  }
}

test "a substitute that clashes with another file's name is reported, and neither is dropped" {
  var children = invalid_names()
  children.insert(each(0, 3), ("a_b~07f4401c", 4))
  with OldVolume = old_root(children) {
    var volume = Volume.take_over()
    for _ in 0..2 { expect volume.list("/") fails :old_invalid }
    for _ in 0..30 {
      _ = volume.step() catch :old_invalid { true }
    }

    expect not volume.old_volume_is_removable()
  }
}

test "a substitute that's another name of the same file becomes one name with it" {
  var volume = Volume.take_over()
  OldVolume.add_file("/f", "stars")
  file = OldFile { size: 5, links: 2 }
  entries = ["a/b", "a_b~07f4401c"].map(name => {
    OldEntry { name: name.bytes, id: 1, kind: :file(file), attributes: usual }
  })

  OldVolume.list.answer_next(:listed(Listing { entries, next: none }))
  expect names_in(edit volume, "/") == "a_b~07f4401c"
  expect volume.read_all("/a_b~07f4401c") == "stars"

  volume.remove("/a_b~07f4401c")
  walk(edit volume)
  expect volume.list("/") == [] and volume.old_volume_is_removable()
}

// Returns what a file arrives as, if it has this name and is alone in the old root.
fn name_for(name: [u8]) -> List<u8> {
  with Device = MemoryDisk.new(100) {
    var volume = Volume.take_over()
    entry = OldEntry { name, id: 7, kind: :file(OldFile { size: 0, links: 1 }), attributes: usual }
    OldVolume.list.answer_next(:listed(Listing { entries: [entry], next: none }))
    [arrived] = volume.list("/") else panic("it didn't arrive, or not alone")
    _ = volume.open(arrived.name)
    arrived.name
  }
}

test "an old name of any bytes arrives, and is only changed if it's invalid" (bytes: List<u8>) {
  name = List.filled(each(0, 243, 255), u8('n')) + bytes
  if name == "." or name == ".." { return }
  arrived = name_for(name)
  if 1 <= name.size <= 255 and not name.has('/') {
    expect arrived == name
    return
  }

  start = arrived.strip_suffix("~{crc.crc32(0, name).hex(8)}") else panic("it has no checksum")
  expect name.replace("/", "_").starts_with(start)
  expect if name.size <= 246 { start.size == name.size } else { 243 <= start.size <= 246 }
}

// How many bytes are kept of a long name that has these at this offset.
fn bytes_kept(at: Size, bytes: [u8]) -> Int {
  name_for(concat(["n".repeat(at), bytes, "n".repeat(20)])).size - 9
}

test "a substitute is only cut shorter for a character that would be split" {
  for character in ["é", "星", "🌠"] {
    for at in 240..248 {
      expect bytes_kept(at, character) == if at < 246 < at + character.size { at } else { 246 }
    }
  }

  // These aren't UTF-8, though some of them look like the start or the middle of a character.
  expect bytes_kept(245, [0xe9]) == 246 and bytes_kept(244, [0xe6, 0x98]) == 246
  expect bytes_kept(240, [0x80; 10]) == 246
  expect name_for([u8('/'), 0xe6]).starts_with([u8('_'), 0xe6, '~'])
}
