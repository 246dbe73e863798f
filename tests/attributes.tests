import clock { FakeClock }
import ../attributes { Attributes, Time }
import ../device { Device }
import ../memory_disk { MemoryDisk }
import ../memory_old_volume { MemoryOldVolume }
import ../movein { Volume }
import ../old_volume { OldVolume, Unplugged }
import ./helpers { attributes_of, fill_disk, noise, stamp, times, usual, walk }

with Device = MemoryDisk.new(400),
  OldVolume = MemoryOldVolume.new(page_size: 1, usual: usual),
  Clock = FakeClock { frozen: true }

test "attributes arrive with a name, and stay as they are through reads, the walk and a mount" {
  frame = Attributes {
    modified: Time { seconds: 1_700_000_000, nanoseconds: 123_456_789 },
    mode: 0o440,
    owner: 4_294_967_295,
    group: 8,
  }

  expected = [
    ("/", stamp(100, 0o1777, 7, 8)),
    ("/nights", stamp(200, 0o2775, 500, 50)),
    ("/nights/frame", frame),
    ("/plates", usual),
    ("/plates/m31", stamp(-2_000_000_000, 0, 7, 8)),
  ]

  OldVolume.add_file("/nights/frame", noise(5000))
  OldVolume.add_file("/plates/m31", "glass")
  for (path, given) in expected { OldVolume.set_attributes(path, given) }

  var volume = Volume.take_over()
  expect attributes_of(edit volume, "/nights/frame") == frame
  expect OldVolume.entries_listed == 2 + 1 and OldVolume.read_file never called

  Clock.ms = 9_000_000
  expect volume.read_all("/nights/frame") == noise(5000)
  walk(edit volume)
  volume = Volume.mount()
  with OldVolume = Unplugged {} {
    for (path, given) in expected { expect attributes_of(edit volume, path) == given }
  }
}

test "what's made has the present time, its directory's owner and group, and the usual mode" {
  OldVolume.add_directory("/in")
  OldVolume.set_attributes("/in", stamp(100, 0o2700, 5, 6))
  var volume = Volume.take_over()
  Clock.ms = 1_000_000
  _ = volume.create("/in/f")
  volume.make_directory("/in/d")
  expect attributes_of(edit volume, "/in/f") == stamp(1000, 0o644, 5, 6)
  expect attributes_of(edit volume, "/in/d") == stamp(1000, 0o755, 5, 6)
}

test "the present keeps its fraction of a second, before 1970 too" {
  var volume = Volume.take_over()
  Clock.ms = -250
  _ = volume.create("/f")
  expect attributes_of(edit volume, "/f").modified == Time { seconds: -1, nanoseconds: 750_000_000 }
}

test "each attribute can be set by itself, on the root too, without reading what the name holds" {
  OldVolume.add_file("/d/f", "stars")
  (path, entries_above) = each(("/", 0), ("/d", 1), ("/d/f", 2))
  var volume = Volume.take_over()
  volume.set_attributes(path, modified: Time { seconds: -5 })
  expect attributes_of(edit volume, path) == stamp(-5, 0o750, 7, 8)
  volume.set_attributes(path, mode: 0)
  expect attributes_of(edit volume, path) == stamp(-5, 0, 7, 8)
  volume.set_attributes(path, owner: 0)
  expect attributes_of(edit volume, path) == stamp(-5, 0, 0, 8)
  volume.set_attributes(path, group: 1)
  volume.set_attributes(path)
  expect attributes_of(edit volume, path) == stamp(-5, 0, 0, 1)
  expect OldVolume.entries_listed == entries_above and OldVolume.read_file never called
  expect volume.set_attributes("/e", mode: 0) fails :not_found
}

test "what's set on an unfinished directory needs no old volume, and outlasts its import" {
  for name in ["a", "b", "c"] { OldVolume.add_file("/d/{name}", "x") }
  var volume = Volume.take_over()
  _ = volume.list("/")
  with OldVolume = Unplugged {} {
    volume.set_attributes("/d", modified: Time { seconds: 50 }, group: 9)
  }

  walk(edit volume)
  expect attributes_of(edit volume, "/d") == stamp(50, 0o750, 7, 9)
  for name in ["a", "b", "c"] { expect attributes_of(edit volume, "/d/{name}") == usual }
}

test "a name that's discovered later has the attributes that were set through another" {
  OldVolume.add_file("/a/x", "stars")
  OldVolume.add_link("/a/x", "/b/x")
  var volume = Volume.take_over()
  volume.set_attributes("/a/x", mode: 0o600)
  Clock.ms = 2_000_000
  volume.write(volume.open("/a/x"), 0, "S")
  Clock.ms = 3_000_000
  volume.remove("/a/x")
  expect OldVolume.entries_listed == 2 + 1
  expect attributes_of(edit volume, "/b/x") == stamp(2000, 0o600, 7, 8)
  expect times(edit volume, ["/a", "/b", "/"]) == [3000, 100, 100]
}

test "only a call that changes something sets a time, even if the clock has gone back" {
  OldVolume.add_directory("/in")
  OldVolume.add_directory("/out")
  OldVolume.set_attributes("/in", stamp(100, 0o750, 5, 6))
  var volume = Volume.take_over()
  Clock.ms = 1_000_000
  file = volume.create("/in/f")
  expect attributes_of(edit volume, "/in/f") == stamp(1000, 0o644, 5, 6)
  expect times(edit volume, ["/in"]) == [1000]

  Clock.ms = 2_000_000
  volume.write(file, 0, "")
  volume.resize(file, 0)
  volume.rename("/in/f", "/in/f")
  expect volume.create("/in/f") fails :already_exists
  expect times(edit volume, ["/in/f", "/in", "/out", "/"]) == [1000, 1000, 100, 100]

  Clock.ms = 500_000
  volume.rename("/in/f", "/out/f")
  expect times(edit volume, ["/in", "/out", "/"]) == [500, 500, 100]
  expect attributes_of(edit volume, "/out/f") == stamp(1000, 0o644, 5, 6)
}

test "on a full disk attributes can be set, and resizing and deleting set times" {
  OldVolume.add_file("/d/x", noise(100))
  var volume = Volume.take_over()
  walk(edit volume)
  fill_disk(edit volume)

  Clock.ms = 7_000_000
  volume.set_attributes("/d/x", mode: 0o400)
  volume.resize(volume.open("/d/x"), 1)
  expect attributes_of(edit volume, "/d/x") == stamp(7000, 0o400, 7, 8)
  Clock.ms = 8_000_000
  volume.remove("/d/x")
  expect times(edit volume, ["/d"]) == [8000]
}
