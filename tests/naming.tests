import clock { FakeClock }
import ../attributes { Attributes, Time }
import ../device { Device }
import ../memory_disk { MemoryDisk }
import ../movein { Options, Volume }
import ../old_volume { OldVolume }
import ./audit { audit_volume }
import ./awkward { Failing }
import ./helpers { names_in, observatory }
import ./viewing { view_of }

with Device = MemoryDisk.new(1000), OldVolume = observatory()

test "a new name can't take the place of one that hasn't been imported yet" {
  var volume = Volume.take_over()
  expect volume.create("/nights/feb/log") fails :already_exists
  expect volume.make_directory("/nights/jan/m42") fails :already_exists
  volume.make_directory("/nights/mar")
  volume.link("/readme", "/nights/mar/readme")
  expect volume.info("/nights/mar/readme") == volume.info("/readme")
  expect volume.link("/nights", "/again") fails :is_directory
}

test "a deleted name stays deleted, and a new file of that name starts empty" {
  var volume = Volume.take_over()
  deleted = volume.open("/nights/jan/m31")
  volume.remove("/nights/jan/m31")
  volume.remove("/nights/jan/log")
  _ = volume.create("/nights/jan/log")
  expect volume.size(deleted) fails :stale_handle
  volume.sync()

  volume = Volume.mount()
  expect names_in(edit volume, "/nights/jan") == "log m42"
  expect volume.read_all("/nights/jan/log") == []
}

test "an unfinished directory isn't taken for an empty one" {
  var volume = Volume.take_over()
  expect volume.remove("/nights/feb") fails :not_empty
  expect volume.rename("/spare", "/nights/jan") fails :not_empty
  volume.remove("/spare")
  expect names_in(edit volume, "/") == "nights readme"
}

test "an unfinished directory can be renamed without being imported" {
  var volume = Volume.take_over()
  volume.rename("/nights", "/archive")
  volume.make_directory("/nights")
  expect OldVolume.entries_listed == 3
  expect names_in(edit volume, "/nights") == ""
  expect volume.read_all("/archive/feb/log") == "cloudy"
}

test "a rename replaces only its own kind, and a handle follows it" {
  var volume = Volume.take_over()
  log = volume.open("/nights/feb/log")
  volume.rename("/nights/feb/log", "/nights/jan/log")
  volume.write(log, 0, "C")
  expect volume.read_all("/nights/jan/log") == "Cloudy"
  expect volume.rename("/readme", "/spare") fails :is_directory
  expect volume.rename("/spare", "/readme") fails :not_directory
  expect volume.rename("/nights", "/nights/jan/all") fails :inside_itself
  expect volume.rename("/", "/top") fails :invalid_name
}

test "a tree is removed without importing the rest of it" {
  var volume = Volume.take_over()
  _ = volume.read_all("/nights/jan/m31")
  listed = OldVolume.entries_listed
  volume.remove_tree("/nights")
  expect OldVolume.entries_listed == listed and names_in(edit volume, "/") == "readme spare"
  expect volume.dependents() == ["/readme", "/spare"]
}

test "a power cut in remove_tree leaves whole files, and brings back none that had gone"
    with Clock = FakeClock { frozen: true } {
  var disk = MemoryDisk.new(1000)
  var source = observatory()
  source.add_directory("/nights/empty")
  for name in ["a", "b", "c"] { source.add_file("/nights/half/{name}", "x") }
  with OldVolume = edit source {
    var volume = with Device = edit disk { Volume.take_over(Options { cache_blocks: 0 }) }
    with Device = edit disk {
      volume.remove("/nights/jan/m31")

      // This imports only the first page.
      with OldVolume = Failing { calls_left: 2 } {
        expect volume.list("/nights/half") fails :old_unreadable
      }

      volume.sync()
    }

    before = view_of(disk)
    Clock.ms += 1000
    disk.fail_after(each(0..80))
    with Device = edit disk {
      volume.remove_tree("/nights") catch :device_failed {}
    }

    disk.cut_power(each(0..3))

    after = view_of(disk)
    expect after.all((path, found) => before.get(path)?.0 == found.0)
    expect before.all((path, _) => after.has(path) or path.starts_with("/nights"))

    // A directory has the new time exactly if it has lost a name.
    for path, found in after {
      has_lost = before.any((other, _) => other.cut_last('/').0 == path and not after.has(other))
      was = before[path].1
      expect found.1
        == if has_lost { Attributes { ..was, modified: Time.of(Clock.now()) } } else { was }
    }

    with Device = edit disk {
      volume = Volume.mount()
      audit_volume(volume)
    }
  }
}
