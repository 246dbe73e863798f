// The disk was written by an earlier version of the format. Version 1 had no attributes or symbolic
// links, and version 2 had no erasures.

import clock { FakeClock }
import ../attributes { Time }
import ../device { Device }
import ../files/catalog { key }
import ../memory_disk { MemoryDisk }
import ../memory_old_volume { MemoryOldVolume }
import ../movein { Options, Volume }
import ../old_volume { Listing, OldVolume, Unplugged }
import ../storage/page { Key }
import ../storage/store { Store }
import ./audit { close_and_audit }
import ./awkward { Failing }
import ./helpers { attributes_of, fill_disk, formats, names_in, set_format, stamp, usual, walk }

// The first blocks of a disk of 400, as version 1 left it after it took over `two_files()`, listed
// /a, wrote hello to a new file /new, and synced. The rest are blank.
const sample: [u8] = embed "version_1.disk"

fn two_files() -> MemoryOldVolume {
  var source = MemoryOldVolume.new(usual: usual)
  source.add_file("/a/x", "old x")
  source.add_file("/b/y", "old y")
  source
}

with Device = MemoryDisk.new(400),
  OldVolume = two_files(),
  Clock = FakeClock { ms: 5_000_000, frozen: true }

fn load_sample() {
  device.store(0, sample)
  device.flush()
}

test "a disk from version 1 mounts, after which that version refuses it" {
  load_sample()
  expect formats() == ["move-in1", "move-in1"]
  expect Volume.take_over() fails :disk_in_use
  var volume = Volume.mount()
  expect formats() == ["move-in2", "move-in2"]
  expect volume.read_all("/new") == "hello" and volume.read_all("/b/y") == "old y"
}

test "what version 1 held has the plain attributes, and what's imported later has its own" {
  load_sample()
  var volume = Volume.mount()
  expect volume.read_all("/new") == "hello"
  for path in ["/new", "/a/x"] {
    expect attributes_of(edit volume, path) == stamp(0, 0o644, 0, 0)
  }

  for path in ["/", "/a", "/b"] {
    expect attributes_of(edit volume, path) == stamp(0, 0o755, 0, 0)
  }

  expect attributes_of(edit volume, "/b/y") == usual

  volume.set_attributes("/a/x", modified: Time { seconds: 100 })
  walk(edit volume)
  volume = Volume.mount()
  with OldVolume = Unplugged {} {
    expect attributes_of(edit volume, "/a/x") == stamp(100, 0o644, 0, 0)
    expect attributes_of(edit volume, "/b") == stamp(0, 0o755, 0, 0)
    expect volume.read_all("/a/x") == "old x" and volume.old_volume_is_removable()
  }
}

test "a power cut in the first mount of a disk from version 1 loses nothing" {
  load_sample()
  Device.fail_after(each(0..20))
  _ = Volume.mount() catch :device_failed { none }
  Device.cut_power(each(0..6))
  var volume = Volume.mount()
  expect formats() == ["move-in2", "move-in2"] and volume.read_all("/new") == "hello"
}

test "a damaged disk from version 1 isn't taken for a blank one" {
  load_sample()
  for block in 0..2 { Device.damage(block, 20) }
  expect Volume.mount() fails :damaged
  expect Volume.take_over() fails :damaged
}

test "a change sets the time of what version 1 held, and leaves its other attributes" {
  load_sample()
  var volume = Volume.mount()
  new = volume.open("/new")
  if each(true, false) { volume.resize(new, 1) } else { volume.write(new, 0, "H") }
  match each(0..3) {
    0 => volume.remove("/a/x")
    1 => volume.rename("/a/x", "/a/z")
    else => volume.make_directory("/a/z")
  }

  expect attributes_of(edit volume, "/new") == stamp(5000, 0o644, 0, 0)
  expect attributes_of(edit volume, "/a") == stamp(5000, 0o755, 0, 0)
}

// Rewrites the synced volume in version 1. The rows are all put back in order, which fills their
// pages, so that none can be lengthened for free.
fn rewrite_as_version_1() {
  var store = Store.mount(Options {}), rows = List<(Int, List<u8>, List<u8>)>()
  store.begin(rows: 0)
  while store.seek(Key { head: 0, tail: "" }) is some(found) {
    head = store.tree.key(found).head
    tail = copy store.tree.key(found).tail
    value = store.tree.value(found)
    is_node = head == key(:nodes, catalog.id_in(head)).head
    rows.push((head, tail, copy value[..value.size - if is_node { 22 } else { 0 }]))
    store.remove(Key { head, tail })
  }

  for (head, tail, value) in rows { store.put(Key { head, tail }, value) }
  store.end()
  store.commit()
  set_format('1')
}

// All that a provider for version 1 could do with a symbolic link was to leave it out.
data WithoutSymlinks {}

WithoutSymlinks is OldVolume {
  forward identify, read_file

  fn list(self, directory: u64, cursor: u64) -> OldVolume.list {
    :listed(page) = OldVolume.list(directory, cursor) else return :failed
    :listed(Listing {
      ..page,
      entries: page.entries.filter(entry => entry.kind is not :symlink(_)),
    })
  }
}

test "links arrive from each directory that version 1 hadn't finished, even across a power cut" {
  var source = MemoryOldVolume.new(page_size: 2, usual: usual)
  for directory in ["done", "half", "other-half", "untouched"] {
    source.add_symlink("/{directory}/link", "first")
    for name in ["first", "last"] { source.add_file("/{directory}/{name}", name.bytes) }
  }

  source.add_link("/half/first", "/untouched/twin")
  with OldVolume = edit source {
    with OldVolume = WithoutSymlinks {} {
      var volume = Volume.take_over()
      _ = volume.list("/done")
      for path in ["/half", "/other-half"] {
        with OldVolume = Failing { calls_left: 2 } {
          expect volume.list(path) fails :old_unreadable
        }
      }

      volume.sync()
    }

    rewrite_as_version_1()
    Device.fail_after(each(0..40))
    _ = Volume.mount(Options { cache_blocks: 0 }) catch :device_failed { none }
    Device.cut_power(each(0..2))

    var volume = Volume.mount()
    while volume.step() {
      volume.sync()
      volume = Volume.mount()
    }

    expect names_in(edit volume, "/done") == "first last"
    for path in ["/half", "/other-half", "/untouched"] {
      expect volume.read_target("{path}/link") == "first"
      expect attributes_of(edit volume, "{path}/link") == usual
    }

    expect volume.info("/untouched/twin") == volume.info("/half/first")
    expect attributes_of(edit volume, "/half/first") == stamp(0, 0o644, 0, 0)
    expect attributes_of(edit volume, "/half/last") == usual
    close_and_audit(volume)
  }
}

const crowd = 2000

// A volume from version 1, with files in /a, on which attributes have been set until one was
// refused. It returns that one's path too.
fn too_full_for_attributes() -> (Volume, Text) {
  for number in 0..crowd { OldVolume.add_file("/a/{number}", "old") }
  var volume = Volume.take_over()
  _ = (volume.list("/a"), volume.list("/b"))
  volume.sync()
  rewrite_as_version_1()

  volume = Volume.mount()
  fill_disk(edit volume)
  for number in 0..crowd {
    volume.set_attributes("/a/{number}", owner: 1) catch :no_space {
      return (volume, "/a/{number}")
    }
  }

  panic("the disk never got too full")
}

test "a full disk from version 1 may refuse to record attributes, but not to change recorded ones" {
  var (volume, refused) = too_full_for_attributes()
  expect attributes_of(edit volume, refused) == stamp(0, 0o644, 0, 0)
  volume.set_attributes("/a/0", group: 2)
  expect attributes_of(edit volume, "/a/0") == stamp(0, 0o644, 1, 2)

  volume.remove("/ballast")
  volume.set_attributes(refused, owner: 1)
  close_and_audit(volume)
}

test "a disk from version 1 that's too full for a new time can still be resized and emptied" {
  var (volume, refused) = too_full_for_attributes()
  file = volume.open(refused)
  for size in [10_000, 1] { volume.resize(file, size) }
  expect volume.read_all(refused) == "o"
  expect attributes_of(edit volume, refused) == stamp(0, 0o644, 0, 0)
  volume.remove("/b/y")
  expect attributes_of(edit volume, "/b") == stamp(0, 0o755, 0, 0)

  for entry in volume.list("/a") {
    volume.resize(volume.open("/a/{entry.name.utf8_lossy()}"), 2)
  }

  for entry in volume.list("/") { volume.remove_tree(entry.name) }
  expect volume.list("/") == []
  close_and_audit(volume)
}

test "a disk stays in version 2 until it has an erasure, which that version would miss" {
  load_sample()
  OldVolume.add_file("/b/moved", List.filled(300_000, u8(1)))
  var volume = Volume.mount()
  _ = volume.read_all("/b/moved")
  volume.erase(volume.open("/b/moved"), 1, 290_000)
  volume.erase(volume.open("/new"), 1, 1)
  volume.erase(volume.open("/a/x"), 4, 1)
  volume.sync()
  expect formats() == ["move-in2", "move-in2"]

  volume.erase(volume.open("/a/x"), 1, 1)
  volume.sync()
  volume = Volume.mount()
  expect formats() == ["move-in3", "move-in3"] and volume.read_all("/a/x") == ['o', 0, 'd', ' ', 0]
}

test "a disk from version 1 that's too full for a new time can still be erased from" {
  var (volume, refused) = too_full_for_attributes()
  volume.erase(volume.open(refused), 1, 1)
  expect volume.read_all(refused) == ['o', 0, 'd']
  expect attributes_of(edit volume, refused) == stamp(0, 0o644, 0, 0)

  volume.erase(volume.open("/ballast"), 100, 100_000)
  volume.erase(volume.open(refused), 0, 1)
  expect attributes_of(edit volume, refused) == stamp(5000, 0o644, 0, 0)
  close_and_audit(volume)
}
