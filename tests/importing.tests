import ../device { Device }
import ../memory_disk { MemoryDisk }
import ../movein { Entry, Kind, Volume }
import ../old_volume { Identity, Listing, OldEntry, OldFile, OldKind, OldVolume, Unplugged }
import ./helpers { names_in, observatory, usual }

with Device = MemoryDisk.new(1000), OldVolume = observatory()

test "a path imports its own directories, once, and no others" {
  var volume = Volume.take_over()
  expect volume.info("/nights/jan/m31").size == 10_000
  expect OldVolume.entries_listed == 3 + 2 + 3
  expect volume.info("nights//jan/m42").size == 20_000
  expect volume.info("/nights/feb/").kind == :directory
  expect OldVolume.entries_listed == 3 + 2 + 3 and OldVolume.bytes_read == 0
}

test "a directory is listed in order, whole or in parts" {
  var volume = Volume.take_over()
  expect names_in(edit volume, "/") == "nights readme spare"
  expect names_in(edit volume, "/spare") == ""
  expect volume.list("/nights/jan", limit: 2).map(entry => entry.name) == ["log", "m31"]
  expect volume.list("/nights/jan", after: "m31").map(entry => entry.name) == ["m42"]
}

test "a bad path is refused" {
  var volume = Volume.take_over()
  expect volume.info("/nights/mar") fails :not_found
  expect volume.info("/readme/more") fails :not_directory
  expect volume.list("/readme") fails :not_directory
  expect volume.info("/nights/../readme") fails :invalid_name
  expect volume.list("/", after: each("a/b", "n".repeat(256))) fails :invalid_name
  expect volume.info("n".repeat(255)) fails :not_found
  expect volume.info("n".repeat(256)) fails :invalid_name
}

test "what was imported and synced needs no old volume after a restart" {
  var volume = Volume.take_over()
  _ = volume.list("/nights")
  volume.sync()
  Device.cut_power(0)

  with OldVolume = Unplugged {} {
    volume = Volume.mount()
    expect names_in(edit volume, "/nights") == "feb jan"
    expect volume.list("/nights/jan") fails :old_unreadable
  }

  expect names_in(edit volume, "/nights/jan") == "log m31 m42"
}

fn answer_with(names: [Str]) -> OldVolume.list {
  entries = names.map(name => empty_directory(name, 99))
  :listed(Listing { entries, next: none })
}

test "the old volume's . and .. are passed over" {
  var volume = Volume.take_over()
  OldVolume.list.answer_next(answer_with([".", "..", "a"]))
  expect names_in(edit volume, "/") == "a"
}

fn empty_file(name: Str, id: u64) -> OldEntry {
  OldEntry {
    name: name.bytes,
    id,
    kind: :file(OldFile { size: 0, links: Int.max_value() }),
    attributes: usual,
  }
}

fn empty_directory(name: Str, id: u64) -> OldEntry {
  OldEntry { name: name.bytes, id, kind: :directory, attributes: usual }
}

test "a listing starts at the root that the old volume names, and goes on past an empty page" {
  OldVolume.identify.answer_next(:found(Identity {
    volume: 1,
    root: 1 << 40,
    root_attributes: usual,
  }))

  var volume = Volume.take_over()
  OldVolume.list.answer_next(:listed(Listing { entries: [], next: u64.max_value() }))
  OldVolume.list.answer_next(:listed(Listing { entries: [empty_file("a", 0)], next: none }))
  expect names_in(edit volume, "/") == "a"
  expect OldVolume.list.calls.map(call => (call.args.directory, call.args.cursor))
    == [(1 << 40, 0), (1 << 40, u64.max_value())]
}

test "files whose old ids differ in any one bit are kept apart" {
  var volume = Volume.take_over()
  id = u64(5) << 20
  entries: List<OldEntry> = [
    empty_file("a", id),
    empty_file("b", id ^ (u64(1) << each(0..64))),
    empty_file("c", id),
  ]

  OldVolume.list.answer_next(:listed(Listing { entries, next: none }))
  expect volume.info("/a").id == volume.info("/c").id
  expect volume.info("/a").id != volume.info("/b").id
}

test "a file and a directory with the same old id are reported" {
  var volume = Volume.take_over()
  var entries: List<OldEntry> = [empty_file("a", 7), empty_directory("b", 7)]
  if each(true, false) { entries.reverse() }
  OldVolume.list.answer_next(:listed(Listing { entries, next: none }))
  expect volume.list("/") fails :old_invalid
}

test "a file and a link with the same old id are reported" {
  found = OldFile { size: 1, links: 2 }
  var entries: List<OldEntry> = [
    OldEntry { name: "a", id: 7, kind: :file(found), attributes: usual },
    OldEntry { name: "b", id: 7, kind: :symlink(found), attributes: usual },
  ]

  if each(true, false) { entries.reverse() }
  var volume = Volume.take_over()
  OldVolume.list.answer_next(:listed(Listing { entries, next: none }))
  expect volume.list("/") fails :old_invalid
}

// The old root lists `a` and then `b`, both with the old id 7.
fn list_with_one_id(edit volume: Volume, a: OldKind, b: OldKind) -> List<Entry> {
  entries: List<OldEntry> = [
    OldEntry { name: "a", id: 7, kind: a, attributes: usual },
    OldEntry { name: "b", id: 7, kind: b, attributes: usual },
  ]

  OldVolume.list.answer_next(:listed(Listing { entries, next: none }))
  volume.list("/")
}

test "a file or a link with one name arrives, and so does a later directory with its old id" {
  var volume = Volume.take_over()
  only = OldFile { size: 1, links: 1 }
  (first, kind) = each((OldKind.file(only), Kind.file), (OldKind.symlink(only), Kind.symlink))
  expect list_with_one_id(edit volume, first, :directory)
    == [Entry { name: "a", kind }, Entry { name: "b", kind: :directory }]
}

test "one old id for two kinds is reported if the first is a directory or promises another name" {
  var volume = Volume.take_over()
  (first, second) = each(
    (OldKind.file(OldFile { size: 1, links: 2 }), OldKind.directory),
    (OldKind.directory, OldKind.file(OldFile { size: 1, links: 1 })),
  )

  expect list_with_one_id(edit volume, first, second) fails :old_invalid
}

test "two files or directories with one name are reported, and neither is dropped" {
  var volume = Volume.take_over()
  first = each(empty_file("a", 7), empty_directory("a", 7))
  second = each(empty_file("a", 8), empty_directory("a", 8))
  OldVolume.list.answer_next(:listed(Listing { entries: [first], next: u64(1) }))
  OldVolume.list.answer_next(:listed(Listing { entries: [second], next: none }))
  expect volume.list("/") fails :old_invalid
  expect not volume.old_volume_is_removable()
}

test "an entry that's listed twice is imported once" {
  var volume = Volume.take_over()
  entry = each(empty_file("a", 7), empty_directory("a", 7))
  OldVolume.list.answer_next(:listed(Listing { entries: [entry, entry], next: none }))
  expect names_in(edit volume, "/") == "a"
}
