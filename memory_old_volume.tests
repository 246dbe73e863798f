with OldVolume = MemoryOldVolume.new(page_size: 2)

fn listing(directory: u64, cursor: u64) -> Listing {
  :listed(found) = OldVolume.list(directory, cursor) else panic("it should be readable")
  found
}

test "a directory is listed a page at a time, and linked names have one id" {
  OldVolume.add_file("/a", "stars")
  OldVolume.add_link("/a", "/b")
  OldVolume.add_link("/a", "/deep/er/c")

  first = listing(0, 0)
  expect first.entries.map(entry => entry.name) == ["a", "b"]
  expect first.entries.all(entry => {
    entry.id == 1 and entry.kind == :file(OldFile { size: 5, links: 3 })
  })

  rest = listing(0, try first.next)
  expect rest.entries.map(entry => entry.kind) == [:directory] and rest.next is none
  expect OldVolume.entries_listed == 3
}

test "a file can be read, unless it has been made unreadable" {
  OldVolume.add_file("/a", "stars")
  var bytes = [u8(0); 3]
  expect OldVolume.read_file(1, 1, edit bytes) is :done and bytes[..] == "tar"
  OldVolume.set_unreadable("/a", true)
  expect OldVolume.read_file(1, 1, edit bytes) is :failed and OldVolume.bytes_read == 3
}

test "an id, a cursor or an offset that the volume doesn't have is a failure" {
  OldVolume.add_file("/a", "stars")
  var bytes = [u8(0); 3]
  unknown = each(u64(99), u64.max_value())
  expect OldVolume.list(unknown, 0) is :failed and OldVolume.list(0, unknown) is :failed
  expect OldVolume.read_file(unknown, 0, edit bytes) is :failed
  expect OldVolume.read_file(1, 3, edit bytes) is :failed
}

test "the root and each entry have their attributes, which linked names share" {
  OldVolume.add_file("/a", "stars")
  OldVolume.add_link("/a", "/b")
  given = Attributes { modified: Time { seconds: -5, nanoseconds: 1 }, mode: 0, owner: 1, group: 2 }
  OldVolume.set_attributes("/a", given)
  expect listing(0, 0).entries.map(entry => entry.attributes) == [given, given]
  expect OldVolume.identify() is :found(before) and before.root_attributes == OldVolume.usual

  OldVolume.set_attributes("/", given)
  expect OldVolume.identify() is :found(after) and after.root_attributes == given
}
