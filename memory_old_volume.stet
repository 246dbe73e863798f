// A simulated old volume, which counts what's read from it and can have unreadable parts. The paths
// that build it are the programmer's own, so a wrong one is a panic.

pub module

import ./attributes { Attributes, Time }
import ./files/node { Kind }
import ./old_volume { Identity, Listing, OldEntry, OldFile, OldKind, OldVolume }

pub type PageSize = Int where it >= 1

type Inode {
  kind: Kind,
  attributes: Attributes,
  children: Map<List<u8>, Int> = Map(),
  contents: List<u8> = [],
  links: Int = 0,
  is_unreadable: Bool = false,
}

pub shared type MemoryOldVolume {
  serial: u64,
  page_size: PageSize,
  usual: Attributes,
  inodes: List<Inode>,
  pub readonly entries_listed: Int = 0,
  pub readonly bytes_read: Int = 0,
}

// `page_size` is the most entries that one listing holds. Everything has the `usual` attributes
// until it's given others.
pub fn MemoryOldVolume.new(
  serial: u64 = 1,
  page_size: PageSize = 256,
  usual: Attributes = Attributes { modified: Time { seconds: 0 }, mode: 0o755, owner: 0, group: 0 },
) -> MemoryOldVolume {
  root = Inode { kind: :directory, attributes: usual }
  MemoryOldVolume { serial, page_size, usual, inodes: [root] }
}

// Each of these four also makes any directories above the new name.

pub fn MemoryOldVolume.add_directory(edit self, path: [u8]) { _ = @make_directories(path) }

pub fn MemoryOldVolume.add_file(edit self, path: [u8], take contents: List<u8>) {
  @inodes.push(Inode { kind: :file, attributes: @usual, contents })
  @add_name(path, @inodes.size - 1)
}

pub fn MemoryOldVolume.add_symlink(edit self, path: [u8], take target: List<u8>) {
  @inodes.push(Inode { kind: :symlink, attributes: @usual, contents: target })
  @add_name(path, @inodes.size - 1)
}

pub fn MemoryOldVolume.add_link(edit self, existing: [u8], path: [u8]) {
  @add_name(path, @find(existing))
}

// Gives a file one more name, somewhere that the move will never reach.
pub fn MemoryOldVolume.add_outside_link(edit self, path: [u8]) {
  id = @find(path)
  @inodes[id].links += 1
}

pub fn MemoryOldVolume.set_attributes(edit self, path: [u8], given: Attributes) {
  id = @find(path)
  @inodes[id].attributes = given
}

// Makes a file's contents, a link's target or a directory's listing fail, or work again.
pub fn MemoryOldVolume.set_unreadable(edit self, path: [u8], is_unreadable: Bool) {
  id = @find(path)
  @inodes[id].is_unreadable = is_unreadable
}

fn MemoryOldVolume.find(self, path: [u8]) -> Int {
  var id = 0
  for name in path.split('/') {
    if name.is_empty() { continue }
    id = @inodes[id].children.get(name) else panic("the old volume has no such path")
  }

  id
}

fn MemoryOldVolume.make_directories(edit self, path: [u8]) -> Int {
  var id = 0
  for name in path.split('/') {
    if name.is_empty() { continue }
    unused = @inodes.size
    child = @inodes[id].children.get_or_insert(name, unused)
    if child == unused { @inodes.push(Inode { kind: :directory, attributes: @usual }) }

    if @inodes[child].kind is not :directory {
      panic("a path on the old volume goes through a file")
    }

    id = child
  }

  id
}

fn MemoryOldVolume.add_name(edit self, path: [u8], id: Int) {
  start = (path.find_last('/') else -1) + 1
  parent = @make_directories(path[..start])
  if @inodes[parent].children.has(path[start..]) { panic("the old volume already has that path") }
  @inodes[parent].children[path[start..]] = id
  @inodes[id].links += 1
}

// An id may come from another volume that has the same serial.
fn readable(inodes: [Inode], id: u64) -> read Inode? {
  inode = try inodes.get(try Int.of(id))
  if inode.is_unreadable { none } else { inode }
}

fn MemoryOldVolume.entry(self, name: [u8], id: Int) -> OldEntry {
  inode = @inodes[id]
  kind: OldKind = match inode.kind {
    :directory => :directory
    :file => :file(OldFile { size: inode.contents.size, links: inode.links })
    :symlink => :symlink(OldFile { size: inode.contents.size, links: inode.links })
  }

  OldEntry { name, id: u64(id), kind, attributes: inode.attributes }
}

pub MemoryOldVolume is OldVolume {
  fn identify(self) -> OldVolume.identify {
    :found(Identity { volume: @serial, root: 0, root_attributes: @inodes[0].attributes })
  }

  fn list(edit self, directory: u64, cursor: u64) -> OldVolume.list {
    inode = readable(@inodes, directory) else return :failed
    if cursor > u64(inode.children.size) { return :failed }

    start = Int(cursor)
    end = start + min(@page_size, inode.children.size - start)
    entries = List.filled_by(end - start, index => {
      @entry(inode.children.key_at(start + index), inode.children.value_at(start + index))
    })

    next: u64? = if end < inode.children.size { u64(end) } else { none }
    @entries_listed += entries.size
    :listed(Listing { entries, next })
  }

  fn read_file(edit self, file: u64, at: Size, edit into: [u8]) -> OldVolume.read_file {
    inode = readable(@inodes, file) else return :failed
    into.copy_from(inode.contents.slice(at, at + into.size) else return :failed)
    @bytes_read += into.size
    :done
  }
}
