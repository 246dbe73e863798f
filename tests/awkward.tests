// An old volume that takes every liberty which its port allows, and providers that go in front of
// one to watch it or break it.

import random
import ../attributes { Attributes }
import ../movein { Kind }
import ../old_volume { Identity, Listing, OldEntry, OldFile, OldVolume }
import ./helpers { usual }

// An inode's number is its place in the list, and the root's is 0.
pub data Inode {
  kind: Kind,
  attributes: Attributes,
  children: List<(Text, Int)> = [],
  contents: List<u8> = [],
  links: Int = 1,
}

// With `has_empty_pages`, each page is served as three, of which only the second has names.
const steps_per_page = 3

pub type AwkwardOldVolume {
  inodes: List<Inode>,
  page_size: Int,
  has_empty_pages: Bool,
  // Ids and cursors use all 64 bits, and two of them may differ in only a few, high or low.
  rotation: Int,
  mask: u64,
  // How much too high each link count is.
  extra_links: Int,
}

pub fn AwkwardOldVolume.new(take inodes: List<Inode>, edit rng: random.Rng) -> AwkwardOldVolume {
  AwkwardOldVolume {
    inodes,
    page_size: rng.between(1, 4),
    has_empty_pages: rng.chance(0.5),
    rotation: [0, 32, 56, 63, rng.below(64)][rng.below(5)],
    mask: [0, u64.max_value(), rng.next()][rng.below(3)],
    extra_links: [0, 0, 0, 1 << 32, Int.max_value()][rng.below(5)],
  }
}

fn AwkwardOldVolume.id_of(self, number: Int) -> u64 { u64(number).rotate_left(@rotation) ^ @mask }

pub fn AwkwardOldVolume.number_of(self, id: u64) -> Int {
  Int((id ^ @mask).rotate_right(@rotation))
}

// Cursors count down from the top, and only the first is 0.
fn AwkwardOldVolume.cursor_at(self, step: Int) -> u64 { u64.wrap(-step).rotate_left(@rotation) }
fn AwkwardOldVolume.step_at(self, cursor: u64) -> Int { Int(0 -% cursor.rotate_right(@rotation)) }

fn AwkwardOldVolume.entry(self, name: Str, number: Int) -> OldEntry {
  inode = @inodes[number]
  file = OldFile { size: inode.contents.size, links: inode.links.saturating_add(@extra_links) }
  kind: old_volume.OldKind = match inode.kind {
    :directory => :directory
    :file => :file(file)
    :symlink => :symlink(file)
  }

  OldEntry { name: name.bytes, id: @id_of(number), kind, attributes: inode.attributes }
}

pub AwkwardOldVolume is OldVolume {
  fn identify(self) -> OldVolume.identify {
    :found(Identity { volume: ~@mask, root: @id_of(0), root_attributes: @inodes[0].attributes })
  }

  fn list(self, directory: u64, cursor: u64) -> OldVolume.list {
    number = @number_of(directory)
    step = @step_at(cursor)
    page = step / steps_per_page
    rest = @inodes[number].children[page * @page_size..]
    entries = rest.first_items(@page_size).map(((name, child)) => @entry(name, child))
    next: u64? = if rest.size > @page_size { @cursor_at((page + 1) * steps_per_page) } else { none }
    if not @has_empty_pages { return :listed(Listing { entries, next }) }

    :listed(match step % steps_per_page {
      0 => Listing { entries: [], next: @cursor_at(step + 1) }
      1 => Listing { entries, next: @cursor_at(step + 1) }
      else => Listing { entries: [@entry(".", number)], next }
    })
  }

  fn read_file(self, file: u64, at: Size, edit into: [u8]) -> OldVolume.read_file {
    into.copy_from(@inodes[@number_of(file)].contents[at..at + into.size])
    :done
  }
}

// Notes each directory and cursor that's listed, and how many bytes are read.
pub data Watcher { pages: List<(u64, u64)> = [], bytes_read: Int = 0 }

pub Watcher is OldVolume {
  forward identify

  fn list(edit self, directory: u64, cursor: u64) -> OldVolume.list {
    @pages.push((directory, cursor))
    OldVolume.list(directory, cursor)
  }

  fn read_file(edit self, file: u64, at: Size, edit into: [u8]) -> OldVolume.read_file {
    @bytes_read += into.size
    OldVolume.read_file(file, at, edit into)
  }
}

// Fails once this many calls have succeeded. A read that fails leaves rubbish behind.
pub data Failing { calls_left: Int }

fn Failing.accepts_call(edit self) -> Bool {
  @calls_left -= 1
  @calls_left >= 0
}

pub Failing is OldVolume {
  fn identify(edit self) -> OldVolume.identify {
    if @accepts_call() { OldVolume.identify() } else { :failed }
  }

  fn list(edit self, directory: u64, cursor: u64) -> OldVolume.list {
    if @accepts_call() { OldVolume.list(directory, cursor) } else { :failed }
  }

  fn read_file(edit self, file: u64, at: Size, edit into: [u8]) -> OldVolume.read_file {
    if @accepts_call() { return OldVolume.read_file(file, at, edit into) }
    into.fill(0xbb)
    :failed
  }
}

// Fails any read that includes this byte of a file.
pub data BadSector { at: Size }

pub BadSector is OldVolume {
  forward identify, list

  fn read_file(self, file: u64, at: Size, edit into: [u8]) -> OldVolume.read_file {
    if at <= @at < at + into.size { :failed } else { OldVolume.read_file(file, at, edit into) }
  }
}

// Another volume, in which every directory is empty and every file is rubbish.
pub data Impostor {}

pub Impostor is OldVolume {
  fn identify(self) -> OldVolume.identify {
    :found(identity) = OldVolume.identify() else return :failed
    :found(Identity { ..identity, volume: identity.volume ^ (1 << 63) })
  }

  fn list(self, _directory: u64, _cursor: u64) -> OldVolume.list {
    :listed(Listing { entries: [], next: none })
  }

  fn read_file(self, _file: u64, _at: Size, edit into: [u8]) -> OldVolume.read_file {
    into.fill(0xcc)
    :done
  }
}

// It has one file, /huge, which is `count` copies of one byte and then `ending`. By default it's as
// large as a file can be, and all sevens.
pub data Huge { byte: u8 = 7, count: Size = 1 << 56, ending: List<u8> = [] }

pub Huge is OldVolume {
  fn identify(self) -> OldVolume.identify {
    :found(Identity { volume: 1, root: 0, root_attributes: usual })
  }

  fn list(self, _directory: u64, _cursor: u64) -> OldVolume.list {
    huge = OldFile { size: @count + @ending.size, links: 1 }
    entry = OldEntry { name: "huge", id: 1, kind: :file(huge), attributes: usual }
    :listed(Listing { entries: [entry], next: none })
  }

  fn read_file(self, _file: u64, at: Size, edit into: [u8]) -> OldVolume.read_file {
    into.fill(@byte)
    for offset in max(at, @count)..at + into.size { into[offset - at] = @ending[offset - @count] }
    :done
  }
}
