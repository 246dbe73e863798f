// The volume that's being replaced. It's only ever read, and mustn't change until it's removable.

pub module

import ./attributes { Attributes }

// `volume` tells this volume from any other, as a serial number does. `root` is its top directory.
// Only `take_over` looks at the root's attributes, so a provider can keep them from its first call.
pub data Identity { volume: u64, root: u64, root_attributes: Attributes }

// How many names a file has. It must never be too low, so if you don't know it, give
// `Int.max_value()`. With a count that's too high, deleting the file frees no space until every
// directory has been imported, which itself needs space.
pub type LinkCount = Int where it >= 1

// A symbolic link is like a file whose contents are its target.
pub data OldFile { size: Size, links: LinkCount }
pub type OldKind = directory | file(OldFile) | symlink(OldFile)

// The id is an inode number. Two entries have the same one only if they're names of the same file.
// The name may be any bytes, and gets a substitute if the new volume can't hold it.
pub data OldEntry { name: List<u8>, id: u64, kind: OldKind, attributes: Attributes }

// Some of a directory's entries, in any order, and the cursor for the rest if there may be more.
pub data Listing { entries: List<OldEntry>, next: u64? }

pub port OldVolume {
  // It's asked before every listing and read, so it should be cheap.
  identify() within forever -> found(Identity) | failed

  // A listing starts at cursor 0. Cursors are saved, so they have to work after a restart. They
  // have to reach an end, since nothing notices one that comes round again.
  list(directory: u64, cursor: u64) within forever -> listed(Listing) | failed

  // Fills all of `into`, which never reaches past the end of the file. For a symbolic link, it
  // reads the link's own target, and mustn't follow it.
  read_file(file: u64, at: Size, edit into: [u8]) within forever -> done | failed
}

// Stands in for an old volume that has been taken away.
pub data Unplugged {}

pub Unplugged is OldVolume {
  fn identify(self) -> OldVolume.identify { :failed }
  fn list(self, _directory: u64, _cursor: u64) -> OldVolume.list { :failed }
  fn read_file(self, _file: u64, _at: Size, edit _into: [u8]) -> OldVolume.read_file { :failed }
}
