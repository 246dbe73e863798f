// What the volume records about each file and directory, and the rules that need nothing else.

import ../attributes { Attributes, Mode, Time }
import ../device { block_size }
import ../old_volume { OldEntry, OldFile }

// Ids count up from the root's, and are never used again.
pub type Id = distinct Int
pub const root = Id(1)

type Count = Int where it >= 0

pub type Kind = file | directory | symlink

pub table usual_mode(kind: Kind) -> Mode {
  :file      => 0o644
  :directory => 0o755
  :symlink   => 0o777
}

// What a node that version 1 made has, until a call sets one of its attributes.
pub fn version_1_attributes(kind: Kind) -> Attributes {
  Attributes { modified: Time { seconds: 0 }, mode: usual_mode(kind), owner: 0, group: 0 }
}

// Where to go on listing a directory of the old volume.
pub data Unfinished { old_id: u64, cursor: u64 = 0 }

// A symbolic link is kept as a file whose contents are its target.
pub data File {
  is_symlink: Bool = false,
  size: Size = 0,
  // Its names here, and the most that may still turn up in unfinished directories.
  names: Count = 1,
  undiscovered_names: Count = 0,
  old_id: u64 = 0,
  // A byte below this offset comes from the old file, unless its block is here or it's in an
  // erasure. It only ever shrinks, so what was cut off can't come back when the file grows again.
  inherited: Size = 0,
  // How many of the inherited blocks aren't here. None of them is before block `walked`.
  missing_blocks: Size = 0,
  walked: Size = 0,
}

pub type Node = file(File) | directory(Unfinished?)

pub fn File.from_old(old_id: u64, found: OldFile, is_symlink: Bool) -> File {
  claim result.names == 1 and result.names + result.undiscovered_names == found.links
  claim result.size == found.size and result.inherited == found.size
  claim (result.missing_blocks == 0) == (found.size == 0)

  File {
    is_symlink,
    size: found.size,
    undiscovered_names: found.links - 1,
    old_id,
    inherited: found.size,
    missing_blocks: found.size.ceil_div(block_size),
  }
}

pub fn File.kind(self) -> Kind {
  if @is_symlink { :symlink } else { :file }
}

// If not, it can stop inheriting the bytes before this offset with no erasure.
pub fn File.may_inherit_from(self, at: Size) -> Bool { @missing_blocks > 0 and at < @inherited }

// The new name takes the file as it is now, and nothing from its own entry on the old volume.
pub fn File.with_discovered_name(self) -> File {
  require @undiscovered_names > 0

  File { ..self, names: @names + 1, undiscovered_names: @undiscovered_names - 1 }
}

// A file whose known names have all been deleted has to be kept while another may turn up, since
// that name has to show whatever was written to it.
pub fn File.may_have_name(self, directories_left: Size) -> Bool {
  @names > 0 or (@undiscovered_names > 0 and directories_left > 0)
}

pub fn Node.from_old(entry: OldEntry) -> Node {
  claim match entry.kind {
    :directory =>
      result is :directory(some(start)) and start.old_id == entry.id and start.cursor == 0
    :file(found) | :symlink(found) => result is :file(file)
      and file.old_id == entry.id
      and file.size == found.size
      and file.is_symlink == (entry.kind is :symlink(_))
  }

  match entry.kind {
    :directory => :directory(Unfinished { old_id: entry.id })
    :file(found) => :file(File.from_old(entry.id, found, is_symlink: false))
    :symlink(found) => :file(File.from_old(entry.id, found, is_symlink: true))
  }
}

// A file with no known name doesn't count. If one turns up, the directory that it's in has counted
// until then.
pub fn Node.needs_old_volume(self) -> Bool {
  match self {
    :file(file) => file.names > 0 and file.missing_blocks > 0
    :directory(unfinished) => unfinished is not none
  }
}

pub fn Node.kind(self) -> Kind {
  if self is :file(file) { file.kind() } else { :directory }
}

// A node and then its attributes, which a row from version 1 lacks.
pub data Row { node: Node, attributes: Attributes? }

// A node is all 64-bit numbers, and their count says what it is: seven for a file, those and a zero
// for a symbolic link, two for an unfinished directory and none for a finished one. So no change to
// a node lengthens its row.
const max_node_size = 64

// It isn't a multiple of 8, so a row's length also says whether it has attributes.
const attributes_size = 22

pub const max_row_size = max_node_size + attributes_size

// Returns the length of the row.
pub fn Row.encode(self, edit row: [u8; max_row_size]) -> Size {
  claim result <= max_row_size and Row.decode(row[..result]) == self

  at = @node.encode(edit row)
  attributes = @attributes else return at
  row.store_le64(at, u64.wrap(attributes.modified.seconds))
  row.store_le32(at + 8, u32(attributes.modified.nanoseconds))
  row.store_le32(at + 12, attributes.owner)
  row.store_le32(at + 16, attributes.group)
  row.store_le16(at + 20, u16(attributes.mode))
  at + attributes_size
}

pub fn Row.decode(row: [u8]) -> Row {
  if row.size % 8 == 0 { return Row { node: Node.decode(row), attributes: none } }
  at = row.size - attributes_size
  attributes = Attributes {
    modified: Time { seconds: Int.wrap(row.load_le64(at)), nanoseconds: row.load_le32(at + 8) },
    owner: row.load_le32(at + 12),
    group: row.load_le32(at + 16),
    mode: row.load_le16(at + 20),
  }

  Row { node: Node.decode(row[..at]), attributes }
}

fn Node.encode(self, edit row: [u8; max_row_size]) -> Size {
  claim result <= max_node_size and Node.decode(row[..result]) == self

  match self {
    :directory(none) => 0
    :directory(some(unfinished)) => {
      row.store_le64(0, unfinished.old_id)
      row.store_le64(8, unfinished.cursor)
      16
    }
    :file(file) => {
      row.store_le64(0, file.old_id)
      row.store_le64(8, u64(file.size))
      row.store_le64(16, u64(file.names))
      row.store_le64(24, u64(file.undiscovered_names))
      row.store_le64(32, u64(file.inherited))
      row.store_le64(40, u64(file.missing_blocks))
      row.store_le64(48, u64(file.walked))
      row.store_le64(56, 0)
      if file.is_symlink { 64 } else { 56 }
    }
  }
}

fn Node.decode(row: [u8]) -> Node {
  match row.size {
    0 => :directory(none)
    16 => :directory(Unfinished { old_id: row.load_le64(0), cursor: row.load_le64(8) })
    else => :file(File {
      is_symlink: row.size == 64,
      old_id: row.load_le64(0),
      size: Int(row.load_le64(8)),
      names: Int(row.load_le64(16)),
      undiscovered_names: Int(row.load_le64(24)),
      inherited: Int(row.load_le64(32)),
      missing_blocks: Int(row.load_le64(40)),
      walked: Int(row.load_le64(48)),
    })
  }
}
