// The block that a commit writes last, and that everything else is found from. Blocks 0 and 1 each
// hold a copy.

import crc
import ../device { Device, block_size }
import ../problem { Problem }
import ./pager { Pointer }
import ./space { Summary }

// Every version of the format starts with its name, and then a character for the version.
const format_name = "move-in"
const version_at = format_name.size
const checksum_at = block_size - 4

// The versions of the format. The second added attributes and symbolic links, and a disk reaches it
// at its first mount. It only reaches the third with its first erasure, so that until then the
// earlier code can still mount it.
pub table Version   | digit: u8 {
  before_attributes | '1'
  before_erasures   | '2'
  with_erasures     | '3'
}

// What the file system keeps beside its rows.
pub data Totals {
  old_volume: u64,
  next_id: Size,
  // The directories and the named files that still need the old volume, and those files' blocks.
  directories_left: Size = 0,
  files_left: Size = 0,
  blocks_left: i128 = 0,
  version: Version = :before_erasures,
}

pub data Superblock {
  generation: Size,
  block_count: Size,
  root: Pointer,
  height: Size,
  bitmap: Summary,
  totals: Totals,
}

pub fn Superblock.encode(self) -> List<u8> {
  claim if 0 <= @totals.blocks_left <= i128(1) << 112 {
    result.size == block_size and decode(result) == self
  }

  var bytes = List.filled(block_size, u8(0))
  bytes[..version_at].copy_from(format_name)
  bytes[version_at] = @totals.version.digit
  bytes.store_le64(8, u64(@generation))
  bytes.store_le64(16, u64(@block_count))
  bytes.store_le64(24, u64(@height))
  bytes.store_le64(32, u64(@bitmap.group_count))
  bytes.store_le32(40, @bitmap.checksum)
  bytes[44..56].copy_from(@root.encode())
  bytes.store_le64(56, @totals.old_volume)
  bytes.store_le64(64, u64(@totals.next_id))
  bytes.store_le64(72, u64(@totals.directories_left))
  bytes.store_le64(80, u64(@totals.files_left))
  bytes.store_le64(88, u64.wrap(@totals.blocks_left))
  bytes.store_le64(96, u64(@totals.blocks_left >> 64))
  bytes.store_le32(checksum_at, crc.crc32c(0, bytes[..checksum_at]))
  bytes
}

pub fn store(block: Size, bytes: [u8]) {
  require block < 2

  device.store(block, bytes)
}

// The newest copy that's whole, and whether the other one is too.
pub data Newest { superblock: Superblock, block: Size, is_other_whole: Bool }

// Returns none if the disk has never held a volume.
pub fn find() -> Newest? {
  if Device.block_count() < 2 { return none }
  var both = [u8(0); 2 * block_size]
  readable = [0, 1].filter(block => {
    Device.read_blocks(block, edit both.chunk(block, block_size)) is :done
  })

  copies = readable.filter_map(block => (try decode(both.chunk(block, block_size)), block))
  if copies.max_by(found => found.0.generation) is some((newest, block)) {
    return Newest { superblock: newest, block, is_other_whole: copies.size == 2 }
  }

  // A block that can't be read may hold anything.
  if readable.size < 2 { fail Problem.device_failed }
  for bytes in both.chunks(block_size) {
    if bytes.starts_with(format_name) and known_version(bytes) is none {
      fail Problem.other_version
    }
  }

  // A first commit that's cut short may tear block 0, but only writes block 1 once that's whole.
  if known_version(both[block_size..]) is not none { fail Problem.damaged }
  none
}

// Each version only adds kinds of row, so a disk from an earlier one is read as it is.
fn known_version(bytes: [u8]) -> Version? {
  if not bytes.starts_with(format_name) { return none }
  match bytes[version_at] {
    '1' => :before_attributes
    '2' => :before_erasures
    '3' => :with_erasures
    else => none
  }
}

fn decode(bytes: [u8]) -> Superblock? {
  version = try known_version(bytes)
  if bytes.load_le32(checksum_at) != crc.crc32c(0, bytes[..checksum_at]) { return none }
  Superblock {
    generation: try size_at(bytes, 8),
    block_count: try size_at(bytes, 16),
    height: try size_at(bytes, 24),
    bitmap: Summary { group_count: try size_at(bytes, 32), checksum: bytes.load_le32(40) },
    root: Pointer.decode(bytes[44..]),
    totals: Totals {
      old_volume: bytes.load_le64(56),
      next_id: try size_at(bytes, 64),
      directories_left: try size_at(bytes, 72),
      files_left: try size_at(bytes, 80),
      blocks_left: (i128(try size_at(bytes, 96)) << 64) + bytes.load_le64(88),
      version,
    },
  }
}

fn size_at(bytes: [u8], at: Int) -> Size? { Size.of(try bytes.le_i64(at)) }
