// Where a run of a file's blocks are. Each span is one row.

import ../device { block_size }
import ../storage/pager { Pointer, pointer_size }

pub const blocks_per_span = 64
pub const span_size = blocks_per_span * block_size

// An absent block is still on the old volume if the file inherits it, and otherwise is a hole.
// `zeros` is a block that's here but isn't stored. A span of nothing else loses its row.
pub type Slot = absent | zeros | stored(Pointer)

pub type Span {
  pub readonly number: Size,
  pub slots: [Slot; blocks_per_span],
  // The blocks that are wholly in an erasure, and so aren't inherited. It isn't in the row.
  pub erased: [Bool; blocks_per_span] = [false; blocks_per_span],
}

// No data is ever in blocks 0 and 1, so a row uses those for the first two cases.
const absent_block = 0
const zeros_block = 1

spec fn Slot.is_valid(self) -> Bool {
  if self is :stored(pointer) { pointer.block > zeros_block }
}

pub fn Span.first_block(self) -> Int { @number * blocks_per_span }

// The number of the span that a file's byte is in, and the index of its block there.
pub fn span_number_at(at: Size) -> Size { at / span_size }
pub fn slot_index_at(at: Size) -> Size { at % span_size / block_size }

pub const max_row_size = blocks_per_span * pointer_size

// Returns the length of the row. Absent blocks at the end are left out, so a small file has a small
// row.
pub fn Span.encode(self, edit row: [u8; max_row_size]) -> Size {
  claim result <= max_row_size
  claim if Span.decode(@number, row[..result]) returns decoded {
    decoded.slots == @slots or any slot in @slots { not slot.is_valid() }
  }

  last = @slots.find_last_where(slot => slot is not :absent) else return 0
  for index, slot in @slots[..last + 1] {
    invariant every done in 0..index {
      if @slots[done].is_valid() { row_has(row, done, @slots[done]) }
    }

    row.chunk(index, pointer_size).copy_from(slot.pointer().encode())
  }

  (last + 1) * pointer_size
}

pub fn Span.decode(number: Size, row: [u8]) -> Span {
  claim result.number == number and every is_erased in result.erased { not is_erased }
  claim every index in 0..blocks_per_span {
    if index < row.size / pointer_size {
      row_has(row, index, result.slots[index])
    } else {
      result.slots[index] is :absent
    }
  }

  var span = Span { number, slots: [Slot.absent; blocks_per_span] }
  for index in 0..row.size / pointer_size {
    pointer = Pointer.decode(row.chunk(index, pointer_size))
    if pointer.block == absent_block { continue }
    span.slots[index] = if pointer.block == zeros_block { :zeros } else { :stored(pointer) }
  }

  span
}

fn Slot.pointer(self) -> Pointer {
  match self {
    :absent => Pointer { block: absent_block, checksum: 0 }
    :zeros => Pointer { block: zeros_block, checksum: 0 }
    :stored(stored) => stored
  }
}

spec fn row_has(row: [u8], index: Int, slot: Slot) -> Bool {
  require 0 <= index, (index + 1) * pointer_size <= row.size

  block = row.load_le64(index * pointer_size)
  match slot {
    :absent => block == absent_block
    :zeros => block == zeros_block
    :stored(pointer) => block > zeros_block
      and block == pointer.block
      and row.load_le32(index * pointer_size + 8) == pointer.checksum
  }
}
