// Reads and replaces whole blocks within one span of a file.

import ../device { block_size }
import ../storage/pager { Pointer }
import ../storage/store
import ./block_map { adopts, fills, is_old, old_blocks }
import ./catalog { Catalog }
import ./node { File, Id }
import ./source
import ./span { Slot, Span, blocks_per_span }

const zero_block = [u8(0); block_size]
const no_pointers = [Pointer { block: 0, checksum: 0 }; blocks_per_span]

pub type Origin = new_disk | old_volume | nowhere

// Where a block's bytes have to be read from.
pub fn origin(file: File, span: Span, index: Int) -> Origin {
  match span.slots[index] {
    :stored(_) => :new_disk
    :absent if span.erased[index] => :nowhere
    :absent if (span.first_block() + index) * block_size < file.inherited => :old_volume
    :absent | :zeros => :nowhere
  }
}

// Returns where the blocks that have the same origin as this one end, going no further than
// `limit`.
pub fn end_of_run(file: File, span: Span, start: Int, limit: Int) -> Int {
  require 0 <= start < limit <= blocks_per_span
  claim start < result <= limit
  claim every index in start..result { origin(file, span, index) == origin(file, span, start) }

  first = origin(file, span, start)
  var end = start + 1
  while end < limit and origin(file, span, end) == first { end += 1 }
  end
}

// Whether the byte at this offset in the span is one that no disk holds.
spec fn is_blank(file: File, span: Span, at: Int) -> Bool {
  require 0 <= at < blocks_per_span * block_size

  match span.slots[at / block_size] {
    :stored(_) => false
    :zeros => true
    :absent =>
      span.erased[at / block_size] or span.first_block() * block_size + at >= file.inherited
  }
}

// Whether the span has a row, though none of its blocks has to be read from either disk.
pub fn lists_only_zeros(file: File, span: Span) -> Bool {
  claim if result {
    every index in 0..blocks_per_span { origin(file, span, index) is :nowhere }
  }

  origin(file, span, 0) is :nowhere
    and end_of_run(file, span, 0, blocks_per_span) == blocks_per_span
    and span.slots.has(:zeros)
}

// Fills `into` with the span's blocks from `first` on, and changes nothing. Returns whether any of
// them came from the old volume.
pub fn fetch(
  edit catalog: Catalog,
  id: Id,
  file: File,
  span: Span,
  first: Int,
  edit into: [u8],
) -> Bool {
  require 0 <= first, first + into.size / block_size <= blocks_per_span
  proved require if catalog.is_settled() and block_map.has_old(span, file) {
    catalog.has_work_left()
  }

  claim if catalog.is_faithful { old catalog.is_faithful }

  // The old volume is only asked for bytes that the file still inherits, in blocks that aren't
  // here.
  claim before source.read(_, old_id, at, bytes) {
    old_id == file.old_id and at + bytes.size <= file.inherited
  }

  // Whatever is neither stored nor inherited reads as zero.
  claim if succeeds {
    every at in 0..into.size / block_size * block_size {
      if is_blank(file, span, first * block_size + at) { into[at] == 0 }
    }
  }

  // So does every erased byte of a block that would come from the old volume.
  claim if succeeds and catalog.is_faithful {
    every at in 0..into.size / block_size * block_size {
      if is_old(span, file.inherited, first + at / block_size)
          and catalog.maps.of(id).erased.has((span.first_block() + first) * block_size + at) {
        into[at] == 0
      }
    }
  }

  limit = first + into.size / block_size
  var start = first, has_old = false
  while start < limit {
    end = end_of_run(file, span, start, limit)
    edit run = into[(start - first) * block_size..(end - first) * block_size]
    match origin(file, span, start) {
      :nowhere => run.fill(0)
      :new_disk => read_stored(span.slots[start..end], edit run)
      :old_volume => {
        at = (span.first_block() + start) * block_size
        inherited = min(run.size, file.inherited - at)
        source.read(catalog, file.old_id, at, edit run[..inherited])
        hide_erased(edit catalog, id, at, edit run)
        run[inherited..].fill(0)
        has_old = true
      }
    }

    start = end
  }

  has_old
}

// Clears whatever has been erased of these bytes, which the old volume gave from `at` on.
fn hide_erased(edit catalog: Catalog, id: Id, at: Size, edit bytes: [u8]) {
  claim if catalog.is_faithful { old catalog.is_faithful }
  claim if succeeds and catalog.is_faithful {
    every index, byte in bytes {
      byte == if catalog.maps.of(id).erased.has(at + index) { 0 } else { (old bytes)[index] }
    }
  }

  var done = 0
  while done < bytes.size {
    invariant if catalog.is_faithful {
      old catalog.is_faithful and every index, byte in bytes {
        byte
          == if index < done and catalog.maps.of(id).erased.has(at + index) {
            0
          } else {
            (old bytes)[index]
          }
      }
    }

    next = catalog.next_erasure(id, at + done) else break
    end = min(next.end - at, bytes.size)
    bytes[(next.start - at).clamp(done, end)..end].fill(0)
    done = end
  }
}

// Stores those of the fetched blocks that were on the old volume. It's the only way that migration
// puts anything in a file.
pub fn adopt(edit catalog: Catalog, edit file: File, edit span: Span, first: Int, fetched: [u8]) {
  spec before = old span
  spec last = first + fetched.size / block_size

  require 0 <= first, first + fetched.size / block_size <= blocks_per_span

  // The blocks fit without the room for writes, or the one for names.
  proved require fetched.size / block_size + catalog.store.rooms.for_writes
    < catalog.store.free_for_contents()

  // Migration never replaces a block that's already here.
  claim adopts(before, span, file.inherited)

  claim if succeeds {
    fills(before, span, file.inherited, first, last)
      and file.missing_blocks
        == old file.missing_blocks - old_blocks(before, file.inherited, first, last)
  }

  limit = first + fetched.size / block_size
  var start = first
  while start < limit {
    invariant first <= start <= limit and fills(before, span, file.inherited, first, start)

    end = end_of_run(file, span, start, limit)
    proof block_map.count_old_run(
      before,
      file.inherited,
      first,
      start,
      end,
      is_old(before, file.inherited, start),
    )
    if origin(file, span, start) is :old_volume {
      run = fetched[(start - first) * block_size..(end - first) * block_size]
      write_slots(edit catalog, run, edit span.slots[start..end])
      file.missing_blocks -= end - start
    }

    start = end
  }
}

// Replaces blocks with a user's data. The old volume is never asked for them again.
pub fn overwrite(edit catalog: Catalog, edit file: File, edit span: Span, first: Int, data: [u8]) {
  require 0 <= first, first + data.size / block_size <= blocks_per_span
  claim if succeeds {
    every index in first..first + data.size / block_size { span.slots[index] is not :absent }
  }

  claim if succeeds {
    fills(old span, span, file.inherited, first, first + data.size / block_size)
      and file.missing_blocks
        == old file.missing_blocks
          - old_blocks(old span, file.inherited, first, first + data.size / block_size)
  }

  end = first + data.size / block_size
  for index in first..end {
    if origin(file, span, index) is :old_volume { file.missing_blocks -= 1 }
    if span.slots[index] is :stored(pointer) { catalog.free_block(pointer) }
  }

  write_slots(edit catalog, data, edit span.slots[first..end])
}

fn read_stored(slots: [Slot], edit into: [u8]) {
  var pointers = no_pointers
  for index, slot in slots {
    :stored(pointer) = slot else panic("a run has a single origin")
    pointers[index] = pointer
  }

  store.read_blocks(pointers[..slots.size], edit into)
}

fn write_slots(edit catalog: Catalog, data: [u8], edit slots: [Slot]) {
  claim if succeeds {
    every slot in slots { slot is not :absent }
  }

  var pointers = no_pointers, start = 0
  while start < slots.size {
    invariant every done in 0..min(start, slots.size) { slots[done] is not :absent }

    var end = start
    while end < slots.size and data.chunk(end, block_size) != zero_block { end += 1 }
    catalog.write_blocks(data[start * block_size..end * block_size], edit pointers[start..end])
    for index in start..end { slots[index] = :stored(pointers[index]) }

    if end < slots.size {
      slots[end] = :zeros
      catalog.count_zero_block()
    }

    start = end + 1
  }
}
