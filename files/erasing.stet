// Takes bytes out of a file, by erasing a stretch or by changing its size. Both work on a full
// disk, and without the old volume.

import ../attributes { Time }
import ../device { block_size }
import ../problem { Problem }
import ../storage/store
import ./block_map { blocks_in }
import ./blocks
import ./catalog { Catalog }
import ./contents { Block }
import ./file_change { Touched }
import ./file_data
import ./inheriting
import ./node { File, Id }
import ./span { blocks_per_span, slot_index_at, span_number_at }
import ./stretch { Stretch }

// None of these bytes comes from the old volume, and no block that's wholly among them is stored.
// Every other byte comes from where it did, and every block that has none of them is as it was.
pub spec fn is_erased(before: Catalog, after: Catalog, id: Id, start: Int, end: Int) -> Bool {
  old_map = before.maps.of(id)
  map = after.maps.of(id)
  before.tables.file(id) is some(was)
    and after.tables.file(id) is some(now)
    and now.size == was.size
    and (every at: Int {
      map.is_old_byte(now, at) == (old_map.is_old_byte(was, at) and not (start <= at < end))
    })
    and (every block in blocks_in(start)..min(end, was.size) / block_size {
      map.slot(block) is not :stored(_)
    })
    and every block: Int {
      start / block_size <= block < blocks_in(end) or map.stored(block) == old_map.stored(block)
    }
}

// Makes a stretch of a file read as zeros, as one change. It never stores more blocks than it
// frees, and doesn't need the old volume.
pub fn erase(edit catalog: Catalog, id: Id, edit file: File, at: Size, length: Size, now: Time) {
  proved require if catalog.is_settled() { catalog.has_in_use(id, file) }
  claim fails or catalog.has_ended_its_changes(old catalog)
  claim catalog.keeps_contents(old catalog, id)
  claim catalog.sets_only_times(old catalog) and catalog.keeps_attributes(old catalog, id)
  claim if fails or length == 0 or at >= old file.size { catalog.has_only_migrated(old catalog) }
  claim catalog.keeps_names(old catalog)
  claim if succeeds and catalog.is_settled() {
    is_erased(old catalog, catalog, id, at, at + length)
  }

  end = min(at + length, file.size)
  if end <= at { return }

  erased = Stretch { start: at, end }
  parts = erased.split_at_blocks()
  head = cleared_block(edit catalog, id, parts.head)
  tail = cleared_block(edit catalog, id, parts.tail)
  plan = inheriting.plan_to_stop(edit catalog, id, file, erased, :erase) else fail Problem.no_space

  catalog.begin_on_spare_and_touch(id, now)
  inheriting.stop(edit catalog, id, edit file, erased, plan)
  spec stopped = catalog.maps.of(id)
  if head is some(bytes) {
    contents.put_blocks(edit catalog, id, edit file, at / block_size, bytes)
  }

  free_blocks(edit catalog, id, file, at.ceil_div(block_size), end / block_size)
  if tail is some(bytes) {
    contents.put_blocks(edit catalog, id, edit file, end / block_size, bytes)
  }

  prove if catalog.is_faithful {
    every byte: Int {
      catalog.maps.of(id).is_old_byte(file, byte) == stopped.is_old_byte(file, byte)
    }
  }

  file_change.save(edit catalog, id, edit file, :cleared(erased), proof_only(old catalog.maps))
  catalog.end()
}

// Nothing past this size is stored or inherited. Before it, the same bytes come from the old
// volume, and the same whole blocks are stored.
pub spec fn is_resized(before: Catalog, after: Catalog, id: Id, size: Int) -> Bool {
  before.tables.file(id) is some(was)
    and after.tables.file(id) is some(now)
    and now.size == size
    and now.inherited <= min(was.inherited, size)
    and (every at in 0..size {
      after.maps.of(id).is_old_byte(now, at) == before.maps.of(id).is_old_byte(was, at)
    })
    and after.maps.of(id).is_blank_from(blocks_in(size))
    and every block in 0..size / block_size {
      after.maps.of(id).stored(block) == before.maps.of(id).stored(block)
    }
}

// Cuts a file short, or extends it with zeros. It needs neither free space nor the old volume.
pub fn resize(edit catalog: Catalog, id: Id, edit file: File, size: Size, now: Time) {
  proved require if catalog.is_settled() { catalog.has_in_use(id, file) }
  claim fails or catalog.has_ended_its_changes(old catalog)
  claim catalog.keeps_contents(old catalog, id)
  claim catalog.sets_only_times(old catalog) and catalog.keeps_attributes(old catalog, id)
  claim if fails { catalog.keeps_attributes(old catalog, none) }
  claim catalog.keeps_names(old catalog)
  claim if succeeds and catalog.is_settled() { is_resized(old catalog, catalog, id, size) }

  is_cut = size < file.size
  last_block = if is_cut {
    cleared_block(edit catalog, id, Stretch { start: size, end: size.round_up(block_size) })
  } else {
    none
  }

  if size == file.size {
    catalog.begin_on_spare()
  } else {
    catalog.begin_on_spare_and_touch(id, now)
  }

  if last_block is some(bytes) {
    contents.put_blocks(edit catalog, id, edit file, size / block_size, bytes)
  }

  if is_cut { drop_from(edit catalog, id, edit file, size) }
  touched: Touched = if is_cut {
    :cleared(Stretch { start: size, end: file.size })
  } else {
    :no_blocks
  }

  file.size = size
  file_change.save(edit catalog, id, edit file, touched, proof_only(old catalog.maps))
  catalog.end()
}

// Frees the blocks that lie wholly past this size, and stops inheriting anything past it.
pub fn drop_from(edit catalog: Catalog, id: Id, edit file: File, size: Size) {
  spec was = (old catalog.maps).of(id)

  claim if catalog.is_faithful { old catalog.is_faithful }
  claim if succeeds { file.inherited <= min(old file.inherited, size) }
  claim if succeeds and catalog.is_faithful { catalog.maps.change_only(old catalog.maps, id) }
  claim if succeeds and catalog.is_faithful and file_data.describes(old file, was) {
    file_data.describes(file, catalog.maps.of(id))
      and file_data.never_goes_back(old file, was, file, catalog.maps.of(id))
      and catalog.maps.of(id).is_blank_from(blocks_in(size))
      and (every block in 0..blocks_in(size) { catalog.maps.of(id).slot(block) == was.slot(block) })
      and every at in 0..size {
        catalog.maps.of(id).inherits(file, at) == was.inherits(old file, at)
      }
  }

  inheriting.stop_from(edit catalog, id, edit file, size)
  free_blocks(edit catalog, id, file, size.ceil_div(block_size), file.size.ceil_div(block_size))
}

// Returns the block that these bytes are in, with them cleared, if there are any and it's stored.
fn cleared_block(edit catalog: Catalog, id: Id, part: Stretch) -> Block? {
  spec start = part.start
  spec end = part.end

  claim if catalog.is_faithful { old catalog.is_faithful }
  claim if succeeds and catalog.is_faithful {
    (result is not none)
      == (start < end and catalog.maps.of(id).slot(start / block_size) is :stored(_))
  }

  claim if succeeds and result is some(bytes) {
    start < end
      and every at in start % block_size..start % block_size + end - start { bytes[at] == 0 }
  }

  if part.start == part.end { return none }
  span = catalog.span(id, span_number_at(part.start))
  :stored(pointer) = span.slots[slot_index_at(part.start)] else return none

  var bytes = [u8(0); block_size]
  store.read_blocks([pointer], edit bytes)
  offset = part.start % block_size
  bytes[offset..offset + part.end - part.start].fill(0)
  bytes
}

// Makes these blocks a hole, unless they're on the old volume. A span that's wholly among them
// loses its row, so long as the file no longer inherits it.
fn free_blocks(edit catalog: Catalog, id: Id, file: File, start: Size, end: Size) {
  spec was = (old catalog.maps).of(id)

  claim if catalog.is_faithful { old catalog.is_faithful }
  claim if succeeds and catalog.is_faithful {
    catalog.maps.change_only(old catalog.maps, id)
      and catalog.maps.of(id).clears(was, file, start, end)
      and catalog.maps.of(id).missing(file) == was.missing(file)
  }

  var number = start / blocks_per_span
  while number * blocks_per_span < end {
    invariant if catalog.is_faithful {
      old catalog.is_faithful
        and catalog.maps.change_only(old catalog.maps, id)
        and catalog.maps.of(id).clears(was, file, start, min(number * blocks_per_span, end))
    }

    var span = catalog.next_span(id, number) else break
    first = span.first_block()
    if first >= end { break }

    for index in max(start - first, 0)..min(end - first, blocks_per_span) {
      slot = replace(edit span.slots[index], :absent)
      if slot is :stored(pointer) { catalog.free_block(pointer) }
      if slot is not :absent and blocks.origin(file, span, index) is :old_volume {
        span.slots[index] = :zeros
      }
    }

    catalog.save_span(id, span)
    number = span.number + 1
  }

  proof if catalog.is_faithful {
    block_map.count_same(was, catalog.maps.of(id), 0, blocks_in(file.inherited))
  }
}
