// Reads and writes a file's bytes, at any offset. Whatever is past the end of a file in its last
// block is zero.

import ../attributes { Time }
import ../device { block_size }
import ../problem { Problem }
import ./block_map { blocks_in }
import ./blocks
import ./catalog { Catalog }
import ./file_change
import ./file_data
import ./node { File, Id }
import ./rows
import ./span { Span, blocks_per_span, slot_index_at, span_number_at }
import ./stretch { Stretch }

pub type Block = [u8; block_size]

// Returns how many bytes it read, which is fewer than were asked for only at the end of the file.
pub fn read(edit catalog: Catalog, id: Id, edit file: File, at: Size, edit into: [u8]) -> Size {
  proved require if catalog.is_settled() { catalog.has_in_use(id, file) }
  claim fails or catalog.has_ended_its_changes(old catalog)
  claim catalog.has_only_migrated(old catalog)

  count = (file.size - at).clamp(0, into.size)
  var done = 0
  while done < count {
    invariant catalog.has_only_migrated(old catalog)

    block = (at + done) / block_size
    offset = (at + done) % block_size
    whole_blocks = min((count - done) / block_size, blocks_per_span - block % blocks_per_span)
    if offset == 0 and whole_blocks > 0 {
      pull(edit catalog, id, edit file, block, edit into[done..done + whole_blocks * block_size])
      done += whole_blocks * block_size
    } else {
      var bytes = [u8(0); block_size]
      pull(edit catalog, id, edit file, block, edit bytes)
      part = min(count - done, block_size - offset)
      into[done..done + part].copy_from(bytes[offset..offset + part])
      done += part
    }
  }

  count
}

// The blocks that hold these bytes are all here, and the file's other blocks are as they were.
pub spec fn is_written(before: Catalog, after: Catalog, id: Id, start: Int, end: Int) -> Bool {
  old_map = before.maps.of(id)
  map = after.maps.of(id)
  before.tables.file(id) is some(was)
    and after.tables.file(id) is some(now)
    and now.size == max(was.size, end)
    and (every block: Int {
      start / block_size <= block < blocks_in(end) or map.stored(block) == old_map.stored(block)
    })
    and every at: Int {
      map.is_old_byte(now, at)
        == (old_map.is_old_byte(was, at)
          and not (start / block_size <= at / block_size < blocks_in(end)))
    }
}

// Writes all of the data as one change. What can fail without harm is done before that begins.
pub fn write(edit catalog: Catalog, id: Id, edit file: File, at: Size, data: [u8], now: Time) {
  proved require if catalog.is_settled() { catalog.has_in_use(id, file) }
  claim fails or catalog.has_ended_its_changes(old catalog)
  claim catalog.keeps_contents(old catalog, id)
  claim catalog.sets_only_times(old catalog) and catalog.keeps_attributes(old catalog, id)
  claim if fails { catalog.keeps_attributes(old catalog, none) }
  claim catalog.keeps_names(old catalog)
  claim if succeeds and catalog.is_settled() and data.size > 0 {
    is_written(old catalog, catalog, id, at, at + data.size)
  }

  // Nothing is stored unless all of the data fits without the room for names.
  claim before put_blocks(_, _, _, _, _) {
    blocks_in(data.size) < (old catalog.store).free_for_contents()
  }

  if data.is_empty() { return }
  end = Size.of(at + data.size) else fail Problem.too_large

  parts = Stretch { start: at, end }.split_at_blocks()
  head = patched_block(edit catalog, id, file, at, data[..parts.head.end - at])
  tail = patched_block(edit catalog, id, file, parts.tail.start, data[parts.tail.start - at..])

  first = at / block_size
  last = (end - 1) / block_size
  spans = span_number_at(end - 1) - span_number_at(at) + 1
  catalog.begin(rows.to_write(spans), blocks: last - first + 1, adding: :written_blocks)
  middle = data[parts.middle.start - at..parts.middle.end - at]
  if head is some(bytes) { put_blocks(edit catalog, id, edit file, first, bytes) }
  put_blocks(edit catalog, id, edit file, parts.middle.start / block_size, middle)
  if tail is some(bytes) { put_blocks(edit catalog, id, edit file, last, bytes) }
  file.size = max(file.size, end)
  file_change.save(edit catalog, id, edit file, :written(at, data), proof_only(old catalog.maps))
  catalog.touch(id, now)
  catalog.end()
}

// Stores the target of a symbolic link, within the change that makes it.
pub fn put_target(edit catalog: Catalog, id: Id, target: [u8]) {
  require target.size <= block_size
  claim if catalog.is_faithful { old catalog.is_faithful }
  claim if succeeds and catalog.is_faithful {
    catalog.maps.change_only(old catalog.maps, id)
      and catalog.maps.of(id).replaces((old catalog.maps).of(id), 0, 1)
  }

  var link = File { is_symlink: true, size: target.size }, bytes = [u8(0); block_size]
  bytes[..target.size].copy_from(target)
  put_blocks(edit catalog, id, edit link, 0, bytes)
}

// Returns the block that `at` is in, as it will be once `part` is written there.
fn patched_block(edit catalog: Catalog, id: Id, file: File, at: Size, part: [u8]) -> Block? {
  proved require if catalog.is_settled() { catalog.has_in_use(id, file) }
  claim if catalog.is_faithful { old catalog.is_faithful }
  claim if succeeds { (result is none) == part.is_empty() }

  if part.is_empty() { return none }
  offset = at % block_size
  start = at - offset
  var bytes = [u8(0); block_size]
  if start < file.size and (offset > 0 or at + part.size < file.size) {
    span = catalog.span(id, span_number_at(start))
    _ = blocks.fetch(edit catalog, id, file, span, slot_index_at(start), edit bytes)
  }

  bytes[offset..offset + part.size].copy_from(part)
  bytes
}

// Replaces whole blocks, within a change.
pub fn put_blocks(edit catalog: Catalog, id: Id, edit file: File, first: Size, data: [u8]) {
  spec was = (old catalog.maps).of(id)

  proved require data.size % block_size == 0
  claim if catalog.is_faithful { old catalog.is_faithful }
  claim if succeeds and catalog.is_faithful {
    catalog.maps.change_only(old catalog.maps, id)
      and catalog.maps.of(id).replaces(was, first, first + data.size / block_size)
      and file.missing_blocks - catalog.maps.of(id).missing(file)
        == old file.missing_blocks - was.missing(file)
  }

  var block = first, rest = data
  while not rest.is_empty() {
    invariant first <= block and rest.size == data.size - (block - first) * block_size
    invariant if catalog.is_faithful {
      old catalog.is_faithful
        and catalog.maps.change_only(old catalog.maps, id)
        and catalog.maps.of(id).replaces(was, first, block)
        and file.missing_blocks - catalog.maps.of(id).missing(file)
          == old file.missing_blocks - was.missing(file)
    }

    index = block % blocks_per_span
    part = rest.first_items((blocks_per_span - index) * block_size)
    var span = catalog.span(id, block / blocks_per_span)
    spec loaded = span
    blocks.overwrite(edit catalog, edit file, edit span, index, part)
    proof if catalog.is_faithful {
      block_map.fill(catalog.maps.of(id), file, loaded, span, index, index + part.size / block_size)
    }

    catalog.save_span(id, span)
    block += part.size / block_size
    rest = rest[part.size..]
  }
}

// Reads blocks of one span, and keeps those that came from the old volume. If there's no room for
// them the read still works, and they stay where they are.
fn pull(edit catalog: Catalog, id: Id, edit file: File, block: Size, edit into: [u8]) {
  proved require if catalog.is_settled() { catalog.has_in_use(id, file) }
  claim fails or catalog.has_ended_its_changes(old catalog)
  claim catalog.has_only_migrated(old catalog)
  claim if succeeds and catalog.is_settled() { catalog.has_in_use(id, file) }

  var span = catalog.span(id, block / blocks_per_span)
  first = block % blocks_per_span
  if not blocks.fetch(edit catalog, id, file, span, first, edit into) { return }
  count = into.size / block_size
  if not catalog.has_room(rows.to_copy_blocks, blocks: count, adding: :copied_blocks) { return }
  keep_fetched(edit catalog, id, edit file, edit span, first, into, file.walked)
}

// Stores the blocks that `blocks.fetch` has just read from the old volume, as one change. `walked`
// is how far the walk has then got in the file.
pub fn keep_fetched(
  edit catalog: Catalog,
  id: Id,
  edit file: File,
  edit span: Span,
  first: Int,
  fetched: [u8],
  walked: Size,
) {
  spec end = first + fetched.size / block_size

  require 0 <= first, first + fetched.size / block_size <= blocks_per_span
  proved require if catalog.is_settled() {
    catalog.has_in_use(id, file) and catalog.maps.of(id).holds(span)
  }

  proved require file_data.may_walk_to(file, span, first, first + fetched.size / block_size, walked)
  claim fails or catalog.has_ended_its_changes(old catalog)
  claim catalog.has_only_migrated(old catalog)
  claim if succeeds and catalog.is_settled() { catalog.has_in_use(id, file) }

  catalog.begin(rows.to_copy_blocks, blocks: fetched.size / block_size, adding: :copied_blocks)
  blocks.adopt(edit catalog, edit file, edit span, first, fetched)
  file.walked = walked
  proof if catalog.is_faithful {
    file_data.pull_across(catalog.maps.of(id), old file, file, old span, span, first, end)
  }

  catalog.save_span(id, span)
  file_change.save(edit catalog, id, edit file, :copied(span), proof_only(old catalog.maps))
  catalog.end()
}
