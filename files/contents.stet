// A file's bytes, at any offset. Whatever is past the end of a file in its last block is zero.

import ../device { block_size }
import ../problem { Problem }
import ./blocks
import ./catalog { Catalog }
import ./changes
import ./node { File, Id }
import ./span { blocks_per_span }

type Block = [u8; block_size]

// Returns how many bytes it read, which is fewer than were asked for only at the end of the file.
pub fn read(edit catalog: Catalog, id: Id, edit file: File, at: Size, edit into: [u8]) -> Size {
  proved require if catalog.is_settled() { catalog.tables.file(id) == file }
  claim catalog.has_only_migrated(old catalog)

  count = (file.size - at).clamp(0, into.size)
  var done = 0
  while done < count {
    invariant catalog.has_only_migrated(old catalog)
    invariant if catalog.is_settled() { catalog.tables.file(id) == file }

    block = (at + done) / block_size
    offset = (at + done) % block_size
    whole_blocks = min((count - done) / block_size, blocks_per_span - block % blocks_per_span)
    if offset == 0 and whole_blocks > 0 {
      pull(edit catalog, id, edit file, block, edit into[done..done + whole_blocks * block_size])
      done += whole_blocks * block_size
    } else {
      var bytes = [u8(0); block_size]
      pull(edit catalog, id, edit file, block, edit bytes)
      part = min(count - done, block_size - offset)
      into[done..done + part].copy_from(bytes[offset..offset + part])
      done += part
    }
  }

  count
}

// Writes all of the data as one change. What can fail without harm is done before that begins.
pub fn write(edit catalog: Catalog, id: Id, edit file: File, at: Size, data: [u8]) {
  proved require if catalog.is_settled() { catalog.tables.file(id) == file }
  claim catalog.keeps_names(old catalog)

  if data.is_empty() { return }
  end = Size.of(at + data.size) else fail Problem.too_large

  // The data is a part of a block, then whole blocks, and then a part, any of which may be empty.
  middle_start = min(at.round_up(block_size), end)
  middle_end = max(end - end % block_size, middle_start)
  head = patched_block(edit catalog, id, file, at, data[..middle_start - at])
  tail = patched_block(edit catalog, id, file, middle_end, data[middle_end - at..])

  first = at / block_size
  last = (end - 1) / block_size
  spans = last / blocks_per_span - first / blocks_per_span + 1
  catalog.begin(rows: spans + 4, blocks: last - first + 1)
  middle = data[middle_start - at..middle_end - at]
  if head is some(bytes) { put_blocks(edit catalog, id, edit file, first, bytes) }
  put_blocks(edit catalog, id, edit file, middle_start / block_size, middle)
  if tail is some(bytes) { put_blocks(edit catalog, id, edit file, last, bytes) }
  file.size = max(file.size, end)
  proof if catalog.is_faithful { changes.change_file(catalog.tables, id, file) }
  catalog.save_node(id, :file(file))
  catalog.end()
}

// Returns the block that `at` is in, as it will be once `part` is written there.
fn patched_block(edit catalog: Catalog, id: Id, file: File, at: Size, part: [u8]) -> Block? {
  if part.is_empty() { return none }
  offset = at % block_size
  start = at - offset
  var bytes = [u8(0); block_size]
  if start < file.size and (offset > 0 or at + part.size < file.size) {
    span = catalog.span(id, start / block_size / blocks_per_span)
    _ = blocks.fetch(edit catalog, file, span, start / block_size % blocks_per_span, edit bytes)
  }

  bytes[offset..offset + part.size].copy_from(part)
  bytes
}

fn put_blocks(edit catalog: Catalog, id: Id, edit file: File, first: Size, data: [u8]) {
  var block = first, rest = data
  while not rest.is_empty() {
    index = block % blocks_per_span
    part = rest.first_items((blocks_per_span - index) * block_size)
    var span = catalog.span(id, block / blocks_per_span)
    blocks.overwrite(edit catalog, edit file, edit span, index, part)
    catalog.save_span(id, span)
    block += part.size / block_size
    rest = rest[part.size..]
  }
}

// Reads blocks of one span, and keeps those that came from the old volume. On a full disk the read
// still works, and they stay where they are.
fn pull(edit catalog: Catalog, id: Id, edit file: File, block: Size, edit into: [u8]) {
  proved require if catalog.is_settled() { catalog.tables.file(id) == file }
  claim catalog.has_only_migrated(old catalog)
  claim if succeeds and catalog.is_settled() { catalog.tables.file(id) == file }

  var span = catalog.span(id, block / blocks_per_span)
  first = block % blocks_per_span
  if not blocks.fetch(edit catalog, file, span, first, edit into) { return }
  if not catalog.has_room(rows: 3, blocks: into.size / block_size) { return }

  catalog.begin(rows: 3, blocks: into.size / block_size)
  blocks.adopt(edit catalog, edit file, edit span, first, into)
  proof if catalog.is_faithful { changes.change_file(catalog.tables, id, file) }
  blocks.save(edit catalog, id, file, span)
  catalog.end()
}

// Cuts a file short, or extends it with zeros. It needs neither free space nor the old volume.
pub fn resize(edit catalog: Catalog, id: Id, edit file: File, size: Size) {
  proved require if catalog.is_settled() { catalog.tables.file(id) == file }
  claim catalog.keeps_names(old catalog)

  last_block = if size < file.size { cut_block(edit catalog, id, file, size) } else { none }
  catalog.begin_removal()
  if last_block is some(bytes) {
    put_blocks(edit catalog, id, edit file, size / block_size, bytes)
  }

  if size < file.size { drop_from(edit catalog, id, edit file, size) }
  file.size = size
  proof if catalog.is_faithful { changes.change_file(catalog.tables, id, file) }
  catalog.save_node(id, :file(file))
  catalog.end()
}

// Returns the block that a file will end in, if it's stored and has to have its end cleared.
fn cut_block(edit catalog: Catalog, id: Id, file: File, size: Size) -> Block? {
  if size % block_size == 0 { return none }
  span = catalog.span(id, size / block_size / blocks_per_span)
  index = size / block_size % blocks_per_span
  if blocks.origin(file, span, index) is not :new_disk { return none }

  var bytes = [u8(0); block_size]
  _ = blocks.fetch(edit catalog, file, span, index, edit bytes)
  bytes[size % block_size..].fill(0)
  bytes
}

// Frees the blocks that lie wholly past this size, and stops inheriting anything past it.
pub fn drop_from(edit catalog: Catalog, id: Id, edit file: File, size: Size) {
  kept = size.ceil_div(block_size)
  inherited_blocks = file.inherited.ceil_div(block_size)
  var dropped_missing = max(inherited_blocks - kept, 0), number = kept / blocks_per_span
  loop {
    var span = catalog.next_span(id, number) else break
    for index in max(kept - span.first_block(), 0)..blocks_per_span {
      slot = replace(edit span.slots[index], :absent)
      if slot is :stored(pointer) { catalog.free_block(pointer) }
      if slot is not :absent and span.first_block() + index < inherited_blocks {
        dropped_missing -= 1
      }
    }

    catalog.save_span(id, span)
    number = span.number + 1
  }

  file.missing_blocks -= dropped_missing
  file.inherited = min(file.inherited, size)
}
