// A file's bytes, at any offset.

import ../device { block_size }
import ./blocks
import ./catalog { Catalog }
import ./node { File, Id }
import ./span { Span, blocks_per_span }

// Returns how many bytes it read, which is fewer than were asked for only at the end of the file.
pub fn read(edit catalog: Catalog, id: Id, edit file: File, at: Size, edit into: [u8]) -> Size {
  count = (file.size - at).clamp(0, into.size)
  var done = 0
  while done < count {
    block = (at + done) / block_size
    offset = (at + done) % block_size
    whole_blocks = min((count - done) / block_size, blocks_per_span - block % blocks_per_span)
    if offset == 0 and whole_blocks > 0 {
      pull(edit catalog, id, edit file, block, edit into[done..done + whole_blocks * block_size])
      done += whole_blocks * block_size
    } else {
      var bytes = [u8(0); block_size]
      pull(edit catalog, id, edit file, block, edit bytes)
      part = min(count - done, block_size - offset)
      into[done..done + part].copy_from(bytes[offset..offset + part])
      done += part
    }
  }

  count
}

// Reads blocks of one span, and keeps those that came from the old volume. On a full disk the read
// still works, and they stay where they are.
fn pull(edit catalog: Catalog, id: Id, edit file: File, block: Size, edit into: [u8]) {
  var span = Span.load(edit catalog, id, block / blocks_per_span)
  first = block % blocks_per_span
  if not blocks.fetch(edit catalog, file, span, first, edit into) { return }
  if not catalog.store.has_room(rows: 3, blocks: into.size / block_size) { return }

  catalog.store.begin(rows: 3, blocks: into.size / block_size)
  blocks.adopt(edit catalog.store, edit file, edit span, first, into)
  blocks.save(edit catalog, id, file, span)
  catalog.store.end()
}
