// What a file still takes from the old volume, and how it stops taking some of that.

import ../device { block_size }
import ./blocks
import ./catalog { Catalog }
import ./node { File, Id }
import ./span { blocks_per_span }
import ./stretch { Stretch }

// Stops inheriting anything past this size. It only removes rows.
pub fn stop_from(edit catalog: Catalog, id: Id, edit file: File, size: Size) {
  // An erased stretch that would be the last thing inherited goes too. Otherwise a block could wait
  // for the old volume with no byte to get from it.
  var end = min(size, file.inherited)
  if end > 0 and catalog.next_erased(id, end - 1) is some(last) { end = min(end, last.start) }

  if end == 0 {
    file.missing_blocks = 0
  } else if file.missing_blocks > 0 {
    file.missing_blocks -= count_old(
      edit catalog,
      id,
      file,
      end.ceil_div(block_size),
      file.inherited.ceil_div(block_size),
    )
  }

  while catalog.next_erased(id, end) is some(next) { catalog.remove_erased(id, next) }
  file.inherited = end
}

// Stops inheriting a stretch that has inherited bytes after it. It adds one row, in place of those
// of the stretches that it touches.
pub fn stop_within(edit catalog: Catalog, id: Id, edit file: File, erased: Stretch) {
  before = count_touched(edit catalog, id, file, erased)
  var joined = erased
  while catalog.next_erased(id, max(erased.start - 1, 0)) is some(next)
      and next.start <= erased.end {
    catalog.remove_erased(id, next)
    joined = Stretch { start: min(joined.start, next.start), end: max(joined.end, next.end) }
  }

  catalog.put_erased(id, joined)
  file.missing_blocks -= before - count_touched(edit catalog, id, file, erased)
}

// Counts the blocks on the old volume that have any of these inherited bytes.
pub fn count_touched(edit catalog: Catalog, id: Id, file: File, bytes: Stretch) -> Size {
  count_old(edit catalog, id, file, bytes.start / block_size, bytes.end.ceil_div(block_size))
}

// Counts those of these inherited blocks that are on the old volume. It looks at the rows that
// there are, so a huge gap between them takes no time.
fn count_old(edit catalog: Catalog, id: Id, file: File, start: Size, end: Size) -> Size {
  var block = start, count = 0
  while block < end {
    erased = catalog.next_erased(id, block * block_size)
    if erased is some(next) and next.covers(block) {
      block = min(next.end / block_size, end)
      continue
    }

    var stop = end
    if catalog.next_span(id, block / blocks_per_span) is some(span) {
      first = span.first_block()
      if first <= block {
        stop = min(first + blocks_per_span, end)
        for old in block..stop {
          count += Int(blocks.origin(file, span, old - first) is :old_volume)
        }

        block = stop
        continue
      }

      stop = min(stop, first)
    }

    if erased is some(next) { stop = min(stop, max(next.start / block_size, block + 1)) }
    count += stop - block
    block = stop
  }

  count
}
