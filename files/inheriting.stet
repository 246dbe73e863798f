// What a file still takes from the old volume, and how it stops taking some of that.

import ../device { block_size }
import ./block_map { BlockMap, blocks_in }
import ./blocks
import ./catalog { Catalog }
import ./file_data { describes, never_goes_back, reads_the_same }
import ./node { File, Id }
import ./span { Span, blocks_per_span, span_number_at, span_size }
import ./stretch { Stretch }

// The file has stopped inheriting just these bytes, and every block is where it was.
spec fn stops(
  was: File,
  old_map: BlockMap,
  now: File,
  map: BlockMap,
  start: Int,
  end: Int,
) -> Bool {
  describes(now, map)
    and never_goes_back(was, old_map, now, map)
    and map.has_slots_of(old_map)
    and every at: Int {
      map.inherits(now, at) == (old_map.inherits(was, at) and not (start <= at < end))
    }
}

// How a file stops taking a stretch from the old volume.
pub type Plan =
  // It needs nothing after the stretch either, so it inherits only what's before it.
  | shorten
  // The stretch's blocks are all here, so their own slots can hide the old ones.
  | mark_blocks
  | use_erasure

// A span of zeros is to lose its row, so it has no slots to mark, and it frees no blocks.
pub type Cause = erase | span_of_zeros

pub spec fn Plan.suits(self, file: File, map: BlockMap, bytes: Stretch) -> Bool {
  match self {
    :shorten => not file.may_inherit_from(bytes.end)
    :mark_blocks => every block in bytes.start / block_size..blocks_in(bytes.end) {
      map.is_present(block)
    }
    :use_erasure => bytes.end < file.inherited
  }
}

// Returns none if the only way is a new erasure, and that could take the spare. It changes nothing.
pub fn plan_to_stop(
  edit catalog: Catalog,
  id: Id,
  file: File,
  bytes: Stretch,
  cause: Cause,
) -> Plan? {
  proved require bytes.start < bytes.end
  claim if catalog.is_faithful { old catalog.is_faithful }
  claim if succeeds and catalog.is_faithful and result is some(plan) {
    plan.suits(file, catalog.maps.of(id), bytes)
  }

  claim if succeeds and result is some(:use_erasure) { bytes.end < file.inherited }
  claim if succeeds and result is some(:mark_blocks) { cause is :erase }

  if not file.may_inherit_from(bytes.end) { return :shorten }
  if touches_erasure(edit catalog, id, bytes) { return :use_erasure }
  if cause is :erase and can_mark_blocks(edit catalog, id, file, bytes) { return :mark_blocks }

  short = catalog.store.blocks_short_of_row()
  if short == 0 or (cause is :erase and has_stored_blocks(edit catalog, id, bytes, short)) {
    :use_erasure
  } else {
    none
  }
}

// Whether an erasure has one of these bytes, or the byte on either side of them.
fn touches_erasure(edit catalog: Catalog, id: Id, bytes: Stretch) -> Bool {
  claim if catalog.is_faithful { old catalog.is_faithful }

  catalog.next_erasure(id, max(bytes.start - 1, 0)) is some(next) and next.start <= bytes.end
}

// Marking blocks rewrites their spans' rows, and the spare only allows for two of those.
fn can_mark_blocks(edit catalog: Catalog, id: Id, file: File, bytes: Stretch) -> Bool {
  spec first = bytes.start / block_size

  proved require bytes.start <= bytes.end <= file.inherited
  claim if catalog.is_faithful { old catalog.is_faithful }
  claim if succeeds and catalog.is_faithful and result {
    every block in first..blocks_in(bytes.end) { catalog.maps.of(id).is_present(block) }
  }

  proof block_map.count_run(catalog.maps.of(id), first, blocks_in(bytes.end))
  bytes.end - bytes.start <= span_size and count_touched(edit catalog, id, file, bytes) == 0
}

// Whether at least this many stored blocks are wholly in the stretch.
fn has_stored_blocks(edit catalog: Catalog, id: Id, bytes: Stretch, count: Size) -> Bool {
  claim if catalog.is_faithful { old catalog.is_faithful }

  var found = 0, number = span_number_at(bytes.start)
  while found < count {
    span = catalog.next_span(id, number) else return false
    if span.first_block() >= bytes.end / block_size { return false }
    for index, slot in span.slots {
      if slot is :stored(_) and bytes.covers(span.first_block() + index) { found += 1 }
    }

    number = span.number + 1
  }

  true
}

// Carries out a plan, within a change. Marking blocks is left to whatever frees them.
pub fn stop(edit catalog: Catalog, id: Id, edit file: File, bytes: Stretch, plan: Plan) {
  spec was = (old catalog.maps).of(id)

  proved require bytes.start < bytes.end and if plan is :use_erasure { bytes.end < file.inherited }
  proved require if catalog.is_faithful {
    describes(file, catalog.maps.of(id)) and plan.suits(file, catalog.maps.of(id), bytes)
  }

  claim if catalog.is_faithful { old catalog.is_faithful }
  claim if succeeds and catalog.is_faithful {
    catalog.maps.change_only(old catalog.maps, id)
      and describes(file, catalog.maps.of(id))
      and never_goes_back(old file, was, file, catalog.maps.of(id))
      and catalog.maps.of(id).has_slots_of(was)
      and every at: Int {
        catalog.maps.of(id).is_old_byte(file, at)
          == (was.is_old_byte(old file, at) and not (bytes.start <= at < bytes.end))
      }
  }

  claim if succeeds and catalog.is_faithful and plan is not :mark_blocks {
    every at in bytes.start..bytes.end { not catalog.maps.of(id).inherits(file, at) }
  }

  proof block_map.count_missing(was, file)
  match plan {
    :shorten => stop_from(edit catalog, id, edit file, bytes.start)
    :mark_blocks => {}
    :use_erasure => stop_within(edit catalog, id, edit file, bytes)
  }
}

// Stops inheriting anything past this size. It only removes erasures.
pub fn stop_from(edit catalog: Catalog, id: Id, edit file: File, size: Size) {
  spec was = (old catalog.maps).of(id)

  claim if catalog.is_faithful { old catalog.is_faithful }
  claim if succeeds { file.inherited <= min(old file.inherited, size) }
  claim if succeeds and catalog.is_faithful {
    catalog.maps.change_only(old catalog.maps, id)
      and if describes(old file, was) {
        stops(old file, was, file, catalog.maps.of(id), size, old file.inherited)
      }
  }

  // An erasure that would be the last thing inherited goes too. Otherwise a block could wait
  // for the old volume with no byte to get from it.
  var end = min(size, file.inherited)
  if end > 0 and catalog.next_erasure(id, end - 1) is some(last) { end = min(end, last.start) }

  // Counting is skipped for a file that's deleted, or that has been moved.
  if end == 0 {
    file.missing_blocks = 0
  } else if file.missing_blocks > 0 {
    inherited_blocks = file.inherited.ceil_div(block_size)
    file.missing_blocks -= count_old(
      edit catalog,
      id,
      file,
      end.ceil_div(block_size),
      inherited_blocks,
    )
  }

  proof block_map.count_run(was, blocks_in(end), blocks_in(file.inherited))
  prove if catalog.is_faithful and describes(old file, was) {
    file.missing_blocks == blocks_in(end) - was.present(blocks_in(end))
  }

  spec has_counted = catalog.is_faithful
  loop {
    invariant if catalog.is_faithful {
      has_counted
        and catalog.maps.change_only(old catalog.maps, id)
        and catalog.maps.of(id).has_slots_of(was)
        and every at: Int {
          if catalog.maps.of(id).erased.has(at) {
            was.erased.has(at)
          } else {
            not was.erased.has(at) or at >= end or end == 0
          }
        }
    }

    next = catalog.next_erasure(id, end) else break
    catalog.remove_erasure(id, next)
  }

  file.inherited = end
  proof if catalog.is_faithful and describes(old file, was) {
    block_map.count_after_cut(was, catalog.maps.of(id), end)
    prove file.missing_blocks == catalog.maps.of(id).missing(file)
  }
}

// Stops inheriting a stretch that has inherited bytes after it. It takes over the last erasure that
// it touches and removes the others, so it only adds one if it touches none.
fn stop_within(edit catalog: Catalog, id: Id, edit file: File, erased: Stretch) {
  spec was = (old catalog.maps).of(id)

  proved require erased.start < erased.end < file.inherited
  proved require if catalog.is_faithful { describes(file, catalog.maps.of(id)) }
  claim if catalog.is_faithful { old catalog.is_faithful }
  claim if succeeds and catalog.is_faithful {
    catalog.maps.change_only(old catalog.maps, id)
      and stops(old file, was, file, catalog.maps.of(id), erased.start, erased.end)
  }

  before = count_touched(edit catalog, id, file, erased)
  spec has_counted = catalog.is_faithful
  var joined = erased, last: Stretch? = none
  loop {
    invariant last is none and joined.start <= erased.start and erased.end <= joined.end
    invariant if catalog.is_faithful {
      has_counted
        and catalog.maps.change_only(old catalog.maps, id)
        and catalog.maps.of(id).has_slots_of(was)
        and catalog.maps.of(id).erased.is_joining(was.erased, erased, joined)
    }

    next = catalog.next_erasure(id, max(erased.start - 1, 0)) else break
    if next.start > erased.end { break }
    joined = Stretch { start: min(joined.start, next.start), end: max(joined.end, next.end) }
    if catalog.next_erasure(id, next.end) is some(later) and later.start <= erased.end {
      catalog.remove_erasure(id, next)
    } else {
      last = next
      break
    }
  }

  if last is some(touched) {
    catalog.widen_erasure(id, touched, joined)
  } else {
    catalog.put_erasure(id, joined)
  }

  proof if catalog.is_faithful {
    block_map.count_after_erasing(was, catalog.maps.of(id), erased, file)
  }

  after = count_touched(edit catalog, id, file, erased)
  file.missing_blocks -= before - after
}

// If the span lists nothing but zeros, makes it a hole, which needs no row. What it inherited joins
// an erasure, so one covers a run of any length. It stays as it is if a new erasure could take the
// spare.
pub fn drop_if_zeros(edit catalog: Catalog, id: Id, edit file: File, span: Span) {
  spec was = (old catalog.maps).of(id)

  proved require if catalog.is_faithful {
    describes(file, catalog.maps.of(id)) and catalog.maps.of(id).holds(span)
  }

  claim if catalog.is_faithful { old catalog.is_faithful }
  claim if succeeds and catalog.is_faithful {
    catalog.maps.change_only(old catalog.maps, id)
      and reads_the_same(old file, was, file, catalog.maps.of(id))
  }

  if not blocks.lists_only_zeros(file, span) { return }
  zeros = Stretch { start: span.number * span_size, end: (span.number + 1) * span_size }
  plan = plan_to_stop(edit catalog, id, file, zeros, :span_of_zeros) else return
  stop(edit catalog, id, edit file, zeros, plan)

  hole = Span.decode(span.number, "")
  proof if catalog.is_faithful {
    block_map.count_missing(was, old file)
    make_hole(old file, was, file, catalog.maps.of(id), hole)
  }

  catalog.save_span(id, hole)
}

// The file has stopped inheriting a span with no stored block, but no byte that it needed.
proof fn make_hole(was: File, old_map: BlockMap, now: File, map: BlockMap, hole: Span) {
  spec first = hole.first_block()
  spec after = map.with_span(hole)

  require describes(was, old_map), describes(now, map), never_goes_back(was, old_map, now, map)
  require map.has_slots_of(old_map), every slot in hole.slots { slot is :absent }
  require every block in first..first + blocks_per_span { old_map.stored(block) is none }
  require every at in first * block_size..first * block_size + span_size {
    not map.inherits(now, at)
  }

  require every at: Int { map.is_old_byte(now, at) == old_map.is_old_byte(was, at) }

  claim reads_the_same(was, old_map, now, after)

  prove every block in first..first + blocks_per_span {
    block * block_size >= now.inherited or map.erased.has_block(block)
  }

  block_map.count_same(map, after, 0, blocks_in(now.inherited))
}

// Counts the blocks on the old volume that have any of these inherited bytes.
fn count_touched(edit catalog: Catalog, id: Id, file: File, bytes: Stretch) -> Size {
  proved require bytes.start <= bytes.end <= file.inherited
  claim if catalog.is_faithful { old catalog.is_faithful }
  claim if succeeds and catalog.is_faithful {
    result == catalog.maps.of(id).missing_in(bytes.start / block_size, blocks_in(bytes.end))
  }

  count_old(edit catalog, id, file, bytes.start / block_size, bytes.end.ceil_div(block_size))
}

// Counts those of these inherited blocks that are on the old volume. It looks at the rows that
// there are, so a huge gap between them takes no time.
fn count_old(edit catalog: Catalog, id: Id, file: File, start: Size, end: Size) -> Size {
  spec map = (old catalog.maps).of(id)

  proved require start <= end <= blocks_in(file.inherited)
  claim if catalog.is_faithful { old catalog.is_faithful }
  claim if succeeds and catalog.is_faithful { result == map.missing_in(start, end) }

  var block = start, count = 0
  while block < end {
    invariant if catalog.is_faithful {
      old catalog.is_faithful and start <= block <= end and count == map.missing_in(start, block)
    }

    erasure = catalog.next_erasure(id, block * block_size)
    proof if catalog.is_faithful { stretch.blocks_up_to(map.erased, block, erasure) }
    if erasure is some(next) and next.covers(block) {
      proof if catalog.is_faithful {
        block_map.count_run(map, block, min(next.end / block_size, end))
      }

      block = min(next.end / block_size, end)
      continue
    }

    var stop = end
    if catalog.next_span(id, block / blocks_per_span) is some(span) {
      first = span.first_block()
      if first <= block {
        stop = min(first + blocks_per_span, end)
        for counted in block..stop {
          invariant if catalog.is_faithful { count == map.missing_in(start, counted) }

          count += Int(blocks.origin(file, span, counted - first) is :old_volume)
        }

        block = stop
        continue
      }

      stop = min(stop, first)
    }

    if erasure is some(next) { stop = min(stop, max(next.start / block_size, block + 1)) }
    count += stop - block
    block = stop
  }

  count
}
