// Where all of one file's blocks are, for proofs, and how many of them are still on the old volume.

import ../device { block_size }
import ../storage/pager { Pointer }
import ./node { File }
import ./span { Slot, Span, blocks_per_span }
import ./stretch { ByteSet, Stretch }

pub spec data BlockMap {
  spans: SpecMap<Int, [Slot; blocks_per_span]> = SpecMap<Int, [Slot; blocks_per_span]>(),
  erased: ByteSet = ByteSet {},
}

pub spec fn BlockMap.slot(self, block: Int) -> Slot {
  opaque

  claim if @spans.is_empty() { result is :absent }

  if block >= 0 and @spans.get(block / blocks_per_span) is some(slots) {
    slots[block % blocks_per_span]
  } else {
    :absent
  }
}

pub spec fn BlockMap.stored(self, block: Int) -> Pointer? {
  if @slot(block) is :stored(pointer) { pointer } else { none }
}

pub spec fn BlockMap.holds(self, span: Span) -> Bool { @has_slots(span) and @has_marks(span) }

pub spec fn BlockMap.has_marks(self, span: Span) -> Bool {
  every block in span.first_block()..span.first_block() + blocks_per_span {
    @erased.has_block(block) == span.erased[block - span.first_block()]
  }
}

pub spec fn BlockMap.has_slots(self, span: Span) -> Bool {
  every block in span.first_block()..span.first_block() + blocks_per_span {
    @slot(block) == span.slots[block - span.first_block()]
  }
}

pub spec fn BlockMap.with_span(self, span: Span) -> BlockMap {
  opaque

  claim identical(result.erased, @erased)
  claim every block: Int {
    result.slot(block)
      == if span.first_block() <= block < span.first_block() + blocks_per_span {
        span.slots[block - span.first_block()]
      } else {
        @slot(block)
      }
  }

  BlockMap { ..self, spans: @spans.with_entry(span.number, span.slots) }
}

pub spec fn BlockMap.with_erased(self, changed: Stretch, is_erased: Bool) -> BlockMap {
  opaque

  claim result.has_slots_of(self)
  claim every at: Int {
    result.erased.has(at)
      == if changed.start <= at < changed.end { is_erased } else { @erased.has(at) }
  }

  BlockMap { ..self, erased: @erased.with_range(changed.start, changed.end, is_erased) }
}

pub spec fn BlockMap.has_slots_of(self, other: BlockMap) -> Bool {
  every block: Int { @slot(block) == other.slot(block) }
}

pub spec fn BlockMap.is_blank(self) -> Bool {
  @is_blank_from(0) and every at: Int { not @erased.has(at) }
}

pub spec fn BlockMap.is_blank_from(self, start: Int) -> Bool {
  every block: Int { block < start or @slot(block) is :absent }
}

// What proofs rely on in an answer of `Catalog.next_span`.
pub spec fn BlockMap.may_be_next(self, number: Int, next: Span?) -> Bool {
  span = next else return @is_blank_from(number * blocks_per_span)
  span.number >= number
    and @has_slots(span)
    and every block in number * blocks_per_span..span.first_block() { @slot(block) is :absent }
}

// These blocks are here, and the others are as they were.
pub spec fn BlockMap.replaces(self, before: BlockMap, start: Int, end: Int) -> Bool {
  identical(@erased, before.erased) and every block: Int {
    if start <= block < end {
      @slot(block) is not :absent
    } else {
      @slot(block) == before.slot(block)
    }
  }
}

// These blocks are absent, except for those that have to stay as zeros to hide the old volume's.
// The others are as they were.
pub spec fn BlockMap.clears(self, before: BlockMap, file: File, start: Int, end: Int) -> Bool {
  identical(@erased, before.erased) and every block: Int {
    @slot(block)
      == if start <= block < end { before.cleared(file, block) } else { before.slot(block) }
  }
}

pub spec fn BlockMap.cleared(self, file: File, block: Int) -> Slot {
  is_inherited = block * block_size < file.inherited and not @erased.has_block(block)
  if is_inherited and @slot(block) is not :absent { :zeros } else { :absent }
}

// This byte comes from the old volume, unless its block is here.
pub spec fn BlockMap.inherits(self, file: File, at: Int) -> Bool {
  0 <= at < file.inherited and not @erased.has(at)
}

pub spec fn BlockMap.is_old_byte(self, file: File, at: Int) -> Bool {
  @inherits(file, at) and @slot(at / block_size) is :absent
}

// A read of this block would have to go to the old volume.
pub spec fn BlockMap.is_old(self, file: File, block: Int) -> Bool {
  0 <= block and block * block_size < file.inherited and not @is_present(block)
}

// The block is here, or has been erased.
pub spec fn BlockMap.is_present(self, block: Int) -> Bool {
  @slot(block) is not :absent or @erased.has_block(block)
}

pub spec fn blocks_in(bytes: Int) -> Int { bytes.ceil_div(block_size) }

// How many of the blocks before this one are present.
pub spec fn BlockMap.present(self, end: Int) -> Int {
  opaque

  claim 0 <= result <= max(end, 0)
  claim if @is_blank() and end <= 1 << 56 { result == 0 }

  if end <= 0 { 0 } else { @present(end - 1) + Int(@is_present(end - 1)) }
}

pub spec fn BlockMap.present_in(self, start: Int, end: Int) -> Int {
  @present(max(start, end)) - @present(start)
}

pub spec fn BlockMap.missing_in(self, start: Int, end: Int) -> Int {
  end - start - @present_in(start, end)
}

pub spec fn BlockMap.missing(self, file: File) -> Int {
  blocks_in(file.inherited) - @present(blocks_in(file.inherited))
}

// How many of these blocks of a span are on the old volume.
pub spec fn old_blocks(span: Span, inherited: Int, start: Int, end: Int) -> Int {
  require 0 <= start, end <= blocks_per_span

  if end <= start { return 0 }
  old_blocks(span, inherited, start, end - 1) + Int(is_old(span, inherited, end - 1))
}

pub spec fn is_old(span: Span, inherited: Int, index: Int) -> Bool {
  require 0 <= index < blocks_per_span

  span.slots[index] is :absent
    and not span.erased[index]
    and (span.first_block() + index) * block_size < inherited
}

pub spec fn has_old(span: Span, file: File) -> Bool {
  any index in 0..blocks_per_span { is_old(span, file.inherited, index) }
}

pub proof fn count_old_run(
  span: Span,
  inherited: Int,
  first: Int,
  start: Int,
  end: Int,
  are_old: Bool,
) {
  require 0 <= first <= start <= end <= blocks_per_span
  require every index in start..end { is_old(span, inherited, index) == are_old }
  claim old_blocks(span, inherited, first, end)
    == old_blocks(span, inherited, first, start) + if are_old { end - start } else { 0 }

  if end > start {
    count_old_run(span, inherited, first, start, end - 1, are_old)
  }
}

pub proof fn count_run(map: BlockMap, start: Int, end: Int) {
  require 0 <= start <= end <= 1 << 56
  claim 0 <= map.present_in(start, end) <= end - start
  claim (map.present_in(start, end) == 0) == every block in start..end { not map.is_present(block) }
  claim (map.present_in(start, end) == end - start)
    == every block in start..end { map.is_present(block) }

  if end > start { count_run(map, start, end - 1) }
}

pub proof fn count_same(one: BlockMap, other: BlockMap, start: Int, end: Int) {
  require 0 <= start <= end <= 1 << 56
  require every block in start..end { one.is_present(block) == other.is_present(block) }
  claim one.present_in(start, end) == other.present_in(start, end)

  if end > start { count_same(one, other, start, end - 1) }
}

// The erased bytes from `end` on are forgotten, and the byte before that isn't one.
pub proof fn count_after_cut(before: BlockMap, after: BlockMap, end: Size) {
  require after.has_slots_of(before), not before.erased.has(end - 1)
  require every at in 0..end { after.erased.has(at) == before.erased.has(at) }
  claim every block in 0..blocks_in(end) { after.is_present(block) == before.is_present(block) }
  claim after.present(blocks_in(end)) == before.present(blocks_in(end))
}

// Only the blocks that a new erasure touches can stop being missing.
pub proof fn count_after_erasing(before: BlockMap, after: BlockMap, erased: Stretch, file: File) {
  spec first = erased.start / block_size
  spec last = blocks_in(erased.end)

  require erased.start < erased.end <= file.inherited, after.has_slots_of(before)
  require every at: Int {
    after.erased.has(at) == (before.erased.has(at) or erased.start <= at < erased.end)
  }

  claim before.missing(file) - after.missing(file)
    == before.missing_in(first, last) - after.missing_in(first, last)
  claim every block: Int {
    if before.is_present(block) { after.is_present(block) }
  }

  // The blocks on each side count as they did.
  count_same(before, after, 0, first)
  count_same(before, after, last, blocks_in(file.inherited))
}

pub proof fn count_missing(map: BlockMap, file: File) {
  claim (map.missing(file) > 0) == any block: Int { map.is_old(file, block) }
}

pub proof fn count_in_span(map: BlockMap, file: File, span: Span) {
  require map.holds(span)
  claim if has_old(span, file) { map.missing(file) > 0 }
}

// These blocks of the span are no longer on the old volume, and the others are as they were.
pub spec fn fills(before: Span, after: Span, inherited: Int, start: Int, end: Int) -> Bool {
  after.number == before.number
    and after.erased == before.erased
    and every index in 0..blocks_per_span {
      if start <= index < end {
        not is_old(after, inherited, index)
      } else {
        after.slots[index] == before.slots[index]
      }
    }
}

// Only blocks that were on the old volume have changed.
pub spec fn adopts(before: Span, after: Span, inherited: Int) -> Bool {
  every index in 0..blocks_per_span {
    is_old(before, inherited, index) or after.slots[index] == before.slots[index]
  }
}

pub proof fn count_filled(
  map: BlockMap,
  before: Span,
  after: Span,
  inherited: Size,
  start: Int,
  end: Int,
  limit: Int,
) {
  require 0 <= start <= end <= blocks_per_span, 0 <= limit <= 1 << 56
  require map.holds(before), fills(before, after, inherited, start, end)
  require limit <= blocks_in(inherited)
  claim map.with_span(after).present(limit)
    == map.present(limit)
      + old_blocks(before, inherited, start, min(end, limit - before.first_block()))

  if limit > 0 {
    count_filled(map, before, after, inherited, start, end, limit - 1)
  }
}

pub proof fn fill(map: BlockMap, file: File, before: Span, after: Span, start: Int, end: Int) {
  spec limit = blocks_in(file.inherited)

  require 0 <= start <= end <= blocks_per_span
  require map.holds(before), fills(before, after, file.inherited, start, end)

  claim map.with_span(after).missing(file)
    == map.missing(file) - old_blocks(before, file.inherited, start, end)

  count_filled(map, before, after, file.inherited, start, end, limit)
}
