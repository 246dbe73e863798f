// Where all of one file's blocks are, for proofs, and how many of them are still on the old volume.

import ../device { block_size }
import ./node { File }
import ./span { Slot, Span, blocks_per_span }
import ./stretch { ByteSet, Stretch }

pub spec data BlockMap {
  spans: SpecMap<Int, [Slot; blocks_per_span]> = SpecMap<Int, [Slot; blocks_per_span]>(),
  erased: ByteSet = ByteSet {},
}

pub spec fn BlockMap.slot(self, block: Int) -> Slot {
  opaque

  claim if @spans.is_empty() { result is :absent }

  if block >= 0 and @spans.get(block / blocks_per_span) is some(slots) {
    slots[block % blocks_per_span]
  } else {
    :absent
  }
}

pub spec fn BlockMap.holds(self, span: Span) -> Bool { @has_slots(span) and @has_marks(span) }

pub spec fn BlockMap.has_marks(self, span: Span) -> Bool {
  every block in span.first_block()..span.first_block() + blocks_per_span {
    @erased.has_block(block) == span.erased[block - span.first_block()]
  }
}

pub spec fn BlockMap.has_slots(self, span: Span) -> Bool {
  every block in span.first_block()..span.first_block() + blocks_per_span {
    @slot(block) == span.slots[block - span.first_block()]
  }
}

pub spec fn BlockMap.with_span(self, span: Span) -> BlockMap {
  opaque

  claim every block: Int {
    result.slot(block)
      == if span.first_block() <= block < span.first_block() + blocks_per_span {
        span.slots[block - span.first_block()]
      } else {
        @slot(block)
      }
  }

  BlockMap { ..self, spans: @spans.with_entry(span.number, span.slots) }
}

pub spec fn BlockMap.with_erased(self, changed: Stretch, is_erased: Bool) -> BlockMap {
  BlockMap { ..self, erased: @erased.with_range(changed.start, changed.end, is_erased) }
}

pub spec fn BlockMap.is_blank_from(self, start: Int) -> Bool {
  every block: Int { block < start or @slot(block) is :absent }
}

// What proofs rely on in an answer of `Catalog.next_span`.
pub spec fn BlockMap.may_be_next(self, number: Int, next: Span?) -> Bool {
  span = next else return @is_blank_from(number * blocks_per_span)
  span.number >= number
    and @has_slots(span)
    and every block in number * blocks_per_span..span.first_block() { @slot(block) is :absent }
}

// These blocks are here, and the others are as they were.
pub spec fn BlockMap.replaces(self, before: BlockMap, start: Int, end: Int) -> Bool {
  every block: Int {
    if start <= block < end {
      @slot(block) is not :absent
    } else {
      @slot(block) == before.slot(block)
    }
  }
}

// These blocks are absent, and the others are as they were.
pub spec fn BlockMap.clears(self, before: BlockMap, start: Int, end: Int) -> Bool {
  every block: Int {
    @slot(block) == if start <= block < end { Slot.absent } else { before.slot(block) }
  }
}

// A read of this block would have to go to the old volume.
pub spec fn BlockMap.is_old(self, file: File, block: Int) -> Bool {
  0 <= block and block * block_size < file.inherited and not @is_present(block)
}

// The block is here, or has been erased.
pub spec fn BlockMap.is_present(self, block: Int) -> Bool {
  @slot(block) is not :absent or @erased.has_block(block)
}

pub spec fn blocks_in(bytes: Int) -> Int { bytes.ceil_div(block_size) }

// How many of the blocks before this one are present.
pub spec fn BlockMap.present(self, end: Int) -> Int {
  opaque

  claim 0 <= result <= max(end, 0)
  claim if @is_blank_from(0) and end <= 1 << 56 { result == 0 }

  if end <= 0 { 0 } else { @present(end - 1) + Int(@is_present(end - 1)) }
}

pub spec fn BlockMap.present_in(self, start: Int, end: Int) -> Int {
  @present(max(start, end)) - @present(start)
}

pub spec fn BlockMap.missing(self, file: File) -> Int {
  blocks_in(file.inherited) - @present(blocks_in(file.inherited))
}

// How many of these blocks of a span are on the old volume.
pub spec fn old_blocks(span: Span, inherited: Int, start: Int, end: Int) -> Int {
  require 0 <= start, end <= blocks_per_span

  if end <= start { return 0 }
  old_blocks(span, inherited, start, end - 1) + Int(is_old(span, inherited, end - 1))
}

pub spec fn is_old(span: Span, inherited: Int, index: Int) -> Bool {
  require 0 <= index < blocks_per_span

  span.slots[index] is :absent
    and not span.erased[index]
    and (span.first_block() + index) * block_size < inherited
}

pub spec fn has_old(span: Span, file: File) -> Bool {
  any index in 0..blocks_per_span { is_old(span, file.inherited, index) }
}

pub proof fn count_old_run(
  span: Span,
  inherited: Int,
  first: Int,
  start: Int,
  end: Int,
  are_old: Bool,
) {
  require 0 <= first <= start <= end <= blocks_per_span
  require every index in start..end { is_old(span, inherited, index) == are_old }
  claim old_blocks(span, inherited, first, end)
    == old_blocks(span, inherited, first, start) + if are_old { end - start } else { 0 }

  if end > start {
    count_old_run(span, inherited, first, start, end - 1, are_old)
  }
}

pub proof fn skip_gap(map: BlockMap, first: Int, start: Int, end: Int) {
  require 0 <= first,
    start <= end <= 1 << 56,
    every block in max(first, start)..end { map.slot(block) is :absent }
  claim map.present_in(first, end) == map.present_in(first, start)

  if end > max(first, start) { skip_gap(map, first, start, end - 1) }
}

pub proof fn count_same(one: BlockMap, other: BlockMap, end: Int) {
  require end <= 1 << 56, every block in 0..end { one.slot(block) == other.slot(block) }
  claim one.present(end) == other.present(end)

  if end > 0 { count_same(one, other, end - 1) }
}

pub proof fn count_missing(map: BlockMap, file: File) {
  claim (map.missing(file) > 0) == any block: Int { map.is_old(file, block) }
}

pub proof fn count_in_span(map: BlockMap, file: File, span: Span) {
  require map.holds(span)
  claim if has_old(span, file) { map.missing(file) > 0 }
}

// These blocks of the span are no longer on the old volume, and the others are as they were.
pub spec fn fills(before: Span, after: Span, inherited: Int, start: Int, end: Int) -> Bool {
  after.number == before.number and every index in 0..blocks_per_span {
    if start <= index < end {
      not is_old(after, inherited, index)
    } else {
      after.slots[index] == before.slots[index]
    }
  }
}

// Only blocks that were on the old volume have changed.
pub spec fn adopts(before: Span, after: Span, inherited: Int) -> Bool {
  every index in 0..blocks_per_span {
    is_old(before, inherited, index) or after.slots[index] == before.slots[index]
  }
}

pub proof fn count_filled(
  map: BlockMap,
  before: Span,
  after: Span,
  inherited: Size,
  start: Int,
  end: Int,
  limit: Int,
) {
  require 0 <= start <= end <= blocks_per_span, 0 <= limit <= 1 << 56
  require map.holds(before), fills(before, after, inherited, start, end)
  require limit <= blocks_in(inherited)
  claim map.with_span(after).present(limit)
    == map.present(limit)
      + old_blocks(before, inherited, start, min(end, limit - before.first_block()))

  if limit > 0 {
    count_filled(map, before, after, inherited, start, end, limit - 1)
  }
}

pub proof fn fill(map: BlockMap, file: File, before: Span, after: Span, start: Int, end: Int) {
  spec limit = blocks_in(file.inherited)

  require 0 <= start <= end <= blocks_per_span
  require map.holds(before), fills(before, after, file.inherited, start, end)

  claim map.with_span(after).missing(file)
    == map.missing(file) - old_blocks(before, file.inherited, start, end)

  count_filled(map, before, after, file.inherited, start, end, limit)
}
