// A stretch of a file's bytes, and for proofs, a set of them.

import ../device { block_size }

pub data Stretch { start: Size, end: Size }

pub fn Stretch.covers(self, block: Int) -> Bool {
  @start <= block * block_size and (block + 1) * block_size <= @end
}

pub spec data ByteSet { offsets: SpecSet<Int> = SpecSet<Int>() }

pub spec fn ByteSet.has(self, at: Int) -> Bool { @offsets.has(at) }

pub spec fn ByteSet.has_none(self, start: Int, end: Int) -> Bool {
  every at in start..end { not @has(at) }
}

pub spec fn ByteSet.has_block(self, block: Int) -> Bool {
  opaque

  claim if result { @has(block * block_size) }

  every at in block * block_size..(block + 1) * block_size { @has(at) }
}

// Puts these bytes in the set, or takes them out.
pub spec fn ByteSet.with_range(self, start: Int, end: Int, is_in: Bool) -> ByteSet {
  opaque

  claim every at: Int {
    result.has(at) == if start <= at < end { is_in } else { @has(at) }
  }

  if end <= start { return self }
  rest = @with_range(start, end - 1, is_in).offsets
  ByteSet { offsets: if is_in { rest.with_key(end - 1) } else { rest.without(end - 1) } }
}

// The stretch is in the set, and the byte on each side of it isn't.
pub spec fn ByteSet.has_run(self, run: Stretch) -> Bool {
  run.start < run.end
    and (every at in run.start..run.end { @has(at) })
    and not @has(run.start - 1)
    and not @has(run.end)
}

// What proofs rely on in an answer of `Catalog.next_erased`.
pub spec fn ByteSet.may_be_next(self, start: Int, next: Stretch?) -> Bool {
  run = next else return every at: Int { at < start or not @has(at) }
  run.end > start and @has_run(run) and @has_none(start, run.start)
}
