// A stretch is a range of a file's bytes. A ByteSet, for proofs, is any set of them.

import ../device { block_size }

pub data Stretch { start: Size, end: Size }

pub fn Stretch.covers(self, block: Int) -> Bool {
  @start <= block * block_size and (block + 1) * block_size <= @end
}

// A part of a block, then whole blocks, and then a part of another. Any of them may be empty.
pub data Parts { head: Stretch, middle: Stretch, tail: Stretch }

pub fn Stretch.split_at_blocks(self) -> Parts {
  middle_start = min(@start.round_up(block_size), @end)
  middle_end = max(@end - @end % block_size, middle_start)
  Parts {
    head: Stretch { start: @start, end: middle_start },
    middle: Stretch { start: middle_start, end: middle_end },
    tail: Stretch { start: middle_end, end: @end },
  }
}

pub spec data ByteSet { offsets: SpecSet<Int> = SpecSet<Int>() }

pub spec fn ByteSet.has(self, at: Int) -> Bool { @offsets.has(at) }

pub spec fn ByteSet.has_none(self, start: Int, end: Int) -> Bool {
  every at in start..end { not @has(at) }
}

pub spec fn ByteSet.has_block(self, block: Int) -> Bool {
  opaque

  claim if result { @has(block * block_size) }

  every at in block * block_size..(block + 1) * block_size { @has(at) }
}

// Puts these bytes in the set, or takes them out.
pub spec fn ByteSet.with_range(self, start: Size, end: Size, is_in: Bool) -> ByteSet {
  opaque

  decreases end

  claim every at: Int {
    result.has(at) == if start <= at < end { is_in } else { @has(at) }
  }

  if end <= start { return self }
  rest = @with_range(start, end - 1, is_in).offsets
  ByteSet { offsets: if is_in { rest.with_key(end - 1) } else { rest.without(end - 1) } }
}

// The stretch is in the set, and the byte on each side of it isn't.
pub spec fn ByteSet.has_run(self, run: Stretch) -> Bool {
  run.start < run.end
    and (every at in run.start..run.end { @has(at) })
    and not @has(run.start - 1)
    and not @has(run.end)
}

// Some of the runs that touch `added` have been taken out of the set, and joined to it.
pub spec fn ByteSet.is_joining(self, before: ByteSet, added: Stretch, joined: Stretch) -> Bool {
  (joined.start == added.start or not before.has(joined.start - 1))
    and (joined.end == added.end or not before.has(joined.end))
    and every at: Int {
      if added.start <= at < added.end {
        not @has(at) or before.has(at)
      } else if joined.start <= at < joined.end {
        before.has(at) and not @has(at)
      } else {
        @has(at) == before.has(at)
      }
    }
}

// What proofs rely on in an answer of `Catalog.next_erasure`.
pub spec fn ByteSet.may_be_next(self, start: Int, next: Stretch?) -> Bool {
  run = next else return every at: Int { at < start or not @has(at) }
  run.end > start and @has_run(run) and @has_none(start, run.start)
}

// Up to the end of the next stretch, the blocks that are wholly in the set are those that it
// covers.
pub proof fn blocks_up_to(set: ByteSet, first: Int, next: Stretch?) {
  require set.may_be_next(first * block_size, next)
  claim every block: Int {
    if block >= first {
      match next {
        none => not set.has_block(block)
        some(run) => block * block_size >= run.end
          or set.has_block(block)
            == (run.start <= block * block_size and (block + 1) * block_size <= run.end)
      }
    }
  }
}
