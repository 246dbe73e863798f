// The table of erasures. An erasure says that a file no longer inherits a stretch of its old bytes,
// because they were erased or are whole spans of zeros. It hides any number of them in one small
// row, where marking each block would need free space. A block that's here isn't hidden, so a write
// needn't shorten one.
//
// A file's erasures never touch each other. Each is kept under its end, so that one search finds
// the one that a byte is in.

part of catalog

// Returns the file's first erasure that has this byte or a later one.
pub fn Catalog.next_erasure(edit self, id: Id, at: Size) -> Stretch? {
  claim if @is_faithful {
    old @is_faithful and (fails or @maps.of(id).erased.may_be_next(at, result))
  }

  found = @seek_erasure(id, at).map(saved => Stretch {
    start: Int(@store.tree.value(saved).load_le64(0)),
    end: Int(@store.tree.key(saved).tail.load_be64(0)),
  })

  @is_faithful = proof_only(@is_faithful and @maps.of(id).erased.may_be_next(at, found))
  found
}

// A search past the table's last row would start from the tree's root each time, so the catalog
// remembers where one has found the end.
fn Catalog.seek_erasure(edit self, id: Id, at: Size) -> Found? {
  place = (Int(id), at)
  if @erasures_end is some(end) and place >= end { return none }
  start = key(:erasures, id, u64(at).be_bytes())
  found = @store.seek(start, skips_equal: true)
  if found is none { @erasures_end = place }
  @if_same_head(found, start)
}

// Most disks never get an erasure, and their version shows that with no search.
fn known_erasures_end(version: Version) -> (Int, Size)? {
  if version is :with_erasures { none } else { (0, 0) }
}

// Marks the span's blocks that are wholly erased. It searches at most once for each.
fn Catalog.mark_erased(edit self, id: Id, edit marked: Span) {
  proved require every is_erased in marked.erased { not is_erased }
  claim if @is_faithful {
    old @is_faithful and (fails or @maps.of(id).has_marks(marked))
  }

  first = marked.first_block()
  var done = 0
  while done < blocks_per_span {
    invariant if @is_faithful {
      old @is_faithful and every index in 0..blocks_per_span {
        marked.erased[index] == (index < done and @maps.of(id).erased.has_block(first + index))
      }
    }

    next = @next_erasure(id, (first + done) * block_size) else break
    end = min(next.end.ceil_div(block_size) - first, blocks_per_span)
    for index in done..end { marked.erased[index] = next.covers(first + index) }
    done = end
  }
}

// From this change on, version 2 refuses the disk, since it would bring the old bytes back.
pub fn Catalog.put_erasure(edit self, id: Id, added: Stretch) {
  proved require added.start < added.end
  proved require if @is_faithful { @maps.of(id).erased.has_none(added.start - 1, added.end + 1) }
  claim if succeeds {
    identical(@maps, (old @maps).with_map(id, (old @maps).of(id).with_erased(added, true)))
  }

  @store.put(key(:erasures, id, u64(added.end).be_bytes()), u64(added.start).le_bytes())
  @store.totals.version = :with_erasures
  @erasures_end = none
  @maps = proof_only(@maps.with_map(id, @maps.of(id).with_erased(added, true)))
}

// Makes an erasure longer, which takes no space. The row stays in its leaf, since the key that ends
// the leaf was once the end of a later erasure, and what's erased stays so while it's inherited.
pub fn Catalog.widen_erasure(edit self, id: Id, was: Stretch, now: Stretch) {
  proved require now.start <= was.start and was.end <= now.end
  proved require if @is_faithful {
    erased = @maps.of(id).erased
    erased.has_run(was)
      and erased.has_none(now.start - 1, was.start)
      and erased.has_none(was.end, now.end + 1)
  }

  claim if succeeds {
    identical(@maps, (old @maps).with_map(id, (old @maps).of(id).with_erased(now, true)))
  }

  @store.replace(
    key(:erasures, id, u64(was.end).be_bytes()),
    key(:erasures, id, u64(now.end).be_bytes()),
    u64(now.start).le_bytes(),
  )

  @erasures_end = none
  @maps = proof_only(@maps.with_map(id, @maps.of(id).with_erased(now, true)))
}

pub fn Catalog.remove_erasure(edit self, id: Id, removed: Stretch) {
  proved require if @is_faithful { @maps.of(id).erased.has_run(removed) }
  claim if succeeds {
    identical(@maps, (old @maps).with_map(id, (old @maps).of(id).with_erased(removed, false)))
  }

  @store.remove(key(:erasures, id, u64(removed.end).be_bytes()))
  @maps = proof_only(@maps.with_map(id, @maps.of(id).with_erased(removed, false)))
}
