// The table of where each file's blocks are, and the blocks themselves.

part of catalog

pub fn Catalog.span(edit self, id: Id, number: Size) -> Span {
  claim if succeeds { result.number == number }
  claim if @is_faithful { old @is_faithful and (fails or @maps.of(id).holds(result)) }
  claim if succeeds
      and @is_settled()
      and @tables.file(id) is some(file)
      and block_map.has_old(result, file) {
    file.missing_blocks > 0
  }

  row = @store.find(key(:spans, id, u64(number).be_bytes()))
  var found = Span.decode(number, if row is some(saved) { @store.tree.value(saved) } else { "" })
  @is_faithful = proof_only(@is_faithful and @maps.of(id).has_slots(found))
  @mark_erased(id, edit found)
  proof if @is_settled() and @tables.file(id) is some(file) {
    block_map.count_in_span(@maps.of(id), file, found)
  }

  found
}

// Returns the file's first span, from this number on, that has a row.
pub fn Catalog.next_span(edit self, id: Id, number: Size) -> Span? {
  claim if @is_faithful {
    old @is_faithful and (fails or @maps.of(id).may_be_next(number, result))
  }

  claim if succeeds and @is_faithful and result is some(next) { @maps.of(id).holds(next) }

  var found = @seek(key(:spans, id, u64(number).be_bytes())).map(row => {
    Span.decode(Int(@store.tree.key(row).tail.load_be64(0)), @store.tree.value(row))
  })

  @is_faithful = proof_only(@is_faithful and @maps.of(id).may_be_next(number, found))
  if edit found is some(next) { @mark_erased(id, edit next) }
  found
}

// A span that's all absent has no row.
pub fn Catalog.save_span(edit self, id: Id, saved: Span) {
  claim if succeeds {
    identical(@maps, (old @maps).with_map(id, (old @maps).of(id).with_span(saved)))
  }

  var row = [u8(0); span.max_row_size]
  size = saved.encode(edit row)
  number = u64(saved.number).be_bytes()
  if size == 0 {
    @store.remove(key(:spans, id, number))
  } else {
    @store.put(key(:spans, id, number), row[..size])
  }

  @maps = proof_only(@maps.with_map(id, @maps.of(id).with_span(saved)))
}

pub fn Catalog.write_blocks(edit self, data: [u8], edit pointers: [Pointer]) {
  require data.size == pointers.size * block_size

  @store.write_blocks(data, edit pointers)
}

pub fn Catalog.count_zero_block(edit self) { @store.count_zero_block() }

pub fn Catalog.free_block(edit self, pointer: Pointer) { @store.free_block(pointer) }
