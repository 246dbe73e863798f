// The table of where each file's blocks are, and the blocks themselves.

part of catalog

pub fn Catalog.span(edit self, id: Id, number: Size) -> Span {
  found = @store.find(key(:spans, id, u64(number).be_bytes())) else return Span.decode(number, "")
  Span.decode(number, @store.tree.value(found))
}

// Returns the file's first span, from this number on, that has a row.
pub fn Catalog.next_span(edit self, id: Id, number: Size) -> Span? {
  found = try @store.seek(key(:spans, id, u64(number).be_bytes()))
  next = @store.tree.key(found)
  if next.head != key(:spans, id).head { return none }
  Span.decode(Int(next.tail.load_be64(0)), @store.tree.value(found))
}

// A span that's all absent has no row.
pub fn Catalog.save_span(edit self, id: Id, saved: Span) {
  var row = [u8(0); span.max_row_size]
  size = saved.encode(edit row)
  number = u64(saved.number).be_bytes()
  if size == 0 {
    @store.remove(key(:spans, id, number))
  } else {
    @store.put(key(:spans, id, number), row[..size])
  }
}

pub fn Catalog.write_blocks(edit self, data: [u8], edit pointers: [Pointer]) {
  @store.write_blocks(data, edit pointers)
}

pub fn Catalog.free_block(edit self, pointer: Pointer) { @store.free_block(pointer) }
