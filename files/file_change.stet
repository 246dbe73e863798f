// The last step of every change to a file's contents.

import ./catalog { Catalog }
import ./changes
import ./file_data { BlockMaps, FileData, describes, never_goes_back, reads_the_same }
import ./inheriting
import ./node { File, Id }
import ./span { Span, span_number_at, span_size }
import ./stretch { Stretch }

// What a change did to the file's blocks, which tells where it may have left nothing but zeros.
pub type Touched = no_blocks | copied(read Span) | written(Size, [u8]) | cleared(Stretch)

// Drops the row of each span that's left with nothing but zeros, and then saves the file's node.
// `before` is where every block was when the change began.
pub fn save(
  edit catalog: Catalog,
  id: Id,
  edit file: File,
  touched: Touched,
  before: ProofOnly<BlockMaps>,
) {
  spec start = FileData { ..(old catalog).file_data(), maps: before }
  spec map = (old catalog.maps).of(id)

  proved require if catalog.is_faithful {
    catalog.tables.is_in_order()
      and FileData { ..catalog.file_data(), maps: before }.is_in_order()
      and catalog.maps.change_only(before, id)
      and describes(file, catalog.maps.of(id))
      and catalog.tables.file(id) is some(was)
      and catalog.has_in_use(id, was)
      and changes.is_same_file(was, file)
      and never_goes_back(was, before.of(id), file, catalog.maps.of(id))
  }

  proved require if catalog.is_faithful and touched is :copied(copied) {
    catalog.maps.of(id).holds(copied)
  }

  proved require catalog.store.has_open_change
  claim if catalog.is_faithful { old catalog.is_faithful }
  claim if succeeds and catalog.is_faithful {
    catalog.is_in_order()
      and catalog.tables.keeps_names(old catalog.tables)
      and catalog.file_data().keeps_contents(start, id)
      and catalog.has_in_use(id, file)
      and reads_the_same(old file, map, file, catalog.maps.of(id))
  }

  claim if succeeds and catalog.is_faithful and start.file(id) is some(was) {
    if file_data.only_migrates(was, before.of(id), old file, map) {
      catalog.file_data().keeps_contents(start, none)
    }
  }

  drop_zeros(edit catalog, id, edit file, touched)
  proof if catalog.is_faithful { changes.change_file(catalog.tables, id, file) }
  catalog.save_node(id, :file(file))
  proof if catalog.is_faithful {
    file_data.change_one(start, catalog.file_data(), id, id)
    if start.file(id) is some(was) and file_data.only_migrates(was, before.of(id), old file, map) {
      file_data.change_one(start, catalog.file_data(), id, none)
    }
  }
}

fn drop_zeros(edit catalog: Catalog, id: Id, edit file: File, touched: Touched) {
  spec was = (old catalog.maps).of(id)

  proved require if catalog.is_faithful {
    describes(file, catalog.maps.of(id))
      and if touched is :copied(copied) { catalog.maps.of(id).holds(copied) }
  }

  claim if catalog.is_faithful { old catalog.is_faithful }
  claim if succeeds and catalog.is_faithful {
    catalog.maps.change_only(old catalog.maps, id)
      and reads_the_same(old file, was, file, catalog.maps.of(id))
  }

  match touched {
    :no_blocks => {}
    :copied(copied) => inheriting.drop_if_zeros(edit catalog, id, edit file, copied)
    :written(at, data) => for number in span_number_at(at)..span_number_at(at + data.size - 1) + 1 {
      // One byte is enough to rule out most spans, and spares them a search.
      if data[max(number * span_size - at, 0)] != 0 { continue }
      inheriting.drop_if_zeros(edit catalog, id, edit file, catalog.span(id, number))
    }
    :cleared(bytes) => {
      // The spans in between have no rows left, and nor has one that's past the end of the file.
      (first, last) = (span_number_at(bytes.start), span_number_at(bytes.end - 1))
      inheriting.drop_if_zeros(edit catalog, id, edit file, catalog.span(id, first))
      if last > first and last * span_size < file.size {
        inheriting.drop_if_zeros(edit catalog, id, edit file, catalog.span(id, last))
      }
    }
  }
}
