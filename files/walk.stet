// The background walk. Its queue is on disk, and follows ids and not paths, so neither a restart
// nor a rename makes it lose its place. Directories come first, since a user's open waits for
// those.

import ../device { block_size }
import ./block_map
import ./blocks
import ./catalog { Catalog, id_in, queue_start }
import ./changes
import ./contents
import ./file_change
import ./file_data
import ./importing
import ./naming
import ./node { File, Id }
import ./span { Span, blocks_per_span }
import ./stretch

pub type Walk { position: Int = queue_start, buffer: List<u8> = [] }

pub fn Walk.new() -> Walk { Walk {} }

// Returns false if there was nothing left to do.
pub fn Walk.step(edit self, edit catalog: Catalog) -> Bool {
  claim if old catalog.store.has_open_change { fails and catalog.store.has_open_change }
  claim fails or catalog.has_ended_its_changes(old catalog)
  claim catalog.has_only_migrated(old catalog)
  claim if succeeds and catalog.is_settled() and not result { not catalog.has_work_left() }

  catalog.store.refuse_if_stopped()
  if catalog.store.totals.directories_left == 0 and catalog.first_link() is some(link) {
    retire(edit catalog, link.0, link.1)
    return true
  }

  head = catalog.queued_from(@position) else catalog.queued_from(queue_start) else return false
  id = id_in(head)

  // If this one fails, the others get their turn before it's tried again.
  @position = head + 1
  match catalog.node(id) {
    :file(file) => @advance_file(edit catalog, id, file)
    :directory(some(unfinished)) => importing.import_page(edit catalog, id, unfinished)
    :directory(none) => panic("a finished directory is in the queue")
  }

  @position = head
  true
}

// Copies the next run of missing blocks in the span that the walk has reached, if there is one.
fn Walk.advance_file(edit self, edit catalog: Catalog, id: Id, before: File) {
  proved require if catalog.is_settled() { catalog.has_in_use(id, before) }
  claim fails or catalog.has_ended_its_changes(old catalog)
  claim catalog.has_only_migrated(old catalog)

  var file = before, span = catalog.span(id, before.walked / blocks_per_span)
  start = next_old_block(file, span) else return skip_span(edit catalog, id, edit file, span)
  end = blocks.end_of_run(file, span, start, blocks_per_span)
  @buffer.grow_to((end - start) * block_size, 0)
  edit run = @buffer[..(end - start) * block_size]
  _ = blocks.fetch(edit catalog, id, file, span, start, edit run)
  walked = span.first_block() + end
  contents.keep_fetched(edit catalog, id, edit file, edit span, start, run, walked)
}

// Returns the span's first block that's on the old volume, from where the walk is in it.
fn next_old_block(file: File, span: Span) -> Int? {
  claim if result is some(found) { file.walked % blocks_per_span <= found < blocks_per_span }
  claim if result is some(found) { block_map.is_old(span, file.inherited, found) }
  claim every index in file.walked % blocks_per_span..(result else blocks_per_span) {
    not block_map.is_old(span, file.inherited, index)
  }

  for index in file.walked % blocks_per_span..blocks_per_span {
    if blocks.origin(file, span, index) is :old_volume { return index }
  }

  none
}

// Moves the walk past a span that has nothing left to copy.
fn skip_span(edit catalog: Catalog, id: Id, edit file: File, span: Span) {
  proved require if catalog.is_settled() {
    catalog.has_in_use(id, file) and every block in 0..span.first_block() + blocks_per_span {
      not catalog.maps.of(id).is_old(file, block)
    }
  }

  claim fails or catalog.has_ended_its_changes(old catalog)
  claim catalog.has_only_migrated(old catalog)

  // An erasure may be far too long to pass a span at a time.
  next = span.first_block() + blocks_per_span
  erasure = catalog.next_erasure(id, next * block_size)

  catalog.begin_on_spare()
  file.walked = if erasure is some(found) and found.covers(next) {
    found.end / block_size
  } else {
    next
  }

  file_change.save(edit catalog, id, edit file, :no_blocks, proof_only(old catalog.maps))
  catalog.end()
}

// Once every directory is finished no name can turn up, so a row of the link table has no more use,
// and nor has a file that was kept only for it.
fn retire(edit catalog: Catalog, old_id: u64, id: Id) {
  proved require catalog.store.totals.directories_left == 0
  claim fails or catalog.has_ended_its_changes(old catalog)
  claim catalog.has_only_migrated(old catalog)

  catalog.begin_on_spare()
  proof if catalog.is_faithful { changes.forget_link(catalog.tables, old_id) }
  catalog.remove_link(old_id)
  if catalog.find_node(id) is some(:file(file))
      and not file.may_have_name(catalog.store.totals.directories_left) {
    proof if catalog.is_faithful { changes.remove_nameless_file(catalog.tables, id) }
    naming.discard(edit catalog, id, file)
  }

  proof if catalog.is_faithful {
    file_data.change_one((old catalog).file_data(), catalog.file_data(), id, none)
  }

  catalog.end()
}
