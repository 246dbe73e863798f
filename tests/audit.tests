// Checks the tables against each other and against the bitmap, as fsck would.

import ../files/catalog { Catalog, Table, id_in, key }
import ../files/node { File, Id, Node }
import ../files/span { Span }
import ../files/stretch { Stretch }
import ../movein { Options, Volume }
import ../storage/pager { Pointer }

type Row { id: Id, tail: List<u8> }

fn rows_in(catalog: Catalog, within: Table) -> List<Row> {
  var tree = copy catalog.store.tree, rows = List<Row>(), last = Row { id: Id(0), tail: [] }
  while tree.seek(key(within, last.id, last.tail), skips_equal: true) is some(found) {
    next = tree.key(found)
    if next.head != key(within, id_in(next.head)).head { break }
    last = Row { id: id_in(next.head), tail: next.tail }
    rows.push(last)
  }

  rows
}

fn tree_blocks(edit catalog: Catalog) -> List<Int> {
  var blocks = List<Int>(), pending: List<Pointer> = [catalog.store.tree.root]
  var pager = copy catalog.store.tree.pager
  while pending.pop() is some(pointer) {
    blocks.push(pointer.block)
    frame = pager.load(pointer)
    page = pager.page(frame)
    if page.level() == 0 { continue }
    for row in 0..page.count() { pending.push(Pointer.decode(page.value(row))) }
  }

  blocks
}

// A span's row has to lead to a stored block, or say which blocks are still to come. A new link's
// target keeps its one short row even if it's all zeros.
fn is_worth_a_row(file: File, span: Span) -> Bool {
  for index, slot in span.slots {
    is_inherited = (span.first_block() + index) * 4096 < file.inherited and not span.erased[index]
    if slot is :stored(_) or (slot is :absent and is_inherited) { return true }
  }

  file.is_symlink
}

// With `is_complete`, nothing of the move may be left over either.
pub fn audit(edit catalog: Catalog, is_complete: Bool = false) {
  var names = Map<Id, Int>(), blocks = tree_blocks(edit catalog), present = Map<Id, List<Int>>()
  names[node.root] = 1
  for row in rows_in(catalog, :names) {
    expect catalog.node(row.id).kind() == :directory
    target = catalog.find_name(row.id, row.tail) else panic("a row can't be found by its key")
    expect catalog.node(target.id).kind() == target.kind
    names.increment(target.id)
  }

  for row in rows_in(catalog, :spans) {
    span = catalog.span(row.id, Int(row.tail.load_be64(0)))
    expect is_worth_a_row(catalog.file(row.id), span)
    for index, slot in span.slots {
      if slot is :absent { continue }
      expect (span.first_block() + index) * 4096 < catalog.file(row.id).size
      present.get_or_insert(row.id, []).push(span.first_block() + index)
      if slot is :stored(pointer) { blocks.push(pointer.block) }
    }
  }

  // A file's erasures are apart from each other, and from the end of what it inherits.
  var erasures = Map<Id, List<Stretch>>()
  for row in rows_in(catalog, :erasures) {
    end = Int(row.tail.load_be64(0))
    found = catalog.next_erasure(row.id, end - 1) else panic("a row can't be found by its key")
    edit earlier = erasures.get_or_insert(row.id, [])
    expect (earlier.last()?.end else -1) < found.start < end < catalog.file(row.id).inherited
    earlier.push(found)
  }

  space = catalog.store.tree.pager.space
  expect Set.of(blocks).size == blocks.size and blocks.size == space.used_count()
  expect blocks.all(block => space.is_used(block))

  var directories = List<Id>(), files = List<Id>(), blocks_left = 0
  for row in rows_in(catalog, :nodes) {
    count = names.get(row.id) else 0
    match catalog.node(row.id) {
      :directory(unfinished) => {
        expect count == 1
        if unfinished is not none { directories.push(row.id) }
      }
      :file(file) => {
        here = present.get(row.id) else []
        gone = erasures.get(row.id) else []
        missing = List
          .filled_by(file.inherited.ceil_div(4096), block => block)
          .filter(block => not here.has(block))
          .filter(block => not gone.any(one => one.start <= block * 4096 <= one.end - 4096))
        expect file.names == count and file.inherited <= file.size
        expect file.missing_blocks == missing.size and missing.all(block => block >= file.walked)
        expect count > 0 or (file.undiscovered_names > 0 and not is_complete)
        if count > 0 and missing.size > 0 {
          files.push(row.id)
          blocks_left += missing.size
        }
      }
    }
  }

  expect rows_in(catalog, :directories_to_move).map(row => row.id) == directories
  expect rows_in(catalog, :files_to_move).map(row => row.id) == files
  expect not is_complete or rows_in(catalog, :links).is_empty()
  totals = catalog.store.totals
  expect totals.directories_left == directories.size and totals.files_left == files.size
  expect totals.blocks_left == blocks_left
}

// Audits a volume as it is in memory, with no sync.
pub fn audit_volume(volume: Volume, is_complete: Bool = false) {
  var tables = copy volume.catalog
  audit(edit tables, is_complete)
}

pub fn close_and_audit(take volume: Volume) {
  volume.sync()
  var mounted = Catalog.mount(Options {})
  audit(edit mounted)
}
