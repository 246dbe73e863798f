import random
import ../device { Device }
import ../memory_disk { MemoryDisk }
import ../storage/pager { Pointer }
import ../storage/store { Options }
import ../tests/helpers { Edges, some_offset }
import ./stretch { Stretch }

with Device = MemoryDisk.new(200)

const size = 400 * 4096

const block_edges = Edges { blocks: List.filled_by(401, block => block), limit: size }

// A file of 400 blocks, of which some are here, and the stretches that were erased from it.
type Plain { here: Set<Int> = Set(), erased: List<Stretch> = [] }

fn Plain.missing_blocks(self, inherited: Size) -> Size {
  var count = 0
  for at in 0..inherited by 4096 {
    end = min(at + 4096, inherited)
    is_erased = @erased.any(one => one.start <= at and end <= one.end)
    count += Int(not is_erased and not @here.has(at / 4096))
  }

  count
}

test "a file that's cut counts just the blocks that still have a byte to inherit" (seed: u16) {
  id = Id(2)
  var rng = random.new(seed), plain = Plain {}, catalog = Catalog.start(0, Options {})
  for _ in 0..[0, 3, 200][rng.below(3)] {
    block = rng.below(400)
    var span = catalog.span(id, block / 64)
    span.slots[block % 64] = :zeros
    catalog.save_span(id, span)
    plain.here.add(block)
  }

  edges =
    Set.of(List.filled_by(rng.below(12), _ => some_offset(edit rng, block_edges))).keys().sorted()
  for pair in edges.filter(edge => edge < size).chunks(2) {
    [start, end] = pair else break
    catalog.put_erasure(id, Stretch { start, end })
    plain.erased.push(Stretch { start, end })
  }

  var file = File { size, inherited: size, missing_blocks: plain.missing_blocks(size) }
  for cut in reverse (edges + [0, some_offset(edit rng, block_edges)]).sorted() {
    if cut > 0 and rng.chance(0.5) { continue }
    stop_from(edit catalog, id, edit file, cut)
    expect file.missing_blocks == plain.missing_blocks(cut)
    expect file.inherited
      == (plain.erased.first_where(one => one.start < cut <= one.end)?.start else cut)
    expect catalog.next_erasure(id, max(file.inherited - 1, 0)) is none
  }
}

test "on a disk too full for a new erasure, zeros only lose their row if they need none" {
  id = Id(2)
  var catalog = Catalog.start(0, Options {}), ballast = [Pointer { block: 0, checksum: 0 }]
  var file = File { size, inherited: size, missing_blocks: 400 - 64 }, span = catalog.span(id, 1)
  span.slots.fill(:zeros)
  catalog.save_span(id, span)
  is_touching = each(false, true)
  if is_touching {
    catalog.put_erasure(id, Stretch { start: span_size - 1, end: span_size })
  }

  while catalog.store.blocks_short_of_row() == 0 {
    catalog.write_blocks([u8(1); 4096], edit ballast)
  }

  drop_if_zeros(edit catalog, id, edit file, span)
  expect (catalog.next_span(id, 0) is none) == is_touching
  expect catalog.next_erasure(id, 0)
    == if is_touching { some(Stretch { start: span_size - 1, end: 2 * span_size }) } else { none }
}
