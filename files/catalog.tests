import random
import ../device { Device }
import ../memory_disk { MemoryDisk }
import ../tests/helpers { Edges, some_attributes, some_offset, usual }
import ./node { Unfinished }
import ./span { Slot, blocks_per_span }

with Device = MemoryDisk.new(200)

fn open_catalog() -> Catalog { Catalog.start(0, Options {}) }

fn Catalog.left(edit self, id: Id) -> (Int, Int, i128, Bool) {
  is_queued = @store.find(key(:files_to_move, id)) is not none
    or @store.find(key(:directories_to_move, id)) is not none
  (@store.totals.directories_left, @store.totals.files_left, @store.totals.blocks_left, is_queued)
}

test "a directory is queued until it's finished" {
  var catalog = open_catalog()
  id = catalog.add_node(:directory(Unfinished { old_id: 9 }), usual)
  expect catalog.left(id) == (1, 0, 0, true)
  catalog.save_node(id, :directory(none))
  expect catalog.left(id) == (0, 0, 0, false)
}

test "a file is queued while it has both a name and missing blocks" {
  var catalog = open_catalog()
  id = catalog.add_node(:file(File { missing_blocks: 5 }), usual)
  expect catalog.left(id) == (0, 1, 5, true)
  catalog.save_node(id, :file(File { missing_blocks: 5, names: 0 }))
  expect catalog.left(id) == (0, 0, 0, false)
  catalog.save_node(id, :file(File { missing_blocks: 2 }))
  expect catalog.left(id) == (0, 1, 2, true)
  catalog.remove_node(id)
  expect catalog.left(id) == (0, 0, 0, false) and catalog.find_node(id) is none
}

test "each directory's names are its own, and come in order" {
  var catalog = open_catalog()
  target = Target { id: Id(7), kind: :directory }
  catalog.put_name(Id(1), "b", target)
  catalog.put_name(Id(2), "c", target)
  catalog.put_name(Id(1), "a", target)
  expect catalog.find_name(Id(1), "a") == target and catalog.find_name(Id(1), "c") is none
  expect catalog.name_after(Id(1), "")?.name == "a" and catalog.name_after(Id(1), "a")?.name == "b"
  expect catalog.name_after(Id(1), "b") is none
}

// The tables as plain maps. The proofs take it that the catalog's reads agree with these.
type Plain {
  nodes: Map<Id, Row> = Map(),
  names: Map<(Id, List<u8>), Target> = Map(),
  spans: Map<(Id, Size), Span> = Map(),
  links: Map<u64, Id> = Map(),
  erasures: List<(Id, Stretch)> = [],
}

// Few enough to be used again and again, and alike in all but some high or low bits.
const some_ids = [1, 2, 1 + (1 << 32), 1 + (1 << 55), 1 << 56]
const some_numbers = [0, 1, 255, 256, 1 << 32, 1 << 38]
const some_old_ids: [u64; 5] = [0, 1, 1 + (1 << 32), 1 + (1 << 63), u64.max_value()]

// These are on each side of the edges of blocks and spans, and some are far apart.
const edges = Edges { blocks: [1, 2, 3, 63, 64, 65, 255 * 64 + 5, 1 << 38, (1 << 44) - 1] }

fn some_name(edit rng: random.Rng) -> List<u8> {
  List.filled([1, 2, 255][rng.below(3)], [u8(0), 'a', 0xff][rng.below(3)])
}

fn some_span(edit rng: random.Rng) -> Span {
  var made = Span.decode(some_numbers[rng.below(some_numbers.size)], "")
  for _ in 0..[0, 1, 200][rng.below(3)] {
    stored = Slot.stored(Pointer { block: rng.between(2, 1 << 56), checksum: u32.wrap(rng.next()) })
    made.slots[rng.below(blocks_per_span)] = [stored, :zeros, :absent][rng.below(3)]
  }

  made
}

fn some_node(edit rng: random.Rng, is_file: Bool) -> Node {
  if is_file {
    return :file(File {
      is_symlink: rng.chance(0.5),
      names: rng.below(2),
      missing_blocks: rng.below(2) << 44,
      old_id: rng.next(),
    })
  }

  if rng.chance(0.5) { return :directory(none) }
  :directory(Unfinished { old_id: rng.next(), cursor: rng.next() })
}

fn Plain.touched_by(self, id: Id, bytes: Stretch) -> Int? {
  @erasures.find_where(
    ((file, erasure)) => file == id and erasure.start <= bytes.end and bytes.start <= erasure.end
  )
}

fn Catalog.change_with(edit self, edit plain: Plain, edit rng: random.Rng) {
  id = Id(some_ids[rng.below(some_ids.size)])
  other = Id(some_ids[rng.below(some_ids.size)])
  old_id = some_old_ids[rng.below(some_old_ids.size)]
  name = some_name(edit rng)
  match rng.below(12) {
    0 => {
      saved = some_node(edit rng, Int(id) % 2 == 1)
      if edit plain.nodes.get(id) is some(row) {
        row.node = saved
        @save_node(id, saved)
      } else {
        attributes: Attributes? = if rng.chance(0.3) { none } else { some_attributes(edit rng) }
        plain.nodes[id] = Row { node: saved, attributes }
        @change_node(id, none, plain.nodes[id])
      }
    }
    1 => if plain.nodes.swap_remove(id) is not none { @remove_node(id) }
    7 => if edit plain.nodes.get(id) is some(row) {
      changed = some_attributes(edit rng)
      row.attributes = changed
      @save_attributes(id, changed)
    }
    2 | 3 => {
      plain.names[(id, name)] = Target { id: other, kind: Kind.all[rng.below(3)] }
      @put_name(id, name, plain.names[(id, name)])
    }
    4 => {
      plain.names.swap_remove((id, name))
      @remove_name(id, name)
    }
    5 | 6 => {
      saved = some_span(edit rng)
      plain.spans[(id, saved.number)] = saved
      @save_span(id, saved)
    }
    9..=11 => {
      start = some_offset(edit rng, edges)
      added = Stretch { start, end: max(some_offset(edit rng, edges), start + 1) }
      if plain.touched_by(id, added) is some(index) {
        was = plain.erasures.remove(index).1
        now = Stretch { start: min(was.start, added.start), end: max(was.end, added.end) }
        if rng.chance(0.5) or plain.touched_by(id, now) is not none {
          @remove_erasure(id, was)
        } else {
          plain.erasures.push((id, now))
          @widen_erasure(id, was, now)
        }
      } else {
        plain.erasures.push((id, added))
        @put_erasure(id, added)
      }
    }
    else => if plain.links.swap_remove(old_id) is none {
      plain.links[old_id] = other
      @put_link(old_id, other)
    } else {
      @remove_link(old_id)
    }
  }
}

fn Plain.marked(self, id: Id, take marked: Span) -> Span {
  for index, edit is_erased in marked.erased {
    at = (marked.number * 64 + index) * 4096
    is_erased = @erasures.any(
      ((file, erasure)) => file == id and erasure.start <= at and at + 4096 <= erasure.end
    )
  }

  marked
}

fn Catalog.compare_at(edit self, plain: Plain, id: Id, name: [u8], number: Size) {
  expect @find_row(id) == plain.nodes.get(id)
  expect @find_name(id, name) == plain.names.get((id, copy name))
  later_names = plain.names.keys().filter(other => other.0 == id and other.1[..] > name)
  expect @name_after(id, name)
    == later_names.min().map(next => Entry { name: next.1, target: plain.names[next] })

  expect @span(id, number)
    == plain.marked(id, plain.spans.get((id, number)) else Span.decode(number, ""))
  later_spans = plain.spans.filter((place, saved) => {
    place.0 == id and place.1 >= number and saved.slots.any(slot => slot is not :absent)
  })

  expect @next_span(id, number)
    == later_spans.values().map(saved => plain.marked(id, saved)).min_by(saved => saved.number)
}

fn Catalog.compare_erasure(edit self, plain: Plain, id: Id, at: Size) {
  later = plain.erasures.filter(((file, saved)) => file == id and saved.end > at)
  expect @next_erasure(id, at) == later.map(found => found.1).min_by(saved => saved.start)
}

fn Catalog.queue(edit self) -> List<Id> {
  var ids = List<Id>(), position = queue_start
  while @queued_from(position) is some(head) {
    ids.push(id_in(head))
    position = head + 1
  }

  ids.sorted()
}

test "every read gives back what was last put in the tables, across commits and mounts" (seed: u16)
    with Device = MemoryDisk.new(1000) {
  options = Options { cache_blocks: 3 }
  var rng = random.new(seed), plain = Plain {}, catalog = Catalog.start(0, options)
  for _ in 0..12 {
    for _ in 0..20 { catalog.change_with(edit plain, edit rng) }
    catalog.store.end()
    if rng.chance(0.5) {
      totals = catalog.store.totals
      catalog.commit()
      catalog = Catalog.mount(options)
      expect catalog.store.totals == totals
    }

    for id in some_ids {
      for number in some_numbers {
        catalog.compare_erasure(
          plain,
          Id(id),
          if number == 0 { 0 } else { some_offset(edit rng, edges) },
        )
        catalog.compare_at(
          plain,
          Id(id),
          if number == 0 { [] } else { some_name(edit rng) },
          number,
        )
      }
    }

    for old_id in some_old_ids { expect catalog.find_link(old_id) == plain.links.get(old_id) }
    expect catalog.first_link() == plain.links.into_list().min()
    expect catalog.queue()
      == plain.nodes.filter((_, saved) => saved.node.needs_old_volume()).keys().sorted()
    catalog.begin(row_count: 40)
  }
}
