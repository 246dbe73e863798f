import random
import ../device { Device }
import ../memory_disk { MemoryDisk }
import ./space { Space }

with Device = MemoryDisk.new(10_000)

type Rows = List<((Int, List<u8>), List<u8>)>

fn Tree.rows(edit self) -> Rows {
  var rows = Rows(), head = 0, tail = List<u8>()
  while @seek(Key { head, tail }, skips_equal: rows.size > 0) is some(found) {
    rows.push(((@key(found).head, copy @key(found).tail), copy @value(found)))
    (head, tail) = rows[rows.size - 1].0
  }

  rows
}

// Long keys make the tree tall with few rows.
fn tail_for(number: Int) -> List<u8> {
  List.filled(if number % 5 == 0 { 1 } else { page.max_tail_size }, u8(number % 200))
}

test "a tree agrees with a Map as it grows, is reloaded and shrinks to nothing" (seed: u16) {
  var rng = random.new(seed), model = Map<(Int, List<u8>), List<u8>>()
  var tree = Tree.new(Pager.new(Space.new(10_000), 8))
  for generation in 0..12 {
    for _ in 0..100 {
      number = rng.below(1000)
      key = Key { head: (number / 200) << (region_shift - 1), tail: tail_for(number) }
      name = (key.head, copy key.tail)
      found = tree.find(key)
      expect found.map(row => copy tree.value(row)) == model.get(name)

      (available, height) = (tree.pager.space.available, tree.height)
      if rng.chance(0.1) {
        other = Key { ..key, tail: tail_for(number + rng.below(10)) }
        model.swap_remove(name)
        model[(other.head, copy other.tail)] = "moved"
        tree.replace(key, other, "moved")
      } else if rng.chance(0.8) {
        model[name] = List.filled(rng.below(4) * 256, u8(rng.below(256)))
        tree.put(key, model[name])
        expect available - tree.pager.space.available <= 2 * height + 1
      } else {
        model.swap_remove(name)
        tree.remove(key)
        expect available - tree.pager.space.available <= height
      }
    }

    tree.save()
    summary = tree.pager.space.save(generation)
    tree = Tree.at(Pager.new(Space.load(10_000, generation, summary), 8), tree.root, tree.height)
  }

  expect tree.height >= 3 and tree.rows() == model.into_list().sorted()
  var names = model.keys()
  rng.shuffle(edit names)
  for index, name in names {
    tree.remove(Key { head: name.0, tail: name.1 })
    model.swap_remove(name)
    if index % 100 == 0 { expect tree.rows() == model.into_list().sorted() }
  }

  expect tree.rows() == [] and tree.pager.space.used_count() == 1
}

test "a row that's replaced in its own leaf leaves the other pages alone" {
  var tree = Tree.new(Pager.new(Space.new(10_000), 8))
  tail = tail_for(1)

  // The last leaf has just one row, and the leaf before it is full.
  for number in 0..=30 { tree.put(Key { head: 2 * number, tail }, "") }
  tree.save()
  tree.replace(Key { head: 60, tail }, Key { head: 61, tail }, "")
  expect tree.pager.changed_count == 2 and tree.rows().last()?.0.0 == 61
}

test "pages are merged when most of their rows have gone" {
  var tree = Tree.new(Pager.new(Space.new(10_000), 8))
  for head in 0..10_000 { tree.put(Key { head, tail: "" }, "sixteen bytes...") }
  expect tree.pager.space.used_count() <= 75
  for head in 0..10_000 {
    if head % 100 != 0 { tree.remove(Key { head, tail: "" }) }
  }

  expect tree.pager.space.used_count() <= 4 and tree.rows().size == 100
}

test "rows can be removed from a leaf that's its parent's only child" {
  var tree = Tree.new(Pager.new(Space.new(10_000), 8)), head = 0
  tail = tail_for(1)

  // Rows that arrive in order leave just the last one on the right of each split.
  while tree.height < 3 {
    tree.put(Key { head, tail }, "")
    head += 1
  }

  tree.put(Key { head, tail }, "")
  for removed in [head, head - 1] {
    tree.remove(Key { head: removed, tail })
    expect tree.rows().map(row => row.0.0) == List.filled_by(removed, kept => kept)
  }

  tree.save()
  expect tree.height == 2 and tree.pager.changed_count == 0
}

type Direction = ascending | descending | shuffled

fn some_order(edit rng: random.Rng, count: Size) -> List<Int> {
  var numbers = List.filled_by(count, number => number)
  match Direction.all[rng.below(3)] {
    :ascending => {}
    :descending => numbers.reverse()
    :shuffled => rng.shuffle(edit numbers)
  }

  numbers
}

// A few more are allowed for the root, and for the ends of the rows.
fn most_pages(rows: Size, tail: [u8]) -> Int {
  4 * rows.ceil_div(page.capacity / page.row_size(Key { head: 0, tail }, "")) + 3
}

test "rows take at most four times the fewest pages, in whatever order they're added" (seed: u32) {
  var rng = random.new(seed), tree = Tree.new(Pager.new(Space.new(10_000), 8))
  tail = List.filled([page.max_tail_size, rng.between(100, 255)][rng.below(2)], u8(1))

  // Some rows are there already, far apart. Batches then go between those, or after them.
  var heads = List.filled_by(rng.below(300), number => number << 20)
  step = 1 << [10, 20][rng.below(2)]
  start = if step == 1 << 20 { 0 } else { rng.below(heads.size + 1) << 20 }
  batch_size = [1, 2, rng.between(1, 40)][rng.below(3)]
  within = some_order(edit rng, batch_size)
  for batch in some_order(edit rng, 600 / batch_size) {
    heads.extend(within.map(number => start + batch * step + 1 + number))
  }

  for index, head in heads {
    tree.put(Key { head, tail }, "")
    expect tree.pager.space.used_count() <= most_pages(index + 1, tail)
    if rng.chance(0.01) { tree.save() }
  }
}

fn Tree.leaf_count(edit self, pointer: Pointer) -> Int {
  frame = @pager.load(pointer)
  if @pager.page(frame).level() == 0 { return 1 }
  children = List.filled_by(@pager.page(frame).count(), row => @child(frame, row))
  children.sum(child => @leaf_count(child))
}

test "what's left takes at most four times the fewest leaves, in whatever order rows go" (
  seed: u32,
) {
  var rng = random.new(seed), tree = Tree.new(Pager.new(Space.new(10_000), 8))
  tail = List.filled(rng.between(100, 255), u8(1))
  for head in some_order(edit rng, 1000) { tree.put(Key { head, tail }, "") }
  period = rng.between(2, 60)
  for head in some_order(edit rng, 1000) {
    if head % period != 0 { tree.remove(Key { head, tail }) }
  }

  expect tree.leaf_count(tree.root) <= most_pages(1000.ceil_div(period), tail)
}
