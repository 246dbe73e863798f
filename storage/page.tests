import random

type Row = (Int, List<u8>, List<u8>)

fn rows_of(page: Page) -> List<Row> {
  List.filled_by(page.count(), row => {
    (page.key(row).head, copy page.key(row).tail, copy page.value(row))
  })
}

fn some_size(edit rng: random.Rng, largest: Int) -> Size {
  match rng.below(4) {
    0 => largest
    1 => rng.below(largest)
    else => rng.below(3)
  }
}

test "a page keeps its rows in order through inserts, removals and splits" (seed: u16) {
  var rng = random.new(seed), page = Page.new(0), model = List<Row>()
  for _ in 0..100 {
    tail = rng.bytes(some_size(edit rng, max_tail_size))
    value = rng.bytes(some_size(edit rng, max_value_size))
    key = Key { head: rng.below(4), tail }
    (row, is_there) = page.search(key)
    expect row == model.count(other => (other.0, other.1) < (key.head, tail))
    expect is_there == model.any(other => (other.0, other.1) == (key.head, tail))

    if is_there {
      page.remove(row)
      model.remove(row)
    } else if page.has_room(key, value) {
      page.insert(row, key, value)
      model.insert(row, (key.head, tail, value))
    } else {
      right = page.split_to_insert(row, key, value)
      model.insert(row, (key.head, tail, value))
      expect page.count() > 0 and right.count() > 0
      expect rows_of(right) == model.split_off(page.count())
    }

    expect rows_of(page) == model
  }
}

test "rows that arrive in order leave a full page behind" {
  var page = Page.new(0), head = 0
  while page.has_room(Key { head, tail: "" }, "value") {
    page.insert(head, Key { head, tail: "" }, "value")
    head += 1
  }

  expect page.split_to_insert(head, Key { head, tail: "" }, "value").count() == 1
}

test "a split leaves room for a large row that lands in the fuller half" {
  tail = List.filled(max_tail_size, u8(1))
  value = List.filled(max_value_size, u8(2))
  var page = Page.new(0)
  for row, size in [750, 750, max_value_size, max_value_size - 20] {
    page.insert(row, Key { head: row + 1, tail }, value[..size])
  }

  right = page.split_to_insert(0, Key { head: 0, tail }, value)
  expect rows_of(page).map(row => row.0) + rows_of(right).map(row => row.0) == [0, 1, 2, 3, 4]
}
