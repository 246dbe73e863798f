// One block of the tree: sorted rows, which are searched and changed in the form that they have on
// disk.
//
//   page:  level u16, count u16, lowest cell u16, used u16, an offset u16 for each row, gap, cells
//   cell:  head u64, tail size u8, value size u16, tail, value

import ../device { block_size }

pub const max_tail_size = 255
pub const max_value_size = 768

// What the rows can take, with their offsets. It's over three of the largest, so that both halves
// of a split always fit.
pub const capacity = block_size - header_size

const count_at = 2
const lowest_at = 4
const used_at = 6
const header_size = 8
const offset_size = 2
const cell_header_size = 11

// Keys are ordered by head, and then by tail. Most comparisons are settled by the head.
pub data Key { head: Int, tail: [u8] } where tail.size <= max_tail_size

pub type Page { pub bytes: [u8; block_size] }

// A leaf has level 0, and any other page is one above its children.
pub fn Page.new(level: Int) -> Page {
  var page = Page { bytes: [0; block_size] }
  page.set_field(0, level)
  page.set_field(lowest_at, block_size)
  page
}

pub fn row_size(key: Key, value: [u8]) -> Int {
  offset_size + cell_header_size + key.tail.size + value.size
}

pub fn Page.level(self) -> Int { @field(0) }
pub fn Page.count(self) -> Int { @field(count_at) }
pub fn Page.used(self) -> Int { @field(used_at) }

pub fn Page.key(self, row: Int) -> Key {
  cell = @cell(row)
  Key { head: @head_of(cell), tail: @tail_of(cell) }
}

pub fn Page.value(self, row: Int) -> edit [u8] {
  cell = @cell(row)
  start = cell + cell_header_size + @bytes[cell + 8]
  @bytes[start..start + @field(cell + 9)]
}

// Returns the first row, from `start` on, whose key isn't below this one, and whether it's equal.
pub fn Page.search(self, key: Key, start: Int = 0) -> (Int, Bool) {
  var low = start, high = @count()
  while low < high {
    middle = (low + high) >> 1
    cell = @cell(middle)
    head = @head_of(cell)
    var is_below = head < key.head
    if head == key.head {
      tail = @tail_of(cell)
      if tail == key.tail { return (middle, true) }
      is_below = tail < key.tail
    }

    if is_below { low = middle + 1 } else { high = middle }
  }

  (low, false)
}

pub fn Page.has_room(self, key: Key, value: [u8]) -> Bool {
  @used() + row_size(key, value) <= capacity
}

pub fn Page.insert(edit self, row: Int, key: Key, value: [u8]) {
  require 0 <= row <= @count(), value.size <= max_value_size, @has_room(key, value)

  if @field(lowest_at) - offset_at(@count()) < row_size(key, value) { @compact() }
  @insert_in_gap(row, key, value)
}

fn Page.insert_in_gap(edit self, row: Int, key: Key, value: [u8]) {
  size = row_size(key, value)
  count = @count()
  cell = @field(lowest_at) - (size - offset_size)
  value_at = cell + cell_header_size + key.tail.size
  @bytes.store_le64(cell, u64(key.head))
  @bytes[cell + 8] = u8(key.tail.size)
  @set_field(cell + 9, value.size)
  @bytes[cell + cell_header_size..value_at].copy_from(key.tail)
  @bytes[value_at..value_at + value.size].copy_from(value)

  @bytes.copy_items(offset_at(row), offset_at(row + 1), (count - row) * offset_size)
  @set_field(offset_at(row), cell)
  @set_field(count_at, count + 1)
  @set_field(lowest_at, cell)
  @set_field(used_at, @used() + size)
}

// The cell's bytes are only won back when an insert needs them.
pub fn Page.remove(edit self, row: Int) {
  require 0 <= row < @count()

  count = @count() - 1
  @set_field(used_at, @used() - @size_of(row))
  @bytes.copy_items(offset_at(row + 1), offset_at(row), (count - row) * offset_size)
  @set_field(count_at, count)
}

// Adds the other page's rows from `start` up to `end`, which have to sort after this page's.
pub fn Page.append(edit self, other: Page, start: Int, end: Int) {
  for row in start..end { @insert(@count(), other.key(row), other.value(row)) }
}

// Whether the next row was inserted after this one. Rebuilding a page inserts its rows in order.
pub fn Page.has_newer_next(self, row: Int) -> Bool {
  row + 1 < @count() and @cell(row + 1) < @cell(row)
}

// Inserts a row that doesn't fit, by moving the later rows to a new page, which it returns.
pub fn Page.split_to_insert(
  edit self,
  row: Int,
  key: Key,
  value: [u8],
  in_halves: Bool = false,
) -> Page {
  require value.size <= max_value_size, not @has_room(key, value)

  // `cut` counts the rows that stay, as if the new one were already among them.
  size = row_size(key, value)
  var cut = 0, left_size = 0
  while left_size < (@used() + size) / 2 {
    left_size += if cut == row { size } else { @size_of(cut - Int(cut > row)) }
    cut += 1
  }

  // Rows that arrive in order would leave every page half empty, so those are cut where they land.
  if not in_halves and row > cut and @cell(row - 1) == @field(lowest_at) { cut = row }

  var left = Page.new(@level()), right = Page.new(@level())
  first_moved = cut - Int(row < cut)
  left.append(self, 0, first_moved)
  right.append(self, first_moved, @count())
  if row < cut { left.insert(row, key, value) } else { right.insert(row - cut, key, value) }
  self = left
  right
}

fn Page.compact(edit self) {
  var packed = Page.new(@level())
  for row in 0..@count() { packed.insert_in_gap(row, @key(row), @value(row)) }
  self = packed
}

fn offset_at(row: Int) -> Int { header_size + row * offset_size }

fn Page.field(self, at: Int) -> Int { @bytes.load_le16(at) }
fn Page.set_field(edit self, at: Int, value: Int) { @bytes.store_le16(at, u16(value)) }
fn Page.cell(self, row: Int) -> Int { @field(offset_at(row)) }
fn Page.size_of(self, row: Int) -> Int { row_size(@key(row), @value(row)) }
fn Page.head_of(self, cell: Int) -> Int { Int(@bytes.load_le64(cell)) }

fn Page.tail_of(self, cell: Int) -> [u8] {
  start = cell + cell_header_size
  @bytes[start..start + @bytes[cell + 8]]
}
