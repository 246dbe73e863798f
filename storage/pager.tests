import ../device { Device }
import ../memory_disk { MemoryDisk }
import ./page { Key }

with Device = MemoryDisk.new(100)

fn page_with(head: Int) -> Page {
  var page = Page.new(0)
  page.insert(0, Key { head, tail: "" }, "")
  page
}

fn Pager.add_and_save(edit self, head: Int) -> Pointer {
  frame = @add(page_with(head))
  @save(@unsaved_pointer(frame))
}

fn Pager.head_in(edit self, pointer: Pointer) -> Int {
  frame = @load(pointer)
  @page(frame).key(0).head
}

test "a small cache serves many pages, and never evicts a changed one" {
  var pager = Pager.new(Space.new(100), 3)
  frame = pager.add(page_with(99))
  unsaved = pager.unsaved_pointer(frame)
  pointers = List.filled_by(20, head => pager.add_and_save(head))
  for head, pointer in pointers { expect pager.head_in(pointer) == head }
  expect pager.head_in(unsaved) == 99 and pager.frames.size == 3
}

test "a committed page is changed in a new block" {
  var pager = Pager.new(Space.new(100), 3)
  before = pager.add_and_save(1)
  _ = pager.space.save(0)
  frame = pager.load_to_change(before)
  pager.page(frame) = page_with(2)
  after = pager.save(pager.unsaved_pointer(frame))
  expect pager.head_in(before) == 1 and pager.head_in(after) == 2
}

test "a damaged page is refused" {
  var pager = Pager.new(Space.new(100), 3)
  pointer = pager.add_and_save(1)
  Device.damage(pointer.block, 2000)
  pager = Pager.new(Space.new(100), 3)
  expect pager.load(pointer) fails :damaged
}

test "the frame of a changed page that's discarded is no longer counted as changed" {
  var pager = Pager.new(Space.new(100), 3)
  frame = pager.add(page_with(1))
  pager.discard(frame)
  expect pager.changed_count == 0 and not pager.is_changed(frame)
}
