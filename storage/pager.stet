// Caches the tree's pages, and copies each one to a new block before it's first changed. A changed
// page stays in memory until it's saved.

import crc
import ../device { block_size }
import ../problem { Problem }
import ./page { Page }
import ./space { Space }

pub const pointer_size = 12

// A block's checksum is kept with whatever points to it, so a lost write is noticed too.
pub data Pointer { block: Size, checksum: u32 }

pub fn Pointer.to(block: Size, contents: [u8]) -> Pointer {
  Pointer { block, checksum: crc.crc32c(0, contents) }
}

pub fn Pointer.verify(self, contents: [u8]) {
  if crc.crc32c(0, contents) != @checksum { fail Problem.damaged }
}

// The bytes come from a block whose checksum has been verified.
pub fn Pointer.decode(bytes: [u8]) -> Pointer {
  require bytes.size >= pointer_size, bytes.load_le64(0) <= 1 << 56

  Pointer { block: Int(bytes.load_le64(0)), checksum: bytes.load_le32(8) }
}

pub fn Pointer.encode(self) -> [u8; pointer_size] {
  claim result.load_le64(0) == @block and Pointer.decode(result) == self

  var bytes = [u8(0); pointer_size]
  bytes.store_le64(0, u64(@block))
  bytes.store_le32(8, @checksum)
  bytes
}

// A place in the cache. An unchanged page may lose its frame at the next `load` or `add`.
pub type FrameId = distinct Int

// A vacant frame has block 0, which is never a page.
type Frame { block: Size, is_changed: Bool, is_recent: Bool, page: Page }

pub type Pager {
  pub space: Space,
  // The cache only grows past this many frames while all of them are changed.
  pub readonly capacity: Size,
  pub readonly changed_count: Int = 0,
  frames: List<Frame> = [],
  vacant: List<Int> = [],
  frame_of_block: Map<Int, Int> = Map(),
  clock_hand: Int = 0,
}

pub fn Pager.new(take space: Space, capacity: Size) -> Pager { Pager { space, capacity } }

pub fn Pager.page(self, frame: FrameId) -> edit Page { @frames[Int(frame)].page }

// The checksum is filled in by `save`.
pub fn Pager.unsaved_pointer(self, frame: FrameId) -> Pointer {
  Pointer { block: @frames[Int(frame)].block, checksum: 0 }
}

// Whether a frame that was handed out earlier now holds a leaf of the tree, even if it's another.
pub fn Pager.holds_leaf(self, frame: FrameId) -> Bool {
  @frames[Int(frame)].block != 0 and @page(frame).level() == 0
}

pub fn Pager.is_changed(self, frame: FrameId) -> Bool { @frames[Int(frame)].is_changed }

pub fn Pager.load(edit self, pointer: Pointer) -> FrameId {
  index = @frame_of_block.get(pointer.block) else return @read_page(pointer)
  @frames[index].is_recent = true
  FrameId(index)
}

// Loads a page that's about to change. The caller has to point to it by `unsaved_pointer`.
pub fn Pager.load_to_change(edit self, pointer: Pointer) -> FrameId {
  index = Int(@load(pointer))
  if not @frames[index].is_changed {
    @frame_of_block.swap_remove(pointer.block)
    @space.free(pointer.block)
    @give_new_block(index)
  }

  FrameId(index)
}

pub fn Pager.add(edit self, page: Page) -> FrameId {
  index = @hold(page)
  @give_new_block(index)
  FrameId(index)
}

pub fn Pager.discard(edit self, frame: FrameId) {
  edit held = @frames[Int(frame)]
  if held.is_changed { @changed_count -= 1 }
  held.is_changed = false
  @space.free(held.block)
  @frame_of_block.swap_remove(replace(edit held.block, 0))
  @vacant.push(Int(frame))
}

// Writes every changed page from this one down, and returns the pointer with its checksum.
// allow(may-not-terminate): each call is one level nearer the leaves.
pub fn Pager.save(edit self, pointer: Pointer) -> Pointer {
  index = @frame_of_block.get(pointer.block) else return pointer
  if not @frames[index].is_changed { return pointer }

  if @frames[index].page.level() > 0 {
    for row in 0..@frames[index].page.count() {
      child = @save(Pointer.decode(@frames[index].page.value(row)))
      @frames[index].page.value(row).copy_from(child.encode())
    }
  }

  device.store(pointer.block, @frames[index].page.bytes)
  @frames[index].is_changed = false
  @changed_count -= 1
  Pointer.to(pointer.block, @frames[index].page.bytes)
}

fn Pager.read_page(edit self, pointer: Pointer) -> FrameId {
  var page = Page { bytes: [0; block_size] }
  device.load(pointer.block, edit page.bytes)
  pointer.verify(page.bytes)
  index = @hold(page)
  @frames[index].block = pointer.block
  @frame_of_block[pointer.block] = index
  FrameId(index)
}

fn Pager.give_new_block(edit self, index: Int) {
  block = @space.allocate()
  @frames[index].block = block
  @frames[index].is_changed = true
  @frame_of_block[block] = index
  @changed_count += 1
}

fn Pager.hold(edit self, page: Page) -> Int {
  if @vacant.is_empty() and @frames.size >= max(@capacity, @changed_count + 1) { @evict() }
  frame = Frame { block: 0, is_changed: false, is_recent: true, page }
  if @vacant.pop() is some(index) {
    @frames[index] = frame
    return index
  }

  @frames.push(frame)
  @frames.size - 1
}

// Vacates an unchanged frame that hasn't been used since the hand last passed it.
fn Pager.evict(edit self) {
  loop {
    @clock_hand = (@clock_hand + 1) % @frames.size
    edit frame = @frames[@clock_hand]
    if frame.is_changed or replace(edit frame.is_recent, false) { continue }
    @frame_of_block.swap_remove(replace(edit frame.block, 0))
    @vacant.push(@clock_hand)
    return
  }
}
