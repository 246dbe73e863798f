// Rows and blocks that change together. A change runs from `begin` to `end`, and commits only come
// between changes, so a power cut keeps all of a change or none of it.
//
// Even a removal needs free blocks, for new copies of the pages that it changes. The spare is as
// many as the largest one can need, and every change leaves it free for the next.

import crc
import ../device { Device, block_size }
import ../problem { Problem }
import ./page { Key }
import ./pager { Pager, Pointer }
import ./space { Space }
import ./superblock { Superblock, Totals }
import ./tree { Found, Tree }

// The most paths through the tree that a removal changes. Deleting a file takes all eight: its
// name, its directory's node, its own node, its place in the queue, and two each for its spans and
// its erasures. A run of neighboring rows counts as two, since each page in between is freed before
// the next is touched.
pub const rows_per_removal = 8

pub data Options {
  // How many blocks of names and block maps are kept in memory.
  cache_blocks: Size = 4096,
  // The volume syncs by itself once it has written this many blocks since the last time, as the
  // next change begins. That includes blocks of zeros, and those that have since been freed.
  sync_after_blocks: Size = 16_384,
  // How many blocks files' contents leave free while any directory is unfinished, so that it can
  // still be imported. The default is a sixteenth of the disk.
  room_for_names: Size? = none,
  // How many more are left free by contents that are copied from the old volume, so that new ones
  // can still be written. The default is a sixteenth of the disk.
  room_for_writes: Size? = none,
}

// What a change adds, which decides the rooms that it has to leave free.
pub type Adding = names | written_blocks | copied_blocks

pub data Rooms { for_names: Size, for_writes: Size }

fn Rooms.of(options: Options, block_count: Size) -> Rooms {
  sixteenth = block_count / 16
  Rooms {
    for_names: options.room_for_names else sixteenth,
    for_writes: options.room_for_writes else sixteenth,
  }
}

pub type Store {
  pub totals: Totals,
  pub readonly tree: Tree,
  pub readonly generation: Size,
  block_count: Size,
  sync_after_blocks: Size,
  // How many blocks of files' contents have been written since the last commit.
  blocks_written: Int = 0,
  pub readonly rooms: Rooms,
  // The superblock that a commit writes first. The other one is whole while this one may be torn.
  first_superblock: Size,
  has_uncommitted: Bool,
  // A change or a commit has begun, and hasn't ended. One that fails partway never ends, so if this
  // is set between calls, the store has stopped, and refuses everything.
  pub readonly has_open_change: Bool = false,
}

// Nothing is on the disk until the first change is committed, so a volume always has its root.
pub fn Store.new(totals: Totals, options: Options) -> Store {
  if superblock.find() is not none { fail Problem.disk_in_use }
  block_count = Device.block_count()
  space = Space.new(block_count)
  if space.available == 0 { fail Problem.no_space }
  Store {
    totals,
    tree: Tree.new(Pager.new(space, options.cache_blocks)),
    generation: 0,
    block_count,
    sync_after_blocks: options.sync_after_blocks,
    rooms: Rooms.of(options, block_count),
    first_superblock: 0,
    has_uncommitted: false,
  }
}

pub fn Store.mount(options: Options) -> Store {
  claim before device.store(_, _) { Device.flush returned :done }

  // If only the program died, its last commit may not be durable yet, and we're about to reuse the
  // blocks of the one before.
  device.flush()

  newest = superblock.find() else fail Problem.no_volume
  found = newest.superblock
  if found.block_count > Device.block_count() { fail Problem.damaged }
  space = Space.load(found.block_count, found.generation, found.bitmap)
  var store = Store {
    totals: found.totals,
    tree: Tree.at(Pager.new(space, options.cache_blocks), found.root, found.height),
    generation: found.generation,
    block_count: found.block_count,
    sync_after_blocks: options.sync_after_blocks,
    rooms: Rooms.of(options, found.block_count),
    first_superblock: 1 - newest.block,
    has_uncommitted: true,
  }

  // A superblock that couldn't be read may be a newer one, from a commit that was cut short. It has
  // to go before that commit's bitmap is overwritten, in case it can be read later.
  if not newest.is_other_whole {
    superblock.store(1 - newest.block, found.encode())
    device.flush()
  }

  // This brings both superblocks up to date, and gives each mount a generation of its own.
  store.commit()
  store
}

pub fn Store.refuse_if_stopped(self) {
  if @has_open_change { fail Problem.stopped }
}

pub fn Store.commit(edit self) {
  claim fails == @has_open_change
  claim if old @has_open_change { fails }
  claim if succeeds and old @has_uncommitted { last Device.flush returned :done }

  // A superblock is written only once all that it leads to is durable, and so is the other copy.
  claim before superblock.store(_, _) {
    Tree.save returned _
      and Space.save returned _
      and after device.store(_, _) returned _ { Device.flush returned :done }
  }

  // It succeeds only once all that it wrote is durable, including both superblocks.
  claim if succeeds and old @has_uncommitted { superblock.store.calls.size == 2 }
  claim if succeeds {
    after device.store(_, _) returned _ { Device.flush returned :done }
  }

  @refuse_if_stopped()
  if not @has_uncommitted { return }
  @has_open_change = true
  @generation += 1
  @tree.save()
  bytes = Superblock {
    generation: @generation,
    block_count: @block_count,
    root: @tree.root,
    height: @tree.height,
    bitmap: @tree.pager.space.save(@generation),
    totals: @totals,
  }.encode()

  device.flush()
  superblock.store(@first_superblock, bytes)
  device.flush()

  // With a second copy, damage to one can't take the volume back to an older commit.
  superblock.store(1 - @first_superblock, bytes)
  device.flush()
  @has_uncommitted = false
  @blocks_written = 0
  @has_open_change = false
}

// The blocks that are free, or will be after a commit, less the room for names while that's kept.
pub spec fn Store.free_for_contents(self) -> Int {
  free = @tree.pager.space.available + @tree.pager.space.held
  if @totals.directories_left > 0 { free - @rooms.for_names } else { free }
}

// Says whether a change of this many rows and blocks fits, and still leaves the spare, and the
// rooms that it may not use. A row may copy and split a page at each level, and add a root. The
// extra levels allow for the tree growing meanwhile.
pub fn Store.has_room(edit self, rows: Size, blocks: Size = 0, adding: Adding = :names) -> Bool {
  pages = rows * (2 * @tree.height + 3)
  @make_room(blocks + pages + spare_for(@tree.height + 2) + @kept_from(adding))
}

// How many blocks the rooms keep from such a change.
fn Store.kept_from(self, adding: Adding) -> Int {
  for_names = if @totals.directories_left > 0 { @rooms.for_names } else { 0 }
  match adding {
    :names => 0
    :written_blocks => for_names
    :copied_blocks => for_names + @rooms.for_writes
  }
}

pub fn Store.begin(edit self, rows: Size, blocks: Size = 0, adding: Adding = :names) {
  if not @has_room(rows, blocks, adding) { fail Problem.no_space }
  @has_open_change = true
}

// Begins a change that may use the spare, and so can be made on a full disk. The next commit has to
// give the spare back, so the change only adds or lengthens a row if `blocks_short_of_row` or
// `has_room` has allowed that.
pub fn Store.begin_on_spare(edit self) {
  if not @make_room(spare_for(@tree.height)) { fail Problem.no_space }
  @has_open_change = true
}

// How many blocks a change has to free, if it's to add one more row and still leave the spare. The
// row may split a page at each level, and add a level.
pub fn Store.blocks_short_of_row(self) -> Size {
  free = @tree.pager.space.available + @tree.pager.space.held
  max(@tree.height + 1 + spare_for(@tree.height + 1) - free, 0)
}

pub fn Store.end(edit self) {
  require @has_open_change

  @has_uncommitted = true
  @has_open_change = false
}

pub fn Store.find(edit self, key: Key) -> Found? { @tree.find(key) }

pub fn Store.seek(edit self, key: Key, skips_equal: Bool = false) -> Found? {
  @tree.seek(key, skips_equal)
}

pub fn Store.put(edit self, key: Key, value: [u8]) {
  require @has_open_change, value.size <= page.max_value_size

  @tree.put(key, value)
}

pub fn Store.replace(edit self, replaced: Key, key: Key, value: [u8]) {
  require @has_open_change, value.size <= page.max_value_size

  @tree.replace(replaced, key, value)
}

pub fn Store.remove(edit self, key: Key) {
  require @has_open_change

  @tree.remove(key)
}

// Writes data to new blocks, with one call of the device for each run of them.
pub fn Store.write_blocks(edit self, data: [u8], edit pointers: [Pointer]) {
  require @has_open_change, data.size == pointers.size * block_size

  // Data never lands on a block that's in use, or that the last commit uses.
  claim before device.store(first, run) {
    every block in first..first + run.size / block_size { (old @tree.pager.space).is_free(block) }
  }

  for index, edit pointer in pointers {
    invariant every done in 0..index { (old @tree.pager.space).is_free(pointers[done].block) }
    invariant every block: Size {
      if @tree.pager.space.is_free(block) { (old @tree.pager.space).is_free(block) }
    }

    pointer = Pointer.to(@tree.pager.space.allocate(), data.chunk(index, block_size))
  }

  var start = 0
  while start < pointers.size {
    end = end_of_run(pointers, start)
    prove every block in pointers[start].block..pointers[start].block + end - start {
      pointers[start + block - pointers[start].block].block == block
        and (old @tree.pager.space).is_free(block)
    }

    device.store(pointers[start].block, data[start * block_size..end * block_size])
    start = end
  }

  @blocks_written += pointers.size
}

// A block of zeros isn't stored, but it's writing that a power cut would lose.
pub fn Store.count_zero_block(edit self) { @blocks_written += 1 }

pub fn read_blocks(pointers: [Pointer], edit into: [u8]) {
  require into.size == pointers.size * block_size
  claim if succeeds {
    every index, pointer in pointers {
      pointer.checksum == crc.crc32c(0, into[index * block_size..(index + 1) * block_size])
    }
  }

  var start = 0
  while start < pointers.size {
    end = end_of_run(pointers, start)
    device.load(pointers[start].block, edit into[start * block_size..end * block_size])
    start = end
  }

  for index, pointer in pointers { pointer.verify(into.chunk(index, block_size)) }
}

pub fn Store.free_block(edit self, pointer: Pointer) {
  require @has_open_change

  @tree.pager.space.free(pointer.block)
}

fn Store.make_room(edit self, blocks: Int) -> Bool {
  claim if old @has_open_change {
    fails and @has_open_change
  } else {
    fails or not @has_open_change
  }

  @refuse_if_stopped()
  space = @tree.pager.space
  if @blocks_written + @tree.pager.changed_count > @sync_after_blocks
      or @tree.pager.changed_count > @tree.pager.capacity / 2
      or space.available < blocks <= space.available + space.held {
    @commit()
  }

  blocks <= @tree.pager.space.available
}

// The one block is for the new end of a file that's cut short. An erase may store two, which fit
// because its paths share their root.
fn spare_for(height: Int) -> Int { rows_per_removal * height + 1 }

fn end_of_run(pointers: [Pointer], start: Int) -> Int {
  require 0 <= start < pointers.size
  claim start < result <= pointers.size
  claim every index in start..result {
    pointers[index].block == pointers[start].block + index - start
  }

  var end = start + 1
  while end < pointers.size and pointers[end].block == pointers[end - 1].block + 1 { end += 1 }
  end
}
