// A simulated disk, which can lose power and go bad. Only the blocks that were written take memory.

pub module

import random
import ./device { Device, block_size }

const sector_size = 512

pub shared type MemoryDisk {
  size: Size,
  blocks: Map<Int, List<u8>> = Map(),
  // What each block held at the last flush, if it has been written since. A blank one is empty.
  flushed: Map<Int, List<u8>> = Map(),
  calls_until_failure: Size? = none,
  pub readonly blocks_read: Int = 0,
  pub readonly blocks_written: Int = 0,
}

pub fn MemoryDisk.new(block_count: Size) -> MemoryDisk { MemoryDisk { size: block_count } }

// Lets this many more reads, writes and flushes succeed. The rest fail, until `recover` or
// `cut_power`.
pub fn MemoryDisk.fail_after(edit self, calls: Size) { @calls_until_failure = calls }

// Makes the disk work again, with nothing lost and nothing flushed.
pub fn MemoryDisk.recover(edit self) { @calls_until_failure = none }

// Restarts the disk. The seed chooses whether each unflushed block is kept, lost or torn.
pub fn MemoryDisk.cut_power(edit self, seed: Int) {
  var rng = random.new(seed)
  for block, before in @flushed {
    kept = match rng.below(3) {
      0 => 0
      1 => block_size
      else => rng.below(block_size / sector_size) * sector_size
    }

    edit lost = @blocks[block][kept..]
    if before.is_empty() { lost.fill(0) } else { lost.copy_from(before[kept..]) }
  }

  @flushed.clear()
  @recover()
}

// Flips one bit, without the disk noticing.
pub fn MemoryDisk.damage(edit self, block: Size, offset: Size) {
  require block < @size, offset < block_size

  @blocks.get_or_insert_by(block, () => List.filled(block_size, u8(0)))[offset] ^= 1
}

fn MemoryDisk.accepts_call(edit self) -> Bool {
  left = @calls_until_failure else return true
  if left == 0 { return false }
  @calls_until_failure = left - 1
  true
}

fn MemoryDisk.count_blocks(self, first: Size, bytes: Size) -> Size {
  if bytes % block_size != 0 { panic("a transfer has to cover whole blocks") }
  if first + bytes / block_size > @size { panic("a transfer goes past the end of the disk") }
  bytes / block_size
}

pub MemoryDisk is Device {
  fn block_count(self) -> Size { @size }

  fn read_blocks(edit self, first: Size, edit into: [u8]) -> Device.read_blocks {
    if not @accepts_call() { return :failed }
    for index in 0..@count_blocks(first, into.size) {
      edit part = into.chunk(index, block_size)
      if @blocks.get(first + index) is some(bytes) { part.copy_from(bytes) } else { part.fill(0) }
      @blocks_read += 1
    }

    :done
  }

  fn write_blocks(edit self, first: Size, data: [u8]) -> Device.write_blocks {
    if not @accepts_call() { return :failed }
    for index in 0..@count_blocks(first, data.size) {
      before = @blocks.put(first + index, copy data.chunk(index, block_size)) else []
      if not @flushed.has(first + index) { @flushed[first + index] = before }
      @blocks_written += 1
    }

    :done
  }

  fn flush(edit self) -> Device.flush {
    if not @accepts_call() { return :failed }
    @flushed.clear()
    :done
  }
}
