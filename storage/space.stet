// Keeps track of which blocks are free. A block that the last commit uses isn't handed out again
// until the next commit, so a power cut always finds the last one whole.
//
// The bitmap is cut into groups of one block each. The disk has two copies of every group, which
// commits write in turn. A group only exists once it's needed, so a large disk is ready at once.

import crc
import ../device { block_size }
import ../problem { Problem }

// The disk begins with the two superblocks, and the bitmap follows them.
pub const bitmap_start = 2

const words_per_group = block_size / 8
const blocks_per_group = block_size * 8

type Group {
  used: [u64; words_per_group] = [0; words_per_group],
  // What `used` was at the last commit.
  committed: [u64; words_per_group] = [0; words_per_group],
  // The number of blocks that are in neither.
  available: Int = blocks_per_group,
  // How many of the two copies on disk are out of date.
  stale_copies: Int = 2,
  checksum: u32 = 0,
}

pub type Space {
  first_block: Size,
  groups: List<Group> = [],
  // No word of the bitmap before this one has a block available.
  search_from: Int = 0,
  pub readonly available: Int,
  // The blocks that the next commit will make available.
  pub readonly held: Int = 0,
}
  claim @first_block >= bitmap_start and @search_from >= 0 and @held >= 0
  claim every group in @groups { group.stale_copies != 0 or group.committed == group.used }

// The last commit uses this block.
pub spec fn Space.is_committed(self, block: Int) -> Bool {
  index = block - @first_block
  index >= 0
    and @groups.get(index / blocks_per_group) is some(group)
    and has_bit(group.committed[index / 64 % words_per_group], index % 64)
}

// The volume uses this block now.
pub spec fn Space.is_in_use(self, block: Int) -> Bool {
  index = block - @first_block
  index >= 0
    and @groups.get(index / blocks_per_group) is some(group)
    and has_bit(group.used[index / 64 % words_per_group], index % 64)
}

pub spec fn Space.is_free(self, block: Int) -> Bool {
  block >= @first_block and not @is_in_use(block) and not @is_committed(block)
}

spec fn has_bit(word: u64, bit: Int) -> Bool {
  opaque

  require 0 <= bit < 64
  claim if word == 0 { not result }

  ((word >> bit) & 1) == 1
}

// What a superblock has to record to find the bitmap again.
pub data Summary { group_count: Size, checksum: u32 }

pub fn Space.new(block_count: Size) -> Space {
  first_block = bitmap_start + 2 * block_count.ceil_div(blocks_per_group)
  Space { first_block, available: max(block_count - first_block, 0) }
}

// Reads the bitmap that the commit of this generation saved.
pub fn Space.load(block_count: Size, generation: Size, summary: Summary) -> Space {
  var space = Space.new(block_count), bytes = [u8(0); block_size]
  for number in 0..summary.group_count {
    device.load(location(number, generation), edit bytes)

    // A commit that never finished may have written to the other copy, so both count as stale.
    var group = Group { checksum: crc.crc32c(0, bytes) }
    for word in 0..words_per_group { group.used[word] = bytes.load_le64(word * 8) }
    group.commit()
    space.available -= blocks_per_group - group.available
    space.groups.push(group)
  }

  if space.summary() != summary { fail Problem.damaged }
  space
}

// Takes the lowest block that's available.
pub fn Space.allocate(edit self) -> Size {
  require @available > 0
  claim (old self).is_free(result)
  claim every block: Size {
    @is_in_use(block) == (block == result or (old self).is_in_use(block))
  }

  claim every block: Size { @is_committed(block) == (old self).is_committed(block) }

  loop {
    invariant every number, group in @groups {
      if (old @groups).get(number) is some(was) {
        group.used == was.used and group.committed == was.committed
      } else {
        every word in 0..words_per_group { group.used[word] == 0 and group.committed[word] == 0 }
      }
    }

    number = @search_from / words_per_group
    if number == @groups.size { @groups.push(Group {}) }
    edit group = @groups[number]
    if group.available == 0 {
      @search_from = (number + 1) * words_per_group
      continue
    }

    word = @search_from % words_per_group
    if available_bit(group.used[word], group.committed[word]) is some(bit) {
      group.used[word] = with_bit(group.used[word], bit)
      group.available -= 1
      group.stale_copies = 2
      @available -= 1
      return @first_block + @search_from * 64 + bit
    }

    @search_from += 1
  }
}

pub fn Space.free(edit self, block: Size) {
  claim every other: Size {
    @is_in_use(other) == (other != block and (old self).is_in_use(other))
  }

  claim every other: Size { @is_committed(other) == (old self).is_committed(other) }

  if not @is_used(block) { panic("a block was freed twice") }

  index = block - @first_block
  edit group = @groups[index / blocks_per_group]
  word = index / 64 % words_per_group
  group.used[word] = without_bit(group.used[word], index % 64)
  group.stale_copies = 2
  if ((group.committed[word] >> (index % 64)) & 1) == 1 {
    @held += 1
    return
  }

  group.available += 1
  @available += 1
  @search_from = min(@search_from, index / 64)
}

pub fn Space.is_used(self, block: Size) -> Bool {
  index = block - @first_block
  if index < 0 { return false }
  group = @groups.get(index / blocks_per_group) else return false
  ((group.used[index / 64 % words_per_group] >> (index % 64)) & 1) == 1
}

pub fn Space.used_count(self) -> Int {
  @groups.sum(group => blocks_per_group - group.available) - @held
}

// Writes the bitmap for a commit, and makes the held blocks available. Nothing may be allocated
// from then until that commit is durable.
pub fn Space.save(edit self, generation: Size) -> Summary {
  claim if succeeds {
    every block: Size { @is_committed(block) == (old self).is_in_use(block) }
  }

  claim every block: Size { @is_in_use(block) == (old self).is_in_use(block) }

  // It leaves alone the copy that the commit before this one wrote.
  claim before device.store(block, _) { block >= bitmap_start and block % 2 == generation % 2 }

  var bytes = [u8(0); block_size]
  for number, edit group in @groups {
    if group.stale_copies == 0 { continue }
    for word in 0..words_per_group { bytes.store_le64(word * 8, group.used[word]) }
    device.store(location(number, generation), bytes)
    group.checksum = crc.crc32c(0, bytes)
    group.stale_copies -= 1
    group.commit()
  }

  if @held > 0 { @search_from = 0 }
  @available += @held
  @held = 0
  @summary()
}

fn Space.summary(self) -> Summary {
  var checksum: u32 = 0
  for group in @groups { checksum = crc.crc32c(checksum, group.checksum.le_bytes()) }
  Summary { group_count: @groups.size, checksum }
}

fn Group.commit(edit self) {
  @committed = @used
  @available = blocks_per_group - @used.sum(word => Int(word.count_ones()))
}

fn location(group: Size, generation: Size) -> Size { bitmap_start + 2 * group + generation % 2 }

fn available_bit(used: u64, committed: u64) -> Int? {
  claim (result is none) == ((used | committed) == u64.max_value())
  claim if result is some(bit) {
    0 <= bit < 64 and not has_bit(used, bit) and not has_bit(committed, bit)
  }

  available = ~(used | committed)
  if available == 0 { none } else { Int(available.trailing_zeros()) }
}

fn with_bit(word: u64, bit: Int) -> u64 {
  require 0 <= bit < 64
  claim every other in 0..64 {
    has_bit(result, other) == (other == bit or has_bit(word, other))
  }

  word | (u64(1) << bit)
}

fn without_bit(word: u64, bit: Int) -> u64 {
  require 0 <= bit < 64
  claim every other in 0..64 {
    has_bit(result, other) == (other != bit and has_bit(word, other))
  }

  word & ~(u64(1) << bit)
}
