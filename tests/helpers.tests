import crc
import random
import ../attributes { Attributes, Mode, Time }
import ../device
import ../memory_old_volume { MemoryOldVolume }
import ../movein { Handle, Options, Volume }
import ../storage/store { rows_per_removal }

pub fn stamp(seconds: Int, mode: Mode, owner: u32, group: u32) -> Attributes {
  Attributes { modified: Time { seconds }, mode, owner, group }
}

pub const usual = stamp(100, 0o750, 7, 8)

// Bytes in which no two blocks are alike.
pub fn noise(size: Size, seed: Int = 0) -> List<u8> {
  var rng = random.new(seed)
  rng.bytes(size)
}

pub fn nonzero(size: Size) -> List<u8> { noise(size).map(byte => byte | 1) }

pub fn walk(edit volume: Volume) {
  while volume.step() {}
}

pub fn moved_in(options: Options = Options {}) -> Volume {
  var volume = Volume.take_over(options)
  walk(edit volume)
  volume
}

// It lists two entries at a time, so that most directories take several pages.
pub fn observatory() -> MemoryOldVolume {
  var source = MemoryOldVolume.new(page_size: 2, usual: usual)
  source.add_file("/readme", "Keep the dome shut in rain.")
  source.add_file("/nights/jan/m31", noise(10_000, 31))
  source.add_file("/nights/jan/m42", noise(20_000, 42))
  source.add_file("/nights/jan/log", "clear")
  source.add_file("/nights/feb/log", "cloudy")
  source.add_directory("/spare")
  source
}

pub fn names_in(edit volume: Volume, path: Str) -> Text {
  volume.list(path).map(entry => entry.name.utf8_lossy()).join(" ")
}

// Writes a new file a block at a time until that's refused, and then makes files until that is too.
pub fn fill_disk(edit volume: Volume, path: Str = "/ballast") {
  ballast = volume.create(path)
  loop {
    volume.write(ballast, volume.size(ballast), [u8(1); 4096]) catch :no_space { break }
  }

  for number in 0..Int.max_value() {
    _ = volume.create("/filler-{number}") catch :no_space { return }
  }
}

pub fn attributes_of(edit volume: Volume, path: Str) -> Attributes { volume.info(path).attributes }

// When each path was modified, in whole seconds.
pub fn times(edit volume: Volume, paths: [Str]) -> List<Int> {
  paths.map(path => attributes_of(edit volume, path).modified.seconds)
}

pub fn some_attributes(edit rng: random.Rng) -> Attributes {
  seconds = [0, -1, Int.min_value(), Int.max_value(), Int.wrap(rng.next())][rng.below(5)]
  Attributes {
    modified: Time {
      seconds,
      nanoseconds: [0, 999_999_999, rng.below(1_000_000_000)][rng.below(3)],
    },
    mode: [0, 0o7777, rng.below(0o10000)][rng.below(3)],
    owner: some_owner(edit rng),
    group: some_owner(edit rng),
  }
}

fn some_owner(edit rng: random.Rng) -> u32 {
  [0, u32.max_value(), u32.wrap(rng.next())][rng.below(3)]
}

// Where a test's offsets fall. Each is one of `steps` from the start of a block, or as often as any
// one of those, somewhere in the `spread` bytes from there.
pub data Edges {
  blocks: List<Int>,
  rare_blocks: List<Int> = [],
  rare_chance: F64 = 0.0,
  steps: List<Int> = [-1, 0, 1],
  spread: Size = 0,
  limit: Size = 1 << 56,
}

pub fn some_offset(edit rng: random.Rng, edges: Edges) -> Size {
  blocks = if rng.chance(edges.rare_chance) { edges.rare_blocks[..] } else { edges.blocks[..] }
  block = blocks[rng.below(blocks.size)]
  choice = rng.below(edges.steps.size + Int(edges.spread > 0))
  step = if choice < edges.steps.size { edges.steps[choice] } else { rng.below(edges.spread) }
  (block * 4096 + step).clamp(0, edges.limit)
}

pub fn zeroed(take bytes: List<u8>, start: Size, end: Size) -> List<u8> {
  bytes[start..end].fill(0)
  bytes
}

pub fn bytes_at(edit volume: Volume, file: Handle, at: Size, count: Size) -> List<u8> {
  var bytes = List.filled(count, u8(0xee))
  bytes.truncate(volume.read(file, at, edit bytes))
  bytes
}

// How each superblock starts. Earlier code fails with :other_version if it doesn't know the digit.
pub fn formats() -> List<Text> {
  var both = [u8(0); 2 * 4096]
  device.load(0, edit both)
  [0, 4096].map(at => both[at..at + 8].utf8_lossy())
}

// Gives both superblocks this digit for their version, and checksums that match.
pub fn set_format(digit: u8) {
  var bytes = [u8(0); 4096]
  for block in 0..2 {
    device.load(block, edit bytes)
    bytes[7] = digit
    bytes.store_le32(4092, crc.crc32c(0, bytes[..4092]))
    device.store(block, bytes)
  }

  device.flush()
}

// The blocks that are free, or will be at the next sync, beyond those that a removal may need.
pub fn unneeded_blocks(volume: Volume) -> Int {
  tree = volume.catalog.store.tree
  tree.pager.space.available + tree.pager.space.held - rows_per_removal * tree.height
}

pub fn expect_rooms(volume: Volume, for_names: Size, for_writes: Size = 0) {
  expect unneeded_blocks(volume)
    > for_writes + if volume.progress().directories_left > 0 { for_names } else { 0 }
}
