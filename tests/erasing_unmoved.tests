// The file that's erased is still being moved.

import clock { FakeClock }
import random
import ../device { Device }
import ../memory_disk { MemoryDisk }
import ../memory_old_volume { MemoryOldVolume }
import ../movein { Handle, Options, Progress, Volume }
import ../old_volume { OldVolume, Unplugged }
import ./audit { close_and_audit }
import ./awkward { Huge }
import ./helpers {
  Edges, attributes_of, bytes_at, fill_disk, noise, nonzero, some_offset, walk, zeroed,
}

with Device = MemoryDisk.new(400), OldVolume = MemoryOldVolume.new()

test "an erase needs no old volume, and the walk doesn't bring its bytes back" {
  data = noise(600_000)
  OldVolume.add_file("/f", data)
  at = each(0, 1, 4096, 262_143)
  length = each(1, 4096, 300_000, 1 << 56)
  var volume = Volume.take_over()
  file = volume.open("/f")
  _ = bytes_at(edit volume, file, 0, each(0, 5000, 400_000))
  with OldVolume = Unplugged {} { volume.erase(file, at, length) }

  volume.sync()
  volume = Volume.mount()
  walk(edit volume)
  with OldVolume = Unplugged {} {
    expect volume.read_all("/f") == zeroed(data, at, min(at + length, data.size))
  }

  close_and_audit(volume)
}

test "a block that's erased in part still needs the old volume, and one that's all erased doesn't"
    with Device = MemoryDisk.new(1000) {
  OldVolume.add_file("/x", nonzero(20_000))
  var volume = Volume.take_over()
  file = volume.open("/x")
  volume.erase(file, 100, 10_000)
  with OldVolume = Unplugged {} {
    expect bytes_at(edit volume, file, 4096, 4096) == List.filled(4096, u8(0))
    expect bytes_at(edit volume, file, 100, 100) fails :old_unreadable
  }

  expect bytes_at(edit volume, file, 100, 100) == List.filled(100, u8(0))
}

test "a name that's discovered later shows an erase, even if the first name has gone" {
  OldVolume.add_file("/a/x", noise(20_000))
  OldVolume.add_link("/a/x", "/b/x")
  var volume = Volume.take_over()
  volume.erase(volume.open("/a/x"), 100, 10_000)
  volume.remove("/a/x")
  expect volume.read_all("/b/x") == zeroed(noise(20_000), 100, 10_100)
}

test "the old volume is removable as soon as its last byte is erased, in whatever order" {
  OldVolume.add_file("/f", noise(10_000))
  var volume = Volume.take_over()
  var parts: List<(Size, Size)> = [(0, 100), (100, 4900), (5000, 4999), (9999, 1)]
  file = volume.open("/f")
  while not parts.is_empty() {
    expect not volume.old_volume_is_removable()
    (at, length) = parts.remove(each(0..parts.size))
    volume.erase(file, at, length)
  }

  expect volume.old_volume_is_removable() and OldVolume.read_file never called
}

test "a block doesn't wait for the old volume once a cut leaves only its erased part" {
  OldVolume.add_file("/f", noise(10_000))
  var volume = Volume.take_over()
  file = volume.open("/f")
  volume.erase(file, 0, 5000)
  volume.resize(file, each(4500, 5000))
  expect volume.old_volume_is_removable()
  volume.resize(file, 10_000)
  expect volume.read_all("/f") == List.filled(10_000, u8(0))
}

test "nearly all of a huge old file can be erased, and the walk then moves just the rest"
    with OldVolume = Huge {} {
  var volume = Volume.take_over(), steps = 0
  file = volume.open("/huge")
  volume.write(file, 1 << 40, "middle")
  volume.erase(file, 2, (1 << 56) - 4)
  expect volume.progress() == Progress { directories_left: 0, files_left: 1, blocks_left: 2 }
  while volume.step() { steps += 1 }

  expect steps <= 4
  expect bytes_at(edit volume, file, 0, 4) == [7, 7, 0, 0]
  expect bytes_at(edit volume, file, 1 << 40, 4) == [0, 0, 0, 0]
  expect bytes_at(edit volume, file, (1 << 56) - 4, 4) == [0, 0, 7, 7]
}

test "a full disk can erase a stretch whose block map is larger than all of its spare"
    with Device = MemoryDisk.new(3000), OldVolume = Huge {} {
  var volume = Volume.take_over()
  file = if each(true, false) { volume.open("/huge") } else { volume.create("/new") }
  for span in 0..2000 { volume.write(file, (span * 64 + 63) * 4096, "stars") }
  fill_disk(edit volume)
  volume.sync()

  end = (1999 * 64 + 63) * 4096 + 2
  volume.erase(file, 63 * 4096 + 2, end - (63 * 4096 + 2))
  expect bytes_at(edit volume, file, 63 * 4096, 3) == ['s', 't', 0]
  expect bytes_at(edit volume, file, end - 1, 4) == [0, 'a', 'r', 's']
  volume.write(volume.create("/frame"), 0, List.filled(1998 * 4096, u8(1)))
}

test "a full disk can erase a long stretch that's all here, whether or not the rest has been moved"
    with Device = MemoryDisk.new(1000), OldVolume = Huge {} {
  var volume = Volume.take_over(), span = List.filled(64 * 4096, u8(0))
  file = volume.open("/huge")
  span[..5].copy_from("stars")
  for number in 0..600 { volume.write(file, number * span.size, span) }
  if each(true, false) { volume.resize(file, 600 * span.size) }
  fill_disk(edit volume)
  volume.sync()

  volume.erase(file, 2, 599 * span.size)
  expect bytes_at(edit volume, file, 0, 3) == ['s', 't', 0]
  expect bytes_at(edit volume, file, 300 * span.size, span.size).all(byte => byte == 0)
  expect bytes_at(edit volume, file, 599 * span.size + 1, 4) == [0, 'a', 'r', 's']
  volume.write(volume.create("/frame"), 0, List.filled(598 * 4096, u8(1)))
}

test "erasing parts of old blocks on a full disk stores none of them" {
  var expected = noise(201 * 4096)
  OldVolume.add_file("/stream", expected)
  OldVolume.add_directory("/later")
  var volume = Volume.take_over()
  stream = volume.open("/stream")
  fill_disk(edit volume)
  for n in 1..=200 {
    volume.erase(stream, 4096 * n - 1, 2)
    expected[4096 * n - 1..4096 * n + 1].fill(0)
  }

  expect volume.read_all("/stream") == expected and volume.progress().blocks_left == 201
  volume.remove("/stream")
  close_and_audit(volume)
}

// Erases every other byte from here on until that's refused, and returns how many it erased.
fn erase_until_refused(edit volume: Volume, file: Handle, start: Size) -> Int {
  var count = 0
  loop {
    volume.erase(file, start + 2 * count, 1) catch :no_space { return count }
    count += 1
  }
}

type WayOut = erase_here | erase_much | erase_tail | erase_another | cut_short | delete

test "once erasures have taken all that they may, one is refused, but every way out works"
    with Clock = FakeClock { frozen: true } {
  var expected = noise(200 * 4096)
  OldVolume.add_file("/f", expected)
  var volume = Volume.take_over()
  file = volume.open("/f")
  _ = bytes_at(edit volume, file, 0, 100 * 4096)
  fill_disk(edit volume)
  count = erase_until_refused(edit volume, file, 150 * 4096)
  for n in 0..count { expected[150 * 4096 + 2 * n] = 0 }
  expect count > 1000

  before = attributes_of(edit volume, "/f")
  Clock.ms += 1000
  expect volume.erase(file, 100 * 4096 - 1, 2 * 4096) fails :no_space
  expect volume.read_all("/f") == expected and attributes_of(edit volume, "/f") == before

  volume.set_attributes("/f", owner: 1)
  match each(WayOut.all) {
    :erase_here => volume.erase(file, 60 * 4096 + 1, 5 * 4096)
    :erase_much => volume.erase(file, 80 * 4096, 40 * 4096)
    :erase_tail => volume.erase(file, 120 * 4096 + 1, 1 << 56)
    :erase_another => volume.erase(volume.open("/ballast"), 1, 5 * 4096)
    :cut_short => volume.resize(file, 150 * 4096 + 1)
    :delete => volume.remove("/ballast")
  }

  volume.erase(file, 100 * 4096 - 1, 2 * 4096)
  close_and_audit(volume)
}

test "a full disk that refuses new erasures can still repeat, lengthen and join those it has"
    with Device = MemoryDisk.new(1000) {
  OldVolume.add_file("/x", List.filled(50_000_000, u8(7)))
  var volume = Volume.take_over()
  file = volume.open("/x")
  for n in 0..5000 { volume.erase(file, 10_000 * n, 1000) }
  fill_disk(edit volume)
  for n in 0..=33 {
    at = 1_500_000 * n + 2000
    volume.erase(file, at, 1000) catch :no_space {
      expect bytes_at(edit volume, file, at, 1000) == List.filled(1000, u8(7))
    }
  }

  for (at, length) in [(0, 1000), (1000, 1000), (0, 40_000_000)] { volume.erase(file, at, length) }
  expect bytes_at(edit volume, file, 0, 40_001_001) == List.filled(40_001_000, u8(0)) + [7]
  volume.remove("/x")
}

fn Volume.blocks_in_use(self) -> Int { @catalog.store.tree.pager.space.used_count() }

test "an erase that touches an erasure never takes space, however full the disk is" (seed: u32)
    with OldVolume = Huge {}, Device = MemoryDisk.new(150) {
  var rng = random.new(seed), volume = Volume.take_over(), erased = List<(Size, Size)>()
  file = volume.open("/huge")
  gap = [10, 5000, 1 << 30][rng.below(3)]
  earlier = rng.between(1, 1500)
  for n in 0..earlier {
    volume.erase(file, n * gap, 1)
    erased.push((n * gap, n * gap + 1))
  }

  fill_disk(edit volume)
  loop {
    at = rng.below(3 * earlier * gap + 100_000)
    volume.erase(file, at, 1) catch :no_space { break }
    erased.push((at, at + 1))
  }

  // Each of these has a byte of an earlier one, or the byte on one side of it.
  for _ in 0..200 {
    (start, end) = erased[rng.below(erased.size)]
    length =
      rng.between(1, [1, gap, 3 * gap, 300 * gap][rng.below(if rng.chance(0.1) { 4 } else { 3 })])
    at = max([start - length, start, end][rng.below(3)], 0)
    before = volume.blocks_in_use()
    volume.erase(file, at, length)
    erased.push((at, at + length))
    expect volume.blocks_in_use() <= before
  }

  for _ in 0..20 {
    at = erased[erased.size - 1 - rng.below(200)].1 - rng.below(2)
    is_erased = erased.any(((start, end)) => start <= at < end)
    expect bytes_at(edit volume, file, at, 1) == [if is_erased { 0 } else { 7 }]
  }

  volume.remove("/huge")
}

// These favor the edges of blocks and spans.
const edges = Edges {
  blocks: List.filled_by(200, block => block),
  rare_blocks: [0, 64, 128, 192],
  rare_chance: 0.3,
  steps: [-1, 0, 0, 1],
  spread: 4096,
}

test "many erases of one file agree with a plain copy, on a full disk and across power cuts" (
  seed: u32,
) {
  var rng = random.new(seed), expected = noise(200 * 4096 - rng.below(4096))
  OldVolume.add_file("/f", expected)
  options = Options { cache_blocks: 4, sync_after_blocks: 20 }
  var volume = Volume.take_over(options), file = volume.open("/f")
  if rng.chance(0.5) { fill_disk(edit volume) }
  for _ in 0..60 {
    at = min(some_offset(edit rng, edges), expected.size - 1)
    end = min(
      at + [1, 4096, rng.between(1, 20_000), some_offset(edit rng, edges) / 2][rng.below(4)],
      expected.size,
    )
    match rng.below(10) {
      0 => _ = volume.step() catch :no_space { true }
      1 | 2 => expect bytes_at(edit volume, file, at, end - at) == expected[at..end]
      3 => {
        data = rng.bytes(end - at)
        volume.write(file, at, data) catch :no_space { continue }
        expected[at..end].copy_from(data)
      }
      4 => {
        volume.sync()
        Device.fail_after(rng.below(12))
        {
          volume.erase(file, at, end - at)
          volume.sync()
        } catch :device_failed {}

        Device.cut_power(rng.below(1000))
        volume = Volume.mount(options)
        file = volume.open("/f")
        if bytes_at(edit volume, file, at, end - at) != expected[at..end] {
          expected[at..end].fill(0)
        }
      }
      else => {
        volume.erase(file, at, end - at)
        expected[at..end].fill(0)
      }
    }
  }

  expect volume.read_all("/f") == expected
  close_and_audit(volume)
}
