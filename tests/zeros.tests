// A long run of zeros takes next to no space, however it came about.

import random
import ../device { Device }
import ../files/span { span_size }
import ../memory_disk { MemoryDisk }
import ../memory_old_volume { MemoryOldVolume }
import ../movein { Handle, Volume }
import ../old_volume { OldVolume, Unplugged }
import ./audit { close_and_audit }
import ./awkward { Huge }
import ./helpers {
  Edges, bytes_at, formats, moved_in, noise, nonzero, observatory, some_offset, walk, zeroed,
}

with Device = MemoryDisk.new(1000), OldVolume = MemoryOldVolume.new()

test "blocks of zeros take no space" with OldVolume = observatory() {
  sparse = noise(5000) + List.filled(5_000_000, u8(0)) + noise(5000)
  OldVolume.add_file("/sparse", sparse)
  var volume = Volume.take_over()
  expect volume.read_all("/sparse") == sparse
  with OldVolume = Unplugged {} { expect volume.read_all("/sparse") == sparse }
}

fn expect_zeros(edit volume: Volume, file: Handle, size: Size) {
  zeros = List.filled(1 << 20, u8(0))
  var bytes = copy zeros
  for at in 0..size by zeros.size {
    count = min(zeros.size, size - at)
    expect volume.read(file, at, edit bytes[..count]) == count and bytes == zeros
  }
}

test "a stream that's erased as it's written never fills the disk" {
  set_time_limit(120s)
  (record_size, count) = each((10_000, 100_000), (1_000_000, 4000))
  record = nonzero(record_size)
  var volume = moved_in()
  stream = volume.create("/stream")
  for n in 0..count {
    volume.write(stream, record_size * n, record)
    volume.erase(stream, record_size * n, record_size)
  }

  expect volume.size(stream) == record_size * count
  expect_zeros(edit volume, stream, record_size * count)
  volume.write(volume.create("/frame"), 0, nonzero(3_000_000))
}

test "an old file of a gibibyte of zeros is moved onto a small disk" {
  set_time_limit(120s)
  var volume = with OldVolume = Huge { byte: 0, count: 1 << 30, ending: "end" } { moved_in() }
  expect volume.old_volume_is_removable()
  with OldVolume = Unplugged {} {
    volume = Volume.mount()
    file = volume.open("/huge")
    expect volume.size(file) == (1 << 30) + 3 and bytes_at(edit volume, file, 1 << 30, 4) == "end"
    expect_zeros(edit volume, file, 1 << 30)
    volume.write(volume.create("/frame"), 0, nonzero(3_000_000))
  }
}

test "a whole span of zeros that's moved takes the disk to version 3, and one byte less doesn't" {
  (zeros, format) = each((262_144, "move-in3"), (262_143, "move-in2"))
  contents = concat([List.filled(zeros, u8(0)), "end"])
  OldVolume.add_file("/f", contents)
  var volume = moved_in()
  expect formats() == [format, format]
  with OldVolume = Unplugged {} { expect volume.read_all("/f") == contents }
}

test "erasing just one whole span that's here gives its row back while the rest is being moved" {
  OldVolume.add_file("/f", nonzero(3 * span_size))
  var volume = Volume.take_over()
  file = volume.open("/f")
  _ = bytes_at(edit volume, file, span_size, span_size)
  volume.erase(file, span_size, span_size)
  expect volume.read_all("/f") == zeroed(nonzero(3 * span_size), span_size, 2 * span_size)
  close_and_audit(volume)
}

// These favor the edges of spans.
const edges = Edges {
  blocks: [0, 64, 128, 192, 256, 320],
  steps: [0, 0, 1, 4096, span_size - 1],
  spread: span_size,
}

// The audit allows no row for a span that's all zeros.
test "whatever leaves a span with nothing but zeros gives its row back, and changes no byte" (
  seed: u32,
) {
  var rng = random.new(seed), expected = List.filled(some_offset(edit rng, edges), u8(0))
  for _ in 0..rng.below(6) {
    at = some_offset(edit rng, edges)
    if at < expected.size {
      expected[at..min(at + [1, span_size][rng.below(2)], expected.size)].fill(7)
    }
  }

  OldVolume.add_file("/f", expected)
  var volume = Volume.take_over(), file = volume.open("/f")
  for _ in 0..20 {
    at = some_offset(edit rng, edges)
    end = max(at + [1, 4096, 10_000][rng.below(3)], some_offset(edit rng, edges) * rng.below(2))
    (start_inside, end_inside) = (min(at, expected.size), min(end, expected.size))
    match rng.below(7) {
      0 => _ = volume.step()
      1 => expect bytes_at(edit volume, file, at, end - at) == expected[start_inside..end_inside]
      2 => {
        volume.resize(file, end)
        expected.grow_to(end, 0)
        expected.truncate(end)
      }
      3 | 4 => {
        byte = u8(rng.below(2))
        volume.write(file, at, List.filled(end - at, byte))
        expected.grow_to(end, 0)
        expected[at..end].fill(byte)
      }
      else => {
        volume.erase(file, at, end - at)
        expected[start_inside..end_inside].fill(0)
      }
    }

    close_and_audit(volume)
    volume = Volume.mount()
    file = volume.open("/f")
  }

  walk(edit volume)
  with OldVolume = Unplugged {} { expect volume.read_all("/f") == expected }
  close_and_audit(volume)
}
