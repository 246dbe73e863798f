// Nobody calls `sync`, so only the volume's own syncs save anything.

import random
import ../device { Device }
import ../memory_disk { MemoryDisk }
import ../memory_old_volume { MemoryOldVolume }
import ../movein { Handle, Options, Volume }
import ../old_volume { OldVolume }
import ./helpers { moved_in, nonzero }

with Device = MemoryDisk.new(100_000), OldVolume = MemoryOldVolume.new()

const mib = 1 << 20

type Reuse = erasing | overwriting | removing

test "a log survives a power cut after 200 MiB of a stream that reuses its space" {
  reuse = each(Reuse.all)
  data = nonzero(mib)
  var volume = moved_in()
  volume.write(volume.create("/log"), 0, "comet seen")
  stream = volume.create("/stream")
  for n in 0..200 {
    match reuse {
      :erasing => {
        volume.write(stream, n * mib, data)
        if n >= 10 { volume.erase(stream, (n - 10) * mib, mib) }
      }
      :overwriting => volume.write(stream, 0, data)
      :removing => {
        volume.write(volume.create("/{n}"), 0, data)
        if n >= 10 { volume.remove("/{n - 10}") }
      }
    }
  }

  Device.cut_power(0)
  volume = Volume.mount()
  expect volume.read_all("/log") == "comet seen"
  expect reuse is not :erasing or volume.info("/stream").size >= 130 * mib
}

type Writing = append | overwrite | zeros | then_erase | then_cut | then_remove | in_pieces

// Writes this many blocks. A block that's written in part counts as one.
fn write_by(edit volume: Volume, file: Handle, writing: Writing, blocks: Size) {
  data = List.filled(blocks * 4096, u8(writing is not :zeros))
  end = volume.size(file)
  match writing {
    :append | :zeros => volume.write(file, end, data)
    :overwrite => volume.write(file, 0, data)
    :then_erase => {
      volume.write(file, end, data)
      volume.erase(file, end, data.size)
    }
    :then_cut => {
      volume.write(file, end, data)
      volume.resize(file, end)
    }
    :then_remove => {
      volume.write(volume.create("/brief"), 0, data)
      volume.remove("/brief")
    }
    :in_pieces => {
      volume.write(file, 0, data[..4096])
      for at in 1..blocks { volume.erase(file, at, 1) }
    }
  }
}

test "a power cut loses at most sync_after_blocks of writing and the last call, however it's done" (
  seed: u32,
) {
  var rng = random.new(seed), written = 0
  limit = rng.below(100)
  largest = rng.between(1, 10)
  ways = List.filled_by(rng.between(1, 3), _ => Writing.all[rng.below(Writing.all.size)])
  var volume = moved_in(Options { sync_after_blocks: limit })
  file = volume.create("/f")
  for _ in 0..rng.below(200) {
    blocks = rng.between(1, largest)
    written += blocks

    // The root's owner says how far the writing had got.
    volume.set_attributes("/", owner: u32(written))
    write_by(edit volume, file, ways[rng.below(ways.size)], blocks)
  }

  Device.cut_power(seed)
  volume = Volume.mount()
  expect written - volume.info("/").attributes.owner <= limit + largest
}
