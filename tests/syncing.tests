// Nobody calls `sync`, so only the volume's own syncs save anything.

import ../device { Device }
import ../memory_disk { MemoryDisk }
import ../memory_old_volume { MemoryOldVolume }
import ../movein { Volume }
import ../old_volume { OldVolume }
import ./helpers { moved_in, nonzero }

with Device = MemoryDisk.new(100_000), OldVolume = MemoryOldVolume.new()

const mib = 1 << 20

type Reuse = erasing | overwriting | removing

test "a log survives a power cut after 200 MiB of a stream that reuses its space" {
  reuse = each(Reuse.all)
  data = nonzero(mib)
  var volume = moved_in()
  volume.write(volume.create("/log"), 0, "comet seen")
  stream = volume.create("/stream")
  for n in 0..200 {
    match reuse {
      :erasing => {
        volume.write(stream, n * mib, data)
        if n >= 10 { volume.erase(stream, (n - 10) * mib, mib) }
      }
      :overwriting => volume.write(stream, 0, data)
      :removing => {
        volume.write(volume.create("/{n}"), 0, data)
        if n >= 10 { volume.remove("/{n - 10}") }
      }
    }
  }

  Device.cut_power(0)
  volume = Volume.mount()
  expect volume.read_all("/log") == "comet seen"
  expect reuse is not :erasing or volume.info("/stream").size >= 130 * mib
}
