import ../device { Device }
import ../memory_disk { MemoryDisk }
import ../memory_old_volume { MemoryOldVolume }
import ../old_volume { OldVolume }
import ../storage/store { Options }
import ../tests/helpers { noise }
import ./stretch { Stretch }

with Device = MemoryDisk.new(200), OldVolume = MemoryOldVolume.new()

test "an erasure hides old bytes but not a block that's here, and spares whole reads" {
  OldVolume.add_file("/f", noise(6 * 4096))
  id = Id(2)
  var catalog = Catalog.start(1, Options {}), expected = noise(6 * 4096)
  for (start, end) in [(10, 20), (21, 22), (4095, 4 * 4096 + 1)] {
    catalog.put_erasure(id, Stretch { start, end })
    expected[start..end].fill(0)
  }

  var file = File { old_id: 1, size: 6 * 4096, inherited: 6 * 4096, missing_blocks: 3 }
  var span = catalog.span(id, 0), bytes = List.filled(6 * 4096, u8(0xee))
  overwrite(edit catalog, edit file, edit span, 2, noise(4096, 1))
  expected[2 * 4096..3 * 4096].copy_from(noise(4096, 1))

  expect fetch(edit catalog, id, file, span, 0, edit bytes) and bytes == expected
  expect OldVolume.bytes_read == 3 * 4096 and file.missing_blocks == 3
}
