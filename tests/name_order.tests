// Names arrive in descending order, just after a page has been filled in ascending order.

import ../device { Device }
import ../memory_disk { MemoryDisk }
import ../memory_old_volume { MemoryOldVolume }
import ../movein { Volume }
import ../old_volume { OldVolume }
import ./helpers { moved_in }

with Device = MemoryDisk.new(1000), OldVolume = MemoryOldVolume.new()

fn frame(number: Int) -> Text { "frame-{number.zero_pad(6)}.fits" }

test "a move fits though its listing is newest first" with Device = MemoryDisk.new(16_000) {
  for number in 0..274 { OldVolume.add_file("/a/{frame(number)}", "x") }
  for number in reverse 0..10_000 { OldVolume.add_file("/b/{frame(number)}", "x") }
  for number in 0..10 { OldVolume.add_directory("/night-{number.zero_pad(3)}") }
  var volume = moved_in()
  expect volume.old_volume_is_removable()
}

test "new names fit though they're in descending order" {
  var volume = moved_in()
  for path in ["/a", "/b"] { volume.make_directory(path) }
  for number in 0..each(116, 223, 330) { _ = volume.create("/a/{frame(number)}") }
  for number in reverse 0..10_000 { _ = volume.create("/b/{frame(number)}") }
  expect volume.list("/b").size == 10_000
}
