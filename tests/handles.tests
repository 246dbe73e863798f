// A handle is used on a volume that didn't give it.

import ../device { Device }
import ../memory_disk { MemoryDisk }
import ../memory_old_volume { MemoryOldVolume }
import ../movein { Volume }
import ../old_volume { OldVolume }

fn with_one_file(serial: u64, path: Str) -> MemoryOldVolume {
  var source = MemoryOldVolume.new(serial)
  source.add_file(path, "this is {path}".bytes)
  source
}

test "a handle from another volume is refused, and changes nothing" {
  x = with Device = MemoryDisk.new(200), OldVolume = with_one_file(1, "/x") {
    var first = Volume.take_over()
    first.open("/x")
  }

  with Device = MemoryDisk.new(200), OldVolume = with_one_file(2, "/y") {
    var second = Volume.take_over(), bytes = [u8(0); 4]
    _ = second.open("/y")
    expect second.write(x, 0, "lost") fails :stale_handle
    expect second.read(x, 0, edit bytes) fails :stale_handle
    expect second.resize(x, 0) fails :stale_handle
    expect second.size(x) fails :stale_handle
    expect second.read_all("/y") == "this is /y"
  }
}
