// A handle is used on a volume or a mount that didn't give it. For the handles of deleted files,
// see links.tests.

import ../device { Device }
import ../memory_disk { MemoryDisk }
import ../memory_old_volume { MemoryOldVolume }
import ../movein { Handle, Volume }
import ../old_volume { OldVolume }
import ./helpers { observatory }

test "a handle from an earlier mount is refused"
    with Device = MemoryDisk.new(1000), OldVolume = observatory() {
  var volume = Volume.take_over()
  readme = volume.open("/readme")
  volume = Volume.mount()
  _ = volume.open("/readme")
  expect volume.size(readme) fails :stale_handle
}

fn with_one_file(serial: u64, path: Str) -> MemoryOldVolume {
  var source = MemoryOldVolume.new(serial)
  source.add_file(path, "this is {path}".bytes)
  source
}

test "a handle from another volume is refused, and changes nothing" {
  x = with Device = MemoryDisk.new(200), OldVolume = with_one_file(1, "/x") {
    var first = Volume.take_over()
    first.open("/x")
  }

  with Device = MemoryDisk.new(200), OldVolume = with_one_file(2, "/y") {
    var second = Volume.take_over(), bytes = [u8(0); 4]
    _ = second.open("/y")
    expect second.write(x, 0, "lost") fails :stale_handle
    expect second.read(x, 0, edit bytes) fails :stale_handle
    expect second.resize(x, 0) fails :stale_handle
    expect second.erase(x, 0, 4) fails :stale_handle
    expect second.size(x) fails :stale_handle
    expect second.read_all("/y") == "this is /y"
  }
}

// Starts a volume and mounts it this many times. Returns it with an opened and a created file.
fn start(mounts: Int) -> (Volume, List<Handle>) {
  var volume = Volume.take_over()
  for _ in 0..mounts { volume = Volume.mount() }
  handles: List<Handle> = [volume.open("/log"), volume.create("/new")]
  (volume, handles)
}

fn accepts(edit volume: Volume, handle: Handle) -> List<Bool> {
  var bytes = [u8(0); 4]
  List.filled_by(6, call => {
    {
      match call {
        0 => _ = volume.size(handle)
        1 => _ = volume.read(handle, 0, edit bytes)
        2 => volume.write(handle, 0, "")
        3 => volume.write(handle, 0, "x")
        4 => volume.erase(handle, 0, 0)
        else => volume.resize(handle, 1)
      }
    } catch :stale_handle {
      return false
    }

    true
  })
}

test "only its own volume accepts a handle, however little the old volumes differ" (
  serial: u64,
  bit: u8,
) {
  other_serial = serial ^ (u64(1) << each(0, 63, Int(bit) % 64))
  foreign = with Device = MemoryDisk.new(200), OldVolume = with_one_file(other_serial, "/log") {
    start(each(0..3)).1
  }

  with Device = MemoryDisk.new(200), OldVolume = with_one_file(serial, "/log") {
    var (volume, own) = start(each(0..3))
    for handle in foreign { expect not accepts(edit volume, handle).has(true) }
    expect volume.read_all("/log") == "this is /log" and volume.read_all("/new") == []
    for handle in own { expect not accepts(edit volume, handle).has(false) }
  }
}

test "a handle from another move of the same old volume can't rewrite a target"
    with Device = MemoryDisk.new(400), OldVolume = MemoryOldVolume.new() {
  OldVolume.add_symlink("/l", "there")
  foreign = with Device = MemoryDisk.new(400), OldVolume = MemoryOldVolume.new() {
    var other = Volume.take_over()
    other.create("/f")
  }

  var volume = Volume.take_over()
  expect volume.info("/l").id == Int(foreign.id)
  expect volume.write(foreign, 0, "w") fails :stale_handle
  expect volume.resize(foreign, 0) fails :stale_handle
}
