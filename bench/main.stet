// Times a move of a million small files, and of two gigabytes in large ones.

import movein { Volume }
import movein/attributes { Attributes, Time }
import movein/device { Device }
import movein/memory_disk { MemoryDisk }
import movein/old_volume { Identity, Listing, OldEntry, OldFile, OldVolume }

const page_size = 256
const usual = Attributes { modified: Time { seconds: 100 }, mode: 0o750, owner: 7, group: 8 }

// An old volume that's worked out as it's read. The root is 0, its directories count from 1, and
// every hundredth file in each is linked into all the others.
type Generated { directories: Int, files_each: Int, file_size: Size }

fn Generated.entry(self, directory: Int, index: Int) -> OldEntry {
  // The names aren't in order, as on a real volume.
  name = "frame-{index * 7919 % 1_000_003}".into_bytes()
  if directory == 0 {
    return OldEntry { name, id: u64(index + 1), kind: :directory, attributes: usual }
  }

  is_shared = index % 100 == 99
  id = ((if is_shared { 1 } else { directory }) << 32) + index
  links = if is_shared { @directories } else { 1 }
  OldEntry {
    name,
    id: u64(id),
    kind: :file(OldFile { size: @file_size, links }),
    attributes: usual,
  }
}

Generated is OldVolume {
  fn identify(self) -> OldVolume.identify {
    :found(Identity { volume: 1, root: 0, root_attributes: usual })
  }

  fn list(self, directory: u64, cursor: u64) -> OldVolume.list {
    count = if directory == 0 { @directories } else { @files_each }
    start = Int(cursor)
    end = min(start + page_size, count)
    entries = List.filled_by(end - start, index => @entry(Int(directory), start + index))
    :listed(Listing { entries, next: if end < count { u64(end) } else { none } })
  }

  fn read_file(self, file: u64, _at: Size, edit into: [u8]) -> OldVolume.read_file {
    into.fill(u8(file % 255 + 1))
    :done
  }
}

fn lap(edit since: MonotonicTime, what: Str) {
  now = Clock.monotonic()
  Console.print("  {what}: {now - since}")
  since = now
}

fn time_move(source: Generated) {
  Console.print(
    "{source.directories} directories of {source.files_each} files of {source.file_size} bytes"
  )
  with Device = MemoryDisk.new(1 << 28), OldVolume = source {
    var since = Clock.monotonic(), volume = Volume.take_over()
    _ = volume.open("/frame-0/frame-0")
    lap(edit since, "take over and first open")
    while volume.step() {}
    lap(edit since, "walk")
    if not volume.old_volume_is_removable() { panic("the walk left something behind") }

    volume = Volume.mount()
    lap(edit since, "mount")
    var buffer = List.filled(min(source.file_size, 1 << 20), u8(0)), total = 0
    for directory in volume.list("/") {
      for entry in volume.list(directory.name) {
        file = volume.open(concat([directory.name, "/", entry.name]))
        for at in 0..source.file_size by 1 << 20 { total += volume.read(file, at, edit buffer) }
      }
    }

    if total != source.directories * source.files_each * source.file_size {
      panic("some bytes weren't moved")
    }

    lap(edit since, "open and read everything")
    for directory in volume.list("/") { volume.remove_tree(directory.name) }
    volume.sync()
    lap(edit since, "remove everything")
  }
}

fn main() {
  time_move(Generated { directories: 1000, files_each: 1000, file_size: 100 })
  time_move(Generated { directories: 1, files_each: 1_000_000, file_size: 0 })
  time_move(Generated { directories: 4, files_each: 8, file_size: 64 << 20 })
}
