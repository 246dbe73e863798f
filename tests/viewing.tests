// Reads a whole volume, in the form that the model gives.

import ../device { Device }
import ../memory_disk { MemoryDisk }
import ../movein { Info, Volume }
import ./model { Seen, View }

// Reads everything that's reachable.
pub fn view(edit volume: Volume) -> View {
  var infos = Map<Text, Info>(), pending: List<Text> = [""]
  while pending.pop() is some(path) {
    info = volume.info(path)
    infos[path] = info
    if info.kind is :directory {
      pending.append(volume.list(path).map(entry => "{path}/{entry.name.utf8_lossy()}"))
    }
  }

  var found = View(), first_paths = Map<Int, Text>()
  for path in infos.keys().sorted() {
    first = first_paths.get_or_insert(infos[path].id, path)
    seen: Seen = match infos[path].kind {
      :directory => :directory
      :file => :file(first, volume.read_all(path))
      :symlink => :symlink(first, volume.read_target(path))
    }

    found[path] = (seen, infos[path].attributes)
  }

  found
}

// Looks at a copy of the disk, since looking at the real one would finish the move.
pub fn view_of(disk: MemoryDisk) -> View {
  with Device = copy disk {
    var volume = Volume.mount()
    view(edit volume)
  }
}
