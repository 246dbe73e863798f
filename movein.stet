// A file system that takes over from an old volume at once, and moves its contents in while it's
// being used.
//
// A Volume reaches its disk through the port Device, and the old volume through the port OldVolume.
// A path is bytes, with / between its names, and always starts at the root.

pub module

import ./device { Device }
import ./files/catalog { Catalog, Target }
import ./files/importing
import ./files/node
import ./files/paths
import ./old_volume { OldVolume }
import ./problem
import ./storage/store { Store }

pub type Problem = problem.Problem
pub type Options = store.Options
pub type Kind = node.Kind

pub data Entry { name: List<u8>, kind: Kind }

// Two names have the same id exactly if they share a file. A directory's size is 0.
pub data Info { id: Int, kind: Kind, size: Size }

// It can't be copied, since two of them would hand out the same blocks.
pub unique type Volume { catalog: Catalog }

// Starts a new volume on the disk, which at once appears to hold all that the old volume does.
pub fn Volume.take_over(options: Options = Options {}) -> Volume fails Problem
    uses Device, OldVolume.identify {
  Volume { catalog: importing.start(options) }
}

// Goes on with the volume that's on the disk, as it was at its last sync.
pub fn Volume.mount(options: Options = Options {}) -> Volume fails Problem uses Device {
  Volume { catalog: Catalog { store: Store.mount(options) } }
}

// Makes everything so far survive a power cut. Call it before you drop the volume.
pub fn Volume.sync(edit self) fails Problem uses Device { @catalog.store.commit() }

pub fn Volume.info(edit self, path: [u8]) -> Info fails Problem uses Device, OldVolume {
  target = @resolve(path)
  size = if target.kind is :file { @catalog.file(target.id).size } else { 0 }
  Info { id: Int(target.id), kind: target.kind, size }
}

// Lists a directory in the order of its names' bytes. To take a large one in parts, give a limit,
// and pass the last name of each part as `after`.
pub fn Volume.list(edit self, path: [u8], after: [u8] = "", limit: Size? = none) -> List<Entry>
    fails Problem uses Device, OldVolume {
  if not after.is_empty() and not importing.is_valid_name(after) { fail Problem.invalid_name }
  target = @resolve(path)
  directory = paths.enter(edit @catalog, target)

  var entries = List<Entry>()
  while entries.size != limit {
    previous = if entries.last() is some(entry) { entry.name[..] } else { after }
    next = @catalog.name_after(directory.id, previous) else break
    entries.push(Entry { name: next.name, kind: next.target.kind })
  }

  entries
}

fn Volume.resolve(edit self, path: [u8]) -> Target {
  @catalog.store.refuse_if_stopped()
  paths.resolve(edit @catalog, paths.split(path))
}
