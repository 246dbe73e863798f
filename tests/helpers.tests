import random
import ../attributes { Attributes, Time }
import ../memory_old_volume { MemoryOldVolume }
import ../movein { Volume }

pub const usual = Attributes { modified: Time { seconds: 100 }, mode: 0o750, owner: 7, group: 8 }

// Bytes in which no two blocks are alike.
pub fn noise(size: Size, seed: Int = 0) -> List<u8> {
  var rng = random.new(seed)
  rng.bytes(size)
}

// It lists two entries at a time, so that most directories take several pages.
pub fn observatory() -> MemoryOldVolume {
  var source = MemoryOldVolume.new(page_size: 2, usual: usual)
  source.add_file("/readme", "Keep the dome shut in rain.")
  source.add_file("/nights/jan/m31", noise(10_000, 31))
  source.add_file("/nights/jan/m42", noise(20_000, 42))
  source.add_file("/nights/jan/log", "clear")
  source.add_file("/nights/feb/log", "cloudy")
  source.add_directory("/spare")
  source
}

pub fn names_in(edit volume: Volume, path: Str) -> Text {
  volume.list(path).map(entry => entry.name.utf8_lossy()).join(" ")
}
