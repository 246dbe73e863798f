// An observatory replaces its data volume in the middle of a night's observing.

import movein { Volume }
import movein/device { Device }
import movein/memory_disk { MemoryDisk }
import movein/memory_old_volume { MemoryOldVolume }
import movein/old_volume { OldVolume, Unplugged }

fn archive() -> MemoryOldVolume {
  var archive = MemoryOldVolume.new()
  for night in 1..=30 {
    archive.add_file("/nights/{night}/log", "seeing 1.2")
    for frame in 1..=20 {
      archive.add_file("/nights/{night}/{frame}.fits", List.filled(50_000, u8(frame)))
    }
  }

  archive.add_link("/nights/7/log", "/papers/comet/log")
  archive
}

fn report(edit volume: Volume, moment: Str) {
  left = volume.progress()
  verdict = if volume.old_volume_is_removable() { "removable" } else { "still needed" }
  directories = left.directories_left.with_noun("directory", "directories")
  Console.print("{moment}: {directories} and {left.files_left} files to go, {verdict}")
}

fn observe_until_midnight() {
  var volume = Volume.take_over()
  report(edit volume, "Dusk")

  // The log has another name in /papers, which the new volume hasn't seen yet.
  log = volume.open("/nights/7/log")
  volume.write(log, volume.size(log), ", comet confirmed")
  volume.remove("/nights/7/log")
  volume.remove_tree("/nights/13")
  report(edit volume, "After the first edits")

  // The walk runs in the gaps between exposures.
  volume.make_directory("/nights/31")
  for frame in 1..=20 {
    exposure = volume.create("/nights/31/{frame}.fits")
    volume.write(exposure, 0, List.filled(50_000, u8(31)))
    volume.sync()
    for _ in 0..10 { _ = volume.step() }
  }

  report(edit volume, "Midnight")
}

fn finish_the_move() {
  var volume = Volume.mount()
  report(edit volume, "After a power cut")
  while volume.step() {}
  report(edit volume, "Dawn")
}

fn read_the_results() {
  var volume = Volume.mount()
  Console.print("/papers/comet/log says: {volume.read_all("/papers/comet/log").utf8_lossy()}")
  Console.print("/nights has {volume.list("/nights").size} nights, with 13 gone and 31 new")
}

fn main() {
  var disk = MemoryDisk.new(25_000), source = archive()
  with Device = edit disk, OldVolume = edit source { observe_until_midnight() }
  disk.cut_power(1)
  with Device = edit disk, OldVolume = edit source { finish_the_move() }
  with Device = edit disk, OldVolume = Unplugged {} { read_the_results() }
}
