// Another volume is plugged in where the old one was.

import ../device { Device }
import ../memory_disk { MemoryDisk }
import ../memory_old_volume { MemoryOldVolume }
import ../movein { Volume }
import ../old_volume { OldVolume, Unplugged }
import ./helpers { names_in }

// Two of these have the same ids and sizes, so only their identities tell them apart.
fn labeled(serial: u64, label: Str) -> MemoryOldVolume {
  var source = MemoryOldVolume.new(serial)
  source.add_file("/log", label.bytes)
  source.add_file("/nights/{label}", "")
  source
}

with Device = MemoryDisk.new(1000), OldVolume = labeled(1, "right")

test "a different old volume is refused" {
  _ = Volume.take_over()
  var volume = Volume.mount()
  with OldVolume = MemoryOldVolume.new(serial: 2) {
    expect volume.list("/") fails :wrong_old_volume
  }
}

type Gap = idle | restart | failed_read | failed_listing

test "another volume's names and bytes are refused, whenever it was swapped in" {
  var volume = Volume.take_over()
  _ = volume.list("/")
  volume.sync()
  with OldVolume = Unplugged {} {
    match each(Gap.all) {
      :idle => {}
      :restart => volume = Volume.mount()
      :failed_read => expect volume.read_all("/log") fails :old_unreadable
      :failed_listing => expect volume.list("/nights") fails :old_unreadable
    }
  }

  log = volume.open("/log")
  with OldVolume = labeled(each(u64(2), (1 << 32) + 1), "wrong") {
    expect volume.read_all("/log") fails :wrong_old_volume
    expect volume.write(log, 1, "x") fails :wrong_old_volume
    expect volume.list("/nights") fails :wrong_old_volume
    for _ in 0..2 { expect volume.step() fails :wrong_old_volume }
  }

  expect volume.read_all("/log") == "right" and names_in(edit volume, "/nights") == "right"
}
