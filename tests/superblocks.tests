// What `mount` and `take_over` make of the two superblocks: whole, blank, damaged, unreadable or in
// another version of the format.

import ../device { Device }
import ../memory_disk { MemoryDisk }
import ../memory_old_volume { MemoryOldVolume }
import ../movein { Options, Volume }
import ../old_volume { OldVolume }
import ../storage/counter { mounted_count, new_store, set_count }
import ../storage/store { Store }
import ./helpers { moved_in, observatory, set_format }
import ./model { Seen }
import ./viewing { view_of }

with Device = MemoryDisk.new(1000), OldVolume = MemoryOldVolume.new()

// It fails any read that includes one of these blocks, though only after filling the buffer.
data Unreadable { blocks: List<Int> }

Unreadable is Device {
  forward block_count, write_blocks, flush

  fn read_blocks(self, first: Size, edit into: [u8]) -> Device.read_blocks {
    if Device.read_blocks(first, edit into) is not :done { return :failed }
    if @blocks.any(block => first <= block < first + into.size / 4096) { :failed } else { :done }
  }
}

type Harm = unharmed | torn | wiped | unreadable

const readable_harms = [Harm.unharmed, :torn, :wiped]

// Does to each superblock the harm that shows in its bytes.
fn spoil(harms: [Harm]) {
  for block, harm in harms {
    if harm is :torn { Device.damage(block, 20) }
    if harm is :wiped { device.store(block, [u8(0); 4096]) }
  }
}

fn with_log() -> Volume {
  var volume = moved_in()
  volume.write(volume.create("/log"), 0, "comet seen")
  volume.sync()
  volume
}

fn mounted_log() -> Text {
  var volume = Volume.mount()
  volume.read_all("/log").utf8_lossy()
}

test "a blank disk isn't mounted, and a used one isn't formatted" {
  expect Store.mount(Options {}) fails :no_volume
  _ = new_store()
  expect new_store() fails :disk_in_use
}

test "a disk that has shrunk isn't mounted" with Device = MemoryDisk.new(200) {
  _ = new_store()
  for _ in 0..2 { Device.block_count.answer_next(199) }
  expect Store.mount(Options {}) fails :damaged
}

test "a volume in another version of the format isn't mounted or overwritten" {
  _ = new_store()
  set_format('4')
  expect Store.mount(Options {}) fails :other_version
  expect new_store() fails :other_version
}

test "a disk is only taken for blank if a first commit could have left it so" (version: u8) {
  _ = new_store()
  written = each(version, '1', '2', '3')
  is_ours = written is '1' | '2' | '3'
  harms = [each(readable_harms), each(readable_harms)]
  set_format(written)
  spoil(harms)

  is_blank = harms == [Harm.wiped, :wiped] or (is_ours and harms == [Harm.torn, :wiped])
  if is_blank {
    expect Store.mount(Options {}) fails :no_volume
    _ = new_store()
  } else if not is_ours {
    expect new_store() fails :other_version
    expect Store.mount(Options {}) fails :other_version
  } else if harms.has(:unharmed) {
    expect new_store() fails :disk_in_use
    expect mounted_count() == 0
    expect Store.mount(Options {}).totals.version.digit == written
  } else {
    expect new_store() fails :damaged
    expect Store.mount(Options {}) fails :damaged
  }
}

test "either superblock is enough, and damage to both is reported" {
  var store = new_store()
  set_count(edit store, 1)
  store.commit()
  Device.damage(each(0, 1), 20)
  expect mounted_count() == 1

  Device.damage(0, 20)
  Device.damage(1, 20)
  expect Store.mount(Options {}) fails :damaged
  expect new_store() fails :damaged
}

test "a synced write survives the power going off, and then damage to a superblock" {
  var disk = MemoryDisk.new(1000)
  with OldVolume = observatory() {
    with Device = edit disk {
      var volume = Volume.take_over()
      volume.write(volume.create("/tonight"), 0, "comet")
      volume.sync()
    }

    disk.cut_power(each(0..6))
    disk.damage(each(0, 1), 20)
    expect view_of(disk).get("/tonight")?.0 == Seen.file("/tonight", "comet")
  }
}

test "a volume works with one superblock that can't be read" {
  _ = with_log()
  with Device = Unreadable { blocks: [each(0, 1)] } {
    var volume = Volume.mount()
    expect volume.read_all("/log") == "comet seen"
    volume.write(volume.open("/log"), 10, " twice")
    volume.sync()
    expect mounted_log() == "comet seen twice"
  }
}

test "a volume with no whole superblock to read is neither missing nor overwritten" {
  _ = with_log()
  is_flipped = each(false, true)
  if is_flipped { Device.damage(1, 20) }
  with Device = Unreadable { blocks: if is_flipped { [0] } else { [0, 1] } } {
    expect Volume.mount() fails :device_failed
    expect Volume.take_over() fails :device_failed
  }

  expect mounted_log() == "comet seen"
}

test "any whole superblock is enough, and nothing is guessed of one that can't be read" {
  _ = with_log()
  harms = [each(Harm.all), each(Harm.all)]
  spoil(harms)
  written = Device.blocks_written
  with Device = Unreadable { blocks: [0, 1].filter(block => harms[block] is :unreadable) } {
    if harms.has(:unharmed) {
      expect mounted_log() == "comet seen"
      expect Volume.take_over() fails :disk_in_use
    } else if harms.has(:unreadable) {
      expect Volume.mount() fails :device_failed
      expect Volume.take_over() fails :device_failed
    }
  }

  expect harms.has(:unharmed) or Device.blocks_written == written
}

// The one that can't be read may be the newer, if a sync was cut short between the two.
test "a superblock that's unreadable for one mount does no harm later, wherever the work stops" {
  var volume = with_log()
  volume.write(volume.open("/log"), 10, " twice")
  Device.fail_after(each(0..=7))
  is_synced = {
    volume.sync()
    true
  } catch :device_failed {
    false
  }

  Device.recover()
  calls = each(0..=16)
  Device.fail_after(calls)
  seen: Text? = with Device = Unreadable { blocks: [each(0, 1)] } {
    some(mounted_log()) catch :device_failed { none }
  }

  expect seen is not none or calls < 16
  Device.cut_power(each(0..4))
  found = mounted_log()
  expect found == "comet seen twice" or (found == "comet seen" and not is_synced)
  expect seen is none or seen == found
}
