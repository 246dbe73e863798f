import ../memory_disk { MemoryDisk }

with Device = MemoryDisk.new(200)

fn new_store() -> Store {
  var store = Store.new(Totals { old_volume: 7, next_id: 0, blocks_left: 1 << 70 }, Options {})
  store.set_version(0)
  store.commit()
  store
}

// A version is a number that's kept in the totals and in a block that a row points to.
fn Store.set_version(edit self, version: u8) {
  key = Key { head: 1, tail: "" }
  var pointers = [Pointer { block: 0, checksum: 0 }]
  @begin(1, 1)
  if @find(key) is some(found) { @free_block(Pointer.decode(@tree.value(found))) }
  @write_blocks([version; block_size], edit pointers)
  @put(key, pointers[0].encode())
  @totals.next_id = version
  @end()
}

fn Store.version(edit self) -> Int {
  var bytes = [u8(0); block_size]
  if @find(Key { head: 1, tail: "" }) is some(found) {
    read_blocks([Pointer.decode(@tree.value(found))], edit bytes)
  }

  expect Totals { ..@totals, version: :before_erasures }
    == Totals { old_volume: 7, next_id: bytes[0], blocks_left: 1 << 70 }
  bytes[0]
}

// Mounts and commits versions until the disk fails. Returns the last that was acknowledged.
fn commit_until_failure(start: Int, calls: Size) -> Int {
  var acknowledged = start
  Device.fail_after(calls)
  {
    var store = Store.mount(Options {})
    loop {
      store.set_version(u8(store.version() + 1))
      store.commit()
      acknowledged = store.totals.next_id
    }
  } catch :device_failed {}

  Device.recover()
  acknowledged
}

fn mounted_version() -> Int {
  var store = Store.mount(Options {})
  store.version()
}

test "a commit is all or nothing, wherever the program dies and the power then fails" {
  _ = new_store()
  first = commit_until_failure(0, each(0..30))
  if each(true, false) { Device.cut_power(1) }
  second = commit_until_failure(first, each(0..12))
  Device.cut_power(each(0..4))
  expect second == first and first <= mounted_version() <= first + 1
}

test "either superblock is enough, and damage to both is reported" {
  var store = new_store()
  store.set_version(1)
  store.commit()
  Device.damage(each(0, 1), 20)
  expect mounted_version() == 1

  Device.damage(0, 20)
  Device.damage(1, 20)
  expect Store.mount(Options {}) fails :damaged
  expect new_store() fails :damaged
}

test "a blank disk isn't mounted, and a used one isn't formatted" {
  expect Store.mount(Options {}) fails :no_volume
  _ = new_store()
  expect new_store() fails :disk_in_use
}

test "a change that fails partway is never committed" {
  var store = new_store()
  store.set_version(1)
  store.commit()
  Device.fail_after(0)
  expect store.set_version(2) fails :device_failed
  Device.recover()
  expect store.commit() fails :stopped
  expect store.set_version(3) fails :stopped
  expect mounted_version() == 1
}

test "a change that needs the held blocks commits to get them, and one that can't fit is refused" {
  var store = new_store(), pointers = [Pointer { block: 0, checksum: 0 }; 150]
  for _ in 0..3 {
    store.begin(0, 150)
    store.write_blocks(List.filled(150 * block_size, u8(1)), edit pointers)
    store.end()
    expect store.begin(0, 150) fails :no_space
    store.commit()

    store.begin_on_spare()
    for pointer in pointers { store.free_block(pointer) }
    store.end()
  }
}

test "a removal on a full disk commits to get the blocks that earlier ones freed" {
  var store = new_store(), pointers = [Pointer { block: 0, checksum: 0 }; 150]
  store.begin(0, 150)
  store.write_blocks(List.filled(150 * block_size, u8(1)), edit pointers)
  store.end()
  store.commit()

  // Each takes a new block in place of a committed one, as cutting a file short does.
  for pointer in pointers {
    var replacement = [pointer]
    store.begin_on_spare()
    store.free_block(pointer)
    store.write_blocks([u8(2); block_size], edit replacement)
    store.end()
  }

  expect store.tree.pager.space.used_count() == 152
}

test "the store commits by itself for what was written since the last time, and never for nothing" {
  _ = new_store()
  var store = Store.mount(Options { sync_after_blocks: 3 })
  for _ in 0..3 {
    // Three versions and the one page are over the limit, so it commits before 3, 6 and 9.
    generation = store.generation
    for version in 0..10 { store.set_version(u8(version)) }
    store.commit()
    written = Device.blocks_written
    store.commit()
    expect store.generation == generation + 4 and Device.blocks_written == written
  }
}

test "a disk that has shrunk isn't mounted" {
  _ = new_store()
  for _ in 0..2 { Device.block_count.answer_next(199) }
  expect Store.mount(Options {}) fails :damaged
}

fn set_format_version(block: Size, version: u8) {
  var bytes = [u8(0); block_size]
  device.load(block, edit bytes)
  bytes[7] = version
  bytes.store_le32(block_size - 4, crc.crc32c(0, bytes[..block_size - 4]))
  device.store(block, bytes)
}

test "a volume in another version of the format isn't mounted or overwritten" {
  _ = new_store()
  for block in 0..2 { set_format_version(block, '4') }
  expect Store.mount(Options {}) fails :other_version
  expect new_store() fails :other_version
}

type Harm = unharmed | torn | wiped

test "a disk is only taken for blank if a first commit could have left it so" (version: u8) {
  _ = new_store()
  written = each(version, '1', '2', '3')
  is_ours = written is '1' | '2' | '3'
  harms = [each(Harm.all), each(Harm.all)]
  for block, harm in harms {
    set_format_version(block, written)
    if harm is :torn { Device.damage(block, 20) }
    if harm is :wiped { device.store(block, [u8(0); block_size]) }
  }

  is_blank = harms == [Harm.wiped, :wiped] or (is_ours and harms == [Harm.torn, :wiped])
  if is_blank {
    expect Store.mount(Options {}) fails :no_volume
    _ = new_store()
  } else if not is_ours {
    expect new_store() fails :other_version
    expect Store.mount(Options {}) fails :other_version
  } else if harms.has(:unharmed) {
    expect new_store() fails :disk_in_use
    expect mounted_version() == 0
    expect Store.mount(Options {}).totals.version.digit == written
  } else {
    expect new_store() fails :damaged
    expect Store.mount(Options {}) fails :damaged
  }
}

test "rows that are added while no blocks are short always leave enough for a removal" {
  with Device = MemoryDisk.new(each(40..80)) {
    var store = Store.new(Totals { old_volume: 7, next_id: 0 }, Options {}), head = 0
    while store.blocks_short_of_row() == 0 {
      store.begin_on_spare()
      store.put(Key { head, tail: [u8(1); page.max_tail_size] }, [u8(1); page.max_value_size])
      store.end()
      head += 1
    }

    expect head > 0
    store.begin_on_spare()
  }
}
