import ../memory_disk { MemoryDisk }
import ./counter { count_in, mounted_count, new_store, set_count }

with Device = MemoryDisk.new(200)

// Mounts and commits counts until the disk fails. Returns the last that was acknowledged.
fn commit_until_failure(start: Int, calls: Size) -> Int {
  var acknowledged = start
  Device.fail_after(calls)
  {
    var store = Store.mount(Options {})
    loop {
      set_count(edit store, u8(count_in(edit store) + 1))
      store.commit()
      acknowledged = store.totals.next_id
    }
  } catch :device_failed {}

  Device.recover()
  acknowledged
}

test "a commit is all or nothing, wherever the program dies and the power then fails" {
  _ = new_store()
  first = commit_until_failure(0, each(0..30))
  if each(true, false) { Device.cut_power(1) }
  second = commit_until_failure(first, each(0..12))
  Device.cut_power(each(0..4))
  expect second == first and first <= mounted_count() <= first + 1
}

test "a change that fails partway is never committed" {
  var store = new_store()
  set_count(edit store, 1)
  store.commit()
  Device.fail_after(0)
  expect set_count(edit store, 2) fails :device_failed
  Device.recover()
  expect store.commit() fails :stopped
  expect set_count(edit store, 3) fails :stopped
  expect mounted_count() == 1
}

test "a change that needs the held blocks commits to get them, and one that can't fit is refused" {
  var store = new_store(), pointers = [Pointer { block: 0, checksum: 0 }; 150]
  for _ in 0..3 {
    store.begin(0, 150)
    store.write_blocks(List.filled(150 * block_size, u8(1)), edit pointers)
    store.end()
    expect store.begin(0, 150) fails :no_space
    store.commit()

    store.begin_on_spare()
    for pointer in pointers { store.free_block(pointer) }
    store.end()
  }
}

test "a removal on a full disk commits to get the blocks that earlier ones freed" {
  var store = new_store(), pointers = [Pointer { block: 0, checksum: 0 }; 150]
  store.begin(0, 150)
  store.write_blocks(List.filled(150 * block_size, u8(1)), edit pointers)
  store.end()
  store.commit()

  // Each takes a new block in place of a committed one, as cutting a file short does.
  for pointer in pointers {
    var replacement = [pointer]
    store.begin_on_spare()
    store.free_block(pointer)
    store.write_blocks([u8(2); block_size], edit replacement)
    store.end()
  }

  expect store.tree.pager.space.used_count() == 152
}

test "the store commits by itself for what was written since the last time, and never for nothing" {
  _ = new_store()
  var store = Store.mount(Options { sync_after_blocks: 3 })
  for _ in 0..3 {
    // Three counts and the one page are over the limit, so it commits before 3, 6 and 9.
    generation = store.generation
    for count in 0..10 { set_count(edit store, u8(count)) }
    store.commit()
    written = Device.blocks_written
    store.commit()
    expect store.generation == generation + 4 and Device.blocks_written == written
  }
}

test "rows that are added while no blocks are short always leave enough for a removal" {
  with Device = MemoryDisk.new(each(40..80)) {
    var store = Store.new(Totals { old_volume: 7, next_id: 0 }, Options {}), head = 0
    while store.blocks_short_of_row() == 0 {
      store.begin_on_spare()
      store.put(Key { head, tail: [u8(1); page.max_tail_size] }, [u8(1); page.max_value_size])
      store.end()
      head += 1
    }

    expect head > 0
    store.begin_on_spare()
  }
}
