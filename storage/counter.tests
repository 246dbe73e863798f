// A store that holds one number, both in its totals and in a block that a row points to.

import ../device { block_size }
import ./page { Key }
import ./pager { Pointer }
import ./store { Options, Store, read_blocks }
import ./superblock { Totals }

pub fn new_store() -> Store {
  var store = Store.new(Totals { old_volume: 7, next_id: 0, blocks_left: 1 << 70 }, Options {})
  set_count(edit store, 0)
  store.commit()
  store
}

pub fn set_count(edit store: Store, count: u8) {
  key = Key { head: 1, tail: "" }
  var pointers = [Pointer { block: 0, checksum: 0 }]
  store.begin(1, 1)
  if store.find(key) is some(found) { store.free_block(Pointer.decode(store.tree.value(found))) }
  store.write_blocks([count; block_size], edit pointers)
  store.put(key, pointers[0].encode())
  store.totals.next_id = count
  store.end()
}

pub fn count_in(edit store: Store) -> Int {
  var bytes = [u8(0); block_size]
  if store.find(Key { head: 1, tail: "" }) is some(found) {
    read_blocks([Pointer.decode(store.tree.value(found))], edit bytes)
  }

  expect Totals { ..store.totals, version: :before_erasures }
    == Totals { old_volume: 7, next_id: bytes[0], blocks_left: 1 << 70 }
  bytes[0]
}

pub fn mounted_count() -> Int {
  var store = Store.mount(Options {})
  count_in(edit store)
}
