// The on-disk table that reunites hard links. It maps an old id to the node that was made for it,
// for as long as another of its names may turn up. Files with one name never enter it.
//
// Directories are entered too. One that's met twice would make the walk endless.

import ./catalog { Catalog, key }
import ./node { Id }

const no_id = Id(0)

pub fn find(edit catalog: Catalog, old_id: u64) -> Id? {
  found = try catalog.store.find(key(:links, no_id, old_id.be_bytes()))
  decode(catalog.store.tree.value(found))
}

// Returns some old id and its node, unless the table is empty.
pub fn first(edit catalog: Catalog) -> (u64, Id)? {
  start = key(:links, no_id)
  found = try catalog.store.seek(start)
  row = catalog.store.tree.key(found)
  if row.head != start.head { return none }
  (row.tail.load_be64(0), decode(catalog.store.tree.value(found)))
}

pub fn remember(edit catalog: Catalog, old_id: u64, id: Id) {
  catalog.store.put(key(:links, no_id, old_id.be_bytes()), u64(Int(id)).le_bytes())
}

pub fn forget(edit catalog: Catalog, old_id: u64) {
  catalog.store.remove(key(:links, no_id, old_id.be_bytes()))
}

fn decode(value: [u8]) -> Id { Id(Int(value.load_le64(0))) }
