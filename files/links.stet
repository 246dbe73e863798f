// The on-disk table that reunites hard links. It maps an old id to the node that was made for it,
// for as long as another of its names may turn up. Files with one name never enter it.
//
// Directories are entered too. One that's met twice would make the walk endless.

part of catalog

const no_id = Id(0)

pub fn Catalog.find_link(edit self, old_id: u64) -> Id? {
  found = try @store.find(key(:links, no_id, old_id.be_bytes()))
  decode_id(@store.tree.value(found))
}

// Returns some old id and its node, unless the table is empty.
pub fn Catalog.first_link(edit self) -> (u64, Id)? {
  start = key(:links, no_id)
  found = try @store.seek(start)
  row = @store.tree.key(found)
  if row.head != start.head { return none }
  (row.tail.load_be64(0), decode_id(@store.tree.value(found)))
}

pub fn Catalog.put_link(edit self, old_id: u64, id: Id) {
  @store.put(key(:links, no_id, old_id.be_bytes()), u64(Int(id)).le_bytes())
}

pub fn Catalog.remove_link(edit self, old_id: u64) {
  @store.remove(key(:links, no_id, old_id.be_bytes()))
}

fn decode_id(value: [u8]) -> Id { Id(Int(value.load_le64(0))) }
