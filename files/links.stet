// The on-disk table that reunites hard links. It maps an old id to the node that was made for it,
// for as long as another of its names may turn up. Files with one name never enter it.
//
// Directories are entered too. One that's met twice would make the walk endless.

part of catalog

const no_id = Id(0)

pub fn Catalog.find_link(edit self, old_id: u64) -> Id? {
  claim if @is_faithful {
    old @is_faithful and (fails or result == @tables.links.get(old_id))
  }

  found =
    @store.find(key(:links, no_id, link_tail(old_id))).map(row => decode_id(@store.tree.value(row)))
  @is_faithful = proof_only(@is_faithful and found == @tables.links.get(old_id))
  found
}

// Returns some old id and its node, unless the table is empty.
pub fn Catalog.first_link(edit self) -> (u64, Id)? {
  found = try @seek(key(:links, no_id))
  (@store.tree.key(found).tail.load_be64(0), decode_id(@store.tree.value(found)))
}

pub fn Catalog.put_link(edit self, old_id: u64, id: Id) {
  claim if succeeds { identical(@tables, (old @tables).with_link(old_id, id)) }

  @store.put(key(:links, no_id, link_tail(old_id)), encode_id(id))
  @tables = proof_only(@tables.with_link(old_id, id))
}

pub fn Catalog.remove_link(edit self, old_id: u64) {
  claim if succeeds { identical(@tables, (old @tables).with_link(old_id, none)) }

  @store.remove(key(:links, no_id, link_tail(old_id)))
  @tables = proof_only(@tables.with_link(old_id, none))
}

// Adds a name that came from the old volume.
pub fn Catalog.put_old_name(edit self, directory: Id, entry: OldEntry, target: Target) {
  require entry.name.size <= max_tail_size
  claim if succeeds {
    identical(
      @tables,
      (old @tables).with_name((directory, entry.name), target).with_sighting(entry, target.id),
    )
  }

  @put_name(directory, entry.name, target)
  @tables = proof_only(@tables.with_sighting(entry, target.id))
}

fn link_tail(old_id: u64) -> [u8; 8] {
  claim result.load_be64(0) == old_id

  old_id.be_bytes()
}

fn encode_id(id: Id) -> [u8; 8] {
  claim decode_id(result) == id

  u64(Int(id)).le_bytes()
}

fn decode_id(value: [u8]) -> Id { Id(Int(value.load_le64(0))) }
