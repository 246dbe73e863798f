// Each node's attributes. They're in its row, but apart from the Node that the other calls read and
// save, so that nothing but these can change them.

part of catalog

pub spec fn Catalog.attributes_of(self, target: Target) -> Attributes {
  @attribute_table.by_id.get(target.id) else node.version_1_attributes(target.kind)
}

pub fn Catalog.attributes(edit self, target: Target) -> Attributes {
  claim if @is_faithful {
    old @is_faithful and (fails or result == @attributes_of(target))
  }

  @row(target.id).attributes else node.version_1_attributes(target.kind)
}

// Says whether a node's attributes can be saved in a change that begins on the spare. They always
// can, unless that lengthens a row from version 1.
pub fn Catalog.has_room_for_attributes(edit self, id: Id) -> Bool {
  claim if @is_faithful { old @is_faithful }
  claim if succeeds { @store.has_open_change == old @store.has_open_change }
  claim if old @store.has_open_change { @store.has_open_change }

  @row(id).attributes is not none or @has_room(rows.to_add_attributes, blocks: 0, adding: :names)
}

pub fn Catalog.save_attributes(edit self, id: Id, changed: Attributes) {
  claim if @is_faithful { old @is_faithful }
  claim if succeeds {
    identical(@attribute_table, (old @attribute_table).with_entry(id, changed))
  }

  @put_row(id, Row { node: @node(id), attributes: changed })
  @attribute_table = proof_only(@attribute_table.with_entry(id, changed))
}

// Sets a node's time, within the change that it's the time of.
pub fn Catalog.touch(edit self, id: Id, now: Time) {
  claim if @is_faithful { old @is_faithful }
  claim if succeeds and @is_faithful {
    @attribute_table.keeps(old @attribute_table, id)
      and @attribute_table.sets_only_times(old @attribute_table)
  }

  row = @row(id)
  was = row.attributes else node.version_1_attributes(row.node.kind())
  if was.modified != now { @save_attributes(id, Attributes { ..was, modified: now }) }
}

// Begins a change on the spare, and sets a node's time in it. If the node is from version 1, and
// the disk is too full to lengthen its row, the change goes ahead without the time.
pub fn Catalog.begin_on_spare_and_touch(edit self, id: Id, now: Time) {
  has_room = @has_room_for_attributes(id)
  @begin_on_spare()
  if has_room { @touch(id, now) }
}
