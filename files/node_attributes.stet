// Each node's attributes. They're in its row, but apart from the Node that the other calls read and
// save, so that nothing but these can change them.

part of catalog

pub fn Catalog.attributes(edit self, target: Target) -> Attributes {
  @row(target.id).recorded else node.unrecorded_attributes(target.kind)
}

// Says whether a node's attributes can be saved in a change that begins as a removal. They always
// can, unless that lengthens a row from version 1.
pub fn Catalog.has_room_for_attributes(edit self, id: Id) -> Bool {
  @row(id).recorded is not none or @has_room(rows: 1, blocks: 0, adding: :names)
}

pub fn Catalog.save_attributes(edit self, id: Id, changed: Attributes) {
  @put_row(id, Row { node: @node(id), recorded: changed })
  @recorded = proof_only(@recorded.with_entry(id, changed))
}

// Sets a node's time, within the change that it's the time of.
pub fn Catalog.touch(edit self, id: Id, now: Time) {
  row = @row(id)
  was = row.recorded else node.unrecorded_attributes(row.node.kind())
  if was.modified != now { @save_attributes(id, Attributes { ..was, modified: now }) }
}
