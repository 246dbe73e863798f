// The attributes in every node's row, for proofs.

import ../attributes { Attributes }
import ./node { Id }

// A node that version 1 made has none until a call sets one. Ids are never used again, so a deleted
// node's are left here.
pub spec data AttributeTable {
  next_id: Int = Int(node.root),
  by_id: SpecMap<Id, Attributes> = SpecMap<Id, Attributes>(),
}

pub spec fn AttributeTable.with_entry(self, id: Id, saved: Attributes) -> AttributeTable {
  AttributeTable { ..self, by_id: @by_id.with_entry(id, saved) }
}
