// The attributes in every node's row, for proofs.

import ../attributes { Attributes }
import ./node { Id }

// A node that version 1 made has none until a call sets one. Ids are never used again, so a deleted
// node's are left here.
pub spec data AttributeTable {
  next_id: Int = Int(node.root),
  by_id: SpecMap<Id, Attributes> = SpecMap<Id, Attributes>(),
}

pub spec fn AttributeTable.with_entry(self, id: Id, saved: Attributes) -> AttributeTable {
  AttributeTable { ..self, by_id: @by_id.with_entry(id, saved) }
}

// Each node that was there before has the attributes that it had, unless it's `changed`.
pub spec fn AttributeTable.keeps(self, before: AttributeTable, changed: Id?) -> Bool {
  opaque

  claim if identical(self, before) { result }
  claim if result { before.next_id <= @next_id }
  claim if result {
    every id: Id { @keeps_at(before, changed, id) }
  }

  before.next_id <= @next_id and every id: Id { @keeps_at(before, changed, id) }
}

spec fn AttributeTable.keeps_at(self, before: AttributeTable, changed: Id?, id: Id) -> Bool {
  Int(id) >= before.next_id or id == changed or @by_id.get(id) == before.by_id.get(id)
}

// Each node that had a mode, an owner and a group in its row still has those.
pub spec fn AttributeTable.sets_only_times(self, before: AttributeTable) -> Bool {
  opaque

  claim if identical(self, before) { result }

  before.next_id <= @next_id and every id: Id {
    if Int(id) < before.next_id and before.by_id.get(id) is some(was) {
      @by_id.get(id) is some(now) and now == Attributes { ..was, modified: now.modified }
    }
  }
}

proof fn keeping_twice(
  first: AttributeTable,
  second: AttributeTable,
  third: AttributeTable,
  changed: Id?,
) {
  about second.keeps(first, none), third.keeps(second, changed)
  claim if second.keeps(first, none) and third.keeps(second, changed) {
    third.keeps(first, changed)
  }
}

proof fn keeping_all(first: AttributeTable, second: AttributeTable, changed: Id?) {
  about second.keeps(first, changed)
  claim if second.keeps(first, none) { second.keeps(first, changed) }
}

proof fn setting_no_times(first: AttributeTable, second: AttributeTable) {
  about second.keeps(first, none)
  claim if second.keeps(first, none) { second.sets_only_times(first) }
}

proof fn setting_times_twice(first: AttributeTable, second: AttributeTable, third: AttributeTable) {
  about second.sets_only_times(first), third.sets_only_times(second)
  claim if second.sets_only_times(first) and third.sets_only_times(second) {
    third.sets_only_times(first)
  }
}
