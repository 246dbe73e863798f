// What the catalog's tables hold, as plain maps that only proofs can see.

import ./node { File, Id, Node }

pub spec data Tables {
  next_id: Int = Int(node.root),
  nodes: SpecMap<Id, Node> = SpecMap<Id, Node>(),
}

pub spec fn Tables.file(self, id: Id) -> File? {
  if @nodes.get(id) is some(:file(file)) { file } else { none }
}

pub spec fn Tables.is_unfinished(self, id: Id) -> Bool { is_unfinished(@nodes.get(id)) }

spec fn is_unfinished(found: Node?) -> Bool { found is some(:directory(some(_))) }

spec fn is_file_left(found: Node?) -> Bool {
  found is some(:file(file)) and file.names > 0 and file.missing_blocks > 0
}

pub spec fn Tables.directories_left(self) -> Int {
  @nodes.entry_list().count(entry => is_unfinished(entry.value))
}

pub spec fn Tables.files_left(self) -> Int {
  @nodes.entry_list().count(entry => is_file_left(entry.value))
}

// Saves a node, or with none, removes it.
pub spec fn Tables.with_node(self, id: Id, saved: Node?) -> Tables {
  spec before = @nodes.get(id)

  claim result.directories_left()
    == @directories_left() - Int(is_unfinished(before)) + Int(is_unfinished(saved))
  claim result.files_left() == @files_left() - Int(is_file_left(before)) + Int(is_file_left(saved))

  nodes = if saved is some(present) { @nodes.with_entry(id, present) } else { @nodes.without(id) }
  Tables { ..self, nodes }
}
