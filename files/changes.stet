// A lemma for each kind of change, which says that it leaves the tables in order.

import ./catalog { Target }
import ./node { File, Id, Node, Unfinished }
import ./tables { Name, Tables }

pub proof fn add_root(root: Unfinished) {
  claim Tables {}.with_new_node(:directory(root)).is_in_order()
}

pub proof fn advance_directory(before: Tables, id: Id, rest: Unfinished?) {
  spec after = before.with_node(id, :directory(rest))

  require before.is_in_order(), before.is_unfinished(id)

  claim after.is_in_order() and after.keeps_names(before)
}

pub proof fn add_named_node(before: Tables, name: Name, added: Node) {
  spec after = before.with_new_node(added)
    .with_name(name, Target { id: Id(before.next_id), kind: added.kind() })

  require before.is_in_order(), before.has_no_node_past_next_id(), 0 <= before.next_id <= 1 << 56
  require before.is_directory(name.0), before.names.get(name) is none
  require if added is :file(file) { file.names == 1 }

  claim after.is_in_order() and after.loses_no_names(before)
  claim after.adds_no_names(before, if before.is_closed(name.0) { some(name) } else { none })
}

pub proof fn add_name(before: Tables, name: Name, id: Id, file: File) {
  spec after = before.with_node(id, :file(file)).with_name(name, Target { id, kind: :file })

  require before.is_in_order(), before.is_directory(name.0), before.names.get(name) is none
  require before.file(id) is some(was) and file.names == was.names + 1

  claim after.is_in_order() and after.loses_no_names(before)
  claim after.adds_no_names(before, if before.is_closed(name.0) { some(name) } else { none })
}

pub proof fn remove_name(before: Tables, name: Name, target: Target) {
  spec after = before.with_name(name, none).released(target.id)

  require before.is_in_order(), before.names.get(name) == target
  require target.kind is :file or before.is_empty(target.id)

  claim after.is_in_order() and after.adds_no_names(before, none)
}

pub proof fn move_name(before: Tables, source: Name, destination: Name, moved: Target) {
  spec replaced = before.names.get(destination)
  spec cleared = if replaced is some(target) { before.released(target.id) } else { before }
  spec after = cleared.with_name(source, none).with_name(destination, moved)

  require before.is_in_order(),
    before.names.get(source) == moved,
    before.is_directory(destination.0)
  require if replaced is some(target) {
    target != moved and (target.kind is :file or before.is_empty(target.id))
  }

  claim after.is_in_order() and after.adds_no_names(before, destination)
}

pub proof fn change_file(before: Tables, id: Id, file: File) {
  spec after = before.with_node(id, :file(file))

  require before.is_in_order(), before.file(id) is some(was) and file.names == was.names

  claim after.is_in_order() and after.keeps_names(before)
}

pub proof fn remove_nameless_file(before: Tables, id: Id) {
  spec after = before.with_node(id, none)

  require before.is_in_order(), before.file(id) is some(file) and file.names == 0

  claim after.is_in_order() and after.keeps_names(before)
}
