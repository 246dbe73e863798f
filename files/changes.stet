// A lemma for each kind of change, which says that it leaves the tables in order.

import ./catalog { Target }
import ./node { File, Id, Node, Unfinished }
import ./reaching { follow, name_at }
import ./tables { Name, Tables }

pub proof fn add_root(root: Unfinished) {
  claim Tables {}.with_new_node(:directory(root)).is_in_order()
}

pub proof fn advance_directory(before: Tables, id: Id, rest: Unfinished?) {
  spec after = before.with_node(id, :directory(rest))

  require before.is_in_order(), before.is_unfinished(id)

  claim after.is_in_order() and after.keeps_names(before)
}

pub proof fn add_named_node(before: Tables, name: Name, added: Node) {
  spec after = before.with_new_node(added)
    .with_name(name, Target { id: Id(before.next_id), kind: added.kind() })

  require before.is_in_order(), before.has_no_node_past_next_id(), 0 <= before.next_id <= 1 << 56
  require before.is_directory(name.0), before.names.get(name) is none
  require if added is :file(file) { file.names == 1 }

  claim after.is_in_order() and after.loses_no_names(before)
  claim after.adds_no_names(before, if before.is_closed(name.0) { some(name) } else { none })

  reaching.connect_name(before, after, name)
}

pub proof fn add_name(before: Tables, name: Name, id: Id, file: File) {
  spec after = before.with_node(id, :file(file)).with_name(name, Target { id, kind: :file })

  require before.is_in_order(), before.is_directory(name.0), before.names.get(name) is none
  require before.file(id) is some(was) and file.names == was.names + 1

  claim after.is_in_order() and after.loses_no_names(before)
  claim after.adds_no_names(before, if before.is_closed(name.0) { some(name) } else { none })

  reaching.connect_name(before, after, name)
}

pub proof fn remove_name(before: Tables, name: Name, target: Target) {
  spec after = before.with_name(name, none).released(target.id)

  require before.is_in_order(), before.names.get(name) == target
  require target.kind is :file or before.is_empty(target.id)

  claim after.is_in_order() and after.adds_no_names(before, none)
  claim reaching.keeps_paths_to_names(before, after)

  prove before.is_empty(target.id)
  reaching.stay_connected(before, after.names)
  prove every path: List<List<u8>> {
    if follow(before.names, path) is some(end) and not before.is_empty(end.id) {
      follow(after.names, path) == end
    }
  } by {
    reaching.keep_other_path(before, after.names, path, name, [])
  }
}

pub spec fn with_moved_name(
  before: Tables,
  source: Name,
  destination: Name,
  moved: Target,
) -> Tables {
  cleared = if before.names.get(destination) is some(target) {
    before.released(target.id)
  } else {
    before
  }

  cleared.with_name(source, none).with_name(destination, moved)
}

pub spec fn may_replace(before: Tables, destination: Name, moved: Target) -> Bool {
  if before.names.get(destination) is some(target) {
    target != moved and (target.kind is :file or before.is_empty(target.id))
  }
}

pub proof fn move_name(
  before: Tables,
  source: Name,
  destination: Name,
  moved: Target,
  old_path: [[u8]],
  new_path: [[u8]],
) {
  spec after = with_moved_name(before, source, destination, moved)

  require before.is_in_order(),
    before.names.get(source) == moved,
    before.is_directory(destination.0)
  require name_at(before.names, old_path) == source, name_at(before.names, new_path) == destination
  require not old_path.is_prefix_of(new_path[..new_path.size - 1])
  require may_replace(before, destination, moved)

  claim after.is_in_order() and after.adds_no_names(before, destination)
  claim name_at(after.names, old_path) == source and name_at(after.names, new_path) == destination

  move_counts(before, source, destination, moved)
  prove if before.names.get(destination) is some(target) { before.is_empty(target.id) }
  prove every name: Name {
    name == source or name == destination or after.names.get(name) == before.names.get(name)
  }

  reaching.keep_other_path(
    before,
    after.names,
    old_path[..old_path.size - 1],
    destination,
    old_path,
  )
  reaching.keep_other_path(
    before,
    after.names,
    new_path[..new_path.size - 1],
    destination,
    old_path,
  )
  reaching.reach(after.names, new_path[..new_path.size - 1], destination.0)
  reaching.reach(after.names, new_path, moved.id)
  reaching.stay_connected(before, after.names)
}

proof fn move_counts(before: Tables, source: Name, destination: Name, moved: Target) {
  spec after = with_moved_name(before, source, destination, moved)

  require before.has_names_in_order(), before.names.get(source) == moved
  require before.is_directory(destination.0), may_replace(before, destination, moved)

  claim after.has_names_in_order() and after.adds_no_names(before, destination)
}

pub proof fn change_file(before: Tables, id: Id, file: File) {
  spec after = before.with_node(id, :file(file))

  require before.is_in_order(), before.file(id) is some(was) and file.names == was.names

  claim after.is_in_order() and after.keeps_names(before)
}

pub proof fn remove_nameless_file(before: Tables, id: Id) {
  spec after = before.with_node(id, none)

  require before.is_in_order(), before.file(id) is some(file) and file.names == 0

  claim after.is_in_order() and after.keeps_names(before)
}
