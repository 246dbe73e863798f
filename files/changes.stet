// A lemma for each kind of change, which says that it leaves the tables in order.

import ../old_volume { OldEntry }
import ./catalog { Target }
import ./node { File, Id, Node, Unfinished }
import ./reaching { follow, name_at }
import ./tables { Name, Tables, fits }

pub proof fn add_root(root: OldEntry) {
  require root.kind is :directory
  claim with_old_node(Tables {}, root).is_in_order()
}

pub proof fn advance_directory(before: Tables, id: Id, rest: Unfinished?) {
  spec after = before.with_node(id, :directory(rest))

  require before.is_in_order(), before.is_unfinished(id)

  claim after.is_in_order() and after.keeps_names(before)
}

pub spec fn with_old_node(before: Tables, entry: OldEntry) -> Tables {
  require 0 <= before.next_id <= 1 << 56

  added = before.with_new_node(Node.from_old(entry))
  if entry.kind is :file(found) | :symlink(found) and found.links == 1 {
    added
  } else {
    added.with_link(entry.id, Id(before.next_id))
  }
}

// Imports the first name of an old file or directory.
pub proof fn import_first(before: Tables, directory: Id, entry: OldEntry) {
  spec target = Target { id: Id(before.next_id), kind: Node.from_old(entry).kind() }
  spec after = with_old_node(before, entry)
    .with_name((directory, entry.name), target)
    .with_sighting(entry, target.id)

  require before.is_in_order(), before.has_no_node_past_next_id(), 0 <= before.next_id <= 1 << 56
  require before.is_unfinished(directory), before.names.get((directory, entry.name)) is none
  require before.links.get(entry.id) is none

  claim after.is_in_order() and after.keeps_names(before)
  claim before.awaited(entry.id) is none

  name_node(before, after, (directory, entry.name), target, Node.from_old(entry))
}

pub spec fn reunited(before: Tables, id: Id, file: File) -> Tables {
  require file.undiscovered_names > 0, file.names < Int.max_value()

  saved = before.with_node(id, :file(file.with_discovered_name()))
  if file.undiscovered_names == 1 { saved.with_link(file.old_id, none) } else { saved }
}

// Imports a later name.
pub proof fn import_again(before: Tables, directory: Id, entry: OldEntry, id: Id, file: File) {
  spec target = Target { id, kind: file.kind() }
  spec after =
    reunited(before, id, file).with_name((directory, entry.name), target).with_sighting(entry, id)

  require before.is_in_order(), file.undiscovered_names > 0, file.names < Int.max_value()
  require before.is_unfinished(directory), before.names.get((directory, entry.name)) is none
  require before.links.get(entry.id) == id, before.file(id) == file

  claim after.is_in_order() and after.keeps_names(before)
  claim before.awaited(entry.id) == id

  name_node(before, after, (directory, entry.name), target, :file(file.with_discovered_name()))
}

// The node has one name, and nothing from the old volume.
pub spec fn is_new(added: Node) -> Bool {
  match added {
    :directory(unfinished) => unfinished is none
    :file(file) => file == File { is_symlink: file.is_symlink, size: file.size }
  }
}

pub proof fn create(before: Tables, name: Name, added: Node) {
  spec target = Target { id: Id(before.next_id), kind: added.kind() }
  spec after = before.with_new_node(added).with_name(name, target)

  require before.is_in_order(), before.has_no_node_past_next_id(), 0 <= before.next_id <= 1 << 56
  require fits(name), before.is_finished(name.0), before.names.get(name) is none
  require is_new(added)

  claim after.is_in_order() and after.loses_no_names(before) and after.adds_no_names(before, name)

  name_node(before, after, name, target, added)
}

pub proof fn link(before: Tables, name: Name, id: Id, file: File) {
  spec target = Target { id, kind: file.kind() }
  spec after = before.with_node(id, :file(file)).with_name(name, target)

  require before.is_in_order()
  require fits(name), before.is_finished(name.0), before.names.get(name) is none
  require before.file(id) is some(was)
    and file.names == was.names + 1
    and was == File { ..file, names: was.names }

  claim after.is_in_order() and after.loses_no_names(before) and after.adds_no_names(before, name)

  name_node(before, after, name, target, :file(file))
}

// Those four each add a name, for a new node or for a file that has one more name than it had.
proof fn name_node(before: Tables, after: Tables, name: Name, target: Target, named: Node) {
  require before.is_in_order()
  require fits(name), before.is_directory(name.0), before.names.get(name) is none
  require identical(after.names, before.with_name(name, target).names)
  require identical(after.nodes, before.with_node(target.id, named).nodes)
  require target.kind == named.kind(), after.next_id >= before.next_id
  require match before.nodes.get(target.id) {
    none => Int(target.id) >= before.next_id and if named is :file(file) { file.names == 1 }
    some(found) => found is :file(was)
      and named is :file(file)
      and file.names == was.names + 1
      and file.is_symlink == was.is_symlink
  }

  claim after.has_names_in_order()
    and reaching.is_connected(after.names)
    and after.loses_no_names(before)
  claim after.adds_no_names(before, if before.is_closed(name.0) { some(name) } else { none })

  reaching.connect_name(before, after, name)
}

pub proof fn remove_name(before: Tables, name: Name, target: Target) {
  spec after = before.with_name(name, none).released(target.id)

  require before.is_in_order(), fits(name), before.names.get(name) == target
  require target.kind is not :directory or before.is_empty(target.id)

  claim after.is_in_order() and after.adds_no_names(before, none)
  claim reaching.keeps_paths_to_names(before, after)

  prove before.is_empty(target.id)
  reaching.stay_connected(before, after.names)
  prove every path: List<List<u8>> {
    if follow(before.names, path) is some(end) and not before.is_empty(end.id) {
      follow(after.names, path) == end
    }
  } by {
    reaching.keep_other_path(before, after.names, path, name, [])
  }
}

pub spec fn with_moved_name(
  before: Tables,
  source: Name,
  destination: Name,
  moved: Target,
) -> Tables {
  require fits(source), fits(destination)

  cleared = if before.names.get(destination) is some(target) {
    before.released(target.id)
  } else {
    before
  }

  cleared.with_name(source, none).with_name(destination, moved)
}

pub spec fn may_replace(before: Tables, destination: Name, moved: Target) -> Bool {
  if before.names.get(destination) is some(target) {
    target != moved and (target.kind is not :directory or before.is_empty(target.id))
  }
}

pub proof fn move_name(
  before: Tables,
  source: Name,
  destination: Name,
  moved: Target,
  old_path: [[u8]],
  new_path: [[u8]],
) {
  spec after = with_moved_name(before, source, destination, moved)

  require fits(source), fits(destination)
  require before.is_in_order(),
    before.names.get(source) == moved,
    before.is_directory(destination.0)
  require name_at(before.names, old_path) == source, name_at(before.names, new_path) == destination
  require not old_path.is_prefix_of(new_path[..new_path.size - 1])
  require may_replace(before, destination, moved)

  claim after.is_in_order() and after.adds_no_names(before, destination)
  claim name_at(after.names, old_path) == source and name_at(after.names, new_path) == destination

  move_counts(before, source, destination, moved)

  reaching.keep_other_path(
    before,
    after.names,
    old_path[..old_path.size - 1],
    destination,
    old_path,
  )
  reaching.keep_other_path(
    before,
    after.names,
    new_path[..new_path.size - 1],
    destination,
    old_path,
  )
  reaching.reach(after.names, new_path, moved.id)
  reaching.stay_connected(before, after.names)
}

proof fn move_counts(before: Tables, source: Name, destination: Name, moved: Target) {
  spec after = with_moved_name(before, source, destination, moved)

  require fits(source), fits(destination)
  require before.has_names_in_order(), before.names.get(source) == moved
  require before.is_directory(destination.0), may_replace(before, destination, moved)

  claim after.has_names_in_order() and after.adds_no_names(before, destination)
}

// They differ only in their contents.
pub spec fn is_same_file(was: File, now: File) -> Bool {
  now.names == was.names
    and now.undiscovered_names == was.undiscovered_names
    and now.old_id == was.old_id
    and now.is_symlink == was.is_symlink
}

pub proof fn change_file(before: Tables, id: Id, file: File) {
  spec after = before.with_node(id, :file(file))

  require before.is_in_order(), before.file(id) is some(was) and is_same_file(was, file)

  claim after.is_in_order() and after.keeps_names(before)
}

pub proof fn remove_nameless_file(before: Tables, id: Id) {
  spec after = before.with_node(id, none)

  require before.is_in_order(), before.file(id) is some(file) and file.names == 0
  require tables.directories_left(before.nodes) == 0

  claim after.is_in_order() and after.keeps_names(before)
}

pub proof fn forget_link(before: Tables, old_id: u64) {
  spec after = before.with_link(old_id, none)

  require before.is_in_order(), tables.directories_left(before.nodes) == 0

  claim after.is_in_order() and after.keeps_names(before)
}
