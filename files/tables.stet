// What the catalog's tables hold, as plain maps that only proofs can see.

import ../old_volume { OldEntry }
import ./catalog { Entry, Target }
import ./node { File, Id, Node }
import ./reaching

// A directory, and a name in it.
pub type Name = (Id, List<u8>)
pub type Names = SpecMap<Name, Target>

// A proof's list can be any length, but a map only holds keys that code could. The prover takes
// that for granted of a `pub` function's arguments here, and not in a program that imports the
// package.
pub spec fn fits(name: Name) -> Bool { name.1.size <= Size.max_items() }

pub spec data Tables {
  next_id: Int = Int(node.root),
  nodes: SpecMap<Id, Node> = SpecMap<Id, Node>(),
  names: Names = SpecMap<Name, Target>(),
  links: SpecMap<u64, Id> = SpecMap<u64, Id>(),
  // This is history, and isn't on the disk: each old id that a name has been imported for.
  sightings: SpecMap<u64, Sighting> = SpecMap<u64, Sighting>(),
}

// The node that an old file's first name was given, and how many more its link count promises.
pub data Sighting { id: Id, names_to_come: Int }

// This holds between changes, and so of whatever is committed.
pub spec fn Tables.is_in_order(self) -> Bool {
  @has_names_in_order() and reaching.is_connected(@names) and @has_links_in_order()
}

// Every name is in a directory and has a node, and every node has as many names as it says.
pub spec fn Tables.has_names_in_order(self) -> Bool {
  opaque

  claim if result {
    every name: Name {
      if @names.get(name) is some(target) and @file(target.id) is some(file) { file.names > 0 }
    }
  }

  claim if result { @is_directory(node.root) and @has_no_dangling_name() }

  @is_directory(node.root) and @has_no_dangling_name() and every id: Id {
    name_count(@names, id) == match @nodes.get(id) {
      some(:file(file)) => file.names
      some(:directory(_)) => Int(id != node.root)
      none => 0
    }
  }
}

// While another name of an old file may turn up, its node exists and the link table leads to it.
// The table never leads to any other file.
pub spec fn Tables.has_links_in_order(self) -> Bool {
  opaque

  (every old_id: u64 {
    if @awaited(old_id) is some(id) and directories_left(@nodes) > 0 {
      @links.get(old_id) == id and @file(id) is not none
    }
  })
    and every old_id: u64 {
      if @links.get(old_id) is some(id) {
        Int(id) < @next_id
          and if @file(id) is some(file) {
            file.old_id == old_id
              and file.undiscovered_names > 0
              and @sightings.get(old_id) == Sighting { id, names_to_come: file.undiscovered_names }
          }
      }
    }
}

// The node that an earlier name of this old file was given, unless its link count has been used up.
pub spec fn Tables.awaited(self, old_id: u64) -> Id? {
  if @sightings.get(old_id) is some(seen) and seen.names_to_come > 0 { seen.id } else { none }
}

// The node was made for this old id. Only the link table says so of a directory.
pub spec fn Tables.came_from(self, id: Id, old_id: u64) -> Bool {
  if @file(id) is some(file) { file.old_id == old_id } else { @links.get(old_id) == id }
}

spec fn Tables.has_no_dangling_name(self) -> Bool {
  every name: Name {
    if @names.get(name) is some(target) { @is_directory(name.0) and @has(target) }
  }
}

pub spec fn Tables.has_no_node_past_next_id(self) -> Bool {
  every id: Id {
    if @nodes.get(id) is not none { Int(id) < @next_id }
  }
}

// No directory that was closed has been opened again, or has gained a name other than `made`.
pub spec fn Tables.adds_no_names(self, before: Tables, made: Name?) -> Bool {
  opaque

  claim if identical(self, before) { result }
  claim if result {
    every id: Id {
      if before.is_closed(id) { @is_closed(id) }
    }
  }

  (every id: Id {
    if before.is_closed(id) { @is_closed(id) }
  })
    and every name: Name {
      if @names.get(name) is some(target) and before.is_closed(name.0) and name != made {
        before.names.get(name) == target
      }
    }
}

// Every name is still there, for the same node.
pub spec fn Tables.loses_no_names(self, before: Tables) -> Bool {
  opaque

  claim if identical(self, before) { result }
  claim if result {
    every name: Name {
      if before.names.get(name) is some(target) { @names.get(name) == target }
    }
  }

  claim if result {
    every id: Id {
      if before.is_directory(id) { @is_directory(id) }
    }
  }

  (every name: Name {
    if before.names.get(name) is some(target) { @names.get(name) == target }
  })
    and every id: Id {
      if before.is_directory(id) { @is_directory(id) }
    }
}

pub spec fn Tables.keeps_names(self, before: Tables) -> Bool {
  @adds_no_names(before, none) and @loses_no_names(before)
}

proof fn adding_no_names_twice(first: Tables, second: Tables, third: Tables, made: Name?) {
  about second.adds_no_names(first, none), third.adds_no_names(second, made)
  claim if second.adds_no_names(first, none) and third.adds_no_names(second, made) {
    third.adds_no_names(first, made)
  }
}

proof fn adding_no_names_at_all(first: Tables, second: Tables, made: Name?) {
  about second.adds_no_names(first, made)
  claim if second.adds_no_names(first, none) { second.adds_no_names(first, made) }
}

proof fn losing_no_names_twice(first: Tables, second: Tables, third: Tables) {
  about second.loses_no_names(first), third.loses_no_names(second)
  claim if second.loses_no_names(first) and third.loses_no_names(second) {
    third.loses_no_names(first)
  }
}

pub spec fn Tables.has(self, target: Target) -> Bool {
  @nodes.get(target.id) is some(found) and found.kind() == target.kind
}

pub spec fn Tables.is_directory(self, id: Id) -> Bool { @nodes.get(id) is some(:directory(_)) }

pub spec fn Tables.is_finished(self, id: Id) -> Bool { @nodes.get(id) is some(:directory(none)) }

// The old volume can add nothing under this id: it's a finished directory, a file, or deleted.
pub spec fn Tables.is_closed(self, id: Id) -> Bool { Int(id) < @next_id and not @is_unfinished(id) }

pub spec fn Tables.is_empty(self, directory: Id) -> Bool {
  every name: Name {
    if @names.get(name) is not none { name.0 != directory }
  }
}

// What proofs rely on in an answer of `Catalog.name_after`.
pub spec fn Tables.may_list(self, directory: Id, after: [u8], next: Entry?) -> Bool {
  match next {
    some(entry) => @names.get((directory, entry.name)) == entry.target
    none => after.size > 0 or @is_empty(directory)
  }
}

pub spec fn name_count(names: Names, id: Id) -> Int {
  opaque

  claim result >= 0
  claim result == 0 or any name: Name { names.get(name) is some(target) and target.id == id }
  claim every name: Name {
    if names.get(name) is some(target) and target.id == id { result > 0 }
  }

  names.entry_list().count(entry => entry.value.id == id)
}

pub proof fn count_two(names: Names, first: Name, second: Name, id: Id) {
  require names.get(first) is some(one) and one.id == id
  require names.get(second) is some(other) and other.id == id
  claim first == second or name_count(names, id) >= 2
}

pub spec fn Tables.file(self, id: Id) -> File? {
  if @nodes.get(id) is some(:file(file)) { file } else { none }
}

pub spec fn Tables.is_unfinished(self, id: Id) -> Bool { is_unfinished(@nodes.get(id)) }

spec fn is_unfinished(found: Node?) -> Bool { found is some(:directory(some(_))) }

spec fn is_file_left(found: Node?) -> Bool {
  found is some(:file(file)) and file.names > 0 and file.missing_blocks > 0
}

pub spec fn is_left(found: Node?) -> Bool { is_unfinished(found) or is_file_left(found) }

pub spec fn directories_left(nodes: SpecMap<Id, Node>) -> Int {
  opaque

  claim result >= 0
  claim result == 0 or any id: Id { is_unfinished(nodes.get(id)) }
  claim every id: Id {
    if is_unfinished(nodes.get(id)) { result > 0 }
  }

  nodes.entry_list().count(entry => is_unfinished(entry.value))
}

pub spec fn files_left(nodes: SpecMap<Id, Node>) -> Int {
  opaque

  claim result >= 0
  claim result == 0 or any id: Id { is_file_left(nodes.get(id)) }
  claim every id: Id {
    if is_file_left(nodes.get(id)) { result > 0 }
  }

  nodes.entry_list().count(entry => is_file_left(entry.value))
}

// Saves a node, or with none, removes it.
pub spec fn Tables.with_node(self, id: Id, saved: Node?) -> Tables {
  Tables { ..self, nodes: set_node(@nodes, id, saved) }
}

pub spec fn Tables.with_new_node(self, added: Node) -> Tables {
  require 0 <= @next_id <= 1 << 56

  Tables { ..self, next_id: @next_id + 1 }.with_node(Id(@next_id), added)
}

// Saves a name, or with none, removes it.
pub spec fn Tables.with_name(self, name: Name, saved: Target?) -> Tables {
  require fits(name)

  Tables { ..self, names: set_name(@names, name, saved) }
}

// Saves a link, or with none, removes it.
pub spec fn Tables.with_link(self, old_id: u64, saved: Id?) -> Tables {
  links = if saved is some(id) { @links.with_entry(old_id, id) } else { @links.without(old_id) }
  Tables { ..self, links }
}

// Notes that an entry of the old volume was imported as a name of this node.
pub spec fn Tables.with_sighting(self, entry: OldEntry, id: Id) -> Tables {
  seen = if @sightings.get(entry.id) is some(earlier) and earlier.names_to_come > 0 {
    Sighting { ..earlier, names_to_come: earlier.names_to_come - 1 }
  } else {
    Sighting {
      id,
      names_to_come: if entry.kind is :file(found) | :symlink(found) { found.links - 1 } else { 0 },
    }
  }

  Tables { ..self, sightings: @sightings.with_entry(entry.id, seen) }
}

spec fn set_node(nodes: SpecMap<Id, Node>, id: Id, saved: Node?) -> SpecMap<Id, Node> {
  opaque

  claim every other: Id {
    result.get(other) == if other == id { saved } else { nodes.get(other) }
  }

  claim directories_left(result)
    == directories_left(nodes) - Int(is_unfinished(nodes.get(id))) + Int(is_unfinished(saved))
  claim files_left(result)
    == files_left(nodes) - Int(is_file_left(nodes.get(id))) + Int(is_file_left(saved))

  if saved is some(present) { nodes.with_entry(id, present) } else { nodes.without(id) }
}

spec fn set_name(names: Names, name: Name, saved: Target?) -> Names {
  opaque

  require fits(name)
  claim every other: Name {
    result.get(other) == if other == name { saved } else { names.get(other) }
  }

  claim every id: Id {
    name_count(result, id)
      == name_count(names, id)
        - Int(names.get(name) is some(was) and was.id == id)
        + Int(saved is some(now) and now.id == id)
  }

  if saved is some(target) { names.with_entry(name, target) } else { names.without(name) }
}

// What's left of a node that has lost a name.
pub spec fn Tables.released(self, id: Id) -> Tables {
  @with_node(
    id,
    if @file(id) is some(file)
        and file.names > 0
        and (file.names > 1 or (file.undiscovered_names > 0 and directories_left(@nodes) > 0)) {
      some(Node.file(File { ..file, names: file.names - 1 }))
    } else {
      none
    },
  )
}
