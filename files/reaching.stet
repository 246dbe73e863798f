// Where paths lead, for proofs, and that no change cuts a name off from the root.

import ./catalog { Target }
import ./node { Id }
import ./tables { Name, Names, Tables }

// A path of any length.
spec data Route { path: List<List<u8>> }

// Follows a path through the names that have been imported.
pub spec fn follow(names: Names, path: [[u8]]) -> Target? {
  opaque

  name = path.last() else return Target { id: node.root, kind: :directory }
  parent = follow(names, path[..path.size - 1]) else return none
  names.get((parent.id, name))
}

// The directory and the name that a path ends in, whether or not that name exists.
pub spec fn name_at(names: Names, path: [[u8]]) -> Name? {
  name = path.last() else return none
  parent = follow(names, path[..path.size - 1]) else return none
  (parent.id, name)
}

// The path's last name isn't there, and its directory has no more names to come.
pub spec fn is_deleted(now: Tables, path: [[u8]]) -> Bool {
  name_at(now.names, path) is some(name) and now.is_closed(name.0) and now.names.get(name) is none
}

pub spec fn leads_to(names: Names, path: [[u8]], id: Id) -> Bool {
  follow(names, path) is some(target) and target.id == id
}

// The path's last name is in this directory, or is somewhere below it.
pub spec fn goes_through(names: Names, path: [[u8]], id: Id) -> Bool {
  any count in 0..path.size { leads_to(names, path[..count], id) }
}

pub spec fn is_reachable(names: Names, id: Id) -> Bool {
  opaque

  any route: Route { leads_to(names, route.path, id) }
}

// No name is cut off from the root.
pub spec fn is_connected(names: Names) -> Bool {
  opaque

  every name: Name {
    if names.get(name) is not none { is_reachable(names, name.0) }
  }
}

pub proof fn reach(names: Names, path: [[u8]], id: Id) {
  require leads_to(names, path, id)
  claim is_reachable(names, id)
}

proof fn reach_through(names: Names, name: Name, target: Target) {
  require is_reachable(names, name.0), names.get(name) == target
  claim is_reachable(names, target.id)

  prove every route: Route {
    if leads_to(names, route.path, name.0) { is_reachable(names, target.id) }
  } by {
    reach(names, route.path + [name.1], target.id)
  }
}

// What can be reached is the root, and whatever has a name.
pub proof fn reach_named(names: Names, id: Id) {
  require is_connected(names)
  claim is_reachable(names, id) == (id == node.root or tables.name_count(names, id) > 0)

  prove every name: Name {
    if names.get(name) is some(target) { is_reachable(names, target.id) }
  } by {
    if names.get(name) is some(target) { reach_through(names, name, target) }
  }
}

// Each name has stayed, or else what it named is empty or can be reached by another way.
pub spec fn cuts_nothing_off(before: Tables, after: Names) -> Bool {
  every name: Name {
    if before.names.get(name) is some(target) and after.get(name) != target {
      before.is_empty(target.id) or is_reachable(after, target.id)
    }
  }
}

proof fn reach_again(before: Tables, after: Names, path: [[u8]], id: Id) {
  require cuts_nothing_off(before, after), leads_to(before.names, path, id), not before.is_empty(id)
  claim is_reachable(after, id)

  if path.size == 0 { return }

  if follow(before.names, path[..path.size - 1]) is some(parent) {
    name: Name = (parent.id, path[path.size - 1])
    reach_again(before, after, path[..path.size - 1], parent.id)
    if after.get(name) is some(target) { reach_through(after, name, target) }
  }
}

pub proof fn stay_connected(before: Tables, after: Names) {
  require is_connected(before.names), cuts_nothing_off(before, after)
  require every name: Name {
    if after.get(name) is not none and before.names.get(name) is none {
      is_reachable(after, name.0)
    }
  }

  claim is_connected(after)

  prove every id: Id {
    if is_reachable(before.names, id) and not before.is_empty(id) { is_reachable(after, id) }
  } by {
    prove every route: Route {
      if leads_to(before.names, route.path, id) { is_reachable(after, id) }
    } by {
      reach_again(before, after, route.path, id)
    }
  }
}

// A directory has just one path.
pub proof fn same_path(now: Tables, first: [[u8]], second: [[u8]], id: Id) {
  require now.has_names_in_order(), now.is_directory(id)
  require leads_to(now.names, first, id), leads_to(now.names, second, id)
  claim first == second

  // The root has no name, and any other directory has one.
  prove tables.name_count(now.names, id) == Int(id != node.root)

  if first.size > 0 and second.size > 0 {
    if follow(now.names, first[..first.size - 1]) is some(one)
        and follow(now.names, second[..second.size - 1]) is some(other) {
      // Both paths end in the same name, or the directory would have two.
      tables.count_two(
        now.names,
        (one.id, first[first.size - 1]),
        (other.id, second[second.size - 1]),
        id,
      )
      same_path(now, first[..first.size - 1], second[..second.size - 1], one.id)
    }
  }
}

// A path leads where it did, if no name has been lost.
pub proof fn keep_path(before: Tables, after: Tables, path: [[u8]]) {
  about after.loses_no_names(before), follow(before.names, path)
  claim if after.loses_no_names(before) and follow(before.names, path) is some(target) {
    follow(after.names, path) == target
  }

  if path.size > 0 { keep_path(before, after, path[..path.size - 1]) }
}

// The same, if what's lost is a name with nothing below it, and a name that the path doesn't go
// through.
pub proof fn keep_other_path(
  before: Tables,
  after: Names,
  path: [[u8]],
  leaf: Name,
  moved: [[u8]],
) {
  require before.has_names_in_order(), moved.size == 0 or not moved.is_prefix_of(path)
  require every name: Name {
    name == leaf
      or name == name_at(before.names, moved)
      or after.get(name) == before.names.get(name)
  }

  require follow(before.names, path) is some(end)
    and if before.names.get(leaf) is some(target) {
      before.is_empty(target.id) and not before.is_empty(end.id)
    }

  claim follow(after, path) == follow(before.names, path)

  if path.size == 0 { return }
  above = path[..path.size - 1]
  keep_other_path(before, after, above, leaf, moved)
  if name_at(before.names, moved) is some(name) and name_at(before.names, path) == name {
    same_path(before, above, moved[..moved.size - 1], name.0)
  }
}

// A name that's added to a directory can be reached.
pub proof fn connect_name(before: Tables, after: Tables, added: Name) {
  require before.has_names_in_order(), is_connected(before.names), before.is_directory(added.0)
  require after.loses_no_names(before)
  require every name: Name {
    name == added or after.names.get(name) == before.names.get(name)
  }

  claim is_connected(after.names)

  reach_named(before.names, added.0)
}

// Each path to a directory that had a name in it still leads there.
pub spec fn keeps_paths_to_names(before: Tables, after: Tables) -> Bool {
  every path: List<List<u8>> {
    if follow(before.names, path) is some(end) and not before.is_empty(end.id) {
      follow(after.names, path) == end
    }
  }
}
