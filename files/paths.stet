// Follows a path from the root, and imports just the directories that it passes through.

import ../problem { Problem }
import ./catalog { Catalog, Target }
import ./importing { Finished }
import ./node { Id }
import ./reaching { follow }

pub spec fn names_in(path: [u8]) -> List<[u8]> { path.parts('/').filter(name => name.size > 0) }

// Splits a path into its names. Slashes at the ends, and repeated ones, mean nothing.
pub fn split(path: [u8]) -> List<[u8]> {
  claim if succeeds { result == names_in(path) }

  var names = List<[u8]>()
  for name in path.split('/') {
    if name.is_empty() { continue }
    if not importing.is_valid_name(name) { fail Problem.invalid_name }
    names.push(name)
  }

  names
}

// What the path ends at isn't imported.
pub fn resolve(edit catalog: Catalog, names: [[u8]]) -> Target {
  claim fails or catalog.has_ended_its_changes(old catalog)
  claim catalog.has_only_migrated(old catalog)
  claim if succeeds and catalog.is_settled() {
    catalog.tables.has(result) and follow(catalog.tables.names, names) == result
  }

  claim before importing.import_page(now, directory, _) {
    if now.is_settled() { reaching.goes_through(now.tables.names, names, directory) }
  }

  var target = Target { id: node.root, kind: :directory }
  for done, name in names {
    invariant catalog.has_only_migrated(old catalog)
    invariant if catalog.is_settled() {
      catalog.tables.has(target) and follow(catalog.tables.names, names[..done]) == target
    }

    directory = enter(edit catalog, target)
    target = catalog.find_name(directory.id, name) else fail Problem.not_found
  }

  target
}

pub fn enter(edit catalog: Catalog, target: Target) -> Finished {
  proved require if catalog.is_settled() { catalog.tables.has(target) }
  claim fails or catalog.has_ended_its_changes(old catalog)
  claim catalog.has_only_migrated(old catalog)
  claim if succeeds { result.id == target.id }
  claim if succeeds and catalog.is_settled() { catalog.tables.is_finished(target.id) }

  if target.kind is :file { fail Problem.not_directory }
  if target.kind is :symlink { fail Problem.is_symlink }
  importing.finish(edit catalog, target.id)
}

// Returns the paths that still need the old volume, in order, without importing anything.
pub fn dependents(edit catalog: Catalog, limit: Size?) -> List<List<u8>> {
  var found = List<List<u8>>(), path = List<u8>()
  if limit != 0 and catalog.node(node.root).needs_old_volume() { found.push("/") }

  // Each directory on the way down, and the last name that was visited in it.
  var stack: List<(Id, List<u8>)> = [(node.root, [])]
  while found.size != limit and edit stack.last() is some(top) {
    path.truncate(path.size - top.1.size - Int(not top.1.is_empty()))
    entry = catalog.name_after(top.0, top.1) else {
      stack.pop()
      continue
    }

    top.1 = entry.name
    path.push('/')
    path.extend(entry.name)
    if catalog.node(entry.target.id).needs_old_volume() { found.push(path) }
    if entry.target.kind is :directory { stack.push((entry.target.id, [])) }
  }

  found
}
