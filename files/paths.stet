// Follows a path from the root, and imports just the directories that it passes through.

import ../problem { Problem }
import ./catalog { Catalog, Target }
import ./importing { Finished }
import ./node

// Splits a path into its names. Slashes at the ends, and repeated ones, mean nothing.
pub fn split(path: [u8]) -> List<[u8]> {
  var names = List<[u8]>()
  for name in path.split('/') {
    if name.is_empty() { continue }
    if not importing.is_valid_name(name) { fail Problem.invalid_name }
    names.push(name)
  }

  names
}

// What the path ends at isn't imported.
pub fn resolve(edit catalog: Catalog, names: [[u8]]) -> Target {
  var target = Target { id: node.root, kind: :directory }
  for name in names {
    directory = enter(edit catalog, target)
    target = catalog.find_name(directory.id, name) else fail Problem.not_found
  }

  target
}

pub fn enter(edit catalog: Catalog, target: Target) -> Finished {
  if target.kind is :file { fail Problem.not_directory }
  importing.finish(edit catalog, target.id)
}
