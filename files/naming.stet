// Makes, removes and moves names.

import ../problem { Problem }
import ../storage/store
import ./catalog { Catalog, Entry, Target }
import ./contents
import ./importing { Finished }
import ./node { File, Id, Node }
import ./paths

// A name, which may not exist yet, in a directory that may be changed.
type Place { directory: Finished, name: [u8] }

pub fn create(edit catalog: Catalog, names: [[u8]], created: Node) -> Id {
  place = locate_unused(edit catalog, names)
  catalog.begin(rows: 2)
  id = catalog.add_node(created)
  catalog.put_name(place.directory.id, place.name, Target { id, kind: created.kind() })
  catalog.end()
  id
}

pub fn link(edit catalog: Catalog, existing: [[u8]], names: [[u8]]) {
  target = paths.resolve(edit catalog, existing)
  if target.kind is :directory { fail Problem.is_directory }
  place = locate_unused(edit catalog, names)
  file = catalog.file(target.id)
  catalog.begin(rows: 2)
  catalog.save_node(target.id, :file(File { ..file, names: file.names + 1 }))
  catalog.put_name(place.directory.id, place.name, target)
  catalog.end()
}

pub fn remove(edit catalog: Catalog, names: [[u8]]) {
  place = locate(edit catalog, names)
  target = place.target(edit catalog) else fail Problem.not_found
  refuse_unless_empty(edit catalog, target)
  unlink(edit catalog, place, target)
}

// A name that's waiting to be removed.
type Doomed { directory: Finished, entry: Entry }

// Removes one name at a time, from the bottom up.
pub fn remove_tree(edit catalog: Catalog, names: [[u8]]) {
  top = locate(edit catalog, names)
  target = top.target(edit catalog) else fail Problem.not_found
  var stack: List<Doomed> = [
    Doomed { directory: top.directory, entry: Entry { name: top.name, target } },
  ]

  while stack.pop() is some(doomed) {
    if doomed.entry.target.kind is :directory {
      directory = importing.abandon(edit catalog, doomed.entry.target.id)
      if catalog.name_after(directory.id, "") is some(entry) {
        stack.push(doomed)
        stack.push(Doomed { directory, entry })
        continue
      }
    }

    place = Place { directory: doomed.directory, name: doomed.entry.name }
    unlink(edit catalog, place, doomed.entry.target)
  }
}

// Replaces whatever has the new name, as POSIX does. An unfinished directory moves unfinished.
pub fn rename(edit catalog: Catalog, old_names: [[u8]], new_names: [[u8]]) {
  source = locate(edit catalog, old_names)
  moved = source.target(edit catalog) else fail Problem.not_found
  destination = locate(edit catalog, new_names)

  // A directory has just one path, so its own names show what's inside it.
  if new_names.size > old_names.size and new_names.starts_with(old_names) {
    fail Problem.inside_itself
  }

  replaced = destination.target(edit catalog)
  if replaced is some(target) {
    if target == moved { return }
    if target.kind is :directory and moved.kind is :file { fail Problem.is_directory }
    if target.kind is :file and moved.kind is :directory { fail Problem.not_directory }
    refuse_unless_empty(edit catalog, target)
  }

  catalog.begin(rows: 1 + store.rows_per_removal)
  if replaced is some(target) { release(edit catalog, target) }
  catalog.remove_name(source.directory.id, source.name)
  catalog.put_name(destination.directory.id, destination.name, moved)
  catalog.end()
}

// Frees a file and all its blocks, within a change.
pub fn discard(edit catalog: Catalog, id: Id, file: File) {
  // No file is thrown away while it has a name, or while one may still turn up.
  proved require file.names == 0
  proved require file.undiscovered_names == 0 or catalog.store.totals.directories_left == 0

  var emptied = file
  contents.drop_from(edit catalog, id, edit emptied, 0)
  catalog.remove_node(id)
}

// The root isn't a name in any directory, so it can't be made, moved or removed.
fn locate(edit catalog: Catalog, names: [[u8]]) -> Place {
  from names

  name = names.last() else fail Problem.invalid_name
  parent = paths.resolve(edit catalog, names[..names.size - 1])
  Place { directory: paths.enter(edit catalog, parent), name }
}

fn locate_unused(edit catalog: Catalog, names: [[u8]]) -> Place {
  from names

  place = locate(edit catalog, names)
  if place.target(edit catalog) is not none { fail Problem.already_exists }
  place
}

fn Place.target(self, edit catalog: Catalog) -> Target? { catalog.find_name(@directory.id, @name) }

fn refuse_unless_empty(edit catalog: Catalog, target: Target) {
  if target.kind is :file { return }
  directory = paths.enter(edit catalog, target)
  if catalog.name_after(directory.id, "") is not none { fail Problem.not_empty }
}

fn unlink(edit catalog: Catalog, place: Place, target: Target) {
  catalog.begin_removal()
  catalog.remove_name(place.directory.id, place.name)
  release(edit catalog, target)
  catalog.end()
}

// Accounts for a file or an empty directory losing a name.
fn release(edit catalog: Catalog, target: Target) {
  :file(before) = catalog.node(target.id) else {
    catalog.remove_node(target.id)
    return
  }

  file = File { ..before, names: before.names - 1 }
  if file.may_have_name(catalog.store.totals.directories_left) {
    catalog.save_node(target.id, :file(file))
  } else {
    discard(edit catalog, target.id, file)
  }
}
