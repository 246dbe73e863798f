// Makes, removes and moves names, and sets the time of each directory that gains or loses one.

import ../attributes { Attributes, Time }
import ../problem { Problem }
import ./catalog { Catalog, Entry, Target }
import ./changes
import ./contents
import ./erasing
import ./file_data
import ./importing { Finished }
import ./node { File, Id, Node }
import ./paths
import ./reaching { follow, is_deleted, name_at }
import ./rows
import ./tables { Name, Tables }

// A name, which may not exist yet, in a directory that may be changed.
type Place { directory: Finished, name: [u8] }

spec fn Place.key(self) -> Name { (@directory.id, @name) }

pub fn create(edit catalog: Catalog, names: [[u8]], created: Node, now: Time) -> Id {
  proved require created == :file(File {}) or created == :directory(none)
  claim fails or catalog.has_ended_its_changes(old catalog)
  claim catalog.keeps_contents(old catalog, none)
  claim catalog.sets_only_times(old catalog)
  claim if fails { catalog.keeps_attributes(old catalog, none) }
  claim catalog.adds_no_names(old catalog, name_at(catalog.tables.names, names))
  claim if succeeds and catalog.is_settled() {
    reaching.leads_to(catalog.tables.names, names, result)
  }

  place = locate_unused(edit catalog, names)
  catalog.begin(rows.to_add_name)
  proof if catalog.is_faithful { changes.create(catalog.tables, place.key(), created) }
  id = add_new(edit catalog, place, created, now)
  catalog.end()
  id
}

const max_target_size = 4095

// The link and its target are one change, so a power cut keeps both or neither.
pub fn create_symlink(edit catalog: Catalog, names: [[u8]], target: [u8], now: Time) {
  claim fails or catalog.has_ended_its_changes(old catalog)
  claim catalog.keeps_contents(old catalog, none)
  claim catalog.sets_only_times(old catalog)
  claim if fails { catalog.keeps_attributes(old catalog, none) }
  claim catalog.adds_no_names(old catalog, name_at(catalog.tables.names, names))
  claim if succeeds and catalog.is_settled() {
    follow(catalog.tables.names, names) is some(made)
      and made.kind is :symlink
      and catalog.tables.file(made.id)?.size == target.size
      and catalog.maps.of(made.id).slot(0) is not :absent
  }

  if not 1 <= target.size <= max_target_size { fail Problem.invalid_target }
  place = locate_unused(edit catalog, names)
  catalog.begin(rows.to_add_symlink, blocks: 1, adding: :written_blocks)
  created = Node.file(File { is_symlink: true, size: target.size })
  proof if catalog.is_faithful { changes.create(catalog.tables, place.key(), created) }
  spec before = catalog.file_data()
  id = add_new(edit catalog, place, created, now)
  contents.put_target(edit catalog, id, target)
  proof if catalog.is_faithful { file_data.change_one(before, catalog.file_data(), id, none) }
  catalog.end()
}

// Adds a node and its first name, within a change.
fn add_new(edit catalog: Catalog, place: Place, created: Node, now: Time) -> Id {
  above = catalog.attributes(Target { id: place.directory.id, kind: :directory })
  catalog.touch(place.directory.id, now)
  given = Attributes { ..above, modified: now, mode: node.usual_mode(created.kind()) }
  id = catalog.add_node(created, given)
  catalog.put_name(place.directory.id, place.name, Target { id, kind: created.kind() })
  id
}

pub fn link(edit catalog: Catalog, existing: [[u8]], names: [[u8]], now: Time) {
  claim fails or catalog.has_ended_its_changes(old catalog)
  claim catalog.keeps_contents(old catalog, none)
  claim catalog.sets_only_times(old catalog)
  claim if fails { catalog.keeps_attributes(old catalog, none) }
  claim catalog.adds_no_names(old catalog, name_at(catalog.tables.names, names))
  claim if succeeds and catalog.is_settled() {
    follow(catalog.tables.names, existing) is some(target)
      and follow(catalog.tables.names, names) == target
  }

  target = paths.resolve(edit catalog, existing)
  if target.kind is :directory { fail Problem.is_directory }
  place = locate_unused(edit catalog, names)
  file = catalog.file(target.id)
  catalog.begin(rows.to_add_name)
  catalog.touch(place.directory.id, now)
  linked = File { ..file, names: file.names + 1 }
  proof if catalog.is_faithful { changes.link(catalog.tables, place.key(), target.id, linked) }

  catalog.save_node(target.id, :file(linked))
  catalog.put_name(place.directory.id, place.name, target)
  catalog.end()
}

pub fn remove(edit catalog: Catalog, names: [[u8]], now: Time) {
  claim fails or catalog.has_ended_its_changes(old catalog)
  claim catalog.keeps_contents(old catalog, none)
  claim catalog.sets_only_times(old catalog)
  claim if fails { catalog.keeps_attributes(old catalog, none) }
  claim catalog.adds_no_names(old catalog, none)
  claim if succeeds and catalog.is_settled() { is_deleted(catalog.tables, names) }

  place = locate(edit catalog, names)
  target = place.target(edit catalog) else fail Problem.not_found
  refuse_unless_empty(edit catalog, target)
  unlink(edit catalog, place, target, now)
}

// A name that's waiting to be removed.
type Doomed { directory: Finished, entry: Entry }

spec fn Doomed.key(self) -> Name { (@directory.id, @entry.name) }

// Each of these names is there, in the directory that the one before it names.
spec fn is_a_way_down(stack: [Doomed], now: Tables) -> Bool {
  opaque

  claim if result {
    every i in 0..stack.size { now.names.get(stack[i].key()) == stack[i].entry.target }
  }

  (every i in 0..stack.size { now.names.get(stack[i].key()) == stack[i].entry.target })
    and every i in 1..stack.size { stack[i].directory.id == stack[i - 1].entry.target.id }
}

proof fn go_down(stack: [Doomed], before: Tables, after: Tables, next: Doomed) {
  require is_a_way_down(stack, before), after.loses_no_names(before)
  require after.names.get(next.key()) == next.entry.target
  require stack.size == 0 or next.directory.id == stack[stack.size - 1].entry.target.id
  claim is_a_way_down(stack + [next], after)
}

// The name at the bottom has nothing below it, so it's none of the others.
proof fn go_up(stack: [Doomed], last: Doomed, before: Tables, now: Tables, after: Tables) {
  require is_a_way_down(stack + [last], before),
    now.loses_no_names(before),
    now.is_empty(last.entry.target.id)
  require every name: Name {
    name == last.key() or after.names.get(name) == now.names.get(name)
  }

  claim is_a_way_down(stack, after)
}

// Removes one name at a time, from the bottom up.
pub fn remove_tree(edit catalog: Catalog, names: [[u8]], now: Time) {
  claim fails or catalog.has_ended_its_changes(old catalog)
  claim catalog.keeps_contents(old catalog, none)
  claim catalog.sets_only_times(old catalog)
  claim catalog.adds_no_names(old catalog, none)
  claim if succeeds and catalog.is_settled() { is_deleted(catalog.tables, names) }

  top = locate(edit catalog, names)
  target = top.target(edit catalog) else fail Problem.not_found
  var stack: List<Doomed> = [
    Doomed { directory: top.directory, entry: Entry { name: top.name, target } },
  ]

  while stack.pop() is some(doomed) {
    // The function's first four claims hold after every pass, since any of them may fail.
    invariant catalog.has_ended_its_changes(old catalog)
    invariant catalog.keeps_contents(old catalog, none)
    invariant catalog.sets_only_times(old catalog)
    invariant catalog.adds_no_names(old catalog, none)
    invariant if catalog.is_settled() {
      name_at(catalog.tables.names, names) == top.key()
        and catalog.tables.is_closed(top.directory.id)
        and if stack.size > 0 {
          stack[0].key() == top.key()
        } else {
          catalog.tables.names.get(top.key()) is none
        }
    }

    invariant if catalog.is_settled() { is_a_way_down(stack, catalog.tables) }

    spec before = catalog.tables

    // A directory with no imported name goes in one change, even if it's unfinished, so a power cut
    // can't leave an empty one with a new time.
    if doomed.entry.target.kind is :directory
        and catalog.name_after(doomed.entry.target.id, "") is some(entry) {
      directory = importing.abandon(edit catalog, doomed.entry.target.id, now)
      stack.push(doomed)

      // The new name is in the directory that the one before it names.
      proof if catalog.is_settled() {
        go_down(stack, before, catalog.tables, Doomed { directory, entry })
      }

      stack.push(Doomed { directory, entry })
      continue
    }

    place = Place { directory: doomed.directory, name: doomed.entry.name }
    spec emptied = catalog.tables

    // Nothing is below a file either. Without this, the proof takes minutes, in importers too.
    prove if catalog.is_settled() { emptied.is_empty(doomed.entry.target.id) }
    unlink(edit catalog, place, doomed.entry.target, now)
    proof if catalog.is_settled() { go_up(stack, doomed, before, emptied, catalog.tables) }
  }
}

// Replaces whatever has the new name, as POSIX does. An unfinished directory moves unfinished.
pub fn rename(edit catalog: Catalog, old_names: [[u8]], new_names: [[u8]], now: Time) {
  claim fails or catalog.has_ended_its_changes(old catalog)
  claim catalog.keeps_contents(old catalog, none)
  claim catalog.sets_only_times(old catalog)
  claim if fails { catalog.keeps_attributes(old catalog, none) }
  claim catalog.adds_no_names(old catalog, name_at(catalog.tables.names, new_names))
  claim if succeeds and catalog.is_settled() {
    follow(catalog.tables.names, new_names) is some(moved)
      and (is_deleted(catalog.tables, old_names)
        or (follow(catalog.tables.names, old_names) == moved
          and catalog.has_only_migrated(old catalog)))
  }

  source = locate(edit catalog, old_names)
  moved = source.target(edit catalog) else fail Problem.not_found
  destination = locate(edit catalog, new_names)

  // A directory has just one path, so its own names show what's inside it.
  if new_names.size > old_names.size and new_names.starts_with(old_names) {
    fail Problem.inside_itself
  }

  replaced = destination.target(edit catalog)
  if replaced is some(target) {
    if target == moved { return }
    if target.kind is :directory and moved.kind is not :directory { fail Problem.is_directory }
    if target.kind is not :directory and moved.kind is :directory { fail Problem.not_directory }
    refuse_unless_empty(edit catalog, target)
  }

  catalog.begin(rows.to_rename)
  catalog.touch(source.directory.id, now)
  catalog.touch(destination.directory.id, now)
  proof if catalog.is_faithful {
    changes.move_name(catalog.tables, source.key(), destination.key(), moved, old_names, new_names)
  }

  if replaced is some(target) { release(edit catalog, target) }
  catalog.remove_name(source.directory.id, source.name)
  catalog.put_name(destination.directory.id, destination.name, moved)
  prove if catalog.is_faithful { is_deleted(catalog.tables, old_names) }
  catalog.end()
}

// Frees a file and all its blocks, within a change.
pub fn discard(edit catalog: Catalog, id: Id, file: File) {
  // No file is thrown away while it has a name, or while one may still turn up.
  proved require file.names == 0
  proved require file.undiscovered_names == 0 or catalog.store.totals.directories_left == 0
  claim if catalog.is_faithful { old catalog.is_faithful }
  claim if succeeds {
    identical(catalog.tables, (old catalog.tables).with_node(id, none))
  }

  claim if succeeds and catalog.is_faithful {
    catalog.maps.change_only(old catalog.maps, id)
      and if file_data.describes(file, (old catalog.maps).of(id)) { catalog.maps.of(id).is_blank() }
  }

  var emptied = file
  erasing.drop_from(edit catalog, id, edit emptied, 0)
  catalog.remove_node(id)
}

// The root isn't a name in any directory, so it can't be made, moved or removed.
fn locate(edit catalog: Catalog, names: [[u8]]) -> Place {
  from names
  claim fails or catalog.has_ended_its_changes(old catalog)
  claim catalog.has_only_migrated(old catalog)
  claim if succeeds and catalog.is_settled() {
    catalog.tables.is_finished(result.directory.id)
      and name_at(catalog.tables.names, names) == result.key()
  }

  name = names.last() else fail Problem.invalid_name
  parent = paths.resolve(edit catalog, names[..names.size - 1])
  Place { directory: paths.enter(edit catalog, parent), name }
}

fn locate_unused(edit catalog: Catalog, names: [[u8]]) -> Place {
  from names
  claim fails or catalog.has_ended_its_changes(old catalog)
  claim catalog.has_only_migrated(old catalog)
  claim if succeeds and catalog.is_settled() {
    catalog.tables.is_finished(result.directory.id)
      and name_at(catalog.tables.names, names) == result.key()
  }

  claim if succeeds and catalog.is_settled() { catalog.tables.names.get(result.key()) is none }

  place = locate(edit catalog, names)
  if place.target(edit catalog) is not none { fail Problem.already_exists }
  place
}

fn Place.target(self, edit catalog: Catalog) -> Target? { catalog.find_name(@directory.id, @name) }

fn refuse_unless_empty(edit catalog: Catalog, target: Target) {
  proved require if catalog.is_settled() { catalog.tables.has(target) }
  claim fails or catalog.has_ended_its_changes(old catalog)
  claim catalog.has_only_migrated(old catalog)
  claim if succeeds and catalog.is_settled() {
    target.kind is not :directory or catalog.tables.is_empty(target.id)
  }

  if target.kind is not :directory { return }
  directory = paths.enter(edit catalog, target)
  if catalog.name_after(directory.id, "") is not none { fail Problem.not_empty }
}

fn unlink(edit catalog: Catalog, place: Place, target: Target, now: Time) {
  proved require if catalog.is_settled() {
    catalog.tables.names.get(place.key()) == target
      and (target.kind is not :directory or catalog.tables.is_empty(target.id))
  }

  claim if succeeds and catalog.is_settled() {
    reaching.keeps_paths_to_names(old catalog.tables, catalog.tables)
  }

  claim fails or catalog.has_ended_its_changes(old catalog)
  claim catalog.keeps_contents(old catalog, none)
  claim catalog.sets_only_times(old catalog)
  claim if fails { catalog.keeps_attributes(old catalog, none) }
  claim catalog.adds_no_names(old catalog, none)
  claim if succeeds and catalog.is_settled() {
    every name: Name {
      catalog.tables.names.get(name)
        == if name == place.key() { none } else { (old catalog.tables).names.get(name) }
    }
  }

  catalog.begin_on_spare_and_touch(place.directory.id, now)
  proof if catalog.is_faithful { changes.remove_name(catalog.tables, place.key(), target) }
  catalog.remove_name(place.directory.id, place.name)
  release(edit catalog, target)
  catalog.end()
}

// Accounts for a file or an empty directory losing a name.
fn release(edit catalog: Catalog, target: Target) {
  claim if catalog.is_faithful { old catalog.is_faithful }
  claim if succeeds and catalog.is_faithful {
    identical(catalog.tables, (old catalog.tables).released(target.id))
  }

  claim if succeeds and catalog.is_faithful and (old catalog).file_data().is_in_order() {
    catalog.file_data().is_in_order()
      and catalog.file_data().keeps_contents((old catalog).file_data(), none)
  }

  :file(before) = catalog.node(target.id) else {
    catalog.remove_node(target.id)
    return
  }

  file = File { ..before, names: before.names - 1 }
  if file.may_have_name(catalog.store.totals.directories_left) {
    catalog.save_node(target.id, :file(file))
  } else {
    discard(edit catalog, target.id, file)
  }
}
