// Brings directories across from the old volume.
//
// Users can only change a directory once it's finished, and a finished one is never listed again.
// That's why a deleted name can't come back, with no record kept of deletions.

import crc
import ../attributes { Time }
import ../old_volume { OldEntry }
import ../problem { Problem }
import ../storage/page
import ../storage/store { Options, Store }
import ./catalog { Catalog, Target, id_in, queue_start }
import ./changes
import ./file_data
import ./node { File, Id, Node, Unfinished }
import ./rows
import ./source

// A directory that has no more names to come. Only this module can make one, and each function that
// changes a name for a user asks for it.
pub type Finished { pub readonly id: Id }

pub fn is_valid_name(name: [u8]) -> Bool {
  1 <= name.size <= page.max_tail_size and not name.has('/') and name != "." and name != ".."
}

// With a ~ and eight digits, this makes the longest valid name.
const max_stem_size = 246

// The name that an invalid one is imported under. It depends on nothing else, so a page that's
// listed again gets the same one.
fn substitute(name: [u8]) -> List<u8> {
  var stem = name.first_items(max_stem_size)

  // The whole name is decoded, since bytes that only look like the start of a character are kept.
  for at in max_stem_size - 3..max_stem_size {
    if name.decode_char(at) is some((_, size)) and at + size > max_stem_size { stem = name[..at] }
  }

  concat([stem.replace("/", "_"), "~{crc.crc32(0, name).hex(8)}"])
}

// Starts a volume that has nothing but an unfinished root.
pub fn start(options: Options) -> Catalog {
  claim if succeeds { result.is_settled() }
  claim if succeeds {
    any source.identify returned found {
      result.store.totals.old_volume == found.volume
        and result.tables.nodes.get(node.root) == :directory(Unfinished { old_id: found.root })
        and result.attribute_table.by_id.get(node.root) == found.root_attributes
    }
  }

  identity = source.identify()
  var catalog = Catalog.start(identity.volume, options)
  root = OldEntry {
    name: [],
    id: identity.root,
    kind: :directory,
    attributes: identity.root_attributes,
  }

  // Everything else that's proved about the tables starts from this.
  proof changes.add_root(root)
  _ = add_old_node(edit catalog, root)
  catalog.end()
  catalog.commit()
  catalog
}

// Version 1 never saw symbolic links, so a directory that it had listed part of starts again. The
// names that it did import are passed over, as on any page that's listed twice.
pub fn upgrade(edit catalog: Catalog) {
  var position = queue_start
  while catalog.queued_from(position) is some(head)
      and catalog.node(id_in(head)) is :directory(some(unfinished)) {
    position = head + 1
    if unfinished.cursor == 0 { continue }
    catalog.begin_on_spare()
    rest = Unfinished { old_id: unfinished.old_id }
    proof if catalog.is_faithful { changes.advance_directory(catalog.tables, id_in(head), rest) }
    catalog.save_node(id_in(head), :directory(rest))
    catalog.end()
  }

  catalog.leave_version_1()
}

// Imports whatever is left of a directory.
pub fn finish(edit catalog: Catalog, id: Id) -> Finished {
  claim fails or catalog.has_ended_its_changes(old catalog)
  claim catalog.has_only_migrated(old catalog)
  claim if succeeds { result.id == id }
  claim if succeeds and catalog.is_settled() { not catalog.tables.is_unfinished(id) }
  claim before import_page(now, directory, _) { directory == id and now.keeps_names(old catalog) }

  while catalog.store.totals.directories_left > 0
      and catalog.node(id) is :directory(some(unfinished)) {
    invariant catalog.has_only_migrated(old catalog)

    import_page(edit catalog, id, unfinished)
  }

  Finished { id }
}

// Finishes a directory by giving up the names that haven't been imported, which removes them.
pub fn abandon(edit catalog: Catalog, id: Id, now: Time) -> Finished {
  proved require if catalog.is_settled() { catalog.tables.is_directory(id) }
  claim fails or catalog.has_ended_its_changes(old catalog)
  claim catalog.keeps_names(old catalog) and catalog.keeps_contents(old catalog, none)
  claim catalog.sets_only_times(old catalog)
  claim if succeeds { result.id == id }
  claim if succeeds and catalog.is_settled() { not catalog.tables.is_unfinished(id) }

  if catalog.node(id).needs_old_volume() {
    catalog.begin_on_spare_and_touch(id, now)
    proof if catalog.is_faithful { changes.advance_directory(catalog.tables, id, none) }
    catalog.save_node(id, :directory(none))
    catalog.end()
  }

  Finished { id }
}

// The name is in the directory, and leads to the file or directory that has this old id.
spec fn leads_to(name: [u8], old_id: u64, catalog: Catalog, directory: Id) -> Bool {
  catalog.tables.names.get((directory, name)) is some(target)
    and catalog.tables.came_from(target.id, old_id)
}

spec fn arrives_as(name: [u8]) -> [u8] {
  opaque

  if is_valid_name(name) { name } else { substitute(name) }
}

// The entry has arrived under its own name, or if that's invalid, under its substitute.
spec fn has_name_for(entry: OldEntry, catalog: Catalog, directory: Id) -> Bool {
  entry.name == "."
    or entry.name == ".."
    or leads_to(arrives_as(entry.name), entry.id, catalog, directory)
}

// Each entry is a change of its own, so a directory of any size needs little memory.
pub fn import_page(edit catalog: Catalog, directory: Id, unfinished: Unfinished) {
  proved require if catalog.is_settled() {
    catalog.tables.nodes.get(directory) == :directory(unfinished)
  }

  claim fails or catalog.has_ended_its_changes(old catalog)
  claim catalog.has_only_migrated(old catalog)

  // No entry is passed over, and a directory is only finished when its listing says so.
  claim if succeeds and catalog.is_settled() {
    last source.list(_, unfinished) returned listing
      and (every entry in listing.entries { has_name_for(entry, catalog, directory) })
      and catalog.tables.nodes.get(directory)
        == :directory(listing.next.map(cursor => Unfinished { ..unfinished, cursor }))
  }

  listing = source.list(catalog, unfinished)
  for done, entry in listing.entries {
    invariant catalog.has_ended_its_changes(old catalog)
    invariant if catalog.is_settled() {
      catalog.tables.is_unfinished(directory)
        and every i in 0..done { has_name_for(listing.entries[i], catalog, directory) }
    }

    import_listed(edit catalog, directory, entry)
  }

  catalog.begin_on_spare()
  rest = listing.next.map(cursor => Unfinished { ..unfinished, cursor })
  proof if catalog.is_faithful { changes.advance_directory(catalog.tables, directory, rest) }
  catalog.save_node(directory, :directory(rest))
  catalog.end()
}

// Imports an entry under a valid name, unless it's . or ..
fn import_listed(edit catalog: Catalog, directory: Id, entry: OldEntry) {
  proved require if catalog.is_settled() { catalog.tables.is_unfinished(directory) }
  claim fails or catalog.has_ended_its_changes(old catalog)
  claim catalog.has_only_migrated(old catalog)
  claim if catalog.is_settled() { catalog.tables.is_unfinished(directory) }
  claim if succeeds and catalog.is_settled() { has_name_for(entry, catalog, directory) }
  claim if succeeds and catalog.is_settled() {
    every other: OldEntry {
      if has_name_for(other, old catalog, directory) { has_name_for(other, catalog, directory) }
    }
  }

  if is_valid_name(entry.name) {
    import_entry(edit catalog, directory, entry)
  } else if entry.name != "." and entry.name != ".." {
    import_entry(edit catalog, directory, OldEntry { ..entry, name: substitute(entry.name) })
  }
}

fn import_entry(edit catalog: Catalog, directory: Id, entry: OldEntry) {
  proved require is_valid_name(entry.name)
  claim if succeeds and catalog.is_settled() { leads_to(entry.name, entry.id, catalog, directory) }
  claim if succeeds and catalog.is_settled() {
    every other: OldEntry {
      if has_name_for(other, old catalog, directory) { has_name_for(other, catalog, directory) }
    }
  }

  spec name = (directory, entry.name)
  spec was = old catalog.tables

  proved require if catalog.is_settled() { catalog.tables.is_unfinished(directory) }
  claim fails or catalog.has_ended_its_changes(old catalog)
  claim catalog.has_only_migrated(old catalog)
  claim if catalog.is_settled() { catalog.tables.is_unfinished(directory) }

  // A name gets the node that an earlier name of its old file got, and otherwise a new one, with
  // the entry's attributes.
  claim if succeeds and catalog.is_settled() and was.names.get(name) is none {
    catalog.tables.names.get(name) is some(target)
      and identical(catalog.tables.sightings, was.with_sighting(entry, target.id).sightings)
      and match was.awaited(entry.id) {
        some(id) => target.id == id
        none => Int(target.id) == was.next_id
          and catalog.tables.nodes.get(target.id) == Node.from_old(entry)
          and catalog.attribute_table.by_id.get(target.id) == entry.attributes
      }
  }

  // A page that was interrupted is listed again, and its names mustn't be counted twice. But to
  // pass over another file of the same name would lose it.
  if catalog.find_name(directory, entry.name) is some(earlier) {
    if not came_from(edit catalog, earlier.id, entry.id) { fail Problem.old_invalid }
    return
  }

  known = find_known_file(edit catalog, entry)
  catalog.begin(rows.to_import_name)
  spec before = catalog.tables
  target = match known {
    some((id, file)) => reunite(edit catalog, id, file)
    none => add_old_node(edit catalog, entry)
  }

  catalog.put_old_name(directory, entry, target)
  proof if catalog.is_faithful {
    if known is some((id, file)) {
      changes.import_again(before, directory, entry, id, file)
      prove file_data.describes(file, catalog.maps.of(id))
      prove catalog.tables.file(id) == file.with_discovered_name()
    } else {
      changes.import_first(before, directory, entry)
      prove catalog.maps.of(target.id).is_blank_from(0)
      prove catalog.tables.nodes.get(target.id) == Node.from_old(entry)
    }

    file_data.change_one((old catalog).file_data(), catalog.file_data(), target.id, none)
  }

  catalog.end()
}

fn came_from(edit catalog: Catalog, id: Id, old_id: u64) -> Bool {
  claim if catalog.is_faithful {
    old catalog.is_faithful and (fails or result == catalog.tables.came_from(id, old_id))
  }

  if catalog.node(id) is :file(file) {
    file.old_id == old_id
  } else {
    catalog.find_link(old_id) == id
  }
}

// Returns the file that an earlier name of this entry's was imported as.
fn find_known_file(edit catalog: Catalog, entry: OldEntry) -> (Id, File)? {
  claim if catalog.is_faithful { old catalog.is_faithful }
  claim if succeeds and catalog.is_faithful {
    match result {
      some((id, file)) =>
        catalog.tables.links.get(entry.id) == id and catalog.tables.file(id) == file
      none => catalog.tables.links.get(entry.id) is none
    }
  }

  id = try catalog.find_link(entry.id)
  if entry.kind is :directory { fail Problem.old_invalid }
  some(:file(file)) = catalog.find_node(id) else fail Problem.old_invalid
  if file.is_symlink != (entry.kind is :symlink(_)) { fail Problem.old_invalid }
  (id, file)
}

fn reunite(edit catalog: Catalog, id: Id, file: File) -> Target {
  claim if catalog.is_faithful { old catalog.is_faithful }
  claim if succeeds {
    file.undiscovered_names > 0
      and file.names < Int.max_value()
      and result == Target { id, kind: file.kind() }
      and identical(catalog.tables, changes.reunited(old catalog.tables, id, file))
  }

  reunited = file.with_discovered_name()
  catalog.save_node(id, :file(reunited))
  if reunited.undiscovered_names == 0 { catalog.remove_link(file.old_id) }
  Target { id, kind: file.kind() }
}

fn add_old_node(edit catalog: Catalog, entry: OldEntry) -> Target {
  claim if succeeds and catalog.is_faithful {
    Int(result.id) == old catalog.tables.next_id
      and result.kind == Node.from_old(entry).kind()
      and identical(catalog.tables, changes.with_old_node(old catalog.tables, entry))
      and catalog.attribute_table.by_id.get(result.id) == entry.attributes
      and catalog.attribute_table.keeps(old catalog.attribute_table, none)
  }

  added = Node.from_old(entry)
  id = catalog.add_node(added, entry.attributes)
  has_one_name = added is :file(file) and file.undiscovered_names == 0
  if not has_one_name { catalog.put_link(entry.id, id) }
  Target { id, kind: added.kind() }
}
