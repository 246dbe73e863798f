// Brings directories across from the old volume.
//
// Users can only change a directory once it's finished, and a finished one is never listed again.
// That's why a deleted name can't come back, with no record kept of deletions.

import ../old_volume { OldEntry }
import ../problem { Problem }
import ../storage/page
import ../storage/store { Options, Store }
import ./catalog { Catalog, Target }
import ./changes
import ./node { File, Id, Node, Unfinished }
import ./source

// A directory that has no more names to come. Only this module can make one, and each function that
// changes a name for a user asks for it.
pub type Finished { pub readonly id: Id }

pub fn is_valid_name(name: [u8]) -> Bool {
  1 <= name.size <= page.max_tail_size and not name.has('/') and name != "." and name != ".."
}

// Starts a volume that has nothing but an unfinished root.
pub fn start(options: Options) -> Catalog {
  identity = source.identify()
  var catalog = Catalog.start(identity.volume, options)
  proof changes.add_root(Unfinished { old_id: identity.root })
  _ = add_old_node(edit catalog, OldEntry { name: [], id: identity.root, kind: :directory })
  catalog.end()
  catalog.commit()
  catalog
}

// Imports whatever is left of a directory.
pub fn finish(edit catalog: Catalog, id: Id) -> Finished {
  claim catalog.has_only_migrated(old catalog)
  claim if succeeds { result.id == id }
  claim if succeeds and catalog.is_settled() { not catalog.tables.is_unfinished(id) }

  while catalog.store.totals.directories_left > 0
      and catalog.node(id) is :directory(some(unfinished)) {
    invariant catalog.has_only_migrated(old catalog)

    import_page(edit catalog, id, unfinished)
  }

  Finished { id }
}

// Finishes a directory by giving up the names that haven't been imported.
pub fn abandon(edit catalog: Catalog, id: Id) -> Finished {
  proved require if catalog.is_settled() { catalog.tables.is_directory(id) }
  claim catalog.has_only_migrated(old catalog)
  claim if succeeds { result.id == id }
  claim if succeeds and catalog.is_settled() { not catalog.tables.is_unfinished(id) }

  if catalog.node(id).needs_old_volume() {
    catalog.begin_removal()
    proof if catalog.is_faithful { changes.advance_directory(catalog.tables, id, none) }
    catalog.save_node(id, :directory(none))
    catalog.end()
  }

  Finished { id }
}

// Each entry is a change of its own, so a directory of any size needs little memory.
pub fn import_page(edit catalog: Catalog, directory: Id, unfinished: Unfinished) {
  proved require if catalog.is_settled() { catalog.tables.is_unfinished(directory) }
  claim catalog.has_only_migrated(old catalog)

  listing = source.list(edit catalog, unfinished)
  for entry in listing.entries {
    invariant catalog.has_only_migrated(old catalog)
    invariant if catalog.is_settled() { catalog.tables.is_unfinished(directory) }

    import_entry(edit catalog, directory, entry)
  }

  catalog.begin_removal()
  rest = listing.next.map(cursor => Unfinished { ..unfinished, cursor })
  proof if catalog.is_faithful { changes.advance_directory(catalog.tables, directory, rest) }
  catalog.save_node(directory, :directory(rest))
  catalog.end()
}

fn import_entry(edit catalog: Catalog, directory: Id, entry: OldEntry) {
  proved require if catalog.is_settled() { catalog.tables.is_unfinished(directory) }
  claim catalog.has_only_migrated(old catalog)
  claim if catalog.is_settled() { catalog.tables.is_unfinished(directory) }

  if entry.name == "." or entry.name == ".." { return }
  if not is_valid_name(entry.name) { fail Problem.old_invalid }

  // A page that was interrupted is listed again, and its names mustn't be counted twice.
  if catalog.find_name(directory, entry.name) is not none { return }

  known = find_known_file(edit catalog, entry)
  catalog.begin(rows: 4)
  spec before = catalog.tables
  target = match known {
    some((id, file)) => reunite(edit catalog, id, file)
    none => add_old_node(edit catalog, entry)
  }

  catalog.put_name(directory, entry.name, target)
  proof if catalog.is_faithful {
    if known is some((id, file)) {
      changes.add_name(before, (directory, entry.name), id, file.with_discovered_name())
    } else {
      changes.add_named_node(before, (directory, entry.name), node_for(entry))
    }
  }

  catalog.end()
}

// Returns the file that an earlier name of this entry's was imported as.
fn find_known_file(edit catalog: Catalog, entry: OldEntry) -> (Id, File)? {
  claim if catalog.is_faithful { old catalog.is_faithful }
  claim if succeeds and catalog.is_faithful and result is some((id, file)) {
    catalog.tables.file(id) == file
  }

  id = try catalog.find_link(entry.id)
  if entry.kind is :directory { fail Problem.old_invalid }
  some(:file(file)) = catalog.find_node(id) else fail Problem.old_invalid
  (id, file)
}

fn reunite(edit catalog: Catalog, id: Id, file: File) -> Target {
  claim if catalog.is_faithful { old catalog.is_faithful }
  claim if succeeds {
    file.undiscovered_names > 0
      and result == Target { id, kind: :file }
      and identical(
        catalog.tables,
        (old catalog.tables).with_node(id, :file(file.with_discovered_name())),
      )
  }

  reunited = file.with_discovered_name()
  catalog.save_node(id, :file(reunited))
  if reunited.undiscovered_names == 0 { catalog.remove_link(file.old_id) }
  Target { id, kind: :file }
}

fn add_old_node(edit catalog: Catalog, entry: OldEntry) -> Target {
  claim if succeeds and catalog.is_faithful {
    Int(result.id) == old catalog.tables.next_id
      and result.kind == node_for(entry).kind()
      and identical(catalog.tables, (old catalog.tables).with_new_node(node_for(entry)))
  }

  added = node_for(entry)
  id = catalog.add_node(added)
  has_one_name = added is :file(file) and file.undiscovered_names == 0
  if not has_one_name { catalog.put_link(entry.id, id) }
  Target { id, kind: added.kind() }
}

fn node_for(entry: OldEntry) -> Node {
  match entry.kind {
    :directory => :directory(Unfinished { old_id: entry.id })
    :file(found) => :file(File.from_old(entry.id, found))
  }
}
