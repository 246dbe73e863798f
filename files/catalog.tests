import ../device { Device }
import ../memory_disk { MemoryDisk }
import ./node { Unfinished }

with Device = MemoryDisk.new(200)

fn open_catalog() -> Catalog { Catalog.start(0, Options {}) }

fn Catalog.left(edit self, id: Id) -> (Int, Int, i128, Bool) {
  is_queued = @store.find(key(:files_to_move, id)) is not none
    or @store.find(key(:directories_to_move, id)) is not none
  (@store.totals.directories_left, @store.totals.files_left, @store.totals.blocks_left, is_queued)
}

test "a directory is queued until it's finished" {
  var catalog = open_catalog()
  id = catalog.add_node(:directory(Unfinished { old_id: 9 }))
  expect catalog.left(id) == (1, 0, 0, true)
  catalog.save_node(id, :directory(none))
  expect catalog.left(id) == (0, 0, 0, false)
}

test "a file is queued while it has both a name and missing blocks" {
  var catalog = open_catalog()
  id = catalog.add_node(:file(File { missing_blocks: 5 }))
  expect catalog.left(id) == (0, 1, 5, true)
  catalog.save_node(id, :file(File { missing_blocks: 5, names: 0 }))
  expect catalog.left(id) == (0, 0, 0, false)
  catalog.save_node(id, :file(File { missing_blocks: 2 }))
  expect catalog.left(id) == (0, 1, 2, true)
  catalog.remove_node(id)
  expect catalog.left(id) == (0, 0, 0, false) and catalog.find_node(id) is none
}

test "each directory's names are its own, and come in order" {
  var catalog = open_catalog()
  target = Target { id: Id(7), kind: :directory }
  catalog.put_name(Id(1), "b", target)
  catalog.put_name(Id(2), "c", target)
  catalog.put_name(Id(1), "a", target)
  expect catalog.find_name(Id(1), "a") == target and catalog.find_name(Id(1), "c") is none
  expect catalog.name_after(Id(1), "")?.name == "a" and catalog.name_after(Id(1), "a")?.name == "b"
  expect catalog.name_after(Id(1), "b") is none
}
