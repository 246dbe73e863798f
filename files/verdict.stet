// What it means for the old volume to be needed, and why two totals are enough to tell.

import ./block_map
import ./catalog { Catalog }
import ./node { Id }
import ./reaching { is_reachable }
import ./tables { Name }

// Some path leads to a directory with names still to come, or to a file with a block that a read
// would have to get from the old volume.
pub spec fn needs_old_volume(catalog: Catalog) -> Bool {
  any id: Id {
    is_reachable(catalog.tables.names, id) and depends(catalog, id)
  }
}

spec fn depends(catalog: Catalog, id: Id) -> Bool {
  catalog.tables.is_unfinished(id)
    or (catalog.tables.file(id) is some(file)
      and any block: Int { catalog.maps.of(id).is_old(file, block) })
}

pub proof fn totals_tell(catalog: Catalog) {
  require catalog.is_settled()
  claim needs_old_volume(catalog) == catalog.has_work_left()

  prove every id: Id {
    (is_reachable(catalog.tables.names, id) and depends(catalog, id))
      == tables.is_left(catalog.tables.nodes.get(id))
  } by {
    node_tells(catalog, id)
  }
}

proof fn node_tells(catalog: Catalog, id: Id) {
  spec names = catalog.tables.names

  require catalog.is_settled()

  claim (is_reachable(names, id) and depends(catalog, id))
    == tables.is_left(catalog.tables.nodes.get(id))

  reaching.reach_named(names, id)
  if catalog.tables.file(id) is some(file) { block_map.count_missing(catalog.maps.of(id), file) }
}
