// Every call of the old volume is made here, and only between changes, so that its failure never
// leaves one half made.

import ../old_volume { Identity, Listing, OldVolume }
import ../problem { Problem }
import ./catalog { Catalog }
import ./node { Unfinished }

pub fn identify() -> Identity {
  :found(identity) = OldVolume.identify() else fail Problem.old_unreadable
  identity
}

pub fn list(edit catalog: Catalog, directory: Unfinished) -> Listing {
  // Once the old volume is removable, it's never asked for anything.
  proved require if catalog.is_settled() { catalog.has_work_left() }

  confirm_identity(edit catalog)
  :listed(listing) = OldVolume.list(directory.old_id, directory.cursor) else {
    catalog.knows_old_volume = false
    fail Problem.old_unreadable
  }

  listing
}

pub fn read(edit catalog: Catalog, old_id: u64, at: Size, edit into: [u8]) {
  // Once the old volume is removable, it's never asked for anything.
  proved require if catalog.is_settled() { catalog.has_work_left() }

  confirm_identity(edit catalog)
  if OldVolume.read_file(old_id, at, edit into) is not :done {
    catalog.knows_old_volume = false
    fail Problem.old_unreadable
  }
}

// Another volume's inode numbers would bring in the wrong contents without any error.
fn confirm_identity(edit catalog: Catalog) {
  if catalog.knows_old_volume { return }
  if identify().volume != catalog.store.totals.old_volume { fail Problem.wrong_old_volume }
  catalog.knows_old_volume = true
}
