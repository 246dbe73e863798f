// Every call of the old volume is made here, and only between changes, so that its failure never
// leaves one half made.

import ../old_volume { Identity, Listing, OldVolume }
import ../problem { Problem }
import ./catalog { Catalog }
import ./node { Unfinished }

// The old volume has shown during this call that it's the right one.
pub spec fn is_confirmed(catalog: Catalog) -> Bool {
  any OldVolume.identify returned answer {
    answer is :found(identity) and identity.volume == catalog.store.totals.old_volume
  }
}

pub fn identify() -> Identity {
  claim if succeeds {
    last OldVolume.identify returned :found(found) and found == result
  }

  :found(identity) = OldVolume.identify() else fail Problem.old_unreadable
  identity
}

pub fn list(catalog: Catalog, directory: Unfinished) -> Listing {
  // Once the old volume is removable, it's never asked for anything.
  proved require if catalog.is_settled() { catalog.has_work_left() }
  claim before OldVolume.list(id, cursor) {
    is_confirmed(catalog) and id == directory.old_id and cursor == directory.cursor
  }

  claim if succeeds {
    last OldVolume.list returned :listed(listing) and listing == result
  }

  confirm_identity(catalog)
  :listed(listing) =
    OldVolume.list(directory.old_id, directory.cursor) else fail Problem.old_unreadable
  listing
}

pub fn read(catalog: Catalog, old_id: u64, at: Size, edit into: [u8]) {
  // Once the old volume is removable, it's never asked for anything.
  proved require if catalog.is_settled() { catalog.has_work_left() }
  claim before OldVolume.read_file(id, offset, _) {
    is_confirmed(catalog) and id == old_id and offset == at
  }

  claim if succeeds { OldVolume.read_file returned :done }

  confirm_identity(catalog)
  if OldVolume.read_file(old_id, at, edit into) is not :done { fail Problem.old_unreadable }
}

// Another volume's inode numbers would bring in the wrong contents without any error. It can be
// swapped in between two calls with nothing failing, so the answer is never kept.
fn confirm_identity(catalog: Catalog) {
  if identify().volume != catalog.store.totals.old_volume { fail Problem.wrong_old_volume }
}
