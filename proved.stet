// What the claims on single calls add up to over many. Nothing calls these functions.

import ./device
import ./memory_disk
import ./memory_old_volume
import ./movein { Volume }
import ./old_volume

// The ways that things get pulled across.
pub type Migration = step | list(List<u8>) | read(List<u8>) | read_target(List<u8>)

// Any of them may fail, as when the old volume is unplugged or the disk is full.
fn migrate(edit volume: Volume, migrations: [Migration]) {
  claim volume.has_only_migrated(old volume)

  for migration in migrations {
    invariant volume.has_only_migrated(old volume)

    {
      match migration {
        :step => _ = volume.step()
        :list(path) => _ = volume.list(path)
        :read(path) => _ = volume.read_all(path)
        :read_target(path) => _ = volume.read_target(path)
      }
    } catch _ {}
  }
}

pub fn removed_name_is_found(edit volume: Volume, path: [u8], migrations: [Migration]) -> Bool {
  claim if succeeds and volume.is_settled() { not result }

  volume.remove(path)
  migrate(edit volume, migrations)
  _ = volume.info(path) catch _ { return false }
  true
}

pub fn name_keeps_its_file(edit volume: Volume, path: [u8], migrations: [Migration]) -> Bool {
  claim if succeeds and volume.is_settled() { result }

  before = volume.info(path)
  migrate(edit volume, migrations)
  volume.info(path).id == before.id
}

pub fn name_keeps_its_attributes(edit volume: Volume, path: [u8], migrations: [Migration]) -> Bool {
  claim if succeeds and volume.is_settled() { result }

  before = volume.info(path)
  migrate(edit volume, migrations)
  volume.info(path).attributes == before.attributes
}

pub fn stays_removable(edit volume: Volume, migrations: [Migration]) -> Bool {
  claim if succeeds and volume.is_settled() { result }

  if not volume.old_volume_is_removable() { return true }
  migrate(edit volume, migrations)
  volume.old_volume_is_removable()
}
