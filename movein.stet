// A file system that takes over from an old volume at once, and moves its contents in while it's
// being used.
//
// A Volume reaches its disk through the port Device, and the old volume through the port OldVolume.
// It takes the present time from Clock. A path is bytes, with / between its names, and always
// starts at the root.

pub module

import ./attributes { Attributes, Mode, Time }
import ./device { Device }
import ./files/catalog { Catalog, Target }
import ./files/contents
import ./files/erasing
import ./files/importing
import ./files/naming
import ./files/node { File, Id }
import ./files/paths
import ./files/reaching
import ./files/source
import ./files/verdict
import ./files/walk { Walk }
import ./old_volume { OldVolume }
import ./problem
import ./storage/store { Store }

// The claims in files/source.stet cover every call of the old volume.
claim never uses OldVolume except [source.identify, source.list, source.read]

pub type Problem = problem.Problem
pub type Options = store.Options
pub type Kind = node.Kind

pub data Entry { name: List<u8>, kind: Kind }

// Two names have the same id exactly if they share a file. A directory's size is 0, and a symbolic
// link's is the length of its target.
pub data Info { id: Int, kind: Kind, size: Size, attributes: Attributes }

// What's known to need the old volume. The files and blocks can rise as directories are imported.
pub data Progress { directories_left: Size, files_left: Size, blocks_left: i128 }

// An open file. It follows the file through renames, and doesn't have to be closed. It's only for
// the volume that gave it, and goes stale when the file is deleted or the volume is mounted again.
pub type Handle { id: Id, issuer: Issuer }

// Who gave a handle. An id means another file on another volume, and after a power cut it may on
// this one too. A volume has no identity of its own, so it goes by that of the one it took over.
data Issuer { old_volume: u64, mount_number: Size }

// It can't be copied, since two of them would hand out the same blocks.
pub unique type Volume { catalog: Catalog, walk: Walk, issuer: Issuer }
  // Migration, by the walk or on first use, never brings back a name, takes one away, replaces a
  // block that's here, or changes an attribute.
  claim every pub method except [
    write,
    resize,
    erase,
    create,
    make_directory,
    make_symlink,
    link,
    rename,
    remove,
    remove_tree,
    set_attributes,
  ] { @has_only_migrated(old self) }
  // Only the calls that make a name can add one to a directory that was finished.
  claim every pub method except [create, make_directory, make_symlink, link, rename] {
    @catalog.adds_no_names(old @catalog, none)
  }
  // Once the old volume is removable, no call makes it needed again.
  claim every pub method {
    if @is_settled() and not (old @catalog).has_work_left() { not @catalog.has_work_left() }
  }
  // A call that succeeds leaves no change half made. After one that does, every call is refused.
  claim every pub method {
    if succeeds { not @has_stopped() }
  }
  claim every pub method {
    if (old self).has_stopped() { fails and @has_stopped() }
  }
  // Only `write`, `resize` and `erase` change what's in a file.
  claim every pub method except [write, resize, erase] {
    @catalog.keeps_contents(old @catalog, none)
  }
  // Only `set_attributes` changes a mode, an owner or a group, and a refused call sets no time.
  claim every pub method except [set_attributes] { @catalog.sets_only_times(old @catalog) }
  claim every pub method except [remove_tree] {
    if fails { @catalog.keeps_attributes(old @catalog, none) }
  }

// The words that the claims below use. Each is about the names that have been imported.

internal spec fn Volume.is_settled(self) -> Bool { @catalog.is_settled() }

// Between calls, a change is only open if it failed partway.
spec fn Volume.has_stopped(self) -> Bool { @catalog.store.has_open_change }

internal spec fn Volume.has_only_migrated(self, before: Volume) -> Bool {
  @catalog.has_only_migrated(before.catalog)
}

spec fn Volume.target_at(self, path: [u8]) -> Target? {
  reaching.follow(@catalog.tables.names, paths.names_in(path))
}

spec fn Volume.attributes_at(self, path: [u8]) -> Attributes? {
  @catalog.attributes_of(try @target_at(path))
}

spec fn Volume.is_symlink(self, id: Id) -> Bool {
  @catalog.tables.file(id) is some(file) and file.is_symlink
}

spec fn Volume.is_deleted(self, path: [u8]) -> Bool {
  reaching.is_deleted(@catalog.tables, paths.names_in(path))
}

spec fn Volume.adds_only(self, before: Volume, path: [u8]) -> Bool {
  @catalog.adds_no_names(
    before.catalog,
    reaching.name_at(@catalog.tables.names, paths.names_in(path)),
  )
}

// Starts a new volume on the disk, which at once appears to hold all that the old volume does.
pub fn Volume.take_over(options: Options = Options {}) -> Volume fails Problem
    uses Device, OldVolume.identify {
  Volume.of(importing.start(options))
}

// Goes on with the volume that's on the disk, as it was at its last sync.
pub fn Volume.mount(options: Options = Options {}) -> Volume fails Problem uses Device {
  var mounted = Catalog.mount(options)
  if mounted.store.totals.version is :before_attributes { importing.upgrade(edit mounted) }
  Volume.of(mounted)
}

// Makes everything so far survive a power cut. Call it before you drop the volume.
pub fn Volume.sync(edit self) fails Problem uses Device {
  claim if succeeds { Store.commit returned _ }

  @catalog.commit()
}

pub fn Volume.info(edit self, path: [u8]) -> Info fails Problem uses Device, OldVolume {
  claim if succeeds and @is_settled() {
    @target_at(path) == Target { id: Id(result.id), kind: result.kind }
  }

  claim if succeeds and @is_settled() { @attributes_at(path) == result.attributes }
  claim OldVolume.read_file never called

  target = @resolve(path)
  size = if target.kind is :directory { 0 } else { @catalog.file(target.id).size }
  Info { id: Int(target.id), kind: target.kind, size, attributes: @catalog.attributes(target) }
}

// Sets the attributes that are given, and leaves the others. It only imports the directories above
// the name.
pub fn Volume.set_attributes(
  edit self,
  path: [u8],
  modified: Time? = none,
  mode: Mode? = none,
  owner: u32? = none,
  group: u32? = none,
) fails Problem uses Device, OldVolume {
  claim OldVolume.read_file never called
  claim @catalog.keeps_names(old @catalog)
  claim @catalog.keeps_attributes(old @catalog, @target_at(path)?.id)
  claim if succeeds and @is_settled() {
    @attributes_at(path) is some(after)
      and (modified is none or after.modified == modified)
      and (mode is none or after.mode == mode)
      and (owner is none or after.owner == owner)
      and (group is none or after.group == group)
  }

  claim if succeeds and @is_settled() and (old self).attributes_at(path) is some(before) {
    @attributes_at(path) is some(after)
      and (modified is not none or after.modified == before.modified)
      and (mode is not none or after.mode == before.mode)
      and (owner is not none or after.owner == before.owner)
      and (group is not none or after.group == before.group)
  }

  target = @resolve(path)
  was = @catalog.attributes(target)
  changed = Attributes {
    modified: modified else was.modified,
    mode: mode else was.mode,
    owner: owner else was.owner,
    group: group else was.group,
  }

  if not @catalog.has_room_for_attributes(target.id) { fail Problem.no_space }
  @catalog.begin_on_spare()
  @catalog.save_attributes(target.id, changed)
  @catalog.end()
}

// Lists a directory in the order of its names' bytes. To take a large one in parts, give a limit,
// and pass the last name of each part as `after`.
pub fn Volume.list(edit self, path: [u8], after: [u8] = "", limit: Size? = none) -> List<Entry>
    fails Problem uses Device, OldVolume {
  if not after.is_empty() and not importing.is_valid_name(after) { fail Problem.invalid_name }
  target = @resolve(path)
  directory = paths.enter(edit @catalog, target)

  var entries = List<Entry>()
  while entries.size != limit {
    previous = if entries.last() is some(entry) { entry.name[..] } else { after }
    next = @catalog.name_after(directory.id, previous) else break
    entries.push(Entry { name: next.name, kind: next.target.kind })
  }

  entries
}

// Imports the directories on the path, and none of the file's contents.
pub fn Volume.open(edit self, path: [u8]) -> Handle fails Problem uses Device, OldVolume {
  claim OldVolume.read_file never called
  claim if succeeds and @is_settled() { @target_at(path) == Target { id: result.id, kind: :file } }
  claim never uses OldVolume.list except [importing.import_page]
  claim before importing.import_page(now, directory, _) {
    if now.is_settled() {
      reaching.goes_through(now.tables.names, paths.names_in(path), directory)
    }
  }

  target = @resolve(path)
  if target.kind is :directory { fail Problem.is_directory }
  if target.kind is :symlink { fail Problem.is_symlink }
  Handle { id: target.id, issuer: @issuer }
}

pub fn Volume.size(edit self, handle: Handle) -> Size fails Problem uses Device {
  @file(handle).size
}

// Returns how many bytes it read, which is fewer than `into` holds only at the end of the file.
pub fn Volume.read(edit self, handle: Handle, at: Size, edit into: [u8]) -> Size fails Problem
    uses Device, OldVolume {
  var file = @file(handle)
  contents.read(edit @catalog, handle.id, edit file, at, edit into)
}

// Reads a whole file into memory.
pub fn Volume.read_all(edit self, path: [u8]) -> List<u8> fails Problem uses Device, OldVolume {
  handle = @open(path)
  var bytes = List.filled(@size(handle), u8(0))
  _ = @read(handle, 0, edit bytes)
  bytes
}

// Returns a symbolic link's target, which is pulled across as a file's contents are.
pub fn Volume.read_target(edit self, path: [u8]) -> List<u8> fails Problem uses Device, OldVolume {
  claim if succeeds and @is_settled() { @target_at(path) is some(link) and @is_symlink(link.id) }

  found = @resolve(path)
  if found.kind is not :symlink { fail Problem.not_symlink }
  var file = @catalog.file(found.id), bytes = List.filled(file.size, u8(0))
  _ = contents.read(edit @catalog, found.id, edit file, 0, edit bytes)
  bytes
}

// Writes all of the data or none of it, even if the power fails. A gap before it reads as zeros.
pub fn Volume.write(edit self, handle: Handle, at: Size, data: [u8]) fails Problem
    uses Clock, Device, OldVolume {
  claim @catalog.keeps_names(old @catalog) and @catalog.keeps_contents(old @catalog, handle.id)
  claim @catalog.keeps_attributes(old @catalog, handle.id)
  claim if (old self).is_symlink(handle.id) { @has_only_migrated(old self) }
  claim if succeeds and @is_settled() and data.size > 0 {
    contents.is_written(old @catalog, @catalog, handle.id, at, at + data.size)
  }

  var file = @file(handle)
  contents.write(edit @catalog, handle.id, edit file, at, data, now())
}

// Cuts a file short, or extends it with zeros.
pub fn Volume.resize(edit self, handle: Handle, size: Size) fails Problem
    uses Clock, Device, OldVolume {
  claim @catalog.keeps_names(old @catalog) and @catalog.keeps_contents(old @catalog, handle.id)
  claim @catalog.keeps_attributes(old @catalog, handle.id)
  claim if (old self).is_symlink(handle.id) { @has_only_migrated(old self) }
  claim if succeeds and @is_settled() {
    erasing.is_resized(old @catalog, @catalog, handle.id, size)
  }

  var file = @file(handle)
  erasing.resize(edit @catalog, handle.id, edit file, size, now())
}

// Makes a stretch of a file read as zeros, and frees every block that's wholly in it, even on a
// full disk. The size stays as it is, and whatever is past the end is ignored. It can only fail
// with :no_space in a file that's still being moved, as README.md explains.
pub fn Volume.erase(edit self, handle: Handle, at: Size, length: Size) fails Problem
    uses Clock, Device {
  claim @catalog.keeps_names(old @catalog) and @catalog.keeps_contents(old @catalog, handle.id)
  claim @catalog.keeps_attributes(old @catalog, handle.id)
  claim if fails or (old self).is_symlink(handle.id) { @has_only_migrated(old self) }
  claim if succeeds and @is_settled() {
    erasing.is_erased(old @catalog, @catalog, handle.id, at, at + length)
  }

  var file = @file(handle)
  erasing.erase(edit @catalog, handle.id, edit file, at, length, now())
}

// Makes an empty file. It fails if the name exists, even if only the old volume knew it so far.
pub fn Volume.create(edit self, path: [u8]) -> Handle fails Problem uses Clock, Device, OldVolume {
  claim @adds_only(old self, path)
  claim if succeeds and @is_settled() { @target_at(path)?.id == result.id }

  names = @split(path)
  Handle { id: naming.create(edit @catalog, names, :file(File {}), now()), issuer: @issuer }
}

pub fn Volume.make_directory(edit self, path: [u8]) fails Problem uses Clock, Device, OldVolume {
  claim @adds_only(old self, path)
  claim if succeeds and @is_settled() { @target_at(path) is not none }

  _ = naming.create(edit @catalog, @split(path), :directory(none), now())
}

// Makes a symbolic link at `path`. Its target has 1 to 4,095 bytes, and needn't exist.
pub fn Volume.make_symlink(edit self, path: [u8], target: [u8]) fails Problem
    uses Clock, Device, OldVolume {
  claim @adds_only(old self, path)
  claim if succeeds and @is_settled() { @target_at(path) is some(made) and made.kind is :symlink }

  naming.create_symlink(edit @catalog, @split(path), target, now())
}

// Gives a file or a symbolic link another name.
pub fn Volume.link(edit self, existing: [u8], path: [u8]) fails Problem
    uses Clock, Device, OldVolume {
  claim @adds_only(old self, path)
  claim if succeeds and @is_settled() {
    @target_at(path) is some(file) and @target_at(existing) == file
  }

  naming.link(edit @catalog, @split(existing), @split(path), now())
}

// Moves a name in one step, and replaces a file, a symbolic link or an empty directory that's in
// the way.
pub fn Volume.rename(edit self, old_path: [u8], new_path: [u8]) fails Problem
    uses Clock, Device, OldVolume {
  claim @adds_only(old self, new_path)
  claim if succeeds and @is_settled() {
    @target_at(new_path) is some(moved)
      and (@is_deleted(old_path)
        or (@target_at(old_path) == moved and @has_only_migrated(old self)))
  }

  naming.rename(edit @catalog, @split(old_path), @split(new_path), now())
}

// Removes a name of a file or a symbolic link, or an empty directory.
pub fn Volume.remove(edit self, path: [u8]) fails Problem uses Clock, Device, OldVolume {
  claim if succeeds and @is_settled() { @is_deleted(path) }

  naming.remove(edit @catalog, @split(path), now())
}

// Removes a name and all that's below it. What hasn't been imported yet never is. Like `rm -r`, it
// may have removed only some of it if the power fails.
pub fn Volume.remove_tree(edit self, path: [u8]) fails Problem uses Clock, Device, OldVolume {
  claim if succeeds and @is_settled() { @is_deleted(path) }

  naming.remove_tree(edit @catalog, @split(path), now())
}

// Does one small piece of the background walk, such as a page of a listing or 256 KiB of a file.
// Call it whenever there's time. It returns false once the move is complete and synced. After a
// failure, the next call goes on with something else, and comes back to that later.
pub fn Volume.step(edit self) -> Bool fails Problem uses Device, OldVolume {
  claim if succeeds and @is_settled() and not result { not verdict.needs_old_volume(@catalog) }
  claim if succeeds and not result { Volume.sync returned _ }

  if @walk.step(edit @catalog) { return true }
  proof if @is_settled() { verdict.totals_tell(@catalog) }
  @sync()
  false
}

pub fn Volume.progress(self) -> Progress fails Problem {
  claim fails == @has_stopped()

  @catalog.store.refuse_if_stopped()
  totals = @catalog.store.totals
  Progress {
    directories_left: totals.directories_left,
    files_left: totals.files_left,
    blocks_left: totals.blocks_left,
  }
}

// Lists the paths that still need the old volume, such as those that the walk can't read. It looks
// at every imported name until it has found `limit` of them.
pub fn Volume.dependents(edit self, limit: Size? = none) -> List<List<u8>> fails Problem
    uses Device {
  @catalog.store.refuse_if_stopped()
  paths.dependents(edit @catalog, limit)
}

// Says whether nothing reachable depends on the old volume. It syncs before it says yes, so that a
// power cut can't bring back a state that does.
pub fn Volume.old_volume_is_removable(edit self) -> Bool fails Problem uses Device {
  claim if succeeds and @is_settled() { result == not verdict.needs_old_volume(@catalog) }
  claim if succeeds and result { Store.commit returned _ }

  left = @progress()
  proof if @is_settled() { verdict.totals_tell(@catalog) }
  if left.directories_left > 0 or left.files_left > 0 { return false }
  @sync()
  true
}

fn now() -> Time { Time.of(Clock.now()) }

fn Volume.of(take catalog: Catalog) -> Volume {
  issuer = Issuer {
    old_volume: catalog.store.totals.old_volume,
    mount_number: catalog.store.generation,
  }

  Volume { catalog, walk: Walk.new(), issuer }
}

fn Volume.file(edit self, handle: Handle) -> File {
  claim if @catalog.is_faithful {
    old @catalog.is_faithful and (fails or @catalog.has_in_use(handle.id, result))
  }

  claim if succeeds { not result.is_symlink }
  claim if @has_stopped() { fails }

  @catalog.store.refuse_if_stopped()
  if handle.issuer == @issuer
      and @catalog.find_node(handle.id) is some(:file(file))
      and not file.is_symlink
      and file.may_have_name(@catalog.store.totals.directories_left) {
    return file
  }

  fail Problem.stale_handle
}

fn Volume.resolve(edit self, path: [u8]) -> Target { paths.resolve(edit @catalog, @split(path)) }

// Each call that takes a path starts here, so none of them sees a change that was half made.
fn Volume.split(self, path: [u8]) -> List<[u8]> {
  from path

  @catalog.store.refuse_if_stopped()
  paths.split(path)
}
