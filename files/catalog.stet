// The file system's tables, which all share the store's tree. Nothing else can change the store.

part erasures, links, node_attributes, spans

import ../attributes { Attributes, Time }
import ../device { block_size }
import ../old_volume { OldEntry }
import ../storage/page { Key, max_tail_size }
import ../storage/pager { Pointer }
import ../storage/store { Adding, Options, Store }
import ../storage/superblock { Totals, Version }
import ../storage/tree { Found }
import ./attribute_table { AttributeTable }
import ./block_map
import ./file_data { BlockMaps, FileData }
import ./node { File, Id, Kind, Node, Row }
import ./rows
import ./span { Span, blocks_per_span }
import ./stretch { Stretch }
import ./tables { Name, Tables }

// A key's head is a table and an id.
//
//   table                id          tail       value
//   nodes                node                   the node and its attributes
//   names                directory   name       id and kind
//   spans                file        number     where its blocks are
//   links                            old id     id
//   directories_to_move  directory
//   files_to_move        file
//   erasures             file        end        start
pub type Table = nodes | names | spans | links | directories_to_move | files_to_move | erasures

// Each table is a region of the tree.
const id_bits = tree.region_shift

pub fn key(within: Table, id: Id, tail: [u8] = "") -> Key {
  require tail.size <= max_tail_size

  Key { head: (Int(within) << id_bits) | Int(id), tail }
}

pub fn id_in(head: Int) -> Id { Id(head & ((1 << id_bits) - 1)) }

spec fn is_valid(id: Id) -> Bool { 0 <= Int(id) < 1 << id_bits }

// Rows of different tables, or of different ids, never have the same key.
pub proof fn heads_differ(within: Table, id: Id, other_table: Table, other_id: Id) {
  require is_valid(id), is_valid(other_id)
  claim id_in(key(within, id).head) == id
  claim if key(within, id).head == key(other_table, other_id).head {
    within == other_table and id == other_id
  }
}

// What a name refers to.
pub data Target { id: Id, kind: Kind }

pub data Entry { name: List<u8>, target: Target }

pub type Catalog {
  pub readonly store: Store,
  // If it's known, a file's id and an offset in it, past which the table of erasures has no row.
  erasures_end: (Int, Size)?,
  // What has been put in the tables. Every read is compared with this, and `is_faithful` says that
  // they've all agreed. That the store gives back what was put in it is only tested, so that's the
  // condition of each claim about the tables.
  pub readonly tables: ProofOnly<Tables>,
  pub readonly maps: ProofOnly<BlockMaps>,
  pub readonly attribute_table: ProofOnly<AttributeTable> = proof_only(AttributeTable {}),
  queued: ProofOnly<SpecSet<Id>> = proof_only(SpecSet<Id>()),
  pub readonly is_faithful: ProofOnly<Bool>,
}
  claim if @is_faithful {
    @store.totals.next_id == @tables.next_id
      and @store.totals.directories_left == tables.directories_left(@tables.nodes)
      and @store.totals.files_left == tables.files_left(@tables.nodes)
  }
  claim if @is_faithful {
    every id: Id { @queued.has(id) == tables.is_left(@tables.nodes.get(id)) }
  }
  claim if @is_faithful { @tables.has_no_node_past_next_id() }
  claim if @is_faithful { @attribute_table.next_id == @tables.next_id }
  claim if @is_faithful and not @store.has_open_change {
    @tables.is_in_order() and file_data_of(@tables, @maps).is_in_order()
  }

spec fn file_data_of(now: Tables, maps: BlockMaps) -> FileData {
  FileData { next_id: now.next_id, nodes: now.nodes, maps }
}

pub spec fn Catalog.file_data(self) -> FileData { file_data_of(@tables, @maps) }

pub spec fn Catalog.is_in_order(self) -> Bool {
  @tables.is_in_order() and @file_data().is_in_order()
}

// Whether the store has been faithful, and is between changes. One that has stopped never is again.
pub spec fn Catalog.is_settled(self) -> Bool { @is_faithful and not @store.has_open_change }

pub spec fn Catalog.has_ended_its_changes(self, before: Catalog) -> Bool {
  before.store.has_open_change or not @store.has_open_change
}

pub spec fn Catalog.has_work_left(self) -> Bool {
  @store.totals.directories_left > 0 or @store.totals.files_left > 0
}

// This is the file's node, and it has a name or may yet get one.
pub spec fn Catalog.has_in_use(self, id: Id, file: File) -> Bool {
  @tables.file(id) == file and (file.names > 0 or @store.totals.directories_left > 0)
}

// Nothing that a user could see has changed.
pub spec fn Catalog.has_only_migrated(self, before: Catalog) -> Bool {
  @keeps_names(before) and @keeps_contents(before, none) and @keeps_attributes(before, none)
}

pub spec fn Catalog.keeps_attributes(self, before: Catalog, changed: Id?) -> Bool {
  if @is_settled() {
    before.is_settled() and @attribute_table.keeps(before.attribute_table, changed)
  }
}

pub spec fn Catalog.sets_only_times(self, before: Catalog) -> Bool {
  if @is_settled() {
    before.is_settled() and @attribute_table.sets_only_times(before.attribute_table)
  }
}

pub spec fn Catalog.keeps_contents(self, before: Catalog, changed: Id?) -> Bool {
  if @is_settled() {
    before.is_settled() and @file_data().keeps_contents(before.file_data(), changed)
  }
}

// No name has come back or been added, other than `made`.
pub spec fn Catalog.adds_no_names(self, before: Catalog, made: Name?) -> Bool {
  if @is_settled() {
    before.is_settled() and @tables.adds_no_names(before.tables, made)
  }
}

pub spec fn Catalog.keeps_names(self, before: Catalog) -> Bool {
  if @is_settled() { before.is_settled() and @tables.keeps_names(before.tables) }
}

// Starts on a blank disk, and begins the change that has to add the root.
pub fn Catalog.start(old_volume: u64, options: Options) -> Catalog {
  claim if succeeds {
    result.is_faithful
      and result.store.has_open_change
      and identical(result.tables, Tables {})
      and identical(result.maps, BlockMaps {})
  }

  claim if succeeds { result.store.totals.old_volume == old_volume }

  var store = Store.new(Totals { old_volume, next_id: Int(node.root) }, options)
  store.begin(rows.to_add_root)
  Catalog {
    erasures_end: known_erasures_end(store.totals.version),
    store,
    tables: proof_only(Tables {}),
    maps: proof_only(BlockMaps {}),
    is_faithful: proof_only(true),
  }
}

// A proof can't name what's on the disk. But `tables` has no effect on a run, and each call's
// claims are proved for any value of it, so they also hold for the tables that were last committed.
pub fn Catalog.mount(options: Options) -> Catalog {
  store = Store.mount(options)
  Catalog {
    erasures_end: known_erasures_end(store.totals.version),
    store,
    tables: proof_only(Tables {}),
    maps: proof_only(BlockMaps {}),
    is_faithful: proof_only(false),
  }
}

pub fn Catalog.has_room(edit self, row_count: Size, blocks: Size, adding: Adding) -> Bool {
  claim if old @store.has_open_change {
    fails and @store.has_open_change
  } else {
    fails or not @store.has_open_change
  }

  @store.has_room(row_count, blocks, adding)
}

pub fn Catalog.begin(edit self, row_count: Size, blocks: Size = 0, adding: Adding = :names) {
  claim @store.has_open_change or (fails and not old @store.has_open_change)
  claim if succeeds { not old @store.has_open_change }
  claim if succeeds and @is_faithful { @is_in_order() }
  claim if succeeds and adding is :copied_blocks {
    blocks + @store.rooms.for_writes < @store.free_for_contents()
  }

  @store.begin(row_count, blocks, adding)
}

pub fn Catalog.begin_on_spare(edit self) {
  claim @store.has_open_change or (fails and not old @store.has_open_change)
  claim if succeeds { not old @store.has_open_change }
  claim if succeeds and @is_faithful { @is_in_order() }

  @store.begin_on_spare()
}

pub fn Catalog.end(edit self) {
  proved require if @is_faithful { @is_in_order() }

  @store.end()
}

pub fn Catalog.commit(edit self) { @store.commit() }

// From this commit on, version 1 refuses the disk.
pub fn Catalog.leave_version_1(edit self) {
  @begin_on_spare()
  @store.totals.version = :before_erasures
  @end()
  @commit()
}

fn Catalog.find_row(edit self, id: Id) -> Row? {
  claim if @is_faithful { old @is_faithful and (fails or result == @row_of(id)) }

  found = @store.find(key(:nodes, id)).map(row => Row.decode(@store.tree.value(row)))
  @is_faithful = proof_only(@is_faithful and found == @row_of(id))
  found
}

spec fn Catalog.row_of(self, id: Id) -> Row? {
  Row { node: try @tables.nodes.get(id), attributes: @attribute_table.by_id.get(id) }
}

fn Catalog.row(edit self, id: Id) -> Row {
  claim if @is_faithful { old @is_faithful and (fails or @row_of(id) == result) }

  @find_row(id) else panic("a name or a queue refers to a node that doesn't exist")
}

fn Catalog.put_row(edit self, id: Id, saved: Row) {
  var row = [u8(0); node.max_row_size]
  size = saved.encode(edit row)
  @store.put(key(:nodes, id), row[..size])
}

pub fn Catalog.find_node(edit self, id: Id) -> Node? {
  claim if @is_faithful {
    old @is_faithful and (fails or result == @tables.nodes.get(id))
  }

  @find_row(id)?.node
}

pub fn Catalog.node(edit self, id: Id) -> Node {
  claim if @is_faithful {
    old @is_faithful and (fails or @tables.nodes.get(id) == result)
  }

  @row(id).node
}

pub fn Catalog.file(edit self, id: Id) -> File {
  claim if @is_faithful { old @is_faithful and (fails or @tables.file(id) == result) }

  :file(file) = @node(id) else panic("a directory was taken for a file")
  file
}

// Every change to a node comes through these three, which keep the walk's queues and the totals in
// step with it. Each changes at most two rows.

pub fn Catalog.add_node(edit self, added: Node, given: Attributes) -> Id {
  require @store.has_open_change
  claim if succeeds and @is_faithful {
    Int(result) == old @tables.next_id and identical(@tables, (old @tables).with_new_node(added))
  }

  claim if succeeds and @is_faithful {
    @attribute_table.by_id.get(result) == given
      and @attribute_table.keeps(old @attribute_table, none)
  }

  id = Id(@store.totals.next_id)
  @store.totals.next_id += 1
  @tables = proof_only(Tables { ..@tables, next_id: @store.totals.next_id })
  @attribute_table = proof_only(
    AttributeTable { ..@attribute_table.with_entry(id, given), next_id: @store.totals.next_id },
  )

  @change_node(id, none, Row { node: added, attributes: given })
  id
}

pub fn Catalog.save_node(edit self, id: Id, changed: Node) {
  claim if @is_faithful { old @is_faithful }
  claim if succeeds { identical(@tables, (old @tables).with_node(id, changed)) }

  before = @row(id)
  @change_node(id, before.node, Row { ..before, node: changed })
}

pub fn Catalog.remove_node(edit self, id: Id) {
  claim if @is_faithful { old @is_faithful }
  claim if succeeds { identical(@tables, (old @tables).with_node(id, none)) }

  @change_node(id, @node(id), none)
}

fn Catalog.change_node(edit self, id: Id, before: Node?, saved: Row?) {
  proved require if @is_faithful {
    before == @tables.nodes.get(id) and Int(id) < @tables.next_id
  }

  proved require if @is_faithful and saved is some(row) {
    row.attributes == @attribute_table.by_id.get(id)
  }

  claim if succeeds { identical(@tables, (old @tables).with_node(id, saved?.node)) }

  after = saved?.node
  if saved is some(row) { @put_row(id, row) } else { @store.remove(key(:nodes, id)) }

  match (queue_for(before), queue_for(after)) {
    (some(queue), none) => {
      @store.remove(key(queue, id))
      @queued = proof_only(@queued.without(id))
    }
    (none, some(queue)) => {
      @store.put(key(queue, id), "")
      @queued = proof_only(@queued.with_key(id))
    }
    else => {}
  }

  count(edit @store.totals, before, -1)
  count(edit @store.totals, after, 1)
  @tables = proof_only(@tables.with_node(id, after))
}

fn queue_for(found: Node?) -> Table? {
  present = try found
  if not present.needs_old_volume() { return none }
  if present is :file(_) { :files_to_move } else { :directories_to_move }
}

// If a node needs the old volume, adds it to the totals or takes it off.
fn count(edit totals: Totals, counted: Node?, sign: Int) {
  present = counted else return
  if not present.needs_old_volume() { return }
  if present is :file(file) {
    totals.files_left += sign
    totals.blocks_left += sign * file.missing_blocks
  } else {
    totals.directories_left += sign
  }
}

// The two queues are next to each other in the tree.
pub const queue_start = key(:directories_to_move, Id(0)).head
const queue_end = key(:erasures, Id(0)).head

// Returns the head of the queues' first row, from this one on.
pub fn Catalog.queued_from(edit self, head: Int) -> Int? {
  claim if @is_faithful { old @is_faithful }
  claim if succeeds and @is_faithful {
    match result {
      some(next) => tables.is_left(@tables.nodes.get(id_in(next)))
      none => head != queue_start or not @has_work_left()
    }
  }

  first = @store.seek(Key { head, tail: "" }).map(row => @store.tree.key(row).head)
  found = if first is some(next) and next < queue_end { first } else { none }
  @is_faithful = proof_only(
    @is_faithful and match found {
      some(next) => @queued.has(id_in(next))
      none => head != queue_start or @queued.is_empty()
    }
  )

  found
}

pub fn Catalog.find_name(edit self, directory: Id, name: [u8]) -> Target? {
  require name.size <= max_tail_size
  claim if @is_faithful {
    old @is_faithful and (fails or result == @tables.names.get((directory, name)))
  }

  found =
    @store.find(key(:names, directory, name)).map(row => Target.decode(@store.tree.value(row)))
  @is_faithful = proof_only(@is_faithful and found == @tables.names.get((directory, name)))
  found
}

// Returns the directory's first name that sorts after this one. Every name is after "".
pub fn Catalog.name_after(edit self, directory: Id, name: [u8]) -> Entry? {
  require name.size <= max_tail_size
  claim if @is_faithful {
    old @is_faithful and (fails or @tables.may_list(directory, name, result))
  }

  found = @seek(key(:names, directory, name), skips_equal: true).map(row => {
    Entry { name: @store.tree.key(row).tail, target: Target.decode(@store.tree.value(row)) }
  })

  @is_faithful = proof_only(@is_faithful and @tables.may_list(directory, name, found))
  found
}

pub fn Catalog.put_name(edit self, directory: Id, name: [u8], target: Target) {
  require name.size <= max_tail_size
  claim if succeeds {
    identical(@tables, (old @tables).with_name((directory, name), target))
  }

  @store.put(key(:names, directory, name), target.encode())
  @tables = proof_only(@tables.with_name((directory, name), target))
}

pub fn Catalog.remove_name(edit self, directory: Id, name: [u8]) {
  require name.size <= max_tail_size
  claim if succeeds {
    identical(@tables, (old @tables).with_name((directory, name), none))
  }

  @store.remove(key(:names, directory, name))
  @tables = proof_only(@tables.with_name((directory, name), none))
}

// Returns the first row from this key on, if it has the same table and id.
fn Catalog.seek(edit self, start: Key, skips_equal: Bool = false) -> Found? {
  found = @store.seek(start, skips_equal)
  @if_same_head(found, start)
}

fn Catalog.if_same_head(self, found: Found?, start: Key) -> Found? {
  if @store.tree.key(try found).head == start.head { found } else { none }
}

// The lowest bit is set for a directory, and the highest for a symbolic link.
fn Target.encode(self) -> [u8; 8] {
  claim if is_valid(@id) { Target.decode(result) == self }

  ((u64(@kind is :symlink) << 63) | (u64(Int(@id)) << 1) | u64(@kind is :directory)).le_bytes()
}

fn Target.decode(row: [u8]) -> Target {
  bits = row.load_le64(0)
  kind: Kind = if (bits & 1) == 1 {
    :directory
  } else if (bits >> 63) == 1 {
    :symlink
  } else {
    :file
  }

  Target { id: Id(Int((bits <<% 1) >> 2)), kind }
}
