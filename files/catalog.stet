// The file system's tables, which all share the store's tree. Nothing else can change the store.

part links, spans

import ../storage/page { Key, max_tail_size }
import ../storage/pager { Pointer }
import ../storage/store { Options, Store }
import ../storage/superblock { Totals }
import ../storage/tree
import ./node { File, Id, Kind, Node }
import ./span { Span }
import ./tables { Tables }

// A key's head is a table and an id.
//
//   table                id          tail       value
//   nodes                node                   the node
//   names                directory   name       id and kind
//   spans                file        number     where its blocks are
//   links                            old id     id
//   directories_to_move  directory
//   files_to_move        file
pub type Table = nodes | names | spans | links | directories_to_move | files_to_move

// Each table is a region of the tree.
const id_bits = tree.region_shift

pub fn key(within: Table, id: Id, tail: [u8] = "") -> Key {
  Key { head: (Int(within) << id_bits) | Int(id), tail }
}

pub fn id_in(head: Int) -> Id { Id(head & ((1 << id_bits) - 1)) }

// What a name refers to.
pub data Target { id: Id, kind: Kind }

pub data Entry { name: List<u8>, target: Target }

pub type Catalog {
  pub readonly store: Store,
  // Whether the old volume has shown that it's the right one, since the mount or its last failure.
  pub knows_old_volume: Bool = false,
  // What has been put in the tables. Every read is compared with this, and `is_faithful` says that
  // they've all agreed. That the store gives back what was put in it is only tested, so that's the
  // condition of each claim about the tables.
  pub readonly tables: ProofOnly<Tables>,
  pub readonly is_faithful: ProofOnly<Bool>,
}
  claim if @is_faithful {
    @store.totals.next_id == @tables.next_id
      and @store.totals.directories_left == @tables.directories_left()
      and @store.totals.files_left == @tables.files_left()
  }
  claim if @is_faithful {
    every id, _ in @tables.nodes { Int(id) < @tables.next_id }
  }

// Starts on a blank disk, and begins the change that has to add the root.
pub fn Catalog.start(old_volume: u64, options: Options) -> Catalog {
  claim if succeeds { result.is_faithful }

  var store = Store.new(Totals { old_volume, next_id: Int(node.root) }, options)
  store.begin(rows: 3)
  Catalog { store, tables: proof_only(Tables {}), is_faithful: proof_only(true) }
}

// A proof can't name what's on the disk. But `tables` has no effect on a run, and each call's
// claims are proved for any value of it, so they also hold for the tables that were last committed.
pub fn Catalog.mount(options: Options) -> Catalog {
  Catalog {
    store: Store.mount(options),
    tables: proof_only(Tables {}),
    is_faithful: proof_only(false),
  }
}

pub fn Catalog.has_room(edit self, rows: Size, blocks: Size) -> Bool {
  @store.has_room(rows, blocks)
}

pub fn Catalog.begin(edit self, rows: Size, blocks: Size = 0) { @store.begin(rows, blocks) }
pub fn Catalog.begin_removal(edit self) { @store.begin_removal() }
pub fn Catalog.end(edit self) { @store.end() }
pub fn Catalog.commit(edit self) { @store.commit() }

pub fn Catalog.find_node(edit self, id: Id) -> Node? {
  claim if @is_faithful {
    old @is_faithful and (fails or result == @tables.nodes.get(id))
  }

  found = @store.find(key(:nodes, id)).map(row => Node.decode(@store.tree.value(row)))
  @is_faithful = proof_only(@is_faithful and found == @tables.nodes.get(id))
  found
}

pub fn Catalog.node(edit self, id: Id) -> Node {
  @find_node(id) else panic("a name or a queue refers to a node that doesn't exist")
}

pub fn Catalog.file(edit self, id: Id) -> File {
  :file(file) = @node(id) else panic("a directory was taken for a file")
  file
}

// Every change to a node comes through these three, which keep the walk's queues and the totals in
// step with it. Each changes at most two rows.

pub fn Catalog.add_node(edit self, added: Node) -> Id {
  id = Id(@store.totals.next_id)
  @store.totals.next_id += 1
  @tables = proof_only(Tables { ..@tables, next_id: @store.totals.next_id })
  @change_node(id, none, added)
  id
}

pub fn Catalog.save_node(edit self, id: Id, changed: Node) { @change_node(id, @node(id), changed) }
pub fn Catalog.remove_node(edit self, id: Id) { @change_node(id, @node(id), none) }

fn Catalog.change_node(edit self, id: Id, before: Node?, after: Node?) {
  proved require if @is_faithful {
    before == @tables.nodes.get(id) and Int(id) < @tables.next_id
  }

  if after is some(changed) {
    var row = [u8(0); node.max_row_size]
    size = changed.encode(edit row)
    @store.put(key(:nodes, id), row[..size])
  } else {
    @store.remove(key(:nodes, id))
  }

  was_queued = count(edit @store.totals, before, -1)
  is_queued = count(edit @store.totals, after, 1)
  @tables = proof_only(@tables.with_node(id, after))
  if was_queued is some(queue) and is_queued is none { @store.remove(key(queue, id)) }
  if is_queued is some(queue) and was_queued is none { @store.put(key(queue, id), "") }
}

// If a node needs the old volume, adds it to the totals or takes it off, and returns its queue.
fn count(edit totals: Totals, counted: Node?, sign: Int) -> Table? {
  present = try counted
  if not present.needs_old_volume() { return none }
  :file(file) = present else {
    totals.directories_left += sign
    return :directories_to_move
  }

  totals.files_left += sign
  totals.blocks_left += sign * file.missing_blocks
  :files_to_move
}

// Returns the head of the first row, from this one on. The two queues are the last tables.
pub fn Catalog.queued_from(edit self, head: Int) -> Int? {
  found = try @store.seek(Key { head, tail: "" })
  @store.tree.key(found).head
}

pub fn Catalog.find_name(edit self, directory: Id, name: [u8]) -> Target? {
  require name.size <= max_tail_size

  found = try @store.find(key(:names, directory, name))
  Target.decode(@store.tree.value(found))
}

// Returns the directory's first name that sorts after this one. Every name is after "".
pub fn Catalog.name_after(edit self, directory: Id, name: [u8]) -> Entry? {
  require name.size <= max_tail_size

  start = key(:names, directory, name)
  found = try @store.seek(start, skips_equal: true)
  next = @store.tree.key(found)
  if next.head != start.head { return none }
  Entry { name: next.tail, target: Target.decode(@store.tree.value(found)) }
}

pub fn Catalog.put_name(edit self, directory: Id, name: [u8], target: Target) {
  require name.size <= max_tail_size

  row = (u64(Int(target.id)) << 1) | u64(target.kind is :directory)
  @store.put(key(:names, directory, name), row.le_bytes())
}

pub fn Catalog.remove_name(edit self, directory: Id, name: [u8]) {
  require name.size <= max_tail_size

  @store.remove(key(:names, directory, name))
}

fn Target.decode(row: [u8]) -> Target {
  bits = Int(row.load_le64(0))
  Target { id: Id(bits >> 1), kind: if (bits & 1) == 1 { :directory } else { :file } }
}
