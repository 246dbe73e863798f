// What users should see: a plain file system that was copied from the old volume all at once. It
// knows nothing of migration, and calls none of the package's code.

import crc
import random
import ../attributes { Attributes, Mode, Time }
import ../movein { Kind, Problem }
import ./awkward { AwkwardOldVolume, Inode }
import ./helpers { Edges, noise, some_attributes, some_offset }

pub type Call =
  | create(Text)
  | make_directory(Text)
  | make_symlink(Text, List<u8>)
  | link(Text, Text)
  | rename(Text, Text)
  | remove(Text)
  | remove_tree(Text)
  | use_file(Text, FileCall)
  | list(Text)
  | read_target(Text)
  | set_attributes(Text, Setting)

pub type FileCall = write(Size, List<u8>) | resize(Size) | erase(Size, Size) | read(Size, Size)

pub data Setting { modified: Time?, mode: Mode?, owner: u32?, group: u32? }

// What came from the old volume has its inode number there.
pub data Item { kind: Kind, number: Int }
pub data Node { attributes: Attributes, contents: Frozen<List<u8>> }

// For a file or a link, the lowest of the paths that share it, and its contents or target.
pub type Seen = directory | file(Text, List<u8>) | symlink(Text, List<u8>)
pub type View = Map<Text, (Seen, Attributes)>

// The root's path is "", and every other path starts with a slash.
pub data Model { items: Map<Text, Item>, nodes: List<Node> }

pub fn Model.view(self) -> View {
  paths = @items.keys().sorted()
  Map.of(paths, path => {
    item = @items[path]
    node = @nodes[item.number]
    first = paths.first_where(other => @items[other] == item) else panic("it has a path")
    seen: Seen = match item.kind {
      :directory => :directory
      :file => :file(first, node.contents.list())
      :symlink => :symlink(first, node.contents.list())
    }

    (path, (seen, node.attributes))
  })
}

// Returns the bytes that were read, or the names that were listed. A failure changes nothing.
pub fn Model.apply(edit self, call: Call) -> List<u8> fails Problem {
  match call {
    :create(path) => @make(path, :file, 0o644)
    :make_directory(path) => @make(path, :directory, 0o755)
    :make_symlink(path, target) => {
      if target.is_empty() or target.size > 4095 { fail :invalid_target }
      @make(path, :symlink, 0o777, target)
    }
    :link(existing, path) => {
      item = @item(existing)
      if item.kind is :directory { fail :is_directory }
      @add(path, item)
    }
    :rename(before, after) => @rename(before, after)
    :remove(path) => {
      _ = @item(path)
      if @below(path).size > 0 { fail :not_empty }
      @items.swap_remove(path)
      @touch_parent(path)
    }
    :remove_tree(path) => {
      _ = @item(path)
      for doomed in @below(path) + [path] { @items.swap_remove(doomed) }
      @touch_parent(path)
    }
    :use_file(path, use) => return @use_file(@file(path), use)
    :list(path) => {
      enter(@item(path))
      inside = @below(path).filter(other => parent_of(other) == path).sorted()
      return inside.map(other => copy other[path.size + 1..]).join("/").into_bytes()
    }
    :read_target(path) => {
      item = @item(path)
      if item.kind is not :symlink { fail :not_symlink }
      return @nodes[item.number].contents.list()
    }
    :set_attributes(path, setting) => {
      number = @item(path).number
      edit now = @nodes[number].attributes
      if setting.modified is some(modified) { now.modified = modified }
      if setting.mode is some(mode) { now.mode = mode }
      if setting.owner is some(owner) { now.owner = owner }
      if setting.group is some(group) { now.group = group }
    }
  }

  []
}

pub fn Model.use_file(edit self, number: Int, call: FileCall) -> List<u8> {
  if call is :write(_, _) or (call is :resize(size) and size != @nodes[number].contents.size) {
    @nodes[number].attributes.modified = present()
  }

  match call {
    :write(at, data) => @nodes[number].contents.edit_value(bytes => {
      bytes.grow_to(at + data.size, 0)
      bytes[at..at + data.size].copy_from(data)
    })
    :resize(size) => @nodes[number].contents.edit_value(bytes => {
      bytes.truncate(size)
      bytes.grow_to(size, 0)
    })
    :erase(at, length) => {
      end = min(at + length, @nodes[number].contents.size)
      if at >= end { return [] }
      @nodes[number].attributes.modified = present()
      @nodes[number].contents.edit_value(bytes => bytes[at..end].fill(0))
    }
    :read(at, count) => {
      bytes = @nodes[number].contents
      return copy bytes[min(at, bytes.size)..min(at + count, bytes.size)]
    }
  }

  []
}

fn Model.rename(edit self, before: Str, after: Str) fails Problem {
  moved = @item(before)
  @enter_parent(after)
  if before == after { return }
  if after.starts_with("{before}/") { fail :inside_itself }
  if @items.get(after) is some(replaced) {
    if replaced == moved { return }
    if replaced.kind is :directory and moved.kind is not :directory { fail :is_directory }
    if replaced.kind is not :directory and moved.kind is :directory { fail :not_directory }
    if @below(after).size > 0 { fail :not_empty }
  }

  @touch_parent(before)
  @touch_parent(after)
  for path in @below(before) + [copy before] {
    item = @items.swap_remove(path) else panic("it was just listed")
    @items["{after}{path[before.size..]}"] = item
  }
}

fn Model.add(edit self, path: Str, item: Item) fails Problem {
  @enter_parent(path)
  if @items.has(path) { fail :already_exists }
  @items[path] = item
  @touch_parent(path)
}

fn Model.make(edit self, path: Str, kind: Kind, mode: Mode, contents: [u8] = "") fails Problem {
  @add(path, Item { kind, number: @nodes.size })
  parent = @nodes[@items[parent_of(path)].number].attributes
  given = Attributes { modified: present(), mode, owner: parent.owner, group: parent.group }
  @nodes.push(Node { attributes: given, contents: Frozen.of(copy contents) })
}

fn Model.touch_parent(edit self, path: Str) {
  @nodes[@items[parent_of(path)].number].attributes.modified = present()
}

// The tests' clock only shows whole seconds.
fn present() -> Time { Time { seconds: Clock.now().seconds() } }

fn Model.enter_parent(self, path: Str) fails Problem {
  for at, byte in path.bytes {
    if byte != '/' { continue }
    enter(@items.get(path[..at]) else fail :not_found)
  }
}

fn enter(item: Item) fails Problem {
  if item.kind is :file { fail :not_directory }
  if item.kind is :symlink { fail :is_symlink }
}

fn Model.item(self, path: Str) -> Item fails Problem {
  @enter_parent(path)
  @items.get(path) else fail :not_found
}

pub fn Model.file(self, path: Str) -> Int fails Problem {
  item = @item(path)
  if item.kind is :directory { fail :is_directory }
  if item.kind is :symlink { fail :is_symlink }
  item.number
}

// The old volume's numbers for the directories that a path goes through.
pub fn Model.old_directories_above(self, path: Str) -> List<Int> {
  @items.filter_map((above, item) => {
    if path.starts_with("{above}/") and item.kind is :directory { item.number } else { none }
  })
}

fn Model.below(self, path: Str) -> List<Text> {
  @items.keys().filter(other => other.starts_with("{path}/"))
}

fn parent_of(path: Str) -> Str { path.cut_last('/').0 }

// The name that an old one has on the new volume.
fn arrives_as(name: Str) -> Text {
  if name != "" and not name.contains("/") and name.size <= 255 { return name }
  "{name.first_bytes(246).replace("/", "_")}~{crc.crc32(0, name.bytes).hex(8)}"
}

// Makes a random old volume, with many hard and symbolic links, and the model of it.
pub fn random_old_volume(edit rng: random.Rng) -> (AwkwardOldVolume, Model) {
  var inodes: List<Inode> = [Inode { kind: :directory, attributes: some_attributes(edit rng) }]
  var model = Model { items: Map.of_pairs([("", Item { kind: :directory, number: 0 })]), nodes: [] }
  for _ in 0..rng.below(40) {
    parent = model.some_directory(edit rng)
    name = if rng.chance(0.2) { some_invalid_name(edit rng) } else { some_name(edit rng) }
    path = "{parent}/{arrives_as(name)}"
    if model.items.has(path) { continue }
    existing = model.old_path(edit rng)
    given = some_attributes(edit rng)
    if rng.chance(0.35) {
      inodes.push(Inode { kind: :directory, attributes: given })
      model.items[path] = Item { kind: :directory, number: inodes.size - 1 }
    } else if model.items.get(existing) is some(item) and item.kind is not :directory {
      inodes[item.number].links += 1
      model.items[path] = item
    } else {
      contents = noise(some_offset(edit rng, edges), rng.below(1000))

      // Some files also have a name outside the tree.
      kind: Kind = if rng.chance(0.25) { :symlink } else { :file }
      links = 1 + Int(rng.chance(0.2))
      inodes.push(Inode { kind, attributes: given, contents, links })
      model.items[path] = Item { kind, number: inodes.size - 1 }
    }

    inodes[model.items[parent].number].children.push((name, model.items[path].number))
  }

  model.nodes =
    inodes.map(inode => Node { attributes: inode.attributes, contents: Frozen.of(inode.contents) })
  (AwkwardOldVolume.new(inodes, edit rng), model)
}

pub fn Model.random_call(self, edit rng: random.Rng) -> Call {
  path = @old_path(edit rng)
  other = if rng.chance(0.6) { @new_path(edit rng) } else { @old_path(edit rng) }
  match rng.below(24) {
    0 => :create(other)
    1 => :make_directory(other)
    2 => :link(path, other)
    3..=5 => :rename(path, other)
    6..=8 => :remove(path)
    9 => :remove_tree(path)
    10..=18 => :use_file(path, random_file_call(edit rng))
    19 | 20 =>
      :set_attributes(if rng.chance(0.7) { path } else { parent_of(path) }, some_setting(edit rng))
    21 => :read_target(path)
    22 => :make_symlink(other, rng.bytes([0, 1, 20, 4095, 4096][rng.below(5)]))
    else => :list(if rng.chance(0.5) { path } else { parent_of(path) })
  }
}

fn some_setting(edit rng: random.Rng) -> Setting {
  given = some_attributes(edit rng)
  Setting {
    modified: if rng.chance(0.4) { given.modified } else { none },
    mode: if rng.chance(0.4) { given.mode } else { none },
    owner: if rng.chance(0.4) { given.owner } else { none },
    group: if rng.chance(0.4) { given.group } else { none },
  }
}

pub fn random_file_call(edit rng: random.Rng) -> FileCall {
  match rng.below(12) {
    0..=3 => :write(some_offset(edit rng, edges), some_data(edit rng))
    4 | 5 => :resize(some_offset(edit rng, edges))
    6..=8 => :erase(
      some_offset(edit rng, edges),
      if rng.chance(0.1) { 1 << 56 } else { some_offset(edit rng, edges) },
    )
    else => :read(some_offset(edit rng, edges), some_offset(edit rng, edges))
  }
}

// Usually a path that exists, and never the root.
pub fn Model.old_path(self, edit rng: random.Rng) -> Text {
  path = @items.key_at(rng.below(@items.size))
  if path == "" or rng.chance(0.05) { "{path}/a" } else { path }
}

fn Model.new_path(self, edit rng: random.Rng) -> Text {
  "{@some_directory(edit rng)}/{some_name(edit rng)}"
}

fn Model.some_directory(self, edit rng: random.Rng) -> Text {
  directories = @items.filter((_, item) => item.kind is :directory).keys()
  directories[rng.below(directories.size)]
}

// The long names make the tree split.
fn some_name(edit rng: random.Rng) -> Text {
  ["a", "b", "c"][rng.below(3)].repeat(if rng.chance(0.5) { 1 } else { 255 })
}

// It's empty, has a slash or is too long, with characters of any size where it would be cut.
fn some_invalid_name(edit rng: random.Rng) -> Text {
  size = [0, 1, 3, rng.between(244, 257), 1000][rng.below(5)]
  var name = ""
  while name.size < size { name.add(["/", ".", "a", "é", "星", "🌠"][rng.below(6)]) }
  if name == "" or name.size > 255 or name.contains("/") { name } else { "/{name}" }
}

// These favor the edges of blocks, and now and then are in a file's second span.
const edges = Edges {
  blocks: [0, 1, 2, 3],
  rare_blocks: [63, 64, 65, 66],
  rare_chance: 0.06,
  steps: [0, 0, 1, 4095],
  spread: 4096,
}

fn some_data(edit rng: random.Rng) -> List<u8> {
  size = max(some_offset(edit rng, edges), 1)
  if rng.chance(0.2) { List.filled(size, u8(0)) } else { rng.bytes(size) }
}
