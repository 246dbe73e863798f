// What users should see: a plain file system that was copied from the old volume all at once. It
// knows nothing of migration, and calls none of the package's code.

import crc
import random
import ../movein { Problem }
import ./awkward { AwkwardOldVolume, Inode }
import ./helpers { noise, some_attributes }

pub type Call =
  | create(Text)
  | make_directory(Text)
  | link(Text, Text)
  | rename(Text, Text)
  | remove(Text)
  | remove_tree(Text)
  | use_file(Text, FileCall)
  | list(Text)

pub type FileCall = write(Size, List<u8>) | resize(Size) | read(Size, Size)

// A directory that came from the old volume has its inode number there.
pub type Item = directory(Int?) | file(Int)

// For a file, the lowest of the paths that share it, and its contents.
pub type Seen = directory | file(Text, List<u8>)
pub type View = Map<Text, Seen>

// The root's path is "", and every other path starts with a slash.
pub data Model { items: Map<Text, Item>, files: List<Frozen<List<u8>>> = [] }

pub fn Model.view(self) -> View {
  paths = @items.keys().sorted()
  Map.of(paths, path => {
    :file(number) = @items[path] else return (path, Seen.directory)
    first = paths.first_where(other => @items[other] == :file(number)) else panic("it has a path")
    (path, Seen.file(first, @files[number].list()))
  })
}

// Returns the bytes that were read, or the names that were listed. A failure changes nothing.
pub fn Model.apply(edit self, call: Call) -> List<u8> fails Problem {
  match call {
    :create(path) => @add(path, :file(@add_contents([])))
    :make_directory(path) => @add(path, :directory(none))
    :link(existing, path) => @add(path, :file(@file(existing)))
    :rename(before, after) => @rename(before, after)
    :remove(path) => {
      _ = @item(path)
      if @below(path).size > 0 { fail :not_empty }
      @items.swap_remove(path)
    }
    :remove_tree(path) => {
      _ = @item(path)
      for doomed in @below(path) + [path] { @items.swap_remove(doomed) }
    }
    :use_file(path, use) => return @use_file(@file(path), use)
    :list(path) => {
      if @item(path) is :file(_) { fail :not_directory }
      inside = @below(path).filter(other => parent_of(other) == path).sorted()
      return inside.map(other => copy other[path.size + 1..]).join("/").into_bytes()
    }
  }

  []
}

pub fn Model.use_file(edit self, number: Int, call: FileCall) -> List<u8> {
  match call {
    :write(at, data) => @files[number].edit_value(bytes => {
      bytes.grow_to(at + data.size, 0)
      bytes[at..at + data.size].copy_from(data)
    })
    :resize(size) => @files[number].edit_value(bytes => {
      bytes.truncate(size)
      bytes.grow_to(size, 0)
    })
    :read(at, count) => {
      bytes = @files[number]
      return copy bytes[min(at, bytes.size)..min(at + count, bytes.size)]
    }
  }

  []
}

fn Model.rename(edit self, before: Str, after: Str) fails Problem {
  moved = @item(before)
  @enter_parent(after)
  if before == after { return }
  if after.starts_with("{before}/") { fail :inside_itself }
  match (moved, @items.get(after)) {
    (:file(a), some(:file(b))) => if a == b { return }
    (:file(_), some(:directory(_))) => fail :is_directory
    (:directory(_), some(:file(_))) => fail :not_directory
    else => if @below(after).size > 0 { fail :not_empty }
  }

  for path in @below(before) + [copy before] {
    item = @items.swap_remove(path) else panic("it was just listed")
    @items["{after}{path[before.size..]}"] = item
  }
}

fn Model.add(edit self, path: Str, item: Item) fails Problem {
  @enter_parent(path)
  if @items.has(path) { fail :already_exists }
  @items[path] = item
}

fn Model.add_contents(edit self, take bytes: List<u8>) -> Int {
  @files.push(Frozen.of(bytes))
  @files.size - 1
}

fn Model.enter_parent(self, path: Str) fails Problem {
  for at, byte in path.bytes {
    if byte != '/' { continue }
    above = @items.get(path[..at]) else fail :not_found
    if above is :file(_) { fail :not_directory }
  }
}

fn Model.item(self, path: Str) -> Item fails Problem {
  @enter_parent(path)
  @items.get(path) else fail :not_found
}

pub fn Model.file(self, path: Str) -> Int fails Problem {
  :file(number) = @item(path) else fail :is_directory
  number
}

// The old volume's numbers for the directories that a path goes through.
pub fn Model.old_directories_above(self, path: Str) -> List<Int> {
  @items.filter_map((above, item) => {
    if path.starts_with("{above}/") and item is :directory(number) { number } else { none }
  })
}

fn Model.below(self, path: Str) -> List<Text> {
  @items.keys().filter(other => other.starts_with("{path}/"))
}

fn parent_of(path: Str) -> Str { path.cut_last('/').0 }

// The name that an old one has on the new volume.
fn arrives_as(name: Str) -> Text {
  if name != "" and not name.contains("/") and name.size <= 255 { return name }
  "{name.first_bytes(246).replace("/", "_")}~{crc.crc32(0, name.bytes).hex(8)}"
}

// Makes a random old volume, with many hard links, and the model of it.
pub fn random_old_volume(edit rng: random.Rng) -> (AwkwardOldVolume, Model) {
  var inodes: List<Inode> = [Inode { is_directory: true, attributes: some_attributes(edit rng) }]
  var numbers = Map.of_pairs([(Text(), 0)])
  var model = Model { items: Map.of_pairs([("", Item.directory(0))]) }
  for _ in 0..rng.below(40) {
    parent = model.some_directory(edit rng)
    name = if rng.chance(0.2) { some_invalid_name(edit rng) } else { some_name(edit rng) }
    path = "{parent}/{arrives_as(name)}"
    if model.items.has(path) { continue }
    existing = model.old_path(edit rng)
    numbers[path] = inodes.size
    given = some_attributes(edit rng)
    if rng.chance(0.35) {
      inodes.push(Inode { is_directory: true, attributes: given })
      model.items[path] = :directory(numbers[path])
    } else if model.items.get(existing) is some(:file(number)) {
      numbers[path] = numbers[existing]
      inodes[numbers[path]].links += 1
      model.items[path] = :file(number)
    } else {
      contents = noise(some_offset(edit rng), rng.below(1000))

      // Some files also have a name outside the tree.
      links = 1 + Int(rng.chance(0.2))
      inodes.push(Inode { is_directory: false, attributes: given, contents, links })
      model.items[path] = :file(model.add_contents(contents))
    }

    inodes[numbers[parent]].children.push((name, numbers[path]))
  }

  (AwkwardOldVolume.new(inodes, edit rng), model)
}

pub fn Model.random_call(self, edit rng: random.Rng) -> Call {
  path = @old_path(edit rng)
  other = if rng.chance(0.6) { @new_path(edit rng) } else { @old_path(edit rng) }
  match rng.below(20) {
    0 => :create(other)
    1 => :make_directory(other)
    2 => :link(path, other)
    3..=5 => :rename(path, other)
    6..=8 => :remove(path)
    9 => :remove_tree(path)
    10..=18 => :use_file(path, random_file_call(edit rng))
    else => :list(if rng.chance(0.5) { path } else { parent_of(path) })
  }
}

pub fn random_file_call(edit rng: random.Rng) -> FileCall {
  match rng.below(9) {
    0..=3 => :write(some_offset(edit rng), some_data(edit rng))
    4 | 5 => :resize(some_offset(edit rng))
    else => :read(some_offset(edit rng), some_offset(edit rng))
  }
}

// Usually a path that exists, and never the root.
pub fn Model.old_path(self, edit rng: random.Rng) -> Text {
  path = @items.key_at(rng.below(@items.size))
  if path == "" or rng.chance(0.05) { "{path}/a" } else { path }
}

fn Model.new_path(self, edit rng: random.Rng) -> Text {
  "{@some_directory(edit rng)}/{some_name(edit rng)}"
}

fn Model.some_directory(self, edit rng: random.Rng) -> Text {
  directories = @items.filter((_, item) => item is :directory(_)).keys()
  directories[rng.below(directories.size)]
}

// The long names make the tree split.
fn some_name(edit rng: random.Rng) -> Text {
  ["a", "b", "c"][rng.below(3)].repeat(if rng.chance(0.5) { 1 } else { 255 })
}

// It's empty, has a slash or is too long, with characters of any size where it would be cut.
fn some_invalid_name(edit rng: random.Rng) -> Text {
  size = [0, 1, 3, rng.between(244, 257), 1000][rng.below(5)]
  var name = ""
  while name.size < size { name.add(["/", ".", "a", "é", "星", "🌠"][rng.below(6)]) }
  if name == "" or name.size > 255 or name.contains("/") { name } else { "/{name}" }
}

// It favors the edges of blocks, and now and then is in a file's second span.
fn some_offset(edit rng: random.Rng) -> Size {
  block = if rng.chance(0.06) { rng.between(63, 66) } else { rng.below(4) }
  block * 4096 + [0, 0, 1, 4095, rng.below(4096)][rng.below(5)]
}

fn some_data(edit rng: random.Rng) -> List<u8> {
  size = max(some_offset(edit rng), 1)
  if rng.chance(0.2) { List.filled(size, u8(0)) } else { rng.bytes(size) }
}
