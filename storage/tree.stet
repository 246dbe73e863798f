// A copy-on-write B+tree. Above the leaves, each row holds the pointer to a child and a key that
// nothing in that child is below. The first row's key is never looked at.

import ./page { Key, Page }
import ./pager { FrameId, Pager, Pointer }

// Where a row was found. It's only good until the next call that edits the tree.
pub type Found { frame: FrameId, row: Int }

// A page on the way from the root to a leaf, and the row that was followed from it.
type Ancestor { frame: FrameId, row: Int }

// Work tends to stay in a few places at once, such as the end of each table. So the tree remembers
// the last leaf that it used in each region of the keys, which are told apart by their top bits.
pub const region_shift = 57
const region_count = 8

pub type Tree {
  pub pager: Pager,
  pub readonly root: Pointer,
  pub readonly height: Size,
  path: List<Ancestor> = [],
  recent_leaves: [FrameId?; region_count] = [none; region_count],
}

pub fn Tree.new(take pager: Pager) -> Tree {
  root = pager.add(Page.new(0))
  Tree { root: pager.unsaved_pointer(root), height: 1, pager }
}

pub fn Tree.at(take pager: Pager, root: Pointer, height: Size) -> Tree {
  Tree { pager, root, height }
}

pub fn Tree.save(edit self) { @root = @pager.save(@root) }

pub fn Tree.key(self, found: Found) -> Key { @pager.page(found.frame).key(found.row) }
pub fn Tree.value(self, found: Found) -> [u8] { @pager.page(found.frame).value(found.row) }

pub fn Tree.find(edit self, key: Key) -> Found? {
  (found, is_there) = @search_recent_leaf(key) else @descend(key).0
  if is_there { found } else { none }
}

// Returns the first row whose key isn't below this one, or with `skips_equal`, is above it.
pub fn Tree.seek(edit self, key: Key, skips_equal: Bool = false) -> Found? {
  if @search_recent_leaf(key) is some((found, is_there)) and not (is_there and skips_equal) {
    return found
  }

  ((leaf, is_there), next_subtree) = @descend(key)
  row = leaf.row + Int(is_there and skips_equal)
  if row < @pager.page(leaf.frame).count() { return Found { frame: leaf.frame, row } }

  // Only the root is ever empty, so the next leaf has a first row.
  var frame = @pager.load(try next_subtree)
  while @pager.page(frame).level() > 0 { frame = @pager.load(@child(frame, 0)) }
  Found { frame, row: 0 }
}

// Adds or replaces a row. It allocates at most two blocks for each level, and one for a new root.
pub fn Tree.put(edit self, key: Key, value: [u8]) {
  require value.size <= page.max_value_size

  if @search_recent_leaf(key) is some((found, is_there))
      and @pager.is_changed(found.frame)
      and put_in_leaf(edit @pager.page(found.frame), found.row, is_there, key, value) {
    return
  }

  frame = @descend_to_change(key)
  edit leaf = @pager.page(frame)
  (row, is_there) = leaf.search(key)
  if put_in_leaf(edit leaf, row, is_there, key, value) { return }
  if is_there { leaf.remove(row) }
  var new_page = @insert(frame, row, key, value)
  while new_page is some(right) {
    parent = @path.pop() else { @add_root() }
    separator = @pager.page(right).key(0)
    tail = copy separator.tail
    pointer = @pager.unsaved_pointer(right).encode()
    new_page = @insert(parent.frame, parent.row + 1, Key { head: separator.head, tail }, pointer)
  }
}

// Puts a row in place of one that's there. If it's no larger, and belongs in the same leaf, then no
// page splits, as one might if the removal were first left to merge two.
pub fn Tree.replace(edit self, replaced: Key, key: Key, value: [u8]) {
  require value.size <= page.max_value_size

  frame = @descend_to_change(replaced)
  (row, is_there) = @pager.page(frame).search(replaced)
  if is_there and @descend(key).0.0.frame == frame {
    @pager.page(frame).remove(row)
  } else {
    @remove(replaced)
  }

  @put(key, value)
}

// Removes a row, if it's there. It allocates at most one block for each level.
pub fn Tree.remove(edit self, key: Key) {
  if @search_recent_leaf(key) is some((found, true))
      and @pager.is_changed(found.frame)
      and @pager.page(found.frame).used() > page.capacity / 2 {
    @pager.page(found.frame).remove(found.row)
    return
  }

  var frame = @descend_to_change(key)
  (row, is_there) = @pager.page(frame).search(key)
  if not is_there { return }
  @pager.page(frame).remove(row)

  while @pager.page(frame).used() < page.capacity / 4 and @path.pop() is some(parent) {
    if @pager.page(frame).count() == 0 {
      @pager.discard(frame)
      @pager.page(parent.frame).remove(parent.row)
    } else if not @absorb_neighbor(frame, parent, parent.row - 1) {
      _ = @absorb_neighbor(frame, parent, parent.row + 1)
    }

    frame = parent.frame
  }

  while @height > 1 {
    root = @pager.load(@root)
    if @pager.page(root).count() > 1 { break }
    @root = @child(root, 0)
    @height -= 1
    @pager.discard(root)
  }
}

// Returns the key's place and whether it's there, if the region's recent leaf has that key or has
// one on each side of it. Whichever leaf that is by now, no other can hold the key.
fn Tree.search_recent_leaf(self, key: Key) -> (Found, Bool)? {
  frame = try @recent_leaves[region_of(key)]
  if not @pager.holds_leaf(frame) { return none }
  (row, is_there) = @pager.page(frame).search(key)
  if is_there or 0 < row < @pager.page(frame).count() {
    (Found { frame, row }, is_there)
  } else {
    none
  }
}

// Returns the key's place in its leaf and whether it's there, and the subtree after that leaf.
fn Tree.descend(edit self, key: Key) -> ((Found, Bool), Pointer?) {
  var frame = @pager.load(@root), next_subtree: Pointer? = none
  for _ in 1..@height {
    row = @row_toward(frame, key)
    if row + 1 < @pager.page(frame).count() { next_subtree = @child(frame, row + 1) }
    frame = @pager.load(@child(frame, row))
  }

  @recent_leaves[region_of(key)] = frame
  (row, is_there) = @pager.page(frame).search(key)
  ((Found { frame, row }, is_there), next_subtree)
}

fn region_of(key: Key) -> Int { (key.head >> region_shift) % region_count }

// Returns false, with nothing changed, if the leaf may have to split.
fn put_in_leaf(edit leaf: Page, row: Int, is_there: Bool, key: Key, value: [u8]) -> Bool {
  if is_there and leaf.value(row).size == value.size {
    leaf.value(row).copy_from(value)
    return true
  }

  if not leaf.has_room(key, value) { return false }
  if is_there { leaf.remove(row) }
  leaf.insert(row, key, value)
  true
}

fn Tree.row_toward(self, frame: FrameId, key: Key) -> Int {
  (row, is_there) = @pager.page(frame).search(key, 1)
  if is_there { row } else { row - 1 }
}

fn Tree.child(self, frame: FrameId, row: Int) -> Pointer {
  Pointer.decode(@pager.page(frame).value(row))
}

// Makes the pages from the root to the key's leaf changeable, and leaves the ancestors in `path`.
fn Tree.descend_to_change(edit self, key: Key) -> FrameId {
  @path.clear()
  var frame = @pager.load_to_change(@root)
  @root = @pager.unsaved_pointer(frame)
  for _ in 1..@height {
    parent = Ancestor { frame, row: @row_toward(frame, key) }
    frame = @pager.load_to_change(@child(frame, parent.row))
    @point_to(frame, parent)
    @path.push(parent)
  }

  @recent_leaves[region_of(key)] = frame
  frame
}

fn Tree.point_to(edit self, frame: FrameId, parent: Ancestor) {
  pointer = @pager.unsaved_pointer(frame).encode()
  @pager.page(parent.frame).value(parent.row).copy_from(pointer)
}

// Returns the new page on the right, if this one had to split. Its ancestors are in `path`.
fn Tree.insert(edit self, frame: FrameId, row: Int, key: Key, value: [u8]) -> FrameId? {
  if @pager.page(frame).has_room(key, value) {
    @pager.page(frame).insert(row, key, value)
    return none
  }

  in_halves = @was_left_behind()
  right = @pager.page(frame).split_to_insert(row, key, value, in_halves)
  @pager.add(right)
}

// Whether the page that `path` leads to was the left part of its last split, which shows in its
// next sibling being newer. It may have been left full, and could then shed a nearly empty page for
// every row that it's given. Rows that arrive in order go on in the right part.
fn Tree.was_left_behind(self) -> Bool {
  @path.last() is some(parent) and @pager.page(parent.frame).has_newer_next(parent.row)
}

fn Tree.add_root(edit self) -> Ancestor {
  var root = Page.new(@height)
  root.insert(0, Key { head: 0, tail: "" }, @root.encode())
  frame = @pager.add(root)
  @root = @pager.unsaved_pointer(frame)
  @height += 1
  Ancestor { frame, row: 0 }
}

// Moves a neighbor's rows into a page that has few. Returns false if there's no such neighbor, or
// they don't fit.
fn Tree.absorb_neighbor(edit self, frame: FrameId, parent: Ancestor, neighbor_row: Int) -> Bool {
  if not 0 <= neighbor_row < @pager.page(parent.frame).count() { return false }
  neighbor = @pager.load(@child(parent.frame, neighbor_row))
  (left, right) = if neighbor_row < parent.row { (neighbor, frame) } else { (frame, neighbor) }
  right_row = max(parent.row, neighbor_row)

  separator = @pager.page(parent.frame).key(right_row)
  merged = merge(@pager.page(left), separator, @pager.page(right)) else return false
  @pager.page(frame) = merged
  @pager.discard(neighbor)
  @pager.page(parent.frame).remove(right_row)
  @point_to(frame, Ancestor { frame: parent.frame, row: right_row - 1 })
  true
}

fn merge(left: Page, separator: Key, right: Page) -> Page? {
  // The key of an inner page's first row will be looked at from now on, so it has to be right.
  key = if right.level() > 0 { separator } else { right.key(0) }
  if left.used() + right.used() + key.tail.size - right.key(0).tail.size > page.capacity {
    return none
  }

  var merged = left
  merged.insert(merged.count(), key, right.value(0))
  merged.append(right, 1, right.count())
  merged
}
