// How many rows each kind of change asks `Catalog.begin` for. It's refused unless all of them can
// split their pages and still leave the spare, so being able to delete rests on these counts. A
// change that begins on the spare asks for none, and `store.rows_per_removal` lists its rows.
//
// None of them counts the erasure that a span of zeros may need. That one is checked by itself, and
// is only added if `Store.blocks_short_of_row` says that it leaves the spare too.

import ../storage/store

// Each of these is one row of its table. A node's row has its attributes, such as its time.
const node = 1
const directory_node = 1
const name = 1
const span = 1
const link = 1
const place_in_queue = 1

pub const to_add_root = node + place_in_queue + link
pub const to_import_name = node + place_in_queue + link + name

pub const to_add_name = directory_node + node + name
pub const to_add_symlink = to_add_name + span

// It removes whatever had the new name. The other directory's node and the old name aren't counted
// apart, since a row that's only removed needs under half of what's set aside for one.
pub const to_rename = name + store.rows_per_removal

// A file leaves the queue with its last missing block.
pub const to_copy_blocks = span + node + place_in_queue

// The first and the last span are saved once more, if the data has just a part of a block there.
pub fn to_write(spans: Size) -> Size { (spans + 2) * span + node + place_in_queue }

// A node from version 1 has none, so its row grows.
pub const to_add_attributes = node
