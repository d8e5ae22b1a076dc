// How many bytes the parts of a node take, in the format that format.stet describes.
import ./format { Shortcuts, Width }

// The numbers that a node's shortcuts would hold.
pub data Extent {
  // The size of all its children, which is its length.
  children_size: Int = 0,
  // Where its last child starts, which is the largest entry of its table.
  last_offset: Int = 0,
}

pub fn Extent.length_size(self) -> Int { varint_size(@children_size) }
pub fn Extent.table_width(self) -> Width { (@last_offset.bit_width() + 7) / 8 }

// The bytes that these shortcuts take in the node's own header.
pub fn Extent.shortcuts_size(self, child_count: Size, shortcuts: Shortcuts) -> Int {
  length = if shortcuts.has_length { @length_size() } else { 0 }
  table = if shortcuts.has_table { (child_count - 1) * @table_width() } else { 0 }
  length + table
}

// Accounts for a child that has grown, or shrunk if `growth` is negative.
pub fn Extent.grow(edit self, growth: Int, is_last: Bool) {
  @children_size += growth
  @last_offset += if is_last { 0 } else { growth }
}

fn varint_size(n: Int) -> Int { ((n | 1).bit_width() + 6) / 7 }

// The size of a node's head and value, which is all of a leaf.
pub fn leaf_size(value_size: Int) -> Int { varint_size(value_size * 2) + value_size }

// The size of the shape, which a leaf doesn't have.
pub fn shape_size(child_count: Size) -> Int {
  if child_count == 0 { 0 } else { varint_size((child_count - 1) * 16) }
}
