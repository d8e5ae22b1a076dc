// How many bytes the parts of a node take, in the format that format.stet describes.
part proofs/sizes

import ./format { Shortcuts }
import ./subtree { Subtree, digit_count, head_and_value, layout_of, table_width, varint }

// The numbers that a node's shortcuts would hold.
pub data Extent {
  // The size of all its children, which is its length.
  children_size: Int = 0,
  // Where its last child starts, which is the largest entry of its table.
  last_offset: Int = 0,
}

// The bytes in a node's length, and in each entry of its table.
pub data Widths { length: u8, table: u8 }

pub inline fn Extent.widths(self) -> Widths {
  claim result.length == varint(@children_size).size, result.table == digit_count(@last_offset)

  Widths { length: u8(varint_size(@children_size)), table: u8((@last_offset.bit_width() + 7) >> 3) }
}

// The bytes that these shortcuts take in the node's own header.
pub inline fn Widths.shortcuts_size(self, child_count: u32, shortcuts: Shortcuts) -> Int {
  length = if shortcuts.has_length { Int(@length) } else { 0 }
  table = if shortcuts.has_table { (Int(child_count) - 1) * @table } else { 0 }
  length + table
}

// Accounts for a child that has grown, or shrunk if `growth` is negative.
pub fn Extent.grow(edit self, growth: Int, is_last: Bool) {
  @children_size += growth
  @last_offset += if is_last { 0 } else { growth }
}

fn varint_size(n: Int) -> Int {
  claim result == varint(n).size

  proof varint_size_by_bits(n)
  ((n | 1).bit_width() + 6) / 7
}

// The size of a node's head and value, which is all of a leaf.
pub fn leaf_size(value_size: Int) -> Int {
  claim result == head_size(value_size)

  varint_size(value_size * 2) + value_size
}

pub spec fn head_size(value_size: Int) -> Int { varint(value_size * 2).size + value_size }

// The size of the shape, which a leaf doesn't have.
pub fn shape_size(child_count: Size) -> Int {
  claim if child_count > 0 { result == varint((child_count - 1) * 16).size }

  if child_count == 0 { 0 } else { varint_size((child_count - 1) * 16) }
}
