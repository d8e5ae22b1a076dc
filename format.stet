// The packed format. A node is its header, followed by its children. A header has these parts:
//
//   head     varint: the value's size * 2, plus 1 if the node has children
//   value    the value's bytes. A leaf ends here
//   shape    varint: (children - 1) * 16 + the table's width * 2, plus 1 if there's a length
//   length   varint, optional: the size of all the children
//   table    optional: where each child but the first starts, counted from the first. The entries
//            are little-endian, and 1 to 7 bytes wide. A width of 0 means that there's no table
//
// The varints are LEB128. The two shortcuts are flagged in the shape's low bits, so setting a flag
// never makes the shape longer.
import leb128

// Headers are read from bytes that may be damaged.
must not panic

// The bytes can't be a packed tree. The problem was noticed in the header at this offset.
pub data Damaged { offset: Size }

pub Damaged is Shown {
  fn text(self) -> Text { "the packed tree is damaged or cut short at byte {@offset}" }
}

// The bytes in each entry of a table. Seven are enough for any Size.
pub type Width = Int where 0 <= it <= 7

// A length lets a lookup pass over a node in one step. A table lets it go straight to any of the
// node's children, and so also pass over the node by way of its last child.
pub type ShortcutKind = length | table

// The shortcuts that one node stores.
pub data Shortcuts { has_length: Bool = false, has_table: Bool = false }

pub fn Shortcuts.including(self, kind: ShortcutKind) -> Shortcuts {
  match kind {
    :length => Shortcuts { ..self, has_length: true }
    :table => Shortcuts { ..self, has_table: true }
  }
}

internal spec fn Shortcuts.excluding(self, kind: ShortcutKind) -> Shortcuts {
  Shortcuts {
    has_length: @has_length and kind != :length,
    has_table: @has_table and kind != :table,
  }
}

internal spec fn Shortcuts.is_within(self, other: Shortcuts) -> Bool {
  (other.has_length or not @has_length) and (other.has_table or not @has_table)
}

// The positions are offsets in the packed bytes.
pub data Header {
  value_start: Size,
  value_end: Size,
  child_count: Size = 0,
  table_start: Size = 0,
  table_width: Width = 0,
  // Where the first child starts, if there is one.
  header_end: Size,
  // Where the last child ends, if the header tells us. A leaf's always does.
  node_end: Size?,
}

// Whether the value and the header are inside bytes of this size.
pub spec fn Header.fits(self, size: Int) -> Bool {
  @value_start <= @value_end <= @header_end <= size
}

pub inline fn read_header(bytes: [u8], start: Size) -> Header fails Damaged {
  claim never panics
  claim terminates
  claim if succeeds { start < result.value_start and result.fits(bytes.size) }
  claim if succeeds and result.node_end is some(end) { result.header_end <= end <= bytes.size }

  var at: Int = start
  head = leb128.read(bytes, edit at) else fail Damaged { offset: start }
  value_start = at
  value_end = at + (Size.of(head >> 1) else fail Damaged { offset: start })
  if value_end > bytes.size { fail Damaged { offset: start } }
  if head & 1 == 0 {
    return Header { value_start, value_end, header_end: value_end, node_end: value_end }
  }

  at = value_end
  shape = leb128.read(bytes, edit at) else fail Damaged { offset: start }
  has_length = shape & 1 == 1
  length = if has_length {
    leb128.read(bytes, edit at) else fail Damaged { offset: start }
  } else {
    0
  }

  // Each child takes at least a byte.
  if shape >> 4 >= u64(bytes.size - at) { fail Damaged { offset: start } }
  child_count = Int(shape >> 4) + 1
  table_width = Int((shape >> 1) & 7)
  header_end = at + (child_count - 1) * table_width
  if header_end > bytes.size or length > u64(bytes.size - header_end) {
    fail Damaged { offset: start }
  }

  Header {
    value_start,
    value_end,
    child_count,
    table_start: at,
    table_width,
    header_end,
    node_end: if has_length { header_end + Int(length) } else { none },
  }
}

// Returns where a child starts, according to its parent's table.
pub inline fn read_table(bytes: [u8], parent: Header, index: Size) -> Size fails Damaged {
  require 0 < index < parent.child_count

  claim never panics
  claim terminates
  claim if succeeds { parent.header_end <= result <= bytes.size }

  at = parent.table_start + (index - 1) * parent.table_width
  if at + parent.table_width > bytes.size { fail Damaged { offset: parent.table_start } }
  offset = read_entry(bytes, at, parent.table_width)
  if i128(parent.header_end) + i128(offset) > bytes.size {
    fail Damaged { offset: parent.table_start }
  }

  parent.header_end + Int(offset)
}

// A lookup reads several entries of each table, and one load is quicker than a loop.
inline fn read_entry(bytes: [u8], at: Int, width: Width) -> u64 {
  require 0 <= at <= bytes.size - width

  claim result == little_endian(bytes[at..at + width])

  if at + 8 > bytes.size { return bytes[at..at + width].load_le64_padded() }
  bytes.load_le64(at) & ((1 << (8 * width)) - 1)
}
