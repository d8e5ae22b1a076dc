// A cursor with no tuning. The tuned one has to give the same answers, steps and failures, on any
// bytes.
import leb128
import ../format { Damaged, Width }

// The positions are offsets in the packed bytes.
data Header {
  value_start: Size,
  value_end: Size,
  child_count: Size = 0,
  table_start: Size = 0,
  table_width: Width = 0,
  // Where the first child starts, if there is one.
  header_end: Size,
  // Where the last child ends, if the header tells us. A leaf's always does.
  node_end: Size?,
}

fn read_header(bytes: [u8], start: Size) -> Header fails Damaged {
  var at: Int = start
  head = leb128.read(bytes, edit at) else fail Damaged { offset: start }
  value_start = at
  value_end = at + (Size.of(head >> 1) else fail Damaged { offset: start })
  if value_end > bytes.size { fail Damaged { offset: start } }
  if head & 1 == 0 {
    return Header { value_start, value_end, header_end: value_end, node_end: value_end }
  }

  at = value_end
  shape = leb128.read(bytes, edit at) else fail Damaged { offset: start }
  has_length = shape & 1 == 1
  length = if has_length {
    leb128.read(bytes, edit at) else fail Damaged { offset: start }
  } else {
    0
  }

  // Each child takes at least a byte.
  if shape >> 4 >= u64(bytes.size - at) { fail Damaged { offset: start } }
  child_count = Int(shape >> 4) + 1
  table_width = Int((shape >> 1) & 7)
  header_end = at + (child_count - 1) * table_width
  if header_end > bytes.size or length > u64(bytes.size - header_end) {
    fail Damaged { offset: start }
  }

  Header {
    value_start,
    value_end,
    child_count,
    table_start: at,
    table_width,
    header_end,
    node_end: if has_length { header_end + Int(length) } else { none },
  }
}

// Returns where a child starts, according to its parent's table.
fn read_table(bytes: [u8], parent: Header, index: Size) -> Size fails Damaged {
  at = parent.table_start + (index - 1) * parent.table_width
  entry = bytes.slice(at, at + parent.table_width) else fail Damaged { offset: parent.table_start }
  offset = entry.load_le64_padded()
  if i128(parent.header_end) + i128(offset) > bytes.size {
    fail Damaged { offset: parent.table_start }
  }

  parent.header_end + Int(offset)
}

// A position at one node of a packed tree. Moving returns a new cursor, so keep an old one to go
// back.
pub type Cursor {
  bytes: [u8],
  node: Header,
  // The headers that were read to get here, starting with the root's.
  pub readonly steps: Size,
}

// Returns a cursor at the root. Only the root's header is read.
pub fn open(bytes: [u8]) -> Cursor fails Damaged { enter(bytes, 0, 0) }

fn enter(bytes: [u8], start: Size, steps: Size) -> Cursor fails Damaged {
  node = read_header(bytes, start)
  Cursor { bytes: bytes[..node.node_end else bytes.size], node, steps: steps + 1 }
}

pub fn Cursor.value(self) -> [u8] { @bytes[@node.value_start..@node.value_end] }

pub fn Cursor.child_count(self) -> Size { @node.child_count }

// Returns a cursor at a child, counting from 0, or none if there's no such child.
pub fn Cursor.child(self, index: Int) -> Cursor? fails Damaged {
  if not 0 <= index < @node.child_count { return none }

  var steps = @steps
  if @node.table_width == 0 {
    start = skip_nodes(@bytes, @node.header_end, index, edit steps)
    return enter(@bytes, start, steps)
  }

  last = @node.child_count - 1
  last_start = if last == 0 { @node.header_end } else { read_table(@bytes, @node, last) }
  if index == last { return enter(@bytes, last_start, steps) }
  @search(index, 0, last, @node.header_end, last_start)
}

// Finds a child among those in `low..high`, which have the bytes in `start..end`.
fn Cursor.search(self, index: Int, low: Int, high: Int, start: Size, end: Size) -> Cursor
    fails Damaged {
  if high == low + 1 { return enter(@bytes[..end], start, @steps) }
  middle = (low + high) / 2
  cut = read_table(@bytes, @node, middle)
  if cut < start or cut > end { fail Damaged { offset: @node.table_start } }
  if index < middle {
    @search(index, low, middle, start, cut)
  } else {
    @search(index, middle, high, cut, end)
  }
}

// Calls `visit` with each child's index, and the cursor that `child` would return for it. This
// takes one pass, where calling `child` for each index may start from the first child every time.
pub fn Cursor.each_child<E>(self, visit: fn(Int, Cursor) fails E) fails Damaged | E {
  var start = @node.header_end, steps = @steps
  for index in 0..@node.child_count {
    if @node.table_width > 0 {
      visit(index, @child(index) else never)
    } else {
      if index > 0 { start = skip_nodes(@bytes, start, 1, edit steps) }
      visit(index, enter(@bytes, start, steps))
    }
  }
}

// Follows a path of child indexes from this node. Returns none if it leads to no node.
pub fn Cursor.find(self, path: [Int]) -> Cursor? fails Damaged {
  var cursor = self
  for index in path { cursor = try cursor.child(index) }
  cursor
}

// Passes over `count` nodes and their descendants, and returns where the last of them ends. It only
// counts the nodes that are still to come, so it needs no stack however deep the tree is.
fn skip_nodes(bytes: [u8], start: Size, count: Size, edit steps: Size) -> Size fails Damaged {
  var at = start, pending: Int = count
  while pending > 0 {
    // Each node takes at least a byte.
    if pending > bytes.size - at { fail Damaged { offset: at } }
    node = read_header(bytes, at)
    steps += 1
    if node.node_end is some(end) {
      at = end
      pending -= 1
    } else if node.table_width > 0 and node.child_count > 1 {
      // A node ends where its last child does.
      at = read_table(bytes, node, node.child_count - 1)
    } else {
      at = node.header_end
      pending += node.child_count - 1
    }
  }

  at
}
