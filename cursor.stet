// Reads a packed tree in place, using whatever shortcuts it has.
part walk, proofs/cursor, proofs/levels

import ./format { Damaged, Header, read_header, read_table }
import ./reading {
  Scan, Span, Spot, Stop, header_at, listed_start, pass, pass_in_two, root_of, spot_at,
}

// Each call claims that it never panics, and `each_child` does so in proved.stet. `must not panic`
// would also cover the closure that a caller gives it, and so rule out a recursive walk.
must only panic explicitly

// How many bytes ahead of a scan to ask for memory.
const read_ahead = 3072

// A position at one node of a packed tree. Moving returns a new cursor, so keep an old one to go
// back.
pub type Cursor {
  // These stop where a length or a table says that the node ends. Otherwise damaged nodes could
  // share their descendants, and a few bytes could pass for a tree that's too large to walk.
  bytes: [u8],
  node: Header,
  // The headers that were read to get here, starting with the root's.
  pub readonly steps: Size,
}
  where node.value_start <= node.value_end <= node.header_end <= bytes.size,
    (node.node_end else bytes.size) == bytes.size,
    steps <= node.header_end

// Where the cursor is, for claims to speak of.
internal spec fn Cursor.spot(self) -> Spot { Spot { bytes: @bytes, node: @node, steps: @steps } }

// Returns a cursor at the root. Only the root's header is read.
pub inline fn open(bytes: [u8]) -> Cursor fails Damaged {
  claim never allocates
  claim never panics
  claim if succeeds { root_of(bytes) == result.spot() } else { root_of(bytes) is none }

  enter(bytes, 0, 0)
}

// Takes one more step, to the node that starts here.
inline fn enter(bytes: [u8], start: Size, steps: Size) -> Cursor fails Damaged {
  from bytes
  require steps <= start

  spec expected = spot_at(bytes, Scan { at: start, steps })
  claim if succeeds { expected == result.spot() } else { expected is none }

  node = read_header(bytes, start)
  Cursor { bytes: bytes[..node.node_end else bytes.size], node, steps: steps + 1 }
}

pub fn Cursor.value(self) -> [u8] {
  claim never allocates
  claim never panics
  claim @spot().value() == result

  @bytes[@node.value_start..@node.value_end]
}

pub fn Cursor.child_count(self) -> Size {
  claim never allocates
  claim never panics
  claim result == @spot().node.child_count

  @node.child_count
}

// Returns a cursor at a child, counting from 0, or none if there's no such child.
pub inline fn Cursor.child(self, index: Int) -> Cursor? fails Damaged {
  claim never allocates
  claim never panics
  claim terminates
  claim if succeeds { (result is not none) == (0 <= index < @child_count()) }
  claim fails == (@spot().has_child(index) and @spot().child(index) is none)
  claim if succeeds and result is some(next) { @spot().child(index) == next.spot() }

  if not 0 <= index < @node.child_count { return none }

  var start = @node.header_end, end = @bytes.size, steps = @steps
  if @node.table_width > 0 {
    (start, end) = @listed_span(index)
  } else if index > 0 {
    start = skip_nodes(@bytes, start, index, edit steps)
  }

  enter(@bytes[..end], start, steps)
}

// Where this node's table says that a child starts.
inline fn Cursor.listed_start(self, index: Size) -> Size fails Damaged {
  require index < @node.child_count

  spec expected = listed_start(@bytes, @node, index)
  claim if succeeds { expected == result } else { expected is none }

  if index == 0 { @node.header_end } else { read_table(@bytes, @node, index) }
}

// Where the table says that a child starts and ends.
//
// A damaged table could give two children the same bytes, and reading all of it to check would take
// too long. But any two children part at some entry of a binary search, so it's enough that those
// entries are in order. The search leaves out the last child, since a scan goes straight to that.
inline fn Cursor.listed_span(self, index: Size) -> (Size, Size) fails Damaged {
  require index < @node.child_count

  spec expected = @spot().listed_span(index)
  claim if succeeds { @node.header_end <= result.0 <= result.1 <= @bytes.size }
  claim if succeeds {
    expected == Span { start: result.0, end: result.1 }
  } else {
    expected is none
  }

  var low: Size = 0, high: Size = @node.child_count - 1
  var start = @node.header_end, end = @listed_start(high)
  if index == high { return (end, @bytes.size) }
  while high - low > 1 {
    decreases high - low
    invariant @spot().narrowed(index, low, high, Span { start, end }) == expected

    middle = (low + high) / 2
    cut = @listed_start(middle)
    if not start <= cut <= end { fail Damaged { offset: @node.table_start } }
    if index < middle { (high, end) = (middle, cut) } else { (low, start) = (middle, cut) }
  }

  (start, end)
}

// Calls `visit` with each child's index, and the cursor that `child` would return for it. This
// takes one pass, where calling `child` for each index may start from the first child every time.
// For a whole tree use `walk`, since a recursion can run out of stack or take quadratic time.
pub fn Cursor.each_child<E>(self, visit: fn(Int, Cursor) fails E) fails Damaged | E {
  if @node.table_width > 0 {
    for index in 0..@node.child_count {
      (start, end) = @listed_span(index)
      visit(index, enter(@bytes[..end], start, @steps))
    }
  } else {
    var start = @node.header_end, steps = @steps
    spec first = Scan { at: start, steps }
    for index in 0..@node.child_count {
      invariant pass(@bytes, first, index - 1) == Scan { at: start, steps }

      proof pass_in_two(@bytes, first, max(index - 1, 0), 1)
      if index > 0 { start = skip_nodes(@bytes, start, 1, edit steps) }
      visit(index, enter(@bytes, start, steps))
    }
  }
}

// Follows a path of child indexes from this node. Returns none if it leads to no node.
pub fn Cursor.find(self, path: [Int]) -> Cursor? fails Damaged {
  claim never allocates
  claim never panics
  claim terminates
  claim match @spot().find(path) {
    :found(spot) => succeeds and result is some(found) and found.spot() == spot
    :missing => succeeds and result is none
    :damaged => fails
  }

  var cursor = self
  for index in path { cursor = try cursor.child(index) }
  cursor
}

// Passes over `count` nodes and their descendants, and returns where the last of them ends. It only
// counts the nodes that are still to come, so it needs no stack however deep the tree is.
fn skip_nodes(bytes: [u8], start: Size, count: Size, edit steps: Size) -> Size fails Damaged {
  require steps <= start <= bytes.size

  spec expected = pass(bytes, Scan { at: start, steps: old steps }, count)
  claim if succeeds { steps <= result <= bytes.size }
  claim if succeeds { expected == Scan { at: result, steps } } else { expected is none }

  var at = start, pending: Int = count
  while pending > 0 {
    decreases bytes.size - at
    invariant pass(bytes, Scan { at, steps }, pending) == expected

    skip_ordinary_nodes(bytes, edit at, edit pending, edit steps)
    if pending == 0 { break }

    // Each node takes at least a byte.
    if pending > bytes.size - at { fail Damaged { offset: at } }
    node = read_header(bytes, at)
    steps += 1
    if node.node_end is some(end) {
      at = end
      pending -= 1
    } else if node.table_width > 0 and node.child_count > 1 {
      // A node ends where its last child does.
      at = read_table(bytes, node, node.child_count - 1)
    } else {
      at = node.header_end
      pending += node.child_count - 1
    }
  }

  at
}

// Passes over nodes until none is pending, or one comes that isn't ordinary or is near the end of
// the bytes. An ordinary node has no shortcut, a head of one or two bytes and a shape of one.
//
// A scan spends nearly all its time here, and each header's place depends on the last. So nothing
// branches on a node's size or kind, which can't be predicted, and the bytes are fetched early.
inline fn skip_ordinary_nodes(bytes: [u8], edit at: Size, edit pending: Int, edit steps: Size) {
  require steps <= at <= bytes.size, 0 <= pending <= 1 << 57

  // It passes over the same nodes, in the same steps, as `read_header` would.
  spec expected = pass(bytes, Scan { at: old at, steps: old steps }, old pending)
  claim pass(bytes, Scan { at, steps }, pending) == expected

  while pending > 0 and at + 2 <= bytes.size {
    invariant pass(bytes, Scan { at, steps }, pending) == expected

    for line in 0..3 { bytes.prefetch(at + read_ahead + 64 * line) }

    // `low + 3` counts the head's first byte and any shape, along with the value's low bits.
    (low, high) = (Int(bytes[at]), Int(bytes[at + 1]))
    next = ((2 * at + low + 3) >> 1) + (if low >= 128 { high * 64 - 63 } else { 0 })
    if next + pending + 8 > bytes.size or low & high >= 128 { break }
    shape = Int(bytes[next - 1]) & -(low & 1)
    if shape & 0x8f != 0 { break }
    proof ordinary_header(bytes, at, next, shape)
    pending += (shape >> 4) + (low & 1) - 1
    steps += 1
    at = next
  }
}
