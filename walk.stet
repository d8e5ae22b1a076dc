// Walks a whole tree in one pass. It has no recursion, and reads each header once.
part of cursor

// One node that a walk meets.
pub data Visit {
  // How far the node is below the one where the walk started.
  depth: Size,
  value: [u8],
  child_count: Size,
}

// A node that a walk has reached, and how many of its children it has entered.
type Level { cursor: Cursor, entered: Size = 0 }

pub type Walk {
  // From the start down to the latest node, so a level's index is its depth.
  levels: List<Level>,
  // Where a scan of the last level's entered children ends. It's kept up as the nodes are visited,
  // since passing over a child afterward would read a node again for each of its ancestors.
  at: Size,
  steps: Size,
  has_started: Bool = false,
} where steps <= at

// Visits this node and all its descendants. A node comes before its children, and they come in
// order. This is the walk for bytes that you don't trust.
pub fn Cursor.walk(self) -> Walk {
  Walk { levels: [Level { cursor: self }], at: @node.header_end, steps: @steps }
}

pub Walk is Iterator {
  // Returns the next visit, or none after the last. It reads no further than that node's header.
  // Once it has failed, it always does.
  fn next(edit self) -> Visit? fails Damaged {
    if @has_started { @advance() }
    @has_started = true
    cursor = (try @levels.last()).cursor
    Visit { depth: @levels.size - 1, value: cursor.value(), child_count: cursor.child_count() }
  }
}

// Goes to the next node, or leaves every level if there's none.
inline fn Walk.advance(edit self) fails Damaged {
  while @levels.last() is some(level) {
    parent = level.cursor
    if level.entered < parent.node.child_count {
      child = parent.next_child(level.entered, @at, @steps)
      (@at, @steps) = (child.node.header_end, child.steps)
      @levels[@levels.size - 1].entered += 1
      @levels.push(Level { cursor: child })
      return
    }

    // A lookup goes by the length, even if the children end before it does.
    if parent.node.node_end is some(end) { (@at, @steps) = (end, parent.steps) }
    @levels.pop()
  }
}

// The cursor that `child` returns, given where a scan of the earlier children ends.
inline fn Cursor.next_child(self, index: Size, at: Size, steps: Size) -> Cursor fails Damaged {
  require index < @node.child_count, steps <= at

  if @node.table_width == 0 { return enter(@bytes, at, steps) }
  (start, end) = @listed_span(index)
  enter(@bytes[..end], start, @steps)
}
