// Walks a whole tree in one pass. It has no recursion, and reads each header once.
part of cursor

// One node that a walk meets.
pub data Visit {
  // How far the node is below the one where the walk started.
  depth: Size,
  value: [u8],
  child_count: Size,
}

// A node that a walk has reached, and how many of its children it has entered.
type Level { cursor: Cursor, entered: Size = 0 }

pub type Walk {
  // From the start down to the latest node, so a level's index is its depth.
  levels: List<Level>,
  // Where a scan of the last level's entered children ends. It's kept up as the nodes are visited,
  // since passing over a child afterward would read a node again for each of its ancestors.
  at: Size,
  steps: Size,
  has_started: Bool = false,
} where steps <= at
  claim is_in_step(@levels, Scan { at: @at, steps: @steps })

// What the walk has yet to meet, for claims to speak of.
internal spec fn Walk.remaining(self) -> List<Stop?> {
  if @has_started { left_below(@levels) } else { latest(@levels) + left_below(@levels) }
}

internal spec fn Visit.is_of(self, stop: Stop) -> Bool {
  @depth == stop.path.size and @value == stop.value and @child_count == stop.child_count
}

// Visits this node and all its descendants. A node comes before its children, and they come in
// order. This is the walk for bytes that you don't trust.
pub fn Cursor.walk(self) -> Walk {
  claim never panics
  claim result.remaining() == @spot().walk()

  Walk { levels: [Level { cursor: self }], at: @node.header_end, steps: @steps }
}

pub Walk is Iterator {
  // Returns the next visit, or none after the last. It reads no further than that node's header.
  // Once it has failed, it always does.
  fn next(edit self) -> Visit? fails Damaged {
    spec before = (old self).remaining()
    claim never panics
    claim terminates
    claim if before.size == 0 {
      succeeds and result is none and @remaining() == before
    } else if before[0] is some(stop) {
      succeeds and result is some(visit) and visit.is_of(stop) and @remaining() == before[1..]
    } else {
      fails and @remaining() == before
    }

    // It keeps one level for each depth, and reads just the header that it visits.
    claim if succeeds and result is some(visit) { @levels.size == visit.depth + 1 }
    claim read_header.calls.size <= 1
    claim skip_nodes never called

    if @has_started { @advance() }
    @has_started = true
    cursor = (try @levels.last()).cursor
    Visit { depth: @levels.size - 1, value: cursor.value(), child_count: cursor.child_count() }
  }
}

// Goes to the next node, or leaves every level if there's none.
inline fn Walk.advance(edit self) fails Damaged {
  spec before = left_below(old @levels)
  claim @has_started == old @has_started
  claim if succeeds {
    latest(@levels) + left_below(@levels) == before
  } else {
    left_below(@levels) == before and before.size > 0 and before[0] is none
  }

  while @levels.last() is some(level) {
    decreases @levels.size

    // Leaving a finished level changes nothing that's left to meet.
    invariant is_in_step(@levels, Scan { at: @at, steps: @steps })
    invariant left_below(@levels) == before

    spec levels = @levels
    parent = level.cursor
    if level.entered < parent.node.child_count {
      child = parent.next_child(level.entered, @at, @steps)
      (@at, @steps) = (child.node.header_end, child.steps)
      @levels[@levels.size - 1].entered += 1
      @levels.push(Level { cursor: child })
      proof going_down(levels, @levels)
      return
    }

    proof going_up(levels, Scan { at: @at, steps: @steps })

    // A lookup goes by the length, even if the children end before it does.
    if parent.node.node_end is some(end) { (@at, @steps) = (end, parent.steps) }
    @levels.pop()
  }
}

// The cursor that `child` returns, given where a scan of the earlier children ends.
inline fn Cursor.next_child(self, index: Size, at: Size, steps: Size) -> Cursor fails Damaged {
  require index < @node.child_count, steps <= at

  claim if ends_at(@spot(), index, Scan { at, steps }) {
    if succeeds { @spot().child(index) == result.spot() } else { @spot().child(index) is none }
  }

  if @node.table_width == 0 { return enter(@bytes, at, steps) }
  (start, end) = @listed_span(index)
  enter(@bytes[..end], start, @steps)
}
