// What a walk's levels stand for.
part of cursor

// The path that these levels lead down.
spec fn path_through(levels: [Level]) -> List<Int> {
  claim result.size == levels.size

  levels.map(level => level.entered - 1)
}

// What's left to meet below each level, from the last one up.
spec fn left_below(levels: [Level]) -> List<Stop?> {
  last = levels.last() else return []
  above = levels[..levels.size - 1]
  last.cursor.spot().walk_below(path_through(above), last.entered) + left_below(above)
}

// The last level's node, if there is one.
spec fn latest(levels: [Level]) -> List<Stop?> {
  last = levels.last() else return []
  [some(last.cursor.spot().stop(path_through(levels[..levels.size - 1])))]
}

// Whether each level is the latest child that the one above it has entered.
spec fn is_chain(levels: [Level]) -> Bool {
  if levels.size <= 1 { return true }
  parent = levels[levels.size - 2]
  parent.cursor.spot().has_child(parent.entered - 1)
    and parent.cursor.spot().child(parent.entered - 1) == levels[levels.size - 1].cursor.spot()
    and is_chain(levels[..levels.size - 1])
}

// Whether a scan of a node's first children ends here. With a table, only the last one's end
// counts.
spec fn ends_at(parent: Spot, count: Int, scan: Scan) -> Bool {
  if parent.node.table_width == 0 or count == 0 {
    return pass(parent.bytes, Scan { at: parent.node.header_end, steps: parent.steps }, count)
      == scan
  }

  if count < parent.node.child_count { return true }
  listed_start(parent.bytes, parent.node, count - 1) is some(at)
    and pass(parent.bytes, Scan { at, steps: parent.steps }, 1) == scan
}

// Where a node ends, given where its children do.
spec fn end_of(spot: Spot, children_end: Scan) -> Scan {
  if spot.node.node_end is some(at) { Scan { at, steps: spot.steps } } else { children_end }
}

proof fn passing_ends_there(bytes: [u8], start: Scan, spot: Spot, scan: Scan) {
  require spot_at(bytes, start) == spot, ends_at(spot, spot.node.child_count, scan)

  claim pass(bytes, start, 1) == end_of(spot, scan)
}

// A walk that has been through a child is just where passing over that child would have left it.
proof fn leaving_ends_there(parent: Spot, index: Int, child: Spot, scan: Scan) {
  require parent.has_child(index), parent.child(index) == child
  require ends_at(child, child.node.child_count, scan)

  claim ends_at(parent, index + 1, end_of(child, scan))

  if parent.node.table_width == 0 {
    first = Scan { at: parent.node.header_end, steps: parent.steps }
    pass_in_two(parent.bytes, first, index, 1)
    if pass(parent.bytes, first, index) is some(start) {
      passing_ends_there(parent.bytes, start, child, scan)
    }
  } else if index + 1 == parent.node.child_count
      and listed_start(parent.bytes, parent.node, index) is some(at) {
    // A scan passes over a node with a table by way of its last child.
    passing_ends_there(parent.bytes, Scan { at, steps: parent.steps }, child, scan)
  }
}

// Whether the levels are cursors that `child` would give, and the scan is where the last one's
// would be.
spec fn is_in_step(levels: [Level], scan: Scan) -> Bool {
  last = levels.last() else return true
  is_chain(levels)
    and last.entered <= last.cursor.node.child_count
    and ends_at(last.cursor.spot(), last.entered, scan)
}

proof fn going_up(levels: [Level], scan: Scan) {
  require levels.size > 0, is_in_step(levels, scan)

  last = levels[levels.size - 1]
  above = levels[..levels.size - 1]

  require last.entered >= last.cursor.node.child_count

  claim is_in_step(above, end_of(last.cursor.spot(), scan))
  claim left_below(above) == left_below(levels)

  if above.last() is some(parent) {
    leaving_ends_there(parent.cursor.spot(), parent.entered - 1, last.cursor.spot(), scan)
  }
}

proof fn going_down(before: [Level], after: [Level]) {
  require before.size > 0, after.size == before.size + 1, is_chain(before)

  depth = before.size - 1
  parent = before[depth].cursor.spot()
  index = before[depth].entered
  child = after[depth + 1].cursor.spot()

  require identical(after[..depth], before[..depth]), after[depth].cursor.spot() == parent
  require after[depth].entered == index + 1, after[depth + 1].entered == 0
  require parent.has_child(index), parent.child(index) == child

  claim is_in_step(after, Scan { at: child.node.header_end, steps: child.steps })
  claim left_below(before) == latest(after) + left_below(after)
}
