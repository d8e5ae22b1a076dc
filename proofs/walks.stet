// Why a walk of the whole tree is short.
part of proved

// Where some nodes end, or else where the bytes do.
spec fn end_of(bytes: [u8], scan: Scan, count: Int) -> Int {
  if pass(bytes, scan, count) is some(after) { after.at } else { bytes.size }
}

// The next three say that each node that's visited has a byte of its own, before the place where a
// scan would find the next sibling.
proof fn node_fits(bytes: [u8], scan: Scan) {
  decreases (bytes.size - scan.at, 0)

  claim if spot_at(bytes, scan) is some(spot) {
    scan.at + 1 + visited_below(spot, 0) <= end_of(bytes, scan, 1)
  }

  if spot_at(bytes, scan) is some(spot) {
    prove spot.node.node_end is not none or spot.bytes == bytes
    if spot.node.child_count == 0 {
      // A leaf has nothing below it.
      prove visited_below(spot, 0) == 0
    } else if spot.node.table_width == 0 {
      scanned_children_fit(spot, 0, Scan { at: spot.node.header_end, steps: spot.steps })
    } else if listed_start(spot.bytes, spot.node, spot.node.child_count - 1) is some(last_start) {
      listed_children_fit(spot, 0, spot.node.header_end, last_start)
    }
  }
}

proof fn scanned_children_fit(parent: Spot, first: Int, scan: Scan) {
  start = Scan { at: parent.node.header_end, steps: parent.steps }

  require parent.node.table_width == 0, 0 <= first <= parent.node.child_count
  require pass(parent.bytes, start, first) == scan, start.at <= scan.at <= parent.bytes.size
  decreases (parent.bytes.size - parent.node.header_end, parent.node.child_count - first + 1)

  left = parent.node.child_count - first
  claim scan.at + visited_below(parent, first) <= end_of(parent.bytes, scan, left)

  if left > 0 {
    node_fits(parent.bytes, scan)
    pass_in_two(parent.bytes, start, first, 1)
    pass_in_two(parent.bytes, scan, 1, left - 1)
    if pass(parent.bytes, scan, 1) is some(next) { scanned_children_fit(parent, first + 1, next) }
  }
}

proof fn listed_children_fit(parent: Spot, first: Int, start: Int, last_start: Int) {
  require parent.node.table_width > 0, parent.has_child(first), start <= last_start
  require listed_start(parent.bytes, parent.node, first) == start
  require listed_start(parent.bytes, parent.node, parent.node.child_count - 1) == last_start
  decreases (parent.bytes.size - parent.node.header_end, parent.node.child_count - first + 1)

  claim start + visited_below(parent, first)
    <= end_of(parent.bytes, Scan { at: last_start, steps: parent.steps }, 1)

  if parent.listed_end(first) is some(end) {
    node_fits(parent.bytes[..end], Scan { at: start, steps: parent.steps })
    if first + 1 < parent.node.child_count {
      listed_children_fit(parent, first + 1, end, last_start)
    }
  }
}
