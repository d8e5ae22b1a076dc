// Why a walk of the whole tree is short.
part of proved

// Where some nodes end, or else where the bytes do.
spec fn end_of(bytes: [u8], scan: Scan, count: Int) -> Int {
  if pass(bytes, scan, count) is some(after) { after.at } else { bytes.size }
}

// The next three say that each node that's visited has a byte of its own, before the place where a
// scan would find the next sibling.
proof fn node_fits(bytes: [u8], scan: Scan) {
  decreases (bytes.size - scan.at, 0)

  claim if spot_at(bytes, scan) is some(spot) {
    scan.at + 1 + visited_below(spot, 0) <= end_of(bytes, scan, 1)
  }

  if spot_at(bytes, scan) is some(spot) {
    prove spot.node.node_end is not none or spot.bytes == bytes
    if spot.node.child_count == 0 {
      // A leaf has nothing below it.
      prove visited_below(spot, 0) == 0
    } else if spot.node.table_width == 0 {
      scanned_children_fit(spot, 0, Scan { at: spot.node.header_end, steps: spot.steps })
    } else if listed_start(spot.bytes, spot.node, spot.node.child_count - 1) is some(last_start) {
      last = spot.node.child_count - 1
      if last > 0 {
        listed_children_fit(spot, 0, last, Span { start: spot.node.header_end, end: last_start })
      }

      prove spot.child(last) == spot_at(spot.bytes, Scan { at: last_start, steps: spot.steps })
      node_fits(spot.bytes, Scan { at: last_start, steps: spot.steps })
      prove visited_below(spot, last + 1) == 0
    } else {
      none_visited(spot, 0, spot.node.child_count)
    }
  }
}

proof fn scanned_children_fit(parent: Spot, first: Int, scan: Scan) {
  start = Scan { at: parent.node.header_end, steps: parent.steps }

  require parent.node.table_width == 0, 0 <= first <= parent.node.child_count
  require pass(parent.bytes, start, first) == scan, start.at <= scan.at <= parent.bytes.size
  decreases (parent.bytes.size - parent.node.header_end, parent.node.child_count - first + 1)

  left = parent.node.child_count - first
  claim scan.at + visited_below(parent, first) <= end_of(parent.bytes, scan, left)

  if left > 0 {
    node_fits(parent.bytes, scan)
    pass_in_two(parent.bytes, start, first, 1)
    pass_in_two(parent.bytes, scan, 1, left - 1)
    if pass(parent.bytes, scan, 1) is some(next) {
      scanned_children_fit(parent, first + 1, next)
    } else {
      prove every index in first + 1..parent.node.child_count { parent.child(index) is none } by {
        pass_in_two(parent.bytes, start, first + 1, index - first - 1)
      }

      none_visited(parent, first + 1, parent.node.child_count)
    }
  }
}

proof fn listed_children_fit(parent: Spot, low: Int, high: Int, span: Span) {
  require parent.node.table_width > 0, 0 <= low < high < parent.node.child_count
  require parent.node.header_end <= span.start <= span.end <= parent.bytes.size
  require every index in low..high {
    parent.listed_span(index) == parent.narrowed(index, low, high, span)
  }

  decreases (parent.bytes.size - parent.node.header_end, high - low)

  claim visited_below(parent, low) - visited_below(parent, high) <= span.end - span.start

  middle = (low + high) / 2
  if high - low == 1 {
    node_fits(parent.bytes[..span.end], Scan { at: span.start, steps: parent.steps })
  } else if listed_start(parent.bytes, parent.node, middle) is some(cut)
      and span.start <= cut <= span.end {
    listed_children_fit(parent, low, middle, Span { ..span, end: cut })
    listed_children_fit(parent, middle, high, Span { ..span, start: cut })
  } else {
    none_visited(parent, low, high)
  }
}

proof fn none_visited(parent: Spot, low: Int, high: Int) {
  require 0 <= low <= high <= parent.node.child_count
  require every index in low..high { parent.child(index) is none }
  decreases high - low

  claim visited_below(parent, low) == visited_below(parent, high)

  if low < high { none_visited(parent, low + 1, high) }
}

// The same limit holds below any cursor.
proof fn descendants_fit(spot: Spot) {
  require spot.node.header_end <= spot.bytes.size

  claim visited_below(spot, 0) <= spot.bytes.size - spot.node.header_end

  last = spot.node.child_count - 1
  if spot.node.table_width == 0 {
    scanned_children_fit(spot, 0, Scan { at: spot.node.header_end, steps: spot.steps })
  } else if listed_start(spot.bytes, spot.node, last) is some(last_start) {
    if last > 0 {
      listed_children_fit(spot, 0, last, Span { start: spot.node.header_end, end: last_start })
    }

    node_fits(spot.bytes, Scan { at: last_start, steps: spot.steps })
  }
}
