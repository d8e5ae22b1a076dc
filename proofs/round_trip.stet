// Bytes that hold a tree read as that tree.
import leb128
import ../format { Header }
import ../reading {
  Scan, Span, Spot, header_at, listed_start, most_bytes, pass, pass_in_two, root_of, spot_at,
}
import ../subtree {
  Subtree, after_value, child_layout, digit_count, digit_count_rises, digits, entries,
  head_and_value, layout_of, offsets_rise, table_width, varint,
}

spec fn has(bytes: [u8], at: Int, part: [u8]) -> Bool {
  opaque

  claim if result { 0 <= at and at + part.size <= bytes.size <= most_bytes }

  0 <= at and at + part.size <= bytes.size <= most_bytes and bytes[at..at + part.size] == part
}

proof fn has_both(bytes: [u8], at: Int, first: [u8], second: [u8]) {
  require has(bytes, at, first + second)

  claim has(bytes, at, first), has(bytes, at + first.size, second)
}

spec fn reads_as(bytes: [u8], at: Int, n: Int, end: Int) -> Bool {
  0 <= at < end <= bytes.size
    and leb128.end(bytes[at..], 0) == end - at
    and leb128.first(bytes[at..]) == n
}

proof fn digits_read(n: Int, count: Int) {
  require 0 <= n, digit_count(n) <= count
  decreases count

  claim little_endian(digits(n, count)) == n

  if count > 0 { digits_read(n / 256, count - 1) }
}

// Whether a header was read from this tree's bytes, which start at `at`.
spec fn is_header_of(node: Header, at: Int, tree: Subtree) -> Bool {
  count = tree.children.size
  node.value_end == at + head_and_value(tree.value, count > 0).size
    and node.value_start == node.value_end - tree.value.size
    and node.child_count == count
    and node.table_width == table_width(tree.shortcuts, tree.sizes())
    and node.header_end == at + tree.header().size
    and (count == 0 or node.table_start + (count - 1) * node.table_width == node.header_end)
    and (node.node_end is not none) == (count == 0 or tree.shortcuts.has_length)
    and (if node.node_end is some(end) { end == at + tree.bytes().size })
}

proof fn leaf_reads(bytes: [u8], at: Int, size: Int, start: Int) {
  require size >= 0, reads_as(bytes, at, size * 2, start), start + size <= bytes.size <= most_bytes

  claim header_at(bytes, at) is some(node)
    and node.value_start == start
    and node.value_end == start + size
    and node.child_count == 0
    and node.table_width == 0
    and node.header_end == start + size
    and node.node_end == node.header_end
}

proof fn branch_reads(
  bytes: [u8],
  at: Int,
  size: Int,
  start: Int,
  count: Int,
  width: Int,
  has_length: Bool,
  shape_end: Int,
  length: Int,
  table_start: Int,
) {
  header_end = table_start + (count - 1) * width

  require size >= 0,
    0 <= width <= 7,
    1 <= count <= length,
    header_end + length <= bytes.size <= most_bytes
  require reads_as(bytes, at, size * 2 + 1, start)
  require reads_as(bytes, start + size, (count - 1) * 16 + width * 2 + Int(has_length), shape_end)
  require if has_length {
    reads_as(bytes, shape_end, length, table_start)
  } else {
    table_start == shape_end
  }

  claim header_at(bytes, at) is some(node)
    and node.value_start == start
    and node.value_end == start + size
    and node.child_count == count
    and node.table_width == width
    and node.table_start == table_start
    and node.header_end == header_end
    and (node.node_end is not none) == has_length
    and (if node.node_end is some(end) { end == header_end + length })
}

proof fn header_reads(bytes: [u8], at: Int, tree: Subtree) {
  require has(bytes, at, tree.bytes())

  count = tree.children.size
  claim header_at(bytes, at) is some(node)
    and is_header_of(node, at, tree)
    and has(bytes, node.value_start, tree.value)
    and (count == 0
      or has(bytes, node.table_start, entries(tree.sizes(), node.table_width, count - 1)))

  layout_of(tree)
  has_both(
    bytes,
    at,
    head_and_value(tree.value, count > 0),
    after_value(tree.shortcuts, tree.sizes()),
  )
  head = tree.value.size * 2 + Int(count > 0)
  has_both(bytes, at, varint(head), tree.value)
  start = at + varint(head).size
  if count == 0 {
    leaf_reads(bytes, at, tree.value.size, start)
  } else {
    offsets_rise(tree, 0, count)
    digit_count_rises(tree.offset(count - 1), most_bytes)
    width = table_width(tree.shortcuts, tree.sizes())
    shape = (count - 1) * 16 + width * 2 + Int(tree.shortcuts.has_length)
    length = if tree.shortcuts.has_length { varint(tree.offset(count)) } else { [] }
    value_end = start + tree.value.size
    has_both(bytes, value_end, varint(shape) + length, entries(tree.sizes(), width, count - 1))
    shape_end = value_end + varint(shape).size
    branch_reads(
      bytes,
      at,
      tree.value.size,
      start,
      count,
      width,
      tree.shortcuts.has_length,
      shape_end,
      tree.offset(count),
      shape_end + length.size,
    )
  }
}

proof fn children_held(bytes: [u8], at: Int, tree: Subtree, index: Int) {
  require has(bytes, at, tree.bytes()), 0 <= index < tree.children.size
  decreases index

  first = at + tree.header().size
  claim has(bytes, first + tree.offset(index), tree.children[index].bytes())
  claim has(bytes, first + tree.offset(index + 1), tree.bytes_from(index + 1))

  layout_of(tree)
  if index > 0 { children_held(bytes, at, tree, index - 1) }
}

proof fn entry_held(bytes: [u8], at: Int, sizes: [Int], width: Int, count: Int, index: Int) {
  require 1 <= index <= count <= sizes.size,
    width >= 0,
    has(bytes, at, entries(sizes, width, count))
  decreases count

  claim has(bytes, at + (index - 1) * width, digits(sizes[..index].sum(), width))

  if index < count { entry_held(bytes, at, sizes, width, count - 1, index) }
}

proof fn table_reads(bytes: [u8], at: Int, tree: Subtree, node: Header, index: Int) {
  require has(bytes, at, tree.bytes()), is_header_of(node, at, tree)
  require tree.shortcuts.has_table, 0 <= index < tree.children.size

  claim listed_start(bytes, node, index) is some(start)
    and start == node.header_end + tree.offset(index)

  count = tree.children.size
  layout_of(tree)
  if index > 0 {
    entry_held(bytes, node.table_start, tree.sizes(), node.table_width, count - 1, index)
    digit_count_rises(tree.offset(index), tree.offset(count - 1))
    digits_read(tree.offset(index), node.table_width)
  }
}

// A table of one child has no entries, and any other has some.
proof fn table_shows(tree: Subtree) {
  claim (table_width(tree.shortcuts, tree.sizes()) > 0)
    == (tree.shortcuts.has_table and tree.children.size > 1)
}

proof fn node_passes(bytes: [u8], scan: Scan, tree: Subtree) {
  require has(bytes, scan.at, tree.bytes())
  decreases (bytes.size - scan.at, 0)

  claim pass(bytes, scan, 1)
    == Scan { at: scan.at + tree.bytes().size, steps: scan.steps + tree.steps_to_pass() }

  header_reads(bytes, scan.at, tree)
  layout_of(tree)
  table_shows(tree)
  count = tree.children.size
  if header_at(bytes, scan.at) is some(node) and node.node_end is none {
    if node.table_width > 0 {
      table_reads(bytes, scan.at, tree, node, count - 1)
      children_held(bytes, scan.at, tree, count - 1)
      node_passes(
        bytes,
        Scan { at: node.header_end + tree.offset(count - 1), steps: scan.steps + 1 },
        tree.children[count - 1],
      )
    } else {
      children_pass(bytes, scan.at, tree, scan.steps + 1, count)
    }
  }
}

proof fn children_pass(bytes: [u8], at: Int, tree: Subtree, steps: Int, count: Int) {
  require has(bytes, at, tree.bytes()), 0 <= count <= tree.children.size
  decreases (bytes.size - at - 1, count + 1)

  first = Scan { at: at + tree.header().size, steps }
  claim pass(bytes, first, count) == Scan {
    at: first.at + tree.offset(count),
    steps: steps + tree.children[..count].sum(child => child.steps_to_pass()),
  }

  if count > 0 {
    children_pass(bytes, at, tree, steps, count - 1)
    pass_in_two(bytes, first, count - 1, 1)
    children_held(bytes, at, tree, count - 1)
    if pass(bytes, first, count - 1) is some(scan) {
      node_passes(bytes, scan, tree.children[count - 1])
    }
  }
}

// Whether a spot is at the top of this tree.
pub spec fn shows(spot: Spot, tree: Subtree) -> Bool {
  opaque

  at = spot.node.header_end - tree.header().size
  has(spot.bytes, at, tree.bytes()) and is_header_of(spot.node, at, tree)
}

proof fn spot_shows(bytes: [u8], scan: Scan, tree: Subtree) {
  require has(bytes, scan.at, tree.bytes())

  claim spot_at(bytes, scan) is some(spot) and shows(spot, tree) and spot.steps == scan.steps + 1

  header_reads(bytes, scan.at, tree)
}

pub proof fn root_shows(bytes: [u8], tree: Subtree) {
  require tree.bytes().is_prefix_of(bytes), bytes.size <= most_bytes

  claim root_of(bytes) is some(root) and shows(root, tree) and root.steps == 1

  spot_shows(bytes, Scan { at: 0, steps: 0 }, tree)
}

pub proof fn value_shows(spot: Spot, tree: Subtree) {
  require shows(spot, tree)

  claim spot.value() == tree.value, spot.node.child_count == tree.children.size
}

spec fn span_of(spot: Spot, tree: Subtree, low: Int, high: Int) -> Span {
  require 0 <= low <= high <= tree.children.size

  Span {
    start: spot.node.header_end + tree.offset(low),
    end: spot.node.header_end + tree.offset(high),
  }
}

// A tree's table is in order, so a search of it finds any child.
proof fn search_shows(spot: Spot, tree: Subtree, index: Int, low: Int, high: Int) {
  require shows(spot, tree), tree.shortcuts.has_table, 0 <= low <= index < high < tree.children.size
  decreases high - low

  claim spot.narrowed(index, low, high, span_of(spot, tree, low, high))
    == span_of(spot, tree, index, index + 1)

  if high - low > 1 {
    middle = (low + high) / 2
    table_reads(spot.bytes, spot.node.header_end - tree.header().size, tree, spot.node, middle)
    offsets_rise(tree, low, middle)
    offsets_rise(tree, middle, high)
    if index < middle {
      search_shows(spot, tree, index, low, middle)
    } else {
      search_shows(spot, tree, index, middle, high)
    }
  }
}

pub proof fn child_shows(spot: Spot, tree: Subtree, index: Int) {
  require shows(spot, tree), 0 <= index < tree.children.size

  claim spot.child(index) is some(child)
    and shows(child, tree.children[index])
    and child.steps == spot.steps + tree.steps_before(index) + 1

  (at, count) = (spot.node.header_end - tree.header().size, tree.children.size)
  start = spot.node.header_end + tree.offset(index)
  table_shows(tree)
  children_held(spot.bytes, at, tree, index)
  if spot.node.table_width == 0 {
    children_pass(spot.bytes, at, tree, spot.steps, index)
    spot_shows(
      spot.bytes,
      Scan { at: start, steps: spot.steps + tree.steps_before(index) },
      tree.children[index],
    )
  } else {
    table_reads(spot.bytes, at, tree, spot.node, count - 1)
    if index + 1 < count { search_shows(spot, tree, index, 0, count - 1) }

    if spot.listed_span(index) is some(span) {
      spot_shows(
        spot.bytes[..span.end],
        Scan { at: start, steps: spot.steps },
        tree.children[index],
      )
    }
  }
}

pub proof fn find_shows(spot: Spot, tree: Subtree, path: [Int]) {
  require shows(spot, tree)
  decreases path.size

  claim if tree.at(path) is some(target) {
    spot.find(path) is :found(found)
      and shows(found, target)
      and found.steps == spot.steps - 1 + tree.steps(path)
  } else {
    spot.find(path) is :missing
  }

  if path.size > 0 and spot.has_child(path[0]) {
    child_shows(spot, tree, path[0])
    if spot.child(path[0]) is some(child) { find_shows(child, tree.children[path[0]], path[1..]) }
  }
}
