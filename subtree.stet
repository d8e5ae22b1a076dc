// A tree as its author thinks of it: its values, its packed bytes and the steps of its lookups.
// This is only for claims, and shares no code with the package.
import leb128
import ./format { Shortcuts }

pub spec data Subtree { value: List<u8>, shortcuts: Shortcuts, children: List<Subtree> }

// The node that a path leads to.
pub spec fn Subtree.at(self, path: [Int]) -> Subtree? {
  decreases path.size

  if path.size == 0 { return self }
  if not 0 <= path[0] < @children.size { return none }
  @children[path[0]].at(path[1..])
}

// The headers that a lookup reads, up to its node or to the index that's missing.
pub spec fn Subtree.steps(self, path: [Int]) -> Int {
  decreases path.size

  if path.size == 0 or not 0 <= path[0] < @children.size { return 1 }
  1 + @steps_before(path[0]) + @children[path[0]].steps(path[1..])
}

pub spec fn Subtree.total_steps(self, lookups: [List<Int>]) -> Int {
  lookups.sum(path => @steps(path))
}

// The headers that it takes to get past the children before this one.
pub spec fn Subtree.steps_before(self, index: Int) -> Int {
  require 0 <= index <= @children.size

  if @shortcuts.has_table { 0 } else { @children[..index].sum(child => child.steps_to_pass()) }
}

// The headers that it takes to get past this node and its descendants.
pub spec fn Subtree.steps_to_pass(self) -> Int {
  claim result >= 1

  if @children.size == 0 or @shortcuts.has_length { return 1 }
  if @shortcuts.has_table { return 1 + @children[@children.size - 1].steps_to_pass() }
  1 + @children.sum(child => child.steps_to_pass())
}

// The most steps that any lookup takes. proofs/paths.stet shows that some path takes just these.
pub spec fn Subtree.worst_steps(self) -> Int {
  claim result >= 1

  1 + worst_among(@children, @shortcuts.has_table)
}

// The same for some siblings, from the first one's header on.
pub spec fn worst_among(nodes: [Subtree], has_table: Bool) -> Int {
  claim result >= 0

  if nodes.size == 0 { return 0 }
  passing = if has_table { 0 } else { nodes[0].steps_to_pass() }
  max(nodes[0].worst_steps(), passing + worst_among(nodes[1..], has_table))
}

// Whether a path leads to the first node, in a walk's order, that takes the worst steps.
pub spec fn Subtree.is_first_worst(self, path: [Int]) -> Bool {
  @at(path) is not none and @steps(path) == @worst_steps() and every other: List<Int> {
    not comes_before(other, path) or @steps(other) < @steps(path)
  }
}

// A walk meets a node before its descendants, and those before its later siblings.
pub spec fn comes_before(one: [Int], other: [Int]) -> Bool {
  decreases one.size

  if other.size == 0 { return false }
  one.size == 0 or one[0] < other[0] or (one[0] == other[0] and comes_before(one[1..], other[1..]))
}

// The number of nodes on the longest path.
pub spec fn Subtree.height(self) -> Int { 1 + tallest(@children) }

pub spec fn tallest(nodes: [Subtree]) -> Int {
  claim result >= 0

  if nodes.size == 0 { 0 } else { max(nodes[0].height(), tallest(nodes[1..])) }
}

// The bytes that format.stet describes.
pub spec fn Subtree.bytes(self) -> List<u8> {
  claim result.size >= 1

  sizes = @children.map(child => child.bytes().size)
  head_and_value(@value, sizes.size > 0)
    + after_value(@shortcuts, sizes)
    + @children.flat_map(child => child.bytes())
}

pub spec fn head_and_value(value: [u8], has_children: Bool) -> List<u8> {
  claim result.size >= 1

  varint(value.size * 2 + Int(has_children)) + value
}

// The rest of a header, given the size of each child.
pub spec fn after_value(shortcuts: Shortcuts, sizes: [Int]) -> List<u8> {
  opaque

  if sizes.size == 0 { return [] }

  // No program could hold the bytes that would need a width over 7.
  width = table_width(shortcuts, sizes)
  shape = varint((sizes.size - 1) * 16 + min(width, 7) * 2 + Int(shortcuts.has_length))
  length = if shortcuts.has_length { varint(sizes.sum()) } else { [] }
  shape + length + entries(sizes, width, sizes.size - 1)
}

pub spec fn table_width(shortcuts: Shortcuts, sizes: [Int]) -> Int {
  if shortcuts.has_table and sizes.size > 0 {
    digit_count(sizes[..sizes.size - 1].sum())
  } else {
    0
  }
}

// The first `count` entries of a table.
pub spec fn entries(sizes: [Int], width: Int, count: Int) -> List<u8> {
  require 0 <= count <= sizes.size, width >= 0

  claim result.size == count * width

  if count == 0 {
    []
  } else {
    entries(sizes, width, count - 1) + digits(sizes[..count].sum(), width)
  }
}

pub spec fn varint(n: Int) -> List<u8> {
  claim result.size >= 1

  leb128.encoding(max(n, 0))
}

// A number's lowest digits in base 256, lowest first.
pub spec fn digits(n: Int, count: Int) -> List<u8> {
  claim result.size == max(count, 0)

  if count <= 0 { [] } else { [u8(max(n, 0) % 256)] + digits(n / 256, count - 1) }
}

pub spec fn digit_count(n: Int) -> Int {
  claim result >= 0

  if n <= 0 { 0 } else { 1 + digit_count(n / 256) }
}

// The pieces of `bytes`, by name.
pub spec fn Subtree.sizes(self) -> List<Int> {
  claim result.size == @children.size

  @children.map(child => child.bytes().size)
}

pub spec fn Subtree.header(self) -> List<u8> {
  head_and_value(@value, @children.size > 0) + after_value(@shortcuts, @sizes())
}

// Where a child starts, counted from the first.
pub spec fn Subtree.offset(self, index: Int) -> Int {
  require 0 <= index <= @children.size

  @sizes()[..index].sum()
}

// The bytes of the children from this one on.
pub spec fn Subtree.bytes_from(self, index: Int) -> List<u8> {
  require 0 <= index <= @children.size

  @children[index..].flat_map(child => child.bytes())
}

pub proof fn layout_of(tree: Subtree) {
  claim tree.bytes() == tree.header() + tree.bytes_from(0)
  claim tree.bytes().size == tree.header().size + tree.offset(tree.children.size)
  claim tree.offset(0) == 0, tree.offset(tree.children.size) == tree.sizes().sum()

  offset_and_rest(tree, 0)
}

pub proof fn child_layout(tree: Subtree, index: Int) {
  require 0 <= index < tree.children.size

  claim tree.bytes_from(index) == tree.children[index].bytes() + tree.bytes_from(index + 1)
  claim tree.offset(index + 1) == tree.offset(index) + tree.children[index].bytes().size
}

pub proof fn offset_and_rest(tree: Subtree, index: Int) {
  require 0 <= index <= tree.children.size
  decreases tree.children.size - index

  claim tree.offset(index) + tree.bytes_from(index).size == tree.offset(tree.children.size)

  if index < tree.children.size { offset_and_rest(tree, index + 1) }
}

// Each child takes at least a byte.
pub proof fn offsets_rise(tree: Subtree, low: Int, high: Int) {
  require 0 <= low <= high <= tree.children.size
  decreases high

  claim tree.offset(high) - tree.offset(low) >= high - low

  if low < high { offsets_rise(tree, low, high - 1) }
}

pub proof fn digit_count_rises(low: Int, high: Int) {
  require low <= high
  decreases high

  claim digit_count(low) <= digit_count(high)

  if low > 0 { digit_count_rises(low / 256, high / 256) }
}

pub proof fn varint_rises(low: Int, high: Int) {
  require low <= high
  decreases high

  claim varint(low).size <= varint(high).size

  if low >= 128 { varint_rises(low / 128, high / 128) }
}
