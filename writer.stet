// Measures and writes a tree with given shortcuts, in the format that format.stet describes.
import parallel
import ./format { Shortcuts }
import ./sizes { Extent, leaf_size, shape_size }
import ./tree { Branch, Node, Outline, Tree, is_last_child }

// Roughly how many bytes make a part, which one core writes.
const usual_part_size = 4 << 20

// The values lie wherever they were added, so the time goes to waiting for memory. The writer lists
// a batch of nodes, and then asks for each one's value some nodes before it's needed.
const batch_size = 1024
const read_ahead = 12

// All that a tree's bytes depend on. The lists have an item for each branch.
type Layout {
  tree: read Tree,
  outline: read Outline,
  shortcuts: [Shortcuts],
  extents: List<Extent>,
}

// A node's position in the outline, and its parent's among the branches.
type Place { node: Int, parent: Int }

// The packed size of a branch and its descendants, apart from its own head and value.
fn size_after_value(branch: Branch, shortcuts: Shortcuts, extent: Extent) -> Int {
  shape_size(branch.child_count)
    + extent.widths().shortcuts_size(branch.child_count, shortcuts)
    + extent.children_size
}

// The packed size of a whole tree, given its root's shortcuts and extent.
pub fn tree_size(tree: Tree, outline: Outline, shortcuts: Shortcuts, extent: Extent) -> Int {
  leaf_size(tree.value(tree.root()).size) + size_after_value(outline.branches[0], shortcuts, extent)
}

// Grows extents that were measured with no shortcuts.
fn make_room(branches: [Branch], shortcuts: [Shortcuts], edit extents: [Extent]) {
  // Children come up in the same order as their parents, so few growths wait at a time.
  var waiting = Deque<(Int, Int)>()
  for at in reverse 0..branches.size {
    var growth = 0
    while waiting.first() is some((child, child_growth)) and branches[child].parent == at {
      extents[at].grow(child_growth, is_last_child(branches, child))
      growth += child_growth
      waiting.pop_front()
    }

    if shortcuts[at].has_length | shortcuts[at].has_table {
      growth += extents[at].widths().shortcuts_size(branches[at].child_count, shortcuts[at])
    }

    if growth > 0 { waiting.push_back((at, growth)) }
  }
}

// The extents are those with no shortcuts.
pub fn write(
  tree: Tree,
  outline: Outline,
  take extents: List<Extent>,
  shortcuts: [Shortcuts],
  part_size: Int = usual_part_size,
) -> List<u8> {
  make_room(outline.branches, shortcuts, edit extents)
  var bytes = List.filled(tree_size(tree, outline, shortcuts[0], extents[0]), u8(0))
  layout = Layout { tree, outline, shortcuts, extents }
  var at = 0
  write_value(edit bytes, edit at, tree.value(tree.root()), outline.nodes.size > 1)
  if outline.nodes.size == 1 { return bytes }

  layout.write_shape(edit bytes, edit at, 0)
  (bounds, starts) = layout.divide(at, bytes.size, part_size)
  parallel.parts(edit bytes, bounds, (k, edit part) => {
    layout.write_part(edit part, starts[k], starts[k + 1].node)
  })

  bytes
}

// Cuts the bytes of the root's descendants into parts, between nodes. Returns the offset and the
// node at which each part starts, and last those at which the bytes end.
fn Layout.divide(self, start: Int, end: Int, part_size: Int) -> (List<Int>, List<Place>) {
  var at = start, place = Place { node: 1, parent: 0 }
  var bounds: List<Int> = [at], starts: List<Place> = [place]
  var target = at + part_size
  while target < end and place.node != 0 {
    size = @size_of(place.node)
    branch = @outline.nodes[place.node].branch
    if at >= target {
      bounds.push(at)
      starts.push(place)
      target = at + part_size
    } else if at + size <= target or branch == 0 {
      at += size
      place = @after(place)
    } else {
      at += size - @extents[branch].children_size
      place = @next(place)
    }
  }

  bounds.push(end)
  starts.push(Place { node: 0, parent: 0 })
  (bounds, starts)
}

// Writes the nodes from `start` until `end_node`, which have to fill the part exactly.
fn Layout.write_part(self, edit part: [u8], start: Place, end_node: Int) {
  var batch = List<Node>(), place = start, at = 0
  batch.reserve(min(batch_size, @outline.nodes.size))
  while place.node != end_node {
    batch.clear()
    while place.node != end_node and batch.size < batch_size {
      node = @outline.nodes[place.node]
      @tree.prefetch_entry(node.id)
      batch.push(node)
      place = @next(place)
    }

    for k, node in batch {
      if batch.get(k + read_ahead) is some(later) { @tree.prefetch_value(later.id) }
      write_value(edit part, edit at, @tree.value(node.id), node.branch != 0)
      if node.branch != 0 { @write_shape(edit part, edit at, node.branch) }
    }
  }

  if at != part.size { panic("the writer mismeasured its bytes") }
}

// The node whose header comes next in the bytes. After the last, it's the root.
inline fn Layout.next(self, place: Place) -> Place {
  branch = @outline.nodes[place.node].branch
  if branch == 0 { return @after(place) }
  Place { node: @outline.branches[branch].first_child, parent: branch }
}

// The node that comes after this one's descendants, or else the root.
inline fn Layout.after(self, place: Place) -> Place {
  var node = place.node, parent = place.parent
  while node + 1 == @outline.branches[parent].children_end() {
    if parent == 0 { return Place { node: 0, parent: 0 } }
    (node, parent) = (@outline.branches[parent].node, @outline.branches[parent].parent)
  }

  Place { node: node + 1, parent }
}

// The packed size of a node, which isn't the root, and its descendants.
fn Layout.size_of(self, node: Int) -> Int {
  at = @outline.nodes[node].branch
  size = leaf_size(@tree.value(@outline.nodes[node].id).size)
  if at == 0 { return size }
  size + size_after_value(@outline.branches[at], @shortcuts[at], @extents[at])
}

// Writes a node's head and value.
inline fn write_value(edit bytes: [u8], edit at: Int, value: [u8], has_children: Bool) {
  write_varint(edit bytes, edit at, value.size * 2 + Int(has_children))
  bytes[at..at + value.size].copy_from(value)
  at += value.size
}

// Writes the rest of a branch's header.
inline fn Layout.write_shape(self, edit bytes: [u8], edit at: Int, position: Int) {
  branch = @outline.branches[position]
  Shortcuts { has_length, has_table } = @shortcuts[position]
  width = if has_table { Int(@extents[position].widths().table) } else { 0 }
  write_varint(
    edit bytes,
    edit at,
    (Int(branch.child_count) - 1) * 16 + width * 2 + Int(has_length),
  )
  if has_length {
    write_varint(edit bytes, edit at, @extents[position].children_size)
  }

  if has_table {
    var offset = 0
    for child in Int(branch.first_child)..branch.children_end() - 1 {
      offset += @size_of(child)
      bytes[at..at + width].copy_from(u64(offset).le_bytes()[..width])
      at += width
    }
  }
}

// Whether a number takes one byte or two is hard to predict, so both are stored as two. What's
// written next replaces a spare one.
inline fn write_varint(edit bytes: [u8], edit at: Int, n: Int) {
  if n < 1 << 14 and at + 2 <= bytes.size {
    is_long = Int(n >= 128)
    bytes[at] = u8((n & 127) | (is_long << 7))
    bytes[at + 1] = u8(n >> 7)
    at += 1 + is_long
    return
  }

  var rest = n
  while rest >= 128 {
    bytes[at] = u8((rest & 127) | 128)
    at += 1
    rest >>= 7
  }

  bytes[at] = u8(rest)
  at += 1
}
