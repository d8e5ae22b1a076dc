// Measures and writes a tree with given shortcuts, in the format that format.stet describes.
import leb128
import ./format { Shortcuts }
import ./sizes { Extent, leaf_size, shape_size }
import ./tree { Branch, Outline, Tree, is_last_child }

// All that a tree's bytes depend on. The lists have an item for each branch.
type Layout {
  tree: read Tree,
  outline: read Outline,
  shortcuts: [Shortcuts],
  extents: List<Extent>,
}

// A node's position in the outline, and its parent's among the branches.
type Place { node: Int, parent: Int }

// The packed size of a branch and its descendants, apart from its own head and value.
fn size_after_value(branch: Branch, shortcuts: Shortcuts, extent: Extent) -> Int {
  shape_size(branch.child_count)
    + extent.shortcuts_size(branch.child_count, shortcuts)
    + extent.children_size
}

// The packed size of a whole tree, given its root's shortcuts and extent.
pub fn tree_size(tree: Tree, outline: Outline, shortcuts: Shortcuts, extent: Extent) -> Int {
  leaf_size(tree.value(tree.root()).size) + size_after_value(outline.branches[0], shortcuts, extent)
}

// Grows extents that were measured with no shortcuts.
fn make_room(branches: [Branch], shortcuts: [Shortcuts], edit extents: [Extent]) {
  // Children come up in the same order as their parents, so few growths wait at a time.
  var waiting = Deque<(Int, Int)>()
  for at in reverse 0..branches.size {
    var growth = 0
    while waiting.first() is some((child, child_growth)) and branches[child].parent == at {
      extents[at].grow(child_growth, is_last_child(branches, child))
      growth += child_growth
      waiting.pop_front()
    }

    growth += extents[at].shortcuts_size(branches[at].child_count, shortcuts[at])
    if growth > 0 { waiting.push_back((at, growth)) }
  }
}

// The extents are those with no shortcuts.
pub fn write(
  tree: Tree,
  outline: Outline,
  take extents: List<Extent>,
  shortcuts: [Shortcuts],
) -> List<u8> {
  make_room(outline.branches, shortcuts, edit extents)
  var bytes = List<u8>()
  bytes.reserve(tree_size(tree, outline, shortcuts[0], extents[0]))
  layout = Layout { tree, outline, shortcuts, extents }
  layout.write_header(edit bytes, 0)
  var place = Place { node: 1, parent: 0 }
  for _ in 1..outline.nodes.size {
    layout.write_header(edit bytes, place.node)
    place = layout.next(place)
  }

  bytes
}

// The node whose header comes next in the bytes. After the last, it's the root.
inline fn Layout.next(self, place: Place) -> Place {
  branch = @outline.nodes[place.node].branch
  if branch == 0 { return @after(place) }
  Place { node: @outline.branches[branch].first_child, parent: branch }
}

// The node that comes after this one's descendants, or else the root.
inline fn Layout.after(self, place: Place) -> Place {
  var node = place.node, parent = place.parent
  while node + 1 == @outline.branches[parent].children_end() {
    if parent == 0 { return Place { node: 0, parent: 0 } }
    (node, parent) = (@outline.branches[parent].node, @outline.branches[parent].parent)
  }

  Place { node: node + 1, parent }
}

// The packed size of a node, which isn't the root, and its descendants.
fn Layout.size_of(self, node: Int) -> Int {
  at = @outline.nodes[node].branch
  size = leaf_size(@tree.value(@outline.nodes[node].id).size)
  if at == 0 { return size }
  size + size_after_value(@outline.branches[at], @shortcuts[at], @extents[at])
}

fn Layout.write_header(self, edit bytes: List<u8>, node: Int) {
  at = @outline.nodes[node].branch
  branch = @outline.branches[at]
  has_children = branch.node == node and branch.child_count > 0
  value = @tree.value(@outline.nodes[node].id)
  leb128.put(edit bytes, u64(value.size * 2 + Int(has_children)))
  bytes.extend(value)
  if not has_children { return }

  Shortcuts { has_length, has_table } = @shortcuts[at]
  width = if has_table { @extents[at].table_width() } else { 0 }
  leb128.put(edit bytes, u64((Int(branch.child_count) - 1) * 16 + width * 2 + Int(has_length)))
  if has_length { leb128.put(edit bytes, u64(@extents[at].children_size)) }
  if has_table {
    var offset = 0
    for child in Int(branch.first_child)..branch.children_end() - 1 {
      offset += @size_of(child)
      bytes.extend(u64(offset).le_bytes()[..width])
    }
  }
}
