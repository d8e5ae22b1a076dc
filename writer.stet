// Measures and writes a tree with given shortcuts, in the format that format.stet describes.
import leb128
import ./format { Shortcuts, Width }
import ./tree { Node, Tree, is_last_child }

// The numbers that a node's shortcuts would hold.
pub data Extent {
  // The size of all its children, which is its length.
  children_size: Int = 0,
  // Where its last child starts, which is the largest entry of its table.
  last_offset: Int = 0,
}

pub fn Extent.length_size(self) -> Int { varint_size(@children_size) }
pub fn Extent.table_width(self) -> Width { (@last_offset.bit_width() + 7) / 8 }

// The bytes that these shortcuts take in the node's own header.
pub fn Extent.shortcuts_size(self, child_count: Size, shortcuts: Shortcuts) -> Int {
  length = if shortcuts.has_length { @length_size() } else { 0 }
  table = if shortcuts.has_table { (child_count - 1) * @table_width() } else { 0 }
  length + table
}

// Accounts for a child that has grown, or shrunk if `growth` is negative.
pub fn Extent.grow(edit self, growth: Int, is_last: Bool) {
  @children_size += growth
  if not is_last { @last_offset += growth }
}

fn varint_size(n: Int) -> Int { ((n | 1).bit_width() + 6) / 7 }

fn head(value: [u8], node: Node) -> Int { value.size * 2 + Int(node.child_count > 0) }

// The packed size of a node and its descendants.
pub fn packed_size(tree: Tree, node: Node, shortcuts: Shortcuts, extent: Extent) -> Int {
  value = tree.value(node.id)
  leaf_size = varint_size(head(value, node)) + value.size
  if node.child_count == 0 { return leaf_size }

  leaf_size
    + varint_size((node.child_count - 1) * 16)
    + extent.shortcuts_size(node.child_count, shortcuts)
    + extent.children_size
}

// Returns each node's extent. It and `shortcuts` are in the outline's order.
pub fn measure(tree: Tree, outline: [Node], shortcuts: [Shortcuts]) -> List<Extent> {
  var extents = List.filled(outline.size, Extent {})
  for at in reverse 1..outline.size {
    size = packed_size(tree, outline[at], shortcuts[at], extents[at])
    extents[outline[at].parent].grow(size, is_last_child(outline, at))
  }

  extents
}

pub fn write(tree: Tree, outline: [Node], shortcuts: [Shortcuts]) -> List<u8> {
  extents = measure(tree, outline, shortcuts)
  var bytes = List<u8>(), stack: List<Int> = [0]
  bytes.reserve(packed_size(tree, outline[0], shortcuts[0], extents[0]))
  while stack.pop() is some(at) {
    node = outline[at]
    value = tree.value(node.id)
    leb128.put(edit bytes, u64(head(value, node)))
    bytes.extend(value)
    if node.child_count == 0 { continue }

    Shortcuts { has_length, has_table } = shortcuts[at]
    width = if has_table { extents[at].table_width() } else { 0 }
    leb128.put(edit bytes, u64((node.child_count - 1) * 16 + width * 2 + Int(has_length)))
    if has_length { leb128.put(edit bytes, u64(extents[at].children_size)) }
    if has_table {
      var offset = 0
      for child in node.first_child..node.children_end() - 1 {
        offset += packed_size(tree, outline[child], shortcuts[child], extents[child])
        bytes.extend(u64(offset).le_bytes()[..width])
      }
    }

    for child in reverse node.first_child..node.children_end() { stack.push(child) }
  }

  bytes
}
