// The tree that a caller builds, and the outline of it that packing works on. Both are flat lists,
// so nothing recurses, and a tree can be as deep as memory allows.

// Names a node. Use it only with the tree that it came from.
pub type NodeId = index of Tree.entries

// A node's value starts where the one before it ends. The root is its own parent.
type Entry { parent: Size, value_end: Size }

pub type Tree { entries: List<Entry>, values: List<u8> } where entries.size > 0

pub fn Tree.new(root_value: [u8]) -> Tree {
  Tree { entries: [Entry { parent: 0, value_end: root_value.size }], values: copy root_value }
}

pub fn Tree.root(self) -> NodeId { NodeId.at(@entries, 0) }

// Adds a node after the children that `parent` already has.
pub fn Tree.add(edit self, parent: NodeId, value: [u8]) -> ignorable NodeId {
  require Int(parent) < @entries.size

  @values.extend(value)
  @entries.push(Entry { parent: Int(parent), value_end: @values.size })
  NodeId.at(@entries, @entries.size - 1)
}

pub fn Tree.value(self, node: NodeId) -> [u8] {
  start = if Int(node) == 0 { 0 } else { @entries[Int(node) - 1].value_end }
  @values[start..@entries[node].value_end]
}

// A node in an outline, which lists a tree level by level. So the root is at 0, a parent comes
// before its children, and siblings are side by side. The numbers are positions in the outline.
pub data Node { id: NodeId, parent: Size, first_child: Size, child_count: Size }

pub fn Node.children_end(self) -> Int { @first_child + @child_count }

// Whether the node at this position, which isn't the root, is the last of its siblings.
pub fn is_last_child(outline: [Node], at: Int) -> Bool {
  at + 1 == outline[outline[at].parent].children_end()
}

internal fn Tree.outline(self) -> List<Node> {
  // Links each entry to its first child and its next sibling. The root is neither, so 0 means none.
  var first_child = List.filled(@entries.size, 0), next_sibling = List.filled(@entries.size, 0)
  for entry in reverse 1..@entries.size {
    next_sibling[entry] = replace(edit first_child[@entries[entry].parent], entry)
  }

  var outline: List<Node> = [Node { id: @root(), parent: 0, first_child: 0, child_count: 0 }]
  outline.reserve(@entries.size - 1)
  for parent in 0..@entries.size {
    start = outline.size
    var child = first_child[Int(outline[parent].id)]
    while child != 0 {
      outline.push(Node { id: NodeId.at(@entries, child), parent, first_child: 0, child_count: 0 })
      child = next_sibling[child]
    }

    outline[parent].first_child = start
    outline[parent].child_count = outline.size - start
  }

  outline
}
