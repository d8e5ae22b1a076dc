// The order in which the writer comes to the nodes, and the bytes that are left at each.
part of writer

spec fn Layout.packing(self) -> Packing {
  Packing { tree: @tree, outline: @outline, shortcuts: @shortcuts }
}

spec fn Layout.is_valid(self) -> Bool {
  @packing().is_valid() and @shortcuts.size == @extents.size and @packing().has_extents(@extents)
}

// Whether `added` was written from `start` to `end`, and nothing before it changed.
spec fn has_added(before: [u8], start: Int, added: [u8], after: [u8], end: Int) -> Bool {
  0 <= start <= end <= after.size == before.size and after[..end] == before[..start] + added
}

proof fn low_bytes(n: u64, count: Width) { claim n.le_bytes()[..count] == digits(Int(n), count) }

spec fn is_child(packing: Packing, node: Int, parent: Int) -> Bool {
  packing.outline.branches.get(parent) is some(branch)
    and 0 < node
    and branch.first_child <= node < branch.children_end()
}

spec fn is_place(packing: Packing, place: Place) -> Bool {
  place.node == 0 or is_child(packing, place.node, place.parent)
}

// The bytes from one of a branch's children, or the end of its last, to the end of the tree.
spec fn following(packing: Packing, node: Int, parent: Int) -> List<u8> {
  opaque

  decreases parent

  branch = packing.outline.branches.get(parent) else return []
  (top, index) = (packing.branch(parent), node - branch.first_child)
  if not 0 <= index <= top.children.size { return [] }
  top.bytes_from(index)
    + if branch.parent < parent { following(packing, branch.node + 1, branch.parent) } else { [] }
}

spec fn rest(packing: Packing, place: Place) -> List<u8> {
  if place.node == 0 { [] } else { following(packing, place.node, place.parent) }
}

// Whether a place is at this offset in the bytes.
spec fn is_at(packing: Packing, place: Place, offset: Int) -> Bool {
  whole = packing.branch(0).bytes()
  is_place(packing, place) and 0 <= offset <= whole.size and whole[offset..] == rest(packing, place)
}

proof fn goes_along(packing: Packing, place: Place) {
  require packing.is_valid(), is_child(packing, place.node, place.parent)

  claim rest(packing, place)
    == packing.node(place.node).bytes() + following(packing, place.node + 1, place.parent)

  packing.branch_is(place.parent)
}

proof fn goes_up(packing: Packing, b: Int) {
  require packing.is_valid(), 0 <= b < packing.outline.branches.size

  branch = packing.outline.branches[b]
  claim b == 0 or is_child(packing, branch.node, branch.parent)
  claim following(packing, branch.children_end(), b)
    == if b == 0 { [] } else { following(packing, branch.node + 1, branch.parent) }

  packing.outline.has_order(packing.tree)
  packing.branch_is(b)
}

proof fn goes_down(packing: Packing, place: Place) {
  require packing.is_valid(),
    is_child(packing, place.node, place.parent),
    place.node < packing.outline.nodes.size

  (b, top) = (packing.outline.nodes[place.node].branch, packing.node(place.node))
  claim if b == 0 {
    top.bytes() == top.header()
  } else {
    packing.outline.branches.get(b) is some(branch)
      and is_child(packing, branch.first_child, b)
      and rest(packing, place) == top.header() + following(packing, branch.first_child, b)
  }

  packing.outline.has_order(packing.tree)
  packing.node_is(place.node)
  layout_of(top)
  if b != 0 {
    goes_along(packing, place)
    same_place(packing, place, Place {
      node: place.node,
      parent: packing.outline.branches[b].parent,
    })
  }
}

proof fn same_place(packing: Packing, one: Place, other: Place) {
  require packing.is_valid(),
    is_place(packing, one),
    is_place(packing, other),
    one.node == other.node

  claim one.node == 0 or one.parent == other.parent

  packing.outline.has_order(packing.tree)
  if one.node != 0 {
    in_order(packing.outline.branches, min(one.parent, other.parent), max(one.parent, other.parent))
  }
}

spec fn header_of(packing: Packing, node: Node) -> List<u8> {
  top = packing.branch(node.branch)
  head_and_value(packing.tree.value_of(Int(node.id)), node.branch != 0)
    + if node.branch == 0 { [] } else { after_value(top.shortcuts, top.sizes()) }
}

spec fn headers(packing: Packing, nodes: [Node]) -> List<u8> {
  nodes.flat_map(node => header_of(packing, node))
}

proof fn one_more_header(packing: Packing, nodes: [Node], n: Int) {
  require packing.is_valid(), 0 < n < packing.outline.nodes.size

  claim headers(packing, nodes + [packing.outline.nodes[n]])
    == headers(packing, nodes) + packing.node(n).header()

  packing.node_is(n)
}
