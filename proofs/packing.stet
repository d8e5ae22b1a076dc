// The Subtree that an outline stands for, and its sizes.
part of tree

// A branch past the end of `shortcuts` has none.
pub spec data Packing { tree: Tree, outline: Outline, shortcuts: List<Shortcuts> }

pub spec fn plain_packing(tree: Tree, outline: Outline) -> Packing {
  Packing { tree, outline, shortcuts: [] }
}

pub spec fn Packing.without(self, b: Int, kind: ShortcutKind) -> Packing {
  own = @shortcuts.get(b) else return self
  Packing { ..self, shortcuts: @shortcuts.with_item_at(b, own.excluding(kind)) }
}

pub spec fn Packing.is_valid(self) -> Bool { @outline.is_of(@tree) }

// The node at this position, and its descendants.
pub spec fn Packing.node(self, n: Int) -> Subtree {
  opaque

  decreases (max(@outline.nodes.size - n, 0), 0)

  node = @outline.nodes.get(n) else return leaf([])
  value = @tree.value_of(Int(node.id))
  branch = @outline.branches.get(node.branch) else return leaf(value)
  if n > 0 and node.branch == 0 { return leaf(value) }
  Subtree {
    value,
    shortcuts: @shortcuts.get(node.branch) else Shortcuts {},
    children: @siblings(max(Int(branch.first_child), n + 1), branch.children_end()),
  }
}

spec fn Packing.siblings(self, start: Int, end: Int) -> List<Subtree> {
  decreases (max(@outline.nodes.size - start, 0), 1)

  if start >= min(end, @outline.nodes.size) {
    []
  } else {
    [@node(start)] + @siblings(start + 1, end)
  }
}

proof fn Packing.siblings_are(self, start: Int, end: Int) {
  require start <= end <= @outline.nodes.size
  decreases end - start

  claim @siblings(start, end).size == end - start
  claim every k, sibling in @siblings(start, end) { sibling == @node(start + k) }

  if start < end { @siblings_are(start + 1, end) }
}

spec fn leaf(value: [u8]) -> Subtree { Subtree { value, shortcuts: Shortcuts {}, children: [] } }

pub spec fn Packing.branch(self, b: Int) -> Subtree { @node(@outline.branches.get(b)?.node else 0) }

pub proof fn Packing.node_is(self, n: Int) {
  require @is_valid(), 0 <= n < @outline.nodes.size

  node = @outline.nodes[n]
  claim @node(n).value == @tree.value_of(Int(node.id))
  claim node.branch < @outline.branches.size
  claim if n == 0 or node.branch != 0 { @outline.branches[node.branch].node == n }
  claim if n > 0 { (node.branch == 0) == @node(n).children.is_empty() }
}

pub proof fn Packing.branch_is(self, b: Int) {
  require @is_valid(), 0 <= b < @outline.branches.size

  branch = @outline.branches[b]
  claim branch.node < branch.first_child and branch.children_end() <= @outline.nodes.size
  claim @outline.nodes[branch.node].branch == b
  claim @branch(b).shortcuts == (@shortcuts.get(b) else Shortcuts {})
  claim @branch(b).children.size == branch.child_count
  claim every k, child in @branch(b).children { child == @node(branch.first_child + k) }

  @siblings_are(branch.first_child, branch.children_end())
}

pub spec fn Packing.is_extent(self, extent: Extent, b: Int) -> Bool {
  top = @branch(b)
  extent.children_size == top.offset(top.children.size)
    and extent.last_offset == top.offset(max(top.children.size - 1, 0))
}

pub spec fn Packing.has_extents(self, extents: [Extent]) -> Bool {
  extents.size == @outline.branches.size and every b, extent in extents { @is_extent(extent, b) }
}

// The size of some branches, apart from their own heads and values.
pub spec fn Packing.tails(self, start: Int, end: Int) -> Int {
  decreases end - start

  if start >= end { return 0 }
  @branch(start).bytes().size - head_size(@branch(start).value.size) + @tails(start + 1, end)
}

proof fn Packing.one_more_tail(self, start: Int, end: Int) {
  require start < end
  decreases end - start

  claim @tails(start, end) == @tails(start, end - 1) + @tails(end - 1, end)

  if start + 1 < end { @one_more_tail(start + 1, end) }
}

// Whether an extent counts the children before branch `at` as leaves, and the rest in full.
pub spec fn Packing.is_measured_from(self, extent: Extent, b: Int, at: Int) -> Bool {
  branch = @outline.branches.get(b) else return false
  start = max(at, Int(branch.first_branch))
  extent.children_size == @heads(b, branch.child_count) + @tails(start, branch.branches_end)
    and extent.last_offset
      == @heads(b, Int(branch.child_count) - 1) + @tails(start, early_end(@outline.branches, b))
}

pub spec fn Packing.heads(self, b: Int, count: Int) -> Int {
  node = (@outline.nodes.get(@outline.branches.get(b)?.node else 0)) else return 0
  @tree.heads(Int(node.id), count)
}

// The branches among the first `count` children end at `end`.
proof fn Packing.offset_is(self, b: Int, count: Int, end: Int) {
  branches = @outline.branches

  require @is_valid(), 0 <= b < branches.size, 0 <= count <= branches[b].child_count
  require branches[b].first_branch <= end <= branches[b].branches_end <= branches.size
  require end == branches[b].first_branch
    or branches[end - 1].node < branches[b].first_child + count
  require end == branches[b].branches_end or branches[end].node >= branches[b].first_child + count
  decreases count

  claim count <= @branch(b).children.size
    and @branch(b).offset(count) == @heads(b, count) + @tails(branches[b].first_branch, end)

  @outline.has_order(@tree)
  @branch_is(b)
  if count > 0 {
    n = branches[b].first_child + count - 1
    c = @outline.nodes[n].branch
    @node_is(n)

    // Each child adds its head and value.
    prove @heads(b, count) == @heads(b, count - 1) + head_size(@node(n).value.size) by {
      @child_is(b, n)
    }

    if c == 0 {
      // A leaf adds nothing more.
      prove @branch(b).offset(count)
        == @branch(b).offset(count - 1) + head_size(@node(n).value.size)
      @offset_is(b, count - 1, end)
    } else {
      if c >= end { in_order(branches, end, c) } else { in_order(branches, c, end - 1) }
      prove c == end - 1
      @one_more_tail(branches[b].first_branch, end)

      // A branch adds its tail as well.
      prove @branch(b).offset(count)
        == @branch(b).offset(count - 1) + head_size(@node(n).value.size) + @tails(c, end)
      @offset_is(b, count - 1, end - 1)
    }
  }
}

pub proof fn Packing.measures(self, b: Int) {
  require @is_valid(), 0 <= b < @outline.branches.size

  branch = @outline.branches[b]
  count = Int(branch.child_count)
  top = @branch(b)
  claim top.children.size == count
  claim top.offset(count) == @heads(b, count) + @tails(branch.first_branch, branch.branches_end)
  claim top.offset(max(count - 1, 0))
    == @heads(b, count - 1) + @tails(branch.first_branch, early_end(@outline.branches, b))
  claim if count > 0 {
    @tails(b, b + 1)
      == varint((count - 1) * 16).size
        + top.offset(count)
        + cost(count, top.offset(count), top.offset(count - 1), @shortcuts.get(b) else Shortcuts {})
  }

  @outline.has_order(@tree)
  @branch_is(b)
  subtree_measures(top)
  @offset_is(b, count, branch.branches_end)
  if count > 0 { @offset_is(b, count - 1, early_end(@outline.branches, b)) }
}
