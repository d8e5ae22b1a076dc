// A survey's numbers are those of the tree that its outline stands for.
part of worst

pub spec fn Steps.are_of(self, node: Subtree) -> Bool {
  @to_pass == node.steps_to_pass() and @worst == node.worst_steps()
}

pub spec fn Steps.are_of_row(self, nodes: [Subtree]) -> Bool {
  @to_pass == nodes.sum(node => node.steps_to_pass()) and @worst == worst_among(nodes, false)
}

pub spec fn Children.are(self, nodes: [Subtree]) -> Bool {
  @row.are_of_row(nodes)
    and @row.to_pass >= nodes.size
    and @worst_alone == worst_among(nodes, true)
    and @last_to_pass == if nodes.size == 0 { 0 } else { nodes[nodes.size - 1].steps_to_pass() }
}

pub spec fn Survey.packing(self, tree: Tree) -> Packing {
  Packing { tree, outline: @outline, shortcuts: @shortcuts }
}

pub spec fn Survey.is_for(self, tree: Tree) -> Bool {
  @outline.is_of(tree) and @shortcuts.size == @outline.branches.size
}

spec fn Survey.is_right_from(self, tree: Tree, at: Int) -> Bool {
  @children.size == @shortcuts.size
    and every b, children in @children { b < at or children.are(@packing(tree).branch(b).children) }
}

pub spec fn Survey.is_right(self, tree: Tree) -> Bool { @is_for(tree) and @is_right_from(tree, 0) }

// Where a branch's child is.
pub proof fn Survey.child_is(self, tree: Tree, b: Int, index: Int) {
  require @is_for(tree), 0 <= b < @shortcuts.size, 0 <= index < @outline.branches[b].child_count

  (top, node) = (@packing(tree).branch(b), @outline.branches[b].first_child + index)
  claim top.children.size == @outline.branches[b].child_count, node < @outline.nodes.size
  claim row_from(top, index) == [top.children[index]] + row_from(top, index + 1)
  claim if @outline.nodes[node].branch == 0 {
    top.children[index].children.is_empty()
  } else {
    c = @outline.nodes[node].branch
    b < c < @shortcuts.size
      and top.children[index] == @packing(tree).branch(c)
      and top.children[index].shortcuts == @shortcuts[c]
  }

  @packing(tree).branch_is(b)
  @packing(tree).node_is(node)
}

spec fn has_all_tables(packing: Packing) -> Bool {
  packing.is_valid()
    and packing.shortcuts.size == packing.outline.branches.size
    and every own in packing.shortcuts { own.has_table }
}

proof fn tables_give_the_height(packing: Packing, n: Int) {
  require has_all_tables(packing), 0 <= n < packing.outline.nodes.size
  decreases packing.outline.nodes.size - n

  plain = plain_packing(packing.tree, packing.outline)
  claim packing.node(n).worst_steps() == plain.node(n).height()

  packing.node_is(n)
  b = packing.outline.nodes[n].branch
  if n == 0 or b != 0 {
    packing.branch_is(b)
    plain.branch_is(b)
    prove every k, child in packing.node(n).children {
      child.worst_steps() == plain.node(n).children[k].height()
    } by {
      tables_give_the_height(packing, packing.outline.branches[b].first_child + k)
    }

    worst_is_tallest(packing.node(n).children, plain.node(n).children)
  }
}

proof fn worst_is_tallest(nodes: [Subtree], plain: [Subtree]) {
  require nodes.size == plain.size,
    every k, node in nodes { node.worst_steps() == plain[k].height() }
  decreases nodes.size

  claim worst_among(nodes, true) == tallest(plain)

  if nodes.size > 0 { worst_is_tallest(nodes[1..], plain[1..]) }
}
