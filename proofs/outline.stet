// What makes an outline right, and the tree that it stands for.
part of tree

// Whether the first nodes and branches point at each other.
spec fn Tree.lists_nodes(
  self,
  nodes: [Node],
  branches: [Branch],
  node_count: Int,
  branch_count: Int,
) -> Bool {
  1 <= node_count <= nodes.size
    and 1 <= branch_count <= branches.size
    and Int(nodes[0].id) == 0
    and nodes[0].branch == 0
    and branches[0].node == 0
    and branches[0].parent == 0
    and (every n in 1..node_count {
      node = nodes[n]
      0 < Int(node.id) < @node_count()
        and node.branch < branch_count
        and (node.branch == 0) == @children_of(Int(node.id)).is_empty()
        and (node.branch == 0 or branches[node.branch].node == n)
    })
    and every b in 1..branch_count {
      0 < branches[b].node < node_count
        and nodes[branches[b].node].branch == b
        and branches[b].parent < b
        and branches[b - 1].node < branches[b].node
    }
}

// Whether these nodes are a branch's first children, and these branches are the ones among them.
spec fn Tree.is_family(
  self,
  nodes: [Node],
  branches: [Branch],
  b: Int,
  first_child: Int,
  children_end: Int,
  first_branch: Int,
  branches_end: Int,
) -> Bool {
  if not 0 <= b < first_branch <= branches_end <= branches.size { return false }
  if not branches[b].node < first_child <= children_end <= nodes.size { return false }
  children = @children_of(Int(nodes[branches[b].node].id))
  children_end - first_child <= children.size
    and (every n in first_child..children_end {
      Int(nodes[n].id) == children[n - first_child]
        and (nodes[n].branch == 0 or first_branch <= nodes[n].branch < branches_end)
    })
    and every c in first_branch..branches_end {
      branches[c].parent == b and first_child <= branches[c].node < children_end
    }
}

// Whether the children of the first `count` branches are all the nodes and branches so far.
spec fn Tree.lists_children(
  self,
  nodes: [Node],
  branches: [Branch],
  count: Int,
  node_count: Int,
  branch_count: Int,
) -> Bool {
  if not 0 <= count <= branch_count <= branches.size { return false }
  if count == 0 { return node_count == 1 and branch_count == 1 }
  branches[count - 1].children_end() == node_count
    and branches[count - 1].branches_end == branch_count
    and (every b in 0..count {
      branch = branches[b]
      @is_family(
        nodes,
        branches,
        b,
        branch.first_child,
        branch.children_end(),
        branch.first_branch,
        branch.branches_end,
      )
        and branch.child_count == @children_of(Int(nodes[branch.node].id)).size
        and branch.children_end() <= node_count
        and branch.branches_end <= branch_count
        and branch.first_child == (if b == 0 { 1 } else { branches[b - 1].children_end() })
        and branch.first_branch == (if b == 0 { 1 } else { branches[b - 1].branches_end })
    })
    and every c in 1..branch_count {
      parent = branches[c].parent
      parent < count and branches[parent].first_branch <= c < branches[parent].branches_end
    }
}

pub spec fn Outline.is_of(self, tree: Tree) -> Bool {
  opaque

  tree.lists_nodes(@nodes, @branches, @nodes.size, @branches.size)
    and tree.lists_children(@nodes, @branches, @branches.size, @nodes.size, @branches.size)
}

// The size of a node's first children, if they were leaves.
spec fn Tree.heads(self, id: Int, count: Int) -> Int {
  if not 0 < count <= @children_of(id).size { return 0 }
  @heads(id, count - 1) + head_size(@value_of(@children_of(id)[count - 1]).size)
}

spec fn Tree.is_leaf_extent(self, extent: Extent, id: Int) -> Bool {
  count = @children_of(id).size
  extent.children_size == @heads(id, count) and extent.last_offset == @heads(id, count - 1)
}

// All that planning needs to know of an outline's branches.
pub spec fn is_ordered(branches: [Branch]) -> Bool {
  opaque

  claim if result { branches.size > 0 }

  branches.size > 0
    and branches[0].parent == 0
    and branches[0].node == 0
    and branches[branches.size - 1].branches_end == branches.size
    and (every b, branch in branches {
      b < branch.first_branch <= branch.branches_end <= branches.size
        and branch.node < branch.first_child
        and branch.first_branch == (if b == 0 { 1 } else { branches[b - 1].branches_end })
        and branch.first_child == (if b == 0 { 1 } else { branches[b - 1].children_end() })
        and every c in branch.first_branch..branch.branches_end {
          branches[c].parent == b and branch.first_child <= branches[c].node < branch.children_end()
        }
    })
    and every c in 1..branches.size {
      parent = branches[c].parent
      parent < c
        and branches[parent].first_branch <= c < branches[parent].branches_end
        and branches[c].child_count > 0
        and branches[c - 1].node < branches[c].node
    }
}

pub proof fn Outline.has_order(self, tree: Tree) {
  require @is_of(tree)

  claim is_ordered(@branches)
}

pub proof fn in_order(branches: [Branch], low: Int, high: Int) {
  require is_ordered(branches), 0 <= low <= high < branches.size
  decreases high

  claim if low < high {
    branches[low].node < branches[high].node
      and branches[low].branches_end <= branches[high].first_branch
      and branches[low].children_end() <= branches[high].first_child
  }

  if low < high { in_order(branches, low, high - 1) }
}

// Where a branch's branches end, leaving out its last child.
pub spec fn early_end(branches: [Branch], b: Int) -> Int {
  branch = branches.get(b) else return 0
  end = Int(branch.branches_end)
  if branch.first_branch < end <= branches.size
      and branches[end - 1].node + 1 == branch.children_end() {
    end - 1
  } else {
    end
  }
}

pub proof fn only_the_last(branches: [Branch], c: Int) {
  require is_ordered(branches), 0 < c < branches.size

  parent = branches[c].parent
  claim parent < c and branches[parent].first_branch <= c < branches[parent].branches_end
  claim is_last_child(branches, c) == (c >= early_end(branches, parent))
  claim is_last_child(branches, c) == (c == early_end(branches, parent))
}
