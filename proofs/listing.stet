// Shortcuts are planned by branch and reported by node, and both give the same Subtree.
part of tree

pub spec fn Outline.branch_id(self, b: Int) -> NodeId? {
  (try @nodes.get((try @branches.get(b)).node)).id
}

// The shortcuts of the first branches.
pub spec fn Outline.listing(self, shortcuts: [Shortcuts], count: Int) -> List<Shortcut> {
  decreases count

  chosen = shortcuts.get(count - 1) else return []
  node = @branch_id(count - 1) else return @listing(shortcuts, count - 1)
  length: List<Shortcut> = if chosen.has_length { [Shortcut { node, kind: :length }] } else { [] }
  table: List<Shortcut> = if chosen.has_table { [Shortcut { node, kind: :table }] } else { [] }
  @listing(shortcuts, count - 1) + length + table
}

pub proof fn Tree.subtree_is(self, shortcuts: [Shortcut], id: Int) {
  (top, children) = (@subtree(shortcuts, id), @children_of(id))
  claim top.value == @value_of(id),
    top.shortcuts == shortcuts_at(shortcuts, id),
    top.children.size == children.size
  claim every k, child in top.children {
    children.get(k) is some(child_id) and child == @subtree(shortcuts, child_id)
  }

  @subtrees_are(shortcuts, id, children.size)
}

proof fn Tree.subtrees_are(self, shortcuts: [Shortcut], id: Int, count: Int) {
  require 0 <= count <= @children_of(id).size
  decreases count

  claim @subtrees(shortcuts, id, count).size == count
  claim every k, child in @subtrees(shortcuts, id, count) {
    @children_of(id).get(k) is some(child_id) and child == @subtree(shortcuts, child_id)
  }

  if count > 0 { @subtrees_are(shortcuts, id, count - 1) }
}

// Shortcuts don't change which value a path leads to.
pub proof fn Tree.path_leads_to(self, shortcuts: [Shortcut], path: [Int], id: Int) {
  decreases path.size

  claim if @node_at(path, id) is some(target) {
    @subtree(shortcuts, id).at(path) is some(found)
      and found.value == @value_of(target)
      and found.children.size == @children_of(target).size
  } else {
    @subtree(shortcuts, id).at(path) is none
  }

  @subtree_is(shortcuts, id)
  if path.size > 0 and @children_of(id).get(path[0]) is some(child) {
    @path_leads_to(shortcuts, path[1..], child)
  }
}

proof fn Packing.child_is(self, b: Int, n: Int) {
  require @is_valid(), 0 <= b < @outline.branches.size
  require @outline.branches[b].first_child <= n < @outline.branches[b].children_end()

  claim @outline.branch_id(b) is some(parent)
    and @outline.nodes.get(n) is some(node)
    and @tree.children_of(Int(parent)).get(n - @outline.branches[b].first_child) == Int(node.id)
}

proof fn Packing.family_of(self, b: Int) {
  require @is_valid(), 0 < b < @outline.branches.size

  branch = @outline.branches[b]
  claim branch.parent < b
  claim @outline.branch_id(b) is some(id)
    and @outline.branch_id(branch.parent) is some(parent)
    and Int(id) > 0
    and @tree.families.get(Int(id)) is some(family)
    and family.parent == Int(parent)
    and family.index == Int(branch.node) - @outline.branches[branch.parent].first_child

  @outline.has_order(@tree)
  @child_is(branch.parent, branch.node)
}

proof fn Packing.ids_differ(self, one: Int, other: Int) {
  require @is_valid(), 0 <= one < @outline.branches.size, 0 <= other < @outline.branches.size
  decreases one

  claim one == other or @outline.branch_id(one) != @outline.branch_id(other)

  if one > 0 { @family_of(one) }
  if other > 0 { @family_of(other) }
  if one > 0 and other > 0 {
    @ids_differ(@outline.branches[one].parent, @outline.branches[other].parent)
  }
}

// Whether the list gives this node the shortcuts that it has here, counting only the first
// branches.
spec fn Packing.agrees_at(self, listed: [Shortcut], n: Int, count: Int) -> Bool {
  node = @outline.nodes.get(n) else return true
  is_counted = (n == 0 or node.branch != 0) and node.branch < count
  shortcuts_at(listed, Int(node.id))
    == if is_counted { @shortcuts.get(node.branch) else Shortcuts {} } else { Shortcuts {} }
}

proof fn Packing.listing_agrees(self, n: Int, count: Int) {
  require @is_valid(),
    0 <= n < @outline.nodes.size,
    0 <= count <= @shortcuts.size <= @outline.branches.size
  decreases count

  claim @agrees_at(@outline.listing(@shortcuts, count), n, count)

  if count > 0 {
    @listing_agrees(n, count - 1)
    @branch_is(count - 1)
    @ids_differ(@outline.nodes[n].branch, count - 1)
  }
}

proof fn Packing.node_is_subtree(self, listed: [Shortcut], n: Int) {
  require @is_valid(), 0 <= n < @outline.nodes.size
  require every m in 0..@outline.nodes.size { @agrees_at(listed, m, @shortcuts.size) }
  decreases @outline.nodes.size - n

  (id, b) = (Int(@outline.nodes[n].id), @outline.nodes[n].branch)
  claim @node(n) == @tree.subtree(listed, id)

  @tree.subtree_is(listed, id)
  if n == 0 or b != 0 {
    @branch_is(b)
    first = Int(@outline.branches[b].first_child)
    prove every k, child in @node(n).children {
      child == @tree.subtree(listed, id).children[k]
    } by {
      @node_is_subtree(listed, first + k)
    }
  }
}

pub proof fn Packing.is_subtree(self, listed: [Shortcut]) {
  require @is_valid(),
    @shortcuts.size <= @outline.branches.size,
    listed == @outline.listing(@shortcuts, @shortcuts.size)

  claim @branch(0) == @tree.subtree(listed, 0)

  prove every n in 0..@outline.nodes.size { @agrees_at(listed, n, @shortcuts.size) } by {
    @listing_agrees(n, @shortcuts.size)
  }

  @node_is_subtree(listed, 0)
}

pub proof fn Packing.is_plain(self) {
  require @is_valid(),
    @shortcuts.size <= @outline.branches.size,
    every own in @shortcuts { own == Shortcuts {} }

  claim @branch(0) == plain_packing(@tree, @outline).branch(0)

  @is_subtree([])
  plain_packing(@tree, @outline).is_subtree([])
}

proof fn drops_one(listed: [Shortcut], dropped: Shortcut, id: Int) {
  decreases listed.size

  own = shortcuts_at(listed, id)
  claim shortcuts_at(listed.filter(shortcut => shortcut != dropped), id)
    == if id == Int(dropped.node) { own.excluding(dropped.kind) } else { own }

  if listed.size > 0 { drops_one(listed[..listed.size - 1], dropped, id) }
}

pub proof fn Packing.is_subtree_without(self, b: Int, dropped: Shortcut) {
  require @is_valid(),
    0 <= b < @shortcuts.size == @outline.branches.size,
    @outline.branch_id(b) == dropped.node

  listed = @outline.listing(@shortcuts, @shortcuts.size)
  others = listed.filter(shortcut => shortcut != dropped)
  fewer = Packing {
    ..self,
    shortcuts: @shortcuts.with_item_at(b, @shortcuts[b].excluding(dropped.kind)),
  }

  claim fewer.branch(0) == @tree.subtree(others, 0)

  prove every n in 0..@outline.nodes.size { fewer.agrees_at(others, n, @shortcuts.size) } by {
    @listing_agrees(n, @shortcuts.size)
    drops_one(listed, dropped, Int(@outline.nodes[n].id))
    @ids_differ(@outline.nodes[n].branch, b)
  }

  fewer.node_is_subtree(others, 0)
}
