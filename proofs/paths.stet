// A tree's worst steps are the most that any path takes, and they're at least its height.
import ../subtree { Subtree, comes_before, tallest, worst_among }
import ../tree { Shortcut, Tree }

// A node's children from this one on.
pub spec fn row_from(top: Subtree, index: Int) -> List<Subtree> {
  if 0 <= index <= top.children.size { top.children[index..] } else { [] }
}

// The worst steps of the lookups that go to this child.
spec fn worst_by(top: Subtree, index: Int) -> Int {
  require 0 <= index < top.children.size

  1 + top.steps_before(index) + top.children[index].worst_steps()
}

// The same for those that go to this child or a later one.
spec fn worst_from(top: Subtree, index: Int) -> Int {
  require 0 <= index <= top.children.size

  1 + top.steps_before(index) + worst_among(top.children[index..], top.shortcuts.has_table)
}

pub proof fn later_is_no_worse(top: Subtree, index: Int) {
  require 0 <= index <= top.children.size
  decreases index

  claim worst_from(top, index) <= top.worst_steps()

  if index > 0 { later_is_no_worse(top, index - 1) }
}

pub proof fn child_is_no_worse(top: Subtree, index: Int) {
  require 0 <= index < top.children.size

  claim 1 + top.steps_before(index) + top.children[index].worst_steps() <= top.worst_steps()

  // The child is the first of a row whose worst steps are no more than the whole node's.
  later_is_no_worse(top, index)
}

pub proof fn no_path_is_worse(top: Subtree, path: [Int]) {
  decreases path.size

  claim top.steps(path) <= top.worst_steps()

  if path.size > 0 and 0 <= path[0] < top.children.size {
    no_path_is_worse(top.children[path[0]], path[1..])
  }
}

// Passing a node takes no more steps than finding its last descendant.
pub proof fn passing_is_no_worse(top: Subtree) {
  claim top.steps_to_pass() <= top.worst_steps()

  last = top.children.size - 1
  if last >= 0 { passing_is_no_worse(top.children[last]) }
}

// The first child from this one on that leads to the worst steps, or else the last.
pub spec fn worst_index(top: Subtree, index: Int) -> Int {
  require 0 <= index < top.children.size
  decreases top.children.size - index

  claim index <= result < top.children.size

  is_found = index + 1 == top.children.size or worst_by(top, index) == top.worst_steps()
  if is_found { index } else { worst_index(top, index + 1) }
}

pub proof fn worst_index_is(top: Subtree, index: Int) {
  require 0 <= index < top.children.size, worst_from(top, index) == top.worst_steps()
  decreases top.children.size - index

  found = worst_index(top, index)
  claim worst_by(top, found) == top.worst_steps()
  claim every earlier in index..found { worst_by(top, earlier) < top.worst_steps() }

  passing_is_no_worse(top.children[index])
  if found > index { worst_index_is(top, index + 1) }
}

pub spec fn first_worst_path(top: Subtree) -> List<Int> {
  if top.children.size == 0 { return [] }
  index = worst_index(top, 0)
  [index] + first_worst_path(top.children[index])
}

proof fn it_is_worst(top: Subtree) {
  claim top.at(first_worst_path(top)) is not none
  claim top.steps(first_worst_path(top)) == top.worst_steps()

  if top.children.size > 0 {
    worst_index_is(top, 0)
    it_is_worst(top.children[worst_index(top, 0)])
  }
}

proof fn it_is_first(top: Subtree, other: [Int]) {
  require comes_before(other, first_worst_path(top))
  decreases other.size

  claim top.steps(other) < top.worst_steps()

  worst_index_is(top, 0)
  if other.size > 0 and 0 <= other[0] < top.children.size {
    no_path_is_worse(top.children[other[0]], other[1..])
    if other[0] == worst_index(top, 0) { it_is_first(top.children[other[0]], other[1..]) }
  }
}

pub proof fn is_the_first_worst(top: Subtree) {
  claim top.is_first_worst(first_worst_path(top))

  it_is_worst(top)
  prove every other: List<Int> {
    if comes_before(other, first_worst_path(top)) { top.steps(other) < top.worst_steps() }
  } by {
    it_is_first(top, other)
  }
}

pub proof fn worst_is_at_least_height(tree: Tree, shortcuts: [Shortcut], id: Int) {
  decreases max(tree.node_count() - id, 0)

  (top, plain) = (tree.subtree(shortcuts, id), tree.subtree([], id))
  claim plain.height() <= top.worst_steps()

  tree.subtree_is(shortcuts, id)
  tree.subtree_is([], id)
  prove every k, child in top.children { plain.children[k].height() <= child.worst_steps() } by {
    worst_is_at_least_height(tree, shortcuts, tree.children_of(id)[k])
  }

  worst_is_at_least_tallest(top.children, plain.children, top.shortcuts.has_table)
}

proof fn worst_is_at_least_tallest(nodes: [Subtree], plain: [Subtree], has_table: Bool) {
  require nodes.size == plain.size,
    every k, node in nodes { plain[k].height() <= node.worst_steps() }
  decreases nodes.size

  claim tallest(plain) <= worst_among(nodes, has_table)

  if nodes.size > 0 { worst_is_at_least_tallest(nodes[1..], plain[1..], has_table) }
}
