// Measures the most steps that any lookup takes, whether or not it's a sample.
part proofs/survey

import ./format { Shortcuts }
import ./proofs/paths {
  first_worst_path, is_the_first_worst, passing_is_no_worse, row_from, worst_index, worst_index_is,
}
import ./subtree { Subtree, tallest, worst_among }
import ./tree { Outline, Packing, Tree, plain_packing }

// What lookups take in a node, or in a row of siblings that they scan, from its first header on.
pub data Steps { to_pass: Int = 0, worst: Int = 0 }

pub const leaf = Steps { to_pass: 1, worst: 1 }

pub fn Steps.followed_by(self, later: Steps) -> Steps {
  Steps { to_pass: @to_pass + later.to_pass, worst: max(@worst, @to_pass + later.worst) }
}

pub fn Steps.is_within(self, limit: Steps) -> Bool {
  @to_pass <= limit.to_pass and @worst <= limit.worst
}

// What's left of a limit after some headers are read.
pub fn Steps.less(self, headers: Int) -> Steps {
  Steps { to_pass: @to_pass - headers, worst: @worst - headers }
}

// The limit for a node that no lookup passes. That never takes more than the node's worst steps.
pub fn never_passed(worst: Int) -> Steps { Steps { to_pass: worst, worst } }

// All that a branch's steps depend on, apart from its own shortcuts.
pub data Children { row: Steps = Steps {}, last_to_pass: Int = 0, worst_alone: Int = 0 }

// Accounts for a child that comes before the others.
pub fn Children.put_first(edit self, child: Steps) {
  claim every nodes: List<Subtree> {
    if nodes.size > 0 and child.are_of(nodes[0]) and (old self).are(nodes[1..]) { @are(nodes) }
  }

  if @row.to_pass == 0 { @last_to_pass = child.to_pass }
  @row = child.followed_by(@row)
  @worst_alone = max(@worst_alone, child.worst)
}

// The steps of their parent, if it has these shortcuts.
pub fn Children.under(self, own: Shortcuts) -> Steps {
  claim every top: Subtree {
    if @are(top.children) and top.shortcuts == own { result.are_of(top) }
  }

  inside = if own.has_table { Steps { to_pass: @last_to_pass, worst: @worst_alone } } else { @row }
  Steps { to_pass: if own.has_length { 1 } else { 1 + inside.to_pass }, worst: 1 + inside.worst }
}

// The steps in each part of a tree that has some shortcuts. The lists have an item for each branch.
pub type Survey {
  pub readonly outline: read Outline,
  pub readonly shortcuts: [Shortcuts],
  pub readonly children: List<Children>,
}

internal fn Survey.new(outline: Outline, shortcuts: [Shortcuts]) -> Survey {
  claim result.outline == outline, result.shortcuts == shortcuts
  claim every tree: Tree {
    if result.is_for(tree) { result.is_right(tree) }
  }

  var survey = Survey { outline, shortcuts, children: List.filled(shortcuts.size, Children {}) }
  for at in reverse 0..shortcuts.size {
    invariant every tree: Tree {
      if survey.is_for(tree) { survey.is_right_from(tree, at) }
    }

    survey.children[at] = survey.measure(at)
  }

  survey
}

// The later branches have to be measured already.
inline fn Survey.measure(self, at: Int) -> Children {
  claim every tree: Tree {
    if 0 <= at and @is_for(tree) and @is_right_from(tree, at + 1) {
      result.are(@packing(tree).branch(at).children)
    }
  }

  branch = @outline.branches[at]
  var children = Children {}
  prove every tree: Tree {
    if @is_for(tree) {
      @packing(tree).branch(at).children.size == branch.child_count
    }
  } by {
    @packing(tree).branch_is(at)
  }

  for node in reverse Int(branch.first_child)..branch.children_end() {
    invariant every tree: Tree {
      if @is_for(tree) and @is_right_from(tree, at + 1) {
        children.are(row_from(@packing(tree).branch(at), node - branch.first_child))
      }
    }

    child = @steps_of(node)
    prove every tree: Tree {
      if @is_for(tree) and @is_right_from(tree, at + 1) {
        row = row_from(@packing(tree).branch(at), node - branch.first_child)
        row.size > 0 and child.are_of(row[0]) and children.are(row[1..])
      }
    } by {
      @child_is(tree, at, node - branch.first_child)
    }

    children.put_first(child)
  }

  children
}

// The node isn't the root.
internal inline fn Survey.steps_of(self, node: Int) -> Steps {
  at = @outline.nodes[node].branch
  if at == 0 { leaf } else { @children[at].under(@shortcuts[at]) }
}

internal fn Survey.worst_steps(self) -> Int {
  claim every tree: Tree {
    if @is_right(tree) { result == @packing(tree).branch(0).worst_steps() }
  }

  @children[0].under(@shortcuts[0]).worst
}

// The path of the first node, in a walk's order, that takes the worst steps.
internal fn Survey.worst_path(self, tree: ProofOnly<Tree>) -> List<Int> {
  spec root = @packing(tree).branch(0)
  proved require @is_right(tree)
  claim root.is_first_worst(result)

  proof is_the_first_worst(root)
  var path = List<Int>(), at = 0
  loop {
    invariant 0 <= at < @shortcuts.size,
      first_worst_path(root) == path + first_worst_path(@packing(tree).branch(at))

    proof @packing(tree).branch_is(at)
    if @outline.branches[at].child_count == 0 { break }
    index = @worst_child(at, tree)
    proof @child_is(tree, at, index)
    path.push(index)
    at = @outline.nodes[@outline.branches[at].first_child + index].branch
    if at == 0 { break }
  }

  path
}

// The index of the first child that leads to a branch's worst steps.
fn Survey.worst_child(self, at: Int, tree: ProofOnly<Tree>) -> Int {
  spec top = @packing(tree).branch(at)
  proved require @is_right(tree), 0 <= at < @shortcuts.size, top.children.size > 0
  claim result == worst_index(top, 0)

  proof {
    @packing(tree).branch_is(at)
    worst_index_is(top, 0)
  }

  var index = 0, steps_left = @children[at].under(@shortcuts[at]).worst - 1
  loop {
    invariant 0 <= index <= worst_index(top, 0),
      steps_left == top.worst_steps() - 1 - top.steps_before(index)

    proof @child_is(tree, at, index)
    child = @steps_of(@outline.branches[at].first_child + index)
    prove child.are_of(top.children[index])
    if child.worst == steps_left { return index }
    if not @shortcuts[at].has_table { steps_left -= child.to_pass }
    index += 1
  }
}

// With these, a lookup reads only the nodes on its path.
pub fn tables_everywhere(outline: Outline) -> List<Shortcuts> {
  claim result.size == outline.branches.size, every own in result { own.has_table }

  List.filled(outline.branches.size, Shortcuts { has_table: true })
}

// The number of nodes on the longest path.
internal fn lowest_ceiling(outline: Outline, tree: ProofOnly<Tree>) -> Int {
  proved require outline.is_of(tree)
  claim result == tree.subtree([], 0).height()

  tables = tables_everywhere(outline)
  proof {
    tables_give_the_height(Packing { tree, outline, shortcuts: tables }, 0)
    plain_packing(tree, outline).is_subtree([])
  }

  Survey(outline, tables).worst_steps()
}
