// Measures the most steps that any lookup takes, whether or not it's a sample.
import ./format { Shortcuts }
import ./tree { Outline }

// What lookups take in a node, or in a row of siblings that they scan, from its first header on.
pub data Steps { to_pass: Int = 0, worst: Int = 0 }

pub const leaf = Steps { to_pass: 1, worst: 1 }

pub fn Steps.followed_by(self, later: Steps) -> Steps {
  Steps { to_pass: @to_pass + later.to_pass, worst: max(@worst, @to_pass + later.worst) }
}

pub fn Steps.is_within(self, limit: Steps) -> Bool {
  @to_pass <= limit.to_pass and @worst <= limit.worst
}

// What's left of a limit after some headers are read.
pub fn Steps.less(self, headers: Int) -> Steps {
  Steps { to_pass: @to_pass - headers, worst: @worst - headers }
}

// The limit for a node that no lookup passes. That never takes more than the node's worst steps.
pub fn never_passed(worst: Int) -> Steps { Steps { to_pass: worst, worst } }

// All that a branch's steps depend on, apart from its own shortcuts.
pub data Children { row: Steps = Steps {}, last_to_pass: Int = 0, worst_alone: Int = 0 }

// Accounts for a child that comes before the others.
pub fn Children.put_first(edit self, child: Steps) {
  if @row.to_pass == 0 { @last_to_pass = child.to_pass }
  @row = child.followed_by(@row)
  @worst_alone = max(@worst_alone, child.worst)
}

// The steps of their parent, if it has these shortcuts.
pub fn Children.under(self, own: Shortcuts) -> Steps {
  inside = if own.has_table { Steps { to_pass: @last_to_pass, worst: @worst_alone } } else { @row }
  Steps { to_pass: if own.has_length { 1 } else { 1 + inside.to_pass }, worst: 1 + inside.worst }
}

// The steps in each part of a tree that has some shortcuts. The lists have an item for each branch.
pub type Survey {
  pub readonly outline: read Outline,
  pub readonly shortcuts: [Shortcuts],
  pub readonly children: List<Children>,
}

internal fn Survey.new(outline: Outline, shortcuts: [Shortcuts]) -> Survey {
  var survey = Survey { outline, shortcuts, children: List.filled(shortcuts.size, Children {}) }
  for at in reverse 0..shortcuts.size {
    branch = outline.branches[at]
    var children = Children {}
    for node in reverse Int(branch.first_child)..branch.children_end() {
      children.put_first(survey.steps_of(node))
    }

    survey.children[at] = children
  }

  survey
}

// The node isn't the root.
internal inline fn Survey.steps_of(self, node: Int) -> Steps {
  at = @outline.nodes[node].branch
  if at == 0 { leaf } else { @children[at].under(@shortcuts[at]) }
}

internal fn Survey.worst_steps(self) -> Int { @children[0].under(@shortcuts[0]).worst }

// The path of the first node, in a walk's order, that takes the worst steps.
internal fn Survey.worst_path(self) -> List<Int> {
  var path = List<Int>(), at = 0
  while @outline.branches[at].child_count > 0 {
    index = @worst_child(at)
    path.push(index)
    at = @outline.nodes[@outline.branches[at].first_child + index].branch
    if at == 0 { break }
  }

  path
}

// The index of the first child that leads to a branch's worst steps.
fn Survey.worst_child(self, at: Int) -> Int {
  var index = 0, steps_left = @children[at].under(@shortcuts[at]).worst - 1
  loop {
    child = @steps_of(@outline.branches[at].first_child + index)
    if child.worst == steps_left { return index }
    if not @shortcuts[at].has_table { steps_left -= child.to_pass }
    index += 1
  }
}

// With these, a lookup reads only the nodes on its path.
pub fn tables_everywhere(outline: Outline) -> List<Shortcuts> {
  List.filled(outline.branches.size, Shortcuts { has_table: true })
}

// The number of nodes on the longest path.
internal fn lowest_ceiling(outline: Outline) -> Int {
  tables = tables_everywhere(outline)
  Survey(outline, tables).worst_steps()
}
