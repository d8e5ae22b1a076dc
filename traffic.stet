// Follows how the sample lookups move through a tree as it gains shortcuts, without running them
// again. A lookup takes a step at each node on its path, and at each node that it scans on the way.
import ./format { ShortcutKind, Shortcuts }
import ./tree { Branch, Outline, is_last_child }

type Load {
  // The lookups that go to one of this node's later siblings.
  passes: Int = 0,
  // The lookups that have to read this node's header just to get past it. It never rises.
  scans: Int = 0,
  // The steps that it takes to get past this node. It's only kept up to date while `scans` isn't 0.
  scan_cost: Int = 0,
  // The steps that a scan of this node spends on the children before the last. It's only kept up to
  // date while scans go into them, and a table makes it 0.
  early_cost: Int = 0,
  // The steps that it takes to pass the children, for all the lookups that go to a later one. A
  // table makes it 0.
  passing_cost: Int = 0,
  // Whether any lookup goes to a child but the first.
  has_passing: Bool = false,
  has_length: Bool = false,
}

// `loads`, and each list of Shortcuts that's passed in, have an item for each branch.
pub type Traffic {
  branches: [Branch],
  loads: List<Load>,
  // The steps that all the lookups take together.
  pub readonly steps: Int,
}

// Starts with no shortcuts.
pub fn Traffic.new(outline: Outline, lookups: [List<Int>]) -> Traffic {
  from outline

  branches = outline.branches[..]
  var loads = List.filled(branches.size, Load {})
  visits = count_visits(outline, lookups)
  var steps = lookups.size
  for at in reverse 0..branches.size {
    branch = branches[at]
    if visits[branch.node] > 0 {
      var passes = 0, passing_cost = 0
      for child in reverse Int(branch.first_child)..branch.children_end() {
        below = outline.nodes[child].branch
        if below != 0 { loads[below].passes = passes }
        passing_cost += passes * (if below != 0 { loads[below].scan_cost } else { 1 })
        passes += visits[child]
      }

      loads[at].passing_cost = passing_cost
      loads[at].has_passing = passing_cost > 0
      steps += passes + passing_cost
    }

    if at == 0 { break }

    // The costs already have the nodes below the children.
    descendants = loads[at].scan_cost + branch.child_count
    loads[at].scan_cost = descendants + 1
    loads[at].early_cost += Int(branch.child_count) - 1
    loads[branch.parent].scan_cost += descendants
    loads[branch.parent].early_cost += if is_last_child(branches, at) { 0 } else { descendants }
  }

  for at in 1..branches.size {
    loads[at].scans = loads[at].passes + loads[branches[at].parent].scans
  }

  Traffic { branches, loads, steps }
}

// Returns how many lookups have each node on their path.
fn count_visits(outline: Outline, lookups: [List<Int>]) -> List<Int> {
  var visits = List.filled(outline.nodes.size, 0)
  visits[0] = lookups.size
  for path in lookups {
    var at: u32 = 0
    for index in path {
      if not 0 <= index < outline.branches[at].child_count { break }
      child = outline.branches[at].first_child + index
      visits[child] += 1
      at = outline.nodes[child].branch
      if at == 0 { break }
    }
  }

  visits
}

// The steps that one more shortcut would save. It never rises as other shortcuts are added.
pub inline fn Traffic.saving(self, at: Int, kind: ShortcutKind) -> Int {
  load = @loads[at]
  match kind {
    :length => load.scans * (load.scan_cost - 1)
    :table => load.passing_cost + load.scans_inside() * load.early_cost
  }
}

// Those of a node's shortcuts that save any steps. Dropping the others changes nothing here.
pub fn Traffic.still_useful(self, at: Int, shortcuts: Shortcuts) -> Shortcuts {
  load = @loads[at]
  Shortcuts {
    has_length: shortcuts.has_length and load.scans > 0,
    has_table: shortcuts.has_table and (load.has_passing or load.scans_inside() > 0),
  }
}

// Accounts for a new shortcut, which `shortcuts` already has. Returns the nodes whose shortcuts may
// have stopped being useful.
pub fn Traffic.add(edit self, shortcuts: [Shortcuts], at: Int, kind: ShortcutKind) -> List<Int> {
  @steps -= @saving(at, kind)
  edit load = @loads[at]
  fall = if kind == :length or load.has_length { load.scan_cost - 1 } else { load.early_cost }
  match kind {
    :length => load.has_length = true
    :table => (load.early_cost, load.passing_cost) = (0, 0)
  }

  @lower_scan_costs(at, fall)
  @lower_scans(shortcuts, at)
}

// Makes a node with a new shortcut cheaper to get past, and each ancestor whose scan goes by it.
fn Traffic.lower_scan_costs(edit self, at: Int, fall: Int) {
  var child = at

  // Nothing scans the root, or a child that its parent's table jumps over.
  while @loads[child].scans > 0 {
    @loads[child].scan_cost -= fall
    passes = @loads[child].passes
    parent = Int(@branches[child].parent)
    edit around = @loads[parent]
    if not is_last_child(@branches, child) {
      around.early_cost -= fall
      around.passing_cost -= passes * fall
    }

    if around.has_length { break }
    child = parent
  }
}

// Counts the scans again below a node with a new shortcut, as far down as they change. Returns that
// node, and those below it that have shortcuts and fewer scans than before.
fn Traffic.lower_scans(edit self, shortcuts: [Shortcuts], at: Int) -> List<Int> {
  var affected: List<Int> = [at]

  // The children of neighbors are side by side, so most of a level is one run of branches.
  var runs = Deque<(u32, u32)>()
  runs.push_back((@branches[at].first_branch, @branches[at].branches_end))
  while runs.pop_front() is some((start, end)) {
    var next_start: u32 = 0, next_end: u32 = 0
    for child in start..end {
      branch = @branches[child]
      is_jumped = shortcuts[branch.parent].has_table and not is_last_child(@branches, child)
      scans = if is_jumped {
        0
      } else {
        @loads[child].passes + @loads[branch.parent].scans_inside()
      }

      if scans == @loads[child].scans { continue }
      @loads[child].scans = scans
      if shortcuts[child] != Shortcuts {} { affected.push(child) }
      if branch.first_branch != next_end {
        if next_start < next_end { runs.push_back((next_start, next_end)) }
        next_start = branch.first_branch
      }

      next_end = branch.branches_end
    }

    if next_start < next_end { runs.push_back((next_start, next_end)) }
  }

  affected
}

// The scans of a node that have to go on into its children.
fn Load.scans_inside(self) -> Int {
  if @has_length { 0 } else { @scans }
}
