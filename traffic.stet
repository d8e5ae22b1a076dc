// Follows how the sample lookups move through a tree as it gains shortcuts, without running them
// again. A lookup takes a step at each node on its path, and at each node that it scans on the way.
import parallel
import ./format { ShortcutKind, Shortcuts }
import ./tree { Branch, Outline, is_last_child }

// A cost is a number of steps. Those of a node without scans are no longer kept up to date.
type Load {
  // The lookups that have to read this node's header just to get past it. They're the ones that go
  // to a later sibling, and the scans that go into its parent. It never rises.
  scans: Int = 0,
  // What it takes to get past this node.
  scan_cost: u32 = 0,
  // Without a table, what it takes to get past the children before the last.
  early_cost: u32 = 0,
  // Without a table, what all the lookups that go to a child take to get past the earlier ones.
  passing_cost: Int = 0,
}

// `loads`, and each list of Shortcuts that's passed in, have an item for each branch.
pub type Traffic {
  branches: [Branch],
  loads: List<Load>,
  // The steps that all the lookups take together.
  pub readonly steps: Int,
}

// Starts with no shortcuts.
pub fn Traffic.new(outline: Outline, lookups: [List<Int>]) -> Traffic {
  from outline

  branches = outline.branches[..]
  var ends = parallel.map(lookups, path => last_node(outline, path))
  ends.sort_by_int(node => node)

  // This goes up from the leaves. Until its parent's turn, a branch's `scans` is the number of
  // lookups that go on below it, and from then on it's the number that go to a later sibling.
  var loads = List.filled(branches.size, Load {}), steps = lookups.size
  for at in reverse 0..branches.size {
    branch = branches[at]
    if branch.child_count == 0 { break }
    if loads[at].scans > 0 or (ends.last() else 0) >= branch.first_child {
      var passes = 0, passing_cost = 0
      for child in reverse Int(branch.first_child)..branch.children_end() {
        below = outline.nodes[child].branch
        passing_cost += passes * (if below == 0 { 1 } else { loads[below].scan_cost })
        if below != 0 { passes += replace(edit loads[below].scans, passes) }
        while ends.last() is some(end) and end == child {
          ends.pop()
          passes += 1
        }
      }

      (loads[at].scans, loads[at].passing_cost) = (passes, passing_cost)
      steps += passes + passing_cost
      if at > 0 { loads[branch.parent].scans += passes }
    }

    // The costs already count the nodes below the children.
    loads[at].early_cost += branch.child_count - 1
    if at == 0 { break }
    descendants = loads[at].scan_cost + branch.child_count
    loads[at].scan_cost = descendants + 1
    loads[branch.parent].scan_cost += descendants
    loads[branch.parent].early_cost += descendants * u32(Int(not is_last_child(branches, at)))
  }

  loads[0].scans = 0
  for at in 1..branches.size { loads[at].scans += loads[branches[at].parent].scans }
  Traffic { branches, loads, steps }
}

// Returns the position of the last node that a lookup reaches.
fn last_node(outline: Outline, path: [Int]) -> u32 {
  var node: u32 = 0, at: u32 = 0
  for index in path {
    if not 0 <= index < outline.branches[at].child_count { break }
    node = outline.branches[at].first_child + u32(index)
    at = outline.nodes[node].branch
    if at == 0 { break }
  }

  node
}

// The steps that one more shortcut would save a node that has these. It never rises as other
// shortcuts are added.
pub inline fn Traffic.saving(self, at: Int, shortcuts: Shortcuts, kind: ShortcutKind) -> Int {
  load = @loads[at]
  match kind {
    :length => load.scans * (Int(load.scan_cost) - 1)
    :table if shortcuts.has_table => 0
    :table => load.passing_cost + load.scans_inside(shortcuts) * load.early_cost
  }
}

// Those of a node's shortcuts that save any steps. Dropping the others changes nothing here.
pub fn Traffic.still_useful(self, at: Int, shortcuts: Shortcuts) -> Shortcuts {
  load = @loads[at]
  Shortcuts {
    has_length: shortcuts.has_length and load.scans > 0,
    has_table: shortcuts.has_table and (load.passing_cost > 0 or load.scans_inside(shortcuts) > 0),
  }
}

// Accounts for a new shortcut that saves some steps, which `shortcuts` doesn't have yet. Returns
// the nodes whose shortcuts may have stopped being useful.
pub fn Traffic.add(edit self, shortcuts: [Shortcuts], at: Int, kind: ShortcutKind) -> List<Int> {
  @steps -= @saving(at, shortcuts[at], kind)
  load = @loads[at]
  var runs = List<Run>()
  match kind {
    :length => {
      @lower_scan_costs(shortcuts, at, load.scan_cost - 1)
      runs.push(@scanned_children(at, shortcuts[at], load.scans))
    }
    :table => {
      if not shortcuts[at].has_length { @lower_scan_costs(shortcuts, at, load.early_cost) }
      for child in @branches[at].first_branch..@branches[at].branches_end {
        if @loads[child].scans > 0 and not is_last_child(@branches, child) {
          runs.push(Run { start: child, end: child + 1, fall: @loads[child].scans })
        }
      }
    }
  }

  var affected: List<Int> = [at]
  @lower_scans(shortcuts, runs, edit affected)
  affected
}

// Makes a node with a new shortcut cheaper to get past, and each ancestor whose scan goes by it.
fn Traffic.lower_scan_costs(edit self, shortcuts: [Shortcuts], at: Int, fall: u32) {
  var child = at

  // Nothing scans the root, or a child that its parent's table jumps over.
  while @loads[child].scans > 0 {
    @loads[child].scan_cost -= fall
    parent = Int(@branches[child].parent)
    if not is_last_child(@branches, child) {
      passes = @loads[child].scans - @loads[parent].scans_inside(shortcuts[parent])
      @loads[parent].early_cost -= fall
      @loads[parent].passing_cost -= passes * fall
    }

    if shortcuts[parent].has_length { break }
    child = parent
  }
}

// Branches that are side by side, and the scans that each of them has lost.
type Run { start: u32, end: u32, fall: Int }

// Takes the lost scans off some branches, and off all that those scans went by below them. Lists
// the ones that have shortcuts in `affected`.
fn Traffic.lower_scans(
  edit self,
  shortcuts: [Shortcuts],
  take runs: List<Run>,
  edit affected: List<Int>,
) {
  while runs.pop() is some(Run { start, end, fall }) {
    if start == end { continue }

    // The children of neighbors are side by side too, so only a shortcut splits the run below.
    var next_start = @branches[start].first_branch
    for at in start..end {
      @loads[at].scans -= fall
      if not (shortcuts[at].has_length | shortcuts[at].has_table) { continue }
      affected.push(at)
      runs.push(Run { start: next_start, end: @branches[at].first_branch, fall })
      runs.push(@scanned_children(at, shortcuts[at], fall))
      next_start = @branches[at].branches_end
    }

    runs.push(Run { start: next_start, end: @branches[end - 1].branches_end, fall })
  }
}

// The branches among a node's children that a scan of it goes by.
fn Traffic.scanned_children(self, at: Int, shortcuts: Shortcuts, fall: Int) -> Run {
  (first, end) = (@branches[at].first_branch, @branches[at].branches_end)
  start = if shortcuts.has_length or first == end {
    end
  } else if shortcuts.has_table {
    if is_last_child(@branches, end - 1) { end - 1 } else { end }
  } else {
    first
  }

  Run { start, end, fall }
}

// The scans of a node that have to go on into its children.
fn Load.scans_inside(self, shortcuts: Shortcuts) -> Int {
  if shortcuts.has_length { 0 } else { @scans }
}
