// Follows how the sample lookups move through a tree as it gains shortcuts, without running them
// again. A lookup takes a step at each node on its path, and at each node that it scans on the way.
import ./format { ShortcutKind, Shortcuts }
import ./tree { Node, is_last_child }

type Load {
  // The lookups that go to one of this node's later siblings.
  passes: Int = 0,
  // The lookups that have to read this node's header just to get past it. It never rises.
  scans: Int = 0,
  // The steps that it takes to get past this node. It's only kept up to date while `scans` isn't 0.
  scan_cost: Int = 1,
}

// `loads`, and each list of Shortcuts that's passed in, are in the outline's order.
pub type Traffic {
  outline: [Node],
  loads: List<Load>,
  // The steps that all the lookups take together.
  pub readonly steps: Int,
}

// Starts with no shortcuts.
pub fn Traffic.new(outline: [Node], lookups: [List<Int>]) -> Traffic {
  from outline

  visits = count_visits(outline, lookups)
  var loads = List.filled(outline.size, Load {})
  for at in reverse 1..outline.size {
    loads[outline[at].parent].scan_cost += loads[at].scan_cost
    if not is_last_child(outline, at) { loads[at].passes = visits[at + 1] + loads[at + 1].passes }
  }

  var steps = visits[0]
  for at in 1..outline.size {
    loads[at].scans = loads[at].passes + loads[outline[at].parent].scans
    steps += visits[at] + loads[at].scans
  }

  Traffic { outline, loads, steps }
}

// Returns how many lookups have each node on their path.
fn count_visits(outline: [Node], lookups: [List<Int>]) -> List<Int> {
  var visits = List.filled(outline.size, 0)
  visits[0] = lookups.size
  for path in lookups {
    var at = 0
    for index in path {
      if not 0 <= index < outline[at].child_count { break }
      at = outline[at].first_child + index
      visits[at] += 1
    }
  }

  visits
}

// The steps that one more shortcut would save. It never rises as other shortcuts are added.
pub fn Traffic.saving(self, at: Int, kind: ShortcutKind) -> Int {
  match kind {
    :length => @loads[at].scans * (@loads[at].scan_cost - 1)
    :table => {
      var saved = 0
      for child in @outline[at].first_child..@outline[at].children_end() - 1 {
        saved += @loads[child].scans * @loads[child].scan_cost
      }

      saved
    }
  }
}

// Those of a node's shortcuts that save any steps. Dropping the others changes nothing here.
pub fn Traffic.still_useful(self, at: Int, shortcuts: Shortcuts) -> Shortcuts {
  Shortcuts {
    has_length: shortcuts.has_length and @loads[at].scans > 0,
    has_table: shortcuts.has_table
      and @loads[@outline[at].first_child].passes + @scans_inside(at, shortcuts) > 0,
  }
}

// Accounts for a new shortcut, which `shortcuts` already has. Returns the nodes whose shortcuts may
// have stopped being useful.
pub fn Traffic.add(edit self, shortcuts: [Shortcuts], at: Int, kind: ShortcutKind) -> List<Int> {
  @steps -= @saving(at, kind)
  @lower_scan_costs(shortcuts, at)

  var affected: List<Int> = [at], done = 0
  while affected.get(done) is some(parent) {
    done += 1
    node = @outline[parent]
    inside = @scans_inside(parent, shortcuts[parent])
    for child in node.first_child..node.children_end() {
      is_jumped = shortcuts[parent].has_table and child + 1 < node.children_end()
      scans = if is_jumped { 0 } else { @loads[child].passes + inside }
      if scans == @loads[child].scans { continue }
      @loads[child].scans = scans
      if @outline[child].child_count > 0 { affected.push(child) }
    }
  }

  affected
}

// Makes a node with a new shortcut cheaper to get past, and each ancestor whose scan goes by it.
fn Traffic.lower_scan_costs(edit self, shortcuts: [Shortcuts], at: Int) {
  last_child = @outline[at].children_end() - 1
  cost = if shortcuts[at].has_length { 1 } else { 1 + @loads[last_child].scan_cost }
  fall = @loads[at].scan_cost - cost
  var child = at

  // Nothing scans the root, or a child that its parent's table jumps over.
  while @loads[child].scans > 0 {
    @loads[child].scan_cost -= fall
    parent = @outline[child].parent
    if shortcuts[parent].has_length { break }
    child = parent
  }
}

// The scans of a node that have to go on into its children.
fn Traffic.scans_inside(self, at: Int, shortcuts: Shortcuts) -> Int {
  if shortcuts.has_length { 0 } else { @loads[at].scans }
}
