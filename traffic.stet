// Follows how the sample lookups move through a tree as it gains shortcuts, without running them
// again. A lookup takes a step at each node on its path, and at each node that it scans on the way.
part proofs/traffic, proofs/counting

import parallel
import ./format { ShortcutKind, Shortcuts }
import ./proofs/demand { Demand, are_positive, chosen }
import ./proofs/steps { cost_is_exact, costs_in, is_for, steps_add_up }
import ./tree {
  Branch, Outline, Packing, early_end, in_order, is_last_child, is_ordered, only_the_last,
}

// A cost is a number of steps. Those of a node without scans are no longer kept up to date.
type Load {
  // The lookups that have to read this node's header just to get past it. They're the ones that go
  // to a later sibling, and the scans that go into its parent. It never rises.
  scans: Int = 0,
  // What it takes to get past this node.
  scan_cost: u32 = 0,
  // Without a table, what it takes to get past the children before the last.
  early_cost: u32 = 0,
  // Without a table, what all the lookups that go to a child take to get past the earlier ones.
  passing_cost: Int = 0,
}

// `loads`, and each list of Shortcuts that's passed in, have an item for each branch.
pub type Traffic {
  branches: [Branch],
  loads: List<Load>,
  // The steps that all the lookups take together.
  pub readonly steps: Int,
  pub readonly demand: ProofOnly<Demand>,
  // Each load's `scan_cost`.
  costs: ProofOnly<List<Int>>,
}

// Starts with no shortcuts.
internal fn Traffic.new(outline: Outline, lookups: [List<Int>]) -> Traffic {
  from outline

  spec demand = Demand { outline, lookups }
  proved require demand.is_valid()
  claim result.demand == demand, result.is_right(no_shortcuts(demand.size()))

  branches = outline.branches[..]
  known: ProofOnly<Demand> = proof_only(demand)
  var ends = parallel.map(lookups, path => last_node(outline, path, known))
  proof are_the_ends(demand, ends)
  ends.sort_by_int(node => node)

  // This goes up from the leaves. Until its parent's turn, a branch's `scans` is the number of
  // lookups that go on below it, and from then on it's the number that go to a later sibling.
  var loads = List.filled(branches.size, Load {}), steps = lookups.size
  spec bare = no_shortcuts(branches.size)
  spec var costs = range_list(0, branches.size).map(_ => 1)
  proof start_counting(demand, loads, costs)
  for at in reverse 0..branches.size {
    invariant has_counted(demand, loads, at), has_measured(demand, loads, costs, at)
    invariant steps == lookups.size + demand.total(costs, bare, at)
    invariant at == 0 or has_ends(demand, ends, branches[at - 1].children_end())

    branch = branches[at]
    spec before = loads
    if loads[at].scans > 0 or (ends.last() else 0) >= branch.first_child {
      var passes = 0, passing_cost = 0
      for child in reverse Int(branch.first_child)..branch.children_end() {
        spec k = child - branch.first_child

        invariant passes == demand.later(at, k - 1), passing_cost == demand.passing(costs, at, k)
        invariant has_ends(demand, ends, child), has_passed(demand, before, loads, at, k)

        proof {
          demand.child_is(at, k)
          demand.arrivals(at, k)
          child_is_ready(demand, before, costs, at, k)
        }

        below = outline.nodes[child].branch
        passing_cost += passes * (if below == 0 { 1 } else { loads[below].scan_cost })
        if below != 0 { passes += replace(edit loads[below].scans, passes) }
        spec waiting = ends
        while ends.last() is some(end) and end == child {
          invariant ends.is_prefix_of(waiting),
            passes + ends.count(node => node == child) == demand.later(at, k - 1)

          ends.pop()
          passes += 1
        }

        proof ends_taken(demand, waiting, ends, child)
      }

      (loads[at].scans, loads[at].passing_cost) = (passes, passing_cost)
      steps += passes + passing_cost
      if at > 0 { loads[branch.parent].scans += passes }
      prove has_counted_one(demand, before, loads, costs, at)
    } else {
      proof none_arrives(demand, loads, costs, ends, at)
    }

    proof counted_one(demand, before, loads, costs, at)

    // The costs already count the nodes below the children.
    loads[at].early_cost += branch.child_count - 1
    if at > 0 {
      proof demand.branch_is(at)
      descendants = loads[at].scan_cost + branch.child_count
      loads[at].scan_cost = descendants + 1
      loads[branch.parent].scan_cost += descendants
      loads[branch.parent].early_cost += descendants * u32(Int(not is_last_child(branches, at)))
    }

    proof measured_one(demand, before, loads, costs, at)

    spec costs = with_cost(costs, at, loads[at].scan_cost)
  }

  spec measured = loads
  loads[0].scans = 0
  for at in 1..branches.size {
    invariant every b, load in loads {
      load == Load { ..measured[b], scans: if b < at { load.scans } else { measured[b].scans } }
    }

    invariant every c in 0..at { is_balanced(demand, loads, bare, c, 0) }

    prove every c in 1..branches.size { demand.parent(c) < c }
    loads[at].scans += loads[branches[at].parent].scans
  }

  prove has_costs(demand, loads, costs)
  Traffic { branches, loads, steps, demand: known, costs: proof_only(costs) }
}

// Goes from no shortcuts to these, whether or not any lookup uses them.
internal fn Traffic.adopt(edit self, shortcuts: [Shortcuts]) {
  require shortcuts.size == @branches.size
  require every b, own in shortcuts { not own.has_table or @branches[b].child_count > 1 }

  spec bare = no_shortcuts(shortcuts.size)
  proved require @is_right(bare)
  claim @demand == old @demand, @is_right(shortcuts)

  // After this, a branch's `scans` is the number of lookups that go to a later sibling.
  spec plain = self
  for at in reverse 1..@loads.size {
    invariant @steps == @demand.lookups.size + @demand.total(@costs, bare, 0)
    invariant every b in 0..at { @scans(b) == plain.scans(b) }

    // The later branches have their new costs, which their parents' sums already count.
    invariant every b in at..@loads.size { b == 0 or @has_adopted(shortcuts, b) }

    proof @demand.branch_is(at)
    spec before = self
    parent = Int(@branches[at].parent)
    passes = @loads[at].scans - @loads[parent].scans
    prove passes == @demand.later(parent, @demand.index(at)) by {
      prove is_balanced(@demand, plain.loads, bare, at, 0)
    }

    fall = @loads[at].scan_cost - @cost_with(at, shortcuts[at])
    @costs = proof_only(@costs.with_item_at(at, @costs[at] - fall))
    @loads[at].scans = passes
    @loads[at].scan_cost -= fall
    if not is_last_child(@branches, at) { @loads[parent].early_cost -= fall }
    @loads[parent].passing_cost -= passes * fall
    @steps -= passes * fall
    proof @demand.one_falls(before.costs, at, fall, bare, 0)

    prove every b, load in @loads {
      has_sums(@demand, load, @costs, b) and (b < at or @has_adopted(shortcuts, b))
    } by {
      @demand.one_falls(before.costs, at, fall, bare, b)
      prove has_sums(@demand, before.loads[b], before.costs, b)
      prove b <= at or before.has_adopted(shortcuts, b)
    }
  }

  spec costed = self
  for at, own in shortcuts {
    invariant every b, load in @loads {
      load
        == Load { ..costed.loads[b], scans: if 0 < b < at { load.scans } else { costed.scans(b) } }
    }

    invariant every c in 0..at { is_balanced(@demand, @loads, shortcuts, c, 0) }
    invariant @steps - @demand.total(@costs, bare, at) + @demand.total(@costs, shortcuts, at)
      == @demand.lookups.size + @demand.total(@costs, shortcuts, 0)

    prove has_sums(@demand, costed.loads[at], @costs, at),
      every c in 1..@loads.size { @demand.parent(c) < c }
    if own.has_table { @steps -= @loads[at].passing_cost }
    if at == 0 { continue }
    parent = Int(@branches[at].parent)
    if shortcuts[parent].has_table { @loads[at].scans = 0 }
    if not shortcuts[parent].has_table or is_last_child(@branches, at) {
      @loads[at].scans += @loads[parent].scans_inside(shortcuts[parent])
    }
  }
}

// What it would take to get past a branch with these shortcuts.
fn Traffic.cost_with(self, at: Int, own: Shortcuts) -> u32 {
  proved require @branches == @demand.outline.branches,
    has_costs(@demand, @loads, @costs),
    0 < at < @loads.size
  claim result == @demand.own_cost(@costs, at, own)

  proof {
    children_are(@branches, at)
    @demand.branch_is(at)
    if @demand.below(at, @demand.count(at) - 1) != 0 {
      only_the_last(@branches, @demand.below(at, @demand.count(at) - 1))
    }
  }

  if own.has_length { return 1 }
  (first, end) = (@branches[at].first_branch, @branches[at].branches_end)
  last = if first < end and is_last_child(@branches, end - 1) {
    @loads[end - 1].scan_cost
  } else {
    1
  }

  1 + last + if own.has_table { 0 } else { @loads[at].early_cost }
}

// Returns the position of the last node that a lookup reaches.
fn last_node(outline: Outline, path: [Int], demand: ProofOnly<Demand>) -> u32 {
  proved require demand.is_valid(), demand.outline == outline
  claim result == demand.end(path, 0)

  var node: u32 = 0, at: u32 = 0
  for done, index in path {
    invariant node == demand.node(at), demand.end(path[done..], at) == demand.end(path, 0)

    if not 0 <= index < outline.branches[at].child_count { break }
    proof demand.child_is(at, index)
    node = outline.branches[at].first_child + u32(index)
    at = outline.nodes[node].branch
    if at == 0 { break }
  }

  node
}

// The steps that one more shortcut would save a node that has these. It never rises as other
// shortcuts are added.
pub inline fn Traffic.saving(self, at: Int, shortcuts: Shortcuts, kind: ShortcutKind) -> Int {
  load = @loads[at]
  match kind {
    :length => load.scans * (Int(load.scan_cost) - 1)
    :table if shortcuts.has_table => 0
    :table => load.passing_cost + load.scans_inside(shortcuts) * load.early_cost
  }
}

// Those of a node's shortcuts that save any steps. Dropping the others changes nothing here.
pub fn Traffic.still_useful(self, at: Int, shortcuts: Shortcuts) -> Shortcuts {
  load = @loads[at]
  Shortcuts {
    has_length: shortcuts.has_length and load.scans > 0,
    has_table: shortcuts.has_table and (load.passing_cost > 0 or load.scans_inside(shortcuts) > 0),
  }
}

// Accounts for a new shortcut that saves some steps, which `shortcuts` doesn't have yet. Returns
// the nodes whose shortcuts may have stopped being useful.
internal fn Traffic.add(
  edit self,
  shortcuts: [Shortcuts],
  at: Int,
  kind: ShortcutKind,
) -> List<Int> {
  proved require @is_right(shortcuts),
    0 <= at < shortcuts.size,
    @would_save(at, shortcuts[at], kind)
  spec with_it = shortcuts.with_item_at(at, shortcuts[at].including(kind))
  claim @demand == old @demand, @is_right(with_it), result.has(at)
  claim every b, own in shortcuts {
    result.has(b) or own == Shortcuts {} or @scans(b) == (old self).scans(b)
  }

  after: ProofOnly<List<Shortcuts>> = proof_only(with_it)
  proof {
    @load_is(shortcuts, at)
    children_are(@branches, at)
    @demand.one_is_set(@costs, shortcuts, at, with_it[at], 0)
  }

  prove has_sums(@demand, @loads[at], @costs, at),
    is_current(@demand, @loads, @costs, shortcuts, at, 0)

  @steps -= @saving(at, shortcuts[at], kind)
  load = @loads[at]
  var runs = List<Run>()
  match kind {
    :length => {
      @lower_scan_costs(shortcuts, at, load.scan_cost - 1, after)
      runs.push(@scanned_children(at, shortcuts[at], load.scans))
    }
    :table => {
      if not shortcuts[at].has_length { @lower_scan_costs(shortcuts, at, load.early_cost, after) }
      for child in @branches[at].first_branch..@branches[at].branches_end {
        invariant every c in 0..@loads.size {
          owed(runs, c)
            == if @branches[at].first_branch <= c < child and not @demand.is_last(c) {
              @loads[c].scans
            } else {
              0
            }
        }

        proof { (old self).load_is(shortcuts, child) }

        if @loads[child].scans > 0 and not is_last_child(@branches, child) {
          runs.push(Run { start: child, end: child + 1, fall: @loads[child].scans })
        }
      }
    }
  }

  var affected: List<Int> = [at]

  // The runs hold just the scans that the new shortcut takes off this branch's children.
  prove every c in 0..@loads.size { is_balanced(@demand, @loads, with_it, c, owed(runs, c)) }

  @lower_scans(shortcuts, runs, edit affected, after)
  affected
}

// Makes a node with a new shortcut cheaper to get past, and each ancestor whose scan goes by it.
fn Traffic.lower_scan_costs(
  edit self,
  shortcuts: [Shortcuts],
  at: Int,
  fall: u32,
  after: ProofOnly<List<Shortcuts>>,
) {
  proved require @branches == @demand.outline.branches,
    has_costs(@demand, @loads, @costs),
    has_scans(@demand, @loads, shortcuts)
  proved require 0 <= at < shortcuts.size == after.size,
    after == shortcuts.with_item_at(at, after[at])
  proved require every b in 0..@loads.size {
    is_current(@demand, @loads, @costs, after, b, if b == at { Int(fall) } else { 0 })
  }

  spec new_total = (old @demand).total(old @costs, after, 0) - (old self).scans(at) * fall
  claim has_costs(@demand, @loads, @costs),
    has_same_scans(@loads, old @loads),
    @demand.total(@costs, after, 0) == new_total
  claim every b in 0..@loads.size { is_current(@demand, @loads, @costs, after, b, 0) }

  var child = at
  prove every b, load in @loads { load.scans >= 0 } by {
    scans_are_exact(@demand, @loads, shortcuts, b)
  }

  // Nothing scans the root, or a child that its parent's table jumps over.
  while @loads[child].scans > 0 {
    invariant 0 <= child <= at,
      has_costs(@demand, @loads, @costs),
      has_same_scans(@loads, old @loads)
    invariant @demand.total(@costs, after, 0) - @loads[child].scans * fall == new_total

    // Only the child's cost is out of date, and it's too high by `fall`.
    invariant every b in 0..@loads.size {
      is_current(@demand, @loads, @costs, after, b, if b == child { Int(fall) } else { 0 })
    }

    prove is_balanced(@demand, old @loads, shortcuts, child, 0),
      is_current(@demand, @loads, @costs, after, child, fall)
    proof {
      @demand.branch_is(child)
      @demand.between_is_positive(@costs, child, 0, @demand.count(child) - 1)
    }

    spec before = self
    @costs = proof_only(@costs.with_item_at(child, @costs[child] - fall))
    @loads[child].scan_cost -= fall
    parent = Int(@branches[child].parent)
    if not is_last_child(@branches, child) {
      passes = @loads[child].scans - @loads[parent].scans_inside(shortcuts[parent])
      prove passes == @demand.later(parent, @demand.index(child))
      @loads[parent].early_cost -= fall
      @loads[parent].passing_cost -= passes * fall
    }

    proof @demand.one_falls(before.costs, child, fall, after, 0)
    prove every b, load in @loads {
      has_sums(@demand, load, @costs, b)
        and is_current(
          @demand,
          @loads,
          @costs,
          after,
          b,
          if b == parent and not shortcuts[parent].has_length { Int(fall) } else { 0 },
        )
    } by {
      @demand.one_falls(before.costs, child, fall, after, b)
      prove has_sums(@demand, before.loads[b], before.costs, b)
      prove is_current(
        @demand,
        before.loads,
        before.costs,
        after,
        b,
        if b == child { Int(fall) } else { 0 },
      )
    }

    if shortcuts[parent].has_length { break }
    child = parent
  }
}

// Branches that are side by side, and the scans that each of them has lost.
type Run { start: u32, end: u32, fall: Int }

// Takes the lost scans off some branches, and off all that those scans went by below them. Lists
// the ones that have shortcuts in `affected`.
fn Traffic.lower_scans(
  edit self,
  shortcuts: [Shortcuts],
  take runs: List<Run>,
  edit affected: List<Int>,
  after: ProofOnly<List<Shortcuts>>,
) {
  // The first that's affected has just gained a shortcut, which only `after` has.
  spec changed = (old affected).first() else 0
  proved require @demand.is_valid(), @branches == @demand.outline.branches, affected.size == 1
  proved require 0 <= changed < shortcuts.size,
    shortcuts.size == @branches.size == @loads.size == after.size
  proved require after == shortcuts.with_item_at(changed, after[changed]),
    are_below(runs, changed, @loads.size)
  proved require every c in 0..@loads.size { is_balanced(@demand, @loads, after, c, owed(runs, c)) }
  claim has_fewer_scans(@loads, old @loads),
    has_scans(@demand, @loads, after),
    affected.has(changed)
  claim every b, own in shortcuts {
    affected.has(b) or own == Shortcuts {} or @scans(b) == (old self).scans(b)
  }

  while runs.pop() is some(Run { start, end, fall }) {
    invariant has_fewer_scans(@loads, old @loads),
      are_below(runs, changed, @loads.size),
      affected.has(changed)
    invariant every c in 0..@loads.size { is_balanced(@demand, @loads, after, c, owed(runs, c)) }

    if start == end { continue }

    // The children of neighbors are side by side too, so only a shortcut splits the run below.
    var next_start = @branches[start].first_branch
    for at in start..end {
      invariant has_fewer_scans(@loads, old @loads),
        are_below(runs, changed, @loads.size),
        affected.has(changed)
      invariant changed < next_start <= first_below(@branches, at) <= @loads.size
      invariant every c in 0..@loads.size {
        ahead = (if at <= c < end { fall } else { 0 })
          + if next_start <= c < first_below(@branches, at) { fall } else { 0 }
        is_balanced(@demand, @loads, after, c, owed(runs, c) + ahead)
      }

      proof children_are(@branches, at)
      @loads[at].scans -= fall
      if not (shortcuts[at].has_length | shortcuts[at].has_table) { continue }
      affected.push(at)
      runs.push(Run { start: next_start, end: @branches[at].first_branch, fall })
      runs.push(@scanned_children(at, shortcuts[at], fall))
      next_start = @branches[at].branches_end
    }

    proof children_are(@branches, end - 1)
    runs.push(Run { start: next_start, end: @branches[end - 1].branches_end, fall })
  }
}

// The branches among a node's children that a scan of it goes by.
fn Traffic.scanned_children(self, at: Int, shortcuts: Shortcuts, fall: Int) -> Run {
  proved require @demand.is_valid(), @branches == @demand.outline.branches
  claim result.fall == fall, at < result.start <= result.end <= @branches.size
  claim every c in 1..@branches.size {
    (result.start <= c < result.end) == (@demand.parent(c) == at and @demand.goes_by(c, shortcuts))
  }

  (first, end) = (@branches[at].first_branch, @branches[at].branches_end)

  start = if shortcuts.has_length or first == end {
    end
  } else if shortcuts.has_table {
    if is_last_child(@branches, end - 1) { end - 1 } else { end }
  } else {
    first
  }

  Run { start, end, fall }
}

// The scans of a node that have to go on into its children.
fn Load.scans_inside(self, shortcuts: Shortcuts) -> Int {
  if shortcuts.has_length { 0 } else { @scans }
}
