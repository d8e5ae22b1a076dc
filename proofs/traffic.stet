// What a Traffic keeps true, and why that makes its count of steps exact.
part of traffic

// Whether each load's sums are those of the costs, some of which may be out of date.
spec fn has_costs(demand: Demand, loads: [Load], costs: [Int]) -> Bool {
  demand.is_valid()
    and loads.size == demand.size()
    and costs.size == loads.size
    and are_positive(costs)
    and every b, load in loads { has_sums(demand, load, costs, b) }
}

spec fn has_sums(demand: Demand, load: Load, costs: [Int], b: Int) -> Bool {
  (b == 0 or costs.get(b) == Int(load.scan_cost))
    and load.early_cost == demand.early(costs, b)
    and load.passing_cost == demand.passing(costs, b, 0)
}

// Whether a branch's scans, less some that are about to be taken off, follow from its parent's.
spec fn is_balanced(
  demand: Demand,
  loads: [Load],
  shortcuts: [Shortcuts],
  c: Int,
  owed: Int,
) -> Bool {
  parent = demand.parent(c)
  (loads.get(c)?.scans else 0) - owed
    == if c == 0 {
      0
    } else {
      demand.inflow(c, chosen(shortcuts, parent), loads.get(parent)?.scans else 0)
    }
}

spec fn has_scans(demand: Demand, loads: [Load], shortcuts: [Shortcuts]) -> Bool {
  shortcuts.size == loads.size
    and every c in 0..loads.size { is_balanced(demand, loads, shortcuts, c, 0) }
}

// Whether a branch's cost is up to date, if it's scanned, once `fall` has been taken off.
spec fn is_current(
  demand: Demand,
  loads: [Load],
  costs: [Int],
  shortcuts: [Shortcuts],
  b: Int,
  fall: Int,
) -> Bool {
  (loads.get(b)?.scans else 0) <= 0
    or (costs.get(b) else 0) - fall == demand.own_cost(costs, b, chosen(shortcuts, b))
}

pub spec fn Traffic.is_right(self, shortcuts: [Shortcuts]) -> Bool {
  opaque

  claim if result {
    @demand.is_valid()
      and @branches == @demand.outline.branches
      and shortcuts.size == @branches.size
      and @loads.size == @branches.size
  }

  @branches == @demand.outline.branches
    and has_costs(@demand, @loads, @costs)
    and has_scans(@demand, @loads, shortcuts)
    and (every b in 0..@loads.size { is_current(@demand, @loads, @costs, shortcuts, b, 0) })
    and (every b, own in shortcuts { not own.has_table or @demand.count(b) > 1 })
    and @steps == @demand.lookups.size + @demand.total(@costs, shortcuts, 0)
}

pub spec fn Traffic.scans(self, b: Int) -> Int { @loads.get(b)?.scans else 0 }

// Whether some lookup uses each of these shortcuts of a branch.
pub spec fn Traffic.uses(self, b: Int, own: Shortcuts) -> Bool { @demand.uses(b, own, @scans(b)) }

// Those of them that a lookup uses.
pub spec fn Traffic.used(self, b: Int, own: Shortcuts) -> Shortcuts {
  Shortcuts {
    has_length: own.has_length and @scans(b) > 0,
    has_table: own.has_table
      and (@demand.later(b, 0) > 0 or (not own.has_length and @scans(b) > 0)),
  }
}

pub spec fn Traffic.would_save(self, b: Int, own: Shortcuts, kind: ShortcutKind) -> Bool {
  match kind {
    :length => not own.has_length and @scans(b) > 0
    :table => not own.has_table
      and @demand.count(b) > 1
      and (@demand.later(b, 0) > 0 or (not own.has_length and @scans(b) > 0))
  }
}

proof fn scans_are_exact(demand: Demand, loads: [Load], shortcuts: [Shortcuts], c: Int) {
  require demand.is_valid(),
    has_scans(demand, loads, shortcuts),
    0 <= c < loads.size == demand.size()
  decreases c

  claim loads[c].scans == demand.scans(shortcuts, c)

  if c > 0 { scans_are_exact(demand, loads, shortcuts, demand.parent(c)) }
}

// What one load says.
pub proof fn Traffic.load_is(self, shortcuts: [Shortcuts], b: Int) {
  require @is_right(shortcuts), 0 <= b < shortcuts.size

  (load, own) = (@loads[b], shortcuts[b])
  claim load.scans == @demand.scans(shortcuts, b), b > 0 or load.scans == 0
  claim load.passing_cost >= 0, (load.passing_cost > 0) == (@demand.later(b, 0) > 0)
  claim (load.early_cost > 0) == (@demand.count(b) > 1), not own.has_table or @demand.count(b) > 1
  claim if load.scans > 0 {
    load.scan_cost >= 1 and (load.scan_cost == 1) == own.has_length
  }

  prove has_sums(@demand, load, @costs, b), is_current(@demand, @loads, @costs, shortcuts, b, 0)
  @demand.between_is_positive(@costs, b, 0, @demand.count(b) - 1)
}

// Nothing scans a child that its parent's table jumps over.
pub proof fn Traffic.is_jumped_over(self, shortcuts: [Shortcuts], c: Int) {
  require @is_right(shortcuts), 0 < c < shortcuts.size

  claim if chosen(shortcuts, @branches[c].parent).has_table and not is_last_child(@branches, c) {
    @scans(c) == 0
  }
}

pub proof fn Traffic.drops_unused(self, shortcuts: [Shortcuts], at: Int, kept: Shortcuts) {
  require @is_right(shortcuts), 0 <= at < shortcuts.size
  require @used(at, shortcuts[at]).is_within(kept), kept.is_within(shortcuts[at])

  after = shortcuts.with_item_at(at, kept)
  claim @is_right(after), if kept == @used(at, shortcuts[at]) { @uses(at, kept) }

  @load_is(shortcuts, at)
  prove every c in 0..@loads.size { is_balanced(@demand, @loads, after, c, 0) } by {
    prove is_balanced(@demand, @loads, shortcuts, c, 0)
  }
}

// The scans that some runs still have to take off a branch.
spec fn owed(runs: [Run], c: Int) -> Int { runs.sum(run => run.takes_off(c)) }

spec fn Run.takes_off(self, c: Int) -> Int {
  if @start <= c < @end { @fall } else { 0 }
}

spec fn are_below(runs: [Run], at: Int, size: Int) -> Bool {
  every run in runs { at < run.start <= run.end <= size and run.fall >= 0 }
}

// Where the children of the branches from this one on start.
spec fn first_below(branches: [Branch], b: Int) -> Int {
  branches.get(b)?.first_branch else branches.size
}

proof fn children_are(branches: [Branch], b: Int) {
  require is_ordered(branches), 0 <= b < branches.size

  claim b < branches[b].first_branch <= branches[b].branches_end <= branches.size
  claim first_below(branches, b + 1) == branches[b].branches_end
  claim every c in 1..branches.size {
    (branches[c].parent == b) == (branches[b].first_branch <= c < branches[b].branches_end)
  }
}

// Whether the loads differ only in their scans, none of which has risen.
spec fn has_fewer_scans(after: [Load], before: [Load]) -> Bool {
  after.size == before.size and every b, load in after {
    load.scans <= before[b].scans and load == Load { ..before[b], scans: load.scans }
  }
}

spec fn has_same_scans(after: [Load], before: [Load]) -> Bool {
  after.size == before.size and every b, load in after { load.scans == before[b].scans }
}

// The costs that matter are the real ones, so the steps are too.
proof fn Traffic.cost_is_real(self, packing: Packing, b: Int) {
  require @is_right(packing.shortcuts), is_for(@demand, packing), 0 < b < @loads.size
  decreases (@loads.size - b, @demand.count(b) + 1)

  claim if @scans(b) > 0 { @costs[b] == costs_in(packing)[b] }

  if @scans(b) > 0 {
    cost_is_exact(@demand, packing, b)
    @sums_are_real(packing, b, 0)
    @sums_are_real(packing, b, @demand.count(b) - 1)
  }
}

proof fn Traffic.sums_are_real(self, packing: Packing, b: Int, k: Int) {
  require @is_right(packing.shortcuts),
    is_for(@demand, packing),
    0 <= b < @loads.size,
    0 <= k <= @demand.count(b)
  decreases (@loads.size - b, @demand.count(b) - k)

  (own, real, last) = (packing.shortcuts[b], costs_in(packing), @demand.count(b) - 1)
  is_scanned_inside = @scans(b) > 0 and not own.has_length
  claim if is_scanned_inside and k == last {
    @demand.cost(@costs, b, k) == @demand.cost(real, b, k)
  }

  claim if is_scanned_inside and not own.has_table {
    @demand.between(@costs, b, k, last) == @demand.between(real, b, k, last)
  }

  claim own.has_table or @demand.passing(@costs, b, k) == @demand.passing(real, b, k)

  if k <= last {
    @sums_are_real(packing, b, k + 1)
    @demand.child_is(b, k)
    @load_is(packing.shortcuts, b)
    c = @demand.below(b, k)
    if c != 0 {
      prove is_balanced(@demand, @loads, packing.shortcuts, c, 0)
      @cost_is_real(packing, c)
    }
  }
}

proof fn Traffic.total_is_real(self, packing: Packing, b: Int) {
  require @is_right(packing.shortcuts), is_for(@demand, packing), 0 <= b
  decreases @loads.size - b

  claim @demand.total(@costs, packing.shortcuts, b)
    == @demand.total(costs_in(packing), packing.shortcuts, b)

  if b < @loads.size {
    @sums_are_real(packing, b, 0)
    @total_is_real(packing, b + 1)
  }
}

pub proof fn Traffic.steps_are_real(self, packing: Packing) {
  require @is_right(packing.shortcuts), is_for(@demand, packing)

  claim @steps == packing.branch(0).total_steps(@demand.lookups)

  @total_is_real(packing, 0)
  steps_add_up(@demand, packing)
}

pub proof fn Traffic.uses_all(self, shortcuts: [Shortcuts]) {
  require @is_right(shortcuts), every b, own in shortcuts { @uses(b, own) }

  claim @demand.uses_all(shortcuts)

  prove every b in 0..shortcuts.size { @scans(b) == @demand.scans(shortcuts, b) }
}

// Whether the first pass of `adopt` is done with a branch.
spec fn Traffic.has_adopted(self, shortcuts: [Shortcuts], b: Int) -> Bool {
  @scans(b) == @demand.later(@demand.parent(b), @demand.index(b))
    and (@costs.get(b) else 0) == @demand.own_cost(@costs, b, chosen(shortcuts, b))
}

pub proof fn Traffic.starts_plain(self, plain: Packing) {
  require @is_right(no_shortcuts(@demand.size())), is_for(@demand, plain), plain.shortcuts == []

  claim @steps == plain.branch(0).total_steps(@demand.lookups)

  @steps_are_real(Packing { ..plain, shortcuts: no_shortcuts(@demand.size()) })
  Packing { ..plain, shortcuts: no_shortcuts(@demand.size()) }.is_plain()
}
