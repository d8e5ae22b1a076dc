// What `Traffic.new` keeps true, as it goes up from the leaves. The branches from `at` on are done.
part of traffic

pub spec fn no_shortcuts(size: Int) -> List<Shortcuts> {
  claim result.size == max(size, 0), every own in result { own == Shortcuts {} }

  if size <= 0 { [] } else { no_shortcuts(size - 1) + [Shortcuts {}] }
}

spec fn is_rising(ends: [u32]) -> Bool {
  every high in 0..ends.size {
    every low in 0..high { ends[low] <= ends[high] }
  }
}

// Whether these are the ends of the lookups that end before `limit`, in order.
spec fn has_ends(demand: Demand, ends: [u32], limit: Int) -> Bool {
  opaque

  is_rising(ends)
    and (every end in ends { end < limit })
    and every n in 0..limit { ends.count(end => end == n) == demand.ending(n) }
}

spec fn counts_ends(demand: Demand, ends: [u32]) -> Bool {
  limit = demand.first_child(demand.size() - 1) + demand.count(demand.size() - 1)
  (every end in ends { end < limit })
    and every n in 0..limit { ends.count(end => end == n) == demand.ending(n) }
}

proof fn are_the_ends(demand: Demand, ends: [u32]) {
  require demand.is_valid(),
    ends.size == demand.lookups.size,
    every k, end in ends { end == demand.end(demand.lookups[k], 0) }

  claim counts_ends(demand, ends)

  limit = demand.first_child(demand.size() - 1) + demand.count(demand.size() - 1)
  prove every k, end in ends { end < limit } by { demand.goes_on(demand.lookups[k], 0) }
}

proof fn ends_taken(demand: Demand, before: [u32], after: [u32], n: Int) {
  require has_ends(demand, before, n + 1),
    after.is_prefix_of(before),
    after.size == 0 or after[after.size - 1] != n
  require every place in after.size..before.size { before[place] == n }

  claim has_ends(demand, after, n), after.count(end => end == n) == 0
}

spec fn scans_of(loads: [Load], b: Int) -> Int { loads.get(b)?.scans else 0 }

spec fn is_counted(demand: Demand, loads: [Load], at: Int, b: Int) -> Bool {
  parent = demand.parent(b)
  if b < at { return scans_of(loads, b) >= 0 }
  if b > 0 and parent >= at {
    return scans_of(loads, b) == demand.later(parent, demand.index(b))
  }

  scans_of(loads, b) == demand.later(b, -1) and scans_of(loads, b) <= scans_of(loads, parent)
}

spec fn has_counted(demand: Demand, loads: [Load], at: Int) -> Bool {
  opaque

  every b in 0..loads.size { is_counted(demand, loads, at, b) }
}

spec fn is_measured(demand: Demand, loads: [Load], costs: [Int], at: Int, b: Int) -> Bool {
  load = loads.get(b) else return false
  cost = costs.get(b) else return false
  if b >= at {
    return has_sums(demand, load, costs, b)
      and (b == 0 or cost == demand.own_cost(costs, b, Shortcuts {}))
  }

  count = demand.count(b)
  cost == 1
    and load.passing_cost == 0
    and load.early_cost + count - 1 == demand.early(costs, b)
    and load.scan_cost + count == demand.early(costs, b) + demand.cost(costs, b, count - 1)
}

spec fn has_measured(demand: Demand, loads: [Load], costs: [Int], at: Int) -> Bool {
  opaque

  claim if result { loads.size == demand.size() and costs.size == loads.size }

  loads.size == demand.size()
    and costs.size == loads.size
    and are_positive(costs)
    and every b in 0..loads.size { is_measured(demand, loads, costs, at, b) }
}

proof fn start_counting(demand: Demand, loads: [Load], costs: [Int]) {
  require demand.is_valid(), loads.size == demand.size(), costs.size == loads.size
  require every load in loads { load == Load {} }
  require every cost in costs { cost == 1 }

  claim has_counted(demand, loads, loads.size), has_measured(demand, loads, costs, loads.size)
}

proof fn child_is_ready(demand: Demand, loads: [Load], costs: [Int], b: Int, k: Int) {
  require demand.is_valid(),
    has_counted(demand, loads, b + 1),
    has_measured(demand, loads, costs, b + 1),
    0 <= k < demand.count(b)

  c = demand.below(b, k)
  claim c == 0
    or (loads[c].scan_cost == costs[c] and loads[c].scans == demand.later(c, -1) <= loads[b].scans)
}

// Whether the branch's children from this one on have been given their passes.
spec fn has_passed(demand: Demand, before: [Load], after: [Load], b: Int, k: Int) -> Bool {
  after.size == before.size and every c, load in after {
    is_done = c > 0 and demand.parent(c) == b and demand.index(c) >= k
    load == Load { ..before[c], scans: load.scans }
      and load.scans == if is_done { demand.later(b, demand.index(c)) } else { before[c].scans }
  }
}

spec fn has_counted_one(
  demand: Demand,
  before: [Load],
  after: [Load],
  costs: [Int],
  b: Int,
) -> Bool {
  after.size == before.size and every c, load in after {
    scans = if c == b {
      demand.later(b, -1)
    } else if c > 0 and demand.parent(c) == b {
      demand.later(b, demand.index(c))
    } else if c == demand.parent(b) {
      before[c].scans + demand.later(b, -1)
    } else {
      before[c].scans
    }

    load.scans == scans
      and load.scan_cost == before[c].scan_cost
      and load.early_cost == before[c].early_cost
      and load.passing_cost
        == if c == b { demand.passing(costs, b, 0) } else { before[c].passing_cost }
  }
}

proof fn none_goes_later(demand: Demand, loads: [Load], costs: [Int], ends: [u32], b: Int, k: Int) {
  require demand.is_valid(),
    has_counted(demand, loads, b + 1),
    has_measured(demand, loads, costs, b + 1)
  require has_ends(demand, ends, demand.first_child(b) + demand.count(b)), 0 <= k <= demand.count(b)
  require scans_of(loads, b) <= 0, every end in ends { end < demand.first_child(b) }
  decreases demand.count(b) - k

  claim demand.later(b, k - 1) == 0

  if k < demand.count(b) {
    none_goes_later(demand, loads, costs, ends, b, k + 1)
    demand.arrivals(b, k)
  }
}

proof fn none_arrives(demand: Demand, loads: [Load], costs: [Int], ends: [u32], b: Int) {
  require demand.is_valid(),
    has_counted(demand, loads, b + 1),
    has_measured(demand, loads, costs, b + 1)
  require 0 <= b < loads.size, has_ends(demand, ends, demand.first_child(b) + demand.count(b))
  require loads[b].scans <= 0, (ends.last() else 0) < demand.first_child(b)

  claim demand.later(b, -1) == 0, demand.passing(costs, b, 0) == 0
  claim has_counted_one(demand, loads, loads, costs, b),
    has_ends(demand, ends, demand.first_child(b))

  none_goes_later(demand, loads, costs, ends, b, 0)
  demand.passing_is_positive(costs, b, 0)
  prove every c in 1..loads.size {
    if demand.parent(c) == b {
      loads[c].scans == 0 and demand.later(b, demand.index(c)) == 0
    }
  } by {
    demand.branch_is(c)
  }
}

proof fn counted_one(demand: Demand, before: [Load], after: [Load], costs: [Int], at: Int) {
  require demand.is_valid(),
    0 <= at < before.size == demand.size(),
    has_counted(demand, before, at + 1)
  require has_counted_one(demand, before, after, costs, at)

  claim has_counted(demand, after, at)

  if at > 0 { demand.branch_is(at) }
  prove every b in 0..after.size { is_counted(demand, after, at, b) } by {
    prove is_counted(demand, before, at + 1, b),
      is_counted(demand, before, at + 1, demand.parent(at))
    if b > 0 { demand.branch_is(b) }
  }
}

spec fn with_cost(costs: [Int], b: Int, cost: Int) -> List<Int> {
  if 0 < b < costs.size { costs.with_item_at(b, cost) } else { costs }
}

spec fn has_measured_one(
  demand: Demand,
  before: [Load],
  after: [Load],
  costs: [Int],
  at: Int,
) -> Bool {
  descendants = (before.get(at)?.scan_cost else 0) + demand.count(at)
  after.size == before.size and every b, load in after {
    was = before[b]
    if b == at {
      load.early_cost == was.early_cost + demand.count(at) - 1
        and load.passing_cost == demand.passing(costs, at, 0)
        and (at == 0 or load.scan_cost == descendants + 1)
    } else {
      gain = if b == demand.parent(at) { descendants } else { 0 }
      load.passing_cost == was.passing_cost
        and load.scan_cost == was.scan_cost + gain
        and load.early_cost == was.early_cost + if demand.is_last(at) { 0 } else { gain }
    }
  }
}

proof fn measured_one(demand: Demand, before: [Load], after: [Load], costs: [Int], at: Int) {
  require demand.is_valid(), has_measured(demand, before, costs, at + 1), 0 <= at < before.size
  require has_measured_one(demand, before, after, costs, at)

  (next, bare) = (with_cost(costs, at, after[at].scan_cost), no_shortcuts(costs.size))
  claim has_measured(demand, after, next, at),
    demand.total(next, bare, at) == demand.total(costs, bare, at)

  prove is_measured(demand, before, costs, at + 1, at)
  fall = 1 - Int(after[at].scan_cost)
  if at > 0 {
    demand.branch_is(at)
    demand.one_falls(costs, at, fall, bare, at)
  }

  prove every b in 0..after.size { is_measured(demand, after, next, at, b) } by {
    if at > 0 { demand.one_falls(costs, at, fall, bare, b) }
  }
}
