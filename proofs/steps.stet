// The totals in demand.stet are the steps that the lookups really take.
import ../tree { Packing }
import ./demand { Demand, are_positive, chosen }

pub spec fn costs_in(packing: Packing) -> List<Int> {
  opaque

  claim result.size == packing.outline.branches.size, are_positive(result)

  range_list(0, packing.outline.branches.size).map(b => packing.branch(b).steps_to_pass())
}

pub spec fn is_for(demand: Demand, packing: Packing) -> Bool {
  packing.is_valid() and demand.is_valid() and demand.outline == packing.outline
}

proof fn child_cost(demand: Demand, packing: Packing, b: Int, k: Int) {
  require is_for(demand, packing), 0 <= k < demand.count(b)

  (top, c) = (packing.branch(b), demand.below(b, k))
  claim top.children.size == demand.count(b)
  claim if c == 0 {
    top.children[k].children.is_empty()
  } else {
    top.children[k] == packing.branch(c)
  }

  claim top.children[k].steps_to_pass() == demand.cost(costs_in(packing), b, k)

  packing.branch_is(b)
}

proof fn children_cost(demand: Demand, packing: Packing, b: Int, start: Int, end: Int) {
  require is_for(demand, packing),
    0 <= start <= end <= demand.count(b) == packing.branch(b).children.size
  decreases end - start

  claim packing.branch(b).children[start..end].sum(child => child.steps_to_pass())
    == demand.between(costs_in(packing), b, start, end)

  if start < end {
    child_cost(demand, packing, b, start)
    children_cost(demand, packing, b, start + 1, end)
  }
}

pub proof fn cost_is_exact(demand: Demand, packing: Packing, b: Int) {
  require is_for(demand, packing), 0 < b < demand.size()

  claim costs_in(packing)[b] == demand.own_cost(costs_in(packing), b, chosen(packing.shortcuts, b))

  packing.branch_is(b)
  child_cost(demand, packing, b, demand.count(b) - 1)
  children_cost(demand, packing, b, 0, demand.count(b) - 1)
}

// The steps from a branch to one of its children.
spec fn hop(demand: Demand, packing: Packing, b: Int, k: Int) -> Int {
  if k < 0 { return 0 }
  1
    + if chosen(packing.shortcuts, b).has_table {
      0
    } else {
      demand.between(costs_in(packing), b, 0, k)
    }
}

// The hops that a lookup from `at` makes, at the branches from `b` on.
spec fn hops(demand: Demand, packing: Packing, path: [Int], at: Int, b: Int) -> Int {
  decreases demand.size() - b

  if b >= demand.size() { return 0 }
  hop(demand, packing, b, demand.picks(path, at, b)) + hops(demand, packing, path, at, b + 1)
}

proof fn first_hop(demand: Demand, packing: Packing, path: [Int], at: Int, b: Int) {
  require 0 <= at < demand.size()
  decreases demand.size() - b

  k = demand.picks(path, at, at)
  first = if b <= at { hop(demand, packing, at, k) } else { 0 }
  claim hops(demand, packing, path, at, b)
    == first
      + if k < 0 or demand.below(at, k) == 0 {
        0
      } else {
        hops(demand, packing, path[1..], demand.below(at, k), b)
      }

  if b < demand.size() { first_hop(demand, packing, path, at, b + 1) }
}

proof fn steps_are_hops(demand: Demand, packing: Packing, path: [Int], at: Int) {
  require is_for(demand, packing), 0 <= at < demand.size()
  decreases path.size

  claim packing.branch(at).steps(path) == 1 + hops(demand, packing, path, at, 0)

  packing.branch_is(at)
  first_hop(demand, packing, path, at, 0)
  k = demand.picks(path, at, at)
  if k >= 0 {
    child_cost(demand, packing, at, k)
    children_cost(demand, packing, at, 0, k)
    if demand.below(at, k) != 0 {
      steps_are_hops(demand, packing, path[1..], demand.below(at, k))
    }
  }
}

proof fn passes_add_up(demand: Demand, costs: [Int], paths: [List<Int>], b: Int, k: Int) {
  decreases paths.size

  claim paths.sum(path => demand.between(costs, b, k, demand.picks(path, 0, b)))
    == paths.count(path => demand.picks(path, 0, b) > k) * demand.cost(costs, b, k)
      + paths.sum(path => demand.between(costs, b, k + 1, demand.picks(path, 0, b)))

  if paths.size > 0 { passes_add_up(demand, costs, paths[..paths.size - 1], b, k) }
}

proof fn passing_adds_up(demand: Demand, costs: [Int], b: Int, k: Int) {
  decreases demand.count(b) - k

  claim demand.lookups.sum(path => demand.between(costs, b, k, demand.picks(path, 0, b)))
    == demand.passing(costs, b, k)

  if k < demand.count(b) {
    passes_add_up(demand, costs, demand.lookups, b, k)
    passing_adds_up(demand, costs, b, k + 1)
  }
}

proof fn one_branch_adds_up(demand: Demand, packing: Packing, paths: [List<Int>], b: Int) {
  decreases paths.size

  passing = if chosen(packing.shortcuts, b).has_table {
    0
  } else {
    paths.sum(path => demand.between(costs_in(packing), b, 0, demand.picks(path, 0, b)))
  }

  claim if b < demand.size() {
    paths.sum(path => hops(demand, packing, path, 0, b))
      == paths.count(path => demand.picks(path, 0, b) > -1)
        + passing
        + paths.sum(path => hops(demand, packing, path, 0, b + 1))
  }

  if paths.size > 0 {
    one_branch_adds_up(demand, packing, paths[..paths.size - 1], b)
  }
}

proof fn hops_add_up(demand: Demand, packing: Packing, b: Int) {
  decreases demand.size() - b

  claim demand.lookups.sum(path => hops(demand, packing, path, 0, b))
    == demand.total(costs_in(packing), packing.shortcuts, b)

  if b < demand.size() {
    one_branch_adds_up(demand, packing, demand.lookups, b)
    passing_adds_up(demand, costs_in(packing), b, 0)
    hops_add_up(demand, packing, b + 1)
  }
}

pub proof fn steps_add_up(demand: Demand, packing: Packing) {
  require is_for(demand, packing)

  claim packing.branch(0).total_steps(demand.lookups)
    == demand.lookups.size + demand.total(costs_in(packing), packing.shortcuts, 0)

  hops_add_up(demand, packing, 0)
  prove every path in demand.lookups {
    packing.branch(0).steps(path) == 1 + hops(demand, packing, path, 0, 0)
  } by {
    steps_are_hops(demand, packing, path, 0)
  }
}
