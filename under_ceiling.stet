// Spends what's left of a budget on the samples, once some shortcuts meet a ceiling.
//
// A purchase can leave a shortcut that the ceiling needed with nothing to do, but it takes a pass
// over the whole tree to find out. So this goes in rounds. Each buys what it can, keeping all that
// it started with, and then takes back whatever neither the samples nor the ceiling need.
part of planner

// How fast a round's loan grows while it's repaid, and shrinks while it isn't.
const loan_ratio = 4

// The rounds may do as much work as this many passes over a tree of a million nodes, or over the
// whole of a larger one. That takes up to about two seconds. It's counted, and not timed, so that
// the same inputs always give the same bytes.
const usual_passes = 40
const large_tree = 1_000_000

// In a deep tree, finding an offer's full price takes as long as a pass does for this many nodes.
const nodes_for_each_walk = 32

type Ceiling {
  outline: read Outline,
  steps: Int,
  most_passes: Int,
  // Those of each branch's shortcuts that stay until the round ends. They meet the ceiling.
  pinned: List<Shortcuts>,
}

// Allows some purchases beyond the budget, if each would have fitted alone before the round began.
// Together they may widen a number, but that's undone if they're repaid.
type Loan { before: read Planner, purchases: Int }

// The shortcuts that meet a ceiling take this many bytes, which is over the budget.
pub data OverBudget { price: Int }

// Like `plan`, but it starts from shortcuts that meet a ceiling, and goes on meeting it.
internal fn plan_under_ceiling(
  outline: Outline,
  extents: [Extent],
  lookups: [List<Int>],
  budget: Int,
  ceiling: Int,
  take pinned: List<Shortcuts>,
  tree: ProofOnly<Tree>,
  most_passes: Int = usual_passes,
) -> Plan fails OverBudget {
  spec plain = plain_packing(tree, outline)
  spec price = Growth { branches: outline.branches, extents, shortcuts: old pinned }.of(0, 1)
  proved require plain.is_valid(), plain.has_extents(extents), pinned.size == extents.size
  proved require outline.branches[0].child_count > 0
  claim if price <= budget {
    succeeds and result.is_exact(plain, lookups, budget)
  } else {
    fails OverBudget(over) and over.price == price
  }

  claim if succeeds {
    all_help(Packing { ..plain, shortcuts: result.shortcuts }, lookups, ceiling)
  }

  proof Demand { outline, lookups }.is_for(tree)
  var ledger = Ledger(outline.branches, extents)
  ledger.adopt(pinned, extents)
  if ledger.added_bytes > budget { fail OverBudget { price: ledger.added_bytes } }

  var traffic = Traffic(outline, lookups)
  plain_steps = traffic.steps
  proof traffic.starts_plain(plain)
  traffic.adopt(pinned)
  start = Planner {
    ledger,
    traffic,
    budget,
    ceiling: Ceiling { outline, steps: ceiling, most_passes, pinned },
  }

  best = start.best_plan()
  shortcuts = best.ledger.shortcuts[..]
  used = used_shortcuts(best.traffic, shortcuts)
  if not needs.is_trim(Survey(outline, shortcuts), used, ceiling, tree) {
    panic("a shortcut doesn't help")
  }

  prove every b in 0..shortcuts.size {
    packing = Packing { ..plain, shortcuts }
    helps(packing, lookups, ceiling, b, :length) and helps(packing, lookups, ceiling, b, :table)
  } by {
    best.traffic.load_is(shortcuts, b)
  }

  best.into_plan(plain_steps, tree)
}

// Goes round until there's nothing to buy and nothing to take back, or it has done all the work
// that it may. Each round that's kept ends with only shortcuts that help, so it can stop after any.
//
// If each purchase frees just the bytes for the next, that could take a round for each. So a round
// may borrow, on the chance that it takes back enough to repay. If it does, the next one borrows
// more, and otherwise it's undone and tried with less.
fn Planner.spend_under_ceiling(edit self) {
  proved require @is_right(), @ceiling is not none
  claim @follows(old self)

  ceiling = @ceiling else return
  node_count = ceiling.outline.nodes.size
  var loan = 0, work_left = ceiling.most_passes * max(node_count, large_tree)
  loop {
    invariant @follows(old self)

    // The last round doesn't borrow, so that what it buys is kept.
    is_last = work_left <= 0
    var next = copy self
    var walks = next.buy_best_first(@offers())
    if loan > 0 and not is_last {
      next.budget = Int.max_value()
      walks += next.buy_best_first(@offers(), Loan { before: self, purchases: loan })
    }

    next.take_back()
    work_left -= node_count + walks * nodes_for_each_walk
    if next.ledger.added_bytes > @budget {
      loan /= loan_ratio
      continue
    }

    if next.outcome() == @outcome() { break }
    self = Planner { ..next, budget: @budget }
    if is_last { break }
    loan = min(loan * loan_ratio + 1, @ledger.shortcuts.size)
  }
}

// Whether all that has changed is the pins, and that some shortcuts which no sample used are gone.
spec fn Planner.has_dropped_some(self, before: Planner) -> Bool {
  @counts_exactly()
    and identical(@traffic, before.traffic)
    and @budget == before.budget
    and (@ceiling is none) == (before.ceiling is none)
    and @ledger.plain_extents == before.ledger.plain_extents
    and @ledger.shortcuts.size == before.ledger.shortcuts.size
    and every b, own in @ledger.shortcuts { own.is_within(before.ledger.shortcuts[b]) }
}

// Drops each shortcut that doesn't help, and pins the rest.
fn Planner.take_back(edit self) {
  proved require @counts_exactly()
  claim @has_dropped_some(old self)

  edit ceiling = @ceiling else return
  used = used_shortcuts(@traffic, @ledger.shortcuts)
  ceiling.pinned = needs.trim(Survey(ceiling.outline, @ledger.shortcuts), used, ceiling.steps)
  for at, kept in ceiling.pinned {
    invariant every b, own in @ledger.shortcuts {
      own == if b < at { ceiling.pinned[b] } else { (old self).ledger.shortcuts[b] }
    }

    proof @traffic.drops_unused(@ledger.shortcuts, at, kept)
    if kept != @ledger.shortcuts[at] { @ledger.set(at, kept) }
  }
}

fn used_shortcuts(traffic: Traffic, shortcuts: [Shortcuts]) -> List<Shortcuts> {
  proved require traffic.is_right(shortcuts)
  claim result.size == shortcuts.size,
    every at, used in result { used == traffic.used(at, shortcuts[at]) }

  var used = List<Shortcuts>()
  for at, own in shortcuts {
    proof traffic.load_is(shortcuts, at)
    used.push(traffic.still_useful(at, own))
  }

  used
}

// Those of a branch's shortcuts that are used or pinned.
inline fn Planner.worth_keeping(self, at: Int) -> Shortcuts {
  claim 0 <= at < @ledger.shortcuts.size

  own = @ledger.shortcuts[at]
  used = @traffic.still_useful(at, own)
  ceiling = @ceiling else return used
  Shortcuts {
    has_length: used.has_length or (own.has_length and ceiling.pinned[at].has_length),
    has_table: used.has_table or (own.has_table and ceiling.pinned[at].has_table),
  }
}

// A new table's price counts on taking back the lengths that it jumps over. No lookup can miss them
// while it stays, so it's pinned in their place.
fn Planner.replace_lengths(edit self, at: Int) {
  proved require @counts_exactly(),
    @ceiling is not none,
    @ledger.shortcuts.get(at) is some(bought) and bought.has_table
  claim @has_dropped_some(old self)
  claim every b, own in @ledger.shortcuts {
    not (own.has_length and is_jumped_over(@ledger.growth().branches, at, b))
  }

  edit ceiling = @ceiling else return
  branches = ceiling.outline.branches[..]
  for child in branches[at].first_branch..branches[at].branches_end {
    invariant @ledger.is_right(),
      @traffic.is_right(@ledger.shortcuts),
      @ledger.shortcuts[at].has_table
    invariant @ledger.growth()
      == Growth { ..(old self).ledger.growth(), shortcuts: @ledger.shortcuts }

    // Nothing is added, and the children so far have lost the lengths that the table jumps over.
    invariant every b, own in @ledger.shortcuts {
      own.is_within((old self).ledger.shortcuts[b])
        and not (b < child and own.has_length and is_jumped_over(branches, at, b))
    }

    own = @ledger.shortcuts[child]
    if not own.has_length or is_last_child(branches, child) { continue }
    proof {
      @traffic.is_jumped_over(@ledger.shortcuts, child)
      @traffic.drops_unused(@ledger.shortcuts, child, Shortcuts { ..own, has_length: false })
    }

    @ledger.set(child, Shortcuts { ..own, has_length: false })
    if replace(edit ceiling.pinned[child].has_length, false) { ceiling.pinned[at].has_table = true }
  }
}
