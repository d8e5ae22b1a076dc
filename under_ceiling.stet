// Spends what's left of a budget on the samples, once some shortcuts meet a ceiling. It prices and
// picks its offers as planner.stet does, and adds three things:
//
// - Pins. The ceiling may need a shortcut that no sample uses, so a purchase can't take that back.
// - Rounds. It takes a pass over the whole tree to find out which pins are still needed. So each
//   round buys what it can, and only then takes back whatever doesn't help.
// - A limit on the rounds' work, since there could be thousands of them.
import parallel
import ./format { Shortcuts }
import ./ledger { Ledger, is_jumped_over }
import ./needs
import ./planner { Plan, Planner, better_of }
import ./proofs/demand { Demand }
import ./proofs/growth { Growth }
import ./proofs/needed { all_help, helps }
import ./queue { Offer, Queue }
import ./sizes { Extent }
import ./traffic { Traffic }
import ./tree { Outline, Packing, Tree, is_last_child, plain_packing }
import ./worst { Survey }

// How fast the number of extra purchases in a round grows while they work out, and shrinks while
// they don't.
const extra_purchases_ratio = 4

// The rounds may do as much work as this many passes over a tree of a million nodes, or over the
// whole of a larger one. That takes up to about two seconds. It's counted, and not timed, so that
// the same inputs always give the same bytes.
const usual_passes = 40
const large_tree = 1_000_000

// In a deep tree, finding an offer's full price takes as long as a pass does for this many nodes.
const nodes_for_each_walk = 32

type CeilingPlanner {
  planner: Planner,
  outline: read Outline,
  budget: Int,
  ceiling: Int,
  // Those of each branch's shortcuts that stay until the round ends. They meet the ceiling.
  pinned: List<Shortcuts>,
}

// Whether it counts exactly, and is still working on the same problem.
spec fn CeilingPlanner.follows(self, before: CeilingPlanner) -> Bool {
  @planner.follows(before.planner) and @outline == before.outline and @budget == before.budget
}

spec fn CeilingPlanner.counts_exactly(self) -> Bool {
  @planner.counts_exactly() and @outline == @planner.traffic.demand.outline
}

spec fn CeilingPlanner.is_right(self) -> Bool {
  @counts_exactly() and @planner.ledger.added_bytes <= @budget
}

// The shortcuts that meet a ceiling take this many bytes, which is over the budget.
pub data OverBudget { price: Int }

// Like `planner.plan`, but it starts from shortcuts that meet a ceiling, and goes on meeting it.
internal fn plan(
  outline: Outline,
  extents: [Extent],
  lookups: [List<Int>],
  budget: Int,
  ceiling: Int,
  take pinned: List<Shortcuts>,
  tree: ProofOnly<Tree>,
  most_passes: Int = usual_passes,
) -> Plan fails OverBudget {
  spec plain = plain_packing(tree, outline)
  spec price = Growth { branches: outline.branches, extents, shortcuts: old pinned }.of(0, 1)
  proved require plain.is_valid(), plain.has_extents(extents), pinned.size == extents.size
  proved require outline.branches[0].child_count > 0
  claim if price <= budget {
    succeeds and result.is_exact(plain, lookups, budget)
  } else {
    fails OverBudget(over) and over.price == price
  }

  claim if succeeds {
    all_help(Packing { ..plain, shortcuts: result.shortcuts }, lookups, ceiling)
  }

  proof Demand { outline, lookups }.is_for(tree)
  var ledger = Ledger(outline.branches, extents)
  ledger.adopt(pinned, extents)
  if ledger.added_bytes > budget { fail OverBudget { price: ledger.added_bytes } }

  var traffic = Traffic(outline, lookups)
  plain_steps = traffic.steps
  proof traffic.starts_plain(plain)
  traffic.adopt(pinned)
  start = CeilingPlanner { planner: Planner { ledger, traffic }, outline, budget, ceiling, pinned }
  best = start.best_plan(most_work: most_passes * max(outline.nodes.size, large_tree))
  shortcuts = best.ledger.shortcuts[..]
  if not needs.is_trim(Survey(outline, shortcuts), used_shortcuts(best), ceiling, tree) {
    panic("a shortcut doesn't help")
  }

  prove every b in 0..shortcuts.size {
    packing = Packing { ..plain, shortcuts }
    helps(packing, lookups, ceiling, b, :length) and helps(packing, lookups, ceiling, b, :table)
  } by {
    best.traffic.load_is(shortcuts, b)
  }

  best.into_plan(plain_steps, tree)
}

// Tries the same two starts as with no ceiling.
fn CeilingPlanner.best_plan(take self, most_work: Int) -> Planner {
  proved require @is_right()
  claim result.follows(@planner), result.ledger.added_bytes <= @budget

  var largest_first = copy self, by_rate = self
  if by_rate.planner.is_worth_two_cores() {
    _ = parallel.both_complete(
      () => largest_first.spend_largest_first(most_work),
      () => by_rate.spend(most_work),
    )
  } else {
    largest_first.spend_largest_first(most_work)
    by_rate.spend(most_work)
  }

  better_of(by_rate.planner, largest_first.planner)
}

fn CeilingPlanner.spend_largest_first(edit self, most_work: Int) {
  proved require @is_right()
  claim @is_right(), @follows(old self)

  if @planner.largest_saving(@budget) is some(offer) { @buy(offer) }
  @spend(most_work)
}

// Goes round until there's nothing to buy and nothing to take back, or it has done all the work
// that it may. Each round that's kept ends with only shortcuts that help, so it can stop after any.
//
// If each purchase frees just the bytes for the next, that could take a round for each. So a round
// may make extra purchases beyond the budget, on the chance that it takes back enough bytes. If it
// does, the next one makes more, and otherwise it's undone and tried with fewer.
fn CeilingPlanner.spend(edit self, most_work: Int) {
  proved require @is_right()
  claim @is_right(), @follows(old self)

  var extra_purchases = 0, work = 0
  loop {
    // The last round stays within the budget, so that what it buys is kept.
    is_last = work >= most_work
    var next = copy self
    next.buy_within_budget(edit work)
    if extra_purchases > 0 and not is_last {
      next.buy_beyond_budget(extra_purchases, @planner, edit work)
    }

    next.take_back()
    work += @outline.nodes.size
    if next.planner.ledger.added_bytes > @budget {
      extra_purchases /= extra_purchases_ratio
      continue
    }

    if next.planner.outcome() == @planner.outcome() { break }
    self = next
    if is_last { break }
    extra_purchases = min(extra_purchases * extra_purchases_ratio + 1, @outline.branches.size)
  }
}

fn CeilingPlanner.buy_within_budget(edit self, edit work: Int) {
  proved require @counts_exactly()
  claim @follows(old self)

  var queue = @planner.offers(@budget)
  while next_best(@planner, @budget, edit queue, edit work) is some(offer) { @buy(offer) }
}

// Makes up to this many purchases, whatever they come to in all. Each has to be one that would have
// fitted alone when the round began. Together they may widen a number, but taking back undoes that.
fn CeilingPlanner.buy_beyond_budget(edit self, count: Int, at_start: Planner, edit work: Int) {
  proved require @counts_exactly(), at_start.counts_exactly()
  claim @follows(old self)

  any_price = Int.max_value()
  var queue = at_start.offers(@budget), bought = 0
  while bought < count and next_best(@planner, any_price, edit queue, edit work) is some(offer) {
    if not at_start.fits(offer, @budget) { continue }
    @buy(offer)
    bought += 1
  }
}

// Returns the best offer in the queue that fits. It counts the work of a walk up the tree for that
// one, and for each that only its full price rules out.
inline fn next_best(planner: Planner, budget: Int, edit queue: Queue, edit work: Int) -> Offer? {
  proved require planner.counts_exactly()
  claim if result is some(offer) { planner.may_buy(offer, budget) }

  while queue.pop() is some(offer) {
    verdict = planner.reconsider(offer, budget, edit queue)
    is_charged = match verdict {
      :still_best => true
      :put_back => false
      :dropped => planner.offer(offer.at, offer.kind, budget) is not none
    }

    if is_charged { work += nodes_for_each_walk }
    if verdict == :still_best { return offer }
  }

  none
}

// Adds a shortcut, and takes back those that are no longer either used or pinned.
fn CeilingPlanner.buy(edit self, offer: Offer) {
  proved require @counts_exactly(), @planner.would_save(offer.at, offer.kind)
  claim @follows(old self), @planner.ledger.added_bytes <= (old @planner).bytes_with(offer)

  all_affected = @planner.add(offer)
  if offer.kind == :table { @replace_lengths(offer.at) }
  spec bought = self
  for affected in all_affected {
    // From here on shortcuts only go, so the bytes can only fall.
    invariant @follows(bought), @planner.has_dropped_some(bought.planner)

    @planner.keep_only(affected, @worth_keeping(affected))
  }

  proof @planner.pays_no_more(old @planner, offer)
}

// Those of a branch's shortcuts that are used or pinned.
inline fn CeilingPlanner.worth_keeping(self, at: Int) -> Shortcuts {
  proved require @counts_exactly()
  claim @planner.may_keep_only(at, result)

  (own, used) = (@planner.ledger.shortcuts[at], @planner.used(at))
  Shortcuts {
    has_length: used.has_length or (own.has_length and @pinned[at].has_length),
    has_table: used.has_table or (own.has_table and @pinned[at].has_table),
  }
}

// A new table's price counts on taking back the lengths that it jumps over. No lookup can miss them
// while it stays, so it's pinned in their place.
fn CeilingPlanner.replace_lengths(edit self, at: Int) {
  proved require @counts_exactly(),
    @planner.ledger.shortcuts.get(at) is some(bought) and bought.has_table
  claim @follows(old self), @planner.has_dropped_some(old @planner)
  claim @planner.has_no_length_under_table(at)

  branches = @outline.branches[..]
  for child in branches[at].first_branch..branches[at].branches_end {
    invariant @follows(old self),
      @planner.has_dropped_some(old @planner),
      @planner.ledger.shortcuts[at].has_table

    // The children so far have lost the lengths that the table jumps over.
    invariant every b, own in @planner.ledger.shortcuts {
      not (b < child and own.has_length and is_jumped_over(branches, at, b))
    }

    own = @planner.ledger.shortcuts[child]
    if not own.has_length or is_last_child(branches, child) { continue }
    proof @planner.traffic.is_jumped_over(@planner.ledger.shortcuts, child)
    @planner.keep_only(child, Shortcuts { ..own, has_length: false })
    if replace(edit @pinned[child].has_length, false) { @pinned[at].has_table = true }
  }
}

// Drops each shortcut that doesn't help, and pins the rest.
fn CeilingPlanner.take_back(edit self) {
  proved require @counts_exactly()
  claim @follows(old self), @planner.has_dropped_some(old @planner)

  used = used_shortcuts(@planner)
  @pinned = needs.trim(Survey(@outline, @planner.ledger.shortcuts), used, @ceiling)
  for at, kept in @pinned {
    invariant every b, own in @planner.ledger.shortcuts {
      b < at or own == (old @planner).ledger.shortcuts[b]
    }

    @planner.keep_only(at, kept)
  }
}

fn used_shortcuts(planner: Planner) -> List<Shortcuts> {
  spec shortcuts = planner.ledger.shortcuts
  proved require planner.counts_exactly()
  claim result.size == shortcuts.size,
    every at, used in result { used == planner.traffic.used(at, shortcuts[at]) }

  var used = List<Shortcuts>()
  for at in 0..planner.ledger.shortcuts.size { used.push(planner.used(at)) }
  used
}
