// Chooses shortcuts within a budget. It keeps buying the one that saves the most steps for each
// byte, and takes back the bytes of any that a later one leaves with nothing to do.
//
// This is all of `pack`'s planning. under_ceiling.stet builds on the parts that are `internal`.
part proofs/planner

import parallel
import ./format { ShortcutKind, Shortcuts }
import ./ledger { Ledger, is_jumped_over }
import ./proofs/demand { Demand }
import ./proofs/growth { grows_branch }
import ./queue { Offer, Queue }
import ./sizes { Extent }
import ./traffic { Traffic }
import ./tree { Outline, Packing, Tree, plain_packing }

// With fewer branches, a plan takes less time than handing it to another core.
const branches_worth_a_core = 1000

pub data Plan {
  // One for each branch.
  shortcuts: List<Shortcuts>,
  added_bytes: Int,
  plain_steps: Int,
  steps: Int,
}

// Whether a plan's numbers are those of its shortcuts, and it keeps to the budget.
pub spec fn Plan.is_exact(self, plain: Packing, lookups: [List<Int>], budget: Int) -> Bool {
  planned = Packing { ..plain, shortcuts: @shortcuts }.branch(0)
  @shortcuts.size == plain.outline.branches.size
    and planned.bytes().size - plain.branch(0).bytes().size == @added_bytes <= budget
    and @plain_steps == plain.branch(0).total_steps(lookups)
    and @steps == planned.total_steps(lookups)
}

// The shortcuts so far and their bytes, and the steps that the samples take with them.
internal data Planner { ledger: Ledger, traffic: Traffic }

// The extents are those with no shortcuts. The tree is only there for the claims to speak of.
internal fn plan(
  outline: Outline,
  extents: [Extent],
  lookups: [List<Int>],
  budget: Int,
  tree: ProofOnly<Tree>,
) -> Plan {
  spec demand = Demand { outline, lookups }
  spec plain = plain_packing(tree, outline)
  proved require plain.is_valid(), plain.has_extents(extents), budget >= 0
  claim result.is_exact(plain, lookups, budget), demand.uses_all(result.shortcuts)

  if outline.branches[0].child_count == 0 {
    proof plain.branch_is(0)

    return Plan {
      shortcuts: [Shortcuts {}],
      added_bytes: 0,
      plain_steps: lookups.size,
      steps: lookups.size,
    }
  }

  proof demand.is_for(tree)
  start = Planner { ledger: Ledger(outline.branches, extents), traffic: Traffic(outline, lookups) }
  plain_steps = start.traffic.steps
  proof start.traffic.starts_plain(plain)
  best = start.best_plan(budget)
  proof best.traffic.uses_all(best.ledger.shortcuts)
  best.into_plan(plain_steps, tree)
}

// Going by rate alone, one cheap shortcut can leave no room for a table that saves far more. So a
// second plan starts with the largest saving that fits.
fn Planner.best_plan(take self, budget: Int) -> Planner {
  proved require @is_right(budget)
  claim result.is_right(budget), result.follows(self)

  var largest_first = copy self, by_rate = self
  if by_rate.is_worth_two_cores() {
    _ = parallel.both_complete(
      () => largest_first.spend_largest_first(budget),
      () => by_rate.spend(budget),
    )
  } else {
    largest_first.spend_largest_first(budget)
    by_rate.spend(budget)
  }

  better_of(by_rate, largest_first)
}

fn Planner.spend_largest_first(edit self, budget: Int) {
  proved require @is_right(budget)
  claim @is_right(budget), @follows(old self)

  if @largest_saving(budget) is some(offer) { @buy(offer) }
  @spend(budget)
}

// Buys until nothing that fits would save a step. Bytes that are taken back can make room for an
// offer that was turned down, so it goes round again after any purchase.
fn Planner.spend(edit self, budget: Int) {
  proved require @is_right(budget)
  claim @is_right(budget), @follows(old self)

  loop {
    steps_before = @traffic.steps
    @buy_best_first(budget)
    if @traffic.steps == steps_before { break }
  }
}

fn Planner.buy_best_first(edit self, budget: Int) {
  proved require @is_right(budget)
  claim @is_right(budget), @follows(old self)

  var queue = @offers(budget)
  while queue.pop() is some(offer) {
    if @reconsider(offer, budget, edit queue) == :still_best { @buy(offer) }
  }
}

// Adds a shortcut, and takes back those that no lookup uses any more.
fn Planner.buy(edit self, offer: Offer) {
  proved require @counts_exactly(), @uses_all(), @would_save(offer.at, offer.kind)
  claim @follows(old self), @uses_all(), @ledger.added_bytes <= (old self).bytes_with(offer)

  all_affected = @add(offer)
  spec bought = self
  for done, affected in all_affected {
    invariant every b, own in @ledger.shortcuts {
      @traffic.uses(b, own) or all_affected[done..].has(b)
    }

    @keep_only(affected, @used(affected))
  }

  // No lookup uses the lengths that a table jumps over, so they're gone.
  prove offer.kind == :length or @has_no_length_under_table(offer.at) by {
    if offer.kind == :table { bought.scans_none_under_table(offer.at) }
  }

  proof @pays_no_more(old self, offer)
}

internal fn Planner.is_worth_two_cores(self) -> Bool {
  @ledger.shortcuts.size >= branches_worth_a_core
}

// A tie goes to the first.
internal fn better_of(take first: Planner, take second: Planner) -> Planner {
  if second.outcome() < first.outcome() { second } else { first }
}

// The lower the better.
internal fn Planner.outcome(self) -> (Int, Int) { (@traffic.steps, @ledger.added_bytes) }

internal fn Planner.into_plan(take self, plain_steps: Int, tree: ProofOnly<Tree>) -> Plan {
  spec plain = plain_packing(tree, (old @traffic).demand.outline)
  spec lookups = (old @traffic).demand.lookups
  proved require @counts_exactly(), plain.is_valid(), plain.has_extents(@ledger.plain_extents)
  proved require plain_steps == plain.branch(0).total_steps(lookups)
  claim result.is_exact(plain, lookups, @ledger.added_bytes), result.shortcuts == @ledger.shortcuts

  proof {
    @traffic.steps_are_real(Packing { ..plain, shortcuts: @ledger.shortcuts })
    grows_branch(Packing { ..plain, shortcuts: @ledger.shortcuts }, @ledger.plain_extents, 0)
  }

  Plan {
    shortcuts: @ledger.shortcuts,
    added_bytes: @ledger.added_bytes,
    plain_steps,
    steps: @traffic.steps,
  }
}

// Returns the offer that saves the most steps, of those that fit.
internal fn Planner.largest_saving(self, budget: Int) -> Offer? {
  proved require @counts_exactly()
  claim if result is some(offer) { @may_buy(offer, budget) }

  var largest: Offer? = none, most = 0
  for at in 0..@ledger.shortcuts.size {
    invariant if largest is some(found) { @may_buy(found, budget) }

    for kind in ShortcutKind.all {
      saving = @saving(at, kind)
      if saving > most and @offer(at, kind, budget) is some(offer) and @fits(offer, budget) {
        (largest, most) = (offer, saving)
      }
    }
  }

  largest
}

// Whether an offer's full price fits, counting the growth of the numbers around it.
internal fn Planner.fits(self, offer: Offer, budget: Int) -> Bool {
  proved require @counts_exactly()
  claim if result { @bytes_with(offer) <= budget }

  own_price = @ledger.own_price(offer.at, offer.kind)
  @ledger.full_price(offer.at, own_price, proof_only(offer.kind)) <= @spare_bytes(budget)
}

fn Planner.spare_bytes(self, budget: Int) -> Int { budget - @ledger.added_bytes }

fn rate(saving: Int, price: Int) -> F64 {
  if price <= 0 { F64.infinity() } else { F64(saving) / F64(price) }
}

inline fn Planner.saving(self, at: Int, kind: ShortcutKind) -> Int {
  proved require @counts_exactly()
  claim (result != 0) == @would_save(at, kind)

  proof if 0 <= at < @ledger.shortcuts.size { @traffic.load_is(@ledger.shortcuts, at) }
  @traffic.saving(at, @ledger.shortcuts[at], kind)
}

internal fn Planner.offers(self, budget: Int) -> Queue {
  proved require @counts_exactly()

  var offers = List<Offer>()
  offers.reserve(2 * @ledger.shortcuts.size)
  for at in 0..@ledger.shortcuts.size {
    if @offer(at, :length, budget) is some(offer) { offers.push(offer) }
    if @offer(at, :table, budget) is some(offer) { offers.push(offer) }
  }

  Queue(offers)
}

// Returns an offer for a shortcut if it would save a step and might fit.
internal inline fn Planner.offer(self, at: Int, kind: ShortcutKind, budget: Int) -> Offer? {
  proved require @counts_exactly()
  claim if result is some(offer) {
    offer.at == at
      and offer.kind == kind
      and @would_save(at, kind)
      and @ledger.added_bytes + @ledger.purchase(at, kind).rise(at, at + 1) <= budget
  }

  saving = @saving(at, kind)
  if saving == 0 { return none }
  price = @ledger.own_price(at, kind)
  if price <= @spare_bytes(budget) {
    Offer { rate: rate(saving, price), at: u32(at), kind }
  } else {
    none
  }
}

// What became of an offer that was priced again.
internal type Verdict = still_best | put_back | dropped

// A purchase tends to lower the other offers' rates, so only the one that was just popped is priced
// again. If its rate has held it's still the best, and if that has fallen it goes back in the
// queue.
internal inline fn Planner.reconsider(
  self,
  offer: Offer,
  budget: Int,
  edit queue: Queue,
) -> Verdict {
  proved require @counts_exactly()
  claim if result == :still_best { @may_buy(offer, budget) }

  rate_now = @current_rate(offer, budget)
  if rate_now is some(current) {
    if current >= offer.rate { return :still_best }
    queue.push(Offer { ..offer, rate: current })
  }

  queue.count_stale(waiting => @refreshed(waiting, budget))
  if rate_now is none { :dropped } else { :put_back }
}

// The rate is never raised, since the old one may have come from the full price. Otherwise an offer
// could go back to the top of the queue forever.
inline fn Planner.refreshed(self, stale: Offer, budget: Int) -> Offer? {
  proved require @counts_exactly()

  fresh = try @offer(stale.at, stale.kind, budget)
  Offer { ..stale, rate: min(stale.rate, fresh.rate) }
}

// Returns none if the offer saves nothing or doesn't fit. The full price takes a walk up the tree,
// so that's put off if the rate has fallen even without it.
fn Planner.current_rate(self, offer: Offer, budget: Int) -> F64? {
  proved require @counts_exactly()
  claim if result is some(rate_now) and rate_now >= offer.rate { @may_buy(offer, budget) }

  saving = @saving(offer.at, offer.kind)
  if saving == 0 { return none }

  var price = @ledger.own_price(offer.at, offer.kind)
  if price <= @spare_bytes(budget) and rate(saving, price) >= offer.rate {
    price = @ledger.full_price(offer.at, price, proof_only(offer.kind))
  }

  if price <= @spare_bytes(budget) { rate(saving, price) } else { none }
}

// Adds a shortcut, and returns the branches whose shortcuts may no longer be used.
internal inline fn Planner.add(edit self, offer: Offer) -> List<Int> {
  proved require @counts_exactly(), @would_save(offer.at, offer.kind)
  claim @follows(old self), @ledger.shortcuts == (old self).shortcuts_with(offer)
  claim result.has(offer.at),
    every b, own in (old @ledger).shortcuts {
      result.has(b) or own == Shortcuts {} or @traffic.scans(b) == (old @traffic).scans(b)
    }

  affected = @traffic.add(@ledger.shortcuts, offer.at, offer.kind)
  @ledger.set(offer.at, @ledger.shortcuts[offer.at].including(offer.kind))
  affected
}

// Those of a branch's shortcuts that some lookup uses.
internal inline fn Planner.used(self, at: Int) -> Shortcuts {
  proved require @counts_exactly()
  claim 0 <= at < @ledger.shortcuts.size and result == @traffic.used(at, @ledger.shortcuts[at])

  proof if 0 <= at < @ledger.shortcuts.size { @traffic.load_is(@ledger.shortcuts, at) }
  @traffic.still_useful(at, @ledger.shortcuts[at])
}

// Takes back a branch's other shortcuts. No lookup may be using those, so the steps don't change.
internal inline fn Planner.keep_only(edit self, at: Int, kept: Shortcuts) {
  proved require @counts_exactly(), @may_keep_only(at, kept)
  claim @has_dropped_some(old self)
  claim @ledger.shortcuts == (old @ledger).shortcuts.with_item_at(at, kept)
  claim if kept == @traffic.used(at, (old @ledger).shortcuts[at]) { @traffic.uses(at, kept) }

  proof @traffic.drops_unused(@ledger.shortcuts, at, kept)
  if kept != @ledger.shortcuts[at] { @ledger.set(at, kept) }
}
