// Chooses shortcuts within a budget. It keeps buying the one that saves the most steps for each
// byte, and takes back the bytes of any that a later one leaves with nothing to do.
part under_ceiling

import parallel
import ./format { ShortcutKind, Shortcuts }
import ./ledger { Ledger, is_jumped_over }
import ./needs
import ./proofs/demand { Demand }
import ./proofs/growth { Growth, grows_branch }
import ./proofs/needed { all_help, helps }
import ./queue { Offer, Queue }
import ./sizes { Extent }
import ./traffic { Traffic, no_shortcuts }
import ./tree { Outline, Packing, Tree, is_last_child, plain_packing }
import ./worst { Survey }

// With fewer branches, a plan takes less time than handing it to another core.
const branches_worth_a_core = 1000

pub data Plan {
  // One for each branch.
  shortcuts: List<Shortcuts>,
  added_bytes: Int,
  plain_steps: Int,
  steps: Int,
}

// Whether a plan's numbers are those of its shortcuts, and it keeps to the budget.
pub spec fn Plan.is_exact(self, plain: Packing, lookups: [List<Int>], budget: Int) -> Bool {
  planned = Packing { ..plain, shortcuts: @shortcuts }.branch(0)
  @shortcuts.size == plain.outline.branches.size
    and planned.bytes().size - plain.branch(0).bytes().size == @added_bytes <= budget
    and @plain_steps == plain.branch(0).total_steps(lookups)
    and @steps == planned.total_steps(lookups)
}

type Planner { ledger: Ledger, traffic: Traffic, budget: Int, ceiling: Ceiling? = none }

// Whether the bytes and steps are counted exactly, the budget is kept, and, unless there's a
// ceiling, some lookup uses each shortcut.
spec fn Planner.is_right(self) -> Bool {
  @counts_exactly()
    and @ledger.added_bytes <= @budget
    and (@ceiling is not none or every b, own in @ledger.shortcuts { @traffic.uses(b, own) })
}

spec fn Planner.counts_exactly(self) -> Bool {
  @ledger.is_right()
    and @traffic.is_right(@ledger.shortcuts)
    and @ledger.growth().branches == @traffic.demand.outline.branches
    and if @ceiling is some(ceiling) { ceiling.outline == @traffic.demand.outline }
}

spec fn Planner.is_bare(self) -> Bool {
  every own in @ledger.shortcuts { own == Shortcuts {} }
}

// Whether it's right, and is still working on the same problem.
spec fn Planner.follows(self, before: Planner) -> Bool {
  @is_right()
    and @traffic.demand == before.traffic.demand
    and @budget == before.budget
    and (@ceiling is none) == (before.ceiling is none)
    and @ledger.plain_extents == before.ledger.plain_extents
}

// The extents are those with no shortcuts. The tree is only there for the claims to speak of.
internal fn plan(
  outline: Outline,
  extents: [Extent],
  lookups: [List<Int>],
  budget: Int,
  tree: ProofOnly<Tree>,
) -> Plan {
  spec demand = Demand { outline, lookups }
  spec plain = plain_packing(tree, outline)
  proved require plain.is_valid(), plain.has_extents(extents), budget >= 0
  claim result.is_exact(plain, lookups, budget), demand.uses_all(result.shortcuts)

  if outline.branches[0].child_count == 0 {
    proof plain.branch_is(0)

    return Plan {
      shortcuts: [Shortcuts {}],
      added_bytes: 0,
      plain_steps: lookups.size,
      steps: lookups.size,
    }
  }

  proof demand.is_for(tree)
  start = Planner {
    ledger: Ledger(outline.branches, extents),
    traffic: Traffic(outline, lookups),
    budget,
  }

  plain_steps = start.traffic.steps
  proof start.traffic.starts_plain(plain)
  best = start.best_plan()
  proof best.traffic.uses_all(best.ledger.shortcuts)
  best.into_plan(plain_steps, tree)
}

fn Planner.into_plan(take self, plain_steps: Int, tree: ProofOnly<Tree>) -> Plan {
  spec plain = plain_packing(tree, (old @traffic).demand.outline)
  spec lookups = (old @traffic).demand.lookups
  proved require @is_right(), plain.is_valid(), plain.has_extents(@ledger.plain_extents)
  proved require plain_steps == plain.branch(0).total_steps(lookups)
  claim result.is_exact(plain, lookups, @budget), result.shortcuts == @ledger.shortcuts

  proof {
    @traffic.steps_are_real(Packing { ..plain, shortcuts: @ledger.shortcuts })
    grows_branch(Packing { ..plain, shortcuts: @ledger.shortcuts }, @ledger.plain_extents, 0)
  }

  Plan {
    shortcuts: @ledger.shortcuts,
    added_bytes: @ledger.added_bytes,
    plain_steps,
    steps: @traffic.steps,
  }
}

// Going by rate alone, one cheap shortcut can leave no room for a table that saves far more. So a
// second plan starts with the largest saving that fits.
fn Planner.best_plan(take self) -> Planner {
  proved require @is_right(), @ceiling is not none or @is_bare()
  claim result.follows(self)

  var largest_first = copy self, by_rate = self
  if by_rate.ledger.shortcuts.size < branches_worth_a_core {
    largest_first.spend_largest_first()
    by_rate.spend()
  } else {
    _ = parallel.both_complete(() => largest_first.spend_largest_first(), () => by_rate.spend())
  }

  if largest_first.outcome() < by_rate.outcome() { largest_first } else { by_rate }
}

// The lower the better.
fn Planner.outcome(self) -> (Int, Int) { (@traffic.steps, @ledger.added_bytes) }

// Buys the largest saving that fits, and then goes by rate.
fn Planner.spend_largest_first(edit self) {
  proved require @is_right(), @ceiling is not none or @is_bare()
  claim @follows(old self)

  var largest: Offer? = none, most = 0
  for at in 0..@ledger.shortcuts.size {
    invariant if largest is some(found) { @may_buy(found.at, found.kind) }

    for kind in ShortcutKind.all {
      saving = @saving(at, kind)
      if saving > most and @offer(at, kind) is some(offer) and @fits(offer) {
        (largest, most) = (offer, saving)
      }
    }
  }

  if largest is some(offer) { @buy(offer.at, offer.kind) }
  @spend()
}

// Whether an offer's full price fits. Without a ceiling this is only asked before the first
// purchase, when that's the same as its own price.
fn Planner.fits(self, offer: Offer) -> Bool {
  proved require @is_right(), @ceiling is not none or @is_bare()
  claim if result {
    @ledger.purchase(offer.at, offer.kind).after().of(0, 1) <= @budget
  }

  proof if @ceiling is none and offer.at < @ledger.shortcuts.size {
    @ledger.purchase(offer.at, offer.kind).is_the_first(offer.at)
  }

  var price = @ledger.own_price(offer.at, offer.kind)
  if @ceiling is not none {
    price = @ledger.full_price(offer.at, price, proof_only(offer.kind))
  }

  price <= @spare_bytes()
}

fn rate(saving: Int, price: Int) -> F64 {
  if price <= 0 { F64.infinity() } else { F64(saving) / F64(price) }
}

inline fn Planner.saving(self, at: Int, kind: ShortcutKind) -> Int {
  proved require @is_right()
  claim (result != 0) == @would_save(at, kind)

  proof if 0 <= at < @ledger.shortcuts.size { @traffic.load_is(@ledger.shortcuts, at) }
  @traffic.saving(at, @ledger.shortcuts[at], kind)
}

fn Planner.spare_bytes(self) -> Int { @budget - @ledger.added_bytes }

// Buys until nothing that fits would save a step. Bytes that are taken back can make room for an
// offer that was turned down, so it goes round again after any purchase.
fn Planner.spend(edit self) {
  proved require @is_right()
  claim @follows(old self)

  if @ceiling is not none { return @spend_under_ceiling() }

  loop {
    steps_before = @traffic.steps
    @buy_best_first(@offers())
    if @traffic.steps == steps_before { break }
  }
}

fn Planner.offers(self) -> List<Offer> {
  proved require @is_right()

  var offers = List<Offer>()
  offers.reserve(2 * @ledger.shortcuts.size)
  for at in 0..@ledger.shortcuts.size {
    if @offer(at, :length) is some(offer) { offers.push(offer) }
    if @offer(at, :table) is some(offer) { offers.push(offer) }
  }

  offers
}

// Returns an offer for a shortcut if it would save a step and might fit.
inline fn Planner.offer(self, at: Int, kind: ShortcutKind) -> Offer? {
  proved require @is_right()
  claim if result is some(offer) {
    offer.at == at
      and offer.kind == kind
      and @would_save(at, kind)
      and @ledger.added_bytes + @ledger.purchase(at, kind).rise(at, at + 1) <= @budget
  }

  saving = @saving(at, kind)
  if saving == 0 { return none }
  price = @ledger.own_price(at, kind)
  if price <= @spare_bytes() {
    Offer { rate: rate(saving, price), at: u32(at), kind }
  } else {
    none
  }
}

// A purchase tends to lower the other offers' rates, so only the offer on top is priced again. If
// its rate has held it's bought, and otherwise it goes back in the queue.
//
// Under a ceiling, it returns how many offers took a walk up the tree to buy or to turn down.
fn Planner.buy_best_first(
  edit self,
  take offers: List<Offer>,
  loan: Loan? = none,
) -> ignorable Int {
  proved require @is_right()
  proved require if loan is some(terms) {
    terms.before.is_right() and terms.before.ceiling is not none
  }

  claim @follows(old self)

  var queue = Queue(offers), purchases = 0, walks = 0
  while queue.pop() is some(offer) {
    if @current_rate(offer) is some(rate_now) {
      if rate_now >= offer.rate {
        walks += 1
        if loan is some(terms) and not terms.before.fits(offer) { continue }
        @buy(offer.at, offer.kind)
        purchases += 1
        if loan?.purchases == purchases { break }
        continue
      }

      queue.push(Offer { ..offer, rate: rate_now })
    } else if @ceiling is not none and @offer(offer.at, offer.kind) is not none {
      walks += 1
    }

    queue.count_stale(waiting => @refreshed(waiting))
  }

  walks
}

// The rate is never raised, since the old one may have come from the full price. Otherwise an offer
// could go back to the top of the queue forever.
inline fn Planner.refreshed(self, stale: Offer) -> Offer? {
  proved require @is_right()

  fresh = try @offer(stale.at, stale.kind)
  Offer { ..stale, rate: min(stale.rate, fresh.rate) }
}

// Returns none if the offer saves nothing or doesn't fit. The full price takes a walk up the tree,
// so that's put off if the rate has fallen even without it.
fn Planner.current_rate(self, offer: Offer) -> F64? {
  proved require @is_right()
  claim if result is some(rate_now) and rate_now >= offer.rate { @may_buy(offer.at, offer.kind) }

  saving = @saving(offer.at, offer.kind)
  if saving == 0 { return none }

  var price = @ledger.own_price(offer.at, offer.kind)
  if price <= @spare_bytes() and rate(saving, price) >= offer.rate {
    price = @ledger.full_price(offer.at, price, proof_only(offer.kind))
  }

  if price <= @spare_bytes() { rate(saving, price) } else { none }
}

spec fn Planner.would_save(self, at: Int, kind: ShortcutKind) -> Bool {
  @ledger.shortcuts.get(at) is some(own) and @traffic.would_save(at, own, kind)
}

spec fn Planner.may_buy(self, at: Int, kind: ShortcutKind) -> Bool {
  @would_save(at, kind) and @ledger.purchase(at, kind).after().of(0, 1) <= @budget
}

fn Planner.buy(edit self, at: Int, kind: ShortcutKind) {
  proved require @is_right(), @may_buy(at, kind)
  claim @follows(old self)

  spec priced = @ledger.purchase(at, kind).after()
  all_affected = @traffic.add(@ledger.shortcuts, at, kind)
  @ledger.set(at, @ledger.shortcuts[at].including(kind))
  if kind == :table and @ceiling is not none { @replace_lengths(at) }
  spec bought = @ledger.shortcuts
  for done, affected in all_affected {
    invariant @counts_exactly(), @ledger.plain_extents == priced.extents
    invariant every b, own in @ledger.shortcuts { own.is_within(bought[b]) }
    invariant every b, own in @ledger.shortcuts {
      @ceiling is not none or @traffic.uses(b, own) or all_affected[done..].has(b)
    }

    useful = @worth_keeping(affected)
    proof {
      @traffic.load_is(@ledger.shortcuts, affected)
      @traffic.drops_unused(@ledger.shortcuts, affected, useful)
    }

    if useful != @ledger.shortcuts[affected] { @ledger.set(affected, useful) }
  }

  // The price counted on taking back the lengths that a table jumps over, and they're gone.
  prove every b, own in @ledger.shortcuts { own.is_within(priced.shortcuts[b]) } by {
    if kind == :table and is_jumped_over(priced.branches, at, b) {
      @traffic.is_jumped_over(bought, b)
    }
  }

  proof @ledger.growth().is_no_more(priced, 0, 1)
}
