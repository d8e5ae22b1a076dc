// Chooses shortcuts within a budget. It keeps buying the one that saves the most steps for each
// byte, and takes back the bytes of any that a later one leaves with nothing to do.
import parallel
import ./format { ShortcutKind, Shortcuts }
import ./ledger { Ledger }
import ./queue { Offer, Queue }
import ./sizes { Extent }
import ./traffic { Traffic }
import ./tree { Outline }

// One shortcut can make thousands of offers stale. Pricing the whole queue again costs about as
// much as popping one offer in this many.
const sweep_ratio = 32

// With fewer branches, a plan takes less time than handing it to another core.
const branches_worth_a_core = 1000

pub data Plan {
  // One for each branch.
  shortcuts: List<Shortcuts>,
  added_bytes: Int,
  plain_steps: Int,
  steps: Int,
}

type Planner { ledger: Ledger, traffic: Traffic, budget: Int }

// The extents are those with no shortcuts.
pub fn plan(outline: Outline, extents: [Extent], lookups: [List<Int>], budget: Int) -> Plan {
  claim result.shortcuts.size == outline.branches.size

  var by_rate = Planner {
    ledger: Ledger(outline.branches, extents),
    traffic: Traffic(outline, lookups),
    budget,
  }

  plain_steps = by_rate.traffic.steps

  // Going by rate alone, one cheap shortcut can leave no room for a table that saves far more. So a
  // second plan starts with the largest saving that fits.
  var largest_first = copy by_rate
  if outline.branches.size < branches_worth_a_core {
    largest_first.spend_largest_first()
    by_rate.spend()
  } else {
    _ = parallel.both_complete(() => largest_first.spend_largest_first(), () => by_rate.spend())
  }

  best = if largest_first.outcome() < by_rate.outcome() { largest_first } else { by_rate }
  Plan {
    shortcuts: best.ledger.shortcuts,
    added_bytes: best.ledger.added_bytes,
    plain_steps,
    steps: best.traffic.steps,
  }
}

// The lower the better.
fn Planner.outcome(self) -> (Int, Int) { (@traffic.steps, @ledger.added_bytes) }

// Buys the largest saving that fits, and then goes by rate. It has to be the first purchase, since
// only then is an offer's own price its full price.
fn Planner.spend_largest_first(edit self) {
  require @ledger.added_bytes == 0

  var largest: Offer? = none, most = 0
  for at in 0..@ledger.shortcuts.size {
    for kind in ShortcutKind.all {
      saving = @saving(at, kind)
      if saving > most and @offer(at, kind) is some(offer) { (largest, most) = (offer, saving) }
    }
  }

  if largest is some(offer) { @buy(offer.at, offer.kind) }
  @spend()
}

fn rate(saving: Int, price: Int) -> F64 {
  if price <= 0 { F64.infinity() } else { F64(saving) / F64(price) }
}

inline fn Planner.saving(self, at: Int, kind: ShortcutKind) -> Int {
  @traffic.saving(at, @ledger.shortcuts[at], kind)
}

fn Planner.spare_bytes(self) -> Int { @budget - @ledger.added_bytes }

// Buys until nothing that fits would save a step. Bytes that are taken back can make room for an
// offer that was turned down, so it goes round again after any purchase.
fn Planner.spend(edit self) {
  loop {
    steps_before = @traffic.steps
    @buy_best_first(@offers())
    if @traffic.steps == steps_before { break }
  }
}

fn Planner.offers(self) -> List<Offer> {
  var offers = List<Offer>()
  offers.reserve(2 * @ledger.shortcuts.size)
  for at in 0..@ledger.shortcuts.size {
    if @offer(at, :length) is some(offer) { offers.push(offer) }
    if @offer(at, :table) is some(offer) { offers.push(offer) }
  }

  offers
}

// Returns an offer for a shortcut if it would save a step and might fit.
inline fn Planner.offer(self, at: Int, kind: ShortcutKind) -> Offer? {
  saving = @saving(at, kind)
  if saving == 0 { return none }
  price = @ledger.own_price(at, kind)
  if price <= @spare_bytes() {
    Offer { rate: rate(saving, price), at: u32(at), kind }
  } else {
    none
  }
}

// A purchase tends to lower the other offers' rates, so only the offer on top is priced again. If
// its rate has held it's bought, and otherwise it goes back in the queue.
fn Planner.buy_best_first(edit self, take offers: List<Offer>) {
  var queue = Queue(offers), stale_count = 0
  while queue.pop() is some(offer) {
    if @current_rate(offer) is some(rate_now) {
      if rate_now >= offer.rate {
        @buy(offer.at, offer.kind)
        continue
      }

      queue.push(Offer { ..offer, rate: rate_now })
    }

    stale_count += 1
    if stale_count > queue.size() / sweep_ratio {
      queue.reprice(waiting => @refreshed(waiting))
      stale_count = 0
    }
  }
}

// The rate is never raised, since the old one may have come from the full price. Otherwise an offer
// could go back to the top of the queue forever.
inline fn Planner.refreshed(self, stale: Offer) -> Offer? {
  fresh = try @offer(stale.at, stale.kind)
  Offer { ..stale, rate: min(stale.rate, fresh.rate) }
}

// Returns none if the offer saves nothing or doesn't fit. The full price takes a walk up the tree,
// so that's put off if the rate has fallen even without it.
fn Planner.current_rate(self, offer: Offer) -> F64? {
  saving = @saving(offer.at, offer.kind)
  if saving == 0 { return none }

  var price = @ledger.own_price(offer.at, offer.kind)
  if price <= @spare_bytes() and rate(saving, price) >= offer.rate {
    price = @ledger.full_price(offer.at, price)
  }

  if price <= @spare_bytes() { rate(saving, price) } else { none }
}

fn Planner.buy(edit self, at: Int, kind: ShortcutKind) {
  all_affected = @traffic.add(@ledger.shortcuts, at, kind)
  @ledger.set(at, @ledger.shortcuts[at].including(kind))
  for affected in all_affected {
    useful = @traffic.still_useful(affected, @ledger.shortcuts[affected])
    if useful != @ledger.shortcuts[affected] { @ledger.set(affected, useful) }
  }
}
