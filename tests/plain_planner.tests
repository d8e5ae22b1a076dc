// A slow, plain planner, with an account and a load for every node, and one heap. It guards the
// bookkeeping that makes planner.stet fast, which has to choose the same shortcuts.
import ../format { ShortcutKind, Shortcuts, Width }
import ../model { Model }

// A node in an outline, which lists a tree level by level. The id is the model's, and `parent` and
// `first_child` are positions in the outline.
data Node {
  id: Int,
  parent: Size,
  value_size: Size = 0,
  first_child: Size = 0,
  child_count: Size = 0,
}

fn Node.children_end(self) -> Int { @first_child + @child_count }

fn is_last_child(outline: [Node], at: Int) -> Bool {
  at + 1 == outline[outline[at].parent].children_end()
}

fn outline_of(model: Model) -> List<Node> {
  var outline: List<Node> = [Node { id: 0, parent: 0 }]
  for at in 0..model.nodes.size {
    node = model.nodes[outline[at].id]
    outline[at].value_size = node.value.size
    outline[at].first_child = outline.size
    outline[at].child_count = node.children.size
    for id in node.children { outline.push(Node { id, parent: at }) }
  }

  outline
}

// The numbers that a node's shortcuts would hold.
data Extent {
  // The size of all its children, which is its length.
  children_size: Int = 0,
  // Where its last child starts, which is the largest entry of its table.
  last_offset: Int = 0,
}

fn Extent.length_size(self) -> Int { varint_size(@children_size) }
fn Extent.table_width(self) -> Width { (@last_offset.bit_width() + 7) / 8 }

// The bytes that these shortcuts take in the node's own header.
fn Extent.shortcuts_size(self, child_count: Size, shortcuts: Shortcuts) -> Int {
  length = if shortcuts.has_length { @length_size() } else { 0 }
  table = if shortcuts.has_table { (child_count - 1) * @table_width() } else { 0 }
  length + table
}

// Accounts for a child that has grown, or shrunk if `growth` is negative.
fn Extent.grow(edit self, growth: Int, is_last: Bool) {
  @children_size += growth
  if not is_last { @last_offset += growth }
}

fn varint_size(n: Int) -> Int { ((n | 1).bit_width() + 6) / 7 }

// The packed size of a node and its descendants.
fn packed_size(node: Node, shortcuts: Shortcuts, extent: Extent) -> Int {
  leaf_size = varint_size(node.value_size * 2) + node.value_size
  if node.child_count == 0 { return leaf_size }

  leaf_size
    + varint_size((node.child_count - 1) * 16)
    + extent.shortcuts_size(node.child_count, shortcuts)
    + extent.children_size
}

// Returns each node's extent. It and `shortcuts` are in the outline's order.
fn measure(outline: [Node], shortcuts: [Shortcuts]) -> List<Extent> {
  var extents = List.filled(outline.size, Extent {})
  for at in reverse 1..outline.size {
    size = packed_size(outline[at], shortcuts[at], extents[at])
    extents[outline[at].parent].grow(size, is_last_child(outline, at))
  }

  extents
}

type Account {
  // A settled node keeps its first extent, which always gives the right widths.
  extent: Extent,
  is_settled: Bool,
  // The nearest node, among this one and its ancestors, whose parent isn't settled. It's the root
  // if there's none.
  next_stop: Int,
}

// The lists are in the outline's order.
type Ledger {
  outline: [Node],
  accounts: List<Account>,
  shortcuts: List<Shortcuts>,
  added_bytes: Int = 0,
}

// Starts with no shortcuts.
fn Ledger.new(outline: [Node]) -> Ledger {
  from outline

  shortcuts = List.filled(outline.size, Shortcuts {})
  smallest = measure(outline, shortcuts)
  every_shortcut = List.filled(outline.size, Shortcuts { has_length: true, has_table: true })
  largest = measure(outline, every_shortcut)

  var accounts = List<Account>()
  accounts.reserve(outline.size)
  for at, extent in smallest {
    parent = outline[at].parent
    is_settled = extent.length_size() == largest[at].length_size()
      and extent.table_width() == largest[at].table_width()
    next_stop = if at > 0 and accounts[parent].is_settled { accounts[parent].next_stop } else { at }
    accounts.push(Account { extent, is_settled, next_stop })
  }

  Ledger { outline, accounts, shortcuts }
}

// How much a node would grow with one more shortcut. A table leaves nothing for the lengths of the
// children before the last to do, so its price is net of those, and may be negative.
fn Ledger.own_price(self, at: Int, kind: ShortcutKind) -> Int {
  node = @outline[at]
  var freed = 0
  if kind == :table {
    for child in node.first_child..node.children_end() - 1 {
      if @shortcuts[child].has_length { freed += @accounts[child].extent.length_size() }
    }
  }

  var extent = @accounts[at].extent
  if not @accounts[at].is_settled { extent.grow(-freed, is_last: false) }
  extent.shortcuts_size(node.child_count, @shortcuts[at].including(kind)) - @spent_on(at) - freed
}

// How much the whole tree would grow if one node grew by `own_price`.
fn Ledger.full_price(self, at: Int, own_price: Int) -> Int {
  var child = @accounts[at].next_stop, growth = own_price
  while child > 0 {
    parent = @outline[child].parent
    var extent = @accounts[parent].extent
    extent.grow(growth, is_last_child(@outline, child))
    growth += extent.shortcuts_size(@outline[parent].child_count, @shortcuts[parent])
      - @spent_on(parent)
    child = @accounts[parent].next_stop
  }

  growth
}

// Replaces one node's shortcuts.
fn Ledger.set(edit self, at: Int, shortcuts: Shortcuts) {
  var child = @accounts[at].next_stop, growth = -@spent_on(at)
  @shortcuts[at] = shortcuts
  growth += @spent_on(at)
  while child > 0 {
    parent = @outline[child].parent
    spent_before = @spent_on(parent)
    @accounts[parent].extent.grow(growth, is_last_child(@outline, child))
    growth += @spent_on(parent) - spent_before
    child = @accounts[parent].next_stop
  }

  @added_bytes += growth
}

fn Ledger.spent_on(self, at: Int) -> Int {
  @accounts[at].extent.shortcuts_size(@outline[at].child_count, @shortcuts[at])
}

type Load {
  // The lookups that go to one of this node's later siblings.
  passes: Int = 0,
  // The lookups that have to read this node's header just to get past it. It never rises.
  scans: Int = 0,
  // The steps that it takes to get past this node. It's only kept up to date while `scans` isn't 0.
  scan_cost: Int = 1,
}

// `loads`, and each list of Shortcuts that's passed in, are in the outline's order.
type Traffic {
  outline: [Node],
  loads: List<Load>,
  // The steps that all the lookups take together.
  steps: Int,
}

// Starts with no shortcuts.
fn Traffic.new(outline: [Node], lookups: [List<Int>]) -> Traffic {
  from outline

  visits = count_visits(outline, lookups)
  var loads = List.filled(outline.size, Load {})
  for at in reverse 1..outline.size {
    loads[outline[at].parent].scan_cost += loads[at].scan_cost
    if not is_last_child(outline, at) { loads[at].passes = visits[at + 1] + loads[at + 1].passes }
  }

  var steps = visits[0]
  for at in 1..outline.size {
    loads[at].scans = loads[at].passes + loads[outline[at].parent].scans
    steps += visits[at] + loads[at].scans
  }

  Traffic { outline, loads, steps }
}

// Returns how many lookups have each node on their path.
fn count_visits(outline: [Node], lookups: [List<Int>]) -> List<Int> {
  var visits = List.filled(outline.size, 0)
  visits[0] = lookups.size
  for path in lookups {
    var at = 0
    for index in path {
      if not 0 <= index < outline[at].child_count { break }
      at = outline[at].first_child + index
      visits[at] += 1
    }
  }

  visits
}

// The steps that one more shortcut would save. It never rises as other shortcuts are added.
fn Traffic.saving(self, at: Int, kind: ShortcutKind) -> Int {
  match kind {
    :length => @loads[at].scans * (@loads[at].scan_cost - 1)
    :table => {
      var saved = 0
      for child in @outline[at].first_child..@outline[at].children_end() - 1 {
        saved += @loads[child].scans * @loads[child].scan_cost
      }

      saved
    }
  }
}

// Those of a node's shortcuts that save any steps. Dropping the others changes nothing here.
fn Traffic.still_useful(self, at: Int, shortcuts: Shortcuts) -> Shortcuts {
  Shortcuts {
    has_length: shortcuts.has_length and @loads[at].scans > 0,
    has_table: shortcuts.has_table
      and @loads[@outline[at].first_child].passes + @scans_inside(at, shortcuts) > 0,
  }
}

// Accounts for a new shortcut, which `shortcuts` already has. Returns the nodes whose shortcuts may
// have stopped being useful.
fn Traffic.add(edit self, shortcuts: [Shortcuts], at: Int, kind: ShortcutKind) -> List<Int> {
  @steps -= @saving(at, kind)
  @lower_scan_costs(shortcuts, at)

  var affected: List<Int> = [at], done = 0
  while affected.get(done) is some(parent) {
    done += 1
    node = @outline[parent]
    inside = @scans_inside(parent, shortcuts[parent])
    for child in node.first_child..node.children_end() {
      is_jumped = shortcuts[parent].has_table and child + 1 < node.children_end()
      scans = if is_jumped { 0 } else { @loads[child].passes + inside }
      if scans == @loads[child].scans { continue }
      @loads[child].scans = scans
      if @outline[child].child_count > 0 { affected.push(child) }
    }
  }

  affected
}

// Makes a node with a new shortcut cheaper to get past, and each ancestor whose scan goes by it.
fn Traffic.lower_scan_costs(edit self, shortcuts: [Shortcuts], at: Int) {
  last_child = @outline[at].children_end() - 1
  cost = if shortcuts[at].has_length { 1 } else { 1 + @loads[last_child].scan_cost }
  fall = @loads[at].scan_cost - cost
  var child = at

  // Nothing scans the root, or a child that its parent's table jumps over.
  while @loads[child].scans > 0 {
    @loads[child].scan_cost -= fall
    parent = @outline[child].parent
    if shortcuts[parent].has_length { break }
    child = parent
  }
}

// The scans of a node that have to go on into its children.
fn Traffic.scans_inside(self, at: Int, shortcuts: Shortcuts) -> Int {
  if shortcuts.has_length { 0 } else { @loads[at].scans }
}

// One shortcut can make thousands of offers stale. Pricing the whole queue again costs about as
// much as popping one offer in this many.
const sweep_ratio = 32

pub data Plan {
  // Each shortcut, with its node's id, level by level.
  shortcuts: List<(Int, ShortcutKind)>,
  added_bytes: Int,
  plain_steps: Int,
  steps: Int,
}

// A shortcut that could be bought, and the steps that it saved for each byte when last priced.
type Offer { rate: F64, at: Int, kind: ShortcutKind }

type Planner { ledger: Ledger, traffic: Traffic, budget: Int }

pub fn plan(model: Model, lookups: [List<Int>], budget: Int) -> Plan {
  outline = outline_of(model)
  var by_rate = Planner { ledger: Ledger(outline), traffic: Traffic(outline, lookups), budget }

  plain_steps = by_rate.traffic.steps

  // Going by rate alone, one cheap shortcut can leave no room for a table that saves far more. So a
  // second plan starts with the largest saving that fits.
  var largest_first = copy by_rate
  largest_first.buy_largest_saving()
  largest_first.spend()
  by_rate.spend()

  best = if largest_first.outcome() < by_rate.outcome() { largest_first } else { by_rate }
  var shortcuts = List<(Int, ShortcutKind)>()
  for at, chosen in best.ledger.shortcuts {
    if chosen.has_length { shortcuts.push((outline[at].id, :length)) }
    if chosen.has_table { shortcuts.push((outline[at].id, :table)) }
  }

  Plan { shortcuts, added_bytes: best.ledger.added_bytes, plain_steps, steps: best.traffic.steps }
}

// The lower the better.
fn Planner.outcome(self) -> (Int, Int) { (@traffic.steps, @ledger.added_bytes) }

// This has to be the first purchase, since only then is an offer's own price its full price.
fn Planner.buy_largest_saving(edit self) {
  require @ledger.added_bytes == 0

  offers = @offers()
  largest = offers.max_by(offer => @traffic.saving(offer.at, offer.kind)) else return
  @buy(largest.at, largest.kind)
}

fn rate(saving: Int, price: Int) -> F64 {
  if price <= 0 { F64.infinity() } else { F64(saving) / F64(price) }
}

// Ties go to the node nearer the root, whose shortcut is likelier to help other lookups too.
fn is_better(a: Offer, b: Offer) -> Bool {
  if a.rate != b.rate { a.rate > b.rate } else { (a.at, Int(a.kind)) < (b.at, Int(b.kind)) }
}

fn Planner.spare_bytes(self) -> Int { @budget - @ledger.added_bytes }

// Buys until nothing that fits would save a step. Bytes that are taken back can make room for an
// offer that was turned down, so it goes round again after any purchase.
fn Planner.spend(edit self) {
  loop {
    steps_before = @traffic.steps
    @buy_best_first(@offers())
    if @traffic.steps == steps_before { break }
  }
}

fn Planner.offers(self) -> List<Offer> {
  var offers = List<Offer>()
  for at in 0..@ledger.shortcuts.size {
    for kind in ShortcutKind.all {
      if @offer(at, kind) is some(offer) { offers.push(offer) }
    }
  }

  offers
}

// Returns an offer for a shortcut if it would save a step and might fit.
fn Planner.offer(self, at: Int, kind: ShortcutKind) -> Offer? {
  saving = @traffic.saving(at, kind)
  if saving == 0 { return none }
  price = @ledger.own_price(at, kind)
  if price <= @spare_bytes() { Offer { rate: rate(saving, price), at, kind } } else { none }
}

// A purchase tends to lower the other offers' rates, so only the offer on top is priced again. If
// its rate has held it's bought, and otherwise it goes back in the queue.
fn Planner.buy_best_first(edit self, take offers: List<Offer>) {
  var queue = Heap.of(offers, is_better), stale_count = 0
  while queue.pop(is_better) is some(offer) {
    if @current_rate(offer) is some(rate_now) {
      if rate_now >= offer.rate {
        @buy(offer.at, offer.kind)
        continue
      }

      queue.push(Offer { ..offer, rate: rate_now }, is_better)
    }

    stale_count += 1
    if stale_count > queue.size / sweep_ratio {
      queue = Heap.of(queue.unordered().filter_map(waiting => @refreshed(waiting)), is_better)
      stale_count = 0
    }
  }
}

// The rate is never raised, since the old one may have come from the full price. Otherwise an offer
// could go back to the top of the queue forever.
fn Planner.refreshed(self, stale: Offer) -> Offer? {
  fresh = try @offer(stale.at, stale.kind)
  Offer { ..stale, rate: min(stale.rate, fresh.rate) }
}

// Returns none if the offer saves nothing or doesn't fit. The full price takes a walk up the tree,
// so that's put off if the rate has fallen even without it.
fn Planner.current_rate(self, offer: Offer) -> F64? {
  saving = @traffic.saving(offer.at, offer.kind)
  if saving == 0 { return none }

  var price = @ledger.own_price(offer.at, offer.kind)
  if price <= @spare_bytes() and rate(saving, price) >= offer.rate {
    price = @ledger.full_price(offer.at, price)
  }

  if price <= @spare_bytes() { rate(saving, price) } else { none }
}

fn Planner.buy(edit self, at: Int, kind: ShortcutKind) {
  @ledger.set(at, @ledger.shortcuts[at].including(kind))
  for affected in @traffic.add(@ledger.shortcuts, at, kind) {
    useful = @traffic.still_useful(affected, @ledger.shortcuts[affected])
    if useful != @ledger.shortcuts[affected] { @ledger.set(affected, useful) }
  }
}
