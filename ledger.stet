// Keeps an exact count of the bytes that shortcuts add, as they come and go.
//
// A shortcut's own bytes lie inside each of its ancestors. So they can push an ancestor's length or
// table into a wider number, and that growth can do the same further up.
//
// A node is settled if its numbers are as wide with no shortcuts in the tree as with all of them,
// and growth passes over it. Most nodes of a bushy tree are, but a deep one can have long lines of
// nodes that aren't. Those are kept in chains, which hand growth up many nodes at a time.
part proofs/ledger

import ./chains { Chains, Link }
import ./format { ShortcutKind, Shortcuts }
import ./proofs/change { Change }
import ./proofs/growth { Growth }
import ./sizes { Extent, Widths }
import ./subtree { digit_count, digit_count_rises, varint, varint_rises }
import ./tree { Branch, early_end, is_last_child, is_ordered, only_the_last }
import ./writer { make_room }

// The planner prices every branch several times, so all that a price needs is kept small and in one
// place.
type Account {
  child_count: u32,
  widths: Widths,
  // Whether any child has ever had a length.
  had_lengths_below: Bool = false,
  is_settled: Bool = true,
  // Where the node's extent is in `unsettled`, or 0 if it's settled.
  slot: u32 = 0,
  // The nearest node, among this one and its ancestors, whose parent isn't settled. It's the root
  // if there's none.
  next_stop: u32 = 0,
}

// `accounts` and `shortcuts` have an item for each branch.
pub type Ledger {
  branches: [Branch],
  accounts: List<Account>,
  // The first slot isn't used.
  unsettled: Chains,
  pub readonly shortcuts: List<Shortcuts>,
  pub readonly added_bytes: Int = 0,
  pub readonly plain_extents: ProofOnly<List<Extent>>,
}

// Starts with no shortcuts, which is how the extents were measured.
internal fn Ledger.new(branches: [Branch], extents: [Extent]) -> Ledger {
  from branches

  proved require is_ordered(branches), extents.size == branches.size, branches[0].child_count > 0
  claim result.is_right(),
    result.growth().branches == branches,
    result.plain_extents == extents,
    result.added_bytes == 0
  claim every own in result.shortcuts { own == Shortcuts {} }

  var accounts = List.filled_by(branches.size, at => Account {
    child_count: branches[at].child_count,
    widths: extents[at].widths(),
  })

  // How much each extent would grow if every node had both shortcuts.
  var growths = List.filled(branches.size, Extent {})
  every_shortcut = Shortcuts { has_length: true, has_table: true }
  spec most = with_everything(branches, extents)
  for at in reverse 0..branches.size {
    invariant every b in at..branches.size {
      not accounts[b].is_settled or is_settled(branches, extents, b)
    }

    invariant every b in 0..at {
      start = max(at, Int(branches[b].first_branch))
      growths[b].children_size == most.of(start, branches[b].branches_end)
        and growths[b].last_offset == most.of(start, early_end(branches, b))
    }

    prove at < branches[at].first_branch, branches[at].child_count > 0
    growth = growths[at]
    widest = Extent {
      children_size: extents[at].children_size + growth.children_size,
      last_offset: extents[at].last_offset + growth.last_offset,
    }.widths()

    prove has_widths(most, widest, at)
    accounts[at].is_settled = widest == accounts[at].widths
    if at == 0 { break }
    own_growth = widest.shortcuts_size(branches[at].child_count, every_shortcut)
    proof {
      only_the_last(branches, at)
      most.of_one(at)
      most.split(at, at + 1, branches[branches[at].parent].branches_end)
      if not is_last_child(branches, at) {
        most.split(at, at + 1, early_end(branches, branches[at].parent))
      }
    }

    prove own_growth == most.own(at)
    prove every b in 0..at {
      b == branches[at].parent or not branches[b].first_branch <= at < branches[b].branches_end
    }

    edit around = growths[branches[at].parent]
    around.grow(growth.children_size + own_growth, is_last_child(branches, at))
  }

  for at in 1..branches.size {
    // A parent comes before its children, so its stop is already known.
    invariant every b in 0..at { has_stop(branches, accounts, b) }

    parent = accounts[branches[at].parent]
    accounts[at].next_stop = if parent.is_settled { parent.next_stop } else { u32(at) }
  }

  unsettled = chain_up(branches, extents, edit accounts)
  shortcuts = List.filled(branches.size, Shortcuts {})
  ledger = Ledger { branches, accounts, unsettled, shortcuts, plain_extents: proof_only(extents) }

  prove ledger.is_laid_out()
  proof ledger.growth().is_nothing(0, 1)

  ledger
}

// Replaces every node's shortcuts at once, which in a deep tree is far quicker than one at a time.
// The extents are those with no shortcuts.
internal fn Ledger.adopt(edit self, shortcuts: [Shortcuts], extents: [Extent]) {
  proved require @is_right(), extents == @plain_extents, shortcuts.size == extents.size
  claim @is_right(), @growth() == Growth { ..(old self).growth(), shortcuts }

  var grown = copy extents
  make_room(@branches, shortcuts, edit grown)
  spec before = self
  spec all = Growth { ..@growth(), shortcuts }
  for at, own in shortcuts {
    invariant @branches == before.branches,
      @plain_extents == before.plain_extents,
      @accounts.size == shortcuts.size

    invariant every b in 0..at {
      @accounts[b].slot == 0 and has_widths(all, @accounts[b].widths, b)
    }

    (@accounts[at].widths, @accounts[at].slot) = (grown[at].widths(), 0)
    if own.has_length { @accounts[@branches[at].parent].had_lengths_below = true }
  }

  @unsettled = chain_up(@branches, grown, edit @accounts)
  @shortcuts = shortcuts
  @added_bytes = grown[0].children_size - extents[0].children_size + @spent_on(0)

  prove @is_laid_out(), @has_flags()
  prove every b in 0..@accounts.size { @is_current(all, b) }
  proof all.of_one(0)
}

// Gives each unsettled node a slot. It's followed by its nearest unsettled ancestor if it holds
// most of that one's bytes, so growth seldom has to change chains on its way to the root.
fn chain_up(branches: [Branch], extents: [Extent], edit accounts: [Account]) -> Chains {
  spec unplaced = old accounts
  proved require is_ordered(branches), accounts.size == branches.size == extents.size
  proved require every account in accounts { account.slot == 0 }
  claim is_placing(branches, extents, unplaced, accounts, result)
  claim every account in accounts { account.is_settled or account.slot != 0 }

  var chains = Chains()
  chains.push(0, :unlinked, Extent {})
  for lowest in reverse 0..branches.size {
    var at = lowest, link = Link.unlinked
    while not accounts[at].is_settled and accounts[at].slot == 0 {
      invariant is_placing(branches, extents, unplaced, accounts, chains)
      invariant is_link(branches, accounts, chains, chains.size(), at, link)
      invariant every b in lowest..accounts.size {
        accounts[b].is_settled or accounts[b].slot != 0 or b == lowest == at
      }

      accounts[at].slot = u32(chains.size())
      chains.push(u32(at), link, extents[at])
      stop = accounts[at].next_stop
      parent = branches[stop].parent
      if stop == 0 or extents[at].children_size <= extents[parent].children_size / 2 { break }
      at = parent
      link = if is_last_child(branches, stop) { :last_child } else { :early_child }
    }
  }

  chains
}

// How much a node would grow with one more shortcut. A table leaves nothing for the lengths of the
// children before the last to do, so its price is net of those, and may be negative.
internal inline fn Ledger.own_price(self, at: Int, kind: ShortcutKind) -> Int {
  spec change = @purchase(at, kind)
  proved require @is_right()
  claim result == change.rise(at, at + 1)

  account = @accounts[at]
  if kind == :table and account.had_lengths_below { return @net_table_price(at) }

  proof {
    @account_is(at)
    change.keeps_extent(at)
    change.before.of_one(at)
    change.after().of_one(at)
  }

  prove @is_current(@growth(), at)
  missing = Shortcuts {
    has_length: (kind == :length) & (not @shortcuts[at].has_length),
    has_table: (kind == :table) & (not @shortcuts[at].has_table),
  }

  account.widths.shortcuts_size(account.child_count, missing)
}

fn Ledger.net_table_price(self, at: Int) -> Int {
  spec change = @purchase(at, :table)
  proved require @is_right(), 0 <= at < @shortcuts.size
  claim result == change.rise(at, at + 1)

  proof @purchase_is_valid(at, :table)
  spec first = Int(@branches[at].first_branch)
  spec early = early_end(@branches, at)
  prove at < first <= @branches[at].branches_end <= @branches.size,
    every c in first..@branches[at].branches_end { @branches[c].parent == at }
  var freed = 0
  for child in @branches[at].first_branch..@branches[at].branches_end {
    invariant change.rise(first, child) == -freed,
      change.rise(first, min(Int(child), early)) == -freed

    proof change.child_gains(child)

    prove @is_current(@growth(), child)
    if @shortcuts[child].has_length and not is_last_child(@branches, child) {
      freed += @accounts[child].widths.length
    }
  }

  proof {
    @account_is(at)
    change.before.of_one(at)
    change.after().of_one(at)
    if @accounts[at].is_settled {
      stays_settled(change.before, at)
      stays_settled(change.after(), at)
    }
  }

  prove @is_current(@growth(), at)
  var widths = @accounts[at].widths
  if not @accounts[at].is_settled {
    var extent = @unsettled.extent(@accounts[at].slot)
    extent.grow(-freed, is_last: false)
    widths = extent.widths()
  }

  with_table = @shortcuts[at].including(:table)
  widths.shortcuts_size(@accounts[at].child_count, with_table) - @spent_on(at) - freed
}

// How much the whole tree would grow if one node grew by `own_price`, for a shortcut of this kind.
internal fn Ledger.full_price(self, at: Int, own_price: Int, kind: ProofOnly<ShortcutKind>) -> Int {
  spec change = @purchase(at, kind)
  proved require @is_right(), own_price == change.rise(at, at + 1)
  claim result == change.rise(0, 1)

  var child = @accounts[at].next_stop, growth = own_price
  proof @passes_over(change, at)

  while child > 0 {
    invariant @is_stop(change, child), growth == change.rise(child, child + 1)

    parent = @branches[child].parent
    account = @accounts[parent]
    proof {
      change.goes_up(child)
      @account_is(parent)
    }

    prove @is_current(@growth(), parent)
    if @shortcuts[parent].has_length | @shortcuts[parent].has_table {
      var extent = @unsettled.extent(account.slot)
      extent.grow(growth, is_last_child(@branches, child))
      growth += extent.widths().shortcuts_size(account.child_count, @shortcuts[parent])
        - @spent_on(parent)
    }

    last = @unsettled.reach(account.slot, growth)
    proof @passes_along(change, parent, last)
    child = @stop_after(last)
  }

  growth
}

// Replaces one node's shortcuts.
internal fn Ledger.set(edit self, at: Int, shortcuts: Shortcuts) {
  proved require @is_right()
  claim 0 <= at < (old @shortcuts).size
    and @shortcuts == (old @shortcuts).with_item_at(at, shortcuts)
  claim @is_right(), @growth() == Growth { ..(old self).growth(), shortcuts: @shortcuts }

  spec before = self
  var child = @accounts[at].next_stop, growth = -@spent_on(at)
  spec change = Change { before: @growth(), shortcuts: @shortcuts.with_item_at(at, shortcuts), at }
  proof {
    @passes_over(change, at)
    change.keeps_extent(at)
    change.before.of_one(at)
    change.after().of_one(at)
  }

  prove @is_current(change.before, at)
  prove every b in 0..@accounts.size {
    @is_current(if @is_moved(change, b) { change.before } else { change.after() }, b)
  } by {
    @is_unmoved(change, b)
  }

  @shortcuts[at] = shortcuts
  growth += @spent_on(at)
  if shortcuts.has_length { @accounts[@branches[at].parent].had_lengths_below = true }

  while child > 0 {
    invariant @has_layout_of(before),
      @unsettled.is_right(),
      @has_flags(),
      before.is_stop(change, child),
      growth == change.rise(child, child + 1)
    invariant @is_current_from(before, change, child)

    parent = @branches[child].parent
    proof {
      change.goes_up(child)
      before.account_is(parent)
    }

    prove @is_current(change.before, parent)
    slot = @accounts[parent].slot
    @unsettled.grow(slot, growth, is_last_child(@branches, child))
    widths = @unsettled.extent(slot).widths()
    if widths != @accounts[parent].widths {
      growth -= @spent_on(parent)
      @accounts[parent].widths = widths
      growth += @spent_on(parent)
    }

    prove @is_current(change.after(), parent), growth == change.rise(parent, parent + 1)
    prove every b in 0..@accounts.size {
      @is_current(
        if b < parent and before.is_moved(change, b) { change.before } else { change.after() },
        b,
      )
    }

    spec stepped = self
    last = @unsettled.carry(slot, growth)
    proof @has_carried(stepped, before, change, parent, last)
    child = @stop_after(last)
  }

  proof @keeps_layout(before)
  @added_bytes += growth
}

inline fn Ledger.stop_after(self, slot: Int) -> u32 { @accounts[@unsettled.branch(slot)].next_stop }

inline fn Ledger.spent_on(self, at: Int) -> Int {
  @accounts[at].widths.shortcuts_size(@accounts[at].child_count, @shortcuts[at])
}
