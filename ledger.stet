// Keeps an exact count of the bytes that shortcuts add, as they come and go.
//
// A shortcut's own bytes lie inside each of its ancestors. So they can push an ancestor's length or
// table into a wider number, and that growth can do the same further up.
//
// Few nodes are close enough to a wider number for that. A node is settled if its numbers are as
// wide with no shortcuts in the tree as with all of them. Growth passes over the settled nodes, so
// that a deep tree doesn't take quadratic time.
part proofs/ledger

import ./format { ShortcutKind, Shortcuts }
import ./proofs/change { Change }
import ./proofs/growth { Growth }
import ./sizes { Extent, Widths }
import ./subtree { digit_count, digit_count_rises, varint, varint_rises }
import ./tree { Branch, early_end, is_last_child, is_ordered, only_the_last }

// The planner prices every branch several times, so all that a price needs is kept small and in one
// place.
type Account {
  child_count: u32,
  widths: Widths,
  // Whether any child has ever had a length.
  had_lengths_below: Bool = false,
  // Where the node's extent is in `unsettled`, or 0 if it's settled.
  extent: u32 = 0,
  // The nearest node, among this one and its ancestors, whose parent isn't settled. It's the root
  // if there's none.
  next_stop: u32 = 0,
}

// `accounts` and `shortcuts` have an item for each branch.
pub type Ledger {
  branches: [Branch],
  accounts: List<Account>,
  // The first isn't used.
  unsettled: List<Extent>,
  pub readonly shortcuts: List<Shortcuts>,
  pub readonly added_bytes: Int = 0,
  pub readonly plain_extents: ProofOnly<List<Extent>>,
}

// Starts with no shortcuts, which is how the extents were measured.
internal fn Ledger.new(branches: [Branch], extents: [Extent]) -> Ledger {
  from branches

  proved require is_ordered(branches), extents.size == branches.size, branches[0].child_count > 0
  claim result.is_right(),
    result.growth().branches == branches,
    result.plain_extents == extents,
    result.added_bytes == 0
  claim every own in result.shortcuts { own == Shortcuts {} }

  var accounts = List.filled_by(branches.size, at => Account {
    child_count: branches[at].child_count,
    widths: extents[at].widths(),
  })

  // How much each extent would grow if every node had both shortcuts.
  var growths = List.filled(branches.size, Extent {})
  var unsettled: List<Extent> = [Extent {}]
  every_shortcut = Shortcuts { has_length: true, has_table: true }
  spec most = with_everything(branches, extents)
  spec fresh = accounts
  for at in reverse 0..branches.size {
    invariant has_places(branches, extents, accounts, at, unsettled.size)
    invariant every b, account in accounts {
      account == Account { ..fresh[b], extent: if b < at { 0 } else { account.extent } }
    }

    invariant every b in at..branches.size {
      accounts[b].extent == 0 or unsettled[accounts[b].extent] == extents[b]
    }

    invariant every b in 0..at {
      start = max(at, Int(branches[b].first_branch))
      growths[b].children_size == most.of(start, branches[b].branches_end)
        and growths[b].last_offset == most.of(start, early_end(branches, b))
    }

    prove at < branches[at].first_branch, branches[at].child_count > 0
    growth = growths[at]
    widest = Extent {
      children_size: extents[at].children_size + growth.children_size,
      last_offset: extents[at].last_offset + growth.last_offset,
    }.widths()

    prove has_widths(most, widest, at)
    if widest != accounts[at].widths {
      accounts[at].extent = u32(unsettled.size)
      unsettled.push(extents[at])
    }

    if at == 0 { break }
    own_growth = widest.shortcuts_size(branches[at].child_count, every_shortcut)
    proof {
      only_the_last(branches, at)
      most.of_one(at)
      most.split(at, at + 1, branches[branches[at].parent].branches_end)
      if not is_last_child(branches, at) {
        most.split(at, at + 1, early_end(branches, branches[at].parent))
      }
    }

    prove own_growth == most.own(at)
    prove every b in 0..at {
      b == branches[at].parent or not branches[b].first_branch <= at < branches[b].branches_end
    }

    edit around = growths[branches[at].parent]
    around.grow(growth.children_size + own_growth, is_last_child(branches, at))
  }

  spec placed = accounts
  for at in 1..branches.size {
    invariant every b, account in accounts {
      account == Account { ..placed[b], next_stop: account.next_stop }
    }

    invariant every b in 0..at { has_stop(branches, accounts, b) }

    prove every c in 1..branches.size { branches[c].parent < c }
    parent = accounts[branches[at].parent]
    accounts[at].next_stop = if parent.extent == 0 { parent.next_stop } else { u32(at) }
  }

  shortcuts = List.filled(branches.size, Shortcuts {})
  ledger = Ledger { branches, accounts, unsettled, shortcuts, plain_extents: proof_only(extents) }
  prove ledger.is_laid_out()
  proof ledger.growth().is_nothing(0, 1)
  prove every b in 0..branches.size { ledger.is_current(ledger.growth(), b) } by {
    ledger.growth().is_nothing(branches[b].first_branch, branches[b].branches_end)
    ledger.growth().is_nothing(branches[b].first_branch, early_end(branches, b))
  }

  ledger
}

// How much a node would grow with one more shortcut. A table leaves nothing for the lengths of the
// children before the last to do, so its price is net of those, and may be negative.
internal inline fn Ledger.own_price(self, at: Int, kind: ShortcutKind) -> Int {
  spec change = @purchase(at, kind)
  proved require @is_right()
  claim result == change.rise(at, at + 1)

  account = @accounts[at]
  if kind == :table and account.had_lengths_below { return @net_table_price(at) }

  proof {
    @account_is(at)
    change.keeps_extent(at)
    change.before.of_one(at)
    change.after().of_one(at)
  }

  prove @is_current(@growth(), at)
  missing = Shortcuts {
    has_length: (kind == :length) & (not @shortcuts[at].has_length),
    has_table: (kind == :table) & (not @shortcuts[at].has_table),
  }

  account.widths.shortcuts_size(account.child_count, missing)
}

fn Ledger.net_table_price(self, at: Int) -> Int {
  spec change = @purchase(at, :table)
  proved require @is_right(), 0 <= at < @shortcuts.size
  claim result == change.rise(at, at + 1)

  proof @purchase_is_valid(at, :table)
  spec first = Int(@branches[at].first_branch)
  spec early = early_end(@branches, at)
  prove at < first <= @branches[at].branches_end <= @branches.size,
    every c in first..@branches[at].branches_end { @branches[c].parent == at }
  var freed = 0
  for child in @branches[at].first_branch..@branches[at].branches_end {
    invariant change.rise(first, child) == -freed,
      change.rise(first, min(Int(child), early)) == -freed

    proof change.child_gains(child)

    prove @is_current(@growth(), child)
    if @shortcuts[child].has_length and not is_last_child(@branches, child) {
      freed += @accounts[child].widths.length
    }
  }

  proof {
    @account_is(at)
    change.before.of_one(at)
    change.after().of_one(at)
    if @accounts[at].extent == 0 {
      stays_settled(change.before, at)
      stays_settled(change.after(), at)
    }
  }

  prove @is_current(@growth(), at)
  var widths = @accounts[at].widths
  if @accounts[at].extent != 0 {
    var extent = @unsettled[@accounts[at].extent]
    extent.grow(-freed, is_last: false)
    widths = extent.widths()
  }

  prove has_widths(change.after(), widths, at)
  with_table = @shortcuts[at].including(:table)
  widths.shortcuts_size(@accounts[at].child_count, with_table) - @spent_on(at) - freed
}

// How much the whole tree would grow if one node grew by `own_price`, for a shortcut of this kind.
internal fn Ledger.full_price(self, at: Int, own_price: Int, kind: ProofOnly<ShortcutKind>) -> Int {
  spec change = @purchase(at, kind)
  proved require @is_right(), own_price == change.rise(at, at + 1)
  claim result == change.rise(0, 1)

  var child = @accounts[at].next_stop, growth = own_price
  proof @passes_over(change, at)

  while child > 0 {
    invariant @is_stop(change, child), growth == change.rise(child, child + 1)

    parent = @branches[child].parent
    account = @accounts[parent]
    proof {
      change.goes_up(child)
      @account_is(parent)
      @passes_over(change, parent)
    }

    prove @is_current(@growth(), parent)
    if @shortcuts[parent].has_length | @shortcuts[parent].has_table {
      var extent = @unsettled[account.extent]
      extent.grow(growth, is_last_child(@branches, child))
      growth += extent.widths().shortcuts_size(account.child_count, @shortcuts[parent])
        - @spent_on(parent)
    }

    child = account.next_stop
  }

  growth
}

// Replaces one node's shortcuts.
internal fn Ledger.set(edit self, at: Int, shortcuts: Shortcuts) {
  proved require @is_right()
  claim 0 <= at < (old @shortcuts).size
    and @shortcuts == (old @shortcuts).with_item_at(at, shortcuts)
  claim @is_right(), @growth() == Growth { ..(old self).growth(), shortcuts: @shortcuts }

  spec before = self
  var child = @accounts[at].next_stop, growth = -@spent_on(at)
  spec change = Change { before: @growth(), shortcuts: @shortcuts.with_item_at(at, shortcuts), at }
  proof {
    @account_is(at)
    @passes_over(change, at)
    if at > 0 { only_the_last(@branches, at) }
    change.keeps_extent(at)
    change.before.of_one(at)
    change.after().of_one(at)
  }

  prove @is_current(change.before, at)
  prove every b in 0..@accounts.size {
    @is_current(if @is_moved(change, b) { change.before } else { change.after() }, b)
  } by {
    @is_unmoved(change, b)
  }

  @shortcuts[at] = shortcuts
  growth += @spent_on(at)
  if shortcuts.has_length { @accounts[@branches[at].parent].had_lengths_below = true }

  while child > 0 {
    invariant @has_layout_of(before),
      @has_flags(),
      before.is_stop(change, child),
      growth == change.rise(child, child + 1)
    invariant every b in 0..@accounts.size {
      @is_current(
        if b < child and before.is_moved(change, b) { change.before } else { change.after() },
        b,
      )
    }

    parent = @branches[child].parent
    proof {
      change.goes_up(child)
      before.account_is(parent)
      before.passes_over(change, parent)
    }

    prove @is_current(change.before, parent)
    spec earlier = self
    edit extent = @unsettled[@accounts[parent].extent]
    extent.grow(growth, is_last_child(@branches, child))
    widths = extent.widths()
    if widths != @accounts[parent].widths {
      growth -= @spent_on(parent)
      @accounts[parent].widths = widths
      growth += @spent_on(parent)
    }

    prove @is_current(change.after(), parent), growth == change.rise(parent, parent + 1)
    prove every b in 0..@accounts.size {
      @is_current(
        if b < parent and before.is_moved(change, b) { change.before } else { change.after() },
        b,
      )
    } by {
      prove earlier.is_current(
        if b < child and before.is_moved(change, b) { change.before } else { change.after() },
        b,
      )
    }

    child = @accounts[parent].next_stop
  }

  proof @keeps_layout(before)
  @added_bytes += growth
}

inline fn Ledger.spent_on(self, at: Int) -> Int {
  @accounts[at].widths.shortcuts_size(@accounts[at].child_count, @shortcuts[at])
}
