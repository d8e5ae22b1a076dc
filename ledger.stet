// Keeps an exact count of the bytes that shortcuts add, as they come and go.
//
// A shortcut's own bytes lie inside each of its ancestors. So they can push an ancestor's length or
// table into a wider number, and that growth can do the same further up.
//
// Few nodes are close enough to a wider number for that. A node is settled if its numbers are as
// wide with no shortcuts in the tree as with all of them. Growth passes over the settled nodes, so
// that a deep tree doesn't take quadratic time.
import ./format { ShortcutKind, Shortcuts }
import ./sizes { Extent, Widths }
import ./tree { Branch, is_last_child }

// The planner prices every branch several times, so all that a price needs is kept small and in one
// place.
type Account {
  child_count: u32,
  widths: Widths,
  // Whether any child has ever had a length.
  had_lengths_below: Bool = false,
  // Where the node's extent is in `unsettled`, or 0 if it's settled.
  extent: u32 = 0,
  // The nearest node, among this one and its ancestors, whose parent isn't settled. It's the root
  // if there's none.
  next_stop: u32 = 0,
}

// `accounts` and `shortcuts` have an item for each branch.
pub type Ledger {
  branches: [Branch],
  accounts: List<Account>,
  // The first isn't used.
  unsettled: List<Extent>,
  pub readonly shortcuts: List<Shortcuts>,
  pub readonly added_bytes: Int = 0,
}

// Starts with no shortcuts, which is how the extents were measured.
pub fn Ledger.new(branches: [Branch], extents: [Extent]) -> Ledger {
  from branches

  var accounts = List.filled_by(branches.size, at => Account {
    child_count: branches[at].child_count,
    widths: extents[at].widths(),
  })

  // How much each extent would grow if every node had both shortcuts.
  var growths = List.filled(branches.size, Extent {})
  var unsettled: List<Extent> = [Extent {}]
  every_shortcut = Shortcuts { has_length: true, has_table: true }
  for at in reverse 0..branches.size {
    growth = growths[at]
    widest = Extent {
      children_size: extents[at].children_size + growth.children_size,
      last_offset: extents[at].last_offset + growth.last_offset,
    }.widths()

    if widest != accounts[at].widths {
      accounts[at].extent = u32(unsettled.size)
      unsettled.push(extents[at])
    }

    if at == 0 { break }
    own_growth = widest.shortcuts_size(branches[at].child_count, every_shortcut)
    edit around = growths[branches[at].parent]
    around.grow(growth.children_size + own_growth, is_last_child(branches, at))
  }

  for at in 1..branches.size {
    parent = accounts[branches[at].parent]
    accounts[at].next_stop = if parent.extent == 0 { parent.next_stop } else { u32(at) }
  }

  Ledger { branches, accounts, unsettled, shortcuts: List.filled(branches.size, Shortcuts {}) }
}

// How much a node would grow with one more shortcut. A table leaves nothing for the lengths of the
// children before the last to do, so its price is net of those, and may be negative.
pub inline fn Ledger.own_price(self, at: Int, kind: ShortcutKind) -> Int {
  account = @accounts[at]
  if kind == :table and account.had_lengths_below { return @net_table_price(at) }

  missing = Shortcuts {
    has_length: (kind == :length) & (not @shortcuts[at].has_length),
    has_table: (kind == :table) & (not @shortcuts[at].has_table),
  }

  account.widths.shortcuts_size(account.child_count, missing)
}

fn Ledger.net_table_price(self, at: Int) -> Int {
  var freed = 0
  for child in @branches[at].first_branch..@branches[at].branches_end {
    if @shortcuts[child].has_length and not is_last_child(@branches, child) {
      freed += @accounts[child].widths.length
    }
  }

  var widths = @accounts[at].widths
  if @accounts[at].extent != 0 {
    var extent = @unsettled[@accounts[at].extent]
    extent.grow(-freed, is_last: false)
    widths = extent.widths()
  }

  with_table = @shortcuts[at].including(:table)
  widths.shortcuts_size(@accounts[at].child_count, with_table) - @spent_on(at) - freed
}

// How much the whole tree would grow if one node grew by `own_price`.
pub fn Ledger.full_price(self, at: Int, own_price: Int) -> Int {
  var child = @accounts[at].next_stop, growth = own_price
  while child > 0 {
    parent = @branches[child].parent
    account = @accounts[parent]
    if @shortcuts[parent].has_length | @shortcuts[parent].has_table {
      var extent = @unsettled[account.extent]
      extent.grow(growth, is_last_child(@branches, child))
      growth += extent.widths().shortcuts_size(account.child_count, @shortcuts[parent])
        - @spent_on(parent)
    }

    child = account.next_stop
  }

  growth
}

// Replaces one node's shortcuts.
pub fn Ledger.set(edit self, at: Int, shortcuts: Shortcuts) {
  claim 0 <= at < (old @shortcuts).size
    and @shortcuts == (old @shortcuts).with_item_at(at, shortcuts)

  var child = @accounts[at].next_stop, growth = -@spent_on(at)
  @shortcuts[at] = shortcuts
  growth += @spent_on(at)
  if shortcuts.has_length { @accounts[@branches[at].parent].had_lengths_below = true }
  while child > 0 {
    parent = @branches[child].parent
    edit extent = @unsettled[@accounts[parent].extent]
    extent.grow(growth, is_last_child(@branches, child))
    widths = extent.widths()
    if widths != @accounts[parent].widths {
      growth -= @spent_on(parent)
      @accounts[parent].widths = widths
      growth += @spent_on(parent)
    }

    child = @accounts[parent].next_stop
  }

  @added_bytes += growth
}

inline fn Ledger.spent_on(self, at: Int) -> Int {
  @accounts[at].widths.shortcuts_size(@accounts[at].child_count, @shortcuts[at])
}
