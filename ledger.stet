// Keeps an exact count of the bytes that shortcuts add, as they come and go.
//
// A shortcut's own bytes lie inside each of its ancestors. So they can push an ancestor's length or
// table into a wider number, and that growth can do the same further up.
//
// Few nodes are close enough to a wider number for that. A node is settled if its numbers are as
// wide with no shortcuts in the tree as with all of them. Growth passes over the settled nodes, so
// that a deep tree doesn't take quadratic time.
import ./format { ShortcutKind, Shortcuts }
import ./sizes { Extent }
import ./tree { Branch, is_last_child }

type Account {
  // A settled node keeps its first extent, which always gives the right widths.
  extent: Extent,
  is_settled: Bool,
  // Whether any child has ever had a length.
  had_lengths_below: Bool = false,
  // The nearest node, among this one and its ancestors, whose parent isn't settled. It's the root
  // if there's none.
  next_stop: u32,
}

// The lists have an item for each branch.
pub type Ledger {
  branches: [Branch],
  accounts: List<Account>,
  pub readonly shortcuts: List<Shortcuts>,
  pub readonly added_bytes: Int = 0,
}

// Starts with no shortcuts, which is how the extents were measured.
pub fn Ledger.new(branches: [Branch], extents: [Extent]) -> Ledger {
  from branches

  // Each account starts by adding up how much its extent would grow with every shortcut.
  every_shortcut = Shortcuts { has_length: true, has_table: true }
  var accounts =
    List.filled(branches.size, Account { extent: Extent {}, is_settled: false, next_stop: 0 })
  for at in reverse 0..branches.size {
    (smallest, growth) = (extents[at], accounts[at].extent)
    largest = Extent {
      children_size: smallest.children_size + growth.children_size,
      last_offset: smallest.last_offset + growth.last_offset,
    }

    accounts[at].extent = smallest
    accounts[at].is_settled = (smallest.length_size() == largest.length_size())
      & (smallest.table_width() == largest.table_width())
    if at > 0 {
      own_growth = largest.shortcuts_size(branches[at].child_count, every_shortcut)
      edit around = accounts[branches[at].parent].extent
      around.grow(growth.children_size + own_growth, is_last_child(branches, at))
    }
  }

  for at in 1..branches.size {
    parent = accounts[branches[at].parent]
    accounts[at].next_stop = if parent.is_settled { parent.next_stop } else { u32(at) }
  }

  Ledger { branches, accounts, shortcuts: List.filled(branches.size, Shortcuts {}) }
}

// How much a node would grow with one more shortcut. A table leaves nothing for the lengths of the
// children before the last to do, so its price is net of those, and may be negative.
pub inline fn Ledger.own_price(self, at: Int, kind: ShortcutKind) -> Int {
  var extent = @accounts[at].extent, freed = 0
  if kind == :table and @accounts[at].had_lengths_below {
    freed = @lengths_before_last(at)
    if not @accounts[at].is_settled { extent.grow(-freed, is_last: false) }
  }

  with_it = @shortcuts[at].including(kind)
  extent.shortcuts_size(@branches[at].child_count, with_it) - @spent_on(at) - freed
}

// The bytes in the lengths of a node's children, apart from its last.
fn Ledger.lengths_before_last(self, at: Int) -> Int {
  var size = 0
  for child in @branches[at].first_branch..@branches[at].branches_end {
    if @shortcuts[child].has_length and not is_last_child(@branches, child) {
      size += @accounts[child].extent.length_size()
    }
  }

  size
}

// How much the whole tree would grow if one node grew by `own_price`.
pub fn Ledger.full_price(self, at: Int, own_price: Int) -> Int {
  var child = @accounts[at].next_stop, growth = own_price
  while child > 0 {
    parent = @branches[child].parent
    var extent = @accounts[parent].extent
    extent.grow(growth, is_last_child(@branches, child))
    growth += extent.shortcuts_size(@branches[parent].child_count, @shortcuts[parent])
      - @spent_on(parent)
    child = @accounts[parent].next_stop
  }

  growth
}

// Replaces one node's shortcuts.
pub fn Ledger.set(edit self, at: Int, shortcuts: Shortcuts) {
  var child = @accounts[at].next_stop, growth = -@spent_on(at)
  @shortcuts[at] = shortcuts
  growth += @spent_on(at)
  if shortcuts.has_length { @accounts[@branches[at].parent].had_lengths_below = true }
  while child > 0 {
    parent = @branches[child].parent
    spent_before = @spent_on(parent)
    @accounts[parent].extent.grow(growth, is_last_child(@branches, child))
    growth += @spent_on(parent) - spent_before
    child = @accounts[parent].next_stop
  }

  @added_bytes += growth
}

inline fn Ledger.spent_on(self, at: Int) -> Int {
  @accounts[at].extent.shortcuts_size(@branches[at].child_count, @shortcuts[at])
}
