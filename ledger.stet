// Keeps an exact count of the bytes that shortcuts add, as they come and go.
//
// A shortcut's own bytes lie inside each of its ancestors. So they can push an ancestor's length or
// table into a wider number, and that growth can do the same further up.
//
// Few nodes are close enough to a wider number for that. A node is settled if its numbers are as
// wide with no shortcuts in the tree as with all of them. Growth passes over the settled nodes, so
// that a deep tree doesn't take quadratic time.
import ./format { ShortcutKind, Shortcuts }
import ./tree { Node, Tree, is_last_child }
import ./writer { Extent }

type Account {
  // A settled node keeps its first extent, which always gives the right widths.
  extent: Extent,
  is_settled: Bool,
  // The nearest node, among this one and its ancestors, whose parent isn't settled. It's the root
  // if there's none.
  next_stop: Int,
}

// The lists are in the outline's order.
pub type Ledger {
  outline: [Node],
  accounts: List<Account>,
  pub readonly shortcuts: List<Shortcuts>,
  // The tree's size with no shortcuts.
  pub readonly plain_size: Int,
  pub readonly added_bytes: Int = 0,
}

// Starts with no shortcuts.
pub fn Ledger.new(tree: Tree, outline: [Node]) -> Ledger {
  from outline

  shortcuts = List.filled(outline.size, Shortcuts {})
  smallest = writer.measure(tree, outline, shortcuts)
  every_shortcut = List.filled(outline.size, Shortcuts { has_length: true, has_table: true })
  largest = writer.measure(tree, outline, every_shortcut)

  var accounts = List<Account>()
  accounts.reserve(outline.size)
  for at, extent in smallest {
    parent = outline[at].parent
    is_settled = extent.length_size() == largest[at].length_size()
      and extent.table_width() == largest[at].table_width()
    next_stop = if at > 0 and accounts[parent].is_settled { accounts[parent].next_stop } else { at }
    accounts.push(Account { extent, is_settled, next_stop })
  }

  plain_size = writer.packed_size(tree, outline[0], Shortcuts {}, smallest[0])
  Ledger { outline, accounts, shortcuts, plain_size }
}

// How much a node would grow with one more shortcut. A table leaves nothing for the lengths of the
// children before the last to do, so its price is net of those, and may be negative.
pub fn Ledger.own_price(self, at: Int, kind: ShortcutKind) -> Int {
  node = @outline[at]
  var freed = 0
  if kind == :table {
    for child in node.first_child..node.children_end() - 1 {
      if @shortcuts[child].has_length { freed += @accounts[child].extent.length_size() }
    }
  }

  var extent = @accounts[at].extent
  if not @accounts[at].is_settled { extent.grow(-freed, is_last: false) }
  extent.shortcuts_size(node.child_count, @shortcuts[at].including(kind)) - @spent_on(at) - freed
}

// How much the whole tree would grow if one node grew by `own_price`.
pub fn Ledger.full_price(self, at: Int, own_price: Int) -> Int {
  var child = @accounts[at].next_stop, growth = own_price
  while child > 0 {
    parent = @outline[child].parent
    var extent = @accounts[parent].extent
    extent.grow(growth, is_last_child(@outline, child))
    growth += extent.shortcuts_size(@outline[parent].child_count, @shortcuts[parent])
      - @spent_on(parent)
    child = @accounts[parent].next_stop
  }

  growth
}

// Replaces one node's shortcuts.
pub fn Ledger.set(edit self, at: Int, shortcuts: Shortcuts) {
  var child = @accounts[at].next_stop, growth = -@spent_on(at)
  @shortcuts[at] = shortcuts
  growth += @spent_on(at)
  while child > 0 {
    parent = @outline[child].parent
    spent_before = @spent_on(parent)
    @accounts[parent].extent.grow(growth, is_last_child(@outline, child))
    growth += @spent_on(parent) - spent_before
    child = @accounts[parent].next_stop
  }

  @added_bytes += growth
}

fn Ledger.spent_on(self, at: Int) -> Int {
  @accounts[at].extent.shortcuts_size(@outline[at].child_count, @shortcuts[at])
}
