// Keeps an exact count of the bytes that shortcuts add, as they come and go.
//
// A shortcut's own bytes lie inside each of its ancestors. So they can push an ancestor's length or
// table into a wider number, and that growth can do the same further up.
import ./format { ShortcutKind, Shortcuts }
import ./tree { Node, Tree, is_last_child }
import ./writer { Extent }

// The lists are in the outline's order.
pub type Ledger {
  outline: [Node],
  extents: List<Extent>,
  pub readonly shortcuts: List<Shortcuts>,
  // The tree's size with no shortcuts.
  pub readonly plain_size: Int,
  pub readonly added_bytes: Int = 0,
}

// Starts with no shortcuts.
pub fn Ledger.new(tree: Tree, outline: [Node]) -> Ledger {
  from outline

  shortcuts = List.filled(outline.size, Shortcuts {})
  extents = writer.measure(tree, outline, shortcuts)
  plain_size = writer.packed_size(tree, outline[0], Shortcuts {}, extents[0])
  Ledger { outline, extents, shortcuts, plain_size }
}

// How much a node would grow with one more shortcut. A table leaves nothing for the lengths of the
// children before the last to do, so its price is net of those, and may be negative.
pub fn Ledger.own_price(self, at: Int, kind: ShortcutKind) -> Int {
  node = @outline[at]
  var freed = 0
  if kind == :table {
    for child in node.first_child..node.children_end() - 1 {
      if @shortcuts[child].has_length { freed += @extents[child].length_size() }
    }
  }

  var extent = @extents[at]
  extent.grow(-freed, is_last: false)
  extent.shortcuts_size(node.child_count, @shortcuts[at].including(kind)) - @spent_on(at) - freed
}

// How much the whole tree would grow if one node grew by `own_price`.
pub fn Ledger.full_price(self, at: Int, own_price: Int) -> Int {
  var child = at, growth = own_price
  while child > 0 {
    parent = @outline[child].parent
    var extent = @extents[parent]
    extent.grow(growth, is_last_child(@outline, child))
    growth += extent.shortcuts_size(@outline[parent].child_count, @shortcuts[parent])
      - @spent_on(parent)
    child = parent
  }

  growth
}

// Replaces one node's shortcuts.
pub fn Ledger.set(edit self, at: Int, shortcuts: Shortcuts) {
  var child = at, growth = -@spent_on(at)
  @shortcuts[at] = shortcuts
  growth += @spent_on(at)
  while child > 0 {
    parent = @outline[child].parent
    spent_before = @spent_on(parent)
    @extents[parent].grow(growth, is_last_child(@outline, child))
    growth += @spent_on(parent) - spent_before
    child = parent
  }

  @added_bytes += growth
}

fn Ledger.spent_on(self, at: Int) -> Int {
  @extents[at].shortcuts_size(@outline[at].child_count, @shortcuts[at])
}
