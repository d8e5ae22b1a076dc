// Packs a tree into bytes, and spends a small budget on skip offsets wherever sample lookups waste
// the most scanning.
//
// A path is a list of child indexes, counted from 0, and the root's is empty. A step is one node
// whose header a lookup reads. format.stet describes the bytes.

pub module

import ./cursor
import ./format { Shortcuts }
import ./planner
import ./reading { root_of }
import ./tree
import ./writer

pub type Tree = tree.Tree
pub type NodeId = tree.NodeId
pub type ShortcutKind = format.ShortcutKind
pub type Cursor = cursor.Cursor
pub type Damaged = format.Damaged

pub data Shortcut { node: NodeId, kind: ShortcutKind }

pub data Packed {
  // All that a reader needs. The other fields are a report.
  bytes: List<u8>,
  // Level by level, from the root.
  shortcuts: List<Shortcut>,
  // How much longer the bytes are than they'd be with no shortcuts.
  added_bytes: Int,
  // The steps that the sample lookups take together, without the shortcuts and with them.
  plain_steps: Int,
  steps: Int,
}

// Packs a tree, adding at most `budget` bytes of shortcuts that speed up the sample lookups. Each
// lookup is a path from the root. Repeat one to give it more weight.
pub fn pack(source: Tree, lookups: [List<Int>], budget: Int) -> Packed {
  require budget >= 0

  claim result.added_bytes <= budget

  (outline, extents) = source.outline()
  plain_size = writer.tree_size(source, outline, Shortcuts {}, extents[0])
  plan = planner.plan(outline, extents, lookups, budget)
  bytes = writer.write(source, outline, extents, plan.shortcuts)
  added_bytes = bytes.size - plain_size
  if added_bytes != plan.added_bytes or added_bytes > budget {
    panic("the planner miscounted its bytes")
  }

  var shortcuts = List<Shortcut>()
  for at, chosen in plan.shortcuts {
    if chosen.has_length {
      shortcuts.push(Shortcut { node: outline.id_of(at), kind: :length })
    }

    if chosen.has_table {
      shortcuts.push(Shortcut { node: outline.id_of(at), kind: :table })
    }
  }

  Packed { bytes, shortcuts, added_bytes, plain_steps: plan.plain_steps, steps: plan.steps }
}

// Returns a cursor at the root of a packed tree. It borrows the bytes, and reads only the root's
// header, so damage elsewhere is found when a cursor reaches it.
pub inline fn open(bytes: [u8]) -> Cursor fails Damaged {
  claim never allocates
  claim never panics
  claim terminates
  claim if succeeds { root_of(bytes) == result.spot() } else { root_of(bytes) is none }

  cursor.open(bytes)
}
