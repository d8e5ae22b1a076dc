// Packs a tree into bytes, and spends a small budget on skip offsets wherever sample lookups waste
// the most scanning.
//
// A path is a list of child indexes, counted from 0, and the root's is empty. A step is one node
// whose header a lookup reads. format.stet describes the bytes.

pub module

import ./cursor
import ./format
import ./planner
import ./proofs/needed
import ./reading { root_of }
import ./tree
import ./writer

pub type Tree = tree.Tree
pub type NodeId = tree.NodeId
pub type Shortcut = tree.Shortcut
pub type ShortcutKind = format.ShortcutKind
pub type Cursor = cursor.Cursor
pub type Walk = cursor.Walk
pub type Visit = cursor.Visit
pub type Damaged = format.Damaged

pub data Packed {
  // All that a reader needs. The other fields are a report.
  bytes: List<u8>,
  // Level by level, from the root.
  shortcuts: List<Shortcut>,
  // How much longer the bytes are than they'd be with no shortcuts.
  added_bytes: Int,
  // The steps that the sample lookups take together, without the shortcuts and with them.
  plain_steps: Int,
  steps: Int,
}

// Packs a tree, adding at most `budget` bytes of shortcuts that speed up the sample lookups. Each
// lookup is a path from the root. Repeat one to give it more weight.
pub fn pack(source: Tree, lookups: [List<Int>], budget: Int) -> Packed {
  require budget >= 0

  // The bytes are those of my tree, with the shortcuts that I'm told about.
  claim result.bytes == source.subtree(result.shortcuts, 0).bytes()
  claim result.bytes.size - source.subtree([], 0).bytes().size == result.added_bytes <= budget

  // Without any one of the shortcuts, the samples would take more steps.
  claim every shortcut in result.shortcuts { source.needs(result.shortcuts, shortcut, lookups) }

  // The steps that I'm told about are the ones that the samples take.
  claim result.steps == source.subtree(result.shortcuts, 0).total_steps(lookups)
  claim result.plain_steps == source.subtree([], 0).total_steps(lookups)

  (outline, extents) = source.outline()
  plan = planner.plan(outline, extents, lookups, budget, proof_only(source))
  bytes = writer.write(source, outline, extents, plan.shortcuts)
  shortcuts = outline.list(plan.shortcuts)
  proof {
    packing = tree.Packing { tree: source, outline, shortcuts: plan.shortcuts }
    packing.is_subtree(shortcuts)
    tree.plain_packing(source, outline).is_subtree([])
    needed.each_is_needed(packing, lookups, plan.shortcuts.size)
  }

  Packed {
    bytes,
    shortcuts,
    added_bytes: plan.added_bytes,
    plain_steps: plan.plain_steps,
    steps: plan.steps,
  }
}

// Returns a cursor at the root of a packed tree. It borrows the bytes, and reads only the root's
// header, so damage elsewhere is found when a cursor reaches it.
pub inline fn open(bytes: [u8]) -> Cursor fails Damaged {
  claim never allocates
  claim never panics
  claim terminates
  claim if succeeds { root_of(bytes) == result.spot() } else { root_of(bytes) is none }

  cursor.open(bytes)
}
