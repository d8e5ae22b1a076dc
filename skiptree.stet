// Packs a tree into bytes, and spends a small budget on skip offsets wherever sample lookups waste
// the most scanning.
//
// A path is a list of child indexes, counted from 0, and the root's is empty. A step is one node
// whose header a lookup reads. format.stet describes the bytes.

pub module

part packer

import ./cursor
import ./format
import ./pages { PageSize, is_padded, largest_page_size, lengthening, whole_pages }
import ./proofs/paths { worst_is_at_least_height }
import ./reading { root_of }
import ./tree

pub type Tree = tree.Tree
pub type NodeId = tree.NodeId
pub type Shortcut = tree.Shortcut
pub type ShortcutKind = format.ShortcutKind
pub type Cursor = cursor.Cursor
pub type Walk = cursor.Walk
pub type Visit = cursor.Visit
pub type Damaged = format.Damaged

pub data Packed {
  // All that a reader needs. The other fields are a report.
  bytes: List<u8>,
  // Level by level, from the root.
  shortcuts: List<Shortcut>,
  // How much longer the bytes are than they'd be with no shortcuts, before any padding.
  added_bytes: Int,
  // The steps that the sample lookups take together, without the shortcuts and with them.
  plain_steps: Int,
  steps: Int,
  // How many of the bytes are only there to fill the last page.
  padding: Int = 0,
}

// What both ways to pack promise of their bytes and their report.
spec fn Packed.is_of(
  self,
  source: Tree,
  lookups: [List<Int>],
  budget: Int,
  page_size: PageSize,
) -> Bool {
  (top, plain) = (source.subtree(@shortcuts, 0), source.subtree([], 0))
  (unpadded, plain_size) = (top.bytes(), plain.bytes().size)

  // The bytes are those of my tree, with the shortcuts that I'm told about, and then the padding.
  holds_my_tree = is_padded(@bytes, unpadded, page_size) and @padding == @bytes.size - unpadded.size

  // They fill whole pages, and less than a page of them is padding.
  fills_pages = @bytes.size % page_size == 0 and 0 <= @padding < page_size

  // The shortcuts never cost me a byte or a page that my budget doesn't cover.
  keeps_to_budget = unpadded.size - plain_size == @added_bytes <= budget
    and @bytes.size - whole_pages(plain_size, page_size) <= budget

  // The steps that I'm told about are the ones that the samples take.
  has_true_steps = @steps == top.total_steps(lookups) and @plain_steps == plain.total_steps(lookups)

  holds_my_tree and fills_pages and keeps_to_budget and has_true_steps
}

// Packs a tree, adding at most `budget` bytes of shortcuts that speed up the sample lookups. Each
// lookup is a path from the root. Repeat one to give it more weight.
//
// The bytes are padded with 255 to a multiple of `page_size`. A page that only the shortcuts need
// counts against the budget in full.
pub fn pack(source: Tree, lookups: [List<Int>], budget: Int, page_size: Int = 1) -> Packed {
  require budget >= 0, 1 <= page_size <= largest_page_size

  // The bytes hold my tree within my budget, and the report is true.
  claim result.is_of(source, lookups, budget, page_size)

  // Without any one of the shortcuts, the samples would take more steps.
  claim every shortcut in result.shortcuts { source.needs(result.shortcuts, shortcut, lookups) }

  packer = Packer(source, lookups, budget, page_size)
  plan = packer.plan()
  proof needed.each_is_needed(packer.packing(plan), lookups, plan.shortcuts.size)
  packer.carry_out(plan)
}

pub data PackedWithCeiling {
  packed: Packed,
  // The most steps that any lookup takes, and the first node in a walk's order that takes them.
  worst_steps: Int,
  worst_path: List<Int>,
}

pub type Refusal =
  // No shortcuts could meet the ceiling. It holds the lowest one that can be met.
  | too_low(Int)
  // No way was found within the budget. It holds a budget that's enough, whatever the samples are.
  | over_budget(Int)

pub Refusal is Shown {
  fn text(self) -> Text {
    match self {
      :too_low(lowest) => "the ceiling is too low: the lowest that this tree can meet is {lowest}"
      :over_budget(enough) =>
        "the ceiling wasn't met within the budget: a budget of {enough} is enough"
    }
  }
}

// Packs a tree so that no lookup from the root takes more steps than `ceiling`, whether or not it's
// a sample. What's left of the budget speeds up the samples. If `pack` would meet the ceiling, this
// gives the same bytes. It pads them as `pack` does.
pub fn pack_with_ceiling(
  source: Tree,
  lookups: [List<Int>],
  budget: Int,
  ceiling: Int,
  page_size: Int = 1,
) -> PackedWithCeiling fails Refusal {
  require budget >= 0, 1 <= page_size <= largest_page_size

  // It's too low just when it's below the number of nodes on the longest path, and I'm told that.
  spec height = source.subtree([], 0).height()
  claim (fails :too_low(_)) == (ceiling < height), if fails :too_low(lowest) { lowest == height }

  // The budget that's named depends only on the tree, the ceiling and the page size, and is enough.
  spec outlined = source.outline()
  spec price = price_of(search.meet(outlined.0, outlined.1, ceiling), outlined.0, outlined.1)
  spec enough = lengthening(source.subtree([], 0).bytes().size, price, page_size)
  claim if fails :over_budget(named) { budget < named and named == enough }

  // The bytes hold my tree within my budget, and the report is true.
  claim if succeeds { result.packed.is_of(source, lookups, budget, page_size) }

  // Without any one of the shortcuts, the samples would take more steps or some path would pass it.
  claim if succeeds {
    every shortcut in result.packed.shortcuts {
      source.needs_under(ceiling, result.packed.shortcuts, shortcut, lookups)
    }
  }

  // No lookup passes my ceiling, and the worst steps that I'm told are the true worst.
  claim if succeeds {
    top = source.subtree(result.packed.shortcuts, 0)
    (every path: List<Int> { top.steps(path) <= result.worst_steps <= ceiling })
      and top.steps(result.worst_path) == result.worst_steps
      and top.is_first_worst(result.worst_path)
  }

  // If `pack` meets the ceiling, I get just what it gives.
  claim if pack(source, lookups, budget, page_size) returns usual
      and source.subtree(usual.shortcuts, 0).worst_steps() <= ceiling {
    succeeds and result.packed == usual
  }

  prove every listed: List<Shortcut> { height <= source.subtree(listed, 0).worst_steps() } by {
    worst_is_at_least_height(source, listed, 0)
  }

  packer = Packer(source, lookups, budget, page_size)
  lowest = packer.lowest_ceiling()
  if ceiling < lowest { fail :too_low(lowest) }

  var plan = packer.plan()
  if packer.worst_steps(plan) > ceiling {
    proof packer.packing(plan).branch_is(0)
    plan = packer.plan_under(ceiling)
  }

  proof needed.each_helps(packer.packing(plan), lookups, ceiling, plan.shortcuts.size)
  (worst_steps, worst_path) = packer.checked_worst(plan, ceiling)
  PackedWithCeiling { packed: packer.carry_out(plan), worst_steps, worst_path }
}

// Returns a cursor at the root of a packed tree. It borrows the bytes, and reads only the root's
// header, so damage elsewhere is found when a cursor reaches it.
pub inline fn open(bytes: [u8]) -> Cursor fails Damaged {
  claim never allocates
  claim never panics
  claim terminates
  claim if succeeds { root_of(bytes) == result.spot() } else { root_of(bytes) is none }

  cursor.open(bytes)
}
