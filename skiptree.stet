// Packs a tree into bytes, and spends a small budget on skip offsets wherever sample lookups waste
// the most scanning.
//
// A path is a list of child indexes, counted from 0, and the root's is empty. A step is one node
// whose header a lookup reads. format.stet describes the bytes.

pub module

import ./cursor
import ./format
import ./pages { PageSize, Paging, is_padded, largest_page_size, lengthening, whole_pages }
import ./planner
import ./proofs/demand { Demand }
import ./proofs/growth { Growth }
import ./proofs/needed
import ./proofs/paths { no_path_is_worse, worst_is_at_least_height }
import ./reading { root_of }
import ./search
import ./sizes { Extent }
import ./tree
import ./under_ceiling
import ./worst { Survey, lowest_ceiling }
import ./writer

pub type Tree = tree.Tree
pub type NodeId = tree.NodeId
pub type Shortcut = tree.Shortcut
pub type ShortcutKind = format.ShortcutKind
pub type Cursor = cursor.Cursor
pub type Walk = cursor.Walk
pub type Visit = cursor.Visit
pub type Damaged = format.Damaged

pub data Packed {
  // All that a reader needs. The other fields are a report.
  bytes: List<u8>,
  // Level by level, from the root.
  shortcuts: List<Shortcut>,
  // How much longer the bytes are than they'd be with no shortcuts, before any padding.
  added_bytes: Int,
  // The steps that the sample lookups take together, without the shortcuts and with them.
  plain_steps: Int,
  steps: Int,
  // How many of the bytes are only there to fill the last page.
  padding: Int = 0,
}

// Packs a tree, adding at most `budget` bytes of shortcuts that speed up the sample lookups. Each
// lookup is a path from the root. Repeat one to give it more weight.
//
// The bytes are padded with 255 to a multiple of `page_size`. A page that only the shortcuts need
// counts against the budget in full.
pub fn pack(source: Tree, lookups: [List<Int>], budget: Int, page_size: Int = 1) -> Packed {
  require budget >= 0, 1 <= page_size <= largest_page_size

  // The bytes are those of my tree, with the shortcuts that I'm told about, and then the padding.
  spec unpadded = source.subtree(result.shortcuts, 0).bytes()
  spec plain_size = source.subtree([], 0).bytes().size
  claim is_padded(result.bytes, unpadded, page_size)
  claim result.padding == result.bytes.size - unpadded.size
  claim unpadded.size - plain_size == result.added_bytes <= budget

  // They fill whole pages, and the shortcuts never cost me a page that my budget doesn't cover.
  claim result.bytes.size % page_size == 0, 0 <= result.padding < page_size
  claim result.bytes.size - whole_pages(plain_size, page_size) <= budget

  // Without any one of the shortcuts, the samples would take more steps.
  claim every shortcut in result.shortcuts { source.needs(result.shortcuts, shortcut, lookups) }

  // The steps that I'm told about are the ones that the samples take.
  claim result.steps == source.subtree(result.shortcuts, 0).total_steps(lookups)
  claim result.plain_steps == source.subtree([], 0).total_steps(lookups)

  (outline, extents) = source.outline()
  paging = Paging { page_size, plain_size: writer.plain_size(source, outline, extents) }
  plan = plan_in_pages(outline, extents, lookups, budget, paging, proof_only(source))
  proof needed.each_is_needed(
    tree.Packing { tree: source, outline, shortcuts: plan.shortcuts },
    lookups,
    plan.shortcuts.size,
  )
  carry_out(plan, source, outline, extents, page_size)
}

// Plans with the whole budget first, so that a page size only changes the shortcuts if they'd add a
// page that the budget doesn't cover.
fn plan_in_pages(
  outline: tree.Outline,
  extents: [Extent],
  lookups: [List<Int>],
  budget: Int,
  paging: Paging,
  source: ProofOnly<Tree>,
) -> planner.Plan {
  spec plain = tree.plain_packing(source, outline)
  proved require plain.is_valid(), plain.has_extents(extents), budget >= 0
  claim result.is_exact(plain, lookups, budget), paging.covers(budget, result.added_bytes)
  claim Demand { outline, lookups }.uses_all(result.shortcuts)

  room = paging.room(budget)
  plan = planner.plan(outline, extents, lookups, budget, source)
  if plan.added_bytes <= room { return plan }
  planner.plan(outline, extents, lookups, room, source)
}

pub data PackedWithCeiling {
  packed: Packed,
  // The most steps that any lookup takes, and the first node in a walk's order that takes them.
  worst_steps: Int,
  worst_path: List<Int>,
}

// What `pack` claims of its bytes, their size and the samples' steps.
spec fn Packed.is_of(
  self,
  source: Tree,
  lookups: [List<Int>],
  budget: Int,
  page_size: PageSize,
) -> Bool {
  (top, plain) = (source.subtree(@shortcuts, 0), source.subtree([], 0))
  is_padded(@bytes, top.bytes(), page_size)
    and @padding == @bytes.size - top.bytes().size
    and top.bytes().size - plain.bytes().size == @added_bytes <= budget
    and @bytes.size % page_size == 0
    and 0 <= @padding < page_size
    and @bytes.size - whole_pages(plain.bytes().size, page_size) <= budget
    and @steps == top.total_steps(lookups)
    and @plain_steps == plain.total_steps(lookups)
}

pub type Refusal =
  // No shortcuts could meet the ceiling. It holds the lowest one that can be met.
  | too_low(Int)
  // No way was found within the budget. It holds a budget that's enough, whatever the samples are.
  | over_budget(Int)

pub Refusal is Shown {
  fn text(self) -> Text {
    match self {
      :too_low(lowest) => "the ceiling is too low: the lowest that this tree can meet is {lowest}"
      :over_budget(enough) =>
        "the ceiling wasn't met within the budget: a budget of {enough} is enough"
    }
  }
}

// Packs a tree so that no lookup from the root takes more steps than `ceiling`, whether or not it's
// a sample. What's left of the budget speeds up the samples. If `pack` would meet the ceiling, this
// gives the same bytes. It pads them as `pack` does.
pub fn pack_with_ceiling(
  source: Tree,
  lookups: [List<Int>],
  budget: Int,
  ceiling: Int,
  page_size: Int = 1,
) -> PackedWithCeiling fails Refusal {
  require budget >= 0, 1 <= page_size <= largest_page_size

  spec height = source.subtree([], 0).height()
  claim (fails :too_low(_)) == (ceiling < height), if fails :too_low(lowest) { lowest == height }

  // The budget that's named depends only on the tree, the ceiling and the page size, and is enough.
  spec outlined = source.outline()
  spec price = Growth {
    branches: outlined.0.branches,
    extents: outlined.1,
    shortcuts: search.meet(outlined.0, outlined.1, ceiling),
  }.of(0, 1)

  spec enough = lengthening(source.subtree([], 0).bytes().size, price, page_size)
  claim if fails :over_budget(named) { budget < named and named == enough }

  // The report is as true as the one from `pack`.
  claim if succeeds { result.packed.is_of(source, lookups, budget, page_size) }

  // Without any one of the shortcuts, the samples would take more steps or some path would pass it.
  claim if succeeds {
    every shortcut in result.packed.shortcuts {
      source.needs_under(ceiling, result.packed.shortcuts, shortcut, lookups)
    }
  }

  // No lookup passes my ceiling, and the worst steps that I'm told are the true worst.
  claim if succeeds {
    top = source.subtree(result.packed.shortcuts, 0)
    (every path: List<Int> { top.steps(path) <= result.worst_steps <= ceiling })
      and top.steps(result.worst_path) == result.worst_steps
      and top.is_first_worst(result.worst_path)
  }

  // If `pack` meets the ceiling, I get just what it gives.
  claim if pack(source, lookups, budget, page_size) returns usual
      and source.subtree(usual.shortcuts, 0).worst_steps() <= ceiling {
    succeeds and result.packed == usual
  }

  prove every listed: List<Shortcut> { height <= source.subtree(listed, 0).worst_steps() } by {
    worst_is_at_least_height(source, listed, 0)
  }

  (outline, extents) = source.outline()
  lowest = lowest_ceiling(outline, proof_only(source))
  if ceiling < lowest { fail :too_low(lowest) }

  paging = Paging { page_size, plain_size: writer.plain_size(source, outline, extents) }
  var plan = plan_in_pages(outline, extents, lookups, budget, paging, proof_only(source))
  if Survey(outline, plan.shortcuts).worst_steps() > ceiling {
    proof {
      tree.Packing { tree: source, outline, shortcuts: plan.shortcuts }.branch_is(0)
    }

    plan = plan_in_pages_under_ceiling(
      outline,
      extents,
      lookups,
      budget,
      ceiling,
      paging,
      proof_only(source),
    ) catch over {
      fail :over_budget(paging.budget_for(over.price))
    }
  }

  survey = Survey(outline, plan.shortcuts)
  (worst_steps, worst_path) = (survey.worst_steps(), survey.worst_path(proof_only(source)))
  if worst_steps > ceiling { panic("the plan passes the ceiling") }
  spec packing = tree.Packing { tree: source, outline, shortcuts: plan.shortcuts }
  spec top = packing.branch(0)
  proof needed.each_helps(packing, lookups, ceiling, plan.shortcuts.size)
  prove every path: List<Int> { top.steps(path) <= worst_steps } by { no_path_is_worse(top, path) }
  PackedWithCeiling {
    packed: carry_out(plan, source, outline, extents, page_size),
    worst_steps,
    worst_path,
  }
}

// Like `plan_in_pages`, but it starts from shortcuts that meet a ceiling.
fn plan_in_pages_under_ceiling(
  outline: tree.Outline,
  extents: [Extent],
  lookups: [List<Int>],
  budget: Int,
  ceiling: Int,
  paging: Paging,
  source: ProofOnly<Tree>,
) -> planner.Plan fails under_ceiling.OverBudget {
  spec plain = tree.plain_packing(source, outline)
  proved require plain.is_valid(), plain.has_extents(extents), budget >= 0
  proved require outline.branches[0].child_count > 0
  spec price = Growth {
    branches: outline.branches,
    extents,
    shortcuts: search.meet(outline, extents, ceiling),
  }.of(0, 1)

  claim if fails under_ceiling.OverBudget(over) {
    over.price == price and not paging.covers(budget, price)
  }

  claim if succeeds {
    result.is_exact(plain, lookups, budget)
      and paging.covers(budget, result.added_bytes)
      and needed.all_help(tree.Packing { ..plain, shortcuts: result.shortcuts }, lookups, ceiling)
  }

  room = paging.room(budget)
  start = search.meet(outline, extents, ceiling)
  plan = under_ceiling.plan(outline, extents, lookups, budget, ceiling, start, source)
  if plan.added_bytes <= room { return plan }
  under_ceiling.plan(outline, extents, lookups, room, ceiling, start, source)
}

// The extents are those with no shortcuts.
fn carry_out(
  plan: planner.Plan,
  source: Tree,
  outline: tree.Outline,
  take extents: List<Extent>,
  page_size: PageSize,
) -> Packed {
  spec plain = tree.plain_packing(source, outline)
  proved require plain.is_valid(), plain.has_extents(extents), plan.shortcuts.size == extents.size
  claim result.shortcuts == outline.listing(plan.shortcuts, plan.shortcuts.size)
  claim source.subtree(result.shortcuts, 0)
    == tree.Packing { ..plain, shortcuts: plan.shortcuts }.branch(0)
  claim source.subtree([], 0) == plain.branch(0)
  spec unpadded = source.subtree(result.shortcuts, 0).bytes()
  claim is_padded(result.bytes, unpadded, page_size)
  claim result.padding == result.bytes.size - unpadded.size
  claim (result.added_bytes, result.plain_steps, result.steps)
    == (plan.added_bytes, plan.plain_steps, plan.steps)

  var bytes = writer.write(source, outline, extents, plan.shortcuts)
  padding = pages.pad(edit bytes, page_size)
  shortcuts = outline.list(plan.shortcuts)
  proof {
    tree.Packing { tree: source, outline, shortcuts: plan.shortcuts }.is_subtree(shortcuts)
    tree.plain_packing(source, outline).is_subtree([])
  }

  Packed {
    bytes,
    shortcuts,
    added_bytes: plan.added_bytes,
    plain_steps: plan.plain_steps,
    steps: plan.steps,
    padding,
  }
}

// Returns a cursor at the root of a packed tree. It borrows the bytes, and reads only the root's
// header, so damage elsewhere is found when a cursor reaches it.
pub inline fn open(bytes: [u8]) -> Cursor fails Damaged {
  claim never allocates
  claim never panics
  claim terminates
  claim if succeeds { root_of(bytes) == result.spot() } else { root_of(bytes) is none }

  cursor.open(bytes)
}
