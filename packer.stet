// The work behind both ways to pack: it plans the shortcuts, and then writes and pads the bytes.
part of skiptree

import ./format { Shortcuts }
import ./pages { Paging }
import ./planner { Plan }
import ./proofs/demand { Demand }
import ./proofs/growth { Growth }
import ./proofs/needed
import ./proofs/paths { no_path_is_worse }
import ./search
import ./sizes { Extent }
import ./tree { Outline, Packing, plain_packing }
import ./under_ceiling
import ./worst { Survey }
import ./writer

// What the caller asked for, and the tree's measurements with no shortcuts.
type Packer {
  source: read Tree,
  lookups: [List<Int>],
  budget: Int,
  paging: Paging,
  outline: Outline,
  extents: List<Extent>,
}

spec fn Packer.plain(self) -> Packing { plain_packing(@source, @outline) }

spec fn Packer.packing(self, plan: Plan) -> Packing {
  Packing { ..@plain(), shortcuts: plan.shortcuts }
}

spec fn Packer.is_right(self) -> Bool {
  @budget >= 0
    and @plain().is_valid()
    and @plain().has_extents(@extents)
    and @paging.plain_size == @source.subtree([], 0).bytes().size
}

// Whether a plan's numbers are true, and the budget covers both its bytes and its pages.
spec fn Packer.accepts(self, plan: Plan) -> Bool {
  plan.is_exact(@plain(), @lookups, @budget) and @paging.covers(@budget, plan.added_bytes)
}

inline fn Packer.new(
  source: Tree,
  lookups: [List<Int>],
  budget: Int,
  page_size: PageSize,
) -> Packer {
  from source, lookups

  proved require budget >= 0
  claim result.is_right()

  (outline, extents) = source.outline()
  paging = Paging { page_size, plain_size: writer.plain_size(source, outline, extents) }
  Packer { source, lookups, budget, paging, outline, extents }
}

// The tree, for the functions whose claims speak of it though their code doesn't read it.
fn Packer.proof_tree(self) -> ProofOnly<Tree> { proof_only(@source) }

// Plans with the whole budget first, so that a page size only changes the shortcuts if they'd add a
// page that the budget doesn't cover. If they would, it plans again with the room that there is.
inline fn Packer.plan_in_pages<E>(self, plan_within: fn(Int) -> Plan fails E) -> Plan fails E {
  room = @paging.room(@budget)
  plan = plan_within(@budget)
  if plan.added_bytes <= room { plan } else { plan_within(room) }
}

fn Packer.plan(self) -> Plan {
  proved require @is_right()
  claim @accepts(result), Demand { outline: @outline, lookups: @lookups }.uses_all(result.shortcuts)

  @plan_in_pages(budget => planner.plan(@outline, @extents, @lookups, budget, @proof_tree()))
}

// The bytes that these shortcuts add to a tree, whose extents are those with none.
spec fn price_of(shortcuts: [Shortcuts], outline: Outline, extents: [Extent]) -> Int {
  Growth { branches: outline.branches, extents, shortcuts }.of(0, 1)
}

// Starts from cheap shortcuts that meet the ceiling, which can't be too low.
fn Packer.plan_under(self, ceiling: Int) -> Plan fails Refusal {
  proved require @is_right(), @outline.branches[0].child_count > 0
  spec price = price_of(search.meet(@outline, @extents, ceiling), @outline, @extents)
  spec enough = lengthening(@paging.plain_size, price, @paging.page_size)
  claim if fails {
    fails :over_budget(named) and @budget < named and named == enough
  }

  claim if succeeds {
    @accepts(result) and needed.all_help(@packing(result), @lookups, ceiling)
  }

  start = search.meet(@outline, @extents, ceiling)
  @plan_in_pages(budget => {
    under_ceiling.plan(@outline, @extents, @lookups, budget, ceiling, start, @proof_tree())
  }) catch over {
    fail :over_budget(@paging.budget_for(over.price))
  }
}

fn Packer.lowest_ceiling(self) -> Int {
  proved require @is_right()
  claim result == @source.subtree([], 0).height()

  worst.lowest_ceiling(@outline, @proof_tree())
}

fn Packer.worst_steps(self, plan: Plan) -> Int {
  proved require @is_right(), @accepts(plan)
  claim result == @packing(plan).branch(0).worst_steps()

  Survey(@outline, plan.shortcuts).worst_steps()
}

// Returns the worst steps and their first path. It checks the steps against the ceiling, since
// planning isn't proved to keep to that.
fn Packer.checked_worst(self, plan: Plan, ceiling: Int) -> (Int, List<Int>) {
  spec top = @packing(plan).branch(0)
  proved require @is_right(), @accepts(plan)
  claim every path: List<Int> { top.steps(path) <= result.0 <= ceiling } by {
    no_path_is_worse(top, path)
  }

  claim top.steps(result.1) == result.0, top.is_first_worst(result.1)

  survey = Survey(@outline, plan.shortcuts)
  if survey.worst_steps() > ceiling { panic("the plan passes the ceiling") }
  (survey.worst_steps(), survey.worst_path(@proof_tree()))
}

fn Packer.carry_out(take self, plan: Plan) -> Packed {
  spec before = old self
  proved require @is_right(), @accepts(plan)
  claim result.is_of(before.source, before.lookups, before.budget, before.paging.page_size)
  claim result.shortcuts == before.outline.listing(plan.shortcuts, plan.shortcuts.size)
  claim before.source.subtree(result.shortcuts, 0) == before.packing(plan).branch(0)

  var bytes = writer.write(@source, @outline, take @extents, plan.shortcuts)
  padding = pages.pad(edit bytes, @paging.page_size)
  shortcuts = @outline.list(plan.shortcuts)
  proof {
    before.packing(plan).is_subtree(shortcuts)
    before.plain().is_subtree([])
  }

  Packed {
    bytes,
    shortcuts,
    added_bytes: plan.added_bytes,
    plain_steps: plan.plain_steps,
    steps: plan.steps,
    padding,
  }
}
