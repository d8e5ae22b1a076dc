// Without a shortcut no lookup takes fewer steps, and without one that's used some lookup takes
// more.
import ../format { ShortcutKind, Shortcuts }
import ../tree { Packing, Shortcut, Tree }
import ./demand { Demand, chosen }
import ./steps { cost_is_exact, costs_in, is_for, steps_add_up }

proof fn passing_is_no_slower(tree: Tree, shortcuts: [Shortcut], id: Int) {
  decreases (max(tree.node_count() - id, 0), tree.children_of(id).size + 1)

  claim tree.subtree(shortcuts, id).steps_to_pass() <= tree.subtree([], id).steps_to_pass()

  tree.subtree_is(shortcuts, id)
  tree.subtree_is([], id)
  children = tree.children_of(id)
  if children.size > 0 {
    children_are_no_slower(tree, shortcuts, id, children.size)
    passing_is_no_slower(tree, shortcuts, children[children.size - 1])
  }
}

proof fn children_are_no_slower(tree: Tree, shortcuts: [Shortcut], id: Int, count: Int) {
  (fast, slow) = (tree.subtree(shortcuts, id).children, tree.subtree([], id).children)

  require 0 <= count <= fast.size, count <= slow.size, count <= tree.children_of(id).size
  decreases (max(tree.node_count() - id, 0), count)

  claim 0
    <= fast[..count].sum(child => child.steps_to_pass())
    <= slow[..count].sum(child => child.steps_to_pass())

  if count > 0 {
    tree.subtree_is(shortcuts, id)
    tree.subtree_is([], id)
    children_are_no_slower(tree, shortcuts, id, count - 1)
    passing_is_no_slower(tree, shortcuts, tree.children_of(id)[count - 1])
  }
}

pub proof fn no_lookup_is_slower(tree: Tree, shortcuts: [Shortcut], id: Int, path: [Int]) {
  decreases path.size

  claim tree.subtree(shortcuts, id).steps(path) <= tree.subtree([], id).steps(path)

  tree.subtree_is(shortcuts, id)
  tree.subtree_is([], id)
  if path.size > 0 and tree.children_of(id).get(path[0]) is some(child) {
    children_are_no_slower(tree, shortcuts, id, path[0])
    no_lookup_is_slower(tree, shortcuts, child, path[1..])
  }
}

// The same tree twice, where `fewer` has no shortcut that `more` lacks.
spec data Pair { demand: Demand, more: Packing, fewer: Packing }

spec fn Pair.is_valid(self) -> Bool {
  is_for(@demand, @more) and is_for(@demand, @fewer) and every b in 0..@demand.size() {
    chosen(@fewer.shortcuts, b).is_within(chosen(@more.shortcuts, b))
  }
}

spec fn Pair.rise(self, c: Int) -> Int {
  (costs_in(@fewer).get(c) else 0) - (costs_in(@more).get(c) else 0)
}

spec fn Pair.total_rise(self, b: Int) -> Int {
  @demand.total(costs_in(@fewer), @fewer.shortcuts, b)
    - @demand.total(costs_in(@more), @more.shortcuts, b)
}

proof fn Pair.cost_rises(self, b: Int) {
  require @is_valid(), 0 < b < @demand.size()
  decreases (@demand.size() - b, @demand.count(b) + 1)

  claim @rise(b) >= 0

  cost_is_exact(@demand, @more, b)
  cost_is_exact(@demand, @fewer, b)
  @sums_rise(b, 0, -1)
  if @demand.below(b, @demand.count(b) - 1) != 0 {
    @cost_rises(@demand.below(b, @demand.count(b) - 1))
  }
}

// The sums from child `k` on don't fall, and they rise if the cost of child `risen` does.
proof fn Pair.sums_rise(self, b: Int, k: Int, risen: Int) {
  require @is_valid(), 0 <= b < @demand.size(), 0 <= k <= @demand.count(b)
  decreases (@demand.size() - b, @demand.count(b) - k)

  (low, high, last) = (costs_in(@more), costs_in(@fewer), @demand.count(b) - 1)
  has_risen = k <= risen and @demand.cost(high, b, risen) > @demand.cost(low, b, risen)
  claim @demand.between(high, b, k, last) - @demand.between(low, b, k, last)
    >= Int(has_risen and risen < last)
  claim @demand.passing(high, b, k) - @demand.passing(low, b, k)
    >= Int(has_risen and @demand.later(b, risen) > 0)

  if k <= last {
    if @demand.below(b, k) != 0 { @cost_rises(@demand.below(b, k)) }
    @sums_rise(b, k + 1, risen)
  }
}

// The total from `b` on rises by at least as much as the part that's spent at branch `at`.
proof fn Pair.total_rises(self, b: Int, at: Int) {
  require @is_valid(), 0 <= b
  decreases @demand.size() - b

  claim @total_rise(b) >= 0,
    if b <= at < @demand.size() { @total_rise(b) >= @total_rise(at) - @total_rise(at + 1) }

  if b < @demand.size() {
    @sums_rise(b, 0, -1)
    @total_rises(b + 1, at)
  }
}

proof fn Pair.is_felt(self, c: Int) {
  require @is_valid(), 0 < c < @demand.size(), @demand.scans(@more.shortcuts, c) > 0, @rise(c) > 0
  decreases c

  claim @total_rise(0) > 0

  @demand.branch_is(c)
  (b, k) = (@demand.parent(c), @demand.index(c))
  @sums_rise(b, 0, k)
  if not chosen(@more.shortcuts, b).has_table and @demand.later(b, k) > 0 {
    @total_rises(0, b)
  } else {
    cost_is_exact(@demand, @more, b)
    cost_is_exact(@demand, @fewer, b)
    @demand.between_is_positive(costs_in(@fewer), b, 0, @demand.count(b) - 1)
    if @demand.below(b, @demand.count(b) - 1) != 0 {
      @cost_rises(@demand.below(b, @demand.count(b) - 1))
    }

    @is_felt(b)
  }
}

proof fn Pair.is_needed(self, b: Int, kind: ShortcutKind) {
  own = chosen(@more.shortcuts, b)

  require @is_valid(), 0 <= b < @demand.size(), @demand.uses_one(@more.shortcuts, b, kind)
  require own.excluding(kind) != own, chosen(@fewer.shortcuts, b) == own.excluding(kind)

  claim @total_rise(0) > 0

  if kind == :table and @demand.later(b, 0) > 0 {
    @demand.passing_is_positive(costs_in(@fewer), b, 0)
    @total_rises(0, b)
  } else {
    cost_is_exact(@demand, @more, b)
    cost_is_exact(@demand, @fewer, b)
    @demand.between_is_positive(costs_in(@fewer), b, 0, @demand.count(b) - 1)
    if @demand.below(b, @demand.count(b) - 1) != 0 {
      @cost_rises(@demand.below(b, @demand.count(b) - 1))
    }

    @is_felt(b)
  }
}

proof fn one_is_needed(packing: Packing, lookups: [List<Int>], b: Int, dropped: Shortcut) {
  (demand, shortcuts) = (Demand { outline: packing.outline, lookups }, packing.shortcuts)

  require packing.is_valid(),
    0 <= b < shortcuts.size == demand.size(),
    demand.uses_one(shortcuts, b, dropped.kind)
  require packing.outline.branch_id(b) == dropped.node,
    shortcuts[b].excluding(dropped.kind) != shortcuts[b]

  claim packing.tree.needs(packing.outline.listing(shortcuts, shortcuts.size), dropped, lookups)

  fewer = Packing {
    ..packing,
    shortcuts: shortcuts.with_item_at(b, shortcuts[b].excluding(dropped.kind)),
  }

  demand.is_for(packing.tree)
  Pair { demand, more: packing, fewer }.is_needed(b, dropped.kind)
  steps_add_up(demand, packing)
  packing.is_subtree(packing.outline.listing(shortcuts, shortcuts.size))
  packing.is_subtree_without(b, dropped)
}

// Each shortcut of the first `count` branches is needed.
pub proof fn each_is_needed(packing: Packing, lookups: [List<Int>], count: Int) {
  (demand, shortcuts) = (Demand { outline: packing.outline, lookups }, packing.shortcuts)

  require packing.is_valid(),
    0 <= count <= shortcuts.size == demand.size(),
    demand.uses_all(shortcuts)
  decreases count

  claim every dropped in packing.outline.listing(shortcuts, count) {
    packing.tree.needs(packing.outline.listing(shortcuts, shortcuts.size), dropped, lookups)
  }

  if count > 0 {
    each_is_needed(packing, lookups, count - 1)
    if packing.outline.branch_id(count - 1) is some(node) {
      if shortcuts[count - 1].has_length {
        one_is_needed(packing, lookups, count - 1, Shortcut { node, kind: :length })
      }

      if shortcuts[count - 1].has_table {
        one_is_needed(packing, lookups, count - 1, Shortcut { node, kind: :table })
      }
    }
  }
}

// Whether a branch doesn't have this shortcut, or a lookup uses it, or the ceiling needs it.
pub spec fn helps(
  packing: Packing,
  lookups: [List<Int>],
  ceiling: Int,
  b: Int,
  kind: ShortcutKind,
) -> Bool {
  own = chosen(packing.shortcuts, b)
  own.excluding(kind) == own
    or Demand { outline: packing.outline, lookups }.uses_one(packing.shortcuts, b, kind)
    or packing.without(b, kind).branch(0).worst_steps() > ceiling
}

pub spec fn all_help(packing: Packing, lookups: [List<Int>], ceiling: Int) -> Bool {
  every b in 0..packing.shortcuts.size {
    helps(packing, lookups, ceiling, b, :length) and helps(packing, lookups, ceiling, b, :table)
  }
}

proof fn one_helps(
  packing: Packing,
  lookups: [List<Int>],
  ceiling: Int,
  b: Int,
  dropped: Shortcut,
) {
  (demand, shortcuts) = (Demand { outline: packing.outline, lookups }, packing.shortcuts)

  require packing.is_valid(),
    0 <= b < shortcuts.size == demand.size(),
    helps(packing, lookups, ceiling, b, dropped.kind)
  require packing.outline.branch_id(b) == dropped.node,
    shortcuts[b].excluding(dropped.kind) != shortcuts[b]

  claim packing.tree.needs_under(
    ceiling,
    packing.outline.listing(shortcuts, shortcuts.size),
    dropped,
    lookups,
  )

  if demand.uses_one(shortcuts, b, dropped.kind) {
    one_is_needed(packing, lookups, b, dropped)
  } else {
    packing.is_subtree_without(b, dropped)
  }
}

// Each shortcut of the first `count` branches is needed, by the lookups or by the ceiling.
pub proof fn each_helps(packing: Packing, lookups: [List<Int>], ceiling: Int, count: Int) {
  shortcuts = packing.shortcuts

  require packing.is_valid(),
    0 <= count <= shortcuts.size == packing.outline.branches.size,
    all_help(packing, lookups, ceiling)
  decreases count

  claim every dropped in packing.outline.listing(shortcuts, count) {
    packing.tree.needs_under(
      ceiling,
      packing.outline.listing(shortcuts, shortcuts.size),
      dropped,
      lookups,
    )
  }

  if count > 0 {
    each_helps(packing, lookups, ceiling, count - 1)
    if packing.outline.branch_id(count - 1) is some(node) {
      if shortcuts[count - 1].has_length {
        one_helps(packing, lookups, ceiling, count - 1, Shortcut { node, kind: :length })
      }

      if shortcuts[count - 1].has_table {
        one_helps(packing, lookups, ceiling, count - 1, Shortcut { node, kind: :table })
      }
    }
  }
}
