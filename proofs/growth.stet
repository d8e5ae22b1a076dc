// How many bytes some shortcuts add, worked out from the branches alone.
import ../format { Shortcuts }
import ../sizes { Extent, cost }
import ../subtree { digit_count_rises, varint_rises }
import ../tree { Branch, Packing, early_end, is_ordered, plain_packing }

// The extents are those with no shortcuts.
pub spec data Growth { branches: List<Branch>, extents: List<Extent>, shortcuts: List<Shortcuts> }

pub spec fn Growth.is_valid(self) -> Bool {
  is_ordered(@branches) and @extents.size == @branches.size and @shortcuts.size == @branches.size
}

// What's added to some branches and their descendants.
pub spec fn Growth.of(self, start: Int, end: Int) -> Int {
  opaque

  decreases max(@branches.size - start, 0)
  claim result >= 0

  if not 0 <= start < min(end, @branches.size) { return 0 }
  branch = @branches[start]
  first = max(Int(branch.first_branch), start + 1)
  inside = @of(first, branch.branches_end)
  early = @of(first, early_end(@branches, start))
  plain = @extents.get(start) else Extent {}
  own = cost(
    branch.child_count,
    plain.children_size + inside,
    plain.last_offset + early,
    @shortcuts.get(start) else Shortcuts {},
  )
  inside + own + @of(start + 1, end)
}

pub spec fn Growth.inside(self, b: Int) -> Int {
  if @branches.get(b) is some(branch) { @of(branch.first_branch, branch.branches_end) } else { 0 }
}

// A branch's extent with the shortcuts.
pub spec fn Growth.children_size(self, b: Int) -> Int {
  (@extents.get(b)?.children_size else 0) + @inside(b)
}

pub spec fn Growth.last_offset(self, b: Int) -> Int {
  (@extents.get(b)?.last_offset else 0)
    + @of(@branches.get(b)?.first_branch else 0, early_end(@branches, b))
}

pub spec fn Growth.is_extent(self, extent: Extent, b: Int) -> Bool {
  extent.children_size == @children_size(b) and extent.last_offset == @last_offset(b)
}

// What a branch's own shortcuts take.
pub spec fn Growth.own(self, b: Int) -> Int {
  cost(
    @branches.get(b)?.child_count else 0,
    @children_size(b),
    @last_offset(b),
    @shortcuts.get(b) else Shortcuts {},
  )
}

pub proof fn Growth.of_one(self, b: Int) {
  require @is_valid(), 0 <= b < @branches.size

  claim @of(b, b + 1) == @inside(b) + @own(b)
}

pub proof fn Growth.split(self, start: Int, middle: Int, end: Int) {
  require 0 <= start <= middle <= end
  decreases middle - start

  claim @of(start, end) == @of(start, middle) + @of(middle, end)

  if start < middle { @split(start + 1, middle, end) }
}

// Fewer shortcuts never take more bytes.
pub proof fn Growth.is_no_more(self, more: Growth, start: Int, end: Int) {
  require @is_valid(),
    more.is_valid(),
    @branches == more.branches,
    @extents == more.extents,
    0 <= start
  require every b, own in @shortcuts { own.is_within(more.shortcuts[b]) }
  decreases max(@branches.size - start, 0)

  claim @of(start, end) <= more.of(start, end)

  if start < min(end, @branches.size) {
    branch = @branches[start]
    prove start < branch.first_branch
    @is_no_more(more, branch.first_branch, branch.branches_end)
    @is_no_more(more, branch.first_branch, early_end(@branches, start))
    @is_no_more(more, start + 1, end)
    varint_rises(@children_size(start), more.children_size(start))
    digit_count_rises(@last_offset(start), more.last_offset(start))
    prove @own(start) <= more.own(start)
  }
}

pub proof fn Growth.is_nothing(self, start: Int, end: Int) {
  require every own in @shortcuts { own == Shortcuts {} }
  decreases max(@branches.size - start, 0)

  claim @of(start, end) == 0

  if 0 <= start < min(end, @branches.size) {
    @is_nothing(max(Int(@branches[start].first_branch), start + 1), @branches[start].branches_end)
    @is_nothing(start + 1, end)
  }
}

pub spec fn growth_in(packing: Packing, extents: [Extent]) -> Growth {
  Growth { branches: packing.outline.branches, extents, shortcuts: packing.shortcuts }
}

spec fn is_measured(packing: Packing, extents: [Extent]) -> Bool {
  packing.is_valid()
    and packing.shortcuts.size == extents.size
    and plain_packing(packing.tree, packing.outline).has_extents(extents)
}

// That's what they add to the packed bytes.
pub proof fn grows_branch(packing: Packing, extents: [Extent], b: Int) {
  require is_measured(packing, extents), 0 <= b < extents.size
  decreases (extents.size - b, 0)

  growth = growth_in(packing, extents)
  (top, count) = (packing.branch(b), Int(packing.outline.branches[b].child_count))
  claim top.children.size == count
  claim top.offset(count) == growth.children_size(b),
    top.offset(max(count - 1, 0)) == growth.last_offset(b)
  claim if count > 0 {
    top.bytes().size
      == plain_packing(packing.tree, packing.outline).branch(b).bytes().size + growth.of(b, b + 1)
  }

  plain = plain_packing(packing.tree, packing.outline)
  branch = packing.outline.branches[b]
  packing.outline.has_order(packing.tree)
  packing.measures(b)
  plain.measures(b)
  packing.branch_is(b)
  packing.node_is(branch.node)
  plain.node_is(branch.node)
  growth.of_one(b)
  grows_branches(packing, extents, branch.first_branch, branch.branches_end)
  grows_branches(packing, extents, branch.first_branch, early_end(growth.branches, b))
}

proof fn grows_branches(packing: Packing, extents: [Extent], start: Int, end: Int) {
  require is_measured(packing, extents), 0 < start <= end <= extents.size
  decreases (extents.size - start, 1)

  plain = plain_packing(packing.tree, packing.outline)
  claim packing.tails(start, end)
    == plain.tails(start, end) + growth_in(packing, extents).of(start, end)

  if start < end {
    packing.outline.has_order(packing.tree)
    grows_branch(packing, extents, start)
    grows_branches(packing, extents, start + 1, end)
    growth_in(packing, extents).split(start, start + 1, end)
  }
}
