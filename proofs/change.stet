// How a change to one branch's shortcuts, and perhaps to its children's, spreads up the tree.
import ../format { Shortcuts }
import ../tree { Branch, early_end, is_last_child, is_ordered, only_the_last }
import ./growth { Growth }

pub spec data Change { before: Growth, shortcuts: List<Shortcuts>, at: Int }

pub spec fn Change.after(self) -> Growth { Growth { ..@before, shortcuts: @shortcuts } }
pub spec fn Change.size(self) -> Int { @before.branches.size }
pub spec fn Change.parent(self, c: Int) -> Int { @before.branches.get(c)?.parent else 0 }
pub spec fn Change.keeps(self, b: Int) -> Bool { @shortcuts.get(b) == @before.shortcuts.get(b) }

pub spec fn Change.is_valid(self) -> Bool {
  @before.is_valid()
    and @shortcuts.size == @size()
    and 0 <= @at < @size()
    and every b in 0..@size() { @keeps(b) or b == @at or (b > 0 and @parent(b) == @at) }
}

// How much some branches grow, with their descendants.
pub spec fn Change.rise(self, start: Int, end: Int) -> Int {
  @after().of(start, end) - @before.of(start, end)
}

// Whether `b` is this branch or one of its ancestors.
spec fn is_above(branches: [Branch], b: Int, branch: Int) -> Bool {
  decreases branch
  claim if result { b <= branch }

  parent = Int(branches.get(branch)?.parent else 0)
  b == branch or (parent < branch and is_above(branches, b, parent))
}

pub spec fn Change.reaches(self, b: Int) -> Bool { is_above(@before.branches, b, @at) }

proof fn is_one_line(branches: [Branch], branch: Int, c: Int, b: Int) {
  require is_ordered(branches), 0 < c <= branch < branches.size, is_above(branches, c, branch)
  decreases branch

  claim is_above(branches, branches[c].parent, branch),
    if is_above(branches, b, branch) and b < c { b <= branches[c].parent }

  if c < branch { is_one_line(branches, branches[branch].parent, c, b) }
}

proof fn Change.leaves_alone(self, start: Int, end: Int) {
  require @is_valid(), 0 < start, every c in start..end { @keeps(c) and not @reaches(c) }
  decreases (max(@size() - start, 0), 1)

  claim @rise(start, end) == 0

  if start < min(end, @size()) {
    @keeps_extent(start)
    @leaves_alone(start + 1, end)
    @after().of_one(start)
  }
}

// A branch's extent only changes if the change is below it.
pub proof fn Change.keeps_extent(self, b: Int) {
  require @is_valid(), 0 <= b < @size()
  require not @reaches(b) or (b == @at and every c in 1..@size() { @parent(c) != b or @keeps(c) })
  decreases (@size() - b, 0)

  claim @after().children_size(b) == @before.children_size(b),
    @after().last_offset(b) == @before.last_offset(b)

  branches = @before.branches
  (first, end) = (Int(branches[b].first_branch), Int(branches[b].branches_end))
  prove every c in first..end { @keeps(c) and not @reaches(c) } by {
    if @reaches(c) { is_one_line(branches, @at, c, b) }
  }

  @leaves_alone(first, end)
  @leaves_alone(first, early_end(branches, b))
}

proof fn Change.rise_splits(self, start: Int, c: Int, end: Int) {
  require 0 <= start <= c < end

  claim @rise(start, end) == @rise(start, c) + @rise(c, c + 1) + @rise(c + 1, end)

  @before.split(c, c + 1, end)
  @after().split(start, c, end)
}

// A parent gains what its child does, and then what its own shortcuts do.
pub proof fn Change.goes_up(self, c: Int) {
  require @is_valid(), 0 < c < @size(), @reaches(c)

  (branches, parent, gain) = (@before.branches, @parent(c), @rise(c, c + 1))
  claim parent < c <= @at,
    @reaches(parent),
    @keeps(parent),
    every b in parent + 1..c { not @reaches(b) }
  claim @after().children_size(parent) == @before.children_size(parent) + gain
  claim @after().last_offset(parent)
    == @before.last_offset(parent) + if is_last_child(branches, c) { 0 } else { gain }
  claim @rise(parent, parent + 1) == gain + @after().own(parent) - @before.own(parent)

  only_the_last(branches, c)
  is_one_line(branches, @at, c, parent)
  prove every b in parent + 1..c { not @reaches(b) } by { is_one_line(branches, @at, c, b) }
  (first, end, early) = (
    Int(branches[parent].first_branch),
    Int(branches[parent].branches_end),
    early_end(branches, parent),
  )
  prove every b in first..end { b == c or (@keeps(b) and not @reaches(b)) } by {
    if @reaches(b) { is_one_line(branches, @at, b, c) }
  }

  @leaves_alone(first, c)
  @leaves_alone(c + 1, end)
  @leaves_alone(c + 1, early)
  @rise_splits(first, c, end)
  if c < early { @rise_splits(first, c, early) }
  @after().of_one(parent)
}

// A child of the changed branch gains only what its own shortcuts do.
pub proof fn Change.child_gains(self, c: Int) {
  require @is_valid(), 0 < c < @size(), @parent(c) == @at

  first = Int(@before.branches[@at].first_branch)
  claim @after().children_size(c) == @before.children_size(c),
    @after().last_offset(c) == @before.last_offset(c)
  claim @rise(first, c + 1) == @rise(first, c) + @after().own(c) - @before.own(c)

  only_the_last(@before.branches, c)
  @keeps_extent(c)
  @rise_splits(first, c, c + 1)
}
