// Where the sample lookups go, and what that costs, branch by branch. A child is named by its
// parent's position among the branches, and its index.
import ../format { ShortcutKind, Shortcuts }
import ../tree { Outline, Tree, in_order, is_last_child, is_ordered }

pub spec data Demand { outline: Outline, lookups: List<List<Int>> }

pub spec fn Demand.size(self) -> Int { @outline.branches.size }
pub spec fn Demand.count(self, b: Int) -> Int { @outline.branches.get(b)?.child_count else 0 }
pub spec fn Demand.node(self, b: Int) -> Int { @outline.branches.get(b)?.node else 0 }
pub spec fn Demand.first_child(self, b: Int) -> Int { @outline.branches.get(b)?.first_child else 0 }
pub spec fn Demand.parent(self, c: Int) -> Int { @outline.branches.get(c)?.parent else 0 }
pub spec fn Demand.index(self, c: Int) -> Int { @node(c) - @first_child(@parent(c)) }
pub spec fn Demand.is_last(self, c: Int) -> Bool { @index(c) + 1 == @count(@parent(c)) }

// The branch that a child is, or 0 for a leaf.
pub spec fn Demand.below(self, b: Int, k: Int) -> Int {
  opaque

  claim result == 0 or 0 <= b < result < @size()

  c = Int(@outline.nodes.get(@first_child(b) + k)?.branch else 0)
  if 0 <= b < c < @size() and 0 <= k < @count(b) { c } else { 0 }
}

pub spec fn Demand.is_valid(self) -> Bool {
  opaque

  claim if result { is_ordered(@outline.branches) and @count(0) > 0 }

  is_ordered(@outline.branches) and @count(0) > 0 and every b, branch in @outline.branches {
    @outline.nodes.get(branch.node)?.branch == u32.of(b)
      and every n in Int(branch.first_child)..branch.children_end() {
        @outline.nodes.get(n) is some(node)
          and (node.branch == 0
            or (branch.first_branch <= node.branch < branch.branches_end
              and @node(node.branch) == n))
      }
  }
}

pub proof fn Demand.is_for(self, tree: Tree) {
  require @outline.is_of(tree), @count(0) > 0

  claim @is_valid()

  @outline.has_order(tree)
}

pub proof fn Demand.child_is(self, b: Int, k: Int) {
  require @is_valid(), 0 <= k < @count(b)

  c = @below(b, k)
  claim @outline.nodes.get(@first_child(b) + k) is some(node) and node.branch == c
  claim @node(b) < @first_child(b), c == 0 or (@parent(c) == b and @index(c) == k)
}

pub proof fn Demand.branch_is(self, c: Int) {
  require @is_valid(), 0 < c < @size()

  claim @parent(c) < c, @count(c) > 0, 0 <= @index(c) < @count(@parent(c))
  claim @below(@parent(c), @index(c)) == c, is_last_child(@outline.branches, c) == @is_last(c)
}

// The index that a lookup from branch `at` picks at branch `b`, or -1 if it goes to no child there.
pub spec fn Demand.picks(self, path: [Int], at: Int, b: Int) -> Int {
  decreases path.size
  claim -1 <= result < @count(b), if at > b { result == -1 }

  if path.size == 0 or not 0 <= path[0] < @count(at) { return -1 }
  if at == b { return path[0] }
  if @below(at, path[0]) == 0 { -1 } else { @picks(path[1..], @below(at, path[0]), b) }
}

// The last node that a lookup from branch `at` reaches.
pub spec fn Demand.end(self, path: [Int], at: Int) -> Int {
  decreases path.size

  if path.size == 0 or not 0 <= path[0] < @count(at) { return @node(at) }
  if @below(at, path[0]) == 0 {
    @first_child(at) + path[0]
  } else {
    @end(path[1..], @below(at, path[0]))
  }
}

// The lookups that go to a later child than this one. For -1, that's any child.
pub spec fn Demand.later(self, b: Int, k: Int) -> Int {
  opaque

  claim result >= 0, if k + 1 >= @count(b) { result == 0 }

  @lookups.count(path => @picks(path, 0, b) > k)
}

pub spec fn Demand.ending(self, n: Int) -> Int {
  opaque

  claim result >= 0

  @lookups.count(path => @end(path, 0) == n)
}

pub proof fn Demand.goes_on(self, path: [Int], at: Int) {
  require @is_valid(), 0 <= at < @size()
  decreases path.size

  claim if @picks(path, at, at) >= 0 {
    @end(path, at) > @node(at)
  } else {
    @end(path, at) == @node(at)
  }

  claim @end(path, at) < @first_child(@size() - 1) + @count(@size() - 1)

  in_order(@outline.branches, at, @size() - 1)
  if @picks(path, at, at) >= 0 {
    if @below(at, path[0]) != 0 { @goes_on(path[1..], @below(at, path[0])) }
  }
}

// A lookup that goes to a child either ends there or goes on below it.
proof fn Demand.ends_or_goes_on(self, path: [Int], at: Int, b: Int, k: Int) {
  (n, c) = (@first_child(b) + k, @below(b, k))

  require @is_valid(), 0 <= at < @size(), 0 <= k < @count(b), n != @node(at)
  decreases path.size

  claim Int(@picks(path, at, b) == k)
    == Int(@end(path, at) == n) + Int(c != 0 and @picks(path, at, c) >= 0)

  if @picks(path, at, at) >= 0 {
    @child_is(at, path[0])
    in_order(@outline.branches, min(at, b), max(at, b))
    next = @below(at, path[0])
    if next != 0 {
      if next == c { @goes_on(path[1..], next) } else { @ends_or_goes_on(path[1..], next, b, k) }
    }
  }
}

pub proof fn Demand.arrivals(self, b: Int, k: Int) {
  require @is_valid(), 0 <= k < @count(b)

  (n, c) = (@first_child(b) + k, @below(b, k))
  claim @later(b, k - 1) == @later(b, k) + @ending(n) + if c == 0 { 0 } else { @later(c, -1) }

  prove every path in @lookups {
    Int(@picks(path, 0, b) > k - 1)
      == Int(@picks(path, 0, b) > k)
        + Int(@end(path, 0) == n)
        + Int(c != 0 and @picks(path, 0, c) > -1)
  } by {
    @ends_or_goes_on(path, 0, b, k)
  }
}

pub proof fn Demand.fewer_go_later(self, b: Int, low: Int, high: Int) {
  require low <= high

  claim @later(b, low) >= @later(b, high)
}

// Each list of costs has the steps that it takes to get past each branch.
pub spec fn Demand.cost(self, costs: [Int], b: Int, k: Int) -> Int {
  if @below(b, k) == 0 { 1 } else { costs.get(@below(b, k)) else 1 }
}

// What it takes to get past some of a branch's children.
pub spec fn Demand.between(self, costs: [Int], b: Int, start: Int, end: Int) -> Int {
  decreases end - start

  if start >= end { 0 } else { @cost(costs, b, start) + @between(costs, b, start + 1, end) }
}

pub spec fn Demand.early(self, costs: [Int], b: Int) -> Int { @between(costs, b, 0, @count(b) - 1) }

// What all the lookups take to get past a branch's children, from this one on, without a table.
pub spec fn Demand.passing(self, costs: [Int], b: Int, k: Int) -> Int {
  decreases @count(b) - k

  if k >= @count(b) {
    0
  } else {
    @later(b, k) * @cost(costs, b, k) + @passing(costs, b, k + 1)
  }
}

// What it takes to get past a branch, given what it takes to get past its children.
pub spec fn Demand.own_cost(self, costs: [Int], b: Int, shortcuts: Shortcuts) -> Int {
  if shortcuts.has_length { return 1 }
  1 + (if shortcuts.has_table { 0 } else { @early(costs, b) }) + @cost(costs, b, @count(b) - 1)
}

pub spec fn chosen(shortcuts: [Shortcuts], b: Int) -> Shortcuts {
  shortcuts.get(b) else Shortcuts {}
}

// The steps that all the lookups take among the children of the branches from `b` on.
pub spec fn Demand.total(self, costs: [Int], shortcuts: [Shortcuts], b: Int) -> Int {
  decreases @size() - b

  if b >= @size() { return 0 }
  passing = if chosen(shortcuts, b).has_table { 0 } else { @passing(costs, b, 0) }
  @later(b, -1) + passing + @total(costs, shortcuts, b + 1)
}

// Whether a scan of a branch's parent, which has these shortcuts, goes by the branch.
pub spec fn Demand.goes_by(self, c: Int, shortcuts: Shortcuts) -> Bool {
  not shortcuts.has_length and (not shortcuts.has_table or @is_last(c))
}

// The scans of a branch, given those of its parent.
pub spec fn Demand.inflow(self, c: Int, shortcuts: Shortcuts, parent_scans: Int) -> Int {
  own = if shortcuts.has_table { 0 } else { @later(@parent(c), @index(c)) }
  own + if @goes_by(c, shortcuts) { parent_scans } else { 0 }
}

pub spec fn Demand.scans(self, shortcuts: [Shortcuts], c: Int) -> Int {
  decreases c
  claim result >= 0

  parent = @parent(c)
  if parent >= c {
    0
  } else {
    @inflow(c, chosen(shortcuts, parent), @scans(shortcuts, parent))
  }
}

// Whether some lookup uses each of a branch's shortcuts.
pub spec fn Demand.uses(self, b: Int, shortcuts: Shortcuts, scans: Int) -> Bool {
  is_scanned_inside = scans > 0 and not shortcuts.has_length and @count(b) > 1
  (not shortcuts.has_length or scans > 0)
    and (not shortcuts.has_table or @later(b, 0) > 0 or is_scanned_inside)
}

// The same for just one of them.
pub spec fn Demand.uses_one(self, shortcuts: [Shortcuts], b: Int, kind: ShortcutKind) -> Bool {
  (own, scans) = (chosen(shortcuts, b), @scans(shortcuts, b))
  match kind {
    :length => scans > 0
    :table => @later(b, 0) > 0 or (scans > 0 and not own.has_length and @count(b) > 1)
  }
}

pub spec fn Demand.uses_all(self, shortcuts: [Shortcuts]) -> Bool {
  every b, own in shortcuts { @uses(b, own, @scans(shortcuts, b)) }
}

pub spec fn are_positive(costs: [Int]) -> Bool {
  every cost in costs { cost >= 1 }
}

pub proof fn Demand.between_is_positive(self, costs: [Int], b: Int, start: Int, end: Int) {
  require are_positive(costs)
  decreases end - start

  claim @between(costs, b, start, end) >= max(end - start, 0)

  if start < end { @between_is_positive(costs, b, start + 1, end) }
}

pub proof fn Demand.passing_is_positive(self, costs: [Int], b: Int, k: Int) {
  require are_positive(costs)
  decreases @count(b) - k

  claim @passing(costs, b, k) >= 0, (@passing(costs, b, k) > 0) == (@later(b, k) > 0)

  if k < @count(b) { @passing_is_positive(costs, b, k + 1) }
}

// These say what follows when one branch's cost falls.
spec fn Demand.has_fallen(self, before: [Int], after: [Int], c: Int, fall: Int) -> Bool {
  @is_valid()
    and 0 < c < before.size == @size()
    and after == before.with_item_at(c, before[c] - fall)
}

proof fn Demand.cost_falls(self, before: [Int], after: [Int], c: Int, fall: Int, b: Int, k: Int) {
  require @has_fallen(before, after, c, fall)

  claim @cost(after, b, k)
    == @cost(before, b, k) - if b == @parent(c) and k == @index(c) { fall } else { 0 }

  @branch_is(c)
  if 0 <= k < @count(b) { @child_is(b, k) }
}

proof fn Demand.sums_fall(self, before: [Int], after: [Int], c: Int, fall: Int, b: Int, k: Int) {
  require @has_fallen(before, after, c, fall)
  decreases @count(b) - k

  is_counted = b == @parent(c) and k <= @index(c)
  claim @between(after, b, k, @count(b) - 1)
    == @between(before, b, k, @count(b) - 1) - if is_counted and not @is_last(c) { fall } else { 0 }
  claim @passing(after, b, k)
    == @passing(before, b, k) - if is_counted { @later(b, @index(c)) * fall } else { 0 }

  @branch_is(c)
  if k < @count(b) {
    @cost_falls(before, after, c, fall, b, k)
    @sums_fall(before, after, c, fall, b, k + 1)
  }
}

pub proof fn Demand.one_falls(
  self,
  before: [Int],
  c: Int,
  fall: Int,
  shortcuts: [Shortcuts],
  b: Int,
) {
  require @is_valid(), 0 < c < before.size == @size()

  (parent, after) = (@parent(c), before.with_item_at(c, before[c] - fall))
  passes = @later(parent, @index(c))
  claim @early(after, b)
    == @early(before, b) - if b == parent and not @is_last(c) { fall } else { 0 }
  claim @cost(after, b, @count(b) - 1)
    == @cost(before, b, @count(b) - 1) - if b == parent and @is_last(c) { fall } else { 0 }
  claim @passing(after, b, 0)
    == @passing(before, b, 0) - if b == parent { passes * fall } else { 0 }
  claim @total(after, shortcuts, b)
    == @total(before, shortcuts, b)
      - if b <= parent and not chosen(shortcuts, parent).has_table { passes * fall } else { 0 }

  @sums_fall(before, after, c, fall, b, 0)
}

// What follows when one branch's shortcuts are replaced.
pub proof fn Demand.one_is_set(
  self,
  costs: [Int],
  before: [Shortcuts],
  at: Int,
  own: Shortcuts,
  b: Int,
) {
  require 0 <= at < before.size == @size()
  decreases @size() - b

  gained = if b <= at and own.has_table and not before[at].has_table {
    @passing(costs, at, 0)
  } else {
    0
  }

  lost = if b <= at and before[at].has_table and not own.has_table {
    @passing(costs, at, 0)
  } else {
    0
  }

  claim @total(costs, before.with_item_at(at, own), b) == @total(costs, before, b) - gained + lost

  if b < @size() { @one_is_set(costs, before, at, own, b + 1) }
}
