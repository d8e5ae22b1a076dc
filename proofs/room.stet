// What `make_room` keeps true.
part of writer

// Whether the items are the branches in this range that have grown, from last to first.
spec fn is_waiting(all: Growth, items: [(Int, Int)], start: Int, end: Int) -> Bool {
  opaque

  decreases items.size

  (child, growth) = items.first() else return start <= end and all.of(start, end) == 0
  start <= child < end
    and growth == all.of(child, child + 1)
    and all.of(child + 1, end) == 0
    and is_waiting(all, items[1..], start, child)
}

proof fn joins_the_wait(all: Growth, items: [(Int, Int)], item: (Int, Int), end: Int) {
  (at, growth) = (item.0, item.1)

  require at >= 0, is_waiting(all, items, at + 1, end), growth == all.of(at, at + 1)
  decreases items.size

  claim is_waiting(all, if growth > 0 { items + [item] } else { items }, at, end)

  if items.size > 0 { joins_the_wait(all, items[1..], item, items[0].0) }
}

// The branches from `cut` on haven't grown, if the first item comes before them.
proof fn none_waits(all: Growth, items: [(Int, Int)], start: Int, cut: Int, end: Int) {
  require is_waiting(all, items, start, end),
    0 <= start <= cut <= end,
    items.size == 0 or items[0].0 < cut

  claim is_waiting(all, items, start, cut), all.of(cut, end) == 0
}

// What a branch's extent gains from its children, from `start` on.
spec fn has_grown(all: Growth, extent: Extent, b: Int, start: Int) -> Bool {
  branch = all.branches.get(b) else return false
  plain = all.extents.get(b) else return false
  extent.children_size == plain.children_size + all.of(start, branch.branches_end)
    and extent.last_offset == plain.last_offset + all.of(start, early_end(all.branches, b))
}

// The first item is the last child, before `end`, that has grown.
proof fn next_grown(all: Growth, b: Int, child: Int, end: Int) {
  require all.is_valid(), 0 < child < all.branches.size, all.branches[child].parent == b
  require child < end <= all.branches[b].branches_end, all.of(child + 1, end) == 0

  (last_end, early) = (all.branches[b].branches_end, early_end(all.branches, b))
  claim all.branches[b].first_branch <= child
  claim all.of(child, last_end) == all.of(child, child + 1) + all.of(end, last_end)
  claim all.of(child, early)
    == (if is_last_child(all.branches, child) { 0 } else { all.of(child, child + 1) })
      + all.of(end, early)

  skips_ungrown(all, child + 1, end, last_end)
}

proof fn skips_ungrown(all: Growth, start: Int, middle: Int, end: Int) {
  require 0 <= start <= middle, all.of(start, middle) == 0

  claim all.of(start, end) == all.of(middle, end)
}
