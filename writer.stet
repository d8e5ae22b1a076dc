// Measures and writes a tree with given shortcuts, in the format that format.stet describes.
part proofs/room, proofs/order

import parallel
import ./format { Shortcuts, Width }
import ./proofs/growth { Growth, grows_branch }
import ./sizes { Extent, cost, leaf_size, shape_size, subtree_measures }
import ./subtree {
  after_value, child_layout, digits, entries, head_and_value, layout_of, table_width, varint,
}
import ./tree {
  Branch, Node, Outline, Packing, Tree, early_end, in_order, is_last_child, is_ordered,
  only_the_last, plain_packing,
}

// Roughly how many bytes make a part, which one core writes.
const usual_part_size = 4 << 20

// The values lie wherever they were added, so the time goes to waiting for memory. The writer lists
// a batch of nodes, and then asks for each one's value some nodes before it's needed.
const batch_size = 1024
const read_ahead = 12

// All that a tree's bytes depend on. The lists have an item for each branch.
type Layout {
  tree: read Tree,
  outline: read Outline,
  shortcuts: [Shortcuts],
  extents: List<Extent>,
}

// A node's position in the outline, and its parent's among the branches.
type Place { node: Int, parent: Int }

// The packed size of a branch and its descendants, apart from its own head and value.
fn size_after_value(branch: Branch, shortcuts: Shortcuts, extent: Extent) -> Int {
  spec count = Int(branch.child_count)
  claim if count > 0 {
    result
      == varint((count - 1) * 16).size
        + cost(count, extent.children_size, extent.last_offset, shortcuts)
        + extent.children_size
  }

  shape_size(branch.child_count)
    + extent.widths().shortcuts_size(branch.child_count, shortcuts)
    + extent.children_size
}

// The packed size of a whole tree, given its root's shortcuts and extent.
fn tree_size(tree: Tree, outline: Outline, shortcuts: Shortcuts, extent: Extent) -> Int {
  leaf_size(tree.value(tree.root()).size) + size_after_value(outline.branches[0], shortcuts, extent)
}

// The packed size of a whole tree with no shortcuts, given its extents.
internal fn plain_size(tree: Tree, outline: Outline, extents: [Extent]) -> Size {
  spec plain = plain_packing(tree, outline)
  proved require plain.is_valid(), plain.has_extents(extents)
  claim result == tree.subtree([], 0).bytes().size

  proof {
    plain.is_subtree([])
    plain.branch_is(0)
    subtree_measures(plain.branch(0))
  }

  if outline.branches[0].child_count == 0 { return leaf_size(tree.value(tree.root()).size) }
  tree_size(tree, outline, Shortcuts {}, extents[0])
}

// Grows extents that were measured with no shortcuts.
internal fn make_room(branches: [Branch], shortcuts: [Shortcuts], edit extents: [Extent]) {
  proved require is_ordered(branches),
    shortcuts.size == branches.size,
    extents.size == branches.size
  proved require branches[0].child_count > 0
  spec all = Growth { branches, extents: old extents, shortcuts }
  claim every b, extent in extents { all.is_extent(extent, b) }

  // Children come up in the same order as their parents, so few growths wait at a time.
  var waiting = Deque<(Int, Int)>()
  for at in reverse 0..branches.size {
    invariant every b in 0..at { extents[b] == all.extents[b] }
    invariant every b in at..branches.size { all.is_extent(extents[b], b) }
    invariant at == 0 or is_waiting(all, waiting.items(), at, branches[at - 1].branches_end)

    spec first = Int(branches[at].first_branch)
    spec var end = Int(branches[at].branches_end)
    spec before = extents
    var growth = 0
    while waiting.first() is some((child, child_growth)) and branches[child].parent == at {
      invariant first <= end <= branches[at].branches_end,
        is_waiting(all, waiting.items(), at + 1, end)
      invariant growth == all.of(end, branches[at].branches_end),
        has_grown(all, extents[at], at, end)
      invariant every b in 0..branches.size { b == at or extents[b] == before[b] }

      proof next_grown(all, at, child, end)
      spec end = child
      extents[at].grow(child_growth, is_last_child(branches, child))
      growth += child_growth
      waiting.pop_front()
    }

    proof {
      none_waits(all, waiting.items(), at + 1, first, end)
      skips_ungrown(all, first, end, branches[at].branches_end)
      skips_ungrown(all, first, end, early_end(branches, at))
      all.of_one(at)
    }

    if shortcuts[at].has_length | shortcuts[at].has_table {
      growth += extents[at].widths().shortcuts_size(branches[at].child_count, shortcuts[at])
    }

    proof joins_the_wait(all, waiting.items(), (at, growth), first)
    if growth > 0 { waiting.push_back((at, growth)) }
  }
}

// The extents are those with no shortcuts.
internal fn write(
  tree: Tree,
  outline: Outline,
  take extents: List<Extent>,
  shortcuts: [Shortcuts],
  part_size: Int = usual_part_size,
) -> List<u8> {
  proved require outline.is_of(tree), plain_packing(tree, outline).has_extents(extents)
  proved require shortcuts.size == extents.size
  spec packing = Packing { tree, outline, shortcuts }
  claim result == packing.branch(0).bytes()

  proof {
    outline.has_order(tree)
    packing.node_is(0)
    packing.branch_is(0)
    layout_of(packing.branch(0))
  }

  root_value = tree.value(tree.root())
  if outline.branches[0].child_count == 0 { return lone_leaf(root_value) }

  spec plain_extents = extents
  make_room(outline.branches, shortcuts, edit extents)
  prove every b, extent in extents { packing.is_extent(extent, b) } by {
    grows_branch(packing, plain_extents, b)
  }

  proof subtree_measures(packing.branch(0))
  prove packing.is_extent(extents[0], 0), root_value == packing.branch(0).value
  var bytes = List.filled(tree_size(tree, outline, shortcuts[0], extents[0]), u8(0))
  layout = Layout { tree, outline, shortcuts, extents }
  spec whole = packing.branch(0).bytes()
  var at = 0
  write_value(edit bytes, edit at, root_value, true)
  layout.write_shape(edit bytes, edit at, 0)

  // The root's header is written, and each part is the next stretch of what follows it.
  prove whole == bytes[..at] + rest(packing, Place { node: 1, parent: 0 })
  (bounds, starts) = layout.divide(at, bytes.size, part_size)
  parallel.parts(edit bytes, bounds, (k, edit part) => {
    invariant bytes[..bounds[k]] == whole[..bounds[k]]

    layout.write_part(edit part, starts[k], starts[k + 1])
  })

  bytes
}

fn lone_leaf(value: [u8]) -> List<u8> {
  claim result == head_and_value(value, false)

  var bytes = List.filled(leaf_size(value.size), u8(0)), at = 0
  write_value(edit bytes, edit at, value, false)
  bytes
}

// Cuts the bytes of the root's descendants into parts, between nodes. Returns the offset and the
// node at which each part starts, and last those at which the bytes end.
fn Layout.divide(self, start: Int, end: Int, part_size: Int) -> (List<Int>, List<Place>) {
  spec packing = @packing()
  spec whole = packing.branch(0).bytes()
  proved require @is_valid(), @outline.branches[0].child_count > 0, end == whole.size
  proved require is_at(packing, Place { node: 1, parent: 0 }, start)
  claim result.0.size == result.1.size, result.0.first() == start, result.0.last() == end
  claim every k, bound in result.0 { is_at(packing, result.1[k], bound) }

  var at = start, place = Place { node: 1, parent: 0 }
  var bounds: List<Int> = [at], starts: List<Place> = [place]
  var target = at + part_size
  while target < end and place.node != 0 {
    invariant is_at(packing, place, at), bounds.size == starts.size, bounds.first() == start

    size = @size_of(place.node)
    branch = @outline.nodes[place.node].branch
    proof {
      packing.node_is(place.node)
      layout_of(packing.node(place.node))
    }

    if at >= target {
      bounds.push(at)
      starts.push(place)
      target = at + part_size
    } else if at + size <= target or branch == 0 {
      at += size
      place = @after(place)
    } else {
      at += size - @extents[branch].children_size
      place = @next(place)
    }
  }

  bounds.push(end)
  starts.push(Place { node: 0, parent: 0 })
  (bounds, starts)
}

// Writes the nodes from `start` until `end`, which fill the part exactly.
fn Layout.write_part(self, edit part: [u8], start: Place, end: Place) {
  spec packing = @packing()
  spec all = rest(packing, start)
  proved require @is_valid(), is_place(packing, start), is_place(packing, end)
  proved require part.size + rest(packing, end).size == all.size
  claim part == all[..part.size]

  var batch = List<Node>(), place = start, at = 0
  batch.reserve(min(batch_size, @outline.nodes.size))
  while place.node != end.node {
    invariant 0 <= at <= part.size,
      is_place(packing, place),
      all == part[..at] + rest(packing, place)

    batch.clear()
    spec written = part[..at]
    while place.node != end.node and batch.size < batch_size {
      invariant is_place(packing, place),
        all == written + headers(packing, batch) + rest(packing, place)

      node = @outline.nodes[place.node]
      @tree.prefetch_entry(node.id)
      proof if place.node != 0 { one_more_header(packing, batch, place.node) }
      batch.push(node)
      place = @next(place)
    }

    for k, node in batch {
      invariant 0 <= at <= part.size, part[..at] == written + headers(packing, batch[..k])

      if batch.get(k + read_ahead) is some(later) { @tree.prefetch_value(later.id) }
      write_value(edit part, edit at, @tree.value(node.id), node.branch != 0)
      if node.branch != 0 { @write_shape(edit part, edit at, node.branch) }
    }
  }

  proof same_place(packing, place, end)
}

// The node whose header comes next in the bytes. After the last, it's the root.
inline fn Layout.next(self, place: Place) -> Place {
  require place.node != 0

  spec packing = @packing()
  proved require @is_valid(), is_place(packing, place)
  claim is_place(packing, result)
  claim rest(packing, place) == packing.node(place.node).header() + rest(packing, result)

  branch = @outline.nodes[place.node].branch
  proof goes_down(packing, place)
  if branch == 0 { return @after(place) }
  Place { node: @outline.branches[branch].first_child, parent: branch }
}

// The node that comes after this one's descendants, or else the root.
inline fn Layout.after(self, place: Place) -> Place {
  spec packing = @packing()
  proved require @is_valid(), is_place(packing, place), place.node != 0
  claim is_place(packing, result),
    rest(packing, place) == packing.node(place.node).bytes() + rest(packing, result)

  var node = place.node, parent = place.parent
  proof goes_along(packing, place)
  while node + 1 == @outline.branches[parent].children_end() {
    invariant is_child(packing, node, parent),
      following(packing, node + 1, parent) == following(packing, place.node + 1, place.parent)

    proof goes_up(packing, parent)
    if parent == 0 { return Place { node: 0, parent: 0 } }
    (node, parent) = (@outline.branches[parent].node, @outline.branches[parent].parent)
  }

  Place { node: node + 1, parent }
}

// The packed size of a node, which isn't the root, and its descendants.
fn Layout.size_of(self, node: Int) -> Int {
  proved require @is_valid(), node != 0
  claim result == @packing().node(node).bytes().size

  at = @outline.nodes[node].branch
  proof {
    @packing().node_is(node)
    @packing().branch_is(at)
    subtree_measures(@packing().node(node))
  }

  size = leaf_size(@tree.value(@outline.nodes[node].id).size)
  if at == 0 { return size }
  size + size_after_value(@outline.branches[at], @shortcuts[at], @extents[at])
}

// Writes a node's head and value.
inline fn write_value(edit bytes: [u8], edit at: Int, value: [u8], has_children: Bool) {
  claim has_added(old bytes, old at, head_and_value(value, has_children), bytes, at)

  write_varint(edit bytes, edit at, value.size * 2 + Int(has_children))
  bytes[at..at + value.size].copy_from(value)
  at += value.size
}

// Writes the rest of a branch's header.
inline fn Layout.write_shape(self, edit bytes: [u8], edit at: Int, position: Int) {
  spec top = @packing().branch(position)
  proved require @is_valid()
  claim has_added(old bytes, old at, after_value(top.shortcuts, top.sizes()), bytes, at)

  branch = @outline.branches[position]
  proof {
    @packing().branch_is(position)
    layout_of(top)
  }

  Shortcuts { has_length, has_table } = @shortcuts[position]
  width = if has_table { Width(Int(@extents[position].widths().table)) } else { 0 }
  write_varint(
    edit bytes,
    edit at,
    (Int(branch.child_count) - 1) * 16 + width * 2 + Int(has_length),
  )
  prove branch.child_count > 0, width == table_width(top.shortcuts, top.sizes())
  if has_length {
    write_varint(edit bytes, edit at, @extents[position].children_size)
  }

  spec before = bytes[..at]
  if has_table {
    var offset = 0
    for child in Int(branch.first_child)..branch.children_end() - 1 {
      spec done = child - branch.first_child

      invariant offset == top.offset(done),
        0 <= at <= bytes.size,
        bytes[..at] == before + entries(top.sizes(), width, done)

      proof child_layout(top, done)
      offset += @size_of(child)
      bytes[at..at + width].copy_from(u64(offset).le_bytes()[..width])
      proof low_bytes(u64(offset), width)
      at += width
    }
  } else {
    prove entries(top.sizes(), 0, branch.child_count - 1).is_empty()
  }
}

// Whether a number takes one byte or two is hard to predict, so both are stored as two. What's
// written next replaces a spare one.
inline fn write_varint(edit bytes: [u8], edit at: Int, n: Int) {
  claim n >= 0, has_added(old bytes, old at, varint(n), bytes, at)

  if n < 1 << 14 and at + 2 <= bytes.size {
    is_long = Int(n >= 128)
    bytes[at] = u8((n & 127) | (is_long << 7))
    bytes[at + 1] = u8(n >> 7)
    at += 1 + is_long
    return
  }

  var left = n
  while left >= 128 {
    invariant (left >= 0) == (n >= 0), at == old at or 0 <= old at < at <= bytes.size

    bytes[at] = u8((left & 127) | 128)
    at += 1
    left >>= 7
  }

  bytes[at] = u8(left)
  at += 1
}
