// Why a walk meets what lookups find, and what was stored.
part of proved

proof fn one_more_index(start: Spot, path: [Int], parent: Spot, index: Int) {
  require start.find(path) == :found(parent), parent.has_child(index)
  decreases path.size

  claim if parent.child(index) is some(child) { start.find(path + [index]) == :found(child) }

  if path.size > 0 and start.child(path[0]) is some(next) {
    one_more_index(next, path[1..], parent, index)
  }
}

spec fn are_found(start: Spot, stops: [Stop?]) -> Bool {
  every met in stops {
    if met is some(stop) {
      start.find(stop.path) is :found(found) and found.value() == stop.value
    }
  }
}

proof fn stops_are_found(start: Spot, path: [Int], parent: Spot, first: Int) {
  require start.find(path) == :found(parent)
  decreases (parent.bytes.size - parent.node.header_end, parent.node.child_count - first)

  claim are_found(start, parent.walk_below(path, first))

  if parent.has_child(first) and parent.child(first) is some(child) {
    one_more_index(start, path, parent, first)
    stops_are_found(start, path + [first], child, 0)
    stops_are_found(start, path, parent, first + 1)
  }
}

proof fn stored_below_are_met(
  spot: Spot,
  tree: Tree,
  shortcuts: [Shortcut],
  id: Int,
  path: [Int],
  first: Int,
) {
  require round_trip.shows(spot, tree.subtree(shortcuts, id))
  decreases (max(tree.node_count() - id, 0), tree.children_of(id).size - max(first, 0))

  claim spot.walk_below(path, first) == stored_below(tree, id, path, first)

  tree.subtree_is(shortcuts, id)
  round_trip.value_shows(spot, tree.subtree(shortcuts, id))
  if tree.children_of(id).get(first) is some(child_id) {
    round_trip.child_shows(spot, tree.subtree(shortcuts, id), first)
    if spot.child(first) is some(child) {
      tree.subtree_is(shortcuts, child_id)
      stored_below_are_met(child, tree, shortcuts, child_id, path + [first], 0)
      stored_below_are_met(spot, tree, shortcuts, id, path, first + 1)
    }
  }
}

proof fn stored_are_met(bytes: [u8], tree: Tree, shortcuts: [Shortcut]) {
  require tree.subtree(shortcuts, 0).bytes().is_prefix_of(bytes), bytes.size <= reading.most_bytes

  claim root_of(bytes) is some(root) and root.walk() == stored_from(tree, 0, [])

  round_trip.root_shows(bytes, tree.subtree(shortcuts, 0))
  if root_of(bytes) is some(root) {
    tree.subtree_is(shortcuts, 0)
    stored_below_are_met(root, tree, shortcuts, 0, [], 0)
  }
}

proof fn stops_are_visited(parent: Spot, path: [Int], first: Int) {
  decreases (parent.bytes.size - parent.node.header_end, parent.node.child_count - first)

  claim parent.walk_below(path, first).count(met => met is not none) <= visited_below(parent, first)

  if parent.has_child(first) and parent.child(first) is some(child) {
    stops_are_visited(child, path + [first], 0)
    stops_are_visited(parent, path, first + 1)
  }
}

proof fn stops_are_few(start: Spot) {
  require start.node.header_end <= start.bytes.size

  claim start.walk().count(met => met is not none) <= start.bytes.size + 1

  stops_are_visited(start, [], 0)
  descendants_fit(start)
}
