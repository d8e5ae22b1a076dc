// Laws about several calls. This file has no `pub module` line, so users can't import it.
part proofs/stops, proofs/walks

import ./pages { PageSize, is_padded, lengthening }
import ./reading { Scan, Span, Spot, Stop, listed_start, pass, pass_in_two, root_of, spot_at }
import ./proofs/needed
import ./proofs/paths
import ./proofs/round_trip
import ./skiptree { Cursor, Shortcut, Tree, Visit }
import ./subtree { Subtree }

// Whatever the samples, the budget and the page size are, every path gives the value that was
// stored, and a path that isn't in the tree gives nothing.
pub fn pack_and_look_up(
  tree: Tree,
  lookups: [List<Int>],
  budget: Int,
  page_size: PageSize,
  path: [Int],
) -> List<u8>? {
  require budget >= 0

  claim succeeds
    and if tree.node_at(path, 0) is some(id) { result == tree.value_of(id) } else { result is none }

  packed = skiptree.pack(tree, lookups, budget, page_size)
  proof tree.path_leads_to(packed.shortcuts, path, 0)
  found = try look_up(packed.bytes, proof_only(tree.subtree(packed.shortcuts, 0)), path)
  copy found.value()
}

// No lookup takes more steps because of any shortcuts, even one that finds nothing. `look_up` shows
// that these are the steps that a cursor takes.
pub proof fn no_lookup_is_slower(tree: Tree, shortcuts: [Shortcut], path: [Int]) {
  claim tree.subtree(shortcuts, 0).steps(path) <= tree.subtree([], 0).steps(path)

  needed.no_lookup_is_slower(tree, shortcuts, 0, path)
}

// With no page size there's no padding. With one, I get the same pack and then its padding, unless
// those shortcuts would add a page that my budget doesn't cover.
pub proof fn a_page_size_only_pads(
  tree: Tree,
  lookups: [List<Int>],
  budget: Int,
  page_size: PageSize,
) {
  require budget >= 0

  claim if skiptree.pack(tree, lookups, budget) returns usual {
    usual.bytes == tree.subtree(usual.shortcuts, 0).bytes() and usual.padding == 0
  }

  claim if skiptree.pack(tree, lookups, budget) returns usual
      and skiptree.pack(tree, lookups, budget, page_size) returns paged
      and lengthening(tree.subtree([], 0).bytes().size, usual.added_bytes, page_size) <= budget {
    paged.shortcuts == usual.shortcuts and is_padded(paged.bytes, usual.bytes, page_size)
  }
}

// Under a ceiling too, every path gives the value that was stored. The cursor that finds it has
// taken no more steps than the ceiling.
pub fn pack_with_ceiling_and_look_up(
  tree: Tree,
  lookups: [List<Int>],
  budget: Int,
  ceiling: Int,
  page_size: PageSize,
  path: [Int],
) -> (List<u8>, Int)? {
  require budget >= 0

  claim never (fails skiptree.Damaged(_))
  claim if succeeds {
    if tree.node_at(path, 0) is some(id) {
      result is some((value, steps)) and value == tree.value_of(id) and steps <= ceiling
    } else {
      result is none
    }
  }

  packed = skiptree.pack_with_ceiling(tree, lookups, budget, ceiling, page_size).packed
  proof tree.path_leads_to(packed.shortcuts, path, 0)
  found = try look_up(packed.bytes, proof_only(tree.subtree(packed.shortcuts, 0)), path)
  (copy found.value(), found.steps)
}

// `worst_steps` is the most that any path takes, and no shortcuts can bring it below the number of
// nodes on the longest path.
pub proof fn no_ceiling_is_lower(tree: Tree, shortcuts: [Shortcut], path: [Int]) {
  top = tree.subtree(shortcuts, 0)
  claim top.steps(path) <= top.worst_steps() == top.steps(paths.first_worst_path(top))
  claim tree.subtree([], 0).height() <= top.worst_steps()

  paths.no_path_is_worse(top, path)
  paths.is_the_first_worst(top)
  paths.worst_is_at_least_height(tree, shortcuts, 0)
}

// If I ask again with the number that a refusal named, I'm not refused for that reason again. For
// the budget, I'm not refused at all, even with other samples or a larger budget.
pub proof fn asking_again(
  tree: Tree,
  lookups: [List<Int>],
  budget: Int,
  ceiling: Int,
  page_size: PageSize,
  other_lookups: [List<Int>],
  other_budget: Int,
) {
  require budget >= 0, other_budget >= 0

  claim if skiptree.pack_with_ceiling(tree, lookups, budget, ceiling, page_size) fails :too_low(
    lowest
  ) {
    not (skiptree.pack_with_ceiling(
      tree, other_lookups, other_budget, lowest, page_size,
    ) fails :too_low(_))
  }

  claim if skiptree.pack_with_ceiling(tree, lookups, budget, ceiling, page_size) fails :over_budget(
    enough
  ) and other_budget >= enough {
    not (skiptree.pack_with_ceiling(tree, other_lookups, other_budget, ceiling, page_size) fails _)
  }
}

// Bytes that start with a tree read as that tree, whichever shortcuts it has and whatever follows
// it.
pub fn look_up(bytes: [u8], tree: ProofOnly<Subtree>, path: [Int]) -> Cursor? {
  proved require tree.bytes().is_prefix_of(bytes)
  claim succeeds and (result is none) == (tree.at(path) is none)
  claim if succeeds and result is some(found) and tree.at(path) is some(node) {
    found.value() == node.value
      and found.child_count() == node.children.size
      and found.steps == tree.steps(path)
  }

  proof {
    round_trip.root_shows(bytes, tree)
    if root_of(bytes) is some(root) { round_trip.find_shows(root, tree, path) }
  }

  skiptree.open(bytes).find(path)
}

// `each_child` visits just what `child` returns, in order, up to the first child that's damaged. It
// fails if there is one, and not otherwise.
pub fn visited_children(parent: Cursor) -> (ProofOnly<List<Spot>>, Bool) {
  spec spots = result.0
  spec has_failed = result.1
  claim never panics
  claim terminates
  claim spots.size <= parent.child_count()
  claim every index, spot in spots { parent.spot().child(index) == spot }
  claim has_failed == (spots.size < parent.child_count())
  claim not has_failed or parent.spot().child(spots.size) is none

  var visited: ProofOnly<List<Spot>> = proof_only([])
  parent.each_child((index, child) => {
    // Each child comes with its own index.
    invariant visited.size == index

    visited = followed_by(visited, child)
  }) catch _ {
    return (visited, true)
  }

  (visited, false)
}

fn followed_by(spots: ProofOnly<List<Spot>>, next: Cursor) -> ProofOnly<List<Spot>> {
  proof_only(spots + [next.spot()])
}

// No bytes can crash the package's walk, or keep it going forever. It visits what a recursion by
// `each_child` would, and fails just when that would.
pub fn walk_to_the_end(start: Cursor) -> (ProofOnly<List<Visit>>, Bool) {
  spec visits = result.0
  spec has_failed = result.1
  spec stops = start.spot().walk()
  claim never panics
  claim terminates
  claim are_first_of(visits, stops)
  claim has_failed == (visits.size < stops.size)
  claim not has_failed or stops[visits.size] is none

  // It makes at most one visit for each byte, after the start's.
  claim visits.size <= start.spot().bytes.size + 1

  // It never shows a value that a lookup of that node's path wouldn't give.
  claim every index, visit in visits {
    stops[index] is some(stop)
      and start.spot().find(stop.path) is :found(found)
      and found.value() == visit.value
  }

  proof {
    stops_are_found(start.spot(), [], start.spot(), 0)
    stops_are_few(start.spot())
  }

  var walk = start.walk(), visited: ProofOnly<List<Visit>> = proof_only([])
  loop {
    decreases walk.remaining().size
    invariant are_first_of(visited, stops) and walk.remaining() == stops[visited.size..]
    invariant visited.size + walk.remaining().count(met => met is not none)
      <= start.spot().bytes.size + 1

    next = walk.next() catch _ { return (visited, true) }
    visit = next else return (visited, false)
    visited = proof_only(visited + [visit])
  }
}

spec fn are_first_of(visits: [Visit], stops: [Stop?]) -> Bool {
  visits.size <= stops.size
    and every index, visit in visits { stops[index] is some(stop) and visit.is_of(stop) }
}

// Whatever the samples, the budget and the page size are, a walk from the root gives every node
// that was stored, once and in order.
pub fn pack_and_walk(
  tree: Tree,
  lookups: [List<Int>],
  budget: Int,
  page_size: PageSize,
) -> (ProofOnly<List<Visit>>, Bool) {
  require budget >= 0

  spec stored = stored_from(tree, 0, [])
  claim succeeds
    and not result.1
    and result.0.size == stored.size
    and are_first_of(result.0, stored)

  packed = skiptree.pack(tree, lookups, budget, page_size)
  proof stored_are_met(packed.bytes, tree, packed.shortcuts)
  walk_to_the_end(skiptree.open(packed.bytes))
}

// The same holds under a ceiling.
pub fn pack_with_ceiling_and_walk(
  tree: Tree,
  lookups: [List<Int>],
  budget: Int,
  ceiling: Int,
  page_size: PageSize,
) -> (ProofOnly<List<Visit>>, Bool) {
  require budget >= 0

  spec stored = stored_from(tree, 0, [])
  claim never (fails skiptree.Damaged(_))
  claim if succeeds {
    not result.1 and result.0.size == stored.size and are_first_of(result.0, stored)
  }

  packed = skiptree.pack_with_ceiling(tree, lookups, budget, ceiling, page_size).packed
  proof stored_are_met(packed.bytes, tree, packed.shortcuts)
  walk_to_the_end(skiptree.open(packed.bytes))
}

// A stored node, and then each of its children's subtrees.
spec fn stored_from(tree: Tree, id: Int, path: [Int]) -> List<Stop?> {
  decreases (max(tree.node_count() - id, 0), tree.children_of(id).size + 1)
  claim every stop in result { stop is not none }

  stop = Stop { path, value: tree.value_of(id), child_count: tree.children_of(id).size }
  [some(stop)] + stored_below(tree, id, path, 0)
}

spec fn stored_below(tree: Tree, id: Int, path: [Int], first: Int) -> List<Stop?> {
  decreases (max(tree.node_count() - id, 0), tree.children_of(id).size - max(first, 0))
  claim every stop in result { stop is not none }

  child = tree.children_of(id).get(first) else return []
  stored_from(tree, child, path + [first]) + stored_below(tree, id, path, first + 1)
}

// How many descendants a walk can visit, starting with the child at `first`. It may use `child` or
// `each_child`, go in any order, and carry on after a call that fails.
spec fn visited_below(parent: Spot, first: Int) -> Int {
  decreases (parent.bytes.size - parent.node.header_end, parent.node.child_count - first)
  claim result >= 0

  if not parent.has_child(first) { return 0 }
  later = visited_below(parent, first + 1)
  child = parent.child(first) else return later
  1 + visited_below(child, 0) + later
}

// Whatever the bytes are, such a walk visits no more nodes than there are bytes.
pub proof fn a_walk_is_short(bytes: [u8]) {
  claim if root_of(bytes) is some(root) { 1 + visited_below(root, 0) <= bytes.size }

  node_fits(bytes, Scan { at: 0, steps: 0 })
}
