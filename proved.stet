// Laws about several calls. This file has no `pub module` line, so users can't import it.
part proofs/walks

import ./reading { Scan, Span, Spot, listed_start, pass, pass_in_two, root_of, spot_at }
import ./proofs/needed
import ./proofs/round_trip
import ./skiptree { Cursor, Shortcut, Tree }
import ./subtree { Subtree }

// Whatever the samples and the budget are, every path gives the value that was stored, and a path
// that isn't in the tree gives nothing.
pub fn pack_and_look_up(tree: Tree, lookups: [List<Int>], budget: Int, path: [Int]) -> List<u8>? {
  require budget >= 0

  claim succeeds
    and if tree.node_at(path, 0) is some(id) { result == tree.value_of(id) } else { result is none }

  packed = skiptree.pack(tree, lookups, budget)
  proof tree.path_leads_to(packed.shortcuts, path, 0)
  found = try look_up(packed.bytes, proof_only(tree.subtree(packed.shortcuts, 0)), path)
  copy found.value()
}

// No lookup takes more steps because of any shortcuts, even one that finds nothing. `look_up` shows
// that these are the steps that a cursor takes.
pub proof fn no_lookup_is_slower(tree: Tree, shortcuts: [Shortcut], path: [Int]) {
  claim tree.subtree(shortcuts, 0).steps(path) <= tree.subtree([], 0).steps(path)

  needed.no_lookup_is_slower(tree, shortcuts, 0, path)
}

// Bytes that start with a tree read as that tree, whichever shortcuts it has and whatever follows
// it.
pub fn look_up(bytes: [u8], tree: ProofOnly<Subtree>, path: [Int]) -> Cursor? {
  proved require tree.bytes().is_prefix_of(bytes)
  claim succeeds and (result is none) == (tree.at(path) is none)
  claim if succeeds and result is some(found) and tree.at(path) is some(node) {
    found.value() == node.value
      and found.child_count() == node.children.size
      and found.steps == tree.steps(path)
  }

  proof {
    round_trip.root_shows(bytes, tree)
    if root_of(bytes) is some(root) { round_trip.find_shows(root, tree, path) }
  }

  skiptree.open(bytes).find(path)
}

// `each_child` visits just what `child` returns, in order, up to the first child that's damaged. It
// fails if there is one, and not otherwise.
pub fn visited_children(parent: Cursor) -> (ProofOnly<List<Spot>>, Bool) {
  spec spots = result.0
  spec has_failed = result.1
  claim never panics
  claim terminates
  claim spots.size <= parent.child_count()
  claim every index, spot in spots { parent.spot().child(index) == spot }
  claim has_failed == (spots.size < parent.child_count())
  claim not has_failed or parent.spot().child(spots.size) is none

  var visited: ProofOnly<List<Spot>> = proof_only([])
  parent.each_child((index, child) => {
    // Each child comes with its own index.
    invariant visited.size == index

    visited = followed_by(visited, child)
  }) catch _ {
    return (visited, true)
  }

  (visited, false)
}

fn followed_by(spots: ProofOnly<List<Spot>>, next: Cursor) -> ProofOnly<List<Spot>> {
  proof_only(spots + [next.spot()])
}

// No bytes can crash a walk of the whole tree, or keep it going forever.
pub fn walk_to_the_end(start: Cursor) {
  claim never panics
  claim terminates

  var walk = start.walk()
  loop {
    decreases walk.remaining().size

    if walk.next() is none { return }
  }
}

// How many descendants a walk can visit, starting with the child at `first`. It may use `child` or
// `each_child`, go in any order, and carry on after a call that fails.
spec fn visited_below(parent: Spot, first: Int) -> Int {
  decreases (parent.bytes.size - parent.node.header_end, parent.node.child_count - first)

  if not parent.has_child(first) { return 0 }
  later = visited_below(parent, first + 1)
  child = parent.child(first) else return later
  1 + visited_below(child, 0) + later
}

// Whatever the bytes are, such a walk visits no more nodes than there are bytes.
pub proof fn a_walk_is_short(bytes: [u8]) {
  claim if root_of(bytes) is some(root) { 1 + visited_below(root, 0) <= bytes.size }

  node_fits(bytes, Scan { at: 0, steps: 0 })
}
