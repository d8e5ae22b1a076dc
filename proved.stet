// Laws about several calls. This file has no `pub module` line, so users can't import it.
import ./reading { Spot }
import ./skiptree { Cursor }

// `each_child` visits just what `child` returns, in order, up to the first child that's damaged.
pub fn visited_children(parent: Cursor) -> ProofOnly<List<Spot>> {
  claim never panics
  claim terminates
  claim result.size <= parent.child_count()
  claim every index, spot in result { parent.spot().child(index) == spot }
  claim result.size == parent.child_count() or parent.spot().child(result.size) is none

  var visited: ProofOnly<List<Spot>> = proof_only([])
  parent.each_child((index, child) => {
    invariant visited.size == index
    invariant every k, spot in visited { parent.spot().child(k) == spot }

    visited = followed_by(visited, child)
  }) catch _ {}

  visited
}

fn followed_by(spots: ProofOnly<List<Spot>>, next: Cursor) -> ProofOnly<List<Spot>> {
  proof_only(spots + [next.spot()])
}
