// Whatever a large tree's shape is, any ceiling that it can meet is met in seconds, and the worst
// steps that are reported are true.
import random
import skiptree { Cursor, Tree }
import ../bench/main as bench
import ./support/stories
import ./support/timed { named_budget, named_ceiling, pack_in_time }

// Looks up every node.
// allow(may-not-terminate): it's only given full trees of a few levels.
fn worst_below(node: Cursor) -> Int {
  var worst = node.steps
  for index in 0..node.child_count() {
    worst = max(worst, worst_below(node.child(index) else panic("a node is missing")))
  }

  worst
}

fn pack_a_full_tree(levels: Int, budget: Int) {
  capped = pack_in_time("{levels} full levels", stories.full_tree(levels), [], budget, 50)
  if worst_below(skiptree.open(capped.packed.bytes)) != capped.worst_steps {
    panic("the worst steps are wrong")
  }
}

// Each turn has a way on and an ending. Returns the path to the last turn too.
fn corridor(turns: Int, way_on: fn() -> Int) -> (Tree, List<Int>) {
  var tree = Tree(""), here = tree.root(), path = List<Int>()
  for _ in 0..turns {
    path.push(way_on())
    here = [tree.add(here, ""), tree.add(here, "")][path[path.size - 1]]
  }

  (tree, path)
}

fn pack_a_corridor_of_first_choices() {
  (tree, _) = corridor(100_000, () => 0)
  if named_ceiling(tree, too_low: 100_000) != 100_001 { panic("the lowest ceiling is wrong") }
  capped = pack_in_time("first choices", tree, [], 1_000_000, 100_001)
  if capped.worst_steps != 100_001 { panic("the worst steps are wrong") }
}

// The budget is just enough, then leaves a little for the samples, and then has no limit.
fn pack_with_samples(work: bench.Workload, headroom: Int) {
  ceiling = named_ceiling(work.tree) + headroom
  enough = named_budget(work.tree, ceiling)
  for budget in [enough, enough + 5000, Int.max_value()] {
    pack_in_time(work.name, work.tree, work.lookups, budget, ceiling)
  }
}

fn main() {
  pack_a_full_tree(10, 2000)
  pack_a_full_tree(13, 1_000_000)
  pack_a_corridor_of_first_choices()
  pack_with_samples(bench.story(1_000_000, 100_000), headroom: 20)
  pack_with_samples(bench.wide(1_000_000, 100_000), headroom: 20)
  pack_with_samples(bench.deep(1_000_000, 20), headroom: 1000)

  var rng = random.new(1)
  (tree, path) = corridor(500_000, () => rng.below(2))
  lookups: List<List<Int>> = [path[..400_000], [1 - path[0]]]
  pack_with_samples(
    bench.Workload { name: "winding", tree, lookups, targets: [] },
    headroom: 100_000,
  )
}
