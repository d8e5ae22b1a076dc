// Packs the benchmark's largest trees, and checks the budget, the values and the steps. The digests
// guard the exact bytes, since these trees are too large for the plain planner and the model. A
// change that's only for speed must leave them as they are.
import skiptree
import ../bench/main as bench
import ../bench/story/main as story
import ./support/samples

fn check(work: bench.Workload, budget: Size, digest: u64) {
  plain = skiptree.pack(work.tree, [], 0)
  packed = skiptree.pack(work.tree, work.lookups, budget)
  if packed.bytes.size > plain.bytes.size + budget { panic("over the budget") }
  if story.digest_of(packed.bytes) != digest { panic("the bytes have changed") }

  samples.replay(work, packed)
  if packed.steps >= packed.plain_steps { panic("no steps were saved") }
  Console.print("{work.name}: {packed.plain_steps} steps fell to {packed.steps}")
}

fn main() {
  check(bench.story(1_000_000, 100_000), 1000, 6083040882734635709)
  check(bench.wide(1_000_000, 100_000), 2_000_000, 3352796803955661250)
  check(bench.deep(1_000_000, 20), 200_000, 5630832853962236478)
}
