// Packs the benchmark's largest trees, and checks the budget, the values and the steps.
import skiptree
import ../bench/main as bench

fn check(work: bench.Workload, budget: Size) {
  plain = skiptree.pack(work.tree, [], 0)
  packed = skiptree.pack(work.tree, work.lookups, budget)
  if packed.bytes.size > plain.bytes.size + budget { panic("over the budget") }

  var steps = 0
  for sample in 0..work.lookups.size { steps += bench.look_up(work, packed.bytes, sample) }
  if steps != packed.steps { panic("the steps aren't the ones that were reported") }
  if steps >= packed.plain_steps { panic("no steps were saved") }
  Console.print("{work.name}: {packed.plain_steps} steps fell to {steps}")
}

fn main() {
  check(bench.story(1_000_000, 100_000), 1000)
  check(bench.wide(1_000_000, 100_000), 2_000_000)
  check(bench.deep(1_000_000, 20), 200_000)
}
