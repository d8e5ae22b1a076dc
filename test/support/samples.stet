// Replays a workload's samples, for the scripts that pack the benchmark's trees.
import skiptree { Packed }
import ../../bench/main as bench

// Checks each sample's value, and that together they take the steps that were reported.
pub fn replay(work: bench.Workload, packed: Packed) {
  var steps = 0
  for sample in 0..work.lookups.size { steps += bench.look_up(work, packed.bytes, sample) }
  if steps != packed.steps { panic("the steps aren't the ones that were reported") }
}
