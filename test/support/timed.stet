// Calls `pack_with_ceiling` for the scripts, and panics if any call takes too long.
import skiptree { PackedWithCeiling, Refusal, Tree }

// This is about seven times what the slowest call takes, so that a slow machine passes too.
const time_limit = 25s

// Also checks the budget, and that a lookup of the worst path takes the worst steps.
pub fn pack_in_time(
  name: Str,
  tree: Tree,
  lookups: [List<Int>],
  budget: Int,
  ceiling: Int,
) -> ignorable PackedWithCeiling {
  start = Clock.monotonic()
  capped = skiptree.pack_with_ceiling(tree, lookups, budget, ceiling)
  time = Clock.monotonic() - start
  Console.print(
    "{name}, ceiling {ceiling}: added {capped.packed.added_bytes} bytes in {time.ms()} ms"
  )
  if time > time_limit { panic("packing took too long") }
  if capped.packed.added_bytes > budget { panic("over the budget") }

  worst = skiptree.open(capped.packed.bytes).find(capped.worst_path) else panic("a node is missing")
  if not worst.steps == capped.worst_steps <= ceiling { panic("the worst steps are wrong") }
  capped
}

fn refusal_in_time(tree: Tree, lookups: [List<Int>], budget: Int, ceiling: Int) -> Refusal {
  start = Clock.monotonic()
  _ = skiptree.pack_with_ceiling(tree, lookups, budget, ceiling) catch refusal {
    if Clock.monotonic() - start > time_limit { panic("refusing took too long") }
    return refusal
  }

  panic("it wasn't refused")
}

// Expects a ceiling to be refused as too low, and returns the one that's named.
pub fn named_ceiling(tree: Tree, too_low: Int = 0) -> Int {
  :too_low(lowest) = refusal_in_time(tree, [], 0, too_low) else panic("it wasn't too low")
  lowest
}

// Expects a ceiling to be refused as over the budget, and returns the budget that's named.
pub fn named_budget(tree: Tree, ceiling: Int, lookups: [List<Int>] = [], budget: Int = 0) -> Int {
  :over_budget(enough) = refusal_in_time(tree, lookups, budget, ceiling) else panic("it's too low")
  enough
}
