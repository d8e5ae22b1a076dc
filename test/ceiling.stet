// Packing a million nodes under a ceiling must take seconds, whatever the tree's shape.
import random
import skiptree { Cursor, NodeId, PackedWithCeiling, Tree }
import ../bench/main as bench

// This is about seven times what the slowest tree here takes, so that a slow machine passes too.
const time_limit = 25s

pub fn pack_in_time(
  name: Str,
  tree: Tree,
  lookups: [List<Int>],
  budget: Int,
  ceiling: Int,
) -> ignorable PackedWithCeiling {
  start = Clock.monotonic()
  capped = skiptree.pack_with_ceiling(tree, lookups, budget, ceiling)
  time = Clock.monotonic() - start
  Console.print(
    "{name}, ceiling {ceiling}: added {capped.packed.added_bytes} bytes in {time.ms()} ms"
  )
  if time > time_limit { panic("packing took too long") }
  if capped.packed.added_bytes > budget { panic("over the budget") }

  worst = skiptree.open(capped.packed.bytes).find(capped.worst_path) else panic("a node is missing")
  if not worst.steps == capped.worst_steps <= ceiling { panic("the worst steps are wrong") }
  capped
}

// The number that a refusal names.
pub fn named(tree: Tree, ceiling: Int, lookups: [List<Int>] = [], budget: Int = 0) -> Int {
  start = Clock.monotonic()
  _ = skiptree.pack_with_ceiling(tree, lookups, budget, ceiling) catch refusal {
    if Clock.monotonic() - start > time_limit { panic("refusing took too long") }
    :too_low(number) | :over_budget(number) = refusal
    return number
  }

  panic("it wasn't refused")
}

// Looks up every node.
// allow(may-not-terminate): it's only given full trees of a few levels.
fn worst_below(node: Cursor) -> Int {
  var worst = node.steps
  for index in 0..node.child_count() {
    worst = max(worst, worst_below(node.child(index) else panic("a node is missing")))
  }

  worst
}

fn pack_a_full_tree(levels: Int, budget: Int) -> ignorable Int {
  value = List.filled(20, u8(0))
  var tree = Tree(value), nodes = List.filled(1, tree.root())
  for at in 1..(3.pow(levels) - 1) / 2 { nodes.push(tree.add(nodes[(at - 1) / 3], value)) }
  capped = pack_in_time("{levels} full levels", tree, [], budget, 50)
  if worst_below(skiptree.open(capped.packed.bytes)) != capped.worst_steps {
    panic("the worst steps are wrong")
  }

  capped.packed.added_bytes
}

// Each turn has a way on and an ending. Returns the path to the last turn too.
fn corridor(turns: Int, way_on: fn() -> Int) -> (Tree, List<Int>) {
  var tree = Tree(""), here = tree.root(), path = List<Int>()
  for _ in 0..turns {
    path.push(way_on())
    here = [tree.add(here, ""), tree.add(here, "")][path[path.size - 1]]
  }

  (tree, path)
}

fn pack_a_corridor_of_first_choices() {
  (tree, _) = corridor(100_000, () => 0)
  if named(tree, 100_000) != 100_001 { panic("the lowest ceiling is wrong") }
  capped = pack_in_time("first choices", tree, [], 1_000_000, 100_001)
  if capped.worst_steps != 100_001 { panic("the worst steps are wrong") }
}

// The budget is just enough, then leaves a little for the samples, and then has no limit.
fn pack_with_samples(work: bench.Workload, headroom: Int) {
  ceiling = named(work.tree, 0) + headroom
  enough = named(work.tree, ceiling)
  for budget in [enough, enough + 5000, Int.max_value()] {
    pack_in_time(work.name, work.tree, work.lookups, budget, ceiling)
  }
}

// In each long chapter, the ceiling gets a table on the inner scene. The samples then want one on
// the chapter itself, which frees that byte for the next chapter. A short one has nothing to free.
fn pack_chapters_that_pay_for_the_next(spare_bytes: Int, short_one_in: Int, preface_size: Int = 0) {
  chapters = 140_000
  var tree = Tree("")
  for number in 1..=chapters + 1 {
    chapter = tree.add(tree.root(), List.filled(if number == 1 { preface_size } else { 0 }, u8(0)))
    tree.add(chapter, "")
    inner = tree.add(chapter, "")
    if number % short_one_in == 0 { continue }
    tree.add(tree.add(inner, ""), "")
    tree.add(inner, "")
  }

  // The last chapter has no sample, so `pack` wouldn't meet the ceiling.
  lookups = List.filled_by(chapters, index => copy [index, 1][..])
  budget = named(tree, 6) + spare_bytes
  packed = pack_in_time("chapters", tree, lookups, budget, 6).packed
  if packed.added_bytes < budget and packed.steps > 3 * chapters {
    panic("a table that would fit was left out")
  }
}

fn main() {
  if pack_a_full_tree(10, 2000) > 1500 { panic("it can be done in 1,500 bytes") }
  pack_a_full_tree(13, 1_000_000)
  pack_a_corridor_of_first_choices()
  pack_chapters_that_pay_for_the_next(spare_bytes: 1, short_one_in: 1_000_000)
  pack_chapters_that_pay_for_the_next(spare_bytes: 1, short_one_in: 130_000)
  pack_chapters_that_pay_for_the_next(spare_bytes: 1000, short_one_in: 100)

  // Here the chapters' offsets have just that one byte to spare before they'd need a fourth.
  preface_size = (1 << 24) - 1_400_005
  pack_chapters_that_pay_for_the_next(spare_bytes: 1, short_one_in: 1_000_000, preface_size)

  pack_with_samples(bench.story(1_000_000, 100_000), headroom: 20)
  pack_with_samples(bench.wide(1_000_000, 100_000), headroom: 20)
  pack_with_samples(bench.deep(1_000_000, 20), headroom: 1000)

  var rng = random.new(1)
  (tree, path) = corridor(500_000, () => rng.below(2))
  lookups: List<List<Int>> = [path[..400_000], [1 - path[0]]]
  pack_with_samples(
    bench.Workload { name: "winding", tree, lookups, targets: [] },
    headroom: 100_000,
  )
}
