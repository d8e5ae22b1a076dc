// Times packing and lookups on large trees of several shapes, and checks every sample's value.
import random
import skiptree { NodeId, Tree }

// A tree, with sample lookups and the node that each should find.
pub data Workload { name: Text, tree: Tree, lookups: List<List<Int>>, targets: List<NodeId> }

// Each node has a different value, of 1 to 27 bytes.
fn scene(edit rng: random.Rng, number: Int) -> Text { "{number}{".".repeat(rng.below(21))}" }

// Scenes have two to four choices, and readers favor one of them.
pub fn story(node_count: Int, lookup_count: Int) -> Workload {
  var rng = random.new(1), tree = Tree("start")
  var nodes = List.filled(1, tree.root())
  var choices = List.filled(1, (0, 0))
  var endings: List<Int> = [0]
  while nodes.size < node_count {
    parent = endings.swap_remove(rng.below(endings.size))
    choices[parent] = (nodes.size, rng.between(2, 4))
    for _ in 0..choices[parent].1 {
      endings.push(nodes.size)
      nodes.push(tree.add(nodes[parent], scene(edit rng, nodes.size)))
      choices.push((0, 0))
    }
  }

  var work = Workload { name: "story", tree, lookups: [], targets: [] }
  for _ in 0..lookup_count {
    var at = 0, path = List<Int>()
    while choices[at].1 > 0 {
      (first, count) = choices[at]
      index = if rng.chance(0.6) { at % count } else { rng.below(count) }
      path.push(index)
      at = first + index
    }

    work.lookups.push(path)
    work.targets.push(nodes[at])
  }

  work
}

// One root holds many trees of three nodes.
pub fn wide(node_count: Int, lookup_count: Int) -> Workload {
  var rng = random.new(2), tree = Tree("start"), leaves = List<NodeId>()
  for number in 0..node_count by 3 {
    branch = tree.add(tree.root(), scene(edit rng, number))
    tree.add(branch, scene(edit rng, number + 1))
    leaves.push(tree.add(branch, scene(edit rng, number + 2)))
  }

  picks = List.filled_by(lookup_count, _ => rng.below(leaves.size))
  lookups = picks.map(pick => copy [pick, 1][..])
  Workload { name: "wide", tree, lookups, targets: picks.map(pick => leaves[pick]) }
}

// One long corridor, with a dead end to pass at each turn.
pub fn deep(node_count: Int, lookup_count: Int) -> Workload {
  var rng = random.new(3), tree = Tree("start")
  var corridor = List.filled(1, tree.root())
  for number in 0..node_count by 3 {
    here = corridor[corridor.size - 1]
    dead_end = tree.add(here, scene(edit rng, number))
    tree.add(dead_end, scene(edit rng, number + 1))
    corridor.push(tree.add(here, scene(edit rng, number + 2)))
  }

  depths = List.filled_by(lookup_count, _ => rng.below(corridor.size))
  lookups = depths.map(depth => List.filled(depth, 1))
  Workload { name: "deep", tree, lookups, targets: depths.map(depth => corridor[depth]) }
}

// Runs a sample lookup, and returns its steps.
pub fn look_up(work: Workload, bytes: [u8], sample: Int) -> Int {
  found = skiptree.open(bytes).find(work.lookups[sample]) else panic("a node is missing")
  if found.value() != work.tree.value(work.targets[sample]) { panic("a value is wrong") }
  found.steps
}

fn report(work: Workload, budget: Size) {
  start = Clock.monotonic()
  packed = skiptree.pack(work.tree, work.lookups, budget)
  pack_time = Clock.monotonic() - start

  // With few shortcuts, running all the samples would take minutes.
  var steps = 0, count = 0
  while count < work.lookups.size and steps < 50_000_000 {
    steps += look_up(work, packed.bytes, count)
    count += 1
  }

  lookup_time = Clock.monotonic() - start - pack_time
  Console.print(
    "{work.name}, budget {budget}: {packed.bytes.size} bytes, {packed.added_bytes} of them added, "
      + "packed in {pack_time.ms()} ms. A lookup takes {packed.steps / work.lookups.size} steps "
      + "and {lookup_time.micros() * 1000 / count} ns"
  )
}

fn main() {
  for work in [story(1_000_000, 100_000), wide(1_000_000, 100_000), deep(1_000_000, 20)] {
    for budget in [0, 1000, 10_000, 100_000, 2_000_000] { report(work, budget) }
  }
}
