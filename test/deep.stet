// Packing a tree of half a million nodes must take seconds, even if it's one long corridor.
import random
import skiptree { Tree }

// This is over ten times what the slowest tree here takes, so that a slow machine passes too.
const time_for_a_node = 50us

fn pack_in_time(name: Str, tree: Tree, node_count: Int, lookups: [List<Int>], budget: Int) {
  start = Clock.monotonic()
  packed = skiptree.pack(tree, lookups, budget)
  time = Clock.monotonic() - start
  Console.print("{name}, budget {budget}: added {packed.added_bytes} bytes in {time.ms()} ms")
  if time > time_for_a_node * node_count { panic("packing took too long") }
}

// Each turn has a wrong answer that ends the story. It packs into just under 2 MiB.
fn pack_a_quiz() {
  turns = 200_000
  var tree = Tree(""), here = tree.root()
  for _ in 0..turns {
    tree.add(here, "no.")
    here = tree.add(here, "yes")
  }

  pack_in_time("quiz", tree, 2 * turns, [List.filled(turns, 1)], Int.max_value())
}

// A corridor of turns, with a closing scene beside it. At each turn, one of the choices goes on.
type Corridor {
  choices: Int,
  // Which choice that is, or none if it varies.
  way_on: Int?,
  // The size that the tree should roughly have with no shortcuts.
  size: Int,
}

fn pack_a_corridor(edit rng: random.Rng, corridor: Corridor) {
  node_count = 500_000
  usual_value_size = corridor.size / node_count - 1
  var tree = Tree(""), here = tree.add(tree.root(), ""), path: List<Int> = [0]
  tree.add(tree.root(), "The end.")
  for _ in 0..node_count / corridor.choices {
    (turn, way_on) = (here, corridor.way_on else rng.below(corridor.choices))
    for index in 0..corridor.choices {
      choice = tree.add(turn, rng.bytes(rng.below(2 * usual_value_size)))
      if index == way_on { here = choice }
    }

    path.push(way_on)
  }

  // A sample that passes the whole corridor makes a length worth pricing at every turn.
  lookups: List<List<Int>> = if rng.chance(0.5) { [path] } else { [path, [1]] }
  budget = if rng.chance(0.5) { Int.max_value() } else { rng.between(100_000, 400_000) }
  name = "{corridor.choices} choices in {corridor.size} bytes"
  pack_in_time(name, tree, node_count, lookups, budget)
}

fn main() {
  pack_a_quiz()

  // A length needs a fourth byte at 2 MiB, and a table's entry at 16 MiB.
  var rng = random.new(1)
  for size in [2 << 20, 17 << 20] {
    for way_on in [some(1), some(2), none] {
      for choices in [3, 4] {
        pack_a_corridor(edit rng, Corridor { choices, way_on, size })
      }
    }
  }
}
