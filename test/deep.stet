// Packing must take time in proportion to a tree's size, however deep the tree is.
import skiptree { Tree }

// This is over ten times what the slowest tree here takes, so that a slow machine passes too.
const time_for_a_node = 50us

fn pack_in_time(name: Str, tree: Tree, node_count: Int, lookups: [List<Int>], budget: Int) {
  start = Clock.monotonic()
  packed = skiptree.pack(tree, lookups, budget)
  time = Clock.monotonic() - start
  Console.print("{name}, budget {budget}: added {packed.added_bytes} bytes in {time.ms()} ms")
  if time > time_for_a_node * node_count { panic("packing took too long") }
}

// Each turn has a wrong answer that ends the story. It packs into just under 2 MiB.
fn pack_a_quiz() {
  turns = 200_000
  var tree = Tree(""), here = tree.root()
  for _ in 0..turns {
    tree.add(here, "no.")
    here = tree.add(here, "yes")
  }

  pack_in_time("quiz", tree, 2 * turns, [List.filled(turns, 1)], Int.max_value())
}

fn main() { pack_a_quiz() }
