// A ceiling must add only seconds to packing a million nodes, whatever the budget. The hardest
// budgets leave just a few bytes over, since each purchase then has to free the bytes for the next.
import random
import skiptree { Tree }
import ./support/drawn { Shape, Story }
import ./support/timed { named_budget, pack_in_time }

fn pack_a_drawn_story(seed: Int, shape: Shape) {
  story = Story(seed, shape, :equal, 1_000_000)
  var rng = random.new(seed)
  plain_worst = skiptree.pack_with_ceiling(story.tree, [], 0, Int.max_value()).worst_steps
  most_steps = plain_worst * rng.between(55, 80) / 100
  samples = List.filled_by(rng.between(1, 2), _ => story.random_path(edit rng))
  enough = named_budget(story.tree, most_steps)
  for spare in [rng.between(1, 2), rng.between(3, 12)] {
    pack_in_time("{shape} {seed}", story.tree, samples, enough + spare, most_steps)
  }
}

// Here the rounds are slow as well as many. The samples want a length at each turn of a corridor,
// but any one would widen the root's table, and it takes a long walk up the tree to find that out.
fn pack_beside_a_corridor_that_has_no_room() {
  turns = 130_000
  var tree = Tree(""), here = tree.add(tree.root(), "")
  for _ in 0..turns {
    tree.add(tree.add(here, ""), "")
    here = tree.add(here, List.filled(100, u8(0)))
  }

  tree.add(here, List.filled((1 << 24) - 106 * turns - 7, u8(0)))
  here = tree.add(tree.root(), "")
  for _ in 0..150_000 {
    tree.add(tree.add(here, ""), "")
    turn = replace(edit here, tree.add(here, ""))
    tree.add(turn, "")
  }

  var samples = List.filled(9, [0] + List.filled(turns, 1))
  samples.push(List.filled(75_000, 1))
  pack_in_time("no room", tree, samples, named_budget(tree, 400_000) + 1, 400_000)
}

fn main() {
  for seed in [0, 3, 9] { pack_a_drawn_story(seed, :long) }
  pack_a_drawn_story(10, :book)
  pack_a_drawn_story(11, :mixed)
  pack_beside_a_corridor_that_has_no_room()
}
