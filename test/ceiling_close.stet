// On drawn stories, a ceiling must cost at most a fifth more than bytes that are known to be
// enough. Those come from `pack`, which has no part in the search for a ceiling's shortcuts.
import random
import skiptree { Tree }
import ../bench/drawn { Shape, Sizing, Story }
import ./ceiling { pack_in_time }

type Known { worst_steps: Int, added_bytes: Int }

// Packs several times, adding the worst path to the samples each time, and returns the best.
fn known_pack(tree: Tree, take samples: List<List<Int>>, budget: Int) -> Known {
  var best = Known { worst_steps: Int.max_value(), added_bytes: 0 }
  for _ in 0..6 {
    capped = skiptree.pack_with_ceiling(tree, samples, budget, Int.max_value())
    if capped.worst_steps < best.worst_steps {
      best = Known { worst_steps: capped.worst_steps, added_bytes: capped.packed.added_bytes }
    }

    samples.push(capped.worst_path)
  }

  best
}

fn compare(seed: Int, shape: Shape, sizing: Sizing, size: Int) {
  story = Story(seed, shape, sizing, size)
  var rng = random.new(seed)
  budget = rng.between(1, size / [8, 8, 100, 1000][rng.below(4)])

  // In a deep story, the worst path alone would move up by just one turn at a time.
  samples =
    List.filled_by(if shape is :long | :mixed { 40 } else { 0 }, _ => story.random_path(edit rng))
  known = known_pack(story.tree, samples, budget)
  name = "{shape} {sizing} {seed}, where {known.added_bytes} bytes are enough"
  capped = pack_in_time(name, story.tree, [], Int.max_value(), known.worst_steps)
  if capped.packed.added_bytes > known.added_bytes + known.added_bytes / 5 {
    panic("the ceiling costs far more than it needs")
  }
}

fn main() {
  var seed = 0
  for size in List.filled(10, 15_000) + [1_000_000] {
    for shape in Shape.all {
      for sizing in Sizing.all {
        seed += 1
        if size < 1_000_000 or seed % 2 == 0 { compare(seed, shape, sizing, size) }
      }
    }
  }
}
