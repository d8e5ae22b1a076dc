// A ceiling must cost at most a fifth more than bytes that are known to be enough. For the stories
// that are built by hand, each limit is written out. For those that are drawn at random it comes
// from `pack`, which has no part in the search for a ceiling's shortcuts.
import random
import skiptree { Tree }
import ./support/drawn { Shape, Sizing, Story }
import ./support/stories { menus_ceiling }
import ./support/timed { named_budget, pack_in_time }

// Returns the budget that a refusal names.
fn named_at_most(most_bytes: Int, name: Str, tree: Tree, most_steps: Int) -> ignorable Int {
  enough = named_budget(tree, most_steps)
  Console.print("{name}, ceiling {most_steps}: named {enough} bytes")
  if enough > most_bytes { panic("it should name {most_bytes} or less") }
  enough
}

fn spends_just(enough: Int, name: Str, tree: Tree, most_steps: Int, budgets: [Int]) {
  for budget in budgets {
    if pack_in_time(name, tree, [], budget, most_steps).packed.added_bytes != enough {
      panic("it should add just the named bytes")
    }
  }
}

fn pack_the_long_story() {
  tree = stories.long_story(200_000)
  enough = named_at_most(61_000, "long", tree, 560_000)
  spends_just(enough, "long", tree, 560_000, [enough, 250_000, 1_000_000])
  named_at_most(121_000, "long", tree, 452_000)
  named_at_most(181_000, "long", tree, 402_000)
  named_at_most(30_800, "half as long", stories.long_story(100_000), 280_000)
}

fn pack_the_small_story() {
  tree = stories.small_story()
  enough = named_at_most(114, "small", tree, 8050)
  spends_just(enough, "small", tree, 8050, [enough, 6000, 1_000_000])

  sampled = pack_in_time("small", tree, [[5001, 3046]], 95, 8050)
  if sampled.packed != skiptree.pack(tree, [[5001, 3046]], 95)
      or sampled.packed.shortcuts.map(shortcut => shortcut.kind)
        != List.filled(48, skiptree.ShortcutKind.length)
      or sampled.worst_steps != 8050
      or sampled.worst_path != [5001, 3046] {
    panic("it should give what `pack` does, which is 48 lengths")
  }
}

// No lengths can meet this ceiling, so it takes the hub's table.
fn pack_the_small_story_one_step_lower() {
  tree = stories.small_story()
  if named_budget(tree, 8049, budget: 6000) != 6092 { panic("it should name the table's price") }
  capped = pack_in_time("small", tree, [], 6092, 8049)
  if capped.packed.shortcuts.map(shortcut => shortcut.kind) != [:table]
      or capped.worst_steps != 6104
      or capped.worst_path != [5001, 1, 99] {
    panic("it should give only the hub's table")
  }
}

fn pack_the_other_stories() {
  if named_at_most(90_700, "book", stories.book(), 660_001) < 80_000 {
    panic("no fewer than 80,000 bytes are enough")
  }

  full = pack_in_time("10 full levels", stories.full_tree(10), [], 2000, 50)
  if full.packed.added_bytes > 1500 { panic("it can be done in 1,500 bytes") }

  (menus, samples) = stories.story_with_menus()
  if named_budget(menus, menus_ceiling, samples) > 111_390 {
    panic("the named budget is too large")
  }

  // A single search gives this one 28,541 bytes, and 17,472 are enough.
  named_at_most(20_966, "mixed", Story(220, :mixed, :falling, 1_000_000).tree, 317_041)
}

type Known { worst_steps: Int, added_bytes: Int }

// Packs several times, adding the worst path to the samples each time, and returns the best.
fn known_pack(tree: Tree, take samples: List<List<Int>>, budget: Int) -> Known {
  var best = Known { worst_steps: Int.max_value(), added_bytes: 0 }
  for _ in 0..6 {
    capped = skiptree.pack_with_ceiling(tree, samples, budget, Int.max_value())
    if capped.worst_steps < best.worst_steps {
      best = Known { worst_steps: capped.worst_steps, added_bytes: capped.packed.added_bytes }
    }

    samples.push(capped.worst_path)
  }

  best
}

fn compare_with_pack(seed: Int, shape: Shape, sizing: Sizing, size: Int) {
  story = Story(seed, shape, sizing, size)
  var rng = random.new(seed)
  budget = rng.between(1, size / [8, 8, 100, 1000][rng.below(4)])

  // In a deep story, the worst path alone would move up by just one turn at a time.
  samples =
    List.filled_by(if shape is :long | :mixed { 40 } else { 0 }, _ => story.random_path(edit rng))
  known = known_pack(story.tree, samples, budget)
  name = "{shape} {sizing} {seed}, where {known.added_bytes} bytes are enough"
  capped = pack_in_time(name, story.tree, [], Int.max_value(), known.worst_steps)
  if capped.packed.added_bytes > known.added_bytes + known.added_bytes / 5 {
    panic("the ceiling costs far more than it needs")
  }
}

fn pack_drawn_stories() {
  var seed = 0
  for size in List.filled(10, 15_000) + [1_000_000] {
    for shape in Shape.all {
      for sizing in Sizing.all {
        seed += 1
        if size < 1_000_000 or seed % 2 == 0 { compare_with_pack(seed, shape, sizing, size) }
      }
    }
  }
}

fn main() {
  pack_the_small_story()
  pack_the_small_story_one_step_lower()
  pack_the_long_story()
  pack_the_other_stories()
  pack_drawn_stories()
}
