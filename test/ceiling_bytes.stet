// On these stories, a ceiling must cost at most a fifth more than bytes that are known to be
// enough.
import skiptree { Tree }
import ../bench/drawn { Story }
import ../bench/stories
import ./ceiling { named, pack_in_time }

// Returns the budget that a refusal names.
fn named_at_most(most_bytes: Int, name: Str, tree: Tree, most_steps: Int) -> ignorable Int {
  enough = named(tree, most_steps)
  Console.print("{name}, ceiling {most_steps}: named {enough} bytes")
  if enough > most_bytes { panic("it should name {most_bytes} or less") }
  enough
}

fn spends_just(enough: Int, name: Str, tree: Tree, most_steps: Int, budgets: [Int]) {
  for budget in budgets {
    if pack_in_time(name, tree, [], budget, most_steps).packed.added_bytes != enough {
      panic("it should add just the named bytes")
    }
  }
}

fn pack_the_long_story() {
  tree = stories.long_story(200_000)
  enough = named_at_most(61_000, "long", tree, 560_000)
  spends_just(enough, "long", tree, 560_000, [enough, 250_000, 1_000_000])
  named_at_most(121_000, "long", tree, 452_000)
  named_at_most(181_000, "long", tree, 402_000)
  named_at_most(30_800, "half as long", stories.long_story(100_000), 280_000)
}

fn pack_the_small_story() {
  tree = stories.small_story()
  enough = named_at_most(114, "small", tree, 8050)
  spends_just(enough, "small", tree, 8050, [enough, 6000, 1_000_000])

  sampled = pack_in_time("small", tree, [[5001, 3046]], 95, 8050)
  if sampled.packed != skiptree.pack(tree, [[5001, 3046]], 95)
      or sampled.packed.shortcuts.map(shortcut => shortcut.kind)
        != List.filled(48, skiptree.ShortcutKind.length)
      or sampled.worst_steps != 8050
      or sampled.worst_path != [5001, 3046] {
    panic("it should give what `pack` does, which is 48 lengths")
  }
}

// No lengths can meet this ceiling, so it takes the hub's table.
fn pack_the_small_story_one_step_lower() {
  tree = stories.small_story()
  if named(tree, 8049, budget: 6000) != 6092 { panic("it should name the table's price") }
  capped = pack_in_time("small", tree, [], 6092, 8049)
  if capped.packed.shortcuts.map(shortcut => shortcut.kind) != [:table]
      or capped.worst_steps != 6104
      or capped.worst_path != [5001, 1, 99] {
    panic("it should give only the hub's table")
  }
}

fn main() {
  pack_the_small_story()
  pack_the_small_story_one_step_lower()
  pack_the_long_story()
  if named_at_most(90_700, "book", stories.book(), 660_001) < 80_000 {
    panic("no fewer than 80,000 bytes are enough")
  }

  // A single search gives this one 28,541 bytes, and 17,472 are enough.
  named_at_most(20_966, "mixed", Story(220, :mixed, :falling, 1_000_000).tree, 317_041)
}
