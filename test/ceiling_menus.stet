// One more byte of budget must not make packing under a ceiling take much longer.
import ../bench/stories
import ./ceiling { named, pack_in_time }

const most_steps = 603_000

fn main() {
  (tree, samples) = stories.story_with_menus()

  // These are the steps that the samples took when packing had no limit on its rounds.
  for (budget, steps) in [
    (111_391, 1_484_527_975),
    (111_397, 1_471_963_975),
    (112_001, 483_517_975),
  ] {
    packed = pack_in_time("menus", tree, samples, budget, most_steps).packed
    if packed.steps > steps + steps / 100 { panic("the samples are too slow") }
  }

  if pack_in_time("menus", tree, samples, 1_000_000, most_steps).packed.steps != 212_003 {
    panic("a shortcut that would fit was left out")
  }

  enough = named(tree, most_steps, samples)
  if enough > 111_390 { panic("the named budget is too large") }
  for budget in enough..=enough + 12 { pack_in_time("menus", tree, samples, budget, most_steps) }
}
