// The bytes that a ceiling leaves must go to the samples, even if that takes many rounds.
import skiptree { Tree }
import ./support/stories { menus_ceiling }
import ./support/timed { named_budget, pack_in_time }

// In each long chapter, the ceiling gets a table on the inner scene. The samples then want one on
// the chapter itself, which frees that byte for the next chapter. A short one has nothing to free.
fn pack_chapters_that_pay_for_the_next(spare_bytes: Int, short_one_in: Int, preface_size: Int = 0) {
  chapters = 140_000
  var tree = Tree("")
  for number in 1..=chapters + 1 {
    chapter = tree.add(tree.root(), List.filled(if number == 1 { preface_size } else { 0 }, u8(0)))
    tree.add(chapter, "")
    inner = tree.add(chapter, "")
    if number % short_one_in == 0 { continue }
    tree.add(tree.add(inner, ""), "")
    tree.add(inner, "")
  }

  // The last chapter has no sample, so `pack` wouldn't meet the ceiling.
  lookups = List.filled_by(chapters, index => copy [index, 1][..])
  budget = named_budget(tree, 6) + spare_bytes
  packed = pack_in_time("chapters", tree, lookups, budget, 6).packed
  if packed.added_bytes < budget and packed.steps > 3 * chapters {
    panic("a table that would fit was left out")
  }
}

fn pack_the_story_with_menus() {
  (tree, samples) = stories.story_with_menus()

  // The samples can use any one more byte.
  enough = named_budget(tree, menus_ceiling, samples)
  for budget in enough..=enough + 12 {
    packed = pack_in_time("menus", tree, samples, budget, menus_ceiling).packed
    if packed.added_bytes < budget { panic("a spare byte wasn't spent") }
  }

  // Each budget is known to allow these steps, given enough rounds. They guard against a limit on
  // the rounds' work that costs the samples over 1% more.
  for (budget, steps) in [
    (111_391, 1_484_527_975),
    (111_397, 1_471_963_975),
    (112_001, 483_517_975),
  ] {
    packed = pack_in_time("menus", tree, samples, budget, menus_ceiling).packed
    if packed.steps > steps + steps / 100 { panic("the samples are too slow") }
  }

  if pack_in_time("menus", tree, samples, 1_000_000, menus_ceiling).packed.steps != 212_003 {
    panic("a shortcut that would fit was left out")
  }
}

fn main() {
  pack_chapters_that_pay_for_the_next(spare_bytes: 1, short_one_in: 1_000_000)
  pack_chapters_that_pay_for_the_next(spare_bytes: 1, short_one_in: 130_000)
  pack_chapters_that_pay_for_the_next(spare_bytes: 1000, short_one_in: 100)

  // Here the chapters' offsets have just that one byte to spare before they'd need a fourth.
  preface_size = (1 << 24) - 1_400_005
  pack_chapters_that_pay_for_the_next(spare_bytes: 1, short_one_in: 1_000_000, preface_size)

  pack_the_story_with_menus()
}
