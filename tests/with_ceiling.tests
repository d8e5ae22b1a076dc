// Packing under a ceiling, with no page size.
import random
import ../model { Model, random_model, story }
import ../skiptree { Refusal, Tree, pack, pack_with_ceiling }
import ./checks { cap_and_check, chosen, listed, worst }

test "every rule holds for any tree, lookups, budget and ceiling" (seed: u32) {
  var rng = random.new(seed)
  model = random_model(edit rng, rng.between(1, 40))
  (built, lookups) = (model.tree(), model.random_lookups(edit rng, rng.below(12)))
  lowest = model.height()
  expect pack_with_ceiling(built, lookups, rng.below(9), lowest - 1) fails :too_low(named)
    and named == lowest

  ceiling = lowest + rng.below([1, 4, 20][rng.below(3)])
  enough = cap_and_check(model, [], Int.max_value(), ceiling).packed.added_bytes
  for budget in [rng.below(enough + 1), enough, enough + rng.between(1, 6), Int.max_value()] {
    usual = pack(built, lookups, budget)
    if model.worst_steps(chosen(model, usual)) <= ceiling {
      expect cap_and_check(model, lookups, budget, ceiling).packed == usual
    } else if budget < enough {
      expect pack_with_ceiling(built, lookups, budget, ceiling) fails :over_budget(named)
        and named == enough
    } else {
      cap_and_check(model, lookups, budget, ceiling)
    }
  }
}

test "a lower ceiling takes more shortcuts" {
  six = cap_and_check(story(), [], 100, 6)
  expect six.packed.added_bytes == 0 and worst(six) == (6, [1])
  four = cap_and_check(story(), [], 100, 4)
  expect listed(four.packed) == [(1, :table)] and four.packed.added_bytes == 2
  expect worst(four) == (4, [1])
  three = cap_and_check(story(), [], 100, 3)
  expect three.packed.added_bytes == 3 and worst(three) == (3, [0, 0])
  expect cap_and_check(story(), [], 0, Int.max_value()).packed == six.packed
}

test "a ceiling below the longest path is too low, whatever the budget" {
  (ceiling, budget) = (each(2, 0, -1, Int.min_value()), each(0, 100))
  expect pack_with_ceiling(story().tree(), [], budget, ceiling) fails :too_low(3)
}

test "a lone root takes one step" {
  expect pack_with_ceiling(Tree(""), [], 0, 0) fails :too_low(1)
  expect worst(cap_and_check(Model(""), [], 0, 1)) == (1, [])
}

test "the ceiling comes before the samples" {
  lookups: List<List<Int>> = [[1], [1], [0, 2]]
  expect pack_with_ceiling(story().tree(), lookups, 1, 4) fails :over_budget(2)

  two = cap_and_check(story(), lookups, 2, 4)
  expect listed(two.packed) == [(1, :table)] and worst(two) == (4, [1])
  expect two.packed.plain_steps == 17 and two.packed.steps == 11
  expect pack(story().tree(), lookups, 2).steps == 9

  three = cap_and_check(story(), lookups, 3, 4)
  expect three.packed == pack(story().tree(), lookups, 3) and worst(three) == (3, [0, 0])
  expect listed(three.packed) == [(0, :table), (1, :table)] and three.packed.steps == 7
}

test "a shortcut that no sample uses is bought only if the ceiling needs it" {
  five = cap_and_check(story(), [[1]], 100, 5)
  expect five.packed == pack(story().tree(), [[1]], 100) and worst(five) == (5, [0, 2])
  expect listed(five.packed) == [(0, :table)]
    and five.packed.added_bytes == 1
    and five.packed.steps == 2

  four = cap_and_check(story(), [[1]], 100, 4)
  expect listed(four.packed) == [(0, :table), (1, :table)] and worst(four) == (3, [0, 0])
  expect four.packed.added_bytes == 3 and four.packed.steps == 2
}

test "the budget that a ceiling needs counts a table that an inner one widens" {
  (value_size, price) = each((248, 3), (249, 5))
  var model = Model("")
  first = model.add_fan(0, 2)
  model.add(0, List.filled(value_size, u8(0)))
  model.add(0, "")
  if price > 4 {
    expect pack_with_ceiling(model.tree(), [], 4, 3) fails :over_budget(5)
  }

  packed = cap_and_check(model, [], max(price, 4), 3).packed
  expect listed(packed) == [(0, :table), (first, :table)] and packed.added_bytes == price
}

test "one step too many among a thousand leaves takes a whole table" {
  var built = Tree("")
  for _ in 0..1000 { built.add(built.root(), "") }
  expect worst(pack_with_ceiling(built, [], 0, 1001)) == (1001, [999])
  expect pack_with_ceiling(built, [], 1997, 1000) fails :over_budget(1998)
  capped = pack_with_ceiling(built, [], 1998, 1000)
  expect listed(capped.packed) == [(0, :table)] and worst(capped) == (2, [0])
}

test "a refusal prints as a sentence" {
  expect "{Refusal.too_low(3)}" == "the ceiling is too low: the lowest that this tree can meet is 3"
  expect "{Refusal.over_budget(2)}"
    == "the ceiling wasn't met within the budget: a budget of 2 is enough"
}
