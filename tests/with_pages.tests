// Packing with a page size, with or without a ceiling.
import random
import sim
import tasks
import ../model { Model, random_model, story }
import ../skiptree { Damaged, Packed, Tree, open, pack, pack_with_ceiling }
import ./checks { cap_and_check, check_pack, chosen, listed, walked, worst }

// The same pack, with this many bytes of padding.
fn padded(packed: Packed, padding: Int) -> Packed {
  Packed { ..packed, bytes: packed.bytes + List.filled(padding, u8(255)), padding }
}

// Returns a page size that's small, or that leaves the tree only a few bytes for shortcuts.
fn random_page_size(edit rng: random.Rng, model: Model) -> Int {
  if rng.chance(0.5) { return rng.between(1, 20) }
  model.bytes(model.no_shortcuts()).size + rng.below(8)
}

test "every rule holds for any page size" (seed: u32) {
  var rng = random.new(seed)
  model = random_model(edit rng, rng.between(1, 30))
  lookups = model.random_lookups(edit rng, rng.below(12))
  page_size = random_page_size(edit rng, model)
  for budget in [rng.below(6), rng.between(6, 30), Int.max_value()] {
    packed = pack(model.tree(), lookups, budget, page_size)
    check_pack(packed, model, lookups, budget, page_size)

    // Only a page that the budget doesn't cover changes the shortcuts.
    usual = pack(model.tree(), lookups, budget)
    if model.growth(chosen(model, usual), page_size) <= budget {
      expect packed == padded(usual, packed.padding)
    }
  }
}

test "the story is padded to a whole number of pages" {
  (page_size, size, padding) =
    each((16, 80, 15), (64, 128, 63), (264, 264, 199), (1, 65, 0), (13, 65, 0), (65, 65, 0))
  usual = pack(story().tree(), [], 0)
  expect usual.bytes.size == 65 and usual.padding == 0
  packed = pack(story().tree(), [], 0, page_size)
  expect packed == padded(usual, padding) and packed.bytes.size == size
}

test "a padded story keeps its shortcuts, and reads as before" {
  packed = pack(story().tree(), [[1], [1], [0, 2]], 100, page_size: 16)
  expect listed(packed) == [(0, :table), (1, :table)] and packed.added_bytes == 3
  expect packed.plain_steps == 17 and packed.steps == 7
  expect packed.bytes.size == 80 and packed.padding == 12

  home = try open(packed.bytes).find([1])
  expect home.value() == "Go home." and home.steps == 2
  expect open(packed.bytes).find([2]) is none
  expect walked(packed.bytes).map(node => node.1) == story().nodes.map(node => node.value)
}

test "a lone root is padded to the largest page" {
  packed = pack(Tree(""), [], 0, page_size: 1_048_576)
  expect packed.bytes == [u8(0)] + List.filled(1_048_575, u8(255)) and packed.padding == 1_048_575
}

test "there's no checksum, so a last page that's left erased can read as a wrong value" {
  var bytes = pack(story().tree(), [], 0, page_size: 16).bytes
  for edit byte in bytes[64..] { byte = 255 }
  expect bytes.size == 80 and walked(bytes).size == 6

  home = try open(bytes).find([1])
  expect home.value() == concat(["Go home", [255]]) and home.steps == 6
  expect open(List.filled(80, u8(255))) fails Damaged { .. }
}

test "shortcuts only spill into a new page if the budget covers that page" {
  (page_size, budget, added_bytes, size) = each(
    (65, 64, 0, 65),
    (65, 65, 3, 130),
    (66, 65, 1, 66),
    (66, 66, 3, 132),
    (68, 3, 3, 68),
    // Padding that shortcuts could replace doesn't add to the budget.
    (68, 0, 0, 68),
  )
  packed = pack(story().tree(), [[1], [1], [0, 2]], budget, page_size)
  expect packed.added_bytes == added_bytes and packed.bytes.size == size
}

test "a page size that's out of range panics" {
  page_size = each(0, -1, 1_048_577)
  sim.allow_panics(2)
  expect tasks.isolated(() => pack(Tree(""), [], 0, page_size)) fails tasks.StopReport {
    reason: :panic,
    ..,
  }

  // A ceiling of 0 would otherwise be refused.
  ceiling = each(0, 1)
  expect tasks.isolated(
    () => pack_with_ceiling(Tree(""), [], 0, ceiling, page_size)
  ) fails tasks.StopReport { reason: :panic, .. }
}

test "a pack under a ceiling is padded too" {
  capped = pack_with_ceiling(story().tree(), [], 100, 4, page_size: 32)
  expect listed(capped.packed) == [(1, :table)] and worst(capped) == (4, [1])
  expect capped.packed == padded(pack_with_ceiling(story().tree(), [], 100, 4).packed, 29)
  expect capped.packed.bytes.size == 96
  expect pack_with_ceiling(story().tree(), [], 100, 2, page_size: 32) fails :too_low(3)
}

test "the budget that a refusal names covers the page that the ceiling adds" {
  (page_size, enough, size) = each((1, 2, 67), (13, 13, 78), (66, 66, 132), (67, 2, 67))
  for budget in [0, 1, enough - 1] {
    expect pack_with_ceiling(story().tree(), [], budget, 4, page_size) fails :over_budget(named)
      and named == enough
  }

  expect pack_with_ceiling(story().tree(), [], enough, 4, page_size).packed.bytes.size == size
}

test "the ceiling comes before the samples in what's left of a page" {
  capped = pack_with_ceiling(story().tree(), [[1], [1], [0, 2]], 66, 4, page_size: 67)
  expect listed(capped.packed) == [(1, :table)] and capped.packed.bytes.size == 67
}

test "if `pack` meets the ceiling in its pages, that's the answer, though others would be quicker" {
  lookups: List<List<Int>> = [[1], [1], [0, 2]]
  unpadded = cap_and_check(story(), lookups, 65, 5)
  expect listed(unpadded.packed) == [(0, :table), (1, :table)]
  expect unpadded.packed.steps == 7 and worst(unpadded) == (3, [0, 0])

  paged = cap_and_check(story(), lookups, 65, 5, page_size: 66)
  expect paged.packed == pack(story().tree(), lookups, 65, page_size: 66)
  expect listed(paged.packed) == [(0, :table)] and paged.packed.bytes.size == 66
  expect paged.packed.steps == 9 and worst(paged) == (5, [0, 2])
  expect pack_with_ceiling(story().tree(), lookups, 65, 4, page_size: 66) fails :over_budget(66)
}

test "every rule holds for any ceiling and page size" (seed: u32) {
  var rng = random.new(seed)
  model = random_model(edit rng, rng.between(1, 30))
  (built, lookups) = (model.tree(), model.random_lookups(edit rng, rng.below(12)))
  page_size = random_page_size(edit rng, model)
  ceiling = model.height() + rng.below([1, 4, 20][rng.below(3)])
  needed = pack_with_ceiling(built, [], Int.max_value(), ceiling).packed
  enough = model.growth(chosen(model, needed), page_size)
  for budget in [rng.below(enough + 1), enough, enough + rng.between(1, 6), Int.max_value()] {
    usual = pack(built, lookups, budget, page_size)
    is_met = model.worst_steps(chosen(model, usual)) <= ceiling
    if not is_met and budget < enough {
      expect pack_with_ceiling(built, lookups, budget, ceiling, page_size) fails :over_budget(named)
        and named == enough
      continue
    }

    capped = cap_and_check(model, lookups, budget, ceiling, page_size)
    if is_met {
      expect capped.packed == usual
    } else {
      // Only a page that the budget doesn't cover changes the shortcuts.
      unpadded = pack_with_ceiling(built, lookups, budget, ceiling).packed
      if model.growth(chosen(model, unpadded), page_size) <= budget {
        expect capped.packed == padded(unpadded, capped.packed.padding)
      }
    }
  }
}
