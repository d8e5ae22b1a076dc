import random
import sim
import tasks
import ./format { Shortcuts }
import ./model { Model, random_model, story }
import ./tests/plain_planner

fn chosen(model: Model, packed: Packed) -> List<Shortcuts> {
  var shortcuts = model.no_shortcuts()
  for Shortcut { node, kind } in packed.shortcuts {
    shortcuts[Int(node)] = shortcuts[Int(node)].including(kind)
  }

  shortcuts
}

fn listed(packed: Packed) -> List<(Int, ShortcutKind)> {
  packed.shortcuts.map(shortcut => (Int(shortcut.node), shortcut.kind))
}

// Adds a node that has some empty leaves, and returns it.
fn add_fan(edit model: Model, parent: Int, leaves: Int) -> ignorable Int {
  fan = model.add(parent, "")
  for _ in 0..leaves { model.add(fan, "") }
  fan
}

// Packs the model's tree, and expects just what the plain planner and the model's writer give.
fn pack_and_compare(model: Model, lookups: [List<Int>], budget: Int) -> ignorable Packed {
  packed = pack(model.tree(), lookups, budget)
  plain = plain_planner.plan(model, lookups, budget)
  expect listed(packed) == plain.shortcuts and packed.added_bytes == plain.added_bytes
  expect packed.steps == plain.steps and packed.plain_steps == plain.plain_steps
  expect packed.bytes == model.bytes(chosen(model, packed))
  packed
}

// Each node's depth, value and number of children, in a walk's order.
fn walked(bytes: [u8]) -> List<(Int, List<u8>, Int)> {
  var nodes = List<(Int, List<u8>, Int)>()
  for visit in open(bytes).walk() { nodes.push((visit.depth, visit.value, visit.child_count)) }
  nodes
}

fn worst(capped: PackedWithCeiling) -> (Int, List<Int>) { (capped.worst_steps, capped.worst_path) }

// Checks a pack's bytes and report against the model's, and reads every node back. Each of its
// shortcuts has to help, and none that would fit and help may be left out.
fn check_pack(
  packed: Packed,
  model: Model,
  lookups: [List<Int>],
  budget: Int,
  page_size: Int,
  ceiling: Int? = none,
) {
  shortcuts = chosen(model, packed)
  unpadded = model.bytes(shortcuts)
  plain = pack(model.tree(), lookups, 0, page_size)
  expect packed.bytes == model.padded_bytes(shortcuts, page_size)
  expect plain.bytes == model.padded_bytes(model.no_shortcuts(), page_size)
  expect packed.padding == packed.bytes.size - unpadded.size < page_size
  expect packed.added_bytes == model.added_bytes(shortcuts) <= budget
  expect packed.bytes.size - plain.bytes.size <= budget

  expect walked(packed.bytes) == walked(unpadded)
  for node in model.nodes {
    fast = open(packed.bytes).find(node.path) else panic("a node is missing")
    slow = open(plain.bytes).find(node.path) else panic("a node is missing")
    expect fast.value() == node.value and slow.value() == node.value
    expect fast.child_count() == node.children.size and fast.child(node.children.size) is none
    expect fast.steps == model.steps(shortcuts, node.path) and fast.steps <= slow.steps
  }

  expect packed.plain_steps == model.total_steps(model.no_shortcuts(), lookups)
  expect packed.steps == model.total_steps(shortcuts, lookups)
  expect packed.steps == model.steps_with_one_more(shortcuts, lookups, budget, page_size)
  expect model.needs_each(shortcuts, lookups, ceiling)
}

fn pack_and_check(model: Model, lookups: [List<Int>], budget: Int) -> ignorable Packed {
  packed = pack_and_compare(model, lookups, budget)
  check_pack(packed, model, lookups, budget, page_size: 1)
  packed
}

// Packs the model's tree under a ceiling, and checks the pack and its worst steps.
fn cap_and_check(
  model: Model,
  lookups: [List<Int>],
  budget: Int,
  ceiling: Int,
  page_size: Int = 1,
) -> ignorable PackedWithCeiling {
  capped = pack_with_ceiling(model.tree(), lookups, budget, ceiling, page_size)
  check_pack(capped.packed, model, lookups, budget, page_size, ceiling)
  shortcuts = chosen(model, capped.packed)
  expect capped.worst_steps == model.worst_steps(shortcuts) <= ceiling
  expect capped.worst_path == model.worst_path(shortcuts)
  capped
}

test "every rule holds for any tree, lookups and budget" (seed: u32) {
  var rng = random.new(seed)
  model = random_model(edit rng, rng.between(1, 50))
  lookups = model.random_lookups(edit rng, rng.below(12))
  for budget in [rng.between(1, 5), rng.between(6, 30), Int.max_value()] {
    pack_and_check(model, lookups, budget)
  }
}

// These have enough offers that many go stale between one repricing of the queue and the next.
test "larger trees get the plain planner's shortcuts" (seed: u32) {
  set_time_limit(120s)
  var rng = random.new(seed)
  model = random_model(edit rng, rng.between(50, [200, 2500][rng.below(2)]))
  lookups = model.random_lookups(edit rng, rng.between(1, 300))
  for budget in [rng.between(1, 20), rng.between(20, 400), Int.max_value()] {
    pack_and_compare(model, lookups, budget)
  }
}

// A small budget has to choose among the shortcuts.
test "no shortcut that would fit and help is left out" (seed: u32) {
  var rng = random.new(seed)
  model = random_model(edit rng, rng.between(1, 30))
  lookups = model.random_lookups(edit rng, rng.below(12))
  pack_and_check(model, lookups, budget: rng.below(16))
}

test "a byte goes where the lookups waste the most steps" {
  var model = Model("")
  left = model.add(0, "")
  right = model.add(0, "")
  large = add_fan(edit model, left, 9)
  small = add_fan(edit model, right, 4)
  for side in [left, right] {
    add_fan(edit model, side, 0)
    add_fan(edit model, side, 0)
  }

  built = model.tree()
  expect listed(pack(built, [[0, 1]], 1)) == [(large, :length)]

  // The root's table spares this lookup the whole left side.
  expect listed(pack(built, [[1, 1]], 1)) == [(0, :table)]
  expect listed(pack(built, [[1, 1], [0, 1]], 2)) == [(0, :table), (large, :length)]

  // Three lookups that pass the small fan outweigh one that passes the large one.
  expect listed(pack(built, [[1, 1], [1, 1], [1, 1], [0, 1]], 2)) == [(0, :table), (small, :length)]
}

test "nothing is spent if no lookup scans" {
  var model = Model("")
  add_fan(edit model, 0, 3)
  add_fan(edit model, 0, 3)
  expect pack_and_check(model, [], 99).shortcuts.is_empty()
  expect pack_and_check(model, [[], [0, 0], [2], [-1, 1]], 99).shortcuts.is_empty()
  expect pack_and_check(Model(""), [[], [0]], 99).bytes == [0]
}

test "a sample that leads to no node counts the steps that it takes to find that out" {
  lookups: List<List<Int>> = [[1, 0], [0, 3], [2]]
  expect lookups.map(path => pack(story().tree(), [path], 0).steps) == [6, 2, 1]

  all = pack_and_check(story(), lookups, 100)
  expect listed(all) == [(0, :table)] and all.added_bytes == 1
  expect all.plain_steps == 9 and all.steps == 5

  others = pack_and_check(story(), lookups[1..], 100)
  expect others.shortcuts.is_empty() and others.added_bytes == 0
  expect others.plain_steps == 3 and others.steps == 3
}

test "a node can get both shortcuts, and its length is listed first" {
  var model = Model("")
  first = add_fan(edit model, 0, 3)
  for _ in 0..9 { model.add(0, "") }
  packed = pack_and_check(model, [[0, 2], [1]], 3)
  expect listed(packed) == [(first, :length), (first, :table)] and packed.added_bytes == 3
  expect packed.plain_steps == 11 and packed.steps == 6
  expect packed.bytes == [u8(1), 144, 1, 1, 35, 3, 1, 2] + List.filled(12, u8(0))
}

test "a larger budget can give more steps" {
  var model = Model("scene"), parent = 0
  for (child_count, way_on) in [(5, 3), (7, 6), (9, 3), (7, 0)] {
    children = List.filled_by(child_count, _ => model.add(parent, "scene"))
    parent = children[way_on]
  }

  (budget, added_bytes, steps) = each((7, 7, 27), (8, 5, 31), (11, 11, 18))
  packed = pack_and_check(model, [[3, 6, 0], [3, 1], [3, 6, 7]], budget)
  expect packed.plain_steps == 47 and packed.added_bytes == added_bytes and packed.steps == steps
}

test "a negative budget panics" {
  built = story().tree()
  sim.allow_panics(2)
  expect tasks.isolated(() => pack(built, [], -1)) fails tasks.StopReport { reason: :panic, .. }

  // A ceiling of 0 would otherwise be refused.
  ceiling = each(4, 0)
  expect tasks.isolated(() => pack_with_ceiling(built, [], -1, ceiling)) fails tasks.StopReport {
    reason: :panic,
    ..,
  }
}

test "one more sample can crowd out a large table, and leave half of the budget unspent" {
  var built = Tree("scene")
  for leaves in [1000, 1000, 3] {
    fan = built.add(built.root(), "scene")
    for _ in 0..leaves { built.add(fan, "scene") }
  }

  two = pack(built, [[0, 999], [1, 999]], 4000)
  expect two.steps == 6
    and two.added_bytes == 4000
    and (try open(two.bytes).find([2, 2])).steps == 5

  lookups: List<List<Int>> = [[0, 999], [1, 999], [2, 2]]
  three = pack(built, lookups, 4000)
  expect three.steps == 1008 and three.added_bytes == 2004
  expect pack(built, lookups, 4002).steps == 9
}

test "a table takes over the bytes of the lengths that it replaces" {
  var model = Model("")
  fans = [add_fan(edit model, 0, 9), add_fan(edit model, 0, 9)]
  model.add(0, "")
  model.add(0, "")
  expect listed(pack_and_check(model, [[3]], 2)) == [(fans[0], :length), (fans[1], :length)]
  expect listed(pack_and_check(model, [[3]], 3)) == [(0, :table)]
}

test "a shortcut is left out if the length around it would grow past the budget" {
  var model = Model("")
  outer = model.add(0, "")
  inner = add_fan(edit model, outer, 3)
  model.add(outer, List.filled(111, u8(0)))

  // These leaves make both tables too dear, and bring the outer node's children to 127 bytes.
  for _ in 0..9 {
    model.add(0, "")
    model.add(outer, "")
  }

  lookups: List<List<Int>> = [[1], [1], [1], [0, 1]]
  expect listed(pack_and_check(model, lookups, 2)) == [(outer, :length)]

  packed = pack_and_check(model, lookups, 3)
  expect listed(packed) == [(outer, :length), (inner, :length)] and packed.added_bytes == 3
}

test "of two shortcuts that save the same, the one nearer the root is bought" {
  shallow_leaves = each(7, 8)
  var model = Model("")
  left = model.add(0, "")
  deep = add_fan(edit model, left, 2)
  for _ in 0..2 { model.add(left, "") }
  shallow = add_fan(edit model, 0, shallow_leaves)
  model.add(0, "")

  // Four lookups pass the deep fan, so its length saves 8 steps. One passes the shallow fan, which
  // was added later and comes later in the bytes.
  packed = pack_and_check(model, [[0, 1], [0, 1], [0, 1], [2]], 1)
  expect packed.plain_steps - packed.steps == 8
  expect listed(packed) == [(if shallow_leaves == 8 { shallow } else { deep }, :length)]
}

// Random trees are too shallow to fill a block of the ledger's chains.
test "long corridors near a wider number get the plain planner's shortcuts" (seed: u32) {
  set_time_limit(120s)
  var rng = random.new(seed), model = Model(""), here = 0
  for _ in 0..700 {
    (turn, way_on) = (here, rng.below(3))
    for index in 0..3 {
      choice = add_fan(edit model, turn, rng.below(2))
      if index == way_on { here = choice }
    }
  }

  model.add(here, List.filled([16_384, 65_536][rng.below(2)] - rng.between(3000, 5500), u8(0)))
  lookups = model.random_lookups(edit rng, rng.below(8)) + [model.nodes[here].path]
  pack_and_compare(model, lookups, [rng.below(2500), Int.max_value()][rng.below(2)])
}

test "every rule holds for any tree, lookups, budget and ceiling" (seed: u32) {
  var rng = random.new(seed)
  model = random_model(edit rng, rng.between(1, 40))
  (built, lookups) = (model.tree(), model.random_lookups(edit rng, rng.below(12)))
  lowest = model.height()
  expect pack_with_ceiling(built, lookups, rng.below(9), lowest - 1) fails :too_low(named)
    and named == lowest

  ceiling = lowest + rng.below([1, 4, 20][rng.below(3)])
  enough = cap_and_check(model, [], Int.max_value(), ceiling).packed.added_bytes
  for budget in [rng.below(enough + 1), enough, enough + rng.between(1, 6), Int.max_value()] {
    usual = pack(built, lookups, budget)
    if model.worst_steps(chosen(model, usual)) <= ceiling {
      expect cap_and_check(model, lookups, budget, ceiling).packed == usual
    } else if budget < enough {
      expect pack_with_ceiling(built, lookups, budget, ceiling) fails :over_budget(named)
        and named == enough
    } else {
      cap_and_check(model, lookups, budget, ceiling)
    }
  }
}

test "a lower ceiling takes more shortcuts" {
  six = cap_and_check(story(), [], 100, 6)
  expect six.packed.added_bytes == 0 and worst(six) == (6, [1])
  four = cap_and_check(story(), [], 100, 4)
  expect listed(four.packed) == [(1, :table)] and four.packed.added_bytes == 2
  expect worst(four) == (4, [1])
  three = cap_and_check(story(), [], 100, 3)
  expect three.packed.added_bytes == 3 and worst(three) == (3, [0, 0])
  expect cap_and_check(story(), [], 0, Int.max_value()).packed == six.packed
}

test "a ceiling below the longest path is too low, whatever the budget" {
  (ceiling, budget) = (each(2, 0, -1, Int.min_value()), each(0, 100))
  expect pack_with_ceiling(story().tree(), [], budget, ceiling) fails :too_low(3)
}

test "a lone root takes one step" {
  expect pack_with_ceiling(Tree(""), [], 0, 0) fails :too_low(1)
  expect worst(cap_and_check(Model(""), [], 0, 1)) == (1, [])
}

test "the ceiling comes before the samples" {
  lookups: List<List<Int>> = [[1], [1], [0, 2]]
  expect pack_with_ceiling(story().tree(), lookups, 1, 4) fails :over_budget(2)

  two = cap_and_check(story(), lookups, 2, 4)
  expect listed(two.packed) == [(1, :table)] and worst(two) == (4, [1])
  expect two.packed.plain_steps == 17 and two.packed.steps == 11
  expect pack(story().tree(), lookups, 2).steps == 9

  three = cap_and_check(story(), lookups, 3, 4)
  expect three.packed == pack(story().tree(), lookups, 3) and worst(three) == (3, [0, 0])
  expect listed(three.packed) == [(0, :table), (1, :table)] and three.packed.steps == 7
}

test "a shortcut that no sample uses is bought only if the ceiling needs it" {
  five = cap_and_check(story(), [[1]], 100, 5)
  expect five.packed == pack(story().tree(), [[1]], 100) and worst(five) == (5, [0, 2])
  expect listed(five.packed) == [(0, :table)]
    and five.packed.added_bytes == 1
    and five.packed.steps == 2

  four = cap_and_check(story(), [[1]], 100, 4)
  expect listed(four.packed) == [(0, :table), (1, :table)] and worst(four) == (3, [0, 0])
  expect four.packed.added_bytes == 3 and four.packed.steps == 2
}

test "the budget that a ceiling needs counts a table that an inner one widens" {
  (value_size, price) = each((248, 3), (249, 5))
  var model = Model("")
  first = add_fan(edit model, 0, 2)
  model.add(0, List.filled(value_size, u8(0)))
  model.add(0, "")
  if price > 4 {
    expect pack_with_ceiling(model.tree(), [], 4, 3) fails :over_budget(5)
  }

  packed = cap_and_check(model, [], max(price, 4), 3).packed
  expect listed(packed) == [(0, :table), (first, :table)] and packed.added_bytes == price
}

test "one step too many among a thousand leaves takes a whole table" {
  var built = Tree("")
  for _ in 0..1000 { built.add(built.root(), "") }
  expect worst(pack_with_ceiling(built, [], 0, 1001)) == (1001, [999])
  expect pack_with_ceiling(built, [], 1997, 1000) fails :over_budget(1998)
  capped = pack_with_ceiling(built, [], 1998, 1000)
  expect listed(capped.packed) == [(0, :table)] and worst(capped) == (2, [0])
}

test "a refusal prints as a sentence" {
  expect "{Refusal.too_low(3)}" == "the ceiling is too low: the lowest that this tree can meet is 3"
  expect "{Refusal.over_budget(2)}"
    == "the ceiling wasn't met within the budget: a budget of 2 is enough"
}

// The same pack, with this many bytes of padding.
fn padded(packed: Packed, padding: Int) -> Packed {
  Packed { ..packed, bytes: packed.bytes + List.filled(padding, u8(255)), padding }
}

// Returns a page size that's small, or that leaves the tree only a few bytes for shortcuts.
fn random_page_size(edit rng: random.Rng, model: Model) -> Int {
  if rng.chance(0.5) { return rng.between(1, 20) }
  model.bytes(model.no_shortcuts()).size + rng.below(8)
}

test "every rule holds for any page size" (seed: u32) {
  var rng = random.new(seed)
  model = random_model(edit rng, rng.between(1, 30))
  lookups = model.random_lookups(edit rng, rng.below(12))
  page_size = random_page_size(edit rng, model)
  for budget in [rng.below(6), rng.between(6, 30), Int.max_value()] {
    packed = pack(model.tree(), lookups, budget, page_size)
    check_pack(packed, model, lookups, budget, page_size)

    // Only a page that the budget doesn't cover changes the shortcuts.
    usual = pack(model.tree(), lookups, budget)
    if model.growth(chosen(model, usual), page_size) <= budget {
      expect packed == padded(usual, packed.padding)
    }
  }
}

test "the story is padded to a whole number of pages" {
  (page_size, size, padding) =
    each((16, 80, 15), (64, 128, 63), (264, 264, 199), (1, 65, 0), (13, 65, 0), (65, 65, 0))
  usual = pack(story().tree(), [], 0)
  expect usual.bytes.size == 65 and usual.padding == 0
  packed = pack(story().tree(), [], 0, page_size)
  expect packed == padded(usual, padding) and packed.bytes.size == size
}

test "a padded story keeps its shortcuts, and reads as before" {
  packed = pack(story().tree(), [[1], [1], [0, 2]], 100, page_size: 16)
  expect listed(packed) == [(0, :table), (1, :table)] and packed.added_bytes == 3
  expect packed.plain_steps == 17 and packed.steps == 7
  expect packed.bytes.size == 80 and packed.padding == 12

  home = try open(packed.bytes).find([1])
  expect home.value() == "Go home." and home.steps == 2
  expect open(packed.bytes).find([2]) is none
  expect walked(packed.bytes).map(node => node.1) == story().nodes.map(node => node.value)
}

test "a lone root is padded to the largest page" {
  packed = pack(Tree(""), [], 0, page_size: 1_048_576)
  expect packed.bytes == [u8(0)] + List.filled(1_048_575, u8(255)) and packed.padding == 1_048_575
}

test "there's no checksum, so a last page that's left erased can read as a wrong value" {
  var bytes = pack(story().tree(), [], 0, page_size: 16).bytes
  for edit byte in bytes[64..] { byte = 255 }
  expect bytes.size == 80 and walked(bytes).size == 6

  home = try open(bytes).find([1])
  expect home.value() == concat(["Go home", [255]]) and home.steps == 6
  expect open(List.filled(80, u8(255))) fails Damaged { .. }
}

test "shortcuts only spill into a new page if the budget covers that page" {
  (page_size, budget, added_bytes, size) = each(
    (65, 64, 0, 65),
    (65, 65, 3, 130),
    (66, 65, 1, 66),
    (66, 66, 3, 132),
    (68, 3, 3, 68),
    // Padding that shortcuts could replace doesn't add to the budget.
    (68, 0, 0, 68),
  )
  packed = pack(story().tree(), [[1], [1], [0, 2]], budget, page_size)
  expect packed.added_bytes == added_bytes and packed.bytes.size == size
}

test "a page size that's out of range panics" {
  page_size = each(0, -1, 1_048_577)
  sim.allow_panics(2)
  expect tasks.isolated(() => pack(Tree(""), [], 0, page_size)) fails tasks.StopReport {
    reason: :panic,
    ..,
  }

  // A ceiling of 0 would otherwise be refused.
  ceiling = each(0, 1)
  expect tasks.isolated(
    () => pack_with_ceiling(Tree(""), [], 0, ceiling, page_size)
  ) fails tasks.StopReport { reason: :panic, .. }
}

test "a pack under a ceiling is padded too" {
  capped = pack_with_ceiling(story().tree(), [], 100, 4, page_size: 32)
  expect listed(capped.packed) == [(1, :table)] and worst(capped) == (4, [1])
  expect capped.packed == padded(pack_with_ceiling(story().tree(), [], 100, 4).packed, 29)
  expect capped.packed.bytes.size == 96
  expect pack_with_ceiling(story().tree(), [], 100, 2, page_size: 32) fails :too_low(3)
}

test "the budget that a refusal names covers the page that the ceiling adds" {
  (page_size, enough, size) = each((1, 2, 67), (13, 13, 78), (66, 66, 132), (67, 2, 67))
  for budget in [0, 1, enough - 1] {
    expect pack_with_ceiling(story().tree(), [], budget, 4, page_size) fails :over_budget(named)
      and named == enough
  }

  expect pack_with_ceiling(story().tree(), [], enough, 4, page_size).packed.bytes.size == size
}

test "the ceiling comes before the samples in what's left of a page" {
  capped = pack_with_ceiling(story().tree(), [[1], [1], [0, 2]], 66, 4, page_size: 67)
  expect listed(capped.packed) == [(1, :table)] and capped.packed.bytes.size == 67
}

test "if `pack` meets the ceiling in its pages, that's the answer, though others would be quicker" {
  lookups: List<List<Int>> = [[1], [1], [0, 2]]
  unpadded = cap_and_check(story(), lookups, 65, 5)
  expect listed(unpadded.packed) == [(0, :table), (1, :table)]
  expect unpadded.packed.steps == 7 and worst(unpadded) == (3, [0, 0])

  paged = cap_and_check(story(), lookups, 65, 5, page_size: 66)
  expect paged.packed == pack(story().tree(), lookups, 65, page_size: 66)
  expect listed(paged.packed) == [(0, :table)] and paged.packed.bytes.size == 66
  expect paged.packed.steps == 9 and worst(paged) == (5, [0, 2])
  expect pack_with_ceiling(story().tree(), lookups, 65, 4, page_size: 66) fails :over_budget(66)
}

test "every rule holds for any ceiling and page size" (seed: u32) {
  var rng = random.new(seed)
  model = random_model(edit rng, rng.between(1, 30))
  (built, lookups) = (model.tree(), model.random_lookups(edit rng, rng.below(12)))
  page_size = random_page_size(edit rng, model)
  ceiling = model.height() + rng.below([1, 4, 20][rng.below(3)])
  needed = pack_with_ceiling(built, [], Int.max_value(), ceiling).packed
  enough = model.growth(chosen(model, needed), page_size)
  for budget in [rng.below(enough + 1), enough, enough + rng.between(1, 6), Int.max_value()] {
    usual = pack(built, lookups, budget, page_size)
    is_met = model.worst_steps(chosen(model, usual)) <= ceiling
    if not is_met and budget < enough {
      expect pack_with_ceiling(built, lookups, budget, ceiling, page_size) fails :over_budget(named)
        and named == enough
      continue
    }

    capped = cap_and_check(model, lookups, budget, ceiling, page_size)
    if is_met {
      expect capped.packed == usual
    } else {
      // Only a page that the budget doesn't cover changes the shortcuts.
      unpadded = pack_with_ceiling(built, lookups, budget, ceiling).packed
      if model.growth(chosen(model, unpadded), page_size) <= budget {
        expect capped.packed == padded(unpadded, capped.packed.padding)
      }
    }
  }
}
