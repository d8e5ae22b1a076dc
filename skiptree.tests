// How `pack` chooses its shortcuts. tests/with_ceiling.tests and tests/with_pages.tests have what a
// ceiling and a page size add.
import random
import sim
import tasks
import ./model { Model, random_model, story }
import ./tests/checks { listed, pack_and_check, pack_and_compare }

test "every rule holds for any tree, lookups and budget" (seed: u32) {
  var rng = random.new(seed)
  model = random_model(edit rng, rng.between(1, 50))
  lookups = model.random_lookups(edit rng, rng.below(12))
  for budget in [rng.between(1, 5), rng.between(6, 30), Int.max_value()] {
    pack_and_check(model, lookups, budget)
  }
}

// These have enough offers that many go stale between one repricing of the queue and the next.
test "larger trees get the plain planner's shortcuts" (seed: u32) {
  set_time_limit(120s)
  var rng = random.new(seed)
  model = random_model(edit rng, rng.between(50, [200, 2500][rng.below(2)]))
  lookups = model.random_lookups(edit rng, rng.between(1, 300))
  for budget in [rng.between(1, 20), rng.between(20, 400), Int.max_value()] {
    pack_and_compare(model, lookups, budget)
  }
}

// A small budget has to choose among the shortcuts.
test "no shortcut that would fit and help is left out" (seed: u32) {
  var rng = random.new(seed)
  model = random_model(edit rng, rng.between(1, 30))
  lookups = model.random_lookups(edit rng, rng.below(12))
  pack_and_check(model, lookups, budget: rng.below(16))
}

test "a byte goes where the lookups waste the most steps" {
  var model = Model("")
  left = model.add(0, "")
  right = model.add(0, "")
  large = model.add_fan(left, 9)
  small = model.add_fan(right, 4)
  for side in [left, right] {
    model.add_fan(side, 0)
    model.add_fan(side, 0)
  }

  built = model.tree()
  expect listed(pack(built, [[0, 1]], 1)) == [(large, :length)]

  // The root's table spares this lookup the whole left side.
  expect listed(pack(built, [[1, 1]], 1)) == [(0, :table)]
  expect listed(pack(built, [[1, 1], [0, 1]], 2)) == [(0, :table), (large, :length)]

  // Three lookups that pass the small fan outweigh one that passes the large one.
  expect listed(pack(built, [[1, 1], [1, 1], [1, 1], [0, 1]], 2)) == [(0, :table), (small, :length)]
}

test "nothing is spent if no lookup scans" {
  var model = Model("")
  model.add_fan(0, 3)
  model.add_fan(0, 3)
  expect pack_and_check(model, [], 99).shortcuts.is_empty()
  expect pack_and_check(model, [[], [0, 0], [2], [-1, 1]], 99).shortcuts.is_empty()
  expect pack_and_check(Model(""), [[], [0]], 99).bytes == [0]
}

test "a sample that leads to no node counts the steps that it takes to find that out" {
  lookups: List<List<Int>> = [[1, 0], [0, 3], [2]]
  expect lookups.map(path => pack(story().tree(), [path], 0).steps) == [6, 2, 1]

  all = pack_and_check(story(), lookups, 100)
  expect listed(all) == [(0, :table)] and all.added_bytes == 1
  expect all.plain_steps == 9 and all.steps == 5

  others = pack_and_check(story(), lookups[1..], 100)
  expect others.shortcuts.is_empty() and others.added_bytes == 0
  expect others.plain_steps == 3 and others.steps == 3
}

test "a node can get both shortcuts, and its length is listed first" {
  var model = Model("")
  first = model.add_fan(0, 3)
  for _ in 0..9 { model.add(0, "") }
  packed = pack_and_check(model, [[0, 2], [1]], 3)
  expect listed(packed) == [(first, :length), (first, :table)] and packed.added_bytes == 3
  expect packed.plain_steps == 11 and packed.steps == 6
  expect packed.bytes == [u8(1), 144, 1, 1, 35, 3, 1, 2] + List.filled(12, u8(0))
}

test "a larger budget can give more steps" {
  var model = Model("scene"), parent = 0
  for (child_count, way_on) in [(5, 3), (7, 6), (9, 3), (7, 0)] {
    children = List.filled_by(child_count, _ => model.add(parent, "scene"))
    parent = children[way_on]
  }

  (budget, added_bytes, steps) = each((7, 7, 27), (8, 5, 31), (11, 11, 18))
  packed = pack_and_check(model, [[3, 6, 0], [3, 1], [3, 6, 7]], budget)
  expect packed.plain_steps == 47 and packed.added_bytes == added_bytes and packed.steps == steps
}

test "a negative budget panics" {
  built = story().tree()
  sim.allow_panics(2)
  expect tasks.isolated(() => pack(built, [], -1)) fails tasks.StopReport { reason: :panic, .. }

  // A ceiling of 0 would otherwise be refused.
  ceiling = each(4, 0)
  expect tasks.isolated(() => pack_with_ceiling(built, [], -1, ceiling)) fails tasks.StopReport {
    reason: :panic,
    ..,
  }
}

test "one more sample can crowd out a large table, and leave half of the budget unspent" {
  var built = Tree("scene")
  for leaves in [1000, 1000, 3] {
    fan = built.add(built.root(), "scene")
    for _ in 0..leaves { built.add(fan, "scene") }
  }

  two = pack(built, [[0, 999], [1, 999]], 4000)
  expect two.steps == 6
    and two.added_bytes == 4000
    and (try open(two.bytes).find([2, 2])).steps == 5

  lookups: List<List<Int>> = [[0, 999], [1, 999], [2, 2]]
  three = pack(built, lookups, 4000)
  expect three.steps == 1008 and three.added_bytes == 2004
  expect pack(built, lookups, 4002).steps == 9
}

test "a table takes over the bytes of the lengths that it replaces" {
  var model = Model("")
  fans = [model.add_fan(0, 9), model.add_fan(0, 9)]
  model.add(0, "")
  model.add(0, "")
  expect listed(pack_and_check(model, [[3]], 2)) == [(fans[0], :length), (fans[1], :length)]
  expect listed(pack_and_check(model, [[3]], 3)) == [(0, :table)]
}

test "a shortcut is left out if the length around it would grow past the budget" {
  var model = Model("")
  outer = model.add(0, "")
  inner = model.add_fan(outer, 3)
  model.add(outer, List.filled(111, u8(0)))

  // These leaves make both tables too dear, and bring the outer node's children to 127 bytes.
  for _ in 0..9 {
    model.add(0, "")
    model.add(outer, "")
  }

  lookups: List<List<Int>> = [[1], [1], [1], [0, 1]]
  expect listed(pack_and_check(model, lookups, 2)) == [(outer, :length)]

  packed = pack_and_check(model, lookups, 3)
  expect listed(packed) == [(outer, :length), (inner, :length)] and packed.added_bytes == 3
}

test "of two shortcuts that save the same, the one nearer the root is bought" {
  shallow_leaves = each(7, 8)
  var model = Model("")
  left = model.add(0, "")
  deep = model.add_fan(left, 2)
  for _ in 0..2 { model.add(left, "") }
  shallow = model.add_fan(0, shallow_leaves)
  model.add(0, "")

  // Four lookups pass the deep fan, so its length saves 8 steps. One passes the shallow fan, which
  // was added later and comes later in the bytes.
  packed = pack_and_check(model, [[0, 1], [0, 1], [0, 1], [2]], 1)
  expect packed.plain_steps - packed.steps == 8
  expect listed(packed) == [(if shallow_leaves == 8 { shallow } else { deep }, :length)]
}

// Random trees are too shallow to fill a block of the ledger's chains.
test "long corridors near a wider number get the plain planner's shortcuts" (seed: u32) {
  set_time_limit(120s)
  var rng = random.new(seed), model = Model(""), here = 0
  for _ in 0..700 {
    (turn, way_on) = (here, rng.below(3))
    for index in 0..3 {
      choice = model.add_fan(turn, rng.below(2))
      if index == way_on { here = choice }
    }
  }

  model.add(here, List.filled([16_384, 65_536][rng.below(2)] - rng.between(3000, 5500), u8(0)))
  lookups = model.random_lookups(edit rng, rng.below(8)) + [model.nodes[here].path]
  pack_and_compare(model, lookups, [rng.below(2500), Int.max_value()][rng.below(2)])
}
