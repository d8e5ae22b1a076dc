import random
import ./model { Model, random_model }

fn planned_steps(model: Model, lookups: [List<Int>], budget: Size) -> Int {
  built = model.tree()
  (outline, extents) = built.outline()
  plan(outline, extents, lookups, budget, proof_only(built)).steps
}

// Returns the fewest steps that up to `most` more shortcuts can give within a size, by trying them
// all. Each node has two slots, one for each kind, and those before `first_slot` are settled.
fn fewest_steps(
  model: Model,
  lookups: [List<Int>],
  size_limit: Int,
  shortcuts: [Shortcuts],
  most: Int,
  first_slot: Int = 0,
) -> Int {
  var fewest = model.total_steps(shortcuts, lookups)
  if most == 0 { return fewest }

  steps = fewest
  for slot in first_slot..2 * model.nodes.size {
    var more = copy shortcuts
    more[slot / 2] = more[slot / 2].including(ShortcutKind.all[slot % 2])
    if model.total_steps(more, lookups) == steps or model.bytes(more).size > size_limit { continue }
    fewest = min(fewest, fewest_steps(model, lookups, size_limit, more, most - 1, slot + 1))
  }

  fewest
}

test "a shortcut that costs nothing, or frees bytes, comes before any other" {
  expect rate(1, each(0, -3)) > rate(Int.max_value(), 1)
}

test "a cheap length doesn't crowd out a table that saves far more" {
  var model = Model("")
  branch = model.add(0, "")
  for _ in 0..3 { model.add(branch, "") }
  hub = model.add(0, "")
  for _ in 0..41 { model.add(hub, "") }

  // One byte would save 3 steps for each lookup, and the hub's 40 bytes would save 40.
  expect planned_steps(model, [[1, 40]], 39) == 47 - 4
  expect planned_steps(model, [[1, 40]], 40) == 47 - 40
}

test "a plan is never worse than the best single shortcut" (seed: u32) {
  var rng = random.new(seed)
  model = random_model(edit rng, rng.between(1, 40))
  lookups = model.random_lookups(edit rng, rng.below(12))
  budget = rng.below(20)
  size_limit = model.bytes(model.no_shortcuts()).size + budget
  best = fewest_steps(model, lookups, size_limit, model.no_shortcuts(), most: 1)
  expect planned_steps(model, lookups, budget) <= best
}

test "on small trees, plans save nearly all that the best choice would" {
  set_time_limit(120s)
  var rng = random.new(1), total_saved = 0, total_possible = 0, best_plans = 0
  for _ in 0..1500 {
    model = random_model(edit rng, rng.between(8, 24))
    lookups = model.random_lookups(edit rng, 10)
    budget = rng.between(1, 8)
    plain = model.no_shortcuts()
    plain_steps = model.total_steps(plain, lookups)
    size_limit = model.bytes(plain).size + budget
    possible = plain_steps - fewest_steps(model, lookups, size_limit, plain, most: budget)
    saved = plain_steps - planned_steps(model, lookups, budget)
    expect possible * 3 / 4 <= saved <= possible
    total_saved += saved
    total_possible += possible
    best_plans += Int(saved == possible)
  }

  expect total_saved * 1000 >= total_possible * 999
  expect best_plans * 100 >= 1500 * 98
}
