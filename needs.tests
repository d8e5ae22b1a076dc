import random
import ./model { in_branch_order, in_model_order, random_model }

test "trimming keeps the ceiling, and leaves only shortcuts that it needs" (seed: u32) {
  var rng = random.new(seed)
  model = random_model(edit rng, rng.between(1, 40))
  shortcuts = model.random_shortcuts(edit rng)
  ceiling = model.worst_steps(shortcuts) + rng.below(4)
  built = model.tree()
  (outline, _) = built.outline()
  (all, nothing) = (in_branch_order(outline, shortcuts), model.no_shortcuts())
  expect is_trim(Survey(outline, all), nothing, ceiling, proof_only(built))
    == model.needs_each(shortcuts, [], ceiling)

  kept = trim(Survey(outline, all), nothing, ceiling)
  expect model.worst_steps(in_model_order(outline, kept)) <= ceiling
  expect model.needs_each(in_model_order(outline, kept), [], ceiling)
  expect is_trim(Survey(outline, kept), nothing, ceiling, proof_only(built))
}

test "trimming keeps a shortcut that's wanted" (seed: u32) {
  var rng = random.new(seed)
  model = random_model(edit rng, rng.between(1, 40))
  (outline, _) = model.tree().outline()
  all = in_branch_order(outline, model.random_shortcuts(edit rng))
  wanted = all.map(own => Shortcuts {
    has_length: own.has_length and rng.chance(0.5),
    has_table: own.has_table and rng.chance(0.5),
  })

  expect trim(Survey(outline, all), wanted, model.nodes.size) == wanted
}
