import random
import ./model { Model, in_branch_order, in_model_order, random_model }

test "savings, worked by hand" {
  var model = Model("r")
  a = model.add(0, "a")
  model.add(0, "b")
  model.add(0, "c")
  model.add(a, "x")
  model.add(a, "y")
  (outline, _) = model.tree().outline()
  traffic = Traffic(outline, [[2], [1], [0, 1]])
  expect traffic.steps == 6 + 5 + 4
  expect traffic.saving(a, Shortcuts {}, :length) == 4  // Two lookups no longer read x and y.
  expect traffic.saving(a, Shortcuts {}, :table) == 3   // None of them reads x.
  expect traffic.saving(0, Shortcuts {}, :table) == 7   // Two no longer read a, x and y, and one b.
  expect traffic.saving(0, Shortcuts {}, :length) == 0
}

test "steps and usefulness are the model's, as shortcuts are added and dropped" (seed: u32) {
  var rng = random.new(seed)
  model = random_model(edit rng, rng.between(2, 30))
  lookups = model.random_lookups(edit rng, rng.below(8))
  (outline, _) = model.tree().outline()
  var traffic = Traffic(outline, lookups)
  var shortcuts = List.filled(outline.branches.size, Shortcuts {})
  for _ in 0..20 {
    expect traffic.steps == model.total_steps(in_model_order(outline, shortcuts), lookups)
    at = rng.below(outline.branches.size)
    kind: ShortcutKind = if rng.chance(0.5) { :table } else { :length }
    var with_it = copy shortcuts
    with_it[at] = shortcuts[at].including(kind)
    saving = traffic.steps - model.total_steps(in_model_order(outline, with_it), lookups)
    expect traffic.saving(at, shortcuts[at], kind) == saving
    if saving == 0 { continue }

    all_affected = traffic.add(shortcuts, at, kind)
    shortcuts = with_it
    for affected in all_affected {
      shortcuts[affected] = traffic.still_useful(affected, shortcuts[affected])
    }

    expect model.needs_each(in_model_order(outline, shortcuts), lookups)
  }
}

test "steps and savings are the model's, starting from shortcuts that may be of no use" (
  seed: u32,
) {
  var rng = random.new(seed)
  model = random_model(edit rng, rng.between(2, 30))
  lookups = model.random_lookups(edit rng, rng.below(8))
  (outline, _) = model.tree().outline()
  var traffic = Traffic(outline, lookups)
  var shortcuts = in_branch_order(outline, model.random_shortcuts(edit rng))
  traffic.adopt(shortcuts)
  for _ in 0..20 {
    expect traffic.steps == model.total_steps(in_model_order(outline, shortcuts), lookups)
    (at, kind) = (rng.below(outline.branches.size), ShortcutKind.all[rng.below(2)])
    var with_it = copy shortcuts
    with_it[at] = shortcuts[at].including(kind)
    saving = traffic.steps - model.total_steps(in_model_order(outline, with_it), lookups)
    expect traffic.saving(at, shortcuts[at], kind) == saving
    if saving == 0 { continue }
    _ = traffic.add(shortcuts, at, kind)
    shortcuts = with_it
  }
}
