import random
import ./format { ShortcutKind }
import ./model { Model, in_model_order, random_model }

fn met(model: Model, ceiling: Int, longest_menu: Int = usual_longest_menu) -> List<Shortcuts> {
  (outline, extents) = model.tree().outline()
  in_model_order(outline, meet(outline, extents, ceiling, longest_menu))
}

// Returns the fewest bytes that meet each ceiling, by trying every set of shortcuts.
fn fewest_bytes(model: Model) -> List<Int> {
  var sets: List<List<Shortcuts>> = [model.no_shortcuts()]
  for id, node in model.nodes {
    // Nothing passes the root, and a table for one child is empty.
    if node.children.size > 0 and id > 0 { sets += sets.map(set => including(set, id, :length)) }
    if node.children.size > 1 { sets += sets.map(set => including(set, id, :table)) }
  }

  var fewest = List.filled(model.nodes.size + 1, Int.max_value())
  for set in sets {
    added = model.added_bytes(set)
    for edit bytes in fewest[model.worst_steps(set)..] { bytes = min(bytes, added) }
  }

  fewest
}

fn including(take shortcuts: List<Shortcuts>, id: Int, kind: ShortcutKind) -> List<Shortcuts> {
  shortcuts[id] = shortcuts[id].including(kind)
  shortcuts
}

test "any ceiling that isn't too low is met, by shortcuts that it needs" (seed: u32) {
  var rng = random.new(seed)
  model = random_model(edit rng, rng.between(1, 60))
  for ceiling in [model.height(), model.height() + 1, model.height() + rng.below(40)] {
    shortcuts = met(model, ceiling, [2, 3, 5, usual_longest_menu][rng.below(4)])
    expect model.worst_steps(shortcuts) <= ceiling and model.needs_each(shortcuts, [], ceiling)
  }
}

test "on small trees, every ceiling costs the fewest bytes that any shortcuts could" {
  set_time_limit(120s)
  var rng = random.new(1)
  for _ in 0..1500 {
    model = random_model(edit rng, rng.between(6, 16))
    fewest = fewest_bytes(model)
    for ceiling in model.height()..=model.nodes.size {
      expect model.added_bytes(met(model, ceiling)) == fewest[ceiling]
    }
  }
}

test "thinning the menus of larger trees adds little to what a ceiling costs" {
  set_time_limit(120s)
  var rng = random.new(1), total = 0, total_least = 0
  for _ in 0..40 {
    model = random_model(edit rng, rng.between(500, 2000))
    ceiling = model.height() + rng.below([10, 100, 500][rng.below(3)])
    added = model.added_bytes(met(model, ceiling))
    least = model.added_bytes(met(model, ceiling, longest_menu: Int.max_value()))
    expect least <= added <= least + max(least / 20, 2)
    total += added
    total_least += least
  }

  expect total * 100 <= total_least * 101
}
