import random
import ./format { Shortcuts }
import ./model { Model, random_model }
import ./tests/plain_planner

fn chosen(model: Model, packed: Packed) -> List<Shortcuts> {
  var shortcuts = model.no_shortcuts()
  for Shortcut { node, kind } in packed.shortcuts {
    shortcuts[Int(node)] = shortcuts[Int(node)].including(kind)
  }

  shortcuts
}

fn listed(packed: Packed) -> List<(Int, ShortcutKind)> {
  packed.shortcuts.map(shortcut => (Int(shortcut.node), shortcut.kind))
}

// Adds a node that has some empty leaves, and returns it.
fn add_fan(edit model: Model, parent: Int, leaves: Int) -> ignorable Int {
  fan = model.add(parent, "")
  for _ in 0..leaves { model.add(fan, "") }
  fan
}

// Packs the model's tree, and expects just what the plain planner and the model's writer give.
fn pack_and_compare(model: Model, lookups: [List<Int>], budget: Int) -> ignorable Packed {
  packed = pack(model.tree(), lookups, budget)
  plain = plain_planner.plan(model, lookups, budget)
  expect listed(packed) == plain.shortcuts and packed.added_bytes == plain.added_bytes
  expect packed.steps == plain.steps and packed.plain_steps == plain.plain_steps
  expect packed.bytes == model.bytes(chosen(model, packed))
  packed
}

// Packs the model's tree, and checks the result against each rule in NOTES.md.
fn pack_and_check(model: Model, lookups: [List<Int>], budget: Int) -> ignorable Packed {
  packed = pack_and_compare(model, lookups, budget)
  plain = pack(model.tree(), lookups, 0)
  shortcuts = chosen(model, packed)
  expect plain.bytes == model.bytes(model.no_shortcuts())
  expect packed.added_bytes == packed.bytes.size - plain.bytes.size
  expect packed.added_bytes <= budget

  for node in model.nodes {
    fast = open(packed.bytes).find(node.path) else panic("a node is missing")
    slow = open(plain.bytes).find(node.path) else panic("a node is missing")
    expect fast.value() == node.value and slow.value() == node.value
    expect fast.child_count() == node.children.size and fast.child(node.children.size) is none
    expect fast.steps == model.steps(shortcuts, node.path) and fast.steps <= slow.steps
  }

  expect packed.plain_steps == model.total_steps(model.no_shortcuts(), lookups)
  expect packed.steps == model.total_steps(shortcuts, lookups)
  expect model.needs_each(shortcuts, lookups)
  packed
}

test "every rule holds for any tree, lookups and budget" (seed: u32) {
  var rng = random.new(seed)
  model = random_model(edit rng, rng.between(1, 50))
  lookups = model.random_lookups(edit rng, rng.below(12))
  for budget in [rng.between(1, 5), rng.between(6, 30), Int.max_value()] {
    pack_and_check(model, lookups, budget)
  }
}

// These have enough offers that many go stale between one repricing of the queue and the next.
test "larger trees get the plain planner's shortcuts" (seed: u32) {
  set_time_limit(120s)
  var rng = random.new(seed)
  model = random_model(edit rng, rng.between(50, [200, 2500][rng.below(2)]))
  lookups = model.random_lookups(edit rng, rng.between(1, 300))
  for budget in [rng.between(1, 20), rng.between(20, 400), Int.max_value()] {
    pack_and_compare(model, lookups, budget)
  }
}

test "no shortcut that would fit and help is left out" (seed: u32) {
  var rng = random.new(seed)
  model = random_model(edit rng, rng.between(1, 30))
  lookups = model.random_lookups(edit rng, rng.below(12))
  budget = rng.below(16)
  packed = pack(model.tree(), lookups, budget)
  size_limit = model.bytes(model.no_shortcuts()).size + budget
  for id in 0..model.nodes.size {
    for kind in ShortcutKind.all {
      var more = chosen(model, packed)
      more[id] = more[id].including(kind)
      if model.total_steps(more, lookups) < packed.steps {
        expect model.bytes(more).size > size_limit
      }
    }
  }
}

test "a byte goes where the lookups waste the most steps" {
  var model = Model("")
  left = model.add(0, "")
  right = model.add(0, "")
  large = add_fan(edit model, left, 9)
  small = add_fan(edit model, right, 4)
  for side in [left, right] {
    add_fan(edit model, side, 0)
    add_fan(edit model, side, 0)
  }

  built = model.tree()
  expect listed(pack(built, [[0, 1]], 1)) == [(large, :length)]

  // The root's table spares this lookup the whole left side.
  expect listed(pack(built, [[1, 1]], 1)) == [(0, :table)]
  expect listed(pack(built, [[1, 1], [0, 1]], 2)) == [(0, :table), (large, :length)]

  // Three lookups that pass the small fan outweigh one that passes the large one.
  expect listed(pack(built, [[1, 1], [1, 1], [1, 1], [0, 1]], 2)) == [(0, :table), (small, :length)]
}

test "nothing is spent if no lookup scans" {
  var model = Model("")
  add_fan(edit model, 0, 3)
  add_fan(edit model, 0, 3)
  expect pack_and_check(model, [], 99).shortcuts.is_empty()
  expect pack_and_check(model, [[], [0, 0], [2], [-1, 1]], 99).shortcuts.is_empty()
  expect pack_and_check(Model(""), [[], [0]], 99).bytes == [0]
}

test "a table takes over the bytes of the lengths that it replaces" {
  var model = Model("")
  fans = [add_fan(edit model, 0, 9), add_fan(edit model, 0, 9)]
  model.add(0, "")
  model.add(0, "")
  expect listed(pack_and_check(model, [[3]], 2)) == [(fans[0], :length), (fans[1], :length)]
  expect listed(pack_and_check(model, [[3]], 3)) == [(0, :table)]
}

test "a shortcut is left out if the length around it would grow past the budget" {
  var model = Model("")
  outer = model.add(0, "")
  inner = add_fan(edit model, outer, 3)
  model.add(outer, List.filled(111, u8(0)))

  // These leaves make both tables too dear, and bring the outer node's children to 127 bytes.
  for _ in 0..9 {
    model.add(0, "")
    model.add(outer, "")
  }

  lookups: List<List<Int>> = [[1], [1], [1], [0, 1]]
  expect listed(pack_and_check(model, lookups, 2)) == [(outer, :length)]

  packed = pack_and_check(model, lookups, 3)
  expect listed(packed) == [(outer, :length), (inner, :length)] and packed.added_bytes == 3
}

test "of two shortcuts that save the same, the one nearer the root is bought" {
  shallow_leaves = each(7, 8)
  var model = Model("")
  left = model.add(0, "")
  deep = add_fan(edit model, left, 2)
  for _ in 0..2 { model.add(left, "") }
  shallow = add_fan(edit model, 0, shallow_leaves)
  model.add(0, "")

  // Four lookups pass the deep fan, so its length saves 8 steps. One passes the shallow fan, which
  // was added later and comes later in the bytes.
  packed = pack_and_check(model, [[0, 1], [0, 1], [0, 1], [2]], 1)
  expect packed.plain_steps - packed.steps == 8
  expect listed(packed) == [(if shallow_leaves == 8 { shallow } else { deep }, :length)]
}

// Random trees are too shallow to fill a block of the ledger's chains.
test "long corridors near a wider number get the plain planner's shortcuts" (seed: u32) {
  set_time_limit(120s)
  var rng = random.new(seed), model = Model(""), here = 0
  for _ in 0..700 {
    (turn, way_on) = (here, rng.below(3))
    for index in 0..3 {
      choice = add_fan(edit model, turn, rng.below(2))
      if index == way_on { here = choice }
    }
  }

  model.add(here, List.filled([16_384, 65_536][rng.below(2)] - rng.between(3000, 5500), u8(0)))
  lookups = model.random_lookups(edit rng, rng.below(8)) + [model.nodes[here].path]
  pack_and_compare(model, lookups, [rng.below(2500), Int.max_value()][rng.below(2)])
}
