// Packs a model's tree, and checks the result. The tests of both ways to pack share these.
import ../format { ShortcutKind, Shortcuts }
import ../model { Model }
import ../skiptree { Packed, PackedWithCeiling, Shortcut, open, pack, pack_with_ceiling }
import ./plain_planner

pub fn chosen(model: Model, packed: Packed) -> List<Shortcuts> {
  var shortcuts = model.no_shortcuts()
  for Shortcut { node, kind } in packed.shortcuts {
    shortcuts[Int(node)] = shortcuts[Int(node)].including(kind)
  }

  shortcuts
}

pub fn listed(packed: Packed) -> List<(Int, ShortcutKind)> {
  packed.shortcuts.map(shortcut => (Int(shortcut.node), shortcut.kind))
}

// Packs the model's tree, and expects just what the plain planner and the model's writer give.
pub fn pack_and_compare(model: Model, lookups: [List<Int>], budget: Int) -> ignorable Packed {
  packed = pack(model.tree(), lookups, budget)
  plain = plain_planner.plan(model, lookups, budget)
  expect listed(packed) == plain.shortcuts and packed.added_bytes == plain.added_bytes
  expect packed.steps == plain.steps and packed.plain_steps == plain.plain_steps
  expect packed.bytes == model.bytes(chosen(model, packed))
  packed
}

// Each node's depth, value and number of children, in a walk's order.
pub fn walked(bytes: [u8]) -> List<(Int, List<u8>, Int)> {
  var nodes = List<(Int, List<u8>, Int)>()
  for visit in open(bytes).walk() { nodes.push((visit.depth, visit.value, visit.child_count)) }
  nodes
}

pub fn worst(capped: PackedWithCeiling) -> (Int, List<Int>) {
  (capped.worst_steps, capped.worst_path)
}

// Checks a pack's bytes and report against the model's, and reads every node back. Each of its
// shortcuts has to help, and none that would fit and help may be left out.
pub fn check_pack(
  packed: Packed,
  model: Model,
  lookups: [List<Int>],
  budget: Int,
  page_size: Int,
  ceiling: Int? = none,
) {
  shortcuts = chosen(model, packed)
  unpadded = model.bytes(shortcuts)
  plain = pack(model.tree(), lookups, 0, page_size)
  expect packed.bytes == model.padded_bytes(shortcuts, page_size)
  expect plain.bytes == model.padded_bytes(model.no_shortcuts(), page_size)
  expect packed.padding == packed.bytes.size - unpadded.size < page_size
  expect packed.added_bytes == model.added_bytes(shortcuts) <= budget
  expect packed.bytes.size - plain.bytes.size <= budget

  expect walked(packed.bytes) == walked(unpadded)
  for node in model.nodes {
    fast = open(packed.bytes).find(node.path) else panic("a node is missing")
    slow = open(plain.bytes).find(node.path) else panic("a node is missing")
    expect fast.value() == node.value and slow.value() == node.value
    expect fast.child_count() == node.children.size and fast.child(node.children.size) is none
    expect fast.steps == model.steps(shortcuts, node.path) and fast.steps <= slow.steps
  }

  expect packed.plain_steps == model.total_steps(model.no_shortcuts(), lookups)
  expect packed.steps == model.total_steps(shortcuts, lookups)
  expect packed.steps == model.steps_with_one_more(shortcuts, lookups, budget, page_size)
  expect model.needs_each(shortcuts, lookups, ceiling)
}

pub fn pack_and_check(model: Model, lookups: [List<Int>], budget: Int) -> ignorable Packed {
  packed = pack_and_compare(model, lookups, budget)
  check_pack(packed, model, lookups, budget, page_size: 1)
  packed
}

// Packs the model's tree under a ceiling, and checks the pack and its worst steps.
pub fn cap_and_check(
  model: Model,
  lookups: [List<Int>],
  budget: Int,
  ceiling: Int,
  page_size: Int = 1,
) -> ignorable PackedWithCeiling {
  capped = pack_with_ceiling(model.tree(), lookups, budget, ceiling, page_size)
  check_pack(capped.packed, model, lookups, budget, page_size, ceiling)
  shortcuts = chosen(model, capped.packed)
  expect capped.worst_steps == model.worst_steps(shortcuts) <= ceiling
  expect capped.worst_path == model.worst_path(shortcuts)
  capped
}
