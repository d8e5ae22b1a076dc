import random
import ./model { Model, in_branch_order, in_model_order, random_model }

test "one byte can widen a length, which widens a table" {
  var model = Model("")
  outer = model.add(0, "")
  model.add(0, "")
  model.add(0, List.filled(9, u8(0)))
  middle = model.add(outer, "")
  inner = model.add(middle, "")
  model.add(inner, List.filled(123, u8(0)))
  model.add(outer, List.filled(120, u8(0)))
  (outline, extents) = model.tree().outline()
  (at_middle, at_inner) = (2, 3)
  expect Int(outline.id_of(at_middle)) == middle and Int(outline.id_of(at_inner)) == inner

  // The middle node's length is now 127, and the root's last child is at 255.
  var ledger = Ledger(outline.branches, extents)
  ledger.set(0, Shortcuts { has_table: true })
  ledger.set(at_middle, Shortcuts { has_length: true })
  expect ledger.added_bytes == 3

  // It pays for itself, for a byte of that length, and for a byte in each of the table's entries.
  expect ledger.own_price(at_inner, :length) == 1
    and ledger.full_price(at_inner, 1, proof_only(:length)) == 4
  ledger.set(at_inner, Shortcuts { has_length: true })
  expect ledger.added_bytes == 7
  ledger.set(at_inner, Shortcuts {})
  expect ledger.added_bytes == 3
}

test "prices and totals are those of the model's bytes" (seed: u32) {
  var rng = random.new(seed)
  model = random_model(edit rng, rng.between(2, 40))
  (outline, extents) = model.tree().outline()
  plain_size = model.bytes(model.no_shortcuts()).size
  var ledger = Ledger(outline.branches, extents)
  if each(false, true) {
    ledger.adopt(in_branch_order(outline, model.random_shortcuts(edit rng)), extents)
  }

  for _ in 0..40 {
    at = rng.below(outline.branches.size)
    node = outline.branches[at]
    if rng.chance(0.2) {
      ledger.set(at, Shortcuts {})
    } else {
      kind: ShortcutKind = if node.child_count > 1 and rng.chance(0.4) { :table } else { :length }
      quoted =
        ledger.added_bytes + ledger.full_price(at, ledger.own_price(at, kind), proof_only(kind))
      ledger.set(at, ledger.shortcuts[at].including(kind))
      if kind == :table {
        for child in node.first_branch..node.branches_end {
          if is_last_child(outline.branches, child) { continue }
          ledger.set(child, Shortcuts { ..ledger.shortcuts[child], has_length: false })
        }
      }

      expect ledger.added_bytes == quoted
    }

    size = model.bytes(in_model_order(outline, ledger.shortcuts)).size
    expect ledger.added_bytes == size - plain_size
  }
}

// Random trees are too small to reach these edges.
test "growth reaches each ancestor that a deep tree has near a wider number" {
  edge = each(256, 16_384, 65_536)
  var model = Model(""), corridor: List<Int> = [0]
  for depth in 0..40 {
    corridor.push(model.add(corridor[depth], ""))
    model.add(corridor[depth], "")
  }

  model.add(corridor[40], List.filled(edge - 100, u8(0)))
  (outline, extents) = model.tree().outline()
  var ledger = Ledger(outline.branches, extents)
  plain_size = model.bytes(model.no_shortcuts()).size
  for shortcuts in [Shortcuts { has_length: true, has_table: true }, Shortcuts {}] {
    for at, node in outline.branches {
      if node.child_count < 2 { continue }
      ledger.set(at, shortcuts)
      size = model.bytes(in_model_order(outline, ledger.shortcuts)).size
      expect ledger.added_bytes == size - plain_size
    }
  }

  expect ledger.added_bytes == 0
}
