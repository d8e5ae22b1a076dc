import random
import ./cursor
import ./model { Model, in_branch_order, random_model }

fn written(model: Model, shortcuts: [Shortcuts], part_size: Int = usual_part_size) -> List<u8> {
  built = model.tree()
  (outline, extents) = built.outline()
  write(built, outline, extents, in_branch_order(outline, shortcuts), part_size)
}

test "the format, worked by hand" {
  var model = Model("r")
  a = model.add(0, "a")
  model.add(a, "x")
  model.add(0, "b")
  model.add(a, "y")
  expect written(model, model.no_shortcuts()) == [3, 'r', 16, 3, 'a', 16, 2, 'x', 2, 'y', 2, 'b']

  var shortcuts = model.no_shortcuts()
  shortcuts[0].has_table = true
  shortcuts[a].has_length = true
  expect written(model, shortcuts) == [3, 'r', 18, 8, 3, 'a', 17, 4, 2, 'x', 2, 'y', 2, 'b']
  expect written(Model(""), [Shortcuts {}]) == [0]
}

test "with any shortcuts, every path gives its value in the model's steps" (seed: u32) {
  var rng = random.new(seed)
  model = random_model(edit rng, rng.between(1, 60))
  shortcuts = model.random_shortcuts(edit rng)
  bytes = written(model, shortcuts)
  expect bytes == model.bytes(shortcuts)

  root = cursor.open(bytes)
  for node in model.nodes {
    found = try root.find(node.path)
    expect found.value() == node.value and found.child_count() == node.children.size
    expect found.steps == model.steps(shortcuts, node.path)
    expect found.steps <= model.steps(model.no_shortcuts(), node.path)
    expect found.child(node.children.size) is none

    var listed = List<(Int, List<u8>, Int)>()
    found.each_child((index, child) => listed.push((index, copy child.value(), child.steps)))
    expect listed.size == node.children.size
    for index, id in node.children {
      expect listed[index]
        == (index, model.nodes[id].value, model.steps(shortcuts, model.nodes[id].path))
    }
  }
}

test "the bytes are the same however they're cut into parts and batches" (seed: u32) {
  var rng = random.new(seed)
  model = random_model(edit rng, rng.between(1, if rng.chance(0.1) { 3 * batch_size } else { 60 }))
  shortcuts = model.random_shortcuts(edit rng)
  bytes = model.bytes(shortcuts)
  for part_size in [1, 2, rng.between(3, 300), bytes.size / 2 + 1, usual_part_size] {
    expect written(model, shortcuts, part_size) == bytes
  }
}

test "lengths and offsets on each side of needing another byte" {
  edge = each(128, 256, 16_384, 65_536, 2_097_152)
  for value_size in edge - 12..=edge {
    var model = Model("")
    inner = model.add(0, "")
    model.add(inner, List.filled(value_size, u8('v')))
    model.add(inner, "near")
    model.add(0, "far")
    var shortcuts = model.no_shortcuts()
    shortcuts[inner] = Shortcuts { has_length: true, has_table: true }
    bytes = written(model, shortcuts)
    expect bytes == model.bytes(shortcuts)
    expect cursor.open(bytes).find([0, 1])?.value() == "near".bytes
    expect cursor.open(bytes).find([1])?.value() == "far".bytes
  }
}
