// A slow, plain version of a tree, its bytes and its steps, for the other tests to compare with. It
// calls none of the package's code, except to hand its tree over in `Model.tree`.
import random
import ./format { ShortcutKind, Shortcuts }
import ./tree { Outline, Tree }

pub data ModelNode { value: List<u8>, path: List<Int> = [], children: List<Int> = [] }

// The nodes are in the order in which they were added, and so is each list of Shortcuts here.
pub data Model { nodes: List<ModelNode> }

pub fn Model.new(root_value: [u8]) -> Model { Model { nodes: [ModelNode { value: root_value }] } }

pub fn Model.add(edit self, parent: Int, value: [u8]) -> ignorable Int {
  path = @nodes[parent].path + [@nodes[parent].children.size]
  @nodes[parent].children.push(@nodes.size)
  @nodes.push(ModelNode { value, path })
  @nodes.size - 1
}

// Adds a node that has some empty leaves, and returns it.
pub fn Model.add_fan(edit self, parent: Int, leaves: Int) -> ignorable Int {
  fan = @add(parent, "")
  for _ in 0..leaves { @add(fan, "") }
  fan
}

// The story in README.md. The cave is node 1.
pub fn story() -> Model {
  var model = Model("The road forks.")
  cave = model.add(0, "Enter the cave.")
  for ending in ["Bats.", "Gold.", "A dragon."] { model.add(cave, ending) }
  model.add(0, "Go home.")
  model
}

// Returns a tree that may be deep or wide, with enough long values that its lengths and offsets
// often lie near the points where they need another byte.
pub fn random_model(edit rng: random.Rng, node_count: Int) -> Model {
  reach = rng.between(1, node_count + 1)
  hub_chance = rng.float() / 2.0
  longest = [3, 12, 40, 140][rng.below(4)]
  var model = Model(rng.bytes(rng.below(longest)))
  for id in 1..node_count {
    parent = if rng.chance(hub_chance) {
      rng.below(min(id, 2))
    } else {
      id - 1 - rng.below(min(id, reach))
    }

    model.add(parent, rng.bytes(rng.below(longest)))
  }

  model
}

// Gives some of the branches a length, a table or both.
pub fn Model.random_shortcuts(self, edit rng: random.Rng) -> List<Shortcuts> {
  chance = rng.float()
  @nodes.map(node => Shortcuts {
    has_length: node.children.size > 0 and rng.chance(chance),
    has_table: node.children.size > 1 and rng.chance(chance),
  })
}

// Returns paths, of which some repeat and a few lead to no node.
pub fn Model.random_lookups(self, edit rng: random.Rng, count: Int) -> List<List<Int>> {
  var lookups = List<List<Int>>()
  while lookups.size < count {
    var path = copy @nodes[rng.below(@nodes.size)].path
    if rng.chance(0.1) { path.insert(rng.below(path.size + 1), rng.between(-1, 5)) }
    for _ in 0..rng.between(1, 3) { lookups.push(path) }
  }

  lookups
}

pub fn Model.no_shortcuts(self) -> List<Shortcuts> { List.filled(@nodes.size, Shortcuts {}) }

pub fn Model.tree(self) -> Tree {
  var parents = List.filled(@nodes.size, 0)
  for id, node in @nodes {
    for child in node.children { parents[child] = id }
  }

  var built = Tree(@nodes[0].value)
  var ids = List.filled(1, built.root())
  for id in 1..@nodes.size { ids.push(built.add(ids[parents[id]], @nodes[id].value)) }
  built
}

// Puts the shortcuts of an outline's branches into the model's order.
pub fn in_model_order(outline: Outline, shortcuts: [Shortcuts]) -> List<Shortcuts> {
  var reordered = List.filled(outline.nodes.size, Shortcuts {})
  for at, chosen in shortcuts { reordered[Int(outline.id_of(at))] = chosen }
  reordered
}

pub fn in_branch_order(outline: Outline, shortcuts: [Shortcuts]) -> List<Shortcuts> {
  List.filled_by(outline.branches.size, at => shortcuts[Int(outline.id_of(at))])
}

fn varint(n: Int) -> List<u8> {
  if n < 128 { [u8(n)] } else { [u8(n % 128 + 128)] + varint(n / 128) }
}

pub fn Model.bytes(self, shortcuts: [Shortcuts], id: Int = 0) -> List<u8> {
  node = @nodes[id]
  if node.children.is_empty() { return varint(node.value.size * 2) + node.value }

  var children = List<u8>(), offsets = List<Int>()
  for child in node.children {
    if not children.is_empty() and shortcuts[id].has_table { offsets.push(children.size) }
    children += @bytes(shortcuts, child)
  }

  var width = 0
  while offsets.any(offset => offset >= 256.pow(width)) { width += 1 }

  var out = varint(node.value.size * 2 + 1) + node.value
  out += varint((node.children.size - 1) * 16 + width * 2 + Int(shortcuts[id].has_length))
  if shortcuts[id].has_length { out += varint(children.size) }
  for offset in offsets {
    for place in 0..width { out.push(u8(offset / 256.pow(place) % 256)) }
  }

  out + children
}

// The headers that a lookup reads, up to its node or to the index that's missing.
pub fn Model.steps(self, shortcuts: [Shortcuts], path: [Int]) -> Int {
  var id = 0, steps = 1
  for index in path {
    children = @nodes[id].children
    if not 0 <= index < children.size { break }
    if not shortcuts[id].has_table {
      for earlier in children[..index] { steps += @steps_to_skip(shortcuts, earlier) }
    }

    id = children[index]
    steps += 1
  }

  steps
}

pub fn Model.total_steps(self, shortcuts: [Shortcuts], lookups: [List<Int>]) -> Int {
  lookups.sum(path => @steps(shortcuts, path))
}

pub fn Model.worst_steps(self, shortcuts: [Shortcuts]) -> Int {
  @nodes.map(node => @steps(shortcuts, node.path)).max() else panic("there's always a root")
}

// A walk meets the paths in the order in which they sort.
pub fn Model.worst_path(self, shortcuts: [Shortcuts]) -> List<Int> {
  worst = @worst_steps(shortcuts)
  @nodes.map(node => node.path).filter(path => @steps(shortcuts, path) == worst).sorted()[0]
}

// The number of nodes on the longest path.
pub fn Model.height(self) -> Int {
  @nodes.map(node => node.path.size + 1).max() else panic("there's always a root")
}

fn Model.steps_to_skip(self, shortcuts: [Shortcuts], id: Int) -> Int {
  last = @nodes[id].children.last() else return 1
  if shortcuts[id].has_length { return 1 }
  if shortcuts[id].has_table { return 1 + @steps_to_skip(shortcuts, last) }
  1 + @nodes[id].children.sum(child => @steps_to_skip(shortcuts, child))
}

// Whether, without any one of the shortcuts, the lookups would take more steps or some path would
// pass the ceiling.
pub fn Model.needs_each(
  self,
  shortcuts: [Shortcuts],
  lookups: [List<Int>],
  ceiling: Int? = none,
) -> Bool {
  steps = @total_steps(shortcuts, lookups)
  for id, kept in shortcuts {
    for fewer in [Shortcuts { ..kept, has_length: false }, Shortcuts { ..kept, has_table: false }] {
      if fewer == kept { continue }
      var without = copy shortcuts
      without[id] = fewer
      if ceiling is some(most) and @worst_steps(without) > most { continue }
      if @total_steps(without, lookups) <= steps { return false }
    }
  }

  true
}

pub fn Model.added_bytes(self, shortcuts: [Shortcuts]) -> Int {
  @bytes(shortcuts).size - @bytes(@no_shortcuts()).size
}

// The bytes, and then as many of 255 as it takes to end on a page.
pub fn Model.padded_bytes(self, shortcuts: [Shortcuts], page_size: Int) -> List<u8> {
  var out = @bytes(shortcuts)
  while out.size % page_size != 0 { out.push(255) }
  out
}

// How much longer the shortcuts make the bytes, before or after padding, whichever is more.
pub fn Model.growth(self, shortcuts: [Shortcuts], page_size: Int) -> Int {
  plain = @padded_bytes(@no_shortcuts(), page_size)
  max(@added_bytes(shortcuts), @padded_bytes(shortcuts, page_size).size - plain.size)
}

// The fewest steps that the lookups could take with one more shortcut, or none, within a budget.
pub fn Model.steps_with_one_more(
  self,
  shortcuts: [Shortcuts],
  lookups: [List<Int>],
  budget: Int,
  page_size: Int = 1,
) -> Int {
  var fewest = @total_steps(shortcuts, lookups)
  for id in 0..@nodes.size {
    for kind in ShortcutKind.all {
      var more = copy shortcuts
      more[id] = more[id].including(kind)
      steps = @total_steps(more, lookups)
      if steps < fewest and @growth(more, page_size) <= budget { fewest = steps }
    }
  }

  fewest
}
