// Stories of the shapes that are hardest to pack under a ceiling.
import skiptree { NodeId, Tree }

// Adds a scene that has some leaves, and returns it.
fn add_fan(edit tree: Tree, parent: NodeId, leaves: Int) -> ignorable NodeId {
  fan = tree.add(parent, "scene")
  for _ in 0..leaves { tree.add(fan, "scene") }
  fan
}

fn add_chapters(edit tree: Tree, parent: NodeId) {
  for number in 0..360_000 { add_fan(edit tree, parent, number % 4) }
}

// Packing the story with menus under this ceiling takes many rounds.
pub const menus_ceiling = 603_000

// Has 700 popular menus, and then a book of short chapters. Returns its samples too.
pub fn story_with_menus() -> (Tree, List<List<Int>>) {
  var tree = Tree("scene"), samples: List<List<Int>> = [[1, 72_000]]
  menus = tree.add(tree.root(), "scene")
  for number in 0..700 {
    add_fan(edit tree, menus, 120)
    for _ in 0..50 { samples.push([0, number, 119]) }
  }

  add_chapters(edit tree, tree.add(tree.root(), "scene"))
  (tree, samples)
}

// Each turn has a side path of one to four scenes, the next turn and an ending.
pub fn long_story(turns: Int) -> Tree {
  var tree = Tree("scene"), here = tree.root()
  for turn in 0..turns {
    var side = tree.add(here, "scene")
    next = tree.add(here, "scene")
    tree.add(here, "scene")
    for _ in 0..turn % 4 { side = tree.add(side, "scene") }
    here = next
  }

  tree
}

// Has a prologue and many leaves, and then a hub. The hub's first chapter is far the shortest.
pub fn small_story() -> Tree {
  var tree = Tree("scene")
  add_fan(edit tree, tree.root(), 1000)
  for _ in 0..5000 { tree.add(tree.root(), "scene") }
  hub = tree.add(tree.root(), "scene")
  for number in 0..47 {
    add_fan(edit tree, hub, if number == 0 { 1 } else { 100 })
  }

  for _ in 0..3000 { tree.add(hub, "scene") }
  tree
}

pub fn book() -> Tree {
  var tree = Tree("scene")
  add_chapters(edit tree, tree.root())
  tree
}

// Each scene but those on the last level has three choices.
pub fn full_tree(levels: Int) -> Tree {
  value = List.filled(20, u8(0))
  var tree = Tree(value), nodes = List.filled(1, tree.root())
  for at in 1..(3.pow(levels) - 1) / 2 { nodes.push(tree.add(nodes[(at - 1) / 3], value)) }
  tree
}
