// Stories of the shapes that are hardest to pack under a ceiling.
import skiptree { NodeId, Tree }

// Adds a scene that has some leaves, and returns it.
fn add_fan(edit tree: Tree, parent: NodeId, leaves: Int) -> ignorable NodeId {
  fan = tree.add(parent, "scene")
  for _ in 0..leaves { tree.add(fan, "scene") }
  fan
}

fn add_chapters(edit tree: Tree, parent: NodeId) {
  for number in 0..360_000 { add_fan(edit tree, parent, number % 4) }
}

// Has 700 popular menus, and then a book of short chapters. Returns its samples too.
pub fn story_with_menus() -> (Tree, List<List<Int>>) {
  var tree = Tree("scene"), samples: List<List<Int>> = [[1, 72_000]]
  menus = tree.add(tree.root(), "scene")
  for number in 0..700 {
    add_fan(edit tree, menus, 120)
    for _ in 0..50 { samples.push([0, number, 119]) }
  }

  add_chapters(edit tree, tree.add(tree.root(), "scene"))
  (tree, samples)
}
