// Packs trees that are large enough to be planned and written on several cores, and reads every
// node back. Only a built program has threads, so the other tests can't do this.
import random
import skiptree { Cursor, NodeId, Tree }

// A tree, and the same nodes in plain lists.
type Story { tree: Tree, ids: List<NodeId>, values: List<List<u8>>, children: List<List<Int>> }

type Shape = bushy | wide | deep | huge_values

fn Story.new(edit rng: random.Rng, shape: Shape) -> Story {
  tree = Tree("")
  var story = Story { ids: [tree.root()], tree, values: [[]], children: [[]] }
  for id in 1..150_000 {
    parent = match shape {
      :bushy | :huge_values => rng.below(id)
      :wide => rng.below(min(id, 3))
      :deep => (id - 1) / 3 * 3
    }

    // A huge value is longer than the part that one core writes.
    value =
      rng.bytes(if shape is :huge_values and id % 40_000 == 1 { 5 << 20 } else { rng.below(300) })
    story.ids.push(story.tree.add(story.ids[parent], value))
    story.values.push(value)
    story.children.push([])
    story.children[parent].push(id)
  }

  story
}

fn Story.playthrough(self, edit rng: random.Rng) -> List<Int> {
  var id = 0, path = List<Int>()
  while not @children[id].is_empty() {
    count = @children[id].size
    index = if rng.chance(0.7) { count - 1 } else { rng.below(count) }
    path.push(index)
    id = @children[id][index]
  }

  path
}

// Checks a node and its descendants, and returns how many there are. It loops down the last
// children, so that the deep tree fits the stack.
fn Story.read_back(self, top: Cursor, top_id: Int) -> Int {
  var cursor = top, id = top_id, count = 1
  loop {
    children = @children[id]
    if cursor.value() != @values[id] { panic("a value is wrong") }
    if cursor.child_count() != children.size { panic("a node has the wrong children") }

    // allow(may-not-terminate): each call is for a child, which has a higher id.
    cursor.each_child((index, child) => {
      if index < children.size - 1 { count += @read_back(child, children[index]) }
    })

    cursor = cursor.child(children.size - 1) else return count
    id = children[children.size - 1]
    count += 1
  }
}

fn main() {
  var rng = random.new(1)
  for shape in Shape.all {
    story = Story(edit rng, shape)
    lookups = List.filled_by(2000, _ => story.playthrough(edit rng))
    plain_size = skiptree.pack(story.tree, [], 0).bytes.size
    if plain_size < 16 << 20 { panic("the tree is too small to be written in four parts") }
    for budget in [0, 300, Int.max_value()] {
      bytes = skiptree.pack(story.tree, lookups, budget).bytes
      if bytes.size - plain_size > budget { panic("over the budget") }
      if story.read_back(skiptree.open(bytes), 0) != story.ids.size { panic("a node is missing") }
    }
  }
}
