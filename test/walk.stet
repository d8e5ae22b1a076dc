// A walk of a whole tree must take a moment, however deep or wide the tree is.
import skiptree { Cursor }

// This is over ten times what the slowest walk here takes, so that a slow machine passes too.
const time_for_a_walk = 1s

// The depth and the number of children of each node that a walk meets, and how it ends.
data Route { nodes: List<(Int, Int)>, is_damaged: Bool = false }

fn walk_from(node: Cursor, depth: Int, edit route: Route) {
  if not node.value().is_empty() { panic("a value isn't empty") }
  route.nodes.push((depth, node.child_count()))
  node.each_child((_, child) => walk_from(child, depth + 1, edit route))
}

fn walk_in_time(name: Str, bytes: [u8], expected: Route) {
  var route = Route { nodes: [] }
  start = Clock.monotonic()
  walk_from(skiptree.open(bytes), 0, edit route) catch _ { route.is_damaged = true }
  time = Clock.monotonic() - start
  Console.print("{name}: {route.nodes.size} visits in {time.ms()} ms")
  if route != expected { panic("the walk met the wrong nodes") }
  if time > time_for_a_walk { panic("the walk took too long") }
}

// Each node has one child, but the last.
fn walk_a_chain(depth: Int) {
  var bytes = List<u8>()
  for _ in 0..depth { bytes.extend([1, 0]) }
  bytes.push(0)
  nodes = List.filled_by(depth + 1, level => (level, Int(level < depth)))
  walk_in_time("chain", bytes, Route { nodes })
}

// Each branch has a leaf after its first child, which holds all the rest of the tree.
fn walk_a_comb(depth: Int) {
  var bytes = List<u8>()
  for _ in 0..depth { bytes.extend([1, 16]) }
  bytes.grow_by(depth + 1, 0)
  var nodes = List.filled_by(depth, level => (level, 2))
  nodes.push((depth, 0))
  for level in reverse 1..=depth { nodes.push((level, 0)) }
  walk_in_time("comb", bytes, Route { nodes })

  nodes.pop()
  walk_in_time("cut comb", bytes[..bytes.size - 1], Route { nodes, is_damaged: true })
}

fn main() {
  walk_a_comb(120_000)
  walk_a_chain(300_000)
  walk_a_chain(1_000_000)
}
