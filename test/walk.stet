// A walk of a whole tree must take a moment, however deep or wide the tree is.
import leb128
import random
import skiptree

// This is over ten times what the slowest walk here takes, so that a slow machine passes too.
const time_for_a_walk = 1s

// The depth and the number of children of each node that a walk meets, and how it ends.
data Route { nodes: List<(Int, Int)>, is_damaged: Bool = false }

fn walk_in_time(name: Str, bytes: [u8], expected: Route) {
  var route = Route { nodes: [] }
  start = Clock.monotonic()
  {
    for visit in skiptree.open(bytes).walk() {
      if not visit.value.is_empty() { panic("a value isn't empty") }
      route.nodes.push((visit.depth, visit.child_count))
    }
  } catch _ {
    route.is_damaged = true
  }

  time = Clock.monotonic() - start
  Console.print("{name}: {route.nodes.size} visits in {time.ms()} ms")
  if route != expected { panic("the walk met the wrong nodes") }
  if time > time_for_a_walk { panic("the walk took too long") }
}

// Each node has one child, but the last.
fn walk_a_chain(depth: Int) {
  var bytes = List<u8>()
  for _ in 0..depth { bytes.extend([1, 0]) }
  bytes.push(0)
  nodes = List.filled_by(depth + 1, level => (level, Int(level < depth)))
  walk_in_time("chain", bytes, Route { nodes })
}

// Each branch has a leaf after its first child, which holds all the rest of the tree.
fn walk_a_comb(depth: Int) {
  var bytes = List<u8>()
  for _ in 0..depth { bytes.extend([1, 16]) }
  bytes.grow_by(depth + 1, 0)
  var nodes = List.filled_by(depth, level => (level, 2))
  nodes.push((depth, 0))
  for level in reverse 1..=depth { nodes.push((level, 0)) }
  walk_in_time("comb", bytes, Route { nodes })

  nodes.pop()
  walk_in_time("cut comb", bytes[..bytes.size - 1], Route { nodes, is_damaged: true })
}

// A node on the way down a drawn tree. One of its children leads on, and the rest are leaves.
data Turn { children: Int, way_on: Int, has_length: Bool, has_table: Bool }

// These bytes are written by hand, since `pack` only adds the shortcuts that some sample needs.
fn Turn.header(self, size_below: Int) -> List<u8> {
  width = if @has_table { 3 } else { 0 }
  var header: List<u8> = [1]
  leb128.put(edit header, u64((@children - 1) * 16 + width * 2 + Int(@has_length)))
  if @has_length { leb128.put(edit header, u64(@children - 1 + size_below)) }
  for index in 1..@children {
    offset = if index <= @way_on { index } else { index - 1 + size_below }
    header.extend(u32(offset).le_bytes()[..width])
  }

  header
}

fn walk_turns(name: Str, turns: [Turn]) {
  var headers = List<List<u8>>(), size = 1
  for turn in reverse turns {
    header = turn.header(size)
    size += header.size + turn.children - 1
    headers.push(header)
  }

  var bytes = List<u8>(), nodes = List<(Int, Int)>()
  for depth, turn in turns {
    bytes.extend(headers[turns.size - 1 - depth])
    bytes.grow_by(turn.way_on, 0)
    nodes.push((depth, turn.children))
    nodes.grow_by(turn.way_on, (depth + 1, 0))
  }

  nodes.push((turns.size, 0))
  for depth, turn in reverse turns {
    nodes.grow_by(turn.children - 1 - turn.way_on, (depth + 1, 0))
  }

  bytes.grow_to(size, 0)
  walk_in_time(name, bytes, Route { nodes })
}

// Each tree has about half a million nodes. Its turns have each shortcut with the given chance.
fn walk_a_drawn_tree(edit rng: random.Rng, most_children: Int, lengths: F64, tables: F64) {
  var turns = List<Turn>(), node_count = 1
  while node_count < 500_000 {
    children = 1 + rng.below(most_children)
    (has_length, has_table) = (rng.chance(lengths), rng.chance(tables))
    turns.push(Turn { children, way_on: rng.below(children), has_length, has_table })
    node_count += children
  }

  walk_turns("up to {most_children} children, {lengths} lengths, {tables} tables", turns)
}

fn main() {
  walk_a_comb(120_000)
  walk_a_chain(300_000)
  walk_a_chain(1_000_000)
  for has_table in [false, true] {
    walk_turns("fan", [Turn { children: 1_000_000, way_on: 0, has_length: false, has_table }])
  }

  var rng = random.new(1)
  for most_children in [1, 2, 5, 700, 200_000] {
    for lengths in [0.0, 0.0001, 0.5, 1.0] {
      for tables in [0.0, 0.0001, 0.5, 1.0] {
        walk_a_drawn_tree(edit rng, most_children, lengths, tables)
      }
    }
  }
}
