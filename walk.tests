import random
import ./model { random_model, story }
import ./skiptree { Tree }

// A node's depth, value and number of children.
type Met = (Int, List<u8>, Int)

// What a walk meets, and how it ends.
data Route { nodes: List<Met>, is_damaged: Bool = false }

fn met(visits: [(Int, Str, Int)]) -> List<Met> {
  visits.map(((depth, value, child_count)) => (depth, copy value.bytes, child_count))
}

fn route_from(start: Cursor) -> Route {
  var route = Route { nodes: [] }
  {
    for visit in start.walk() {
      route.nodes.push((visit.depth, visit.value, visit.child_count))
    }
  } catch _ {
    route.is_damaged = true
  }

  route
}

fn packed_story(budget: Int) -> List<u8> {
  skiptree.pack(story().tree(), [[1], [1], [0, 2]], budget).bytes
}

fn whole_story() -> List<Met> {
  met([
    (0, "The road forks.", 2),
    (1, "Enter the cave.", 3),
    (2, "Bats.", 0),
    (2, "Gold.", 0),
    (2, "A dragon.", 0),
    (1, "Go home.", 0),
  ])
}

test "a walk from the root meets the whole story, whatever follows it" {
  bytes = packed_story(each(0, 1, 100)) + List.filled(each(0, 2), u8(255))
  expect route_from(open(bytes)) == Route { nodes: whole_story() }
}

test "a walk from a child doesn't go on to its siblings" {
  bytes = packed_story(each(0, 1, 100))
  cave = met([(0, "Enter the cave.", 3), (1, "Bats.", 0), (1, "Gold.", 0), (1, "A dragon.", 0)])
  expect route_from(try open(bytes).find([0])) == Route { nodes: cave }
  expect route_from(try open(bytes).find([1])) == Route { nodes: met([(0, "Go home.", 0)]) }
}

test "damage only matters to a walk that gets that far" {
  var bytes = packed_story(0)
  bytes.pop()
  expect route_from(open(bytes)) == Route { nodes: whole_story()[..5], is_damaged: true }

  (last, expected_count) = each(("Gold.", 4), ("A dragon.", 5))
  var count = 0
  for visit in open(bytes).walk() {
    count += 1
    if visit.value == last { break }
  }

  expect count == expected_count
}

test "a walk that has ended or failed stays that way, and its values outlast it" {
  var whole = open([2, 'r', 2, 'x']).walk()
  root = try whole.next()
  for _ in 0..3 { expect whole.next() is none }
  expect root.value == "r"

  // The first child is damaged, and the second isn't.
  var damaged = open([1, 18, 1, 255, 0]).walk()
  expect damaged.next() is not none
  for _ in 0..3 { expect damaged.next() fails Damaged { .. } }
}

test "a walk stops at a table that starts two children at the same place" {
  var bytes = List<u8>()
  for _ in 0..60 { bytes.extend([1, 18, 0]) }
  bytes.push(0)
  expect route_from(open(bytes)) == Route { nodes: met([(0, "", 2)]), is_damaged: true }
}

test "a walk goes by a length that's longer than the children, as a lookup does" {
  bytes: List<u8> = [1, 16, 1, 1, 2, 0, 255, 2, 65]
  nodes = met([(0, "", 2), (1, "", 1), (2, "", 0), (1, "A", 0)])
  expect route_from(open(bytes)) == Route { nodes }
  expect (try open(bytes).find([1])).value() == "A"
}

test "a walk keeps no more for a million leaves than for two" {
  leaves = each(2, 1_000_000)
  var tree = Tree("")
  for _ in 0..leaves { tree.add(tree.root(), "") }
  bytes = skiptree.pack(tree, [], 0).bytes
  var walk = open(bytes).walk(), count = 0, most_levels = 0
  while walk.next() is not none {
    count += 1
    most_levels = max(most_levels, walk.levels.size)
  }

  expect count == leaves + 1 and most_levels == 2
}

test "a walk meets each stored node once and in order, whichever shortcuts there are" (seed: u32) {
  var rng = random.new(seed)
  model = random_model(edit rng, rng.between(1, 60))
  in_order = model.nodes.sorted_by(node => node.path)
  nodes: List<Met> = in_order.map(node => (node.path.size, node.value, node.children.size))
  for shortcuts in [model.no_shortcuts(), model.random_shortcuts(edit rng)] {
    expect route_from(open(model.bytes(shortcuts))) == Route { nodes }
  }
}

fn recurse(node: Cursor, depth: Int, edit nodes: List<Met>) {
  nodes.push((depth, node.value(), node.child_count()))
  node.each_child((_, child) => recurse(child, depth + 1, edit nodes))
}

// Expects the walk to agree with a recursion by each_child, and with a lookup of each path that its
// depths spell out. Returns those paths.
fn compare_from(start: Cursor) -> ignorable List<List<Int>> {
  var expected = Route { nodes: [] }
  recurse(start, 0, edit expected.nodes) catch _ { expected.is_damaged = true }
  route = route_from(start)
  expect route == expected

  var paths = List<List<Int>>(), path = List<Int>()
  for (depth, value, _) in route.nodes {
    if depth > path.size {
      path.push(0)
    } else if depth > 0 {
      path.truncate(depth)
      path[depth - 1] += 1
    }

    expect start.find(path) is some(found) and found.value() == value
    paths.push(path)
  }

  paths
}

// The same from the root, and from each node that it leads to.
fn compare(bytes: [u8]) {
  root = open(bytes) catch _ { return }
  for path in compare_from(root) {
    compare_from(root.find(path) else panic("a node is missing"))
  }
}

test "on any bytes, a walk agrees with each_child and with find" (seed: u32) {
  var rng = random.new(seed)
  model = random_model(edit rng, rng.between(1, 60))
  intact = model.bytes(model.random_shortcuts(edit rng))
  for _ in 0..20 {
    var bytes = copy intact
    for _ in 0..rng.below(4) {
      bytes[rng.below(bytes.size)] = u8(rng.below([4, 40, 256][rng.below(3)]))
    }

    if rng.chance(0.2) { bytes.truncate(rng.below(bytes.size)) }
    compare(bytes)
  }

  // These are nearly all headers, with short tables and lengths that often leave gaps.
  common: List<u8> = [0, 0, 0, 0, 1, 1, 1, 1, 2, 3, 6, 16, 17, 18, 18, 19, 34]
  for _ in 0..300 {
    compare([1, 16] + List.filled_by(40, _ => common[rng.below(common.size)]))
  }
}
