import random
import ./model { random_model }
import ./tests/plain_cursor

// These trees are all the same one, packed by hand with different shortcuts:
//
//   r ─ a ─ x
//     │   └ y
//     ├ b
//     └ c
const plain: List<u8> = [3, 'r', 32, 3, 'a', 16, 2, 'x', 2, 'y', 2, 'b', 2, 'c']
const length_on_a: List<u8> = [3, 'r', 32, 3, 'a', 17, 4, 2, 'x', 2, 'y', 2, 'b', 2, 'c']
const table_on_a: List<u8> = [3, 'r', 32, 3, 'a', 18, 2, 2, 'x', 2, 'y', 2, 'b', 2, 'c']
const table_on_r: List<u8> = [3, 'r', 34, 7, 9, 3, 'a', 16, 2, 'x', 2, 'y', 2, 'b', 2, 'c']

const everything: List<u8> = [
  3, 'r', 37, 13, 9, 0, 11, 0, 3, 'a', 19, 4, 2, 2, 'x', 2, 'y', 2, 'b', 2, 'c',
]

fn value_at(bytes: [u8], path: [Int]) -> Text? { (try open(bytes).find(path)).value().utf8_lossy() }
fn steps_to(bytes: [u8], path: [Int]) -> Size? { (try open(bytes).find(path)).steps }

test "each path gives its value, whichever shortcuts there are" {
  bytes = each(plain, length_on_a, table_on_a, table_on_r, everything)
  expect value_at(bytes, []) == "r" and open(bytes).child_count() == 3
  expect value_at(bytes, [0]) == "a"
  expect value_at(bytes, [0, 0]) == "x"
  expect value_at(bytes, [0, 1]) == "y"
  expect value_at(bytes, [1]) == "b"
  expect value_at(bytes, [2]) == "c"
  for path in [[3], [-1], [Int.max_value()], [Int.min_value()]] {
    expect value_at(bytes, path) is none
  }

  expect value_at(bytes, [1, 0]) is none and value_at(bytes, [0, 2]) is none
}

test "a step is a header that's read" {
  expect steps_to(plain, [2]) == 6          // r a x y b c
  expect steps_to(length_on_a, [2]) == 4    // r a b c
  expect steps_to(table_on_a, [2]) == 5     // r a y b c
  expect steps_to(table_on_r, [2]) == 2     // r c
  expect steps_to(table_on_a, [0, 1]) == 3  // r a y
}

test "a tree that's cut short anywhere fails on the way to its last node" {
  bytes = each(plain, length_on_a, table_on_a, table_on_r, everything)
  for size in 0..bytes.size { expect value_at(bytes[..size], [2]) fails Damaged { .. } }
}

test "bytes after the root's last descendant are ignored" {
  intact = each(plain, length_on_a, table_on_a, table_on_r, everything)
  bytes = intact + List.filled(each(1, 40), u8(each(0, 1, 2, 255)))
  expect value_at(bytes, [2]) == "c" and steps_to(bytes, [2]) == steps_to(intact, [2])
  expect value_at(bytes, [3]) is none and value_at(bytes, [2, 0]) is none
  expect count_nodes(bytes) == 6
  expect value_at([2, 'r', 2, 'x'], []) == "r" and value_at([2, 'r', 2, 'x'], [0]) is none
}

test "a number that points outside the bytes is refused" {
  expect value_at([4, 'r'], []) fails Damaged { offset: 0 }  // The value's size.
  expect value_at([1, 32, 0, 0], []) fails Damaged { offset: 0 }  // The number of children.
  expect value_at([1, 16, 1, 1, 9, 0, 0], [1]) fails Damaged { offset: 2 }  // A length.
  expect value_at([1, 18, 9, 0, 0], [1]) fails Damaged { offset: 2 }  // A table's entry.

  largest: List<u8> = List.filled(9, u8(0xff)) + [1]
  expect value_at(largest, []) fails Damaged { offset: 0 }
  expect value_at([1] + largest, []) fails Damaged { offset: 0 }
  expect value_at([1, 1] + largest + [0], []) fails Damaged { offset: 0 }
  expect "{Damaged { offset: 2 }}" == "the packed tree is damaged or cut short at byte 2"
}

fn count_nodes(bytes: [u8]) -> Int { count_from(open(bytes)) }

// Returns how many nodes there are from this one down.
fn count_from(from_node: Cursor) -> Int {
  var count = 1
  from_node.each_child((_, child) => count += count_from(child))
  count
}

// Walks all that each_child can reach, carrying on past damage, and expects to meet no node twice.
// Returns how many it met.
fn salvage(bytes: [u8]) -> Int {
  var met = Set<Int>()
  salvage_from(open(bytes) catch _ { return 0 }, edit met)
  met.size
}

fn salvage_from(from_node: Cursor, edit met: Set<Int>) {
  expect not met.has(from_node.node.value_start)
  met.add(from_node.node.value_start)
  from_node.each_child((_, child) => salvage_from(child, edit met)) catch Damaged(_) {}
}

test "children that start at the same byte can't pass for a tree of 2^60 leaves" {
  var bytes = List<u8>()
  for _ in 0..60 { bytes.extend([1, 18, 0]) }
  bytes.push(0)
  expect value_at(bytes, [0]) fails Damaged { offset: 3 }
  expect count_nodes(bytes) fails Damaged { offset: 3 }
  expect salvage(bytes) == 1
}

// The same, but it asks `child` for each index, and so also tries the siblings after a damaged one.
fn salvage_by_index(bytes: [u8]) -> Int {
  var met = Set<Int>(), waiting = List<Cursor>()
  waiting.push(open(bytes) catch _ { return 0 })
  while waiting.pop() is some(parent) {
    expect not met.has(parent.node.value_start)
    met.add(parent.node.value_start)
    for index in 0..parent.child_count() {
      if (parent.child(index) catch Damaged(_) { none }) is some(child) { waiting.push(child) }
    }
  }

  met.size
}

test "a table that goes back on itself can't pass for a tree of 800 million nodes" {
  // At each level, the first and third of four children have the same bytes.
  var bytes: List<u8> = [0]
  for _ in 0..28 {
    end = u8(bytes.size)
    bytes = [1, 52, end, 0, 0, 0, end, 0] + bytes + [0]
  }

  expect bytes.size == 253 and salvage_by_index(bytes) <= bytes.size
}

test "a node can't reach past its end, into a later sibling" {
  // In each, the node at [0, 0] would be the leaf z, which is also a later child of the root.
  past_its_length: List<u8> = [1, 16, 1, 1, 0, 2, 'z']
  past_the_next_entry: List<u8> = [1, 18, 2, 1, 0, 2, 'z']
  expect value_at(past_its_length, [0, 0]) fails Damaged { offset: 5 }
  expect value_at(past_the_next_entry, [0, 0]) fails Damaged { offset: 3 }
  expect value_at(each(past_its_length, past_the_next_entry), [1]) == "z"

  // The table at [0] puts its second child after y, but its third at z, where a scan would go.
  past_the_last_entry: List<u8> = [1, 16, 1, 34, 6, 0, 3, 'z', 0, 0, 2, 'y']
  expect value_at(past_the_last_entry, [1]) == "y"
  expect value_at(past_the_last_entry, [0, 0]) fails Damaged { offset: 4 }
}

test "a walk of damaged bytes meets no node twice" (seed: u32) {
  var rng = random.new(seed)
  model = random_model(edit rng, rng.between(1, 60))
  var bytes = model.bytes(model.random_shortcuts(edit rng))
  expect salvage(bytes) == model.nodes.size and salvage_by_index(bytes) == model.nodes.size
  for _ in 0..30 {
    bytes[rng.below(bytes.size)] = u8(rng.below([4, 40, 256][rng.below(3)]))
    expect salvage(bytes) <= salvage_by_index(bytes) <= bytes.size
  }

  // These are nearly all headers, with short tables and lengths.
  for _ in 0..200 {
    soup =
      List.filled_by(40, _ => u8([0, 0, 1, 1, 1, 1, 2, 3, 6, 16, 17, 18, 18, 34][rng.below(14)]))
    expect salvage(soup) <= salvage_by_index(soup) <= soup.size
  }
}

test "no two children share a byte, whatever their table says" (entries: List<u8>) {
  offsets = entries.first_items(7).map(entry => entry % 8)
  bytes = [1, u8(offsets.size * 16 + 2)] + offsets + List.filled(8, u8(0))
  expect salvage_by_index(bytes) <= 9
}

test "each_child reaches every node, and passes a failure on" {
  bytes = each(plain, length_on_a, table_on_a, table_on_r, everything)
  expect count_nodes(bytes) == 6
  expect count_nodes(bytes[..bytes.size - 1]) fails Damaged { .. }
  expect open(bytes).each_child((_, _) => fail NoAnswer {}) fails NoAnswer {}
}

test "with any one byte changed, no lookup or walk meets more nodes than there are bytes" {
  intact = each(plain, length_on_a, table_on_a, table_on_r, everything)
  for at in 0..intact.size {
    for byte in 0..256 {
      var bytes = copy intact
      bytes[at] = u8(byte)
      expect salvage(bytes) <= bytes.size
      steps = steps_to(bytes, [2]) catch Damaged(_) { none }
      expect (steps else 0) <= bytes.size
    }
  }
}

// A node's value, child count and steps, or else the offset at which damage was noticed.
type Sight = node(List<u8>, Size, Size) | nothing | damage(Size)

// What the node at the end of a path looks like, and then each of its children.
fn sights(bytes: [u8], path: [Int]) -> List<Sight> {
  var seen = List<Sight>()
  {
    found = open(bytes).find(path) else return [:nothing]
    seen.push(:node(found.value(), found.child_count(), found.steps))
    found.each_child((_, next) => seen.push(:node(next.value(), next.child_count(), next.steps)))
  } catch Damaged(damage) {
    seen.push(:damage(damage.offset))
  }

  seen
}

fn plain_sights(bytes: [u8], path: [Int]) -> List<Sight> {
  var seen = List<Sight>()
  {
    found = plain_cursor.open(bytes).find(path) else return [:nothing]
    seen.push(:node(found.value(), found.child_count(), found.steps))
    found.each_child((_, next) => seen.push(:node(next.value(), next.child_count(), next.steps)))
  } catch Damaged(damage) {
    seen.push(:damage(damage.offset))
  }

  seen
}

test "whole, cut or damaged, a tree reads as it does with the plain cursor" (seed: u32) {
  var rng = random.new(seed)
  model = random_model(edit rng, rng.between(1, 60))
  var bytes = model.bytes(
    if rng.chance(0.5) { model.no_shortcuts() } else { model.random_shortcuts(edit rng) }
  )
  for _ in 0..12 {
    for node in model.nodes {
      expect sights(bytes, node.path) == plain_sights(bytes, node.path)
    }

    if bytes.is_empty() { break }
    if rng.chance(0.2) {
      bytes.truncate(bytes.size - 1 - rng.below(min(bytes.size, 12)))
    } else {
      bytes[rng.below(bytes.size)] = u8(rng.below(256))
    }
  }
}

test "every short header is passed over as the plain cursor does, however near the end it is" {
  set_time_limit(120s)
  second = each(0, 1, 2, 16, 17, 18, 112, 127, 128, 129, 255)
  for first in 0..256 {
    for filler in [0, 1, 16, 112, 128] {
      value_size = if first < 128 { first / 2 } else { (first - 128) / 2 + second % 128 * 64 }
      for spare in [0, 1, 2, 3, 8, 9, 10, 11, 12, 40] {
        bytes: List<u8> =
          [1, 16, u8(first), u8(second)] + List.filled(value_size + spare, u8(filler))
        expect sights(bytes, [1]) == plain_sights(bytes, [1])
      }
    }
  }
}
