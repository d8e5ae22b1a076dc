// The tree that a caller builds, and the outline of it that packing works on. Both are flat lists,
// so nothing recurses, and a tree can be as deep as memory allows.
part proofs/outline, proofs/packing, proofs/listing

import ./format { ShortcutKind, Shortcuts }
import ./sizes { Extent, cost, head_size, leaf_size, shape_size, subtree_measures }
import ./subtree { Subtree, child_layout, varint }

// Names a node. Use it only with the tree that it came from.
pub type NodeId = index of Tree.entries

pub data Shortcut { node: NodeId, kind: ShortcutKind }

// A node's value starts where the one before it ends. Siblings are linked in a ring, so the one
// after the last is the first. The root is nobody's child, so 0 means none.
type Entry { value_end: Size, last_child: u32 = 0, next_sibling: u32 = 0 }

// `branch_count` counts the root, and each other node that has children.
pub type Tree {
  entries: List<Entry>,
  values: List<u8>,
  branch_count: Size = 1,
  families: ProofOnly<List<Family>>,
} where entries.size > 0
  claim is_linked(@entries, @families), has_values(@entries, @values.size)

// A node's children in order, its parent, and its index among that parent's children.
spec data Family { children: List<Int>, parent: Int, index: Int }

// Whether the rings agree with the families.
spec fn is_linked(entries: [Entry], families: [Family]) -> Bool {
  opaque

  families.size == entries.size
    and (every id in 0..entries.size {
      entries[id].last_child == (families[id].children.last() else 0)
    })
    and every id in 0..entries.size {
      children = families[id].children
      every index, child in children {
        id < child < entries.size
          and families[child].parent == id
          and families[child].index == index
          and entries[child].next_sibling
            == children[if index + 1 == children.size { 0 } else { index + 1 }]
      }
    }
}

spec fn has_values(entries: [Entry], values_size: Int) -> Bool {
  entries.last()?.value_end == values_size and every id in 0..entries.size {
    entries[id].value_end <= values_size
      and (id == 0 or entries[id - 1].value_end <= entries[id].value_end)
  }
}

// Nodes are numbered as they're added, and the root is 0.
internal spec fn Tree.node_count(self) -> Int { @entries.size }

internal spec fn Tree.children_of(self, id: Int) -> List<Int> {
  claim every child in result { id < child < @node_count() }

  if 0 <= id < @families.size { @families[id].children } else { [] }
}

internal spec fn Tree.value_of(self, id: Int) -> List<u8> {
  if not 0 <= id < @entries.size { return [] }
  @values[(if id == 0 { 0 } else { @entries[id - 1].value_end })..@entries[id].value_end]
}

// The node that a path leads to from this one.
internal spec fn Tree.node_at(self, path: [Int], id: Int) -> Int? {
  decreases path.size

  index = path.first() else return id
  @node_at(path[1..], try @children_of(id).get(index))
}

// A node and its descendants, with those of the shortcuts that are theirs.
internal spec fn Tree.subtree(self, shortcuts: [Shortcut], id: Int) -> Subtree {
  opaque

  decreases (max(@node_count() - id, 0), @children_of(id).size + 1)

  Subtree {
    value: @value_of(id),
    shortcuts: shortcuts_at(shortcuts, id),
    children: @subtrees(shortcuts, id, @children_of(id).size),
  }
}

// The same for each of a node's first children.
spec fn Tree.subtrees(self, shortcuts: [Shortcut], id: Int, count: Int) -> List<Subtree> {
  decreases (max(@node_count() - id, 0), max(count, 0))

  last = @children_of(id).get(count - 1) else return []
  @subtrees(shortcuts, id, count - 1) + [@subtree(shortcuts, last)]
}

// Whether the lookups would take more steps without this one of the shortcuts.
internal spec fn Tree.needs(
  self,
  shortcuts: [Shortcut],
  dropped: Shortcut,
  lookups: [List<Int>],
) -> Bool {
  others = shortcuts.filter(shortcut => shortcut != dropped)
  @subtree(others, 0).total_steps(lookups) > @subtree(shortcuts, 0).total_steps(lookups)
}

// The same, or else some path would pass the ceiling.
internal spec fn Tree.needs_under(
  self,
  ceiling: Int,
  shortcuts: [Shortcut],
  dropped: Shortcut,
  lookups: [List<Int>],
) -> Bool {
  others = shortcuts.filter(shortcut => shortcut != dropped)
  @needs(shortcuts, dropped, lookups) or @subtree(others, 0).worst_steps() > ceiling
}

spec fn shortcuts_at(shortcuts: [Shortcut], id: Int) -> Shortcuts {
  Shortcuts {
    has_length: is_listed(shortcuts, id, :length),
    has_table: is_listed(shortcuts, id, :table),
  }
}

spec fn is_listed(shortcuts: [Shortcut], id: Int, kind: ShortcutKind) -> Bool {
  shortcuts.any(shortcut => Int(shortcut.node) == id and shortcut.kind == kind)
}

pub fn Tree.new(root_value: [u8]) -> Tree {
  claim result.node_count() == 1, result.value_of(0) == root_value, result.children_of(0).is_empty()

  Tree {
    entries: [Entry { value_end: root_value.size }],
    values: copy root_value,
    families: proof_only([Family { children: [], parent: 0, index: 0 }]),
  }
}

pub fn Tree.root(self) -> NodeId {
  claim Int(result) == 0

  NodeId.at(@entries, 0)
}

// Adds a node after the children that `parent` already has.
pub fn Tree.add(edit self, parent: NodeId, value: [u8]) -> ignorable NodeId {
  require Int(parent) < @entries.size

  claim Int(result) == (old self).node_count(), @node_count() == Int(result) + 1
  claim @value_of(Int(result)) == value, @children_of(Int(result)).is_empty()
  claim @children_of(Int(parent)) == (old self).children_of(Int(parent)) + [Int(result)]
  claim every id in 0..Int(result) {
    @value_of(id) == (old self).value_of(id)
      and (id == Int(parent) or @children_of(id) == (old self).children_of(id))
  }

  added = u32(@entries.size)
  @families = proof_only(with_child(@families, Int(parent)))
  @values.extend(value)
  @entries.push(Entry { value_end: @values.size, next_sibling: added })

  // The parent is often out of the cache, and a branch would have to wait for it. So a first child
  // is linked like any other, but to itself.
  last = replace(edit @entries[parent].last_child, added)
  elder = if last == 0 { added } else { last }
  @entries[added].next_sibling = replace(edit @entries[elder].next_sibling, added)
  @branch_count += Int((last == 0) & (Int(parent) != 0))
  NodeId.at(@entries, added)
}

spec fn with_child(families: [Family], parent: Int) -> List<Family> {
  require 0 <= parent < families.size

  family = families[parent]
  families.with_item_at(parent, Family { ..family, children: family.children + [families.size] })
    + [Family { children: [], parent, index: family.children.size }]
}

pub fn Tree.value(self, node: NodeId) -> [u8] {
  claim result == @value_of(Int(node))

  @values[@value_start(Int(node))..@entries[node].value_end]
}

fn Tree.value_start(self, entry: Int) -> Size {
  if entry == 0 { 0 } else { @entries[entry - 1].value_end }
}

internal inline fn Tree.prefetch_entry(self, node: NodeId) {
  @entries.prefetch(Int(node) - 1)
  @entries.prefetch(Int(node))
}

// Asks for the start of a value. The processor finds the rest of a long one by itself.
internal inline fn Tree.prefetch_value(self, node: NodeId) {
  start = @value_start(Int(node))
  for line in 0..4 { @values.prefetch(start + 64 * line) }
}

// `branch` is the node's position among the branches. It's 0 for a leaf, as well as for the root.
pub data Node { id: NodeId, branch: u32 }

// A node that has children, or the root. Only these can have shortcuts.
pub data Branch {
  // Positions among the nodes.
  node: u32,
  first_child: u32 = 0,
  child_count: u32 = 0,
  // Positions among the branches. The children that are branches run from `first_branch` up to
  // `branches_end`. The root is its own parent.
  parent: u32,
  first_branch: u32 = 0,
  branches_end: u32 = 0,
}

pub fn Branch.children_end(self) -> Int { Int(@first_child) + @child_count }

// Lists a tree's nodes level by level, and its branches likewise. So the root is at 0, a parent
// comes before its children, and siblings are side by side. Most nodes are leaves, which planning
// never has to visit.
pub data Outline { nodes: List<Node>, branches: List<Branch> }

pub fn Outline.id_of(self, branch: Int) -> NodeId { @nodes[@branches[branch].node].id }

// Lists the shortcuts that the branches have, level by level.
pub fn Outline.list(self, shortcuts: [Shortcuts]) -> List<Shortcut> {
  claim result == @listing(shortcuts, shortcuts.size)

  var listed = List<Shortcut>()
  for at, chosen in shortcuts {
    if chosen.has_length { listed.push(Shortcut { node: @id_of(at), kind: :length }) }
    if chosen.has_table { listed.push(Shortcut { node: @id_of(at), kind: :table }) }
  }

  listed
}

// Whether a branch, which isn't the root, is the last of all its siblings.
pub fn is_last_child(branches: [Branch], at: Int) -> Bool {
  Int(branches[at].node) + 1 == branches[branches[at].parent].children_end()
}

// How many branches ahead the outline asks for the entries of their children.
const read_ahead = 16

// Returns the outline, and each branch's extent with no shortcuts.
internal fn Tree.outline(self) -> (Outline, List<Extent>) {
  claim result.0.is_of(self), plain_packing(self, result.0).has_extents(result.1)

  var (outline, extents) = @list_nodes()
  spec plain = plain_packing(self, outline)
  branches = outline.branches[..]
  proof outline.has_order(self)
  for at in reverse 1..branches.size {
    invariant extents.size == branches.size
    invariant every b in 0..branches.size { plain.is_measured_from(extents[b], b, at) }

    proof {
      plain.measures(at)
      only_the_last(branches, at)
    }

    growth = shape_size(branches[at].child_count) + extents[at].children_size
    extents[branches[at].parent].grow(growth, is_last_child(branches, at))
  }

  prove every b in 0..branches.size { plain.is_extent(extents[b], b) } by { plain.measures(b) }
  (outline, extents)
}

// Returns the outline, and extents that count each child as if it were a leaf.
fn Tree.list_nodes(self) -> (Outline, List<Extent>) {
  claim result.0.is_of(self), result.1.size == result.0.branches.size
  claim every b, extent in result.1 { @is_leaf_extent(extent, Int(result.0.id_of(b))) }

  // Every child is stored as the next branch, and only kept if it is one, since that's too hard to
  // predict. So there's a spare place at the end.
  childless = Branch { node: 0, first_child: 1, parent: 0, first_branch: 1, branches_end: 1 }
  var nodes = List.filled(@entries.size, Node { id: @root(), branch: 0 })
  var branches = List.filled(@branch_count + 1, childless)
  var last_children = List.filled(@branch_count + 1, u32(0))
  var extents = List.filled(@branch_count, Extent {})
  var node_count = 1, branch_count = 1, parent = 0
  last_children[0] = @entries[0].last_child
  if last_children[0] == 0 {
    return (Outline { nodes: nodes[..1], branches: [childless] }, [Extent {}])
  }

  while parent < branch_count {
    invariant 0 <= parent <= branch_count <= branches.size,
      1 <= node_count <= nodes.size,
      1 <= branch_count,
      parent <= extents.size
    invariant @lists_nodes(nodes, branches, node_count, branch_count)
    invariant @lists_children(nodes, branches, parent, node_count, branch_count)
    invariant every b in 0..branch_count {
      last_children[b] != 0 and last_children[b] == @entries[nodes[branches[b].node].id].last_child
    }

    invariant every b in 0..parent { @is_leaf_extent(extents[b], Int(nodes[branches[b].node].id)) }

    if last_children.get(parent + read_ahead) is some(later) {
      // Siblings are often added one after another.
      for back in 0..3 { @entries.prefetch(Int(later) - 3 * back) }
    }

    last = last_children[parent]
    (first_child, first_branch) = (node_count, branch_count)
    spec id = Int(nodes[branches[parent].node].id)
    spec children = @children_of(id)
    spec old_nodes = nodes
    spec old_branches = branches
    var child = last, extent = Extent {}
    loop {
      spec done = node_count - first_child

      invariant 0 <= done < children.size,
        first_branch <= branch_count <= branches.size,
        node_count <= nodes.size
      invariant child == children[if done == 0 { children.size - 1 } else { done - 1 }]
      invariant every n in 0..first_child { nodes[n] == old_nodes[n] }
      invariant every b in 0..first_branch { branches[b] == old_branches[b] }
      invariant @lists_nodes(nodes, branches, node_count, branch_count)
      invariant @is_family(
        nodes, branches, parent, first_child, node_count, first_branch, branch_count,
      )

      invariant extent.children_size == @heads(id, done)

      child = @entries[child].next_sibling
      prove child == children[done]
      entry = @entries[child]
      is_branch = entry.last_child != 0
      nodes[node_count] = Node {
        id: NodeId.at(@entries, child),
        branch: u32(branch_count * Int(is_branch)),
      }

      branches[branch_count].node = u32(node_count)
      branches[branch_count].parent = u32(parent)
      last_children[branch_count] = entry.last_child
      node_count += 1
      branch_count += Int(is_branch)
      extent.last_offset = extent.children_size
      extent.children_size += leaf_size(entry.value_end - @entries[child - 1].value_end)
      prove @lists_nodes(nodes, branches, node_count, branch_count)
      prove @is_family(nodes, branches, parent, first_child, node_count, first_branch, branch_count)
      prove (child == last) == (done + 1 == children.size)
      if child == last { break }
    }

    prove @lists_children(nodes, branches, parent, first_child, first_branch)
    branches[parent].first_child = u32(first_child)
    branches[parent].child_count = u32(node_count - first_child)
    branches[parent].first_branch = u32(first_branch)
    branches[parent].branches_end = u32(branch_count)
    extents[parent] = extent
    parent += 1
  }

  nodes.truncate(node_count)
  branches.truncate(branch_count)
  extents.truncate(branch_count)
  (Outline { nodes, branches }, extents)
}
