// However many shortcuts are dropped, if the ceiling is still met then each branch keeps to its
// limit. So a shortcut whose branch would pass its limit without it is needed.
part of needs

spec fn keeps_to(node: Subtree, limit: Steps) -> Bool {
  node.steps_to_pass() <= limit.to_pass and node.worst_steps() <= limit.worst
}

// Whether it's the survey's tree, with no shortcut that the survey lacks.
spec fn has_fewer(fewer: Packing, survey: Survey) -> Bool {
  survey.is_right(fewer.tree)
    and fewer.outline == survey.outline
    and fewer.shortcuts.size == survey.shortcuts.size
    and every b, own in fewer.shortcuts { own.is_within(survey.shortcuts[b]) }
}

spec fn is_candidate(fewer: Packing, survey: Survey, ceiling: Int) -> Bool {
  has_fewer(fewer, survey) and fewer.branch(0).worst_steps() <= ceiling
}

pub spec fn are_limits(all: [Steps], survey: Survey, ceiling: Int) -> Bool {
  every fewer: Packing {
    if is_candidate(fewer, survey, ceiling) {
      every b, limit in all { keeps_to(fewer.branch(b), limit) }
    }
  }
}

// Whether each of a branch's shortcuts is wanted, or some path would pass the ceiling without it.
pub spec fn is_trim_at(packing: Packing, b: Int, wanted: [Shortcuts], ceiling: Int) -> Bool {
  (own, used) = (packing.shortcuts.get(b) else Shortcuts {}, wanted.get(b) else Shortcuts {})
  (not own.has_length
      or used.has_length
      or packing.without(b, :length).branch(0).worst_steps() > ceiling)
    and (not own.has_table
      or used.has_table
      or packing.without(b, :table).branch(0).worst_steps() > ceiling)
}

spec fn passing(nodes: [Subtree]) -> Int { nodes.sum(node => node.steps_to_pass()) }

// Whether these are the steps of the children before this index, and of those from it on.
spec fn is_split(top: Subtree, index: Int, earlier: Int, later: Steps) -> Bool {
  0 <= index <= top.children.size
    and earlier == passing(top.children[..index])
    and later.are_of_row(top.children[index..])
}

// Whether the children before and after this one take at least these steps.
spec fn is_between(top: Subtree, index: Int, earlier: Int, later: Steps) -> Bool {
  0 <= index < top.children.size
    and earlier <= passing(top.children[..index])
    and later.to_pass <= passing(top.children[index + 1..])
    and later.worst <= worst_among(top.children[index + 1..], false)
    and (later.to_pass > 0 or index + 1 == top.children.size)
}

proof fn child_takes_its_share(top: Subtree, index: Int) {
  require 0 <= index < top.children.size

  (child, before, after) = (top.children[index], top.children[..index], top.children[index + 1..])
  claim passing(before) >= 0,
    passing(top.children) == passing(before) + child.steps_to_pass() + passing(after)
  claim child.steps_to_pass()
    <= child.worst_steps()
    <= top.worst_steps() - 1 - top.steps_before(index)
  claim top.shortcuts.has_table
    or 1 + passing(before) + child.steps_to_pass() + worst_among(after, false) <= top.worst_steps()

  passing_is_no_worse(child)
}

spec fn are_no_quicker(slow: [Subtree], quick: [Subtree]) -> Bool {
  slow.size == quick.size and every k, node in slow {
    node.steps_to_pass() >= quick[k].steps_to_pass()
      and node.worst_steps() >= quick[k].worst_steps()
  }
}

proof fn row_is_no_quicker(slow: [Subtree], quick: [Subtree]) {
  require are_no_quicker(slow, quick)
  decreases slow.size

  claim passing(slow) >= passing(quick) >= quick.size
  claim quick.size == 0 or passing(quick) >= quick[quick.size - 1].steps_to_pass()
  claim worst_among(slow, false) >= worst_among(quick, false) >= worst_among(quick, true)
  claim worst_among(slow, true) >= worst_among(quick, true)

  if slow.size > 0 { row_is_no_quicker(slow[1..], quick[1..]) }
}

proof fn children_are_no_quicker(fewer: Packing, survey: Survey, b: Int) {
  require has_fewer(fewer, survey), 0 <= b < survey.shortcuts.size
  decreases survey.shortcuts.size - b

  (slow, quick) = (fewer.branch(b), survey.packing(fewer.tree).branch(b))
  claim are_no_quicker(slow.children, quick.children)
  claim slow.shortcuts == fewer.shortcuts[b], quick.shortcuts == survey.shortcuts[b]

  fewer.branch_is(b)
  survey.packing(fewer.tree).branch_is(b)
  prove every k, node in slow.children {
    node.steps_to_pass() >= quick.children[k].steps_to_pass()
      and node.worst_steps() >= quick.children[k].worst_steps()
  } by {
    survey.child_is(fewer.tree, b, k)
    fewer.node_is(survey.outline.branches[b].first_child + k)
    c = survey.outline.nodes[survey.outline.branches[b].first_child + k].branch
    if c != 0 { children_are_no_quicker(fewer, survey, c) }
  }
}

proof fn stays_between(
  fewer: Packing,
  survey: Survey,
  b: Int,
  index: Int,
  earlier: Int,
  later: Steps,
) {
  quick = survey.packing(fewer.tree).branch(b)

  require has_fewer(fewer, survey), 0 <= b < survey.shortcuts.size, 0 <= index < quick.children.size
  require earlier == passing(quick.children[..index]), later.are_of_row(quick.children[index + 1..])

  slow = fewer.branch(b)
  claim is_between(slow, index, earlier, later), slow.shortcuts.is_within(survey.shortcuts[b])
  claim if survey.outline.nodes.get(survey.outline.branches[b].first_child + index) is some(node)
      and node.branch != 0 {
    slow.children[index] == fewer.branch(node.branch)
  }

  fewer.branch_is(b)
  children_are_no_quicker(fewer, survey, b)
  row_is_no_quicker(slow.children[index + 1..], quick.children[index + 1..])
}

proof fn no_branch_is_worse(packing: Packing, b: Int) {
  require packing.is_valid(), 0 <= b < packing.outline.branches.size
  decreases b

  claim packing.branch(b).steps_to_pass()
    <= packing.branch(b).worst_steps()
    <= packing.branch(0).worst_steps()

  passing_is_no_worse(packing.branch(b))
  packing.outline.has_order(packing.tree)
  if b > 0 {
    parent = packing.outline.branches[b].parent
    no_branch_is_worse(packing, parent)
    packing.branch_is(parent)
    child_takes_its_share(
      packing.branch(parent),
      Int(packing.outline.branches[b].node) - packing.outline.branches[parent].first_child,
    )
  }
}

proof fn the_ceiling_is_a_limit(all: [Steps], survey: Survey, ceiling: Int) {
  require all.size == survey.shortcuts.size,
    every limit in all { limit.to_pass == ceiling == limit.worst }

  claim are_limits(all, survey, ceiling)

  prove every fewer: Packing, b: Int {
    if is_candidate(fewer, survey, ceiling) and 0 <= b < all.size {
      keeps_to(fewer.branch(b), all[b])
    }
  } by {
    no_branch_is_worse(fewer, b)
  }
}

// If the ceiling is met without a shortcut, the steps that the survey gives for that are within the
// branch's limit.
proof fn without_it(
  survey: Survey,
  tree: Tree,
  all: [Steps],
  ceiling: Int,
  b: Int,
  kind: ShortcutKind,
) {
  require survey.is_right(tree),
    0 <= b < all.size == survey.shortcuts.size,
    are_limits(all, survey, ceiling)

  (fewer, own, children) =
    (survey.packing(tree).without(b, kind), survey.shortcuts[b].excluding(kind), survey.children[b])
  claim if fewer.branch(0).worst_steps() <= ceiling {
    1 + (if own.has_table { children.worst_alone } else { children.row.worst }) <= all[b].worst
      and 1
          + (if own.has_length {
            0
          } else if own.has_table {
            children.last_to_pass
          } else {
            children.row.to_pass
          })
        <= all[b].to_pass
  }

  children_are_no_quicker(fewer, survey, b)
  row_is_no_quicker(fewer.branch(b).children, survey.packing(tree).branch(b).children)
  prove if is_candidate(fewer, survey, ceiling) { keeps_to(fewer.branch(b), all[b]) }
}
