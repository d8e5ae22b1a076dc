// Works out which shortcuts a ceiling needs.
//
// A branch's limit is the most steps that it may take, if the rest of the tree stays as it is and
// no lookup is to pass the ceiling. A shortcut is needed if its branch would pass that without it.
part proofs/limits

import ./format { ShortcutKind, Shortcuts }
import ./proofs/paths { child_is_no_worse, later_is_no_worse, passing_is_no_worse, row_from }
import ./subtree { Subtree, worst_among }
import ./tree { Packing, Tree }
import ./worst { Children, Steps, Survey, leaf, never_passed }

// A child's limit, given its parent's limit and shortcuts, the steps that it takes to scan the
// earlier children, and the row of the later ones.
fn child_limit(limit: Steps, own: Shortcuts, earlier: Int, later: Steps) -> Steps {
  claim every slow: Subtree, index: Int {
    if slow.shortcuts.is_within(own)
        and keeps_to(slow, limit)
        and is_between(slow, index, earlier, later) {
      keeps_to(slow.children[index], result)
    }
  } by {
    child_takes_its_share(slow, index)
  }

  spent = if own.has_table { 1 } else { 1 + earlier }
  worst = limit.worst - spent
  if own.has_table and later.to_pass > 0 { return never_passed(worst) }

  var to_pass = worst - later.worst
  if not own.has_length {
    to_pass = min(to_pass, limit.to_pass - spent - later.to_pass)
  }

  Steps { to_pass, worst }
}

// Returns each branch's limit.
internal fn limits(survey: Survey, ceiling: Int) -> List<Steps> {
  claim result.size == survey.shortcuts.size, are_limits(result, survey, ceiling)

  var all = List.filled(survey.shortcuts.size, never_passed(ceiling))
  proof the_ceiling_is_a_limit(all, survey, ceiling)
  for at, own in survey.shortcuts {
    invariant all.size == survey.shortcuts.size, are_limits(all, survey, ceiling)

    branch = survey.outline.branches[at]
    var earlier = survey.children[at].row.to_pass, later = Steps {}
    prove every tree: Tree {
      if survey.is_right(tree) {
        survey.packing(tree).branch(at).children.size == branch.child_count
      }
    } by {
      survey.packing(tree).branch_is(at)
    }

    for node in reverse Int(branch.first_child)..branch.children_end() {
      spec index = node - branch.first_child

      invariant every tree: Tree {
        if survey.is_right(tree) {
          is_split(survey.packing(tree).branch(at), index, earlier, later)
        }
      }

      child = survey.steps_of(node)
      prove every tree: Tree {
        if survey.is_right(tree) {
          top = survey.packing(tree).branch(at)
          index < top.children.size and child.are_of(top.children[index])
        }
      } by {
        survey.child_is(tree, at, index)
      }

      earlier -= child.to_pass
      below = survey.outline.nodes[node].branch
      if below != 0 {
        limit = child_limit(all[at], own, earlier, later)
        prove every fewer: Packing {
          if is_candidate(fewer, survey, ceiling) { keeps_to(fewer.branch(below), limit) }
        } by {
          stays_between(fewer, survey, at, index, earlier, later)
        }

        all[below] = limit
      }

      later = child.followed_by(later)
    }
  }

  all
}

// Drops those of a branch's shortcuts that aren't wanted, and that its limit can do without. A
// table tends to take more bytes, so it's tried first.
fn needed(children: Children, own: Shortcuts, wanted: Shortcuts, limit: Steps) -> Shortcuts {
  var kept = own
  no_table = Shortcuts { ..kept, has_table: false }
  if not wanted.has_table and children.under(no_table).is_within(limit) { kept = no_table }
  no_length = Shortcuts { ..kept, has_length: false }
  if not wanted.has_length and children.under(no_length).is_within(limit) { kept = no_length }
  kept
}

// A branch that's being trimmed. Its children from `node` on are done.
type Level { at: Int, limit: Steps, node: Int, earlier: Int, done: Children = Children {} }

// Drops shortcuts until each that's left is either wanted or needed. The survey has to meet the
// ceiling, and the result does too.
//
// Each one that's dropped lowers the limits of others. So this goes depth first, where it knows
// each branch's limit exactly when it gets there.
internal fn trim(survey: Survey, wanted: [Shortcuts], ceiling: Int) -> List<Shortcuts> {
  claim is_trimmed(result, survey.shortcuts, wanted)

  branches = survey.outline.branches[..]
  var kept = copy survey.shortcuts, above = List<Level>()
  var level = enter(survey, 0, never_passed(ceiling), wanted, edit kept)
  loop {
    if level.node == branches[level.at].first_child {
      steps = level.done.under(kept[level.at])
      level = above.pop() else return kept
      level.done.put_first(steps)
      continue
    }

    level.node -= 1
    level.earlier -= survey.steps_of(level.node).to_pass
    below = survey.outline.nodes[level.node].branch
    if below == 0 {
      level.done.put_first(leaf)
    } else {
      above.push(level)
      limit = child_limit(level.limit, kept[level.at], level.earlier, level.done.row)
      level = enter(survey, below, limit, wanted, edit kept)
    }
  }
}

// Whether only shortcuts that aren't wanted have been dropped.
pub spec fn is_trimmed(kept: [Shortcuts], all: [Shortcuts], wanted: [Shortcuts]) -> Bool {
  kept.size == all.size and every at, own in kept {
    used = wanted.get(at) else Shortcuts {}
    own.is_within(all[at]) and if used.is_within(all[at]) { used.is_within(own) }
  }
}

// Trims a branch's own shortcuts, before any of its descendants'.
inline fn enter(
  survey: Survey,
  at: Int,
  limit: Steps,
  wanted: [Shortcuts],
  edit kept: [Shortcuts],
) -> Level {
  children = survey.children[at]
  kept[at] = needed(children, kept[at], wanted[at], limit)
  node = survey.outline.branches[at].children_end()
  Level { at, limit, node, earlier: children.row.to_pass }
}

// Whether each shortcut is either wanted or needed.
internal fn is_trim(
  survey: Survey,
  wanted: [Shortcuts],
  ceiling: Int,
  tree: ProofOnly<Tree>,
) -> Bool {
  spec packing = survey.packing(tree)
  proved require survey.is_right(tree)
  claim if result {
    every at in 0..survey.shortcuts.size { is_trim_at(packing, at, wanted, ceiling) }
  }

  all = limits(survey, ceiling)
  for at, limit in all {
    invariant every b in 0..at { is_trim_at(packing, b, wanted, ceiling) }

    own = survey.shortcuts[at]
    if needed(survey.children[at], own, wanted[at], limit) != own { return false }
    proof {
      without_it(survey, tree, all, ceiling, at, :length)
      without_it(survey, tree, all, ceiling, at, :table)
    }
  }

  true
}
