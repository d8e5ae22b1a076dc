// Searches for a cheap set of shortcuts that meets a ceiling, without regard to any samples.
//
// It goes up from the leaves, and makes a menu for each branch, and for each row of siblings that
// starts with a branch and runs to the last. Then it goes down from the root, and gives each of
// those the cheapest choice that's within its limit.
//
// A menu can't keep every choice, and on the way up it doesn't know which will be wanted. So the
// search is made again, keeping more of the choices that are near its last answer.
import ./format { Shortcuts }
import ./menu { Bounds, Choice, cheapest, delay, in_a_row, nothing, tidy }
import ./needs { limits, trim }
import ./sizes { Extent, Widths }
import ./tree { Branch, Outline, is_last_child }
import ./worst { Steps, Survey, leaf, never_passed, tables_everywhere }

// Joining two menus takes the product of their sizes, and longer ones save only a percent or so.
const usual_longest_menu = 48

// A tree has about as many long menus as branches. They share this many choices, but too few in a
// menu would lose track of the best, so each has at least the other number.
const shared_choices = 8_000_000
const shortest_share = 16

// A third search is only made if the second saved more than one byte in this many.
const most_searches = 3
const worthwhile_share = 50

// Where a menu is among the choices.
type Place { start: Int = 0, end: Int = 0 }

// Each list but `choices` has an item for each branch.
type Search {
  branches: [Branch],
  // With no shortcuts.
  extents: [Extent],
  // The limit on a branch's worst steps with no shortcuts in the tree, and with tables everywhere.
  lowest_limit: List<Int>,
  highest_limit: List<Int>,
  // Its limit in the last search's answer, and about what that cost, if there's been a search.
  expected_limit: List<Int>,
  known_price: Int? = none,
  longest_menu: Int,
  choices: List<Choice> = [],
  // A branch's own menu leaves out its length, which is its row's to choose.
  own_menus: List<Place>,
  // The row that starts with a branch's first branch has none, since it's part of the branch's own.
  row_menus: List<Place>,
}

// Returns shortcuts that meet the ceiling, each of which it needs. The ceiling can't be too low,
// and the extents are those with no shortcuts.
internal fn meet(
  outline: Outline,
  extents: [Extent],
  ceiling: Int,
  longest_menu: Int = usual_longest_menu,
) -> List<Shortcuts> {
  claim result.size == outline.branches.size

  bare = List.filled(outline.branches.size, Shortcuts {})
  lowest_limit = worst_limits(outline, bare, ceiling)
  var search = Search {
    branches: outline.branches,
    extents,
    expected_limit: copy lowest_limit,
    lowest_limit,
    highest_limit: worst_limits(outline, tables_everywhere(outline), ceiling),
    longest_menu: min(longest_menu, max(shared_choices / bare.size, shortest_share)),
    own_menus: List.filled(bare.size, Place {}),
    row_menus: List.filled(bare.size, Place {}),
  }

  var best = copy bare
  for _ in 0..most_searches {
    price = search.make_menus(ceiling)

    // The first search has no price to beat, so it's always kept, and always followed by a second.
    if search.known_price is some(known) and price >= known { break }
    best = trim(Survey(outline, search.choose(ceiling)), bare, ceiling)
    if search.known_price is some(known) and known - price <= known / worthwhile_share { break }
    (search.expected_limit, search.known_price) = (worst_limits(outline, best, ceiling), price)
  }

  best
}

// The limit on each branch's worst steps, if the tree has these shortcuts.
fn worst_limits(outline: Outline, shortcuts: [Shortcuts], ceiling: Int) -> List<Int> {
  limits(Survey(outline, shortcuts), ceiling).map(limit => limit.worst)
}

fn Search.menu(self, place: Place) -> [Choice] { @choices[place.start..place.end] }

fn Search.store(edit self, menu: [Choice]) -> Place {
  @choices.extend(menu)
  Place { start: @choices.size - menu.size, end: @choices.size }
}

// Returns the price of the root's cheapest choice that meets the ceiling.
fn Search.make_menus(edit self, ceiling: Int) -> Int {
  @choices.clear()
  for at in reverse 0..@branches.size { @add_menus(at) }
  cheapest(@menu(@own_menus[0]), never_passed(ceiling)).bytes
}

// Makes a branch's menu, and those of the rows among its children.
fn Search.add_menus(edit self, at: Int) {
  bounds = @bounds(at)
  var menu = @add_row_menus(at, bounds)
  if @branches[at].child_count > 1 { menu.append(@with_table(at, bounds)) }
  tidy(edit menu, bounds)
  @own_menus[at] = @store(menu)
}

fn Search.bounds(self, at: Int) -> Bounds {
  Bounds {
    lowest_limit: @lowest_limit[at],
    highest_limit: @highest_limit[at],
    expected_limit: @expected_limit[at],
    known_price: @known_price,
    length_price: @extents[at].widths().length,
    most_choices: @longest_menu,
  }
}

// Builds up the row of a branch's children from the last to the first, and stores the menu of each
// shorter row on the way. The whole row gives the branch's choices with no table, which it returns.
fn Search.add_row_menus(edit self, at: Int, bounds: Bounds) -> List<Choice> {
  branch = @branches[at]
  var row = nothing(), row_start = branch.children_end()
  for child in reverse Int(branch.first_branch)..Int(branch.branches_end) {
    node = Int(@branches[child].node)
    delay(edit row, row_start - node - 1)
    row = in_a_row(@as_first(child), row)
    row_start = node
    if child == branch.first_branch { break }

    // Each earlier sibling takes at least a step.
    highest_limit = @highest_limit[child] - (node - branch.first_child)
    tidy(edit row, Bounds {
      ..bounds,
      lowest_limit: @lowest_limit[child],
      highest_limit,
      expected_limit: @expected_limit[child],
    })

    @row_menus[child] = @store(row)
  }

  delay(edit row, 1 + row_start - branch.first_child)
  row
}

// A branch's choices, with and without a length.
fn Search.as_first(self, at: Int) -> List<Choice> {
  own_menu = @menu(@own_menus[at])
  var menu = List<Choice>(), least_with_length = Int.max_value()
  menu.reserve(2 * own_menu.size)
  for own in own_menu {
    menu.push(Choice { steps: own.steps, bytes: own.bytes, first_to_pass: u32(own.steps.to_pass) })

    // With a length they're all as quick to pass, so one with more worst steps has to be cheaper.
    bytes = own.bytes + @widths(at, own.bytes - @table_size(at, own.table_width)).length
    if bytes >= least_with_length { continue }
    least_with_length = bytes
    menu.push(Choice { steps: Steps { ..own.steps, to_pass: 1 }, bytes, first_to_pass: 1 })
  }

  menu
}

// A branch's choices with a table. The children before the last are then like a row that takes no
// steps to pass.
fn Search.with_table(self, at: Int, bounds: Bounds) -> List<Choice> {
  branch = @branches[at]
  var early = nothing(), last: List<Choice> = [Choice { steps: leaf }]
  for child in branch.first_branch..branch.branches_end {
    if is_last_child(@branches, child) {
      last = @as_first(child)
      break
    }

    jumped = @menu(@own_menus[child])
      .map(own => Choice { ..own, steps: Steps { ..own.steps, to_pass: 0 } })
    early = in_a_row(jumped, early)
    tidy(edit early, Bounds {
      ..bounds,
      lowest_limit: bounds.lowest_limit - 1,
      expected_limit: bounds.expected_limit - 1,
    })
  }

  for edit choice in early {
    choice.table_width = @widths(at, choice.bytes).table
    choice.bytes += @table_size(at, choice.table_width)
  }

  var menu = in_a_row(early, last)
  delay(edit menu, 1)
  menu
}

// The widths of a branch's numbers, if the children that they measure have grown by this much.
fn Search.widths(self, at: Int, growth: Int) -> Widths {
  var extent = @extents[at]
  extent.grow(growth, is_last: false)
  extent.widths()
}

fn Search.table_size(self, at: Int, width: u8) -> Int {
  (Int(@branches[at].child_count) - 1) * width
}

// Each branch is handed a limit by its parent. Only a length meets a limit of one step to pass it.
fn Search.choose(self, ceiling: Int) -> List<Shortcuts> {
  claim result.size == @branches.size

  var shortcuts = List<Shortcuts>(), handed = List.filled(@branches.size, never_passed(ceiling))
  for at, branch in @branches {
    has_length = handed[at].to_pass == 1
    limit = if has_length { never_passed(handed[at].worst) } else { handed[at] }
    own = cheapest(@menu(@own_menus[at]), limit)
    shortcuts.push(Shortcuts { has_length, has_table: own.table_width > 0 })
    if own.table_width == 0 {
      @hand_along_row(branch, own, limit.less(1), edit handed)
      continue
    }

    for child in branch.first_branch..branch.branches_end {
      handed[child] = never_passed(limit.worst - 1)
      if is_last_child(@branches, child) { handed[child].to_pass = own.steps.to_pass - 1 }
    }
  }

  shortcuts
}

// Shares a limit among the children of a branch that has no table.
fn Search.hand_along_row(self, branch: Branch, own: Choice, limit: Steps, edit handed: [Steps]) {
  var left = limit, row_start = Int(branch.first_child)
  for child in branch.first_branch..branch.branches_end {
    node = Int(@branches[child].node)
    left = left.less(node - row_start)
    row = if child == branch.first_branch { own } else { cheapest(@menu(@row_menus[child]), left) }
    to_pass = Int(row.first_to_pass)
    handed[child] = Steps { ..left, to_pass }
    left = left.less(to_pass)
    row_start = node + 1
  }
}
