// A menu lists the ways to give shortcuts to a part of the tree, which is either a branch or a row
// of siblings. They trade bytes against the part's worst steps, and against the steps to pass it.
part thinning

import ./worst { Steps }

pub data Choice {
  steps: Steps = Steps {},
  bytes: Int = 0,
  // For a branch, the width of its table's entries, or 0 if it has none.
  table_width: u8 = 0,
  // The steps to pass the first branch in a row, or among a branch's children if it has no table.
  // It's 1 if that one has a length.
  first_to_pass: u32 = 0,
}

// What a part's place in the tree says about the choices that are worth keeping.
pub data Bounds {
  // The limit on its worst steps is somewhere in this range.
  lowest_limit: Int,
  highest_limit: Int,
  // Where in that range it's likeliest to be.
  expected_limit: Int,
  // What an earlier search paid for the whole tree. If there was one, it gave the expected limit.
  known_price: Int?,
  // This many bytes buy a length that passes all of it.
  length_price: Int,
  // About how many choices there's time and memory for.
  most_choices: Int,
}

// The menu for a row that has no nodes.
pub fn nothing() -> List<Choice> { [Choice {}] }

pub fn cheapest(menu: [Choice], limit: Steps) -> Choice {
  var best: Choice? = none
  for choice in menu {
    if not choice.steps.is_within(limit) { continue }
    if best is some(found) and found.cost() <= choice.cost() { continue }
    best = choice
  }

  best else panic("a part is only given a limit that one of its choices meets")
}

fn Choice.cost(self) -> (Int, Int) { (@bytes, @steps.to_pass) }

// Each way to follow one part with another. The choices keep what they say about the first.
pub fn in_a_row(first: [Choice], later: [Choice]) -> List<Choice> {
  var menu = List<Choice>()
  menu.reserve(first.size * later.size)
  for front in first {
    for back in later {
      steps = front.steps.followed_by(back.steps)
      menu.push(Choice { ..front, steps, bytes: front.bytes + back.bytes })
    }
  }

  menu
}

// Accounts for some headers that are read before the part.
pub fn delay(edit menu: [Choice], headers: Int) {
  for edit choice in menu {
    choice.steps = Steps { to_pass: headers, worst: headers }.followed_by(choice.steps)
  }
}

// Puts a menu in order of worst steps, and drops each choice that can never be the best. If too
// many are left, it drops those that would be missed least. It always keeps one with the fewest
// worst steps, so a ceiling that could be met still can be.
pub fn tidy(edit menu: List<Choice>, bounds: Bounds) {
  menu.retain(choice => choice.steps.worst <= bounds.highest_limit)
  for edit choice in menu {
    choice.steps.worst = max(choice.steps.worst, bounds.lowest_limit)
  }

  if bounds.known_price is some(price) { drop_dearer(edit menu, price) }
  menu.sort_by_int(choice => choice.steps.worst)
  drop_beaten(edit menu, bounds.length_price)
  if menu.size > bounds.most_choices { thin(edit menu, bounds) }
}

fn drop_dearer(edit menu: List<Choice>, price: Int) {
  var fewest = Int.max_value()
  for choice in menu { fewest = min(fewest, choice.steps.worst) }
  menu.retain(choice => choice.bytes <= price or choice.steps.worst == fewest)
}

fn drop_beaten(edit menu: List<Choice>, length_price: Int) {
  var kept = 0
  for at in 0..menu.size {
    choice = menu[at]
    if is_beaten(choice, menu[..kept], length_price) { continue }

    // Choices with the same worst steps are in no order, so it may beat some that were kept.
    for other in reverse 0..kept {
      if menu[other].steps.worst < choice.steps.worst { break }
      if not choice.beats(menu[other], length_price) { continue }
      kept -= 1
      menu[other] = menu[kept]
    }

    menu[kept] = choice
    kept += 1
  }

  menu.truncate(kept)
}

// Whether it's as good as a choice that has no fewer worst steps, with or without a length.
fn Choice.beats(self, other: Choice, length_price: Int) -> Bool {
  saved = other.bytes - @bytes
  saved >= length_price or (saved >= 0 and @steps.to_pass <= other.steps.to_pass)
}

// The others are tidy, and have no more worst steps.
fn is_beaten(choice: Choice, others: [Choice], length_price: Int) -> Bool {
  for other in reverse others {
    if other.beats(choice, length_price) { return true }

    // Any earlier one that was as cheap as `choice` would have beaten this one.
    if other.bytes - choice.bytes >= length_price { break }
  }

  false
}
