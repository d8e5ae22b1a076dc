// Shortens a menu that has more choices than there's time and memory for.
//
// A deep or a wide tree thins the same line of choices hundreds of thousands of times. So a rule
// that loses a fraction of a byte each time can lose far more than the ceiling needs. Here each
// choice is judged by the bytes that a step is worth at its part of the menu. That rate changes
// slowly, so a line of choices keeps buying the same kind of shortcut, and keeps passing up the
// same kind.
part of menu

// The places that aren't given to bands. They're for the two ends, and for the expected limit.
const reserved_places = 4

// A choice is near a price if it's within about one part in this many.
const near_share = 32

// A choice as a point on the curve of bytes against worst steps.
type Point { at: Int, worst: F64, bytes: F64 }

// The menu is in order of worst steps, and has no beaten choices. It may be left a little longer
// than `most_choices`, by the corners of its curve.
fn thin(edit menu: List<Choice>, bounds: Bounds) {
  var is_kept = List.filled(menu.size, false)
  (is_kept[0], is_kept[menu.size - 1]) = (true, true)
  fitting = menu.partition_point(choice => choice.steps.worst <= bounds.expected_limit)
  keep_cheapest(menu[..fitting], bounds.length_price, edit is_kept)

  points = List.filled_by(menu.size, at => point(at, menu[at], bounds.length_price))
  hull = lower_hull(points)
  keep_corners(hull, edit is_kept)

  // A first search can only guess at the limit, so it covers cheap and dear choices alike.
  center = if bounds.known_price is none { 0 } else { menu[max(fitting - 1, 0)].bytes }
  keep_bargains(points, hull, bands(menu, center, bounds), edit is_kept)
  keep_nearest(fitting, bounds.most_choices, edit is_kept)

  var kept = 0
  for at in 0..menu.size {
    menu[kept] = menu[at]
    kept += Int(is_kept[at])
  }

  menu.truncate(kept)
}

// Keeps the cheapest choice, and any that's quicker to pass for less than a length would cost.
fn keep_cheapest(choices: [Choice], length_price: Int, edit is_kept: [Bool]) {
  var least = Int.max_value(), to_pass = Int.max_value()
  for choice in choices { least = min(least, choice.bytes) }
  for extra in 0..length_price {
    at = choices.find_last_where(choice => choice.bytes - least == extra) else continue
    if choices[at].steps.to_pass >= to_pass { continue }
    to_pass = choices[at].steps.to_pass
    is_kept[at] = true
  }
}

// A length falls due when passing a part takes its worst steps, so each choice is charged for how
// near it is to that. Otherwise a deep story would put off one length, and lose a step at every
// turn.
fn point(at: Int, choice: Choice, length_price: Int) -> Point {
  worst = F64(choice.steps.worst)
  due = F64(length_price) * F64(choice.steps.to_pass) / worst
  Point { at, worst, bytes: F64(choice.bytes) + due }
}

// How far a point is above the line through two others, times the steps between those.
fn Point.height_over(self, left: Point, right: Point) -> F64 {
  (@bytes - left.bytes) * (right.worst - left.worst)
    - (right.bytes - left.bytes) * (@worst - left.worst)
}

// The lower convex hull, whose slope is the rate in bytes for a step.
fn lower_hull(points: [Point]) -> List<Point> {
  var hull = List<Point>()
  hull.reserve(points.size)
  for next in points {
    while hull.size >= 2 and hull[hull.size - 1].height_over(hull[hull.size - 2], next) >= 0.0 {
      _ = hull.pop()
    }

    hull.push(next)
  }

  hull
}

// Keeps each choice where the rate passes a power of two. It has all the shortcuts that are better
// than that rate and none that are worse, and no later purchase could make up for losing it.
fn keep_corners(hull: [Point], edit is_kept: [Bool]) {
  var last_power = -1
  for at in 1..hull.size {
    (left, right) = (hull[at - 1], hull[at])
    rate = max(left.bytes - right.bytes, 0.0) / (right.worst - left.worst)

    // Rates such as 1 and 1/2 are common, so they're moved off the boundaries.
    power = rough_log(1.2 * rate) >> log_fraction_bits
    if replace(edit last_power, power) != power { is_kept[left.at] = true }
  }
}

// Numbers the choices by their bytes, in falling order. The bands are narrowest at `center`, and
// each is wider than the one before it by the same ratio.
fn bands(menu: [Choice], center: Int, bounds: Bounds) -> List<Int> {
  var bytes = min(menu[0].bytes, bounds.known_price else Int.max_value())
  top = spread(bytes, center)
  bottom = spread(min(bytes, menu[menu.size - 1].bytes), center)
  width = (top - bottom) / max(bounds.most_choices - reserved_places, 1) + 1
  menu.map(choice => {
    // One that's dearer than an earlier one is only quicker to pass, so it stays in that band.
    bytes = min(bytes, choice.bytes)
    (spread(bytes, center) - bottom) / width
  })
}

// Where some bytes are, on a scale that's even near the center and logarithmic further out.
fn spread(bytes: Int, center: Int) -> Int {
  distance = F64((bytes - center).abs()) / F64(1 + center / near_share)
  (bytes - center).sign() * rough_log(1.0 + distance)
}

const log_fraction_bits = 20

// About the logarithm to base 2, in fixed point. It's read from the bits, which is far quicker.
fn rough_log(number: F64) -> Int {
  Int(number.bits() >> (52 - log_fraction_bits)) - (1023 << log_fraction_bits)
}

// Keeps the best choice in each band, at the hull's rate across that band.
fn keep_bargains(points: [Point], hull: [Point], bands: [Int], edit is_kept: [Bool]) {
  var start = 0, before = 0, after = 0
  while start < points.size {
    var end = start + 1
    while end < points.size and bands[end] == bands[start] { end += 1 }
    while before + 1 < hull.size and hull[before + 1].at < start { before += 1 }
    while after + 1 < hull.size and hull[after].at < end { after += 1 }

    var best = start, lowest = F64.infinity()
    for at in start..end {
      height = points[at].height_over(hull[before], hull[after])
      if height < lowest { (best, lowest) = (at, height) }
    }

    is_kept[best] = true

    // After an empty band, the first choice is the last before a cliff, such as a large table.
    if start > 0 and bands[start - 1] > bands[start] + 1 { is_kept[start] = true }
    start = end
  }
}

// Gives any places that are left to the choices on either side of a position.
fn keep_nearest(position: Int, places: Int, edit is_kept: [Bool]) {
  var spare = places - is_kept.count(kept => kept)
  for distance in 0..is_kept.size {
    for at in [position + distance, position - 1 - distance] {
      if spare <= 0 { return }
      if 0 <= at < is_kept.size and not replace(edit is_kept[at], true) { spare -= 1 }
    }
  }
}
