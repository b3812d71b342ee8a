// Finds where a function of one number is highest, or where a test of one starts to hold.

pub data Point { at: F64, height: F64 }

const golden_section = 0.381966011250105

// These narrow a bracket by about 1e-9, past which a smooth top is flat to within rounding.
const climbing_steps = 44

// Returns the top of each hill that shows at the `knots`, which ascend. The function may return
// minus infinity where it isn't defined.
pub fn summits(knots: [F64], height_at: fn(F64) -> F64) -> List<Point> {
  claim every summit in result { summit.height > -F64.infinity() }

  points = knots.map(at => Point { at, height: height_at(at) })
  var found = List<Point>()
  for index, point in points {
    edge = Point { at: point.at, height: -F64.infinity() }
    left = points.get(index - 1) else edge
    right = points.get(index + 1) else edge
    if point.height > left.height and point.height >= right.height {
      found.push(climb(point, left.at, right.at, height_at))
    }
  }

  found
}

// Returns the height of the highest summit, or none if the function is defined at no knot.
pub fn highest(knots: [F64], height_at: fn(F64) -> F64) -> F64? {
  claim if result is some(height) { height > -F64.infinity() }

  summits(knots, height_at).map(summit => summit.height).max()
}

// A golden-section search. It only compares probes with the best point so far, and never with each
// other, so it can't get lost where the function isn't defined.
fn climb(start: Point, from: F64, to: F64, height_at: fn(F64) -> F64) -> Point {
  claim if start.height > -F64.infinity() { result.height >= start.height }

  var best = start, low = from, high = to
  for _ in 0..climbing_steps {
    far_end = if high - best.at > best.at - low { high } else { low }
    at = best.at + (far_end - best.at) * golden_section
    var other = Point { at, height: height_at(at) }
    if other.height > best.height { swap(edit best, edit other) }
    if other.at < best.at { low = other.at } else { high = other.at }
  }

  best
}

// A test that numbers pass from some point up. It's a trait and not a closure, because a proof
// can't tell that a lemma's closure is the same as the code's.
pub trait Goal { is_met_by(self, number: F64) -> Bool }

// Returns the lowest float from `least` up that meets the goal, or infinity if no finite one does.
//
// If rounding makes a goal waver, the float that's found still meets it, and a harder goal still
// never gets a lower one: two searches take the same steps until they part, and then it goes up.
pub fn lowest_meeting<G: Goal>(goal: G, least: F64 = -F64.infinity()) -> F64 {
  proved require not least.is_nan()

  claim result >= least
  claim result == F64.infinity() or goal.is_met_by(result)
  claim result == least or not goal.is_met_by(F64.from_ordered_bits(result.ordered_bits() - 1))

  F64.from_ordered_bits(bisect(goal, least.ordered_bits(), F64.infinity().ordered_bits()))
}

// Searches the floats from `low` to `high`, each of which is given by its `ordered_bits`.
fn bisect<G: Goal>(goal: G, low: u64, high: u64) -> u64 {
  require low <= high
  decreases high - low

  claim low <= result <= high
  claim result == high or goal.is_met_by(F64.from_ordered_bits(result))
  claim result == low or not goal.is_met_by(F64.from_ordered_bits(result - 1))

  if low == high { return low }
  middle = low + (high - low) / 2
  if goal.is_met_by(F64.from_ordered_bits(middle)) {
    bisect(goal, low, middle)
  } else {
    bisect(goal, middle + 1, high)
  }
}

pub proof fn harder_is_never_lower<G: Goal>(easier: G, harder: G, least: F64) {
  require not least.is_nan()
  require every number: F64 {
    if harder.is_met_by(number) { easier.is_met_by(number) }
  }

  claim lowest_meeting(easier, least) <= lowest_meeting(harder, least)

  bisection_keeps_order(easier, harder, least.ordered_bits(), F64.infinity().ordered_bits())
}

proof fn bisection_keeps_order<G: Goal>(easier: G, harder: G, low: u64, high: u64) {
  require low <= high
  require every number: F64 {
    if harder.is_met_by(number) { easier.is_met_by(number) }
  }

  decreases high - low

  claim bisect(easier, low, high) <= bisect(harder, low, high)

  if low < high {
    middle = low + (high - low) / 2
    bisection_keeps_order(easier, harder, low, middle)
    bisection_keeps_order(easier, harder, middle + 1, high)
  }
}
