// Finds where a function of one number is highest, or where a test of one starts to hold.

pub data Point { at: F64, height: F64 }

const golden_section = 0.381966011250105

// These narrow a bracket by about 1e-9, past which a smooth top is flat to within rounding.
const climbing_steps = 44

// Returns the top of each hill that shows at the `knots`, which ascend. The function may return
// minus infinity where it isn't defined.
pub fn summits(knots: [F64], height_at: fn(F64) -> F64) -> List<Point> {
  claim every summit in result { summit.height > -F64.infinity() }

  points = knots.map(at => Point { at, height: height_at(at) })
  var found = List<Point>()
  for index, point in points {
    edge = Point { at: point.at, height: -F64.infinity() }
    left = points.get(index - 1) else edge
    right = points.get(index + 1) else edge
    if point.height > left.height and point.height >= right.height {
      found.push(climb(point, left.at, right.at, height_at))
    }
  }

  found
}

// Returns the height of the highest summit, or none if the function is defined at no knot.
pub fn highest(knots: [F64], height_at: fn(F64) -> F64) -> F64? {
  claim if result is some(height) { height > -F64.infinity() }

  summits(knots, height_at).map(summit => summit.height).max()
}

// A golden-section search. It only compares probes with the best point so far, and never with each
// other, so it can't get lost where the function isn't defined.
fn climb(start: Point, from: F64, to: F64, height_at: fn(F64) -> F64) -> Point {
  claim if start.height > -F64.infinity() { result.height >= start.height }

  var best = start, low = from, high = to
  for _ in 0..climbing_steps {
    far_end = if high - best.at > best.at - low { high } else { low }
    at = best.at + (far_end - best.at) * golden_section
    var other = Point { at, height: height_at(at) }
    if other.height > best.height { swap(edit best, edit other) }
    if other.at < best.at { low = other.at } else { high = other.at }
  }

  best
}

// Returns the lowest float that's enough, or infinity if no finite one is. Every float above one
// that's enough has to be enough too.
pub fn lowest_where(is_enough: fn(F64) -> Bool) -> F64 {
  claim not result.is_nan()
  claim result == F64.infinity() or is_enough(result)
  claim result == -F64.infinity() or not is_enough(F64.from_ordered_bits(result.ordered_bits() - 1))

  var low = (-F64.infinity()).ordered_bits(), high = F64.infinity().ordered_bits()
  while low < high {
    invariant (-F64.infinity()).ordered_bits() <= low <= high <= F64.infinity().ordered_bits()
    invariant high == F64.infinity().ordered_bits() or is_enough(F64.from_ordered_bits(high))
    invariant low == (-F64.infinity()).ordered_bits()
      or not is_enough(F64.from_ordered_bits(low - 1))

    middle = low + (high - low) / 2
    if is_enough(F64.from_ordered_bits(middle)) { high = middle } else { low = middle + 1 }
  }

  F64.from_ordered_bits(high)
}
