// Finds peaks that are equal. A Pareto tail's never are, but rounded or idle readings' can be.
//
// Peaks that differ only by float error count as equal too. The differences of a meter's totals,
// for one, may give 0.3 as 0.29999999999995 or 0.30000000000007.

// That's enough for totals that are a billion times the meter's step.
const float_error = 1e-6

// `step` is how far `peak` is from the next value down. Without it, readings that really do vary
// only in their seventh digit would all be equal.
fn are_equal(peak: F64, other: F64, step: F64) -> Bool {
  difference = (other - peak).abs()
  difference <= float_error * peak.abs() and difference <= float_error * step
}

// Returns the peaks from the lowest up, with those that are equal but for float error made exactly
// so.
pub fn sorted_and_tied(peaks: [F64]) -> List<F64> {
  proved require every peak in peaks { peak.is_finite() }

  claim result.size == peaks.size
  claim every peak in result { peak.is_finite() }

  // No peak moves by more than a millionth.
  claim every at in 0..peaks.size { is_within_a_millionth(result[at], peaks.sorted()[at]) }

  var rising = peaks.sorted()
  lowest = rising.first() else return rising

  // The lowest peak has nothing below it, so it borrows the step above.
  above = rising.first_where(peak => not are_equal(lowest, peak, F64.infinity())) else lowest
  var step = above - lowest
  for at in 1..rising.size {
    if are_equal(rising[at - 1], rising[at], step) {
      rising[at] = rising[at - 1]
    } else {
      step = rising[at] - rising[at - 1]
    }
  }

  rising
}

spec fn is_within_a_millionth(tied: F64, peak: F64) -> Bool {
  tied == peak or (peak - tied).abs() <= 1e-6 * tied.abs()
}

// Whether more than nine in ten of the peaks above a threshold are equal. A fit would take its
// scale from those, and say that the others can hardly happen.
pub fn are_nearly_all_equal(peaks: [F64], threshold: F64) -> Bool {
  require not peaks.is_empty()

  median = peaks.sorted()[peaks.size / 2]
  10 * peaks.count(peak => are_equal(median, peak, median - threshold)) > 9 * peaks.size
}
