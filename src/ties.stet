// Finds peaks that are equal. A Pareto tail's never are, but rounded or idle readings' can be.
//
// Peaks that differ only by float error count as equal too. The differences of a meter's totals,
// for one, may give 0.3 as 0.29999999999995 or 0.30000000000007.

// That's enough for totals that are a billion times the meter's step.
const float_error = 1e-6

// `step` is how far `peak` is from the next value down. Without it, readings that really do vary
// only in their seventh digit would all be equal.
fn are_equal(peak: F64, other: F64, step: F64) -> Bool {
  are_close(peak, other) and (other - peak).abs() <= float_error * step
}

// This goes by size alone, so it can find the next value when the step to that isn't known yet.
fn are_close(peak: F64, other: F64) -> Bool { (other - peak).abs() <= float_error * peak.abs() }

// Returns the peaks from the lowest up, with those that are equal but for float error made exactly
// so.
pub fn sorted_and_tied(peaks: [F64]) -> List<F64> {
  proved require every peak in peaks { peak.is_finite() }

  claim result.size == peaks.size and result.is_sorted()
  claim every peak in result { peak.is_finite() }

  // No peak moves by more than a millionth.
  claim every at in 0..peaks.size { is_within_a_millionth(result[at], peaks.sorted()[at]) }

  var rising = peaks.sorted()
  lowest = rising.first() else return rising

  // The lowest peak has nothing below it, so it borrows the step above.
  above = rising.first_where(peak => not are_close(lowest, peak)) else lowest
  var step = above - lowest
  for at in 1..rising.size {
    if are_equal(rising[at - 1], rising[at], step) {
      rising[at] = rising[at - 1]
    } else {
      step = rising[at] - rising[at - 1]
    }
  }

  rising
}

// Returns each peak that exactly equals another.
pub fn repeated(rising: [F64]) -> List<F64> {
  proved require rising.is_sorted() and every peak in rising { peak.is_finite() }

  claim identical(result, those_with_a_tie(rising))
  claim every peak in result { peak.is_finite() }

  rising.filter(peak => is_repeated(peak, rising))
}

fn is_repeated(value: F64, rising: [F64]) -> Bool {
  proved require rising.is_sorted() and every peak in rising { peak.is_finite() }

  claim result == (rising.count(peak => peak == value) >= 2)

  rising.get(rising.partition_point(peak => peak < value) + 1) == value
}

// How many of the peaks equal `value`, which is `step` above the next value down.
pub fn count_equal(peaks: [F64], value: F64, step: F64) -> Int {
  peaks.count(peak => are_equal(value, peak, step))
}

// How many of the peaks equal the record's lowest reading.
pub fn count_at_lowest(peaks: [F64], lowest: F64) -> Int {
  claim result >= peaks.count(peak => peak == lowest)

  above = peaks.filter(peak => not are_close(lowest, peak)).min() else lowest
  count_at(peaks, lowest, above - lowest, error_around_zero(peaks))
}

// How many of the peaks equal the highest of them.
pub fn count_at_highest(peaks: [F64]) -> Int {
  claim if peaks.max() is some(top) {
    peaks.count(peak => peak == top) <= result <= count_near(peaks, top)
  } else {
    result == 0
  }

  highest = peaks.max() else return 0
  below = peaks.filter(peak => not are_close(highest, peak)).max() else highest

  // Peaks that top out at zero lie under it, and `error_around_zero` only looks above.
  upside_down = peaks.map(peak => -peak)
  count_at(peaks, highest, highest - below, error_around_zero(upside_down))
}

// As `count_equal`, but if `value` is within `zero_error` of zero, every peak that is counts too.
fn count_at(peaks: [F64], value: F64, step: F64, zero_error: F64) -> Int {
  claim result >= peaks.count(peak => peak == value)
  claim if is_zero_or_a_millionth(zero_error, peaks) { result <= count_near(peaks, value) }

  peaks.count(peak => {
    peak == value or are_equal(value, peak, step) or max(value.abs(), peak.abs()) <= zero_error
  })
}

// How far from zero a value may be by float error alone, as 0.1 + 0.2 - 0.3 is. Zero has no size to
// judge that by, so this looks for a peak that's a million times the size of the one below.
fn error_around_zero(peaks: [F64]) -> F64 {
  claim is_zero_or_a_millionth(result, peaks)

  var values = peaks.sorted()
  values.dedup()

  // The highest two values may be outliers, which don't make all the others zero.
  for at in reverse 1..values.size - 2 {
    if values[at - 1].abs() <= float_error * values[at] { return float_error * values[at] }
  }

  0.0
}

spec fn is_within_a_millionth(tied: F64, peak: F64) -> Bool {
  tied == peak or (peak - tied).abs() <= 1e-6 * tied.abs()
}

spec fn those_with_a_tie(peaks: [F64]) -> [F64] {
  opaque
  peaks.filter(peak => peaks.count(other => other == peak) >= 2)
}

spec fn is_zero_or_a_millionth(error: F64, peaks: [F64]) -> Bool {
  error == 0.0 or any peak in peaks { error == 1e-6 * peak.abs() }
}

// At most a tenth of the peaks, or fewer than three, are exactly this value.
pub spec fn few_are_at(peaks: [F64], value: F64) -> Bool {
  opaque
  count = peaks.count(peak => peak == value)
  10 * count <= peaks.size or count < 3
}

// How many peaks are within a millionth of this value, or else are, like it, a million times
// smaller than another.
pub spec fn count_near(peaks: [F64], value: F64) -> Int {
  opaque
  peaks.count(peak => {
    is_within_a_millionth(value, peak)
      or peaks.any(other => max(value.abs(), peak.abs()) <= 1e-6 * other.abs())
  })
}
