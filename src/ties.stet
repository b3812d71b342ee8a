// Finds peaks that are equal. A Pareto tail's never are, but rounded or idle readings' can be.
//
// Peaks that differ only by float error count as equal too. The differences of a meter's totals,
// for one, may give 0.3 as 0.29999999999995 or 0.30000000000007.

// That's enough for totals that are a billion times the meter's step.
const float_error = 1e-6

// `step` is how far `peak` is from the next value down. Without it, readings that really do vary
// only in their seventh digit would all be equal.
fn are_equal(peak: F64, other: F64, step: F64) -> Bool {
  difference = (other - peak).abs()
  difference <= float_error * peak.abs() and difference <= float_error * step
}

// Returns the peaks from the lowest up, with those that are equal but for float error made exactly
// so.
pub fn sorted_and_tied(peaks: [F64]) -> List<F64> {
  proved require every peak in peaks { peak.is_finite() }

  claim result.size == peaks.size and result.is_sorted()
  claim every peak in result { peak.is_finite() }

  // No peak moves by more than a millionth.
  claim every at in 0..peaks.size { is_within_a_millionth(result[at], peaks.sorted()[at]) }

  var rising = peaks.sorted()
  lowest = rising.first() else return rising

  // The lowest peak has nothing below it, so it borrows the step above.
  above = rising.first_where(peak => not are_equal(lowest, peak, F64.infinity())) else lowest
  var step = above - lowest
  for at in 1..rising.size {
    if are_equal(rising[at - 1], rising[at], step) {
      rising[at] = rising[at - 1]
    } else {
      step = rising[at] - rising[at - 1]
    }
  }

  rising
}

spec fn is_within_a_millionth(tied: F64, peak: F64) -> Bool {
  tied == peak or (peak - tied).abs() <= 1e-6 * tied.abs()
}

// Returns each peak that exactly equals another.
pub fn repeated(rising: [F64]) -> List<F64> {
  proved require rising.is_sorted() and every peak in rising { peak.is_finite() }

  claim identical(result, those_with_a_tie(rising))
  claim every peak in result { peak.is_finite() }

  rising.filter(peak => is_repeated(peak, rising))
}

spec fn those_with_a_tie(peaks: [F64]) -> [F64] {
  opaque
  peaks.filter(peak => peaks.count(other => other == peak) >= 2)
}

fn is_repeated(value: F64, rising: [F64]) -> Bool {
  proved require rising.is_sorted() and every peak in rising { peak.is_finite() }

  claim result == (rising.count(peak => peak == value) >= 2)

  rising.get(rising.partition_point(peak => peak < value) + 1) == value
}

// Whether more than nine in ten of the peaks above a threshold are equal. A fit would take its
// scale from those, and say that the others can hardly happen.
pub fn are_nearly_all_equal(peaks: [F64], threshold: F64) -> Bool {
  require not peaks.is_empty()

  median = median_of(peaks)
  nearly_all_equal(peaks, median, median - threshold)
}

// The same for the peaks as they were read. Those may lie under the threshold, which is at today's
// load, so the step down to it is taken from the restated peaks.
pub fn are_nearly_all_equal_as_read(as_read: [F64], restated: [F64], threshold: F64) -> Bool {
  require not as_read.is_empty() and not restated.is_empty()

  nearly_all_equal(as_read, median_of(as_read), median_of(restated) - threshold)
}

fn nearly_all_equal(peaks: [F64], value: F64, step: F64) -> Bool {
  10 * peaks.count(peak => are_equal(value, peak, step)) > 9 * peaks.size
}

fn median_of(peaks: [F64]) -> F64 {
  require not peaks.is_empty()

  peaks.sorted()[peaks.size / 2]
}

// Whether over a tenth of the peaks, and at least three, equal `idle`, which is the record's lowest
// reading. A fit would shrink its scale to suit those, and need a heavy tail to reach the others.
pub fn are_too_often_idle(peaks: [F64], idle: F64) -> Bool {
  claim result or few_are_at(peaks, idle)

  above = peaks.filter(peak => not are_equal(idle, peak, F64.infinity())).min() else idle
  are_often_at(peaks, idle, above - idle, error_around_zero(peaks))
}

// Whether over a tenth of the peaks, and at least three, equal the highest, as when a meter tops
// out.
pub fn are_often_highest(peaks: [F64]) -> Bool {
  claim if peaks.max() is some(top) { result or few_are_at(peaks, top) }
  claim if result { peaks.max() is some(top) and many_are_near(peaks, top) }

  highest = peaks.max() else return false
  below = peaks.filter(peak => not are_equal(highest, peak, F64.infinity())).max() else highest
  are_often_at(peaks, highest, highest - below, error_around_zero(peaks.map(peak => -peak)))
}

fn are_often_at(peaks: [F64], value: F64, step: F64, zero_error: F64) -> Bool {
  claim result or few_are_at(peaks, value)
  claim if result and is_zero_or_a_millionth(zero_error, peaks) { many_are_near(peaks, value) }

  count = peaks.count(peak => {
    peak == value or are_equal(value, peak, step) or max(value.abs(), peak.abs()) <= zero_error
  })

  count >= 3 and 10 * count > peaks.size
}

spec fn is_zero_or_a_millionth(error: F64, peaks: [F64]) -> Bool {
  error == 0.0 or any peak in peaks { error == 1e-6 * peak.abs() }
}

// At most a tenth of the peaks, or fewer than three, are exactly this value.
pub spec fn few_are_at(peaks: [F64], value: F64) -> Bool {
  opaque
  count = peaks.count(peak => peak == value)
  10 * count <= peaks.size or count < 3
}

// Over a tenth of the peaks, and at least three, are within a millionth of this value, or else they
// and it are both a million times smaller than another.
spec fn many_are_near(peaks: [F64], value: F64) -> Bool {
  opaque
  count = peaks.count(peak => {
    is_within_a_millionth(value, peak)
      or peaks.any(other => max(value.abs(), peak.abs()) <= 1e-6 * other.abs())
  })

  10 * count > peaks.size and count >= 3
}

// How far from zero a value may be by float error alone, as 0.1 + 0.2 - 0.3 is. Zero has no size to
// judge that by, so this looks for a peak that's a million times the size of the one below.
fn error_around_zero(peaks: [F64]) -> F64 {
  claim is_zero_or_a_millionth(result, peaks)

  var values = peaks.sorted()
  values.dedup()

  // The highest two values may be outliers, which don't make all the others zero.
  for at in reverse 1..values.size - 2 {
    if values[at - 1].abs() <= float_error * values[at] { return float_error * values[at] }
  }

  0.0
}
