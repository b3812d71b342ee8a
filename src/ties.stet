// Finds peaks that are equal. A Pareto tail's never are, but rounded or idle readings' can be.

// Whether more than nine in ten of the peaks share a value. A fit would take its scale from those,
// and say that the others can hardly happen.
pub fn are_nearly_all_equal(peaks: [F64]) -> Bool {
  require not peaks.is_empty()

  median = peaks.sorted()[peaks.size / 2]
  10 * peaks.count(peak => peak == median) > 9 * peaks.size
}
