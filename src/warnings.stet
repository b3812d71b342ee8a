// The warnings that an answer may carry, and when each is given.

import ./evidence { Evidence }
import ./outlook { Outlook }
import ./peaks { Peaks }
import ./tail { Tail }
import ./ties

// A return period of more than this many record lengths is far beyond the record.
const far_beyond = 4.0

// From this shape down, the theory behind likelihood intervals doesn't hold.
const irregular_shape = -0.5

// From this shape up, peaks have no finite variance, and a fit may well be bridging two kinds.
const heavy_shape = 0.5

// An answer lists its warnings in this order. Only a chance has `never_reached`.
pub type Warning =
  | far_beyond_record
  | unconfirmed_threshold
  | abrupt_ceiling
  | heavy_tail
  | coarse_readings
  | never_reached

pub Warning is Shown {
  fn text(self) -> Text {
    match self {
      :far_beyond_record => "far beyond the record's length"
      :unconfirmed_threshold => "the shape wasn't seen to stay steady above the threshold"
      :abrupt_ceiling => "the peaks stop abruptly, as if capped, so the interval is unreliable"
      :heavy_tail => "the tail is very heavy, as when rare surges mix with ordinary peaks, "
        + "so the answer may be far too high"
      :coarse_readings => "the readings are coarsely rounded, so the level may be too low"
      :never_reached => "the fitted tail never reaches it, but the load may"
    }
  }
}

// What an answer rests on.
pub data Basis { peaks: Peaks, evidence: read Evidence, tail: Tail, record_years: F64 }

pub fn for_level(basis: Basis, years: F64) -> List<Warning> {
  proved require is_finite(basis)

  claim are_due(result, basis) and not result.has(:never_reached)
  claim result.has(:far_beyond_record) == (years > 4.0 * basis.record_years)

  var warnings = about_the_fit(basis)
  if is_far_beyond(years, basis) { warnings.insert(0, :far_beyond_record) }
  warnings
}

// A plan is far beyond the record if its horizon is, or else the capacity's return period is, in
// every month.
pub fn for_capacity(basis: Basis, ahead: Outlook, capacity: F64) -> List<Warning> {
  proved require is_finite(basis) and ahead.is_covered(capacity, ahead.horizon)

  claim are_due(result, basis) and not result.has(:never_reached)
  claim result.has(:far_beyond_record) == is_plan_far(ahead, capacity, basis.record_years)

  var warnings = about_the_fit(basis)
  if is_far_beyond(F64(ahead.horizon), basis)
      or ahead.return_periods(capacity).all(years => is_far_beyond(years, basis)) {
    warnings.insert(0, :far_beyond_record)
  }

  warnings
}

pub fn for_chance(basis: Basis, ahead: Outlook, capacity: F64, chance: F64) -> List<Warning> {
  proved require is_finite(basis) and ahead.is_covered(capacity, ahead.horizon)

  claim are_due(result, basis) and result.has(:never_reached) == (chance == 0.0)
  claim result.has(:far_beyond_record) == is_plan_far(ahead, capacity, basis.record_years)

  var warnings = for_capacity(basis, ahead, capacity)
  if chance == 0.0 { warnings.push(:never_reached) }
  warnings
}

fn is_far_beyond(years: F64, basis: Basis) -> Bool { years > far_beyond * basis.record_years }

// The warnings that don't depend on the question.
fn about_the_fit(basis: Basis) -> List<Warning> {
  proved require is_finite(basis)

  claim are_due(result, basis)
  claim not result.has(:far_beyond_record) and not result.has(:never_reached)

  peaks = basis.peaks
  Tail { shape, scale, .. } = basis.tail
  var warnings = List<Warning>()

  // It's confirmed by a fit at a higher threshold that leaves at most half as many episodes.
  if not basis.evidence.is_confirmed() { warnings.push(:unconfirmed_threshold) }
  if shape <= irregular_shape or top_out(peaks.as_read) { warnings.push(:abrupt_ceiling) }
  if shape >= heavy_shape { warnings.push(:heavy_tail) }
  if has_coarse_steps(peaks.restated, scale)
      or (peaks.forms_differ and has_coarse_steps(peaks.as_read, scale)) {
    warnings.push(:coarse_readings)
  }

  warnings
}

// Whether over a tenth of the peaks, and at least three, equal the highest, as when a meter tops
// out.
fn top_out(peaks: [F64]) -> Bool {
  claim if peaks.max() is some(top) { result or ties.few_are_at(peaks, top) }
  claim if result { peaks.max() is some(top) and many_are_near(peaks, top) }

  count = ties.count_at_highest(peaks)
  count >= 3 and 10 * count > peaks.size
}

// Whether the peaks tie, in steps of more than a third of the tail's scale. Rounding that coarse
// drags the fitted shape down, and so makes levels look safer than they are.
fn has_coarse_steps(peaks: [F64], scale: F64) -> Bool {
  proved require every peak in peaks { peak.is_finite() }
  proved require not scale.is_nan()

  claim result == are_coarse(peaks, scale)

  values = ties.sorted_and_tied(peaks)

  // They're tied again, since a stray just under a value makes its float error pass for a step.
  tied = ties.sorted_and_tied(ties.repeated(values))
  if tied.is_empty() { return false }
  if rise_coarsely(values, scale) { return true }

  // Stray readings may lie between the meter's steps, so go by the values that most peaks share.
  2 * tied.size > values.size and tied[0] != tied[tied.size - 1] and rise_coarsely(tied, scale)
}

fn rise_coarsely(values: [F64], scale: F64) -> Bool {
  claim result == steps_are_over(values, scale / 3.0)

  for at in 1..values.size {
    if values[at] == values[at - 1] { continue }
    if not (values[at] - values[at - 1] > scale / 3.0) { return false }
  }

  true
}

// Each of the four warnings about the fit is there just if it applies.
pub spec fn are_due(warnings: [Warning], basis: Basis) -> Bool {
  warnings.has(:unconfirmed_threshold) == (not evidence.holds_up_to_half(basis.evidence))
    and warnings.has(:abrupt_ceiling) == (basis.tail.shape <= -0.5 or top_out(basis.peaks.as_read))
    and warnings.has(:heavy_tail) == (basis.tail.shape >= 0.5)
    and warnings.has(:coarse_readings)
      == (are_coarse(basis.peaks.restated, basis.tail.scale)
        or are_coarse(basis.peaks.as_read, basis.tail.scale))
}

// The horizon is over four record lengths, or the capacity's return period is, in every month.
pub spec fn is_plan_far(ahead: Outlook, capacity: F64, record_years: F64) -> Bool {
  F64(ahead.horizon) > 4.0 * record_years or every factor in ahead.factors {
    ahead.tail.years_between(capacity / factor) > 4.0 * record_years
  }
}

spec fn many_are_near(peaks: [F64], value: F64) -> Bool {
  opaque
  count = ties.count_near(peaks, value)
  10 * count > peaks.size and count >= 3
}

// Some peaks tie, and all the peaks rise in coarse steps. Or else more than half tie, at two or
// more values, and those values do.
spec fn are_coarse(peaks: [F64], scale: F64) -> Bool {
  opaque
  rising = ties.sorted_and_tied(peaks)
  tied = ties.sorted_and_tied(ties.repeated(rising))
  (tied.size > 0 and steps_are_over(rising, scale / 3.0))
    or (2 * tied.size > peaks.size
      and tied[0] != tied[tied.size - 1]
      and steps_are_over(tied, scale / 3.0))
}

spec fn steps_are_over(rising: [F64], limit: F64) -> Bool {
  opaque
  every at in 1..rising.size {
    rising[at] == rising[at - 1] or rising[at] - rising[at - 1] > limit
  }
}

spec fn is_finite(basis: Basis) -> Bool {
  basis.tail.scale.is_finite()
    and (every peak in basis.peaks.restated { peak.is_finite() })
    and (every peak in basis.peaks.as_read { peak.is_finite() })
}
