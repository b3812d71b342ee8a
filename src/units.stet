// Rounds a load to a whole number of the units that it's bought in.

pub type Unit = F64 where it > 0.0 and it.is_finite()

// 2^53. From here up, a float can't hold every whole number.
const too_many_units = 9007199254740992.0

// The lowest whole number of units that's at least this load, but for float error. The load stays
// as it is if it has too many units to count, or if the answer is too large for a float.
pub fn round_up(load: F64, unit: Unit) -> F64 {
  count = load / unit
  if not (count.abs() < too_many_units) { return load }

  // Adding zero turns -0 into 0.
  whole = count.floor() * unit + 0.0
  if whole >= load { return whole }

  // Float error alone mustn't cost a unit, as it would since 3 * 0.3 is under 0.9.
  if load - whole <= float_error(whole, unit) { return load }

  // Only float error or an overflow can put the next a full unit away.
  next = (count.floor() + 1.0) * unit
  if next - unit < load { next } else { load }
}

// As `round_up`, but the highest that's at most this load.
pub fn round_down(load: F64, unit: Unit) -> F64 { 0.0 - round_up(-load, unit) }

// How far a typed load may be from the product of its count and its unit. It's kept to a sliver of
// a unit, so that a huge count is still rounded.
fn float_error(whole: F64, unit: Unit) -> F64 {
  min(2.0 * F64.epsilon() * whole.abs(), 1e-6 * unit)
}
