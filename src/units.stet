// Rounds a load to a whole number of the units that it's bought in.

pub type Unit = F64 where it > 0.0 and it.is_finite()

// 2^53. From here up, a float can't hold every whole number.
const too_many_units = 9007199254740992.0

// The lowest whole number of units that's at least this load, but for float error. The load stays
// as it is if it has too many units to count, or if the answer is too large for a float.
pub fn round_up(load: F64, unit: Unit) -> F64 {
  claim if not load.is_nan() { result >= load }
  claim if not ((load / unit).abs() < 9007199254740992.0) { identical(result, load) }

  count = load / unit
  if not (count.abs() < too_many_units) { return load }
  step_up(load, load_of(count.floor(), unit), load_of(count.floor() + 1.0, unit), unit)
}

// Adding zero turns -0 into 0.
fn load_of(count: F64, unit: Unit) -> F64 { count * unit + 0.0 }

// Rounds up a load that lies from `whole` to `next`, which are one unit apart but for float error.
fn step_up(load: F64, whole: F64, next: F64, unit: Unit) -> F64 {
  claim if not load.is_nan() { result >= load and not (result < whole) }
  claim identical(result, load) or identical(result, whole) or identical(result, next)

  if whole >= load { return whole }

  // Float error alone mustn't cost a unit, as it would since 3 * 0.3 is under 0.9.
  if load <= whole + float_error(whole, unit) { return load }

  // Only float error or an overflow can put the next a full unit away.
  if next - unit < load <= next { next } else { load }
}

// As `round_up`, but the highest that's at most this load.
pub fn round_down(load: F64, unit: Unit) -> F64 {
  claim if not load.is_nan() { result <= load }

  0.0 - round_up(-load, unit)
}

// How far a typed load may be from the product of its count and its unit. It's kept to a sliver of
// a unit, so that a huge count is still rounded.
fn float_error(whole: F64, unit: Unit) -> F64 {
  min(2.0 * F64.epsilon() * whole.abs(), 1e-6 * unit)
}

// There's no unit, or the load is below 2^53 of them.
pub spec fn is_under_limit(load: F64, unit: F64?) -> Bool {
  if unit is some(size) { load / size < 9007199254740992.0 }
}

// The prover can't follow a count across 2^53, so the order there is only tested.
pub proof fn rounding_keeps_order(less: F64, more: F64, unit: Unit) {
  claim if less <= more and is_under_limit(round_up(more, unit), unit) {
    round_up(less, unit) <= round_up(more, unit)
  }

  if less <= more
      and (less / unit).abs() < too_many_units
      and (more / unit).abs() < too_many_units {
    few = (less / unit).floor()
    many = (more / unit).floor()
    counts_keep_order(less, more, unit)
    floors_keep_order(less / unit, more / unit)
    if few < many {
      // A whole number of units lies between the two answers.
      loads_keep_order(few, many, unit)
      loads_keep_order(few + 1.0, many, unit)
    } else {
      loads_keep_order(few, many, unit)
      prove identical(few + 1.0, many + 1.0)
      one_step_keeps_order(less, more, load_of(few, unit), load_of(few + 1.0, unit), unit)
    }
  }
}

proof fn counts_keep_order(less: F64, more: F64, unit: Unit) {
  claim if less <= more { less / unit <= more / unit }
}

proof fn floors_keep_order(less: F64, more: F64) {
  require less <= more and less.abs() < too_many_units and more.abs() < too_many_units

  claim less.floor() <= more.floor()
  claim if less.floor() < more.floor() { less.floor() + 1.0 <= more.floor() }
}

proof fn loads_keep_order(few: F64, many: F64, unit: Unit) {
  claim if few <= many { load_of(few, unit) <= load_of(many, unit) }
  claim if few == many { identical(load_of(few, unit), load_of(many, unit)) }
}

proof fn one_step_keeps_order(less: F64, more: F64, whole: F64, next: F64, unit: Unit) {
  claim if less <= more {
    step_up(less, whole, next, unit) <= step_up(more, whole, next, unit)
  }
}
