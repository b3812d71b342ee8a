// Gives a capacity as a whole number of the units that it's bought in.

import ./answers { Capacity }
import ./interval { Interval }
import ./outlook { Outlook, PlanProblem }
import ./search { Goal }

pub type Unit = F64 where it > 0.0 and it.is_finite()

// 2^53. From here up, a float can't hold every whole number.
const too_many_units = 9007199254740992.0

// A caller's unit is a plain number, so that an invalid one is refused and doesn't panic.
pub fn checked(given: F64?) -> Unit? fails PlanProblem {
  size = try given
  unit = Unit.of(size) else fail :invalid_unit
  unit
}

// The same answer in whole units. Its warnings stay those of the exact capacity.
pub fn as_bought(exact: Capacity, ahead: Outlook, unit: Unit) -> Capacity {
  proved require exact.chance > 0.0

  value = capacity(ahead, exact.chance, unit)

  // The ends have no chance to keep to, so they're just rounded outward. As for any interval, they
  // take in the value, so that rounding can't leave it out.
  low = min(value, round_down(exact.interval.low, unit))
  high = max(value, round_up(exact.interval.high, unit))
  Capacity { ..exact, value, interval: Interval { low, high }, unit }
}

// The lowest whole number of units that has at most this chance, even if the one below is nearer.
//
// Rounding up the exact capacity wouldn't do, since float error could give a slightly higher
// capacity a higher chance. So this searches again, and tests each load as it would be bought.
pub fn capacity(ahead: Outlook, chance: F64, unit: Unit) -> F64 {
  proved require chance > 0.0

  claim not result.is_nan() and ahead.is_covered(result, ahead.horizon)
  claim ahead.chance(result) <= chance

  goal = SafeOnceBought { ahead, chance, unit }
  round_up(search.lowest_meeting(goal, ahead.lowest_capacity()), unit)
}

// A load that has at most this chance once it's rounded up.
data SafeOnceBought { ahead: read Outlook, chance: F64, unit: Unit }

SafeOnceBought is Goal {
  fn is_met_by(self, load: F64) -> Bool { @ahead.keeps_to(round_up(load, @unit), @chance) }
}

// The lowest whole number of units that's at least this load, but for float error. The load stays
// as it is if it has too many units to count, or if the answer is too large for a float.
pub fn round_up(load: F64, unit: Unit) -> F64 {
  claim if not load.is_nan() { result >= load }
  claim if not ((load / unit).abs() < 9007199254740992.0) { identical(result, load) }

  count = load / unit
  if not (count.abs() < too_many_units) { return load }
  step_up(load, load_of(count.floor(), unit), load_of(count.floor() + 1.0, unit), unit)
}

// Adding zero turns -0 into 0.
fn load_of(count: F64, unit: Unit) -> F64 { count * unit + 0.0 }

// Rounds up a load that lies from `whole` to `next`, which are one unit apart but for float error.
fn step_up(load: F64, whole: F64, next: F64, unit: Unit) -> F64 {
  claim if not load.is_nan() { result >= load and not (result < whole) }
  claim identical(result, load) or identical(result, whole) or identical(result, next)

  if whole >= load { return whole }

  // Float error alone mustn't cost a unit, as it would since 3 * 0.3 is under 0.9.
  if load <= whole + float_error(whole, unit) { return load }

  // Only float error or an overflow can put the next a full unit away.
  if next - unit < load <= next { next } else { load }
}

// As `round_up`, but the highest that's at most this load.
pub fn round_down(load: F64, unit: Unit) -> F64 {
  claim if not load.is_nan() { result <= load }

  0.0 - round_up(-load, unit)
}

// How far a typed load may be from the product of its count and its unit. It's kept to a sliver of
// a unit, so that a huge count is still rounded.
fn float_error(whole: F64, unit: Unit) -> F64 {
  min(2.0 * F64.epsilon() * whole.abs(), 1e-6 * unit)
}

// The load is below 2^53 units.
pub spec fn is_under_limit(load: F64, unit: F64) -> Bool { load / unit < 9007199254740992.0 }

pub proof fn smaller_chance_is_never_lower(ahead: Outlook, smaller: F64, larger: F64, unit: Unit) {
  require 0.0 < smaller <= larger

  claim if is_under_limit(capacity(ahead, smaller, unit), unit) {
    capacity(ahead, smaller, unit) >= capacity(ahead, larger, unit)
  }

  lowest = ahead.lowest_capacity()
  easier = SafeOnceBought { ahead, chance: larger, unit }
  harder = SafeOnceBought { ahead, chance: smaller, unit }
  search.harder_is_never_lower(easier, harder, lowest)
  rounding_keeps_order(
    search.lowest_meeting(easier, lowest),
    search.lowest_meeting(harder, lowest),
    unit,
  )
}

// The prover can't follow a count across 2^53, so the order there is only tested.
proof fn rounding_keeps_order(less: F64, more: F64, unit: Unit) {
  claim if less <= more and is_under_limit(round_up(more, unit), unit) {
    round_up(less, unit) <= round_up(more, unit)
  }

  if less <= more
      and (less / unit).abs() < too_many_units
      and (more / unit).abs() < too_many_units {
    few = (less / unit).floor()
    many = (more / unit).floor()
    counts_keep_order(less, more, unit)
    floors_keep_order(less / unit, more / unit)
    if few < many {
      // A whole number of units lies between the two answers.
      loads_keep_order(few, many, unit)
      loads_keep_order(few + 1.0, many, unit)
    } else {
      loads_keep_order(few, many, unit)
      prove identical(few + 1.0, many + 1.0)
      one_step_keeps_order(less, more, load_of(few, unit), load_of(few + 1.0, unit), unit)
    }
  }
}

proof fn counts_keep_order(less: F64, more: F64, unit: Unit) {
  claim if less <= more { less / unit <= more / unit }
}

proof fn floors_keep_order(less: F64, more: F64) {
  require less <= more and less.abs() < too_many_units and more.abs() < too_many_units

  claim less.floor() <= more.floor()
  claim if less.floor() < more.floor() { less.floor() + 1.0 <= more.floor() }
}

proof fn loads_keep_order(few: F64, many: F64, unit: Unit) {
  claim if few <= many { load_of(few, unit) <= load_of(many, unit) }
  claim if few == many { identical(load_of(few, unit), load_of(many, unit)) }
}

proof fn one_step_keeps_order(less: F64, more: F64, whole: F64, next: F64, unit: Unit) {
  claim if less <= more {
    step_up(less, whole, next, unit) <= step_up(more, whole, next, unit)
  }
}
