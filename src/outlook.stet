// Carries a tail through the months ahead, as the load grows or shrinks.

import ./figures { limit_text }
import ./growth { is_valid_growth }
import ./search { Goal }
import ./tail { Tail }

// `year` is the first, from 1, with a month in which the capacity is under the threshold. `lowest`
// is the lowest capacity that may be asked about over the whole horizon.
pub data TooLow { year: Int, lowest: F64 }

// `too_likely` holds the highest chance that may be asked for.
pub type PlanProblem =
  | invalid_horizon
  | invalid_growth
  | invalid_confidence
  | invalid_capacity
  | invalid_chance
  | under_threshold(TooLow)
  | too_likely(F64)
  | invalid_unit

pub PlanProblem is Shown {
  fn text(self) -> Text {
    match self {
      :invalid_horizon => "horizon has to be from 1 to 100 years"
      :invalid_growth => "future_growth has to be from -0.5 to 1"
      :invalid_confidence => "confidence has to be above 0 and below 1"
      :invalid_capacity => "capacity has to be a number"
      :invalid_chance => "chance has to be above 0 and below 1"
      :invalid_unit => "unit has to be positive and finite"
      :too_likely(highest) =>
        "the capacity for that chance would be under the threshold, where the tail says nothing: "
          + "the highest chance that may be asked for is {limit_text(highest, :highest)}"
      :under_threshold(low) =>
        "that capacity is under the threshold in year {low.year}, where the tail says nothing: "
          + "the lowest that may be asked about is {limit_text(low.lowest, :lowest)}"
    }
  }
}

pub const months_per_year = 12

type Factor = F64 where it > 0.0 and it.is_finite()

// There's a factor for each month of `horizon` years, which is the load in the middle of that month
// over today's.
pub type Outlook {
  pub readonly tail: Tail,
  pub readonly horizon: Int,
  pub readonly factors: List<Factor>,
} where tail.threshold.is_finite()
  claim @factors.size == 12 * @horizon

pub fn Outlook.new(tail: Tail, horizon: Int, growth: F64) -> Outlook fails PlanProblem {
  claim succeeds == (1 <= horizon <= 100 and -0.5 <= growth <= 1.0)
  claim if fails :invalid_horizon { not (1 <= horizon <= 100) }
  claim if succeeds { identical(result.tail, tail) and result.horizon == horizon }
  claim if succeeds {
    every at in 0..12 * horizon {
      identical(result.factors[at], (1.0 + growth).pow((F64(at) + 0.5) / 12.0))
    }
  }

  if not (1 <= horizon <= 100) { fail :invalid_horizon }
  if not is_valid_growth(growth) { fail :invalid_growth }
  factors: List<Factor> = List.filled_by(months_per_year * horizon, at => {
    (1.0 + growth).pow((F64(at) + 0.5) / F64(months_per_year))
  })

  Outlook { tail, horizon, factors }
}

// The chance that the capacity is passed within the horizon.
pub fn Outlook.chance(self, capacity: F64) -> F64 fails PlanProblem {
  claim succeeds == (not capacity.is_nan() and @is_covered(capacity, @horizon))
  claim if succeeds { identical(result, @bare_chance(capacity)) }
  claim if fails :under_threshold(low) { @is_true_of(low, capacity) }

  if capacity.is_nan() { fail :invalid_capacity }
  if @first_year_under(capacity) is some(year) {
    fail :under_threshold(TooLow { year, lowest: @lowest_capacity() })
  }

  @bare_chance(capacity)
}

// At today's load, the capacity is at or above the threshold in each month of the first `years`.
pub spec fn Outlook.is_covered(self, capacity: F64, years: Int) -> Bool {
  every at, factor in @factors {
    if at < 12 * years { capacity / factor >= @tail.threshold }
  }
}

// The refusal has the first year that's under the threshold, and the lowest capacity that never is.
pub spec fn Outlook.is_true_of(self, low: TooLow, capacity: F64) -> Bool {
  @is_covered(capacity, low.year - 1)
    and not @is_covered(capacity, low.year)
    and @is_covered(low.lowest, @horizon)
    and every lower: F64 {
      if lower < low.lowest { not @is_covered(lower, @horizon) }
    }
}

// The lowest capacity whose chance is at most this, or infinity if it's too large for a float.
//
// Like `Tail.bare_level`, this searches, so that not even rounding can put two answers out of
// order.
pub fn Outlook.capacity(self, chance: F64) -> F64 fails PlanProblem {
  claim succeeds == (0.0 < chance < 1.0 and not (0.0 < @chance(@lowest_capacity()) < chance))
  claim if fails :too_likely(highest) { highest == @chance(@lowest_capacity()) }
  claim if succeeds { not result.is_nan() and @is_covered(result, @horizon) }
  claim if succeeds { @chance(result) <= chance }

  // The highest chance that a refusal gives is one that may be asked for.
  claim if fails :too_likely(highest) { 0.0 < highest < 1.0 }

  if not (0.0 < chance < 1.0) { fail :invalid_chance }
  lowest = @lowest_capacity()
  highest = @bare_chance(lowest)

  // At the limits of floats, even the lowest capacity may have no chance. A refusal would then
  // leave nothing to ask for, and that capacity keeps to any chance.
  if 0.0 < highest < chance { fail :too_likely(highest) }
  search.lowest_meeting(SafeEnough { outlook: self, chance }, lowest)
}

// A capacity that has at most this chance.
data SafeEnough { outlook: read Outlook, chance: F64 }

SafeEnough is Goal {
  fn is_met_by(self, capacity: F64) -> Bool { @outlook.keeps_to(capacity, @chance) }
}

// Whether the capacity may be asked about, and has at most this chance.
pub fn Outlook.keeps_to(self, capacity: F64, chance: F64) -> Bool {
  claim never panics

  @first_year_under(capacity) is none and @bare_chance(capacity) <= chance
}

fn Outlook.bare_chance(self, capacity: F64) -> F64 {
  proved require @is_covered(capacity, @horizon)

  claim never panics

  if capacity == F64.infinity() { return 0.0 }
  chance_of_any(@return_periods(capacity).sum(years => 1.0 / years) / F64(months_per_year))
}

// The chance of at least one episode, if this many are expected.
pub fn chance_of_any(expected: F64) -> F64 { -(-expected).expm1() }

// The capacity's return period, in years, at each month's load.
pub fn Outlook.return_periods(self, capacity: F64) -> List<F64> {
  proved require @is_covered(capacity, @horizon)

  claim never panics

  @factors.map(factor => @tail.years_between(capacity / factor))
}

fn Outlook.first_year_under(self, capacity: F64) -> Int? {
  claim (result is none) == @is_covered(capacity, @horizon)
  claim if result is some(year) {
    @is_covered(capacity, year - 1) and not @is_covered(capacity, year)
  }

  at = try @factors.find_where(factor => not (capacity / factor >= @tail.threshold))
  1 + at / months_per_year
}

// The threshold times the largest factor could round to a capacity that's refused, so this searches
// for it. Adding zero turns -0 into 0.
pub fn Outlook.lowest_capacity(self) -> F64 {
  claim not result.is_nan() and @is_covered(result, @horizon)
  claim every lower: F64 {
    if lower < result { not @is_covered(lower, @horizon) }
  }

  lowest = search.lowest_meeting(Covered { outlook: self })
  prove every lower: F64 {
    if lower < lowest { not @is_covered(lower, @horizon) }
  } by {
    if lower < lowest {
      more_is_covered_too(self, lower, F64.from_ordered_bits(lowest.ordered_bits() - 1))
    }
  }

  lowest + 0.0
}

// A capacity that's under the threshold in no month.
data Covered { outlook: read Outlook }

Covered is Goal {
  fn is_met_by(self, capacity: F64) -> Bool { @outlook.first_year_under(capacity) is none }
}

pub proof fn smaller_chance_is_never_lower(outlook: Outlook, smaller: F64, larger: F64) {
  require smaller <= larger

  claim if outlook.capacity(smaller) succeeds and outlook.capacity(larger) succeeds {
    outlook.capacity(smaller) >= outlook.capacity(larger)
  }

  search.harder_is_never_lower(
    SafeEnough { outlook, chance: larger },
    SafeEnough { outlook, chance: smaller },
    outlook.lowest_capacity(),
  )
}

pub proof fn more_is_covered_too(outlook: Outlook, less: F64, more: F64) {
  claim if less <= more and outlook.is_covered(less, outlook.horizon) {
    outlook.is_covered(more, outlook.horizon)
  }
}
