// Carries a tail through the years ahead, as the load grows or shrinks.

import ./figures { number_text }
import ./growth { is_valid_growth }
import ./search
import ./tail { Tail }

// `year` is the first, from 1, in which the capacity is under the threshold. `lowest` is the lowest
// capacity that may be asked about over the whole horizon.
pub data TooLow { year: Int, lowest: F64 }

// `too_likely` holds the highest chance that may be asked for.
pub type PlanProblem =
  | invalid_horizon
  | invalid_growth
  | invalid_confidence
  | invalid_capacity
  | invalid_chance
  | under_threshold(TooLow)
  | too_likely(F64)

pub PlanProblem is Shown {
  fn text(self) -> Text {
    match self {
      :invalid_horizon => "horizon has to be from 1 to 100 years"
      :invalid_growth => "future_growth has to be from -0.5 to 1"
      :invalid_confidence => "confidence has to be above 0 and below 1"
      :invalid_capacity => "capacity has to be a number"
      :invalid_chance => "chance has to be above 0 and below 1"
      :too_likely(highest) =>
        "the capacity for that chance would be under the threshold, where the tail says nothing: "
          + "the highest chance that may be asked for is {number_text(highest)}"
      :under_threshold(low) =>
        "that capacity is under the threshold in year {low.year}, where the tail says nothing: "
          + "the lowest that may be asked about is {number_text(low.lowest)}"
    }
  }
}

type Factor = F64 where it > 0.0 and it.is_finite()

// There's a factor for each year, which is the load in the middle of that year over today's.
pub type Outlook { pub readonly tail: Tail, pub readonly factors: List<Factor> }
  where tail.threshold.is_finite()

pub fn Outlook.new(tail: Tail, horizon: Int, growth: F64) -> Outlook fails PlanProblem {
  if not (1 <= horizon <= 100) { fail :invalid_horizon }
  if not is_valid_growth(growth) { fail :invalid_growth }
  Outlook { tail, factors: List.filled_by(horizon, at => (1.0 + growth).pow(F64(at) + 0.5)) }
}

// The chance that the capacity is passed within the horizon.
pub fn Outlook.chance(self, capacity: F64) -> F64 fails PlanProblem {
  if capacity.is_nan() { fail :invalid_capacity }
  if @first_year_under(capacity) is some(year) {
    fail :under_threshold(TooLow { year, lowest: @lowest_capacity() })
  }

  @bare_chance(capacity)
}

// The lowest capacity whose chance is at most this, or infinity if it's too large for a float.
//
// Like `Tail.bare_level`, this bisects, so that not even rounding can put two answers out of order.
pub fn Outlook.capacity(self, chance: F64) -> F64 fails PlanProblem {
  if not (0.0 < chance < 1.0) { fail :invalid_chance }
  lowest = @lowest_capacity()
  highest = @bare_chance(lowest)
  if chance > highest { fail :too_likely(highest) }
  F64.from_ordered_bits(@bisect(chance, lowest.ordered_bits(), F64.infinity().ordered_bits()))
}

// Searches the floats from `low` to `high`, each of which is given by its `ordered_bits`.
fn Outlook.bisect(self, chance: F64, low: u64, high: u64) -> u64 {
  require low <= high
  decreases high - low

  if low == high { return low }
  middle = low + (high - low) / 2
  if @bare_chance(F64.from_ordered_bits(middle)) <= chance {
    @bisect(chance, low, middle)
  } else {
    @bisect(chance, middle + 1, high)
  }
}

fn Outlook.bare_chance(self, capacity: F64) -> F64 {
  chance_of_any(@return_periods(capacity).sum(years => 1.0 / years))
}

// The chance of at least one episode, if this many are expected.
pub fn chance_of_any(expected: F64) -> F64 { -(-expected).expm1() }

// The capacity's return period in each year.
pub fn Outlook.return_periods(self, capacity: F64) -> List<F64> {
  @factors.map(factor => @tail.years_between(capacity / factor))
}

fn Outlook.first_year_under(self, capacity: F64) -> Int? {
  1 + try @factors.find_where(factor => not (capacity / factor >= @tail.threshold))
}

// The threshold times the largest factor could round to a capacity that's refused, so this searches
// for it. Adding zero turns -0 into 0.
fn Outlook.lowest_capacity(self) -> F64 {
  search.lowest_where(capacity => @first_year_under(capacity) is none) + 0.0
}
