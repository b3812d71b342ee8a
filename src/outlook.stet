// Carries a tail through the years ahead, as the load grows or shrinks.

import ./figures { number_text }
import ./growth { is_valid_growth }
import ./search
import ./tail { Tail }

// `year` is the first, from 1, in which the capacity is under the threshold. `lowest` is the lowest
// capacity that may be asked about over the whole horizon.
pub data TooLow { year: Int, lowest: F64 }

pub type PlanProblem =
  | invalid_horizon
  | invalid_growth
  | invalid_confidence
  | invalid_capacity
  | under_threshold(TooLow)

pub PlanProblem is Shown {
  fn text(self) -> Text {
    match self {
      :invalid_horizon => "horizon has to be from 1 to 100 years"
      :invalid_growth => "future_growth has to be from -0.5 to 1"
      :invalid_confidence => "confidence has to be above 0 and below 1"
      :invalid_capacity => "capacity has to be a number"
      :under_threshold(low) =>
        "that capacity is under the threshold in year {low.year}, where the tail says nothing: "
          + "the lowest that may be asked about is {number_text(low.lowest)}"
    }
  }
}

type Factor = F64 where it > 0.0 and it.is_finite()

// There's a factor for each year, which is the load in the middle of that year over today's.
pub type Outlook { pub readonly tail: Tail, pub readonly factors: List<Factor> }
  where tail.threshold.is_finite()

pub fn Outlook.new(tail: Tail, horizon: Int, growth: F64) -> Outlook fails PlanProblem {
  if not (1 <= horizon <= 100) { fail :invalid_horizon }
  if not is_valid_growth(growth) { fail :invalid_growth }
  Outlook { tail, factors: List.filled_by(horizon, at => (1.0 + growth).pow(F64(at) + 0.5)) }
}

// The chance that the capacity is passed within the horizon.
pub fn Outlook.chance(self, capacity: F64) -> F64 fails PlanProblem {
  if capacity.is_nan() { fail :invalid_capacity }
  if @first_year_under(capacity) is some(year) {
    fail :under_threshold(TooLow { year, lowest: @lowest_capacity() })
  }

  @bare_chance(capacity)
}

fn Outlook.bare_chance(self, capacity: F64) -> F64 {
  chance_of_any(@return_periods(capacity).sum(years => 1.0 / years))
}

// The chance of at least one episode, if this many are expected.
pub fn chance_of_any(expected: F64) -> F64 { -(-expected).expm1() }

// The capacity's return period in each year.
pub fn Outlook.return_periods(self, capacity: F64) -> List<F64> {
  @factors.map(factor => @tail.years_between(capacity / factor))
}

fn Outlook.first_year_under(self, capacity: F64) -> Int? {
  1 + try @factors.find_where(factor => not (capacity / factor >= @tail.threshold))
}

// The threshold times the largest factor could round to a capacity that's refused, so this searches
// for it. Adding zero turns -0 into 0.
fn Outlook.lowest_capacity(self) -> F64 {
  search.lowest_where(capacity => @first_year_under(capacity) is none) + 0.0
}
