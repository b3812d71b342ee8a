// Types back the limit that each refusal prints, which has to be answered.

import ../extremes { Options, PlanProblem, Reading, analyze }
import ../src/outlook { Outlook }
import ../src/samples { Percent }
import ../src/tail { Tail }
import ./records { flat_analysis, grown_analysis, heavy_analysis, heavy_record }

// The limit is the last number in a refusal.
fn typed_back(refusal: Str) -> F64 {
  words = refusal.replace(",", "")
  numbers = words.words().filter_map(word => word.to_float() else word.to_inf_or_nan())
  numbers.last() else panic("the refusal gives a limit")
}

type Digits = Int where -9_999_999 <= it <= 9_999_999
type Exponent = Int where -25 <= it <= 18
type Horizon = Int where 1 <= it <= 100

const usual = Tail { threshold: 100.0, scale: 10.0, shape: -0.2, episodes_per_year: 1.0 }

test "a printed threshold has a return period" (digits: Digits, exponent: Exponent) {
  tail = Tail { ..usual, threshold: F64.from_decimal(digits, exponent) / each(1.0, 7.0) }
  expect tail.return_period(-F64.infinity()) fails problem
    and tail.return_period(typed_back("{problem}")) succeeds
}

test "a printed shortest period has a level" (digits: Digits, exponent: Exponent) {
  tail = Tail { ..usual, episodes_per_year: F64.from_decimal(1 + digits.abs(), exponent) }
  expect tail.bare_level(5e-324) fails problem and tail.bare_level(typed_back("{problem}")) succeeds
}

test "a printed lowest capacity has a chance" (
  digits: Digits,
  exponent: Exponent,
  horizon: Horizon,
  growth: Percent,
) {
  tail = Tail { ..usual, threshold: F64.from_decimal(digits, each(exponent, -320, 300)) }
  outlook = Outlook(tail, horizon, F64(growth) / 100.0)
  expect outlook.chance(-F64.infinity()) fails problem
    and outlook.chance(typed_back("{problem}")) succeeds
}

test "a printed highest chance has a capacity" (horizon: Horizon, growth: Percent) {
  // This many episodes are expected in the horizon. With 13 or more, the chance may round to 1.
  count = each(1e-20, 1e-9, 0.1, 3.0, 13.0, 30.0)
  tail = Tail { ..usual, episodes_per_year: count / F64(horizon) }
  outlook = Outlook(tail, horizon, F64(growth) / 100.0)
  expect outlook.capacity(1.0.nextafter(0.0)) fails problem
    and outlook.capacity(typed_back("{problem}")) succeeds
}

test "at the limits of floats, a chance or else the printed highest one has a capacity" {
  size = each(5e-324, 1e-300, 1e300, F64.max_value())
  tail = Tail { ..usual, threshold: each(-size, size), scale: max(size / 1000.0, 5e-324) }
  outlook = Outlook(tail, each(1, 100), each(-0.5, 0.0, 1.0))
  _ = outlook.capacity(0.9) catch problem {
    expect outlook.capacity(typed_back("{problem}")) succeeds
  }
}

test "a refused return period prints a threshold that's answered" {
  expect grown_analysis().tail().return_period(113.21).to_fixed(5) == "0.12507"

  scaled = heavy_record().map(reading => Reading { ..reading, value: 10_000.0 * reading.value })
  (analysis, printed) = each(
    (grown_analysis(), "113.21"),
    (analyze(heavy_record(), 72h, Options { thresholds: [110.2] }), "110.20"),
    (analyze(scaled, 72h, Options { thresholds: [1100000.25] }), "1100001"),
  )

  expect analysis.tail().return_period(100.0) fails problem
    and "{problem}".contains(" the threshold of {printed}, ")
}

test "a refused level prints a shortest period that's answered" {
  analysis = heavy_analysis()
  expect analysis.level(0.061518).value.to_fixed(2) == "110.00"
  expect analysis.level(0.06) fails problem
    and "{problem}" == "that level is under the threshold, which is passed once in 0.061518 years"
}

test "a refused capacity prints a lowest one that's answered, and holds the exact one" {
  analysis = flat_analysis()
  expect analysis.chance_of_passing(223.45, 2, future_growth: 0.5) succeeds
  (capacity, first_year) = each((210.0, 2), (140.0, 1))
  expect analysis.chance_of_passing(capacity, 2, future_growth: 0.5) fails :under_threshold(low)
    and low.year == first_year
    and low.lowest.to_fixed(3) == "223.443"
    and "{PlanProblem.under_threshold(low)}".ends_with(" is 223.45")

  expect grown_analysis().chance_of_passing(151.95, 10) succeeds
}
