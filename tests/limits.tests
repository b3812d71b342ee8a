// Types back the limit that each refusal prints, which has to be answered.

import ../src/outlook { Outlook }
import ../src/samples { Percent }
import ../src/tail { Tail }

// The limit is the last number in a refusal.
fn typed_back(refusal: Str) -> F64 {
  words = refusal.replace(",", "")
  numbers = words.words().filter_map(word => word.to_float() else word.to_inf_or_nan())
  numbers.last() else panic("the refusal gives a limit")
}

type Digits = Int where -9_999_999 <= it <= 9_999_999
type Exponent = Int where -25 <= it <= 18
type Horizon = Int where 1 <= it <= 100

const usual = Tail { threshold: 100.0, scale: 10.0, shape: -0.2, episodes_per_year: 1.0 }

test "a printed threshold has a return period" (digits: Digits, exponent: Exponent) {
  tail = Tail { ..usual, threshold: F64.from_decimal(digits, exponent) / each(1.0, 7.0) }
  expect tail.return_period(-F64.infinity()) fails problem
    and tail.return_period(typed_back("{problem}")) succeeds
}

test "a printed shortest period has a level" (digits: Digits, exponent: Exponent) {
  tail = Tail { ..usual, episodes_per_year: F64.from_decimal(1 + digits.abs(), exponent) }
  expect tail.bare_level(5e-324) fails problem and tail.bare_level(typed_back("{problem}")) succeeds
}

test "a printed lowest capacity has a chance" (
  digits: Digits,
  exponent: Exponent,
  horizon: Horizon,
  growth: Percent,
) {
  tail = Tail { ..usual, threshold: F64.from_decimal(digits, each(exponent, -320, 300)) }
  outlook = Outlook(tail, horizon, F64(growth) / 100.0)
  expect outlook.chance(-F64.infinity()) fails problem
    and outlook.chance(typed_back("{problem}")) succeeds
}

test "a printed highest chance has a capacity" (horizon: Horizon, growth: Percent) {
  // This many episodes are expected in the horizon. With 13 or more, the chance may round to 1.
  count = each(1e-20, 1e-9, 0.1, 3.0, 13.0, 30.0)
  tail = Tail { ..usual, episodes_per_year: count / F64(horizon) }
  outlook = Outlook(tail, horizon, F64(growth) / 100.0)
  expect outlook.capacity(1.0.nextafter(0.0)) fails problem
    and outlook.capacity(typed_back("{problem}")) succeeds
}

test "at the limits of floats, a chance or else the printed highest one has a capacity" {
  size = each(5e-324, 1e-300, 1e300, F64.max_value())
  tail = Tail { ..usual, threshold: each(-size, size), scale: max(size / 1000.0, 5e-324) }
  outlook = Outlook(tail, each(1, 100), each(-0.5, 0.0, 1.0))
  _ = outlook.capacity(0.9) catch problem {
    expect outlook.capacity(typed_back("{problem}")) succeeds
  }
}
