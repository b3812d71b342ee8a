import ./samples { close_numbers }
import ./units

type Digits = Int where 1 <= it <= 9_999
type Exponent = Int where -20 <= it <= 18

test "a level's text gives its own confidence, and every one of its warnings" {
  level = Level {
    years: 50.0,
    value: 120.0,
    confidence: 0.999,
    interval: Interval { low: 110.0, high: 150.0 },
    warnings: copy Warning.all,
  }

  expect "{level}".split_text("; ").list() == [
    "50-year level: 120.00 (99.9% interval 110.00 to 150.00)",
    "warning: far beyond the record's length",
    "warning: the shape wasn't seen to stay steady above the threshold",
    "warning: the peaks stop abruptly, as if capped, so the interval is unreliable",
    "warning: the tail is very heavy, as when rare surges mix with ordinary peaks, so the answer may be far too high",
    "warning: the readings are coarsely rounded, so the level may be too low",
    "warning: the fitted tail never reaches it, but the load may",
  ]
}

test "a level and its ends read in order, however close they are up to ten figures" {
  [low, value, high] = close_numbers()
  interval = Interval { low, high }
  level = Level { years: 50.0, value, confidence: 0.95, interval, warnings: [] }
  printed = "{level}".trim_suffix(")").words().filter_map(word => word.to_float())
  expect printed.size == 3 and printed[1] < printed[0] < printed[2]
  expect printed[0].is_near(value, value.abs() * 1e-4)
}

test "a chance reads as percentages, with enough figures to tell it from its ends" {
  chance = Chance {
    capacity: 174.5,
    horizon: 3,
    value: 0.9999991,
    confidence: 0.9,
    interval: Interval { low: 0.999998, high: 1.0 },
    warnings: [:coarse_readings],
  }

  expect "{chance}".split_text("; ").list() == [
    "3-year chance of passing 174.5: 99.9999% (90% interval 99.9998% to 100.000%)",
    "warning: the readings are coarsely rounded, so the level may be too low",
  ]
}

test "the chance that was asked for reads without float error, and never as 0% or 100%" {
  (chance, expected) = each(
    (0.07, "7"),
    (1.0 - 0.9, "10"),
    (1.0 / 3.0, "33.3333333333"),
    (1.5e-12, "1.5e-10"),
    (1e-20, "1e-18"),
    (1.0 - 1e-14, "99.999999999999"),
  )

  interval = Interval { low: 1.0, high: 3.0 }
  capacity = Capacity { chance, horizon: 3, value: 2.0, confidence: 0.9, interval, warnings: [] }
  expect "{capacity}"
    == "3-year capacity for a {expected}% chance: 2.0000 (90% interval 1.0000 to 3.0000)"
}

test "a unit reads in full" {
  (unit, expected) = each((0.123456789012, "0.123456789012"), (1e-300, "1e-300"))
  interval = Interval { low: 1.0, high: 3.0 }
  exact = Capacity { chance: 0.1, horizon: 3, value: 2.0, confidence: 0.9, interval, warnings: [] }
  capacity = Capacity { ..exact, unit }
  expect "{capacity}".starts_with("3-year capacity for a 10% chance, in units of {expected}: ")
}

test "a capacity in units and its ends read back as their values, but for float error" (
  load_digits: Digits,
  unit_digits: Digits,
  exponent: Exponent,
) {
  load = each(-1.0, 1.0) * F64.from_decimal(load_digits, exponent) / 7.0
  divisor = each(1.0, 3.0, 1024.0)
  for finer in -2..=20 {
    unit = F64.from_decimal(unit_digits, exponent - finer) / divisor
    value = units.round_up(load, unit)
    low = units.round_down(load - load.abs() / 9.0, unit)
    high = units.round_up(load + load.abs() * 9.0, unit)
    interval = Interval { low, high }
    capacity = Capacity {
      chance: 0.1,
      horizon: 3,
      value,
      confidence: 0.9,
      interval,
      warnings: [],
      unit,
    }

    text = "{capacity}"
    printed = text.trim_suffix(")").words().filter_map(word => word.to_float())
    for at, number in [value, low, high] {
      expect printed[at].is_near(number, 1e-15 * number.abs())
    }
  }
}
