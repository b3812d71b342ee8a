// The three answers that a caller can get, and how they read.

import ./figures { figures_to_tell_apart, multiple_text, number_text }
import ./interval { Interval }
import ./warnings { Warning }

// `value` is passed by one episode in `years`, on average. Its text includes its warnings.
pub data Level {
  years: F64,
  value: F64,
  confidence: F64,
  interval: Interval,
  warnings: List<Warning>,
}

pub Level is Shown {
  fn text(self) -> Text {
    "{@years}-year level: {estimate_text(@value, @interval, @confidence, @warnings)}"
  }
}

// `value` is the chance that `capacity` is passed within `horizon` years. It and its interval are
// shares of 1, and only its text gives percentages. That text includes its warnings.
pub data Chance {
  capacity: F64,
  horizon: Int,
  value: F64,
  confidence: F64,
  interval: Interval,
  warnings: List<Warning>,
}

pub Chance is Shown {
  fn text(self) -> Text {
    percents = Interval { low: 100.0 * @interval.low, high: 100.0 * @interval.high }
    estimate = estimate_text(100.0 * @value, percents, @confidence, @warnings, suffix: "%")
    "{@horizon}-year chance of passing {@capacity}: {estimate}"
  }
}

// `value` is the lowest capacity that has at most this `chance` of being passed within `horizon`
// years. With a `unit`, it and its interval's ends are loads that are whole numbers of those. Its
// text includes its warnings.
pub data Capacity {
  chance: F64,
  horizon: Int,
  value: F64,
  confidence: F64,
  interval: Interval,
  warnings: List<Warning>,
  unit: F64? = none,
}

pub Capacity is Shown {
  fn text(self) -> Text {
    estimate = estimate_text(@value, @interval, @confidence, @warnings, unit: @unit)
    units = if @unit is some(unit) { ", in units of {unit}" } else { "" }
    "{@horizon}-year capacity for a {as_percent(@chance)}% chance{units}: {estimate}"
  }
}

// Rounding hides the float error in 1 - 0.9, but mustn't lose a tiny chance or make one certain.
fn as_percent(chance: F64) -> F64 {
  // Moving the decimal point adds no error of its own, as multiplying would.
  (digits, exponent) = chance.decimal_digits() else return chance
  percent = F64.from_decimal(digits, exponent + 2)
  rounded = percent.round_to(10)
  if rounded < 100.0 and rounded.is_near(percent, 1e-6 * percent) { rounded } else { percent }
}

// An estimate, followed by its interval and its warnings. `suffix` follows each of the three
// numbers, and `unit` is what they're whole numbers of.
fn estimate_text(
  value: F64,
  interval: Interval,
  confidence: F64,
  warnings: [Warning],
  suffix: Str = "",
  unit: F64? = none,
) -> Text {
  percent = (confidence * 100.0).round_to(10)
  numbers = [interval.low, value, interval.high]
  figures = figures_to_tell_apart(numbers)
  texts = numbers.map(number => {
    digits = if unit is some(size) {
      multiple_text(number, size, figures)
    } else {
      number_text(number, figures)
    }

    digits + suffix
  })

  var line = "{texts[1]} ({percent}% interval {texts[0]} to {texts[2]})"
  for warning in warnings { line.add("; warning: {warning}") }
  line
}
