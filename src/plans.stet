// What a caller gets when it plans a capacity, and how that reads.

import ./levels { Warning, estimate_text }
import ./likelihood { Interval }

// `value` is the chance that `capacity` is passed within `horizon` years. It and its interval are
// shares of 1, and only its text gives percentages. That text includes its warnings.
pub data Chance {
  capacity: F64,
  horizon: Int,
  value: F64,
  confidence: F64,
  interval: Interval,
  warnings: List<Warning>,
}

pub Chance is Shown {
  fn text(self) -> Text {
    percents = Interval { low: 100.0 * @interval.low, high: 100.0 * @interval.high }
    estimate = estimate_text(100.0 * @value, percents, @confidence, @warnings, unit: "%")
    "{@horizon}-year chance of passing {@capacity}: {estimate}"
  }
}
