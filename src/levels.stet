// What a caller gets when it asks for a level, and how that reads.

import ./figures { figures_to_tell_apart, multiple_text, number_text }
import ./likelihood { Interval }

// `value` is passed by one episode in `years`, on average. Its text includes its warnings.
pub data Level {
  years: F64,
  value: F64,
  confidence: F64,
  interval: Interval,
  warnings: List<Warning>,
}

// Only a chance has `never_reached`.
pub type Warning =
  | far_beyond_record
  | unconfirmed_threshold
  | abrupt_ceiling
  | heavy_tail
  | coarse_readings
  | never_reached

pub Warning is Shown {
  fn text(self) -> Text {
    match self {
      :far_beyond_record => "far beyond the record's length"
      :unconfirmed_threshold => "the shape wasn't seen to stay steady above the threshold"
      :abrupt_ceiling => "the peaks stop abruptly, as if capped, so the interval is unreliable"
      :heavy_tail => "the tail is very heavy, as when rare surges mix with ordinary peaks, "
        + "so the answer may be far too high"
      :coarse_readings => "the readings are coarsely rounded, so the level may be too low"
      :never_reached => "the fitted tail never reaches it, but the load may"
    }
  }
}

pub Level is Shown {
  fn text(self) -> Text {
    "{@years}-year level: {estimate_text(@value, @interval, @confidence, @warnings)}"
  }
}

// An estimate, followed by its interval and its warnings. `suffix` follows each of the three
// numbers, and `unit` is what they're whole numbers of.
pub fn estimate_text(
  value: F64,
  interval: Interval,
  confidence: F64,
  warnings: [Warning],
  suffix: Str = "",
  unit: F64? = none,
) -> Text {
  percent = (confidence * 100.0).round_to(10)
  numbers = [interval.low, value, interval.high]
  figures = figures_to_tell_apart(numbers)
  texts = numbers.map(number => {
    digits = if unit is some(size) {
      multiple_text(number, size, figures)
    } else {
      number_text(number, figures)
    }

    digits + suffix
  })

  var line = "{texts[1]} ({percent}% interval {texts[0]} to {texts[2]})"
  for warning in warnings { line.add("; warning: {warning}") }
  line
}
