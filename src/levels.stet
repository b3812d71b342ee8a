// What a caller gets when it asks for a level, and how that reads.

import ./figures { figures_to_tell_apart, number_text }
import ./likelihood { Interval }

// `value` is passed by one episode in `years`, on average. Its text includes its warnings.
pub data Level {
  years: F64,
  value: F64,
  confidence: F64,
  interval: Interval,
  warnings: List<Warning>,
}

pub type Warning = far_beyond_record | unconfirmed_threshold | abrupt_ceiling | coarse_readings

pub Warning is Shown {
  fn text(self) -> Text {
    match self {
      :far_beyond_record => "far beyond the record's length"
      :unconfirmed_threshold => "the shape wasn't seen to stay steady above the threshold"
      :abrupt_ceiling => "the peaks stop abruptly, as if capped, so the interval is unreliable"
      :coarse_readings => "the readings are coarsely rounded, so the level may be too low"
    }
  }
}

pub Level is Shown {
  fn text(self) -> Text {
    percent = (@confidence * 100.0).round_to(10)
    figures = figures_to_tell_apart([@interval.low, @value, @interval.high])
    range = "{number_text(@interval.low, figures)} to {number_text(@interval.high, figures)}"
    var line = "{@years}-year level: {number_text(@value, figures)} ({percent}% interval {range})"
    for warning in @warnings { line.add("; warning: {warning}") }
    line
  }
}
