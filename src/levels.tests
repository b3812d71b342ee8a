import ./samples { close_numbers }

test "a level's text gives its own confidence, and every one of its warnings" {
  level = Level {
    years: 50.0,
    value: 120.0,
    confidence: 0.999,
    interval: Interval { low: 110.0, high: 150.0 },
    warnings: copy Warning.all,
  }

  expect "{level}".split_text("; ").list() == [
    "50-year level: 120.00 (99.9% interval 110.00 to 150.00)",
    "warning: far beyond the record's length",
    "warning: the shape wasn't seen to stay steady above the threshold",
    "warning: the peaks stop abruptly, as if capped, so the interval is unreliable",
    "warning: the tail is very heavy, as when rare surges mix with ordinary peaks, so the answer may be far too high",
    "warning: the readings are coarsely rounded, so the level may be too low",
    "warning: the fitted tail never reaches it, but the load may",
  ]
}

test "a level and its ends read in order, however close they are up to ten figures" {
  [low, value, high] = close_numbers()
  interval = Interval { low, high }
  level = Level { years: 50.0, value, confidence: 0.95, interval, warnings: [] }
  printed = "{level}".trim_suffix(")").words().filter_map(word => word.to_float())
  expect printed.size == 3 and printed[1] < printed[0] < printed[2]
  expect printed[0].is_near(value, value.abs() * 1e-4)
}
