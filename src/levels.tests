test "a level's text gives its own confidence, and every one of its warnings" {
  level = Level {
    years: 50.0,
    value: 120.0,
    confidence: 0.999,
    interval: Interval { low: 110.0, high: 150.0 },
    warnings: copy Warning.all,
  }

  expect "{level}".split_text("; ").list() == [
    "50-year level: 120.00 (99.9% interval 110.00 to 150.00)",
    "warning: far beyond the record's length",
    "warning: the shape wasn't seen to stay steady above the threshold",
    "warning: the peaks stop abruptly, as if capped, so the interval is unreliable",
    "warning: the readings are coarsely rounded, so the level may be too low",
  ]
}
