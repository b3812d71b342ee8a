test "a chance reads as percentages, with enough figures to tell it from its ends" {
  chance = Chance {
    capacity: 174.5,
    horizon: 3,
    value: 0.9999991,
    confidence: 0.9,
    interval: Interval { low: 0.999998, high: 1.0 },
    warnings: [:coarse_readings],
  }

  expect "{chance}".split_text("; ").list() == [
    "3-year chance of passing 174.5: 99.9999% (90% interval 99.9998% to 100.000%)",
    "warning: the readings are coarsely rounded, so the level may be too low",
  ]
}
