import ./samples { restated_hourly }

test "the span is the widest that leaves enough episodes, or else the most" {
  readings = restated_hourly([30.0, 0.0, 9.0, 7.0, 9.0])
  expect widest_span(readings, 1h, 1) == Span { low: -F64.max_value(), high: 0.0, episode_count: 1 }
  expect widest_span(readings, 1h, 2) == Span { low: 0.0, high: 7.0, episode_count: 2 }
  expect widest_span(readings, 1h, each(3, 4)) == Span { low: 7.0, high: 9.0, episode_count: 3 }
}

test "a span may lie under every reading, but not under the lowest float" {
  lowest = -F64.max_value()
  expect widest_span(restated_hourly([1.0, lowest, 1.0]), 0s, 3)
    == Span { low: lowest, high: 1.0, episode_count: 2 }
  expect widest_span(restated_hourly([lowest]), 0s, 3) is none
}
