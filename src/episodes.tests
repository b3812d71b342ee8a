import ./samples { hour, hourly }

test "a short dip stays inside an episode, and a long one ends it" {
  readings = hourly([6.0, 1.0, 9.0, 7.0, 1.0, 1.0, 8.0])
  expect above(readings, 5.0, 2h) == [
    Episode { start: hour(0), end: hour(3), peak: readings[2] },
    Episode { start: hour(6), end: hour(6), peak: readings[6] },
  ]
}

test "readings exactly one gap apart share an episode" {
  readings = hourly([6.0, 1.0, 7.0])
  expect above(readings, 5.0, 2h).size == 1
  expect above(readings, 5.0, 2h - 1us).size == 2
}

test "a reading at the threshold isn't above it" {
  expect above(hourly([5.0, 5.0]), 5.0, 1h).is_empty()
}

test "the earliest of equal readings is the peak" {
  expect above(hourly([6.0, 7.0, 7.0]), 5.0, 1h)[0].peak.time == hour(1)
}

test "an episode covers its start and its end, and nothing beyond" {
  episode = above(hourly([1.0, 6.0, 7.0, 1.0]), 5.0, 1h)[0]
  expect episode.covers(hour(1)) and episode.covers(hour(2))
  expect not episode.covers(hour(1) - 1us) and not episode.covers(hour(2) + 1us)
}

expect above([], 0.0, 1h).is_empty()
