import ./samples { hour, restated_hourly }

test "a short dip stays inside an episode, and a long one ends it" {
  readings = restated_hourly([6.0, 1.0, 9.0, 7.0, 1.0, 1.0, 8.0])
  expect above(readings, 5.0, 2h) == [
    Episode {
      start: hour(0),
      end: hour(3),
      peak: Reading { time: hour(2), value: 9.0 },
      peak_as_read: 9.0,
    },
    Episode {
      start: hour(6),
      end: hour(6),
      peak: Reading { time: hour(6), value: 8.0 },
      peak_as_read: 8.0,
    },
  ]
}

test "readings exactly one gap apart share an episode" {
  readings = restated_hourly([6.0, 1.0, 7.0])
  expect above(readings, 5.0, 2h).size == 1
  expect above(readings, 5.0, 2h - 1us).size == 2
}

test "a reading at the threshold isn't above it" {
  expect above(restated_hourly([5.0, 5.0]), 5.0, 1h).is_empty()
}

test "the earliest of equal readings is the peak" {
  expect above(restated_hourly([6.0, 7.0, 7.0]), 5.0, 1h)[0].peak.time == hour(1)
}

test "the peak is the highest restated reading, even if another was higher as read" {
  readings = [(0, 6.0, 1.0), (1, 9.0, 2.0), (2, 8.0, 3.0)].map(((at, value, as_read)) => Restated {
    time: hour(at),
    value,
    as_read,
  })

  episode = above(readings, 5.0, 1h)[0]
  expect episode.peak == Reading { time: hour(1), value: 9.0 } and episode.peak_as_read == 2.0
}

test "an episode covers its start and its end, and nothing beyond" {
  episode = above(restated_hourly([1.0, 6.0, 7.0, 1.0]), 5.0, 1h)[0]
  expect episode.covers(hour(1)) and episode.covers(hour(2))
  expect not episode.covers(hour(1) - 1us) and not episode.covers(hour(2) + 1us)
}

expect above([], 0.0, 1h).is_empty()
