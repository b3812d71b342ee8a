import ./samples { hour, restated_hourly }

fn one_to(count: Size) -> List<Restated> {
  restated_hourly(List.filled_by(count, at => F64(at + 1)))
}

test "thresholds run from the median peak to the last that could leave enough episodes" {
  found = thresholds(one_to(1000), 0s, 30)
  expect found.size == 20 and found.is_sorted()
  expect found.first() == 500.5 and found.last() == 970.5
}

test "a short record may use all of its peaks" {
  expect thresholds(one_to(each(2, 30, 100)), 0s, 30).first() == 0.5
}

test "a flat record has a threshold just under it, and an empty one has none" {
  expect thresholds(restated_hourly([4.0, 4.0]), 0s, 30).all(threshold => 3.999 < threshold < 4.0)
  expect thresholds([], 0s, 30).is_empty()
}

type Small = Int where 0 <= it <= 4

test "local peaks match a comparison of every pair" (
  steps: List<(Small, Small)>,
  gap_hours: Small,
) {
  var readings = List<Restated>(), elapsed = 0
  for (wait, value) in steps {
    elapsed += wait
    readings.push(Restated { time: hour(elapsed), value: F64(value), as_read: 0.0 })
  }

  var expected = List<F64>()
  for at, reading in readings {
    rivals = readings[..at].filter(other => other.value >= reading.value)
      + readings[at + 1..].filter(other => other.value > reading.value)
    if rivals.all(rival => (rival.time - reading.time).abs() > 1h * gap_hours) {
      expected.push(reading.value)
    }
  }

  expect local_peaks(readings, 1h * gap_hours) == expected
}
