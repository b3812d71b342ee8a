import ./samples { hour, restated_hourly }

fn one_to(count: Size) -> List<Restated> {
  restated_hourly(List.filled_by(count, at => F64(at + 1)))
}

// A peak at 0, some from 10 to 10 + `width`, and some at 20.
fn three_steps(middle_count: Size, width: F64, top_count: Size) -> List<F64> {
  middle = List.filled_by(middle_count, at => 10.0 + width * F64(at) / F64(middle_count - 1))
  [0.0] + middle + List.filled(top_count, 20.0)
}

type Small = Int where 0 <= it <= 4

test "thresholds run from the median peak to the last that could leave enough episodes" {
  found = thresholds(one_to(1000), 0s, 30)
  expect found.size == 20 and found.is_sorted()
  expect found.first() == 500.5 and found.last() == 970.5
}

test "a short record may use all of its peaks" {
  expect thresholds(one_to(each(2, 30, 100)), 0s, 30).first() == 0.5
}

test "a flat record has a threshold just under it, and an empty one has none" {
  expect thresholds(restated_hourly([4.0, 4.0]), 0s, 30).all(threshold => 3.999 < threshold < 4.0)
  expect thresholds([], 0s, 30).is_empty()
}

test "a bunch has ten peaks, is under four fifths of its gaps, and has a twentieth above it" {
  (count, width, top_count, is_bunch) = each(
    (10, 4.4, 5, true),
    (9, 4.4, 5, false),
    (10, 4.5, 5, false),
    (38, 1.0, 2, true),
    (39, 1.0, 2, false),
  )

  peaks = three_steps(count, width, top_count)
  for at in 1..=count {
    (low, high) = if is_bunch { (peaks[1], peaks[count]) } else { (peaks[at], peaks[at]) }
    expect bunch_around(at, peaks, 0.0) == Bunch { low, high }
  }
}

test "the lowest peaks are a bunch if they're clear of the lowest reading, and borrow the gap above" {
  (lowest_reading, expected) = each((7.4, 6.0), (7.6, 10.9375))
  peaks = three_steps(17, 2.0, 5)
  threshold = threshold_under(bunch_around(8, peaks[1..], lowest_reading), peaks[1..])
  expect threshold == expected
}

test "a meter's exact steps never bunch together" {
  step = each(0.1, 0.3, 1.0)
  peaks = List.filled_by(1000, at => step * F64(at / 20))
  for at, peak in peaks {
    expect bunch_around(at, peaks, 0.0) == Bunch { low: peak, high: peak }
  }
}

test "local peaks match a comparison of every pair" (
  steps: List<(Small, Small)>,
  gap_hours: Small,
) {
  var readings = List<Restated>(), elapsed = 0
  for (wait, value) in steps {
    elapsed += wait
    readings.push(Restated { time: hour(elapsed), value: F64(value), as_read: 0.0 })
  }

  var expected = List<F64>()
  for at, reading in readings {
    rivals = readings[..at].filter(other => other.value >= reading.value)
      + readings[at + 1..].filter(other => other.value > reading.value)
    if rivals.all(rival => (rival.time - reading.time).abs() > 1h * gap_hours) {
      expected.push(reading.value)
    }
  }

  expect local_peaks(readings, 1h * gap_hours) == expected
}
