import ./samples { restated_hourly }

// These values as peaks, with no growth.
fn ungrown(values: [F64]) -> Peaks {
  Peaks(episodes.above(restated_hourly(values), -F64.infinity(), 0s))
}

fn idle_at(value: F64) -> Idle { Idle { restated: value, as_read: value } }

test "peaks are nearly all equal once more than nine in ten are, wherever the others lie" {
  others = each([1.0, 2.0], [1.0, 8.0], [8.0, 9.0])
  expect not are_nearly_all_equal(ungrown(List.filled(18, 5.0) + others), 0.0)
  expect are_nearly_all_equal(ungrown(List.filled(19, 5.0) + others), 0.0)
}

test "peaks are idle even if one stray reading is a float error lower" {
  (usual, stray) = each((0.0, 0.3 - 0.2 - 0.1), (0.1 + 0.2 - 0.3, 0.0), (0.1 + 0.2, 0.3))
  peaks = List.filled(3, usual) + [1.0, 2.0, 4.0]
  expect stray < usual and are_too_often_idle(ungrown(peaks), idle_at(stray))
  expect not are_too_often_idle(ungrown(peaks), idle_at(usual - 1e-5))
}

test "peaks aren't idle just because they're tiny, or far from zero or from an outlier" {
  peaks: List<F64> = each(
    [0.0, 1e-20, 2e-20, 3e-20, 4e-20, 5e-20],
    [1e9, 1e9 + 0.5, 1e9 + 1.0, 1e9 + 2.0, 1e9 + 3.0, 1e9 + 4.0],
    [0.0, 1.0, 1.5, 1e30, 1e30, 2e30],
  )
  expect not are_too_often_idle(ungrown(peaks), idle_at(peaks[0]))
}

test "peaks that are all equal have no fit, even if they aren't idle" {
  criteria = Criteria { quiet_gap: 0s, record_length: 3h, idle: idle_at(0.0), min_episodes: 3 }
  expect fit_of(ungrown([2.0, 2.0, 2.0]), 0.0, criteria) is none
}
