test "peaks are nearly all equal once more than nine in ten are, wherever the others lie" {
  others = each([1.0, 2.0], [1.0, 8.0], [8.0, 9.0])
  expect not are_nearly_all_equal(List.filled(18, 5.0) + others, 0.0)
  expect are_nearly_all_equal(List.filled(19, 5.0) + others, 0.0)
}

test "peaks that differ by float error are tied, whether lowest, highest or between" {
  expect sorted_and_tied([0.1 + 0.2, 0.7 + 1e-9, 0.1 + 1e-9, 0.3, 0.7, 0.1])
    == [0.1, 0.1, 0.3, 0.3, 0.7, 0.7]
}

test "peaks aren't tied just because they're far from zero, or from an outlier" {
  peaks = each(
    [1e9, 1e9 + 0.5, 1e9 + 2.0],
    [1.0, 1.5, 1e30],
    [-1e30, 1.0, 1.5],
    [100.0, 100.00001, 100.5, 900.0],
  )
  expect sorted_and_tied(peaks) == peaks
}

test "peaks are idle even if one stray reading is a float error lower" {
  (usual, stray) = each((0.0, 0.3 - 0.2 - 0.1), (0.1 + 0.2 - 0.3, 0.0), (0.1 + 0.2, 0.3))
  peaks = List.filled(3, usual) + [1.0, 2.0, 4.0]
  expect stray < usual and are_too_often_idle(peaks, stray)
  expect not are_too_often_idle(peaks, usual - 1e-5)
}

test "peaks aren't idle just because they're tiny, or far from zero or from an outlier" {
  peaks: List<F64> = each(
    [0.0, 1e-20, 2e-20, 3e-20, 4e-20, 5e-20],
    [1e9, 1e9 + 0.5, 1e9 + 1.0, 1e9 + 2.0, 1e9 + 3.0, 1e9 + 4.0],
    [0.0, 1.0, 1.5, 1e30, 1e30, 2e30],
  )
  expect not are_too_often_idle(peaks, peaks[0])
}
