test "peaks that differ by float error are tied, whether lowest, highest or between" {
  expect sorted_and_tied([0.1 + 0.2, 0.7 + 1e-9, 0.1 + 1e-9, 0.3, 0.7, 0.1])
    == [0.1, 0.1, 0.3, 0.3, 0.7, 0.7]
}

test "peaks aren't tied just because they're far from zero, or from an outlier" {
  peaks = each(
    [1e9, 1e9 + 0.5, 1e9 + 2.0],
    [1.0, 1.5, 1e30],
    [-1e30, 1.0, 1.5],
    [100.0, 100.00001, 100.5, 900.0],
  )
  expect sorted_and_tied(peaks) == peaks
}
