test "peaks are nearly all equal once more than nine in ten are, wherever the others lie" {
  others = each([1.0, 2.0], [1.0, 8.0], [8.0, 9.0])
  expect not are_nearly_all_equal(List.filled(18, 5.0) + others)
  expect are_nearly_all_equal(List.filled(19, 5.0) + others)
}
