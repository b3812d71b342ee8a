test "peaks aren't coarse if none tie, or if any step is just a third of the scale" {
  expect has_coarse_steps([5.0, 1.0, 3.0, 1.0], 3.0)
  expect not has_coarse_steps([5.0, 1.0, 3.0], 3.0)
  expect not has_coarse_steps([4.0, 1.0, 3.0, 1.0], 3.0)
}

test "peaks with strays are coarse if over half tie, at two or more values a coarse step apart" {
  expect has_coarse_steps([1.0, 1.0, 3.0, 3.0, 0.9, 2.0, 3.1], 3.0)
  expect not has_coarse_steps([1.0, 1.0, 3.0, 3.0, 0.9, 2.0, 3.1, 9.0], 3.0)
  expect not has_coarse_steps([1.0, 1.0, 1.0, 1.0, 0.9, 2.0, 3.1], 3.0)
  expect not has_coarse_steps([1.0, 1.0, 3.0, 3.0, 4.0, 4.0, 3.1], 3.0)
}
