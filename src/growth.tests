fn at_year(count: Int, value: F64) -> Reading {
  Reading { time: Moment.epoch() + year * count, value }
}

test "a reading grows for the years up to the latest, wherever that is in the list" {
  (growth, expected) = each((1.0, [20.0, 7.0, -24.0]), (-0.5, [1.25, 7.0, -0.375]))
  readings = [at_year(1, 5.0), at_year(3, 7.0), at_year(0, -3.0)]
  restated = restate(readings, growth)
  expect restated.map(reading => reading.value) == expected
  expect restated.map(reading => Reading { time: reading.time, value: reading.as_read }) == readings
}

test "part of a year counts" {
  readings = [at_year(0, 10.0), Reading { time: Moment.epoch() + year / 2, value: 0.0 }]
  expect restate(readings, 0.21)[0].value.is_near(11.0, 1e-12)
}

test "a factor that overflows only makes a reading infinite if the product does too" {
  readings = [at_year(0, 0.0), at_year(0, -(2.0.pow(-1000.0))), at_year(0, 1.0), at_year(1100, 1.0)]
  restated = restate(readings, 1.0).map(reading => reading.value)
  expect restated[0] == 0.0 and restated[2] == F64.infinity()
  expect (restated[1] / 2.0.pow(100.0)).is_near(-1.0, 1e-12)
}

expect restate([], 0.03).is_empty()
