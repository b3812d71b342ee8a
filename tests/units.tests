// A capacity in the units that it's bought in.

import ../extremes { Capacity, Options, Reading, analyze }
import ../src/samples { drawn_decade }
import ./records {
  five_peaks, flat_analysis, flat_record, grown_analysis, heavy_analysis, heavy_record, percents,
}

fn with_ends(capacity: Capacity) -> (F64, F64, F64) {
  (capacity.value, capacity.interval.low, capacity.interval.high)
}

test "a capacity is given in the units that it's bought in" {
  expect "{grown_analysis().capacity_for(0.1, 10, unit: 25.0)}"
    == "10-year capacity for a 10% chance, in units of 25: 175.00 (95% interval 150.00 to 200.00)"
}

test "a unit may be a fraction, or more than the capacity" {
  (unit, expected) =
    each((5.0, (175.0, 170.0, 185.0)), (0.5, (174.5, 172.0, 181.0)), (200.0, (200.0, 0.0, 200.0)))

  capacity = grown_analysis().capacity_for(0.1, 10, unit: unit)
  expect with_ends(capacity) == expected and capacity.unit == unit and capacity.warnings.is_empty()
}

test "a capacity goes up to the next unit if the nearest wouldn't keep to its chance" {
  analysis = grown_analysis()
  expect percents(analysis.chance_of_passing(170.0, 10))[0] == "45.10"
  expect with_ends(analysis.capacity_for(0.1, 10, unit: 10.0)) == (180.0, 170.0, 190.0)

  // The nearest here is no capacity at all.
  expect with_ends(analysis.capacity_for(0.1, 10, unit: 400.0)) == (400.0, 0.0, 400.0)
}

test "a flat load's capacity is given in units as it grows or shrinks" {
  (horizon, future_growth, unit, expected) = each(
    (2, 0.5, 10.0, (240.0, 230.0, 250.0)),
    (2, 0.5, 1.0, (237.0, 234.0, 241.0)),
    (3, -0.2, 4.0, (108.0, 104.0, 112.0)),
  )

  capacity = flat_analysis().capacity_for(0.1, horizon, 0.95, future_growth, unit)
  expect with_ends(capacity) == expected and capacity.warnings == [:unconfirmed_threshold]
}

test "a heavy tail's capacity is given in units, at the caller's confidence" {
  (confidence, low, high) = each((0.95, 1400.0, 22500.0), (0.8, 1900.0, 11500.0))
  analysis = heavy_analysis()
  expect analysis.capacity_for(0.05, 20, confidence, 0.05).value.to_fixed(1) == "4094.5"

  capacity = analysis.capacity_for(0.05, 20, confidence, 0.05, unit: 100.0)
  expect with_ends(capacity) == (4100.0, low, high)
  expect capacity.warnings == [:far_beyond_record, :unconfirmed_threshold]
}

test "a capacity may be a negative number of units, or none" {
  readings = flat_record().map(reading => Reading { ..reading, value: reading.value - 300.0 })
  analysis = analyze(readings, 72h, Options { thresholds: [-199.0] })
  expect analysis.capacity_for(0.1, 3).value.to_fixed(2) == "-186.42"
  expect with_ends(analysis.capacity_for(0.1, 3, unit: 5.0)) == (-185.0, -190.0, -175.0)
  expect with_ends(analysis.capacity_for(0.1, 3, unit: 500.0)) == (0.0, -500.0, 0.0)
}

test "in units of any size, a capacity keeps to its chance and its warnings, and gains under one" {
  analysis = five_peaks()
  chance = each(0.39, 0.1, 0.001)
  exact = analysis.capacity_for(chance, 1)
  for count in [0.01, 0.5, 1.0, 1.4, 2.5, 3.0, 7.0, 1e6, 3e15, 9e15, 1e16] {
    unit = exact.value / count
    capacity = analysis.capacity_for(chance, 1, unit: unit)
    expect analysis.chance_of_passing(capacity.value, 1).value <= chance
    expect 0.0 <= capacity.value - exact.value < unit
    expect (capacity.value / unit).is_near(count.ceil(), 1e-15 * count)
    expect capacity.interval.has(capacity.value) and capacity.warnings == exact.warnings
  }
}

test "a unit that's too small to count changes no number" {
  analysis = grown_analysis()
  exact = analysis.capacity_for(0.1, 10)
  expect exact.unit is none
  expect analysis.capacity_for(0.1, 10, unit: 1e-300) == Capacity { ..exact, unit: 1e-300 }
}

test "an infinite capacity stays so in units" {
  huge = heavy_record().map(reading => Reading { ..reading, value: 1e290 * reading.value })
  capacity = analyze(huge, 72h).capacity_for(0.1, 60, future_growth: 1.0, unit: 25.0)
  expect with_ends(capacity) == (F64.infinity(), F64.max_value(), F64.infinity())
}

// Refusals

test "a unit that isn't positive and finite is refused" {
  unit = each(0.0, -0.0, -5.0, F64.nan(), F64.infinity(), -F64.infinity())
  expect grown_analysis().capacity_for(0.1, 10, unit: unit) fails problem
    and problem is :invalid_unit
    and "{problem}" == "unit has to be positive and finite"
}

test "a chance that's too high is still refused with a unit, but after an invalid unit" {
  analysis = five_peaks()
  expect analysis.capacity_for(0.5, 1, unit: 1.0) fails problem
    and problem is :too_likely(_)
    and "{problem}".ends_with("the highest chance that may be asked for is 0.39346")
  expect analysis.capacity_for(0.39346, 1, unit: 1.0).value == 1.0
  expect analysis.capacity_for(0.5, 1, unit: 0.0) fails :invalid_unit
}

// Text

test "a capacity in units is printed with all of its unit's decimal places" {
  (unit, numbers) = each(
    (0.25, "10621.25 (95% interval 10017.75 to 12172.00)"),
    (2.5, "10622.5 (95% interval 10017.5 to 12172.5)"),
    (0.1, "10621.1 (95% interval 10017.7 to 12171.9)"),
    (25.0, "10625 (95% interval 10000 to 12175)"),
  )

  analysis = analyze(drawn_decade(11, (_, draw) => 100.0 * (60.0 + 5.0 * draw)), 72h)
  expect "{analysis.capacity_for(0.05, 10, unit: unit)}".contains(": {numbers}")
}

test "a capacity is printed in full if its unit's decimal places would take it past 15 figures" {
  analysis = grown_analysis()
  expect "{analysis.capacity_for(0.1, 10, unit: 0.125)}".ends_with(
    ": 174.375 (95% interval 172.250 to 180.750)"
  )

  capacity = analysis.capacity_for(0.1, 10, unit: 1e-300)
  (value, low, high) = with_ends(capacity)
  expect "{capacity}".ends_with(": {value} (95% interval {low} to {high})")
}
