// The chance that a capacity is passed, and the capacity for a chance.

import ../extremes { Interval, PlanProblem, Reading, analyze }
import ./records {
  five_peaks, flat_analysis, grown_analysis, heavy_analysis, heavy_record, percents,
}

// Chances

test "a capacity gets its chance of being passed as the load grows" {
  analysis = grown_analysis()
  chance = analysis.chance_of_passing(174.0, 10)
  expect "{chance}" == "10-year chance of passing 174: 11.806% (95% interval 3.7861% to 43.234%)"
  expect chance.value.to_fixed(6) == "0.118059"
  expect percents(analysis.chance_of_passing(175.0, 11)) == ["46.09", "26.46", "73.74"]

  wider = analysis.chance_of_passing(174.0, 10, confidence: 0.99).interval
  expect wider.low < chance.interval.low and chance.interval.high < wider.high
}

test "a heavy tail's chances rise with future growth, and carry a level's warnings" {
  analysis = heavy_analysis()
  steady = analysis.chance_of_passing(500.0, 5)
  growing = analysis.chance_of_passing(500.0, 5, future_growth: 0.1)
  expect percents(steady) == ["32.34", "7.17", "72.91"]
  expect (100.0 * steady.interval.low).to_fixed(3) == "7.170"
  expect percents(growing) == ["53.09", "19.23", "86.91"]
  expect steady.warnings == [:unconfirmed_threshold] and growing.warnings == steady.warnings

  long = analysis.chance_of_passing(500.0, 41)
  expect percents(long)[0] == "95.94"
  expect long.warnings == [:far_beyond_record, :unconfirmed_threshold]
}

test "a chance for a flat load allows for the growth within each year" {
  chance = flat_analysis().chance_of_passing(180.0, 3, future_growth: 0.2)
  expect percents(chance) == ["36.36", "26.22", "49.93"]
  expect chance.warnings == [:unconfirmed_threshold]
}

// Capacities

test "a chance gets its capacity as the load grows, shrinks or stays" {
  analysis = grown_analysis()
  capacity = analysis.capacity_for(0.1, 10)
  expect "{capacity}" == "10-year capacity for a 10% chance: 174.34 (95% interval 172.37 to 180.68)"
  expect 0.1 - 1e-12 < analysis.chance_of_passing(capacity.value, 10).value <= 0.1
  expect "{analysis.capacity_for(0.1, 10, future_growth: -0.02)}"
    == "10-year capacity for a 10% chance: 130.23 (95% interval 128.77 to 135.40)"
  expect "{analysis.capacity_for(0.1, 10, future_growth: 0.0)}"
    == "10-year capacity for a 10% chance: 133.21 (95% interval 131.64 to 141.10); "
      + "warning: far beyond the record's length"
}

test "a capacity for a flat load allows for the growth within each year" {
  (future_growth, horizon, figures) = each(
    (0.5, 2, "236.74 (95% interval 234.79 to 240.61)"),
    (0.2, 3, "184.81 (95% interval 182.86 to 189.42)"),
    (-0.2, 3, "106.54 (95% interval 105.48 to 108.93)"),
    (0.0, 3, "113.58 (95% interval 110.88 to 120.33)"),
  )

  expect "{flat_analysis().capacity_for(0.1, horizon, 0.95, future_growth)}"
    == "{horizon}-year capacity for a 10% chance: {figures}; "
      + "warning: the shape wasn't seen to stay steady above the threshold"
}

test "with no growth, the capacity for a chance of 1 - 1/e over 50 years is the 50-year level" {
  analysis = heavy_analysis()
  capacity = analysis.capacity_for(1.0 - (-1.0).exp(), 50)
  figures = ": 898.39 (95% interval 462.46 to 2868.4); "
  expect "{capacity}".contains(figures) and "{analysis.level(50.0)}".contains(figures)
  expect capacity.warnings == [:far_beyond_record, :unconfirmed_threshold]
}

test "a capacity's interval takes in a lesser summit of the likelihood, at the caller's confidence" {
  capacity = five_peaks().capacity_for(-(-0.02).expm1(), 1, confidence: 0.1)
  expect "{capacity}".contains(": 14.400 (10% interval 14.365 to 15.809)")
}

test "a load that outgrows the floats needs an infinite capacity, for any chance" {
  huge = heavy_record().map(reading => Reading { ..reading, value: 1e290 * reading.value })
  capacity = analyze(huge, 72h).capacity_for(each(0.1, 0.999), 60, future_growth: 1.0)
  expect capacity.value == F64.infinity()
  expect capacity.interval == Interval { low: F64.max_value(), high: F64.infinity() }
}

// Refusals

test "a capacity that falls under the threshold is refused, with the year and the lowest" {
  analysis = grown_analysis()
  expect analysis.chance_of_passing(140.0, 7).value > 0.9999
  expect analysis.chance_of_passing(113.11, 10, future_growth: -0.02) succeeds

  (capacity, future_growth, first_year, lowest): (F64, F64?, Int, Text) =
    each((140.0, none, 8, "151.95"), (113.0, -0.02, 1, "113.11"))
  expect analysis.chance_of_passing(capacity, 10, 0.95, future_growth) fails problem
    and problem is :under_threshold(low)
    and low.year == first_year
    and low.lowest.to_fixed(2) == lowest
    and "{problem}"
      == "that capacity is under the threshold in year {first_year}, where the tail says nothing: "
        + "the lowest that may be asked about is {lowest}"
}

test "a chance above that of the lowest capacity is refused, with that chance" {
  analysis = five_peaks()
  capacity = analysis.capacity_for(0.39, 1)
  expect capacity.value.to_fixed(4) == "0.1711" and capacity.interval.low < 0.0
  expect analysis.capacity_for(0.39346, 1).value.to_fixed(6) == "0.000462"
  expect analysis.capacity_for(0.5, 1) fails problem
    and problem is :too_likely(highest)
    and highest.to_fixed(5) == "0.39347"
    and "{problem}".ends_with("the highest chance that may be asked for is 0.39346")
}

test "chance_of_passing refuses an invalid number" {
  analysis = five_peaks()
  expect analysis.chance_of_passing(5.0, each(0, 101, -1)) fails :invalid_horizon
  expect analysis.chance_of_passing(F64.nan(), 1) fails :invalid_capacity
  expect analysis.chance_of_passing(-5.0, 1, each(0.0, 1.0, F64.nan())) fails :invalid_confidence
  expect analysis.chance_of_passing(
    5.0,
    1,
    future_growth: each(3.0, -0.6, F64.nan()),
  ) fails :invalid_growth
}

test "capacity_for refuses an invalid number" {
  analysis = five_peaks()
  expect analysis.capacity_for(0.1, each(0, 101)) fails :invalid_horizon
  expect analysis.capacity_for(each(0.0, 1.0, F64.nan()), 1) fails :invalid_chance
  expect analysis.capacity_for(0.5, 1, each(0.0, 1.0, F64.nan())) fails :invalid_confidence
  expect analysis.capacity_for(
    0.1,
    1,
    future_growth: each(3.0, -0.6, F64.nan()),
  ) fails :invalid_growth
}

test "capacity_for names each invalid number in turn, as those before it are put right" {
  (horizon, future_growth, confidence, unit, reason) = each(
    (0, 3.0, 2.0, 0.0, "horizon has to be from 1 to 100 years"),
    (10, 3.0, 2.0, 0.0, "future_growth has to be from -0.5 to 1"),
    (10, 0.0, 2.0, 0.0, "confidence has to be above 0 and below 1"),
    (10, 0.0, 0.95, 0.0, "unit has to be positive and finite"),
    (10, 0.0, 0.95, 25.0, "chance has to be above 0 and below 1"),
  )

  expect heavy_analysis().capacity_for(2.0, horizon, confidence, future_growth, unit) fails problem
    and "{problem}" == reason
}

test "a problem with an invalid number names it" {
  (problem, name): (PlanProblem, Text) = each(
    (:invalid_horizon, "horizon"),
    (:invalid_growth, "future_growth"),
    (:invalid_confidence, "confidence"),
    (:invalid_capacity, "capacity"),
    (:invalid_chance, "chance"),
  )

  expect "{problem}".starts_with("{name} has to be ")
}
