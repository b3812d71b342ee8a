import random
import ./src/samples {
  daily, drawn_decade, hour, hourly, ideal_excesses, metered, pareto_excess, random_excesses,
  seasonal, tenths, with_growth,
}
import ./tests/records {
  five_peaks, flat_analysis, flat_record, grown_analysis, grown_record, heavy_analysis,
  heavy_record, ideal_decade, percents, ten_years,
}

// Each peak becomes a storm of seven hourly readings, with a dip in it and a calm after it.
fn storms(peaks: [F64]) -> List<Reading> {
  var values = List<F64>()
  for peak in peaks {
    values.extend([peak * 0.9, 0.0, peak, peak * 0.95, 0.0, 0.0, 0.0])
  }

  hourly(values)
}

test "a storm counts just as its peak would alone" {
  peaks = random_excesses(0.1, 200, 1)
  whole = analyze(storms(peaks), 2h, ten_years)
  bare = analyze(hourly(peaks), 0s, ten_years)
  expect whole.tail() == bare.tail() and whole.evidence.trials == bare.evidence.trials
}

test "a tail that's Pareto all the way down gets the lowest threshold" {
  shape = each(-0.3, 0.0, 0.4)
  analysis = analyze(hourly(ideal_excesses(shape, 600)), 0s)
  expect analysis.evidence.chosen == 0 and analysis.evidence.is_confirmed()
  expect analysis.episodes.size == 300 and analysis.tail().shape.is_near(shape, 0.02)
}

test "the first threshold inside the tail is chosen" {
  // Everyday peaks are spread evenly up to 100, and only those above have a Pareto tail.
  everyday = List.filled_by(1800, at => 90.0 + F64(at) / 180.0)
  rare = ideal_excesses(0.1, 200).map(excess => 100.0 + 10.0 * excess)
  analysis = analyze(hourly(everyday + rare), 0s)
  expect analysis.evidence.trials.find_where(trial => trial.threshold >= 100.0)
    == analysis.evidence.chosen
  expect analysis.tail().shape.is_near(0.1, 0.15) and analysis.evidence.is_confirmed()
}

test "the order of the readings doesn't matter" {
  var readings = storms(random_excesses(0.1, 80, 2)), rng = random.new(3)
  before = analyze(readings, 2h)
  rng.shuffle(edit readings)
  expect analyze(readings, 2h) == before
}

test "the caller's thresholds are tried from the lowest up, and just enough episodes will do" {
  readings = hourly(ideal_excesses(0.0, 30))
  analysis = analyze(readings, 0s, Options { thresholds: [0.02, 0.0, 0.0] })
  expect analysis.evidence.trials.map(trial => trial.episode_count) == [30, 29]
  expect analysis.evidence.chosen == 0 and analysis.evidence.trials[1].outcome == :too_few_episodes
}

test "the proposed thresholds go up until the caller's min_episodes are left" {
  min_episodes = each(3, 10, 100)
  trials = analyze(hourly(ideal_excesses(0.0, 1000)), 0s, Options { min_episodes }).evidence.trials
  expect trials.first()?.episode_count == 500 and trials.last()?.episode_count == min_episodes
}

test "a trial is the same as when its threshold is tried alone, and has the shape of that tail" {
  readings = storms(random_excesses(0.1, 200, 5))
  trials = analyze(readings, 2h).evidence.trials
  expect trials.size == 20 and trials.map(trial => trial.threshold).is_sorted()
  for trial in trials {
    alone = analyze(readings, 2h, Options { thresholds: [trial.threshold] })
    expect alone.evidence.trials == [trial] and alone.episodes.size == trial.episode_count
    expect trial.outcome is :fitted(shape) and shape.value == alone.tail().shape
  }
}

test "the record lasts from its first reading to its last, unless the caller says otherwise" {
  readings = hourly(ideal_excesses(0.0, 101))
  expect analyze(readings, 0s).record_years == 100.0 / 8766.0
  expect analyze(readings, 0s, ten_years).tail().episodes_per_year == 10.1
}

test "in a record of any length, about one peak passes the level for that length" {
  years = each(1, 13, 100, 5000)
  is_length_given = each(true, false)

  // The record's ends are quiet, and are out of order. A length that's given overrides them.
  start = hour(-1)
  end = start + year * (if is_length_given { 20 } else { years })
  ends = [Reading { time: end, value: 0.0 }, Reading { time: start, value: 0.0 }]
  peaks = ideal_excesses(0.0, 200)
  analysis = analyze(hourly(peaks) + ends, 0s, Options {
    thresholds: [0.0, 1.0],
    record_length: if is_length_given { year * years } else { none },
  })

  expect analysis.record_years == F64(years)
  expect analysis.tail().episodes_per_year == 200.0 / F64(years)
  expect analysis.shortest_period().is_near(F64(years) / 200.0, 1e-12)
  level = analysis.level(F64(years))
  expect peaks.count(peak => peak > level.value) == 1
  expect analysis.level(4.0 * F64(years)).warnings.is_empty()
  expect analysis.level(4.001 * F64(years)).warnings == [:far_beyond_record]
}

test "bad input is refused" {
  readings = hourly([1.0, 2.0])
  bad = each(F64.nan(), F64.infinity(), -F64.infinity())
  expect analyze(readings, -1us) fails :negative_gap
  expect analyze(hourly([1.0, bad]), 0s) fails :reading_not_finite(1)
  expect analyze(readings, 0s, Options { min_episodes: 2 }) fails :invalid_min_episodes
  expect analyze(readings, 0s, Options { thresholds: [] }) fails :invalid_thresholds
  expect analyze(readings, 0s, Options { thresholds: [1.0, bad] }) fails :invalid_thresholds
  expect analyze(readings, 0s, Options { record_length: 0s }) fails :invalid_record_length
}

test "a level is close to the true one, and more confidence widens its interval" {
  shape = each(-0.3, 0.0, 0.2)
  analysis = ideal_decade(shape, 1000)
  truth = pareto_excess(shape, 1.0 / 5000.0)
  level = analysis.level(50.0)
  expect level.value.is_near(truth, truth * 0.02) and level.interval.has(truth)

  wider = analysis.level(50.0, confidence: 0.99).interval
  expect wider.low < level.interval.low and level.interval.high < wider.high
}

test "a level that can't be given is refused" {
  analysis = ideal_decade(0.0, 40)
  expect analysis.level(0.25).value == analysis.tail().threshold
  expect analysis.level(0.24) fails :too_common(_)
  expect analysis.shortest_period() == 0.25
  expect analysis.level(each(0.0, -1.0, F64.nan(), F64.infinity())) fails :invalid_years
  expect analysis.level(10.0, each(0.0, 1.0, 95.0, F64.nan())) fails :invalid_confidence
  expect analysis.level(-1.0, 95.0) fails :invalid_years
  expect analysis.level(0.24, 95.0) fails :invalid_confidence
}

test "a capacity under the threshold, or that's not a number, is refused" {
  tail = analyze(heavy_record(), 72h).tail()
  expect tail.threshold.to_fixed(2) == "108.25"
  expect tail.return_period(F64.nan()) fails :invalid_capacity
  expect tail.return_period(each(70.0, 80.0, 108.0, -F64.infinity())) fails problem
    and problem == :under_threshold(tail.threshold)
    and "{problem}" == "that capacity is under the threshold of 108.25, where the tail says nothing"
}

test "a capacity from the threshold up has a return period" {
  expect analyze(heavy_record(), 72h).tail().return_period(200.0).to_fixed(4) == "0.9971"

  tail = heavy_analysis().tail()
  expect tail.return_period(110.0).to_fixed(6) == "0.061517"
  expect tail.return_period(109.999) fails :under_threshold(_)
}

test "loads that are differences of a meter's totals get a level near their highest" {
  loads = metered(tenths(0.5, 3653, 194), 0.0)
  expect loads.max() == 4.0
  expect 4.0 < analyze(daily(loads), 0s).level(50.0).value < 6.0
}

test "thresholds whose shapes are all -1 agree with each other" {
  evidence = analyze(daily(random_excesses(-3.0, 40, 1496)), 0s).evidence
  expect evidence.trials.all(trial => trial.outcome is :fitted(shape) and shape.value < -0.999999)
  expect evidence.chosen == 0 and not "{evidence}".contains("differs")
}

test "readings near 50000 get enough figures to tell levels and thresholds apart" {
  readings = seasonal(11, 3653).map(reading => {
    Reading { ..reading, value: 50000.0 + (reading.value - 100.0) / 50.0 }
  })

  analysis = analyze(readings, 72h)
  expect "{analysis.level(10.0)}" == "10-year level: 50000.63 (95% interval 50000.60 to 50000.72)"
  expect "{analysis.level(50.0)}".starts_with(
    "50-year level: 50000.7 (95% interval 50000.6 to 50000.8)"
  )

  rows = "{analysis.evidence}"
  expect rows.lines()[1].starts_with("   50000.066 ")
  expect rows.lines()[1].ends_with("  shape differs at 50000.123")
  expect rows.lines().last_items(2).map(row => row[..13]) == ["   50000.499 ", "   50000.504 "]
}

test "a bare level is refused for too short a period, or an invalid one" {
  tail = heavy_analysis().tail()
  expect tail.bare_level(1.0).to_fixed(2) == "200.12"
  expect tail.bare_level(0.062).to_fixed(2) == "110.12"
  expect tail.bare_level(0.06) fails :too_common(shortest) and shortest.to_fixed(6) == "0.061517"
  expect tail.bare_level(each(0.0, -1.0, F64.nan(), F64.infinity())) fails :invalid_years
}

test "an interval takes in the plausible tails around a lesser summit of the likelihood" {
  expect "{five_peaks().level(50.0, confidence: 0.1)}".starts_with(
    "50-year level: 14.400 (10% interval 14.365 to 15.809)"
  )
}

test "a record that grew is fitted at today's load" {
  analysis = grown_analysis()
  expect analysis.tail().threshold.to_fixed(2) == "113.20" and analysis.episodes.size == 80
  expect "{analysis.level(50.0)}".starts_with(
    "50-year level: 132.88 (95% interval 131.36 to 139.86)"
  )

  first = analysis.episodes[0]
  expect first.peak.time == hour(24 * 18) and first.peak.value.to_fixed(2) == "117.75"
  expect first.peak_as_read == grown_record()[18].value
  expect first.peak_as_read.to_fixed(3) == "87.751"
}

test "with no growth given, a record that grew is fitted as it was read" {
  analysis = analyze(grown_record(), 72h)
  expect analysis.tail().threshold.to_fixed(3) == "94.580"
  expect "{analysis.level(50.0)}".starts_with(
    "50-year level: 136.34 (95% interval 120.84 to 217.74)"
  )

  expect analysis.episodes.all(episode => episode.peak_as_read == episode.peak.value)
}

test "the caller's thresholds are at today's load, whatever the growth or the readings' order" {
  rate = each(-0.5, -0.02, 0.03, 1.0)
  var readings = with_growth(seasonal(11, 3653), rate), rng = random.new(1)
  rng.shuffle(edit readings)
  analysis = analyze(readings, 72h, Options { growth: rate, thresholds: [120.0] })
  expect analysis.episodes.size == 64 and analysis.level(50.0).value.to_fixed(2) == "132.44"
}

test "an invalid growth is refused, and so is a reading that overflows when it's restated" {
  readings = [Reading { time: hour(8766), value: 1e308 }, Reading { time: hour(0), value: 1e308 }]
  expect analyze(readings, 72h, Options { growth: 1.0 }) fails :reading_not_finite(1)
  expect analyze(readings, 72h, Options { growth: 0.5 }) fails :no_usable_threshold(_)

  invalid = Options { growth: each(3.0, 1.001, -0.501, -0.6, F64.nan()) }
  expect analyze(readings, 72h, invalid) fails problem
    and problem is :invalid_growth
    and "{problem}" == "growth has to be from -0.5 to 1"
}

test "a capacity gets its chance of being passed as the load grows" {
  analysis = grown_analysis()
  chance = analysis.chance_of_passing(174.0, 10)
  expect "{chance}" == "10-year chance of passing 174: 11.806% (95% interval 3.7861% to 43.234%)"
  expect chance.value.to_fixed(6) == "0.118059"
  expect percents(analysis.chance_of_passing(175.0, 11)) == ["46.09", "26.46", "73.74"]

  wider = analysis.chance_of_passing(174.0, 10, confidence: 0.99).interval
  expect wider.low < chance.interval.low and chance.interval.high < wider.high
}

test "a capacity that falls under the threshold is refused, with the year and the lowest" {
  analysis = grown_analysis()
  expect analysis.chance_of_passing(140.0, 7).value > 0.9999
  expect analysis.chance_of_passing(113.11, 10, future_growth: -0.02) succeeds

  (capacity, future_growth, first_year, lowest): (F64, F64?, Int, Text) =
    each((140.0, none, 8, "151.95"), (113.0, -0.02, 1, "113.11"))
  expect analysis.chance_of_passing(capacity, 10, 0.95, future_growth) fails problem
    and problem is :under_threshold(low)
    and low.year == first_year
    and low.lowest.to_fixed(2) == lowest
    and "{problem}"
      == "that capacity is under the threshold in year {first_year}, where the tail says nothing: "
        + "the lowest that may be asked about is {lowest}"
}

test "a heavy tail's chances rise with future growth, and carry a level's warnings" {
  analysis = heavy_analysis()
  steady = analysis.chance_of_passing(500.0, 5)
  growing = analysis.chance_of_passing(500.0, 5, future_growth: 0.1)
  expect percents(steady) == ["32.34", "7.17", "72.91"]
  expect (100.0 * steady.interval.low).to_fixed(3) == "7.170"
  expect percents(growing) == ["53.09", "19.23", "86.91"]
  expect steady.warnings == [:unconfirmed_threshold] and growing.warnings == steady.warnings

  long = analysis.chance_of_passing(500.0, 41)
  expect percents(long)[0] == "95.94"
  expect long.warnings == [:far_beyond_record, :unconfirmed_threshold]
}

test "chance_of_passing refuses an invalid number" {
  analysis = five_peaks()
  expect analysis.chance_of_passing(5.0, each(0, 101, -1)) fails :invalid_horizon
  expect analysis.chance_of_passing(F64.nan(), 1) fails :invalid_capacity
  expect analysis.chance_of_passing(-5.0, 1, each(0.0, 1.0, F64.nan())) fails :invalid_confidence
  expect analysis.chance_of_passing(
    5.0,
    1,
    future_growth: each(3.0, -0.6, F64.nan()),
  ) fails :invalid_growth
}

test "a chance gets its capacity as the load grows, shrinks or stays" {
  analysis = grown_analysis()
  capacity = analysis.capacity_for(0.1, 10)
  expect "{capacity}" == "10-year capacity for a 10% chance: 174.34 (95% interval 172.37 to 180.68)"
  expect 0.1 - 1e-12 < analysis.chance_of_passing(capacity.value, 10).value <= 0.1
  expect "{analysis.capacity_for(0.1, 10, future_growth: -0.02)}"
    == "10-year capacity for a 10% chance: 130.23 (95% interval 128.77 to 135.40)"
  expect "{analysis.capacity_for(0.1, 10, future_growth: 0.0)}"
    == "10-year capacity for a 10% chance: 133.21 (95% interval 131.64 to 141.10); "
      + "warning: far beyond the record's length"
}

test "with no growth, the capacity for a chance of 1 - 1/e over 50 years is the 50-year level" {
  analysis = heavy_analysis()
  capacity = analysis.capacity_for(1.0 - (-1.0).exp(), 50)
  figures = ": 898.39 (95% interval 462.46 to 2868.4); "
  expect "{capacity}".contains(figures) and "{analysis.level(50.0)}".contains(figures)
  expect capacity.warnings == [:far_beyond_record, :unconfirmed_threshold]
}

test "a capacity's interval takes in a lesser summit of the likelihood, at the caller's confidence" {
  capacity = five_peaks().capacity_for(-(-0.02).expm1(), 1, confidence: 0.1)
  expect "{capacity}".contains(": 14.400 (10% interval 14.365 to 15.809)")
}

test "a chance above that of the lowest capacity is refused, with that chance" {
  analysis = five_peaks()
  capacity = analysis.capacity_for(0.39, 1)
  expect capacity.value.to_fixed(4) == "0.1711" and capacity.interval.low < 0.0
  expect analysis.capacity_for(0.39346, 1).value.to_fixed(6) == "0.000462"
  expect analysis.capacity_for(0.5, 1) fails problem
    and problem is :too_likely(highest)
    and highest.to_fixed(5) == "0.39347"
    and "{problem}".ends_with("the highest chance that may be asked for is 0.39346")
}

test "capacity_for refuses an invalid number" {
  analysis = five_peaks()
  expect analysis.capacity_for(0.1, each(0, 101)) fails :invalid_horizon
  expect analysis.capacity_for(each(0.0, 1.0, F64.nan()), 1) fails :invalid_chance
  expect analysis.capacity_for(0.5, 1, each(0.0, 1.0, F64.nan())) fails :invalid_confidence
  expect analysis.capacity_for(
    0.1,
    1,
    future_growth: each(3.0, -0.6, F64.nan()),
  ) fails :invalid_growth
}

test "a problem with an invalid number names it" {
  (problem, name): (PlanProblem, Text) = each(
    (:invalid_horizon, "horizon"),
    (:invalid_growth, "future_growth"),
    (:invalid_confidence, "confidence"),
    (:invalid_capacity, "capacity"),
    (:invalid_chance, "chance"),
  )

  expect "{problem}".starts_with("{name} has to be ")
}

test "a capacity for a flat load allows for the growth within each year" {
  (future_growth, horizon, figures) = each(
    (0.5, 2, "236.74 (95% interval 234.79 to 240.61)"),
    (0.2, 3, "184.81 (95% interval 182.86 to 189.42)"),
    (-0.2, 3, "106.54 (95% interval 105.48 to 108.93)"),
    (0.0, 3, "113.58 (95% interval 110.88 to 120.33)"),
  )

  expect "{flat_analysis().capacity_for(0.1, horizon, 0.95, future_growth)}"
    == "{horizon}-year capacity for a 10% chance: {figures}; "
      + "warning: the shape wasn't seen to stay steady above the threshold"
}

test "a chance for a flat load allows for the growth within each year" {
  chance = flat_analysis().chance_of_passing(180.0, 3, future_growth: 0.2)
  expect percents(chance) == ["36.36", "26.22", "49.93"]
  expect chance.warnings == [:unconfirmed_threshold]
}

test "a refused capacity prints a lowest one that's answered, and holds the exact one" {
  analysis = flat_analysis()
  expect analysis.chance_of_passing(223.45, 2, future_growth: 0.5) succeeds
  (capacity, first_year) = each((210.0, 2), (140.0, 1))
  expect analysis.chance_of_passing(capacity, 2, future_growth: 0.5) fails :under_threshold(low)
    and low.year == first_year
    and low.lowest.to_fixed(3) == "223.443"
    and "{PlanProblem.under_threshold(low)}".ends_with(" is 223.45")

  expect grown_analysis().chance_of_passing(151.95, 10) succeeds
}

test "a refused level prints a shortest period that's answered" {
  analysis = heavy_analysis()
  expect analysis.level(0.061518).value.to_fixed(2) == "110.00"
  expect analysis.level(0.06) fails problem
    and "{problem}" == "that level is under the threshold, which is passed once in 0.061518 years"
}

test "a refused return period prints a threshold that's answered" {
  expect grown_analysis().tail().return_period(113.21).to_fixed(5) == "0.12507"

  scaled = heavy_record().map(reading => Reading { ..reading, value: 10_000.0 * reading.value })
  (analysis, printed) = each(
    (grown_analysis(), "113.21"),
    (analyze(heavy_record(), 72h, Options { thresholds: [110.2] }), "110.20"),
    (analyze(scaled, 72h, Options { thresholds: [1100000.25] }), "1100001"),
  )

  expect analysis.tail().return_period(100.0) fails problem
    and "{problem}".contains(" the threshold of {printed}, ")
}

test "a load that outgrows the floats needs an infinite capacity, for any chance" {
  huge = heavy_record().map(reading => Reading { ..reading, value: 1e290 * reading.value })
  capacity = analyze(huge, 72h).capacity_for(each(0.1, 0.999), 60, future_growth: 1.0)
  expect capacity.value == F64.infinity()
  expect capacity.interval == Interval { low: F64.max_value(), high: F64.infinity() }
}

fn with_ends(capacity: Capacity) -> (F64, F64, F64) {
  (capacity.value, capacity.interval.low, capacity.interval.high)
}

test "a capacity is given in the units that it's bought in" {
  expect "{grown_analysis().capacity_for(0.1, 10, unit: 25.0)}"
    == "10-year capacity for a 10% chance, in units of 25: 175.00 (95% interval 150.00 to 200.00)"
}

test "a unit may be a fraction, or more than the capacity" {
  (unit, expected) =
    each((5.0, (175.0, 170.0, 185.0)), (0.5, (174.5, 172.0, 181.0)), (200.0, (200.0, 0.0, 200.0)))

  capacity = grown_analysis().capacity_for(0.1, 10, unit: unit)
  expect with_ends(capacity) == expected and capacity.unit == unit and capacity.warnings.is_empty()
}

test "a capacity goes up to the next unit if the nearest wouldn't keep to its chance" {
  analysis = grown_analysis()
  expect percents(analysis.chance_of_passing(170.0, 10))[0] == "45.10"
  expect with_ends(analysis.capacity_for(0.1, 10, unit: 10.0)) == (180.0, 170.0, 190.0)

  // The nearest here is no capacity at all.
  expect with_ends(analysis.capacity_for(0.1, 10, unit: 400.0)) == (400.0, 0.0, 400.0)
}

test "a unit that's too small to count changes no number" {
  analysis = grown_analysis()
  exact = analysis.capacity_for(0.1, 10)
  expect exact.unit is none
  expect analysis.capacity_for(0.1, 10, unit: 1e-300) == Capacity { ..exact, unit: 1e-300 }
}

test "a flat load's capacity is given in units as it grows or shrinks" {
  (horizon, future_growth, unit, expected) = each(
    (2, 0.5, 10.0, (240.0, 230.0, 250.0)),
    (2, 0.5, 1.0, (237.0, 234.0, 241.0)),
    (3, -0.2, 4.0, (108.0, 104.0, 112.0)),
  )

  capacity = flat_analysis().capacity_for(0.1, horizon, 0.95, future_growth, unit)
  expect with_ends(capacity) == expected and capacity.warnings == [:unconfirmed_threshold]
}

test "a heavy tail's capacity is given in units, at the caller's confidence" {
  (confidence, low, high) = each((0.95, 1400.0, 22500.0), (0.8, 1900.0, 11500.0))
  analysis = heavy_analysis()
  expect analysis.capacity_for(0.05, 20, confidence, 0.05).value.to_fixed(1) == "4094.5"

  capacity = analysis.capacity_for(0.05, 20, confidence, 0.05, unit: 100.0)
  expect with_ends(capacity) == (4100.0, low, high)
  expect capacity.warnings == [:far_beyond_record, :unconfirmed_threshold]
}

test "a capacity may be a negative number of units, or none" {
  readings = flat_record().map(reading => Reading { ..reading, value: reading.value - 300.0 })
  analysis = analyze(readings, 72h, Options { thresholds: [-199.0] })
  expect analysis.capacity_for(0.1, 3).value.to_fixed(2) == "-186.42"
  expect with_ends(analysis.capacity_for(0.1, 3, unit: 5.0)) == (-185.0, -190.0, -175.0)
  expect with_ends(analysis.capacity_for(0.1, 3, unit: 500.0)) == (0.0, -500.0, 0.0)
}

test "a unit that isn't positive and finite is refused" {
  unit = each(0.0, -0.0, -5.0, F64.nan(), F64.infinity(), -F64.infinity())
  expect grown_analysis().capacity_for(0.1, 10, unit: unit) fails problem
    and problem is :invalid_unit
    and "{problem}" == "unit has to be positive and finite"
}

test "a chance that's too high is still refused with a unit, but after an invalid unit" {
  analysis = five_peaks()
  expect analysis.capacity_for(0.5, 1, unit: 1.0) fails problem
    and problem is :too_likely(_)
    and "{problem}".ends_with("the highest chance that may be asked for is 0.39346")
  expect analysis.capacity_for(0.39346, 1, unit: 1.0).value == 1.0
  expect analysis.capacity_for(0.5, 1, unit: 0.0) fails :invalid_unit
}

test "in units of any size, a capacity keeps to its chance and its warnings, and gains under one" {
  analysis = five_peaks()
  chance = each(0.39, 0.1, 0.001)
  exact = analysis.capacity_for(chance, 1)
  for count in [0.01, 0.5, 1.0, 1.4, 2.5, 3.0, 7.0, 1e6, 3e15, 9e15, 1e16] {
    unit = exact.value / count
    capacity = analysis.capacity_for(chance, 1, unit: unit)
    expect analysis.chance_of_passing(capacity.value, 1).value <= chance
    expect 0.0 <= capacity.value - exact.value < unit
    expect (capacity.value / unit).is_near(count.ceil(), 1e-15 * count)
    expect capacity.interval.has(capacity.value) and capacity.warnings == exact.warnings
  }
}

test "an infinite capacity stays so in units" {
  huge = heavy_record().map(reading => Reading { ..reading, value: 1e290 * reading.value })
  capacity = analyze(huge, 72h).capacity_for(0.1, 60, future_growth: 1.0, unit: 25.0)
  expect with_ends(capacity) == (F64.infinity(), F64.max_value(), F64.infinity())
}

test "a capacity in units is printed with all of its unit's decimal places" {
  (unit, numbers) = each(
    (0.25, "10621.25 (95% interval 10017.75 to 12172.00)"),
    (2.5, "10622.5 (95% interval 10017.5 to 12172.5)"),
    (0.1, "10621.1 (95% interval 10017.7 to 12171.9)"),
    (25.0, "10625 (95% interval 10000 to 12175)"),
  )

  analysis = analyze(drawn_decade(11, (_, draw) => 100.0 * (60.0 + 5.0 * draw)), 72h)
  expect "{analysis.capacity_for(0.05, 10, unit: unit)}".contains(": {numbers}")
}

test "a capacity is printed in full if its unit's decimal places would take it past 15 figures" {
  analysis = grown_analysis()
  expect "{analysis.capacity_for(0.1, 10, unit: 0.125)}".ends_with(
    ": 174.375 (95% interval 172.250 to 180.750)"
  )

  capacity = analysis.capacity_for(0.1, 10, unit: 1e-300)
  (value, low, high) = with_ends(capacity)
  expect "{capacity}".ends_with(": {value} (95% interval {low} to {high})")
}

test "peaks aren't coarse if none tie, or if any step is just a third of the scale" {
  expect has_coarse_steps([5.0, 1.0, 3.0, 1.0], 3.0)
  expect not has_coarse_steps([5.0, 1.0, 3.0], 3.0)
  expect not has_coarse_steps([4.0, 1.0, 3.0, 1.0], 3.0)
}

test "peaks with strays are coarse if over half tie, at two or more values a coarse step apart" {
  expect has_coarse_steps([1.0, 1.0, 3.0, 3.0, 0.9, 2.0, 3.1], 3.0)
  expect not has_coarse_steps([1.0, 1.0, 3.0, 3.0, 0.9, 2.0, 3.1, 9.0], 3.0)
  expect not has_coarse_steps([1.0, 1.0, 1.0, 1.0, 0.9, 2.0, 3.1], 3.0)
  expect not has_coarse_steps([1.0, 1.0, 3.0, 3.0, 4.0, 4.0, 3.1], 3.0)
}
