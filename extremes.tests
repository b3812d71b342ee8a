import random
import ./src/samples {
  daily, hour, hourly, ideal_excesses, metered, pareto_excess, random_excesses, seasonal, tenths,
  with_growth,
}
import ./tests/records {
  five_peaks, grown_analysis, grown_record, heavy_analysis, heavy_record, ideal_decade, ten_years,
}

// Each peak becomes a storm of seven hourly readings, with a dip in it and a calm after it.
fn storms(peaks: [F64]) -> List<Reading> {
  var values = List<F64>()
  for peak in peaks {
    values.extend([peak * 0.9, 0.0, peak, peak * 0.95, 0.0, 0.0, 0.0])
  }

  hourly(values)
}

test "a storm counts just as its peak would alone" {
  peaks = random_excesses(0.1, 200, 1)
  whole = analyze(storms(peaks), 2h, ten_years)
  bare = analyze(hourly(peaks), 0s, ten_years)
  expect whole.tail() == bare.tail() and whole.evidence.trials == bare.evidence.trials
}

test "a tail that's Pareto all the way down gets the lowest threshold" {
  shape = each(-0.3, 0.0, 0.4)
  analysis = analyze(hourly(ideal_excesses(shape, 600)), 0s)
  expect analysis.evidence.chosen == 0 and analysis.evidence.is_confirmed()
  expect analysis.episodes.size == 300 and analysis.tail().shape.is_near(shape, 0.02)
}

test "the first threshold inside the tail is chosen" {
  // Everyday peaks are spread evenly up to 100, and only those above have a Pareto tail.
  everyday = List.filled_by(1800, at => 90.0 + F64(at) / 180.0)
  rare = ideal_excesses(0.1, 200).map(excess => 100.0 + 10.0 * excess)
  analysis = analyze(hourly(everyday + rare), 0s)
  expect analysis.evidence.trials.find_where(trial => trial.threshold >= 100.0)
    == analysis.evidence.chosen
  expect analysis.tail().shape.is_near(0.1, 0.15) and analysis.evidence.is_confirmed()
}

test "the order of the readings doesn't matter" {
  var readings = storms(random_excesses(0.1, 80, 2)), rng = random.new(3)
  before = analyze(readings, 2h)
  rng.shuffle(edit readings)
  expect analyze(readings, 2h) == before
}

test "the caller's thresholds are tried from the lowest up, and just enough episodes will do" {
  readings = hourly(ideal_excesses(0.0, 30))
  analysis = analyze(readings, 0s, Options { thresholds: [0.02, 0.0, 0.0] })
  expect analysis.evidence.trials.map(trial => trial.episode_count) == [30, 29]
  expect analysis.evidence.chosen == 0 and analysis.evidence.trials[1].outcome == :too_few_episodes
}

test "the proposed thresholds go up until the caller's min_episodes are left" {
  min_episodes = each(3, 10, 100)
  trials = analyze(hourly(ideal_excesses(0.0, 1000)), 0s, Options { min_episodes }).evidence.trials
  expect trials.first()?.episode_count == 500 and trials.last()?.episode_count == min_episodes
}

test "a trial is the same as when its threshold is tried alone, and has the shape of that tail" {
  readings = storms(random_excesses(0.1, 200, 5))
  trials = analyze(readings, 2h).evidence.trials
  expect trials.size == 20 and trials.map(trial => trial.threshold).is_sorted()
  for trial in trials {
    alone = analyze(readings, 2h, Options { thresholds: [trial.threshold] })
    expect alone.evidence.trials == [trial] and alone.episodes.size == trial.episode_count
    expect trial.outcome is :fitted(shape) and shape.value == alone.tail().shape
  }
}

test "the record lasts from its first reading to its last, unless the caller says otherwise" {
  readings = hourly(ideal_excesses(0.0, 101))
  expect analyze(readings, 0s).record_years == 100.0 / 8766.0
  expect analyze(readings, 0s, ten_years).tail().episodes_per_year == 10.1
}

test "in a record of any length, about one peak passes the level for that length" {
  years = each(1, 13, 100, 5000)
  is_length_given = each(true, false)

  // The record's ends are quiet, and are out of order. A length that's given overrides them.
  start = hour(-1)
  end = start + year * (if is_length_given { 20 } else { years })
  ends = [Reading { time: end, value: 0.0 }, Reading { time: start, value: 0.0 }]
  peaks = ideal_excesses(0.0, 200)
  analysis = analyze(hourly(peaks) + ends, 0s, Options {
    thresholds: [0.0, 1.0],
    record_length: if is_length_given { year * years } else { none },
  })

  expect analysis.record_years == F64(years)
  expect analysis.tail().episodes_per_year == 200.0 / F64(years)
  expect analysis.shortest_period().is_near(F64(years) / 200.0, 1e-12)
  level = analysis.level(F64(years))
  expect peaks.count(peak => peak > level.value) == 1
  expect analysis.level(4.0 * F64(years)).warnings.is_empty()
  expect analysis.level(4.001 * F64(years)).warnings == [:far_beyond_record]
}

test "bad input is refused" {
  readings = hourly([1.0, 2.0])
  bad = each(F64.nan(), F64.infinity(), -F64.infinity())
  expect analyze(readings, -1us) fails :negative_gap
  expect analyze(hourly([1.0, bad]), 0s) fails :reading_not_finite(1)
  expect analyze(readings, 0s, Options { min_episodes: 2 }) fails :invalid_min_episodes
  expect analyze(readings, 0s, Options { thresholds: [] }) fails :invalid_thresholds
  expect analyze(readings, 0s, Options { thresholds: [1.0, bad] }) fails :invalid_thresholds
  expect analyze(readings, 0s, Options { record_length: 0s }) fails :invalid_record_length
}

test "a level is close to the true one, and more confidence widens its interval" {
  shape = each(-0.3, 0.0, 0.2)
  analysis = ideal_decade(shape, 1000)
  truth = pareto_excess(shape, 1.0 / 5000.0)
  level = analysis.level(50.0)
  expect level.value.is_near(truth, truth * 0.02) and level.interval.has(truth)

  wider = analysis.level(50.0, confidence: 0.99).interval
  expect wider.low < level.interval.low and level.interval.high < wider.high
}

test "a level that can't be given is refused" {
  analysis = ideal_decade(0.0, 40)
  expect analysis.level(0.25).value == analysis.tail().threshold
  expect analysis.level(0.24) fails :too_common(_)
  expect analysis.shortest_period() == 0.25
  expect analysis.level(each(0.0, -1.0, F64.nan(), F64.infinity())) fails :invalid_years
  expect analysis.level(10.0, each(0.0, 1.0, 95.0, F64.nan())) fails :invalid_confidence
  expect analysis.level(-1.0, 95.0) fails :invalid_years
  expect analysis.level(0.24, 95.0) fails :invalid_confidence
}

test "a capacity under the threshold, or that's not a number, is refused" {
  tail = analyze(heavy_record(), 72h).tail()
  expect tail.threshold.to_fixed(2) == "108.25"
  expect tail.return_period(F64.nan()) fails :invalid_capacity
  expect tail.return_period(each(70.0, 80.0, 108.0, -F64.infinity())) fails problem
    and problem == :under_threshold(tail.threshold)
    and "{problem}" == "that capacity is under the threshold of 108.25, where the tail says nothing"
}

test "a capacity from the threshold up has a return period" {
  expect analyze(heavy_record(), 72h).tail().return_period(200.0).to_fixed(4) == "0.9971"

  tail = heavy_analysis().tail()
  expect tail.return_period(110.0).to_fixed(6) == "0.061517"
  expect tail.return_period(109.999) fails :under_threshold(_)
}

test "loads that are differences of a meter's totals get a level near their highest" {
  loads = metered(tenths(0.5, 3653, 194), 0.0)
  expect loads.max() == 4.0
  expect 4.0 < analyze(daily(loads), 0s).level(50.0).value < 6.0
}

test "thresholds whose shapes are all -1 agree with each other" {
  evidence = analyze(daily(random_excesses(-3.0, 40, 1496)), 0s).evidence
  expect evidence.trials.all(trial => trial.outcome is :fitted(shape) and shape.value < -0.999999)
  expect evidence.chosen == 0 and not "{evidence}".contains("differs")
}

test "readings near 50000 get enough figures to tell levels and thresholds apart" {
  readings = seasonal(11, 3653).map(reading => {
    Reading { ..reading, value: 50000.0 + (reading.value - 100.0) / 50.0 }
  })

  analysis = analyze(readings, 72h)
  expect "{analysis.level(10.0)}" == "10-year level: 50000.63 (95% interval 50000.60 to 50000.72)"
  expect "{analysis.level(50.0)}".starts_with(
    "50-year level: 50000.7 (95% interval 50000.6 to 50000.8)"
  )

  rows = "{analysis.evidence}"
  expect rows.lines()[1].starts_with("   50000.066 ")
  expect rows.lines()[1].ends_with("  shape differs at 50000.123")
  expect rows.lines().last_items(2).map(row => row[..13]) == ["   50000.499 ", "   50000.504 "]
}

test "a bare level is refused for too short a period, or an invalid one" {
  tail = heavy_analysis().tail()
  expect tail.bare_level(1.0).to_fixed(2) == "200.12"
  expect tail.bare_level(0.062).to_fixed(2) == "110.12"
  expect tail.bare_level(0.06) fails :too_common(shortest) and shortest.to_fixed(6) == "0.061517"
  expect tail.bare_level(each(0.0, -1.0, F64.nan(), F64.infinity())) fails :invalid_years
}

test "an interval takes in the plausible tails around a lesser summit of the likelihood" {
  expect "{five_peaks().level(50.0, confidence: 0.1)}".starts_with(
    "50-year level: 14.400 (10% interval 14.365 to 15.809)"
  )
}

test "a record that grew is fitted at today's load" {
  analysis = grown_analysis()
  expect analysis.tail().threshold.to_fixed(2) == "113.20" and analysis.episodes.size == 80
  expect "{analysis.level(50.0)}".starts_with(
    "50-year level: 132.88 (95% interval 131.36 to 139.86)"
  )

  first = analysis.episodes[0]
  expect first.peak.time == hour(24 * 18) and first.peak.value.to_fixed(2) == "117.75"
  expect first.peak_as_read == grown_record()[18].value
  expect first.peak_as_read.to_fixed(3) == "87.751"
}

test "with no growth given, a record that grew is fitted as it was read" {
  analysis = analyze(grown_record(), 72h)
  expect analysis.tail().threshold.to_fixed(3) == "94.580"
  expect "{analysis.level(50.0)}".starts_with(
    "50-year level: 136.34 (95% interval 120.84 to 217.74)"
  )

  expect analysis.episodes.all(episode => episode.peak_as_read == episode.peak.value)
}

test "the caller's thresholds are at today's load, whatever the growth or the readings' order" {
  rate = each(-0.5, -0.02, 0.03, 1.0)
  var readings = with_growth(seasonal(11, 3653), rate), rng = random.new(1)
  rng.shuffle(edit readings)
  analysis = analyze(readings, 72h, Options { growth: rate, thresholds: [120.0] })
  expect analysis.episodes.size == 64 and analysis.level(50.0).value.to_fixed(2) == "132.44"
}

test "an invalid growth is refused, and so is a reading that overflows when it's restated" {
  readings = [Reading { time: hour(8766), value: 1e308 }, Reading { time: hour(0), value: 1e308 }]
  expect analyze(readings, 72h, Options { growth: 1.0 }) fails :reading_not_finite(1)
  expect analyze(readings, 72h, Options { growth: 0.5 }) fails :no_usable_threshold(_)

  invalid = Options { growth: each(3.0, 1.001, -0.501, -0.6, F64.nan()) }
  expect analyze(readings, 72h, invalid) fails problem
    and problem is :invalid_growth
    and "{problem}" == "growth has to be from -0.5 to 1"
}

test "peaks aren't coarse if none tie, or if any step is just a third of the scale" {
  expect has_coarse_steps([5.0, 1.0, 3.0, 1.0], 3.0)
  expect not has_coarse_steps([5.0, 1.0, 3.0], 3.0)
  expect not has_coarse_steps([4.0, 1.0, 3.0, 1.0], 3.0)
}

test "peaks with strays are coarse if over half tie, at two or more values a coarse step apart" {
  expect has_coarse_steps([1.0, 1.0, 3.0, 3.0, 0.9, 2.0, 3.1], 3.0)
  expect not has_coarse_steps([1.0, 1.0, 3.0, 3.0, 0.9, 2.0, 3.1, 9.0], 3.0)
  expect not has_coarse_steps([1.0, 1.0, 1.0, 1.0, 0.9, 2.0, 3.1], 3.0)
  expect not has_coarse_steps([1.0, 1.0, 3.0, 3.0, 4.0, 4.0, 3.1], 3.0)
}
