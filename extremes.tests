// How `analyze` groups a record, chooses its threshold and checks its input. Each other subject has
// a file in tests/.

import random
import ./src/samples { daily, hour, hourly, ideal_excesses, random_excesses }
import ./tests/records { ten_years }

// Each peak becomes a storm of seven hourly readings, with a dip in it and a calm after it.
fn storms(peaks: [F64]) -> List<Reading> {
  var values = List<F64>()
  for peak in peaks {
    values.extend([peak * 0.9, 0.0, peak, peak * 0.95, 0.0, 0.0, 0.0])
  }

  hourly(values)
}

// Episodes and the record

test "a storm counts just as its peak would alone" {
  peaks = random_excesses(0.1, 200, 1)
  whole = analyze(storms(peaks), 2h, ten_years)
  bare = analyze(hourly(peaks), 0s, ten_years)
  expect whole.tail() == bare.tail() and whole.evidence.trials == bare.evidence.trials
}

test "the order of the readings doesn't matter" {
  var readings = storms(random_excesses(0.1, 80, 2)), rng = random.new(3)
  before = analyze(readings, 2h)
  rng.shuffle(edit readings)
  expect analyze(readings, 2h) == before
}

test "readings may share a time, and may be from before 1970" {
  days = [-400, -400, -400, -100, 0, 0, 300, 700, 700]
  values = [3.0, 9.0, 4.0, 2.0, 1.0, 6.0, 4.0, 15.0, 0.0]
  readings = List.filled_by(9, at => Reading { time: hour(24 * days[at]), value: values[at] })
  analysis = analyze(readings, 0s, Options { min_episodes: 3, thresholds: [0.0] })
  expect analysis.episodes.map(episode => episode.peak.value) == [9.0, 2.0, 6.0, 4.0, 15.0]
  expect analysis.record_years.to_fixed(4) == "3.0116"
  expect analysis.level(10.0).value.to_fixed(3) == "14.097"
}

test "the record lasts from its first reading to its last, unless the caller says otherwise" {
  readings = hourly(ideal_excesses(0.0, 101))
  expect analyze(readings, 0s).record_years == 100.0 / 8766.0
  expect analyze(readings, 0s, ten_years).tail().episodes_per_year == 10.1
}

test "in a record of any length, about one peak passes the level for that length" {
  years = each(1, 13, 100, 5000)
  is_length_given = each(true, false)

  // The record's ends are quiet, and are out of order. A length that's given overrides them.
  start = hour(-1)
  end = start + year * (if is_length_given { 20 } else { years })
  ends = [Reading { time: end, value: 0.0 }, Reading { time: start, value: 0.0 }]
  peaks = ideal_excesses(0.0, 200)
  analysis = analyze(hourly(peaks) + ends, 0s, Options {
    thresholds: [0.0, 1.0],
    record_length: if is_length_given { year * years } else { none },
  })

  expect analysis.record_years == F64(years)
  expect analysis.tail().episodes_per_year == 200.0 / F64(years)
  expect analysis.shortest_period().is_near(F64(years) / 200.0, 1e-12)
  level = analysis.level(F64(years))
  expect peaks.count(peak => peak > level.value) == 1
  expect analysis.level(4.0 * F64(years)).warnings.is_empty()
  expect analysis.level(4.001 * F64(years)).warnings == [:far_beyond_record]
}

// The threshold

test "a tail that's Pareto all the way down gets the lowest threshold" {
  shape = each(-0.3, 0.0, 0.4)
  analysis = analyze(hourly(ideal_excesses(shape, 600)), 0s)
  expect analysis.evidence.chosen == 0 and analysis.evidence.is_confirmed()
  expect analysis.episodes.size == 300 and analysis.tail().shape.is_near(shape, 0.02)
}

test "the first threshold inside the tail is chosen" {
  // Everyday peaks are spread evenly up to 100, and only those above have a Pareto tail.
  everyday = List.filled_by(1800, at => 90.0 + F64(at) / 180.0)
  rare = ideal_excesses(0.1, 200).map(excess => 100.0 + 10.0 * excess)
  analysis = analyze(hourly(everyday + rare), 0s)
  expect analysis.evidence.trials.find_where(trial => trial.threshold >= 100.0)
    == analysis.evidence.chosen
  expect analysis.tail().shape.is_near(0.1, 0.15) and analysis.evidence.is_confirmed()
}

test "thresholds whose shapes are all -1 agree with each other" {
  evidence = analyze(daily(random_excesses(-3.0, 40, 1496)), 0s).evidence
  expect evidence.trials.all(trial => trial.outcome is :fitted(shape) and shape.value < -0.999999)
  expect evidence.chosen == 0 and not "{evidence}".contains("differs")
}

test "the proposed thresholds go up until the caller's min_episodes are left" {
  min_episodes = each(3, 10, 100)
  trials = analyze(hourly(ideal_excesses(0.0, 1000)), 0s, Options { min_episodes }).evidence.trials
  expect trials.first()?.episode_count == 500 and trials.last()?.episode_count == min_episodes
}

test "the caller's thresholds are tried from the lowest up, and just enough episodes will do" {
  readings = hourly(ideal_excesses(0.0, 30))
  analysis = analyze(readings, 0s, Options { thresholds: [0.02, 0.0, 0.0] })
  expect analysis.evidence.trials.map(trial => trial.episode_count) == [30, 29]
  expect analysis.evidence.chosen == 0 and analysis.evidence.trials[1].outcome == :too_few_episodes
}

test "a trial is the same as when its threshold is tried alone, and has the shape of that tail" {
  readings = storms(random_excesses(0.1, 200, 5))
  trials = analyze(readings, 2h).evidence.trials
  expect trials.size == 20 and trials.map(trial => trial.threshold).is_sorted()
  for trial in trials {
    alone = analyze(readings, 2h, Options { thresholds: [trial.threshold] })
    expect alone.evidence.trials == [trial] and alone.episodes.size == trial.episode_count
    expect trial.outcome is :fitted(shape) and shape.value == alone.tail().shape
  }
}

// Invalid input

test "bad input is refused" {
  readings = hourly([1.0, 2.0])
  bad = each(F64.nan(), F64.infinity(), -F64.infinity())
  expect analyze(readings, -1us) fails :negative_gap
  expect analyze(hourly([1.0, bad]), 0s) fails :reading_not_finite(1)
  expect analyze(readings, 0s, Options { min_episodes: 2 }) fails :invalid_min_episodes
  expect analyze(readings, 0s, Options { thresholds: [] }) fails :invalid_thresholds
  expect analyze(readings, 0s, Options { thresholds: [1.0, bad] }) fails :invalid_thresholds
  expect analyze(readings, 0s, Options { record_length: 0s }) fails :invalid_record_length
}

test "of several invalid inputs, each is named in turn as those before it are put right" {
  readings = hourly([1.0, F64.nan()])
  (mended, reason) = each(
    (0, "the quiet gap is negative"),
    (1, "min_episodes has to be at least 3"),
    (2, "record_length has to be positive"),
    (3, "thresholds has to be one or more finite numbers"),
    (4, "growth has to be from -0.5 to 1"),
    (5, "the reading at index 1 isn't a finite number"),
  )

  quiet_gap = if mended < 1 { -1s } else { 72h }
  options = Options {
    min_episodes: if mended < 2 { 2 } else { 3 },
    record_length: if mended < 3 { 0s } else { year },
    thresholds: [if mended < 4 { F64.nan() } else { 0.0 }],
    growth: if mended < 5 { 2.0 } else { 0.0 },
  }

  expect analyze(readings, quiet_gap, options) fails problem and "{problem}" == reason
}
