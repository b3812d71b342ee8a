// How often intervals hold the truth, on records whose true levels and chances are known.

import random
import ../extremes { Analysis, Options, Problem, Reading, analyze, year }
import ../src/samples { daily, hour, pareto_excess, with_growth }
import ./records { random_decade }

// How many intervals lay wholly under the truth, which is the unsafe side, and how many over it.
data Misses { too_low: Int = 0, too_high: Int = 0 }

fn misses_in_200(
  true_50_year_level: F64,
  analysis_of: fn(u64) -> Analysis fails Problem,
) -> Misses {
  var misses = Misses {}
  for seed in 0..200 {
    interval = analysis_of(u64(seed)).level(50.0).interval
    expect interval.low.is_finite() and interval.high.is_finite()
    if interval.high < true_50_year_level { misses.too_low += 1 }
    if interval.low > true_50_year_level { misses.too_high += 1 }
  }

  misses
}

// Ten years of daily load that's under 100 except in storms, which come 12 times a year on average.
// A storm's peak is Pareto, and it has three lesser highs and a dip.
fn stormy_decade(shape: F64, seed: u64) -> List<Reading> {
  var rng = random.new(seed)
  var loads = List.filled_by(3653, _ => 100.0 - rng.float())
  for start in 0..3650 by 10 {
    if not rng.chance(120.0 / 365.0) { continue }
    excess = pareto_excess(shape, 1.0 - rng.float())
    for day in [0, 2, 5] {
      loads[start + day] = 100.0 + excess * (1.0 - 0.2 * rng.float())
    }

    loads[start + 1] = 100.0 + excess
  }

  daily(loads)
}

// The next day's value of a standard normal series.
fn next_score(score: F64, correlation: F64, edit rng: random.Rng) -> F64 {
  correlation * score + (1.0 - correlation * correlation).sqrt() * rng.normal()
}

// Ten years of bell-shaped daily load, with a mean of 100 and a standard deviation of 5.
fn bell_decade(correlation: F64, seed: u64) -> List<Reading> {
  var rng = random.new(seed), loads = List<F64>()
  var score = rng.normal()
  for _ in 0..3653 {
    score = next_score(score, correlation, edit rng)
    loads.push(100.0 + 5.0 * score)
  }

  daily(loads)
}

// The mean years between that load's episodes above a level. Each episode has one last high day, so
// this draws high days, and counts those that a quiet gap follows.
fn true_bell_period(level: F64, correlation: F64, gap_days: Int) -> F64 {
  limit = (level - 100.0) / 5.0
  var rng = random.new(1), high_days = 0, last_days = 0
  while high_days < 20_000 {
    // Marsaglia's way to draw from a normal tail.
    var score = (limit * limit - 2.0 * (1.0 - rng.float()).ln()).sqrt(), is_last = true
    if not rng.chance(limit / score) { continue }
    for _ in 0..gap_days {
      score = next_score(score, correlation, edit rng)
      if score > limit { is_last = false }
    }

    high_days += 1
    if is_last { last_days += 1 }
  }

  high_days_per_year = 365.25 * (limit / 2.0.sqrt()).erfc() / 2.0
  F64(high_days) / F64(last_days) / high_days_per_year
}

// Ten years of peaks above 100 at today's load, read while the load grew by 3% a year.
fn grown_decade(seed: u64) -> Analysis {
  today = random_decade(0.0, seed)
    .map(reading => Reading { ..reading, value: 100.0 + 10.0 * reading.value })
  readings = with_growth(today + [Reading { time: hour(87660), value: 0.0 }], 0.03)
  analyze(readings, 0s, Options { growth: 0.03, thresholds: [100.0], record_length: year * 10 })
}

// The share of 1,000 made-up decades after that one in which the load passes a capacity. Here it
// grows smoothly, and not a month at a time.
fn share_passing(capacity: F64) -> F64 {
  var passed = 0
  for seed in 0..1000 {
    if random_decade(0.0, u64(1000 + seed)).any(reading => {
      years = (reading.time - hour(0)).float_seconds() / year.float_seconds()
      (100.0 + 10.0 * reading.value) * 1.03.pow(years) > capacity
    }) {
      passed += 1
    }
  }

  F64(passed) / 1000.0
}

// The true chance that bell-shaped load with independent days passes a capacity, as it grows daily.
fn true_bell_chance(capacity: F64, horizon: Int, growth: F64) -> F64 {
  var never_passed = 1.0
  for day in 1..=horizon * 1461 / 4 {
    score = (capacity / (1.0 + growth).pow(F64(day) / 365.25) - 100.0) / 5.0
    never_passed *= 1.0 - (score / 2.0.sqrt()).erfc() / 2.0
  }

  1.0 - never_passed
}

test "about 95 in 100 intervals hold the true level of lone Pareto peaks" {
  set_time_limit(120s)
  shape = each(-0.2, 0.0, 0.3)
  truth = pareto_excess(shape, 1.0 / (12.0 * 50.0))
  var held = 0
  for seed in 0..200 {
    analysis = analyze(random_decade(shape, u64(seed)), 0s, Options { record_length: year * 10 })
    if analysis.level(50.0).interval.has(truth) { held += 1 }
  }

  // This is 190, give or take three standard deviations.
  expect 181 <= held <= 199
}

test "about 95 in 100 intervals hold the true level when storms have to be grouped" {
  set_time_limit(120s)
  shape = each(-0.2, 0.0, 0.3)
  truth = 100.0 + pareto_excess(shape, 1.0 / (12.0 * 50.0))
  options = Options { thresholds: [100.0] }
  misses = misses_in_200(truth, seed => analyze(stormy_decade(shape, seed), 72h, options))

  // This is 10, give or take three standard deviations.
  expect 1 <= misses.too_low + misses.too_high <= 19
}

// An interval takes the threshold as given, so a poor choice of one adds misses. These seeds are
// unlucky: over 2,000, about 8 in 100 miss, against 6 with the threshold given.
test "choosing the threshold for Pareto storms costs as many misses as the README says" {
  set_time_limit(120s)
  (shape, expected) = each(
    (-0.2, Misses { too_low: 12, too_high: 7 }),
    (0.0, Misses { too_low: 12, too_high: 12 }),
    (0.3, Misses { too_low: 9, too_high: 15 }),
  )

  truth = 100.0 + pareto_excess(shape, 1.0 / (12.0 * 50.0))
  expect misses_in_200(truth, seed => analyze(stormy_decade(shape, seed), 72h)) == expected
}

// This records a shortfall: 95% would mean about 10 misses, but that only holds for Pareto tails.
// The counts are exact so that they can't grow unnoticed, and so that README.md's stay true.
test "on bell-shaped load, intervals are too low as often as the README says" {
  set_time_limit(120s)
  (correlation, gap_days, truth, expected) = each(
    (0.7, 3, 119.22, Misses { too_low: 26, too_high: 2 }),
    (0.0, 0, 119.34, Misses { too_low: 64, too_high: 2 }),
  )

  expect true_bell_period(truth, correlation, gap_days).is_near(50.0, 0.5)
  expect misses_in_200(truth, seed => analyze(bell_decade(correlation, seed), 24h * gap_days))
    == expected
}

test "about 95 in 100 intervals hold the true chance that a growing load passes a capacity" {
  set_time_limit(120s)
  truth = share_passing(210.0)
  expect truth.is_near(0.083, 0.026)  // By the formula, give or take three standard deviations.
  var held = 0
  for seed in 0..200 {
    if grown_decade(u64(seed)).chance_of_passing(210.0, 10).interval.has(truth) { held += 1 }
  }

  // This is 190, give or take three standard deviations.
  expect 181 <= held <= 199
}

test "on bell-shaped load that grows fast, a typical capacity for 10% has about that chance" {
  set_time_limit(120s)
  (growth, horizon) = each((0.1, 5), (0.2, 3))
  var chances = List<F64>()
  for seed in 0..15 {
    capacity = analyze(bell_decade(0.0, u64(seed)), 0s).capacity_for(0.1, horizon, 0.95, growth)
    chances.push(true_bell_chance(capacity.value, horizon, growth))
  }

  expect chances.sorted()[7].is_near(0.1, 0.03)
}
