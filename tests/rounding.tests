// Checks that rounded readings get much the same levels when they're slightly off their steps.

import random
import ../extremes { Options, Reading, analyze }
import ../src/samples { Draws, daily, drawn_decade, metered, tenths }

// At a scale of 1, the true 50-year level is 19.8.
fn whole_numbers(seed: Int, scale: F64 = 1.0) -> List<Reading> {
  drawn_decade(seed, (_, draw) => (10.0 + scale * draw).round())
}

fn with_stray(seed: Int, stray: F64) -> List<Reading> {
  var readings = whole_numbers(seed)
  readings[100].value = stray
  readings
}

fn level_of(readings: [Reading], growth: F64 = 0.0) -> F64 {
  analyze(readings, 72h, Options { growth }).tail().bare_level(50.0)
}

// The evidence and the 50-year level as a user would read them, or else the refusal.
fn report(loads: [F64]) -> Text {
  analysis = analyze(daily(loads), 0s) catch problem { return "{problem}" }
  "{analysis.evidence}\n{analysis.level(50.0)}"
}

test "one stray among rounded readings doesn't make a level absurd" {
  stray = each(14.99, 14.9)
  expect level_of(whole_numbers(120)).to_fixed(3) == "20.067"
  expect 18.0 <= level_of(with_stray(120, stray)) <= 22.0
  for seed in 101..=140 { expect 15.0 <= level_of(with_stray(seed, stray)) <= 30.0 }
}

test "a stray reading just under a step is bunched with it, so thresholds stay between steps" {
  analysis = analyze(with_stray(120, 14.99), 72h)
  trials = analysis.evidence.trials
  expect trials.map(trial => trial.threshold.round_to(9)) == [12.5, 13.5, 14.495]
  expect trials.map(trial => trial.episode_count) == [236, 116, 42]
  expect analysis.evidence.chosen == 0
  expect "{analysis.level(50.0)}".starts_with(
    "50-year level: 20.067 (95% interval 18.840 to 22.812)"
  )
}

test "a small growth on rounded readings doesn't make a level absurd" {
  growth = each(0.0001, 0.001, 0.002)
  expect 18.0 <= level_of(whole_numbers(134), growth) <= 22.0
  for seed in 101..=140 { expect 15.0 <= level_of(whole_numbers(seed), growth) <= 30.0 }
}

test "rates from a clock that's up to a minute out don't make a level absurd" {
  for seed in 101..=140 {
    var draws = Draws { state: seed }
    rates = List.filled_by(3653, _ => {
      count = (10.0 + draws.exponential()).round()
      count * 86400.0 / (86400.0 + (120.0 * (draws.uniform() - 0.5)).round())
    })

    expect 15.0 <= level_of(daily(rates)) <= 30.0
  }
}

test "however many readings are a little off their steps, either way, the level stays near" {
  set_time_limit(120s)
  scale = each(0.5, 1.0, 2.0)
  share = each(0.01, 0.3, 1.0)
  error = each(1e-4, 0.01, 0.1)
  (least, most) = each((-error, 0.0), (-error, error), (0.0, error))
  for seed in 101..=105 {
    var rng = random.new(u64(seed))
    exact = whole_numbers(seed, scale)
    moved = exact.map(reading => {
      offset = if rng.chance(share) { least + (most - least) * rng.float() } else { 0.0 }
      Reading { ..reading, value: reading.value + offset }
    })

    expect level_of(moved).is_near(level_of(exact), scale)
  }
}

test "loads that are differences of a meter's totals get a level near their highest" {
  loads = metered(tenths(0.5, 3653, 194), 0.0)
  expect loads.max() == 4.0
  expect 4.0 < analyze(daily(loads), 0s).level(50.0).value < 6.0
}

test "float error in the readings changes nothing that's printed" {
  set_time_limit(120s)
  scale = each(0.02, 0.05, 0.1, 0.5, 2.0)
  (base, cap) = each((0.0, 99.0), (12.3, 99.0), (0.0, 1.3))
  start = each(0.0, 1e4, 1e7)
  for seed in 0..3 {
    loads = tenths(scale, 1000, u64(seed)).map(load => min(base + load, cap).round_to(1))
    expect report(metered(loads, start)) == report(loads)
  }
}
