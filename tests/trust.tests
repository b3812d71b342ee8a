// Checks the whole package on records whose true levels are known, and on awkward ones.

import random
import ../extremes { Analysis, Options, Reading, analyze, year }
import ../src/samples { hour, hourly, pareto_excess, random_excesses }

// Ten years of peaks that arrive at random, 12 times a year on average.
fn random_decade(shape: F64, seed: u64) -> List<Reading> {
  var rng = random.new(seed), readings = List<Reading>()
  for at in 0..=10 * 1461 {
    if rng.chance(12.0 / 1461.0) {
      readings.push(Reading { time: hour(6 * at), value: pareto_excess(shape, 1.0 - rng.float()) })
    }
  }

  readings
}

test "about 95 in 100 intervals hold the true level" {
  set_time_limit(120s)
  shape = each(-0.2, 0.0, 0.3)
  truth = pareto_excess(shape, 1.0 / (12.0 * 50.0))
  var held = 0
  for seed in 0..200 {
    analysis = analyze(random_decade(shape, u64(seed)), 0s, Options { record_length: year * 10 })
    if analysis.level(50.0).interval.has(truth) { held += 1 }
  }

  // This is 190, give or take three standard deviations.
  expect 181 <= held <= 199
}

test "the units of the readings don't matter" {
  (factor, offset) = each((1e-200, 0.0), (1e200, 0.0), (1.8, -459.67))
  peaks = random_excesses(0.1, 300, 4)
  plain = analyze(hourly(peaks), 0s).level(1.0)
  converted = analyze(hourly(peaks.map(peak => peak * factor + offset)), 0s).level(1.0)
  expect ((converted.value - offset) / factor).is_near(plain.value, 1e-4)
  expect ((converted.interval.low - offset) / factor).is_near(plain.interval.low, 1e-4)
  expect ((converted.interval.high - offset) / factor).is_near(plain.interval.high, 1e-4)
}

fn check_levels(analysis: Analysis) {
  var commoner = analysis.level(analysis.shortest_period())
  for factor in [2.0, 50.0, 1e6] {
    rarer = analysis.level(analysis.shortest_period() * factor)
    expect rarer.value >= commoner.value and rarer.interval.has(rarer.value)
    commoner = rarer
  }
}

fn check_refused_or_sound(readings: [Reading], quiet_gap: Duration) {
  analysis = analyze(readings, quiet_gap, Options { min_episodes: 3 }) catch problem {
    expect problem is :no_usable_threshold(_) | :reading_not_finite(_)
    return
  }

  tail = analysis.tail()
  expect tail.scale > 0.0 and tail.scale.is_finite() and tail.shape >= -1.0 - 1e-12
  expect "{analysis.evidence}".count("chosen") == 1
  check_levels(analysis)
}

test "any readings at all are either refused or give a sound answer" (
  pairs: List<(u8, F64)>,
  gap_minutes: u8,
) {
  readings = pairs.map(((at, value)) => Reading { time: hour(Int(at)), value })
  check_refused_or_sound(readings, 1m * Int(gap_minutes))
}

test "so are readings at the limits of floats" {
  values = [
    -F64.max_value(),
    -1e300,
    0.0,
    5e-324,
    1e-323,
    1e-310,
    1.0,
    1.0 + F64.epsilon(),
    1e300,
    F64.max_value(),
  ]
  var rng = random.new(u64(each(0..400)))
  pool = rng.sample(values, 3)
  check_refused_or_sound(hourly(List.filled_by(8, _ => pool[rng.below(3)])), 0s)
}

test "the ends of an interval rise with rarity too" {
  analysis = analyze(random_decade(each(-0.7, 0.0, 0.8), u64(each(0..3))), 0s)
  intervals = [1.0, 2.0, 10.0, 11.0, 50.0, 1000.0].map(years => analysis.level(years).interval)
  expect intervals.map(interval => interval.low).is_sorted()
  expect intervals.map(interval => interval.high).is_sorted()
}
