// Checks that any readings at all, however awkward, are either refused or give a sound answer.

import random
import ../extremes { Analysis, Options, Reading, analyze }
import ../src/samples { Percent, hour, hourly }

fn check_levels(analysis: Analysis) {
  var commoner = analysis.level(analysis.shortest_period())
  for factor in [2.0, 50.0, 1e6] {
    rarer = analysis.level(analysis.shortest_period() * factor)
    expect rarer.value >= commoner.value and rarer.interval.has(rarer.value)
    commoner = rarer
  }
}

// These records have at least an episode a year, so the worst month alone allows a chance of 7%.
fn check_plans(analysis: Analysis) {
  capacity = analysis.capacity_for(0.07, 2)
  expect capacity.interval.has(capacity.value)
  chance = analysis.chance_of_passing(capacity.value, 2)
  expect 0.0 <= chance.interval.low <= chance.value <= chance.interval.high <= 1.0
  expect chance.value <= 0.07
}

fn check_refused_or_sound(readings: [Reading], quiet_gap: Duration, growth: F64 = 0.0) {
  analysis = analyze(readings, quiet_gap, Options { min_episodes: 3, growth }) catch problem {
    expect problem is :no_usable_threshold(_) | :reading_not_finite(_)
    return
  }

  tail = analysis.tail()
  expect tail.scale > 0.0 and tail.scale.is_finite() and tail.shape >= -1.0 - 1e-12
  expect "{analysis.evidence}".count("chosen") == 1
  check_levels(analysis)
  check_plans(analysis)
}

test "any readings at all are either refused or give a sound answer" (
  pairs: List<(u8, F64)>,
  gap_minutes: u8,
) {
  set_time_limit(120s)
  readings = pairs.map(((at, value)) => Reading { time: hour(Int(at)), value })
  check_refused_or_sound(readings, 1m * Int(gap_minutes))
}

test "any readings with any growth are either refused or give a sound answer" (
  pairs: List<(u8, F64)>,
  growth: Percent,
) {
  set_time_limit(120s)
  readings = pairs.map(((at, value)) => Reading { time: hour(100 * Int(at)), value })
  check_refused_or_sound(readings, 0s, F64(growth) / 100.0)
}

test "readings at the limits of floats are either refused or give a sound answer" {
  set_time_limit(120s)
  values = [
    -F64.max_value(),
    -1e300,
    0.0,
    5e-324,
    1e-323,
    1e-310,
    1.0,
    1.0 + F64.epsilon(),
    1e300,
    F64.max_value(),
  ]
  var rng = random.new(u64(each(0..400)))
  pool = rng.sample(values, 3)
  check_refused_or_sound(
    hourly(List.filled_by(8, _ => pool[rng.below(3)])),
    0s,
    each(0.0, -0.5, 1.0),
  )
}
