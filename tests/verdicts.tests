// Which thresholds are never chosen, and how a record is refused if that leaves none.

import random
import ../extremes { Options, Reading, Trial, analyze, year }
import ../src/episodes
import ../src/growth { restate }
import ../src/samples {
  Draws, daily, hour, hourly, ideal_excesses, pareto_excess, random_excesses, seasonal, tenths,
  with_growth,
}

const too_few = "no threshold leaves as many episodes as min_episodes: the most was"

const run_together =
  "the episodes run together, filling over half of the record: try a shorter quiet gap"

const no_tail_fits =
  "no tail fits the peaks: too many are idle readings, or they're nearly all equal, "
    + "too spread out or too near the threshold"

// The trials of a valid record, whether or not one was chosen.
fn trials_of(readings: [Reading], quiet_gap: Duration, options: Options) -> List<Trial> {
  analysis = analyze(readings, quiet_gap, options) catch :no_usable_threshold(trials) {
    return trials
  }

  analysis.evidence.trials
}

// Forty busy spells of three weeks, each nearly level. The true 50-year level is 157.
fn spells_record(seed: Int) -> List<Reading> {
  var draws = Draws { state: seed }, loads = List<F64>()
  for _ in 0..40 {
    height = 50.0 + 20.0 * draws.exponential()
    for _ in 0..21 { loads.push(height + draws.uniform()) }
    loads.grow_by(70, 0.0)
  }

  daily(loads)
}

// Ten years of daily load that's zero except on its busy days.
fn mostly_idle(busy_days: Size) -> List<Reading> {
  daily(random_excesses(0.3, busy_days, 199) + List.filled(3653 - busy_days, 0.0))
}

// A reading every 30 days, which is zero after the first `busy_count`.
fn idle_record(count: Size, busy_count: Size) -> List<Reading> {
  List.filled_by(count, at => {
    value = if at < busy_count { 10.0 * (F64(busy_count) / (F64(at) + 0.5)).ln() } else { 0.0 }
    Reading { time: hour(720 * at), value }
  })
}

// Any verdict

test "a record with nothing to fit is refused, with the reason" {
  (loads, quiet_gap, reason): (List<F64>, Duration, Text) = each(
    ([], 0s, "{too_few} 0"),
    (ideal_excesses(0.0, 29), 0s, "{too_few} 29"),
    (ideal_excesses(0.0, 500), 1h, "{too_few} 1"),
    (List.filled(50, 7.0), 0s, no_tail_fits),
  )

  expect analyze(hourly(loads), quiet_gap) fails problem and "{problem}" == reason
}

test "verdicts match a count of the time between neighboring high readings" (
  seed: u64,
  is_length_given: Bool,
) {
  var rng = random.new(seed), readings = List<Reading>(), elapsed = 0
  for _ in 0..40 {
    elapsed += rng.below(4)
    readings.push(Reading { time: hour(elapsed), value: F64(rng.below(20)) })
  }

  gap = 1h * (1 + rng.below(4))
  length = if is_length_given { 1h * (1 + rng.below(90)) } else { hour(elapsed) - readings[0].time }
  options = Options { min_episodes: 3, record_length: if is_length_given { length } else { none } }
  for trial in trials_of(readings, gap, options) {
    high = readings.filter(reading => reading.value > trial.threshold)
    var count = 1, filled = 0s
    for at in 1..high.size {
      wait = high[at].time - high[at - 1].time
      if wait > gap { count += 1 } else { filled += wait }
    }

    expect trial.episode_count == count
    expect (trial.outcome == :too_few_episodes) == (count < 3)
    expect (trial.outcome == :episodes_run_together) == (count >= 3 and filled > length - filled)
  }
}

test "a refusal keeps the thresholds that run together, and too few episodes comes first" {
  trials = trials_of(seasonal(11, 3653), 24h * 12, Options {})
  at = trials.find_where(trial => trial.threshold.to_fixed(3) == "91.454") else panic("it's tried")
  expect trials[at].episode_count == 31 and trials[at].outcome == :episodes_run_together
  expect trials[at - 1].episode_count == 26 and trials[at - 1].outcome == :too_few_episodes
}

test "a refusal names episodes that run together before peaks that don't fit" {
  readings = hourly([1.0, 1.0, 7.0, 0.0, 1.0, 1.0, 7.0, 0.0, 1.0, 1.0, 7.0])
  options = Options { thresholds: [0.0, 5.0], min_episodes: 3 }
  expect trials_of(readings, 1h, options).map(trial => trial.outcome)
    == [:episodes_run_together, :no_fit]
  expect analyze(readings, 1h, options) fails problem and "{problem}" == run_together
}

// too_few_episodes

test "forty clear episodes aren't too few, however many local peaks each has" {
  expect 140.0 <= analyze(spells_record(140), 24h).level(50.0).value <= 220.0
  for seed in 101..=140 { expect analyze(spells_record(seed), 24h) succeeds }
}

test "if every usual threshold leaves too few episodes, one that leaves enough is added" {
  analysis = analyze(spells_record(140), 24h)
  trials = analysis.evidence.trials
  expect trials.size == 15 and analysis.evidence.chosen == 0
  expect trials[0].threshold.to_fixed(3) == "50.948" and trials[0].episode_count == 40
  expect trials[1..].all(trial => trial.outcome == :too_few_episodes)
  expect "{analysis.level(50.0)}".starts_with(
    "50-year level: 179.33 (95% interval 145.47 to 437.80)"
  )
}

test "a refusal gives the most episodes that any threshold leaves, or any of the caller's" {
  (thresholds, most): (List<F64>?, Int) = each((none, 59), ([50.0], 40))
  expect analyze(spells_record(140), 24h, Options { min_episodes: 60, thresholds }) fails problem
    and "{problem}" == "{too_few} {most}"
}

test "a refusal for too few episodes is true of every threshold" (seed: u64) {
  var rng = random.new(seed), readings = List<Reading>(), elapsed = 0, height = 0
  for _ in 0..150 {
    elapsed += rng.below(3)
    if rng.chance(0.15) { height = 10 * rng.below(8) - 30 }
    readings.push(Reading { time: hour(elapsed), value: F64(height + rng.below(4)) })
  }

  gap = 1h * rng.below(5)
  rate = each(0.0, 0.5)
  restated = restate(readings, rate)

  // The count can only change at a reading.
  var most = 0
  for threshold in [-99.0] + restated.map(reading => reading.value) {
    most = max(most, episodes.above(restated, threshold, gap).size)
  }

  rng.shuffle(edit readings)
  for min_episodes in [3, max(3, most), max(3, most + 1)] {
    options = Options { min_episodes, growth: rate }
    if most < min_episodes {
      expect analyze(readings, gap, options) fails problem and "{problem}" == "{too_few} {most}"
    } else {
      expect not (analyze(readings, gap, options) fails problem
        and "{problem}".starts_with(too_few))
    }
  }
}

// episodes_run_together

test "a seasonal load whose episodes run together is refused" {
  (seed, days, gap_days) = each((11, 3653, 12), (28, 1096, 3))
  expect analyze(seasonal(seed, days), 24h * gap_days) fails problem and "{problem}" == run_together
}

test "a seasonal load with a short enough gap gets a level near its highest readings" {
  analysis = analyze(seasonal(11, 3653), 72h)
  expect analysis.tail().threshold.to_fixed(2) == "113.20" and analysis.episodes.size == 80
  expect "{analysis.evidence}".lines().any(line => {
    line.starts_with("      114.75        80") and line.ends_with("  steady")
  })

  expect "{analysis.level(50.0)}"
    == "50-year level: 132.88 (95% interval 131.36 to 139.86); warning: far beyond the record's length"
}

test "a caller's threshold whose episodes run together is passed over, and the table says why" {
  analysis = analyze(seasonal(11, 3653), 72h, Options { thresholds: [90.0, 120.0] })
  expect analysis.evidence.trials[0].outcome == :episodes_run_together
  expect "{analysis.evidence}".lines()[1]
    == "      90.000        80                          episodes run together"
  expect analysis.tail().threshold == 120.0 and analysis.episodes.size == 64
  expect "{analysis.level(50.0)}".starts_with(
    "50-year level: 132.44 (95% interval 131.44 to 137.04)"
  )
}

test "episodes may fill exactly half of the record, whose length the caller may give" {
  readings = [(0, 1.0), (2, 1.0), (5, 2.0), (7, 2.0), (10, 9.0), (12, 9.0)].map(
    ((at, value)) => Reading { time: hour(at), value }
  )
  options = Options { thresholds: [0.0], min_episodes: 3 }
  expect analyze(readings, 2h, options).tail().threshold == 0.0

  shorter = Options { ..options, record_length: each(11h, 12h - 1us) }
  expect analyze(readings, 2h, shorter) fails problem and "{problem}" == run_together
}

// no_fit, for idle readings

test "a threshold is refused just when over a tenth of its peaks, and at least three, are idle" {
  (busy_count, idle_count) = (each(8, 26, 27, 36, 200), each(0, 2, 3, 4, 5, 22, 23, 70))
  idle = each(0.0, 0.3, -40.0, 50_000.0)
  error = each(0.0, 1e-16, 1e-10)
  unit = each(1e-100, 1.0, 1e100)
  busy = random_excesses(each(-0.2, 0.3), busy_count, 1).map(excess => idle + 0.01 + excess)
  loads = busy + List.filled_by(idle_count, at => idle + error * F64(at % 3 - 1))
  readings = daily(loads.map(load => load * unit))
  options = Options { thresholds: [(idle - 0.1) * unit], min_episodes: 3 }
  if idle_count >= 3 and 10 * idle_count > loads.size {
    expect analyze(readings, 0s, options) fails :no_usable_threshold(_)
  } else {
    expect analyze(readings, 0s, options).episodes.size == loads.size
  }
}

test "a load that's mostly idle gets its levels from its busy days" {
  analysis = analyze(mostly_idle(100), 0s)
  expect analysis.level(50.0).value > 24.4  // The record's highest.
  expect analysis.tail().threshold > 0.0
  expect analysis.evidence.trials[0].episode_count == 3653
  expect analysis.evidence.trials[0].outcome == :no_fit
}

test "idle days don't make up for too few busy ones" {
  expect analyze(mostly_idle(25), 0s) fails :no_usable_threshold(_)
}

test "idle months don't make up the minimum of episodes" {
  (count, busy_count) = each((120, 25), (30, 26))
  readings = idle_record(count, busy_count)
  options = each(Options {}, Options { thresholds: [-1.0] })
  expect analyze(readings, 72h, options) fails :no_usable_threshold(_)
  expect trials_of(readings, 72h, options).map(trial => (trial.episode_count, trial.outcome))
    == [(count, :no_fit)]
}

test "a record with enough busy months, or just a tenth idle, gets its levels" {
  analysis = analyze(idle_record(120, 40), 72h)
  expect analysis.episodes.size == 40
  expect "{analysis.level(50.0)}".starts_with(
    "50-year level: 49.384 (95% interval 34.544 to 157.71)"
  )

  expect analyze(idle_record(30, 27), 72h).level(50.0).value.to_fixed(3) == "69.171"
}

test "restating doesn't hide idle readings" {
  readings = idle_record(120, 25).map(reading => Reading { ..reading, value: reading.value + 5.0 })
  options = Options { growth: each(0.03, -0.03) }
  expect analyze(readings, 72h, options) fails problem and "{problem}" == no_tail_fits
  expect trials_of(readings, 72h, options).all(trial => trial.outcome == :no_fit)
}

test "readings that are only idle once restated have no fit" {
  readings = idle_record(120, 25).map(reading => Reading { ..reading, value: reading.value + 5.0 })
  options = Options { growth: 0.03, thresholds: [4.0] }
  expect trials_of(with_growth(readings, 0.03), 72h, options).map(trial => trial.outcome)
    == [:no_fit]
}

test "with growth, a tenth of the peaks may still be idle as read, and no more" {
  (busy_count, is_fitted) = each((27, true), (26, false))
  readings = idle_record(30, busy_count)
    .map(reading => { Reading { ..reading, value: reading.value + 5.0 } })

  trials = trials_of(readings, 72h, Options { growth: 0.03, thresholds: [4.0] })
  expect (trials[0].outcome is :fitted(_)) == is_fitted
}

// no_fit, for equal peaks

// A ten-year record should pass its 50-year level 0.2 times, so three times would refute it.
test "however many peaks share one usual value, the record doesn't refute its own 50-year level" {
  set_time_limit(120s)
  unusual_count = each(5, 15, 29, 30, 45, 60, 100, 150, 400)
  shape = each(-0.2, 0.0, 0.3)
  (dip_count, thresholds): (Size, List<F64>?) = each((0, none), (3, none), (3, [99.9, 100.0]))
  for seed in 0..3 {
    unusual = random_excesses(shape, unusual_count, u64(seed)).map(excess => 100.0 + excess)
    loads = unusual + List.filled(dip_count, 99.95) + List.filled(2000, 100.0)
    analysis = analyze(daily(loads), 0s, Options { thresholds, record_length: year * 10 }) catch _ {
      expect unusual_count < 30
      continue
    }

    high = analysis.level(50.0).interval.high
    expect loads.count(load => load > high) < 3
  }
}

test "restating doesn't hide equal peaks, even if they were read under the threshold" {
  (unequal_count, is_fitted) = each((10, true), (9, false))
  error = each(0.0, 1e-12)
  values = List.filled_by(100, at => {
    if at < unequal_count { 101.0 + F64(at) } else { 100.0 + error * F64(at % 3) }
  })

  // The last reading is ten years on, so the others are restated at over 130.
  readings = daily(values) + [Reading { time: hour(87660), value: 0.0 }]
  trial = trials_of(readings, 0s, Options { growth: 0.03, thresholds: [each(50.0, 120.0)] })[0]
  expect trial.episode_count == 100 and (trial.outcome is :fitted(_)) == is_fitted
}

// no_fit, for peaks that are too near the threshold

test "a caller's threshold that readings pass only by float error is passed over" {
  // As floats, 12 * 0.1 is just over 1.2, and 24 * 0.1 is just over 2.4.
  loads = random_excesses(0.0, 3653, 1).map(excess => (7.0 * excess).round() * 0.1)
  analysis = analyze(daily(loads), 0s, Options { thresholds: [1.0, 1.2, 2.0, 2.4] })
  expect analysis.level(50.0).value.to_fixed(2) == "6.13"
  expect analysis.evidence.trials.map(trial => trial.outcome == :no_fit)
    == [false, true, false, true]
}

test "a threshold that's a float error under some readings never makes a level absurd" {
  set_time_limit(120s)
  scale = each(0.1, 0.3, 0.7, 1.5, 5.0)
  hair = each(1e-13, 1e-10, 1e-7)
  base = each(0.0, 100.0)
  dips: List<F64> = each([], [base - 1.0])
  for seed in 0..5 {
    loads = tenths(scale, 300, u64(seed)).map(load => base + load)
    options = Options { thresholds: [base - 0.05, base + 0.1 - hair], record_length: year * 10 }

    // Without a dip below them, the loads that round to `base` are idle readings.
    if dips.is_empty() and loads.count(load => load == base) > 30 {
      expect analyze(daily(loads), 0s, options) fails :no_usable_threshold(_)
      continue
    }

    level = analyze(daily(loads + dips), 0s, options).level(50.0)
    truth = scale * pareto_excess(0.0, 1.0 / (30.0 * 50.0))
    expect truth / 2.0 < level.value - base < truth * 10.0
  }
}
