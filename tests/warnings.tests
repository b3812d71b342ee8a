// When each warning is given, in the order that an answer lists them.

import ../extremes { Analysis, Options, Reading, Warning, analyze }
import ../src/samples {
  daily, drawn_decade, hourly, ideal_excesses, metered, random_excesses, tenths, with_growth,
}
import ./records {
  grown_analysis, heavy_analysis, ideal_decade, ideal_record, percents, rounded_record, ten_years,
}

const very_heavy =
  "; warning: the tail is very heavy, as when rare surges mix with ordinary peaks, "
    + "so the answer may be far too high"

// Two surges a year. The true 30-year level is 141.8.
fn surging_record(seed: Int) -> List<Reading> {
  drawn_decade(seed, (day, draw) => if day % 183 == 90 { 60.0 + 20.0 * draw } else { 50.0 + draw })
}

type StrayCount = Int where 1 <= it <= 150

// far_beyond_record

test "a level is far beyond the record once it's past four times its length" {
  analysis = ideal_decade(0.0, 200)
  expect analysis.level(40.0).warnings.is_empty()
  expect analysis.level(40.001).warnings == [:far_beyond_record]
  expect "{analysis.level(50.0)}".ends_with("); warning: far beyond the record's length")
}

test "a chance is far beyond the record once the horizon is, or every month's return period" {
  analysis = ideal_decade(0.0, 200)
  common = analysis.level(5.0).value
  expect analysis.chance_of_passing(common, 40).warnings.is_empty()
  expect analysis.chance_of_passing(common, 41).warnings == [:far_beyond_record]

  (future_growth, worst_month) = each((0.0, 1.0), (0.21, 24.0), (-0.19, 1.0))
  factor = (1.0 + future_growth).pow((worst_month - 0.5) / 12.0)
  (years, is_far) = each((39.99, false), (40.01, true))
  chance = analysis.chance_of_passing(factor * analysis.level(years).value, 2, 0.95, future_growth)
  expect chance.warnings.has(:far_beyond_record) == is_far
}

// unconfirmed_threshold

test "a record that's too short to show a steady shape says so" {
  expect ideal_decade(0.0, 45).level(10.0).warnings == [:unconfirmed_threshold]
}

test "a threshold is confirmed by a fit to half as many episodes, and by no more than half" {
  (kept, is_confirmed) = each((29, false), (30, true), (40, true), (41, false))
  peaks = ideal_excesses(0.0, each(80, 81))  // These fall, so `kept` of them pass `peaks[kept]`.
  analysis = analyze(hourly(peaks), 0s, Options { ..ten_years, thresholds: [0.0, peaks[kept]] })
  expect analysis.evidence.chosen == 0
  expect analysis.level(10.0).warnings.has(:unconfirmed_threshold) == not is_confirmed
}

// abrupt_ceiling

test "a ceiling is abrupt from a shape of -0.5 down" {
  (shape, is_abrupt) = each((-0.5, true), (-0.49, false))
  analysis = ideal_decade(shape, 1000)
  expect analysis.tail().shape.is_near(-0.5, 0.01)
  expect (analysis.tail().shape < -0.5) == is_abrupt
  expect analysis.level(10.0).warnings.has(:abrupt_ceiling) == is_abrupt
}

test "a ceiling is abrupt if over a tenth of the peaks, and at least three, were read at the top" {
  (count, top_count) = each((12, 2), (12, 3), (29, 3), (30, 3), (200, 1), (200, 20), (200, 21))
  top = each(0.0, 70.0, -40.0)
  (error, is_float_error) = each((0.0, true), (1e-13, true), (1e-3, false))
  growth = each(0.0, 0.03, -0.03)
  excesses = ideal_excesses(1.0, count)
  loads = List.filled_by(count, at => {
    top - if at < top_count { error * F64(at) } else { excesses[0] - excesses[at] }
  })

  options = Options { growth, thresholds: [top - excesses[0] - 0.5], min_episodes: 3 }
  analysis = analyze(hourly(loads), 0s, options)
  is_capped = is_float_error and top_count >= 3 and 10 * top_count > count
  expect analysis.tail().shape > -0.5
  expect analysis.level(1.0).warnings.count(warning => warning == :abrupt_ceiling)
    == if is_capped { 1 } else { 0 }
}

test "readings from a meter that tops out get a warning" {
  capped = ideal_excesses(0.0, 400).map(excess => min(excess, 3.0))
  level = analyze(hourly(capped), 0s, ten_years).level(10.0)
  expect level.value.is_near(3.0, 0.1) and level.warnings.has(:abrupt_ceiling)
}

test "restating doesn't hide a meter that tops out" {
  loads = with_growth(drawn_decade(11, (_, draw) => 60.0 + 5.0 * draw), 0.03)
  uncapped = analyze(loads, 72h, Options { growth: 0.03 }).level(10.0)
  expect uncapped.value.to_fixed(3) == "98.291" and uncapped.warnings.is_empty()

  readings = loads.map(reading => Reading { ..reading, value: min(reading.value, 70.0) })
  analysis = analyze(readings, 72h, Options { growth: 0.03 })
  expect analysis.episodes.size == 145
  expect analysis.episodes.count(episode => episode.peak_as_read == 70.0) == 39

  level = analysis.level(10.0)
  expect "{level}".starts_with("10-year level: 91.013 (95% interval 88.234 to 97.705)")
  expect level.warnings == [:abrupt_ceiling]
}

// heavy_tail

test "every kind of answer warns of a very heavy tail" {
  readings = ideal_record(rarity => 80.0 + 20.0 * rarity.pow(0.55))
  analysis = analyze(readings, 72h, Options { thresholds: [110.0] })
  expect analysis.tail().shape.to_fixed(3) == "0.545"

  warnings = "; warning: the shape wasn't seen to stay steady above the threshold{very_heavy}"
  chance = analysis.chance_of_passing(500.0, 10)
  capacity = analysis.capacity_for(0.1, 1, unit: 25.0)
  expect "{analysis.level(10.0)}"
    == "10-year level: 585.14 (95% interval 371.55 to 1282.2){warnings}"
  expect chance.value.to_fixed(5) == "0.75414" and "{chance}".ends_with("){warnings}")
  expect capacity.value == 575.0 and "{capacity}".ends_with("){warnings}")
}

test "a shape just under 0.5 isn't very heavy" {
  analysis = heavy_analysis()
  expect analysis.tail().shape.to_fixed(3) == "0.489"
  expect analysis.level(10.0).warnings == [:unconfirmed_threshold]
}

test "a level that rare surges make many times too high says that it may be" {
  set_time_limit(120s)
  expect analyze(surging_record(274), 72h).level(30.0).value.to_fixed(1) == "2235.2"
  for seed in 101..=300 {
    level = analyze(surging_record(seed), 72h).level(30.0)
    if level.value > 3.0 * 141.8 { expect "{level}".contains(very_heavy) }
  }
}

// coarse_readings

test "coarsely rounded readings get a warning, and finely rounded ones don't" {
  peaks = ideal_excesses(0.0, 1000)
  coarse = analyze(hourly(peaks.map(peak => peak.round())), 0s, ten_years).level(10.0)
  fine = analyze(hourly(peaks.map(peak => peak.round_to(1))), 0s, ten_years).level(10.0)
  expect coarse.warnings.has(:coarse_readings)
  expect fine.warnings.is_empty() and fine.value.is_near(1000.0.ln(), 0.1)
}

test "rounding is coarse once its step is over a third of the scale" {
  (step, is_coarse) = each((0.33, false), (0.35, true))
  peaks = ideal_excesses(0.0, 1000).map(peak => (peak / step).round() * step)
  analysis = analyze(hourly(peaks), 0s, ten_years)
  expect 0.33 < analysis.tail().scale / 3.0 < 0.35
  expect analysis.level(10.0).warnings.has(:coarse_readings) == is_coarse
}

test "differences of a coarse meter's totals get the warning of coarse rounding" {
  level = analyze(daily(metered(tenths(0.1, 3653, 1), 1000.0)), 0s).level(10.0)
  expect level.warnings == [:coarse_readings]
}

test "one stray reading doesn't hide the warning of coarse rounding" {
  (value, expected) = each((3.0, "5.5114"), (3.1, "5.5139"))
  var readings = rounded_record()
  readings[20].value = value
  level = analyze(readings, 72h, Options { thresholds: [0.5] }).level(10.0)
  expect level.value.to_fixed(4) == expected
  expect level.warnings.has(:coarse_readings)
}

test "stray readings neither hide coarse rounding nor make fine rounding coarse" (
  seed: u64,
  stray_count: StrayCount,
  is_metered: Bool,
) {
  (step, is_coarse) = each((1.0, true), (0.6, true), (0.1, false))
  rounded = random_excesses(0.0, 1000, seed).map(load => (load / step).round() * step)
  usual = if is_metered { metered(rounded, 1e4) } else { rounded }
  loads = usual + random_excesses(0.0, stray_count, seed)
  level = analyze(daily(loads), 0s, Options { thresholds: [step / 2.0] }).level(10.0)
  expect level.warnings.has(:coarse_readings) == is_coarse
}

test "a stray reading just under a meter's step doesn't hide coarse rounding" {
  seed: u64 = 15461882269894967326
  rounded = random_excesses(0.0, 1000, seed).map(load => (load / 0.6).round() * 0.6)
  loads = metered(rounded, 1e4) + random_excesses(0.0, 88, seed)
  level = analyze(daily(loads), 0s, Options { thresholds: [0.3] }).level(10.0)
  expect level.warnings.has(:coarse_readings)
}

test "coarse rounding gets its warning however near a stray reading is to a step" {
  stray = each(0.6, 1.8) + each(-1.0, 1.0) * 0.1.powi(each(1..=12))
  rounded = random_excesses(0.0, 200, 1).map(load => (load / 0.6).round() * 0.6)
  loads = metered(rounded, each(1e4, 1e7)) + [stray]
  level = analyze(daily(loads), 0s, Options { thresholds: [0.3] }).level(10.0)
  expect level.warnings.has(:coarse_readings)
}

test "restating doesn't hide coarse rounding" {
  level = analyze(rounded_record(), 72h, Options { growth: 0.001, thresholds: [0.5] }).level(10.0)
  expect level.value.to_fixed(4) == "5.5666" and level.warnings.has(:coarse_readings)
}

test "peaks that are only coarse once restated get the warning of coarse rounding" {
  options = Options { growth: 0.03, thresholds: [0.5] }
  level = analyze(with_growth(rounded_record(), 0.03), 72h, options).level(10.0)
  expect level.warnings.has(:coarse_readings)
  expect not grown_analysis().level(10.0).warnings.has(:coarse_readings)
}

// never_reached

test "a chance of exactly zero warns that the load may still get there" {
  chance = grown_analysis().chance_of_passing(175.0, 9)
  expect chance.value == 0.0 and chance.interval.low == 0.0 and percents(chance)[2] == "11.23"
  expect chance.warnings == [:far_beyond_record, :never_reached]
  expect "{chance}".starts_with("9-year chance of passing 175: 0% (95% interval 0% to 11.2")
  expect "{chance}".ends_with("; warning: the fitted tail never reaches it, but the load may")
}

// Several warnings together

test "the warning of a heavy tail comes just before that of coarse rounding" {
  peaks = ideal_excesses(0.8, 400).map(peak => peak.round())
  analysis = analyze(hourly(peaks), 0s, Options { ..ten_years, thresholds: [0.5] })
  expect analysis.level(50.0).warnings
    == [:far_beyond_record, :unconfirmed_threshold, :heavy_tail, :coarse_readings]
}

test "a heavy tail whose meter tops out gets both warnings, with the ceiling's first" {
  readings = ideal_record(rarity => min(rarity, 365.0 / 39.5).pow(3.0).round())
  analysis = analyze(readings, 72h, Options { thresholds: [1.5] })
  expect analysis.tail().shape.to_fixed(3) == "2.220" and analysis.episodes.size == 319
  expect analysis.episodes.count(episode => episode.peak.value == 789.0) == 40
  expect analysis.level(50.0).warnings
    == [:far_beyond_record, :unconfirmed_threshold, :abrupt_ceiling, :heavy_tail]
}

test "a chance and a capacity carry the warnings of an abrupt ceiling and of coarse readings" {
  (analysis, warning): (Analysis, Warning) = each(
    (ideal_decade(-0.7, 200), :abrupt_ceiling),
    (
      analyze(rounded_record(), 72h, Options { growth: 0.001, thresholds: [0.5] }),
      :coarse_readings,
    ),
  )

  capacity = analysis.capacity_for(0.5, 1)
  expect capacity.warnings.has(warning) and capacity.warnings == analysis.level(1.0).warnings
  expect analysis.chance_of_passing(capacity.value, 1).warnings == capacity.warnings
}
