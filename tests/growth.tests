// Restating a record that grew at today's load.

import random
import ../extremes { Options, Reading, analyze, year }
import ../src/samples { drawn_decade, hour, seasonal, with_growth }
import ./records { grown_analysis, grown_record }

test "a record that grew is fitted at today's load" {
  analysis = grown_analysis()
  expect analysis.tail().threshold.to_fixed(2) == "113.20" and analysis.episodes.size == 80
  expect "{analysis.level(50.0)}".starts_with(
    "50-year level: 132.88 (95% interval 131.36 to 139.86)"
  )

  first = analysis.episodes[0]
  expect first.peak.time == hour(24 * 18) and first.peak.value.to_fixed(2) == "117.75"
  expect first.peak_as_read == grown_record()[18].value
  expect first.peak_as_read.to_fixed(3) == "87.751"
}

test "with no growth given, a record that grew is fitted as it was read" {
  analysis = analyze(grown_record(), 72h)
  expect analysis.tail().threshold.to_fixed(3) == "94.580"
  expect "{analysis.level(50.0)}".starts_with(
    "50-year level: 136.34 (95% interval 120.84 to 217.74)"
  )

  expect analysis.episodes.all(episode => episode.peak_as_read == episode.peak.value)
}

test "the caller's thresholds are at today's load, whatever the growth or the readings' order" {
  rate = each(-0.5, -0.02, 0.03, 1.0)
  var readings = with_growth(seasonal(11, 3653), rate), rng = random.new(1)
  rng.shuffle(edit readings)
  analysis = analyze(readings, 72h, Options { growth: rate, thresholds: [120.0] })
  expect analysis.episodes.size == 64 and analysis.level(50.0).value.to_fixed(2) == "132.44"
}

test "a shrinking load with an outage gets its chance and its capacity" {
  loads = with_growth(drawn_decade(11, (_, draw) => 60.0 + 5.0 * draw), -0.02)
  options = Options { growth: -0.02, record_length: year * 9 }
  analysis = analyze(loads[..1000] + loads[1365..], 72h, options)
  expect analysis.tail().threshold.to_fixed(3) == "71.875" and analysis.episodes.size == 229
  expect "{analysis.chance_of_passing(100.0, 5, confidence: 0.9)}"
    == "5-year chance of passing 100: 6.2178% (90% interval 0.42155% to 34.982%)"
  expect "{analysis.capacity_for(0.1, 5, confidence: 0.9)}"
    == "5-year capacity for a 10% chance: 98.844 (90% interval 95.547 to 106.05)"
  expect "{analysis.capacity_for(0.1, 5, confidence: 0.9, unit: 2.5)}"
    == "5-year capacity for a 10% chance, in units of 2.5: 100.00 (90% interval 95.000 to 107.50)"
}

test "an invalid growth is refused, and so is a reading that overflows when it's restated" {
  readings = [Reading { time: hour(8766), value: 1e308 }, Reading { time: hour(0), value: 1e308 }]
  expect analyze(readings, 72h, Options { growth: 1.0 }) fails :reading_not_finite(1)
  expect analyze(readings, 72h, Options { growth: 0.5 }) fails :no_usable_threshold(_)

  invalid = Options { growth: each(3.0, 1.001, -0.501, -0.6, F64.nan()) }
  expect analyze(readings, 72h, invalid) fails problem
    and problem is :invalid_growth
    and "{problem}" == "growth has to be from -0.5 to 1"
}
