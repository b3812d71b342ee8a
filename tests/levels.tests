// Levels, and the return periods of capacities.

import ../extremes { Reading, analyze }
import ../src/samples { hourly, pareto_excess, random_excesses, seasonal }
import ./records { five_peaks, heavy_analysis, heavy_record, ideal_decade, random_decade }

test "a level is close to the true one, and more confidence widens its interval" {
  shape = each(-0.3, 0.0, 0.2)
  analysis = ideal_decade(shape, 1000)
  truth = pareto_excess(shape, 1.0 / 5000.0)
  level = analysis.level(50.0)
  expect level.value.is_near(truth, truth * 0.02) and level.interval.has(truth)

  wider = analysis.level(50.0, confidence: 0.99).interval
  expect wider.low < level.interval.low and level.interval.high < wider.high
}

test "the ends of an interval rise with rarity" {
  analysis = analyze(random_decade(each(-0.7, 0.0, 0.8), u64(each(0..3))), 0s)
  intervals = [1.0, 2.0, 10.0, 11.0, 50.0, 1000.0].map(years => analysis.level(years).interval)
  expect intervals.map(interval => interval.low).is_sorted()
  expect intervals.map(interval => interval.high).is_sorted()
}

test "an interval takes in the plausible tails around a lesser summit of the likelihood" {
  expect "{five_peaks().level(50.0, confidence: 0.1)}".starts_with(
    "50-year level: 14.400 (10% interval 14.365 to 15.809)"
  )
}

test "a capacity from the threshold up has a return period" {
  expect analyze(heavy_record(), 72h).tail().return_period(200.0).to_fixed(4) == "0.9971"

  tail = heavy_analysis().tail()
  expect tail.return_period(110.0).to_fixed(6) == "0.061517"
  expect tail.return_period(109.999) fails :under_threshold(_)
}

test "the units of the readings don't matter" {
  (factor, offset) = each((1e-200, 0.0), (1e200, 0.0), (1.8, -459.67))
  peaks = random_excesses(0.1, 300, 4)
  plain = analyze(hourly(peaks), 0s).level(1.0)
  converted = analyze(hourly(peaks.map(peak => peak * factor + offset)), 0s).level(1.0)
  expect ((converted.value - offset) / factor).is_near(plain.value, 1e-4)
  expect ((converted.interval.low - offset) / factor).is_near(plain.interval.low, 1e-4)
  expect ((converted.interval.high - offset) / factor).is_near(plain.interval.high, 1e-4)
}

test "readings near 50000 get enough figures to tell levels and thresholds apart" {
  readings = seasonal(11, 3653).map(reading => {
    Reading { ..reading, value: 50000.0 + (reading.value - 100.0) / 50.0 }
  })

  analysis = analyze(readings, 72h)
  expect "{analysis.level(10.0)}" == "10-year level: 50000.63 (95% interval 50000.60 to 50000.72)"
  expect "{analysis.level(50.0)}".starts_with(
    "50-year level: 50000.7 (95% interval 50000.6 to 50000.8)"
  )

  rows = "{analysis.evidence}"
  expect rows.lines()[1].starts_with("   50000.066 ")
  expect rows.lines()[1].ends_with("  shape differs at 50000.123")
  expect rows.lines().last_items(2).map(row => row[..13]) == ["   50000.499 ", "   50000.504 "]
}

// Refusals

test "a level that can't be given is refused" {
  analysis = ideal_decade(0.0, 40)
  expect analysis.level(0.25).value == analysis.tail().threshold
  expect analysis.level(0.24) fails :too_common(_)
  expect analysis.shortest_period() == 0.25
  expect analysis.level(each(0.0, -1.0, F64.nan(), F64.infinity())) fails :invalid_years
  expect analysis.level(10.0, each(0.0, 1.0, 95.0, F64.nan())) fails :invalid_confidence
  expect analysis.level(-1.0, 95.0) fails :invalid_years
  expect analysis.level(0.24, 95.0) fails :invalid_confidence
}

test "a bare level is refused for too short a period, or an invalid one" {
  tail = heavy_analysis().tail()
  expect tail.bare_level(1.0).to_fixed(2) == "200.12"
  expect tail.bare_level(0.062).to_fixed(2) == "110.12"
  expect tail.bare_level(0.06) fails :too_common(shortest) and shortest.to_fixed(6) == "0.061517"
  expect tail.bare_level(each(0.0, -1.0, F64.nan(), F64.infinity())) fails :invalid_years
}

test "a capacity under the threshold, or that's not a number, is refused" {
  tail = analyze(heavy_record(), 72h).tail()
  expect tail.threshold.to_fixed(2) == "108.25"
  expect tail.return_period(F64.nan()) fails :invalid_capacity
  expect tail.return_period(each(70.0, 80.0, 108.0, -F64.infinity())) fails problem
    and problem == :under_threshold(tail.threshold)
    and "{problem}" == "that capacity is under the threshold of 108.25, where the tail says nothing"
}

test "the refusal of an invalid period or capacity says what it has to be" {
  analysis = heavy_analysis()
  expect analysis.level(0.0) fails problem and "{problem}" == "years has to be positive and finite"
  expect analysis.tail().return_period(F64.nan()) fails problem
    and "{problem}" == "capacity has to be a number"
}
