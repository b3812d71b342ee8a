// Made-up data for the tests to share.

import math { tau }
import random
import ./episodes { Reading, Restated }
import ./growth { restate }

// Any valid growth.
pub type Percent = Int where -50 <= it <= 100

// A shape from -1 to 3.
pub type Tenths = Int where -10 <= it <= 30

// The excess that a generalized Pareto peak of scale 1 passes with this probability.
pub fn pareto_excess(shape: F64, probability: F64) -> F64 {
  if shape == 0.0 { -probability.ln() } else { (probability.pow(-shape) - 1.0) / shape }
}

pub fn random_excesses(shape: F64, count: Size, seed: u64) -> List<F64> {
  var rng = random.new(seed)
  List.filled_by(count, _ => pareto_excess(shape, 1.0 - rng.float()))
}

// Evenly spaced quantiles, which are a sample with no noise in it.
pub fn ideal_excesses(shape: F64, count: Size) -> List<F64> {
  List.filled_by(count, at => pareto_excess(shape, (F64(at) + 0.5) / F64(count)))
}

pub fn hour(count: Int) -> Moment { Moment.epoch() + 1h * count }

pub fn hourly(values: [F64]) -> List<Reading> {
  List.filled_by(values.size, at => Reading { time: hour(at), value: values[at] })
}

pub fn restated_hourly(values: [F64]) -> List<Restated> { restate(hourly(values), 0.0) }

pub fn daily(values: [F64]) -> List<Reading> {
  List.filled_by(values.size, at => Reading { time: hour(24 * at), value: values[at] })
}

// Draws from a generator that's simple enough to repeat in any language, so that a record can be
// described by a formula and a seed. The state starts as the seed.
pub data Draws { state: Int }

pub fn Draws.uniform(edit self) -> F64 {
  @state = 48271 * @state % 2147483647
  F64(@state) / 2147483647.0
}

pub fn Draws.exponential(edit self) -> F64 { -@uniform().ln() }

// Ten years of daily readings. `load` is given each day's number and an exponential draw.
pub fn drawn_decade(seed: Int, load: fn(Int, F64) -> F64) -> List<Reading> {
  var draws = Draws { state: seed }
  daily(List.filled_by(3653, day => load(day, draws.exponential())))
}

// A daily load that's high in summer and low in winter and at weekends, with noise that lingers.
pub fn seasonal(seed: Int, days: Size) -> List<Reading> {
  var draws = Draws { state: seed }, noise = 0.0, readings = List<Reading>()
  for day in 0..days {
    noise = 0.7 * noise + draws.uniform() - 0.5
    load = 100.0 + 20.0 * (tau * F64(day) / 365.25).sin() + 12.0 * noise
    weekend_dip = if day % 7 >= 5 { 8.0 } else { 0.0 }
    readings.push(Reading { time: hour(24 * day), value: load - weekend_dip })
  }

  readings
}

expect seasonal(11, 2).map(reading => reading.value.to_fixed(3)) == ["94.003", "101.370"]

// What would have been read, had the load grown each year up to the last of these readings.
pub fn with_growth(readings: [Reading], growth: F64) -> List<Reading> {
  latest = readings[readings.size - 1].time
  readings.map(reading => {
    years = (latest - reading.time).float_seconds() / (365.25 * 86400.0)
    Reading { ..reading, value: reading.value / (1.0 + growth).pow(years) }
  })
}

// The loads as worked out from a meter's running total, which shows tenths and begins at `start`.
// Loads that should be equal then differ in their last digits.
pub fn metered(loads: [F64], start: F64) -> List<F64> {
  var total = start, differences = List<F64>()
  for load in loads {
    next = (total + load).round_to(1)
    differences.push(next - total)
    total = next
  }

  differences
}

// Exponential loads, rounded to tenths.
pub fn tenths(scale: F64, count: Size, seed: u64) -> List<F64> {
  random_excesses(0.0, count, seed).map(excess => (scale * excess).round_to(1))
}

// Three rising numbers that first differ somewhere from their second figure to their tenth. A test
// that calls this runs once for each choice.
pub fn close_numbers() -> [F64; 3] {
  middle = each(-1.0, 1.0) * each(1e-20, 3e-12, 0.001, 1.0, 50.0004, 100.0, 50_000.0, 7e12, 1e20)
  below = middle.abs() * 4.0 * 0.1.powi(each(2..=9))
  above = middle.abs() * 2.0 * 0.1.powi(each(2..=9))
  [middle - below, middle, middle + above]
}
