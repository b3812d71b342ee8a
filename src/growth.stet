// Restates readings at today's load, so that a record that grew can be fitted as one that didn't.

import ./episodes { Reading, Restated }

// 365.25 days.
pub const year = 8766h

pub fn in_years(length: Duration) -> F64 { length.float_seconds() / year.float_seconds() }

// A load may at most halve or double in a year.
pub fn is_valid_growth(growth: F64) -> Bool { -0.5 <= growth <= 1.0 }

// Returns the readings in the same order, each at the load of the latest.
pub fn restate(readings: [Reading], growth: F64) -> List<Restated> {
  claim result.size == readings.size
  claim every at in 0..readings.size {
    result[at].time == readings[at].time and identical(result[at].as_read, readings[at].value)
  }

  // With no growth, no reading changes.
  claim if growth == 0.0 {
    every reading in result { identical(reading.value, reading.as_read) }
  }

  latest = readings.max_by(reading => reading.time) else return []
  readings.map(reading => {
    value = grown(reading.value, growth, latest.time - reading.time)
    Restated { time: reading.time, value, as_read: reading.value }
  })
}

fn grown(value: F64, growth: F64, age: Duration) -> F64 {
  if growth == 0.0 { return value }
  factor = (1.0 + growth).pow(in_years(age))
  if factor.is_finite() { return value * factor }

  // Over a thousand years the factor can overflow, though a zero or a tiny value wouldn't.
  (value.abs().ln() + in_years(age) * growth.log1p()).exp().copysign(value)
}
