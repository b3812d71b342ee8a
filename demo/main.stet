// A program that uses the package. It asks how high a site's power draw may get in fifty years,
// from ten years of made-up hourly readings.

import extremes { Reading }
import random

// The load in megawatts: a daily cycle, some noise, and surges that fade over a day or so.
fn made_up_readings() -> List<Reading> {
  var rng = random.new(1), surge = 0.0, readings = List<Reading>()
  for hour in 0..=extremes.year * 10 / 1h {
    surge *= 0.9
    if rng.chance(1.0 / 400.0) { surge += -12.0 * (1.0 - rng.float()).ln() }
    daily = 5.0 * F64(hour % 24 * 15).to_radians().sin()
    readings.push(Reading {
      time: Moment.epoch() + 1h * hour,
      value: 60.0 + daily + surge + rng.normal(),
    })
  }

  readings
}

fn main() {
  analysis = extremes.analyze(made_up_readings(), 48h)
  Console.print("{analysis.evidence}\n")
  for years in [1.0, 10.0, 50.0] { Console.print("{analysis.level(years)}") }
}
