// A program that plans a capacity. It asks whether a site's supply will last ten more years, and
// what to build instead, from ten years of made-up daily readings that grew by 3% a year.

import extremes { Options, Reading }
import random

// Each day's highest load in megawatts.
fn made_up_readings() -> List<Reading> {
  var rng = random.new(1), readings = List<Reading>()
  for day in 0..3653 {
    load = 60.0 - 5.0 * (1.0 - rng.float()).ln()
    readings.push(Reading {
      time: Moment.epoch() + 24h * day,
      value: load * 1.03.pow(F64(day) / 365.25),
    })
  }

  readings
}

fn main() {
  analysis = extremes.analyze(made_up_readings(), 48h, Options { growth: 0.03 })

  // Will 175 last ten years?
  Console.print("{analysis.chance_of_passing(175.0, 10)}")

  // What would have only a 10% chance of being passed? And if growth speeds up to 5%?
  Console.print("{analysis.capacity_for(0.1, 10)}")
  Console.print("{analysis.capacity_for(0.1, 10, future_growth: 0.05)}")

  // What should be ordered, if it comes in racks of 25?
  Console.print("{analysis.capacity_for(0.1, 10, unit: 25.0)}")
}
