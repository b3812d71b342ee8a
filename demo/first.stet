import extremes { Reading }
import random

// Ten years of a site's highest load each day, in megawatts. Yours would come from a meter.
fn made_up_readings() -> List<Reading> {
  var rng = random.new(1)
  List.filled_by(3653, day => {
    Reading { time: Moment.epoch() + 24h * day, value: 60.0 - 5.0 * (1.0 - rng.float()).ln() }
  })
}

fn main() {
  // An episode ends once more than 48 hours pass with no reading above the threshold.
  analysis = extremes.analyze(made_up_readings(), 48h)

  // How high does the load get once in ten years, and once in fifty?
  Console.print("{analysis.level(10.0)}")
  Console.print("{analysis.level(50.0)}")

  // If it grows by 3% a year from now on, will a capacity of 125 last ten years?
  Console.print("{analysis.chance_of_passing(125.0, 10, future_growth: 0.03)}")

  // What would have only a 10% chance of being passed? And if it comes in racks of 25?
  Console.print("{analysis.capacity_for(0.1, 10, future_growth: 0.03)}")
  Console.print("{analysis.capacity_for(0.1, 10, future_growth: 0.03, unit: 25.0)}")
}
