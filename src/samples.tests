// Made-up data for the tests to share.

import random
import ./episodes { Reading }

// The excess that a generalized Pareto peak of scale 1 passes with this probability.
pub fn pareto_excess(shape: F64, probability: F64) -> F64 {
  if shape == 0.0 { -probability.ln() } else { (probability.pow(-shape) - 1.0) / shape }
}

pub fn random_excesses(shape: F64, count: Size, seed: u64) -> List<F64> {
  var rng = random.new(seed)
  List.filled_by(count, _ => pareto_excess(shape, 1.0 - rng.float()))
}

// Evenly spaced quantiles, which are a sample with no noise in it.
pub fn ideal_excesses(shape: F64, count: Size) -> List<F64> {
  List.filled_by(count, at => pareto_excess(shape, (F64(at) + 0.5) / F64(count)))
}

pub fn hour(count: Int) -> Moment { Moment.epoch() + 1h * count }

pub fn hourly(values: [F64]) -> List<Reading> {
  List.filled_by(values.size, at => Reading { time: hour(at), value: values[at] })
}
