// Fits a generalized Pareto tail to peaks by maximum likelihood.
//
// It uses Grimshaw's reduction. Among the tails that share a ratio of shape to scale, one pass over
// the peaks gives the likelihood of them all, so only that ratio has to be searched.

import ./search
import ./tail { Tail }

// The search runs over a tail's "bend", which is ln(1 + shape / scale) when the largest excess is
// the unit. Every bend gives a tail that reaches the largest peak. These are densest around the
// exponential tail at 0, and run from a ceiling within 1e-12 of that peak to the end of the floats.
const bends: List<F64> = List.filled_by(57, step => (F64(step - 20) / 5.0).sinh())

pub type Fit {
  pub readonly tail: Tail,

  // How far each peak is above the threshold, in units of the largest excess.
  excesses: List<F64>,
  unit: F64,

  // The bends at which the likelihood has a local maximum.
  summits: List<F64>,

  // The log-likelihood of `tail`. Like all those in this module, it's a mean over the peaks.
  likelihood: F64,
}

// Returns none if no tail is the likeliest. That's when the peaks are all equal, or are spread over
// more orders of magnitude than floats can follow.
pub fn fit(peaks: [F64], threshold: F64, record_years: F64) -> Fit? {
  require every peak in peaks { peak > threshold }

  claim if result is some(found) { identical(found.tail.threshold, threshold) }

  unit = (try peaks.max()) - threshold
  if not unit.is_finite() or peaks.min() == peaks.max() { return none }
  excesses = peaks.map(peak => (peak - threshold) / unit)

  summits = search.summits(bends, bend => Family(excesses, bend).best_likelihood())
  best = try summits.max_by(summit => summit.height)
  if best.at == bends.last() { return none }

  family = Family(excesses, best.at)
  shrink = family.best_shrink()
  Fit {
    tail: Tail {
      threshold,
      scale: family.scale(shrink) * unit,
      shape: family.shape(shrink),
      episodes_per_year: F64(peaks.size) / record_years,
    },
    excesses,
    unit,
    summits: summits.map(summit => summit.at),
    likelihood: best.height,
  }
}

// The tails whose shape is `ratio` times their scale. The likeliest has `free_scale` and
// `free_likelihood`. Each other one is named by its "shrink", which is ln(free_scale / its scale).
type Family { ratio: F64, free_scale: F64, free_likelihood: F64 }

fn Family.new(excesses: [F64], bend: F64) -> Family {
  ratio = bend.expm1()
  total = if ratio == 0.0 {
    excesses.sum()
  } else {
    excesses.sum(excess => (ratio * excess).log1p()) / ratio
  }

  free_scale = total / F64(excesses.size)
  Family { ratio, free_scale, free_likelihood: -free_scale.ln() - ratio * free_scale - 1.0 }
}

fn Family.scale(self, shrink: F64) -> F64 { @free_scale * (-shrink).exp() }
fn Family.shape(self, shrink: F64) -> F64 { @ratio * @scale(shrink) }

// The shrink that brings the shape up to -1. Lower shapes are left out, because they make the
// likelihood of any peaks grow without limit as the ceiling nears the largest.
fn Family.least_shrink(self) -> F64 {
  if @ratio < 0.0 { (-@ratio * @free_scale).ln() } else { -F64.infinity() }
}

fn Family.best_shrink(self) -> F64 { max(@least_shrink(), 0.0) }
fn Family.best_likelihood(self) -> F64 { @free_likelihood - loss(@best_shrink()) }

// How much log-likelihood a shrink costs.
fn loss(shift: F64) -> F64 { shift.expm1() - shift }
