// Fits a generalized Pareto tail to peaks by maximum likelihood, and finds profile-likelihood
// intervals for its shape and its levels. Each search goes through the tails a family at a time.

import ./family { Family, Side }
import ./interval { Interval }
import ./search
import ./tail { LevelProblem, Tail }

// The search runs over a tail's "bend", which is ln(1 + shape / scale) when the largest excess is
// taken as 1. Every bend gives a tail that reaches the largest peak. These are densest around the
// exponential tail at 0, and run from a ceiling within 1e-12 of that peak to the end of the floats.
const bends: List<F64> = List.filled_by(57, step => (F64(step - 20) / 5.0).sinh())
pub const last_bend = bends[bends.size - 1]

pub type Fit {
  pub readonly tail: Tail,

  // How far each peak is above the threshold, as a share of the largest excess.
  excesses: List<F64>,
  largest_excess: F64,

  // The bends at which the likelihood has a local maximum.
  summits: List<F64>,

  // The log-likelihood of `tail`. Like all those in this module, it's a mean over the peaks.
  likelihood: F64,
}

// Returns none if there are no peaks, or their excesses are spread over too many orders of
// magnitude for a tail to follow.
pub fn fit(peaks: [F64], threshold: F64, record_years: F64) -> Fit? {
  require every peak in peaks { peak > threshold }

  claim if result is some(found) {
    identical(found.tail.threshold, threshold) and threshold.is_finite()
  }

  claim if result is some(found) {
    identical(found.tail.episodes_per_year, F64(peaks.size) / record_years)
  }

  largest_excess = (try peaks.max()) - threshold
  if not largest_excess.is_finite() { return none }
  excesses = peaks.map(peak => (peak - threshold) / largest_excess)

  summits = search.summits(bends, bend => Family(excesses, bend).best_likelihood())
  best = try summits.max_by(summit => summit.height)
  if best.at == last_bend { return none }

  family = Family(excesses, best.at)
  shrink = family.best_shrink()
  scale = family.scale(shrink) * largest_excess
  if scale == 0.0 or not scale.is_finite() { return none }
  if has_collapsed(family.scale(shrink), excesses) { return none }

  Fit {
    tail: Tail {
      threshold,
      scale,
      shape: family.shape(shrink),
      episodes_per_year: F64(peaks.size) / record_years,
    },
    excesses,
    largest_excess,
    summits: summits.map(summit => summit.at),
    likelihood: best.height,
  }
}

// Whether over a tenth of the excesses are more than 10,000 times the scale, which takes a shape
// of about 5. When some peaks pass the threshold only by float error, the likeliest tail shrinks
// its scale to that error, and needs such a shape to reach the others.
fn has_collapsed(scale: F64, excesses: [F64]) -> Bool {
  far_count = excesses.count(excess => excess > 10_000.0 * scale)

  // Among a few peaks, one or two may lie that far out by chance.
  far_count > 2 and 10 * far_count > excesses.size
}

pub fn Fit.shape_interval(self, confidence: F64) -> Interval {
  @interval(@tail.shape, confidence, (family, budget, side) => family.furthest_shape(budget, side))
}

// This allows for doubt about the rate of episodes, as well as about the scale and the shape.
pub fn Fit.level_interval(self, years: F64, confidence: F64) -> Interval fails LevelProblem {
  claim if succeeds { result.low <= @tail.bare_level(years) <= result.high }

  rarity = @tail.episodes_per_year.ln() + years.ln()
  @interval(@tail.bare_level(years), confidence, (family, budget, side) => {
    @level_at(family.furthest_reach(rarity, budget, side), family.ratio)
  })
}

// The reverse of `level_at`. It's infinite for a level that's beyond an end of the family's tails.
pub fn Fit.reach_at(self, level: F64, ratio: F64) -> F64 {
  height = level - @tail.threshold
  half_height = level / 2.0 - @tail.threshold / 2.0
  excess = if height.is_finite() {
    height / @largest_excess
  } else {
    half_height / @largest_excess * 2.0
  }

  if ratio == 0.0 { return excess }
  if ratio * excess <= -1.0 { return F64.infinity().copysign(excess) }
  if (ratio * excess).is_finite() { return (ratio * excess).log1p() / ratio }
  ((2.0 * ratio.abs()).ln() + half_height.abs().ln() - @largest_excess.ln()) / ratio
}

// The level that a reach stands for, in the family with this ratio.
fn Fit.level_at(self, reach: F64, ratio: F64) -> F64 {
  excess = if ratio == 0.0 { reach } else { (ratio * reach).expm1() / ratio }
  level = @tail.threshold + @largest_excess * excess
  if level != F64.infinity() { return level }

  // Small excesses or a low threshold may bring it back within the floats.
  half_height = if excess.is_finite() {
    @largest_excess / 2.0 * excess
  } else {
    (ratio * reach + @largest_excess.ln() - (2.0 * ratio).ln()).exp()
  }

  2.0 * (@tail.threshold / 2.0 + half_height)
}

// Returns the range of a quantity over the tails that a likelihood-ratio test doesn't reject.
// `furthest` gives its extreme within one family, for a budget of log-likelihood to lose.
pub fn Fit.interval(
  self,
  estimate: F64,
  confidence: F64,
  furthest: fn(Family, F64, Side) -> F64,
) -> Interval {
  claim if not estimate.is_nan() { result.low <= estimate <= result.high }

  // An end is never short of what its search found, and is infinite if that found nothing.
  claim if not estimate.is_nan() {
    result.low <= (@interval_end(@cutoff(confidence), :lower, furthest) else -F64.infinity())
      and result.high >= (@interval_end(@cutoff(confidence), :upper, furthest) else F64.infinity())
  }

  cutoff = @cutoff(confidence)

  // If plausible tails run past the end of the search, then no end that it found could be trusted.
  if Family(@excesses, last_bend).best_likelihood() >= cutoff {
    return Interval { low: -F64.infinity(), high: F64.infinity() }
  }

  // The fitted tail is plausible too, which keeps rounding from leaving it out of a tiny interval.
  // But it mustn't stand in for an end that wasn't found, which would read as certainty.
  Interval {
    low: min(estimate, @interval_end(cutoff, :lower, furthest) else -F64.infinity()),
    high: max(estimate, @interval_end(cutoff, :upper, furthest) else F64.infinity()),
  }
}

// The lowest log-likelihood that a plausible tail has.
fn Fit.cutoff(self, confidence: F64) -> F64 {
  @likelihood - allowed_loss(confidence) / F64(@excesses.size)
}

// Returns none if the search finds no plausible tail.
fn Fit.interval_end(self, cutoff: F64, side: Side, furthest: fn(Family, F64, Side) -> F64) -> F64? {
  claim if result is some(end) { not end.is_nan() }

  // The minus infinity that marks an implausible family never passes for an end.
  claim if result is some(end) { side.sign * end > -F64.infinity() }

  // With many peaks, the plausible bends around a summit may all lie between two of the usual ones.
  var knots = (bends + @summits).sorted()
  knots.dedup()

  height = try search.highest(knots, bend => {
    family = Family(@excesses, bend)
    if family.best_likelihood() < cutoff { return -F64.infinity() }

    // A lower end that's too large for a float still counts as found.
    max(side.sign * furthest(family, family.free_likelihood - cutoff, side), -F64.max_value())
  })

  side.sign * height
}

// Half the chi-squared quantile with one degree of freedom, which is x squared where erf(x) is the
// confidence.
fn allowed_loss(confidence: F64) -> F64 {
  var low = 0.0, high = 6.0  // erf(6) rounds to 1.
  for _ in 0..60 {
    middle = (low + high) / 2.0
    if middle.erfc() > 1.0 - confidence { low = middle } else { high = middle }
  }

  high * high
}
