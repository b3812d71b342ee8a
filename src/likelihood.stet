// Fits a generalized Pareto tail to peaks by maximum likelihood, and finds profile-likelihood
// intervals for its shape, its levels and the plans that are made from it.
//
// It uses Grimshaw's reduction. Among the tails that share a ratio of shape to scale, one pass over
// the peaks gives the likelihood of them all, so only that ratio has to be searched.

import ./interval { Interval }
import ./outlook { Outlook, PlanProblem, chance_of_any, months_per_year }
import ./search
import ./tail { LevelProblem, Tail }
import ./ties

// The search runs over a tail's "bend", which is ln(1 + shape / scale) when the largest excess is
// the unit. Every bend gives a tail that reaches the largest peak. These are densest around the
// exponential tail at 0, and run from a ceiling within 1e-12 of that peak to the end of the floats.
const bends: List<F64> = List.filled_by(57, step => (F64(step - 20) / 5.0).sinh())
const last_bend = bends[bends.size - 1]

// The log of a count of episodes that's too small for a float, and so gives a chance of zero.
const log_of_none = -800.0

pub type Fit {
  pub readonly tail: Tail,

  // How far each peak is above the threshold, in units of the largest excess.
  excesses: List<F64>,
  unit: F64,

  // The bends at which the likelihood has a local maximum.
  summits: List<F64>,

  // The log-likelihood of `tail`. Like all those in this module, it's a mean over the peaks.
  likelihood: F64,
}

// Returns none if no tail describes the peaks. That's when they're nearly all equal, or their
// excesses are spread over too many orders of magnitude.
pub fn fit(peaks: [F64], threshold: F64, record_years: F64) -> Fit? {
  require every peak in peaks { peak > threshold }

  claim if result is some(found) {
    identical(found.tail.threshold, threshold) and threshold.is_finite()
  }

  claim if result is some(found) {
    identical(found.tail.episodes_per_year, F64(peaks.size) / record_years)
  }

  unit = (try peaks.max()) - threshold
  if not unit.is_finite() or ties.are_nearly_all_equal(peaks, threshold) { return none }
  excesses = peaks.map(peak => (peak - threshold) / unit)

  summits = search.summits(bends, bend => Family(excesses, bend).best_likelihood())
  best = try summits.max_by(summit => summit.height)
  if best.at == last_bend { return none }

  family = Family(excesses, best.at)
  shrink = family.best_shrink()
  scale = family.scale(shrink) * unit
  if scale == 0.0 or not scale.is_finite() { return none }
  if has_collapsed(family.scale(shrink), excesses) { return none }

  Fit {
    tail: Tail {
      threshold,
      scale,
      shape: family.shape(shrink),
      episodes_per_year: F64(peaks.size) / record_years,
    },
    excesses,
    unit,
    summits: summits.map(summit => summit.at),
    likelihood: best.height,
  }
}

// Whether over a tenth of the excesses are more than 10,000 times the scale, which takes a shape
// of about 5. When some peaks pass the threshold only by float error, the likeliest tail shrinks
// its scale to that error, and needs such a shape to reach the others.
fn has_collapsed(scale: F64, excesses: [F64]) -> Bool {
  far_count = excesses.count(excess => excess > 10_000.0 * scale)

  // Among a few peaks, one or two may lie that far out by chance.
  far_count > 2 and 10 * far_count > excesses.size
}

pub fn Fit.shape_interval(self, confidence: F64) -> Interval {
  @interval(@tail.shape, confidence, (family, budget, side) => family.furthest_shape(budget, side))
}

// This allows for doubt about the rate of episodes, as well as about the scale and the shape.
pub fn Fit.level_interval(self, years: F64, confidence: F64) -> Interval fails LevelProblem {
  claim if succeeds { result.low <= @tail.bare_level(years) <= result.high }

  rarity = @tail.episodes_per_year.ln() + years.ln()
  @interval(@tail.bare_level(years), confidence, (family, budget, side) => {
    @level_at(family.furthest_reach(rarity, budget, side), family.ratio)
  })
}

// The range of a capacity's chance, over the same tails as a level's interval.
pub fn Fit.chance_interval(self, outlook: Outlook, capacity: F64, confidence: F64) -> Interval
    fails PlanProblem {
  claim succeeds == (outlook.chance(capacity) succeeds)
  claim if succeeds and not outlook.chance(capacity).is_nan() {
    not (outlook.chance(capacity) < result.low) and not (outlook.chance(capacity) > result.high)
  }

  chance = outlook.chance(capacity)
  logs = @interval(log_count_for(chance), confidence, (family, budget, side) => {
    log_count = @furthest_log_count(outlook, capacity, family, budget, side)

    // Many families may have no chance at all, and a search would stall where they're level. So
    // they slope up toward the heavier tails, of which only the last few may reach the capacity.
    if log_count < log_of_none { log_of_none + family.ratio.log1p() - last_bend } else { log_count }
  })

  Interval {
    low: min(chance, chance_of_any(logs.low.exp())),
    high: max(chance, chance_of_any(logs.high.exp())),
  }
}

// The range of the capacity for a chance, over the same tails as a level's interval.
pub fn Fit.capacity_interval(self, outlook: Outlook, chance: F64, confidence: F64) -> Interval
    fails PlanProblem {
  claim succeeds == (outlook.capacity(chance) succeeds)
  claim if succeeds { result.low <= outlook.capacity(chance) <= result.high }

  allowed = log_count_for(chance)
  @interval(outlook.capacity(chance), confidence, (family, budget, side) => {
    search.lowest_where(capacity => {
      @furthest_log_count(outlook, capacity, family, budget, side) <= allowed
    })
  })
}

// The log of how many episodes are expected, if this is the chance of at least one.
fn log_count_for(chance: F64) -> F64 { (-(-chance).log1p()).ln() }

// The log of the most or fewest episodes that a family's plausible tails expect to pass a capacity
// within the horizon.
fn Fit.furthest_log_count(
  self,
  outlook: Outlook,
  capacity: F64,
  family: Family,
  budget: F64,
  side: Side,
) -> F64 {
  reaches = outlook.factors.map(factor => @reach_at(capacity / factor, family.ratio))
  nearest = reaches.min() else panic("a horizon has a month")
  if not nearest.is_finite() { return -nearest }

  // The months are added up as multiples of the worst, so that the sum can't underflow.
  log_rate = (@tail.episodes_per_year / F64(months_per_year)).ln()
  family.furthest(budget, side, (scale, shift) => {
    multiple = reaches.sum(reach => ((nearest - reach) / scale).exp())

    // The search would take an overflow for a tail that isn't defined.
    rarity = (nearest / scale).clamp(-F64.max_value(), F64.max_value())
    log_rate + shift - rarity + multiple.ln()
  })
}

// The reverse of `level_at`. It's infinite for a level that's beyond an end of the family's tails.
fn Fit.reach_at(self, level: F64, ratio: F64) -> F64 {
  height = level - @tail.threshold
  half_height = level / 2.0 - @tail.threshold / 2.0
  excess = if height.is_finite() { height / @unit } else { half_height / @unit * 2.0 }
  if ratio == 0.0 { return excess }
  if ratio * excess <= -1.0 { return F64.infinity().copysign(excess) }
  if (ratio * excess).is_finite() { return (ratio * excess).log1p() / ratio }
  ((2.0 * ratio.abs()).ln() + half_height.abs().ln() - @unit.ln()) / ratio
}

// The level that a reach stands for, in the family with this ratio.
fn Fit.level_at(self, reach: F64, ratio: F64) -> F64 {
  excess = if ratio == 0.0 { reach } else { (ratio * reach).expm1() / ratio }
  level = @tail.threshold + @unit * excess
  if level != F64.infinity() { return level }

  // A small unit or a low threshold may bring it back within the floats.
  half_height = if excess.is_finite() {
    @unit / 2.0 * excess
  } else {
    (ratio * reach + @unit.ln() - (2.0 * ratio).ln()).exp()
  }

  2.0 * (@tail.threshold / 2.0 + half_height)
}

table Side | sign: F64 {
  lower    | -1.0
  upper    | 1.0
}

// Returns the range of a quantity over the tails that a likelihood-ratio test doesn't reject.
// `furthest` gives its extreme within one family, for a budget of log-likelihood to lose.
fn Fit.interval(
  self,
  estimate: F64,
  confidence: F64,
  furthest: fn(Family, F64, Side) -> F64,
) -> Interval {
  claim if not estimate.is_nan() { result.low <= estimate <= result.high }

  // An end is never short of what its search found, and is infinite if that found nothing.
  claim if not estimate.is_nan() {
    result.low <= (@interval_end(@cutoff(confidence), :lower, furthest) else -F64.infinity())
      and result.high >= (@interval_end(@cutoff(confidence), :upper, furthest) else F64.infinity())
  }

  cutoff = @cutoff(confidence)

  // If plausible tails run past the end of the search, then no end that it found could be trusted.
  if Family(@excesses, last_bend).best_likelihood() >= cutoff {
    return Interval { low: -F64.infinity(), high: F64.infinity() }
  }

  // The fitted tail is plausible too, which keeps rounding from leaving it out of a tiny interval.
  // But it mustn't stand in for an end that wasn't found, which would read as certainty.
  Interval {
    low: min(estimate, @interval_end(cutoff, :lower, furthest) else -F64.infinity()),
    high: max(estimate, @interval_end(cutoff, :upper, furthest) else F64.infinity()),
  }
}

// The lowest log-likelihood that a plausible tail has.
fn Fit.cutoff(self, confidence: F64) -> F64 {
  @likelihood - allowed_loss(confidence) / F64(@excesses.size)
}

// Returns none if the search finds no plausible tail.
fn Fit.interval_end(self, cutoff: F64, side: Side, furthest: fn(Family, F64, Side) -> F64) -> F64? {
  claim if result is some(end) { not end.is_nan() }

  // The minus infinity that marks an implausible family never passes for an end.
  claim if result is some(end) { side.sign * end > -F64.infinity() }

  // With many peaks, the plausible bends around a summit may all lie between two of the usual ones.
  var knots = (bends + @summits).sorted()
  knots.dedup()

  height = try search.highest(knots, bend => {
    family = Family(@excesses, bend)
    if family.best_likelihood() < cutoff { return -F64.infinity() }

    // A lower end that's too large for a float still counts as found.
    max(side.sign * furthest(family, family.free_likelihood - cutoff, side), -F64.max_value())
  })

  side.sign * height
}

// Half the chi-squared quantile with one degree of freedom, which is x squared where erf(x) is the
// confidence.
fn allowed_loss(confidence: F64) -> F64 {
  var low = 0.0, high = 6.0  // erf(6) rounds to 1.
  for _ in 0..60 {
    middle = (low + high) / 2.0
    if middle.erfc() > 1.0 - confidence { low = middle } else { high = middle }
  }

  high * high
}

// The tails whose shape is `ratio` times their scale. The likeliest has `free_scale` and
// `free_likelihood`. Each other one is named by its "shrink", which is ln(free_scale / its scale).
type Family { ratio: F64, free_scale: F64, free_likelihood: F64 }

fn Family.new(excesses: [F64], bend: F64) -> Family {
  ratio = bend.expm1()
  total = if ratio == 0.0 {
    excesses.sum()
  } else {
    excesses.sum(excess => (ratio * excess).log1p()) / ratio
  }

  free_scale = total / F64(excesses.size)
  Family { ratio, free_scale, free_likelihood: -free_scale.ln() - ratio * free_scale - 1.0 }
}

fn Family.scale(self, shrink: F64) -> F64 { @free_scale * (-shrink).exp() }

// The lowest shape is exact, so that two fits that both have it agree.
fn Family.shape(self, shrink: F64) -> F64 {
  if shrink <= @least_shrink() { -1.0 } else { @ratio * @scale(shrink) }
}

// The shrink that brings the shape up to -1. Lower shapes are left out, because they make the
// likelihood of any peaks grow without limit as the ceiling nears the largest.
fn Family.least_shrink(self) -> F64 {
  if @ratio < 0.0 { (-@ratio * @free_scale).ln() } else { -F64.infinity() }
}

fn Family.best_shrink(self) -> F64 { max(@least_shrink(), 0.0) }
fn Family.best_likelihood(self) -> F64 { @free_likelihood - loss(@best_shrink()) }

// The shrinks that lose at most `budget`.
fn Family.shrinks(self, budget: F64) -> Interval {
  Interval {
    low: max(shift_losing(budget, :lower), @least_shrink()),
    high: shift_losing(budget, :upper),
  }
}

fn Family.furthest_shape(self, budget: F64, side: Side) -> F64 {
  shrinks = @shrinks(budget)
  @shape(if side.sign * @ratio > 0.0 { shrinks.low } else { shrinks.high })
}

// `rarity` is the log of how many episodes the fitted rate expects in the return period. Within a
// family, a level rises with its "reach", which is scale times rarity.
fn Family.furthest_reach(self, rarity: F64, budget: F64, side: Side) -> F64 {
  @furthest(budget, side, (scale, shift) => scale * (rarity + shift))
}

// Finds the best way to split the budget between moving the scale and moving the rate. `quantity`
// is given a scale and a shift in the log of the rate, and has to rise with the shift.
fn Family.furthest(self, budget: F64, side: Side, quantity: fn(F64, F64) -> F64) -> F64 {
  shrinks = @shrinks(budget)
  knots = [shrinks.low, (shrinks.low + shrinks.high) / 2.0, shrinks.high]
  height = search.highest(knots, shrink => {
    side.sign * quantity(@scale(shrink), shift_losing(budget - loss(shrink), side))
  })

  // A search that finds nothing rules nothing out.
  side.sign * (height else F64.infinity())
}

// How much log-likelihood a shrink costs. The count of episodes is taken to be Poisson, and then a
// shift in the log of their rate costs just the same.
fn loss(shift: F64) -> F64 { shift.expm1() - shift }

// Inverts `loss` on one side of zero, by Newton's method.
fn shift_losing(budget: F64, side: Side) -> F64 {
  // A budget that has been spent comes out a rounding error to either side of zero.
  if budget < F64.epsilon() { return 0.0 }

  var shift = side.sign * (2.0 * budget).sqrt()
  for _ in 0..30 {
    step = (loss(shift) - budget) / shift.expm1()
    shift -= step
    if step.abs() < 1e-9 { break }
  }

  shift
}
