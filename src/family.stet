// Grimshaw's reduction. Among the tails that share a ratio of shape to scale, one pass over the
// peaks gives the likelihood of them all, so a search only has to cover that ratio.

import ./interval { Interval }
import ./search

// An end of an interval.
pub table Side | sign: F64 {
  lower        | -1.0
  upper        | 1.0
}

// The tails whose shape is `ratio` times their scale. The likeliest has `free_scale` and
// `free_likelihood`. Each other one is named by its "shrink", which is ln(free_scale / its scale).
pub type Family { pub readonly ratio: F64, free_scale: F64, pub readonly free_likelihood: F64 }

// `bend` is ln(1 + ratio).
pub fn Family.new(excesses: [F64], bend: F64) -> Family {
  ratio = bend.expm1()
  total = if ratio == 0.0 {
    excesses.sum()
  } else {
    excesses.sum(excess => (ratio * excess).log1p()) / ratio
  }

  free_scale = total / F64(excesses.size)
  Family { ratio, free_scale, free_likelihood: -free_scale.ln() - ratio * free_scale - 1.0 }
}

pub fn Family.scale(self, shrink: F64) -> F64 { @free_scale * (-shrink).exp() }

// The lowest shape is exact, so that two fits that both have it agree.
pub fn Family.shape(self, shrink: F64) -> F64 {
  if shrink <= @least_shrink() { -1.0 } else { @ratio * @scale(shrink) }
}

// The shrink that brings the shape up to -1. Lower shapes are left out, because they make the
// likelihood of any peaks grow without limit as the ceiling nears the largest.
fn Family.least_shrink(self) -> F64 {
  if @ratio < 0.0 { (-@ratio * @free_scale).ln() } else { -F64.infinity() }
}

pub fn Family.best_shrink(self) -> F64 { max(@least_shrink(), 0.0) }
pub fn Family.best_likelihood(self) -> F64 { @free_likelihood - loss(@best_shrink()) }

// The shrinks that lose at most `budget`.
fn Family.shrinks(self, budget: F64) -> Interval {
  Interval {
    low: max(shift_losing(budget, :lower), @least_shrink()),
    high: shift_losing(budget, :upper),
  }
}

pub fn Family.furthest_shape(self, budget: F64, side: Side) -> F64 {
  shrinks = @shrinks(budget)
  @shape(if side.sign * @ratio > 0.0 { shrinks.low } else { shrinks.high })
}

// `rarity` is the log of how many episodes the fitted rate expects in the return period. Within a
// family, a level rises with its "reach", which is scale times rarity.
pub fn Family.furthest_reach(self, rarity: F64, budget: F64, side: Side) -> F64 {
  @furthest(budget, side, (scale, shift) => scale * (rarity + shift))
}

// Finds the best way to split the budget between moving the scale and moving the rate. `quantity`
// is given a scale and a shift in the log of the rate, and has to rise with the shift.
pub fn Family.furthest(self, budget: F64, side: Side, quantity: fn(F64, F64) -> F64) -> F64 {
  shrinks = @shrinks(budget)
  knots = [shrinks.low, (shrinks.low + shrinks.high) / 2.0, shrinks.high]
  height = search.highest(knots, shrink => {
    side.sign * quantity(@scale(shrink), shift_losing(budget - loss(shrink), side))
  })

  // A search that finds nothing rules nothing out.
  side.sign * (height else F64.infinity())
}

// How much log-likelihood a shrink costs. The count of episodes is taken to be Poisson, and then a
// shift in the log of their rate costs just the same.
fn loss(shift: F64) -> F64 { shift.expm1() - shift }

// Inverts `loss` on one side of zero, by Newton's method.
fn shift_losing(budget: F64, side: Side) -> F64 {
  // A budget that has been spent comes out a rounding error to either side of zero.
  if budget < F64.epsilon() { return 0.0 }

  var shift = side.sign * (2.0 * budget).sqrt()
  for _ in 0..30 {
    step = (loss(shift) - budget) / shift.expm1()
    shift -= step
    if step.abs() < 1e-9 { break }
  }

  shift
}
