// A generalized Pareto tail, which relates how high a level is to how rarely it's passed.

import ./figures { limit_text }
import ./search { Goal }

// Episodes pass `threshold` at a steady rate, and a peak is more than x above it with probability
// (1 + shape * x / scale) ^ (-1 / shape). A negative shape means that peaks have a ceiling, and a
// positive one that the tail is heavy.
pub data Tail { threshold: F64, scale: F64, shape: F64, episodes_per_year: F64 }

// `under_threshold` holds the threshold, which is the lowest capacity that may be asked about.
pub type CapacityProblem = invalid_capacity | under_threshold(F64)

pub CapacityProblem is Shown {
  fn text(self) -> Text {
    match self {
      :invalid_capacity => "capacity has to be a number"
      :under_threshold(threshold) =>
        "that capacity is under the threshold of {limit_text(threshold, :lowest)}, "
          + "where the tail says nothing"
    }
  }
}

// `too_common` holds the fewest years that may be asked for.
pub type LevelProblem = invalid_years | invalid_confidence | too_common(F64)

pub LevelProblem is Shown {
  fn text(self) -> Text {
    match self {
      :invalid_years => "years has to be positive and finite"
      :invalid_confidence => "confidence has to be above 0 and below 1"
      :too_common(shortest) => "that level is under the threshold, "
        + "which is passed once in {limit_text(shortest, :lowest)} years"
    }
  }
}

// Returns the mean number of years between episodes that pass a capacity of `level`, which is
// infinite from the tail's ceiling up. The tail only describes levels at or above its threshold.
pub fn Tail.return_period(self, level: F64) -> F64 fails CapacityProblem {
  claim succeeds == (level >= @threshold)

  if level.is_nan() { fail :invalid_capacity }
  if not (level >= @threshold) { fail :under_threshold(@threshold) }
  @years_between(level)
}

// `return_period`, for a caller that has already ruled out its refusals.
pub fn Tail.years_between(self, level: F64) -> F64 {
  require level >= @threshold

  // An overflow on the way would read as a ceiling, and make every rarer level too low.
  height = level - @threshold
  excess = if height.is_finite() {
    height / @scale
  } else {
    level / @scale + (@threshold / @scale).abs()
  }

  if @shape * excess <= -1.0 { return F64.infinity() }
  rarity = if @shape == 0.0 {
    excess
  } else if (@shape * excess).is_finite() {
    (@shape * excess).log1p() / @shape
  } else {
    ((2.0 * @shape).ln() + (level / 2.0 - @threshold / 2.0).ln() - @scale.ln()) / @shape
  }

  years = rarity.exp() / @episodes_per_year
  if years.is_finite() { years } else { (rarity - @episodes_per_year.ln()).exp() }
}

// Returns the level that's passed once in `years` on average, or infinity if it's too large for a
// float. It fails if episodes are rarer than that, since the level would be under the threshold.
//
// There's a formula for it, but nothing promises that its rounding keeps levels in order, and the
// search does.
pub fn Tail.bare_level(self, years: F64) -> F64 fails LevelProblem {
  require @threshold.is_finite()

  claim succeeds == (years.is_finite() and years > 0.0 and not (years < 1.0 / @episodes_per_year))
  claim if succeeds { result >= @threshold }

  // A capacity that's built to this level is never said to be passed sooner.
  claim if succeeds and result.is_finite() { @return_period(result) >= years }

  check_years(years)
  shortest = 1.0 / @episodes_per_year
  if years < shortest { fail :too_common(shortest) }
  search.lowest_meeting(RareEnough { tail: self, years }, @threshold)
}

pub fn check_years(years: F64) fails LevelProblem {
  if not years.is_finite() or years <= 0.0 { fail :invalid_years }
}

// A level that's passed at most once in `years`.
data RareEnough { tail: Tail, years: F64 }

RareEnough is Goal {
  fn is_met_by(self, level: F64) -> Bool {
    level >= @tail.threshold and @tail.years_between(level) >= @years
  }
}

pub proof fn rarer_is_never_lower(tail: Tail, commoner: F64, rarer: F64) {
  require tail.threshold.is_finite() and commoner <= rarer

  claim if tail.bare_level(commoner) succeeds and tail.bare_level(rarer) succeeds {
    tail.bare_level(commoner) <= tail.bare_level(rarer)
  }

  search.harder_is_never_lower(
    RareEnough { tail, years: commoner },
    RareEnough { tail, years: rarer },
    tail.threshold,
  )
}
