// What's proved of two answers from one analysis. Callers can use these in their own proofs.

part of extremes

pub proof fn rarer_is_never_lower(
  analysis: Analysis,
  commoner: F64,
  rarer: F64,
  confidences: (F64, F64),
) {
  require commoner <= rarer

  claim if analysis.level(commoner, confidences.0) succeeds
      and analysis.level(rarer, confidences.1) succeeds {
    analysis.level(commoner, confidences.0).value <= analysis.level(rarer, confidences.1).value
  }

  tail.rarer_is_never_lower(analysis.fit.tail, commoner, rarer)
}

pub proof fn a_capacity_keeps_to_its_chance(
  analysis: Analysis,
  chance: F64,
  horizon: Int,
  confidences: (F64, F64),
  future_growth: F64?,
  unit: F64?,
) {
  claim if analysis.capacity_for(
    chance, horizon, confidences.0, future_growth, unit,
  ) returns capacity
      and analysis.chance_of_passing(
        capacity.value, horizon, confidences.1, future_growth,
      ) returns said {
    said.value <= chance
  }
}

pub proof fn a_smaller_chance_is_never_lower(
  analysis: Analysis,
  smaller: F64,
  larger: F64,
  horizon: Int,
  confidences: (F64, F64),
  future_growth: F64?,
  unit: F64?,
) {
  require smaller <= larger

  claim if analysis.capacity_for(smaller, horizon, confidences.0, future_growth, unit) returns safer
      and analysis.capacity_for(larger, horizon, confidences.1, future_growth, unit) returns riskier
      and (if unit is some(size) { units.is_under_limit(safer.value, size) }) {
    safer.value >= riskier.value
  }

  if analysis.outlook(horizon, future_growth) returns ahead {
    outlook.smaller_chance_is_never_lower(ahead, smaller, larger)
    if smaller > 0.0 and units.checked(unit) returns some(size) {
      units.smaller_chance_is_never_lower(ahead, smaller, larger, size)
    }
  }
}

pub proof fn periods_are_refused_alike(analysis: Analysis, years: F64, confidence: F64) {
  require 0.0 < confidence < 1.0

  claim (analysis.level(years, confidence) succeeds) == (analysis.tail().bare_level(years) succeeds)
  claim if analysis.level(years, confidence) fails :invalid_years {
    analysis.tail().bare_level(years) fails :invalid_years
  }

  claim if analysis.level(years, confidence) fails :too_common(shortest) {
    analysis.tail().bare_level(years) fails :too_common(same) and same == shortest
  }
}
