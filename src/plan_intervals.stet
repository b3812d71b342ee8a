// Finds the intervals of chances and capacities, over the same plausible tails as a level's.

import ./family { Family, Side }
import ./interval { Interval }
import ./likelihood { Fit, last_bend }
import ./outlook { Outlook, PlanProblem, chance_of_any, months_per_year }
import ./search { Goal }

// The log of a count of episodes that's too small for a float, and so gives a chance of zero.
const log_of_none = -800.0

// The range of a capacity's chance.
pub fn of_chance(fit: Fit, outlook: Outlook, capacity: F64, confidence: F64) -> Interval
    fails PlanProblem {
  claim succeeds == (outlook.chance(capacity) succeeds)
  claim if succeeds and not outlook.chance(capacity).is_nan() {
    not (outlook.chance(capacity) < result.low) and not (outlook.chance(capacity) > result.high)
  }

  chance = outlook.chance(capacity)
  logs = fit.interval(log_count_for(chance), confidence, (family, budget, side) => {
    log_count = furthest_log_count(fit, outlook, capacity, family, budget, side)

    // Many families may have no chance at all, and a search would stall where they're level. So
    // they slope up toward the heavier tails, of which only the last few may reach the capacity.
    if log_count < log_of_none { log_of_none + family.ratio.log1p() - last_bend } else { log_count }
  })

  Interval {
    low: min(chance, chance_of_any(logs.low.exp())),
    high: max(chance, chance_of_any(logs.high.exp())),
  }
}

// The range of the capacity for a chance.
pub fn of_capacity(fit: Fit, outlook: Outlook, chance: F64, confidence: F64) -> Interval
    fails PlanProblem {
  claim succeeds == (outlook.capacity(chance) succeeds)
  claim if succeeds { result.low <= outlook.capacity(chance) <= result.high }

  allowed = log_count_for(chance)
  fit.interval(outlook.capacity(chance), confidence, (family, budget, side) => {
    search.lowest_meeting(SeldomPassed { fit, outlook, family, budget, side, allowed })
  })
}

// A capacity whose `furthest_log_count` is at most `allowed`.
data SeldomPassed {
  fit: read Fit,
  outlook: read Outlook,
  family: Family,
  budget: F64,
  side: Side,
  allowed: F64,
}

SeldomPassed is Goal {
  fn is_met_by(self, capacity: F64) -> Bool {
    furthest_log_count(@fit, @outlook, capacity, @family, @budget, @side) <= @allowed
  }
}

// The log of how many episodes are expected, if this is the chance of at least one.
fn log_count_for(chance: F64) -> F64 { (-(-chance).log1p()).ln() }

// The log of the most or fewest episodes that a family's plausible tails expect to pass a capacity
// within the horizon.
fn furthest_log_count(
  fit: Fit,
  outlook: Outlook,
  capacity: F64,
  family: Family,
  budget: F64,
  side: Side,
) -> F64 {
  reaches = outlook.factors.map(factor => fit.reach_at(capacity / factor, family.ratio))
  nearest = reaches.min() else panic("a horizon has a month")
  if not nearest.is_finite() { return -nearest }

  // The months are added up as multiples of the worst, so that the sum can't underflow.
  log_rate = (fit.tail.episodes_per_year / F64(months_per_year)).ln()
  family.furthest(budget, side, (scale, shift) => {
    multiple = reaches.sum(reach => ((nearest - reach) / scale).exp())

    // The search would take an overflow for a tail that isn't defined.
    rarity = (nearest / scale).clamp(-F64.max_value(), F64.max_value())
    log_rate + shift - rarity + multiple.ln()
  })
}
