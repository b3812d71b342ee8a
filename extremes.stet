// Estimates once-in-many-years highs from a limited record of readings, by fitting a generalized
// Pareto tail to the peaks of its episodes.

pub module

part src/laws

import ./src/answers
import ./src/episodes { Restated }
import ./src/evidence
import ./src/growth { in_years, is_valid_growth, restate }
import ./src/interval
import ./src/likelihood { Fit }
import ./src/outlook { Outlook }
import ./src/peaks { Peaks }
import ./src/plan_intervals
import ./src/tail
import ./src/units
import ./src/verdicts { Criteria }
import ./src/warnings { Basis }

pub type Reading = episodes.Reading
pub type Episode = episodes.Episode
pub type Tail = tail.Tail
pub type Interval = interval.Interval
pub type Evidence = evidence.Evidence
pub type Trial = evidence.Trial
pub type Outcome = evidence.Outcome
pub type Shape = evidence.Shape
pub type Level = answers.Level
pub type Warning = warnings.Warning
pub type LevelProblem = tail.LevelProblem
pub type CapacityProblem = tail.CapacityProblem
pub type Chance = answers.Chance
pub type Capacity = answers.Capacity
pub type PlanProblem = outlook.PlanProblem
pub type TooLow = outlook.TooLow

// 365.25 days.
pub const year: Duration = growth.year

pub data Options {
  // A threshold that leaves fewer episodes is never chosen. It has to be at least 3, since two
  // parameters are fitted.
  min_episodes: Int = 30,

  // The thresholds to try, in any order. By default, up to 21 are picked from the readings.
  thresholds: List<F64>? = none,

  // How long the record was kept. By default, that's from the first reading to the last. Set it if
  // there were outages, or they'll count as quiet time and make the levels too low.
  record_length: Duration? = none,

  // How much the load grew each year, from -0.5 to 1, with 0.03 for 3%. Each reading is restated at
  // the load of the latest, and so are `thresholds` taken to be.
  growth: F64 = 0.0,
}

pub type Problem =
  | negative_gap
  | reading_not_finite(Size)  // Its position in the input. It may overflow when restated.
  | invalid_min_episodes
  | invalid_thresholds
  | invalid_record_length
  | no_usable_threshold(List<Trial>)
  | invalid_growth

pub Problem is Shown {
  fn text(self) -> Text {
    match self {
      :negative_gap => "the quiet gap is negative"
      :reading_not_finite(at) => "the reading at index {at} isn't a finite number"
      :invalid_min_episodes => "min_episodes has to be at least 3"
      :invalid_thresholds => "thresholds has to be one or more finite numbers"
      :invalid_record_length => "record_length has to be positive"
      :invalid_growth => "growth has to be from -0.5 to 1"
      :no_usable_threshold(trials)
        if trials.any(trial => trial.outcome is :episodes_run_together) =>
          "the episodes run together, filling over half of the record: try a shorter quiet gap"
      :no_usable_threshold(trials) if trials.any(trial => trial.outcome is :no_fit) =>
        "no tail fits the peaks: too many are idle readings, or they're nearly all equal, "
          + "too spread out or too near the threshold"
      :no_usable_threshold(trials) => {
        most = trials.map(trial => trial.episode_count).max() else 0
        "no threshold leaves as many episodes as min_episodes: the most was {most}"
      }
    }
  }
}

pub type Analysis {
  // The episodes above the chosen threshold, in time order.
  pub readonly episodes: List<Episode>,
  pub readonly evidence: Evidence,
  pub readonly record_years: F64,
  pub readonly growth: F64,
  fit: Fit,
}
  claim @fit.tail.threshold.is_finite() and @fit.tail.scale.is_finite()
  claim every episode in @episodes {
    episode.peak.value.is_finite() and episode.peak_as_read.is_finite()
  }

// The chosen threshold, and what was fitted above it.
pub fn Analysis.tail(self) -> Tail { @fit.tail }

// The mean number of years between episodes. A commoner level would be under the threshold, where
// the tail says nothing.
pub fn Analysis.shortest_period(self) -> F64 {
  claim identical(result, 1.0 / @tail().episodes_per_year)

  1.0 / @fit.tail.episodes_per_year
}

// Chooses a threshold and fits the tail above it. The readings may be in any order, and unevenly
// spaced. An episode ends when more than `quiet_gap` passes with no reading above the threshold.
pub fn analyze(readings: [Reading], quiet_gap: Duration, options: Options = Options {}) -> Analysis
    fails Problem {
  spec restated = restate(readings, options.growth)
  spec stated = criteria_of(restated, quiet_gap, options)

  claim if succeeds { result.growth == options.growth }
  claim if succeeds { result.episodes.size >= options.min_episodes }
  claim if succeeds {
    episodes.are_those_above(result.episodes, restated, result.tail().threshold, quiet_gap)
  }

  // Idle readings never make up much of the chosen threshold's peaks, nor equal ones nearly all.
  claim if succeeds { verdicts.few_are_idle(result.episodes, stated.idle) }
  claim if succeeds {
    not verdicts.are_nearly_all_equal(Peaks(result.episodes), result.tail().threshold)
  }

  // `record_years` is the record's length, and the episodes fill at most half of that.
  claim if succeeds {
    identical(result.record_years, stated.record_length.float_seconds() / (365.25 * 24.0 * 3600.0))
  }

  claim if succeeds {
    episodes.fill_at_most_half(result.episodes, stated.record_length)
  }

  claim if succeeds {
    identical(result.tail().episodes_per_year, F64(result.episodes.size) / result.record_years)
  }

  // The tail is fitted to one peak from each episode, and to nothing else.
  claim if succeeds {
    identical(
      some(result.fit),
      likelihood.fit(
        result.episodes.map(episode => episode.peak.value),
        result.tail().threshold,
        result.record_years,
      ),
    )
  }

  // The trials run from the lowest threshold up, and a caller's thresholds are the ones tried.
  claim if succeeds { evidence.ascend(result.evidence.trials) }
  claim if succeeds and options.thresholds is some(given) {
    evidence.are_at(result.evidence.trials, given)
  }

  // Each trial's count, verdict and shape are those of the episodes above its threshold.
  claim if succeeds {
    every trial in result.evidence.trials { verdicts.is_true_of(trial, restated, stated) }
  }

  claim if succeeds {
    evidence.is_lowest_steady(result.evidence.trials, result.evidence.chosen)
  }

  claim if succeeds {
    result.evidence.trials[result.evidence.chosen].threshold == result.tail().threshold
  }

  // Bad input is always refused. Good input only is if no threshold that was tried has a fit.
  claim (succeeds or fails :no_usable_threshold(_)) == is_valid(restated, quiet_gap, options)
  claim if fails :no_usable_threshold(tried) {
    every trial in tried {
      trial.outcome is not :fitted(_) and verdicts.is_true_of(trial, restated, stated)
    }
  }

  claim if fails :no_usable_threshold(tried) and not readings.is_empty() {
    not tried.is_empty() and if options.thresholds is some(given) { evidence.are_at(tried, given) }
  }

  // With no thresholds given, if those tried leave too few episodes, no other leaves more than they
  // do.
  claim if fails :no_usable_threshold(tried)
      and options.thresholds is none
      and tried.all(trial => trial.outcome is :too_few_episodes) {
    verdicts.leave_the_most(tried, restated, quiet_gap)
  }

  var in_order = restate(readings, options.growth)
  check_input(in_order, quiet_gap, options)
  proof verdicts.no_readings_leave_no_episodes(restated, quiet_gap)
  idle = verdicts.idle_in(in_order) else fail :no_usable_threshold([])

  in_order.sort_by_int(reading => reading.time.micros())
  span = in_order[in_order.size - 1].time - in_order[0].time
  record_length = options.record_length else span
  criteria = Criteria { quiet_gap, record_length, idle, min_episodes: options.min_episodes }
  prove identical(criteria, stated)

  trials = verdicts.try_each(options.thresholds, in_order, criteria)
  proof verdicts.order_is_ignored(trials, in_order, restated, criteria)
  weighed = evidence.weigh(trials) else fail :no_usable_threshold(trials)

  chosen = trials[weighed.chosen].threshold
  found = episodes.above(in_order, chosen, quiet_gap)
  proof episodes.order_is_ignored(found, in_order, restated, chosen, quiet_gap)
  proof episodes.peaks_are_finite(found, restated, chosen, quiet_gap)
  record_years = in_years(record_length)
  fit = likelihood.fit(Peaks(found).restated, chosen, record_years)
    else panic("the chosen threshold was fitted before")
  Analysis { episodes: found, evidence: weighed, record_years, growth: options.growth, fit }
}

// Returns the level that one episode passes in `years`, on average, and an interval around it.
pub fn Analysis.level(self, years: F64, confidence: F64 = 0.95) -> Level fails LevelProblem {
  claim succeeds
    == (years.is_finite()
      and years > 0.0
      and not (years < @shortest_period())
      and 0.0 < confidence < 1.0)
  claim if fails :too_common(shortest) { shortest == @shortest_period() }
  claim if succeeds { result.years == years and result.confidence == confidence }
  claim if succeeds { identical(result.value, @tail().bare_level(years)) }
  claim if succeeds { result.interval.low <= result.value <= result.interval.high }
  claim if succeeds {
    identical(result.interval, @fit.level_interval(years, confidence))
  }

  claim if succeeds {
    warnings.are_due(result.warnings, @basis())
      and result.warnings.has(:far_beyond_record) == (years > 4.0 * @record_years)
      and not result.warnings.has(:never_reached)
  }

  tail.check_years(years)
  if not (0.0 < confidence < 1.0) { fail :invalid_confidence }
  value = @fit.tail.bare_level(years)
  interval = @fit.level_interval(years, confidence)
  Level { years, value, confidence, interval, warnings: warnings.for_level(@basis(), years) }
}

// Returns the chance that a capacity is passed within `horizon` years of the latest reading, and an
// interval around it. The load goes on growing as in the record, unless `future_growth` is given.
pub fn Analysis.chance_of_passing(
  self,
  capacity: F64,
  horizon: Int,
  confidence: F64 = 0.95,
  future_growth: F64? = none,
) -> Chance fails PlanProblem {
  claim succeeds
    == (is_valid_plan(horizon, confidence, future_growth else @growth)
      and not capacity.is_nan()
      and @outlook(horizon, future_growth).is_covered(capacity, horizon))
  claim if fails :under_threshold(low) {
    @outlook(horizon, future_growth).is_true_of(low, capacity)
  }

  claim if succeeds {
    identical(result.value, @outlook(horizon, future_growth).chance(capacity))
  }

  claim if succeeds {
    not (result.value < result.interval.low or result.value > result.interval.high)
  }

  claim if succeeds {
    warnings.are_due(result.warnings, @basis())
      and result.warnings.has(:far_beyond_record)
        == warnings.is_plan_far(@outlook(horizon, future_growth), capacity, @record_years)
      and result.warnings.has(:never_reached) == (result.value == 0.0)
  }

  ahead = @outlook(horizon, future_growth)
  if not (0.0 < confidence < 1.0) { fail :invalid_confidence }
  value = ahead.chance(capacity)
  interval = plan_intervals.of_chance(@fit, ahead, capacity, confidence)
  due = warnings.for_chance(@basis(), ahead, capacity, value)
  Chance { capacity, horizon, value, confidence, interval, warnings: due }
}

// Returns the lowest capacity that has at most this chance of being passed within `horizon` years
// of the latest reading, and an interval around it. The load grows as for `chance_of_passing`.
//
// With a `unit`, the capacity goes up to a whole number of those, so that it still keeps to the
// chance, and the interval widens to whole numbers of them.
pub fn Analysis.capacity_for(
  self,
  chance: F64,
  horizon: Int,
  confidence: F64 = 0.95,
  future_growth: F64? = none,
  unit: F64? = none,
) -> Capacity fails PlanProblem {
  claim succeeds
    == (is_valid_plan(horizon, confidence, future_growth else @growth)
      and (if unit is some(size) { size > 0.0 and size.is_finite() })
      and (@outlook(horizon, future_growth).capacity(chance) succeeds))
  claim if succeeds {
    months = @outlook(horizon, future_growth)
    identical(
      result.value,
      if unit is some(size) {
        units.capacity(months, chance, size)
      } else {
        months.capacity(chance)
      },
    )
  }

  claim if succeeds { identical(result.unit, unit) }

  // This capacity may always be asked about in turn.
  claim if succeeds {
    not result.value.is_nan() and @outlook(horizon, future_growth).is_covered(result.value, horizon)
  }

  claim if succeeds { result.interval.low <= result.value <= result.interval.high }
  claim if succeeds {
    months = @outlook(horizon, future_growth)
    warnings.are_due(result.warnings, @basis())
      and result.warnings.has(:far_beyond_record)
        == warnings.is_plan_far(months, months.capacity(chance), @record_years)
      and not result.warnings.has(:never_reached)
  }

  ahead = @outlook(horizon, future_growth)
  if not (0.0 < confidence < 1.0) { fail :invalid_confidence }
  checked_unit = units.checked(unit)
  value = ahead.capacity(chance)
  interval = plan_intervals.of_capacity(@fit, ahead, chance, confidence)
  due = warnings.for_capacity(@basis(), ahead, value)
  exact = Capacity { chance, horizon, value, confidence, interval, warnings: due }
  if checked_unit is some(size) { units.as_bought(exact, ahead, size) } else { exact }
}

fn check_input(readings: [Restated], quiet_gap: Duration, options: Options) fails Problem {
  if quiet_gap < 0s { fail :negative_gap }
  if options.min_episodes < 3 { fail :invalid_min_episodes }
  if options.record_length is some(length) and length <= 0s { fail :invalid_record_length }
  if options.thresholds is some(given)
      and (given.is_empty() or given.any(threshold => not threshold.is_finite())) {
    fail :invalid_thresholds
  }

  if not is_valid_growth(options.growth) { fail :invalid_growth }
  if readings.find_where(reading => not (reading.as_read.is_finite() and reading.value.is_finite()))
      is some(at) {
    fail :reading_not_finite(at)
  }
}

fn Analysis.outlook(self, horizon: Int, future_growth: F64?) -> Outlook fails PlanProblem {
  Outlook(@fit.tail, horizon, future_growth else @growth)
}

fn Analysis.basis(self) -> Basis {
  claim identical(result.peaks, Peaks(@episodes)) and identical(result.evidence, @evidence)
  claim identical(result.tail, @tail()) and identical(result.record_years, @record_years)

  Basis {
    peaks: Peaks(@episodes),
    evidence: @evidence,
    tail: @fit.tail,
    record_years: @record_years,
  }
}

spec fn is_valid(readings: [Restated], quiet_gap: Duration, options: Options) -> Bool {
  quiet_gap >= 0s
    and options.min_episodes >= 3
    and -0.5 <= options.growth <= 1.0
    and (every reading in readings { reading.as_read.is_finite() and reading.value.is_finite() })
    and (if options.record_length is some(length) { length > 0s })
    and if options.thresholds is some(given) {
      given.size > 0 and every threshold in given { threshold.is_finite() }
    }
}

// The criteria as the claims state them, apart from how `analyze` works them out.
spec fn criteria_of(readings: [Restated], quiet_gap: Duration, options: Options) -> Criteria {
  Criteria {
    quiet_gap,
    record_length: length_of(readings, options),
    idle: verdicts.idle_of(readings),
    min_episodes: options.min_episodes,
  }
}

// The record's length is the caller's, or else the time from the earliest reading to the latest.
spec fn length_of(readings: [Restated], options: Options) -> Duration {
  opaque
  if options.record_length is some(given) { return given }
  earliest = readings.min_by(reading => reading.time) else return 0s
  latest = readings.max_by(reading => reading.time) else return 0s
  latest.time - earliest.time
}

spec fn is_valid_plan(horizon: Int, confidence: F64, future_growth: F64) -> Bool {
  1 <= horizon <= 100 and 0.0 < confidence < 1.0 and -0.5 <= future_growth <= 1.0
}
