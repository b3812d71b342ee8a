// Tries thresholds, and gives each its verdict: too few episodes, episodes that run together, no
// fit, or the shape that was fitted.

import ./episodes { Episode, Restated }
import ./evidence { Outcome, Shape, Trial }
import ./growth { in_years }
import ./ladder
import ./likelihood { Fit }
import ./peaks { Peaks }
import ./ties

// This is fixed, so that asking for a wider interval on a level doesn't move the threshold.
const shape_confidence = 0.95

// What every threshold of one record is judged by.
pub data Criteria { quiet_gap: Duration, record_length: Duration, idle: Idle, min_episodes: Int }

// The record's lowest reading, which is taken to be its idle value.
pub data Idle { restated: F64, as_read: F64 }

// Returns none if there are no readings.
pub fn idle_in(readings: [Restated]) -> Idle? {
  proved require every reading in readings {
    reading.value.is_finite() and reading.as_read.is_finite()
  }

  claim (result is none) == readings.is_empty()
  claim if result is some(idle) { identical(idle, idle_of(readings)) }

  Idle {
    restated: (try readings.min_by(reading => reading.value)).value,
    as_read: (try readings.min_by(reading => reading.as_read)).as_read,
  }
}

// Returns a trial of each threshold that's `given`, or else of each that's proposed.
pub fn try_each(given: List<F64>?, in_order: [Restated], criteria: Criteria) -> List<Trial> {
  proved require episodes.is_in_time_order(in_order) and not in_order.is_empty()
  proved require every reading in in_order { reading.value.is_finite() }
  proved require criteria.quiet_gap >= 0s and criteria.min_episodes >= 3
  proved require if given is some(thresholds) {
    thresholds.size > 0 and every threshold in thresholds { threshold.is_finite() }
  }

  claim not result.is_empty() and evidence.ascend(result)
  claim if given is some(thresholds) { evidence.are_at(result, thresholds) }
  claim every trial in result { is_true_of(trial, in_order, criteria) }
  claim every trial in result {
    if trial.outcome is :fitted(_) {
      are_usable(
        episodes.above(in_order, trial.threshold, criteria.quiet_gap),
        trial.threshold,
        criteria,
      )
    }
  }

  claim if given is none and result.all(trial => trial.outcome is :too_few_episodes) {
    leave_the_most(result, in_order, criteria.quiet_gap)
  }

  Criteria { quiet_gap, min_episodes, .. } = criteria
  var thresholds = given else ladder.thresholds(in_order, quiet_gap, min_episodes)
  spec proposed = thresholds
  thresholds.sort()
  thresholds.dedup()
  proof ladder.order_is_ignored(proposed, thresholds, in_order, quiet_gap, min_episodes)

  trials = thresholds.map(threshold => try_threshold(threshold, in_order, criteria))
  prove every threshold: F64 {
    if given is none
        and trials.all(trial => trial.outcome is :too_few_episodes)
        and threshold.is_finite() {
      leaves_no_more(threshold, trials, in_order, quiet_gap)
    }
  } by {
    counts_are_of_episodes(threshold, trials, in_order, quiet_gap)
  }

  trials
}

fn try_threshold(threshold: F64, in_order: [Restated], criteria: Criteria) -> Trial {
  proved require episodes.is_in_time_order(in_order)

  claim identical(result.threshold, threshold)
  claim result.episode_count == episodes.count_above(in_order, threshold, criteria.quiet_gap)
  claim (result.outcome is :too_few_episodes) == (result.episode_count < criteria.min_episodes)
  claim is_true_of(result, in_order, criteria)
  claim if result.outcome is :fitted(_) {
    are_usable(episodes.above(in_order, threshold, criteria.quiet_gap), threshold, criteria)
  }

  found = episodes.above(in_order, threshold, criteria.quiet_gap)
  outcome: Outcome = if found.size < criteria.min_episodes {
    :too_few_episodes
  } else if episodes.run_together(found, criteria.record_length) {
    :episodes_run_together
  } else if fit_of(Peaks(found), threshold, criteria) is some(fit) {
    :fitted(Shape { value: fit.tail.shape, interval: fit.shape_interval(shape_confidence) })
  } else {
    :no_fit
  }

  Trial { threshold, episode_count: found.size, outcome }
}

// Returns none if the verdict is `no_fit`. These are all of its reasons.
fn fit_of(peaks: Peaks, threshold: F64, criteria: Criteria) -> Fit? {
  if are_too_often_idle(peaks, criteria.idle) { return none }
  if are_nearly_all_equal(peaks, threshold) { return none }

  // This is none if the peaks are too spread out, as when some only pass by float error.
  likelihood.fit(peaks.restated, threshold, in_years(criteria.record_length))
}

// Whether over a tenth of the peaks, and at least three, are idle in either form. A fit would
// shrink its scale to suit those, and need a heavy tail to reach the others.
fn are_too_often_idle(peaks: Peaks, idle: Idle) -> Bool {
  claim result
    == (many_are_lowest(peaks.restated, idle.restated)
      or many_are_lowest(peaks.as_read, idle.as_read))
  claim result
    or (ties.few_are_at(peaks.restated, idle.restated)
      and ties.few_are_at(peaks.as_read, idle.as_read))

  enough = max(3, peaks.restated.size / 10 + 1)
  forms_differ = peaks.forms_differ or idle.as_read.bits() != idle.restated.bits()
  ties.count_at_lowest(peaks.restated, idle.restated) >= enough
    or (forms_differ and ties.count_at_lowest(peaks.as_read, idle.as_read) >= enough)
}

// Whether more than nine in ten of the peaks are equal in either form. A fit would take its scale
// from those, and say that the others can hardly happen.
pub fn are_nearly_all_equal(peaks: Peaks, threshold: F64) -> Bool {
  if peaks.restated.is_empty() { return false }
  enough = 9 * peaks.restated.size / 10 + 1
  median = median_of(peaks.restated)

  // The threshold is at today's load, so peaks as read may lie under it. Both forms take this step.
  step = median - threshold
  ties.count_equal(peaks.restated, median, step) >= enough
    or (peaks.forms_differ
      and ties.count_equal(peaks.as_read, median_of(peaks.as_read), step) >= enough)
}

fn median_of(values: [F64]) -> F64 {
  require not values.is_empty()

  values.sorted()[values.size / 2]
}

pub spec fn idle_of(readings: [Restated]) -> Idle {
  Idle {
    restated: readings.min_by(reading => reading.value)?.value else 0.0,
    as_read: readings.min_by(reading => reading.as_read)?.as_read else 0.0,
  }
}

pub spec fn few_are_idle(found: [Episode], idle: Idle) -> Bool {
  ties.few_are_at(found.map(episode => episode.peak.value), idle.restated)
    and ties.few_are_at(found.map(episode => episode.peak_as_read), idle.as_read)
}

spec fn many_are_lowest(peaks: [F64], lowest: F64) -> Bool {
  count = ties.count_at_lowest(peaks, lowest)
  10 * count > peaks.size and count >= 3
}

// What's known of a fitted threshold's episodes, which `analyze` finds again once it has chosen.
pub spec fn are_usable(found: [Episode], threshold: F64, criteria: Criteria) -> Bool {
  found.size >= criteria.min_episodes
    and episodes.fill_at_most_half(found, criteria.record_length)
    and few_are_idle(found, criteria.idle)
    and not are_nearly_all_equal(Peaks(found), threshold)
}

// The trial describes the episodes that the readings have above its threshold.
pub spec fn is_true_of(trial: Trial, readings: [Restated], criteria: Criteria) -> Bool {
  opaque
  any found: List<Episode> {
    episodes.are_those_above(found, readings, trial.threshold, criteria.quiet_gap)
      and describes(trial, found, criteria)
  }
}

// The trial counts these episodes, and has the first verdict that applies to them.
spec fn describes(trial: Trial, found: [Episode], criteria: Criteria) -> Bool {
  opaque
  if trial.episode_count != found.size { return false }
  if found.size < criteria.min_episodes { return trial.outcome is :too_few_episodes }
  if not episodes.fill_at_most_half(found, criteria.record_length) {
    return trial.outcome is :episodes_run_together
  }

  peaks = Peaks(found)
  if are_too_often_idle(peaks, criteria.idle) or are_nearly_all_equal(peaks, trial.threshold) {
    return trial.outcome is :no_fit
  }

  fit = likelihood.fit(peaks.restated, trial.threshold, in_years(criteria.record_length))
    else return trial.outcome is :no_fit
  trial.outcome is :fitted(shape)
    and identical(shape.value, fit.tail.shape)
    and identical(shape.interval, fit.shape_interval(0.95))
}

// No finite threshold leaves more episodes than the best of the trials.
pub spec fn leave_the_most(trials: [Trial], readings: [Restated], quiet_gap: Duration) -> Bool {
  every threshold: F64 {
    if threshold.is_finite() { leaves_no_more(threshold, trials, readings, quiet_gap) }
  }
}

// The threshold leaves no episodes, or no more than one of the trials does.
spec fn leaves_no_more(
  threshold: F64,
  trials: [Trial],
  readings: [Restated],
  quiet_gap: Duration,
) -> Bool {
  opaque
  any found: List<Episode> {
    episodes.are_those_above(found, readings, threshold, quiet_gap)
      and (found.is_empty() or any trial in trials { found.size <= trial.episode_count })
  }
}

// What's true of trials of the readings in time order is true of them in the caller's order.
pub proof fn order_is_ignored(
  trials: [Trial],
  in_order: [Restated],
  readings: [Restated],
  criteria: Criteria,
) {
  require is_permutation(in_order, readings)
  require every trial in trials { is_true_of(trial, in_order, criteria) }

  claim every trial in trials { is_true_of(trial, readings, criteria) }
  claim if leave_the_most(trials, in_order, criteria.quiet_gap) {
    leave_the_most(trials, readings, criteria.quiet_gap)
  }

  prove every threshold: F64 {
    every found: List<Episode> {
      if episodes.are_those_above(found, in_order, threshold, criteria.quiet_gap) {
        episodes.are_those_above(found, readings, threshold, criteria.quiet_gap)
      }
    }
  } by {
    episodes.order_is_ignored(found, in_order, readings, threshold, criteria.quiet_gap)
  }
}

pub proof fn no_readings_leave_no_episodes(readings: [Restated], quiet_gap: Duration) {
  claim if readings.is_empty() { leave_the_most([], readings, quiet_gap) }

  prove every threshold: F64 {
    if readings.is_empty() { leaves_no_more(threshold, [], readings, quiet_gap) }
  } by {
    prove episodes.are_those_above([], readings, threshold, quiet_gap)
  }
}

proof fn counts_are_of_episodes(
  threshold: F64,
  trials: [Trial],
  in_order: [Restated],
  quiet_gap: Duration,
) {
  spec count = episodes.count_above(in_order, threshold, quiet_gap)

  require episodes.is_in_time_order(in_order) and quiet_gap >= 0s
  require in_order.size <= 1 << 48
  require count == 0 or any trial in trials { count <= trial.episode_count }

  claim leaves_no_more(threshold, trials, in_order, quiet_gap)

  prove episodes.are_those_above(
    episodes.above(in_order, threshold, quiet_gap),
    in_order,
    threshold,
    quiet_gap,
  )
}
