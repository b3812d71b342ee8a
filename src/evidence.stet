// Chooses among thresholds by where the fitted shape stops changing.
//
// If peaks have a generalized Pareto tail above one threshold, they have one of the same shape
// above every higher threshold. The lowest such threshold is best, since it leaves the most
// episodes.

import ./figures { Figures, figures_to_tell_apart, number_text }
import ./interval { Interval }

// A fitted shape, and its 95% interval.
pub data Shape { value: F64, interval: Interval }

// `episodes_run_together` means that there were enough, but they filled more than half of the
// record. `no_fit` means that too many peaks were idle readings, that nearly all were equal, or
// that their excesses were too widely spread, as when some pass the threshold only by float error.
pub type Outcome = too_few_episodes | episodes_run_together | no_fit | fitted(Shape)

// What came of trying one threshold.
pub data Trial { threshold: F64, episode_count: Size, outcome: Outcome }

// Every threshold that was tried, from the lowest up, and the position of the one that was chosen.
pub type Evidence { pub readonly trials: List<Trial>, pub readonly chosen: Size }
  where chosen < trials.size

// Chooses the lowest fitted trial that no higher one contradicts.
pub fn weigh(trials: [Trial]) -> Evidence? {
  claim (result is not none) == trials.any(trial => trial.outcome is :fitted(_))
  claim if result is some(found) {
    identical(found.trials, trials) and is_lowest_steady(trials, found.chosen)
  }

  var chosen: Size? = none
  for at, trial in reverse trials {
    if trial.outcome is :fitted(_)
        and not trials[at + 1..].any(higher => higher.contradicts(trial)) {
      chosen = at
    }
  }

  Evidence { trials, chosen: try chosen }
}

// Each trial's threshold is higher than all those before it.
pub spec fn ascend(trials: [Trial]) -> Bool {
  every higher in 0..trials.size {
    every lower in 0..higher { trials[lower].threshold < trials[higher].threshold }
  }
}

// There's a trial at each of the thresholds, and at no other.
pub spec fn are_at(trials: [Trial], thresholds: [F64]) -> Bool {
  (every threshold in thresholds { trials.any(trial => trial.threshold == threshold) })
    and (every trial in trials { thresholds.has(trial.threshold) })
}

pub spec fn is_lowest_steady(trials: [Trial], at: Int) -> Bool {
  is_steady(trials, at) and every lower in 0..at { not is_steady(trials, lower) }
}

// The trial has a shape, which agrees with that of every higher trial that has one.
spec fn is_steady(trials: [Trial], at: Int) -> Bool {
  0 <= at < trials.size
    and trials[at].outcome is :fitted(shape)
    and every higher in at + 1..trials.size {
      if trials[higher].outcome is :fitted(other) {
        other.leeway(trials[higher].episode_count, trials[at].episode_count).has(shape.value)
      }
    }
}

// A higher threshold than the chosen one was fitted, and left at most half as many episodes.
pub spec fn holds_up_to_half(evidence: Evidence) -> Bool {
  trials = evidence.trials
  any higher in evidence.chosen + 1..trials.size {
    trials[higher].outcome is :fitted(_)
      and 2 * trials[higher].episode_count <= trials[evidence.chosen].episode_count
  }
}

// Whether the two shapes differ by more than chance would explain. A trial with no fit has no say.
fn Trial.contradicts(self, lower: Trial) -> Bool {
  @outcome is :fitted(own)
    and lower.outcome is :fitted(other)
    and not own.leeway(@episode_count, lower.episode_count).has(other.value)
}

// Where the shape at another threshold may lie by chance. Fits that share peaks err together, so
// the variance of their difference is only that of the smaller fit times the share of episodes that
// it lacks. The whole interval would let a shape that's still drifting pass for steady.
fn Shape.leeway(self, own_count: Size, other_count: Size) -> Interval {
  // Equal counts are taken to be one apart, or the least change of shape would be a difference.
  more = max(own_count, other_count)
  fewer = if own_count == other_count { more - 1 } else { min(own_count, other_count) }
  overlap = F64(fewer) / F64(more)
  narrowing = (1.0 - overlap).sqrt()
  Interval {
    low: @value - narrowing * (@value - @interval.low),
    high: @value + narrowing * (@interval.high - @value),
  }
}

// Whether the chosen shape was seen to hold up to a threshold that leaves at most half as many
// episodes. Closer thresholds share most of their peaks, so their agreement says little.
pub fn Evidence.is_confirmed(self) -> Bool {
  half = @trials[@chosen].episode_count / 2
  @trials[@chosen + 1..].any(
    higher => higher.outcome is :fitted(_) and higher.episode_count <= half
  )
}

// A table with a line for each trial.
pub Evidence is Shown {
  fn text(self) -> Text {
    figures = figures_to_tell_apart(@trials.map(trial => trial.threshold))
    thresholds = @trials.map(trial => number_text(trial.threshold, figures))
    var width = 12
    for threshold in thresholds { width = max(width, threshold.size) }

    var lines = "{"threshold".pad_start(width)}  episodes   shape    95% interval  verdict"
    for at, trial in @trials {
      shape = if trial.outcome is :fitted(found) {
        "{cell(found.value)}{cell(found.interval.low)}{cell(found.interval.high)}"
      } else {
        " ".repeat(24)
      }

      count = "{trial.episode_count}".pad_start(10)
      lines.add("\n{thresholds[at].pad_start(width)}{count}{shape}  {@verdict(at, figures)}")
    }

    lines
  }
}

fn cell(number: F64) -> Text { number.to_fixed(3).pad_start(8) }

fn Evidence.verdict(self, at: Size, figures: Figures) -> Text {
  require at < @trials.size

  trial = @trials[at]
  if @trials[at + 1..].first_where(higher => higher.contradicts(trial)) is some(higher) {
    return "shape differs at {number_text(higher.threshold, figures)}"
  }

  match trial.outcome {
    :too_few_episodes => "too few episodes"
    :episodes_run_together => "episodes run together"
    :no_fit => "no fit"
    :fitted(_) => if at == @chosen { "chosen" } else { "steady" }
  }
}
