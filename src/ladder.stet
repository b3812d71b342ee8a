// Proposes thresholds to try.
//
// They're placed among the record's local peaks. Quantiles of the readings would depend on how
// often those were taken: the top 1% of readings by the minute may all be from a handful of
// episodes.

import ./counts
import ./episodes { Restated, count_above }
import ./ties

const rung_count = 20

// Fewer peaks than this would too often bunch by chance.
const min_bunch_size = 10

// As a share of the gaps beside it. At 1, float error could make a bunch of two of a meter's steps.
const max_bunch_width = 0.8

// Returns the rungs. If none leaves enough episodes, it adds a threshold that does, or else one
// that leaves the most. Rungs can all lie too high, since a long episode has many local peaks.
pub fn thresholds(readings: [Restated], quiet_gap: Duration, min_episodes: Int) -> List<F64> {
  proved require episodes.is_in_time_order(readings)
  proved require every reading in readings { reading.value.is_finite() }
  require min_episodes >= 1

  claim result.is_empty() == readings.is_empty()
  claim every threshold in result { not threshold.is_nan() }
  claim leave_enough_or_the_most(result, readings, quiet_gap, min_episodes)

  var proposed = rungs(readings, quiet_gap, min_episodes), most = 0
  for threshold in proposed {
    invariant most == 0 or any rung in proposed { count_above(readings, rung, quiet_gap) == most }

    most = max(most, episodes.above(readings, threshold, quiet_gap).size)
    if most >= min_episodes { return proposed }
  }

  if counts.widest_span(readings, quiet_gap, min_episodes) is some(span)
      and span.episode_count > most {
    proposed.push(threshold_in(span, readings, quiet_gap))
  }

  proposed
}

// One of these leaves enough episodes, or else as many as any finite threshold does.
pub spec fn leave_enough_or_the_most(
  proposed: [F64],
  readings: [Restated],
  quiet_gap: Duration,
  enough: Int,
) -> Bool {
  opaque
  every other: F64 {
    wanted = min(count_above(readings, other, quiet_gap), enough)
    if other.is_finite() and wanted > 0 {
      any threshold in proposed { count_above(readings, threshold, quiet_gap) >= wanted }
    }
  }
}

// The span's nearest threshold to where a rung would go under the peaks of its episodes.
fn threshold_in(span: counts.Span, readings: [Restated], quiet_gap: Duration) -> F64 {
  proved require episodes.is_in_time_order(readings)
  proved require every reading in readings { reading.value.is_finite() }
  proved require span.low.is_finite() and span.high.is_finite() and span.low < span.high

  claim span.low <= result < span.high

  found = episodes.above(readings, span.low, quiet_gap)
  peaks = ties.sorted_and_tied(found.map(episode => episode.peak.value))
  rung = threshold_under(bunch_around(0, peaks, span.low), peaks)
  rung.clamp(span.low, span.high.nextafter(span.low))
}

// Returns thresholds that leave from half of the local peaks down to `min_episodes` of them, in
// steps of equal ratio. A short record starts lower, to have room to see the shape steady. Tied or
// bunched peaks give the same threshold more than once.
fn rungs(readings: [Restated], quiet_gap: Duration, min_episodes: Int) -> List<F64> {
  proved require episodes.is_in_time_order(readings)
  proved require every reading in readings { reading.value.is_finite() }
  require min_episodes >= 1

  claim result.is_empty() == readings.is_empty()
  claim every threshold in result { not threshold.is_nan() }

  peaks = ties.sorted_and_tied(local_peaks(readings, quiet_gap))
  least = readings.min_by(reading => reading.value) else return []

  total = F64(peaks.size)
  fewest = min(F64(min_episodes), total)
  most = min(max(total / 2.0, 4.0 * fewest), total)
  List.filled_by(rung_count, rung => {
    count = most * (fewest / most).pow(F64(rung) / F64(rung_count - 1))
    kept = count.round().to_int(1, peaks.size) else panic("the count is between fewest and most")
    threshold_under(bunch_around(peaks.size - kept, peaks, least.value), peaks)
  })
}

// The values of the readings that are highest within a quiet gap on each side, or earliest among
// the highest. Whatever the threshold, each episode's peak is one of these.
fn local_peaks(readings: [Restated], quiet_gap: Duration) -> List<F64> {
  claim result.is_empty() == readings.is_empty()
  claim every peak in result {
    any reading in readings { identical(reading.value, peak) }
  }

  var is_peak = List.filled(readings.size, true)

  // The positions of the readings that no later one has passed so far. Their values never rise.
  var unpassed = List<Size>()
  for at, reading in readings {
    // The first unpassed reading is the highest so far, which is always a peak.
    invariant at == 0 or (unpassed.size > 0 and is_peak[unpassed[0]])
    invariant every later in 1..unpassed.size { unpassed[0] < unpassed[later] }

    while unpassed.last() is some(earlier) {
      invariant every position in unpassed { position < at }
      invariant every unseen in at..readings.size { is_peak[unseen] }

      is_near = reading.time - readings[earlier].time <= quiet_gap
      if readings[earlier].value >= reading.value {
        if is_near { is_peak[at] = false }
        break
      }

      if is_near { is_peak[earlier] = false }
      _ = unpassed.pop()
    }

    unpassed.push(at)
  }

  var peaks = List<F64>()
  for at, reading in readings {
    invariant if is_peak[..at].has(true) { not peaks.is_empty() }

    if is_peak[at] { peaks.push(reading.value) }
  }

  peaks
}

// The lowest and highest of some peaks that count as one value, as rounded readings should when
// they're slightly off their step. A threshold among them would leave many tiny excesses, and a fit
// would need a heavy tail to reach the next step.
data Bunch { low: F64, high: F64 }

// The widest run of enough peaks, around the one at this position, that's clearly narrower than the
// gap on each side of it. If there's none, it's that peak alone.
fn bunch_around(at: Size, sorted_peaks: [F64], lowest_reading: F64) -> Bunch {
  claim if every peak in sorted_peaks { peak.is_finite() } { result.low.is_finite() }

  var first = at, last = at, bunch = Bunch { low: sorted_peaks[at], high: sorted_peaks[at] }

  // A twentieth have to lie above it, or a few outliers would make one bunch of all the others.
  while 20 * (sorted_peaks.size - 1 - last) >= sorted_peaks.size - first {
    run = Bunch { low: sorted_peaks[first], high: sorted_peaks[last] }
    gap_below = run.low - (sorted_peaks.get(first - 1) else lowest_reading)
    gap_above = sorted_peaks[last + 1] - run.high
    is_narrow = run.high - run.low < max_bunch_width * min(gap_below, gap_above)
    if is_narrow and last + 1 - first >= min_bunch_size { bunch = run }

    // A bunch's own gaps are narrower than those around it, so this can't step past one.
    if first > 0 and gap_below < gap_above { first -= 1 } else { last += 1 }
  }

  bunch
}

// Goes halfway down to the next peak. With rounded readings, a threshold right at that peak would
// make every excess half a step too large. The lowest peaks borrow the step above them.
fn threshold_under(bunch: Bunch, sorted_peaks: [F64]) -> F64 {
  claim if bunch.low.is_finite() { not result.is_nan() }

  Bunch { low, high } = bunch
  below = sorted_peaks.get(sorted_peaks.partition_point(other => other < low) - 1)
  above = sorted_peaks.get(sorted_peaks.partition_point(other => other <= high)) else high
  half_step = if below is some(next) { low / 2.0 - next / 2.0 } else { above / 2.0 - high / 2.0 }
  halfway = low - half_step
  if halfway.is_finite() and halfway < low { halfway } else { low.nextafter(-F64.max_value()) }
}

pub proof fn order_is_ignored(
  proposed: [F64],
  tidied: [F64],
  readings: [Restated],
  quiet_gap: Duration,
  enough: Int,
) {
  require every threshold in proposed { tidied.has(threshold) }

  claim if leave_enough_or_the_most(proposed, readings, quiet_gap, enough) {
    leave_enough_or_the_most(tidied, readings, quiet_gap, enough)
  }

  // A 0 may have been dropped for a -0.
  prove every one in proposed {
    every other in tidied {
      if one == other {
        count_above(readings, one, quiet_gap) == count_above(readings, other, quiet_gap)
      }
    }
  }
}
