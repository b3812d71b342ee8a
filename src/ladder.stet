// Proposes thresholds to try.
//
// They're placed among the record's local peaks. Quantiles of the readings would depend on how
// often those were taken: the top 1% of readings by the minute may all be from a handful of
// episodes.

import ./episodes { Restated }
import ./ties

const rung_count = 20

// Returns thresholds that leave from half of the local peaks down to `min_episodes` of them, in
// steps of equal ratio. A short record starts lower, to have room to see the shape steady. Tied
// peaks give the same threshold more than once.
pub fn thresholds(readings: [Restated], quiet_gap: Duration, min_episodes: Int) -> List<F64> {
  proved require episodes.is_in_time_order(readings)
  proved require every reading in readings { reading.value.is_finite() }
  require min_episodes >= 1

  claim result.is_empty() == readings.is_empty()
  claim every threshold in result { not threshold.is_nan() }

  peaks = ties.sorted_and_tied(local_peaks(readings, quiet_gap))
  if peaks.is_empty() { return [] }

  total = F64(peaks.size)
  fewest = min(F64(min_episodes), total)
  most = min(max(total / 2.0, 4.0 * fewest), total)
  List.filled_by(rung_count, rung => {
    count = most * (fewest / most).pow(F64(rung) / F64(rung_count - 1))
    kept = count.round().to_int(1, peaks.size) else panic("the count is between fewest and most")
    threshold_under(peaks[peaks.size - kept], peaks)
  })
}

// The values of the readings that are highest within a quiet gap on each side, or earliest among
// the highest. Whatever the threshold, each episode's peak is one of these.
fn local_peaks(readings: [Restated], quiet_gap: Duration) -> List<F64> {
  claim result.is_empty() == readings.is_empty()
  claim every peak in result {
    any reading in readings { identical(reading.value, peak) }
  }

  var is_peak = List.filled(readings.size, true)

  // The positions of the readings that no later one has passed so far. Their values never rise.
  var unpassed = List<Size>()
  for at, reading in readings {
    // The first unpassed reading is the highest so far, which is always a peak.
    invariant at == 0 or (unpassed.size > 0 and is_peak[unpassed[0]])
    invariant every later in 1..unpassed.size { unpassed[0] < unpassed[later] }

    while unpassed.last() is some(earlier) {
      invariant every position in unpassed { position < at }
      invariant every unseen in at..readings.size { is_peak[unseen] }

      is_near = reading.time - readings[earlier].time <= quiet_gap
      if readings[earlier].value >= reading.value {
        if is_near { is_peak[at] = false }
        break
      }

      if is_near { is_peak[earlier] = false }
      _ = unpassed.pop()
    }

    unpassed.push(at)
  }

  var peaks = List<F64>()
  for at, reading in readings {
    invariant if is_peak[..at].has(true) { not peaks.is_empty() }

    if is_peak[at] { peaks.push(reading.value) }
  }

  peaks
}

// Goes halfway down to the next peak. With rounded readings, a threshold right at that peak would
// make every excess half a step too large. The lowest peak borrows the step above it.
fn threshold_under(peak: F64, sorted_peaks: [F64]) -> F64 {
  claim if peak.is_finite() { not result.is_nan() }

  below = sorted_peaks.get(sorted_peaks.partition_point(other => other < peak) - 1)
  above = sorted_peaks.get(sorted_peaks.partition_point(other => other <= peak))
  neighbor = below else above else peak
  halfway = peak - (peak / 2.0 - neighbor / 2.0).abs()
  if halfway.is_finite() and halfway < peak { halfway } else { peak.nextafter(-F64.max_value()) }
}
