// Groups the readings above a threshold into episodes, so that one storm or one busy week counts
// once.

pub data Reading { time: Moment, value: F64 }

// A reading whose `value` is at today's load, and was `as_read` at its own time.
pub data Restated { time: Moment, value: F64, as_read: F64 }

// A run of readings above a threshold. `start` and `end` are the times of its first and last, and
// `peak` is its highest at today's load, or the earliest of those that tie. `peak_as_read` is that
// reading's value before it was restated.
pub data Episode { start: Moment, end: Moment, peak: Reading, peak_as_read: F64 }

pub fn Episode.covers(self, time: Moment) -> Bool { @start <= time <= @end }

pub spec fn is_in_time_order(readings: [Restated]) -> Bool {
  every later in 0..readings.size {
    every earlier in 0..later { readings[earlier].time <= readings[later].time }
  }
}

// Returns the episodes in time order. One ends when more than `quiet_gap` passes with no reading
// above the threshold.
pub fn above(readings: [Restated], threshold: F64, quiet_gap: Duration) -> List<Episode> {
  proved require is_in_time_order(readings)
  require quiet_gap >= 0s

  claim are_those_above(result, readings, threshold, quiet_gap)
  claim result.size == count_above(readings, threshold, quiet_gap)

  var found = List<Episode>()
  for at, reading in readings {
    // Only the last episode grows, and only at its end, so the gaps before it stay as they are.
    invariant are_apart(found, quiet_gap)

    // An episode's end and peak only rise, so it keeps each reading that it has taken in.
    invariant every seen in readings[..at] {
      if seen.value > threshold {
        any episode in found { holds(episode, seen) }
      }
    }

    invariant every episode in found { is_made_from(episode, readings, threshold) }

    // A reading only joins an episode if it closely follows the one at that episode's end.
    invariant every episode in found { is_unbroken(episode, readings, threshold, quiet_gap) }

    // The last episode ends at the last high reading so far, so a new one starts just if that's
    // far.
    invariant if found.last() is some(latest) {
      any seen in 0..at {
        readings[seen].value > threshold and readings[seen].time == latest.end
      }
    }

    invariant found.size == count_above(readings[..at], threshold, quiet_gap)

    if not (reading.value > threshold) { continue }
    peak = Reading { time: reading.time, value: reading.value }
    if edit found.last() is some(current) and reading.time - current.end <= quiet_gap {
      current.end = reading.time
      if reading.value > current.peak.value {
        current.peak = peak
        current.peak_as_read = reading.as_read
      }
    } else {
      found.push(Episode {
        start: reading.time,
        end: reading.time,
        peak,
        peak_as_read: reading.as_read,
      })
    }
  }

  found
}

// Whether the episodes fill more than half of the record, and so are too long to be separate
// events.
pub fn run_together(episodes: [Episode], record_length: Duration) -> Bool {
  claim result == not fill_at_most_half(episodes, record_length)

  filled = episodes.sum(episode => (episode.end - episode.start).micros())
  2 * filled > record_length.micros()
}

// These are the episodes above the threshold: each high reading is in exactly one, and only a quiet
// gap separates two. The readings may be in any order.
pub spec fn are_those_above(
  episodes: [Episode],
  readings: [Restated],
  threshold: F64,
  quiet_gap: Duration,
) -> Bool {
  opaque
  are_apart(episodes, quiet_gap)
    and (every reading in readings {
      if reading.value > threshold {
        any episode in episodes { holds(episode, reading) }
      }
    })
    and every episode in episodes {
      is_made_from(episode, readings, threshold)
        and is_unbroken(episode, readings, threshold, quiet_gap)
    }
}

// How many episodes readings in time order have above the threshold.
pub spec fn count_above(readings: [Restated], threshold: F64, quiet_gap: Duration) -> Int {
  claim result >= 0
  claim result == 0 or any reading in readings { reading.value > threshold }

  last = readings.last() else return 0
  before = readings[..readings.size - 1]
  count_above(before, threshold, quiet_gap) + Int(starts_one(last, before, threshold, quiet_gap))
}

// The reading is above the threshold, and none in the quiet gap before it is.
pub spec fn starts_one(
  reading: Restated,
  before: [Restated],
  threshold: F64,
  quiet_gap: Duration,
) -> Bool {
  reading.value > threshold and every earlier in before {
    if earlier.value > threshold { reading.time - earlier.time > quiet_gap }
  }
}

// The reading falls within the episode, and is no higher than its peak.
pub spec fn holds(episode: Episode, reading: Restated) -> Bool {
  episode.start <= reading.time <= episode.end and reading.value <= episode.peak.value
}

// More than a quiet gap lies between any two episodes, so no reading can be in both.
pub spec fn are_apart(episodes: [Episode], quiet_gap: Duration) -> Bool {
  every later in 0..episodes.size {
    every earlier in 0..later { episodes[later].start - episodes[earlier].end > quiet_gap }
  }
}

// The times from start to end of the episodes add up to at most half of `length`.
pub spec fn fill_at_most_half(episodes: [Episode], length: Duration) -> Bool {
  2 * episodes.sum(episode => (episode.end - episode.start).micros()) <= length.micros()
}

// The episode's peak, start and end are all real readings above the threshold.
pub spec fn is_made_from(episode: Episode, readings: [Restated], threshold: F64) -> Bool {
  episode.start <= episode.peak.time <= episode.end
    and episode.peak.value > threshold
    and (any reading in readings { is_peak_of(episode, reading) })
    and (any reading in readings { reading.value > threshold and reading.time == episode.start })
    and (any reading in readings { reading.value > threshold and reading.time == episode.end })
}

spec fn is_peak_of(episode: Episode, reading: Restated) -> Bool {
  reading.time == episode.peak.time
    and reading.value == episode.peak.value
    and identical(reading.as_read, episode.peak_as_read)
}

// No quiet gap lies inside the episode: each high reading after its start closely follows another.
pub spec fn is_unbroken(
  episode: Episode,
  readings: [Restated],
  threshold: F64,
  quiet_gap: Duration,
) -> Bool {
  every reading in readings {
    if reading.value > threshold and episode.start < reading.time <= episode.end {
      any earlier in readings {
        earlier.value > threshold and 0s < reading.time - earlier.time <= quiet_gap
      }
    }
  }
}

pub proof fn order_is_ignored(
  episodes: [Episode],
  readings: [Restated],
  shuffled: [Restated],
  threshold: F64,
  quiet_gap: Duration,
) {
  require is_permutation(readings, shuffled)
  require are_those_above(episodes, readings, threshold, quiet_gap)

  claim are_those_above(episodes, shuffled, threshold, quiet_gap)
}

pub proof fn peaks_are_finite(
  episodes: [Episode],
  readings: [Restated],
  threshold: F64,
  quiet_gap: Duration,
) {
  require are_those_above(episodes, readings, threshold, quiet_gap)
  require every reading in readings { reading.as_read.is_finite() and reading.value.is_finite() }

  claim every episode in episodes {
    episode.peak.value.is_finite() and episode.peak_as_read.is_finite()
  }
}

pub proof fn only_a_reading_changes_the_count(
  readings: [Restated],
  one: F64,
  other: F64,
  quiet_gap: Duration,
) {
  require every reading in readings { (reading.value > one) == (reading.value > other) }

  claim count_above(readings, one, quiet_gap) == count_above(readings, other, quiet_gap)

  if not readings.is_empty() {
    only_a_reading_changes_the_count(readings[..readings.size - 1], one, other, quiet_gap)
  }
}
