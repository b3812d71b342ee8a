// Counts the episodes above every threshold at once, without finding them.
//
// A reading starts an episode at each threshold from its "floor" up to its own value. Its floor is
// the highest reading in the quiet gap before it, or its own value if that's lower.

import ./episodes { Restated, count_above, starts_one }

// The thresholds from `low` to just under `high`, which all leave the same episodes.
pub data Span { low: F64, high: F64, episode_count: Int }

// The widest span between neighboring readings that leaves `enough` episodes, or if none does, that
// leaves the most. Returns none if no finite threshold leaves any.
pub fn widest_span(readings: [Restated], quiet_gap: Duration, enough: Int) -> Span? {
  proved require episodes.is_in_time_order(readings)
  proved require every reading in readings { reading.value.is_finite() }

  claim if result is some(span) { is_true_of(span, readings, quiet_gap) }
  claim every threshold: F64 {
    if threshold.is_finite() {
      min(count_above(readings, threshold, quiet_gap), enough) <= (result?.episode_count else 0)
    }
  }

  values = readings.map(reading => reading.value).sorted()
  floors = floors_of(readings, quiet_gap).sorted()
  prove every threshold: F64 {
    if threshold.is_finite() {
      count_above(readings, threshold, quiet_gap)
        == up_to(threshold, floors) - up_to(threshold, values)
    }
  } by {
    floors_give_the_count(floors_of(readings, quiet_gap), readings, threshold, quiet_gap)
  }

  var best: Span? = none, low = -F64.max_value()
  for at, high in values {
    invariant low.is_finite()
    invariant every done in 0..at { values[done] <= low }
    invariant every next in at..values.size { low <= values[next] }
    invariant every threshold: F64 {
      if threshold.is_finite() and threshold < low {
        min(count_above(readings, threshold, quiet_gap), enough) <= (best?.episode_count else 0)
      }
    }

    if high == low { continue }
    prove every reading in readings { reading.value <= low or reading.value >= high }
    prove every threshold: F64 {
      if low <= threshold < high {
        count_above(readings, threshold, quiet_gap) == count_above(readings, low, quiet_gap)
      }
    } by {
      episodes.only_a_reading_changes_the_count(readings, threshold, low, quiet_gap)
    }

    span = Span { low, high, episode_count: count_up_to(low, floors) - count_up_to(low, values) }
    if best is not some(other) or span.rank(enough) > other.rank(enough) { best = span }
    low = high
  }

  best
}

pub spec fn is_true_of(span: Span, readings: [Restated], quiet_gap: Duration) -> Bool {
  span.low.is_finite()
    and span.high.is_finite()
    and span.low < span.high
    and span.episode_count >= 0
    and every threshold: F64 {
      if span.low <= threshold < span.high {
        count_above(readings, threshold, quiet_gap) == span.episode_count
      }
    }
}

fn Span.rank(self, enough: Int) -> (Int, F64) { (min(@episode_count, enough), @high - @low) }

fn count_up_to(limit: F64, rising: [F64]) -> Int {
  proved require rising.is_sorted() and every value in rising { value.is_finite() }

  claim result == up_to(limit, rising)

  rising.partition_point(value => value <= limit)
}

spec fn up_to(limit: F64, values: [F64]) -> Int { values.count(value => value <= limit) }

fn floors_of(readings: [Restated], quiet_gap: Duration) -> List<F64> {
  proved require episodes.is_in_time_order(readings)
  proved require every reading in readings { reading.value.is_finite() }

  claim every floor in result { floor.is_finite() }
  claim are_floors(result, readings, quiet_gap)

  var floors = List<F64>()

  // The readings that no later one has reached so far. Their values fall.
  var unreached = List<Restated>()
  for at, reading in readings {
    invariant every floor in floors { floor.is_finite() }
    invariant floors.size == at
    invariant every done in 0..at {
      is_floor(floors[done], readings[done], readings[..done], quiet_gap)
    }

    invariant episodes.is_in_time_order(unreached)
    invariant every later in 0..unreached.size {
      every earlier in 0..later { unreached[earlier].value > unreached[later].value }
    }

    invariant every kept in unreached {
      any seen in 0..at { identical(kept, readings[seen]) }
    }

    invariant every seen in 0..at {
      any kept in unreached { reaches(kept, readings[seen]) }
    }

    first_near = unreached.partition_point(earlier => reading.time - earlier.time > quiet_gap)
    floor = min(reading.value, unreached.get(first_near)?.value else -F64.max_value())
    prove is_floor(floor, reading, readings[..at], quiet_gap)
    floors.push(floor)
    unreached.truncate(unreached.partition_point(earlier => earlier.value > reading.value))
    unreached.push(reading)
  }

  floors
}

spec fn reaches(later: Restated, earlier: Restated) -> Bool {
  later.time >= earlier.time and later.value >= earlier.value
}

spec fn are_floors(floors: [F64], readings: [Restated], quiet_gap: Duration) -> Bool {
  floors.size == readings.size and every at in 0..readings.size {
    is_floor(floors[at], readings[at], readings[..at], quiet_gap)
  }
}

spec fn is_floor(floor: F64, reading: Restated, before: [Restated], quiet_gap: Duration) -> Bool {
  opaque
  floor <= reading.value and every threshold: F64 {
    if threshold.is_finite() {
      starts_one(reading, before, threshold, quiet_gap) == (floor <= threshold < reading.value)
    }
  }
}

proof fn floors_give_the_count(
  floors: [F64],
  readings: [Restated],
  threshold: F64,
  quiet_gap: Duration,
) {
  require are_floors(floors, readings, quiet_gap) and threshold.is_finite()

  claim count_above(readings, threshold, quiet_gap)
    == up_to(threshold, floors) - readings.count(reading => reading.value <= threshold)

  if not readings.is_empty() {
    last = readings.size - 1
    floors_give_the_count(floors[..last], readings[..last], threshold, quiet_gap)
  }
}
