// Counts the episodes above every threshold at once, without finding them.
//
// A reading starts an episode at each threshold from its "floor" up to its own value. Its floor is
// the highest reading in the quiet gap before it, or its own value if that's lower.

import ./episodes { Restated }

// The thresholds from `low` to just under `high`, which all leave the same episodes.
pub data Span { low: F64, high: F64, episode_count: Int }

// The widest span between neighboring readings that leaves `enough` episodes, or if none does, that
// leaves the most. Returns none if no finite threshold leaves any.
pub fn widest_span(readings: [Restated], quiet_gap: Duration, enough: Int) -> Span? {
  values = readings.map(reading => reading.value).sorted()
  floors = floors_of(readings, quiet_gap).sorted()
  var best: Span? = none, low = -F64.max_value()
  for high in values {
    if high == low { continue }
    span = Span { low, high, episode_count: count_up_to(low, floors) - count_up_to(low, values) }
    if best is not some(other) or span.rank(enough) > other.rank(enough) { best = span }
    low = high
  }

  best
}

fn Span.rank(self, enough: Int) -> (Int, F64) { (min(@episode_count, enough), @high - @low) }

fn count_up_to(limit: F64, rising: [F64]) -> Int { rising.partition_point(value => value <= limit) }

fn floors_of(readings: [Restated], quiet_gap: Duration) -> List<F64> {
  var floors = List<F64>()

  // The readings that no later one has reached so far. Their values fall.
  var unreached = List<Restated>()
  for reading in readings {
    first_near = unreached.partition_point(earlier => reading.time - earlier.time > quiet_gap)
    floors.push(min(reading.value, unreached.get(first_near)?.value else -F64.max_value()))
    while unreached.last() is some(earlier) and earlier.value <= reading.value {
      _ = unreached.pop()
    }

    unreached.push(reading)
  }

  floors
}
