import ./samples { close_numbers }

fn trial(threshold: F64, episode_count: Size, shape: F64, margin: F64) -> Trial {
  interval = Interval { low: shape - margin, high: shape + margin }
  Trial { threshold, episode_count, outcome: :fitted(Shape { value: shape, interval }) }
}

fn weighed(trials: [Trial]) -> Evidence { weigh(trials) else panic("a trial has a fit") }

const sparse = Trial { threshold: 50.0, episode_count: 9, outcome: :too_few_episodes }

type Count = Int where 3 <= it <= 10_000_000

test "the lowest threshold that no higher one contradicts is chosen, and the table says why" {
  evidence = weighed([
    trial(10.0, 400, -0.2, 0.1),
    trial(20.0, 200, -0.1, 0.15),
    trial(30.0, 100, 0.02, 0.2),
    Trial { threshold: 40.0, episode_count: 50, outcome: :no_fit },
    sparse,
  ])

  expect evidence.chosen == 1 and evidence.is_confirmed()
  expect "{evidence}" == """
       threshold  episodes   shape    95% interval  verdict
          10.000       400  -0.200  -0.300  -0.100  shape differs at 30.000
          20.000       200  -0.100  -0.250   0.050  chosen
          30.000       100   0.020  -0.180   0.220  steady
          40.000        50                          no fit
          50.000         9                          too few episodes
    """
}

test "a shape that never settles leaves the highest fitted threshold, unconfirmed" {
  evidence = weighed([trial(10.0, 400, 0.0, 0.1), trial(20.0, 100, 0.5, 0.2), sparse])
  expect evidence.chosen == 1 and not evidence.is_confirmed()
}

test "the more episodes two thresholds share, the closer their shapes have to be" {
  higher = trial(20.0, 100, 0.0, 0.2)
  shape = each(-0.1, 0.1)
  expect weighed([trial(10.0, 200, shape, 0.15), higher]).chosen == 0
  expect weighed([trial(10.0, 110, shape, 0.19), higher]).chosen == 1
}

test "each side of an interval is narrowed by the root of the share of episodes that it lacks" {
  shape = Shape { value: 1.0, interval: Interval { low: 0.0, high: 5.0 } }
  expect shape.leeway(75, 100) == Interval { low: 0.5, high: 3.0 }

  // A higher threshold may split episodes, and so leave more of them.
  expect shape.leeway(100, 75) == Interval { low: 0.5, high: 3.0 }

  // Equal counts are taken to be one apart.
  expect shape.leeway(100, 100) == shape.leeway(99, 100)
  expect shape.leeway(4, 4) == Interval { low: 0.5, high: 3.0 }
}

test "whatever their counts, two shapes may differ by as much as one episode would explain" (
  count: Count,
  drawn: Count,
) {
  other_count = each(count - 1, count, count + 1, drawn)
  allowed = each(-0.2, 0.2) / F64(max(count, other_count)).sqrt()
  higher = trial(20.0, other_count, 0.0, 0.2)
  expect weighed([trial(10.0, count, 0.999 * allowed, 0.2), higher]).chosen == 0
  if (count - other_count).abs() <= 1 {
    expect weighed([trial(10.0, count, 1.001 * allowed, 0.2), higher]).chosen == 1
  }
}

test "agreement between thresholds that share most of their episodes confirms nothing" {
  evidence = weighed([trial(10.0, 61, 0.0, 0.3), trial(20.0, 31, 0.0, 0.4)])
  expect evidence.chosen == 0 and not evidence.is_confirmed()
}

expect weigh([]) is none and weigh([sparse]) is none

test "close thresholds read in order, alike in rows and verdicts, and in columns that line up" {
  [low, middle, high] = close_numbers()
  evidence = weighed([
    trial(low, 400, -0.9, 0.1),
    trial(middle, 200, 0.0, 0.1),
    Trial { ..sparse, threshold: high },
  ])

  text = "{evidence}"
  lines = text.lines()
  cells = lines[1..].map(line => line.trim().cut(' ').0)
  printed = cells.filter_map(number => number.to_float())
  expect printed[0] < printed[1] < printed[2]

  verdicts_at = lines[0].size - "verdict".size
  expect lines.map(line => line[verdicts_at..])
    == ["verdict", "shape differs at {cells[1]}", "chosen", "too few episodes"]
}
