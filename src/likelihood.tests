import ./samples { ideal_excesses, random_excesses }

pub fn fitted(excesses: [F64]) -> Fit {
  fit(excesses, 0.0, 10.0) else panic("the sample has a fit")
}

// The textbook log-likelihood, which shares nothing with the code.
pub fn plain_likelihood(excesses: [F64], scale: F64, shape: F64) -> F64 {
  if scale <= 0.0 or excesses.any(excess => 1.0 + shape * excess / scale <= 0.0) {
    return -F64.infinity()
  }

  excesses.sum(excess => -scale.ln() - (1.0 + 1.0 / shape) * (1.0 + shape * excess / scale).ln())
}

// The highest value of `f` over shapes from -1 up and a second number from -4 to 4, on a grid that
// closes in on its best point.
pub fn grid_maximum(f: fn(F64, F64) -> F64) -> F64 {
  var best = -F64.infinity(), center = (1.001, 0.0), step = 0.4
  for _ in 0..40 {
    (center_shape, center_other) = center
    for row in -10..=10 {
      for column in -10..=10 {
        shape = max(center_shape + F64(row) * step, -1.0)
        other = center_other + F64(column) * step
        height = f(shape, other)
        if height > best {
          best = height
          center = (shape, other)
        }
      }
    }

    step *= 0.7
  }

  best
}

data GridTail { shape: F64, scale: F64, likelihood: F64 }

fn likeliest_with_shape(excesses: [F64], shape: F64) -> GridTail {
  tails = List.filled_by(1000, column => {
    scale = (F64(column - 700) / 100.0).exp()
    GridTail { shape, scale, likelihood: plain_likelihood(excesses, scale, shape) }
  })

  tails.max_by(tail => tail.likelihood) else panic("the grid isn't empty")
}

test "a known tail is recovered" {
  shape = each(-0.8, -0.3, 0.0, 0.2, 1.0, 3.0)
  tail = fitted(ideal_excesses(shape, 1000)).tail
  expect tail.shape.is_near(shape, 0.01) and tail.scale.is_near(1.0, 0.01)
  expect tail.episodes_per_year == 100.0
}

test "no tail on a grid is likelier than the fit" {
  excesses = random_excesses(each(-0.9, -0.4, 0.0, 0.7), each(3, 8, 40), u64(each(0..4)))
  tail = fitted(excesses).tail
  best = plain_likelihood(excesses, tail.scale, tail.shape)
  for row in 0..60 {
    for column in 0..60 {
      scale = (F64(column) / 12.0 - 3.0).exp()
      expect plain_likelihood(excesses, scale, F64(row) / 20.0 - 0.999) <= best
    }
  }
}

test "peaks that crowd against a ceiling get the lowest shape, and the largest as that ceiling" {
  tail = fitted(ideal_excesses(-2.0, 50) + [0.5]).tail
  expect tail.shape.is_near(-1.0, 1e-12) and tail.scale.is_near(0.5, 1e-9)
}

test "there's no fit without a spread of peaks that floats can follow" {
  expect fit([], 0.0, 1.0) is none
  expect fit([1.0, 2.0, 1e308], -1e308, 1.0) is none
  expect fit([1e-300, 2e-300, 1e300], 0.0, 1.0) is none
}

test "a lone outlier among a few peaks doesn't cost them their fit" {
  excesses = random_excesses(1.0, 8, 123)
  scale = fitted(excesses).tail.scale
  expect excesses.count(excess => excess > 10_000.0 * scale) == 1
}

test "a scale has collapsed once over a tenth of the excesses, and three, pass 10,000 times it" {
  (near, far, expected) = each((36, 4, false), (35, 4, true), (1, 2, false), (1, 3, true))
  expect has_collapsed(1.0, List.filled(near, 10_000.0) + List.filled(far, 10_001.0)) == expected
}

test "the allowed loss is half of the chi-squared table's" {
  expect allowed_loss(0.95).is_near(3.841458821 / 2.0, 1e-9)
  expect allowed_loss(0.99).is_near(6.634896601 / 2.0, 1e-9)
}

test "the textbook profile likelihood has dropped by 1.92 at each end of a shape's interval" {
  excesses = random_excesses(each(-0.2, 0.0, 0.6), 40, 1)
  found = fitted(excesses)
  best = plain_likelihood(excesses, found.tail.scale, found.tail.shape)
  interval = found.shape_interval(0.95)
  expect interval.low < found.tail.shape < interval.high
  for shape in [interval.low, interval.high] {
    profile = grid_maximum((_, log_scale) => plain_likelihood(excesses, log_scale.exp(), shape))
    expect (best - profile).is_near(1.920729, 1e-5)
  }
}

test "the textbook profile likelihood has dropped by 1.92 at each end of a level's interval" {
  excesses = random_excesses(each(-0.2, 0.0, 0.6), 40, 1)
  years = each(1.0, 50.0)
  found = fitted(excesses)
  best = plain_likelihood(excesses, found.tail.scale, found.tail.shape) + 40.0 * 4.0.ln() - 40.0
  interval = found.level_interval(years, 0.95)
  expect interval.low < found.tail.bare_level(years) < interval.high
  for level in [interval.low, interval.high] {
    profile = grid_maximum((shape, log_rate) => {
      scale = level * shape / ((log_rate.exp() * years).pow(shape) - 1.0)
      plain_likelihood(excesses, scale, shape) + 40.0 * log_rate - 10.0 * log_rate.exp()
    })

    expect (best - profile).is_near(1.920729, 1e-5)
  }
}

test "a shape's interval stops at -1" {
  interval = fitted(ideal_excesses(-1.0, 30)).shape_interval(0.95)
  expect interval.low.is_near(-1.0, 1e-12) and -0.9 < interval.high < -0.5
}

test "an interval is found when it's narrower than the search's steps" {
  interval = fitted(ideal_excesses(0.2, 20_000)).shape_interval(0.95)
  expect (interval.high - interval.low).is_near(2.0 * 1.96 * 1.2 / 20_000.0.sqrt(), 1e-4)
}

test "an interval that the peaks can't bound is endless" {
  interval = fitted([1.0, 2.0, 9.0]).level_interval(50.0, 1.0 - 1e-15)
  expect interval == Interval { low: -F64.infinity(), high: F64.infinity() }
}

test "an end that the search doesn't find is endless, and isn't the estimate" {
  (lost, expected) = each(
    (Side.lower, Interval { low: -F64.infinity(), high: 6.0 }),
    (Side.upper, Interval { low: 4.0, high: F64.infinity() }),
  )

  interval = fitted(ideal_excesses(0.0, 40)).interval(5.0, 0.95, (_, _, side) => {
    if side == lost { F64.nan() } else { 5.0 + side.sign }
  })

  expect interval == expected
}

test "a lower end that's too large for a float is the largest float" {
  interval = fitted(ideal_excesses(3.0, 100)).level_interval(1e300, 0.95)
  expect interval == Interval { low: F64.max_value(), high: F64.infinity() }
}

// Widening could only put an end at the estimate, and a failed search only at infinity.
test "the search itself finds an end on each side of the estimate" {
  shape = each(-1.5, -0.7, -0.2, 0.0, 0.5, 2.0)
  (count, seed) = each((3, 1), (5, 2), (30, 3), (30, 4), (300, 5))
  found = fitted(random_excesses(shape, count, u64(seed)))
  for periods in [1.0, 1.5, 500.0] {
    years = periods / found.tail.episodes_per_year
    estimate = found.tail.bare_level(years)
    var inner = Interval { low: estimate, high: estimate }
    for confidence in [0.01, 0.5, 0.95] {
      outer = found.level_interval(years, confidence)
      expect outer.low.is_finite() and outer.low < inner.low
      expect outer.high.is_finite() and outer.high > inner.high
      inner = outer
    }
  }
}

test "a shape or an interval's end is either exactly -1 or clearly above it" {
  excesses = random_excesses(each(-3.0, -1.0, -0.7, 0.0), each(3, 10, 40, 200), u64(each(0..10)))
  found = fitted(excesses)
  for shape in [found.tail.shape, found.shape_interval(0.95).low] {
    expect shape == -1.0 or shape > -1.0 + 1e-9
  }
}

test "an interval that fits in a float is found, even if its ratio to the largest excess doesn't" {
  found = fitted(ideal_excesses(2.0, 500).map(excess => excess * 1e-200))
  interval = found.level_interval(1e200, 0.95)
  expect interval.low < found.tail.bare_level(1e200) and interval.high.is_finite()
}

test "a finite level is never its own lower end, at any size of scale, threshold and period" {
  (threshold, scale) = each((0.0, 1e-300), (0.0, 1e-100), (0.0, 1.0), (-1.5e308, 1e300))
  peaks = ideal_excesses(each(0.5, 1.0, 2.0), 2000).map(excess => threshold + scale * excess)
  found = fit(peaks, threshold, 10.0) else panic("the sample has a fit")
  for level in [1e10, 1e100, 1e300, 1.5e308] {
    years = found.tail.return_period(level)
    if years.is_finite() {
      expect threshold < found.level_interval(years, 0.1).low < 0.99 * level
    }
  }
}

// The tests of each end's likelihood use one ordinary sample. With few peaks or a shape near -1,
// the plausible tails may lie in several hills, and a search could miss one.
test "no plausible tail on a grid has a shape or a level outside the intervals" {
  set_time_limit(120s)
  count = each(3, 8, 30)
  excesses = random_excesses(each(-1.0, -0.6, 0.0, 1.0), count, u64(each(0..300)))
  found = fitted(excesses)
  least = plain_likelihood(excesses, found.tail.scale, found.tail.shape) - 1.92
  (shapes, levels) = (found.shape_interval(0.95), found.level_interval(50.0, 0.95))
  var plausible = 0
  for row in 0..100 {
    for column in 0..100 {
      shape = F64(row) / 25.0 - 0.999
      scale = found.tail.scale * (F64(column - 60) / 25.0).exp()
      if plain_likelihood(excesses, scale, shape) < least { continue }
      plausible += 1
      expect shapes.has(shape)
      expect levels.has(scale / shape * ((5.0 * F64(count)).pow(shape) - 1.0))
    }
  }

  expect plausible > 0
}

// A hill that's only just plausible is too narrow to show at the search's usual steps.
test "an interval takes in the level of a hilltop on a grid as soon as that is plausible" {
  set_time_limit(120s)
  count = each(4, 5, 8)
  var lesser_hills = 0
  for seed in 0..60 {
    excesses = random_excesses(0.0, count, u64(seed))
    found = fitted(excesses)
    best = plain_likelihood(excesses, found.tail.scale, found.tail.shape)
    ridge = List.filled_by(60, row => likeliest_with_shape(excesses, F64(row) / 20.0 - 0.999))
    for at in 1..ridge.size - 1 {
      top = ridge[at]
      if top.likelihood < max(ridge[at - 1].likelihood, ridge[at + 1].likelihood) { continue }
      if not top.shape.is_near(found.tail.shape, 0.2) { lesser_hills += 1 }
      confidence = (best - top.likelihood + 1e-6).sqrt().erf()
      level = top.scale / top.shape * ((5.0 * F64(count)).pow(top.shape) - 1.0)
      expect found.level_interval(50.0, confidence).has(level)
    }
  }

  expect lesser_hills > 0
}
