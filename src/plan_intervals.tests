import ./likelihood { fitted, grid_maximum, plain_likelihood }
import ./samples { ideal_excesses, random_excesses }
import ./tail { Tail }

// The textbook count of episodes that pass a capacity, with the tail extended downward if need be.
fn plain_count(tail: Tail, capacity: F64, horizon: Int, growth: F64) -> F64 {
  var count = 0.0
  for month in 1..=12 * horizon {
    excess = capacity / (1.0 + growth).pow((F64(month) - 0.5) / 12.0) - tail.threshold
    count += max(1.0 + tail.shape * excess / tail.scale, 0.0).pow(-1.0 / tail.shape)
  }

  tail.episodes_per_year * count / 12.0
}

test "the textbook profile likelihood has dropped by 1.92 at each end of a chance's interval" {
  excesses = random_excesses(each(-0.2, 0.0, 0.6), 40, 1)
  growth = each(-0.1, 0.0, 0.05)
  found = fitted(excesses)
  best = plain_likelihood(excesses, found.tail.scale, found.tail.shape) + 40.0 * 4.0.ln() - 40.0
  capacity = found.tail.bare_level(4.0)
  interval = of_chance(found, Outlook(found.tail, 3, growth), capacity, 0.95)
  for chance in [interval.low, interval.high] {
    profile = grid_maximum((shape, log_scale) => {
      tail = Tail { threshold: 0.0, scale: log_scale.exp(), shape, episodes_per_year: 1.0 }
      rate = -(1.0 - chance).ln() / plain_count(tail, capacity, 3, growth)
      plain_likelihood(excesses, tail.scale, shape) + 40.0 * rate.ln() - 10.0 * rate
    })

    expect (best - profile).is_near(1.920729, 1e-5)
  }
}

test "a chance's interval rises from zero just where the capacity is in a plausible tail's reach" {
  found = fitted(ideal_excesses(each(-0.9, -0.6), each(40, 300)))
  outlook = Outlook(found.tail, 1, 0.0)
  years = each(1e3, 1e6, 1e9)
  level = found.level_interval(years, 0.95).high
  expect outlook.chance(level) == 0.0

  interval = of_chance(found, outlook, level, 0.95)
  expect interval.low == 0.0 and (interval.high * years).is_near(1.0, 0.01)
  expect of_chance(found, outlook, 2.0 * level, 0.95) == Interval { low: 0.0, high: 0.0 }
}

test "a huge capacity has next to no chance under any plausible tail, at any scale" {
  scale = each(1e-300, 1.0, 1e100)
  found = fitted(ideal_excesses(each(-0.5, 0.0, 0.5), 40).map(excess => scale * excess))
  capacity = each(1e200, F64.max_value(), F64.infinity())
  expect of_chance(found, Outlook(found.tail, 10, 0.03), capacity, 0.95).high < 1e-50
}

test "a chance that the peaks can't bound may be anything" {
  found = fitted([1.0, 2.0, 9.0])
  expect of_chance(found, Outlook(found.tail, 1, 0.0), 20.0, 1.0 - 1e-15)
    == Interval { low: 0.0, high: 1.0 }
}

test "at each end of a capacity's interval, its chance is at that end of its own" {
  found = fitted(random_excesses(each(-0.4, 0.6), 40, 1))
  outlook = Outlook(found.tail, 5, each(-0.1, 0.05))
  interval = of_capacity(found, outlook, 0.3, 0.95)
  expect interval.low < outlook.capacity(0.3) < interval.high
  expect of_chance(found, outlook, interval.low, 0.95).low.is_near(0.3, 1e-6)
  expect of_chance(found, outlook, interval.high, 0.95).high.is_near(0.3, 1e-6)
}

test "with no growth, a capacity's interval is a level's, at any scale" {
  (threshold, scale, shape, count, chance) = each(
    (0.0, 1.0, -1.0, 30, 0.01),
    (0.0, 1.0, 0.0, 3, 0.2),
    (50.0, 1.0, 0.3, 10, 0.86),  // This lower end is under the threshold.
    (0.0, 1e-200, 2.0, 500, 1e-200),
    (-1.5e308, 1e300, 1.0, 200, 1e-7),
    (0.0, 1.0, 3.0, 100, 1e-300),
  )

  peaks = ideal_excesses(shape, count).map(excess => threshold + scale * excess)
  found = likelihood.fit(peaks, threshold, 10.0) else panic("the sample has a fit")
  level = found.level_interval(2.0 / -(-chance).log1p(), 0.95)
  capacity = of_capacity(found, Outlook(found.tail, 2, 0.0), chance, 0.95)
  for (end, expected) in [(capacity.low, level.low), (capacity.high, level.high)] {
    expect end == expected or (end / expected).is_near(1.0, 1e-7)
  }
}

test "no plausible tail on a grid has a chance or a capacity outside the intervals" {
  set_time_limit(120s)
  count = each(3, 8, 30)
  excesses = random_excesses(each(-1.0, 0.0, 1.0), count, 7)
  found = fitted(excesses)
  growth = each(-0.3, 0.2)
  outlook = Outlook(found.tail, 4, growth)
  capacity = outlook.capacity(0.05)
  chances = of_chance(found, outlook, capacity, 0.95)
  capacities = of_capacity(found, outlook, 0.05, 0.95)
  least = plain_likelihood(excesses, found.tail.scale, found.tail.shape) - 1.92
  var plausible = 0
  for row in 0..50 {
    for column in 0..50 {
      shape = F64(row) / 12.5 - 0.999
      scale = found.tail.scale * (F64(column - 30) / 12.5).exp()
      likelihood = plain_likelihood(excesses, scale, shape)
      for times in [0.4, 0.7, 0.9, 1.0, 1.1, 1.4, 2.0] {
        if likelihood + F64(count) * (times.ln() + 1.0 - times) < least { continue }
        plausible += 1
        tail = Tail { threshold: 0.0, scale, shape, episodes_per_year: times * F64(count) / 10.0 }
        expect chances.has(-(-plain_count(tail, capacity, 4, growth)).expm1())
        expect plain_count(tail, capacities.low, 4, growth) >= -(0.95.ln())
        expect plain_count(tail, capacities.high, 4, growth) <= -(0.95.ln())
      }
    }
  }

  expect plausible > 0
}
