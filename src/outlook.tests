import ./samples { Percent, Tenths }

// One episode a year passes 100, and one in (1 + x / 20)² passes it by more than x.
const heavy = Tail { threshold: 100.0, scale: 10.0, shape: 0.5, episodes_per_year: 1.0 }

type Horizon = Int where 1 <= it <= 99

// The textbook chance for a load that grows smoothly, taken in steps of about a day.
fn smooth_chance(tail: Tail, capacity: F64, horizon: Int, growth: F64) -> F64 {
  var count = 0.0
  for step in 0..360 * horizon {
    excess = max(capacity / (1.0 + growth).pow((F64(step) + 0.5) / 360.0) - tail.threshold, 0.0)
    count += max(1.0 + tail.shape * excess / tail.scale, 0.0).pow(-1.0 / tail.shape)
  }

  1.0 - (-tail.episodes_per_year * count / 360.0).exp()
}

test "a chance adds up the months, each at the load of its middle" {
  var expected = 0.0
  for month in 1..=24 {
    at_todays_load = 266.2 / 1.21.pow((F64(month) - 0.5) / 12.0)
    expected += (1.0 + (at_todays_load - 100.0) / 20.0).powi(-2) / 12.0
  }

  expect Outlook(heavy, 2, 0.21).chance(266.2).is_near(1.0 - (-expected).exp(), 1e-14)
}

test "a tiny chance isn't rounded to zero, and an infinite capacity has none" {
  expect (Outlook(heavy, 1, 0.0).chance(2e21) / 1e-40).is_near(1.0, 1e-12)
  tail = Tail { ..heavy, shape: each(-0.5, 0.0, 0.5) }
  expect "{Outlook(tail, 100, each(-0.5, 1.0)).chance(F64.infinity())}" == "0"
}

test "a refusal gives the first year under the threshold, and the lowest capacity for all years" {
  // With 21% growth, months 11 to 13 have factors of 1.1815, 1.2004 and 1.2196.
  (threshold, growth, capacity, year, worst_month) = each(
    (100.0, 0.21, 120.0, 1, 36.0),
    (100.0, 0.21, 121.0, 2, 36.0),
    (100.0, 0.21, 175.0, 3, 36.0),
    (100.0, -0.19, 50.0, 1, 1.0),
    (-100.0, 0.21, -150.0, 1, 1.0),
    (-100.0, -0.19, -80.0, 2, 36.0),
  )

  lowest = threshold * (1.0 + growth).pow((worst_month - 0.5) / 12.0)
  outlook = Outlook(Tail { ..heavy, threshold }, 3, growth)
  expect outlook.chance(capacity) fails :under_threshold(low)
    and low.year == year
    and low.lowest.is_near(lowest, 1e-12)
}

test "the lowest capacity that a refusal gives is answered, and the float below it isn't" {
  tail = Tail { ..heavy, threshold: each(113.2, -7.3, 0.0, 1e-320, 1e300, -1e308) }
  outlook = Outlook(tail, each(1, 7, 100), each(-0.5, -0.02, 0.0, 0.03, 1.0))
  expect outlook.chance(-F64.infinity()) fails :under_threshold(low)
    and "{low.lowest}" != "-0"
    and outlook.chance(low.lowest) succeeds
    and outlook.chance(low.lowest.nextafter(-F64.infinity())) fails :under_threshold(again)
    and again.lowest == low.lowest
}

test "a higher capacity or a shorter horizon never has a higher chance" (
  horizon: Horizon,
  growth: Percent,
  shape: Tenths,
  is_negative: Bool,
  drawn: List<F64>,
) {
  tail = Tail {
    ..heavy,
    threshold: if is_negative { -30.0 } else { 100.0 },
    shape: F64(shape) / 10.0,
  }

  shorter = Outlook(tail, horizon, F64(growth) / 100.0)
  longer = Outlook(tail, horizon + 1, F64(growth) / 100.0)
  lowest = longer.lowest_capacity()
  usual = List.filled_by(30, at => lowest + lowest.abs() * F64(at * at) / 100.0)
  var least = 1.0
  for capacity in (usual + drawn.filter(number => number >= lowest)).sorted() {
    chance = longer.chance(capacity)
    expect 0.0 <= chance <= least * (1.0 + 1e-12)
    expect shorter.chance(capacity) <= chance * (1.0 + 1e-12)
    least = min(least, chance)
  }
}

test "the highest chance gets the lowest capacity, and a higher one is refused" {
  outlook = Outlook(heavy, 2, each(-0.19, 0.0, 0.21))
  lowest = outlook.lowest_capacity()
  highest = outlook.chance(lowest)
  expect outlook.capacity(highest).is_near(lowest, 1e-12)
  expect outlook.capacity(highest.nextafter(1.0)) fails :too_likely(given) and given == highest
}

test "a capacity that's too large for a float is infinite" {
  expect Outlook(Tail { ..heavy, shape: 2.0 }, 10, 0.03).capacity(1e-200) == F64.infinity()
}

test "a capacity keeps to its chance, is the lowest that does, and rises as the chance falls" (
  horizon: Horizon,
  growth: Percent,
  shape: Tenths,
  is_negative: Bool,
) {
  threshold = if is_negative { -30.0 } else { 100.0 }

  // With an episode a month, the worst month alone allows a chance of 0.6.
  tail = Tail { ..heavy, threshold, shape: F64(shape) / 10.0, episodes_per_year: 12.0 }
  outlook = Outlook(tail, horizon, F64(growth) / 100.0)
  var lower = outlook.lowest_capacity()
  for chance in [0.6, 0.1, 0.1.nextafter(0.0), 1e-9, 5e-324] {
    capacity = outlook.capacity(chance)
    expect capacity >= lower and outlook.chance(capacity) <= chance
    expect outlook.chance(capacity.nextafter(-F64.infinity())) > chance
    lower = capacity
  }
}

test "a capacity is within half a month's growth of what a smoothly growing load needs" (
  horizon: Horizon,
  percent: Percent,
) {
  (scale, shape) = each((2.0, -0.9), (2.0, 0.01), (10.0, 0.5))
  tail = Tail { threshold: 100.0, scale, shape, episodes_per_year: 12.0 }
  growth = F64(percent) / 100.0
  capacity = Outlook(tail, horizon, growth).capacity(0.1)
  margin = (growth.log1p().abs() / 24.0).exp() * (1.0 + 1e-9)
  expect smooth_chance(tail, capacity * margin, horizon, growth) <= 0.1
  expect smooth_chance(tail, capacity / margin, horizon, growth) >= 0.1
}
