import random
import ./samples { Percent, Tenths }
import ./tail { Tail }

fn down_and_up(load: F64, unit: Unit) -> (F64, F64) {
  (round_down(load, unit), round_up(load, unit))
}

test "a load goes down and up to whole units, at any size and sign" {
  (load, unit, expected) = each(
    (174.34, 25.0, (150.0, 175.0)),
    (150.01, 25.0, (150.0, 175.0)),
    (162.5, 25.0, (150.0, 175.0)),
    (175.0, 25.0, (175.0, 175.0)),
    (-162.5, 25.0, (-175.0, -150.0)),
    (0.0, 25.0, (0.0, 0.0)),
    (2.1, 0.3, (2.1, 2.1)),
    (0.9, 0.3, (3.0 * 0.3, 0.9)),
    (4503599627370495.5, 1.0, (4503599627370495.0, 4503599627370496.0)),
    (18014398509481982.0, 3.0, (18014398509481980.0, 18014398509481984.0)),
    (1e-300, 1e300, (0.0, 1e300)),
    (-1e-300, 1e300, (-1e300, 0.0)),
    (1e300, 1e-300, (1e300, 1e300)),
    (1.5e308, 1e308, (1e308, 1.5e308)),
    (-1.5e308, 1e308, (-1.5e308, -1e308)),
  )

  expect down_and_up(load, unit) == expected
}

test "an infinite load stays as it is" {
  load = each(-1.0, 1.0) * F64.infinity()
  expect down_and_up(load, 25.0) == (load, load)
}

test "no units at all is 0, and never -0" {
  expect round_up(each(-3.0, -5e-324, -0.0, 0.0), 25.0).bits() == 0
  expect round_down(each(3.0, 5e-324, -0.0, 0.0), 25.0).bits() == 0
}

test "a load of 2^53 units or more stays as it is" {
  unit = each(0.1, 3.0, 25.0)
  var load = each(-1.0, 1.0) * unit.ldexp(53)
  for _ in 0..100 {
    expect down_and_up(load, unit) == (load, load)
    load = load.nextafter(2.0 * load)
  }
}

test "decimal loads and units round as whole hundredths do" {
  unit = each(1, 7, 10, 30, 50, 110, 2500)
  for load in -3000..=3000 {
    (down, up) = down_and_up(F64(load) / 100.0, F64(unit) / 100.0)
    expect down.is_near(F64(load.floor_div(unit) * unit) / 100.0, 1e-13)
    expect up.is_near(F64(load.ceil_div(unit) * unit) / 100.0, 1e-13)
  }
}

test "the floats around a whole number of units go up by less than one, and stay in order" {
  bits = each(0..=53)
  sign = each(-1.0, 1.0)
  var rng = random.new(u64(bits))
  for _ in 0..200 {
    unit = (1.0 + rng.float()).ldexp(rng.below(200) - 100)

    // Half of the counts lie just under a power of two in load, where floats get further apart.
    count = if rng.below(2) == 0 { 1.0.ldexp(bits) } else { 1.0.ldexp(bits) / unit.frexp().0 }
    var load = sign * count.floor() * unit, previous = -F64.infinity()
    for _ in 0..4 { load = load.nextafter(-F64.infinity()) }
    for _ in 0..9 {
      up = round_up(load, unit)
      expect 0.0 <= up - load < unit and up >= previous
      expect up.is_near((up / unit).round() * unit, 1e-15 * up.abs())
      previous = up
      load = load.nextafter(F64.infinity())
    }
  }
}

test "in units, a capacity is whole, gains under one, keeps to its chance and rises as that falls" (
  growth: Percent,
  shape: Tenths,
  is_negative: Bool,
  drawn: Unit,
) {
  set_time_limit(120s)
  threshold = if is_negative { -30.0 } else { 100.0 }
  tail = Tail { threshold, scale: 10.0, shape: F64(shape) / 10.0, episodes_per_year: 12.0 }
  ahead = Outlook(tail, 2, F64(growth) / 100.0)

  // These make one capacity a half, a whole number or about 2^53 units.
  counts = [0.5, 1.0, 2.5, 3.0, 7.3, 1e9, 1e15, 3e15, 5e15, 9e15, 1.0.ldexp(53), 1e16]
  size = ahead.capacity(0.1).abs()
  for unit in counts.map(count => size / count) + [drawn] {
    var lower = -F64.infinity()
    for chance in [0.6, 0.1 + 1e-16, 0.1, 0.1 - 1e-16, 1e-9] {
      exact = ahead.capacity(chance)
      bought = capacity(ahead, chance, unit)
      expect bought >= lower and ahead.chance(bought) <= chance
      lower = bought
      if exact.abs() >= unit.ldexp(53) {
        expect bought == exact
        continue
      }

      // A tiny capacity's distance from one unit would round to the whole unit.
      expect exact <= bought and (bought - exact < unit or (bought == unit and exact > 0.0))
      expect bought.is_near((bought / unit).round() * unit, 1e-15 * bought.abs())
    }
  }
}
