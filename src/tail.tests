import ./samples { Tenths }

fn with_shape(shape: F64) -> Tail {
  Tail { threshold: 30.0, scale: 7.0, shape, episodes_per_year: 3.0 }
}

test "a level matches the usual formula" {
  shape = each(-1.0, -0.3, 0.001, 0.2, 2.0)
  years = each(0.5, 10.0, 50.0, 1e6)
  expected = 30.0 + 7.0 / shape * ((3.0 * years).pow(shape) - 1.0)
  expect with_shape(shape).bare_level(years).is_near(expected, expected * 1e-12)
}

test "levels and return periods match the formula however rare or common episodes are" {
  rate = each(1e-4, 0.5, 3.0, 1e4, 1e9)
  tail = Tail { ..with_shape(0.5), episodes_per_year: rate }

  // One peak in 100 passes 30 + 7 / 0.5 * (√100 - 1).
  expect tail.bare_level(100.0 / rate).is_near(156.0, 1e-10)
  expect (tail.return_period(156.0) * rate).is_near(100.0, 1e-10)
}

test "a shape at or near zero gives an exponential tail" {
  expect with_shape(each(0.0, 1e-18, -1e-18))
    .bare_level(50.0)
    .is_near(30.0 + 7.0 * 150.0.ln(), 1e-12)
}

test "a negative shape puts a ceiling on levels" {
  tail = with_shape(-0.5)
  expect tail.bare_level(1e300) == 44.0
  expect tail.return_period(each(44.0, 45.0)) == F64.infinity()
}

test "a level that's too large for a float is infinite" {
  tail = Tail { ..with_shape(2.0), scale: each(7.0, 1.0, 1e-200) }
  expect tail.bare_level(1e300) == F64.infinity()
}

test "a level that fits in a float is found, even if its distance from the threshold doesn't" {
  small_scale = Tail { threshold: 0.0, scale: 1e-200, shape: 2.0, episodes_per_year: 1.0 }
  expect (small_scale.bare_level(1e200) / 5e199).is_near(1.0, 1e-9)

  low_threshold = Tail { threshold: -1e308, scale: 1e307, shape: 1.0, episodes_per_year: 1.0 }
  expect (low_threshold.bare_level(21.0) / 1e308).is_near(1.0, 1e-9)
}

test "a higher capacity is never passed more often than a lower one" (
  shape_tenths: Tenths,
  drawn: List<F64>,
) {
  tail = with_shape(F64(shape_tenths) / 10.0)
  usual = List.filled_by(100, at => F64(at)) + [F64.max_value(), F64.infinity()]
  var longest = 0.0
  for capacity in (usual + drawn.filter(number => not number.is_nan())).sorted() {
    years = tail.return_period(capacity) catch _ { continue }
    expect years >= longest * (1.0 - 1e-12)
    longest = max(longest, years)
  }
}

test "levels keep rising when the count of episodes in the period overflows" {
  tail = Tail { threshold: 0.0, scale: 1.0, shape: 0.0, episodes_per_year: 1e4 }
  expect tail.bare_level(1e308).is_near(312.0 * 10.0.ln(), 1e-9)
  expect tail.bare_level(F64.infinity()) fails :invalid_years
}

test "a level matches the formula in logarithms, at any size of scale, rate and period" {
  (shape, scale, rate) = (each(0.5, 1.0, 2.0), each(1e-300, 1.0, 1e200), each(1e-4, 1.0, 1e13))
  years = each(1e40, 1e150, 1e290, 1e300, F64.max_value() / 4.0)
  expected = (scale.ln() - shape.ln() + shape * (rate.ln() + years.ln())).exp()
  tail = Tail { threshold: 0.0, scale, shape, episodes_per_year: rate }
  level = tail.bare_level(years)
  expect level == expected or (level / expected).is_near(1.0, 1e-9)
  expect tail.bare_level(F64.infinity()) fails :invalid_years
}
