data AtLeast { limit: F64 }

AtLeast is Goal {
  fn is_met_by(self, number: F64) -> Bool { number >= @limit }
}

test "each hill's top is found" {
  tops = summits([-2.0, -0.8, 0.1, 1.3, 2.0], x => -(x * x - 1.0).powi(2))
  expect tops.size == 2
  expect tops[0].at.is_near(-1.0, 1e-8) and tops[1].at.is_near(1.0, 1e-8)
}

test "a top may be at either end" {
  expect highest([0.0, 1.0, 2.0], x => x) == 2.0
  expect highest([0.0, 1.0, 2.0], x => -x) == 0.0
}

test "a top is found at the edge of a narrow range where the function is defined" {
  top = highest([0.0, 1.0, 2.0], x => if 0.999 < x < 1.002 { x } else { -F64.infinity() })
  expect top is some(height) and height.is_near(1.002, 1e-8)
}

expect highest([0.0, 1.0], _ => -F64.infinity()) is none

test "the lowest float that meets a goal is found exactly, and is never under the search's start" {
  limit = each(-F64.infinity(), -1e300, -0.1, 5e-324, 3.0, F64.max_value(), F64.infinity())
  expect lowest_meeting(AtLeast { limit }) == limit
  expect lowest_meeting(AtLeast { limit }, 1.0) == max(limit, 1.0)
}
