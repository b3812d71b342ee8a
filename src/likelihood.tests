import ./samples { ideal_excesses, random_excesses }

fn fitted(excesses: [F64]) -> Fit { fit(excesses, 0.0, 10.0) else panic("the sample has a fit") }

// The textbook log-likelihood, which shares nothing with the code.
fn plain_likelihood(excesses: [F64], scale: F64, shape: F64) -> F64 {
  if scale <= 0.0 or excesses.any(excess => 1.0 + shape * excess / scale <= 0.0) {
    return -F64.infinity()
  }

  excesses.sum(excess => -scale.ln() - (1.0 + 1.0 / shape) * (1.0 + shape * excess / scale).ln())
}

test "a known tail is recovered" {
  shape = each(-0.8, -0.3, 0.0, 0.2, 1.0, 3.0)
  tail = fitted(ideal_excesses(shape, 1000)).tail
  expect tail.shape.is_near(shape, 0.01) and tail.scale.is_near(1.0, 0.01)
  expect tail.episodes_per_year == 100.0
}

test "no tail on a grid is likelier than the fit" {
  excesses = random_excesses(each(-0.9, -0.4, 0.0, 0.7), each(3, 8, 40), u64(each(0..4)))
  tail = fitted(excesses).tail
  best = plain_likelihood(excesses, tail.scale, tail.shape)
  for row in 0..60 {
    for column in 0..60 {
      scale = (F64(column) / 12.0 - 3.0).exp()
      expect plain_likelihood(excesses, scale, F64(row) / 20.0 - 0.999) <= best
    }
  }
}

test "peaks that crowd against a ceiling get the lowest shape, and the largest as that ceiling" {
  tail = fitted(ideal_excesses(-2.0, 50) + [0.5]).tail
  expect tail.shape.is_near(-1.0, 1e-12) and tail.scale.is_near(0.5, 1e-9)
}

test "there's no fit without a spread of peaks that floats can follow" {
  expect fit([], 0.0, 1.0) is none
  expect fit([2.0, 2.0, 2.0], 0.0, 1.0) is none
  expect fit([1.0, 2.0, 1e308], -1e308, 1.0) is none
  expect fit([1e-300, 2e-300, 1e300], 0.0, 1.0) is none
}
