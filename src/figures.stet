// A count of significant figures.
pub type Figures = Int where 5 <= it <= 10

const usual_figures = 5

// Writes a number to significant figures, since readings may be in units of any size. A whole part
// isn't rounded further.
pub fn number_text(number: F64, figures: Figures = usual_figures) -> Text {
  places = decimal_places(number, figures) else return "{number}"
  number.to_fixed(places)
}

expect number_text(123.456789) == "123.46"
expect number_text(-0.00123456) == "-0.0012346"
expect number_text(1234567.8) == "1234568"
expect number_text(0.0) == "0"

// Returns none for a number that's written in full. Zero and infinity have no magnitude, and
// extreme numbers read better with an exponent.
fn decimal_places(number: F64, figures: Figures) -> Int? {
  magnitude = try number.abs().log10().floor().to_int(-15, 15)
  max(figures - 1 - magnitude, 0)
}

// Writes a whole number of units, with the unit's decimal places if `number_text` would give fewer.
pub fn multiple_text(number: F64, unit: F64, figures: Figures = usual_figures) -> Text {
  usual_places = decimal_places(number, figures) else return "{number}"
  (_, exponent) = unit.decimal_digits() else return number.to_fixed(usual_places)
  if -exponent <= usual_places { return number.to_fixed(usual_places) }

  // A float only holds 15 figures for sure.
  if number.abs() < F64.from_decimal(1, 15 + exponent) {
    number.to_fixed(-exponent)
  } else {
    "{number}"
  }
}

test multiple_text {
  174.5, 0.5            => "174.50"
  -10621.0, 0.25        => "-10621.00"
  9999999999999.5, 0.25 => "9999999999999.50"
  1e13, 0.25            => "10000000000000"
  2.0 / 3.0, 1.0 / 3.0  => "0.6666666666666666"
  0.0, 0.25             => "0"
  3e-20, 1e-21          => "3e-20"
  F64.infinity(), 0.25  => "Infinity"
}

// Which end of the allowed numbers a limit is.
pub type End = lowest | highest

// Writes a limit so that it's allowed when it's typed back. If `number_text` would round it out of
// range, its last digit moves one step back in.
pub fn limit_text(limit: F64, end: End) -> Text {
  text = number_text(limit)
  places = decimal_places(limit, usual_figures) else return text
  as_read = text.to_float() else panic("a finite number reads back")
  step = 0.1.powi(places)
  match end {
    :lowest if as_read < limit => (as_read + step).to_fixed(places)
    :highest if as_read > limit => (as_read - step).to_fixed(places)
    else => text
  }
}

test limit_text {
  110.2, :lowest              => "110.20"
  110.2, :highest             => "110.20"
  110.201, :lowest            => "110.21"
  110.201, :highest           => "110.20"
  110.209, :lowest            => "110.21"
  110.209, :highest           => "110.20"
  -110.209, :lowest           => "-110.20"
  99.9994, :lowest            => "100.000"
  -99.9996, :lowest           => "-99.999"
  0.999996, :highest          => "0.99999"
  1.00001e-15, :lowest        => "0.0000000000000010001"
  1000000000000000.2, :lowest => "1000000000000001"
  1.2345612e16, :lowest       => "12345612000000000"
  1.2345678e-20, :highest     => "1.2345678e-20"
  0.0, :lowest                => "0"
  F64.infinity(), :lowest     => "Infinity"
}

// The fewest figures at which the unequal numbers all read differently, or the most if none will
// do.
pub fn figures_to_tell_apart(numbers: [F64]) -> Figures {
  var distinct = numbers.sorted()
  distinct.dedup()
  for figures in 5..10 {
    // The texts are read back, since "100.000" and "100.00" tell a reader the same thing.
    var as_read = distinct.map(number => number_text(number, figures).to_float() else number)
    as_read.dedup()
    if as_read.size == distinct.size { return figures }
  }

  10
}

test figures_to_tell_apart {
  [2.0, 1.0, 2.0]                              => 5
  [1.0, 1.00001, 1.0]                          => 6
  [1.0, 1.00000001]                            => 9
  [1.0, 1.0 + 1e-12]                           => 10
  [99.9996, 100.001]                           => 6
  [1.000049, 1.000051]                         => 5
  [1234567.0, 1234568.0]                       => 5
  [-F64.infinity(), -0.0, 0.0, F64.infinity()] => 5
}
