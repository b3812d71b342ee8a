// A count of significant figures.
pub type Figures = Int where 5 <= it <= 10

// Writes a number to significant figures, since readings may be in units of any size. A whole part
// isn't rounded further.
pub fn number_text(number: F64, figures: Figures = 5) -> Text {
  // Zero and infinity have no magnitude, and extreme numbers read better with an exponent.
  magnitude = number.abs().log10().floor().to_int(-15, 15) else return "{number}"
  number.to_fixed(max(figures - 1 - magnitude, 0))
}

expect number_text(123.456789) == "123.46"
expect number_text(-0.00123456) == "-0.0012346"
expect number_text(1234567.8) == "1234568"
expect number_text(0.0) == "0"

// The fewest figures at which the unequal numbers all read differently, or the most if none will
// do.
pub fn figures_to_tell_apart(numbers: [F64]) -> Figures {
  var distinct = numbers.sorted()
  distinct.dedup()
  for figures in 5..10 {
    // The texts are read back, since "100.000" and "100.00" tell a reader the same thing.
    var as_read = distinct.map(number => number_text(number, figures).to_float() else number)
    as_read.dedup()
    if as_read.size == distinct.size { return figures }
  }

  10
}

test figures_to_tell_apart {
  [2.0, 1.0, 2.0]                              => 5
  [1.0, 1.00001, 1.0]                          => 6
  [1.0, 1.00000001]                            => 9
  [1.0, 1.0 + 1e-12]                           => 10
  [99.9996, 100.001]                           => 6
  [1.000049, 1.000051]                         => 5
  [1234567.0, 1234568.0]                       => 5
  [-F64.infinity(), -0.0, 0.0, F64.infinity()] => 5
}
