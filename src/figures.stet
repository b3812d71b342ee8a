// Writes a number to five significant figures, since readings may be in units of any size. A whole
// part isn't rounded further.
pub fn number_text(number: F64) -> Text {
  // Zero and infinity have no magnitude, and extreme numbers read better with an exponent.
  magnitude = number.abs().log10().floor().to_int(-15, 15) else return "{number}"
  number.to_fixed(max(4 - magnitude, 0))
}

expect number_text(123.456789) == "123.46"
expect number_text(-0.00123456) == "-0.0012346"
expect number_text(1234567.8) == "1234568"
expect number_text(0.0) == "0"
