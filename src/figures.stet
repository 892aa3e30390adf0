// Prints numbers to a given count of significant figures, whatever their unit.

pub fn significant(value: F64, figures: Int) -> Text {
  require 1 <= figures <= 15

  if value == 0.0 { return "0" }
  (digits, last_place) = value.decimal_digits() else panic("only finite numbers are printed")
  var exponent = "{digits.abs()}".size - 1 + last_place
  mantissa = F64.from_decimal(digits.abs(), last_place - exponent)
  if mantissa.to_fixed(figures - 1).starts_with("10") { exponent += 1 }  // It rounds up to ten.
  if -4 <= exponent < 7 { return value.to_fixed(max(figures - 1 - exponent, 0)) }
  "{F64.from_decimal(digits, last_place - exponent).to_fixed(figures - 1)}e{exponent}"
}

// How many figures of `value` it takes to show two of its uncertainty, and at least four.
pub fn needed(value: F64, uncertainty: F64) -> Int {
  ((value / uncertainty).log10().ceil() + 2.0).to_int_clamped(4, 15)
}

test significant {
  999.99999, 4  => "1000"
  9.9999e-9, 3  => "1.00e-8"
  0.0, 4        => "0"
  4.18879, 4    => "4.189"
  1000.0, 4     => "1000"
  123456.7, 4   => "123457"
  0.00123456, 3 => "0.00123"
  2.5e-9, 3     => "2.50e-9"
  3.14159e20, 4 => "3.142e20"
}

test needed {
  4.2, 3.0    => 4
  4.2, 0.0003 => 7
  4.2, 0.0    => 15
}
