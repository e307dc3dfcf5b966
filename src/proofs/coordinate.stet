// Why nine decimal places are enough to round a coordinate.
part of coordinate

// Whether this is how many whole billionths a number has, and whether nothing is left over.
spec fn is_truncated(billionths: Int, is_exact: Bool, pixels: Fraction) -> Bool {
  left_over = billion * pixels.numerator - billionths * pixels.denominator
  0 <= left_over < pixels.denominator and is_exact == (left_over == 0)
}

proof fn nine_places_decide(digits: [u8], exponent: Int, kept: Int) {
  require kept == (digits.size + exponent + places).clamp(0, digits.size)
  require every digit in digits { digit.is_digit() }

  spec pixels = scaled(value_of_digits(digits, 10), exponent)
  spec billionths = value_of_digits(digits[..kept], 10) * Int(10).power(max(exponent + places, 0))
  spec is_exact = every digit in digits[kept..] { digit == '0' }
  claim billionths >= 0
  claim is_in_range(pixels)
    == (billionths < max_billionths or (billionths == max_billionths and is_exact))
  claim is_nearest((billionths * 256 + billion / 2) / billion, pixels)

  prove is_truncated(billionths, is_exact, pixels) by {
    if exponent >= -places {
      adding_zeros_is_exact(value_of_digits(digits, 10), exponent)
    } else {
      dropping_truncates(digits, exponent, kept)
    }
  }

  truncation_decides(billionths, is_exact, pixels)
}

proof fn truncation_decides(billionths: Int, is_exact: Bool, pixels: Fraction) {
  require billionths >= 0, is_truncated(billionths, is_exact, pixels)
  claim is_in_range(pixels)
    == (billionths < max_billionths or (billionths == max_billionths and is_exact))
  claim is_nearest((billionths * 256 + billion / 2) / billion, pixels)
}

proof fn adding_zeros_is_exact(count: Int, exponent: Int) {
  require exponent >= -places
  claim is_truncated(count * Int(10).power(exponent + places), true, scaled(count, exponent))

  prove Int(10).power(places) == billion

  if exponent < 0 { power_of_sum(10, exponent + places, -exponent) }
}

proof fn dropping_truncates(digits: [u8], exponent: Int, kept: Int) {
  require exponent < -places, kept == max(digits.size + exponent + places, 0)
  require every digit in digits { digit.is_digit() }
  claim is_truncated(
    value_of_digits(digits[..kept], 10),
    every digit in digits[kept..] { digit == '0' },
    scaled(value_of_digits(digits, 10), exponent),
  )

  power_of_sum(10, -exponent - places, places)
  power_grows_with_exponent(10, digits.size - kept, -exponent - places)
  last_digits_are_the_remainder(digits, kept)
}

proof fn last_digits_are_the_remainder(digits: [u8], kept: Int) {
  require 0 <= kept <= digits.size, every digit in digits { digit.is_digit() }

  spec unit = Int(10).power(digits.size - kept)
  spec remainder = value_of_digits(digits, 10) - value_of_digits(digits[..kept], 10) * unit
  claim 0 <= remainder < unit
  claim (remainder == 0) == every digit in digits[kept..] { digit == '0' }

  if kept < digits.size {
    last_digits_are_the_remainder(digits[..digits.size - 1], kept)
  }
}
