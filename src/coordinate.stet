// Reads a coordinate from its decimal digits. Going through a float would round it twice.
part proofs/coordinate

import decimal { Written }
import ./picture { Coordinate, max_coordinate_pixels, steps_per_pixel }

// Half a step is 0.001953125 of a pixel, so no digit past the ninth place can change the rounding.
const places = 9
const billion = 1_000_000_000
const max_billionths = max_coordinate_pixels * billion

pub spec data Fraction { numerator: Int, denominator: Int }

// Exactly how far a number is from 0.
pub spec fn magnitude(number: Written) -> Fraction {
  scaled(
    value_of_digits(number.whole.bytes + number.fraction.bytes, 10),
    number.exponent - number.fraction.size,
  )
}

// A count times a power of ten.
pub spec fn scaled(count: Int, exponent: Int) -> Fraction {
  Fraction {
    numerator: count * Int(10).power(max(exponent, 0)),
    denominator: Int(10).power(max(-exponent, 0)),
  }
}

pub spec fn is_in_range(pixels: Fraction) -> Bool {
  pixels.numerator <= 1_000_000 * pixels.denominator
}

// Whether steps - 1/2 <= 256 * pixels < steps + 1/2.
pub spec fn is_nearest(steps: Int, pixels: Fraction) -> Bool {
  (2 * steps - 1) * pixels.denominator <= 512 * pixels.numerator
    and 512 * pixels.numerator < (2 * steps + 1) * pixels.denominator
}

// Reads a number of pixels, and rounds it to the nearest step. A half goes away from zero.
pub fn parse(word: Str) -> Coordinate? {
  claim (result is not none)
    == (decimal.split(word) is some(number) and is_in_range(magnitude(number)))
  claim if result is some(steps) and decimal.split(word) is some(number) {
    is_nearest(if number.is_negative { -steps } else { steps }, magnitude(number))
  }

  number = try decimal.split(word)
  steps = try nearest_step(number.digits(), number.scale())
  if number.is_negative { -steps } else { steps }
}

// Rounds a number of pixels that's given as digits times a power of ten.
fn nearest_step(digits: [u8], exponent: Int) -> Coordinate? {
  proved require exponent.abs() <= 1 << 57, every digit in digits { digit.is_digit() }
  spec pixels = scaled(value_of_digits(digits, 10), exponent)
  claim (result is not none) == is_in_range(pixels)
  claim if result is some(steps) { is_nearest(steps, pixels) }

  shift = exponent + places
  kept = (digits.size + shift).clamp(0, digits.size)
  proof nine_places_decide(digits, exponent, kept)

  billionths = try number_in_range(digits[..kept], max(shift, 0))
  is_exact = digits[kept..].all(digit => digit == '0')
  if billionths == max_billionths and not is_exact { return none }
  (billionths * steps_per_pixel + billion / 2) / billion
}

// Returns the number that has these digits and then some zeros, unless it's above max_billionths.
fn number_in_range(digits: [u8], zeros: Int) -> Int? {
  proved require zeros >= 0, every digit in digits { digit.is_digit() }
  spec exact = value_of_digits(digits, 10) * Int(10).power(zeros)
  claim if exact <= max_billionths { result == exact } else { result is none }

  leading = if digits.is_empty() { 0 } else { try digits.parse_digits(10) }
  if leading == 0 { return 0 }  // Even 0e999 is in range.
  number = try leading.checked_mul(try Int(10).checked_pow(zeros))
  if number <= max_billionths { number } else { none }
}
