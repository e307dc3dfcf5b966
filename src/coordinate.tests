// Half a step is 0.001953125.
test parse {
  "0.00195312499999999999999999"    => 0
  "0.001953125"                     => 1
  "-0.00195312499999999999999999"   => 0
  "-0.001953125"                    => -1
  "195312499999999999999999e-26"    => 0
  "1953125e-9"                      => 1
  "999999.99804687499999999999"     => 255_999_999
  "999999.998046875"                => 256_000_000
  "1000000.000000000000000000000"   => 256_000_000
  "-1e6"                            => -256_000_000
  "+.5"                             => 128
  "2."                              => 512
  "-1.25E+2"                        => -32_000
  "0000000000000000000000000000001" => 256
  "0e99999999999999999999"          => 0
  "1e-99999999999999999999"         => 0
}

test "a number that's past the range by any amount is refused" {
  size = each(
    "1000000.001",
    "1000000.000000001",
    "1000000.00000000000000000000000001",
    "1.0000000000000000001e6",
    "99999999999999999999",
    "1e99999999999999999999",
  )

  expect parse(each("", "-") + size) is none
}

test "what isn't a decimal number is refused" {
  expect parse(each("", "-", ".", "e1", "1e", "--1", "1.2.3", "1,5", "0x1", "nan", "inf")) is none
}

test "an exponent can make up for any number of zeros" {
  zeros = "0".repeat(2000)
  expect parse(each("0.{zeros}15e2001", "15{zeros}e-2001")) == 384
}

// The rounding changes exactly halfway between two steps, wherever those are.
test "a half goes away from zero, and anything less doesn't" (coordinate: Coordinate) {
  steps = max(coordinate.abs(), 1)
  halfway = (2 * steps - 1) * 1_953_125
  for (mark, sign) in [("", 1), ("-", -1)] {
    expect parse("{mark}{decimal.text(halfway, 9)}") == sign * steps
    expect parse("{mark}{decimal.text(halfway - 1, 9)}99999999999999999") == sign * (steps - 1)
  }
}
