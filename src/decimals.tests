import ./numbers { is_worth, spellings }

test "a fraction can be a decimal, a percentage or a quotient" {
  text = each("0.7", ".70", "70%", "70.0%", "7/10", "31.5/45", "1.75/2.5", "7./10")
  expect is_worth(read_fraction(text), 7, 10)
}

test "a fraction can be 0 or 1, or have 18 places" {
  expect is_worth(read_fraction("0"), 0, 1)
  expect is_worth(read_fraction("100%"), 1, 1)
  expect is_worth(read_fraction("0.711111111111111111"), 711_111_111_111_111_111, max_number)
}

test "a fraction that's malformed, above 1 or too long to hold exactly is refused" {
  expect read_fraction(each("", ".", "%", "/2", "1/", "0.5.1", "1e-1", "+0.5", "1/2%", "½")) is none
  expect read_fraction(each("70", "101%", "3/2", "0/0", "0.7111111111111111111")) is none
}

test "a decimal is read exactly" (numerator: Numerator) {
  digits = numerator.zero_pad(19)
  expect is_worth(read_fraction("{digits[..1]}.{digits[1..]}"), numerator, max_number)
}

test "a percentage can have 16 places, since it's a quotient of 100" {
  expect is_worth(read_fraction("71.1111111111111111%"), 711_111_111_111_111_111, max_number)
  expect read_fraction("1.11111111111111111%") is none
}

test "any fraction can be typed" (fraction: Fraction) {
  for text in spellings(fraction) {
    expect is_worth(read_fraction(text), fraction.numerator, fraction.denominator)
  }
}
