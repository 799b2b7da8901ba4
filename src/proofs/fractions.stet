// The lemmas of the proof that numbers are read and combined exactly.
part of fractions

// Padding a numeral's decimals with zeros, and dropping its point, moves the point right.
proof fn padding_shifts(whole: [u8], decimals: [u8], places: Int) {
  require places >= decimals.size

  spec typed = whole + decimals
  spec padded = whole + decimals.pad_end(places, '0')
  claim (every byte in padded { digit_of(byte) < 10 }) == are_digits(typed)
  claim if are_digits(typed) {
    value_of_digits(padded, 10) == value_of_digits(typed, 10) * pow10(places - decimals.size)
  }

  if are_digits(typed) {
    digits_are_characters(decimals)
    zeros_multiply(typed, places - decimals.size)
  }
}

proof fn zeros_multiply(digits: [u8], zeros: Int) {
  require zeros >= 0
  claim value_of_digits(digits + repeated_byte('0', zeros), 10)
    == value_of_digits(digits, 10) * pow10(zeros)
  decreases zeros

  if zeros > 0 { zeros_multiply(digits, zeros - 1) }
}

proof fn digits_are_characters(digits: [u8]) {
  require are_digits(digits)
  claim digits.char_count() == digits.size
}

proof fn numeral_is_zero(text: [u8]) {
  claim if typed_numeral(text) is some(numeral) {
    (numeral.digits == 0) == every byte in text { not '1' <= byte <= '9' }
  }

  spec (whole, after_point) = text.cut('.')
  if typed_numeral(text) is not none { digits_are_zero(whole + (after_point else [])) }
}

proof fn digits_are_zero(digits: [u8]) {
  require are_digits(digits)
  claim (value_of_digits(digits, 10) == 0) == every byte in digits { byte == '0' }
  decreases digits.size

  if digits.size > 0 { digits_are_zero(digits[..digits.size - 1]) }
}

proof fn shifting_keeps_worth(typed: Quotient, places: Int) {
  require 0 <= typed.top.places <= places, 0 <= typed.bottom.places <= places
  require typed.bottom.shifted(places) > 0
  claim typed.is_worth(typed.top.shifted(places), typed.bottom.shifted(places))

  pow10_of_sum(typed.top.places, places - typed.top.places)
  pow10_of_sum(typed.bottom.places, places - typed.bottom.places)
}

proof fn share_is_kept(typed: Quotient, numerator: Int, denominator: Int) {
  require denominator > 0, typed.is_worth(numerator, denominator)
  claim (typed.numerator() <= typed.denominator()) == (numerator <= denominator)
}

pub proof fn is_whole_units(ratio: Ratio, unit: Ratio, height: Int) {
  require unit.is_unit_of(ratio), height > 0, height * ratio.width % ratio.height == 0
  claim height % unit.height == 0

  spec crop = Region { left: 0, top: 0, width: height * ratio.width / ratio.height, height }
  prove crop.width * ratio.height == crop.height * ratio.width
}

// Returns a and b such that a * m + b * n divides both m and n.
spec fn bezout(m: Int, n: Int) -> (Int, Int) {
  require m > 0, n >= 0
  claim result.0 * m + result.1 * n > 0
  claim m % (result.0 * m + result.1 * n) == 0 and n % (result.0 * m + result.1 * n) == 0
  decreases n

  if n == 0 { return (1, 0) }
  (a, b) = bezout(n, m % n)
  common = a * n + b * (m % n)
  prove common == b * m + (a - m / n * b) * n
  prove m == (m / n * (n / common) + m % n / common) * common
  (b, a - m / n * b)
}

// If x is to y as m is to n, they're a whole multiple of its lowest terms.
pub proof fn is_multiple_of_lowest(m: Positive, n: Positive, x: Int, y: Int) {
  require x * n == y * m

  spec least_x = lowest_terms(m, n).0
  spec least_y = lowest_terms(m, n).1
  claim y % least_y == 0 and x == y / least_y * least_x

  spec divisor = m.gcd(n)
  spec (a, b) = bezout(m, n)
  spec times = divisor / (a * m + b * n)
  prove m == least_x * divisor and n == least_y * divisor
  prove a * times * m + b * times * n == divisor
  is_multiple(least_x, least_y, a * times, b * times, x, y)
}

// The same holds of any m and n that a and b show to have no common factor.
proof fn is_multiple(m: Positive, n: Positive, a: Int, b: Int, x: Int, y: Int) {
  require a * m + b * n == 1, x * n == y * m
  claim y % n == 0 and x == y / n * m
}

proof fn is_least_multiple(a: Positive, b: Positive, common: Positive) {
  require common % a == 0, common % b == 0
  claim a * lowest_terms(a, b).1 <= common

  is_multiple_of_lowest(a, b, common / b, common / a)
}

proof fn goes_over_equal(fraction: Fraction, numerator: Int, denominator: Int) {
  require numerator * fraction.denominator == fraction.numerator * denominator
  claim fraction.goes_over(denominator)
}
