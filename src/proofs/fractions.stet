// The lemmas of the proof that numbers are read and combined exactly.
part of fractions

// Padding a numeral's decimals with zeros, and dropping its point, moves the point right.
proof fn padding_shifts(whole: [u8], decimals: [u8], places: Int) {
  require places >= decimals.size

  spec typed = whole + decimals
  spec padded = whole + decimals.pad_end(places, '0')
  claim (every byte in padded { digit_of(byte) < 10 }) == are_digits(typed)
  claim if are_digits(typed) {
    value_of_digits(padded, 10) == value_of_digits(typed, 10) * pow10(places - decimals.size)
  }

  if are_digits(typed) {
    digits_are_characters(decimals)
    zeros_multiply(typed, places - decimals.size)
  }
}

proof fn zeros_multiply(digits: [u8], zeros: Int) {
  require zeros >= 0
  claim value_of_digits(digits + repeated_byte('0', zeros), 10)
    == value_of_digits(digits, 10) * pow10(zeros)
  decreases zeros

  if zeros > 0 { zeros_multiply(digits, zeros - 1) }
}

proof fn digits_are_characters(digits: [u8]) {
  require are_digits(digits)
  claim digits.char_count() == digits.size
}

proof fn numeral_is_zero(text: [u8]) {
  claim if typed_numeral(text) is some(numeral) {
    (numeral.digits == 0) == every byte in text { not '1' <= byte <= '9' }
  }

  spec (whole, after_point) = text.cut('.')
  if typed_numeral(text) is not none { digits_are_zero(whole + (after_point else [])) }
}

proof fn digits_are_zero(digits: [u8]) {
  require are_digits(digits)
  claim (value_of_digits(digits, 10) == 0) == every byte in digits { byte == '0' }
  decreases digits.size

  if digits.size > 0 { digits_are_zero(digits[..digits.size - 1]) }
}

proof fn shifting_keeps_worth(typed: Quotient, places: Int) {
  require 0 <= typed.top.places <= places, 0 <= typed.bottom.places <= places
  require typed.bottom.shifted(places) > 0
  claim typed.is_worth(typed.top.shifted(places), typed.bottom.shifted(places))

  pow10_of_sum(typed.top.places, places - typed.top.places)
  pow10_of_sum(typed.bottom.places, places - typed.bottom.places)
}

proof fn share_is_kept(typed: Quotient, numerator: Int, denominator: Int) {
  require denominator > 0, typed.is_worth(numerator, denominator)
  claim (typed.numerator() <= typed.denominator()) == (numerator <= denominator)
}

pub proof fn is_whole_units(ratio: Ratio, unit: Ratio, height: Int) {
  require unit.is_unit_of(ratio), height > 0, height * ratio.width % ratio.height == 0
  claim height % unit.height == 0

  spec crop = Region { left: 0, top: 0, width: height * ratio.width / ratio.height, height }
  prove crop.width * ratio.height == crop.height * ratio.width
}

proof fn is_least_multiple(a: Positive, b: Positive, scale: Ratio, common: Positive) {
  require scale.is_unit_of(Ratio { width: a, height: b }), common % a == 0, common % b == 0
  claim a * scale.height <= common

  is_whole_units(Ratio { width: a, height: b }, scale, common / a)
}

proof fn goes_over_equal(fraction: Fraction, numerator: Int, denominator: Int) {
  require numerator * fraction.denominator == fraction.numerator * denominator
  claim fraction.goes_over(denominator)
}
