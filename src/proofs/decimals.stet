// The lemmas of the proof that numbers are read exactly.
part of decimals

// Padding a numeral's decimals with zeros, and dropping its point, moves the point right.
proof fn padding_shifts(whole: [u8], decimals: [u8], places: Int) {
  require places >= decimals.size

  spec typed = whole + decimals
  spec padded = whole + decimals.pad_end(places, '0')
  claim (every byte in padded { digit_of(byte) < 10 }) == are_digits(typed)
  claim if are_digits(typed) {
    value_of_digits(padded, 10) == value_of_digits(typed, 10) * pow10(places - decimals.size)
  }

  if are_digits(typed) {
    digits_are_characters(decimals)
    zeros_multiply(typed, places - decimals.size)
  }
}

proof fn zeros_multiply(digits: [u8], zeros: Int) {
  require zeros >= 0
  claim value_of_digits(digits + repeated_byte('0', zeros), 10)
    == value_of_digits(digits, 10) * pow10(zeros)
  decreases zeros

  if zeros > 0 { zeros_multiply(digits, zeros - 1) }
}

proof fn digits_are_characters(digits: [u8]) {
  require are_digits(digits)
  claim digits.char_count() == digits.size
}

proof fn numeral_is_zero(text: [u8]) {
  claim if typed_numeral(text) is some(numeral) {
    (numeral.digits == 0) == every byte in text { not '1' <= byte <= '9' }
  }

  spec (whole, after_point) = text.cut('.')
  if typed_numeral(text) is not none { digits_are_zero(whole + (after_point else [])) }
}

proof fn digits_are_zero(digits: [u8]) {
  require are_digits(digits)
  claim (value_of_digits(digits, 10) == 0) == every byte in digits { byte == '0' }
  decreases digits.size

  if digits.size > 0 { digits_are_zero(digits[..digits.size - 1]) }
}

proof fn shifting_keeps_worth(typed: Quotient, places: Int) {
  require 0 <= typed.top.places <= places, 0 <= typed.bottom.places <= places
  require typed.bottom.shifted(places) > 0
  claim typed.is_worth(typed.top.shifted(places), typed.bottom.shifted(places))

  pow10_of_sum(typed.top.places, places - typed.top.places)
  pow10_of_sum(typed.bottom.places, places - typed.bottom.places)
}

proof fn share_is_kept(typed: Quotient, numerator: Int, denominator: Int) {
  require denominator > 0, typed.is_worth(numerator, denominator)
  claim (typed.numerator() <= typed.denominator()) == (numerator <= denominator)
}
