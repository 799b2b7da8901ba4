// Reads typed decimals exactly, and the percentages and quotients that are made of them.
part proofs/decimals

import ./fractions { Fraction, Numerator, Positive }
import ./geometry { max_number }
import ./notation {
  Quotient, are_digits, is_typed_bare, typed_fraction, typed_numeral, typed_quotient,
}

pub fn read_fraction(text: Str) -> Fraction? {
  claim if result is some(fraction) {
    typed_fraction(text) is some(typed) and typed.is_worth(fraction.numerator, fraction.denominator)
  }

  claim (result is not none) == (typed_fraction(text) is some(typed) and typed.is_share())

  (numerator, denominator) = try if text.strip_suffix("%") is some(percentage) {
    read_quotient(percentage, "100")
  } else {
    (top, bottom) = text.cut('/')
    read_quotient(top, bottom else "1")
  }

  proof if typed_fraction(text) is some(typed) { share_is_kept(typed, numerator, denominator) }
  if numerator <= denominator { Fraction { numerator, denominator } } else { none }
}

// Reads two decimals, and moves both points right until they're whole: 3.5 and 45 are 35 and 450.
pub fn read_quotient(top: Str, bottom: Str) -> (Numerator, Positive)? {
  claim if result is some((numerator, denominator)) {
    typed_quotient(top, bottom) is some(typed) and typed.is_worth(numerator, denominator)
  }

  claim (result is not none) == (typed_quotient(top, bottom) is some(typed) and typed.fits())

  places = max(decimal_places(top), decimal_places(bottom))
  numerator = try Numerator.of(try read_shifted(top, places))
  denominator = try Positive.of(try read_shifted(bottom, places))
  proof if typed_quotient(top, bottom) is some(typed) { shifting_keeps_worth(typed, places) }
  (numerator, denominator)
}

// Says that this is a decimal or a quotient other than 0, even if it's too large or long to read.
pub fn is_bare_number(text: Str) -> Bool {
  claim result == is_typed_bare(text)

  (top, bottom) = text.cut('/')
  if not is_decimal(top) or not is_decimal(bottom else "1") { return false }
  proof numeral_is_zero(top)
  top.bytes.any(byte => byte is '1'..='9')
}

pub fn is_decimal(text: Str) -> Bool {
  claim result == (typed_numeral(text) is not none)

  (whole, decimals) = cut_at_point(text)
  digits = whole + decimals
  not digits.is_empty() and digits.bytes.all(byte => byte.is_digit())
}

pub fn decimal_places(decimal: Str) -> Size { cut_at_point(decimal).1.size }

// Counts every digit, even a zero at either end.
pub fn digit_count(decimal: Str) -> Int {
  (whole, decimals) = cut_at_point(decimal)
  whole.size + decimals.size
}

// Reads a decimal, and moves its point right by this many places.
pub fn read_shifted(decimal: Str, places: Size) -> Int? {
  proved require places >= decimal_places(decimal)
  claim if result is some(number) {
    typed_numeral(decimal) is some(typed) and number == typed.shifted(places)
  }

  claim if typed_numeral(decimal) is some(typed) and typed.shifted(places) <= max_number {
    result is not none
  }

  if decimal is "" | "." { return none }
  (whole, decimals) = cut_at_point(decimal)
  proof padding_shifts(whole, decimals, places)
  "{whole}{decimals.pad_end(places, '0')}".parse_digits(10)
}

// Returns what's before the point and what's after it, which is empty if there's no point.
fn cut_at_point(decimal: Str) -> (Str, Str) {
  (whole, after_point) = decimal.cut('.')
  (whole, after_point else "")
}
