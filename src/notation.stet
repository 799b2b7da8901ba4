// What each option's text means, in numbers of any size. This is the spec that the readers are
// proved against, so it shares no code with them.

// The limit that the user is told of. It's stated again here, so that the code can't move it.
const limit = 1_000_000_000_000_000_000

pub spec fn is_pixel_count(number: Int) -> Bool { 1 <= number <= limit }
pub spec fn is_denominator(number: Int) -> Bool { 1 <= number <= limit }
pub spec fn is_position(number: Int) -> Bool { -limit <= number <= limit }

// The number digits / 10^places.
pub spec data Numeral { digits: Int, places: Int }

// One numeral divided by another.
pub spec data Quotient { top: Numeral, bottom: Numeral }

pub spec fn are_digits(text: [u8]) -> Bool {
  every byte in text { '0' <= byte <= '9' }
}

// A numeral has at least one digit, and may have a point before, among or after its digits.
pub spec fn typed_numeral(text: [u8]) -> Numeral? {
  (whole, after_point) = text.cut('.')
  decimals = after_point else []
  digits = whole + decimals
  if digits.size == 0 or not are_digits(digits) { return none }
  Numeral { digits: value_of_digits(digits, 10), places: decimals.size }
}

pub spec fn typed_quotient(top: [u8], bottom: [u8]) -> Quotient? {
  Quotient { top: try typed_numeral(top), bottom: try typed_numeral(bottom) }
}

// A fraction is a percentage, a quotient or a numeral by itself.
pub spec fn typed_fraction(text: [u8]) -> Quotient? {
  if text.ends_with("%") { return typed_quotient(text[..text.size - 1], "100") }
  (top, some(bottom)) = text.cut('/') else return typed_quotient(text, "1")
  typed_quotient(top, bottom)
}

// The Bool says whether a length is in inches, or else in millimeters.
pub spec type TypedEnd = share(Quotient) | length(Numeral, Bool)

// An end of a range is a length if it has a unit, and otherwise a fraction.
pub spec fn typed_end(text: [u8]) -> TypedEnd? {
  if not has_unit(text) { return :share(try typed_fraction(text)) }
  :length(try typed_short_numeral(text[..text.size - 2]), text.ends_with("in"))
}

pub spec fn has_unit(text: [u8]) -> Bool { text.ends_with("mm") or text.ends_with("in") }

pub spec fn TypedEnd.fits(self) -> Bool {
  if self is :share(quotient) { quotient.is_share() }
}

// A range is its two ends, or one that's both.
pub spec fn typed_range(text: [u8]) -> (TypedEnd, TypedEnd)? {
  (low, high) = text.cut('-')
  (try typed_end(low), try typed_end(high else low))
}

// Says that a range has a length at one end, and a bare number other than 0 at the other. That
// doesn't depend on how large they are, or on how many digits they have.
pub spec fn lacks_unit(text: [u8]) -> Bool {
  (low, some(high)) = text.cut('-') else return false
  is_typed_length(low) and is_typed_bare(high) or is_typed_bare(low) and is_typed_length(high)
}

pub spec fn is_typed_length(end: [u8]) -> Bool {
  has_unit(end) and typed_numeral(end[..end.size - 2]) is not none
}

pub spec fn is_typed_bare(end: [u8]) -> Bool {
  not end.ends_with("%") and typed_fraction(end) is some(quotient) and quotient.top.digits != 0
}

pub spec fn typed_ratio(text: [u8]) -> Quotient? {
  (width, some(height)) = text.cut(':') else return none
  typed_quotient(width, height)
}

pub spec fn Quotient.numerator(self) -> Int { @top.digits * pow10(@bottom.places) }
pub spec fn Quotient.denominator(self) -> Int { @bottom.digits * pow10(@top.places) }

// Says that this is exactly numerator / denominator.
pub spec fn Quotient.is_worth(self, numerator: Int, denominator: Int) -> Bool {
  @denominator() > 0 and @numerator() * denominator == numerator * @denominator()
}

// Says that it doesn't divide by 0, and that both numerals are within the limit once their points
// have been moved equally far to make them whole.
pub spec fn Quotient.fits(self) -> Bool {
  places = max(@top.places, @bottom.places)
  @top.shifted(places) <= limit and 0 < @bottom.shifted(places) <= limit
}

// Says that it fits, and is at most 1.
pub spec fn Quotient.is_share(self) -> Bool { @fits() and @numerator() <= @denominator() }

// Moves the point right by at least as many places as it has.
pub spec fn Numeral.shifted(self, places: Int) -> Int { @digits * pow10(places - @places) }

// A length or a print's side is a numeral of up to six digits, counting every zero.
pub spec fn typed_short_numeral(text: [u8]) -> Numeral? {
  (whole, after_point) = text.cut('.')
  if (whole + (after_point else [])).size > 6 { none } else { typed_numeral(text) }
}

pub spec data TypedPrint { width: Numeral, height: Numeral, is_in_inches: Bool }

// WIDTHxHEIGHT, and then the unit of both.
pub spec fn typed_print(text: [u8]) -> TypedPrint? {
  if not has_unit(text) { return none }
  (width, some(height)) = text[..text.size - 2].cut('x') else return none
  TypedPrint {
    width: try typed_short_numeral(width),
    height: try typed_short_numeral(height),
    is_in_inches: text.ends_with("in"),
  }
}

// WIDTHxHEIGHT, in digits with no sign.
pub spec fn typed_size(text: [u8]) -> (Int, Int)? {
  (width, some(height)) = text.cut('x') else return none
  if not are_digits(width) or not are_digits(height) { return none }
  (try parsed_int(width), try parsed_int(height))
}

// X,Y, where each may have a sign.
pub spec fn typed_point(text: [u8]) -> (Int, Int)? {
  (x, some(y)) = text.cut(',') else return none
  (try parsed_int(x), try parsed_int(y))
}

pub spec data TypedRect { left: Int, top: Int, width: Int, height: Int }

// A size, and then the left and the top, which each start with a sign.
pub spec fn typed_rect(text: [u8]) -> TypedRect? {
  left_at = try text.find_where(byte => byte is '+' | '-')
  top_at = try text.find_last_where(byte => byte is '+' | '-')
  if top_at <= left_at { return none }
  (width, height) = try typed_size(text[..left_at])
  left = try parsed_int(text[left_at..top_at])
  TypedRect { left, top: try parsed_int(text[top_at..]), width, height }
}
