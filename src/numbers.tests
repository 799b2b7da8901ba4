// Helpers for the tests of numbers. None of them calls the code that they check.
import random
import ./fractions { Fraction, Range }

pub fn is_worth(fraction: Fraction?, numerator: Int, denominator: Int) -> Bool {
  fraction is some(it) and i128(it.numerator) * denominator == i128(numerator) * it.denominator
}

// A range's low end and then its high one, each as a numerator and a denominator.
pub type Ends = ((Int, Int), (Int, Int))

// These are in lowest terms, so that ranges of the same value give the same numbers.
pub fn ends_of(range: Range) -> Ends { (reduced(range.low), reduced(range.high)) }

fn reduced(fraction: Fraction) -> (Int, Int) {
  divisor = fraction.numerator.gcd(fraction.denominator)
  (fraction.numerator / divisor, fraction.denominator / divisor)
}

// Lists ways to type a fraction: as a quotient, and as a percentage if two places give it exactly.
pub fn spellings(fraction: Fraction) -> List<Text> {
  Fraction { numerator, denominator } = fraction
  quotient = "{numerator}/{denominator}"
  if i128(numerator) * 10_000 % denominator != 0 { return [quotient] }
  points = Int(i128(numerator) * 10_000 / denominator)
  percentage = "{points / 100}.{(points % 100).zero_pad(2)}"
  [quotient, "{percentage.without_trailing_zeros()}%"]
}

// A decimal as it's typed, which is worth digits / 10^places.
pub data DrawnDecimal { text: Text, digits: i128, places: Int }

// Draws up to 19 digits, with the point anywhere or nowhere. Many are near a power of ten.
pub fn draw_decimal(edit rng: random.Rng) -> DrawnDecimal {
  size = 1 + rng.below(if rng.below(2) == 0 { 4 } else { 19 })
  usual_digit = 9 * rng.below(2)
  is_round = rng.below(2) == 0
  places = rng.below(size + 1)
  var text = "", digits: i128 = 0
  for at in 0..size {
    if at == size - places { text.push('.') }
    digit = if not is_round {
      rng.below(10)
    } else if at == 0 or at == size - 1 {
      rng.below(2)
    } else {
      usual_digit
    }

    text.add_int(digit)
    digits = digits * 10 + digit
  }

  if places == 0 and rng.below(4) == 0 { text.push('.') }
  DrawnDecimal { text, digits, places }
}

// Makes both whole by the same power of ten, or returns none if that takes one past 10^18.
pub fn scaled(top: DrawnDecimal, bottom: DrawnDecimal) -> (Int, Int)? {
  var numerator = top.digits, denominator = bottom.digits
  for _ in top.places..bottom.places { numerator *= 10 }
  for _ in bottom.places..top.places { denominator *= 10 }
  if max(numerator, denominator) > Int(10).pow(18) { return none }
  (Int(numerator), Int(denominator))
}
