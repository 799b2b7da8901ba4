// Exact arithmetic on fractions. No float is used, since 0.7 as a float isn't seven tenths.
part proofs/fractions

import ./geometry { Extent, Pixels, max_extent, max_number }
import ./notation { is_denominator }

pub type Numerator = Int where 0 <= it <= max_number

// A denominator, or a side of a ratio.
pub type Positive = Int where 1 <= it <= max_number

// A share of the crop's height, from 0 to 1.
pub data Fraction { numerator: Numerator, denominator: Positive } where numerator <= denominator

// The fractions from `low` to `high`, including both.
pub data Range { low: Fraction, high: Fraction } where is_at_most(low, high)

pub fn is_at_most(a: Fraction, b: Fraction) -> Bool {
  i128(a.numerator) * b.denominator <= i128(b.numerator) * a.denominator
}

pub fn Fraction.complement(self) -> Fraction {
  Fraction { numerator: @denominator - @numerator, denominator: @denominator }
}

// Returns what's left of the height, once a share in this range is taken from it.
pub fn Range.complement(self) -> Range {
  Range { low: @high.complement(), high: @low.complement() }
}

// Returns this share of a height, rounded down.
pub fn Fraction.floor_of(self, height: Pixels) -> Numerator {
  claim result <= height
  claim every part: Int {
    (part <= result) == (part * @denominator <= @numerator * height)
  }

  Int(i128(height) * @numerator / @denominator)
}

// Returns this share of a height, rounded up.
pub fn Fraction.ceil_of(self, height: Pixels) -> Numerator {
  claim result <= height
  claim every part: Int {
    (result <= part) == (@numerator * height <= part * @denominator)
  }

  Int((i128(height) * @numerator + @denominator - 1) / @denominator)
}

// Returns the greatest height of which this share fits in `room`, or 0 if there's none.
pub fn Fraction.tallest_within(self, room: Int) -> Extent {
  claim every height: Extent {
    if height > 0 {
      (height <= result) == (@numerator * height <= room * @denominator)
    }
  }

  if room < 0 { return 0 }
  if @numerator == 0 { return max_extent }
  min(i128(room) * @denominator / @numerator, max_extent)
}

// Returns the least height of which this share holds `part`, if any does.
pub fn Fraction.shortest_holding(self, part: Numerator) -> Extent? {
  claim every height: Extent {
    (result is some(least) and least <= height) == (part * @denominator <= @numerator * height)
  }

  if part == 0 { return 0 }
  if @numerator == 0 { return none }
  (i128(part) * @denominator + @numerator - 1) / @numerator
}

// How many steps a pixel has to be cut into to make both ends of any height's range whole.
pub spec fn Range.steps(self) -> Int { @low.denominator * @high.denominator }

// How many steps further `part` is from the low end of this range of `whole` than from the high
// end.
pub spec fn Range.past_middle(self, part: Int, whole: Int) -> Int {
  above_low = part * @steps() - whole * @low.numerator * @high.denominator
  below_high = whole * @high.numerator * @low.denominator - part * @steps()
  above_low - below_high
}

// Returns the share of a height that's midway between the range's ends, to the nearest whole
// number. A half is rounded up.
pub fn Range.middle_of(self, height: Pixels) -> Numerator {
  claim result <= height
  claim -@steps() < @past_middle(result, height) <= @steps()

  // The shares are added exactly. Their whole parts are kept apart so that the rest fits an i128.
  low = i128(height) * @low.numerator
  high = i128(height) * @high.numerator
  steps = i128(@low.denominator) * @high.denominator
  rest = low % @low.denominator * @high.denominator + high % @high.denominator * @low.denominator
  wholes = low / @low.denominator + high / @high.denominator
  prove low * @high.denominator + high * @low.denominator == wholes * steps + rest
  prove 0 <= rest < 2 * steps
  sum = wholes + rest / steps
  prove sum * steps <= wholes * steps + rest < (sum + 1) * steps
  Int((sum + 1) / 2)
}

// Returns the smallest two numbers that are in the same proportion as these.
pub fn lowest_terms(a: Positive, b: Positive) -> (Positive, Positive) {
  claim result.0 * b == result.1 * a

  divisor = a.gcd(b)
  (a / divisor, b / divisor)
}

pub spec fn Fraction.equals(self, other: Fraction) -> Bool {
  @numerator * other.denominator == other.numerator * @denominator
}

// Says that this can be written exactly over another denominator.
pub spec fn Fraction.goes_over(self, denominator: Int) -> Bool {
  @numerator * denominator % @denominator == 0
}

pub spec fn have_common_denominator(a: Fraction, b: Fraction) -> Bool {
  any common: Int {
    is_denominator(common) and a.goes_over(common) and b.goes_over(common)
  }
}

fn Fraction.in_lowest_terms(self) -> Fraction {
  claim result.equals(self)
  claim every other: Positive {
    if @goes_over(other) { other % result.denominator == 0 }
  }

  if @numerator == 0 { return Fraction { numerator: 0, denominator: 1 } }
  (numerator, denominator) = lowest_terms(@numerator, @denominator)
  prove every other: Positive {
    if @goes_over(other) { other % denominator == 0 }
  } by {
    is_multiple_of_lowest(@numerator, @denominator, @numerator * other / @denominator, other)
  }

  Fraction { numerator, denominator }
}

// Writes two fractions over their least common denominator, unless that's too large.
pub fn over_one_denominator(a: Fraction, b: Fraction) -> (Fraction, Fraction)? {
  claim (result is not none) == have_common_denominator(a, b)
  claim if result is some((x, y)) {
    x.equals(a) and y.equals(b) and x.denominator == y.denominator
  }

  (first, second) = (a.in_lowest_terms(), b.in_lowest_terms())

  // Each is scaled by the part of the other's denominator that its own lacks.
  (second_scale, first_scale) = lowest_terms(first.denominator, second.denominator)
  prove every common: Positive {
    if a.goes_over(common) and b.goes_over(common) { first.denominator * first_scale <= common }
  } by {
    is_least_multiple(first.denominator, second.denominator, common)
  }

  denominator = try Positive.of(try first.denominator.checked_mul(first_scale))

  // Both go over it, so it's the common denominator that the claim asks for.
  proof {
    goes_over_equal(a, first.numerator * first_scale, denominator)
    goes_over_equal(b, second.numerator * second_scale, denominator)
  }

  (
    Fraction { numerator: first.numerator * first_scale, denominator },
    Fraction { numerator: second.numerator * second_scale, denominator },
  )
}
