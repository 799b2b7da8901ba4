// A safety margin, and what it leaves of a range.
part proofs/margins

import ./fractions { Fraction, Range, have_common_denominator, is_at_most, over_one_denominator }

// A share of the crop's height, and what was typed for it, which a conflict repeats.
pub data Margin { text: Text, share: Fraction }

// Each message goes between --margin and the name of a range's option.
pub table Misfit | message: LogLine {
  too_wide       | "is more than half as wide as"
  too_fine       | "needs a denominator above 10^18 to be combined exactly with"
}

// Says that the margin is at most half of high - low.
pub spec fn Margin.fits_twice_in(self, range: Range) -> Bool {
  Range { low, high } = range
  2 * @share.numerator * low.denominator * high.denominator
    <= (high.numerator * low.denominator - low.numerator * high.denominator) * @share.denominator
}

pub spec fn Margin.combines_with(self, range: Range) -> Bool {
  have_common_denominator(range.low, @share) and have_common_denominator(range.high, @share)
}

// Says that part / whole is exactly `end` plus this many margins.
pub spec fn Margin.moves(self, end: Fraction, times: Int, part: Int, whole: Int) -> Bool {
  part * end.denominator * @share.denominator
    == (end.numerator * @share.denominator + times * @share.numerator * end.denominator) * whole
}

// Moves both ends of a range inward by the margin.
pub fn Margin.narrow(self, range: Range) -> Range {
  claim succeeds == (@fits_twice_in(range) and @combines_with(range))
  claim if succeeds {
    @moves(range.low, 1, result.low.numerator, result.low.denominator)
      and @moves(range.high, -1, result.high.numerator, result.high.denominator)
  }

  claim if fails Misfit.too_wide { not @fits_twice_in(range) }
  claim if fails Misfit.too_fine { not @combines_with(range) }

  (low, rise) = over_one_denominator(range.low, @share) else fail Misfit.too_fine
  (high, drop) = over_one_denominator(range.high, @share) else fail Misfit.too_fine
  raised = low.numerator + rise.numerator
  lowered = high.numerator - drop.numerator
  proof ends_cross_without_room(self, range, raised, low.denominator, lowered, high.denominator)
  if raised > low.denominator or lowered < 0 { fail Misfit.too_wide }

  inner_low = Fraction { numerator: raised, denominator: low.denominator }
  inner_high = Fraction { numerator: lowered, denominator: high.denominator }
  if not is_at_most(inner_low, inner_high) { fail Misfit.too_wide }
  Range { low: inner_low, high: inner_high }
}

pub fn Margin.suits(self, range: Range?) -> Bool {
  claim result == if range is some(it) { @fits_twice_in(it) and @combines_with(it) }

  _ = @narrow(range else return true) catch _ { return false }
  true
}
