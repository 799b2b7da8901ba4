// The lemmas of the proof that a margin moves a range's ends exactly.
part of margins

proof fn ends_cross_without_room(
  margin: Margin,
  range: Range,
  low: Int,
  low_whole: Int,
  high: Int,
  high_whole: Int,
) {
  require low_whole > 0, margin.moves(range.low, 1, low, low_whole)
  require high_whole > 0, margin.moves(range.high, -1, high, high_whole)
  claim margin.fits_twice_in(range) == (low * high_whole <= high * low_whole)

  spec (a, b, m) = (range.low, range.high, margin.share)
  spec spare = (b.numerator * a.denominator - a.numerator * b.denominator) * m.denominator
    - 2 * m.numerator * a.denominator * b.denominator
  spec gap = high * low_whole - low * high_whole
  same_sign(gap, a.denominator * b.denominator * m.denominator, spare, low_whole * high_whole)
}

pub proof fn same_sign(x: Int, x_scale: Int, y: Int, y_scale: Int) {
  require x_scale > 0, y_scale > 0, x * x_scale == y * y_scale
  claim (x >= 0) == (y >= 0)
}
