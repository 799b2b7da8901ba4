// Finds whole-number points between two lines through the origin.
//
// The eyes are a whole number of pixels above the crop's bottom edge. A narrow range for the eye
// line holds no whole number at most heights, so a crop can fail where a smaller one works. Trying
// each height in turn could take as many steps as the image has rows. This takes fewer than 100.
import ./geometry { Extent, Length }

pub type Rise = i128 where 0 <= it <= 1_000_000_000_000_000_000_000_000_000_000_000_000

// The line y = x * rise / run.
pub data Slope { rise: Rise, run: Length }

pub spec fn is_between(low: Slope, high: Slope, x: Int, y: Int) -> Bool {
  low.rise * x <= y * low.run and y * high.run <= high.rise * x
}

// If any whole y is between the lines at x, the greatest one that isn't above `high` is.
pub spec fn has_point(low: Slope, high: Slope, x: Int) -> Bool {
  is_between(low, high, x, high.rise * x / high.run)
}

pub spec fn are_in_order(low: Slope, high: Slope) -> Bool {
  low.rise * high.run <= high.rise * low.run
}

// Returns the greatest x up to `limit` at which a whole y lies between the lines. That may be 0,
// where they meet. It shrinks the problem as Euclid's algorithm does.
pub fn last_column(low: Slope, high: Slope, limit: Extent) -> Extent {
  proved require are_in_order(low, high)
  claim result <= limit and has_point(low, high, result)
  claim every x in 0..=limit {
    if has_point(low, high, x) { x <= result }
  }

  decreases low.run + high.run

  // Taking the same whole number from both slopes moves each point down, within its own column.
  whole = low.rise / low.run
  low_rise = Int(low.rise % low.run)
  if low_rise == 0 or high.rise / high.run > whole {
    proof whole_slope(low, high, if low_rise == 0 { whole } else { whole + 1 }, limit)
    return limit
  }

  high_rise = Int(high.rise % high.run)
  proof same_whole_part(low, high, whole, low_rise, high_rise)

  // Both slopes are now between 0 and 1. Swap the axes to find the last row that has a point.
  swapped_low = Slope { rise: high.run, run: high_rise }
  swapped_high = Slope { rise: low.run, run: low_rise }
  row_limit = scale(limit, high_rise, high.run, limit)
  row = last_column(swapped_low, swapped_high, row_limit)
  column = scale(row, low.run, low_rise, limit)

  // The swapped lines have a point at (row, column), so the original ones have one in this column.
  prove is_between(swapped_low, swapped_high, row, column)
  proof swap_axes(low, high, swapped_low, swapped_high, whole, column, row)

  // A point in a later column would be in a later row.
  prove every x in 0..=limit {
    if has_point(low, high, x) { x <= column }
  } by {
    spec y = high.rise * x / high.run - whole * x
    prove 0 <= y <= row_limit
    proof any_point(swapped_low, swapped_high, y, x)
    prove y <= row
  }

  column
}

// Returns x * rise / run, rounded down, or `limit` if that's less. The product may not fit an i128.
fn scale(x: Extent, rise: Length, run: Length, limit: Extent) -> Extent {
  claim result == min(x * rise / run, limit)

  if x / run > limit / rise { return limit }
  min(x / run * rise + x % run * rise / run, limit)
}

proof fn any_point(low: Slope, high: Slope, x: Int, y: Int) {
  require x >= 0, is_between(low, high, x, y)
  claim has_point(low, high, x)
}

proof fn whole_slope(low: Slope, high: Slope, slope: Int, x: Int) {
  require x >= 0, is_between(low, high, 1, slope)
  claim has_point(low, high, x)

  mul_monotonic(slope * high.run, high.rise, x)
}

proof fn same_whole_part(low: Slope, high: Slope, whole: Int, low_rise: Int, high_rise: Int) {
  require are_in_order(low, high), whole == low.rise / low.run, high.rise / high.run <= whole
  require low_rise == low.rise % low.run, high_rise == high.rise % high.run
  claim high.rise / high.run == whole
  claim low_rise * high.run <= high_rise * low.run
}

proof fn swap_axes(
  low: Slope,
  high: Slope,
  swapped_low: Slope,
  swapped_high: Slope,
  whole: Int,
  x: Int,
  y: Int,
) {
  require swapped_high.rise == low.run, low.rise == whole * low.run + swapped_high.run
  require swapped_low.rise == high.run, high.rise == whole * high.run + swapped_low.run
  claim is_between(low, high, x, y + whole * x) == is_between(swapped_low, swapped_high, y, x)
}
