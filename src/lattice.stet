// Finds whole-number points between two lines through the origin.
//
// The eyes are a whole number of pixels above the crop's bottom edge. A narrow range for the eye
// line holds no whole number at most heights, so a crop can fail where a smaller one works. Trying
// each height in turn could take as many steps as the image has rows. This takes fewer than 100.
import ./fractions { Numerator }
import ./geometry { Length, max_number }

pub type Rise = i128 where 0 <= it <= 1_000_000_000_000_000_000_000_000_000_000_000_000

// The line y = x * rise / run.
pub data Slope { rise: Rise, run: Length }

pub spec fn is_between(low: Slope, high: Slope, x: Int, y: Int) -> Bool {
  low.rise * x <= y * low.run and y * high.run <= high.rise * x
}

// If any whole y is between the lines at x, the greatest one that isn't above `high` is.
pub spec fn has_point(low: Slope, high: Slope, x: Int) -> Bool {
  is_between(low, high, x, high.rise * x / high.run)
}

pub spec fn are_in_order(low: Slope, high: Slope) -> Bool {
  low.rise * high.run <= high.rise * low.run
}

// Returns the greatest x up to `limit` at which a whole y lies between the lines. That may be 0,
// where they meet. It shrinks the problem as Euclid's algorithm does.
pub fn last_column(low: Slope, high: Slope, limit: Numerator) -> Numerator {
  proved require are_in_order(low, high)

  // Taking the same whole number from both slopes moves each point down, within its own column.
  whole = low.rise / low.run
  low_rise = Int(low.rise % low.run)
  if low_rise == 0 or high.rise / high.run > whole { return limit }  // A whole slope is between.
  high_rise = Int(high.rise % high.run)

  // Both slopes are now between 0 and 1. Swap the axes to find the last row that has a point.
  row = last_column(
    Slope { rise: high.run, run: high_rise },
    Slope { rise: low.run, run: low_rise },
    Int(i128(limit) * high_rise / high.run),
  )

  Int(min(i128(row) * low.run / low_rise, limit))
}
