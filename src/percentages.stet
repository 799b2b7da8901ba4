// Writes shares as percentages, which are rounded and so only for display.
import ./geometry { Pixels }

// Writes `part` as a percentage of `whole`, to the nearest hundredth.
pub fn percent(part: Int, whole: Pixels) -> Text {
  require 0 <= part <= whole
  claim every rounded: BasisPoints {
    if -whole < 2 * (rounded * whole - part * 10_000) <= whole { result == percent_text(rounded) }
  }

  percent_text(part.mul_div(10_000, whole, :half_up) else panic("it's at most 10,000"))
}

// Hundredths of a percent.
type BasisPoints = Int where 0 <= it <= 10_000

fn percent_text(points: BasisPoints) -> Text {
  digits = "{points / 100}.{(points % 100).zero_pad(2)}"
  "{digits.without_trailing_zeros()}%"
}
