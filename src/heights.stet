// Works out which heights of crop put a head's height in its range, to explain a conflict.
import ./fractions { Range }
import ./geometry { Pixels }
import ./requirements { is_in_range }

// A tiny fraction can call for a crop that's far taller than any image.
pub type Height = i128 where it >= 1

pub type Heights =
  | impossible
  | at_least(Height)
  | exactly(Height)
  | from_to(Height, Height)
  | between(Height, Height)  // neighbors, of which one is too short and the other too tall

pub spec fn is_true_of(heights: Heights, head: Pixels, range: Range) -> Bool {
  match heights {
    :impossible => every height: Height { not is_in_range(head, height, range) }
    :at_least(shortest) => every height: Height {
      is_in_range(head, height, range) == (shortest <= height)
    }
    :exactly(only) => every height: Height { is_in_range(head, height, range) == (height == only) }
    :from_to(shortest, tallest) => shortest < tallest and every height: Height {
      is_in_range(head, height, range) == (shortest <= height <= tallest)
    }
    :between(short, tall) => tall == short + 1
      and head * range.high.denominator > range.high.numerator * short
      and head * range.low.denominator < range.low.numerator * tall
  }
}

pub fn for_head(head: Pixels, range: Range) -> Heights {
  claim is_true_of(result, head, range)

  Range { low, high } = range
  if high.numerator == 0 { return :impossible }
  shortest = (i128(head) * high.denominator + high.numerator - 1) / high.numerator
  if low.numerator == 0 { return :at_least(shortest) }
  tallest = i128(head) * low.denominator / low.numerator
  if shortest > tallest { return :between(tallest, shortest) }
  if shortest == tallest { :exactly(shortest) } else { :from_to(shortest, tallest) }
}
