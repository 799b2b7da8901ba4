# Notes

## Open questions about the spec
- **Is a head that sticks out of the image a mistake in the input?** It's taken as a real photo that
  can't be cropped, so the command names "inside the image" and "whole head" as a conflict. Eyes
  outside the head's box can't be real, and are refused as a mistake.
- **Does "portrait" rule out a square or wide print?** It's taken to describe the photo, since some
  identity photos are square. Any ratio is accepted.

## Rules that must always hold
1. The crop that I'm given is inside my image, has the whole head in it, and has exactly the print's
   ratio in whole pixels.
2. Its head height and eye line are within my ranges, with no rounding.
3. If any crop would do, I get one, and no larger one would do.
4. When I'm told that some requirements conflict, they really do, and each one named is part of the
   cause.
5. When there's no crop, I'm told all that's in the way: if I give up one requirement from each
   conflict, there is a crop.
6. My numbers are used exactly as I typed them, or else refused.

## Other rules that a user would notice
- Positions name the lines between pixels: a head at top 900 and 1400 tall has its chin at 2300, and
  eyes at y = 1550 are 1550 px below the image's top. A crop's edge may touch the head's box.
- When two places are equally good, the crop goes half a pixel right, or down.
- Each end of a range has its own `%`. `70-80%` is refused, since `0.5-80%` would be ambiguous.
- Sizes and positions go up to 10^18, and a decimal can have 18 places, so that the arithmetic stays
  exact. In a ratio or a quotient, both numbers have to be within 10^18 once they're scaled to whole
  numbers. A percentage is a quotient of 100, so it can have 16 places. Zeros at the end count as
  places. Anything longer is refused with its limit, and never rounded.
- That limit is only on what's typed. Requirements that need a crop larger than any image are said
  to conflict with the image, and not with each other.
- An option that's given twice is refused.
- The percentages beside a crop are rounded to two places, with a half going up, for display only.
- The explanation of why there's no crop is the answer, so it goes to standard output.
