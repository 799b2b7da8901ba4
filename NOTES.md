# Notes

## Open questions about the spec
- **Should a bare number be refused wherever a job's other numbers are lengths?** Only a range that
  has a length at its other end is refused. So beside `--head-height 1in-1.375in`, both
  `--headroom 0.1-0.4` and `--margin 0.02` are shares of the print, even if inches were meant.

## Rules that must always hold
1. The crop that I'm given is inside my image, has the whole head in it, and has exactly the print's
   ratio in whole pixels.
2. It meets every rule that I gave for head height, eye line, headroom and resolution, with no
   rounding, in whichever units I gave them.
3. If any crop would do, I get one, and no larger one would do, even when the eye line and the
   headroom agree on a whole pixel at only a few heights.
4. When I'm told that some requirements conflict, they really do, and each one named is part of the
   cause. A requirement that I left out restricts nothing, and is never named.
5. When there's no crop, I'm told all that's in the way: if I give up one requirement from each
   conflict, there is a crop.
6. My numbers are used exactly as I typed them, or else refused.
7. Each measure that has a range is at least my margin inside both of its ends, with no rounding.
8. A bare number other than 0 beside a length is always refused.
9. If one of the largest crops has my margin above the crown, I get such a one. If none has, I'm
   shown the headroom. That never costs me a crop, or makes or changes a conflict.

## Other rules that a user would notice
- Positions name the lines between pixels: a head at top 900 and 1400 tall has its chin at 2300, and
  eyes at y = 1550 are 1550 px below the image's top. A crop's edge may touch the head's box.
- A head that sticks out of the image is a conflict. Eyes outside the head's box can't be real, and
  are refused as a mistake.
- Square and wide prints are accepted.
- When two places are equally good, the crop goes half a pixel right, or down.
- Each end of a range has its own `%` or unit, and in a range with no length, a bare number is a
  fraction. So `70-80%` is refused, and `0.5-80%` starts at half of the crop's height.
- A forgotten unit is named before anything else that's wrong with its range's numbers. With no
  `--print`, the message asks for that too.
- A length is a decimal and then `mm` or `in`, in lower case. It can be 0, or the print's whole
  height. A print has one unit, after its height.
- Every typed digit counts toward a length's six, so `0.123456in` is refused, and `.123456in` isn't.
- In a conflict, the margin is one requirement, on a line of its own, which applies to just the
  ranges that are named with it. Giving up a range gives up its margin too. The head height's line
  gives the heights for the range as typed, and the margin's line gives those that are left.
- The head height is required, and a margin narrows even `0-1`, so it can't be fully given up.
- A margin that's a fraction is a share of the crop's height, and not of the range's width. A range
  that's one exact value can only have a margin of 0.
- Sizes in pixels and positions go up to 10^18, and a decimal can have 18 places, so that the
  arithmetic stays exact. In a ratio or a quotient, both numbers have to be within 10^18 once
  they're scaled to whole numbers. A percentage is a quotient of 100, so it can have 16 places.
  Zeros at the end count as places. Anything longer is refused with its limit, and never rounded.
- That limit is only on what's typed. Requirements that need a crop larger than any image are said
  to conflict with the image, and not with each other.
- An option that's given twice is refused.
- The percentages beside a crop are rounded to two places, with a half going up, for display only.
  The printed length beside each is rounded from the pixels, and not from the percentage.
- The explanation of why there's no crop is the answer, so it goes to standard output.
