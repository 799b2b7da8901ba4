# Notes

## Rules that must always hold
1. The crop that I'm given is inside my image, has the whole head in it, and has exactly the print's
   ratio in whole pixels.
2. It meets every rule that I gave for head height, eye line, headroom and resolution, and each
   measure that has a range is at least my margin inside both of its ends. That holds with no
   rounding, in whichever units I gave them.
3. If any crop would do, I get one, and no larger one would do, even when the eye line and the
   headroom agree on a whole pixel at only a few heights.
4. If one of the largest crops has my margin above the crown, I get such a one. If none has, I'm
   shown the headroom. That never costs me a crop, or makes or changes a conflict.
5. When there's no crop, I'm told all that's in the way, and nothing else. The requirements in each
   conflict really can't be met together, and each one is part of the cause. If I give up one from
   each conflict, there is a crop.
6. A requirement that I left out restricts nothing, and is never named.
7. My numbers are used exactly as I typed them, or else refused. A bare number other than 0 at the
   other end of a range from a length is always refused.

## Other rules that a user would notice
- Positions name the lines between pixels, so eyes at y = 1550 have 1550 rows of the image above
  them. A crop's edge may touch the head's box.
- A head that sticks out of the image is a conflict, and not a mistake in the options.
- Requirements that need a crop larger than any image are said to conflict with the image, and not
  with each other.
- Square and wide prints are accepted.
- An option that's given twice is refused.
- A forgotten unit is named before anything else that's wrong with its range's numbers. With no
  `--print`, the message asks for that too.
- The percentages and lengths beside a crop are rounded with a half going up. Each length is rounded
  from the pixels, and not from the percentage.
