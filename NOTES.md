# Notes

## Open questions about the spec
- **Is a head that sticks out of the image a mistake in the input?** It's taken as a real photo that
  can't be cropped, so the command names "inside the image" and "whole head" as a conflict. Eyes
  outside the head's box can't be real, and are refused as a mistake.
- **Does "portrait" rule out a square or wide print?** It's taken to describe the photo, since some
  identity photos are square. Any ratio is accepted.

## Rules that must always hold
1. The crop that I'm given is inside my image, has the whole head in it, and has exactly the print's
   ratio in whole pixels.
2. Its head height and eye line are within my ranges, with no rounding.
3. If any crop would do, I get one, and no larger one would do.
4. When I'm told that some requirements conflict, they really do, and each one named is part of the
   cause.
5. When there's no crop, I'm told all that's in the way: if I give up one requirement from each
   conflict, there is a crop.
6. My numbers are used exactly as I typed them, or else refused.
