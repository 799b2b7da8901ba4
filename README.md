# portrait-crop

This command helps a photographer crop a portrait for a passport or another identity document. You
give it a few measurements of the photo, and the document's rules. It finds the largest crop, in
whole pixels, that meets every rule exactly. If there's none, it says which rules are in the way. It
doesn't open the image, so you make the crop in your own editor.

## Cropping a photo

First open the photo in an editor, and measure three things in whole pixels. Count each position
from the image's top left corner.

1. Note the image's width and height. An image that's 3000 wide and 4000 tall is
   `--image 3000x4000`.
2. Draw a box around the head, from the crown to the chin. A box that's 1000 wide and 1400 tall,
   and starts 1000 from the left and 900 from the top, is `--head 1000x1400+1000+900`.
3. Find the point midway between the eyes, which has to be in that box. A point that's 1500 from the
   left and 1550 from the top is `--eyes 1500,1550`.

Then look up the document's rules. They give the print's size, and a range for one or more of these
three *measures*:

- The **head height** is the distance from the crown to the chin. You always have to give its range.
- The **eye line** is the distance from the bottom edge up to the eyes.
- The **headroom** is the distance from the top edge down to the crown.

Suppose that the print is 35 mm wide and 45 mm tall, the head has to be 32 to 36 mm tall, and the
headroom has to be 3 to 5 mm. Build the program once with `stet release -o out/portrait-crop`, and
then run it:

    $ out/portrait-crop --image 3000x4000 --head 1000x1400+1000+900 --eyes 1500,1550 \
        --print 35x45mm --head-height 32mm-36mm --headroom 3mm-5mm
    crop:        1526x1962+737+726
    edges:       left 737, top 726, right 2263, bottom 2688
    head height: 1400 of 1962 px (71.36%, 32.11 mm)
    eye line:    1138 of 1962 px (58%, 26.1 mm)
    headroom:    174 of 1962 px (8.87%, 3.99 mm)
    resolution:  1107 dpi

This crop is 1526 pixels wide and 1962 tall, and starts 737 from the left and 726 from the top. The
first line gives it in the form that ImageMagick's `-crop` takes. The lines after its edges say how
the print will turn out.

## When there's no crop

The program then lists each *conflict*, which is a smallest group of requirements that can't be met
together. This photo has too little room above the head:

    $ out/portrait-crop --image 3000x4000 --head 1000x1400+1000+110 --eyes 1500,760 \
        --print 35x45mm --head-height 32mm-36mm --headroom 3mm-5mm
    No crop is possible.

    These requirements can't be met together:
      inside the image: it is 3000x4000 px
      head height: 32mm-36mm for a 1400 px head needs a crop 1750 to 1968 px tall
      headroom: 3mm-5mm of the crop's height must be above the crown (y = 110), in whole pixels

To get a crop, you have to change something in each conflict. Here you would retake the photo with
more room above the head. A conflict repeats each range character for character as you typed it.

Both kinds of answer go to standard output. The program exits with 0 for a crop, 1 if there's none,
2 for a mistake in the options, and 3 if the answer can't be written.

## The options

| Option | What it gives |
|-|-|
| `--image WxH` | The image's size. |
| `--head WxH+LEFT+TOP` | The box around the head, from crown to chin. |
| `--eyes X,Y` | The point midway between the eyes. |
| `--print SIZE` | The print's width and height, and then one unit for both, such as `35x45mm` or `2x2in`. |
| `--ratio W:H` | Just its width to its height, such as `35:45` or `3.5:4.5`. Give either this or `--print`. |
| `--head-height LOW-HIGH` | The range for the head height. |
| `--eye-line LOW-HIGH` | Optional. The range for the eye line. |
| `--headroom LOW-HIGH` | Optional. The range for the headroom. |
| `--min-dpi N` | Optional, with `--print`. The fewest pixels to an inch of the print, from 1 to 999999. |
| `--margin M` | Optional. How far each measure must be inside both ends of its range. |

### Writing a range

A range includes both of its ends, and can also be one exact value. You can write it in shares of
the crop's height, as in `70%-80%`, `0.7-0.8` or `32/45-36/45`. With `--print`, either end can be a
*length* on the print, which is a decimal and then `mm` or `in` in lower case, as in `32mm-36mm`,
`1in-35mm` or `3mm-10%`. A length can be anything from 0 to the print's whole height.

**`--headroom 0.1-0.4` isn't in inches.** In a range with no length, and in a margin, a bare number
is a share of the crop's height, whatever units your other options use. On a `2x2in` print, that
range allows 0.2 to 0.8 in. If you mean inches, write `0.1in-0.4in`.

Each end has its own `%` or unit, so `70-80%` is refused, and `0.5-80%` starts at half of the crop's
height. Beside a length, a bare number other than 0 is refused, since its unit may have been
forgotten: `0-0.4in` is a range, but `0.1in-0.4` and `32-36mm` aren't.

### Leaving a margin

The first example puts the head almost on its low limit, where a slip in your measuring could get
the photo rejected. A margin keeps each measure clear of both ends of its range. With this one, the
head has to be from 32.5 to 35.5 mm, and the headroom from 3.5 to 4.5 mm:

    $ out/portrait-crop --image 3000x4000 --head 1000x1400+1000+900 --eyes 1500,1550 \
        --print 35x45mm --head-height 32mm-36mm --headroom 3mm-5mm --margin 0.5mm
    crop:        1505x1935+748+728
    edges:       left 748, top 728, right 2253, bottom 2663
    head height: 1400 of 1935 px (72.35%, 32.56 mm)
    eye line:    1113 of 1935 px (57.52%, 25.88 mm)
    headroom:    172 of 1935 px (8.89%, 4 mm)
    resolution:  1092 dpi

A margin is written like one end of a range, as in `1%`, `0.01`, `1/100` or, with `--print`,
`0.5mm`. It can be from 0 to half the width of your narrowest range. It moves ends of 0 and 1 too,
so even `--head-height 0-1` then limits the crop. It doesn't apply to the resolution or to the
image's edges.

If a conflict's requirements could be met together but for the margin, the margin gets a line of its
own, which repeats it as you typed it. The head height's line gives the heights for its whole range,
and the margin's line gives those that are left:

    $ out/portrait-crop --image 1200x1600 --head 500x700+350+300 --eyes 600,630 \
        --print 35x45mm --head-height 32mm-36mm --min-dpi 550 --margin 0.5mm
    No crop is possible.

    These requirements can't be met together:
      head height: 32mm-36mm for a 700 px head needs a crop 875 to 984 px tall
      resolution: 550 dpi needs a crop at least 975 px tall
      margin: each measure must be at least 0.5mm inside both ends of its range, so a 700 px head needs a crop 888 to 969 px tall

## Where the crop is placed

Among the largest crops, the program picks the one that's most nearly centered on the eyes, with the
eye line nearest the middle of its range. With no `--eye-line`, it goes by the middle of the
headroom's range. With neither, it puts a third of the spare height above the crown, as nearly as it
can. When two places are equally good, it takes the one to the right, or the lower one.

With a margin and no `--headroom`, it chooses in that way among the places that have at least the
margin above the crown, with no rounding. If there's no such place, it takes the one with the most
room there, and prints the headroom line to warn you. To make that room a requirement, give
`--headroom`, such as `--headroom 0-1`.

## Very long numbers

Your numbers are never rounded, so one that's too long is refused, and the message gives its limit.

- A size or a position can be up to 10^18 pixels.
- A length or a print's side can have six digits, counting every zero. So `0.123456in` is refused,
  and `.123456in` isn't.
- A decimal can have 18 places, and a percentage can have 16. Zeros at the end count as places.
- In a ratio or a quotient, both numbers must be within 10^18 once they're scaled to be whole.
- The margin and each end of a range, as shares of the crop's height, need a common denominator of
  at most 10^18. On a print up to a meter tall, they always have one if they're lengths, decimals of
  up to 8 places, percentages of up to 6 places or quotients of whole numbers of up to 8 digits.

## What's proved, and what's tested

The compiler proves the next three lists for every input. What's only tested comes after them.

**Your numbers are read exactly,** by the notation that src/notation.stet states.

- A size, a box, a point, a print, a ratio, a margin or an end of a range that's accepted has
  exactly the value that you typed. A length becomes exactly its share of the print's height, at
  25.4 mm to the inch.
- Its text is refused just when it's malformed, is out of range (a size or a side of 0, a fraction
  above 1), or is too long by the first four limits above.
- Beyond that, a range or a margin is refused just when:
  - the range has a length at one end, and a bare number other than 0 at the other
  - it has a length, and there's no print or the length is more than the print's height
  - the range's low end is above its high end
  - the margin is more than half as wide as one of your ranges
  - the margin and an end of a range have no common denominator within 10^18.

**The answer is right,** by the requirements that src/requirements.stet states, and the order of
places that src/preferences.stet states.

- The crop that's found is inside the image, holds the whole head, has exactly the ratio, and meets
  each rule that you gave for head height, eye line, headroom and resolution, with no rounding.
  Each measure that has a range is at least the margin inside both of its ends.
- If any such crop exists, one is found, and none is wider or taller.
- No such crop of the same size is more nearly centered on the eyes, or is better placed up or down
  by the rules above, including the one for ties.
- If any such crop of that size has the margin above the crown, so does the one that's found.
  Otherwise none has more room there. With `--headroom`, every such crop has that room.
- Each conflict that's found is real: no rectangle meets all of its requirements, and one does as
  soon as any of them is given up. That covers rectangles of any size. None names a requirement that
  you left out. The margin counts as a requirement, on the ranges that are named with it.
- No such conflict is missed: give up one requirement from each, and some rectangle meets the rest.
  Giving up a range gives up its margin too, so widening it to `0-1` may not be enough.
- The searches for the crop and for the conflicts finish, and their arithmetic never overflows.

**The printed numbers match that answer.**

- Once the options are read, and their ranges and margin accepted, the command writes their job's
  answer to standard output, and nothing else. It exits with 0 if a crop exists, with 1 if none
  does, and with 3 if the write fails.
- A crop's lines give that crop's size, place, edges, head height and eye line, with its headroom if
  you gave `--headroom` or it's less than your margin, and its resolution if you gave `--print`. Its
  percentages and millimeters are worked out to the nearest hundredth, its inches to the nearest
  thousandth, and its resolution is rounded down.
- In a conflict, the image's size, the room above and below the eyes, the ratio's smallest size and
  the least height for your resolution are right.
- The line for a range or the margin repeats it just as you typed it.
- The crop heights that are worked out for the head are just those that put it in its range. For
  the margin's line, they're just those that keep the margin too.

The proofs stop short of these, which are only tested:

- Splitting the command line, giving each option's text to the right reader, reading `--min-dpi`,
  and refusing a mistake with its message and exit code 2. That includes eyes outside the head's
  box, both or neither of `--print` and `--ratio`, `--min-dpi` with no print, and the limits that
  the messages give.
- That a margin always combines with lengths and numbers of up to 8 digits, as listed above.
- Spelling out a percentage, a length and its unit, the head's box, and the sentence that gives the
  head's heights. Every percentage that can be printed is tried.
- Laying out the conflicts that were found, with a paragraph for each, and a line for each member
  that gives its right name. Of the lines for the eye line and headroom, only the name and the range
  are proved.
- That the answer comes at once, even when few heights have a whole pixel that suits both ranges.

The tests run the whole command on 2,400 drawn jobs, typed in mixed notations, and compare its
output and exit code with text that's written separately. 1,600 of them have any mix of the optional
rules, and 800 of those have a margin. Half are small, and get their answers from trying rectangles
one by one. The rest are shaped like photos, of up to 10^18 pixels a side, and get theirs from the
proved searches. Narrow ranges for both the eye line and the headroom are checked against trying
each height. test/run.sh runs the built program on the largest numbers.
