# portrait-crop

Finds the largest whole-pixel crop of a portrait that meets a document's rules for its shape, head
height, eye line, headroom and resolution, or says which of them make that impossible. It works on
measurements, and opens no image.

Build it with `stet release -o out/portrait-crop`, and run:

    $ out/portrait-crop --image 3000x4000 --head 1000x1400+1000+900 --eyes 1500,1550 \
        --ratio 35:45 --head-height 70%-80% --eye-line 50%-70%
    crop:        1554x1998+723+751
    edges:       left 723, top 751, right 2277, bottom 2749
    head height: 1400 of 1998 px (70.07%)
    eye line:    1199 of 1998 px (60.01%)

A passport office's rules can be given as they're written:

    $ out/portrait-crop --image 3000x4000 --head 1000x1400+1000+900 --eyes 1500,1550 \
        --print 35x45mm --head-height 32mm-36mm --headroom 3mm-5mm --min-dpi 600
    crop:        1526x1962+737+726
    edges:       left 737, top 726, right 2263, bottom 2688
    head height: 1400 of 1962 px (71.36%, 32.11 mm)
    eye line:    1138 of 1962 px (58%, 26.1 mm)
    headroom:    174 of 1962 px (8.87%, 3.99 mm)
    resolution:  1107 dpi

That puts the head almost on its low limit. A margin keeps each measure clear of both ends of its
range, so here the head has to be from 32.5 to 35.5 mm, and the headroom from 3.5 to 4.5 mm:

    $ out/portrait-crop --image 3000x4000 --head 1000x1400+1000+900 --eyes 1500,1550 \
        --print 35x45mm --head-height 32mm-36mm --headroom 3mm-5mm --min-dpi 600 --margin 0.5mm
    crop:        1505x1935+748+728
    edges:       left 748, top 728, right 2253, bottom 2663
    head height: 1400 of 1935 px (72.35%, 32.56 mm)
    eye line:    1113 of 1935 px (57.52%, 25.88 mm)
    headroom:    172 of 1935 px (8.89%, 4 mm)
    resolution:  1092 dpi

| Option | What it gives |
|-|-|
| `--image WxH` | The image's size. |
| `--head WxH+LEFT+TOP` | The box around the head, from crown to chin. The crop is printed in this form too, which is ImageMagick's. |
| `--eyes X,Y` | The point midway between the eyes, which has to be in the head's box. |
| `--print SIZE` | The print's width and height, such as `35x45mm` or `2x2in`. |
| `--ratio W:H` | Just its width to its height, such as `35:45` or `3.5:4.5`. Give either this or `--print`. |
| `--head-height LOW-HIGH` | Crown to chin, as a fraction of the crop's height. |
| `--eye-line LOW-HIGH` | Optional. The crop's bottom edge up to the eyes, as a fraction of its height. |
| `--headroom LOW-HIGH` | Optional. The crop's top edge down to the crown, as a fraction of its height. |
| `--min-dpi N` | Optional, with `--print`. The fewest pixels to an inch of the print, from 1 to 999999. |
| `--margin M` | Optional. How far the head height, eye line and headroom must be inside both ends of their ranges. |

Positions are whole pixels from the image's top left corner. A range includes both ends, and can be
written as `70%-80%`, `0.7-0.8` or `32/45-36/45`, or as one exact value. With `--print`, either end
can be a length with its own unit, as in `32mm-36mm`, `1in-35mm` or `3mm-10%`, which means exactly
that share of the print's height. Beside a length, a bare number other than 0 is refused, since its
unit may have been forgotten: `0-0.4in` is a range, but `0.1in-0.4` and `32-36mm` aren't. A length
or a print's side can have six digits, counting every zero. `--headroom` puts no further limit on a
job's numbers.

A margin is written like one end of a range, as in `1%`, `0.01`, `1/100` or, with `--print`,
`0.5mm`. It can be from 0 to half the width of your narrowest range. It moves ends of 0 and 1 too,
and doesn't apply to the resolution or to the image's edges.

To be combined exactly, the margin and each end of a range, as fractions of the crop's height, need
a common denominator of at most 10^18. If they have none, the job is refused. On a print up to a
meter tall, that never happens with any mix of lengths, decimals of up to 8 places, percentages of
up to 6 places and quotients of whole numbers of up to 8 digits.

Among the largest crops, it picks the one that's most nearly centered on the eyes, with the eye line
nearest the middle of its range. With no `--eye-line`, it goes by the middle of the headroom's
range. With neither, it puts a third of the spare height above the crown, as nearly as it can.

With a margin and no `--headroom`, it chooses in that way among the places that have at least the
margin above the crown, with no rounding. If there's no such place, it takes the one with the most
room there, and prints the headroom line to warn you. This is only placing: it never costs you a
crop, or makes or changes a conflict. To make the room a requirement, give `--headroom`, such as
`--headroom 0-1`.

When there's no crop, it lists each smallest group of requirements that can't be met together. Here
the photo has too little room above the head:

    $ out/portrait-crop --image 3000x4000 --head 1000x1400+1000+10 --eyes 1500,500 \
        --ratio 35:45 --head-height 70%-80% --eye-line 50%-70%
    No crop is possible.

    These requirements can't be met together:
      inside the image: it is 3000x4000 px, with 500 px above the eyes and 3500 below
      head height: 70%-80% for a 1400 px head needs a crop 1750 to 2000 px tall
      eye line: 50%-70% of the crop's height must be below the eyes, in whole pixels

A conflict repeats each range and the margin character for character as you typed them. If its
requirements could be met together but for the margin, it names that too:

    $ out/portrait-crop --image 1200x1600 --head 500x700+350+300 --eyes 600,630 \
        --print 35x45mm --head-height 32mm-36mm --min-dpi 550 --margin 0.5mm
    No crop is possible.

    These requirements can't be met together:
      head height: 32mm-36mm for a 700 px head needs a crop 875 to 984 px tall
      resolution: 550 dpi needs a crop at least 975 px tall
      margin: each measure must be at least 0.5mm inside both ends of its range, so a 700 px head needs a crop 888 to 969 px tall

It exits with 0 for a crop, 1 if there's none, 2 for a mistake in the options, and 3 if the answer
can't be written.

## What's proved, and what's tested

These are proved for every input.

**Your numbers,** against the notation as src/notation.stet states it:

- A size, a box, a point, a print, a ratio, a margin or an end of a range that's accepted has
  exactly the value that you typed. A length becomes exactly its share of the print's height, at
  25.4 mm to the inch.
- Its text is refused just when it's malformed, is out of range (a size or a side of 0, a fraction
  above 1), or is too long. The limits are six digits in a length or a print's side, 18 places in a
  decimal, 16 in a percentage, and 10^18 for pixels. In a ratio or a quotient, both numbers must be
  within 10^18 once they're scaled to be whole.
- Beyond that, a range or a margin is refused just when:
  - the range has a length at one end, and a bare number other than 0 at the other
  - it has a length, and there's no print or the length is more than the print's height
  - the range's low end is above its high end
  - the margin is more than half as wide as one of your ranges
  - the margin and an end of a range have no common denominator within 10^18.

**The answer,** against the requirements as src/requirements.stet states them:

- The crop that's found is inside the image, holds the whole head, has exactly the ratio, and meets
  each rule that you gave for head height, eye line, headroom and resolution, with no rounding.
  Each measure that has a range is at least the margin inside both of its ends.
- If any such crop exists, one is found, and none is wider or taller.
- No such crop of the same size is more nearly centered on the eyes, or is better placed up or down
  by the rules above. A tie goes right, or down.
- If any such crop of that size has the margin above the crown, so does the one that's found.
  Otherwise none has more room there.
- Each conflict that's found is real: no rectangle meets all of its requirements, and one does as
  soon as any of them is given up. That covers rectangles of any size. None names a requirement that
  you left out. The margin counts as a requirement, on the ranges that are named with it.
- No such conflict is missed: give up one requirement from each, and some rectangle meets the rest.
  Giving up a range gives up its margin too, so widening it to `0-1` may not be enough.
- The searches for the crop and for the conflicts finish, and their arithmetic never overflows.

**What's printed:**

- Once the options are read, and their ranges and margin accepted, the command writes their job's
  answer to standard output, and nothing else. It exits with 0 if a crop exists, with 1 if none
  does, and with 3 if the write fails.
- A crop's lines give that crop's size, place, edges, head height and eye line, with its headroom if
  you gave `--headroom` or it's less than your margin, and its resolution if you gave `--print`. Its
  percentages and millimeters are worked out to the nearest hundredth, its inches to the nearest
  thousandth, and its resolution is rounded down.
- In a conflict, the image's size, the room above and below the eyes, the ratio's smallest size and
  the least height for your resolution are right.
- The line for a range or the margin repeats it just as you typed it.
- The crop heights that are worked out for the head are just those that put it in its range. For
  the margin's line, they're just those that keep the margin too.

The proofs stop short of these, which are only tested:

- Splitting the command line, giving each option's text to the right reader, reading `--min-dpi`,
  and refusing a mistake with its message and exit code 2. That includes eyes outside the head's
  box, both or neither of `--print` and `--ratio`, `--min-dpi` with no print, and the limits that
  the messages give.
- That a margin always combines with lengths and numbers of up to 8 digits, as listed above.
- Spelling out a percentage, a length and its unit, the head's box, and the sentence that gives the
  head's heights. Every percentage that can be printed is tried.
- Laying out the conflicts that were found, with a paragraph for each, and a line for each member
  that gives its right name. Of the lines for the eye line and headroom, only the name and the range
  are proved.
- That the answer comes at once, even when few heights have a whole pixel that suits both ranges.

The tests run the whole command on 2,400 drawn jobs, typed in mixed notations, and compare its
output and exit code with text that's written separately. 1,600 of them have any mix of the optional
rules, and 800 of those have a margin. Half are small, and get their answers from trying rectangles
one by one. The rest are shaped like photos, of up to 10^18 pixels a side, and get theirs from the
proved searches. Narrow ranges for both the eye line and the headroom are checked against trying
each height. test/run.sh runs the built program on the largest numbers.
