# Reviews

## 2027-01-06, after `--margin`

**No bug was found.** On the built program, I tried:

- 9,000 drawn jobs, small and photo-sized, in mixed units, most with a margin and some with exactly
  half a range. A separate exact model that tries each height agreed on every crop's text, every
  refused margin and the heights quoted for the head. It agreed on the conflicts of the 4,843 small
  jobs that had no crop, but for one that needs a 630,000 px rectangle, beyond the model's search.
- 20,000 jobs with numbers up to 10^18, including Fibonacci quotients and ranges of one value. None
  crashed or took over 7 ms, and each of the 1,072 crops met its rules.
- 4,000 margins and ends at the lengths that README.md says always combine. None was refused.
- Malformed, empty, signed, repeated and misspelled options, text that isn't UTF-8, a head outside
  the image, and output that's closed, read-only or full.

### For the owner to decide

These look deliberate, but could cost a user a crop or puzzle her.

1. **A range with only its last unit can be silently misread.** `--image 3000x4000
   --head 1000x1400+1000+150 --eyes 1500,800 --print 2x2in --head-height 1in-1.375in
   --headroom 0.1-0.4in` says "No crop is possible", since `0.1` is a tenth of the print, or 0.2 in.
   With `0.1in-0.4in` there's a 2800x2800 crop. NOTES.md has this rule. `32-36mm` is refused, but
   inches are often below 1, so they get through. Should a bare decimal before a length be refused?
2. **A conflict quotes a range's exact value, but not always as it was typed,** which the ticket
   asks for. With `--image 3000x2000 --head 1000x1400+1000+300 --eyes 1500,950 --ratio 1:1`,
   `--head-height 50.125%-60%` is quoted as `50125/100000-60%`, and `31/70-35/70` as `31/70-50%`.
   The ticket also says that answers stay as before, and they do. Should it repeat the typed text?
3. **With a margin, the head height can't be fully given up.** It's required, and the margin
   narrows even `0-1`. `--image 1100x1420 --head 1000x1400+50+10 --eyes 550,660 --print 35x45mm
   --head-height 32mm-36mm --margin 1mm` blames just the image and the head height. With
   `--head-height 0-1` there's still no crop, until the margin goes too. That second answer does
   name the margin, and it only happens when the head nearly fills the crop, or is tiny in it.
4. **A conflict that's only there with the margin gets an extra `margin:` line,** where the ticket
   says that it reads as now. That's the open question in NOTES.md. The line was right in every job
   that I checked, and without it the conflict would name rules that can be met together.

## 2027-01-06, a second look

**No bug was found.** I read the code, and tried what the review above didn't:

- 6,000 camera-sized jobs under passport-style rules, many with the head at the image's edge. A
  separate exact model, with no limit on its search, agreed on every exit code and crop size, and on
  the whole text of the 3,549 answers with no crop, which had up to 14 conflicts.
- Those jobs without their margin, against a build from before `--margin`, and 6,000 with just a
  ratio, a head height and an eye line, against a build from before `--print`. Every answer was the
  same. A margin of 0 changed no answer, and no margin hid a conflict that was there without it.
- On the release build, 5,000 jobs made from a known crop of up to 10^17 px, with the margin leaving
  ranges as narrow as one value. Each got that crop's size or a larger one that met its rules, in
  at most 6 ms. Cropping each answer again gave it back whole.
- About 100 command lines as people might type them: `--margin=1%`, `--min_dpi`, `1-1/8in`,
  `3mm - 5mm`, decimal commas, en dashes, and odd forms of `--min-dpi` and `--eyes`. Each was read
  as NOTES.md says, or refused.

### For the owner to decide

Both follow the rules as they're written, but give a crop, with exit code 0, that could be rejected.
Both inputs start with `--image 3000x4000 --head 1000x1400+1000+900 --eyes 1500,1550`.

5. **With a margin and no `--headroom`, the crop's top edge can be right on the crown.** `--print
   35x45mm --head-height 32mm-36mm --eye-line 60%-75% --margin 0.5mm` gives `1505x1935+748+900`,
   though the image has 900 px above the head. If the crown was guessed five pixels low, as the
   ticket fears, the hair is cut off, and no headroom line is printed to show it. The margin only
   applies to the ranges that are given. Adding `--headroom 0-1` gives a crop of the same size with
   22 px to spare. Should a margin keep the crown clear of the edge by itself?
6. **A forgotten unit can give a wrong crop, as well as the false "No crop" in 1.** `--print 2x2in
   --head-height 1in-1.375in --headroom 0.1in-0.4` gives a crop with 0.45 in of headroom, since
   `0.4` is that share of the print, or 0.8 in. `0.1in-0.4in` gives 0.25 in. If a bare decimal is
   to be refused before a length, should it be after one too?
