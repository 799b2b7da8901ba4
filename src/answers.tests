// Worked jobs, and all that the whole command prints for each.
import server/scenarios { CommandResult, run_command }
import ./command_lines {
  high_eye_line_rules, high_head_photo, metric_rules, office_passport, passport, photo,
  printed_passport, short_photo, small_photo, square_passport,
}
import ./main { with_tool }

fn expect_crop(arguments: Str, stdout: Str) {
  with_tool(() => { expect run_command(arguments) == CommandResult { stdout } })
}

fn expect_no_crop(arguments: Str, stdout: Str) {
  with_tool(() => {
    expect run_command(arguments) == CommandResult { exit_code: 1, stdout }
  })
}

// Crops.

test "a crop is printed" with scenarios {
  expect_crop(passport, """
    crop:        1554x1998+723+751
    edges:       left 723, top 751, right 2277, bottom 2749
    head height: 1400 of 1998 px (70.07%)
    eye line:    1199 of 1998 px (60.01%)

    """)
}

test "a print gives the ratio, the printed lengths and the resolution" with scenarios {
  expect_crop(printed_passport, """
    crop:        1554x1998+723+751
    edges:       left 723, top 751, right 2277, bottom 2749
    head height: 1400 of 1998 px (70.07%, 31.53 mm)
    eye line:    1199 of 1998 px (60.01%, 27 mm)
    resolution:  1127 dpi

    """)
}

test "a range's ends can be lengths, in either unit" with scenarios {
  arguments =
    "{photo} --print 2x2in --head-height 1.1in-35mm --eye-line 1.125in-1.375in --min-dpi 300"
  expect_crop(arguments, """
    crop:        2545x2545+228+596
    edges:       left 228, top 596, right 2773, bottom 3141
    head height: 1400 of 2545 px (55.01%, 1.1 in)
    eye line:    1591 of 2545 px (62.51%, 1.25 in)
    resolution:  1272 dpi

    """)
}

test "0 needs no unit" with scenarios {
  expect_crop(
    "{square_passport} --headroom 0-0.4in",
    """
      crop:        2800x2800+100+620
      edges:       left 100, top 620, right 2900, bottom 3420
      head height: 1400 of 2800 px (50%, 1 in)
      eye line:    1870 of 2800 px (66.79%, 1.336 in)
      headroom:    280 of 2800 px (10%, 0.2 in)
      resolution:  1400 dpi

      """,
  )
}

test "a bare range or margin is a share, whatever units the other options use" with scenarios {
  expect_crop(
    "{square_passport} --headroom 0.1-0.4 --margin 0.02",
    """
      crop:        2692x2692+154+227
      edges:       left 154, top 227, right 2846, bottom 2919
      head height: 1400 of 2692 px (52.01%, 1.04 in)
      eye line:    1369 of 2692 px (50.85%, 1.017 in)
      headroom:    673 of 2692 px (25%, 0.5 in)
      resolution:  1346 dpi

      """,
  )
}

test "a passport's rules are taken as they're written" with scenarios {
  expect_crop(
    "{office_passport} --min-dpi 600",
    """
      crop:        1526x1962+737+726
      edges:       left 737, top 726, right 2263, bottom 2688
      head height: 1400 of 1962 px (71.36%, 32.11 mm)
      eye line:    1138 of 1962 px (58%, 26.1 mm)
      headroom:    174 of 1962 px (8.87%, 3.99 mm)
      resolution:  1107 dpi

      """,
  )
}

test "the eye line and the headroom together can limit the size" with scenarios {
  expect_crop(
    "{photo} --ratio 1:1 --head-height 50%-69% --eye-line 56%-58% --headroom 5%-12%",
    """
      crop:        2164x2164+418+641
      edges:       left 418, top 641, right 2582, bottom 2805
      head height: 1400 of 2164 px (64.7%)
      eye line:    1255 of 2164 px (57.99%)
      headroom:    259 of 2164 px (11.97%)

      """,
  )
}

// Crops with a margin.

test "a margin keeps a passport's head off its low limit" with scenarios {
  expect_crop(
    "{office_passport} --min-dpi 600 --margin 0.5mm",
    """
      crop:        1505x1935+748+728
      edges:       left 748, top 728, right 2253, bottom 2663
      head height: 1400 of 1935 px (72.35%, 32.56 mm)
      eye line:    1113 of 1935 px (57.52%, 25.88 mm)
      headroom:    172 of 1935 px (8.89%, 4 mm)
      resolution:  1092 dpi

      """,
  )
}

test "a margin can be a percentage" with scenarios {
  expect_crop(
    "{passport} --margin 1%",
    """
      crop:        1533x1971+734+762
      edges:       left 734, top 762, right 2267, bottom 2733
      head height: 1400 of 1971 px (71.03%)
      eye line:    1183 of 1971 px (60.02%)

      """,
  )
}

test "a margin can be in another unit than its ranges" with scenarios {
  arguments = "--image 3000x4000 --head 1000x1400+1000+200 --eyes 1500,850 --print 2x2in "
    + "--head-height 1in-1.375in --eye-line 1.125in-1.375in --margin 1mm"
  expect_crop(arguments, """
    crop:        2558x2558+221+0
    edges:       left 221, top 0, right 2779, bottom 2558
    head height: 1400 of 2558 px (54.73%, 1.095 in)
    eye line:    1708 of 2558 px (66.77%, 1.335 in)
    resolution:  1279 dpi

    """)
}

test "a margin can be exactly half as wide as a range" with scenarios {
  expect_crop(
    "{office_passport} --margin 1mm",
    """
      crop:        1470x1890+765+732
      edges:       left 765, top 732, right 2235, bottom 2622
      head height: 1400 of 1890 px (74.07%, 33.33 mm)
      eye line:    1072 of 1890 px (56.72%, 25.52 mm)
      headroom:    168 of 1890 px (8.89%, 4 mm)
      resolution:  1066 dpi

      """,
  )
}

test "a margin applies to all three ranges" with scenarios {
  arguments = "{photo} --ratio 1:1 --head-height 50%-69% --eye-line 56%-58% --headroom 5%-12% "
    + "--margin 0.005"
  expect_crop(arguments, """
    crop:        2096x2096+452+659
    edges:       left 452, top 659, right 2548, bottom 2755
    head height: 1400 of 2096 px (66.79%)
    eye line:    1205 of 2096 px (57.49%)
    headroom:    241 of 2096 px (11.5%)

    """)
}

// Where a crop is placed.

test "a head near the image's side gets a crop that's off center" with scenarios {
  expect_crop(
    "--image 3000x4000 --head 1000x1400+100+900 --eyes 600,1550 {metric_rules}",
    """
      crop:        1526x1962+0+713
      edges:       left 0, top 713, right 1526, bottom 2675
      head height: 1400 of 1962 px (71.36%, 32.11 mm)
      eye line:    1125 of 1962 px (57.34%, 25.8 mm)
      resolution:  1107 dpi

      """,
  )
}

test "with no eye line, a third of the spare height goes above the crown" with scenarios {
  arguments = "--image 4000x6000 --head 1000x1400+1500+900 --eyes 2000,1550 --ratio 50:70 "
    + "--head-height 31/70-36/70"
  expect_crop(arguments, """
    crop:        2255x3157+873+314
    edges:       left 873, top 314, right 3128, bottom 3471
    head height: 1400 of 3157 px (44.35%)
    eye line:    1921 of 3157 px (60.85%)

    """)
}

test "the headroom can keep the eye line from the middle of its range" with scenarios {
  arguments =
    "{photo} --print 35x45mm --head-height 29mm-34mm --eye-line 26mm-28mm --headroom 3mm-10%"
  expect_crop(arguments, """
    crop:        1687x2169+657+684
    edges:       left 657, top 684, right 2344, bottom 2853
    head height: 1400 of 2169 px (64.55%, 29.05 mm)
    eye line:    1303 of 2169 px (60.07%, 27.03 mm)
    headroom:    216 of 2169 px (9.96%, 4.48 mm)
    resolution:  1224 dpi

    """)
}

test "a margin leaves a third of the spare height above the crown, if that's more" with scenarios {
  expect_crop(
    "{photo} --print 50x70mm --head-height 31mm-36mm --margin 1mm",
    """
      crop:        2185x3059+408+347
      edges:       left 408, top 347, right 2593, bottom 3406
      head height: 1400 of 3059 px (45.77%, 32.04 mm)
      eye line:    1856 of 3059 px (60.67%, 42.47 mm)
      resolution:  1109 dpi

      """,
  )
}

test "with no headroom given, the margin is left above the crown" with scenarios {
  expect_crop(
    "{photo} {high_eye_line_rules} --margin 0.5mm",
    """
      crop:        1505x1935+748+878
      edges:       left 748, top 878, right 2253, bottom 2813
      head height: 1400 of 1935 px (72.35%, 32.56 mm)
      eye line:    1263 of 1935 px (65.27%, 29.37 mm)
      resolution:  1092 dpi

      """,
  )
}

test "if the margin doesn't fit above the crown, the most room is left and shown" with scenarios {
  expect_crop(
    "{high_head_photo} {high_eye_line_rules} --margin 0.5mm",
    """
      crop:        1505x1935+748+0
      edges:       left 748, top 0, right 2253, bottom 1935
      head height: 1400 of 1935 px (72.35%, 32.56 mm)
      eye line:    1275 of 1935 px (65.89%, 29.65 mm)
      headroom:    10 of 1935 px (0.52%, 0.23 mm)
      resolution:  1092 dpi

      """,
  )
}

// Conflicts.

test "an impossible job is explained, and exits with 1" with scenarios {
  expect_no_crop(passport.replace("3000x4000", "3000x2299").replace("50%-70%", "0-1"), """
    No crop is possible.

    These requirements can't be met together:
      inside the image: it is 3000x2299 px
      whole head: its box is 1000x1400+1000+900

    """)
}

test "one exact length can be impossible by itself" with scenarios {
  expect_no_crop(
    "{photo} --print 35x45mm --head-height 34mm",
    """
      No crop is possible.

      This requirement can't be met:
        head height: 34mm for a 1400 px head needs a height between 1852 and 1853 px, which isn't whole

      """,
  )
}

test "a photo with too little headroom is explained" with scenarios {
  arguments = "--image 3000x4000 --head 1000x1400+1000+110 --eyes 1500,760 {metric_rules} "
    + "--headroom 3mm-5.50mm"
  expect_no_crop(arguments, """
    No crop is possible.

    These requirements can't be met together:
      inside the image: it is 3000x4000 px
      head height: 32mm-36mm for a 1400 px head needs a crop 1750 to 1968 px tall
      headroom: 3mm-5.50mm of the crop's height must be above the crown (y = 110), in whole pixels

    """)
}

test "a photo with too few pixels is explained" with scenarios {
  expect_no_crop(
    "{small_photo} {metric_rules} --min-dpi 600",
    """
      No crop is possible.

      These requirements can't be met together:
        head height: 32mm-36mm for a 700 px head needs a crop 875 to 984 px tall
        resolution: 600 dpi needs a crop at least 1063 px tall

      """,
  )
}

test "a head that's cut off and too few pixels are separate conflicts" with scenarios {
  arguments = "--image 1200x1600 --head 500x700+350-5 --eyes 600,325 {metric_rules} --min-dpi 600"
  expect_no_crop(arguments, """
    No crop is possible.

    These requirements can't be met together:
      inside the image: it is 1200x1600 px
      whole head: its box is 500x700+350-5

    These requirements can't be met together:
      head height: 32mm-36mm for a 700 px head needs a crop 875 to 984 px tall
      resolution: 600 dpi needs a crop at least 1063 px tall

    Each of these 2 conflicts has to be resolved.

    """)
}

// Conflicts with a margin.

test "a conflict that's there without the margin reads as it would without it" with scenarios {
  expect_no_crop(
    "{small_photo} {metric_rules} --min-dpi 600 --margin 0.5mm",
    """
      No crop is possible.

      These requirements can't be met together:
        head height: 32mm-36mm for a 700 px head needs a crop 875 to 984 px tall
        resolution: 600 dpi needs a crop at least 1063 px tall

      """,
  )
}

test "a conflict that's only there with the margin names it" with scenarios {
  expect_no_crop(
    "{small_photo} {metric_rules} --min-dpi 550 --margin 0.5mm",
    """
      No crop is possible.

      These requirements can't be met together:
        head height: 32mm-36mm for a 700 px head needs a crop 875 to 984 px tall
        resolution: 550 dpi needs a crop at least 975 px tall
        margin: each measure must be at least 0.5mm inside both ends of its range, so a 700 px head needs a crop 888 to 969 px tall

      """,
  )
}

test "a headroom of 0-1 makes the margin above the crown a requirement" with scenarios {
  expect_no_crop(
    "{high_head_photo} {metric_rules} --headroom 0-1 --margin 0.3mm",
    """
      No crop is possible.

      These requirements can't be met together:
        inside the image: it is 3000x4000 px
        head height: 32mm-36mm for a 1400 px head needs a crop 1750 to 1968 px tall
        headroom: 0-1 of the crop's height must be above the crown (y = 10), in whole pixels
        margin: each measure must be at least 0.3mm inside both ends of its range, so a 1400 px head needs a crop 1765 to 1950 px tall

      """,
  )
}

// How a conflict repeats what was typed.

test "a conflict repeats the head height as it was typed" with scenarios {
  expect_no_crop(
    "{short_photo} --ratio 1:1 --head-height 50.125%-42/70",
    """
      No crop is possible.

      These requirements can't be met together:
        inside the image: it is 3000x2000 px
        head height: 50.125%-42/70 for a 1400 px head needs a crop 2334 to 2793 px tall

      """,
  )
}

test "a conflict repeats the head height in any notation" with scenarios {
  with_tool(() => {
    for range in ["50.125%-60%", "31/70-35/70", "50%-50%", "50%", ".5-00.600"] {
      expect run_command("{short_photo} --ratio 1:1 --head-height {range}").stdout
        .contains("head height: {range} for a")
    }
  })
}

test "a conflict keeps decimals and their trailing zeros" with scenarios {
  arguments = "--image 3000x4000 --head 1000x1400+1000+10 --eyes 1500,500 --ratio 35:45 "
    + "--head-height 0.7-80.0% --eye-line 0.50-0.7"
  expect_no_crop(arguments, """
    No crop is possible.

    These requirements can't be met together:
      inside the image: it is 3000x4000 px, with 500 px above the eyes and 3500 below
      head height: 0.7-80.0% for a 1400 px head needs a crop 1750 to 2000 px tall
      eye line: 0.50-0.7 of the crop's height must be below the eyes, in whole pixels

    """)
}

test "a conflict repeats the margin as it was typed" with scenarios {
  expect_no_crop(
    "{small_photo} {metric_rules} --min-dpi 550 --margin 1.125%",
    """
      No crop is possible.

      These requirements can't be met together:
        head height: 32mm-36mm for a 700 px head needs a crop 875 to 984 px tall
        resolution: 550 dpi needs a crop at least 975 px tall
        margin: each measure must be at least 1.125% inside both ends of its range, so a 700 px head needs a crop 888 to 969 px tall

      """,
  )
}
