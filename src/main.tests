// These tests run the real main on a simulated machine.
import random
import server/scenarios { CommandResult, run_command }
import ./draws
import ./model
import ./requirements { Requirement }
import ./samples
import ./transcript

// Photos.
const photo = "--image {samples.passport.image} --head {samples.passport.head} "
  + "--eyes {samples.passport.eyes}"

const small_photo = "--image 1200x1600 --head 500x700+350+300 --eyes 600,630"
const short_photo = "--image 3000x2000 --head 1000x1400+1000+300 --eyes 1500,950"
const high_head_photo = "--image 3000x4000 --head 1000x1400+1000+10 --eyes 1500,660"

// Sets of rules.
const metric_rules = "--print 35x45mm --head-height 32mm-36mm"
const high_eye_line_rules = "{metric_rules} --eye-line 60%-75%"

// Whole jobs.
const passport = "{photo} --ratio 35:45 --head-height 70%-80% --eye-line 50%-70%"
const printed_passport = passport.replace("--ratio 35:45", "--print 35x45mm")
const office_passport = "{photo} {metric_rules} --headroom 3mm-5mm"
const square_passport = "{photo} --print 2x2in --head-height 1in-1.375in"

const own_unit = "each end needs its own unit, as in 32mm-36mm or 3mm-10%"
const no_unit = "has a length at one end and a bare number at the other: " + own_unit

fn with_tool(scene: fn()) { scenarios.run(main, autostart: false, scene) }

fn expect_crop(arguments: Str, stdout: Str) {
  with_tool(() => { expect run_command(arguments) == CommandResult { stdout } })
}

fn expect_no_crop(arguments: Str, stdout: Str) {
  with_tool(() => {
    expect run_command(arguments) == CommandResult { exit_code: 1, stdout }
  })
}

fn refusal(message: Str) -> CommandResult {
  CommandResult { exit_code: 2, stderr: "portrait-crop: {message} (see --help)\n" }
}

test "a crop is printed" with scenarios {
  expect_crop(passport, """
    crop:        1554x1998+723+751
    edges:       left 723, top 751, right 2277, bottom 2749
    head height: 1400 of 1998 px (70.07%)
    eye line:    1199 of 1998 px (60.01%)

    """)
}

test "with no eye line, a third of the spare height goes above the crown" with scenarios {
  arguments = "--image 4000x6000 --head 1000x1400+1500+900 --eyes 2000,1550 --ratio 50:70 "
    + "--head-height 31/70-36/70"
  expect_crop(arguments, """
    crop:        2255x3157+873+314
    edges:       left 873, top 314, right 3128, bottom 3471
    head height: 1400 of 3157 px (44.35%)
    eye line:    1921 of 3157 px (60.85%)

    """)
}

test "an impossible job is explained, and exits with 1" with scenarios {
  expect_no_crop(passport.replace("3000x4000", "3000x2299").replace("50%-70%", "0-1"), """
    No crop is possible.

    These requirements can't be met together:
      inside the image: it is 3000x2299 px
      whole head: its box is 1000x1400+1000+900

    """)
}

test "a mistake in the options is named, and exits with 2" with scenarios {
  with_tool(() => {
    expect run_command("") == refusal("--image is needed")
    expect run_command("{passport} --ratio 1:1") == refusal("--ratio was given twice")
    expect run_command(passport.replace("1500,1550", "1500,899"))
      == refusal("--eyes must be inside the --head box")
    expect run_command(passport.replace("3000x4000", "3000x0"))
      == refusal("--image {Dimensions.misfit}")
    expect run_command(passport.replace("70%-80%", "70-80"))
      == refusal("--head-height {GivenRange.misfit}")
  })
}

test "a print gives the ratio, the printed lengths and the resolution" with scenarios {
  expect_crop(printed_passport, """
    crop:        1554x1998+723+751
    edges:       left 723, top 751, right 2277, bottom 2749
    head height: 1400 of 1998 px (70.07%, 31.53 mm)
    eye line:    1199 of 1998 px (60.01%, 27 mm)
    resolution:  1127 dpi

    """)
}

test "exactly one of a print and a ratio is needed" with scenarios {
  with_tool(() => {
    needed = refusal("exactly one of --print and --ratio is needed")
    expect run_command("{passport} --print 35x45mm") == needed
    expect run_command(passport.replace("--ratio 35:45 ", "")) == needed
    expect run_command(printed_passport.replace("35x45mm", "35x0mm"))
      == refusal("--print {Print.misfit}")
  })
}

test "a range's ends can be lengths, in either unit" with scenarios {
  arguments =
    "{photo} --print 2x2in --head-height 1.1in-35mm --eye-line 1.125in-1.375in --min-dpi 300"
  expect_crop(arguments, """
    crop:        2545x2545+228+596
    edges:       left 228, top 596, right 2773, bottom 3141
    head height: 1400 of 2545 px (55.01%, 1.1 in)
    eye line:    1591 of 2545 px (62.51%, 1.25 in)
    resolution:  1272 dpi

    """)
}

test "a range that makes no sense on the print is refused by name" with scenarios {
  name = each("--head-height", "--eye-line", "--headroom")
  start = if name == "--head-height" {
    "{photo} {name}"
  } else {
    "{photo} --head-height 0-1 {name}"
  }

  with_tool(() => {
    expect run_command("{start} 32mm-36mm --ratio 35:45")
      == refusal("{name} has a length, so it needs --print")
    expect run_command("{start} 32mm-2in --print 35x45mm")
      == refusal("{name} has a length that's more than the print's height")
    expect run_command("{start} 32mm-70% --print 35x45mm")
      == refusal("{name} falls: its LOW is above its HIGH")
    expect run_command("{start} 32.00000mm --print 35x45mm")
      == refusal("{name} {GivenRange.misfit}")
  })
}

test "a range with a forgotten unit is refused by name" with scenarios {
  with_tool(() => {
    for range in ["0.1in-0.4", "0.1-0.4in", "1/8-0.4in", "3mm-1"] {
      expect run_command("{square_passport} --headroom {range}") == refusal("--headroom {no_unit}")
    }

    for range in ["32-36mm", "1-1.375in"] {
      expect run_command("{photo} --print 2x2in --head-height {range}")
        == refusal("--head-height {no_unit}")
    }
  })
}

type EndKind = length | percentage | zero | bare

// Draws a number above 0, which may be above 1 too, or have more digits than can be read.
fn draw_decimal(edit rng: random.Rng) -> Text {
  digits = "{1 + rng.below(99)}" + "0".repeat(if rng.below(8) == 0 { 20 } else { 0 })
  rng.choice(["1", digits, "0{digits}.", ".{digits}", "0.0{digits}", "1.{digits}"])
    else panic("there are choices")
}

fn draw_end(kind: EndKind, edit rng: random.Rng) -> Text {
  number = draw_decimal(edit rng)
  spellings: List<Text> = match kind {
    :length => ["{number}mm", "{number}in", "0mm"]
    :percentage => ["{number}%", "0%", "100%"]
    :zero => ["0", "00", "0.", ".0", "0.000", "0/{number}", "0.0/{number}"]
    :bare => [number, "{number}/{draw_decimal(edit rng)}"]
  }

  rng.choice(spellings) else panic("there are choices")
}

test "a drawn range lacks a unit just when a length is beside a bare number" with scenarios {
  name = each("--head-height", "--eye-line", "--headroom")
  start = if name == "--head-height" { "{photo}" } else { "{photo} --head-height 0-1" }
  with_tool(() => {
    var rng = random.new(6)
    for _ in 0..40 {
      for low in EndKind.all {
        for high in EndKind.all {
          shape = rng.choice(["--print 2x2in", "--print 35x45mm", "--ratio 1:1"])
            else panic("there are choices")
          range = "{draw_end(low, edit rng)}-{draw_end(high, edit rng)}"
          run = run_command("{start} {shape} {name} {range}")
          if (low, high) is not (:length, :bare) | (:bare, :length) {
            expect not run.stderr.contains(own_unit)
          } else if shape.starts_with("--print") {
            expect run == refusal("{name} {no_unit}")
          } else {
            expect run == refusal("{name} has a length, so it needs --print, and {own_unit}")
          }
        }
      }
    }
  })
}

test "0 needs no unit" with scenarios {
  expect_crop(
    "{square_passport} --headroom 0-0.4in",
    """
      crop:        2800x2800+100+620
      edges:       left 100, top 620, right 2900, bottom 3420
      head height: 1400 of 2800 px (50%, 1 in)
      eye line:    1870 of 2800 px (66.79%, 1.336 in)
      headroom:    280 of 2800 px (10%, 0.2 in)
      resolution:  1400 dpi

      """,
  )
}

test "a passport's rules are taken as they're written" with scenarios {
  expect_crop(
    "{office_passport} --min-dpi 600",
    """
      crop:        1526x1962+737+726
      edges:       left 737, top 726, right 2263, bottom 2688
      head height: 1400 of 1962 px (71.36%, 32.11 mm)
      eye line:    1138 of 1962 px (58%, 26.1 mm)
      headroom:    174 of 1962 px (8.87%, 3.99 mm)
      resolution:  1107 dpi

      """,
  )
}

test "the headroom can keep the eye line from the middle of its range" with scenarios {
  arguments =
    "{photo} --print 35x45mm --head-height 29mm-34mm --eye-line 26mm-28mm --headroom 3mm-10%"
  expect_crop(arguments, """
    crop:        1687x2169+657+684
    edges:       left 657, top 684, right 2344, bottom 2853
    head height: 1400 of 2169 px (64.55%, 29.05 mm)
    eye line:    1303 of 2169 px (60.07%, 27.03 mm)
    headroom:    216 of 2169 px (9.96%, 4.48 mm)
    resolution:  1224 dpi

    """)
}

test "the eye line and the headroom together can limit the size" with scenarios {
  expect_crop(
    "{photo} --ratio 1:1 --head-height 50%-69% --eye-line 56%-58% --headroom 5%-12%",
    """
      crop:        2164x2164+418+641
      edges:       left 418, top 641, right 2582, bottom 2805
      head height: 1400 of 2164 px (64.7%)
      eye line:    1255 of 2164 px (57.99%)
      headroom:    259 of 2164 px (11.97%)

      """,
  )
}

test "a photo with too little headroom is explained" with scenarios {
  arguments = "--image 3000x4000 --head 1000x1400+1000+110 --eyes 1500,760 {metric_rules} "
    + "--headroom 3mm-5.50mm"
  expect_no_crop(arguments, """
    No crop is possible.

    These requirements can't be met together:
      inside the image: it is 3000x4000 px
      head height: 32mm-36mm for a 1400 px head needs a crop 1750 to 1968 px tall
      headroom: 3mm-5.50mm of the crop's height must be above the crown (y = 110), in whole pixels

    """)
}

test "a photo with too few pixels is explained" with scenarios {
  expect_no_crop(
    "{small_photo} {metric_rules} --min-dpi 600",
    """
      No crop is possible.

      These requirements can't be met together:
        head height: 32mm-36mm for a 700 px head needs a crop 875 to 984 px tall
        resolution: 600 dpi needs a crop at least 1063 px tall

      """,
  )
}

test "a resolution needs a print, and is a whole number from 1 to 999999" with scenarios {
  with_tool(() => {
    expect run_command("{passport} --min-dpi 600") == refusal("--min-dpi needs --print")
    expect run_command("{printed_passport} --min-dpi 1").exit_code == 0
    expect run_command("{printed_passport} --min-dpi 999999").exit_code == 1
    for dpi in ["0", "-1", "1000000", "600.5", "600dpi"] {
      run = run_command("{printed_passport} --min-dpi {dpi}")
      expect run.exit_code == 2 and run.stderr.starts_with("portrait-crop: --min-dpi ")
    }
  })
}

test "a number that's too long is refused with the limit that it broke" with scenarios {
  with_tool(() => {
    percentage = run_command(passport.replace("70%-80%", "1.11111111111111111%-80%"))
    expect percentage.exit_code == 2 and percentage.stderr.contains("16 places in a percentage")

    ratio = run_command(passport.replace("35:45", "123456789012:1.1234567"))
    expect ratio.exit_code == 2 and ratio.stderr.contains("once both sides have as many places")
  })
}

test "a margin keeps a passport's head off its low limit" with scenarios {
  expect_crop(
    "{office_passport} --min-dpi 600 --margin 0.5mm",
    """
      crop:        1505x1935+748+728
      edges:       left 748, top 728, right 2253, bottom 2663
      head height: 1400 of 1935 px (72.35%, 32.56 mm)
      eye line:    1113 of 1935 px (57.52%, 25.88 mm)
      headroom:    172 of 1935 px (8.89%, 4 mm)
      resolution:  1092 dpi

      """,
  )
}

test "a margin can be a percentage" with scenarios {
  expect_crop(
    "{passport} --margin 1%",
    """
      crop:        1533x1971+734+762
      edges:       left 734, top 762, right 2267, bottom 2733
      head height: 1400 of 1971 px (71.03%)
      eye line:    1183 of 1971 px (60.02%)

      """,
  )
}

test "a margin can be in another unit than its ranges" with scenarios {
  arguments = "--image 3000x4000 --head 1000x1400+1000+200 --eyes 1500,850 --print 2x2in "
    + "--head-height 1in-1.375in --eye-line 1.125in-1.375in --margin 1mm"
  expect_crop(arguments, """
    crop:        2558x2558+221+0
    edges:       left 221, top 0, right 2779, bottom 2558
    head height: 1400 of 2558 px (54.73%, 1.095 in)
    eye line:    1708 of 2558 px (66.77%, 1.335 in)
    resolution:  1279 dpi

    """)
}

test "a margin can be exactly half as wide as a range" with scenarios {
  expect_crop(
    "{office_passport} --margin 1mm",
    """
      crop:        1470x1890+765+732
      edges:       left 765, top 732, right 2235, bottom 2622
      head height: 1400 of 1890 px (74.07%, 33.33 mm)
      eye line:    1072 of 1890 px (56.72%, 25.52 mm)
      headroom:    168 of 1890 px (8.89%, 4 mm)
      resolution:  1066 dpi

      """,
  )
}

test "a margin applies to all three ranges" with scenarios {
  arguments = "{photo} --ratio 1:1 --head-height 50%-69% --eye-line 56%-58% --headroom 5%-12% "
    + "--margin 0.005"
  expect_crop(arguments, """
    crop:        2096x2096+452+659
    edges:       left 452, top 659, right 2548, bottom 2755
    head height: 1400 of 2096 px (66.79%)
    eye line:    1205 of 2096 px (57.49%)
    headroom:    241 of 2096 px (11.5%)

    """)
}

test "with no headroom given, the margin is left above the crown" with scenarios {
  expect_crop(
    "{photo} {high_eye_line_rules} --margin 0.5mm",
    """
      crop:        1505x1935+748+878
      edges:       left 748, top 878, right 2253, bottom 2813
      head height: 1400 of 1935 px (72.35%, 32.56 mm)
      eye line:    1263 of 1935 px (65.27%, 29.37 mm)
      resolution:  1092 dpi

      """,
  )
}

test "if the margin doesn't fit above the crown, the most room is left and shown" with scenarios {
  expect_crop(
    "{high_head_photo} {high_eye_line_rules} --margin 0.5mm",
    """
      crop:        1505x1935+748+0
      edges:       left 748, top 0, right 2253, bottom 1935
      head height: 1400 of 1935 px (72.35%, 32.56 mm)
      eye line:    1275 of 1935 px (65.89%, 29.65 mm)
      headroom:    10 of 1935 px (0.52%, 0.23 mm)
      resolution:  1092 dpi

      """,
  )
}

test "a conflict that's there without the margin reads as it would without it" with scenarios {
  expect_no_crop(
    "{small_photo} {metric_rules} --min-dpi 600 --margin 0.5mm",
    """
      No crop is possible.

      These requirements can't be met together:
        head height: 32mm-36mm for a 700 px head needs a crop 875 to 984 px tall
        resolution: 600 dpi needs a crop at least 1063 px tall

      """,
  )
}

test "a conflict that's only there with the margin names it" with scenarios {
  expect_no_crop(
    "{small_photo} {metric_rules} --min-dpi 550 --margin 0.5mm",
    """
      No crop is possible.

      These requirements can't be met together:
        head height: 32mm-36mm for a 700 px head needs a crop 875 to 984 px tall
        resolution: 550 dpi needs a crop at least 975 px tall
        margin: each measure must be at least 0.5mm inside both ends of its range, so a 700 px head needs a crop 888 to 969 px tall

      """,
  )
}

test "a conflict repeats the head height as it was typed" with scenarios {
  expect_no_crop(
    "{short_photo} --ratio 1:1 --head-height 50.125%-42/70",
    """
      No crop is possible.

      These requirements can't be met together:
        inside the image: it is 3000x2000 px
        head height: 50.125%-42/70 for a 1400 px head needs a crop 2334 to 2793 px tall

      """,
  )
}

test "a conflict repeats the head height in any notation" with scenarios {
  with_tool(() => {
    for range in ["50.125%-60%", "31/70-35/70", "50%-50%", "50%", ".5-00.600"] {
      expect run_command("{short_photo} --ratio 1:1 --head-height {range}").stdout
        .contains("head height: {range} for a")
    }
  })
}

test "a conflict keeps decimals and their trailing zeros" with scenarios {
  arguments = "--image 3000x4000 --head 1000x1400+1000+10 --eyes 1500,500 --ratio 35:45 "
    + "--head-height 0.7-80.0% --eye-line 0.50-0.7"
  expect_no_crop(arguments, """
    No crop is possible.

    These requirements can't be met together:
      inside the image: it is 3000x4000 px, with 500 px above the eyes and 3500 below
      head height: 0.7-80.0% for a 1400 px head needs a crop 1750 to 2000 px tall
      eye line: 0.50-0.7 of the crop's height must be below the eyes, in whole pixels

    """)
}

test "a conflict repeats the margin as it was typed" with scenarios {
  expect_no_crop(
    "{small_photo} {metric_rules} --min-dpi 550 --margin 1.125%",
    """
      No crop is possible.

      These requirements can't be met together:
        head height: 32mm-36mm for a 700 px head needs a crop 875 to 984 px tall
        resolution: 550 dpi needs a crop at least 975 px tall
        margin: each measure must be at least 1.125% inside both ends of its range, so a 700 px head needs a crop 888 to 969 px tall

      """,
  )
}

test "a margin that's more than half as wide as any range is refused" with scenarios {
  too_wide = "--margin is more than half as wide as"
  with_tool(() => {
    expect run_command("{office_passport} --margin 1.01mm") == refusal("{too_wide} --headroom")
    expect run_command("{passport} --margin 5.01%") == refusal("{too_wide} --head-height")
    expect run_command("{passport.replace("50%-70%", "60%")} --margin 0.0001")
      == refusal("{too_wide} --eye-line")
  })
}

test "a margin that's malformed, or makes no sense on the print, is refused" with scenarios {
  with_tool(() => {
    for margin in ["-1%", "1%-2%", "2", "1cm", "1/0", "%", "0.123456in"] {
      expect run_command("{office_passport} --margin {margin}")
        == refusal("--margin {GivenMargin.misfit}")
    }

    expect run_command(
      "{photo} --ratio 35:45 --head-height 70%-80% --margin {each("0.5mm", "0in")}"
    ) == refusal("--margin has a length, so it needs --print")
    expect run_command("{office_passport} --margin 2in")
      == refusal("--margin has a length that's more than the print's height")
    expect run_command("{passport} --margin 1% --margin 1%") == refusal("--margin was given twice")
  })
}

test "a margin that's too long to combine with a range is refused, and 0 never is" with scenarios {
  arguments = passport.replace("50%", "0.499999999999999999")
  with_tool(() => {
    expect run_command("{arguments} --margin 1/300")
      == refusal("--margin needs a denominator above 10^18 to be combined exactly with --eye-line")
    expect run_command("{arguments} --margin 0/300") == run_command(arguments)
  })
}

test "a head near the image's side gets a crop that's off center" with scenarios {
  expect_crop(
    "--image 3000x4000 --head 1000x1400+100+900 --eyes 600,1550 {metric_rules}",
    """
      crop:        1526x1962+0+713
      edges:       left 0, top 713, right 1526, bottom 2675
      head height: 1400 of 1962 px (71.36%, 32.11 mm)
      eye line:    1125 of 1962 px (57.34%, 25.8 mm)
      resolution:  1107 dpi

      """,
  )
}

test "a bare range or margin is a share, whatever units the other options use" with scenarios {
  expect_crop(
    "{square_passport} --headroom 0.1-0.4 --margin 0.02",
    """
      crop:        2692x2692+154+227
      edges:       left 154, top 227, right 2846, bottom 2919
      head height: 1400 of 2692 px (52.01%, 1.04 in)
      eye line:    1369 of 2692 px (50.85%, 1.017 in)
      headroom:    673 of 2692 px (25%, 0.5 in)
      resolution:  1346 dpi

      """,
  )
}

test "a margin leaves a third of the spare height above the crown, if that's more" with scenarios {
  expect_crop(
    "{photo} --print 50x70mm --head-height 31mm-36mm --margin 1mm",
    """
      crop:        2185x3059+408+347
      edges:       left 408, top 347, right 2593, bottom 3406
      head height: 1400 of 3059 px (45.77%, 32.04 mm)
      eye line:    1856 of 3059 px (60.67%, 42.47 mm)
      resolution:  1109 dpi

      """,
  )
}

test "one exact length can be impossible by itself" with scenarios {
  expect_no_crop(
    "{photo} --print 35x45mm --head-height 34mm",
    """
      No crop is possible.

      This requirement can't be met:
        head height: 34mm for a 1400 px head needs a height between 1852 and 1853 px, which isn't whole

      """,
  )
}

test "a head that's cut off and too few pixels are separate conflicts" with scenarios {
  arguments = "--image 1200x1600 --head 500x700+350-5 --eyes 600,325 {metric_rules} --min-dpi 600"
  expect_no_crop(arguments, """
    No crop is possible.

    These requirements can't be met together:
      inside the image: it is 1200x1600 px
      whole head: its box is 500x700+350-5

    These requirements can't be met together:
      head height: 32mm-36mm for a 700 px head needs a crop 875 to 984 px tall
      resolution: 600 dpi needs a crop at least 1063 px tall

    Each of these 2 conflicts has to be resolved.

    """)
}

test "a headroom of 0-1 makes the margin above the crown a requirement" with scenarios {
  expect_no_crop(
    "{high_head_photo} {metric_rules} --headroom 0-1 --margin 0.3mm",
    """
      No crop is possible.

      These requirements can't be met together:
        inside the image: it is 3000x4000 px
        head height: 32mm-36mm for a 1400 px head needs a crop 1750 to 1968 px tall
        headroom: 0-1 of the crop's height must be above the crown (y = 10), in whole pixels
        margin: each measure must be at least 0.3mm inside both ends of its range, so a 1400 px head needs a crop 1765 to 1950 px tall

      """,
  )
}

test "a forgotten unit with no print asks for both" with scenarios {
  with_tool(() => {
    expect run_command("{photo} --ratio 35:45 --head-height 32-36mm")
      == refusal("--head-height has a length, so it needs --print, and {own_unit}")
  })
}

test "eyes outside the head are refused, even with no eye line" with scenarios {
  with_tool(() => {
    expect run_command(
      "{photo.replace("1500,1550", "1500,899")} --ratio 35:45 --head-height 70%-80%"
    ) == refusal("--eyes must be inside the --head box")
  })
}

test "drawn small jobs get the answer that trying every rectangle gives" with scenarios {
  rules = each(draws.Rules.all)
  with_tool(() => {
    var rng = random.new(4), solved = 0
    for _ in 0..400 {
      job = transcript.respelled(draws.small_job(rules, edit rng), edit rng)
      run = run_command(transcript.command_line(job, edit rng))
      if model.best_crop(job) is some(crop) {
        solved += 1
        expect run == CommandResult { stdout: transcript.crop_answer(job, crop) }
      } else {
        stdout = transcript.conflicts_answer(job, model.conflicts(job))
        expect run == CommandResult { exit_code: 1, stdout }
      }
    }

    expect 40 < solved < 360
  })
}

// These have too many rectangles to try, so the proved searches say what should be printed.
test "drawn photos, up to the largest size, have their answers printed exactly" with scenarios {
  rules = each(draws.Rules.all)
  with_tool(() => {
    var rng = random.new(5), solved = 0
    for _ in 0..400 {
      job = transcript.respelled(draws.photo_job(rules, edit rng), edit rng)
      run = run_command(transcript.command_line(job, edit rng))
      if solver.largest_crop(job) is some(crop) {
        solved += 1
        expect not Requirement.all.any(requirement => model.breaks(crop, job, requirement))
        expect run == CommandResult { stdout: transcript.crop_answer(job, crop) }
      } else {
        stdout = transcript.conflicts_answer(job, conflicts.find(job).map(set => set.list()))
        expect run == CommandResult { exit_code: 1, stdout }
      }
    }

    expect 40 < solved < 360
  })
}
