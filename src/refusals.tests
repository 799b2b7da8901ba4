// Mistakes in the options, and how the whole command refuses each.
import random
import server/scenarios { CommandResult, run_command }
import ./bounds { GivenMargin, GivenRange }
import ./command_lines { office_passport, passport, photo, printed_passport, square_passport }
import ./geometry { Dimensions }
import ./main { with_tool }
import ./prints { Print }

const own_unit = "each end needs its own unit, as in 32mm-36mm or 3mm-10%"
const no_unit = "has a length at one end and a bare number at the other: " + own_unit

fn refusal(message: Str) -> CommandResult {
  CommandResult { exit_code: 2, stderr: "portrait-crop: {message} (see --help)\n" }
}

// The photo and the print.

test "a mistake in the options is named, and exits with 2" with scenarios {
  with_tool(() => {
    expect run_command("") == refusal("--image is needed")
    expect run_command("{passport} --ratio 1:1") == refusal("--ratio was given twice")
    expect run_command(passport.replace("1500,1550", "1500,899"))
      == refusal("--eyes must be inside the --head box")
    expect run_command(passport.replace("3000x4000", "3000x0"))
      == refusal("--image {Dimensions.misfit}")
    expect run_command(passport.replace("70%-80%", "70-80"))
      == refusal("--head-height {GivenRange.misfit}")
  })
}

test "eyes outside the head are refused, even with no eye line" with scenarios {
  with_tool(() => {
    expect run_command(
      "{photo.replace("1500,1550", "1500,899")} --ratio 35:45 --head-height 70%-80%"
    ) == refusal("--eyes must be inside the --head box")
  })
}

test "exactly one of a print and a ratio is needed" with scenarios {
  with_tool(() => {
    needed = refusal("exactly one of --print and --ratio is needed")
    expect run_command("{passport} --print 35x45mm") == needed
    expect run_command(passport.replace("--ratio 35:45 ", "")) == needed
    expect run_command(printed_passport.replace("35x45mm", "35x0mm"))
      == refusal("--print {Print.misfit}")
  })
}

test "a resolution needs a print, and is a whole number from 1 to 999999" with scenarios {
  with_tool(() => {
    expect run_command("{passport} --min-dpi 600") == refusal("--min-dpi needs --print")
    expect run_command("{printed_passport} --min-dpi 1").exit_code == 0
    expect run_command("{printed_passport} --min-dpi 999999").exit_code == 1
    for dpi in ["0", "-1", "1000000", "600.5", "600dpi"] {
      run = run_command("{printed_passport} --min-dpi {dpi}")
      expect run.exit_code == 2 and run.stderr.starts_with("portrait-crop: --min-dpi ")
    }
  })
}

test "a number that's too long is refused with the limit that it broke" with scenarios {
  with_tool(() => {
    percentage = run_command(passport.replace("70%-80%", "1.11111111111111111%-80%"))
    expect percentage.exit_code == 2 and percentage.stderr.contains("16 places in a percentage")

    ratio = run_command(passport.replace("35:45", "123456789012:1.1234567"))
    expect ratio.exit_code == 2 and ratio.stderr.contains("once both sides have as many places")
  })
}

// Ranges.

test "a range that makes no sense on the print is refused by name" with scenarios {
  name = each("--head-height", "--eye-line", "--headroom")
  start = if name == "--head-height" {
    "{photo} {name}"
  } else {
    "{photo} --head-height 0-1 {name}"
  }

  with_tool(() => {
    expect run_command("{start} 32mm-36mm --ratio 35:45")
      == refusal("{name} has a length, so it needs --print")
    expect run_command("{start} 32mm-2in --print 35x45mm")
      == refusal("{name} has a length that's more than the print's height")
    expect run_command("{start} 32mm-70% --print 35x45mm")
      == refusal("{name} falls: its LOW is above its HIGH")
    expect run_command("{start} 32.00000mm --print 35x45mm")
      == refusal("{name} {GivenRange.misfit}")
  })
}

test "a range with a forgotten unit is refused by name" with scenarios {
  with_tool(() => {
    for range in ["0.1in-0.4", "0.1-0.4in", "1/8-0.4in", "3mm-1"] {
      expect run_command("{square_passport} --headroom {range}") == refusal("--headroom {no_unit}")
    }

    for range in ["32-36mm", "1-1.375in"] {
      expect run_command("{photo} --print 2x2in --head-height {range}")
        == refusal("--head-height {no_unit}")
    }
  })
}

test "a forgotten unit with no print asks for both" with scenarios {
  with_tool(() => {
    expect run_command("{photo} --ratio 35:45 --head-height 32-36mm")
      == refusal("--head-height has a length, so it needs --print, and {own_unit}")
  })
}

type EndKind = length | percentage | zero | bare

// Draws a number above 0, which may be above 1 too, or have more digits than can be read.
fn draw_decimal(edit rng: random.Rng) -> Text {
  digits = "{1 + rng.below(99)}" + "0".repeat(if rng.below(8) == 0 { 20 } else { 0 })
  rng.choice(["1", digits, "0{digits}.", ".{digits}", "0.0{digits}", "1.{digits}"])
    else panic("there are choices")
}

fn draw_end(kind: EndKind, edit rng: random.Rng) -> Text {
  number = draw_decimal(edit rng)
  spellings: List<Text> = match kind {
    :length => ["{number}mm", "{number}in", "0mm"]
    :percentage => ["{number}%", "0%", "100%"]
    :zero => ["0", "00", "0.", ".0", "0.000", "0/{number}", "0.0/{number}"]
    :bare => [number, "{number}/{draw_decimal(edit rng)}"]
  }

  rng.choice(spellings) else panic("there are choices")
}

test "a drawn range lacks a unit just when a length is beside a bare number" with scenarios {
  name = each("--head-height", "--eye-line", "--headroom")
  start = if name == "--head-height" { "{photo}" } else { "{photo} --head-height 0-1" }
  with_tool(() => {
    var rng = random.new(6)
    for _ in 0..40 {
      for low in EndKind.all {
        for high in EndKind.all {
          shape = rng.choice(["--print 2x2in", "--print 35x45mm", "--ratio 1:1"])
            else panic("there are choices")
          range = "{draw_end(low, edit rng)}-{draw_end(high, edit rng)}"
          run = run_command("{start} {shape} {name} {range}")
          if (low, high) is not (:length, :bare) | (:bare, :length) {
            expect not run.stderr.contains(own_unit)
          } else if shape.starts_with("--print") {
            expect run == refusal("{name} {no_unit}")
          } else {
            expect run == refusal("{name} has a length, so it needs --print, and {own_unit}")
          }
        }
      }
    }
  })
}

// Margins.

test "a margin that's malformed, or makes no sense on the print, is refused" with scenarios {
  with_tool(() => {
    for margin in ["-1%", "1%-2%", "2", "1cm", "1/0", "%", "0.123456in"] {
      expect run_command("{office_passport} --margin {margin}")
        == refusal("--margin {GivenMargin.misfit}")
    }

    expect run_command(
      "{photo} --ratio 35:45 --head-height 70%-80% --margin {each("0.5mm", "0in")}"
    ) == refusal("--margin has a length, so it needs --print")
    expect run_command("{office_passport} --margin 2in")
      == refusal("--margin has a length that's more than the print's height")
    expect run_command("{passport} --margin 1% --margin 1%") == refusal("--margin was given twice")
  })
}

test "a margin that's more than half as wide as any range is refused" with scenarios {
  too_wide = "--margin is more than half as wide as"
  with_tool(() => {
    expect run_command("{office_passport} --margin 1.01mm") == refusal("{too_wide} --headroom")
    expect run_command("{passport} --margin 5.01%") == refusal("{too_wide} --head-height")
    expect run_command("{passport.replace("50%-70%", "60%")} --margin 0.0001")
      == refusal("{too_wide} --eye-line")
  })
}

test "a margin that's too long to combine with a range is refused, and 0 never is" with scenarios {
  arguments = passport.replace("50%", "0.499999999999999999")
  with_tool(() => {
    expect run_command("{arguments} --margin 1/300")
      == refusal("--margin needs a denominator above 10^18 to be combined exactly with --eye-line")
    expect run_command("{arguments} --margin 0/300") == run_command(arguments)
  })
}
