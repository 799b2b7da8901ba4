must only panic explicitly

import cli
import io
import ./bounds { GivenRange, GivenMargin }
import ./conflicts
import ./geometry { Dimensions, Point, Rect }
import ./margins { Margin }
import ./prints { Dpi, Print }
import ./ratios { Ratio }
import ./report
import ./requirements { Job, Measure, QuotedRange, all_requirements, can_be_met }
import ./solver

// Finds the largest whole-pixel crop of a portrait that meets a print's requirements, or says which
// of them make it impossible. Positions are pixels from the image's top left corner. Your numbers
// are never rounded, so a very long one is refused. Exits with 0 for a crop, 1 if there's none, 2
// for a mistake in the options, and 3 if the answer can't be written.
data Options {
  image: Dimensions,        // the image's size, such as 3000x4000
  head: Rect,               // the box around the head, crown to chin, such as 1000x1400+1000+900
  eyes: Point,              // the point midway between the eyes, such as 1500,1550
  print: Print?,            // the print's size, such as 35x45mm or 2x2in
  ratio: Ratio?,            // or else just its width to its height, such as 35:45
  head_height: GivenRange,  // crown to chin, over the crop's height, such as 70%-80% or 32mm-36mm
  eye_line: GivenRange?,    // bottom edge to eyes, over the crop's height, such as 0.5-0.7
  headroom: GivenRange?,    // top edge to crown, over the crop's height, such as 5%-12% or 3mm-5mm
  min_dpi: Dpi?,            // the fewest pixels to an inch of the print, such as 600
  margin: GivenMargin?,     // how far to stay inside both ends of each range, such as 1% or 0.5mm
}
  where head.has(eyes), "--eyes must be inside the --head box",
    (print is none) != (ratio is none), "exactly one of --print and --ratio is needed",
    min_dpi is none or print is not none, "--min-dpi needs --print"

Options is cli.Cli {
  image as "--image WxH",
  head as "--head WxH+LEFT+TOP",
  eyes as "--eyes X,Y",
  print as "--print SIZE",
  ratio as "--ratio W:H",
  head_height as "--head-height LOW-HIGH",
  eye_line as "--eye-line LOW-HIGH",
  headroom as "--headroom LOW-HIGH",
  min_dpi as "--min-dpi N",
  margin as "--margin M"
}

spec fn is_job_of(job: Job, options: Options) -> Bool {
  (job.image, job.head, job.eyes) == (options.image, options.head, options.eyes)
    and (job.print, job.min_dpi) == (options.print, options.min_dpi)
    and (if options.ratio is some(ratio) { job.ratio == ratio })
    and (if options.print is some(print) {
      (job.ratio.width, job.ratio.height) == (print.width, print.height)
    })
    and is_range_of(job.head_height, options.head_height, options.print)
    and is_range_of(job.eye_line, options.eye_line, options.print)
    and is_range_of(job.headroom, options.headroom, options.print)
    and is_margin_of(job.margin, options.margin, options.print)
}

spec fn is_margin_of(margin: Margin?, given: GivenMargin?, print: Print?) -> Bool {
  typed = given else return margin is none
  margin is some(it) and it.text == typed.text and typed.end.comes_to(it.share, print)
}

spec fn is_range_of(range: QuotedRange?, given: GivenRange?, print: Print?) -> Bool {
  typed = given else return range is none
  range is some(it) and typed is :bounds(bounds) and bounds.comes_to(it, print)
}

spec fn ranges_make_sense(options: Options) -> Bool {
  makes_sense(options.head_height, options.print)
    and makes_sense(options.eye_line, options.print)
    and makes_sense(options.headroom, options.print)
}

spec fn makes_sense(given: GivenRange?, print: Print?) -> Bool {
  typed = given else return true
  typed is :bounds(bounds) and bounds.makes_sense_on(print)
}

spec fn margin_makes_sense(options: Options) -> Bool {
  typed = options.margin else return true
  typed.on(options.print) returns margin
    and can_take(options.head_height, margin, options.print)
    and can_take(options.eye_line, margin, options.print)
    and can_take(options.headroom, margin, options.print)
}

spec fn can_take(given: GivenRange?, margin: Margin, print: Print?) -> Bool {
  typed = given else return true
  typed.on(print) returns range
    and margin.fits_twice_in(range.shares)
    and margin.combines_with(range.shares)
}

fn Options.job(self) -> Job {
  claim succeeds == (ranges_make_sense(self) and margin_makes_sense(self))
  claim if succeeds { is_job_of(result, self) }

  job = Job {
    image: @image,
    head: @head,
    eyes: @eyes,
    ratio: @ratio else @print?.ratio() else panic("one of the two is given"),
    head_height: @range(:head_height, @head_height),
    eye_line: @eye_line.map(given => @range(:eye_line, given)),
    headroom: @headroom.map(given => @range(:headroom, given)),
    print: @print,
    min_dpi: @min_dpi,
  }

  typed = @margin else return job
  margin = typed.on(@print) catch e { fail mistake("--margin {e.message}") }
  for measure in Measure.all {
    range = job.range_of(measure) else continue
    _ = margin.narrow(range) catch e { fail mistake("--margin {e.message} {option_name(measure)}") }
  }

  // allow(slow-guard): it runs once, and its only loop finds a greatest common divisor.
  Job { ..job, margin }
}

fn Options.range(self, measure: Measure, given: GivenRange) -> QuotedRange {
  given.on(@print) catch e { fail mistake("{option_name(measure)} {e.message}") }
}

table option_name(measure: Measure) -> LogLine {
  :head_height => "--head-height"
  :eye_line    => "--eye-line"
  :headroom    => "--headroom"
}

fn mistake(message: LogLine) -> cli.Error { cli.invalid("portrait-crop", message) }

fn main() -> u8 {
  // The options are always read, and the answer is for them.
  claim cli.read<Options>(_, _, _, _, _) called
  claim before answer(job) {
    any cli.read<Options>(_, _, _, _, _) returned options { is_job_of(job, options) }
  }

  // Once they're read, that answer is written unless a range or the margin makes no sense, and
  // nothing else is.
  claim after cli.read<Options>(_, _, _, _, _) returned options {
    if ranges_make_sense(options) and margin_makes_sense(options) { io.write_stdout called }
  }

  claim before io.write_stdout(bytes) {
    last answer(_) returned given and bytes == given.text.bytes
  }

  claim io.write_stdout.calls.size <= 1
  claim never uses Stdout except [io.write_stdout, cli.read, cli.report]

  // It gives the exit code too, unless it was lost.
  claim not io.write_stdout returned _
    or last answer(_) returned given and result == given.exit_code
  claim if io.write_stdout failed _ { result == 3 }

  options = cli.read<Options>("portrait-crop", reject_repeats: true) catch e {
    return cli.report(e)
  }

  job = options.job() catch e { return cli.report(e) }
  Answer { exit_code, text } = answer(job)
  io.write_stdout(text) catch e {
    return io.report(3, "portrait-crop: the output was lost: {e}")
  }

  exit_code
}

data Answer { exit_code: u8, text: Text }

fn answer(job: Job) -> Answer {
  claim result.exit_code == if can_be_met(job, all_requirements) { 0 } else { 1 }
  claim if solver.largest_crop(job) returns some(crop) {
    result.text == report.crop_text(job, crop)
  }

  claim if result.exit_code == 1 and conflicts.find(job) returns found {
    found.size > 0 and result.text == report.conflicts_text(job, found)
  }

  if solver.largest_crop(job) is some(crop) {
    Answer { exit_code: 0, text: report.crop_text(job, crop) }
  } else {
    Answer { exit_code: 1, text: report.conflicts_text(job, conflicts.find(job)) }
  }
}
