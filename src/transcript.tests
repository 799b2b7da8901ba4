// What a photographer types for a job, and what she should read. None of it calls the program's
// own readers or writers.
import random
import ./fractions { Fraction, Range }
import ./geometry { Rect }
import ./margins { Margin }
import ./model
import ./prints { Print, Unit }
import ./requirements { Job, QuotedRange, Requirement }

// Draws other ways to type a job's ranges and margin, which have the same values.
pub fn respelled(job: Job, edit rng: random.Rng) -> Job {
  Job {
    ..job,
    head_height: respelled_range(job.head_height, job.print, edit rng),
    eye_line: job.eye_line.map(range => respelled_range(range, job.print, edit rng)),
    headroom: job.headroom.map(range => respelled_range(range, job.print, edit rng)),
    margin: job.margin.map(margin => respelled_margin(margin, job.print, edit rng)),
  }
}

// Writes a job's options, in a drawn order.
pub fn command_line(job: Job, edit rng: random.Rng) -> Text {
  places = rng.below(3)
  var options: List<Text> = [
    "--image {job.image.width}x{job.image.height}",
    "--head {box_text(job.head)}",
    "--eyes {job.eyes.x},{job.eyes.y}",
    if job.print is some(print) {
      "--print {decimal(print.width, 6)}x{decimal(print.height, 6)}{symbol(print.unit)}"
    } else {
      "--ratio {with_point(job.ratio.width, places)}:{with_point(job.ratio.height, places)}"
    },
    "--head-height {job.head_height.text}",
  ]

  if job.eye_line is some(range) { options.push("--eye-line {range.text}") }
  if job.headroom is some(range) { options.push("--headroom {range.text}") }
  if job.min_dpi is some(dpi) { options.push("--min-dpi {dpi}") }
  if job.margin is some(margin) { options.push("--margin {margin.text}") }
  rng.shuffle(edit options)
  options.join(" ")
}

fn respelled_range(range: QuotedRange, print: Print?, edit rng: random.Rng) -> QuotedRange {
  shares = range.shares
  (low, high) = typed_ends(shares, print, edit rng)
  text = if shares.low == shares.high and rng.below(2) == 0 { low } else { "{low}-{high}" }
  QuotedRange { text, shares }
}

fn respelled_margin(margin: Margin, print: Print?, edit rng: random.Rng) -> Margin {
  share = margin.share
  Margin { text: typed_length(share, print, edit rng) else typed_fraction(share, edit rng), share }
}

fn typed_ends(range: Range, print: Print?, edit rng: random.Rng) -> (Text, Text) {
  low_length = typed_length(range.low, print, edit rng)
  high_length = typed_length(range.high, print, edit rng)
  if (low_length is not none or high_length is not none)
      and (low_length else typed_beside_length(range.low, edit rng)) is some(low)
      and (high_length else typed_beside_length(range.high, edit rng)) is some(high) {
    return (low, high)
  }

  (typed_fraction(range.low, edit rng), typed_fraction(range.high, edit rng))
}

// Writes a share of the print's height in a drawn unit, if six digits give it exactly. Some are
// padded with zeros to all six.
fn typed_length(share: Fraction, given_print: Print?, edit rng: random.Rng) -> Text? {
  print = try given_print
  unit = rng.choice(Unit.all) else panic("there are choices")
  dividend = print.height * share.numerator * (if print.unit is :inch { 127 } else { 5 })
  divisor = share.denominator * (if unit is :inch { 127 } else { 5 })
  millionths = dividend / divisor
  whole_digits = "{millionths / 1_000_000}".size
  last_place = Int(10).pow(whole_digits)
  if dividend % divisor != 0 or millionths % last_place != 0 or whole_digits > 6 { return none }
  padded = with_point(millionths / last_place, 6 - whole_digits)
  "{if rng.below(3) == 0 { padded } else { decimal(millionths, 6) }}{symbol(unit)}"
}

// Only 0 can be a bare number there.
fn typed_beside_length(share: Fraction, edit rng: random.Rng) -> Text? {
  if share.numerator == 0 { return typed_fraction(share, edit rng) }
  "{with_point(try basis_points(share), 2)}%"
}

fn typed_fraction(fraction: Fraction, edit rng: random.Rng) -> Text {
  if basis_points(fraction) is some(points) and rng.below(3) > 0 {
    return if rng.below(2) == 0 { with_point(points, 4) } else { "{with_point(points, 2)}%" }
  }

  places = rng.below(3)
  "{with_point(fraction.numerator, places)}/{with_point(fraction.denominator, places)}"
}

pub fn crop_answer(job: Job, crop: Rect) -> Text {
  bottom = crop.top + crop.height
  var text = """
    crop:        {box_text(crop)}
    edges:       left {crop.left}, top {crop.top}, right {crop.left + crop.width}, bottom {bottom}
    head height: {share_text(job, job.head.height, crop.height)}
    eye line:    {share_text(job, bottom - job.eyes.y, crop.height)}

    """

  if job.headroom is not none or model.is_tight_at_crown(crop, job) {
    text.add("headroom:    {share_text(job, job.head.top - crop.top, crop.height)}\n")
  }

  if job.print is some(print) {
    too_many = bisect(dpi => dpi * print.height > crop.height * one_inch(print.unit))
      else panic("a drawn print isn't that small")
    text.add("resolution:  {too_many - 1} dpi\n")
  }

  text
}

fn share_text(job: Job, part: i128, whole: i128) -> Text {
  share = percentage(Int((part * 20_000 / whole + 1) / 2))
  print = job.print else return "{part} of {whole} px ({share})"
  places = if print.unit is :inch { 3 } else { 2 }
  one_place_more = Int(part * print.height / whole) / Int(10).pow(5 - places)
  length = decimal((one_place_more + 5) / 10, places)
  "{part} of {whole} px ({share}, {length} {symbol(print.unit)})"
}

fn symbol(unit: Unit) -> Str {
  if unit is :inch { "in" } else { "mm" }
}

// In millionths of the unit.
fn one_inch(unit: Unit) -> i128 {
  if unit is :inch { 1_000_000 } else { 25_400_000 }
}

pub fn conflicts_answer(job: Job, conflicts: [List<Requirement>]) -> Text {
  var lines: List<Text> = ["No crop is possible.", ""]
  for members in conflicts {
    if members.size == 1 { lines.push("This requirement can't be met:") }
    if members.size > 1 { lines.push("These requirements can't be met together:") }
    for member in members { lines.push("  {reason(job, member, members)}") }

    lines.push("")
  }

  if conflicts.size > 1 {
    lines.push("Each of these {conflicts.size} conflicts has to be resolved.\n")
  }

  lines.join("\n")
}

fn reason(job: Job, requirement: Requirement, members: [Requirement]) -> Text {
  has_eye_line = members.has(:eye_line)
  Job { image, head, eyes, ratio, head_height, .. } = job
  match requirement {
    :inside_image => "inside the image: it is {image.width}x{image.height} px"
      + if has_eye_line { room(eyes.y, image.height - eyes.y) } else { "" }
    :whole_head => "whole head: its box is {box_text(head)}"
      + if has_eye_line { room(eyes.y - head.top, head.top + head.height - eyes.y) } else { "" }
    :ratio => {
      width = first_where(width => width * ratio.height % ratio.width == 0)
      height = width * ratio.height / ratio.width
      "ratio: the crop must be a whole multiple of {width}x{height} px"
    }
    :head_height => "head height: {head_height.text} for a {head.height} px head "
      + needed_heights(head.height, head_height.shares)
    :eye_line => "eye line: {given(job.eye_line).text} of the crop's height must be below "
      + "the eyes, in whole pixels"
    :headroom => "headroom: {given(job.headroom).text} of the crop's height must be above "
      + "the crown (y = {head.top}), in whole pixels"
    :resolution => {
      (dpi, print) = (given(job.min_dpi), given(job.print))
      least = bisect(height => height * one_inch(print.unit) >= i128(dpi) * print.height)
        else panic("a drawn print isn't that large")
      "resolution: {dpi} dpi needs a crop at least {least} px tall"
    }
    :margin => {
      Margin { text, share } = given(job.margin)
      "margin: each measure must be at least {text} inside both ends of its range"
        + if members.has(:head_height) {
          inner = Range {
            low: moved(head_height.shares.low, 1, share),
            high: moved(head_height.shares.high, -1, share),
          }

          ", so a {head.height} px head {needed_heights(head.height, inner)}"
        } else {
          ""
        }
    }
  }
}

fn moved(end: Fraction, sign: Int, by: Fraction) -> Fraction {
  Fraction {
    numerator: end.numerator * by.denominator + sign * by.numerator * end.denominator,
    denominator: end.denominator * by.denominator,
  }
}

fn given<T>(take rule: T?) -> T { rule else panic("a rule that was left out is in a conflict") }

fn room(above: Int, below: Int) -> Text {
  if min(above, below) < 0 { return ", and the eyes are outside it" }
  ", with {above} px above the eyes and {below} below"
}

fn needed_heights(head: i128, range: Range) -> Text {
  Range { low, high } = range
  shortest =
    bisect(height => head * high.denominator <= height * high.numerator) else return "fits no crop"
  too_tall = bisect(height => head * low.denominator < height * low.numerator)
    else return "needs a crop at least {shortest} px tall"
  match too_tall - shortest {
    0 => "needs a height between {shortest - 1} and {shortest} px, which isn't whole"
    1 => "needs a crop exactly {shortest} px tall"
    else => "needs a crop {shortest} to {too_tall - 1} px tall"
  }
}

fn first_where(is_wanted: fn(Int) -> Bool) -> Int {
  var number = 1
  while not is_wanted(number) { number += 1 }
  number
}

// Finds the first height that passes a test which all taller ones pass too. A drawn job's head is
// within 10^18 px and its denominators within 10^4, so it needs no height beyond 10^23.
fn bisect(passes: fn(i128) -> Bool) -> i128? {
  var failing: i128 = 0, passing: i128 = 100_000_000_000_000_000_000_000
  if not passes(passing) { return none }
  while passing - failing > 1 {
    middle = (failing + passing) / 2
    if passes(middle) { passing = middle } else { failing = middle }
  }

  passing
}

fn box_text(box: Rect) -> Text {
  "{box.width}x{box.height}+{box.left}+{box.top}".replace("+-", "-")
}

// Returns how many hundredths of a percent it is, if that's a whole number.
fn basis_points(fraction: Fraction) -> Int? {
  scaled = fraction.numerator * 10_000
  if scaled % fraction.denominator == 0 { scaled / fraction.denominator } else { none }
}

fn percentage(points: Int) -> Text {
  if points % 100 == 0 { return "{points / 100}%" }
  if points % 10 == 0 { "{with_point(points / 10, 1)}%" } else { "{with_point(points, 2)}%" }
}

// Writes digits / 10^places.
fn with_point(digits: Int, places: Int) -> Text {
  if places == 0 { return "{digits}" }
  unit = Int(10).pow(places)
  "{digits / unit}.{(digits % unit).zero_pad(places)}"
}

// Does the same, with no zeros at the end of its decimals.
fn decimal(digits: Int, places: Int) -> Text {
  if places > 0 and digits % 10 == 0 {
    decimal(digits / 10, places - 1)
  } else {
    with_point(digits, places)
  }
}
