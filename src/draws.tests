// Draws jobs at random, and tests that they include each kind that other tests rely on.
import random
import ./conflicts
import ./fractions { Fraction, Range }
import ./geometry { Dimensions, Point, Rect }
import ./margins { Margin }
import ./model
import ./prints { Dpi, Print, Unit }
import ./ratios { Ratio }
import ./requirements { Job, QuotedRange, Requirement }
import ./transcript

// A drawn job has just a ratio, a head height and an eye line, or else any mix of rules, or
// such a mix and a margin.
pub type Rules = basic | mixed | with_margin

// Makes a job on an image of up to 12 by 12. Most have no crop, and some heads stick out.
pub fn small_job(rules: Rules, edit rng: random.Rng) -> Job {
  image = Dimensions { width: 4 + rng.below(9), height: 4 + rng.below(9) }
  head = Rect {
    left: rng.below(image.width - 1) - rng.below(2),
    top: rng.below(image.height - 2) - rng.below(2),
    width: 1 + rng.below(3),
    height: 1 + rng.below(4),
  }

  var drawn = Job {
    image,
    head,
    eyes: Point {
      x: head.left + rng.below(head.width + 1),
      y: head.top + rng.below(head.height + 1),
    },
    ratio: Ratio { width: 1 + rng.below(4), height: 1 + rng.below(4) },
    head_height: small_range(edit rng),
    eye_line: small_range(edit rng),
  }

  if rules is :basic { return drawn }
  if rng.below(3) > 0 {
    // These are in twelfths, so that the model needn't go far to see if they agree.
    drawn.eye_line = range_of(twelfths(rng.below(13)), twelfths(rng.below(13)))
    drawn.headroom = range_of(twelfths(rng.below(5)), twelfths(rng.below(13)))
  } else if rules is :with_margin {
    drawn.eye_line = range_of(twelfths(rng.below(13)), twelfths(rng.below(13)))
  }

  vary(edit drawn, edit rng)
  if rules is :mixed { return drawn }
  add_margin(drawn, twelfths(rng.below(3) + rng.below(2))) else small_job(rules, edit rng)
}

fn small_range(edit rng: random.Rng) -> QuotedRange {
  range_of(small_fraction(edit rng), small_fraction(edit rng))
}

fn twelfths(count: Int) -> Fraction { Fraction { numerator: count, denominator: 12 } }

pub fn range_of(a: Fraction, b: Fraction) -> QuotedRange {
  is_rising = a.numerator * b.denominator <= b.numerator * a.denominator
  (low, high) = if is_rising { (a, b) } else { (b, a) }
  QuotedRange { text: "{quotient(low)}-{quotient(high)}", shares: Range { low, high } }
}

fn quotient(share: Fraction) -> Text { "{share.numerator}/{share.denominator}" }

fn small_fraction(edit rng: random.Rng) -> Fraction {
  denominator = 1 + rng.below(9)
  Fraction { numerator: rng.below(denominator + 1), denominator }
}

// Makes a job that's shaped like a real portrait. Half have thousands of pixels a side, and the
// rest up to 10^18.
pub fn photo_job(rules: Rules, edit rng: random.Rng) -> Job {
  most = Int(10).pow(if rng.below(2) == 0 { 4 } else { 5 + rng.below(14) })
  image = Dimensions { width: most - rng.below(most / 2), height: most - rng.below(most / 2) }
  head = Rect {
    left: rng.below(image.width) - most / 20,
    top: rng.below(image.height / 2) - most / 20,
    width: most / 10 + rng.below(most / 10),
    height: most / 10 + rng.below(most / 5),
  }

  var drawn = Job {
    image,
    head,
    eyes: Point {
      x: head.left + rng.below(head.width + 1),
      y: head.top + head.height / 3 + rng.below(head.height / 3),
    },
    ratio: Ratio { width: 20 + rng.below(40), height: 30 + rng.below(40) },
    head_height: photo_range(edit rng),
    eye_line: photo_range(edit rng),
  }

  if rules is :basic { return drawn }
  if rng.below(3) > 0 {
    drawn.headroom = range_of(
      Fraction { numerator: rng.below(20), denominator: 100 },
      Fraction { numerator: rng.below(20), denominator: 45 },
    )
  }

  vary(edit drawn, edit rng)
  if rules is :mixed { return drawn }
  share = Fraction { numerator: rng.below(40), denominator: 900 + 100 * rng.below(2) }
  add_margin(drawn, share) else photo_job(rules, edit rng)
}

// Its ends are from 40% to 80%, in millimeters of a print or in percent. Some are one exact value.
fn photo_range(edit rng: random.Rng) -> QuotedRange {
  denominator = rng.choice([45, 70, 100, 10_000]) else panic("there are choices")
  a = Fraction { numerator: denominator * 2 / 5 + rng.below(denominator * 2 / 5), denominator }
  b = Fraction { numerator: denominator * 2 / 5 + rng.below(denominator * 2 / 5), denominator }
  range_of(a, if rng.below(5) == 0 { a } else { b })
}

// Changes which of a job's optional rules are given.
fn vary(edit job: Job, edit rng: random.Rng) {
  if rng.below(3) == 0 { job.eye_line = none }
  if rng.below(3) == 0 { return }

  // The print's sides are the ratio's, times a decimal.
  scale = (1 + rng.below(300)) * Int(10).pow(3 + rng.below(4))
  unit = rng.choice(Unit.all) else panic("there are choices")
  print = Print { width: job.ratio.width * scale, height: job.ratio.height * scale, unit }
  job.print = print
  if rng.below(3) > 0 {
    job.min_dpi = Dpi.of(model.dpi_of(rng.below(job.image.height + 3), print))
  }
}

// Returns none if the margin is more than half as wide as a range, which the program refuses.
fn add_margin(plain: Job, share: Fraction) -> Job? {
  ranges: List<QuotedRange?> = [plain.head_height, plain.eye_line, plain.headroom]
  for range in ranges {
    Range { low, high } = range?.shares else continue
    width = high.numerator * low.denominator - low.numerator * high.denominator
    if 2 * share.numerator * low.denominator * high.denominator > width * share.denominator {
      return none
    }
  }

  Job { ..plain, margin: Margin { text: quotient(share), share } }
}

fn ends_with_unit(text: Str) -> Bool { text.ends_with("mm") or text.ends_with("in") }

test "drawn jobs with a mix of rules include lengths, headroom and resolutions" {
  var rng = random.new(4)
  jobs = List.filled_by(400, _ => transcript.respelled(small_job(:mixed, edit rng), edit rng))
  expect jobs.count(job => job.eye_line is none and job.headroom is none) > 20
  expect jobs.count(job => job.eye_line is not none and job.headroom is not none) > 20
  expect jobs.count(job => job.headroom is some(range) and ends_with_unit(range.text)) > 20
  expect jobs.count(job => job.min_dpi is not none) > 20
}

test "drawn margins include lengths, and ones that move the crop or leave none" {
  var rng = random.new(4)
  jobs =
    List.filled_by(1000, _ => transcript.respelled(small_job(:with_margin, edit rng), edit rng))
  expect jobs.count(job => job.margin is some(margin) and ends_with_unit(margin.text)) > 20
  expect jobs.count(job => conflicts.find(job).any(set => set.has(:margin))) > 20
  expect jobs.count(job => {
    model.best_crop(job) is some(crop) and crop != model.best_crop(Job { ..job, margin: none })
  }) > 20
}

test "drawn margins include ones that fit above the crown in some places, or in none" {
  var rng = random.new(4), in_some = 0, in_none = 0
  for _ in 0..3000 {
    job = small_job(:with_margin, edit rng)
    best = model.best_crop(job) else continue
    largest = model.crops_in_image(job, Requirement.all).filter(crop => crop.height == best.height)
    tight = largest.count(crop => model.is_tight_at_crown(crop, job))
    if tight == largest.size { in_none += 1 } else if tight > 0 { in_some += 1 }
  }

  expect in_some > 20 and in_none > 20
}
