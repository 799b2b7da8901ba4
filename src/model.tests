// A slow, plain model of SPEC.md that tries every rectangle.
import ./fractions { Fraction, Range }
import ./geometry { Rect }
import ./prints { Print }
import ./requirements { Job, Requirement }

pub fn breaks(crop: Rect, job: Job, requirement: Requirement) -> Bool {
  match requirement {
    :inside_image => {
      not encloses(Rect { left: 0, top: 0, width: job.image.width, height: job.image.height }, crop)
    }
    :whole_head => not encloses(crop, job.head)
    :ratio => i128(crop.width) * job.ratio.height != i128(crop.height) * job.ratio.width
    :head_height => is_outside(job.head.height, crop.height, job.head_height.shares)
    :eye_line => job.eye_line is some(range)
      and is_outside(crop.top + crop.height - job.eyes.y, crop.height, range.shares)
    :headroom =>
      job.headroom is some(range) and is_outside(job.head.top - crop.top, crop.height, range.shares)
    :resolution =>
      job.min_dpi is some(dpi) and job.print is some(print) and dpi_of(crop.height, print) < dpi
    :margin => Requirement.all.any(measure => breaks_margin(crop, job, measure))
  }
}

// Giving up a range gives up its margin too.
fn breaks_among(crop: Rect, job: Job, requirement: Requirement, kept: [Requirement]) -> Bool {
  if requirement is :margin {
    return kept.any(measure => breaks_margin(crop, job, measure))
  }

  breaks(crop, job, requirement)
}

// Says that a measure has a range, and is less than the margin inside it.
fn breaks_margin(crop: Rect, job: Job, measure: Requirement) -> Bool {
  margin = job.margin else return false
  (part, range) = match measure {
    :head_height => (job.head.height, job.head_height.shares)
    :eye_line => (crop.top + crop.height - job.eyes.y, job.eye_line?.shares else return false)
    :headroom => (job.head.top - crop.top, job.headroom?.shares else return false)
    else => return false
  }

  // The measure is tried a margin shorter and a margin longer, in steps that make that whole.
  steps = i128(margin.share.denominator)
  slip = i128(crop.height) * margin.share.numerator
  is_outside(part * steps - slip, crop.height * steps, range)
    or is_outside(part * steps + slip, crop.height * steps, range)
}

// It's rounded down.
pub fn dpi_of(height: i128, print: Print) -> i128 {
  height * (if print.unit is :inch { 1_000_000 } else { 25_400_000 }) / print.height
}

fn encloses(outer: Rect, inner: Rect) -> Bool {
  inner.left >= outer.left
    and inner.left + inner.width <= outer.left + outer.width
    and inner.top >= outer.top
    and inner.top + inner.height <= outer.top + outer.height
}

fn is_outside(part: i128, whole: i128, range: Range) -> Bool {
  part * range.low.denominator < whole * range.low.numerator
    or part * range.high.denominator > whole * range.high.numerator
}

// Lists every rectangle in the image that meets the requirements.
pub fn crops_in_image(job: Job, requirements: [Requirement]) -> List<Rect> {
  var crops = List<Rect>()
  for height in 1..=job.image.height {
    for width in 1..=job.image.width {
      for top in 0..=job.image.height - height {
        for left in 0..=job.image.width - width {
          crop = Rect { left, top, width, height }
          if not requirements.any(
            requirement => breaks_among(crop, job, requirement, requirements)
          ) {
            crops.push(crop)
          }
        }
      }
    }
  }

  crops
}

// Picks the largest crop, then the best placed, and then the one furthest right and down. A place
// that's tight at the crown is the last resort, and then the one with the most room is taken.
pub fn best_crop(job: Job) -> Rect? {
  crops_in_image(job, Requirement.all).min_by(
    crop => (
      -crop.width * crop.height,
      off_center(crop, job),
      if is_tight_at_crown(crop, job) { (1, crop.top) } else { (0, 0) },
      off_ideal(crop, job),
      -crop.left,
      -crop.top,
    )
  )
}

// Says that there's a margin and no headroom, and that less than the margin is above the crown.
pub fn is_tight_at_crown(crop: Rect, job: Job) -> Bool {
  margin = job.margin else return false
  enough = Range { low: margin.share, high: Fraction { numerator: 1, denominator: 1 } }
  job.headroom is none and is_outside(job.head.top - crop.top, crop.height, enough)
}

// How much more of the crop is on one side of the eyes than on the other.
fn off_center(crop: Rect, job: Job) -> Int {
  ((job.eyes.x - crop.left) - (crop.left + crop.width - job.eyes.x)).abs()
}

fn off_ideal(crop: Rect, job: Job) -> Int {
  if job.eye_line is some(range) {
    return off_middle(crop.top + crop.height - job.eyes.y, crop.height, range.shares)
  }

  above = job.head.top - crop.top
  if job.headroom is some(range) { return off_middle(above, crop.height, range.shares) }

  // A third of the spare height is above the head when twice as much is below it.
  below = crop.top + crop.height - (job.head.top + job.head.height)
  (below - 2 * above).abs()
}

// How much further a part is from one end of its range than from the other, in steps of a pixel
// that are small enough to make both ends whole.
fn off_middle(part: Int, whole: Int, range: Range) -> Int {
  Range { low, high } = range
  steps = low.denominator * high.denominator
  lowest = whole * steps * low.numerator / low.denominator
  highest = whole * steps * high.numerator / high.denominator
  ((part * steps - lowest) - (highest - part * steps)).abs()
}

// Lists the groups of a small job's requirements that no rectangle meets, though one meets all but
// any one of them.
pub fn conflicts(job: Job) -> List<List<Requirement>> {
  met = groups_met(job)
  var found = List<List<Requirement>>()
  for group in 0..1 << Requirement.all.size {
    members = Requirement.all.filter(member => (group & (1 << Int(member))) != 0)
    if not is_met(met, group) and members.all(member => is_met(met, group - (1 << Int(member)))) {
      found.push(members)
    }
  }

  found
}

// Finds the largest groups that each rectangle meets, as a number with a bit for each requirement.
pub fn groups_met(job: Job) -> Set<Int> {
  var met = Set<Int>()
  for crop in telling_rectangles(job) {
    group = group_where(it => not breaks(crop, job, it))
    met.add(group)

    // It meets the margin as well, once the ranges that it's too near an end of are given up.
    if breaks(crop, job, :margin) {
      met.add(
        group_where(
          it => it is :margin or not (breaks(crop, job, it) or breaks_margin(crop, job, it))
        )
      )
    }
  }

  met
}

fn group_where(is_member: fn(Requirement) -> Bool) -> Int {
  Requirement.all.sum(it => if is_member(it) { 1 << Int(it) } else { 0 })
}

pub fn is_met(met: Set<Int>, group: Int) -> Bool { met.any(larger => (larger & group) == group) }

// Lists enough rectangles, in and out of the image, to meet any group that can be met. No small job
// asks for more than 36 px of height and a multiple of 36, or with headroom or a margin, for more
// than 48 and a multiple of 12.
fn telling_rectangles(job: Job) -> List<Rect> {
  var rectangles = List<Rect>()
  for height in 1..=72 {
    for width in [1, job.head.width, max(1, height * job.ratio.width / job.ratio.height)] {
      for left in [0, job.head.left + job.head.width - width] {
        for top in -height - 1..=job.image.height + 1 {
          rectangles.push(Rect { left, top, width, height })
        }
      }
    }
  }

  rectangles
}
