// Finds the largest crop.
//
// Apart from rounding the eye line to a whole pixel, each way to fail rules out all crops above
// some height, or all below one. So only one size has to be tried: the largest that isn't too
// large, and that has a whole pixel for the eye line. If that's too small, so are all the others.
import ./fractions { Fraction, Numerator, Ratio }
import ./geometry { Edge, Length, Rect, max_number }
import ./lattice { Slope }
import ./requirements { Job, RequirementSet, all_requirements }

pub fn largest_crop(job: Job) -> Rect? { tallest_crop(job, all_requirements) }

// Returns the tallest crop that meets the requirements in `kept`, whatever becomes of the others.
pub fn tallest_crop(job: Job, kept: RequirementSet) -> Rect? {
  // The crop's size is a whole number of units.
  unit = if kept.has(:ratio) { job.ratio.in_lowest_terms() } else { Ratio { width: 1, height: 1 } }
  var units: Numerator = height_limit(job, kept) / unit.height
  if kept.has(:ratio) { units = min(units, width_limit(job, kept) / unit.width) }
  if kept.has(:eye_line) {
    low = slope(job.eye_line.low, unit.height)
    high = slope(job.eye_line.high, unit.height)
    units = lattice.last_column(low, high, units)
  }

  if units == 0 { return none }
  height: Length = units * unit.height
  width: Length = if kept.has(:ratio) { units * unit.width } else { narrowest(job, kept) }
  if kept.has(:head_height) and job.head.height > job.head_height.high.floor_of(height) {
    return none
  }

  Rect {
    left: try left_edge(job, kept, width),
    top: try top_edge(job, kept, height),
    width,
    height,
  }
}

// Any taller crop would make the head too small, or would run off the image.
fn height_limit(job: Job, kept: RequirementSet) -> Numerator {
  var limit: Numerator = if kept.has(:inside_image) { job.image.height } else { max_number }
  if kept.has(:head_height) {
    limit = min(limit, job.head_height.low.longest_within(job.head.height))
  }

  if kept.has(:inside_image) and kept.has(:eye_line) {
    limit = min(limit, job.eye_line.low.longest_within(job.image.height - job.eyes.y))
    limit = min(limit, job.eye_line.high.complement().longest_within(job.eyes.y))
  }

  limit
}

fn width_limit(job: Job, kept: RequirementSet) -> Length {
  if kept.has(:inside_image) { job.image.width } else { max_number }
}

fn narrowest(job: Job, kept: RequirementSet) -> Length {
  if kept.has(:whole_head) { job.head.width } else { 1 }
}

// The pixels that a fraction of the crop's height gains with each unit.
fn slope(fraction: Fraction, unit_height: Length) -> Slope {
  Slope { rise: i128(fraction.numerator) * unit_height, run: fraction.denominator }
}

// Centers the crop on the eyes, as nearly as it can.
fn left_edge(job: Job, kept: RequirementSet, width: Length) -> Edge? {
  var lefts = Span {}
  if kept.has(:inside_image) { lefts.narrow(0, job.image.width - width) }
  if kept.has(:whole_head) { lefts.narrow(job.head.right() - width, job.head.left) }
  lefts.nearest(job.eyes.x - width / 2)
}

// Puts the eye line in the middle of its range, as nearly as it can.
fn top_edge(job: Job, kept: RequirementSet, height: Length) -> Edge? {
  least_above_eyes = height - job.eye_line.high.floor_of(height)
  most_above_eyes = height - job.eye_line.low.ceil_of(height)

  var tops = Span {}
  if kept.has(:inside_image) { tops.narrow(0, job.image.height - height) }
  if kept.has(:whole_head) { tops.narrow(job.head.bottom() - height, job.head.top) }
  if kept.has(:eye_line) {
    tops.narrow(job.eyes.y - most_above_eyes, job.eyes.y - least_above_eyes)
  }

  tops.nearest(job.eyes.y - (least_above_eyes + most_above_eyes) / 2)
}

// The places that are still open to one edge of the crop, including both ends.
data Span { first: Int = -3 * max_number, last: Int = 3 * max_number }

fn Span.narrow(edit self, first: Int, last: Int) {
  @first = max(@first, first)
  @last = min(@last, last)
}

fn Span.nearest(self, ideal: Int) -> Int? {
  if @first <= @last { ideal.clamp(@first, @last) } else { none }
}
