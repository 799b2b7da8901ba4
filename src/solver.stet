// Finds the largest crop.
//
// Apart from rounding the eye line to a whole pixel, each way to fail rules out all crops above
// some height, or all below one. So only one size has to be tried: the largest that isn't too
// large, and that has a whole pixel for the eye line. If that's too small, so are all the others.
part proofs/solver

import ./fractions { Fraction, Numerator, Ratio }
import ./geometry { Dimensions, Edge, Length, Rect, Region, max_number }
import ./lattice { Slope }
import ./requirements {
  Job, Requirement, RequirementSet, all_requirements, is_as_near, is_in_range, is_placed_as_well,
  meets, meets_each, past_center, past_middle,
}

pub fn largest_crop(job: Job) -> Rect? {
  claim terminates
  claim never panics except ["deep recursion"]
  claim if result is some(crop) {
    every requirement: Requirement { meets(crop.region(), job, requirement) }
  }

  // If any crop would do, there's a result, and it's at least as wide and as tall.
  claim every other: Region {
    if every requirement: Requirement { meets(other, job, requirement) } {
      result is some(crop) and crop.width >= other.width and crop.height >= other.height
    }
  }

  // No crop of the same size is better placed.
  claim every other: Region {
    if result is some(crop)
        and other.height == crop.height
        and every requirement: Requirement { meets(other, job, requirement) } {
      other.width == crop.width and is_placed_as_well(crop.region(), other, job)
    }
  }

  tallest_crop(job, all_requirements)
}

// Returns the tallest crop that meets the requirements in `kept`, whatever becomes of the others.
pub fn tallest_crop(job: Job, kept: RequirementSet) -> Rect? {
  claim if result is some(crop) { meets_each(crop.region(), job, kept) }
  claim every other: Region {
    if meets_each(other, job, kept) { result is some(crop) and crop.height >= other.height }
  }

  claim every other: Region {
    if result is some(crop)
        and other.width == crop.width
        and other.height == crop.height
        and meets_each(other, job, kept) {
      is_placed_as_well(crop.region(), other, job)
    }
  }

  size = try size_to_try(job, kept)

  // This is why one size is enough: it's at least as tall as any crop, so it's tall enough.
  prove every other: Region {
    if meets_each(other, job, kept) { is_tall_enough(job, kept, size.height) }
  }

  if kept.has(:head_height) and job.head.height > job.head_height.high.floor_of(size.height) {
    return none
  }

  left = try left_edge(job, kept, size.width)
  top = try top_edge(job, kept, size.height)
  Rect { left, top, width: size.width, height: size.height }
}

// Returns the largest size that isn't too large, and that has a whole pixel for the eye line.
fn size_to_try(job: Job, kept: RequirementSet) -> Dimensions? {
  claim if result is some(size) {
    is_short_enough(job, kept, size.height)
      and (if kept.has(:eye_line) { has_eye_pixel(job, size.height) })
      and (if kept.has(:ratio) {
        size.width * job.ratio.height == size.height * job.ratio.width
      })
  }

  claim every other: Region {
    if meets_each(other, job, kept) {
      result is some(size) and size.height >= other.height and is_good_width(job, kept, size.width)
    }
  }

  // The size is a whole number of units.
  unit = if kept.has(:ratio) { job.ratio.in_lowest_terms() } else { Ratio { width: 1, height: 1 } }
  tallest = height_limit(job, kept)
  var units: Numerator = tallest / unit.height
  if kept.has(:ratio) { units = min(units, width_limit(job, kept) / unit.width) }
  spec most_units = units
  if kept.has(:eye_line) { units = last_with_eye_pixel(job, unit.height, units) }

  // Any crop is a whole number of units too, and passes each of those limits.
  prove every other: Region {
    if meets_each(other, job, kept) {
      units > 0
        and units * unit.height >= other.height
        and (if kept.has(:ratio) { units * unit.width >= other.width })
    }
  } by {
    proof crop_is_short_enough(other, job, kept)
    spec other_units = other.height / unit.height
    prove other.height == other_units * unit.height
    prove if kept.has(:ratio) { other.width == other_units * unit.width }
    prove other.height <= tallest
    prove 1 <= other_units <= most_units
    prove if kept.has(:eye_line) { has_eye_pixel(job, other_units * unit.height) }
  }

  if units == 0 { return none }
  prove if kept.has(:ratio) { units * unit.width <= width_limit(job, kept) }
  width = if kept.has(:ratio) { units * unit.width } else { narrowest(job, kept) }
  Dimensions { width, height: units * unit.height }
}

// Any taller crop would make the head too small, or would run off the image.
fn height_limit(job: Job, kept: RequirementSet) -> Numerator {
  claim every height: Length { (height <= result) == is_short_enough(job, kept, height) }

  var limit: Numerator = if kept.has(:inside_image) { job.image.height } else { max_number }
  if kept.has(:head_height) {
    limit = min(limit, job.head_height.low.longest_within(job.head.height))
  }

  if kept.has(:inside_image) and kept.has(:eye_line) {
    limit = min(limit, job.eye_line.low.longest_within(job.image.height - job.eyes.y))
    limit = min(limit, job.eye_line.high.complement().longest_within(job.eyes.y))
  }

  limit
}

fn width_limit(job: Job, kept: RequirementSet) -> Length {
  if kept.has(:inside_image) { job.image.width } else { max_number }
}

fn narrowest(job: Job, kept: RequirementSet) -> Length {
  if kept.has(:whole_head) { job.head.width } else { 1 }
}

// Returns the most units, up to `limit`, at which the eye line's range has a whole pixel in it.
fn last_with_eye_pixel(job: Job, unit_height: Length, limit: Numerator) -> Numerator {
  claim result <= limit and has_eye_pixel(job, result * unit_height)
  claim every units in 0..=limit {
    if has_eye_pixel(job, units * unit_height) { units <= result }
  }

  low = slope(job.eye_line.low, unit_height)
  high = slope(job.eye_line.high, unit_height)

  Int(lattice.last_column(low, high, limit))
}

// The pixels that a fraction of the crop's height gains with each unit.
fn slope(fraction: Fraction, unit_height: Length) -> Slope {
  Slope { rise: i128(fraction.numerator) * unit_height, run: fraction.denominator }
}

// Centers the crop on the eyes, as nearly as it can.
fn left_edge(job: Job, kept: RequirementSet, width: Length) -> Edge? {
  claim (result is not none) == is_good_width(job, kept, width)
  claim if result is some(left) { is_good_left(job, kept, left, width) }
  claim every other: Edge {
    if result is some(left) and is_good_left(job, kept, other, width) {
      is_as_near(past_center(job, left, width), past_center(job, other, width))
    }
  }

  var lefts = Span {}
  if kept.has(:inside_image) { lefts.narrow(0, job.image.width - width) }
  if kept.has(:whole_head) { lefts.narrow(job.head.right() - width, job.head.left) }
  lefts.nearest(job.eyes.x - width / 2)
}

// Puts the eye line in the middle of its range, as nearly as it can.
fn top_edge(job: Job, kept: RequirementSet, height: Length) -> Edge? {
  claim if result is some(top) { is_good_top(job, kept, top, height) }
  claim if is_short_enough(job, kept, height)
      and is_tall_enough(job, kept, height)
      and (if kept.has(:eye_line) { has_eye_pixel(job, height) }) {
    result is not none
  }

  claim every other: Edge {
    if result is some(top) and is_good_top(job, kept, other, height) {
      is_as_near(past_middle(job, top, height), past_middle(job, other, height))
    }
  }

  least_above_eyes = height - job.eye_line.high.floor_of(height)
  most_above_eyes = height - job.eye_line.low.ceil_of(height)

  var tops = Span {}
  if kept.has(:inside_image) { tops.narrow(0, job.image.height - height) }
  if kept.has(:whole_head) { tops.narrow(job.head.bottom() - height, job.head.top) }
  if kept.has(:eye_line) {
    tops.narrow(job.eyes.y - most_above_eyes, job.eyes.y - least_above_eyes)
  }

  ideal = job.eyes.y + job.eye_line.middle_of(height) - height
  top = try tops.nearest(ideal)
  prove every other: Edge {
    if is_good_top(job, kept, other, height) {
      is_as_near(past_middle(job, top, height), past_middle(job, other, height))
    }
  } by {
    prove tops.first <= other <= tops.last
    proof between_is_nearer(job, height, ideal, top, other)
  }

  top
}

// The places that are still open to one edge of the crop, including both ends.
data Span { first: Int = -3 * max_number, last: Int = 3 * max_number }

fn Span.narrow(edit self, first: Int, last: Int) {
  @first = max(@first, first)
  @last = min(@last, last)
}

fn Span.nearest(self, ideal: Int) -> Int? {
  if @first <= @last { ideal.clamp(@first, @last) } else { none }
}
