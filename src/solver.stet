// Finds the largest crop's size, and has placing.stet place it.
//
// Apart from finding a whole pixel that suits the eye line and the headroom, each way to fail rules
// out all crops above some height, or all below one. So only one size has to be tried: the largest
// that isn't too large, and that has such a pixel. If that's too small, so are all the others.
part proofs/solver

import big { Integer }
import ./fractions { Fraction, Range }
import ./geometry { Extent, Pixels, Rect, Region, max_extent, max_number }
import ./lattice { Band, Line, Spot, floor_div }
import ./levels { Level, any_pixel, has_pixel, levels, levels_allow, levels_in_pixels }
import ./margins { Margin, same_sign }
import ./placing { is_good_top, left_edge, top_edge }
import ./preferences { has_margin_above, is_placed_as_well }
import ./ratios { is_whole_units }
import ./requirements {
  Job, QuotedRange, Requirement, RequirementSet, all_requirements, can_be_met, is_in_range,
  is_inside_by, keeps_margin, meets, meets_each,
}

// If any crop meets a set of requirements, one that's no taller than this does. The eye line and
// the headroom may only agree from a height that's the product of three numbers that were typed,
// and that's rounded up to a multiple of another such product.
const reach = Integer.from_i128(max_extent).mul_int(max_number)

pub fn largest_crop(job: Job) -> Rect? {
  claim terminates
  claim never panics except ["deep recursion"]
  claim if result is some(crop) {
    every requirement: Requirement { meets(crop.region(), job, requirement) }
  }

  // If any crop would do, there's a result, and it's at least as wide and as tall.
  claim every other: Region {
    if every requirement: Requirement { meets(other, job, requirement) } {
      result is some(crop) and crop.width >= other.width and crop.height >= other.height
    }
  }

  // No crop of the same size is better placed.
  claim every other: Region {
    if result is some(crop)
        and other.height == crop.height
        and every requirement: Requirement { meets(other, job, requirement) } {
      other.width == crop.width and is_placed_as_well(crop.region(), other, job)
    }
  }

  // No hair is put at risk if another crop of that size would have the margin above the crown.
  claim every other: Region {
    if result is some(crop)
        and other.height == crop.height
        and has_margin_above(job, other.top, other.height)
        and every requirement: Requirement { meets(other, job, requirement) } {
      has_margin_above(job, crop.top, crop.height)
    }
  }

  tallest = try tallest_height(job, all_requirements)
  height = tallest.to_int() else panic("it's no taller than the image")
  width = Int(i128(height) * job.ratio.width / job.ratio.height)
  prove every other: Region {
    if meets_each(other, job, all_requirements) { height >= other.height and width >= other.width }
  } by {
    crop_has_good_height(other, job, all_requirements)
  }

  crop = Rect { left: left_edge(job, width), top: top_edge(job, height), width, height }
  proof ranges_are_requirements(crop.region(), job, all_requirements)
  prove every other: Region {
    if meets_each(other, job, all_requirements) { is_good_top(job, other.top, other.height) }
  } by {
    ranges_are_requirements(other, job, all_requirements)
  }

  crop
}

// Says whether any rectangle meets the requirements in `kept`, whatever becomes of the others.
pub fn has_crop(job: Job, kept: RequirementSet) -> Bool {
  claim result == can_be_met(job, kept)

  tallest = tallest_height(job, kept)
  proof if tallest is some(height) { height_has_crop(job, kept, height.value()) }

  // Nothing is missed by stopping at `reach`.
  prove every other: Region {
    if meets_each(other, job, kept) { tallest is not none }
  } by {
    crop_has_good_height(other, job, kept)
    spec nearer = height_in_reach(job, kept, other.height)
    is_in_reach(job, kept, tallest, Region { ..other, height: nearer })
  }

  tallest is not none
}

// Returns the greatest height, up to `reach`, of a crop that meets the requirements in `kept`.
fn tallest_height(job: Job, kept: RequirementSet) -> Integer? {
  claim if result is some(height) { is_good_height(job, kept, height.value()) }
  claim every other: Region {
    if other.height <= reach.value() and is_good_height(job, kept, other.height) {
      result is some(height) and height.value() >= other.height
    }
  }

  least = try least_height(job, kept)

  // The height is a whole number of units.
  unit = if kept.has(:ratio) { job.ratio.in_lowest_terms().height } else { 1 }
  limit = height_limit(job, kept)
  most_units = last_with_pixel(job, kept, unit, floor_div(limit, Integer.from_int(unit)))

  // This is why one height is enough to try: it's at least as tall as any crop.
  prove every other: Region {
    if other.height <= reach.value() and is_good_height(job, kept, other.height) {
      most_units is some(units) and units.value() * unit >= other.height
    }
  } by {
    proof if kept.has(:ratio) {
      is_whole_units(job.ratio, job.ratio.in_lowest_terms(), other.height)
    }
  }

  units = try most_units
  height = units.mul_int(unit)
  if height.compare(Integer.from_i128(least)) < 0 { return none }
  prove is_short_enough(job, kept, height.value()) by {
    limit_is_exact(job, kept, limit.value(), height.value())
  }

  proof taller_is_tall_enough(job, kept, least, height.value())
  height
}

// Any taller crop would make the head too small, or would run off the image.
fn height_limit(job: Job, kept: RequirementSet) -> Integer {
  claim result.value() <= reach.value()
  claim every crop: Region {
    if crop.height <= reach.value() {
      (crop.height <= result.value()) == is_short_enough(job, kept, crop.height)
    }
  }

  head_height = job.allowed(job.head_height, kept)
  has_least_head = kept.has(:head_height) and head_height.low.numerator > 0
  if not kept.has(:inside_image) and not has_least_head { return reach }

  var limit: Extent = if kept.has(:inside_image) { job.image.height } else { max_extent }
  if kept.has(:head_height) {
    limit = min(limit, head_height.low.tallest_within(job.head.height))
  }

  if kept.has(:inside_image) and kept.has(:ratio) {
    limit = min(limit, i128(job.image.width) * job.ratio.height / job.ratio.width)
  }

  if kept.has(:inside_image) and levels(job, kept) is some((first, second)) {
    limit = min(limit, min(first.tallest_inside(job.image), second.tallest_inside(job.image)))
  }

  Integer.from_i128(limit)
}

// Any shorter crop would make the head too large, cut it off or have too few pixels. Returns none
// if all would.
fn least_height(job: Job, kept: RequirementSet) -> Extent? {
  claim every height: Extent {
    (result is some(least) and least <= height) == is_tall_enough(job, kept, height)
  }

  Job { image, head, ratio, .. } = job
  head_height = job.allowed(job.head_height, kept)
  var least: Extent = 1
  if kept.has(:head_height) {
    least = max(least, try head_height.high.shortest_holding(head.height))
  }

  if kept.has(:resolution) and job.min_dpi is some(dpi) and job.print is some(print) {
    least = max(least, print.shortest_with(dpi))
  }

  if not kept.has(:whole_head) { return least }

  least = max(least, head.height)
  if kept.has(:inside_image) and not image.holds(head) { return none }
  if kept.has(:ratio) {
    least = max(least, (i128(head.width) * ratio.height + ratio.width - 1) / ratio.width)
  }

  if levels(job, kept) is some((first, second)) {
    least = max(least, max(try first.shortest_around(head), try second.shortest_around(head)))
  }

  least
}

// Returns the most units, up to `limit`, at which some whole pixel suits both levels.
fn last_with_pixel(
  job: Job,
  kept: RequirementSet,
  unit_height: Pixels,
  limit: Integer,
) -> Integer? {
  claim if result is some(units) {
    units.value() <= limit.value() and has_pixel(job, kept, units.value() * unit_height)
  }

  claim every other: Region {
    if other.height % unit_height == 0
        and other.height / unit_height <= limit.value()
        and has_pixel(job, kept, other.height) {
      result is some(units) and units.value() >= other.height / unit_height
    }
  }

  (first, second) = levels(job, kept) else return limit
  (a, b) = (band_for(first, unit_height), band_for(second, unit_height))
  last = lattice.last_shared_column(a, b, limit)
  proof if last is some(units) {
    spec bottom = lattice.shared_row(a, b, units.value())
    same_bottoms(first, a, unit_height, units.value(), bottom)
    any_pixel(job, kept, bottom, units.value() * unit_height)
  }

  prove every other: Region {
    if other.height % unit_height == 0
        and other.height / unit_height <= limit.value()
        and has_pixel(job, kept, other.height) {
      last is some(units) and units.value() >= other.height / unit_height
    }
  } by {
    spec spot = Spot {
      x: other.height / unit_height,
      y: min(first.last_bottom(other.height), second.last_bottom(other.height)),
    }

    is_found(a, b, limit.value(), last, spot)
  }

  last
}

// Returns the bottom edges that put the level in its range, for each number of units in the height.
fn band_for(level: Level, unit_height: Pixels) -> Band {
  claim has_band(level, result, unit_height)

  Band {
    low: bottom_line(level, level.range.low, unit_height),
    high: bottom_line(level, level.range.high, unit_height),
  }
}

fn bottom_line(level: Level, share: Fraction, unit_height: Pixels) -> Line {
  Line {
    rise: Integer.from_i128(i128(share.numerator) * unit_height),
    offset: Integer.from_i128(i128(level.y) * share.denominator),
    run: Integer.from_int(share.denominator),
  }
}
