// The terms and lemmas of the proof that one size is enough to try.
part of solver

// If a height meets these conditions, so does every smaller one.
spec fn is_short_enough(job: Job, kept: RequirementSet, height: Int) -> Bool {
  head_low = job.allowed(job.head_height, kept).low
  (if kept.has(:inside_image) { height <= job.image.height })
    and (if kept.has(:head_height) {
      head_low.numerator * height <= job.head.height * head_low.denominator
    })
    and (if kept.has(:inside_image) and kept.has(:ratio) {
      height * job.ratio.width <= job.image.width * job.ratio.height
    })
    and (if kept.has(:inside_image) and levels(job, kept) is some((first, second)) {
      first.has_room_in(job.image, height) and second.has_room_in(job.image, height)
    })
}

// If a height meets these conditions, so does every larger one.
spec fn is_tall_enough(job: Job, kept: RequirementSet, height: Int) -> Bool {
  head_high = job.allowed(job.head_height, kept).high
  height > 0
    and (if kept.has(:resolution) and job.min_dpi is some(dpi) and job.print is some(print) {
      print.has_dpi(height, dpi)
    })
    and (if kept.has(:whole_head) { job.head.height <= height })
    and (if kept.has(:whole_head) and kept.has(:inside_image) { job.image.holds(job.head) })
    and (if kept.has(:whole_head) and kept.has(:ratio) {
      job.head.width * job.ratio.height <= height * job.ratio.width
    })
    and (if kept.has(:head_height) {
      job.head.height * head_high.denominator <= head_high.numerator * height
    })
    and (if kept.has(:whole_head) and levels(job, kept) is some((first, second)) {
      first.has_room_for(job.head, height) and second.has_room_for(job.head, height)
    })
}

// These are just the heights that a crop can have.
spec fn is_good_height(job: Job, kept: RequirementSet, height: Int) -> Bool {
  is_short_enough(job, kept, height)
    and is_tall_enough(job, kept, height)
    and (if kept.has(:ratio) { height * job.ratio.width % job.ratio.height == 0 })
    and has_pixel(job, kept, height)
}

proof fn crop_has_good_height(crop: Region, job: Job, kept: RequirementSet) {
  require meets_each(crop, job, kept)
  claim is_good_height(job, kept, crop.height)

  ranges_are_requirements(crop, job, kept)
  levels_in_pixels(job, kept, crop.top + crop.height, crop.height)
}

// The search goes by what the margin leaves of each range, which comes to the same thing.
proof fn ranges_are_requirements(crop: Region, job: Job, kept: RequirementSet) {
  claim (levels_allow(job, kept, crop.top + crop.height, crop.height)
      and (if kept.has(:head_height) {
        is_in_range(job.head.height, crop.height, job.allowed(job.head_height, kept))
      }))
    == ((if kept.has(:head_height) { meets(crop, job, :head_height) })
      and (if kept.has(:eye_line) { meets(crop, job, :eye_line) })
      and (if kept.has(:headroom) { meets(crop, job, :headroom) })
      and (if kept.has(:margin) { keeps_margin(crop, job, kept) }))

  // It's shown for each of the three ranges in turn.
  allowed_is_exact(job, kept, job.head_height, job.head.height, crop.height)
  if job.eye_line is some(range) {
    allowed_is_exact(job, kept, range, crop.top + crop.height - job.eyes.y, crop.height)
  }

  if job.headroom is some(range) {
    allowed_is_exact(job, kept, range, job.head.top - crop.top, crop.height)
  }
}

proof fn allowed_is_exact(
  job: Job,
  kept: RequirementSet,
  range: QuotedRange,
  part: Int,
  whole: Int,
) {
  require whole > 0, if job.margin is some(margin) { margin.suits(range.shares) }
  claim is_in_range(part, whole, job.allowed(range, kept))
    == (is_in_range(part, whole, range.shares)
      and (if kept.has(:margin) and job.margin is some(margin) {
        is_inside_by(margin, part, whole, range.shares)
      }))

  if kept.has(:margin) and job.margin is some(margin) {
    narrowing_is_exact(margin, range.shares, job.allowed(range, kept), part, whole)
  }
}

proof fn narrowing_is_exact(margin: Margin, range: Range, inner: Range, part: Int, whole: Int) {
  require whole > 0
  require margin.moves(range.low, 1, inner.low.numerator, inner.low.denominator)
  require margin.moves(range.high, -1, inner.high.numerator, inner.high.denominator)
  claim is_in_range(part, whole, inner) == is_inside_by(margin, part, whole, range)
  claim if is_inside_by(margin, part, whole, range) { is_in_range(part, whole, range) }

  spec (low, high, least) = (range.low, range.high, margin.share)
  same_sign(
    part * inner.low.denominator - inner.low.numerator * whole,
    low.denominator * least.denominator,
    (part * low.denominator - low.numerator * whole) * least.denominator
      - least.numerator * whole * low.denominator,
    inner.low.denominator,
  )
  same_sign(
    inner.high.numerator * whole - part * inner.high.denominator,
    high.denominator * least.denominator,
    (high.numerator * whole - part * high.denominator) * least.denominator
      - least.numerator * whole * high.denominator,
    inner.high.denominator,
  )
}

spec fn has_band(level: Level, band: Band, unit_height: Int) -> Bool {
  has_line(level, band.low, level.range.low, unit_height)
    and has_line(level, band.high, level.range.high, unit_height)
}

spec fn has_line(level: Level, line: Line, share: Fraction, unit_height: Int) -> Bool {
  line.rise.value() == share.numerator * unit_height
    and line.offset.value() == level.y * share.denominator
    and line.run.value() == share.denominator
}

proof fn same_bottoms(level: Level, band: Band, unit_height: Int, units: Int, bottom: Int) {
  require has_band(level, band, unit_height)
  claim band.has(units, bottom) == level.allows(bottom, units * unit_height)
}

// These three apply a search's claim to one value.
proof fn is_found(a: Band, b: Band, limit: Int, last: Integer?, point: Spot) {
  require 0 < point.x <= limit, a.has(point.x, point.y), b.has(point.x, point.y)
  require every spot: Spot {
    if 0 < spot.x <= limit and a.has(spot.x, spot.y) and b.has(spot.x, spot.y) {
      last is some(x) and spot.x <= x.value()
    }
  }

  claim last is some(x) and point.x <= x.value()
}

proof fn is_in_reach(job: Job, kept: RequirementSet, tallest: Integer?, crop: Region) {
  require crop.height <= reach.value(), is_good_height(job, kept, crop.height)
  require every other: Region {
    if other.height <= reach.value() and is_good_height(job, kept, other.height) {
      tallest is not none
    }
  }

  claim tallest is not none
}

proof fn limit_is_exact(job: Job, kept: RequirementSet, limit: Int, height: Int) {
  require 0 < height <= limit <= reach.value()
  require every crop: Region {
    if crop.height <= reach.value() {
      (crop.height <= limit) == is_short_enough(job, kept, crop.height)
    }
  }

  claim is_short_enough(job, kept, height)

  spec crop = Region { left: 0, top: 0, width: 1, height }
  prove is_short_enough(job, kept, crop.height)
}

proof fn taller_is_tall_enough(job: Job, kept: RequirementSet, height: Int, taller: Int) {
  require is_tall_enough(job, kept, height), height <= taller
  claim is_tall_enough(job, kept, taller)
}

proof fn height_has_crop(job: Job, kept: RequirementSet, height: Int) {
  require is_good_height(job, kept, height)
  claim can_be_met(job, kept)

  spec width = if kept.has(:ratio) {
    height * job.ratio.width / job.ratio.height
  } else if kept.has(:whole_head) {
    job.head.width
  } else {
    1
  }

  // Each edge goes as far right, or down, as the requirements let it.
  spec left = edge_within(kept, job.image.width - width, job.head.left)
  spec lowest = edge_within(kept, job.image.height - height, job.head.top)
  spec top = if levels(job, kept) is some((first, second)) {
    spec level_top = min(first.last_bottom(height), second.last_bottom(height)) - height
    if kept.has(:inside_image) or kept.has(:whole_head) {
      min(lowest, level_top)
    } else {
      level_top
    }
  } else {
    lowest
  }

  spec crop = Region { left, top, width, height }
  levels_in_pixels(job, kept, top + height, height)
  ranges_are_requirements(crop, job, kept)
}

spec fn edge_within(kept: RequirementSet, for_image: Int, for_head: Int) -> Int {
  if not kept.has(:inside_image) { return for_head }
  if kept.has(:whole_head) { min(for_image, for_head) } else { for_image }
}

// Returns a good height that's within reach, given any good height. The upper half of that range is
// tall enough if any height is, and has one that suits the ratio and has a pixel for both levels.
spec fn height_in_reach(job: Job, kept: RequirementSet, height: Int) -> Int {
  require is_good_height(job, kept, height)
  claim is_good_height(job, kept, result) and result <= reach.value()

  if height <= reach.value() { return height }
  step = job.ratio.height
    * if levels(job, kept) is some((first, second)) {
      first.range.high.denominator * second.range.high.denominator
    } else {
      1
    }

  cube = max_number * max_number * max_number
  prove reach.value() == 2 * cube
  prove 0 < step <= cube
  shorter = reach.value() / step * step
  prove cube <= shorter <= reach.value()
  prove is_short_enough(job, kept, shorter)
  prove is_tall_enough(job, kept, height)
  prove shorter >= max_number * max_number
  proof enormous_is_tall_enough(job, kept, height, shorter)
  prove shorter * job.ratio.width % job.ratio.height == 0
  proof if levels(job, kept) is some((first, second)) {
    spec bottom = min(first.last_bottom(height), second.last_bottom(height))
    prove shorter % first.range.high.denominator == 0
    prove shorter % second.range.high.denominator == 0
    stay_in_order(first, first, bottom, height, shorter)
    stay_in_order(first, second, bottom, height, shorter)
    stay_in_order(second, first, bottom, height, shorter)
    stay_in_order(second, second, bottom, height, shorter)
    levels_in_pixels(job, kept, bottom, shorter)
  }

  shorter
}

proof fn enormous_is_tall_enough(job: Job, kept: RequirementSet, height: Int, enormous: Int) {
  require is_tall_enough(job, kept, height), enormous >= max_extent
  claim is_tall_enough(job, kept, enormous)
}

// If one level's first bottom edge is above another's last in a taller crop, it is in this one too.
// The gap between them either grows with the height, and has opened by now, or was wider before.
proof fn stay_in_order(a: Level, b: Level, bottom: Int, taller: Int, height: Int) {
  require a.allows(bottom, taller), b.allows(bottom, taller), a.y - b.y <= max_number
  require reach.value() / 2 <= height <= taller
  require height % b.range.high.denominator == 0
  claim a.first_bottom(height) <= b.last_bottom(height)

  spec (low, high) = (a.range.low, b.range.high)
  spec gain = high.numerator * low.denominator - low.numerator * high.denominator
  spec gap = (a.y - b.y) * (low.denominator * high.denominator)
  mul_monotonic(low.numerator * taller, (bottom - a.y) * low.denominator, high.denominator)
  mul_monotonic((bottom - b.y) * high.denominator, high.numerator * taller, low.denominator)
  prove gap <= gain * taller
  prove gap <= max_number * max_number * max_number
  if gain > 0 { mul_monotonic(1, gain, height) } else { mul_monotonic(height, taller, -gain) }
  prove gap <= gain * height
  spec last = b.last_bottom(height)
  prove (last - b.y) * high.denominator == high.numerator * height
  prove high.denominator * ((last - a.y) * low.denominator - low.numerator * height)
    == gain * height - gap
  prove low.numerator * height <= (last - a.y) * low.denominator
}
