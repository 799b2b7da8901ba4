// The terms and lemmas of the proof that one size is enough to try.
part of solver

// If a height meets these conditions, so does every smaller one.
spec fn is_short_enough(job: Job, kept: RequirementSet, height: Int) -> Bool {
  head_low = job.head_height.low
  (if kept.has(:inside_image) { height <= job.image.height })
    and (if kept.has(:head_height) {
      head_low.numerator * height <= job.head.height * head_low.denominator
    })
    and (if kept.has(:inside_image) and kept.has(:ratio) {
      height * job.ratio.width <= job.image.width * job.ratio.height
    })
    and (if kept.has(:inside_image) and levels(job, kept) is some((first, second)) {
      first.has_room_in(job.image, height) and second.has_room_in(job.image, height)
    })
}

// If a height meets these conditions, so does every larger one.
spec fn is_tall_enough(job: Job, kept: RequirementSet, height: Int) -> Bool {
  head_high = job.head_height.high
  height > 0
    and (if kept.has(:resolution) and job.min_dpi is some(dpi) and job.print is some(print) {
      print.has_dpi(height, dpi)
    })
    and (if kept.has(:whole_head) { job.head.height <= height })
    and (if kept.has(:whole_head) and kept.has(:inside_image) { job.image.holds(job.head) })
    and (if kept.has(:whole_head) and kept.has(:ratio) {
      job.head.width * job.ratio.height <= height * job.ratio.width
    })
    and (if kept.has(:head_height) {
      job.head.height * head_high.denominator <= head_high.numerator * height
    })
    and (if kept.has(:whole_head) and levels(job, kept) is some((first, second)) {
      first.has_room_for(job.head, height) and second.has_room_for(job.head, height)
    })
}

spec fn Level.has_room_in(self, image: Dimensions, height: Int) -> Bool {
  Range { low, high, .. } = @range
  low.numerator * height <= (image.height - @y) * low.denominator
    and (high.denominator - high.numerator) * height <= @y * high.denominator
}

spec fn Level.has_room_for(self, head: Rect, height: Int) -> Bool {
  Range { low, high, .. } = @range
  (head.top + head.height - @y) * high.denominator <= high.numerator * height
    and (@y - head.top) * low.denominator <= (low.denominator - low.numerator) * height
}

spec fn Level.allows(self, bottom: Int, height: Int) -> Bool {
  is_in_range(bottom - @y, height, @range)
}

// If the level allows any bottom edge, this is the lowest.
spec fn Level.last_bottom(self, height: Int) -> Int {
  @y + @range.high.numerator * height / @range.high.denominator
}

spec fn share_pixel(first: Level, second: Level, height: Int) -> Bool {
  bottom = min(first.last_bottom(height), second.last_bottom(height))
  first.allows(bottom, height) and second.allows(bottom, height)
}

// These are just the heights that a crop can have.
spec fn is_good_height(job: Job, kept: RequirementSet, height: Int) -> Bool {
  is_short_enough(job, kept, height)
    and is_tall_enough(job, kept, height)
    and (if kept.has(:ratio) { height * job.ratio.width % job.ratio.height == 0 })
    and (if levels(job, kept) is some((first, second)) { share_pixel(first, second, height) })
}

proof fn is_whole_units(ratio: Ratio, unit: Ratio, height: Int) {
  require unit.is_unit_of(ratio), height > 0, height * ratio.width % ratio.height == 0
  claim height % unit.height == 0

  spec crop = Region { left: 0, top: 0, width: height * ratio.width / ratio.height, height }
  prove crop.width * ratio.height == crop.height * ratio.width
}

proof fn crop_has_good_height(crop: Region, job: Job, kept: RequirementSet) {
  require meets_each(crop, job, kept)
  claim is_good_height(job, kept, crop.height)
}

proof fn height_has_crop(job: Job, kept: RequirementSet, height: Int) {
  require is_good_height(job, kept, height)
  claim can_be_met(job, kept)

  spec width = if kept.has(:ratio) {
    height * job.ratio.width / job.ratio.height
  } else if kept.has(:whole_head) {
    job.head.width
  } else {
    1
  }

  // Each edge goes as far right, or down, as the requirements let it.
  spec left = edge_within(kept, job.image.width - width, job.head.left)
  spec lowest = edge_within(kept, job.image.height - height, job.head.top)
  spec top = if levels(job, kept) is some((first, second)) {
    spec level_top = min(first.last_bottom(height), second.last_bottom(height)) - height
    if kept.has(:inside_image) or kept.has(:whole_head) {
      min(lowest, level_top)
    } else {
      level_top
    }
  } else {
    lowest
  }

  prove meets_each(Region { left, top, width, height }, job, kept)
}

spec fn edge_within(kept: RequirementSet, for_image: Int, for_head: Int) -> Int {
  if not kept.has(:inside_image) { return for_head }
  if kept.has(:whole_head) { min(for_image, for_head) } else { for_image }
}

// Returns a good height that's within reach, given any good height. The upper half of that range is
// tall enough if any height is, and has one that suits the ratio and has a pixel for both levels.
spec fn height_in_reach(job: Job, kept: RequirementSet, height: Int) -> Int {
  require is_good_height(job, kept, height)
  claim is_good_height(job, kept, result) and result <= reach.value()

  if height <= reach.value() { return height }
  step = job.ratio.height
    * if levels(job, kept) is some((first, second)) {
      first.range.high.denominator * second.range.high.denominator
    } else {
      1
    }

  reach.value() / step * step
}

spec fn is_good_left(job: Job, left: Int, width: Int) -> Bool {
  0 <= left <= job.head.left and job.head.left + job.head.width <= left + width <= job.image.width
}

spec fn is_good_top(job: Job, top: Int, height: Int) -> Bool {
  0 <= top <= job.head.top
    and job.head.top + job.head.height <= top + height <= job.image.height
    and (if levels(job, all_requirements) is some((first, second)) {
      first.allows(top + height, height) and second.allows(top + height, height)
    })
}

// Says that moving the top edge by a pixel, either way, wouldn't place the crop better.
spec fn is_ideal_top(job: Job, top: Int, height: Int) -> Bool {
  -pixel_worth(job) < 2 * past_ideal(job, top, height) <= pixel_worth(job)
}

// How much past_ideal grows as the crop moves down by a pixel.
spec fn pixel_worth(job: Job) -> Int {
  if (job.eye_line else job.headroom) is some(range) { 2 * range.steps() } else { 3 }
}

// A top edge that's on the way from the ideal one to another is placed at least as well.
proof fn between_is_nearer(job: Job, height: Int, ideal: Int, top: Int, other: Int) {
  require is_ideal_top(job, ideal, height)
  require ideal <= top <= other or other <= top <= ideal
  claim is_as_near(past_ideal(job, top, height), past_ideal(job, other, height))
}
