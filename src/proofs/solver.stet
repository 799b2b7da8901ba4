// The terms and lemmas of the proof that one size is enough to try.
part of solver

// If a height meets these conditions, so does every smaller one.
spec fn is_short_enough(job: Job, kept: RequirementSet, height: Int) -> Bool {
  head_low = job.head_height.low
  low = job.eye_line.low
  high = job.eye_line.high
  (if kept.has(:inside_image) { height <= job.image.height })
    and (if kept.has(:head_height) {
      head_low.numerator * height <= job.head.height * head_low.denominator
    })
    and (if kept.has(:inside_image) and kept.has(:ratio) {
      height * job.ratio.width <= job.image.width * job.ratio.height
    })
    and (if kept.has(:inside_image) and kept.has(:eye_line) {
      low.numerator * height <= (job.image.height - job.eyes.y) * low.denominator
        and (high.denominator - high.numerator) * height <= job.eyes.y * high.denominator
    })
}

// If a height meets these conditions, so does every larger one.
spec fn is_tall_enough(job: Job, kept: RequirementSet, height: Int) -> Bool {
  head_high = job.head_height.high
  low = job.eye_line.low
  high = job.eye_line.high
  chin = job.head.top + job.head.height
  height > 0
    and (if kept.has(:whole_head) { job.head.height <= height })
    and (if kept.has(:whole_head) and kept.has(:inside_image) { job.image.holds(job.head) })
    and (if kept.has(:whole_head) and kept.has(:ratio) {
      job.head.width * job.ratio.height <= height * job.ratio.width
    })
    and (if kept.has(:head_height) {
      job.head.height * head_high.denominator <= head_high.numerator * height
    })
    and (if kept.has(:whole_head) and kept.has(:eye_line) {
      (chin - job.eyes.y) * high.denominator <= high.numerator * height
        and (job.eyes.y - job.head.top) * low.denominator
          <= (low.denominator - low.numerator) * height
    })
}

spec fn has_eye_pixel(job: Job, height: Int) -> Bool {
  high = job.eye_line.high
  is_in_range(high.numerator * height / high.denominator, height, job.eye_line)
}

// These are just the heights that a crop can have.
spec fn is_good_height(job: Job, kept: RequirementSet, height: Int) -> Bool {
  is_short_enough(job, kept, height)
    and is_tall_enough(job, kept, height)
    and (if kept.has(:ratio) { height * job.ratio.width % job.ratio.height == 0 })
    and (if kept.has(:eye_line) { has_eye_pixel(job, height) })
}

proof fn is_whole_units(ratio: Ratio, unit: Ratio, height: Int) {
  require unit.is_unit_of(ratio), height > 0, height * ratio.width % ratio.height == 0
  claim height % unit.height == 0

  spec crop = Region { left: 0, top: 0, width: height * ratio.width / ratio.height, height }
  prove crop.width * ratio.height == crop.height * ratio.width
}

proof fn crop_has_good_height(crop: Region, job: Job, kept: RequirementSet) {
  require meets_each(crop, job, kept)
  claim is_good_height(job, kept, crop.height)
}

proof fn height_has_crop(job: Job, kept: RequirementSet, height: Int) {
  require is_good_height(job, kept, height)
  claim can_be_met(job, kept)

  spec width = if kept.has(:ratio) {
    height * job.ratio.width / job.ratio.height
  } else if kept.has(:whole_head) {
    job.head.width
  } else {
    1
  }

  // Each edge goes as far right, or down, as the requirements let it.
  spec left = edge_within(kept, job.image.width - width, job.head.left)
  spec lowest = edge_within(kept, job.image.height - height, job.head.top)
  spec high = job.eye_line.high
  spec eye_top = job.eyes.y + high.numerator * height / high.denominator - height
  spec top = if not kept.has(:eye_line) {
    lowest
  } else if kept.has(:inside_image) or kept.has(:whole_head) {
    min(lowest, eye_top)
  } else {
    eye_top
  }

  prove meets_each(Region { left, top, width, height }, job, kept)
}

spec fn edge_within(kept: RequirementSet, for_image: Int, for_head: Int) -> Int {
  if not kept.has(:inside_image) { return for_head }
  if kept.has(:whole_head) { min(for_image, for_head) } else { for_image }
}

// Returns a good height that's within max_extent, given any good height. The upper half of that
// range is tall enough if any height is, and has one that suits both the ratio and the eye line.
spec fn height_in_reach(job: Job, kept: RequirementSet, height: Int) -> Int {
  require is_good_height(job, kept, height)
  claim is_good_height(job, kept, result) and result <= max_extent

  if height <= max_extent { return height }
  step = job.ratio.height * job.eye_line.high.denominator
  shorter = max_extent / step * step
  prove max_number * max_number <= shorter <= max_extent
  prove is_short_enough(job, kept, shorter)
  prove is_tall_enough(job, kept, shorter)
  prove shorter * job.ratio.width % job.ratio.height == 0
  prove has_eye_pixel(job, shorter)
  shorter
}

spec fn is_good_left(job: Job, left: Int, width: Int) -> Bool {
  0 <= left <= job.head.left and job.head.left + job.head.width <= left + width <= job.image.width
}

spec fn is_good_top(job: Job, top: Int, height: Int) -> Bool {
  0 <= top <= job.head.top
    and job.head.top + job.head.height <= top + height <= job.image.height
    and is_in_range(top + height - job.eyes.y, height, job.eye_line)
}

// A top edge that's on the way from the ideal one to another puts the eye line nearer the middle.
proof fn between_is_nearer(job: Job, height: Int, ideal: Int, top: Int, other: Int) {
  require -job.eye_line.steps() < past_middle(job, ideal, height) <= job.eye_line.steps()
  require ideal <= top <= other or other <= top <= ideal
  claim is_as_near(past_middle(job, top, height), past_middle(job, other, height))
}
