// The terms and lemmas of the proof that one size is enough to try.
part of solver

// If a height meets these conditions, so does every smaller one.
spec fn is_short_enough(job: Job, kept: RequirementSet, height: Int) -> Bool {
  head_low = job.head_height.low
  low = job.eye_line.low
  high = job.eye_line.high
  (if kept.has(:inside_image) { height <= job.image.height })
    and (if kept.has(:head_height) {
      head_low.numerator * height <= job.head.height * head_low.denominator
    })
    and (if kept.has(:inside_image) and kept.has(:eye_line) {
      low.numerator * height <= (job.image.height - job.eyes.y) * low.denominator
        and (high.denominator - high.numerator) * height <= job.eyes.y * high.denominator
    })
}

// If a height meets these conditions, so does every larger one.
spec fn is_tall_enough(job: Job, kept: RequirementSet, height: Int) -> Bool {
  head_high = job.head_height.high
  low = job.eye_line.low
  high = job.eye_line.high
  chin = job.head.top + job.head.height
  (if kept.has(:whole_head) { job.head.height <= height })
    and (if kept.has(:whole_head) and kept.has(:inside_image) {
      job.head.top >= 0 and chin <= job.image.height
    })
    and (if kept.has(:head_height) {
      job.head.height * head_high.denominator <= head_high.numerator * height
    })
    and (if kept.has(:whole_head) and kept.has(:eye_line) {
      (chin - job.eyes.y) * high.denominator <= high.numerator * height
        and (job.eyes.y - job.head.top) * low.denominator
          <= (low.denominator - low.numerator) * height
    })
}

spec fn has_eye_pixel(job: Job, height: Int) -> Bool {
  high = job.eye_line.high
  is_in_range(high.numerator * height / high.denominator, height, job.eye_line)
}

spec fn is_good_width(job: Job, kept: RequirementSet, width: Int) -> Bool {
  (if kept.has(:inside_image) { width <= job.image.width })
    and (if kept.has(:whole_head) { job.head.width <= width })
    and (if kept.has(:whole_head) and kept.has(:inside_image) {
      job.head.left >= 0 and job.head.left + job.head.width <= job.image.width
    })
}

spec fn is_good_left(job: Job, kept: RequirementSet, left: Int, width: Int) -> Bool {
  (if kept.has(:inside_image) { left >= 0 and left + width <= job.image.width })
    and (if kept.has(:whole_head) {
      left <= job.head.left and job.head.left + job.head.width <= left + width
    })
}

spec fn is_good_top(job: Job, kept: RequirementSet, top: Int, height: Int) -> Bool {
  (if kept.has(:inside_image) { top >= 0 and top + height <= job.image.height })
    and (if kept.has(:whole_head) {
      top <= job.head.top and job.head.top + job.head.height <= top + height
    })
    and (if kept.has(:eye_line) { is_in_range(top + height - job.eyes.y, height, job.eye_line) })
}

proof fn crop_is_short_enough(crop: Region, job: Job, kept: RequirementSet) {
  require meets_each(crop, job, kept)
  claim is_short_enough(job, kept, crop.height) and is_good_width(job, kept, crop.width)
  claim if kept.has(:eye_line) { has_eye_pixel(job, crop.height) }
  claim if kept.has(:ratio) {
    crop.width * job.ratio.height == crop.height * job.ratio.width
  }
}

// A top edge that's on the way from the ideal one to another puts the eye line nearer the middle.
proof fn between_is_nearer(job: Job, height: Int, ideal: Int, top: Int, other: Int) {
  require -job.eye_line.steps() < past_middle(job, ideal, height) <= job.eye_line.steps()
  require ideal <= top <= other or other <= top <= ideal
  claim is_as_near(past_middle(job, top, height), past_middle(job, other, height))
}
