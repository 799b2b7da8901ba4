// The terms and lemmas of the proof that a crop gets the best of the places that are open to it.
part of placing

pub spec fn is_good_left(job: Job, left: Int, width: Int) -> Bool {
  0 <= left <= job.head.left and job.head.left + job.head.width <= left + width <= job.image.width
}

pub spec fn is_good_top(job: Job, top: Int, height: Int) -> Bool {
  0 <= top <= job.head.top
    and job.head.top + job.head.height <= top + height <= job.image.height
    and levels_allow(job, all_requirements, top + height, height)
}

// Says that the limits on the top edge leave some place for a crop of this height.
pub spec fn has_good_top(job: Job, height: Int) -> Bool {
  job.image.holds(job.head)
    and job.head.height <= height <= job.image.height
    and has_pixel(job, all_requirements, height)
    and (if levels(job, all_requirements) is some((first, second)) {
      first.has_room_in(job.image, height)
        and second.has_room_in(job.image, height)
        and first.has_room_for(job.head, height)
        and second.has_room_for(job.head, height)
    })
}

// Says that moving the top edge by a pixel, either way, wouldn't place the crop better.
spec fn is_ideal_top(job: Job, top: Int, height: Int) -> Bool {
  -pixel_worth(job) < 2 * past_ideal(job, top, height) <= pixel_worth(job)
}

// How much past_ideal grows as the crop moves down by a pixel.
spec fn pixel_worth(job: Job) -> Int {
  if (job.eye_line else job.headroom) is some(range) { 2 * range.shares.steps() } else { 3 }
}

// A top edge that's on the way from the ideal one to another is placed at least as well.
proof fn between_is_nearer(job: Job, height: Int, ideal: Int, top: Int, other: Int) {
  require is_ideal_top(job, ideal, height)
  require ideal <= top <= other or other <= top <= ideal
  claim is_as_near(past_ideal(job, top, height), past_ideal(job, other, height))
}
