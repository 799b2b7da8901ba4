// Which of two places is better for a crop. This is the spec that placing.stet is proved against.
// It only chooses among crops that meet every requirement, so it never rules one out.
import ./geometry { Region }
import ./requirements { Job, meets }

// Says that a crop with this top edge has at least the margin above the crown, if there's a margin.
pub spec fn has_margin_above(job: Job, top: Int, height: Int) -> Bool {
  margin = job.margin else return true
  (job.head.top - top) * margin.share.denominator >= margin.share.numerator * height
}

// Says that a crop is centered on the eyes at least as nearly as another of its size, and that its
// top edge is at least as good. A tie goes to the right, or down.
pub spec fn is_placed_as_well(crop: Region, other: Region, job: Job) -> Bool {
  is_as_near(past_center(job, crop.left, crop.width), past_center(job, other.left, other.width))
    and is_top_as_good(job, crop.top, other.top, crop.height)
}

// Of two top edges that have the margin above the crown, the one that's nearer the ideal is better.
// Otherwise it's the one that leaves more room there.
pub spec fn is_top_as_good(job: Job, top: Int, other: Int, height: Int) -> Bool {
  if has_margin_above(job, top, height) and has_margin_above(job, other, height) {
    is_as_near(past_ideal(job, top, height), past_ideal(job, other, height))
  } else {
    top <= other
  }
}

// How much more of a crop is to the right of the eyes than to their left.
pub spec fn past_center(job: Job, left: Int, width: Int) -> Int {
  (left + width - job.eyes.x) - (job.eyes.x - left)
}

// This grows as a crop moves down, and is 0 where the eye line is in the middle of its range.
// Without one it goes by the headroom, and with neither it's 0 where a third of the spare height is
// above the crown.
pub spec fn past_ideal(job: Job, top: Int, height: Int) -> Int {
  if job.eye_line is some(range) {
    return range.shares.past_middle(top + height - job.eyes.y, height)
  }

  if job.headroom is some(range) { return -range.shares.past_middle(job.head.top - top, height) }
  (height - job.head.height) - 3 * (job.head.top - top)
}

// Says that an offset is nearer to 0 than another, or is as near and not below it.
pub spec fn is_as_near(offset: Int, other: Int) -> Bool {
  offset.abs() < other.abs() or offset.abs() == other.abs() and offset >= other
}

// README.md says that a crop is only moved to leave the margin above the crown when --headroom is
// left out, yet neither `is_top_as_good` nor the code asks whether it was. This proves that they
// needn't: with --headroom, every crop that keeps the margin already has that room. It's a rule in
// its own right, so no other proof calls it.
pub proof fn headroom_has_margin_above(crop: Region, job: Job) {
  require job.headroom is not none, meets(crop, job, :margin)
  claim has_margin_above(job, crop.top, crop.height)
}
