// Places a crop whose size has been chosen, by the order that preferences.stet states.
part proofs/placing

import ./geometry { Coordinate, Pixels }
import ./levels { Level, has_pixel, levels, levels_allow, levels_in_pixels }
import ./preferences { has_margin_above, is_as_near, is_top_as_good, past_center, past_ideal }
import ./requirements { Job, all_requirements }

// Centers the crop on the eyes, as nearly as it can.
pub fn left_edge(job: Job, width: Pixels) -> Coordinate {
  proved require job.image.holds(job.head), job.head.width <= width <= job.image.width
  claim is_good_left(job, result, width)
  claim every other: Coordinate {
    if is_good_left(job, other, width) {
      is_as_near(past_center(job, result, width), past_center(job, other, width))
    }
  }

  var lefts = Span { first: 0, last: job.image.width - width }
  lefts.intersect(Span { first: job.head.right() - width, last: job.head.left })
  lefts.nearest(job.eyes.x - width / 2)
}

// Puts the top edge as near the ideal one as it can with the margin above the crown. If no place
// has that much room, it takes the highest.
pub fn top_edge(job: Job, height: Pixels) -> Coordinate {
  proved require has_good_top(job, height)
  claim is_good_top(job, result, height)
  claim every other: Coordinate {
    if is_good_top(job, other, height) { is_top_as_good(job, result, other, height) }
  }

  var tops = Span { first: 0, last: job.image.height - height }
  tops.intersect(Span { first: job.head.bottom() - height, last: job.head.top })
  if levels(job, all_requirements) is some((first, second)) {
    tops.intersect(tops_for(first, height))
    tops.intersect(tops_for(second, height))
  }

  proof levels_in_pixels(job, all_requirements, 0, height)

  ideal = ideal_top(job, height)
  top = tops.nearest(min(ideal, lowest_safe_top(job, height)))
  proof levels_in_pixels(job, all_requirements, top + height, height)
  prove every other: Coordinate {
    if is_good_top(job, other, height) { is_top_as_good(job, top, other, height) }
  } by {
    levels_in_pixels(job, all_requirements, other + height, height)
    proof if has_margin_above(job, top, height) and has_margin_above(job, other, height) {
      between_is_nearer(job, height, ideal, top, other)
    }
  }

  top
}

// Puts the eye line in the middle of its range, or else the headroom in the middle of its own, or
// else a third of the spare height above the crown.
fn ideal_top(job: Job, height: Pixels) -> Int {
  proved require job.head.height <= height
  claim is_ideal_top(job, result, height)

  // A margin doesn't move the middle of a range.
  if levels(job, all_requirements.without(:margin)) is some((first, _)) {
    return middle_top(first, height)
  }

  job.head.top - (height - job.head.height + 1) / 3
}

// Returns the lowest top edge that leaves the margin above the crown, in a crop of this height.
pub fn lowest_safe_top(job: Job, height: Pixels) -> Int {
  claim every top: Coordinate {
    if top <= job.head.top { (top <= result) == has_margin_above(job, top, height) }
  }

  margin = job.margin else return job.head.top
  job.head.top - margin.share.ceil_of(height)
}

// Returns the top edges that put the level in its range.
fn tops_for(level: Level, height: Pixels) -> Span {
  claim result.first == level.first_bottom(height) - height
    and result.last == level.last_bottom(height) - height

  Span {
    first: level.y + level.range.low.ceil_of(height) - height,
    last: level.y + level.range.high.floor_of(height) - height,
  }
}

// Returns the top edge that puts the level nearest the middle of its range.
fn middle_top(level: Level, height: Pixels) -> Int {
  level.y + level.range.middle_of(height) - height
}

// The places that are still open to one edge of the crop, including both ends.
data Span { first: Int, last: Int }

fn Span.intersect(edit self, other: Span) {
  @first = max(@first, other.first)
  @last = min(@last, other.last)
}

fn Span.nearest(self, ideal: Int) -> Int {
  proved require @first <= @last

  ideal.clamp(@first, @last)
}
