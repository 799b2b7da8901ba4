// The eye line and the headroom each hold a line across the photo at some share of the crop's
// height. Choosing the crop's size and placing it both treat them alike, as levels.
part proofs/levels

import ./fractions { Range }
import ./geometry { Coordinate, Dimensions, Extent, Rect }
import ./requirements { Job, RequirementSet, is_in_range }

// A line across the photo, and the shares of the crop's height that may be below it.
pub data Level { y: Coordinate, range: Range }

fn eye_level(job: Job, kept: RequirementSet) -> Level? {
  if kept.has(:eye_line) {
    Level { y: job.eyes.y, range: job.allowed(try job.eye_line, kept) }
  } else {
    none
  }
}

// What isn't headroom is below the crown.
fn crown_level(job: Job, kept: RequirementSet) -> Level? {
  if kept.has(:headroom) {
    Level { y: job.head.top, range: job.allowed(try job.headroom, kept).complement() }
  } else {
    none
  }
}

// Returns the eyes' level and then the crown's. If only one has a range, it stands in for both.
pub fn levels(job: Job, kept: RequirementSet) -> (Level, Level)? {
  eyes = eye_level(job, kept)
  crown = crown_level(job, kept)
  (try (eyes else crown), try (crown else eyes))
}

// A taller crop would need more room than the image has below the level, or above it.
pub fn Level.tallest_inside(self, image: Dimensions) -> Extent {
  claim every height: Extent {
    if height > 0 { (height <= result) == @has_room_in(image, height) }
  }

  min(@range.low.tallest_within(image.height - @y), @range.high.complement().tallest_within(@y))
}

// A shorter crop would cut off the head below the level, or above it. Returns none if all would.
pub fn Level.shortest_around(self, head: Rect) -> Extent? {
  proved require head.top <= @y <= head.bottom()
  claim every height: Extent {
    (result is some(least) and least <= height) == @has_room_for(head, height)
  }

  for_chin = try @range.high.shortest_holding(head.bottom() - @y)
  for_crown = try @range.low.complement().shortest_holding(@y - head.top)
  max(for_chin, for_crown)
}
