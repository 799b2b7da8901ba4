// The terms and lemmas that say which edges a level allows.
part of levels

pub spec fn Level.has_room_in(self, image: Dimensions, height: Int) -> Bool {
  Range { low, high } = @range
  low.numerator * height <= (image.height - @y) * low.denominator
    and (high.denominator - high.numerator) * height <= @y * high.denominator
}

pub spec fn Level.has_room_for(self, head: Rect, height: Int) -> Bool {
  Range { low, high } = @range
  (head.top + head.height - @y) * high.denominator <= high.numerator * height
    and (@y - head.top) * low.denominator <= (low.denominator - low.numerator) * height
}

pub spec fn Level.allows(self, bottom: Int, height: Int) -> Bool {
  is_in_range(bottom - @y, height, @range)
}

// The level allows the bottom edges from this one to the next.
pub spec fn Level.first_bottom(self, height: Int) -> Int {
  @y - (-@range.low.numerator * height).floor_div(@range.low.denominator)
}

pub spec fn Level.last_bottom(self, height: Int) -> Int {
  @y + (@range.high.numerator * height).floor_div(@range.high.denominator)
}

pub spec fn levels_allow(job: Job, kept: RequirementSet, bottom: Int, height: Int) -> Bool {
  if levels(job, kept) is some((first, second)) {
    first.allows(bottom, height) and second.allows(bottom, height)
  }
}

// If both levels allow any bottom edge, they allow this one.
pub spec fn has_pixel(job: Job, kept: RequirementSet, height: Int) -> Bool {
  if levels(job, kept) is some((first, second)) {
    levels_allow(job, kept, min(first.last_bottom(height), second.last_bottom(height)), height)
  }
}

// At any one height, each condition on a level is just a comparison of whole pixels.
pub spec fn Level.is_in_pixels(self, job: Job, bottom: Int, height: Int) -> Bool {
  first = @first_bottom(height)
  last = @last_bottom(height)
  @allows(bottom, height) == (first <= bottom <= last)
    and @has_room_in(job.image, height) == (first <= job.image.height and height <= last)
    and @has_room_for(job.head, height)
      == (first - height <= job.head.top and job.head.top + job.head.height <= last)
}

proof fn in_pixels(level: Level, job: Job, bottom: Int, height: Int) {
  claim level.is_in_pixels(job, bottom, height)
}

pub proof fn levels_in_pixels(job: Job, kept: RequirementSet, bottom: Int, height: Int) {
  claim if levels(job, kept) is some((first, second)) {
    first.is_in_pixels(job, bottom, height)
      and second.is_in_pixels(job, bottom, height)
      and has_pixel(job, kept, height)
        == (max(first.first_bottom(height), second.first_bottom(height))
          <= min(first.last_bottom(height), second.last_bottom(height)))
  }

  if levels(job, kept) is some((first, second)) {
    spec lowest = min(first.last_bottom(height), second.last_bottom(height))
    in_pixels(first, job, lowest, height)
    in_pixels(second, job, lowest, height)
  }
}

pub proof fn any_pixel(job: Job, kept: RequirementSet, bottom: Int, height: Int) {
  require levels_allow(job, kept, bottom, height)
  claim has_pixel(job, kept, height)

  levels_in_pixels(job, kept, bottom, height)
}
