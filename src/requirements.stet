// What the photographer asks for. `meets` is the spec that the claims elsewhere are proved against.
import ./fractions { Range }
import ./geometry { Coordinate, Dimensions, Pixels, Point, Rect, Region }
import ./margins { Margin }
import ./prints { Dpi, Print }
import ./ratios { Ratio }

// The head's box runs from crown to chin, and may stick out of the image. A requirement that's left
// out restricts nothing.
pub data Job {
  image: Dimensions,
  head: Rect,
  eyes: Point,
  ratio: Ratio,
  head_height: QuotedRange,
  eye_line: QuotedRange?,
  headroom: QuotedRange? = none,
  print: Print? = none,
  min_dpi: Dpi? = none,
  margin: Margin? = none,
}
  where head.has(eyes),
    min_dpi is none or print is not none,
    margin is not some(given)
      or given.suits(head_height.shares)
        and given.suits(eye_line?.shares)
        and given.suits(headroom?.shares)

// The shares of the crop's height that a measure may have, and what was typed for them, which a
// conflict repeats.
pub data QuotedRange { text: Text, shares: Range }

pub type Measure = head_height | eye_line | headroom

pub fn Job.range_of(self, measure: Measure) -> Range? {
  match measure {
    :head_height => @head_height.shares
    :eye_line => @eye_line?.shares
    :headroom => @headroom?.shares
  }
}

pub type Requirement =
  | inside_image
  | whole_head
  | ratio
  | head_height
  | eye_line
  | headroom
  | resolution
  | margin

// Says whether the photographer asked for a requirement.
pub fn Job.gives(self, requirement: Requirement) -> Bool {
  match requirement {
    :inside_image | :whole_head | :ratio | :head_height => true
    :eye_line => @eye_line is not none
    :headroom => @headroom is not none
    :resolution => @min_dpi is not none
    :margin => @margin is not none
  }
}

pub spec fn Job.gives_each(self, set: RequirementSet) -> Bool {
  every requirement: Requirement {
    if set.has(requirement) { @gives(requirement) }
  }
}

// Returns what's left of one of the job's ranges, which is all of it unless the margin is kept.
pub fn Job.allowed(self, range: QuotedRange, kept: RequirementSet) -> Range {
  proved require if @margin is some(margin) { margin.suits(range.shares) }

  if not kept.has(:margin) { return range.shares }
  margin = @margin else return range.shares
  margin.narrow(range.shares) catch _ { panic("a job's margin suits its ranges") }
}

pub spec fn meets(crop: Region, job: Job, requirement: Requirement) -> Bool {
  right = crop.left + crop.width
  bottom = crop.top + crop.height
  match requirement {
    :inside_image =>
      crop.left >= 0 and right <= job.image.width and crop.top >= 0 and bottom <= job.image.height
    :whole_head => crop.left <= job.head.left
      and job.head.left + job.head.width <= right
      and crop.top <= job.head.top
      and job.head.top + job.head.height <= bottom
    :ratio => crop.width * job.ratio.height == crop.height * job.ratio.width
    :head_height => is_in_range(job.head.height, crop.height, job.head_height.shares)
    :eye_line => if job.eye_line is some(range) {
      is_in_range(bottom - job.eyes.y, crop.height, range.shares)
    }
    :headroom => if job.headroom is some(range) {
      is_in_range(job.head.top - crop.top, crop.height, range.shares)
    }
    :resolution => if job.min_dpi is some(dpi) and job.print is some(print) {
      print.has_dpi(crop.height, dpi)
    }
    :margin => keeps_margin(crop, job, all_requirements)
  }
}

// The margin is only asked of the ranges that are in the set.
pub spec fn keeps_margin(crop: Region, job: Job, set: RequirementSet) -> Bool {
  margin = job.margin else return true
  (if set.has(:head_height) {
    is_inside_by(margin, job.head.height, crop.height, job.head_height.shares)
  })
    and (if set.has(:eye_line) and job.eye_line is some(range) {
      is_inside_by(margin, crop.top + crop.height - job.eyes.y, crop.height, range.shares)
    })
    and (if set.has(:headroom) and job.headroom is some(range) {
      is_inside_by(margin, job.head.top - crop.top, crop.height, range.shares)
    })
}

// Says that low <= part / whole <= high.
pub spec fn is_in_range(part: Int, whole: Int, range: Range) -> Bool {
  range.low.numerator * whole <= part * range.low.denominator
    and part * range.high.denominator <= range.high.numerator * whole
}

// Says that part / whole - low and high - part / whole are both at least the margin.
pub spec fn is_inside_by(margin: Margin, part: Int, whole: Int, range: Range) -> Bool {
  (low, high, least) = (range.low, range.high, margin.share)
  above_low = part * low.denominator - low.numerator * whole
  below_high = high.numerator * whole - part * high.denominator
  above_low * least.denominator >= least.numerator * whole * low.denominator
    and below_high * least.denominator >= least.numerator * whole * high.denominator
}

pub spec fn meets_each(crop: Region, job: Job, set: RequirementSet) -> Bool {
  every requirement: Requirement {
    if set.has(requirement) {
      if requirement is :margin {
        keeps_margin(crop, job, set)
      } else {
        meets(crop, job, requirement)
      }
    }
  }
}

pub spec fn can_be_met(job: Job, set: RequirementSet) -> Bool {
  any crop: Region { meets_each(crop, job, set) }
}

// It has a bit for each requirement.
pub data RequirementSet { bits: Bits }

pub type Bits = Int where 0 <= it <= all_bits

pub const all_bits = 255
pub const all_requirements = RequirementSet { bits: all_bits }

table bit(requirement: Requirement) -> Int {
  :inside_image => 1
  :whole_head   => 2
  :ratio        => 4
  :head_height  => 8
  :eye_line     => 16
  :headroom     => 32
  :resolution   => 64
  :margin       => 128
}

pub fn RequirementSet.has(self, requirement: Requirement) -> Bool {
  @bits / bit(requirement) % 2 == 1
}

pub fn RequirementSet.without(self, requirement: Requirement) -> RequirementSet {
  claim every other: Requirement { result.has(other) == (@has(other) and other != requirement) }

  RequirementSet { bits: if @has(requirement) { @bits - bit(requirement) } else { @bits } }
}

pub fn RequirementSet.list(self) -> List<Requirement> {
  Requirement.all.filter(requirement => @has(requirement))
}

test "a set lists what hasn't been taken out" {
  expect all_requirements.list() == Requirement.all
  fewer = all_requirements.without(:ratio).without(:inside_image).without(:ratio)
  expect fewer.list() == [:whole_head, :head_height, :eye_line, :headroom, :resolution, :margin]
}
