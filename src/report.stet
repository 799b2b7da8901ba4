// Puts the answer into words.
import ./geometry { Coordinate, Pixels, Rect }
import ./heights { Heights, is_true_of }
import ./percentages { percent }
import ./placing { lowest_safe_top }
import ./preferences { has_margin_above }
import ./requirements { Job, Requirement, RequirementSet, meets }

pub fn crop_text(job: Job, crop: Rect) -> Text {
  proved require meets(crop.region(), job, :inside_image) and meets(crop.region(), job, :whole_head)

  spec right = crop.left + crop.width
  spec bottom = crop.top + crop.height
  claim result
    == "crop:        {crop.width}x{crop.height}+{crop.left}+{crop.top}\n"
      + "edges:       left {crop.left}, top {crop.top}, right {right}, bottom {bottom}\n"
      + "head height: {share_text(job, job.head.height, crop.height)}\n"
      + "eye line:    {share_text(job, bottom - job.eyes.y, crop.height)}\n"
      + (if job.headroom is not none or not has_margin_above(job, crop.top, crop.height) {
        "headroom:    {share_text(job, job.head.top - crop.top, crop.height)}\n"
      } else {
        ""
      })
      + (if job.print is some(print) { "resolution:  {print.dpi(crop.height)} dpi\n" } else { "" })

  var text = """
    crop:        {crop}
    edges:       left {crop.left}, top {crop.top}, right {crop.right()}, bottom {crop.bottom()}
    head height: {share_text(job, job.head.height, crop.height)}
    eye line:    {share_text(job, crop.bottom() - job.eyes.y, crop.height)}

    """

  // With no range, the headroom is only shown to warn that it's less than the margin.
  if job.headroom is not none or crop.top > lowest_safe_top(job, crop.height) {
    text.add("headroom:    {share_text(job, job.head.top - crop.top, crop.height)}\n")
  }

  if job.print is some(print) { text.add("resolution:  {print.dpi(crop.height)} dpi\n") }
  text
}

fn share_text(job: Job, part: Int, whole: Pixels) -> Text {
  require 0 <= part <= whole
  claim result
    == if job.print is some(print) {
      "{part} of {whole} px ({percent(part, whole)}, {print.length_text(part, whole)})"
    } else {
      "{part} of {whole} px ({percent(part, whole)})"
    }

  printed = if job.print is some(print) { ", {print.length_text(part, whole)}" } else { "" }
  "{part} of {whole} px ({percent(part, whole)}{printed})"
}

pub fn conflicts_text(job: Job, conflicts: [RequirementSet]) -> Text {
  proved require every conflict in conflicts { job.gives_each(conflict) }

  var text = "No crop is possible.\n"
  for conflict in conflicts {
    members = conflict.list()
    text.add(
      if members.size == 1 {
        "\nThis requirement can't be met:\n"
      } else {
        "\nThese requirements can't be met together:\n"
      }
    )

    for requirement in members { text.add("  {explanation(job, requirement, conflict)}\n") }
  }

  if conflicts.size > 1 {
    text.add("\nEach of these {conflicts.size} conflicts has to be resolved.\n")
  }

  text
}

// Names a requirement, and gives the numbers that matter to this conflict.
fn explanation(job: Job, requirement: Requirement, conflict: RequirementSet) -> Text {
  proved require job.gives(requirement)
  claim if requirement is :inside_image {
    result.ends_with(
      " {job.image.width}x{job.image.height} px"
        + room_text(conflict, job.eyes.y, job.image.height - job.eyes.y)
    )
  }

  claim if requirement is :whole_head {
    result.ends_with(
      " {job.head}" + room_text(
        conflict,
        job.eyes.y - job.head.top,
        job.head.top + job.head.height - job.eyes.y,
      )
    )
  }

  spec lowest = job.ratio.in_lowest_terms()
  claim if requirement is :ratio {
    lowest.is_unit_of(job.ratio)
      and result.ends_with(" multiple of {lowest.width}x{lowest.height} px")
  }

  claim if requirement is :head_height {
    any needed: Heights {
      is_true_of(needed, job.head.height, job.head_height.shares)
        and result.ends_with(" for a {job.head.height} px head {heights_text(needed)}")
    }
  }

  claim if requirement is :resolution and job.min_dpi is some(dpi) and job.print is some(print) {
    any least: Pixels {
      print.has_dpi(least, dpi)
        and not print.has_dpi(least - 1, dpi)
        and result == "resolution: {dpi} dpi needs a crop at least {least} px tall"
    }
  }

  claim if requirement is :margin and conflict.has(:head_height) {
    any needed: Heights {
      is_true_of(needed, job.head.height, job.allowed(job.head_height, conflict))
        and result.ends_with(" a {job.head.height} px head {heights_text(needed)}")
    }
  }

  // Each range, and the margin, is repeated as it was typed.
  claim match requirement {
    :head_height => result.starts_with("head height: {job.head_height.text} for a ")
    :eye_line =>
      job.eye_line is some(range) and result.starts_with("eye line: {range.text} of the ")
    :headroom =>
      job.headroom is some(range) and result.starts_with("headroom: {range.text} of the ")
    :margin => job.margin is some(margin)
      and result.starts_with("margin: each measure must be at least {margin.text} inside ")
    :inside_image | :whole_head | :ratio | :resolution => true
  }

  match requirement {
    :inside_image => {
      "inside the image: it is {job.image} px{around_eyes(job, conflict, 0, job.image.height)}"
    }
    :whole_head => {
      "whole head: its box is {job.head}{around_eyes(job, conflict, job.head.top, job.head.height)}"
    }
    :ratio => {
      unit = job.ratio.in_lowest_terms()
      "ratio: the crop must be a whole multiple of {unit.width}x{unit.height} px"
    }
    :head_height => {
      needed = heights.for_head(job.head.height, job.head_height.shares)
      "head height: {job.head_height.text} for a {job.head.height} px head {heights_text(needed)}"
    }
    :eye_line => {
      range = given(job.eye_line)
      "eye line: {range.text} of the crop's height must be below the eyes, in whole pixels"
    }
    :headroom => {
      range = given(job.headroom)
      "headroom: {range.text} of the crop's height must be above the crown "
        + "(y = {job.head.top}), in whole pixels"
    }
    :resolution => {
      dpi = given(job.min_dpi)
      "resolution: {dpi} dpi needs a crop at least {given(job.print).shortest_with(dpi)} px tall"
    }
    :margin => {
      margin = given(job.margin)
      rule = "margin: each measure must be at least {margin.text} inside both ends of its range"
      if not conflict.has(:head_height) { return rule }
      needed = heights.for_head(job.head.height, job.allowed(job.head_height, conflict))
      "{rule}, so a {job.head.height} px head {heights_text(needed)}"
    }
  }
}

fn given<T>(take rule: T?) -> T {
  proved require rule is not none

  rule else panic("a requirement that's left out is in no conflict")
}

// What has to be said of the room above and below the eyes.
spec fn room_text(conflict: RequirementSet, above: Int, below: Int) -> [u8] {
  if not conflict.has(:eye_line) { return [] }
  if above < 0 or below < 0 { return ", and the eyes are outside it".bytes }
  ", with {above} px above the eyes and {below} below".bytes
}

// Says how the eyes divide the image or the head, if the eye line is in the conflict.
fn around_eyes(job: Job, conflict: RequirementSet, top: Coordinate, height: Pixels) -> Text {
  bottom = top + height
  if not conflict.has(:eye_line) { return "" }
  if job.eyes.y < top or job.eyes.y > bottom { return ", and the eyes are outside it" }
  ", with {job.eyes.y - top} px above the eyes and {bottom - job.eyes.y} below"
}

fn heights_text(needed: Heights) -> Text {
  match needed {
    :impossible => "fits no crop"
    :at_least(shortest) => "needs a crop at least {shortest} px tall"
    :exactly(only) => "needs a crop exactly {only} px tall"
    :from_to(shortest, tallest) => "needs a crop {shortest} to {tallest} px tall"
    :between(short, tall) => "needs a height between {short} and {tall} px, which isn't whole"
  }
}
