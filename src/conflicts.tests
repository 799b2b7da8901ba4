import random
import ./draws
import ./model
import ./samples { Sample, passport }

fn names(sample: Sample) -> List<Text> {
  find(sample.job()).map(set => set.list().map(requirement => requirement.name).join(" "))
}

test "a job that has a crop has no conflict" { expect names(passport).is_empty() }

test "a head that's cut off" {
  sample = Sample { ..passport, head: "1000x1400+1000-1", eyes: "1500,650" }
  expect names(sample) == ["inside_image whole_head"]
}

test "too little room above the head" {
  sample = Sample { ..passport, head: "1000x1400+1000+10", eyes: "1500,500" }
  expect names(sample) == ["inside_image head_height eye_line"]
}

test "a head that's too wide for the print, in any image" {
  sample = Sample { ..passport, head: "1600x1400+700+900" }
  expect names(sample) == ["whole_head ratio head_height"]
}

test "a ratio that no whole number of pixels in the image has" {
  sample = Sample { ..passport, ratio: "3001:4000", head_height: "0-1", eye_line: "0-1" }
  expect names(sample) == ["inside_image ratio"]
}

test "a head height that no whole number of pixels gives" {
  sample = Sample { ..passport, head_height: "75%" }
  expect names(sample) == ["head_height"]
}

test "separate causes are all named" {
  sample = Sample { ..passport, head: "1600x1400+700-1", eyes: "1500,650" }
  expect names(sample) == ["inside_image whole_head", "whole_head ratio head_height"]
}

test "a margin is named just in the conflicts that wouldn't be there without it" {
  // The head needs a crop of at least 1750 px, or 1773 with the margin.
  names_by_height = [1749, 1772, 1773].map(height => {
    sample = Sample {
      image: "3000x{height}",
      head: "1000x1400+1000+100",
      eyes: "1500,750",
      head_height: "70%-80%",
      eye_line: "0-1",
      margin: "1%",
    }

    names(sample)
  })

  expect names_by_height == [["inside_image head_height"], ["inside_image head_height margin"], []]
}

test "a conflict that giving up the margin would leave is named too" {
  // The margin leaves just 75%, and no whole number of pixels gives that.
  sample = Sample {
    image: "3000x1749",
    head: "1000x1400+1000+100",
    eyes: "1500,750",
    head_height: "70%-80%",
    eye_line: "0-1",
    margin: "5%",
  }

  expect names(sample) == ["inside_image head_height", "head_height margin"]
}

test "a crop that meets each set is found just when the set has no conflict in it" {
  set_time_limit(120s)
  rules = each(draws.Rules.all)
  var rng = random.new(2)
  for _ in 0..300 {
    job = draws.small_job(rules, edit rng)
    conflicts = find(job)
    met = model.groups_met(job)
    for bits in 0..=all_bits {
      kept = RequirementSet { bits }
      is_blocked = conflicts.any(conflict => (conflict.bits & bits) == conflict.bits)
      if has_crop(job, kept) {
        expect not is_blocked
        expect model.is_met(met, bits)
      } else {
        expect is_blocked
        expect model.crops_in_image(job, kept.list()).is_empty()
      }
    }
  }
}

test "agrees with trying rectangles in and out of the image" {
  rules = each(draws.Rules.all)
  var rng = random.new(3)
  for _ in 0..200 {
    job = draws.small_job(rules, edit rng)
    expect find(job).map(set => set.list()) == model.conflicts(job)
  }
}

test "requirements don't conflict just because the crop that meets them is enormous" {
  // A height of 9 * 10^18 px suits both this ratio and this eye line.
  two_thirds = "0.666666666666666667"
  sample = Sample { ..passport, head_height: "0-1", eye_line: two_thirds }
  expect names(sample) == ["inside_image eye_line"]
}

test "a head height that needs an enormous crop is stopped by the image" {
  tiny = "0.000000000000000001"
  sample = Sample { ..passport, ratio: "1:1", head_height: tiny, eye_line: "0-1" }
  expect names(sample) == ["inside_image head_height"]
}

test "an eye line and a headroom that leave no room for the forehead conflict" {
  sample = Sample { ..passport, head_height: "0-1", eye_line: "60%-70%", headroom: "40%-50%" }
  expect names(sample).has("eye_line headroom")
}

test "an eye line and a headroom don't conflict just because they need an enormous crop" {
  // They leave 1 / (10^18 * (10^18 - 1)) of the height for the forehead, which is 10^18 px tall.
  most = Int(10).pow(18)
  sample = Sample {
    image: "1x{most}",
    head: "1x{most}+0+0",
    eyes: "0,{most}",
    head_height: "0-1",
    eye_line: "{most - 2}/{most - 1}-1",
    headroom: "1/{most}-1",
  }

  expect names(sample) == [
    "inside_image whole_head ratio",
    "inside_image ratio head_height",
    "inside_image eye_line",
    "inside_image headroom",
  ]
}
