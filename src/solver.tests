import random
import ./draws
import ./model
import ./samples { Sample, passport }

pub fn crop_box(sample: Sample) -> Text { largest_crop(sample.job())?.text() else "none" }

test "a passport photo is as large as the head height allows" {
  expect crop_box(passport) == "1554x1998+723+751"
}

test "both ends of a range are allowed" {
  sample = Sample {
    image: "100x100",
    head: "10x70+45+10",
    eyes: "50,40",
    head_height: "0.7",
    eye_line: "0.6",
  }

  expect crop_box(sample) == "100x100+0+0"
}

test "a size is passed over if its eye line falls between two pixels" {
  // The range has 48/95, and no whole pixel at any height from 96 to 100.
  sample = Sample {
    image: "100x100",
    head: "10x10+45+45",
    eyes: "50,50",
    head_height: "0-1",
    eye_line: "50.52%-50.53%",
  }

  expect crop_box(sample) == "95x95+3+3"
}

test "a margin makes the crop smaller, and can be met exactly" {
  expect crop_box(Sample { ..passport, margin: "1%" }) == "1533x1971+734+762"
  expect crop_box(Sample { ..passport, margin: "0" }) == crop_box(passport)

  square = Sample {
    image: "200x200",
    head: "10x70+95+60",
    eyes: "100,90",
    head_height: "60%-80%",
    eye_line: "50%-70%",
  }

  expect crop_box(Sample { ..square, margin: "10%" }) == "100x100+50+50"
}

test "a margin moves ends of 0 and 1 too, but not the image's edges" {
  sample = Sample {
    image: "100x100",
    head: "10x10+45+0",
    eyes: "50,5",
    head_height: "0-1",
    eye_line: "0-1",
  }

  expect crop_box(Sample { ..sample, margin: "5%" }) == "100x100+0+0"
  expect crop_box(Sample { ..sample, margin: "10%" }) == "50x50+25+0"
  expect crop_box(Sample { ..sample, eye_line: none, margin: "20%" }) == "50x50+25+0"
  expect crop_box(Sample { ..sample, headroom: "0-1", margin: "1%" }) == "none"
}

// Draws a range that's a few pixels wide at most, and is near this share of this height.
fn narrow_range(part: Int, height: Int, edit rng: random.Rng) -> QuotedRange {
  denominator = 20 + rng.below(2000)
  numerator = part * denominator / height
  draws.range_of(
    Fraction { numerator, denominator },
    Fraction { numerator: numerator + rng.below(3), denominator },
  )
}

fn tallest_by_trying(job: Job) -> Int? {
  for height in reverse job.head.height..=job.image.height {
    for top in 0..=job.head.top {
      crop = Rect { left: 0, top, width: height / job.ratio.height, height }
      if not Requirement.all.any(requirement => model.breaks(crop, job, requirement)) {
        return height
      }
    }
  }

  none
}

test "agrees with trying each height, when the eye line and the headroom seldom agree" {
  var rng = random.new(7), solved = 0
  for _ in 0..300 {
    drop = rng.below(11)
    height = 60 + rng.below(200)
    above = rng.below(height / 2)
    photo = Sample {
      image: "300x300",
      head: "1x10+0+130",
      eyes: "0,{130 + drop}",
      ratio: "1:{1 + rng.below(3)}",
      head_height: "0-1",
    }

    job = Job {
      ..photo.job(),
      eye_line: narrow_range(height - above - drop, height + 1, edit rng),
      headroom: narrow_range(above, height, edit rng),
    }

    crop = largest_crop(job)
    expect crop?.height == tallest_by_trying(job)
    if crop is some(found) {
      solved += 1
      expect not Requirement.all.any(requirement => model.breaks(found, job, requirement))
    }
  }

  expect 30 < solved < 270
}

test "agrees with trying every rectangle" {
  rules = each(draws.Rules.all)
  var rng = random.new(1), solved = 0
  for _ in 0..3000 {
    job = draws.small_job(rules, edit rng)
    crop = largest_crop(job)
    expect crop == model.best_crop(job)
    if crop is not none { solved += 1 }
  }

  expect solved > 300
}
