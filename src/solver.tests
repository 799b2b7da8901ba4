import random
import ./draws
import ./model

pub fn crop_box(job: Job) -> Text { largest_crop(job)?.text() else "none" }

test "a passport photo is as large as the head height allows" {
  job = model.job("3000x4000", "1000x1400+1000+900", "1500,1550", "35:45", "70%-80%", "50%-70%")
  expect crop_box(job) == "1554x1998+723+751"
}

test "both ends of a range are allowed" {
  job = model.job("100x100", "10x70+45+10", "50,40", "1:1", "0.7", "0.6")
  expect crop_box(job) == "100x100+0+0"
}

test "a size is passed over if its eye line falls between two pixels" {
  // The range has 48/95, and no whole pixel at any height from 96 to 100.
  job = model.job("100x100", "10x10+45+45", "50,50", "1:1", "0-1", "50.52%-50.53%")
  expect crop_box(job) == "95x95+3+3"
}

test "a margin makes the crop smaller, and can be met exactly" {
  job = model.job("3000x4000", "1000x1400+1000+900", "1500,1550", "35:45", "70%-80%", "50%-70%")
  expect crop_box(model.with_margin(job, "1%")) == "1533x1971+734+762"
  expect crop_box(model.with_margin(job, "0")) == crop_box(job)

  square = model.job("200x200", "10x70+95+60", "100,90", "1:1", "60%-80%", "50%-70%")
  expect crop_box(model.with_margin(square, "10%")) == "100x100+50+50"
}

test "a margin moves ends of 0 and 1 too, but not the image's edges" {
  job = model.job("100x100", "10x10+45+0", "50,5", "1:1", "0-1", "0-1")
  expect crop_box(model.with_margin(job, "5%")) == "100x100+0+0"
  expect crop_box(model.with_margin(job, "10%")) == "50x50+25+0"
  expect crop_box(model.with_margin(Job { ..job, eye_line: none }, "20%")) == "50x50+25+0"
  expect crop_box(model.with_margin(Job { ..job, headroom: model.read_range("0-1") }, "1%"))
    == "none"
}

// Draws a range that's a few pixels wide at most, and is near this share of this height.
fn narrow_range(part: Int, height: Int, edit rng: random.Rng) -> Range {
  denominator = 20 + rng.below(2000)
  numerator = part * denominator / height
  draws.range_of(
    Fraction { numerator, denominator },
    Fraction { numerator: numerator + rng.below(3), denominator },
  )
}

fn tallest_by_trying(job: Job) -> Int? {
  for height in reverse job.head.height..=job.image.height {
    for top in 0..=job.head.top {
      crop = Rect { left: 0, top, width: height / job.ratio.height, height }
      if not Requirement.all.any(requirement => model.breaks(crop, job, requirement)) {
        return height
      }
    }
  }

  none
}

test "agrees with trying each height, when the eye line and the headroom seldom agree" {
  var rng = random.new(7), solved = 0
  for _ in 0..300 {
    drop = rng.below(11)
    height = 60 + rng.below(200)
    above = rng.below(height / 2)
    job = Job {
      ..model.job("300x300", "1x10+0+130", "0,{130 + drop}", "1:{1 + rng.below(3)}", "0-1", "0-1"),
      eye_line: narrow_range(height - above - drop, height + 1, edit rng),
      headroom: narrow_range(above, height, edit rng),
    }

    crop = largest_crop(job)
    expect crop?.height == tallest_by_trying(job)
    if crop is some(found) {
      solved += 1
      expect not Requirement.all.any(requirement => model.breaks(found, job, requirement))
    }
  }

  expect 30 < solved < 270
}

test "agrees with trying every rectangle" {
  rules = each(draws.Rules.all)
  var rng = random.new(1), solved = 0
  for _ in 0..3000 {
    job = draws.small_job(rules, edit rng)
    crop = largest_crop(job)
    expect crop == model.best_crop(job)
    if crop is not none { solved += 1 }
  }

  expect solved > 300
}
