import random
import ./model

fn crop_box(job: Job) -> Text { largest_crop(job)?.text() else "none" }

test "a passport photo is as large as the head height allows" {
  job = model.job("3000x4000", "1000x1400+1000+900", "1500,1550", "35:45", "70%-80%", "50%-70%")
  expect crop_box(job) == "1554x1998+723+751"
}

test "both ends of a range are allowed" {
  job = model.job("100x100", "10x70+45+10", "50,40", "1:1", "0.7", "0.6")
  expect crop_box(job) == "100x100+0+0"
}

test "a size is passed over if its eye line falls between two pixels" {
  // The range has 48/95, and no whole pixel at any height from 96 to 100.
  job = model.job("100x100", "10x10+45+45", "50,50", "1:1", "0-1", "50.52%-50.53%")
  expect crop_box(job) == "95x95+3+3"
}

test "the crop moves off center to stay in the image, or to keep the head" {
  expect crop_box(model.job("99x40", "8x20+2+9", "6,20", "1:1", "0.5", "0.5")) == "40x40+0+0"
  expect crop_box(model.job("99x40", "36x20+40+9", "42,20", "1:1", "0.5", "0.5")) == "40x40+36+0"
}

test "the eye line is measured from the middle of its range, not of the whole pixels in it" {
  // The range is 409.5 to 573.3 px, whose middle is 491.4. That of 410 to 573 would be 491.5.
  job = model.job("1200x1600", "396x584+368+402", "547,678", "35:45", "32/45-36/45", "50%-70%")
  expect crop_box(job) == "637x819+229+350"
}

test "of two places that are equally good, the crop takes the one to the right, or down" {
  // The eyes are 20 px from the left and the top, and 21 from the right and the bottom.
  job = model.job("100x100", "10x10+45+45", "50,50", "1:1", "10/41", "0-1")
  expect crop_box(job) == "41x41+30+30"
}

test "with no eye line, a tie in the headroom moves the crop down" {
  // The middle of the range is 20.5 px.
  job = model.job("100x100", "10x10+45+45", "50,50", "1:1", "10/41", "0-1")
  expect crop_box(Job { ..job, eye_line: none, headroom: model.read_range("0-1") }) == "41x41+30+25"
}

test "a margin makes the crop smaller, and can be met exactly" {
  job = model.job("3000x4000", "1000x1400+1000+900", "1500,1550", "35:45", "70%-80%", "50%-70%")
  expect crop_box(model.with_margin(job, "1%")) == "1533x1971+734+762"
  expect crop_box(model.with_margin(job, "0")) == crop_box(job)

  square = model.job("200x200", "10x70+95+60", "100,90", "1:1", "60%-80%", "50%-70%")
  expect crop_box(model.with_margin(square, "10%")) == "100x100+50+50"
}

test "a margin moves ends of 0 and 1 too, but not the image's edges" {
  job = model.job("100x100", "10x10+45+0", "50,5", "1:1", "0-1", "0-1")
  expect crop_box(model.with_margin(job, "5%")) == "100x100+0+0"
  expect crop_box(model.with_margin(job, "10%")) == "50x50+25+0"
  expect crop_box(model.with_margin(Job { ..job, eye_line: none }, "20%")) == "50x50+25+0"
  expect crop_box(model.with_margin(Job { ..job, headroom: model.read_range("0-1") }, "1%"))
    == "none"
}

test "the room above the crown is the margin rounded up, or else the most that's allowed" {
  // The crop is 100 px tall. These eye lines are best met with the top edge on the crown, at 60.
  job = model.job("200x200", "10x70+95+60", "100,90", "1:1", "0-1", "60%-90%")
  texts = [("0", "70%"), ("4%", "66%-74%"), ("4.001%", "65.999%-75%"), ("7%", "63%-77%")].map(
    ((margin, head_height)) => {
      crop_box(model.with_margin(Job { ..job, head_height: model.read_range(head_height) }, margin))
    }
  )

  // A margin of 7% keeps the eye line at 67% or more, which leaves 3 px.
  expect texts == ["100x100+50+60", "100x100+50+56", "100x100+50+55", "100x100+50+57"]
}

// Draws a range that's a few pixels wide at most, and is near this share of this height.
fn narrow_range(part: Int, height: Int, edit rng: random.Rng) -> Range {
  denominator = 20 + rng.below(2000)
  numerator = part * denominator / height
  model.range_of(
    Fraction { numerator, denominator },
    Fraction { numerator: numerator + rng.below(3), denominator },
  )
}

fn tallest_by_trying(job: Job) -> Int? {
  for height in reverse job.head.height..=job.image.height {
    for top in 0..=job.head.top {
      crop = Rect { left: 0, top, width: height / job.ratio.height, height }
      if not Requirement.all.any(requirement => model.breaks(crop, job, requirement)) {
        return height
      }
    }
  }

  none
}

test "agrees with trying each height, when the eye line and the headroom seldom agree" {
  var rng = random.new(7), solved = 0
  for _ in 0..300 {
    drop = rng.below(11)
    height = 60 + rng.below(200)
    above = rng.below(height / 2)
    job = Job {
      ..model.job("300x300", "1x10+0+130", "0,{130 + drop}", "1:{1 + rng.below(3)}", "0-1", "0-1"),
      eye_line: narrow_range(height - above - drop, height + 1, edit rng),
      headroom: narrow_range(above, height, edit rng),
    }

    crop = largest_crop(job)
    expect crop?.height == tallest_by_trying(job)
    if crop is some(found) {
      solved += 1
      expect not Requirement.all.any(requirement => model.breaks(found, job, requirement))
    }
  }

  expect 30 < solved < 270
}

test "agrees with trying every rectangle" {
  rules = each(model.Rules.all)
  var rng = random.new(1), solved = 0
  for _ in 0..3000 {
    job = model.small_job(rules, edit rng)
    crop = largest_crop(job)
    expect crop == model.best_crop(job)
    if crop is not none { solved += 1 }
  }

  expect solved > 300
}
