import random
import ./model
import ./requirements { Requirement }

fn crop_text(job: Job) -> Text { largest_crop(job)?.text() else "none" }

test "a passport photo is as large as the head height allows" {
  job = model.job("3000x4000", "1000x1400+1000+900", "1500,1550", "35:45", "70%-80%", "50%-70%")
  expect crop_text(job) == "1554x1998+723+751"
}

test "both ends of a range are allowed" {
  job = model.job("100x100", "10x70+45+10", "50,40", "1:1", "0.7", "0.6")
  expect crop_text(job) == "100x100+0+0"
}

test "a size is passed over if its eye line falls between two pixels" {
  // The range has 48/95, and no whole pixel at any height from 96 to 100.
  job = model.job("100x100", "10x10+45+45", "50,50", "1:1", "0-1", "50.52%-50.53%")
  expect crop_text(job) == "95x95+3+3"
}

test "the crop moves off center to stay in the image, or to keep the head" {
  expect crop_text(model.job("99x40", "8x20+2+9", "6,20", "1:1", "0.5", "0.5")) == "40x40+0+0"
  expect crop_text(model.job("99x40", "36x20+40+9", "42,20", "1:1", "0.5", "0.5")) == "40x40+36+0"
}

test "agrees with trying every rectangle" {
  var rng = random.new(1), solved = 0
  for _ in 0..3000 {
    job = model.small_job(edit rng)
    crops = model.crops_in_image(job, Requirement.all)
    crop = largest_crop(job) else {
      expect crops.is_empty()
      continue
    }

    solved += 1
    expect crops.has(crop)
    for other in crops {
      expect other.width * other.height <= crop.width * crop.height
      if other.height == crop.height {
        expect off_center(crop, job) <= off_center(other, job)
        expect off_middle(crop, job) <= off_middle(other, job)
      }
    }
  }

  expect solved > 300
}

// These two count half pixels.
fn off_center(crop: Rect, job: Job) -> Int { (crop.left + crop.right() - 2 * job.eyes.x).abs() }

fn off_middle(crop: Rect, job: Job) -> Int {
  var allowed = List<Int>()
  for below in 0..=crop.height {
    moved = Rect { ..crop, top: job.eyes.y + below - crop.height }
    if not model.breaks(moved, job, :eye_line) { allowed.push(below) }
  }

  (allowed[0] + allowed[allowed.size - 1] - 2 * (crop.bottom() - job.eyes.y)).abs()
}
