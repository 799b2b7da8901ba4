import ./model
import ./solver { crop_box }

test "the crop moves off center to stay in the image, or to keep the head" {
  expect crop_box(model.job("99x40", "8x20+2+9", "6,20", "1:1", "0.5", "0.5")) == "40x40+0+0"
  expect crop_box(model.job("99x40", "36x20+40+9", "42,20", "1:1", "0.5", "0.5")) == "40x40+36+0"
}

test "the eye line is measured from the middle of its range, not of the whole pixels in it" {
  // The range is 409.5 to 573.3 px, whose middle is 491.4. That of 410 to 573 would be 491.5.
  job = model.job("1200x1600", "396x584+368+402", "547,678", "35:45", "32/45-36/45", "50%-70%")
  expect crop_box(job) == "637x819+229+350"
}

test "of two places that are equally good, the crop takes the one to the right, or down" {
  // The eyes are 20 px from the left and the top, and 21 from the right and the bottom.
  job = model.job("100x100", "10x10+45+45", "50,50", "1:1", "10/41", "0-1")
  expect crop_box(job) == "41x41+30+30"
}

test "with no eye line, a tie in the headroom moves the crop down" {
  // The middle of the range is 20.5 px.
  job = model.job("100x100", "10x10+45+45", "50,50", "1:1", "10/41", "0-1")
  expect crop_box(Job { ..job, eye_line: none, headroom: model.read_range("0-1") }) == "41x41+30+25"
}

test "the room above the crown is the margin rounded up, or else the most that's allowed" {
  // The crop is 100 px tall. These eye lines are best met with the top edge on the crown, at 60.
  job = model.job("200x200", "10x70+95+60", "100,90", "1:1", "0-1", "60%-90%")
  texts = [("0", "70%"), ("4%", "66%-74%"), ("4.001%", "65.999%-75%"), ("7%", "63%-77%")].map(
    ((margin, head_height)) => {
      crop_box(model.with_margin(Job { ..job, head_height: model.read_range(head_height) }, margin))
    }
  )

  // A margin of 7% keeps the eye line at 67% or more, which leaves 3 px.
  expect texts == ["100x100+50+60", "100x100+50+56", "100x100+50+55", "100x100+50+57"]
}
