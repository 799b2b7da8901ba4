import ./samples { Sample }
import ./solver { crop_box }

// Its crop is 41 px a side, so the eyes can't be exactly in the middle.
const odd_size = Sample {
  image: "100x100",
  head: "10x10+45+45",
  eyes: "50,50",
  head_height: "10/41",
}

test "the crop moves off center to stay in the image, or to keep the head" {
  expect crop_box(Sample {
    image: "99x40",
    head: "8x20+2+9",
    eyes: "6,20",
    head_height: "0.5",
    eye_line: "0.5",
  }) == "40x40+0+0"

  expect crop_box(Sample {
    image: "99x40",
    head: "36x20+40+9",
    eyes: "42,20",
    head_height: "0.5",
    eye_line: "0.5",
  }) == "40x40+36+0"
}

test "the eye line is measured from the middle of its range, not of the whole pixels in it" {
  // The range is 409.5 to 573.3 px, whose middle is 491.4. That of 410 to 573 would be 491.5.
  sample = Sample {
    image: "1200x1600",
    head: "396x584+368+402",
    eyes: "547,678",
    ratio: "35:45",
    head_height: "32/45-36/45",
    eye_line: "50%-70%",
  }

  expect crop_box(sample) == "637x819+229+350"
}

test "of two places that are equally good, the crop takes the one to the right, or down" {
  // The eyes are 20 px from the left and the top, and 21 from the right and the bottom.
  sample = Sample { ..odd_size, eye_line: "0-1" }
  expect crop_box(sample) == "41x41+30+30"
}

test "with no eye line, a tie in the headroom moves the crop down" {
  // The middle of the range is 20.5 px.
  sample = Sample { ..odd_size, headroom: "0-1" }
  expect crop_box(sample) == "41x41+30+25"
}

test "the room above the crown is the margin rounded up, or else the most that's allowed" {
  // The crop is 100 px tall. These eye lines are best met with the top edge on the crown, at 60.
  sample = Sample {
    image: "200x200",
    head: "10x70+95+60",
    eyes: "100,90",
    head_height: "0-1",
    eye_line: "60%-90%",
  }

  texts = [("0", "70%"), ("4%", "66%-74%"), ("4.001%", "65.999%-75%"), ("7%", "63%-77%")].map(
    ((margin, head_height)) => crop_box(Sample { ..sample, head_height, margin })
  )

  // A margin of 7% keeps the eye line at 67% or more, which leaves 3 px.
  expect texts == ["100x100+50+60", "100x100+50+56", "100x100+50+55", "100x100+50+57"]
}
