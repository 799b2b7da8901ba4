import ./conflicts
import ./samples { Sample, passport }

fn why_not(sample: Sample) -> Text {
  job = sample.job()
  conflicts_text(job, conflicts.find(job))
}

test "a crop is shown with its measurements" {
  job = passport.job()
  expect crop_text(job, Rect { left: 723, top: 751, width: 1554, height: 1998 }) == """
    crop:        1554x1998+723+751
    edges:       left 723, top 751, right 2277, bottom 2749
    head height: 1400 of 1998 px (70.07%)
    eye line:    1199 of 1998 px (60.01%)

    """
}

test "a single requirement is named alone" {
  expect why_not(Sample { ..passport, head_height: "75%" }) == """
    No crop is possible.

    This requirement can't be met:
      head height: 75% for a 1400 px head needs a height between 1866 and 1867 px, which isn't whole

    """
}

test "each conflict has its own paragraph" {
  expect why_not(Sample { ..passport, head: "1600x1400+700+10", eyes: "1500,500" }) == """
    No crop is possible.

    These requirements can't be met together:
      whole head: its box is 1600x1400+700+10
      ratio: the crop must be a whole multiple of 7x9 px
      head height: 70%-80% for a 1400 px head needs a crop 1750 to 2000 px tall

    These requirements can't be met together:
      inside the image: it is 3000x4000 px, with 500 px above the eyes and 3500 below
      whole head: its box is 1600x1400+700+10, with 490 px above the eyes and 910 below
      ratio: the crop must be a whole multiple of 7x9 px
      eye line: 50%-70% of the crop's height must be below the eyes, in whole pixels

    These requirements can't be met together:
      inside the image: it is 3000x4000 px, with 500 px above the eyes and 3500 below
      head height: 70%-80% for a 1400 px head needs a crop 1750 to 2000 px tall
      eye line: 50%-70% of the crop's height must be below the eyes, in whole pixels

    Each of these 3 conflicts has to be resolved.

    """
}

test "a conflict that the margin causes quotes the range as typed, and says what's left of it" {
  sample = Sample {
    image: "3000x1760",
    head: "1000x1400+1000+100",
    eyes: "1500,750",
    head_height: "70%-80%",
    eye_line: "0-1",
    margin: "1%",
  }

  expect why_not(sample) == """
    No crop is possible.

    These requirements can't be met together:
      inside the image: it is 3000x1760 px
      head height: 70%-80% for a 1400 px head needs a crop 1750 to 2000 px tall
      margin: each measure must be at least 1% inside both ends of its range, so a 1400 px head needs a crop 1773 to 1971 px tall

    """
}

test "the head height is turned into heights of crop" {
  texts = ["0", "0-80%", "70%", "2/3-3/4"].map(range => {
    job = Sample { ..passport, head_height: range }.job()
    heights_text(heights.for_head(job.head.height, job.head_height.shares))
  })

  expect texts == [
    "fits no crop",
    "needs a crop at least 1750 px tall",
    "needs a crop exactly 2000 px tall",
    "needs a crop 1867 to 2100 px tall",
  ]
}

test "a height beyond the largest size is still given in full" {
  expect why_not(Sample { ..passport, head_height: "0.000000000000000001" })
    .contains("needs a crop exactly 1400000000000000000000 px tall\n")
}

test "eyes outside the image aren't given a negative distance" {
  expect why_not(Sample { ..passport, head: "1000x1400+1000-700", eyes: "1500,-50" })
    .contains("inside the image: it is 3000x4000 px, and the eyes are outside it\n")
}
