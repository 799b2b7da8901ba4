// Makes the jobs of worked examples from text.
import ./bounds { GivenRange }
import ./decimals { read_fraction }
import ./fractions { Range }
import ./geometry { Dimensions, Point, Rect }
import ./margins { Margin }
import ./ratios { Ratio }
import ./requirements { Job, QuotedRange }

// A job with no print, as its options would be typed.
pub data Sample {
  image: Text,
  head: Text,
  eyes: Text,
  ratio: Text = "1:1",
  head_height: Text,
  eye_line: Text? = none,
  headroom: Text? = none,
  margin: Text? = none,
}

pub const passport = Sample {
  image: "3000x4000",
  head: "1000x1400+1000+900",
  eyes: "1500,1550",
  ratio: "35:45",
  head_height: "70%-80%",
  eye_line: "50%-70%",
}

pub fn Sample.job(self) -> Job {
  Job {
    image: Dimensions.read(@image) else panic("a bad image"),
    head: Rect.read(@head) else panic("a bad head"),
    eyes: Point.read(@eyes) else panic("bad eyes"),
    ratio: Ratio.read(@ratio) else panic("a bad ratio"),
    head_height: read_quoted(@head_height),
    eye_line: @eye_line.map(text => read_quoted(text)),
    headroom: @headroom.map(text => read_quoted(text)),
    margin: @margin.map(text => read_margin(text)),
  }
}

fn read_quoted(text: Str) -> QuotedRange { QuotedRange { text, shares: read_range(text) } }

pub fn read_range(text: Str) -> Range { try_read_range(text) else panic("a bad range") }

// Returns none if a job with no print would refuse the range.
pub fn try_read_range(text: Str) -> Range? {
  range = (try GivenRange.read(text)).on(none) catch _ { return none }
  range.shares
}

pub fn read_margin(text: Str) -> Margin {
  Margin { text, share: read_fraction(text) else panic("a bad margin") }
}
