import random
import ./bounds { GivenMargin }
import ./numbers { Ends, ends_of }
import ./prints { Print }
import ./samples { read_margin, read_range }

fn narrowed(range: Str, margin: Str) -> Range { read_margin(margin).narrow(read_range(range)) }

fn inner_ends(range: Str, margin: Str) -> Ends { ends_of(narrowed(range, margin)) }

test inner_ends {
  "70%-80%", "1%"       => ((71, 100), (79, 100))
  "32/45-36/45", "1/90" => ((13, 18), (71, 90))
  "0-1", "0.1"          => ((1, 10), (9, 10))
  "70%-80%", "0"        => ((7, 10), (4, 5))
  "75%", "0"            => ((3, 4), (3, 4))
  "70%-80%", "5%"       => ((3, 4), (3, 4))
  "0-1", "1/2"          => ((1, 2), (1, 2))
}

fn misfit(range: Str, margin: Str) -> Misfit? {
  _ = narrowed(range, margin) catch e { return e }
  none
}

test misfit {
  "70%-80%", "5.0001%" => :too_wide
  "75%", "0.000001"    => :too_wide
  "0-1%", "2%"         => :too_wide
  "99%-1", "2%"        => :too_wide
  "0-1", "1"           => :too_wide
}

test "an end and the margin are combined over their least common denominator" {
  expect narrowed("32/45-36/45", "1/90") == read_range("65/90-71/90")
  expect narrowed("0.500000000000000000-1", "1/7") == read_range("9/14-6/7")
}

test "the longest numbers are combined exactly, if they have a denominator in common" {
  expect narrowed("0.111111111111111111-0.999999999999999999", "0.000000000000000001")
    == read_range("0.111111111111111112-0.999999999999999998")
  expect narrowed("1/999999999999999999-1", "0.000000000000000000")
    == read_range("1/999999999999999999-1")
  expect misfit(each("0.111111111111111111-1", "0-0.999999999999999999"), "1/7") == :too_fine
}

// Draws a length, a decimal, a percentage or a quotient that's as long as README.md calls safe. An
// end of a range is typed like a margin, so this stands for either.
fn long_end(edit rng: random.Rng) -> GivenMargin {
  digits = rng.below(90_000_000).zero_pad(8)
  text = match rng.below(5) {
    0 => ".{digits[..6]}mm"
    1 => ".{digits[..6]}in"
    2 => "0.{digits}"
    3 => "{digits[..2]}.{digits[2..]}%"
    else => "{digits}/{99_999_999 - rng.below(1000)}"
  }

  GivenMargin.read(text) else panic("a bad end")
}

test "numbers of up to 8 digits always combine, on a print of up to a meter" (seed: u64) {
  var rng = random.new(seed)
  for print in ["1x999.997mm", "1x39.3699in", "35x45mm", "2x2in"] {
    end = long_end(edit rng).on(Print.read(print))
    margin = long_end(edit rng).on(Print.read(print))
    expect over_one_denominator(end.share, margin.share) is not none
  }
}
