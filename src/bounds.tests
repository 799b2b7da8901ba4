import random
import ./numbers { DrawnDecimal, Ends, draw_decimal, ends_of, is_worth, scaled, spellings }
import ./ratios { Ratio }
import ./samples { read_range, try_read_range }

fn range_on(text: Str, print: Str) -> Range {
  given = GivenRange.read(text) else panic("a malformed range")
  given.on(Print.read(print)).shares
}

fn shares_on(text: Str, print: Str) -> Ends { ends_of(range_on(text, print)) }

test shares_on {
  "9mm-36mm", "35x45mm"     => ((1, 5), (4, 5))
  "36mm", "35x45mm"         => ((4, 5), (4, 5))
  "0mm-45mm", "35x45mm"     => ((0, 1), (1, 1))
  "1in-38.1mm", "2x2in"     => ((1, 2), (3, 4))
  ".5in-2in", "50.8x50.8mm" => ((1, 4), (1, 1))
  "4.5mm-10%", "35x45mm"    => ((1, 10), (1, 10))
  "50%-36mm", "35x45mm"     => ((1, 2), (4, 5))
  "0-36mm", "35x45mm"       => ((0, 1), (4, 5))
  "0.0/3-36mm", "35x45mm"   => ((0, 1), (4, 5))
  "9mm-100%", "35x45mm"     => ((1, 5), (1, 1))
  "0.5-80%", "35x45mm"      => ((1, 2), (4, 5))
  "70%-80%", ""             => ((7, 10), (4, 5))
}

fn problem_on(text: Str, print: Str) -> Problem? {
  _ = range_on(text, print) catch e { return e }
  none
}

test problem_on {
  "0.5-36mm", "35x45mm"      => :no_unit
  "32-36mm", "35x45mm"       => :no_unit
  "50mm-0.4", "35x45mm"      => :no_unit
  "1mm-0", "35x45mm"         => :falls
  "70%-36mm", ""             => :no_print
  "0mm-100%", ""             => :no_print
  "0mm-1", ""                => :no_unit_or_print
  "1mm-45.0001mm", "35x45mm" => :too_long
  "1.772in", "35x45mm"       => :too_long
  "4.50001mm-10%", "35x45mm" => :falls
  "1in-25.3999mm", "2x2in"   => :falls
  "0.8-0.7", ""              => :falls
}

test "a length that's malformed, or has more than six digits, is refused" {
  expect GivenRange.read(
    each("mm", ".mm", "1-1/8in", "32mm-", "1/2in", "3cm", "3MM", "3 mm", "3%mm")
  ) is none
  expect GivenRange.read(each("1234567mm", "32.00000mm", "0.123456in", "1mm-1.234567in")) is none
}

test "a range is shown as it was typed" {
  text = each(
    "3mm-5.50mm",
    "1.0in-040mm",
    ".000001in-10.0%",
    "34mm-34.0mm",
    "1in-25.4mm",
    "50%-1in",
    "1/3-2/6",
  )
  expect GivenRange.read(text)?.text() == text
}

test "any range can be typed" (range: Range) {
  for low in spellings(range.low) {
    for high in spellings(range.high) {
      expect ends_of(read_range("{low}-{high}")) == ends_of(range)
    }

    expect ends_of(read_range(low)) == ends_of(Range { low: range.low, high: range.low })
  }
}

test "a range has two ends, or one for an exact value" {
  expect ends_of(read_range("0.5-11/16")) == ((1, 2), (11, 16))
  expect ends_of(read_range("32/45-36/45")) == ((32, 45), (4, 5))
  expect ends_of(read_range("0-1")) == ((0, 1), (1, 1))
  expect ends_of(read_range("2/3")) == ((2, 3), (2, 3))
}

test "a range that falls or lacks an end is refused" {
  expect try_read_range(each("0.8-0.7", "70-80%", "-0.7", "0.7-", "0.1-0.2-0.3")) is none
}

type Notation = decimal | percentage | quotient

test "a drawn fraction is read exactly, or else is above 1 or too long" (seed: u64) {
  var rng = random.new(seed)
  for _ in 0..100 {
    for notation in Notation.all {
      top = draw_decimal(edit rng)
      (text, bottom) = match notation {
        :decimal => (top.text, DrawnDecimal { text: "1", digits: 1, places: 0 })
        :percentage => ("{top.text}%", DrawnDecimal { text: "100", digits: 100, places: 0 })
        :quotient => {
          divisor = draw_decimal(edit rng)
          ("{top.text}/{divisor.text}", divisor)
        }
      }

      if scaled(top, bottom) is some((numerator, denominator))
          and denominator > 0
          and numerator <= denominator {
        expect is_worth(try_read_range(text)?.low, numerator, denominator)
        expect is_worth(try_read_range(text)?.high, numerator, denominator)
        expect is_worth(try_read_range("{text}-1")?.low, numerator, denominator)
        expect is_worth(try_read_range("0-{text}")?.high, numerator, denominator)
      } else {
        expect try_read_range(text) is none
      }
    }
  }
}

// Returns the number that a message gives for a limit, such as the 5 of "up to 5 places".
fn stated(message: Str, limit: Str) -> Int {
  (before, some(_)) = message.cut_text(" {limit}") else panic("it doesn't give this limit")
  before.words().last()?.to_int() else panic("the limit has no number")
}

// Counts the digits of the longer decimal, once zeros have given both as many places.
fn digits_a_side(a: DrawnDecimal, b: DrawnDecimal) -> Int {
  max(a.text.cut('.').0.size, b.text.cut('.').0.size) + max(a.places, b.places)
}

test "a drawn number that keeps to what a refusal asks for isn't refused" (seed: u64) {
  side_limit = "digits a side once both sides have as many places"
  var rng = random.new(seed)
  for _ in 0..100 {
    a = draw_decimal(edit rng)
    b = draw_decimal(edit rng)
    if a.places <= stated(GivenRange.misfit, "places in a decimal")
        and a.digits <= ten_to(a.places) {
      expect try_read_range(a.text) is not none
    }

    if a.places <= stated(GivenRange.misfit, "places in a percentage")
        and a.digits <= ten_to(a.places + 2) {
      expect try_read_range("{a.text}%") is not none
    }

    if a.digits == 0 or b.digits == 0 { continue }
    if digits_a_side(a, b) <= stated(GivenRange.misfit, side_limit) {
      // One of these is at most 1.
      expect (try_read_range("{a.text}/{b.text}") else try_read_range("{b.text}/{a.text}"))
        is not none
    }

    if digits_a_side(a, b) <= stated(Ratio.misfit, side_limit) {
      expect Ratio.read("{a.text}:{b.text}") is not none
    }
  }
}

fn ten_to(power: Int) -> i128 {
  Int(10).pow(power / 2) * i128(Int(10).pow(power - power / 2))
}
