import random
import ./model
import ./numbers { DrawnDecimal, draw_decimal, is_worth, scaled }
import ./ratios { Ratio }
import ./samples { read_range }

// Reads a range as a job with no print does.
fn Range.read(text: Str) -> Range? {
  (try Bounds.read(text)).on(none) catch _ { return none }
}

// Returns the two shares that a range comes to on a print, or else what's wrong with it.
fn converted(text: Str, print: Str) -> Text {
  bounds = Bounds.read(text) else return "refused"
  range = bounds.on(Print.read(print)) catch e { return e.name }
  "{model.share_text(range.low)} to {model.share_text(range.high)}"
}

test converted {
  "9mm-36mm", "35x45mm"      => "20% to 80%"
  "36mm", "35x45mm"          => "80% to 80%"
  "0mm-45mm", "35x45mm"      => "0% to 100%"
  "1in-38.1mm", "2x2in"      => "50% to 75%"
  ".5in-2in", "50.8x50.8mm"  => "25% to 100%"
  "4.5mm-10%", "35x45mm"     => "10% to 10%"
  "50%-36mm", "35x45mm"      => "50% to 80%"
  "0-36mm", "35x45mm"        => "0% to 80%"
  "0.0/3-36mm", "35x45mm"    => "0% to 80%"
  "9mm-100%", "35x45mm"      => "20% to 100%"
  "0.5-80%", "35x45mm"       => "50% to 80%"
  "0.5-36mm", "35x45mm"      => "no_unit"
  "32-36mm", "35x45mm"       => "no_unit"
  "50mm-0.4", "35x45mm"      => "no_unit"
  "1mm-0", "35x45mm"         => "falls"
  "70%-80%", ""              => "70% to 80%"
  "70%-36mm", ""             => "no_print"
  "0mm-100%", ""             => "no_print"
  "0mm-1", ""                => "no_unit_or_print"
  "1mm-45.0001mm", "35x45mm" => "too_long"
  "1.772in", "35x45mm"       => "too_long"
  "4.50001mm-10%", "35x45mm" => "falls"
  "1in-25.3999mm", "2x2in"   => "falls"
  "0.8-0.7", ""              => "falls"
}

test "a length that's malformed, or has more than six digits, is refused" {
  expect Bounds.read(each("mm", ".mm", "1-1/8in", "32mm-", "1/2in", "3cm", "3MM", "3 mm", "3%mm"))
    is none
  expect Bounds.read(each("1234567mm", "32.00000mm", "0.123456in", "1mm-1.234567in")) is none
}

test "a range is shown as it was typed" {
  text = each(
    "3mm-5.50mm",
    "1.0in-040mm",
    ".000001in-10.0%",
    "34mm-34.0mm",
    "1in-25.4mm",
    "50%-1in",
    "1/3-2/6",
  )
  expect Bounds.read(text)?.text == text
}

test "any range can be typed" (range: Range) {
  again = Range.read(model.range_text(range))
  expect is_worth(again?.low, range.low.numerator, range.low.denominator)
  expect is_worth(again?.high, range.high.numerator, range.high.denominator)
}

test "a range has two ends, or one for an exact value" {
  expect model.range_text(read_range("0.5-11/16")) == "50%-68.75%"
  expect model.range_text(read_range("32/45-36/45")) == "32/45-80%"
  expect model.range_text(read_range("0-1")) == "0%-100%"
  expect model.range_text(read_range("2/3")) == "2/3"
}

test "a range that falls or lacks an end is refused" {
  expect Range.read(each("0.8-0.7", "70-80%", "-0.7", "0.7-", "0.1-0.2-0.3")) is none
}

type Notation = decimal | percentage | quotient

test "a drawn fraction is read exactly, or else is above 1 or too long" (seed: u64) {
  var rng = random.new(seed)
  for _ in 0..100 {
    for notation in Notation.all {
      top = draw_decimal(edit rng)
      (text, bottom) = match notation {
        :decimal => (top.text, DrawnDecimal { text: "1", digits: 1, places: 0 })
        :percentage => ("{top.text}%", DrawnDecimal { text: "100", digits: 100, places: 0 })
        :quotient => {
          divisor = draw_decimal(edit rng)
          ("{top.text}/{divisor.text}", divisor)
        }
      }

      if scaled(top, bottom) is some((numerator, denominator))
          and denominator > 0
          and numerator <= denominator {
        expect is_worth(Range.read(text)?.low, numerator, denominator)
        expect is_worth(Range.read(text)?.high, numerator, denominator)
        expect is_worth(Range.read("{text}-1")?.low, numerator, denominator)
        expect is_worth(Range.read("0-{text}")?.high, numerator, denominator)
      } else {
        expect Range.read(text) is none
      }
    }
  }
}

// Returns the number that a message gives for a limit, such as the 5 of "up to 5 places".
fn stated(message: Str, limit: Str) -> Int {
  (before, some(_)) = message.cut_text(" {limit}") else panic("it doesn't give this limit")
  before.words().last()?.to_int() else panic("the limit has no number")
}

// Counts the digits of the longer decimal, once zeros have given both as many places.
fn digits_a_side(a: DrawnDecimal, b: DrawnDecimal) -> Int {
  max(a.text.cut('.').0.size, b.text.cut('.').0.size) + max(a.places, b.places)
}

test "a drawn number that keeps to what a refusal asks for isn't refused" (seed: u64) {
  side_limit = "digits a side once both sides have as many places"
  var rng = random.new(seed)
  for _ in 0..100 {
    a = draw_decimal(edit rng)
    b = draw_decimal(edit rng)
    if a.places <= stated(Bounds.misfit, "places in a decimal") and a.digits <= ten_to(a.places) {
      expect Range.read(a.text) is not none
    }

    if a.places <= stated(Bounds.misfit, "places in a percentage")
        and a.digits <= ten_to(a.places + 2) {
      expect Range.read("{a.text}%") is not none
    }

    if a.digits == 0 or b.digits == 0 { continue }
    if digits_a_side(a, b) <= stated(Bounds.misfit, side_limit) {
      // One of these is at most 1.
      expect (Range.read("{a.text}/{b.text}") else Range.read("{b.text}/{a.text}")) is not none
    }

    if digits_a_side(a, b) <= stated(Ratio.misfit, side_limit) {
      expect Ratio.read("{a.text}:{b.text}") is not none
    }
  }
}

fn ten_to(power: Int) -> i128 {
  Int(10).pow(power / 2) * i128(Int(10).pow(power - power / 2))
}
