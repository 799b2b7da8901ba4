import random
import ./bounds { Bounds }
import ./model

// Reads a range as a job with no print does.
fn Range.read(text: Str) -> Range? {
  (try Bounds.read(text)).on(none) catch _ { return none }
}

fn is_worth(fraction: Fraction?, numerator: Int, denominator: Int) -> Bool {
  fraction is some(it) and i128(it.numerator) * denominator == i128(numerator) * it.denominator
}

test "a fraction can be a decimal, a percentage or a quotient" {
  text = each("0.7", ".70", "70%", "70.0%", "7/10", "31.5/45", "1.75/2.5", "7./10")
  expect is_worth(read_fraction(text), 7, 10)
}

test "a fraction can be 0 or 1, or have 18 places" {
  expect is_worth(read_fraction("0"), 0, 1)
  expect is_worth(read_fraction("100%"), 1, 1)
  expect is_worth(read_fraction("0.711111111111111111"), 711_111_111_111_111_111, max_number)
}

test "a fraction that's malformed, above 1 or too long to hold exactly is refused" {
  expect read_fraction(each("", ".", "%", "/2", "1/", "0.5.1", "1e-1", "+0.5", "1/2%", "½")) is none
  expect read_fraction(each("70", "101%", "3/2", "0/0", "0.7111111111111111111")) is none
}

test "a decimal is read exactly" (numerator: Numerator) {
  digits = numerator.zero_pad(19)
  expect is_worth(read_fraction("{digits[..1]}.{digits[1..]}"), numerator, max_number)
}

// A decimal as it's typed, which is worth digits / 10^places.
data Typed { text: Text, digits: i128, places: Int }

// Draws up to 19 digits, with the point anywhere or nowhere. Many are near a power of ten.
fn draw_decimal(edit rng: random.Rng) -> Typed {
  size = 1 + rng.below(if rng.below(2) == 0 { 4 } else { 19 })
  usual_digit = 9 * rng.below(2)
  is_round = rng.below(2) == 0
  places = rng.below(size + 1)
  var text = "", digits: i128 = 0
  for at in 0..size {
    if at == size - places { text.push('.') }
    digit = if not is_round {
      rng.below(10)
    } else if at == 0 or at == size - 1 {
      rng.below(2)
    } else {
      usual_digit
    }

    text.add_int(digit)
    digits = digits * 10 + digit
  }

  if places == 0 and rng.below(4) == 0 { text.push('.') }
  Typed { text, digits, places }
}

// Makes both whole by the same power of ten, or returns none if that takes one past 10^18.
fn scaled(top: Typed, bottom: Typed) -> (Int, Int)? {
  var numerator = top.digits, denominator = bottom.digits
  for _ in top.places..bottom.places { numerator *= 10 }
  for _ in bottom.places..top.places { denominator *= 10 }
  if max(numerator, denominator) > Int(10).pow(18) { return none }
  (Int(numerator), Int(denominator))
}

type Notation = decimal | percentage | quotient

test "a drawn fraction is read exactly, or else is above 1 or too long" (seed: u64) {
  var rng = random.new(seed)
  for _ in 0..100 {
    for notation in Notation.all {
      top = draw_decimal(edit rng)
      (text, bottom) = match notation {
        :decimal => (top.text, Typed { text: "1", digits: 1, places: 0 })
        :percentage => ("{top.text}%", Typed { text: "100", digits: 100, places: 0 })
        :quotient => {
          divisor = draw_decimal(edit rng)
          ("{top.text}/{divisor.text}", divisor)
        }
      }

      if scaled(top, bottom) is some((numerator, denominator))
          and denominator > 0
          and numerator <= denominator {
        expect is_worth(Range.read(text)?.low, numerator, denominator)
        expect is_worth(Range.read(text)?.high, numerator, denominator)
        expect is_worth(Range.read("{text}-1")?.low, numerator, denominator)
        expect is_worth(Range.read("0-{text}")?.high, numerator, denominator)
      } else {
        expect Range.read(text) is none
      }
    }
  }
}

test "a drawn ratio is read exactly, or else has a 0 or is too long" (seed: u64) {
  var rng = random.new(seed)
  for _ in 0..100 {
    first = draw_decimal(edit rng)
    second = draw_decimal(edit rng)
    ratio = Ratio.read("{first.text}:{second.text}")
    if scaled(first, second) is some((width, height)) and width > 0 and height > 0 {
      expect ratio == Ratio { width, height }
    } else {
      expect ratio is none
    }
  }
}

// Returns the number that a message gives for a limit, such as the 5 of "up to 5 places".
fn stated(message: Str, limit: Str) -> Int {
  (before, some(_)) = message.cut_text(" {limit}") else panic("it doesn't give this limit")
  before.words().last()?.to_int() else panic("the limit has no number")
}

// Counts the digits of the longer decimal, once zeros have given both as many places.
fn digits_a_side(a: Typed, b: Typed) -> Int {
  max(a.text.cut('.').0.size, b.text.cut('.').0.size) + max(a.places, b.places)
}

test "a drawn number that keeps to what a refusal asks for isn't refused" (seed: u64) {
  side_limit = "digits a side once both sides have as many places"
  var rng = random.new(seed)
  for _ in 0..100 {
    a = draw_decimal(edit rng)
    b = draw_decimal(edit rng)
    if a.places <= stated(Bounds.misfit, "places in a decimal") and a.digits <= ten_to(a.places) {
      expect Range.read(a.text) is not none
    }

    if a.places <= stated(Bounds.misfit, "places in a percentage")
        and a.digits <= ten_to(a.places + 2) {
      expect Range.read("{a.text}%") is not none
    }

    if a.digits == 0 or b.digits == 0 { continue }
    if digits_a_side(a, b) <= stated(Bounds.misfit, side_limit) {
      // One of these is at most 1.
      expect (Range.read("{a.text}/{b.text}") else Range.read("{b.text}/{a.text}")) is not none
    }

    if digits_a_side(a, b) <= stated(Ratio.misfit, side_limit) {
      expect Ratio.read("{a.text}:{b.text}") is not none
    }
  }
}

fn ten_to(power: Int) -> i128 {
  Int(10).pow(power / 2) * i128(Int(10).pow(power - power / 2))
}

test "a percentage can have 16 places, since it's a quotient of 100" {
  expect is_worth(read_fraction("71.1111111111111111%"), 711_111_111_111_111_111, max_number)
  expect read_fraction("1.11111111111111111%") is none
}

test "any fraction can be typed" (fraction: Fraction) {
  expect is_worth(
    read_fraction(model.share_text(fraction)),
    fraction.numerator,
    fraction.denominator,
  )
}

test "any range can be typed, and a ratio is printed exactly" (range: Range, ratio: Ratio) {
  again = Range.read(model.range_text(range))
  expect is_worth(again?.low, range.low.numerator, range.low.denominator)
  expect is_worth(again?.high, range.high.numerator, range.high.denominator)
  expect Ratio.read("{ratio}") == ratio
}

test "a range has two ends, or one for an exact value" {
  expect model.range_text(model.read_range("0.5-11/16")) == "50%-68.75%"
  expect model.range_text(model.read_range("32/45-36/45")) == "32/45-80%"
  expect model.range_text(model.read_range("0-1")) == "0%-100%"
  expect model.range_text(model.read_range("2/3")) == "2/3"
}

test "a range that falls or lacks an end is refused" {
  expect Range.read(each("0.8-0.7", "70-80%", "-0.7", "0.7-", "0.1-0.2-0.3")) is none
}

fn middle(range: Str, length: Pixels) -> Int? { Range.read(range)?.middle_of(length) }

test middle {
  "50%-70%", 819                       => 491   // 491.4
  "50%-70%", 1998                      => 1199  // 1198.8
  "0-1", 41                            => 21    // 20.5
  "1/3-2/3", 1                         => 1     // 0.5
  "0.333333333333333333-2/3", 1        => 0     // just under 0.5
  "0.999999999999999999-1", max_number => max_number
}

test "a ratio can have decimals" {
  expect Ratio.read("35:45") == Ratio { width: 35, height: 45 }
  expect Ratio.read("2:2.25") == Ratio { width: 200, height: 225 }
  expect Ratio.read(each("35", "0:1", "1:0", "-1:2", "1:2:3", ":2")) is none
}

test "a percentage is rounded to two places" {
  expect [percent(2, 3), percent(1, 8), percent(1, 2000)] == ["66.67%", "12.5%", "0.05%"]
  expect percent(1, 32) == "3.13%"  // A half is rounded up.
}

test "every percentage that can be printed reads back the same" {
  for points in 0..=10_000 {
    expect is_worth(read_fraction(percent_text(points)), points, 10_000)
  }
}
