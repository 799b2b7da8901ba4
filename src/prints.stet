// The print, and lengths on it. They're kept in whole millionths of their unit, which is exact.
import ./decimals { digit_count, read_shifted }
import ./geometry { Pixels }
import ./notation { typed_print, typed_short_numeral }
import ./ratios { Ratio }

// `last_place` is the millionths that a length beside a crop is rounded to.
pub table Unit | symbol: Str | tenths_of_mm: Int | last_place: Int {
  millimeter   | "mm"        | 10                | 10_000
  inch         | "in"        | 254               | 1_000
}

const max_digits = 6
const million = 1_000_000

pub type Millionths = Int where 0 <= it < million * million
pub type Side = Millionths where it > 0

pub type Dpi = Int where 1 <= it <= 999_999

pub data Print { width: Side, height: Side, unit: Unit }

// A length on the print, in the unit that it was given in.
pub data Length { millionths: Millionths, unit: Unit }

// An inch is 25.4 mm. This is stated apart from the table, so that a slip there can't move it.
pub spec fn in_tenths_of_mm(amount: Int, unit: Unit) -> Int {
  if unit is :inch { amount * 254 } else { amount * 10 }
}

pub fn Print.ratio(self) -> Ratio { Ratio { width: @width, height: @height } }

// Returns the pixels to an inch of a crop that's this tall, rounded down.
pub fn Print.dpi(self, crop_height: Pixels) -> i128 {
  claim @has_dpi(crop_height, result) and not @has_dpi(crop_height, result + 1)

  i128(crop_height) * million * Unit.inch.tenths_of_mm / (@height * @unit.tenths_of_mm)
}

// Returns the least height of a crop that has this resolution.
pub fn Print.shortest_with(self, dpi: Dpi) -> Pixels {
  claim @has_dpi(result, dpi) and not @has_dpi(result - 1, dpi)

  inch = million * Unit.inch.tenths_of_mm
  Int((i128(dpi) * @height * @unit.tenths_of_mm + inch - 1) / inch)
}

// Says that a crop's height, over the print's height in inches, is at least `dpi`.
pub spec fn Print.has_dpi(self, crop_height: Int, dpi: Int) -> Bool {
  crop_height * in_tenths_of_mm(1_000_000, :inch) >= dpi * in_tenths_of_mm(@height, @unit)
}

// Writes how long some of a crop's height is on the print, such as "32.11 mm".
pub fn Print.length_text(self, part: Int, crop_height: Pixels) -> Text {
  require 0 <= part <= crop_height

  // It's rounded to the nearest hundredth of a millimeter or thousandth of an inch, a half up.
  spec step = if @unit is :inch { 1_000 } else { 10_000 }
  claim every rounded: Size {
    if -crop_height * step
        < 2 * (rounded * step * crop_height - part * @height)
        <= crop_height * step {
      result == "{decimal_text(rounded * step)} {@unit.symbol}"
    }
  }

  whole = i128(crop_height) * @unit.last_place
  rounded = (2 * i128(part) * @height + whole) / (2 * whole)
  "{decimal_text(Int(rounded) * @unit.last_place)} {@unit.symbol}"
}

fn decimal_text(millionths: Int) -> Text {
  "{millionths / million}.{(millionths % million).zero_pad(6)}".without_trailing_zeros()
}

pub Print is Shown {
  fn text(self) -> Text {
    "{decimal_text(@width)}x{decimal_text(@height)}{@unit.symbol}"
  }
}

pub Print is FromText {
  misfit = "must be WIDTHxHEIGHT and then mm or in, such as 35x45mm or 2x2in. "
    + "Each side must be above 0, and can have 6 digits"

  fn read(text: Str) -> Print? {
    claim if result is some(print) {
      typed_print(text) is some(typed)
        and print.width == typed.width.shifted(6)
        and print.height == typed.height.shifted(6)
        and (print.unit is :inch) == typed.is_in_inches
    }

    claim (result is not none)
      == (typed_print(text) is some(typed) and typed.width.digits > 0 and typed.height.digits > 0)

    (sides, unit) = try cut_unit(text)
    (width, some(height)) = sides.cut('x') else return none
    Print {
      width: try Side.of(try read_millionths(width)),
      height: try Side.of(try read_millionths(height)),
      unit,
    }
  }
}

pub fn cut_unit(text: Str) -> (Str, Unit)? {
  if text.strip_suffix("mm") is some(rest) { return (rest, :millimeter) }
  (try text.strip_suffix("in"), :inch)
}

pub fn read_millionths(decimal: Str) -> Millionths? {
  claim if result is some(millionths) {
    typed_short_numeral(decimal) is some(typed) and millionths == typed.shifted(6)
  }

  claim (result is not none) == (typed_short_numeral(decimal) is not none)

  if digit_count(decimal) > max_digits { return none }
  Millionths.of(try read_shifted(decimal, max_digits))
}
