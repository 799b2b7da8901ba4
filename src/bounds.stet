// A range as it's typed, whose ends may be lengths on the print, and the shares that it comes to.
import ./decimals { is_bare_number, is_decimal, read_fraction }
import ./fractions { Fraction, Range, is_at_most }
import ./margins { Margin }
import ./notation { TypedEnd, is_typed_length, lacks_unit, typed_end, typed_range }
import ./prints { Length, Print, cut_unit, in_tenths_of_mm, read_millionths }
import ./requirements { QuotedRange }

pub type End = share(Fraction) | length(Length)

pub data Bounds { text: Text, low: End, high: End }

// What a range's option was given. A forgotten unit is kept to be refused later, since its message
// depends on whether there's a print.
pub type GivenRange = bounds(Bounds) | forgotten_unit(Text)

// A margin is typed like one end of a range.
pub data GivenMargin { text: Text, end: End }

const own_unit: LogLine = "each end needs its own unit, as in 32mm-36mm or 3mm-10%"

// Each message follows the option's name.
pub table Problem  | message: LogLine {
  no_print         | "has a length, so it needs --print"
  no_unit          | "has a length at one end and a bare number at the other: {own_unit}"
  no_unit_or_print | "has a length, so it needs --print, and {own_unit}"
  too_long         | "has a length that's more than the print's height"
  falls            | "falls: its LOW is above its HIGH"
}

// Turns each length into its share of the print's height.
pub fn GivenRange.on(self, print: Print?) -> QuotedRange {
  claim succeeds == (self is :bounds(typed) and typed.makes_sense_on(print))
  claim if succeeds { self is :bounds(typed) and typed.comes_to(result, print) }

  :bounds(bounds) = self
    else fail if print is none { Problem.no_unit_or_print } else { Problem.no_unit }
  low = bounds.low.share_of(print)
  high = bounds.high.share_of(print)
  if not is_at_most(low, high) { fail Problem.falls }
  QuotedRange { text: bounds.text, shares: Range { low, high } }
}

pub fn GivenMargin.on(self, print: Print?) -> Margin {
  claim succeeds == (@end.worth_on(print) is some(worth) and worth.part <= worth.whole)
  claim if succeeds { result.text == @text and @end.comes_to(result.share, print) }

  Margin { text: @text, share: @end.share_of(print) }
}

fn End.share_of(self, print: Print?) -> Fraction {
  match self {
    :share(fraction) => fraction
    :length(length) => {
      Print { height, unit, .. } = print else fail Problem.no_print
      numerator = length.millionths * length.unit.tenths_of_mm
      denominator = height * unit.tenths_of_mm
      if numerator > denominator { fail Problem.too_long }
      Fraction { numerator, denominator }
    }
  }
}

// An end is worth `part` of `whole`. A length is worth nothing without a print.
pub spec data Worth { part: Int, whole: Int }

pub spec fn End.worth_on(self, print: Print?) -> Worth? {
  match self {
    :share(fraction) => Worth { part: fraction.numerator, whole: fraction.denominator }
    :length(length) => {
      paper = try print
      Worth {
        part: in_tenths_of_mm(length.millionths, length.unit),
        whole: in_tenths_of_mm(paper.height, paper.unit),
      }
    }
  }
}

// Says that each length has a print and is within its height, and that the range doesn't fall.
pub spec fn Bounds.makes_sense_on(self, print: Print?) -> Bool {
  @low.worth_on(print) is some(low)
    and @high.worth_on(print) is some(high)
    and low.part <= low.whole
    and high.part <= high.whole
    and low.part * high.whole <= high.part * low.whole
}

pub spec fn Bounds.comes_to(self, range: QuotedRange, print: Print?) -> Bool {
  range.text == @text
    and @low.comes_to(range.shares.low, print)
    and @high.comes_to(range.shares.high, print)
}

pub spec fn End.comes_to(self, share: Fraction, print: Print?) -> Bool {
  @worth_on(print) is some(worth)
    and share.numerator * worth.whole == worth.part * share.denominator
}

pub GivenRange is Shown {
  fn text(self) -> Text {
    match self {
      :bounds(bounds) => bounds.text
      :forgotten_unit(text) => text
    }
  }
}

const digit_limits = "There can be 6 digits in a length, 18 places in a decimal, "
  + "16 places in a percentage, "
  + "and in a quotient 18 digits a side once both sides have as many places"

pub GivenRange is FromText {
  misfit = "must be LOW-HIGH, with 0 <= LOW <= HIGH <= 1, such as 70%-80%, 0.7-0.8 or 32/45-36/45. "
    + "With --print, each end can be a length, as in 32mm-36mm or 1in-80%. "
    + digit_limits

  // A single end is a range that has only that value.
  fn read(text: Str) -> GivenRange? {
    claim if result is some(given) { (given is :forgotten_unit(_)) == lacks_unit(text) }
    claim if result is some(given) { given.text() == text }
    claim if result is some(:bounds(bounds)) { bounds.text == text }
    claim if result is some(:bounds(bounds)) {
      typed_range(text) is some((low, high)) and bounds.low.is_as(low) and bounds.high.is_as(high)
    }

    claim (result is not none)
      == (lacks_unit(text) or typed_range(text) is some((low, high)) and low.fits() and high.fits())

    (first, rest) = text.cut('-')
    second = rest else first
    if is_length(first) and is_bare_number(second) or is_bare_number(first) and is_length(second) {
      return :forgotten_unit(text)
    }

    :bounds(Bounds { text, low: try End.read(first), high: try End.read(second) })
  }
}

fn is_length(end: Str) -> Bool {
  claim result == is_typed_length(end)

  cut_unit(end) is some((decimal, _)) and is_decimal(decimal)
}

// A number whose unit was forgotten is never taken for a share of the print.
pub proof fn forgotten_unit_is_refused(text: Str, print: Print?) {
  require lacks_unit(text)
  claim if GivenRange.read(text) is some(given) { not (given.on(print) returns _) }
}

pub spec fn End.is_as(self, typed: TypedEnd) -> Bool {
  match self {
    :share(fraction) =>
      typed is :share(quotient) and quotient.is_worth(fraction.numerator, fraction.denominator)
    :length(length) => typed is :length(numeral, is_in_inches)
      and length.millionths == numeral.shifted(6)
      and (length.unit is :inch) == is_in_inches
  }
}

pub fn End.read(text: Str) -> End? {
  claim if result is some(end) { typed_end(text) is some(typed) and end.is_as(typed) }
  claim (result is not none) == (typed_end(text) is some(typed) and typed.fits())

  if cut_unit(text) is some((decimal, unit)) {
    return :length(Length { millionths: try read_millionths(decimal), unit })
  }

  :share(try read_fraction(text))
}

pub GivenMargin is Shown {
  fn text(self) -> Text { @text }
}

pub GivenMargin is FromText {
  misfit = "must be one value from 0 to 1, such as 1%, 0.01 or 1/100, "
    + "or with --print a length, such as 0.5mm. "
    + digit_limits

  fn read(text: Str) -> GivenMargin? {
    claim if result is some(margin) { margin.text == text and End.read(text) == margin.end }
    claim (result is not none) == (End.read(text) is not none)

    GivenMargin { text, end: try End.read(text) }
  }
}
