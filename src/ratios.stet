// The ratio of a print's width to its height, and the sizes in whole pixels that have it.
part proofs/ratios

import ./decimals { read_quotient }
import ./fractions { Positive, is_multiple_of_lowest, lowest_terms }
import ./geometry { Region }
import ./notation { typed_ratio }

// The print's shape. It doesn't have to be in lowest terms.
pub data Ratio { width: Positive, height: Positive }

// Says that this has the same shape as `ratio`, and that every size of that shape is a whole
// multiple of it.
pub spec fn Ratio.is_unit_of(self, ratio: Ratio) -> Bool {
  @width * ratio.height == @height * ratio.width and every crop: Region {
    if crop.width * ratio.height == crop.height * ratio.width {
      crop.height % @height == 0 and crop.width == crop.height / @height * @width
    }
  }
}

pub fn Ratio.in_lowest_terms(self) -> Ratio {
  claim result.is_unit_of(self)

  (width, height) = lowest_terms(@width, @height)
  prove every crop: Region {
    if crop.width * @height == crop.height * @width {
      crop.height % height == 0 and crop.width == crop.height / height * width
    }
  } by {
    is_multiple_of_lowest(@width, @height, crop.width, crop.height)
  }

  Ratio { width, height }
}

pub Ratio is Shown {
  fn text(self) -> Text { "{@width}:{@height}" }
}

pub Ratio is FromText {
  misfit = "must be WIDTH:HEIGHT, both above 0, such as 35:45 or 3.5:4.5. "
    + "There can be 18 digits a side once both sides have as many places"

  fn read(text: Str) -> Ratio? {
    claim if result is some(ratio) {
      typed_ratio(text) is some(typed) and typed.is_worth(ratio.width, ratio.height)
    }

    claim (result is not none)
      == (typed_ratio(text) is some(typed) and typed.fits() and typed.top.digits > 0)

    (first, some(second)) = text.cut(':') else return none
    (width, height) = try read_quotient(first, second)
    Ratio { width: try Positive.of(width), height }
  }
}
