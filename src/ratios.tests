import random
import ./numbers { draw_decimal, scaled }

test "a ratio can have decimals" {
  expect Ratio.read("35:45") == Ratio { width: 35, height: 45 }
  expect Ratio.read("2:2.25") == Ratio { width: 200, height: 225 }
  expect Ratio.read(each("35", "0:1", "1:0", "-1:2", "1:2:3", ":2")) is none
}

test "a ratio is printed exactly" (ratio: Ratio) { expect Ratio.read("{ratio}") == ratio }

test "a drawn ratio is read exactly, or else has a 0 or is too long" (seed: u64) {
  var rng = random.new(seed)
  for _ in 0..100 {
    first = draw_decimal(edit rng)
    second = draw_decimal(edit rng)
    ratio = Ratio.read("{first.text}:{second.text}")
    if scaled(first, second) is some((width, height)) and width > 0 and height > 0 {
      expect ratio == Ratio { width, height }
    } else {
      expect ratio is none
    }
  }
}
