fn print(text: Str) -> Print { Print.read(text) else panic("a bad print") }

test "a print has two sides and a unit" {
  expect Print.read("35x45mm") == Print { width: 35_000_000, height: 45_000_000, unit: :millimeter }
  expect Print.read("2.x1.375in") == Print { width: 2_000_000, height: 1_375_000, unit: :inch }
  expect Print.read("999999x.000001in") == Print { width: 999_999_000_000, height: 1, unit: :inch }
}

test "a print that's malformed, or has a side of 0, is refused" {
  expect Print.read(each("", "mm", "35x45", "35mm", "35xmm", "35mmx45mm", "35x45cm", "1x2x3in"))
    is none
  expect Print.read(each("35:45mm", "-35x45mm", "1/2x1in", ".x1in", "0x45mm", "35x0.0mm")) is none
}

test "a side can have six digits, counting its zeros" {
  expect Print.read("35.0000x0.12345mm") is not none
  side = each("1234567", "35.00000", "0.123456", ".1234567")
  expect Print.read("{side}x45mm") is none and Print.read("35x{side}mm") is none
}

test "the resolution is rounded down" {
  expect [print("35x45mm").dpi(1062), print("35x45mm").dpi(1063)] == [599, 600]
  expect [print("2x2in").dpi(1199), print("50.8x50.8mm").dpi(1200)] == [599, 600]
}

test "a resolution needs a height that's rounded up" {
  expect [print("35x45mm").shortest_with(600), print("2x2in").shortest_with(600)] == [1063, 1200]
  expect print("1x.000001mm").shortest_with(1) == 1
  expect print("1x999999in").shortest_with(999_999) == 999_998_000_001
}

fn printed_length(size: Str, part: Int, whole: Pixels) -> Text {
  print(size).length_text(part, whole)
}

test printed_length {
  "35x45mm", 1400, 1962 => "32.11 mm"
  "35x45mm", 1, 1000    => "0.05 mm"  // 0.045
  "35x45mm", 1, 1001    => "0.04 mm"
  "35x40mm", 7, 7       => "40 mm"
  "35x45mm", 0, 7       => "0 mm"
  "2x2in", 1, 32        => "0.063 in"  // 0.0625
  "2x2in", 1400, 2545   => "1.1 in"
  "1x9.99999in", 1, 1   => "10 in"
}
