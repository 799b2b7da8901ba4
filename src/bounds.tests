import ./model

// Returns the two shares that a range comes to on a print, or else what's wrong with it.
fn converted(text: Str, print: Str) -> Text {
  bounds = Bounds.read(text) else return "refused"
  range = bounds.on(Print.read(print)) catch e { return e.name }
  "{model.share_text(range.low)} to {model.share_text(range.high)}"
}

test converted {
  "9mm-36mm", "35x45mm"      => "20% to 80%"
  "36mm", "35x45mm"          => "80% to 80%"
  "0mm-45mm", "35x45mm"      => "0% to 100%"
  "1in-38.1mm", "2x2in"      => "50% to 75%"
  ".5in-2in", "50.8x50.8mm"  => "25% to 100%"
  "4.5mm-10%", "35x45mm"     => "10% to 10%"
  "50%-36mm", "35x45mm"      => "50% to 80%"
  "0-36mm", "35x45mm"        => "0% to 80%"
  "0.0/3-36mm", "35x45mm"    => "0% to 80%"
  "9mm-100%", "35x45mm"      => "20% to 100%"
  "0.5-80%", "35x45mm"       => "50% to 80%"
  "0.5-36mm", "35x45mm"      => "no_unit"
  "32-36mm", "35x45mm"       => "no_unit"
  "50mm-0.4", "35x45mm"      => "no_unit"
  "1mm-0", "35x45mm"         => "falls"
  "70%-80%", ""              => "70% to 80%"
  "70%-36mm", ""             => "no_print"
  "0mm-100%", ""             => "no_print"
  "0mm-1", ""                => "no_unit_or_print"
  "1mm-45.0001mm", "35x45mm" => "too_long"
  "1.772in", "35x45mm"       => "too_long"
  "4.50001mm-10%", "35x45mm" => "falls"
  "1in-25.3999mm", "2x2in"   => "falls"
  "0.8-0.7", ""              => "falls"
}

test "a length that's malformed, or has more than six digits, is refused" {
  expect Bounds.read(each("mm", ".mm", "1-1/8in", "32mm-", "1/2in", "3cm", "3MM", "3 mm", "3%mm"))
    is none
  expect Bounds.read(each("1234567mm", "32.00000mm", "0.123456in", "1mm-1.234567in")) is none
}

test "a range is shown as it was typed" {
  text = each(
    "3mm-5.50mm",
    "1.0in-040mm",
    ".000001in-10.0%",
    "34mm-34.0mm",
    "1in-25.4mm",
    "50%-1in",
    "1/3-2/6",
  )
  expect Bounds.read(text)?.text == text
}
