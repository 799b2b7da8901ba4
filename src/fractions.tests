import ./samples { read_range }

fn middle(range: Str, height: Pixels) -> Int { read_range(range).middle_of(height) }

test middle {
  "50%-70%", 819                       => 491   // 491.4
  "50%-70%", 1998                      => 1199  // 1198.8
  "0-1", 41                            => 21    // 20.5
  "1/3-2/3", 1                         => 1     // 0.5
  "0.333333333333333333-2/3", 1        => 0     // just under 0.5
  "0.999999999999999999-1", max_number => max_number
}
