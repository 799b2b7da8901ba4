import ./decimals { read_fraction }
import ./numbers { is_worth }

test "a percentage is rounded to two places" {
  expect [percent(2, 3), percent(1, 8), percent(1, 2000)] == ["66.67%", "12.5%", "0.05%"]
  expect percent(1, 32) == "3.13%"  // A half is rounded up.
}

test "every percentage that can be printed reads back the same" {
  for points in 0..=10_000 {
    expect is_worth(read_fraction(percent_text(points)), points, 10_000)
  }
}
