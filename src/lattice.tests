import ./geometry { max_extent, max_number }

fn last_column_by_trying(low: Slope, high: Slope, limit: Int) -> Int {
  for x in reverse 1..=limit {
    if low.rise * x <= high.rise * x / high.run * low.run { return x }
  }

  0
}

test "agrees with trying each column, for all small slopes" {
  var slopes = List<Slope>()
  for rise in 0..=13 {
    for run in 1..=13 { slopes.push(Slope { rise, run }) }
  }

  for low in slopes {
    for high in slopes {
      if low.rise * high.run > high.rise * low.run { continue }
      for limit in 0..=15 {
        expect last_column(low, high, limit) == last_column_by_trying(low, high, limit)
      }
    }
  }
}

test "a single line has a point only at each multiple of its run" {
  // Neighbors in the Fibonacci sequence take Euclid's algorithm the most steps.
  line = Slope { rise: 420_196_140_727_489_673, run: 679_891_637_638_612_258 }
  expect last_column(line, line, max_number) == line.run
  expect last_column(line, line, line.run - 1) == 0
}

test "the limit can be far beyond an Int" {
  line = Slope { rise: 420_196_140_727_489_673, run: 679_891_637_638_612_258 }
  expect last_column(line, line, max_extent) == max_extent / line.run * line.run

  // The flat line reaches the steep one's last row at a column that no i128 holds.
  flat = Slope { rise: 1, run: max_number }
  steep = Slope { rise: 1, run: 2 }
  expect last_column(flat, steep, max_extent) == max_extent
}
