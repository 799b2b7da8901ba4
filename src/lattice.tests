import random
import ./geometry { max_extent, max_number }

// A Line that's small enough to check by plain arithmetic.
data SmallLine { rise: Int, offset: Int = 0, run: Int }

fn SmallLine.line(self) -> Line {
  Line {
    rise: Integer.from_int(@rise),
    offset: Integer.from_int(@offset),
    run: Integer.from_int(@run),
  }
}

fn SmallLine.floor_at(self, x: Int) -> Int { (x * @rise + @offset).floor_div(@run) }

// Returns 0 if there's no such column.
fn last_between(lows: [SmallLine; 2], highs: [SmallLine; 2], limit: i128) -> i128 {
  a = Band { low: lows[0].line(), high: highs[0].line() }
  b = Band { low: lows[1].line(), high: highs[1].line() }
  column = last_shared_column(a, b, Integer.from_i128(limit)) else return 0
  column.to_i128() else panic("it's beyond the limit")
}

fn last_by_trying(lows: [SmallLine; 2], highs: [SmallLine; 2], limit: Int) -> Int {
  for x in reverse 1..=limit {
    y = min(highs[0].floor_at(x), highs[1].floor_at(x))
    if lows.all(low => x * low.rise + low.offset <= y * low.run) { return x }
  }

  0
}

test "agrees with trying each column, for all small slopes" {
  var slopes = List<SmallLine>()
  for rise in 0..=13 {
    for run in 1..=13 { slopes.push(SmallLine { rise, run }) }
  }

  for low in slopes {
    for high in slopes {
      if low.rise * high.run > high.rise * low.run { continue }
      for limit in 0..=15 {
        expect last_between([low; 2], [high; 2], limit)
          == last_by_trying([low; 2], [high; 2], limit)
      }
    }
  }
}

// Draws a line that stays near another, since lines that are far apart are easy.
fn draw_near(other: SmallLine, edit rng: random.Rng) -> SmallLine {
  times = 1 + rng.below(12)
  run = other.run * times
  SmallLine {
    rise: other.rise * times + rng.below(3) - 1,
    offset: other.offset * times + rng.below(run) - run / 2,
    run,
  }
}

test "agrees with trying each column, for lines that cross or run side by side" {
  var rng = random.new(6), skipped = 0
  for _ in 0..20_000 {
    middle = SmallLine {
      rise: rng.below(61) - 20,
      offset: rng.below(61) - 30,
      run: 1 + rng.below(30),
    }

    lows = [draw_near(middle, edit rng), draw_near(middle, edit rng)]
    highs = [draw_near(middle, edit rng), draw_near(middle, edit rng)]
    limit = rng.below(200)
    expected = last_by_trying(lows, highs, limit)
    expect last_between(lows, highs, limit) == expected
    if 0 < expected < limit { skipped += 1 }
  }

  expect skipped > 2000
}

// Neighbors in the Fibonacci sequence take Euclid's algorithm the most steps.
const golden = SmallLine { rise: 420_196_140_727_489_673, run: 679_891_637_638_612_258 }

test "a single line has a point only at each multiple of its run" {
  expect last_between([golden; 2], [golden; 2], max_number) == golden.run
  expect last_between([golden; 2], [golden; 2], golden.run - 1) == 0
}

test "lines that only touch share the column where they cross" {
  // They cross at x = 10^17, and either one has a point in half of the columns or more.
  flat = SmallLine { rise: 1, offset: max_number / 10, run: 2 }
  steep = SmallLine { rise: 1, run: 1 }
  expect last_between([flat, steep], [flat, steep], max_extent) == max_number / 10
}

test "the limit can be far beyond an Int" {
  expect last_between([golden; 2], [golden; 2], max_extent) == max_extent / golden.run * golden.run

  // The flat line reaches the steep one's last row at a column that no i128 holds.
  flat = SmallLine { rise: 1, run: max_number }
  steep = SmallLine { rise: 1, run: 2 }
  expect last_between([flat; 2], [steep; 2], max_extent) == max_extent
}
