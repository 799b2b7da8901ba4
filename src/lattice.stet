// Finds whole-number points between lines.
//
// A crop's edges are on whole pixels. Narrow ranges for the eye line and the headroom leave it no
// place at most heights, so a crop can fail where a smaller one works. Trying each height in turn
// could take as many steps as the image has rows. This takes a few hundred at most.
part proofs/lattice

import big { Integer }

// The line y = (x * rise + offset) / run. Two of them can cross far beyond any i128.
pub data Line { rise: Integer, offset: Integer, run: Integer } where run.sign() > 0

// What's on or above `low`, and on or below `high`. The lines may cross.
pub data Band { low: Line, high: Line }

// A whole-number point, anywhere.
pub spec data Spot { x: Int, y: Int }

pub spec fn Line.times_run_at(self, x: Int) -> Int { x * @rise.value() + @offset.value() }
pub spec fn Line.row_at(self, x: Int) -> Int { @times_run_at(x).floor_div(@run.value()) }

pub spec fn Band.has(self, x: Int, y: Int) -> Bool {
  @low.times_run_at(x) <= y * @low.run.value() and y * @high.run.value() <= @high.times_run_at(x)
}

// If any whole y is in both bands at x, this one is.
pub spec fn shared_row(a: Band, b: Band, x: Int) -> Int { min(a.high.row_at(x), b.high.row_at(x)) }

// Returns the greatest x from 1 to `limit` at which a whole y is in both bands.
pub fn last_shared_column(a: Band, b: Band, limit: Integer) -> Integer? {
  claim if result is some(x) {
    0 < x.value() <= limit.value()
      and a.has(x.value(), shared_row(a, b, x.value()))
      and b.has(x.value(), shared_row(a, b, x.value()))
  }

  claim every spot: Spot {
    if 0 < spot.x <= limit.value() and a.has(spot.x, spot.y) and b.has(spot.x, spot.y) {
      result is some(x) and spot.x <= x.value()
    }
  }

  // Each pass skips the columns that the two tightest lines at x rule out. Another line can only
  // take over by crossing one of those, which it does just once, so there are at most four passes.
  var x = copy limit
  while x.sign() > 0 {
    invariant every spot: Spot {
      if spot.x <= limit.value() and a.has(spot.x, spot.y) and b.has(spot.x, spot.y) {
        spot.x <= x.value()
      }
    }

    decreases x.value()

    column = try tightest(a, b, x).last_column(x)
    if column.compare(x) == 0 { return x }
    x = column
  }

  none
}

// Returns the higher of the low lines at x, and the lower of the high ones.
fn tightest(a: Band, b: Band, x: Integer) -> Band {
  claim every spot: Spot {
    if a.has(spot.x, spot.y) and b.has(spot.x, spot.y) { result.has(spot.x, spot.y) }
  }

  spec row = shared_row(a, b, x.value())
  claim if result.has_column(x.value()) { a.has(x.value(), row) and b.has(x.value(), row) }

  (bottom, low) = if a.low.is_above(b.low, x) { (b.low, a.low) } else { (a.low, b.low) }
  (high, top) = if a.high.is_above(b.high, x) { (b.high, a.high) } else { (a.high, b.high) }
  proof keeps_order(bottom, low, x.value(), high.row_at(x.value()))
  proof keeps_order(high, top, x.value(), high.row_at(x.value()))
  proof greatest_row(top, x.value(), high.row_at(x.value()))
  Band { low, high }
}

// Returns the greatest x up to `limit` at which the band has a whole y. It shrinks the problem as
// Euclid's algorithm does.
fn Band.last_column(self, limit: Integer) -> Integer? {
  claim if result is some(x) { x.value() <= limit.value() and @has_column(x.value()) }
  claim every spot: Spot {
    if spot.x <= limit.value() and @has(spot.x, spot.y) {
      result is some(x) and spot.x <= x.value()
    }
  }

  decreases 2 * (@low.run.value() + @high.run.value()) + 1

  if @high.floor_at(limit).mul(@low.run).compare(@low.times_run(limit)) >= 0 { return limit }

  // Taking the same whole number from both slopes moves each point within its own column.
  whole = floor_div(@low.rise, @low.run)
  flat = Band { low: @low.less_slope(whole), high: @high.less_slope(whole) }
  proof same_columns(self, flat, whole.value(), limit.value())
  column = flat.last_column_before(limit)
  proof if column is some(x) { same_columns(self, flat, whole.value(), x.value()) }
  prove every spot: Spot {
    if spot.x <= limit.value() and @has(spot.x, spot.y) {
      column is some(x) and spot.x <= x.value()
    }
  } by {
    is_reached(flat, limit.value(), column, Spot { x: spot.x, y: spot.y - whole.value() * spot.x })
  }

  column
}

// Does the same, once the low line's slope is from 0 to under 1 and `limit` has been ruled out.
fn Band.last_column_before(self, limit: Integer) -> Integer? {
  proved require 0 <= @low.rise.value() < @low.run.value(), not @has_column(limit.value())
  claim if result is some(x) { x.value() <= limit.value() and @has_column(x.value()) }
  claim every spot: Spot {
    if spot.x <= limit.value() and @has(spot.x, spot.y) {
      result is some(x) and spot.x <= x.value()
    }
  }

  decreases 2 * (@low.run.value() + @high.run.value())

  // If a whole slope fits between theirs, it would lead from any earlier point to one at `limit`.
  Band { low, high } = self
  slope = if low.rise.is_zero() { 0 } else { 1 }
  if high.rise.compare(high.run.mul_int(slope)) >= 0 {
    prove every spot: Spot {
      if spot.x <= limit.value() { not @has(spot.x, spot.y) }
    } by {
      if @has(spot.x, spot.y) { follow_slope(self, slope, spot.x, spot.y, limit.value()) }
    }

    return none
  }

  // If they close in on each other from both sides, they have no point from `limit` on.
  if high.rise.sign() <= 0 {
    tip = @last_of_all()
    proof if tip.value() > limit.value() {
      follow_slope(self, 0, tip.value(), high.row_at(tip.value()), limit.value())
    }

    return tip
  }

  // Both slopes are now between 0 and 1. Swap the axes to find the last row that has a point.
  swapped = Band { low: high.swapped(), high: low.swapped() }
  row_limit = high.floor_at(limit)
  last_row = swapped.last_column(row_limit)

  // A point in a later column would be in a later row.
  prove every spot: Spot {
    if spot.x <= limit.value() and @has(spot.x, spot.y) {
      last_row is some(row) and spot.x <= swapped.high.row_at(row.value())
    }
  } by {
    spec turned = Spot { x: spot.y, y: spot.x }
    prove swapped.has(turned.x, turned.y)
    is_reached(swapped, row_limit.value(), last_row, turned)
    if last_row is some(row) { stays_under(swapped.high, turned.x, turned.y, row.value()) }
  }

  row = try last_row
  column = swapped.high.floor_at(row)
  proof any_point(self, column.value(), row.value())
  proof ends_before(self, column.value(), row.value(), limit.value())
  column
}

// Returns the last column of a band whose low line doesn't fall, and whose high line doesn't rise.
// That's in one of the rows on either side of where they cross.
fn Band.last_of_all(self) -> Integer {
  proved require @low.rise.value() >= 0 >= @high.rise.value()
  proved require @low.rise.value() != @high.rise.value()
  claim @has_column(result.value())
  claim every spot: Spot {
    if @has(spot.x, spot.y) { spot.x <= result.value() }
  }

  mirrored = Band { low: @high.mirrored(), high: @low.mirrored() }
  below = @last_under_crossing()
  above = mirrored.last_under_crossing()
  proof if above is some(x) { any_point(self, x.value(), -mirrored.high.row_at(x.value())) }

  prove every spot: Spot {
    if @has(spot.x, spot.y) {
      below is some(x) and spot.x <= x.value() or above is some(other) and spot.x <= other.value()
    }
  } by {
    spec image = Spot { x: spot.x, y: -spot.y }
    prove mirrored.has(image.x, image.y)
    on_one_side(self, mirrored, spot.x, spot.y)
  }

  match (below, above) {
    (some(x), some(other)) => if x.compare(other) >= 0 { x } else { other }
    (some(x), none) | (none, some(x)) => x
    (none, none) => panic("one of the lines isn't level")
  }
}

// Returns the last column that has a point no higher than where the lines cross, unless the low
// line is level.
fn Band.last_under_crossing(self) -> Integer? {
  proved require @low.rise.value() >= 0 >= @high.rise.value()
  claim (result is none) == (@low.rise.value() == 0)
  claim if result is some(x) { @has_column(x.value()) }
  claim every spot: Spot {
    if result is some(x) and @has(spot.x, spot.y) and @is_under_crossing(spot.y) {
      spot.x <= x.value()
    }
  }

  Band { low, high } = self
  if low.rise.is_zero() { return none }
  dividend = low.rise.mul(high.offset).sub(high.rise.mul(low.offset))
  divisor = low.rise.mul(high.run).sub(high.rise.mul(low.run))
  prove dividend.value() == @crossing_dividend() and divisor.value() == @crossing_divisor()
  row = floor_div(dividend, divisor)
  swapped = low.swapped()
  column = swapped.floor_at(row)
  proof under_crossing_is_inside(self, column.value(), row.value())
  prove every spot: Spot {
    if @has(spot.x, spot.y) and @is_under_crossing(spot.y) { spot.x <= column.value() }
  } by {
    prove spot.y <= row.value()
    stays_under(swapped, spot.y, spot.x, row.value())
  }

  column
}

fn Line.times_run(self, x: Integer) -> Integer {
  claim result.value() == @times_run_at(x.value())

  x.mul(@rise).add(@offset)
}

fn Line.floor_at(self, x: Integer) -> Integer {
  claim result.value() == @row_at(x.value())

  floor_div(@times_run(x), @run)
}

fn Line.is_above(self, other: Line, x: Integer) -> Bool {
  @times_run(x).mul(other.run).compare(other.times_run(x).mul(@run)) > 0
}

fn Line.less_slope(self, slope: Integer) -> Line {
  Line { ..self, rise: @rise.sub(slope.mul(@run)) }
}

// Turns y into -y.
fn Line.mirrored(self) -> Line { Line { rise: @rise.neg(), offset: @offset.neg(), run: @run } }

// Exchanges x and y.
fn Line.swapped(self) -> Line {
  proved require @rise.value() > 0

  Line { rise: @run, offset: @offset.neg(), run: @rise }
}

pub fn floor_div(dividend: Integer, divisor: Integer) -> Integer {
  proved require divisor.value() > 0
  claim result.value() == dividend.value().floor_div(divisor.value())

  dividend.div_rem_floor(divisor)?.quotient else panic("the divisor isn't 0")
}
