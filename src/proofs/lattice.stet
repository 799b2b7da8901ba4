// The terms and lemmas of the proof that the search finds the last column.
part of lattice

// If the band has any whole y at x, it has the greatest one that isn't above its high line.
spec fn Band.has_column(self, x: Int) -> Bool { @has(x, @high.row_at(x)) }

// The lines cross where y is this dividend over this divisor.
spec fn Band.crossing_dividend(self) -> Int {
  @low.rise.value() * @high.offset.value() - @high.rise.value() * @low.offset.value()
}

spec fn Band.crossing_divisor(self) -> Int {
  @low.rise.value() * @high.run.value() - @high.rise.value() * @low.run.value()
}

spec fn Band.is_under_crossing(self, y: Int) -> Bool {
  y * @crossing_divisor() <= @crossing_dividend()
}

proof fn any_point(band: Band, x: Int, y: Int) {
  require band.has(x, y)
  claim band.has_column(x)
}

proof fn same_columns(band: Band, flat: Band, whole: Int, x: Int) {
  require is_less_slope(flat.low, band.low, whole), is_less_slope(flat.high, band.high, whole)
  claim band.has_column(x) == flat.has_column(x)

  if band.has_column(x) { any_point(flat, x, band.high.row_at(x) - whole * x) }
  if flat.has_column(x) { any_point(band, x, flat.high.row_at(x) + whole * x) }
}

spec fn is_less_slope(flat: Line, line: Line, slope: Int) -> Bool {
  flat.rise.value() == line.rise.value() - slope * line.run.value()
    and flat.offset.value() == line.offset.value()
    and flat.run.value() == line.run.value()
}

// A path from a point stays in the band if neither line closes in on it.
proof fn follow_slope(band: Band, slope: Int, x: Int, y: Int, to: Int) {
  require band.has(x, y)
  require (to - x) * (slope * band.low.run.value() - band.low.rise.value()) >= 0
  require (to - x) * (band.high.rise.value() - slope * band.high.run.value()) >= 0
  claim band.has_column(to)

  any_point(band, to, y + slope * (to - x))
}

// A row that's under a rising line is still under it further on.
proof fn stays_under(line: Line, x: Int, y: Int, later: Int) {
  require line.rise.value() > 0, y * line.run.value() <= line.times_run_at(x), x <= later
  claim y <= line.row_at(later)
}

// A row that's under an empty column's high line is under its low line too, so it ended earlier.
proof fn ends_before(band: Band, x: Int, y: Int, limit: Int) {
  require band.low.rise.value() > 0, band.has(x, y)
  require not band.has_column(limit), y <= band.high.row_at(limit)
  claim x <= limit
}

proof fn under_crossing_is_inside(band: Band, x: Int, y: Int) {
  require band.low.rise.value() > 0 >= band.high.rise.value(), band.is_under_crossing(y)
  require band.low.times_run_at(x) <= y * band.low.run.value()
  claim band.has(x, y)

  mul_monotonic(band.low.times_run_at(x), y * band.low.run.value(), -band.high.rise.value())
}

proof fn on_one_side(band: Band, mirrored: Band, x: Int, y: Int) {
  require is_mirror(mirrored.low, band.high), is_mirror(mirrored.high, band.low), band.has(x, y)
  require band.low.rise.value() >= 0 >= band.high.rise.value()
  require band.low.rise.value() != band.high.rise.value()
  claim band.low.rise.value() != 0 and band.is_under_crossing(y)
    or mirrored.low.rise.value() != 0 and mirrored.is_under_crossing(-y)

  mul_monotonic(band.low.times_run_at(x), y * band.low.run.value(), -band.high.rise.value())
}

spec fn is_mirror(mirrored: Line, line: Line) -> Bool {
  mirrored.rise.value() == -line.rise.value()
    and mirrored.offset.value() == -line.offset.value()
    and mirrored.run.value() == line.run.value()
}

// Applies a search's claim to one point.
proof fn is_reached(band: Band, limit: Int, last: Integer?, point: Spot) {
  require point.x <= limit, band.has(point.x, point.y)
  require every spot: Spot {
    if spot.x <= limit and band.has(spot.x, spot.y) { last is some(x) and spot.x <= x.value() }
  }

  claim last is some(x) and point.x <= x.value()
}

proof fn keeps_order(lower: Line, upper: Line, x: Int, y: Int) {
  require lower.times_run_at(x) * upper.run.value() <= upper.times_run_at(x) * lower.run.value()
  claim if upper.times_run_at(x) <= y * upper.run.value() {
    lower.times_run_at(x) <= y * lower.run.value()
  }

  claim if y * lower.run.value() <= lower.times_run_at(x) {
    y * upper.run.value() <= upper.times_run_at(x)
  }
}

proof fn greatest_row(line: Line, x: Int, y: Int) {
  claim (y <= line.row_at(x)) == (y * line.run.value() <= line.times_run_at(x))
}
