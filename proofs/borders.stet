// Lemmas about rounding, for borders.stet.
part of hexgrid

// Whether an F64 holds the number exactly, with room to spare.
spec fn is_small(whole: Int) -> Bool { -400_000_000_000_000 <= whole <= 400_000_000_000_000 }

spec fn is_split(measure: F64, band: Int, rest: F64) -> Bool {
  is_small(band) and 0.0 <= rest <= 1.0 and (measure - F64(band) - rest).abs() <= 1e-9
}

// No measure is larger than this, if the position and the origin are within the limit.
const max_measure = 3.2e14

// The most that the nudge and its rounding can change a measure.
spec fn slack(measure: F64, nudge: F64) -> F64 {
  if measure.abs() <= 4e8 and nudge <= min_nudge { 7.5e-7 } else { 0.14 }
}

// Whether the point with these measures is in the cell, give or take their slack. A gap is how far
// a measure is from that of the cell's center.
spec fn nearly_owns(cell: Cell, toward_0: F64, toward_2: F64, nudge: F64) -> Bool {
  if not is_small(2 * cell.q + cell.r) or not is_small(cell.r - cell.q) { return false }
  (gap_0, gap_2) = (toward_0 - F64(2 * cell.q + cell.r), toward_2 - F64(cell.r - cell.q))
  reach = 1.000000001 + slack(toward_0, nudge) + slack(toward_2, nudge)
  gap_0.abs() <= reach and (gap_0 + gap_2).abs() <= reach and gap_2.abs() <= reach
}

proof fn measures_find_a_near_owner(toward_0: F64, toward_2: F64, nudge: F64) {
  require toward_0.abs() <= max_measure, toward_2.abs() <= max_measure, 0.0 <= nudge <= max_nudge

  claim nearly_owns(cell_with_measures(toward_0, toward_2, nudge), toward_0, toward_2, nudge)

  (band_0, rest_0) = split(toward_0 + nudge)
  (band_2, rest_2) = split(toward_2 + nudge)
  cell = cell_with_triangle(band_0, band_2, rest_0 + rest_2 >= 1.0)
  prove cell_with_measures(toward_0, toward_2, nudge) == cell
  (whole_0, whole_2) = (2 * cell.q + cell.r, cell.r - cell.q)

  // Each of the center's measures is at one end of its band.
  prove 0 <= whole_0 - band_0 <= 1 and 0 <= whole_2 - band_2 <= 1

  // That includes the one in direction 1, whose band has the carry.
  prove 0 <= whole_0 + whole_2 - band_0 - band_2 - Int(rest_0 + rest_2 >= 1.0) <= 1
  rest_gives_the_gap(toward_0, nudge, band_0, rest_0, whole_0)
  rest_gives_the_gap(toward_2, nudge, band_2, rest_2, whole_2)
  gaps_add_up(
    Gap {
      size: toward_0 - F64(whole_0),
      rest: rest_0,
      is_before: whole_0 != band_0,
      error: slack(toward_0, nudge),
    },
    Gap {
      size: toward_2 - F64(whole_2),
      rest: rest_2,
      is_before: whole_2 != band_2,
      error: slack(toward_2, nudge),
    },
  )
}

// A gap is about what `split` left over, or 1 less if the point comes before the center.
spec data Gap { size: F64, rest: F64, is_before: Bool, error: F64 }

spec fn is_gap(gap: Gap) -> Bool {
  gap.size.abs() <= 2.0
    and 0.0 <= gap.rest <= 1.0
    and 0.0 <= gap.error <= 0.14
    and if gap.is_before {
      (gap.size - gap.rest + 1.0).abs() <= gap.error
    } else {
      (gap.size - gap.rest).abs() <= gap.error
    }
}

proof fn rest_gives_the_gap(measure: F64, nudge: F64, band: Int, rest: F64, whole: Int) {
  require measure.abs() <= max_measure, 0.0 <= nudge <= max_nudge
  require is_split(measure + nudge, band, rest), 0 <= whole - band <= 1

  claim is_small(whole)
  claim is_gap(Gap {
    size: measure - F64(whole),
    rest,
    is_before: whole != band,
    error: slack(measure, nudge),
  })

  prove is_small(whole)
  prove (measure + nudge - F64(band)).abs() <= 2.0
  prove (measure - F64(band)).abs() <= 2.0
  prove (measure - F64(whole)).abs() <= 2.0
  prove (measure - F64(band) - rest).abs() <= 0.138
  prove if measure.abs() <= 4e8 and nudge <= min_nudge {
    (measure - F64(band) - rest).abs() <= 6e-7
  }

  if whole != band { the_next_whole_is_one_on(measure, band, whole) }
}

proof fn the_next_whole_is_one_on(measure: F64, low: Int, high: Int) {
  require is_small(low), high == low + 1, measure.abs() <= max_measure
  require (measure - F64(low)).abs() <= 2.0, (measure - F64(high)).abs() <= 2.0

  claim (measure - F64(low) - (measure - F64(high)) - 1.0).abs() <= 1e-9

  wholes_are_exact(low)
  gaps_differ_by_one(measure, F64(low), F64(high))
}

proof fn wholes_are_exact(whole: Int) {
  require is_small(whole)

  claim (F64(whole + 1) - F64(whole)).abs() <= 2.0
  claim (F64(whole + 1) - F64(whole) - 1.0).abs() <= 1e-10
}

proof fn gaps_differ_by_one(measure: F64, low: F64, high: F64) {
  require measure.abs() <= max_measure, low.abs() <= 5e14, high.abs() <= 5e14
  require (measure - low).abs() <= 2.0, (measure - high).abs() <= 2.0
  require (high - low).abs() <= 2.0, (high - low - 1.0).abs() <= 1e-10

  claim (measure - low - (measure - high) - 1.0).abs() <= 1e-9
}

proof fn gaps_add_up(a: Gap, b: Gap) {
  require is_gap(a), is_gap(b)
  require 0 <= Int(a.is_before) + Int(b.is_before) - Int(a.rest + b.rest >= 1.0) <= 1

  spec reach = 1.000000001 + a.error + b.error

  claim a.size.abs() <= reach, b.size.abs() <= reach, (a.size + b.size).abs() <= reach

  // Two negative gaps have a carry, so they add up to at least -1.
  prove if a.is_before and b.is_before {
    a.rest + b.rest >= 1.0 and (a.size + b.size).abs() <= reach
  }

  // Two positive gaps have no carry, so they add up to less than 1.
  prove if not a.is_before and not b.is_before {
    a.rest + b.rest < 1.0 and (a.size + b.size).abs() <= reach
  }
}

spec fn is_near_whole(measure: F64, whole: Int) -> Bool {
  is_small(whole) and measure.abs() <= max_measure and (measure - F64(whole)).abs() <= 0.3
}

spec fn is_in_reach(coordinate: Int) -> Bool {
  -10_000_000_000_000 <= coordinate <= 10_000_000_000_000
}

proof fn a_center_has_nearly_whole_measures(layout: Layout, cell: Cell) {
  require layout.is_within(layout.origin, 1e14), layout.is_within(layout.center(cell), 1e14)

  spec measures = layout.measures(layout.center(cell))

  claim is_near_whole(measures.0, 2 * cell.q + cell.r), is_near_whole(measures.1, cell.r - cell.q)

  (q, r) = (cell.q, cell.r)
  (center, origin, size) = (layout.center(cell), layout.origin, layout.size)
  point = (center - origin) / size
  if layout.orientation == :pointy {
    (x, y) = (F64(2 * q + r) * sqrt_3 / 2.0, F64(3 * r) / 2.0)
    prove identical(center.x, origin.x + x * size)
    prove identical(center.y, origin.y + y * size)
    far_pixels_lose_little(x, origin.x, size)
    far_pixels_lose_little(y, origin.y, size)
    near_a_pointy_center(point, 3 * r, 2 * q + r, r - q)
  } else {
    (x, y) = (F64(3 * q) / 2.0, F64(q + 2 * r) * sqrt_3 / 2.0)
    prove identical(center.x, origin.x + x * size)
    prove identical(center.y, origin.y + y * size)
    far_pixels_lose_little(x, origin.x, size)
    far_pixels_lose_little(y, origin.y, size)
    near_a_flat_center(point, 3 * q, 2 * q + r, q + 2 * r, r - q)
  }
}

// On one axis, a trip from cell sizes to pixels and back changes a number by a small part of a
// cell, if the pixels are within the limit.
proof fn far_pixels_lose_little(away: F64, origin: F64, size: F64) {
  require 1e-30 <= size <= 1e30, origin.abs() <= 1e14 * size, away.abs() <= 1e19
  require (origin + away * size).abs() <= 1e14 * size

  spec back = (origin + away * size - origin) / size

  claim is_close(back, away)

  prove away.abs() <= 2.01e14
  prove back.abs() <= 2.01e14

  // Once it knows a sum's sign, the prover sizes its rounding by the result and not the operands.
  pixels = origin + away * size
  prove (back - away).abs() <= 0.08 by {
    cases pixels >= 0.0
    cases pixels - origin >= 0.0
    cases origin >= 0.0
  }
}

proof fn a_center_can_be_placed(layout: Layout, cell: Cell) {
  require layout.is_within(layout.origin, 1e13), is_in_reach(cell.q), is_in_reach(cell.r)

  claim layout.can_place(layout.center(cell))

  (q, r) = (cell.q, cell.r)
  if layout.orientation == :pointy {
    pixels_stay_near(F64((2 * (3 * q) + 3 * r) / 3) * sqrt_3 / 2.0, layout.origin.x, layout.size)
    pixels_stay_near(F64(3 * r) / 2.0, layout.origin.y, layout.size)
  } else {
    pixels_stay_near(F64(3 * q) / 2.0, layout.origin.x, layout.size)
    pixels_stay_near(F64((3 * q + 2 * (3 * r)) / 3) * sqrt_3 / 2.0, layout.origin.y, layout.size)
  }
}

proof fn pixels_stay_near(away: F64, origin: F64, size: F64) {
  require 1e-30 <= size <= 1e30, origin.abs() <= 1e13 * size, away.abs() <= 3e13

  claim (origin + away * size).abs() <= 1e14 * size
}

proof fn the_nudge_is_a_number(layout: Layout, position: Point) {
  require layout.is_within(layout.origin, 1e14), layout.is_within(position, 1e14)

  claim min_nudge <= layout.nudge(position) <= max_nudge

  prove position.x.abs() <= 1e45 and position.y.abs() <= 1e45
  prove layout.origin.x.abs() <= 1e45 and layout.origin.y.abs() <= 1e45
}

// Whether a point's x or y, in cell sizes, is close to a center's, and within twice the limit.
spec fn is_close(coordinate: F64, center: F64) -> Bool {
  coordinate.abs() <= 2.01e14 and center.abs() <= 2.01e14 and (coordinate - center).abs() <= 0.08
}

proof fn near_a_pointy_center(point: Point, halves: Int, whole_0: Int, whole_2: Int) {
  require 2 * whole_2 == halves - whole_0
  require is_close(point.x, F64(whole_0) * sqrt_3 / 2.0), is_close(point.y, F64(halves) / 2.0)

  claim is_near_whole(2.0 * point.x / sqrt_3, whole_0)
  claim is_near_whole(point.y - point.x / sqrt_3, whole_2)

  prove -233_000_000_000_000 <= whole_0 <= 233_000_000_000_000
  prove -403_000_000_000_000 <= halves <= 403_000_000_000_000
}

proof fn near_a_flat_center(point: Point, halves: Int, whole_0: Int, whole_1: Int, whole_2: Int) {
  require 2 * whole_0 == whole_1 + halves, 2 * whole_2 == whole_1 - halves
  require is_close(point.x, F64(halves) / 2.0), is_close(point.y, F64(whole_1) * sqrt_3 / 2.0)

  claim is_near_whole(point.y / sqrt_3 + point.x, whole_0)
  claim is_near_whole(point.y / sqrt_3 - point.x, whole_2)

  prove -233_000_000_000_000 <= whole_1 <= 233_000_000_000_000
  prove -403_000_000_000_000 <= halves <= 403_000_000_000_000
  prove (point.y / sqrt_3 + point.x - F64(whole_0)).abs() <= 1.0
  prove (point.y / sqrt_3 - point.x - F64(whole_2)).abs() <= 1.0
}

proof fn a_center_has_one_near_owner(
  toward_0: F64,
  toward_2: F64,
  nudge: F64,
  cell: Cell,
  owner: Cell,
) {
  require is_near_whole(toward_0, 2 * cell.q + cell.r), is_near_whole(toward_2, cell.r - cell.q)
  require nearly_owns(owner, toward_0, toward_2, nudge)

  claim owner == cell

  near_wholes(toward_0, 2 * cell.q + cell.r, 2 * owner.q + owner.r)
  near_wholes(toward_2, cell.r - cell.q, owner.r - owner.q)
}

proof fn near_wholes(measure: F64, a: Int, b: Int) {
  require is_near_whole(measure, a), is_small(b), (measure - F64(b)).abs() <= 1.3

  claim -1 <= a - b <= 1
  claim if a - b == 1 { measure - F64(b) >= 0.65 }
  claim if a - b == -1 { measure - F64(b) <= -0.65 }

  if a - b == 1 { the_next_whole_is_one_on(measure, b, a) }
  if a - b == -1 { the_next_whole_is_one_on(measure, a, b) }
}

proof fn near_positions_have_small_measures(layout: Layout, position: Point) {
  require layout.is_within(layout.origin, 1e8), layout.is_within(position, 1e8)

  spec point = (position - layout.origin) / layout.size

  claim point.x.abs() <= 2.1e8, point.y.abs() <= 2.1e8
  claim layout.measures(position).0.abs() <= 4e8, layout.measures(position).1.abs() <= 4e8
  claim layout.nudge(position) == min_nudge
  claim layout.can_place(position)

  prove point.x.abs() <= 2.1e8 and point.y.abs() <= 2.1e8
}

proof fn a_near_owner_has_the_position(layout: Layout, position: Point, cell: Cell) {
  require layout.is_within(layout.origin, 1e8), layout.is_within(position, 1e8)
  require nearly_owns(cell, layout.measures(position).0, layout.measures(position).1, min_nudge)

  spec away = (position - layout.center(cell)) / layout.size

  claim if layout.orientation == :pointy {
    is_in_hexagon(away.x, away.y, 3e-6)
  } else {
    is_in_hexagon(away.y, away.x, 3e-6)
  }

  (q, r) = (cell.q, cell.r)
  (origin, size) = (layout.origin, layout.size)
  point = (position - origin) / size
  near_positions_have_small_measures(layout, position)
  if layout.orientation == :pointy {
    (x, y) = (F64(2 * q + r) * sqrt_3 / 2.0, F64(3 * r) / 2.0)
    prove identical(away.x, (position.x - (origin.x + x * size)) / size)
    prove identical(away.y, (position.y - (origin.y + y * size)) / size)
    in_a_pointy_cell(point.x, point.y, cell)
    scaling_commutes(position.x, origin.x, size, x)
    scaling_commutes(position.y, origin.y, size, y)
    still_in_the_hexagon(point.x - x, point.y - y, away.x, away.y)
  } else {
    (x, y) = (F64(3 * q) / 2.0, F64(q + 2 * r) * sqrt_3 / 2.0)
    prove identical(away.x, (position.x - (origin.x + x * size)) / size)
    prove identical(away.y, (position.y - (origin.y + y * size)) / size)
    in_a_flat_cell(point.x, point.y, cell)
    scaling_commutes(position.x, origin.x, size, x)
    scaling_commutes(position.y, origin.y, size, y)

    // A flat hexagon is a pointy one with x and y swapped.
    still_in_the_hexagon(point.y - y, point.x - x, away.y, away.x)
  }
}

// This is `is_in_hexagon`, with room left for more rounding.
spec fn is_well_in_hexagon(x: F64, y: F64) -> Bool {
  cos_30 = 0.8660254037844386
  reach = cos_30 + 2.4e-6
  x.abs() <= reach
    and y.abs() <= 2.0
    and (cos_30 * y + 0.5 * x).abs() <= reach
    and (cos_30 * y - 0.5 * x).abs() <= reach
}

proof fn in_a_pointy_cell(x: F64, y: F64, cell: Cell) {
  require x.abs() <= 2.1e8, y.abs() <= 2.1e8
  require nearly_owns(cell, 2.0 * x / sqrt_3, y - x / sqrt_3, min_nudge)

  spec center_x = F64(2 * cell.q + cell.r) * sqrt_3 / 2.0
  spec center_y = F64(3 * cell.r) / 2.0

  claim center_x.abs() <= 2.2e8, center_y.abs() <= 2.2e8
  claim is_well_in_hexagon(x - center_x, y - center_y)

  gaps_are_tight(2.0 * x / sqrt_3, y - x / sqrt_3, cell)
  prove center_x.abs() <= 2.2e8 and center_y.abs() <= 2.2e8
  prove (x - center_x).abs() <= 2.0 and (y - center_y).abs() <= 2.0
}

proof fn in_a_flat_cell(x: F64, y: F64, cell: Cell) {
  require x.abs() <= 2.1e8, y.abs() <= 2.1e8
  require nearly_owns(cell, y / sqrt_3 + x, y / sqrt_3 - x, min_nudge)

  spec center_x = F64(3 * cell.q) / 2.0
  spec center_y = F64(cell.q + 2 * cell.r) * sqrt_3 / 2.0

  claim center_x.abs() <= 2.2e8, center_y.abs() <= 2.2e8
  claim is_well_in_hexagon(y - center_y, x - center_x)

  gaps_are_tight(y / sqrt_3 + x, y / sqrt_3 - x, cell)
  prove center_x.abs() <= 2.2e8 and center_y.abs() <= 2.2e8
  prove (x - center_x).abs() <= 2.0 and (y - center_y).abs() <= 2.0
}

proof fn gaps_are_tight(toward_0: F64, toward_2: F64, cell: Cell) {
  require toward_0.abs() <= 4e8, toward_2.abs() <= 4e8
  require nearly_owns(cell, toward_0, toward_2, min_nudge)

  spec gap_0 = toward_0 - F64(2 * cell.q + cell.r)
  spec gap_2 = toward_2 - F64(cell.r - cell.q)

  claim gap_0.abs() <= 1.0000016, (gap_0 + gap_2).abs() <= 1.0000016, gap_2.abs() <= 1.0000016
  claim -420_000_000 <= cell.q <= 420_000_000, -420_000_000 <= cell.r <= 420_000_000
}

// On one axis, it hardly matters whether the center is subtracted in pixels or in cell sizes.
proof fn scaling_commutes(position: F64, origin: F64, size: F64, center: F64) {
  require 1e-30 <= size <= 1e30, position.abs() <= 1e8 * size, origin.abs() <= 1e8 * size
  require center.abs() <= 2.2e8, ((position - origin) / size - center).abs() <= 2.0

  spec away = (position - (origin + center * size)) / size

  claim (away - ((position - origin) / size - center)).abs() <= 4e-7
  claim away.abs() <= 3.0
}

proof fn still_in_the_hexagon(x: F64, y: F64, near_x: F64, near_y: F64) {
  require is_well_in_hexagon(x, y), near_x.abs() <= 3.0, near_y.abs() <= 3.0
  require (near_x - x).abs() <= 4e-7, (near_y - y).abs() <= 4e-7

  claim is_in_hexagon(near_x, near_y, 3e-6)
}
