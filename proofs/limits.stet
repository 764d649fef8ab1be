// Lemmas about how far outside its cell a position can be, anywhere within the limit.
part of hexgrid

proof fn far_measures_are_bounded(layout: Layout, position: Point) {
  require layout.is_within(layout.origin, 1e14), layout.is_within(position, 1e14)

  spec point = (position - layout.origin) / layout.size

  claim point.x.abs() <= 2.01e14, point.y.abs() <= 2.01e14
  claim layout.measures(position).0.abs() <= max_measure
  claim layout.measures(position).1.abs() <= max_measure

  twice_the_limit(position.x, layout.origin.x, layout.size)
  twice_the_limit(position.y, layout.origin.y, layout.size)
}

proof fn twice_the_limit(position: F64, origin: F64, size: F64) {
  require 1e-30 <= size <= 1e30, position.abs() <= 1e14 * size, origin.abs() <= 1e14 * size

  claim ((position - origin) / size).abs() <= 2.01e14
}

proof fn a_near_owner_is_close(layout: Layout, position: Point, nudge: F64, cell: Cell) {
  require layout.is_within(layout.origin, 1e14), layout.is_within(position, 1e14)
  require nearly_owns(cell, layout.measures(position).0, layout.measures(position).1, nudge)

  spec away = (position - layout.center(cell)) / layout.size

  claim if layout.orientation == :pointy {
    is_in_hexagon(away.x, away.y, 0.75)
  } else {
    is_in_hexagon(away.y, away.x, 0.75)
  }

  (q, r) = (cell.q, cell.r)
  (origin, size) = (layout.origin, layout.size)
  point = (position - origin) / size
  far_measures_are_bounded(layout, position)
  gaps_are_bounded(layout.measures(position).0, layout.measures(position).1, nudge, cell)
  if layout.orientation == :pointy {
    (x, y) = (F64(2 * q + r) * sqrt_3 / 2.0, F64(3 * r) / 2.0)
    prove identical(away.x, (position.x - (origin.x + x * size)) / size)
    prove identical(away.y, (position.y - (origin.y + y * size)) / size)
    by_a_pointy_cell(point, 3 * r, 2 * q + r, r - q)
    far_scaling_commutes(position.x, origin.x, size, x)
    far_scaling_commutes(position.y, origin.y, size, y)
    still_by_the_hexagon(point.x - x, point.y - y, away.x, away.y)
  } else {
    (x, y) = (F64(3 * q) / 2.0, F64(q + 2 * r) * sqrt_3 / 2.0)
    prove identical(away.x, (position.x - (origin.x + x * size)) / size)
    prove identical(away.y, (position.y - (origin.y + y * size)) / size)
    by_a_flat_cell(point, 3 * q, 2 * q + r, q + 2 * r, r - q)
    far_scaling_commutes(position.x, origin.x, size, x)
    far_scaling_commutes(position.y, origin.y, size, y)

    // A flat hexagon is a pointy one with x and y swapped.
    still_by_the_hexagon(point.y - y, point.x - x, away.y, away.x)
  }
}

// This is `nearly_owns` with the largest slack, for the center that has these whole measures.
spec fn has_small_gaps(toward_0: F64, toward_2: F64, whole_0: Int, whole_2: Int) -> Bool {
  if not is_small(whole_0) or not is_small(whole_2) { return false }
  (gap_0, gap_2) = (toward_0 - F64(whole_0), toward_2 - F64(whole_2))
  gap_0.abs() <= 1.281 and (gap_0 + gap_2).abs() <= 1.281 and gap_2.abs() <= 1.281
}

proof fn gaps_are_bounded(toward_0: F64, toward_2: F64, nudge: F64, cell: Cell) {
  require nearly_owns(cell, toward_0, toward_2, nudge)

  claim has_small_gaps(toward_0, toward_2, 2 * cell.q + cell.r, cell.r - cell.q)
}

spec fn is_by_hexagon(x: F64, y: F64) -> Bool {
  x.abs() <= 2.0 and y.abs() <= 2.0 and is_in_hexagon(x, y, 0.62)
}

proof fn by_a_pointy_cell(point: Point, halves: Int, whole_0: Int, whole_2: Int) {
  require 2 * whole_2 == halves - whole_0, point.x.abs() <= 2.01e14, point.y.abs() <= 2.01e14
  require has_small_gaps(2.0 * point.x / sqrt_3, point.y - point.x / sqrt_3, whole_0, whole_2)

  spec center_x = F64(whole_0) * sqrt_3 / 2.0
  spec center_y = F64(halves) / 2.0

  claim center_x.abs() <= 2.02e14, center_y.abs() <= 2.02e14
  claim is_by_hexagon(point.x - center_x, point.y - center_y)

  prove -233_000_000_000_000 <= whole_0 <= 233_000_000_000_000
  prove -403_000_000_000_000 <= halves <= 403_000_000_000_000
  prove -318_000_000_000_000 <= whole_2 <= 318_000_000_000_000
  prove center_x.abs() <= 2.02e14 and center_y.abs() <= 2.02e14
  prove (point.x - center_x).abs() <= 2.0 and (point.y - center_y).abs() <= 2.0
}

proof fn by_a_flat_cell(point: Point, halves: Int, whole_0: Int, whole_1: Int, whole_2: Int) {
  require 2 * whole_0 == whole_1 + halves, 2 * whole_2 == whole_1 - halves
  require point.x.abs() <= 2.01e14, point.y.abs() <= 2.01e14
  require has_small_gaps(point.y / sqrt_3 + point.x, point.y / sqrt_3 - point.x, whole_0, whole_2)

  spec center_x = F64(halves) / 2.0
  spec center_y = F64(whole_1) * sqrt_3 / 2.0

  claim center_x.abs() <= 2.02e14, center_y.abs() <= 2.02e14
  claim is_by_hexagon(point.y - center_y, point.x - center_x)

  prove -233_000_000_000_000 <= whole_1 <= 233_000_000_000_000
  prove -403_000_000_000_000 <= halves <= 403_000_000_000_000
  prove -318_000_000_000_000 <= whole_0 <= 318_000_000_000_000
  prove -318_000_000_000_000 <= whole_2 <= 318_000_000_000_000
  prove center_x.abs() <= 2.02e14 and center_y.abs() <= 2.02e14
  prove (point.x - center_x).abs() <= 2.0 and (point.y - center_y).abs() <= 2.0
}

// This is `scaling_commutes`, with the rounding that there is at the limit.
proof fn far_scaling_commutes(position: F64, origin: F64, size: F64, center: F64) {
  require 1e-30 <= size <= 1e30, position.abs() <= 1e14 * size, origin.abs() <= 1e14 * size
  require center.abs() <= 2.02e14, ((position - origin) / size - center).abs() <= 2.0

  spec away = (position - (origin + center * size)) / size

  claim (away - ((position - origin) / size - center)).abs() <= 0.085
  claim away.abs() <= 3.0

  prove away.abs() <= 3.0
  prove (away - ((position - origin) / size - center)).abs() <= 0.085 by {
    cases position - origin >= 0.0
    cases origin + center * size >= 0.0
    cases position - (origin + center * size) >= 0.0
    cases origin >= 0.0
    cases center >= 0.0
  }
}

proof fn still_by_the_hexagon(x: F64, y: F64, near_x: F64, near_y: F64) {
  require is_by_hexagon(x, y), near_x.abs() <= 3.0, near_y.abs() <= 3.0
  require (near_x - x).abs() <= 0.085, (near_y - y).abs() <= 0.085

  claim is_in_hexagon(near_x, near_y, 0.75)
}
