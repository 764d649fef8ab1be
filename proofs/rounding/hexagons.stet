// How far outside its cell's hexagon a position can be.
part of hexgrid

// How far a point can be beyond a near owner's sides, if all the work is done in cell sizes. 1 in a
// measure is √3/2 sizes, or just under 0.87. The count is what the prover charges for working out
// the measures and the center. It was found by trial, and is far more than they really round.
spec fn Zone.margin_in_sizes(self) -> F64 { 0.87 * 2.0 * @slack() + @roundings(34.0) }

// How much it matters, on one axis, that a center is really subtracted in pixels. That's three
// roundings of numbers as large as the width and one as large as the zone, so 7 and some room.
spec fn Zone.scaling_error(self) -> F64 { @roundings(7.6) }

// A slanted side gets √3/2 of the error on one axis and half of that on the other, or just under
// 1.37 in all. This comes to 0.742 in the far zone, and 1.5e-6 in the near one.
spec fn Zone.margin(self) -> F64 { @margin_in_sizes() + 1.37 * @scaling_error() }

spec fn is_bounded_in_hexagon(x: F64, y: F64, margin: F64) -> Bool {
  x.abs() <= 3.0 and y.abs() <= 3.0 and is_in_hexagon(x, y, margin)
}

proof fn a_position_is_within_the_margin(zone: Zone, layout: Layout, position: Point) {
  require zone.has(layout, position)

  claim layout.cell_at(position) succeeds
  claim if layout.cell_at(position) returns cell {
    away = (position - layout.center(cell)) / layout.size
    match layout.orientation {
      :pointy => is_in_hexagon(away.x, away.y, zone.margin())
      :flat => is_in_hexagon(away.y, away.x, zone.margin())
    }
  }

  (toward_0, toward_2) = layout.measures(position)
  nudge = layout.nudge(position)
  measures_are_bounded(zone, layout, position)
  the_nudge_is_bounded(zone, layout, position)
  measures_find_a_near_owner(zone, toward_0, toward_2, nudge)
  owner = cell_with_measures(toward_0, toward_2, nudge)
  a_near_owner_has_the_position(zone, layout, position, owner)
}

proof fn a_near_owner_has_the_position(zone: Zone, layout: Layout, position: Point, cell: Cell) {
  require zone.has(layout, position)
  require nearly_owns(zone, cell, layout.measures(position).0, layout.measures(position).1)

  spec away = (position - layout.center(cell)) / layout.size

  claim if layout.orientation == :pointy {
    is_in_hexagon(away.x, away.y, zone.margin())
  } else {
    is_in_hexagon(away.y, away.x, zone.margin())
  }

  (q, r) = (cell.q, cell.r)
  (origin, size) = (layout.origin, layout.size)
  point = (position - origin) / size
  measures_are_bounded(zone, layout, position)
  if layout.orientation == :pointy {
    (x, y) = (F64(2 * q + r) * sqrt_3 / 2.0, F64(3 * r) / 2.0)
    prove identical(away.x, (position.x - (origin.x + x * size)) / size)
    prove identical(away.y, (position.y - (origin.y + y * size)) / size)
    pointy_gaps_give_a_hexagon(zone, point, 3 * r, 2 * q + r, r - q)
    scaling_commutes(zone, position.x, origin.x, size, x)
    scaling_commutes(zone, position.y, origin.y, size, y)
    scaling_widens_the_hexagon(zone, point.x - x, point.y - y, away.x, away.y)
  } else {
    (x, y) = (F64(3 * q) / 2.0, F64(q + 2 * r) * sqrt_3 / 2.0)
    prove identical(away.x, (position.x - (origin.x + x * size)) / size)
    prove identical(away.y, (position.y - (origin.y + y * size)) / size)
    flat_gaps_give_a_hexagon(zone, point, 3 * q, 2 * q + r, q + 2 * r, r - q)
    scaling_commutes(zone, position.x, origin.x, size, x)
    scaling_commutes(zone, position.y, origin.y, size, y)

    // A flat hexagon is a pointy one with x and y swapped.
    scaling_widens_the_hexagon(zone, point.y - y, point.x - x, away.y, away.x)
  }
}

// A near owner's center may be a little further from the origin than the position is.
spec fn Zone.has_center(self, center: F64) -> Bool { center.abs() <= 1.005 * @width() }

// The two orientations work out their measures by different sums, and the prover doesn't get
// through one lemma for both. `halves` is the center's y here and its x in the next, in half sizes.
proof fn pointy_gaps_give_a_hexagon(
  zone: Zone,
  point: Point,
  halves: Int,
  whole_0: Int,
  whole_2: Int,
) {
  require 2 * whole_2 == halves - whole_0,
    point.x.abs() <= zone.width(),
    point.y.abs() <= zone.width()
  require has_small_gaps(zone, 2.0 * point.x / sqrt_3, point.y - point.x / sqrt_3, whole_0, whole_2)

  spec center_x = F64(whole_0) * sqrt_3 / 2.0
  spec center_y = F64(halves) / 2.0

  claim zone.has_center(center_x), zone.has_center(center_y)
  claim is_bounded_in_hexagon(point.x - center_x, point.y - center_y, zone.margin_in_sizes())

  prove F64(whole_2).abs() <= zone.largest_measure()
  prove zone.has_steps(whole_0, halves)
  prove zone.has_center(center_x) and zone.has_center(center_y)
  prove (point.x - center_x).abs() <= 2.0 and (point.y - center_y).abs() <= 2.0
}

proof fn flat_gaps_give_a_hexagon(
  zone: Zone,
  point: Point,
  halves: Int,
  whole_0: Int,
  whole_1: Int,
  whole_2: Int,
) {
  require 2 * whole_0 == whole_1 + halves, 2 * whole_2 == whole_1 - halves
  require point.x.abs() <= zone.width(), point.y.abs() <= zone.width()
  require has_small_gaps(
    zone,
    point.y / sqrt_3 + point.x,
    point.y / sqrt_3 - point.x,
    whole_0,
    whole_2,
  )

  spec center_x = F64(halves) / 2.0
  spec center_y = F64(whole_1) * sqrt_3 / 2.0

  claim zone.has_center(center_x), zone.has_center(center_y)
  claim is_bounded_in_hexagon(point.y - center_y, point.x - center_x, zone.margin_in_sizes())

  prove F64(whole_0).abs() <= zone.largest_measure()
    and F64(whole_2).abs() <= zone.largest_measure()
  prove zone.has_steps(whole_1, halves)
  prove zone.has_center(center_x) and zone.has_center(center_y)
  prove (point.x - center_x).abs() <= 2.0 and (point.y - center_y).abs() <= 2.0

  // The search is slow unless it's shown the slanted sides as measures, in which the margin's 34
  // roundings would be 39.
  (x, y) = (point.x - center_x, point.y - center_y)
  prove (y / sqrt_3 + x).abs() <= zone.reach() + zone.roundings(38.0)
  prove (y / sqrt_3 - x).abs() <= zone.reach() + zone.roundings(38.0)
}

// On one axis, it hardly matters whether the center is subtracted in pixels or in cell sizes.
proof fn scaling_commutes(zone: Zone, position: F64, origin: F64, size: F64, center: F64) {
  require 1e-30 <= size <= 1e30,
    position.abs() <= zone.sizes() * size,
    origin.abs() <= zone.sizes() * size
  require zone.has_center(center), ((position - origin) / size - center).abs() <= 3.0

  spec away = (position - (origin + center * size)) / size

  claim (away - ((position - origin) / size - center)).abs() <= zone.scaling_error()
  claim away.abs() <= 4.0

  prove away.abs() <= 4.0
  prove (away - ((position - origin) / size - center)).abs() <= zone.scaling_error() by {
    cases zone
    cases position - origin >= 0.0
    cases origin + center * size >= 0.0
    cases position - (origin + center * size) >= 0.0
    cases origin >= 0.0
    cases center >= 0.0
  }
}

proof fn scaling_widens_the_hexagon(zone: Zone, x: F64, y: F64, near_x: F64, near_y: F64) {
  require is_bounded_in_hexagon(x, y, zone.margin_in_sizes()),
    near_x.abs() <= 4.0,
    near_y.abs() <= 4.0
  require (near_x - x).abs() <= zone.scaling_error(), (near_y - y).abs() <= zone.scaling_error()

  claim is_in_hexagon(near_x, near_y, zone.margin())
}
