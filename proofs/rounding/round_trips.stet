// From a center or a corner to its position, and back to a cell. The exact measures of both are
// whole numbers. A center's rounded ones are too near those for another cell to own it, and the
// nudge leaves a corner's just above them.
part of hexgrid

// What a trip from cell sizes to pixels and back loses on one axis. That's three roundings of
// numbers as large as the width and one as large as the zone, so 7 and some room.
spec fn Zone.trip_error(self) -> F64 { @roundings(7.2) }

// A measure gets 1.58 times the trip's error, which is 11.4 roundings. The rest is what the prover
// charges for working it out, and was found by trial. This comes to 0.3 in the far zone, and to
// 3e-7 in the near one, which is less than the nudge.
spec fn Zone.measure_error(self) -> F64 { @roundings(27.0) }

spec fn is_near_whole(zone: Zone, measure: F64, whole: Int) -> Bool {
  is_small(whole)
    and measure.abs() <= zone.largest_measure()
    and (measure - F64(whole)).abs() <= zone.measure_error()
}

spec fn is_close(zone: Zone, coordinate: F64, drawn: F64) -> Bool {
  coordinate.abs() <= zone.width()
    and drawn.abs() <= zone.width()
    and (coordinate - drawn).abs() <= zone.trip_error()
}

// The point is a center or a corner, and q and r are in thirds.
proof fn a_drawn_point_has_nearly_whole_measures(zone: Zone, layout: Layout, q: Thirds, r: Thirds) {
  require (q - r) % 3 == 0, zone.has(layout, layout.point_at(q, r))

  spec measures = layout.measures(layout.point_at(q, r))

  claim is_near_whole(zone, measures.0, (2 * q + r) / 3),
    is_near_whole(zone, measures.1, (r - q) / 3)

  (whole_0, whole_1, whole_2) = ((2 * q + r) / 3, (q + 2 * r) / 3, (r - q) / 3)
  (position, origin, size) = (layout.point_at(q, r), layout.origin, layout.size)
  point = (position - origin) / size
  if layout.orientation == :pointy {
    (x, y) = (F64(whole_0) * sqrt_3 / 2.0, F64(r) / 2.0)
    prove identical(position.x, origin.x + x * size)
    prove identical(position.y, origin.y + y * size)
    pixels_lose_little(zone, x, origin.x, size)
    pixels_lose_little(zone, y, origin.y, size)
    pointy_measures_are_nearly_whole(zone, point, r, whole_0, whole_2)
  } else {
    (x, y) = (F64(q) / 2.0, F64(whole_1) * sqrt_3 / 2.0)
    prove identical(position.x, origin.x + x * size)
    prove identical(position.y, origin.y + y * size)
    pixels_lose_little(zone, x, origin.x, size)
    pixels_lose_little(zone, y, origin.y, size)
    flat_measures_are_nearly_whole(zone, point, q, whole_0, whole_1, whole_2)
  }
}

// No point of the grid is as much as 1e19 sizes away.
proof fn pixels_lose_little(zone: Zone, away: F64, origin: F64, size: F64) {
  require 1e-30 <= size <= 1e30, origin.abs() <= zone.sizes() * size, away.abs() <= 1e19
  require (origin + away * size).abs() <= zone.sizes() * size

  spec back = (origin + away * size - origin) / size

  claim is_close(zone, back, away)

  prove away.abs() <= zone.width()
  prove back.abs() <= zone.width()

  // Once it knows a sum's sign, the prover sizes its rounding by the result and not the operands.
  pixels = origin + away * size
  prove (back - away).abs() <= zone.trip_error() by {
    cases zone
    cases pixels >= 0.0
    cases pixels - origin >= 0.0
    cases origin >= 0.0
  }
}

// As in hexagons.stet, the prover needs a lemma for each orientation.
proof fn pointy_measures_are_nearly_whole(
  zone: Zone,
  point: Point,
  halves: Int,
  whole_0: Int,
  whole_2: Int,
) {
  require 2 * whole_2 == halves - whole_0
  require is_close(zone, point.x, F64(whole_0) * sqrt_3 / 2.0),
    is_close(zone, point.y, F64(halves) / 2.0)

  claim is_near_whole(zone, 2.0 * point.x / sqrt_3, whole_0)
  claim is_near_whole(zone, point.y - point.x / sqrt_3, whole_2)

  prove zone.has_steps(whole_0, halves)
}

proof fn flat_measures_are_nearly_whole(
  zone: Zone,
  point: Point,
  halves: Int,
  whole_0: Int,
  whole_1: Int,
  whole_2: Int,
) {
  require 2 * whole_0 == whole_1 + halves, 2 * whole_2 == whole_1 - halves
  require is_close(zone, point.x, F64(halves) / 2.0),
    is_close(zone, point.y, F64(whole_1) * sqrt_3 / 2.0)

  claim is_near_whole(zone, point.y / sqrt_3 + point.x, whole_0)
  claim is_near_whole(zone, point.y / sqrt_3 - point.x, whole_2)

  prove zone.has_steps(whole_1, halves)
  prove (point.y / sqrt_3 + point.x - F64(whole_0)).abs() <= 1.0
  prove (point.y / sqrt_3 - point.x - F64(whole_2)).abs() <= 1.0
}

// The laws take an origin and a cell that are within a tenth of the zone. In thirds, that cell's
// corners are within 0.31 of it, and √3/2 of that is under 0.3.
proof fn a_modest_point_is_in_the_zone(zone: Zone, layout: Layout, q: Thirds, r: Thirds) {
  require layout.is_within(layout.origin, zone.sizes() / 10.0)
  require F64(q).abs() <= 0.31 * zone.sizes(), F64(r).abs() <= 0.31 * zone.sizes()

  claim zone.has(layout, layout.point_at(q, r))

  if layout.orientation == :pointy {
    pixels_stay_in_the_zone(zone, F64((2 * q + r) / 3) * sqrt_3 / 2.0, layout.origin.x, layout.size)
    pixels_stay_in_the_zone(zone, F64(r) / 2.0, layout.origin.y, layout.size)
  } else {
    pixels_stay_in_the_zone(zone, F64(q) / 2.0, layout.origin.x, layout.size)
    pixels_stay_in_the_zone(zone, F64((q + 2 * r) / 3) * sqrt_3 / 2.0, layout.origin.y, layout.size)
  }
}

proof fn pixels_stay_in_the_zone(zone: Zone, away: F64, origin: F64, size: F64) {
  require 1e-30 <= size <= 1e30,
    origin.abs() <= zone.sizes() / 10.0 * size,
    away.abs() <= 0.3 * zone.sizes()

  claim origin.abs() <= zone.sizes() * size, (origin + away * size).abs() <= zone.sizes() * size
}

proof fn a_center_has_one_near_owner(toward_0: F64, toward_2: F64, cell: Cell, owner: Cell) {
  require is_near_whole(:far, toward_0, 2 * cell.q + cell.r),
    is_near_whole(:far, toward_2, cell.r - cell.q)
  require nearly_owns(:far, owner, toward_0, toward_2)

  claim owner == cell

  near_wholes(toward_0, 2 * cell.q + cell.r, 2 * owner.q + owner.r)
  near_wholes(toward_2, cell.r - cell.q, owner.r - owner.q)
}

// A measure that's about 0.3 from one whole number is about 0.7 or more from the next.
proof fn near_wholes(measure: F64, a: Int, b: Int) {
  require is_near_whole(:far, measure, a), is_small(b), (measure - F64(b)).abs() <= Zone.far.reach()

  claim -1 <= a - b <= 1
  claim if a - b == 1 { measure - F64(b) >= 0.65 }
  claim if a - b == -1 { measure - F64(b) <= -0.65 }

  if a - b == 1 { the_next_whole_is_one_on(measure, b, a) }
  if a - b == -1 { the_next_whole_is_one_on(measure, a, b) }
}

spec fn Corner.whole_0(self) -> Int { (2 * @q_thirds + @r_thirds) / 3 }
spec fn Corner.whole_2(self) -> Int { (@r_thirds - @q_thirds) / 3 }

// In the near zone, the nudge of 5e-7 less the measure's error leaves more than 1e-7. The 0.1 only
// has to be so small that two such rests don't carry.
spec fn is_just_above(measure: F64, whole: Int) -> Bool {
  is_small(whole)
    and measure.abs() <= Zone.near.largest_measure() + 1.0
    and 1e-7 <= measure - F64(whole) <= 0.1
}

proof fn the_nudge_outweighs_rounding(measure: F64, whole: Int) {
  require is_near_whole(:near, measure, whole)

  claim is_just_above(measure + min_nudge, whole)
}

proof fn nudged_measures_find_the_owner(toward_0: F64, toward_2: F64, nudge: F64, corner: Corner) {
  require is_just_above(toward_0 + nudge, corner.whole_0())
  require is_just_above(toward_2 + nudge, corner.whole_2())

  claim cell_with_measures(toward_0, toward_2, nudge) returns owner
    and owner.owns(corner.q_thirds, corner.r_thirds, 3)

  split_finds_the_whole(toward_0 + nudge, corner.whole_0())

  // The other rest is as small, so the two don't carry.
  split_finds_the_whole(toward_2 + nudge, corner.whole_2())
}

proof fn split_finds_the_whole(measure: F64, whole: Int) {
  require is_just_above(measure, whole)

  claim split(measure).0 == whole, 0.0 <= split(measure).1 <= 0.4

  (band, _) = split(measure)
  one_band_is_just_below(measure, whole, band)
}

proof fn one_band_is_just_below(measure: F64, whole: Int, band: Int) {
  require is_just_above(measure, whole), is_small(band), -0.1 <= measure - F64(band) <= 1.00000001

  claim band == whole
}
