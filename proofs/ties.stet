// Lemmas about which cell a corner goes to. A corner's exact measures are whole numbers, and the
// nudge leaves the rounded ones just above them.
part of hexgrid

spec fn is_modest(whole: Int) -> Bool { -30_000_002 <= whole <= 30_000_002 }

spec fn Corner.whole_0(self) -> Int { (2 * @q_thirds + @r_thirds) / 3 }
spec fn Corner.whole_2(self) -> Int { (@r_thirds - @q_thirds) / 3 }

spec fn is_just_above(measure: F64, whole: Int) -> Bool {
  is_modest(whole) and measure.abs() <= 4e7 and 1e-7 <= measure - F64(whole) <= 0.1
}

proof fn the_nudge_outweighs_rounding(layout: Layout, corner: Corner) {
  require layout.is_within(layout.origin, 1e7)
  require is_modest(corner.q_thirds), is_modest(corner.r_thirds)

  spec position = layout.position(corner)

  claim layout.is_within(position, 1e8)
  claim is_just_above(layout.measures(position).0 + min_nudge, corner.whole_0())
  claim is_just_above(layout.measures(position).1 + min_nudge, corner.whole_2())

  (q, r) = (corner.q_thirds, corner.r_thirds)
  point = (position - layout.origin) / layout.size
  if layout.orientation == :pointy {
    pixels_lose_little(F64((2 * q + r) / 3) * sqrt_3 / 2.0, layout.origin.x, layout.size)
    pixels_lose_little(F64(r) / 2.0, layout.origin.y, layout.size)
    at_a_pointy_corner(point, r, corner.whole_0(), corner.whole_2())
  } else {
    pixels_lose_little(F64(q) / 2.0, layout.origin.x, layout.size)
    pixels_lose_little(F64((q + 2 * r) / 3) * sqrt_3 / 2.0, layout.origin.y, layout.size)
    at_a_flat_corner(point, q, corner.whole_0(), (q + 2 * r) / 3, corner.whole_2())
  }
}

// On one axis, a trip from cell sizes to pixels and back changes a number by less than the nudge.
proof fn pixels_lose_little(away: F64, origin: F64, size: F64) {
  require 1e-30 <= size <= 1e30, origin.abs() <= 1e7 * size, away.abs() <= 2.7e7

  spec pixels = origin + away * size

  claim pixels.abs() <= 1e8 * size, ((pixels - origin) / size).abs() <= 3e7
  claim ((pixels - origin) / size - away).abs() <= 1e-7
}

proof fn at_a_pointy_corner(point: Point, r: Int, whole_0: Int, whole_2: Int) {
  require is_modest(whole_0), is_modest(whole_2), is_modest(r), 2 * whole_2 == r - whole_0
  require point.x.abs() <= 3e7, (point.x - F64(whole_0) * sqrt_3 / 2.0).abs() <= 1e-7
  require point.y.abs() <= 3e7, (point.y - F64(r) / 2.0).abs() <= 1e-7

  claim is_just_above(2.0 * point.x / sqrt_3 + min_nudge, whole_0)
  claim is_just_above(point.y - point.x / sqrt_3 + min_nudge, whole_2)
}

proof fn at_a_flat_corner(point: Point, q: Int, whole_0: Int, whole_1: Int, whole_2: Int) {
  require is_modest(q), is_modest(whole_0), is_modest(whole_1), is_modest(whole_2)
  require 2 * whole_0 == whole_1 + q, 2 * whole_2 == whole_1 - q
  require point.x.abs() <= 3e7, (point.x - F64(q) / 2.0).abs() <= 1e-7
  require point.y.abs() <= 3e7, (point.y - F64(whole_1) * sqrt_3 / 2.0).abs() <= 1e-7

  claim is_just_above(point.y / sqrt_3 + point.x + min_nudge, whole_0)
  claim is_just_above(point.y / sqrt_3 - point.x + min_nudge, whole_2)
}

proof fn nudged_measures_find_the_owner(toward_0: F64, toward_2: F64, nudge: F64, corner: Corner) {
  require is_just_above(toward_0 + nudge, corner.whole_0())
  require is_just_above(toward_2 + nudge, corner.whole_2())

  claim cell_with_measures(toward_0, toward_2, nudge) returns owner
    and owner.owns(corner.q_thirds, corner.r_thirds, 3)

  split_finds_the_whole(toward_0 + nudge, corner.whole_0())

  // The other rest is as small, so the two don't carry.
  split_finds_the_whole(toward_2 + nudge, corner.whole_2())
}

proof fn split_finds_the_whole(measure: F64, whole: Int) {
  require is_just_above(measure, whole)

  claim split(measure).0 == whole, 0.0 <= split(measure).1 <= 0.4

  (band, _) = split(measure)
  one_band_is_just_below(measure, whole, band)
}

proof fn one_band_is_just_below(measure: F64, whole: Int, band: Int) {
  require is_just_above(measure, whole), is_small(band), -0.1 <= measure - F64(band) <= 1.00000001

  claim band == whole
}
