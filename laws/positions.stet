// Laws about which cell a position belongs to. Their lemmas are in proofs/rounding/.
part of hexgrid

// Given a point's measures with no rounding, `cell_with_triangle` finds its owner.
pub proof fn every_point_has_an_owner(q: Int, r: Int, scale: Int, band_0: Band, band_2: Band) {
  require scale > 0
  require 0 <= 2 * q + r - scale * band_0 < scale, 0 <= r - q - scale * band_2 < scale

  spec has_carry = q + 2 * r - scale * (band_0 + band_2) >= scale

  claim if cell_with_triangle(band_0, band_2, has_carry) returns cell { cell.owns(q, r, scale) }
  claim every cell: Cell {
    if cell.owns(q, r, scale) { cell_with_triangle(band_0, band_2, has_carry) == cell }
  }
}

// Whether the point is within `sizes` cell sizes of (0, 0) on each axis. The limits on the size are
// the prover's, which only follows floats below 1e60.
pub spec fn Layout.is_within(self, point: Point, sizes: F64) -> Bool {
  1e-30 <= @size <= 1e30 and point.x.abs() <= sizes * @size and point.y.abs() <= sizes * @size
}

// Whether the point is in a regular hexagon of size 1 around (0, 0), with a point at its top, or at
// most `margin` beyond its sides.
pub spec fn is_in_hexagon(x: F64, y: F64, margin: F64) -> Bool {
  cos_30 = 0.8660254037844386
  reach = cos_30 + margin
  x.abs() <= reach
    and (cos_30 * y + 0.5 * x).abs() <= reach
    and (cos_30 * y - 0.5 * x).abs() <= reach
}

pub proof fn a_position_is_in_its_cell(layout: Layout, position: Point) {
  require layout.is_within(layout.origin, 1e8), layout.is_within(position, 1e8)

  claim layout.cell_at(position) succeeds
  claim if layout.cell_at(position) returns cell {
    away = (position - layout.center(cell)) / layout.size
    match layout.orientation {
      :pointy => is_in_hexagon(away.x, away.y, 3e-6)
      :flat => is_in_hexagon(away.y, away.x, 3e-6)
    }
  }

  a_position_is_within_the_margin(:near, layout, position)
}

// The true worst case is under 0.3, which is left to the tests. The prover allows for more rounding
// than there is.
pub proof fn a_far_position_is_near_its_cell(layout: Layout, position: Point) {
  require layout.is_within(layout.origin, 1e14), layout.is_within(position, 1e14)

  claim layout.cell_at(position) succeeds
  claim if layout.cell_at(position) returns cell {
    away = (position - layout.center(cell)) / layout.size
    match layout.orientation {
      :pointy => is_in_hexagon(away.x, away.y, 0.75)
      :flat => is_in_hexagon(away.y, away.x, 0.75)
    }
  }

  a_position_is_within_the_margin(:far, layout, position)
}

pub proof fn a_center_leads_back_or_fails(layout: Layout, cell: Cell) {
  require layout.is_within(layout.origin, 1e14)

  claim if layout.is_within(layout.center(cell), 1e14) {
    layout.cell_at(layout.center(cell)) == cell
  } else {
    layout.cell_at(layout.center(cell)) fails
  }

  if layout.can_place(layout.center(cell)) {
    (toward_0, toward_2) = layout.measures(layout.center(cell))
    nudge = layout.nudge(layout.center(cell))
    a_drawn_point_has_nearly_whole_measures(:far, layout, 3 * cell.q, 3 * cell.r)
    the_nudge_is_bounded(:far, layout, layout.center(cell))
    measures_find_a_near_owner(:far, toward_0, toward_2, nudge)
    owner = cell_with_measures(toward_0, toward_2, nudge)
    a_center_has_one_near_owner(toward_0, toward_2, cell, owner)
  }
}

pub proof fn a_center_leads_back(layout: Layout, cell: Cell) {
  require layout.is_within(layout.origin, 1e13)
  require cell.q.abs() <= 10_000_000_000_000, cell.r.abs() <= 10_000_000_000_000

  claim layout.cell_at(layout.center(cell)) == cell

  a_modest_point_is_in_the_zone(:far, layout, 3 * cell.q, 3 * cell.r)
  a_center_leads_back_or_fails(layout, cell)
}

// Three cells tie at a corner, and rounding never decides which of them gets it. Further out,
// this is left to the tests, since the prover allows for more rounding than there is.
pub proof fn a_corner_goes_to_its_owner(layout: Layout, cell: Cell, side: Direction) {
  require layout.is_within(layout.origin, 1e7)
  require cell.q.abs() <= 10_000_000, cell.r.abs() <= 10_000_000

  spec corner = cell.corner(side)

  claim layout.cell_at(layout.position(corner)) returns owner
    and owner.owns(corner.q_thirds, corner.r_thirds, 3)

  (toward_0, toward_2) = layout.measures(layout.position(corner))
  nudge = layout.nudge(layout.position(corner))
  a_modest_point_is_in_the_zone(:near, layout, corner.q_thirds, corner.r_thirds)
  a_drawn_point_has_nearly_whole_measures(:near, layout, corner.q_thirds, corner.r_thirds)
  the_nudge_is_bounded(:near, layout, layout.position(corner))
  the_nudge_outweighs_rounding(toward_0, corner.whole_0())
  the_nudge_outweighs_rounding(toward_2, corner.whole_2())
  nudged_measures_find_the_owner(toward_0, toward_2, nudge, corner)
}
