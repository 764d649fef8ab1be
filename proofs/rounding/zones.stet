// How large the numbers in `cell_at` get, and how far rounding can move them.
//
// The lemmas in this folder take a zone, and work out their bounds from its size. The prover also
// needs some range for every value that it rounds, so a round bound such as 3.0 or 5e14 only has to
// be large enough. One such as 1e-9 is room for the rounding of numbers near 1. The sizes from
// 1e-30 to 1e30 are those of `Layout.is_within`.
part of hexgrid

// A square around (0, 0) that has both the position and the origin. In the near one the nudge is at
// its least, and the far one goes out to the limit.
spec type Zone = near | far

// How many cell sizes the zone reaches on each axis.
spec fn Zone.sizes(self) -> F64 {
  match self {
    :near => 1e8
    :far => 1e14
  }
}

spec fn Zone.largest_nudge(self) -> F64 {
  match self {
    :near => min_nudge
    :far => max_nudge
  }
}

spec fn Zone.has(self, layout: Layout, position: Point) -> Bool {
  layout.is_within(layout.origin, @sizes()) and layout.is_within(position, @sizes())
}

// One rounding changes a number by at most 2^-53 of itself, which is just under 1.12e-16. This is
// `count` roundings of a number as large as `sizes`, so one that's twice as large counts as two.
spec fn Zone.roundings(self, count: F64) -> F64 { count * 1.12e-16 * @sizes() }

// The position and the origin may be at opposite ends of the zone. The 0.01 is room for rounding.
spec fn Zone.width(self) -> F64 { 2.01 * @sizes() }

// A measure is at most one coordinate plus the other over √3, and 1 + 1/√3 is just under 1.58.
spec fn Zone.largest_measure(self) -> F64 { 1.58 * @width() }

// Whether an F64 holds the number exactly, with room to spare. The figure only has to be more than
// the far zone's largest measure.
spec fn is_small(whole: Int) -> Bool { -400_000_000_000_000 <= whole <= 400_000_000_000_000 }

// Centers and corners are whole steps of √3/2 sizes along one axis, and whole halves along the
// other. This says whether that many fit in the zone's width. The factors are just over 2/√3 and 2.
spec fn Zone.has_steps(self, steps: Int, halves: Int) -> Bool {
  F64(steps).abs() <= 1.16 * @width() and F64(halves).abs() <= 2.005 * @width()
}

proof fn measures_are_bounded(zone: Zone, layout: Layout, position: Point) {
  require zone.has(layout, position)

  spec point = (position - layout.origin) / layout.size

  claim point.x.abs() <= zone.width(), point.y.abs() <= zone.width()
  claim layout.measures(position).0.abs() <= zone.largest_measure()
  claim layout.measures(position).1.abs() <= zone.largest_measure()

  one_axis_is_bounded(zone, position.x, layout.origin.x, layout.size)
  one_axis_is_bounded(zone, position.y, layout.origin.y, layout.size)
}

proof fn one_axis_is_bounded(zone: Zone, position: F64, origin: F64, size: F64) {
  require 1e-30 <= size <= 1e30
  require position.abs() <= zone.sizes() * size, origin.abs() <= zone.sizes() * size

  claim ((position - origin) / size).abs() <= zone.width()
}

proof fn the_nudge_is_bounded(zone: Zone, layout: Layout, position: Point) {
  require zone.has(layout, position)

  claim layout.can_place(position)
  claim min_nudge <= layout.nudge(position) <= zone.largest_nudge()

  // The limit times the largest size is 1e44, so nothing here is infinite, and the nudge isn't NaN.
  prove position.x.abs() <= 1e45 and position.y.abs() <= 1e45
  prove layout.origin.x.abs() <= 1e45 and layout.origin.y.abs() <= 1e45
}
