// A model of where a cell's true hexagon is, and README.md's limit and margin. It shares no code
// with the package.
import /hexgrid { Cell, Layout, Point }
import ./helpers { point }

const cos_30 = 0.8660254037844386

// A model of where a position is from a cell's true center, in sizes and with a point at the top.
// It's good to about 1e-15 anywhere within the limits, since the large numbers cancel before
// anything is rounded.
fn from_center(layout: Layout, position: Point, cell: Cell) -> Point {
  cos_30_rest = 5.0175421109034514e-17
  (x, x_rest) = sizes_between(layout.origin.x, position.x, layout.size)
  (y, y_rest) = sizes_between(layout.origin.y, position.y, layout.size)

  // A flat hexagon is a pointy one with x and y swapped.
  (whole, rest, halves, rows) = match layout.orientation {
    :pointy => (point(x, y), point(x_rest, y_rest), 2 * cell.q + cell.r, cell.r)
    :flat => (point(y, x), point(y_rest, x_rest), cell.q + 2 * cell.r, cell.q)
  }

  across = F64(-halves).mul_add(cos_30, whole.x) - F64(halves) * cos_30_rest
  point(across, F64(-rows).mul_add(1.5, whole.y)) + rest
}

// Returns a whole number of sizes, and the small part that's left over.
fn sizes_between(from: F64, to: F64, size: F64) -> (F64, F64) {
  (from_whole, to_whole) = ((from / size).round(), (to / size).round())
  rest = (-to_whole).mul_add(size, to) - (-from_whole).mul_add(size, from)
  (to_whole - from_whole, rest / size)
}

// A model of how many sizes a position is outside a cell's true hexagon.
pub fn distance_outside(layout: Layout, position: Point, cell: Cell) -> F64 {
  away = from_center(layout, position, cell).abs()

  // By symmetry, only two of the sides matter.
  (upright, slanted) = (point(1.0, 0.0), point(0.5, cos_30))
  outward = if away.dot(upright) > away.dot(slanted) { upright } else { slanted }
  if away.dot(outward) <= cos_30 { return 0.0 }
  (away.dot(outward) - cos_30).hypot(max(away.cross(outward).abs() - 0.5, 0.0))
}

// A model of whether any of an edge is left once it's clipped to a cell's true hexagon, with the
// sides moved outward by `margin`.
pub fn meets(layout: Layout, a: Point, b: Point, cell: Cell, margin: F64) -> Bool {
  (from, to) = (from_center(layout, a, cell), from_center(layout, b, cell))
  var first = 0.0, last = 1.0
  for way in [point(1.0, 0.0), point(0.5, cos_30), point(-0.5, cos_30)] {
    for outward in [way, -way] {
      (start, end) = (from.dot(outward) - cos_30 - margin, to.dot(outward) - cos_30 - margin)
      if start > 0.0 and end > 0.0 { return false }
      if start > 0.0 { first = max(first, start / (start - end)) }
      if end > 0.0 { last = min(last, start / (start - end)) }
    }
  }

  first <= last
}

// README.md's margin for ties, in cell sizes.
pub fn tie_margin(layout: Layout, position: Point) -> F64 {
  furthest = position.abs().max(layout.origin.abs()) / layout.size
  (1e-14 * max(furthest.x, furthest.y)).clamp(1.1e-6, 0.3)
}

pub fn is_within_limit(layout: Layout, position: Point) -> Bool {
  [position.x, position.y].all(value => value.abs() <= 1e14 * layout.size)
}
