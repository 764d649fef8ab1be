// Layouts and positions to test with, and a model of how far a position is from a cell.
import random { Rng }
import ./hexgrid { Cell, Layout, Orientation, Point, Shape, grid_radius }

pub type Exponent = Int where -300 <= it <= 289
pub type Distant = Int where -100_000_000 <= it <= 100_000_000
pub type Remote = Int where -10_000_000_000_000 <= it <= 10_000_000_000_000
pub type Halvings = Int where 0 <= it <= 40

// A layout whose origin is up to 10^8 cell sizes from (0, 0) on each axis.
pub data Setup { orientation: Orientation, digits: u16, power: Exponent, x: Distant, y: Distant }

pub fn Setup.layout(self) -> Layout {
  size = (1.0 + F64(@digits) / 7777.0) * F64.from_decimal(1, @power)
  Layout(@orientation, size, Point { x: F64(@x), y: F64(@y) } * size)
}

pub fn distant_cell(layout: Layout, x: Distant, y: Distant) -> Cell {
  layout.cell_at(Point { x: F64(x), y: F64(y) } * layout.size)
}

// A layout and a cell, each up to 10^13 out, so that all of the cell is within the limit. The
// halvings make thousands and millions as likely as trillions.
pub data Place { setup: Setup, origin: (Remote, Remote), q: Remote, r: Remote, halvings: Halvings }

pub fn Place.layout(self) -> Layout {
  size = @setup.layout().size
  origin = Point { x: F64(@origin.0 >> @halvings), y: F64(@origin.1 >> @halvings) }
  Layout(@setup.orientation, size, origin * size)
}

// The second choice stays near the point (0, 0), however far out the origin is.
pub fn Place.cell(self) -> Cell {
  each(Cell(@q >> @halvings, @r >> @halvings), distant_cell(@layout(), @setup.x, @setup.y))
}

// A number of cell sizes. Rounding is worst close to the limit, so half of these are near it.
fn any_distance(edit rng: Rng) -> F64 {
  sign = if rng.chance(0.5) { 1.0 } else { -1.0 }
  match rng.below(6) {
    0 => 0.0
    1 | 2 => sign * rng.float().ldexp(rng.below(70))
    3 => sign * 1e14
    else => sign * (0.7 + 0.35 * rng.float()) * 1e14
  }
}

pub fn any_point(edit rng: Rng, size: F64) -> Point {
  Point { x: any_distance(edit rng), y: any_distance(edit rng) } * size
}

// Half of these are about as far from the origin as a position within the limit can be.
pub fn any_cell(edit rng: Rng) -> Cell {
  reach = if rng.chance(0.5) { 200_000_000_000_000 } else { (grid_radius / 2) >> rng.below(60) }
  Cell(rng.between(-reach, reach), rng.between(-reach, reach))
}

// Tries a thousand layouts with sizes and origins of every magnitude, and returns those that are
// accepted.
pub fn accepted_layouts(edit rng: Rng) -> List<Layout> {
  var layouts = List<Layout>()
  for _ in 0..1000 {
    orientation: Orientation = if rng.chance(0.5) { :pointy } else { :flat }
    size = (1.0 + rng.float()).ldexp(rng.below(2098) - 1074)
    layout = Layout(orientation, size, any_point(edit rng, size)) catch _ { continue }
    layouts.push(layout)
  }

  expect layouts.size > 100
  layouts
}

pub fn point(x: F64, y: F64) -> Point { Point { x, y } }

pub fn cells_of(pairs: [(Int, Int)]) -> List<Cell> { pairs.map(((q, r)) => Cell(q, r)) }

// A position that's up to `sizes` cell sizes from `middle` on each axis.
pub fn point_near(edit rng: Rng, layout: Layout, middle: Point, sizes: F64) -> Point {
  middle + point(2.0 * rng.float() - 1.0, 2.0 * rng.float() - 1.0) * sizes * layout.size
}

// A position with room around it, within the limit, for a shape that's 100 cell sizes across.
pub fn any_middle(edit rng: Rng, layout: Layout) -> Point {
  room = (1e14 - 100.0) * layout.size
  far = if rng.chance(0.25) { layout.origin } else { any_point(edit rng, layout.size) }
  far.map(value => value.clamp(-room, room))
}

const cos_30 = 0.8660254037844386

// A model of where a position is from a cell's true center, in sizes and with a point at the top.
// It's good to about 1e-15 anywhere within the limits, since the large numbers cancel before
// anything is rounded.
fn from_center(layout: Layout, position: Point, cell: Cell) -> Point {
  cos_30_rest = 5.0175421109034514e-17
  (x, x_rest) = sizes_between(layout.origin.x, position.x, layout.size)
  (y, y_rest) = sizes_between(layout.origin.y, position.y, layout.size)

  // A flat hexagon is a pointy one with x and y swapped.
  (whole, rest, halves, rows) = match layout.orientation {
    :pointy => (Point { x, y }, Point { x: x_rest, y: y_rest }, 2 * cell.q + cell.r, cell.r)
    :flat => (Point { x: y, y: x }, Point { x: y_rest, y: x_rest }, cell.q + 2 * cell.r, cell.q)
  }

  across = F64(-halves).mul_add(cos_30, whole.x) - F64(halves) * cos_30_rest
  Point { x: across, y: F64(-rows).mul_add(1.5, whole.y) } + rest
}

// A model of whether any of an edge is left once it's clipped to a cell's true hexagon, with the
// sides moved outward by `margin`.
pub fn meets(layout: Layout, a: Point, b: Point, cell: Cell, margin: F64) -> Bool {
  (from, to) = (from_center(layout, a, cell), from_center(layout, b, cell))
  var first = 0.0, last = 1.0
  for way in [point(1.0, 0.0), point(0.5, cos_30), point(-0.5, cos_30)] {
    for outward in [way, -way] {
      (start, end) = (from.dot(outward) - cos_30 - margin, to.dot(outward) - cos_30 - margin)
      if start > 0.0 and end > 0.0 { return false }
      if start > 0.0 { first = max(first, start / (start - end)) }
      if end > 0.0 { last = min(last, start / (start - end)) }
    }
  }

  first <= last
}

// A model of whether a position is in a shape, by a ray that goes to the left. The gaps are exact
// far out, and good to about 1e-15 elsewhere.
pub fn is_in_shape(layout: Layout, shape: Shape, position: Point) -> Bool {
  crossed = ends_of(shape).count(((a, b)) => {
    (from, to) = ((a - position) / layout.size, (b - position) / layout.size)
    (from.y > 0.0) != (to.y > 0.0) and (from.cross(to) < 0.0) == (to.y > 0.0)
  })

  crossed % 2 == 1
}

pub fn ends_of(shape: Shape) -> List<(Point, Point)> {
  shape.borders.flat_map(
    border => List.filled_by(border.size, i => (border[i], border[(i + 1) % border.size]))
  )
}

// A model of how many sizes a position is outside a cell's true hexagon.
pub fn distance_outside(layout: Layout, position: Point, cell: Cell) -> F64 {
  away = from_center(layout, position, cell).abs()

  // By symmetry, only two of the sides matter.
  (upright, slanted) = (Point { x: 1.0, y: 0.0 }, Point { x: 0.5, y: cos_30 })
  outward = if away.dot(upright) > away.dot(slanted) { upright } else { slanted }
  if away.dot(outward) <= cos_30 { return 0.0 }
  (away.dot(outward) - cos_30).hypot(max(away.cross(outward).abs() - 0.5, 0.0))
}

// Returns a whole number of sizes, and the small part that's left over.
fn sizes_between(from: F64, to: F64, size: F64) -> (F64, F64) {
  (from_whole, to_whole) = ((from / size).round(), (to / size).round())
  rest = (-to_whole).mul_add(size, to) - (-from_whole).mul_add(size, from)
  (to_whole - from_whole, rest / size)
}

// README.md's margin for ties, in cell sizes.
pub fn tie_margin(layout: Layout, position: Point) -> F64 {
  furthest = position.abs().max(layout.origin.abs()) / layout.size
  (1e-14 * max(furthest.x, furthest.y)).clamp(1.1e-6, 0.3)
}

pub fn is_within_limit(layout: Layout, position: Point) -> Bool {
  [position.x, position.y].all(value => value.abs() <= 1e14 * layout.size)
}
