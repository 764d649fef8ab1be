import math { tau }
import random
import ./testing/draws { accepted_layouts }
import ./testing/helpers { grid_tips, point }

fn is_near(a: Point, b: Point) -> Bool { (a - b).length() < 1e-9 }

test "centers are where the textbook puts them" {
  origin = point(35.0, 71.0)
  pointy = Layout(:pointy, 10.0, origin)
  flat = Layout(:flat, 10.0, origin)
  expect pointy.center(Cell(0, 0)) == origin and flat.center(Cell(0, 0)) == origin
  expect is_near(pointy.center(Cell(3, 4)), point(35.0 + 50.0 * 3.0.sqrt(), 131.0))
  expect is_near(flat.center(Cell(4, 3)), point(95.0, 71.0 + 50.0 * 3.0.sqrt()))
}

test "a cell is a regular hexagon, with its corners in clockwise order" (q: i8, r: i8) {
  (orientation, first_angle) = each((Orientation.pointy, -tau / 12.0), (Orientation.flat, 0.0))
  layout = Layout(orientation, 7.5, point(-3.0, 0.1))
  cell = Cell(q, r)
  for i, position in layout.hexagon(cell) {
    angle = first_angle + F64(i) * tau / 6.0
    expect is_near(position, layout.center(cell) + point(angle.cos(), angle.sin()) * 7.5)
  }
}

test "offsets make a rectangle, with the named rows or columns pushed along" (column: i8, row: i8) {
  (stagger, orientation, pushed) = each(
    (Stagger.odd_rows, Orientation.pointy, 0.5),
    (Stagger.even_rows, Orientation.pointy, -0.5),
    (Stagger.odd_columns, Orientation.flat, 0.5),
    (Stagger.even_columns, Orientation.flat, -0.5),
  )

  (x, y) = (F64(column), F64(row))
  expected = match orientation {
    :pointy => point((x + pushed * y.floor_mod(2.0)) * 3.0.sqrt(), y * 1.5)
    :flat => point(x * 1.5, (y + pushed * x.floor_mod(2.0)) * 3.0.sqrt())
  }

  cell = Cell.from_offset(Offset { column, row }, stagger)
  expect is_near(Layout(orientation, 1.0).center(cell), expected)
}

test "a layout that can't be drawn is refused" {
  expect Layout(:flat, each(0.0, -1.0, F64.nan())) fails :size_not_positive
  expect Layout(:flat, 1.0, point(0.0, F64.nan())) fails :origin_not_finite
  expect Layout(:flat, 1.0, point(F64.infinity(), 0.0)) fails :origin_not_finite
  expect Layout(:flat, each(1e300, F64.infinity())) fails :too_large
}

test "a size below 1e-300 is too small" {
  size = each(F64.from_bits(1), 1e-320, F64.smallest_normal(), 1e-300.nextafter(0.0))
  expect Layout(each(Orientation.all), size) fails :size_too_small
}

test "any size from 1e-300 is accepted, until the grid outgrows an F64" {
  orientation = each(Orientation.all)
  size = each(1e-300, 1e-100, 1e-7, 1.0, 1e100, 1e290)
  origin = each(point(0.0, -0.0), point(-1e14, 1e14) * size)
  layout = Layout(orientation, size, origin)
  expect layout.orientation == orientation and layout.size == size and layout.origin == origin
}

test "an origin is refused from the first F64 that's more than 1e14 cell sizes from zero" {
  orientation = each(Orientation.all)
  size = each(1e-300, 0.3, 0.7, 1.0, 1e9, 1e290)
  limit = 1e14 * size
  way = each(point(1.0, 0.0), point(0.0, 1.0)) * each(1.0, -1.0)
  expect Layout(orientation, size, way * limit) succeeds
  expect Layout(orientation, size, way * limit.nextafter(F64.infinity())) fails :origin_too_far
}

test "a far origin needs large cells" {
  orientation = each(Orientation.all)
  far = F64.max_value()
  expect Layout(orientation, 1.0, point(1e17, 0.0)) fails :origin_too_far
  expect Layout(orientation, 1.0, point(0.0, -100000000000001.0)) fails :origin_too_far
  expect Layout(orientation, 1e270, point(far, -far)) fails :origin_too_far
  expect Layout(orientation, 1e4, point(1e17, 0.0)) succeeds
}

test "a far origin is the last reason for a refusal" {
  (orientation, far) = (each(Orientation.all), point(1e17, 0.0))
  expect Layout(orientation, 0.0, far) fails :size_not_positive
  expect Layout(orientation, each(1.0, 1e-320), Point {
    ..far,
    y: F64.nan(),
  }) fails :origin_not_finite

  expect Layout(orientation, 1e291, far * 1e290) fails :too_large
  expect Layout(orientation, 1e-320, far) fails :size_too_small
}

// Nothing is further out than the cells at the grid's tips.
fn has_finite_tips(layout: Layout) -> Bool {
  grid_tips().all(tip => layout.hexagon(tip).all(corner => corner.is_finite()))
}

test "a layout is too large from the first size at which a corner isn't finite" (x: i8, y: i8) {
  orientation = each(Orientation.all)
  reach = each(1e304, F64.max_value())
  origin = point(F64(x), F64(y)) / 128.0 * reach

  // Positive floats are in the order of their bits, so this ends with two that are adjacent.
  var fits = 1.0, overflows = F64.infinity()
  while fits.bits() + 1 < overflows.bits() {
    size = F64.from_bits((fits.bits() + overflows.bits()) / 2)
    if has_finite_tips(Layout { orientation, size, origin }) {
      fits = size
    } else {
      overflows = size
    }
  }

  if origin.max_abs_component() <= 1e304 {
    expect Layout(orientation, fits, origin) succeeds
  } else {
    expect Layout(orientation, fits, origin) fails :origin_too_far
  }

  expect Layout(orientation, overflows, origin) fails :too_large
}

test "a refusal says what's wrong with the layout" {
  expect "{BadLayout.size_not_positive}".contains("above zero")
  expect "{BadLayout.origin_not_finite}".contains("origin has to be finite")
  expect "{BadLayout.too_large}".contains("no finite position")
  expect "{BadLayout.size_too_small}".contains("at least 1e-300")
  expect "{BadLayout.origin_too_far}".contains("within 1e14 cell sizes")
}

test "in any layout, every corner has a finite position" (size: F64, origin: Point, cell: Cell) {
  layout = Layout(each(Orientation.all), size, origin) catch _ { return }
  expect layout.hexagon(cell).all(position => position.x.is_finite() and position.y.is_finite())
}

test "a corner that's built by hand has a finite position too" (corner: Corner) {
  expect Layout(each(Orientation.all), 1e290).position(corner).is_finite()
}

test "the README's mirrors swap left and right, or top and bottom" (q: i8, r: i8) {
  (orientation, upright, level) = each(
    (Orientation.pointy, Axis.through_corner(2), Axis.through_side(0)),
    (Orientation.flat, Axis.through_side(1), Axis.through_corner(0)),
  )

  layout = Layout(orientation, 4.0)
  cell = Cell(q, r)
  position = layout.center(cell)
  expect layout.center(cell.mirrored(Cell(0, 0), upright)) == point(-position.x, position.y)
  expect layout.center(cell.mirrored(Cell(0, 0), level)) == point(position.x, -position.y)
}

test "in any layout, the cells near the origin keep their shapes" (seed: u64, q: i8, r: i8) {
  var rng = random.new(seed)
  for layout in accepted_layouts(edit rng) {
    for corner in Cell(q, r).corners() {
      drawn = (layout.position(corner) - layout.origin) / layout.size
      expect (drawn - Layout(layout.orientation, 1.0).position(corner)).length() < 0.02
    }
  }
}
