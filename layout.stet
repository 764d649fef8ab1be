// Conversion between cells and positions in the plane.
part of hexgrid

const sqrt_3 = 1.7320508075688772

// Below this, a corner's position would soon have too few digits to settle a tie.
const min_size = 1e-300

// How many cell sizes a point's x or y may be from zero. Ten times as far out, rounding is as large
// as a cell.
const max_sizes_out = 1e14

// A position in pixels, or in any other unit that the cell size is given in.
pub type Point = Vec2<F64>

// Whether a cell has a point or a flat side at its top.
pub type Orientation = pointy | flat

// Where the grid lies in the plane. `size` is the distance from a cell's center to its corners,
// which is also the length of a side. `origin` is the center of cell (0, 0).
pub type Layout {
  pub readonly orientation: Orientation,
  pub readonly size: F64,
  pub readonly origin: Point,
}

pub type BadLayout =
  | size_not_positive
  | origin_not_finite
  | too_large
  | size_too_small
  | origin_too_far

BadLayout is Shown {
  fn text(self) -> Text {
    match self {
      :size_not_positive => "a cell's size has to be a number above zero"
      :origin_not_finite => "the grid's origin has to be finite"
      :too_large => "with that size and origin, far cells would have no finite position"
      :size_too_small => "a cell's size has to be at least 1e-300"
      :origin_too_far => "the origin's x and y have to be within 1e14 cell sizes of zero"
    }
  }
}

pub fn Layout.new(
  orientation: Orientation,
  size: F64,
  origin: Point = Point { x: 0.0, y: 0.0 },
) -> Layout fails BadLayout {
  spec is_well_formed = size > 0.0 and origin.x.is_finite() and origin.y.is_finite()

  claim (fails :size_not_positive) == not (size > 0.0)
  claim (fails :origin_not_finite) == (size > 0.0 and not is_well_formed)
  claim if succeeds {
    is_well_formed and size >= 1e-300 and is_placeable(origin, size)
  }

  claim if succeeds {
    result.orientation == orientation and result.size == size and result.origin == origin
  }

  // The prover only follows floats below 1e60, so larger layouts are left to the tests.
  claim if 0.0 < size <= 1e40 and origin.x.abs() <= 1e55 and origin.y.abs() <= 1e55 {
    if size < 1e-300 {
      fails :size_too_small
    } else if not is_placeable(origin, size) {
      fails :origin_too_far
    } else {
      succeeds
    }
  }

  if size.is_nan() or size <= 0.0 { fail :size_not_positive }
  if not origin.x.is_finite() or not origin.y.is_finite() { fail :origin_not_finite }

  // The grid is symmetric about its origin. So with that moved to the lower right of (0, 0), the
  // rightmost and lowest corners are the first to overflow.
  moved = Layout { orientation, size, origin: Point { x: origin.x.abs(), y: origin.y.abs() } }
  rightmost = moved.position(Cell { q: grid_radius, r: 0 }.corner(0))
  lowest = moved.position(Cell { q: 0, r: grid_radius }.corner(2))
  if not rightmost.x.is_finite() or not lowest.y.is_finite() { fail :too_large }
  if size < min_size { fail :size_too_small }

  layout = Layout { orientation, size, origin }
  if not layout.can_place(origin) { fail :origin_too_far }
  layout
}

// Whether F64s are fine enough at this point to tell the cells apart. It's false for a NaN.
fn Layout.can_place(self, point: Point) -> Bool {
  limit = max_sizes_out * @size
  point.x.abs() <= limit and point.y.abs() <= limit
}

pub fn Layout.center(self, cell: Cell) -> Point { @point_at(3 * cell.q, 3 * cell.r) }

// Cells that share a corner get exactly the same position for it, so they're drawn with no gaps.
pub fn Layout.position(self, corner: Corner) -> Point {
  @point_at(corner.q_thirds, corner.r_thirds)
}

// Returns the positions of a cell's corners clockwise, from corner 0.
pub fn Layout.hexagon(self, cell: Cell) -> [Point; 6] {
  var points = [@origin; 6]
  for i, corner in cell.corners() { points[i] = @position(corner) }
  points
}

// For a center or a corner, the divisions by 3 are exact.
fn Layout.point_at(self, q_thirds: Thirds, r_thirds: Thirds) -> Point {
  in_halves = match @orientation {
    :pointy => Point { x: F64((2 * q_thirds + r_thirds) / 3) * sqrt_3, y: F64(r_thirds) }
    :flat => Point { x: F64(q_thirds), y: F64((q_thirds + 2 * r_thirds) / 3) * sqrt_3 }
  }

  @origin + in_halves / 2.0 * @size
}

// Whether the point's x and y are within the limit for cells of this size. The claims go by this,
// and the code by `can_place`, so that one slip can't change both.
pub spec fn is_placeable(point: Point, size: F64) -> Bool {
  point.x.abs() <= 1e14 * size and point.y.abs() <= 1e14 * size
}
