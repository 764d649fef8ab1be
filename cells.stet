// Cells, their neighbors and the distances between them.
part of hexgrid

// The grid is a hexagon that reaches this many steps from cell (0, 0). Any further, and the
// arithmetic on corners wouldn't fit in an Int.
pub const grid_radius = 1_000_000_000_000_000_000

pub type Coordinate = Int where -grid_radius <= it <= grid_radius

// A cell in axial coordinates: q grows in direction 0, and r in direction 1.
pub data Cell { q: Coordinate, r: Coordinate } where -grid_radius <= q + r <= grid_radius

// The failure of a call that needs a cell beyond `grid_radius`, or is given a position that's too
// far out to place.
pub data OffGrid {}

OffGrid is Shown {
  fn text(self) -> Text {
    "that's beyond the edge of the hexagonal grid, or isn't within 1e14 cell sizes of zero"
  }
}

// The most cells that a line, a ring or a range may list, unless its caller gives another number.
pub const default_max_cells = 10_000_000

// The failure for a line, a ring, a range or a shape that has more cells than its caller allows.
pub data TooManyCells { max_cells: Int }

TooManyCells is Shown {
  fn text(self) -> Text { "the shape reaches more cells than the {@max_cells} allowed" }
}

// One of a cell's six sides, numbered clockwise. Direction 0 is to the right if points face up, and
// to the lower right if flat sides do.
pub type Direction = Int where 0 <= it <= 5

// How q and r change on a step to a neighbor.
table step(direction: Direction) -> (Int, Int) {
  0 => (1, 0)
  1 => (0, 1)
  2 => (-1, 1)
  3 => (-1, 0)
  4 => (0, -1)
  5 => (1, -1)
}

// Makes a cell from any numbers, such as those that came from outside.
pub fn Cell.new(q: Int, r: Int) -> Cell fails OffGrid {
  claim fails == not is_on_grid(q, r)
  claim if succeeds { result.q == q and result.r == r }

  cell_if_on_grid(q, r) else fail OffGrid {}
}

fn cell_if_on_grid(q: Int, r: Int) -> Cell? {
  if Coordinate.of(q) is none or Coordinate.of(r) is none { return none }
  if Coordinate.of(q + r) is none { return none }
  Cell { q, r }
}

// Converts a float that has no fraction, such as a count of rows. Within the limit on positions,
// this never fails.
fn to_coordinate(value: F64) -> Coordinate fails OffGrid {
  value.to_int(-grid_radius, grid_radius) else fail OffGrid {}
}

// The third cube coordinate. The three add up to 0.
pub fn Cell.s(self) -> Coordinate { -@q - @r }

// Moves the cell by as much as `shift` is from cell (0, 0).
pub fn Cell.plus(self, shift: Cell) -> Cell fails OffGrid {
  claim fails == not is_on_grid(@q + shift.q, @r + shift.r)
  claim if succeeds { result.q == @q + shift.q and result.r == @r + shift.r }

  Cell.new(@q + shift.q, @r + shift.r)
}

// Returns the shift that takes `other` to this cell.
pub fn Cell.minus(self, other: Cell) -> Cell fails OffGrid {
  claim fails == not is_on_grid(@q - other.q, @r - other.r)
  claim if succeeds { other.plus(result) == self }

  Cell.new(@q - other.q, @r - other.r)
}

// The fewest steps from one cell to the other.
pub fn Cell.distance(self, other: Cell) -> Int {
  claim result == length(other.q - @q, other.r - @r)

  max((other.q - @q).abs(), max((other.r - @r).abs(), (other.s() - @s()).abs()))
}

pub fn Cell.neighbor(self, direction: Direction) -> Cell fails OffGrid {
  claim if length(@q, @r) < grid_radius { succeeds }
  claim if succeeds { @distance(result) == 1 }

  (q, r) = step(direction)
  Cell.new(@q + q, @r + r)
}

// Returns the neighbors in the order of their directions.
pub fn Cell.neighbors(self) -> [Cell; 6] fails OffGrid {
  claim fails == (length(@q, @r) == grid_radius)
  claim if succeeds {
    every other: Cell { result.has(other) == (@distance(other) == 1) }
  }

  [@neighbor(0), @neighbor(1), @neighbor(2), @neighbor(3), @neighbor(4), @neighbor(5)]
}

// The number of steps from (0, 0) to (q, r).
pub spec fn length(q: Int, r: Int) -> Int { (max(q, -q) + max(r, -r) + max(q + r, -q - r)) / 2 }

// The squared distance in the plane from (0, 0) to the axial coordinates (q, r), if the centers of
// neighbors are 1 apart.
pub spec fn squared_length(q: Int, r: Int) -> Int { q * q + q * r + r * r }

pub spec fn is_on_grid(q: Int, r: Int) -> Bool { length(q, r) <= grid_radius }
