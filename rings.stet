// Rings of cells around a center.
part of hexgrid

// Lists the cells that are exactly `radius` steps away. It starts with the one that lies straight
// in direction 0, and goes clockwise. A ring of radius 0 is the cell itself. It fails with OffGrid
// if the ring leaves the grid, and otherwise with TooManyCells if it has more than `max_cells`.
pub fn Cell.ring(self, radius: Radius, max_cells: Int = default_max_cells) -> List<Cell>
    fails OffGrid | TooManyCells {
  spec leaves_grid = length(@q, @r) + radius > grid_radius

  claim (fails OffGrid) == leaves_grid
  claim (fails TooManyCells) == (not leaves_grid and max(1, 6 * radius) > max_cells)
  claim if succeeds { result.size == max(1, 6 * radius) }
  claim if succeeds {
    every cell: Cell { result.has(cell) == (@distance(cell) == radius) }
  }

  claim if succeeds {
    every i, cell in result { place_on_ring(self, cell) == i }
  }

  if radius > grid_radius - @distance(Cell { q: 0, r: 0 }) { fail OffGrid {} }
  if max(1, 6 * radius) > max_cells { fail TooManyCells { max_cells } }
  if radius == 0 { return [self] }

  var cells = List<Cell>()
  for side in 0..6 {
    invariant cells.size == side * radius and is_start_of_ring(cells, self, radius)

    for along in 0..radius {
      invariant cells.size == side * radius + along and is_start_of_ring(cells, self, radius)

      cells.push(@plus_turned(radius - along, along, side))
    }
  }

  prove every cell: Cell {
    if @distance(cell) == radius { cells[place_on_ring(self, cell)] == cell }
  }

  cells
}

// How many cells come before this one on its ring.
pub spec fn place_on_ring(center: Cell, cell: Cell) -> Int {
  (q, r) = (cell.q - center.q, cell.r - center.r)
  radius = length(q, r)
  if q > 0 and r >= 0 { return r }
  if q <= 0 and q + r > 0 { return radius - q }
  if q < 0 and q + r <= 0 { return 3 * radius - r }
  if q >= 0 and q + r < 0 { return 4 * radius + q }
  6 * radius + r
}

spec fn is_start_of_ring(cells: [Cell], center: Cell, radius: Int) -> Bool {
  every i, cell in cells {
    center.distance(cell) == radius and place_on_ring(center, cell) == i
  }
}
