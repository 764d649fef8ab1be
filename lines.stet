// Straight lines of cells.
part of hexgrid

// Lists the cells on the straight line from this one to `end`, including both. They're the owners
// of evenly spaced points, with the same rule for ties as in `Layout.cell_at`. So a line has the
// same cells from either end, and the same shape wherever it is. It fails if there are more than
// `max_cells`.
pub fn Cell.line_to(self, end: Cell, max_cells: Int = default_max_cells) -> List<Cell>
    fails TooManyCells {
  claim fails == (@distance(end) + 1 > max_cells)
  claim if succeeds {
    result.size == @distance(end) + 1 and result.first() == self and result.last() == end
  }

  claim if succeeds {
    every i in 1..result.size { result[i - 1].distance(result[i]) == 1 }
  }

  claim if succeeds and self != end {
    every i, cell in result { is_on_line(cell, self, end, i) }
  }

  if @distance(end) + 1 > max_cells { fail TooManyCells { max_cells } }
  if self == end { return [self] }
  cells = List.filled_by(@distance(end) + 1, i => cell_on_line(self, end, i))

  prove every i in 1..cells.size { cells[i - 1].distance(cells[i]) == 1 } by {
    rounded_steps_are_neighbors(cells[i - 1], cells[i], self, end, i)
  }

  cells
}

// On a line, one of the three cube coordinates is whole at every step. So rounding two of them
// finds the nearest cell, and rounding r and q + r upward settles a tie.
fn cell_on_line(start: Cell, end: Cell, i: Int) -> Cell {
  require start != end, 0 <= i <= start.distance(end)

  claim is_rounded_step(result.q, result.r, start, end, i) and is_on_line(result, start, end, i)

  steps = start.distance(end)
  r = interpolate(start.r, end.r, i, steps)
  q = interpolate(start.q + start.r, end.q + end.r, i, steps) - r
  proof rounding_finds_the_owner(q, r, start, end, i)
  Cell { q, r }
}

// Returns the whole number that's nearest to `i` steps of the way, or the greater of two.
fn interpolate(from: Coordinate, to: Coordinate, i: Int, steps: Int) -> Coordinate {
  require 0 <= i <= steps, 0 < steps <= 2 * grid_radius

  claim -steps <= 2 * shortfall(result, from, to, i, steps) < steps

  // Measuring from the lower end keeps the dividend positive, so that the division rounds down.
  (low, rise, climbed) = if from <= to { (from, to - from, i) } else { (to, from - to, steps - i) }
  low + Int((2 * i128(rise) * climbed + steps) / (2 * steps))
}

// Whether the cell owns the point that's `i` steps along the line.
pub spec fn is_on_line(cell: Cell, start: Cell, end: Cell, i: Int) -> Bool {
  steps = start.distance(end)
  cell.owns(start.q * steps + (end.q - start.q) * i, start.r * steps + (end.r - start.r) * i, steps)
}
