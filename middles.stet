// Turning a group in place, about its middle.
part of hexgrid

// The point with the axial coordinates (q_total / count, r_total / count). It's kept as a fraction,
// since a float can't tell neighbors apart far out on the grid.
data Average { q_total: i128, r_total: i128, count: Int }

// Turns a group as `turn` does, about its middle. That's the cell whose center is nearest to the
// average of the group's centers, in which a repeated cell counts once. Of cells that are equally
// near, it's the one that's fewest steps from the group's first cell, and then the one that's
// clockwise from the other, going around that first cell.
pub fn turn_in_place(cells: [Cell], turns: Int) -> List<Cell> fails OffGrid {
  if cells.is_empty() { return [] }
  turn(cells, middle_of(cells), turns)
}

fn middle_of(cells: [Cell]) -> Cell {
  require not cells.is_empty()

  nearest = average_of(cells).nearest_cells()
  var middle = nearest[0]
  for cell in nearest {
    if wins_tie(cell, middle, cells[0]) { middle = cell }
  }

  middle
}

fn average_of(cells: [Cell]) -> Average {
  var seen = Set<Cell>(), average = Average { q_total: 0, r_total: 0, count: 0 }
  for cell in cells {
    if not seen.add(cell) { continue }
    average.q_total += cell.q
    average.r_total += cell.r
    average.count += 1
  }

  average
}

// Returns one cell, or the two or three that tie. The point is in a rhombus of four centers, and
// any other center is further away than one of those.
fn Average.nearest_cells(self) -> List<Cell> {
  (q, r) = (Int(@q_total.floor_div(@count)), Int(@r_total.floor_div(@count)))
  rhombus = [(q, r), (q + 1, r), (q, r + 1), (q + 1, r + 1)]
  rhombus.filter_map(pair => cell_if_on_grid(pair.0, pair.1)).filter(cell => @touches(cell))
}

// Whether the point is in the cell or on its border, by the three measures of borders.stet.
fn Average.touches(self, cell: Cell) -> Bool {
  (q, r) = (@q_total - i128(@count) * cell.q, @r_total - i128(@count) * cell.r)
  (2 * q + r).abs() <= @count and (q + 2 * r).abs() <= @count and (r - q).abs() <= @count
}

// Ties go by the group's first cell, since that turns with the group, which then keeps its middle.
// Under `cell_at`'s rule, which goes by the screen, a piece of two cells would creep across the
// board as it's turned, and six turns wouldn't restore it.
fn wins_tie(cell: Cell, other: Cell, first: Cell) -> Bool {
  (steps, other_steps) = (first.distance(cell), first.distance(other))
  if steps != other_steps { return steps < other_steps }
  i128(other.q - first.q) * (cell.r - first.r) > i128(other.r - first.r) * (cell.q - first.q)
}
