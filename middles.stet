// Turning a group in place, about its middle.
part of hexgrid

// The point with the axial coordinates (q_total / count, r_total / count). It's kept as a fraction,
// since a float can't tell neighbors apart far out on the grid.
data Average { q_total: i128, r_total: i128, count: Int }

// Turns a group as `turn` does, about its middle. That's the cell whose center is nearest to the
// average of the group's centers, in which a repeated cell counts once. Of cells that are equally
// near, it's the one that's fewest steps from the group's first cell, and then the one that's
// clockwise from the other, going around that first cell.
pub fn turn_in_place(cells: [Cell], turns: Int) -> List<Cell> fails OffGrid {
  claim if cells.is_empty() {
    succeeds and result.is_empty()
  } else {
    middle = middle_of(cells)
    is_middle(middle, cells)
      and succeeds == (every cell in cells { cell.turned(middle, turns) succeeds })
      and if succeeds { result == turn(cells, middle, turns) }
  }

  if cells.is_empty() { return [] }
  turn(cells, middle_of(cells), turns)
}

fn middle_of(cells: [Cell]) -> Cell {
  require not cells.is_empty()

  claim is_middle(result, cells)

  average = average_of(cells)
  nearest = average.nearest_cells()
  var middle = nearest[0]
  for cell in nearest {
    prove every other in nearest { is_in_order(cell, middle, other, cells[0]) } by {
      ties_are_in_order(average.totals(), cell, middle, other, cells[0])
    }

    if wins_tie(cell, middle, cells[0]) { middle = cell }
  }

  proof the_winner_is_the_middle(middle, nearest, cells)
  middle
}

fn average_of(cells: [Cell]) -> Average {
  claim result.totals() == totals_of(cells)

  var seen = Set<Cell>(), average = Average { q_total: 0, r_total: 0, count: 0 }
  for at, cell in cells {
    invariant every other: Cell { seen.has(other) == cells[..at].has(other) }

    if not seen.add(cell) { continue }
    average.q_total += cell.q
    average.r_total += cell.r
    average.count += 1
  }

  average
}

// Returns one cell, or the two or three that tie. The point is in a rhombus of four centers, and
// any other center is further away than one of those.
fn Average.nearest_cells(self) -> List<Cell> {
  proved require @count > 0, @totals().is_on_grid()

  claim not result.is_empty()
  claim every cell: Cell { result.has(cell) == @totals().touches(cell.q, cell.r) }

  (q, r) = (Int(@q_total.floor_div(@count)), Int(@r_total.floor_div(@count)))
  rhombus = [(q, r), (q + 1, r), (q, r + 1), (q + 1, r + 1)]
  proof a_corner_of_the_rhombus_is_touched(@totals(), q, r)
  prove every pair in rhombus {
    if @totals().touches(pair.0, pair.1) { is_on_grid(pair.0, pair.1) }
  } by {
    touched_cells_are_in_the_rhombus(@totals(), pair.0, pair.1)
  }

  prove every cell: Cell {
    if @totals().touches(cell.q, cell.r) { rhombus.has((cell.q, cell.r)) }
  } by {
    touched_cells_are_in_the_rhombus(@totals(), cell.q, cell.r)
  }

  rhombus.filter_map(pair => cell_if_on_grid(pair.0, pair.1)).filter(cell => @touches(cell))
}

// Whether the point is in the cell or on its border, by the three measures of positions.stet.
fn Average.touches(self, cell: Cell) -> Bool {
  proved require @count > 0, @totals().is_on_grid()

  claim result == @totals().touches(cell.q, cell.r)

  (q, r) = (@q_total - i128(@count) * cell.q, @r_total - i128(@count) * cell.r)
  (2 * q + r).abs() <= @count and (q + 2 * r).abs() <= @count and (r - q).abs() <= @count
}

// Ties go by the group's first cell, since that turns with the group, which then keeps its middle.
// Under `cell_at`'s rule, which goes by the screen, a piece of two cells would creep across the
// board as it's turned, and six turns wouldn't restore it.
fn wins_tie(cell: Cell, other: Cell, first: Cell) -> Bool {
  claim result == goes_first(cell.q, cell.r, other.q, other.r, first)

  (steps, other_steps) = (first.distance(cell), first.distance(other))
  if steps != other_steps { return steps < other_steps }
  i128(other.q - first.q) * (cell.r - first.r) > i128(other.r - first.r) * (cell.q - first.q)
}

// The sums of q and of r over a group's distinct cells, and how many of those there are.
pub spec data Totals { q: Int, r: Int, count: Int }

pub spec fn totals_of(cells: [Cell]) -> Totals {
  claim min(1, cells.size) <= result.count <= cells.size and result.is_on_grid()

  last = cells.last() else return Totals { q: 0, r: 0, count: 0 }
  before = totals_of(cells[..cells.size - 1])
  if cells[..cells.size - 1].has(last) { return before }
  Totals { q: before.q + last.q, r: before.r + last.r, count: before.count + 1 }
}

// The distance in the plane from the average to the center at (q, r), times the count, squared.
pub spec fn Totals.squared_distance(self, q: Int, r: Int) -> Int {
  squared_length(@q - @count * q, @r - @count * r)
}

// Whether every other center is further from the group's average, or is as far and loses the tie.
// That includes the centers beyond the grid's edge, so the edge never changes a piece's middle.
pub spec fn is_middle(middle: Cell, cells: [Cell]) -> Bool {
  opaque
  cells.size > 0 and every q: Int {
    every r: Int {
      (q, r) == (middle.q, middle.r) or is_better_middle(middle, q, r, cells)
    }
  }
}

pub spec fn is_better_middle(middle: Cell, q: Int, r: Int, cells: [Cell]) -> Bool {
  to_middle = totals_of(cells).squared_distance(middle.q, middle.r)
  to_other = totals_of(cells).squared_distance(q, r)
  to_middle < to_other
    or (to_middle == to_other and cells.size > 0 and goes_first(middle.q, middle.r, q, r, cells[0]))
}

// Whether (q, r) is fewer steps from `first` than the other is, or as few and clockwise from it.
pub spec fn goes_first(q: Int, r: Int, other_q: Int, other_r: Int, first: Cell) -> Bool {
  (a, b) = ((q - first.q, r - first.r), (other_q - first.q, other_r - first.r))
  length(a.0, a.1) < length(b.0, b.1)
    or (length(a.0, a.1) == length(b.0, b.1) and b.0 * a.1 - b.1 * a.0 > 0)
}
