import ./testing/helpers { cells_of, point }

test "known lines" {
  expect Cell(4, 4).line_to(Cell(4, 4)) == [Cell(4, 4)]
  expect Cell(0, 0).line_to(Cell(1, -5))
    == cells_of([(0, 0), (0, -1), (0, -2), (1, -3), (1, -4), (1, -5)])
}

test "a line along a border takes the lower cell, or else the one on the right" {
  expect Cell(0, 0).line_to(Cell(1, 1))[1] == Cell(0, 1)
  expect Cell(0, 0).line_to(Cell(2, -1))[1] == Cell(1, 0)
  expect Cell(0, 0).line_to(Cell(-1, 2))[1] == Cell(0, 1)
}

test "a line has the cells under evenly spaced pixels, from either end" {
  layout = Layout(each(Orientation.all), 13.0, point(0.3, -200.0))
  start = Cell(-3, 2)
  for end in start.range(12).cells() {
    line = start.line_to(end)
    expect end.line_to(start) == line.reversed()
    for i in 1..line.size {
      along = (layout.center(end) - layout.center(start)) * (F64(i) / F64(start.distance(end)))
      expect line[i] == layout.cell_at(layout.center(start) + along)
    }
  }
}

test "a line has the same shape anywhere on the grid" (start: Cell, q: i8, r: i8) {
  end = start.plus(Cell(q, r)) catch OffGrid(_) { return }
  expect start.line_to(end) == Cell(0, 0).line_to(Cell(q, r)).map(cell => cell.plus(start))
}

test "a line is listed with just as many cells as it has, and no fewer" {
  expect Cell(0, 0).line_to(Cell(2, 1), max_cells: 4).size == 4
  expect Cell(0, 0).line_to(Cell(2, 1), max_cells: 3) fails TooManyCells { max_cells: 3 }
  expect Cell(4, 4).line_to(Cell(4, 4), max_cells: 1) == [Cell(4, 4)]
  expect Cell(4, 4).line_to(Cell(4, 4), each(0, -1, Int.min_value())) fails TooManyCells { .. }
}

test "a line of more than ten million cells is refused, if no number is given" {
  (start, end) = each((0, 10_000_000), (0, 50_000_000_000_000), (-grid_radius, grid_radius))
  expect Cell(start, 0).line_to(Cell(end, 0)) fails TooManyCells { max_cells: 10_000_000 }
}
