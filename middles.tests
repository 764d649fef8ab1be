import ./helpers { cells_of }

test "a bar turns in place about its second cell" {
  bar = cells_of([(0, 0), (1, 0), (2, 0)])
  expect middle_of(bar) == Cell(1, 0)
  expect turn_in_place(bar, each(1, 7)) == cells_of([(1, -1), (1, 0), (1, 1)])
  expect turn_in_place(bar, -1) == cells_of([(0, 1), (1, 0), (2, -1)])
}

test "a hook turns the same way on both sides of zero" {
  hook = cells_of([(0, 0), (1, 0), (2, 0), (2, 1)])
  expect turn_in_place(hook, 2) == cells_of([(2, -1), (1, 0), (0, 1), (-1, 1)])

  moved = cells_of([(-10, -20), (-9, -20), (-8, -20), (-8, -19)])
  expect turn_in_place(moved, 2) == cells_of([(-8, -21), (-9, -20), (-10, -19), (-11, -19)])
}

test "the middle isn't found by rounding q and r separately" {
  piece = cells_of([(-2, 0), (-1, 0), (0, 0), (1, 0), (2, 0), (1, 1), (2, 1)])
  expect middle_of(piece) == Cell(1, 0)
  expect turn_in_place(piece, 3)
    == cells_of([(4, 0), (3, 0), (2, 0), (1, 0), (0, 0), (1, -1), (0, -1)])
}

test "a repeated cell counts once in the average, and stays repeated" {
  piece = cells_of([(0, 0), (4, 0), (4, 0), (4, 0)])
  expect middle_of(piece) == Cell(2, 0)
  expect turn_in_place(piece, 1) == cells_of([(2, -2), (2, 2), (2, 2), (2, 2)])
}

test "an empty group stays empty, and one cell stays where it is" (turns: Int) {
  expect turn_in_place([], turns).is_empty()
  expect turn_in_place([Cell(7, -3)], turns) == [Cell(7, -3)]
}

test "a group at the grid's edge turns in place, though its total is too large for an Int" {
  center = Cell(999_999_999_999_999_998, 0)
  piece = center.range(2).cells()
  expect piece.size == 19 and middle_of(piece) == center

  turned = turn_in_place(piece, 1)
  expect turned != piece
  expect turned.sorted_by(cell => (cell.r, cell.q)) == piece
}

test "a turn in place fails only if a cell would land off the grid" {
  bar = cells_of([(grid_radius, -2), (grid_radius, -1), (grid_radius, 0)])
  expect turn_in_place(bar, 1) fails OffGrid {}
  expect turn_in_place(bar, 3) == bar.reversed()
}

test "a tie goes to the cell that's fewest steps from the first" {
  expect middle_of(cells_of([(0, 0), (1, 0)])) == Cell(0, 0)
  expect middle_of(cells_of([(1, 0), (0, 0)])) == Cell(1, 0)
  expect middle_of(cells_of([(3, 0), (0, 0), (1, 0), (2, 0)])) == Cell(2, 0)
  expect middle_of(cells_of([(0, 1), (0, 0), (1, 0)])) == Cell(0, 1)
}

test "if two are as few steps from the first, it goes to the one that's clockwise from the other" {
  first = Cell(4, -9)
  direction = each(0..6)
  next = (direction + 1) % 6
  expect middle_of([first, first.neighbor(direction).neighbor(next)]) == first.neighbor(next)
}
