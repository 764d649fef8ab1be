test "the smallest rings are the cell and its neighbors" {
  center = Cell(-2, 7)
  expect center.ring(0) == [center]
  expect center.ring(1) == center.neighbors()[..]
}

test "a ring is a closed walk, clockwise from direction 0" {
  center = Cell(-2, 7)
  radius = each(1..=8)
  ring = center.ring(radius)
  expect ring[0] == Cell(radius - 2, 7)
  expect ring[radius] == Cell(-2, 7 + radius)
  for i, cell in ring { expect cell.distance(ring[(i + 1) % ring.size]) == 1 }
}

test "a ring that would leave the grid fails before it's built" {
  expect Cell(grid_radius - 2, 0).ring(2).size == 12
  expect Cell(grid_radius - 2, 0).ring(3) fails OffGrid {}
  expect Cell(0, 1).ring(each(grid_radius, Int.max_value())) fails OffGrid {}
}

test "a ring is listed with just as many cells as it has, and no fewer" {
  (radius, size) = each((2, 12), (0, 1))
  expect Cell(0, 0).ring(radius, max_cells: size).size == size
  expect Cell(0, 0).ring(radius, each(size - 1, -1)) fails TooManyCells { .. }
}

test "a ring of more than ten million cells is refused, if no number is given" {
  radius = each(1_666_667, 50_000_000_000_000, grid_radius)
  expect Cell(0, 0).ring(radius) fails TooManyCells { max_cells: 10_000_000 }
}

test "leaving the grid is reported before too many cells" {
  expect Cell(0, 1).ring(grid_radius, each(-1, 0, Int.max_value())) fails OffGrid {}
}
