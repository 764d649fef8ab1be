test "the smallest rings are the cell and its neighbors" {
  center = Cell(-2, 7)
  expect center.ring(0) == [center]
  expect center.ring(1) == center.neighbors()[..]
}

test "a ring is a closed walk, clockwise from direction 0" {
  center = Cell(-2, 7)
  radius = each(1..=8)
  ring = center.ring(radius)
  expect ring[0] == Cell(radius - 2, 7)
  expect ring[radius] == Cell(-2, 7 + radius)
  for i, cell in ring { expect cell.distance(ring[(i + 1) % ring.size]) == 1 }
}

test "a ring that would leave the grid fails before it's built" {
  expect Cell(grid_radius - 2, 0).ring(2).size == 12
  expect Cell(grid_radius - 2, 0).ring(3) fails OffGrid {}
  expect Cell(0, 1).ring(each(grid_radius, Int.max_value())) fails OffGrid {}
}
