test "a cell's corners are in thirds of a step, clockwise from corner 0" {
  expect Cell(2, -7).corners().map(corner => (corner.q_thirds, corner.r_thirds))
    == [(8, -22), (7, -20), (5, -19), (4, -20), (5, -22), (7, -23)]
}
