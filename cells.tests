test "neighbors go clockwise from direction 0" {
  pairs = Cell(2, -5).neighbors().map(cell => (cell.q, cell.r))
  expect pairs == [(3, -5), (2, -4), (1, -4), (1, -5), (2, -6), (3, -6)]
}

test "distance is the number of steps that a search takes" {
  start = Cell(3, -7)
  var reached = Set.of([start])
  for steps in 1..=6 {
    for cell in reached.keys() {
      for neighbor in cell.neighbors() {
        if reached.add(neighbor) { expect start.distance(neighbor) == steps }
      }
    }
  }

  expect reached.size == 127
}

test "cells add and subtract" {
  expect Cell(1, -3).plus(Cell(3, -7)) == Cell(4, -10)
  expect Cell(1, -3).minus(Cell(3, -7)) == Cell(-2, 4)
  expect Cell(1, -3).s() == 2
}

test "the grid ends 10^18 steps from cell (0, 0)" {
  expect Cell(10.pow(18), 0) succeeds
  expect Cell(10.pow(18), 1) fails OffGrid {}
}

test "nothing goes past the edge of the grid" {
  edge = Cell(grid_radius, 0)
  expect edge.distance(Cell(-grid_radius, 0)) == 2 * grid_radius
  expect edge.neighbor(3) == Cell(grid_radius - 1, 0)
  expect edge.neighbor(each(0, 1, 5)) fails OffGrid {}
  expect edge.neighbors() fails OffGrid {}
  expect edge.plus(edge) fails OffGrid {}
  expect Cell(Int.max_value(), each(Int.min_value(), Int.max_value())) fails OffGrid {}
}
