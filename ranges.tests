type Near = Int where -4 <= it <= 4
type Reach = Int where 0 <= it <= 6

// Searches a patch that's larger than any range in these tests.
fn cells_where(is_wanted: fn(Cell) -> Bool) -> List<Cell> {
  var found = List<Cell>()
  for r in -10..=10 {
    for q in -10..=10 {
      if is_wanted(Cell { q, r }) { found.push(Cell { q, r }) }
    }
  }

  found
}

test "a range has 1, 7, 19 or 37 cells" {
  expect [0, 1, 2, 3].map(radius => Cell(5, -8).range(radius).cells().size) == [1, 7, 19, 37]
}

test "an intersection has the cells that are in reach of every center" (
  first: (Near, Near, Reach),
  second: (Near, Near, Reach),
  third: (Near, Near, Reach),
) {
  var shared = Cell(0, 0).range(Int.max_value()), expected = cells_where(_ => true)
  for (q, r, radius) in [first, second, third] {
    center = Cell(q, r)
    shared = shared.intersection(center.range(radius))
    expected.retain(cell => center.distance(cell) <= radius)
    expect shared.cells() == expected
    expect shared.is_empty() == expected.is_empty()
  }
}

test "three ranges can meet in pairs, and yet share no cell" {
  [a, b, c] = [Cell(0, 0).range(1), Cell(2, 0).range(1), Cell(0, 2).range(1)]
  expect [a.intersection(b), b.intersection(c), c.intersection(a)].all(two => not two.is_empty())
  expect a.intersection(b).intersection(c).is_empty()
}

test "huge ranges that barely touch, or barely miss, are listed at once" {
  west = Cell(-grid_radius, 0).range(grid_radius)
  expect west.intersection(Cell(grid_radius, 0).range(grid_radius)).cells() == [Cell(0, 0)]
  expect west.intersection(Cell(grid_radius, -grid_radius).range(grid_radius - 1)).cells() == []
}

test "a range at the grid's edge has the cells that exist" {
  expect Cell(grid_radius, 0).range(1).cells().size == 4
}
