import ./testing/helpers { cells_of }

type Near = Int where -4 <= it <= 4
type Reach = Int where 0 <= it <= 6

// Searches a patch that's larger than any range in these tests.
fn cells_where(is_wanted: fn(Cell) -> Bool) -> List<Cell> {
  var found = List<Cell>()
  for r in -10..=10 {
    for q in -10..=10 {
      if is_wanted(Cell { q, r }) { found.push(Cell { q, r }) }
    }
  }

  found
}

test "a range has 1, 7, 19 or 37 cells" {
  expect [0, 1, 2, 3].map(radius => Cell(5, -8).range(radius).cells().size) == [1, 7, 19, 37]
}

test "an intersection has the cells that are in reach of every center" (
  first: (Near, Near, Reach),
  second: (Near, Near, Reach),
  third: (Near, Near, Reach),
) {
  var shared = Cell(0, 0).range(Int.max_value()), expected = cells_where(_ => true)
  for (q, r, radius) in [first, second, third] {
    center = Cell(q, r)
    shared = shared.intersection(center.range(radius))
    expected.retain(cell => center.distance(cell) <= radius)
    expect shared.cells(each(default_max_cells, expected.size)) == expected
    expect shared.cells(expected.size - 1) fails TooManyCells { .. }
    expect shared.is_empty() == expected.is_empty()
  }
}

test "three ranges can meet in pairs, and yet share no cell" {
  [a, b, c] = [Cell(0, 0).range(1), Cell(2, 0).range(1), Cell(0, 2).range(1)]
  expect [a.intersection(b), b.intersection(c), c.intersection(a)].all(two => not two.is_empty())
  expect a.intersection(b).intersection(c).is_empty()
}

test "huge ranges that barely touch, or barely miss, are listed at once" {
  west = Cell(-grid_radius, 0).range(grid_radius)
  expect west.intersection(Cell(grid_radius, 0).range(grid_radius)).cells() == [Cell(0, 0)]
  expect west.intersection(Cell(grid_radius, -grid_radius).range(grid_radius - 1)).cells() == []
}

test "a range at the grid's edge has the cells that exist" {
  expect Cell(grid_radius, 0).range(1).cells().size == 4
}

test "a range on a side of the grid needs only its twelve cells to be allowed" {
  range = Cell(grid_radius, -5).range(2)
  cells = range.cells(max_cells: 12)
  expect cells.size == 12
  expect cells.first() == Cell(grid_radius, -7) and cells.last() == Cell(grid_radius, -3)
  expect range.cells(max_cells: 11) fails TooManyCells { max_cells: 11 }
  expect "{TooManyCells { max_cells: 11 }}" == "the shape reaches more cells than the 11 allowed"
}

test "a range that's too large to list still says which cells it has" {
  far = 50_000_000_000_000
  range = Cell(0, 0).range(far)
  expect range.cells() fails TooManyCells { .. }
  expect not range.is_empty()
  expect range.has(Cell(far, -far)) and not range.has(Cell(far, 1))
}

test "a range is listed with just as many cells as it has on the grid, and no fewer" {
  (center, size) = each((Cell(0, 0), 19), (Cell(grid_radius, 0), 9))
  expect center.range(2).cells(max_cells: size).size == size
  expect center.range(2).cells(max_cells: size - 1) fails TooManyCells { .. }
}

test "a range of more than ten million cells is refused, if no number is given" {
  range = Cell(0, 0).range(each(1826, 50_000_000_000_000))
  expect range.cells() fails TooManyCells { max_cells: 10_000_000 }
}

test "the whole grid has more cells than a caller can allow" {
  range = Cell(0, 0).range(each(grid_radius, Int.max_value()))
  expect range.cells(Int.max_value()) fails TooManyCells { .. }
}

test "only the cells that huge ranges share count against their intersection" {
  far = 50_000_000_000_000
  patch = Cell(-far, 0).range(far).intersection(Cell(far - 1, 0).range(far))
  expect patch.cells(max_cells: 4) == cells_of([(0, -1), (-1, 0), (0, 0), (-1, 1)])
  expect patch.cells(max_cells: 3) fails TooManyCells { max_cells: 3 }

  // This has one cell more than `far`, each in a row of its own.
  strip = Cell(0, 0).range(far).intersection(Cell(2 * far, -far).range(far))
  expect strip.cells(max_cells: far) fails TooManyCells { .. }
}

test "an empty intersection needs no cells to be allowed, but a negative number refuses it" {
  shared = Cell(0, 0).range(1).intersection(Cell(5, 0).range(1))
  expect shared.cells(max_cells: 0) == []
  expect shared.cells(max_cells: -1) fails TooManyCells { max_cells: -1 }
}
