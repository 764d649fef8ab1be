test "known cells have the usual numbers" {
  expect Cell(1, 3).to_offset(:odd_rows) == Offset { column: 2, row: 3 }
  expect Cell(1, 3).to_offset(:even_rows) == Offset { column: 3, row: 3 }
  expect Cell(3, 1).to_offset(:odd_columns) == Offset { column: 3, row: 2 }
  expect Cell(3, 1).to_offset(:even_columns) == Offset { column: 3, row: 3 }
}

test "the stagger carries on through negative numbers" {
  expect Cell(0, -1).to_offset(:odd_rows) == Offset { column: -1, row: -1 }
  expect Cell(0, -1).to_offset(:even_rows) == Offset { column: 0, row: -1 }
  expect Cell(-3, 0).to_offset(:odd_columns) == Offset { column: -3, row: -2 }
  expect Cell(-3, 0).to_offset(:even_columns) == Offset { column: -3, row: -1 }
}

test "numbers beyond the grid are refused" {
  far = each(Int.min_value(), -grid_radius, grid_radius, Int.max_value())
  expect Cell.from_offset(Offset { column: far, row: far }, each(Stagger.all)) fails OffGrid {}
}

test "one number beyond the grid is enough to be refused" {
  far = each(Int.min_value(), -grid_radius - 1, grid_radius + 1, Int.max_value())
  offset = each(Offset { column: far, row: 0 }, Offset { column: 0, row: far })
  expect Cell.from_offset(offset, each(Stagger.all)) fails OffGrid {}
}
