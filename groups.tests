import ./testing/helpers { cells_of, sorted_by_row }

test "a group is all that steps between neighbors lead to, and the other cells stay" {
  hook = cells_of([(0, 0), (1, 0), (2, 0), (2, 1)])
  others = cells_of([(4, 0), (0, 2)])
  var cells = Set.of(hook + others)
  expect sorted_by_row(remove_group(hook[each(0..4)], edit cells)) == hook
  expect cells == Set.of(others)
}

test "a ring's group doesn't have the island in its hole" {
  (island, ring) = (Cell(3, -1), Cell(3, -1).ring(2))
  var cells = Set.of(ring + [island])
  expect sorted_by_row(remove_group(ring[0], edit cells)) == sorted_by_row(ring)
  expect remove_group(island, edit cells) == [island] and cells.is_empty()
}

test "a group may run along the grid's edge" {
  patch = Cell(grid_radius, 0).range(2).cells()
  var cells = Set.of(patch)
  expect sorted_by_row(remove_group(patch[0], edit cells)) == patch and cells.is_empty()
}
