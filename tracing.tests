import ./testing/helpers { cells_of }

fn directions_walked(cells: [Cell]) -> List<List<Int>> {
  closed_walks(Set.of(cells)).map(walk => walk.map(side => Int(side.direction)))
}

test "a walk goes clockwise around cells, from their first corner" {
  expect directions_walked([]).is_empty()
  expect directions_walked([Cell(3, 3)]) == [[5, 0, 1, 2, 3, 4]]
  expect directions_walked(cells_of([(4, 3), (3, 3)])) == [[5, 4, 5, 0, 1, 2, 1, 2, 3, 4]]
}

test "a walk goes counterclockwise around a hole" {
  [outside, inside] = directions_walked(Cell(0, 0).ring(1)) else panic("expected two walks")
  expect outside.size == 18
  expect inside == [1, 0, 5, 4, 3, 2]
}
