import ./testing/helpers { cells_of }

test "a turn takes each neighbor to the next one clockwise" {
  center = Cell(4, -9)
  direction = each(0..6)
  turns = each(-7..=7)
  turned = center.neighbor(direction).turned(center, turns)
  expect turned == center.neighbor((direction + turns).floor_mod(6))
}

test "any number of turns is allowed" {
  expect Cell(3, -1).turned(Cell(0, 0), Int.max_value()) == Cell(1, 2)
  expect Cell(3, -1).turned(Cell(0, 0), Int.min_value()) == Cell(-1, -2)
}

test "a mirror through a side swaps the neighbors on either hand" {
  center = Cell(4, -9)
  side = each(0..6)
  away = each(0..6)
  image = center.neighbor((side + away) % 6).mirrored(center, :through_side(side))
  expect image == center.neighbor((side - away).floor_mod(6))
}

test "a mirror through a corner swaps the neighbors that meet there" {
  center = Cell(4, -9)
  corner = each(0..6)
  away = each(0..6)
  image = center.neighbor((corner + away) % 6).mirrored(center, :through_corner(corner))
  expect image == center.neighbor((corner - 1 - away).floor_mod(6))
}

test "a group turns and mirrors as one piece" {
  hook = cells_of([(1, 1), (2, 1), (3, 1), (3, 2)])
  expect turn(hook, hook[0], 1) == cells_of([(1, 1), (1, 2), (1, 3), (0, 4)])
  expect mirror(hook, hook[0], :through_side(0)) == cells_of([(1, 1), (2, 1), (3, 1), (4, 0)])
  expect turn([], hook[0], 1).is_empty()
}

test "a group is mirrored through a corner" {
  hook = cells_of([(1, 1), (2, 1), (3, 1), (3, 2)])
  expect mirror(hook, Cell(1, 1), :through_corner(2))
    == cells_of([(1, 1), (0, 1), (-1, 1), (-2, 2)])
}

test "a turn or a reflection that would leave the grid fails" {
  east = Cell(grid_radius, 0)
  west = Cell(-grid_radius, 0)
  expect west.turned(east, 6) == west
  expect turn([east, west], east, each(1..6)) fails OffGrid {}
  expect mirror([east, west], east, :through_side(1)) fails OffGrid {}
}

test "one that ends on the grid succeeds, though part of its ring is beyond the edge" {
  east = Cell(grid_radius, 0)
  expect turn([east.neighbor(4)], east, 4) == [east.neighbor(2)]
  expect mirror([east.neighbor(4)], east, :through_side(0)) == [east.neighbor(2)]
}
