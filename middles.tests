import ./testing/helpers { cells_of, sorted_by_row }

test "a bar turns in place about its second cell" {
  bar = cells_of([(0, 0), (1, 0), (2, 0)])
  expect middle_of(bar) == Cell(1, 0)
  expect turn_in_place(bar, each(1, 7)) == cells_of([(1, -1), (1, 0), (1, 1)])
  expect turn_in_place(bar, -1) == cells_of([(0, 1), (1, 0), (2, -1)])
}

test "a hook turns the same way on both sides of zero" {
  hook = cells_of([(0, 0), (1, 0), (2, 0), (2, 1)])
  expect turn_in_place(hook, 2) == cells_of([(2, -1), (1, 0), (0, 1), (-1, 1)])

  moved = cells_of([(-10, -20), (-9, -20), (-8, -20), (-8, -19)])
  expect turn_in_place(moved, 2) == cells_of([(-8, -21), (-9, -20), (-10, -19), (-11, -19)])
}

test "the middle isn't found by rounding q and r separately" {
  piece = cells_of([(-2, 0), (-1, 0), (0, 0), (1, 0), (2, 0), (1, 1), (2, 1)])
  expect middle_of(piece) == Cell(1, 0)
  expect turn_in_place(piece, 3)
    == cells_of([(4, 0), (3, 0), (2, 0), (1, 0), (0, 0), (1, -1), (0, -1)])
}

test "a repeated cell counts once in the average, and stays repeated" {
  piece = cells_of([(0, 0), (4, 0), (4, 0), (4, 0)])
  expect middle_of(piece) == Cell(2, 0)
  expect turn_in_place(piece, 1) == cells_of([(2, -2), (2, 2), (2, 2), (2, 2)])
}

test "an empty group stays empty, and one cell stays where it is" (turns: Int) {
  expect turn_in_place([], turns).is_empty()
  expect turn_in_place([Cell(7, -3)], turns) == [Cell(7, -3)]
}

test "a group at the grid's edge turns in place, though its total is too large for an Int" {
  center = Cell(999_999_999_999_999_998, 0)
  piece = center.range(2).cells()
  expect piece.size == 19 and middle_of(piece) == center

  turned = turn_in_place(piece, 1)
  expect turned != piece
  expect sorted_by_row(turned) == piece
}

test "a turn in place fails only if a cell would land off the grid" {
  bar = cells_of([(grid_radius, -2), (grid_radius, -1), (grid_radius, 0)])
  expect turn_in_place(bar, 1) fails OffGrid {}
  expect turn_in_place(bar, 3) == bar.reversed()
}

test "a tie goes to the cell that's fewest steps from the first" {
  expect middle_of(cells_of([(0, 0), (1, 0)])) == Cell(0, 0)
  expect middle_of(cells_of([(1, 0), (0, 0)])) == Cell(1, 0)
  expect middle_of(cells_of([(3, 0), (0, 0), (1, 0), (2, 0)])) == Cell(2, 0)
  expect middle_of(cells_of([(0, 1), (0, 0), (1, 0)])) == Cell(0, 1)
}

test "a piece with a three-way tie for its middle turns about its first cell" {
  piece = cells_of([(0, 0), (1, 0), (0, 1)])
  expect turn_in_place(piece, 1) == cells_of([(0, 0), (0, 1), (-1, 1)])
  expect turn_in_place(piece, -1) == cells_of([(0, 0), (1, -1), (1, 0)])
}

test "if two are as few steps from the first, it goes to the one that's clockwise from the other" {
  first = Cell(4, -9)
  direction = each(0..6)
  next = (direction + 1) % 6
  expect middle_of([first, first.neighbor(direction).neighbor(next)]) == first.neighbor(next)
}

// With so few places, ties and repeats are common.
type Near = Int where -3 <= it <= 3
type Piece = List<(Near, Near)> where it.size > 0

// A model that looks at every place near the average, even off the grid. It measures on the screen,
// in exact numbers.
fn model_middle(cells: [Cell]) -> Cell {
  var distinct = List<Cell>()
  for cell in cells { distinct.push_unique(cell) }
  (q_total, r_total) = (distinct.sum(cell => i128(cell.q)), distinct.sum(cell => i128(cell.r)))
  count = distinct.size
  var nearest = List<(Int, Int)>(), least = i128.max_value()
  for q in Int(q_total / count) - 3..=Int(q_total / count) + 3 {
    for r in Int(r_total / count) - 3..=Int(r_total / count) + 3 {
      rows = i128(r) * count - r_total
      half_columns = 2 * (i128(q) * count - q_total) + rows
      squared = half_columns * half_columns + 3 * rows * rows
      if squared < least { nearest.clear() }
      least = min(least, squared)
      if squared == least { nearest.push((q, r)) }
    }
  }

  first = cells[0]
  tied = cells_of(nearest).sorted_by(cell => first.distance(cell))
  if tied.size == 1 or first.distance(tied[0]) < first.distance(tied[1]) { return tied[0] }
  if is_clockwise_step(tied[0], tied[1], first) { tied[1] } else { tied[0] }
}

// Whoever walks clockwise around a ring has its inside on their right.
fn is_clockwise_step(from: Cell, to: Cell, center: Cell) -> Bool {
  on_right = to.turned(from, 1) catch _ { return false }
  center.distance(on_right) < center.distance(from)
}

fn moved_by(cells: [Cell], shift: Cell) -> List<Cell> { cells.map(cell => cell.plus(shift)) }

test "a piece turns about the model's middle, wherever it stands" (
  piece: Piece,
  shift: Cell,
  turns: Int,
) {
  cells = piece.map(((q, r)) => Cell(q, r))
  turned = turn_in_place(cells, turns)
  expect turned == turn(cells, model_middle(cells), turns)

  moved = moved_by(cells, shift) catch _ { return }
  expected = moved_by(turned, shift) catch _ {
    expect turn_in_place(moved, turns) fails OffGrid {}
    return
  }

  expect turn_in_place(moved, turns) == expected
}

test "every small piece has the model's middle, at the grid's edges and corners too" {
  way = each(0..6)
  base = each(Cell(0, 0), Cell(grid_radius, 0), Cell(grid_radius, -7)).turned(Cell(0, 0), way)
  board = base.range(2).cells()
  for a in board {
    for b in board {
      for c in board { expect middle_of([a, b, c]) == model_middle([a, b, c]) }
    }
  }
}

test "a group that's spread over the whole grid has its exact middle" (first: Cell, rest: [Cell]) {
  cells = [first] + rest
  expect middle_of(cells) == model_middle(cells)
}

test "a tie is settled by the same rule when the first cell is far from the middle" {
  half = grid_radius / 2
  ends = [Cell(half, half), Cell(1 - half, 1 - half)]
  expect middle_of(ends) == Cell(1, 0)
  expect middle_of(ends.reversed()) == Cell(0, 1)
}

test "six presses of the key restore a piece, and a turn back undoes a turn" {
  board = Cell(4, -9).range(2).cells()
  (first, second) = (board[each(0..19)], board[each(0..19)])
  for third in board {
    piece = [first, second, third]
    var turned = copy piece[..]
    for presses in 1..=6 {
      turned = turn_in_place(turned, 1)
      expect turned == turn_in_place(piece, presses)
      expect turn_in_place(turned, -presses) == piece
    }

    expect turned == piece
  }
}
