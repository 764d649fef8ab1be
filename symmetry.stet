// Turns and reflections.
part of hexgrid

// A mirror that runs through a cell's center and one of its sides or corners, and so through the
// opposite one too. Corners are numbered like sides: going clockwise, side n starts at corner n.
pub type Axis = through_side(Direction) | through_corner(Direction)

// The most that q, r or their sum can differ between two cells.
type Difference = Int where -2 * grid_radius <= it <= 2 * grid_radius

// Turns the cell clockwise around `center`, by 60 degrees for each of `turns`. A negative number
// turns it the other way.
pub fn Cell.turned(self, center: Cell, turns: Int) -> Cell fails OffGrid {
  claim if has_room_to_turn(self, center) { succeeds }
  claim if succeeds { center.distance(result) == center.distance(self) }

  // One turn makes an equilateral triangle with the center.
  claim if succeeds and turns == 1 { @distance(result) == @distance(center) }

  // Each direction moves on by `turns`, and it only fails if that leads off the grid.
  spec image = redirected(self, center, turns, turns + 1)

  claim fails == not is_on_grid(image.0, image.1)
  claim if succeeds { (result.q, result.r) == image }

  center.plus_turned(@q - center.q, @r - center.r, turns.floor_mod(6))
}

// Reflects the cell in a mirror that runs through `center`.
pub fn Cell.mirrored(self, center: Cell, axis: Axis) -> Cell fails OffGrid {
  claim if has_room_to_turn(self, center) { succeeds }
  claim if succeeds { center.distance(result) == center.distance(self) }
  claim if succeeds { (result == self) == is_on_mirror(self, center, axis) }

  // Each direction swaps with the one that's as far from the mirror on its other hand.
  spec image = redirected(self, center, axis.angle(), axis.angle() - 1)

  claim fails == not is_on_grid(image.0, image.1)
  claim if succeeds { (result.q, result.r) == image }

  // Reflect it in the mirror through side 0, and then turn it by twice the angle between the two.
  turns = match axis {
    :through_side(side) => 2 * side
    :through_corner(corner) => 2 * corner - 1
  }

  (q, r) = (@q - center.q, @r - center.r)
  center.plus_turned(q + r, -r, turns.floor_mod(6))
}

fn Cell.plus_turned(self, q: Difference, r: Difference, turns: Direction) -> Cell fails OffGrid {
  s = -q - r
  (turned_q, turned_r) = match turns {
    0 => (q, r)
    1 => (-r, -s)
    2 => (s, q)
    3 => (-q, -r)
    4 => (r, s)
    5 => (-s, -q)
  }

  Cell.new(@q + turned_q, @r + turned_r)
}

// Turns a group of cells as `Cell.turned` does, and keeps their order.
pub fn turn(cells: [Cell], center: Cell, turns: Int) -> List<Cell> fails OffGrid {
  claim if every cell in cells { has_room_to_turn(cell, center) } { succeeds }
  claim if every cell in cells { cell.turned(center, turns) succeeds } { succeeds }
  claim if succeeds {
    result.size == cells.size and every i, cell in cells { result[i] == cell.turned(center, turns) }
  }

  cells.map(cell => cell.turned(center, turns))
}

// Reflects a group of cells as `Cell.mirrored` does, and keeps their order.
pub fn mirror(cells: [Cell], center: Cell, axis: Axis) -> List<Cell> fails OffGrid {
  claim if every cell in cells { has_room_to_turn(cell, center) } { succeeds }
  claim if every cell in cells { cell.mirrored(center, axis) succeeds } { succeeds }
  claim if succeeds {
    result.size == cells.size
      and every i, cell in cells { result[i] == cell.mirrored(center, axis) }
  }

  cells.map(cell => cell.mirrored(center, axis))
}

// Whether the whole ring that `cell` moves on is on the grid.
pub spec fn has_room_to_turn(cell: Cell, center: Cell) -> Bool {
  length(center.q, center.r) + center.distance(cell) <= grid_radius
}

pub spec fn is_on_mirror(cell: Cell, center: Cell, axis: Axis) -> Bool {
  (q, r) = (cell.q - center.q, cell.r - center.r)
  match axis {
    :through_side(side) => q * step(side).1 == r * step(side).0
    :through_corner(corner) => {
      toward = Cell { q: 0, r: 0 }.corner(corner)
      q * toward.r_thirds == r * toward.q_thirds
    }
  }
}

// The way from the center to a cell is some steps in direction 0, and some in direction 1. This is
// the q and r that those steps lead to if they're taken in the directions `first` and `second`.
pub spec fn redirected(cell: Cell, center: Cell, first: Int, second: Int) -> (Int, Int) {
  (q, r) = (cell.q - center.q, cell.r - center.r)
  (a, b) = (step(first.floor_mod(6)), step(second.floor_mod(6)))
  (center.q + q * a.0 + r * b.0, center.r + q * a.1 + r * b.1)
}

// The mirror's angle clockwise from direction 0, in units of 30 degrees.
pub spec fn Axis.angle(self) -> Int {
  match self {
    :through_side(side) => 2 * side
    :through_corner(corner) => 2 * corner - 1
  }
}
