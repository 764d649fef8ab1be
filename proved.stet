// Laws that relate several calls. This file is only here for its proofs, and users can't import it.
import ./hexgrid { Axis, Cell, Direction, Offset, Stagger, has_room_to_turn }

pub fn after_six_turns(cell: Cell, center: Cell, turns: Int) -> Cell {
  claim if has_room_to_turn(cell, center) { succeeds }
  claim if succeeds { result == cell }

  halfway = cell.turned(center, turns).turned(center, turns).turned(center, turns)
  halfway.turned(center, turns).turned(center, turns).turned(center, turns)
}

// This rules out a turn that does nothing, or that goes too far.
pub proof fn one_turn_makes_an_equilateral_triangle(cell: Cell, center: Cell) {
  claim if cell.turned(center, 1) returns turned { cell.distance(turned) == cell.distance(center) }
}

pub proof fn turns_keep_distances(a: Cell, b: Cell, center: Cell, turns: Int) {
  require has_room_to_turn(a, center), has_room_to_turn(b, center)

  claim a.turned(center, turns).distance(b.turned(center, turns)) == a.distance(b)
}

pub proof fn two_reflections_restore(cell: Cell, center: Cell, axis: Axis) {
  claim if cell.mirrored(center, axis) returns image { image.mirrored(center, axis) == cell }
}

pub proof fn reflections_keep_distances(a: Cell, b: Cell, center: Cell, axis: Axis) {
  require has_room_to_turn(a, center), has_room_to_turn(b, center)

  claim a.mirrored(center, axis).distance(b.mirrored(center, axis)) == a.distance(b)
}

pub proof fn no_two_offsets_share_a_cell(offset: Offset, stagger: Stagger) {
  claim if Cell.from_offset(offset, stagger) returns cell { cell.to_offset(stagger) == offset }
}

pub proof fn neighbors_share_two_corners(cell: Cell, side: Direction) {
  claim if cell.neighbor(side) returns other {
    cell.corner(side) == other.corner((side + 4) % 6)
      and cell.corner((side + 1) % 6) == other.corner((side + 3) % 6)
  }
}
