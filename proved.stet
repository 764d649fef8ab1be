// Laws about turns, mirrors, offsets, corners, lines and a point's owner, which are proved from
// outside the module. This file is only here for its proofs, and users can't import it. The laws
// whose proofs need the module's private code are in laws/.
import ./hexgrid {
  Axis, Cell, Corner, Direction, Offset, Stagger, a_touched_cell_is_nearest, comes_before,
  has_room_to_turn, is_on_line, squared_length,
}

pub fn after_six_turns(cell: Cell, center: Cell, turns: Int) -> Cell {
  claim if has_room_to_turn(cell, center) { succeeds }
  claim if succeeds { result == cell }

  halfway = cell.turned(center, turns).turned(center, turns).turned(center, turns)
  halfway.turned(center, turns).turned(center, turns).turned(center, turns)
}

pub proof fn turns_keep_distances(a: Cell, b: Cell, center: Cell, turns: Int) {
  claim if a.turned(center, turns) returns new_a and b.turned(center, turns) returns new_b {
    new_a.distance(new_b) == a.distance(b)
  }
}

pub proof fn two_reflections_restore(cell: Cell, center: Cell, axis: Axis) {
  claim if cell.mirrored(center, axis) returns image { image.mirrored(center, axis) == cell }
}

pub proof fn reflections_keep_distances(a: Cell, b: Cell, center: Cell, axis: Axis) {
  claim if a.mirrored(center, axis) returns new_a and b.mirrored(center, axis) returns new_b {
    new_a.distance(new_b) == a.distance(b)
  }
}

pub proof fn no_two_offsets_share_a_cell(offset: Offset, stagger: Stagger) {
  claim if Cell.from_offset(offset, stagger) returns cell { cell.to_offset(stagger) == offset }
}

pub proof fn neighbors_share_two_corners(cell: Cell, side: Direction) {
  claim if cell.neighbor(side) returns other {
    cell.corner(side) == other.corner((side + 4) % 6)
      and cell.corner((side + 1) % 6) == other.corner((side + 3) % 6)
  }
}

pub proof fn every_corner_has_a_cell(corner: Corner) {
  claim any side: Direction {
    away = Cell { q: 0, r: 0 }.corner(side)
    (q, r) = ((corner.q_thirds - away.q_thirds) / 3, (corner.r_thirds - away.r_thirds) / 3)
    Cell(q, r) returns cell and cell.corner(side) == corner
  }
}

pub proof fn a_line_is_the_same_from_either_end(a: Cell, b: Cell, max_cells: Int) {
  claim if a.line_to(b, max_cells) returns line { b.line_to(a, max_cells) == line.reversed() }

  steps = a.distance(b)
  if 0 < steps < max_cells {
    (forward, back) = (a.line_to(b, max_cells), b.line_to(a, max_cells))

    // The two cells own the same point, and no point has two owners.
    prove every i, cell in back { cell == forward[steps - i] } by {
      (q, r) = (b.q * steps + (a.q - b.q) * i, b.r * steps + (a.r - b.r) * i)
      if cell != forward[steps - i] {
        the_owner_is_nearest(cell, forward[steps - i], q, r, steps)
        the_owner_is_nearest(forward[steps - i], cell, q, r, steps)
      }
    }
  }
}

// No other center is nearer to a point than its owner's, and one that's as near has lost the tie.
// So no point has two owners.
pub proof fn the_owner_is_nearest(owner: Cell, other: Cell, q: Int, r: Int, scale: Int) {
  require scale > 0, owner.owns(q, r, scale), other != owner

  spec to_owner = squared_length(q - scale * owner.q, r - scale * owner.r)
  spec to_other = squared_length(q - scale * other.q, r - scale * other.r)

  claim to_owner < to_other or (to_owner == to_other and comes_before(other, owner))

  a_touched_cell_is_nearest(q, r, scale, (owner.q, owner.r), (other.q, other.r))
}
