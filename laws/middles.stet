// Laws about turning a group in place. Their lemmas are in proofs/middles.stet.
part of hexgrid

// Whether `moved` is the same group, with each cell shifted by q and r.
pub spec fn is_moved(moved: [Cell], cells: [Cell], q: Int, r: Int) -> Bool {
  moved.size == cells.size
    and every i, cell in cells { moved[i].q == cell.q + q and moved[i].r == cell.r + r }
}

// If a piece can be turned and then moved, moving it and then turning it gives the same cells.
pub proof fn a_piece_turns_the_same_anywhere(
  cells: [Cell],
  moved: [Cell],
  expected: [Cell],
  q: Int,
  r: Int,
  turns: Int,
) {
  require is_moved(moved, cells, q, r)
  require turn_in_place(cells, turns) returns turned and is_moved(expected, turned, q, r)

  claim turn_in_place(moved, turns) == expected

  if cells.size > 0 {
    (middle, new_middle) = (middle_of(cells), middle_of(moved))
    the_middle_moves_too(middle, new_middle, cells, moved, q, r)
    prove every i, cell in moved { cell.turned(new_middle, turns) == expected[i] } by {
      a_cell_turns_the_same_anywhere(cells[i], middle, cell, new_middle, expected[i], q, r, turns)
    }
  }
}

// So a piece never creeps across the board, however often it's turned.
pub proof fn a_turn_keeps_the_middle(cells: [Cell], turns: Int) {
  require cells.size > 0

  claim if turn_in_place(cells, turns) returns turned { middle_of(turned) == middle_of(cells) }

  if turn_in_place(cells, turns) returns turned {
    the_middle_stays(middle_of(cells), middle_of(turned), cells, turned, turns.floor_mod(6))
  }
}

// So six turns restore a piece even if they're made one at a time, and a turn back undoes a turn.
pub proof fn turns_in_place_add_up(cells: [Cell], turns: Int, more: Int, total: Int) {
  require (turns + more - total) % 6 == 0

  claim if turn_in_place(cells, turns) returns turned {
    (turn_in_place(turned, more) succeeds) == (turn_in_place(cells, total) succeeds)
      and if turn_in_place(turned, more) returns last { turn_in_place(cells, total) == last }
  }

  if cells.size > 0 and turn_in_place(cells, turns) returns turned {
    a_turn_keeps_the_middle(cells, turns)
    middle = middle_of(cells)
    prove every i, cell in cells { land_together(turned[i], more, cell, total, middle) } by {
      turns_add_up(cell, turned[i], middle, turns, more, total)
    }

    groups_land_together(turned, more, cells, total, middle)
  }
}

pub proof fn a_full_turn_in_place_changes_nothing(cells: [Cell], turns: Int) {
  require turns % 6 == 0

  claim turn_in_place(cells, turns) == cells
}
