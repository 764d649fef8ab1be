// Lemmas for middles.stet and laws/middles.stet.
part of hexgrid

spec fn Average.totals(self) -> Totals { Totals { q: @q_total, r: @r_total, count: @count } }

spec fn Totals.is_on_grid(self) -> Bool {
  limit = @count * grid_radius
  -limit <= @q <= limit and -limit <= @r <= limit and -limit <= @q + @r <= limit
}

spec fn Totals.touches(self, q: Int, r: Int) -> Bool {
  touches_origin(@q - @count * q, @r - @count * r, @count)
}

// The cells that a point touches are on the grid, and are corners of the rhombus that it's in.
proof fn touched_cells_are_in_the_rhombus(totals: Totals, q: Int, r: Int) {
  require totals.count > 0, totals.is_on_grid(), totals.touches(q, r)

  claim is_on_grid(q, r)
  claim 0 <= q - totals.q.floor_div(totals.count) <= 1
  claim 0 <= r - totals.r.floor_div(totals.count) <= 1

  a_near_value_is_a_rounding(q, totals.q, totals.count)
}

proof fn a_near_value_is_a_rounding(value: Int, total: Int, count: Int) {
  require -count < total - count * value < count
  require -count * grid_radius <= total <= count * grid_radius

  claim -grid_radius <= value <= grid_radius and 0 <= value - total.floor_div(count) <= 1
}

proof fn a_corner_of_the_rhombus_is_touched(totals: Totals, q: Int, r: Int) {
  require totals.count > 0
  require q == totals.q.floor_div(totals.count), r == totals.r.floor_div(totals.count)

  claim totals.touches(q, r)
    or totals.touches(q + 1, r)
    or totals.touches(q, r + 1)
    or totals.touches(q + 1, r + 1)
}

spec fn is_in_order(a: Cell, b: Cell, c: Cell, first: Cell) -> Bool {
  if goes_first(a.q, a.r, b.q, b.r, first) {
    not goes_first(b.q, b.r, c.q, c.r, first) or goes_first(a.q, a.r, c.q, c.r, first)
  } else {
    a == b or goes_first(b.q, b.r, a.q, a.r, first)
  }
}

// Among cells that all touch a point, the rule for ties is an order.
proof fn ties_are_in_order(totals: Totals, a: Cell, b: Cell, c: Cell, first: Cell) {
  require totals.count > 0
  require totals.touches(a.q, a.r), totals.touches(b.q, b.r), totals.touches(c.q, c.r)

  claim is_in_order(a, b, c, first)

  a_touched_cell_is_nearest(totals.q, totals.r, totals.count, (a.q, a.r), (b.q, b.r))
  a_touched_cell_is_nearest(totals.q, totals.r, totals.count, (b.q, b.r), (c.q, c.r))
  a_touched_cell_is_nearest(totals.q, totals.r, totals.count, (a.q, a.r), (c.q, c.r))
  a_step_on_a_ring_goes_around(a.q - first.q, a.r - first.r, b.q - a.q, b.r - a.r)

  // "Clockwise from" could go in a circle, but the three are never all as far from the first cell.
  prove if a != b and b != c and a != c {
    first.distance(a) != first.distance(b) or first.distance(a) != first.distance(c)
  }
}

proof fn a_step_on_a_ring_goes_around(q: Int, r: Int, x: Int, y: Int) {
  claim if length(x, y) == 1 and length(q + x, r + y) == length(q, r) { q * y != r * x }
}

proof fn the_winner_is_the_middle(middle: Cell, nearest: [Cell], cells: [Cell]) {
  require cells.size > 0, nearest.has(middle)
  require every cell: Cell {
    nearest.has(cell) == totals_of(cells).touches(cell.q, cell.r)
  }

  require every other in nearest {
    other == middle or goes_first(middle.q, middle.r, other.q, other.r, cells[0])
  }

  claim is_middle(middle, cells)

  totals = totals_of(cells)
  prove every q: Int {
    every r: Int {
      (q, r) == (middle.q, middle.r) or is_better_middle(middle, q, r, cells)
    }
  } by {
    a_touched_cell_is_nearest(totals.q, totals.r, totals.count, (middle.q, middle.r), (q, r))
    if totals.touches(q, r) {
      touched_cells_are_in_the_rhombus(totals, q, r)
      prove nearest.has(Cell { q, r })
    }
  }
}

proof fn the_totals_move_too(cells: [Cell], moved: [Cell], q: Int, r: Int) {
  require is_moved(moved, cells, q, r)

  spec before = totals_of(cells)

  claim totals_of(moved) == Totals {
    q: before.q + before.count * q,
    r: before.r + before.count * r,
    count: before.count,
  }

  if cells.size > 0 {
    last = cells.size - 1
    the_totals_move_too(cells[..last], moved[..last], q, r)
    prove moved[..last].has(moved[last]) == cells[..last].has(cells[last])
  }
}

proof fn the_middle_moves_too(
  middle: Cell,
  new_middle: Cell,
  cells: [Cell],
  moved: [Cell],
  q: Int,
  r: Int,
) {
  require is_moved(moved, cells, q, r), is_middle(middle, cells), is_middle(new_middle, moved)

  claim new_middle.q == middle.q + q and new_middle.r == middle.r + r

  the_totals_move_too(cells, moved, q, r)
  if new_middle.q != middle.q + q or new_middle.r != middle.r + r {
    // Each would be better than the other.
    prove is_better_middle(middle, new_middle.q - q, new_middle.r - r, cells)
    prove is_better_middle(new_middle, middle.q + q, middle.r + r, moved)
    (before, after) = (totals_of(cells), totals_of(moved))
    prove before.squared_distance(middle.q, middle.r)
      == after.squared_distance(middle.q + q, middle.r + r)

    // The move keeps the distance to the new middle too.
    prove before.squared_distance(new_middle.q - q, new_middle.r - r)
      == after.squared_distance(new_middle.q, new_middle.r)
  }
}

proof fn a_cell_turns_the_same_anywhere(
  cell: Cell,
  center: Cell,
  moved: Cell,
  new_center: Cell,
  expected: Cell,
  q: Int,
  r: Int,
  turns: Int,
) {
  require moved.q == cell.q + q, moved.r == cell.r + r
  require new_center.q == center.q + q, new_center.r == center.r + r
  require cell.turned(center, turns) returns turned
    and expected.q == turned.q + q
    and expected.r == turned.r + r

  claim moved.turned(new_center, turns) == expected
}

spec fn rotated(q: Int, r: Int, turns: Direction) -> (Int, Int) {
  match turns {
    0 => (q, r)
    1 => (-r, q + r)
    2 => (-q - r, q)
    3 => (-q, -r)
    4 => (r, -q - r)
    5 => (q + r, -q)
  }
}

spec fn is_turned(turned: Cell, cell: Cell, center: Cell, turns: Direction) -> Bool {
  (turned.q - center.q, turned.r - center.r) == rotated(cell.q - center.q, cell.r - center.r, turns)
}

spec fn are_turned(turned: [Cell], cells: [Cell], center: Cell, turns: Direction) -> Bool {
  turned.size == cells.size and every i, cell in cells { is_turned(turned[i], cell, center, turns) }
}

// The way from a center to the average, times the count.
spec fn Totals.away_from(self, center: Cell) -> (Int, Int) {
  (@q - @count * center.q, @r - @count * center.r)
}

proof fn turned_is_a_rotation(cell: Cell, center: Cell, turns: Int) {
  claim if cell.turned(center, turns) returns turned {
    is_turned(turned, cell, center, turns.floor_mod(6))
  }
}

proof fn the_totals_turn_too(cells: [Cell], turned: [Cell], center: Cell, turns: Direction) {
  require are_turned(turned, cells, center, turns)

  spec away = totals_of(cells).away_from(center)

  claim totals_of(turned).count == totals_of(cells).count
  claim totals_of(turned).away_from(center) == rotated(away.0, away.1, turns)

  if cells.size > 0 {
    last = cells.size - 1
    the_totals_turn_too(cells[..last], turned[..last], center, turns)
    prove turned[..last].has(turned[last]) == cells[..last].has(cells[last])
  }
}

proof fn a_rotation_keeps_measures(q: Int, r: Int, other_q: Int, other_r: Int, turns: Direction) {
  spec a = rotated(q, r, turns)
  spec b = rotated(other_q, other_r, turns)

  claim length(a.0, a.1) == length(q, r) and length(b.0, b.1) == length(other_q, other_r)
  claim squared_length(a.0, a.1) == squared_length(q, r)
  claim squared_length(b.0, b.1) == squared_length(other_q, other_r)
  claim b.0 * a.1 - b.1 * a.0 == other_q * r - other_r * q
}

proof fn the_middle_stays(
  middle: Cell,
  new_middle: Cell,
  cells: [Cell],
  turned: [Cell],
  turns: Direction,
) {
  require are_turned(turned, cells, middle, turns)
  require is_middle(middle, cells), is_middle(new_middle, turned)

  claim new_middle == middle

  if new_middle != middle {
    // Turned back, the new middle would have been better than the old one.
    (x, y) = rotated(new_middle.q - middle.q, new_middle.r - middle.r, (6 - turns) % 6)
    prove rotated(x, y, turns) == (new_middle.q - middle.q, new_middle.r - middle.r)
    prove is_better_middle(new_middle, middle.q, middle.r, turned)
    prove is_better_middle(middle, middle.q + x, middle.r + y, cells)
    the_totals_turn_too(cells, turned, middle, turns)
    distances_turn_too(totals_of(cells), totals_of(turned), middle, x, y, turns)
    ties_turn_too(cells[0], turned[0], middle, x, y, turns)
  }
}

proof fn distances_turn_too(
  before: Totals,
  after: Totals,
  center: Cell,
  x: Int,
  y: Int,
  turns: Direction,
) {
  require after.count == before.count
  require after.away_from(center)
    == rotated(before.away_from(center).0, before.away_from(center).1, turns)

  spec way = rotated(x, y, turns)

  claim after.squared_distance(center.q, center.r) == before.squared_distance(center.q, center.r)
  claim after.squared_distance(center.q + way.0, center.r + way.1)
    == before.squared_distance(center.q + x, center.r + y)

  (q, r) = before.away_from(center)
  a_rotation_keeps_measures(q, r, q - before.count * x, r - before.count * y, turns)
  prove rotated(q - before.count * x, r - before.count * y, turns)
    == (after.q - after.count * (center.q + way.0), after.r - after.count * (center.r + way.1))
}

proof fn ties_turn_too(first: Cell, turned: Cell, center: Cell, x: Int, y: Int, turns: Direction) {
  require is_turned(turned, first, center, turns)

  spec way = rotated(x, y, turns)

  claim goes_first(center.q, center.r, center.q + x, center.r + y, first)
    == goes_first(center.q, center.r, center.q + way.0, center.r + way.1, turned)

  (q, r) = (center.q - first.q, center.r - first.r)
  a_rotation_keeps_measures(q, r, q + x, r + y, turns)
  prove rotated(q, r, turns) == (center.q - turned.q, center.r - turned.r)
  prove rotated(q + x, r + y, turns) == (center.q + way.0 - turned.q, center.r + way.1 - turned.r)
}

// Whether the two turns lead to the same cell, or both fail.
spec fn land_together(a: Cell, turns: Int, b: Cell, other_turns: Int, center: Cell) -> Bool {
  opaque
  redirected(a, center, turns, turns + 1) == redirected(b, center, other_turns, other_turns + 1)
}

proof fn redirected_is_rotated(cell: Cell, center: Cell, turns: Int) {
  spec way = rotated(cell.q - center.q, cell.r - center.r, turns.floor_mod(6))

  claim redirected(cell, center, turns, turns + 1) == (center.q + way.0, center.r + way.1)
}

proof fn rotations_add_up(q: Int, r: Int, turns: Direction, more: Direction) {
  claim rotated(rotated(q, r, turns).0, rotated(q, r, turns).1, more)
    == rotated(q, r, (turns + more) % 6)
}

proof fn turns_add_up(cell: Cell, turned: Cell, center: Cell, turns: Int, more: Int, total: Int) {
  require (turns + more - total) % 6 == 0, cell.turned(center, turns) == turned

  claim land_together(turned, more, cell, total, center)

  prove total.floor_mod(6) == (turns.floor_mod(6) + more.floor_mod(6)) % 6

  turned_is_a_rotation(cell, center, turns)
  redirected_is_rotated(cell, center, total)
  rotations_add_up(cell.q - center.q, cell.r - center.r, turns.floor_mod(6), more.floor_mod(6))
}

proof fn groups_land_together(a: [Cell], turns: Int, b: [Cell], other_turns: Int, center: Cell) {
  require a.size == b.size
  require every i, cell in b { land_together(a[i], turns, cell, other_turns, center) }

  claim (turn(a, center, turns) succeeds) == (turn(b, center, other_turns) succeeds)
  claim if turn(a, center, turns) returns last { turn(b, center, other_turns) == last }
}
