// Lemmas for middles.stet.
part of hexgrid

spec fn Average.totals(self) -> Totals { Totals { q: @q_total, r: @r_total, count: @count } }

spec fn Totals.is_on_grid(self) -> Bool {
  limit = @count * grid_radius
  -limit <= @q <= limit and -limit <= @r <= limit and -limit <= @q + @r <= limit
}

spec fn Totals.touches(self, q: Int, r: Int) -> Bool {
  touches_origin(@q - @count * q, @r - @count * r, @count)
}

// Whether the point (q / scale, r / scale) is in cell (0, 0) or on its border.
spec fn touches_origin(q: Int, r: Int, scale: Int) -> Bool {
  -scale <= 2 * q + r <= scale and -scale <= q + 2 * r <= scale and -scale <= r - q <= scale
}

// No center is nearer to a point than that of a cell which it touches. One that's as near is a
// neighbor's, and the point touches that cell too.
proof fn a_touched_cell_is_nearest(totals: Totals, q: Int, r: Int, other_q: Int, other_r: Int) {
  require totals.count > 0, totals.touches(q, r)

  spec to_cell = totals.squared_distance(q, r)
  spec to_other = totals.squared_distance(other_q, other_r)

  claim to_cell <= to_other
  claim (to_cell == to_other) == totals.touches(other_q, other_r)
  claim if to_cell == to_other { length(other_q - q, other_r - r) <= 1 }

  (x, y, scale) = (other_q - q, other_r - r, totals.count)
  (q_away, r_away) = (totals.q - scale * q, totals.r - scale * r)
  gain = x * (2 * q_away + r_away) + y * (q_away + 2 * r_away)
  prove to_other - to_cell == scale * (scale * squared_length(x, y) - gain)
  prove totals.touches(other_q, other_r)
    == touches_origin(q_away - scale * x, r_away - scale * y, scale)

  only_a_touched_neighbor_ties(x, y, q_away, r_away, scale)
  sign_of_product(scale, scale * squared_length(x, y) - gain)
}

proof fn sign_of_product(scale: Int, gap: Int) {
  require scale > 0

  claim (scale * gap >= 0) == (gap >= 0) and (scale * gap == 0) == (gap == 0)
}

proof fn only_a_touched_neighbor_ties(x: Int, y: Int, q: Int, r: Int, scale: Int) {
  require scale > 0, touches_origin(q, r, scale)

  spec gap = scale * squared_length(x, y) - x * (2 * q + r) - y * (q + 2 * r)

  claim gap >= 0 and (gap == 0) == touches_origin(q - scale * x, r - scale * y, scale)
  claim if gap == 0 { length(x, y) <= 1 }

  if length(x, y) > 1 {
    gain_is_linear(x, y, q, r, scale)
    cost_is_square(x, y)
    prove scale * squared_length(x, y) > scale * length(x, y)
    prove gap > 0
    prove not touches_origin(q - scale * x, r - scale * y, scale)
  } else {
    prove -1 <= x <= 1 and -1 <= y <= 1
    prove gap >= 0 and (gap == 0) == touches_origin(q - scale * x, r - scale * y, scale) by {
      cases x
      cases y
    }
  }
}

proof fn gain_is_linear(x: Int, y: Int, q: Int, r: Int, scale: Int) {
  require touches_origin(q, r, scale)

  claim x * (2 * q + r) + y * (q + 2 * r) <= scale * length(x, y)
}

proof fn cost_is_square(x: Int, y: Int) {
  claim if length(x, y) > 1 { squared_length(x, y) > length(x, y) }
}

// The cells that a point touches are on the grid, and are corners of the rhombus that it's in.
proof fn touched_cells_are_in_the_rhombus(totals: Totals, q: Int, r: Int) {
  require totals.count > 0, totals.is_on_grid(), totals.touches(q, r)

  claim is_on_grid(q, r)
  claim 0 <= q - totals.q.floor_div(totals.count) <= 1
  claim 0 <= r - totals.r.floor_div(totals.count) <= 1

  a_near_value_is_a_rounding(q, totals.q, totals.count)
  a_near_value_is_a_rounding(r, totals.r, totals.count)
  a_near_value_is_a_rounding(q + r, totals.q + totals.r, totals.count)
}

proof fn a_near_value_is_a_rounding(value: Int, total: Int, count: Int) {
  require -count < total - count * value < count
  require -count * grid_radius <= total <= count * grid_radius

  claim -grid_radius <= value <= grid_radius and 0 <= value - total.floor_div(count) <= 1
}

proof fn a_corner_of_the_rhombus_is_touched(totals: Totals, q: Int, r: Int) {
  require totals.count > 0
  require q == totals.q.floor_div(totals.count), r == totals.r.floor_div(totals.count)

  claim totals.touches(q, r)
    or totals.touches(q + 1, r)
    or totals.touches(q, r + 1)
    or totals.touches(q + 1, r + 1)

  prove 0 <= totals.q - totals.count * q < totals.count
  prove 0 <= totals.r - totals.count * r < totals.count
}

spec fn is_in_order(a: Cell, b: Cell, c: Cell, first: Cell) -> Bool {
  if goes_first(a.q, a.r, b.q, b.r, first) {
    not goes_first(b.q, b.r, c.q, c.r, first) or goes_first(a.q, a.r, c.q, c.r, first)
  } else {
    a == b or goes_first(b.q, b.r, a.q, a.r, first)
  }
}

// Among cells that all touch a point, the rule for ties is an order.
proof fn ties_are_in_order(totals: Totals, a: Cell, b: Cell, c: Cell, first: Cell) {
  require totals.count > 0
  require totals.touches(a.q, a.r), totals.touches(b.q, b.r), totals.touches(c.q, c.r)

  claim is_in_order(a, b, c, first)

  a_touched_cell_is_nearest(totals, a.q, a.r, b.q, b.r)
  a_touched_cell_is_nearest(totals, b.q, b.r, c.q, c.r)
  a_touched_cell_is_nearest(totals, a.q, a.r, c.q, c.r)
  a_step_on_a_ring_goes_around(a.q - first.q, a.r - first.r, b.q - a.q, b.r - a.r)
  if a != b and b != c and a != c {
    no_ring_has_a_triangle(a.q - first.q, a.r - first.r, b.q - a.q, b.r - a.r, c.q - a.q, c.r - a.r)
  }
}

proof fn a_step_on_a_ring_goes_around(q: Int, r: Int, x: Int, y: Int) {
  claim if length(x, y) == 1 and length(q + x, r + y) == length(q, r) { q * y != r * x }
}

proof fn no_ring_has_a_triangle(q: Int, r: Int, x: Int, y: Int, other_x: Int, other_y: Int) {
  require length(x, y) == 1, length(other_x, other_y) == 1, length(other_x - x, other_y - y) == 1

  claim length(q + x, r + y) != length(q, r) or length(q + other_x, r + other_y) != length(q, r)
}

proof fn the_winner_is_the_middle(middle: Cell, nearest: [Cell], cells: [Cell]) {
  require cells.size > 0, nearest.has(middle)
  require every cell: Cell {
    nearest.has(cell) == totals_of(cells).touches(cell.q, cell.r)
  }

  require every other in nearest {
    other == middle or goes_first(middle.q, middle.r, other.q, other.r, cells[0])
  }

  claim is_middle(middle, cells)

  totals = totals_of(cells)
  prove every q: Int {
    every r: Int {
      (q, r) == (middle.q, middle.r) or is_better_middle(middle, q, r, cells)
    }
  } by {
    a_touched_cell_is_nearest(totals, middle.q, middle.r, q, r)
    if totals.touches(q, r) {
      touched_cells_are_in_the_rhombus(totals, q, r)
      prove nearest.has(Cell { q, r })
    }
  }
}

proof fn the_totals_move_too(cells: [Cell], moved: [Cell], q: Int, r: Int) {
  require is_moved(moved, cells, q, r)

  spec before = totals_of(cells)

  claim totals_of(moved) == Totals {
    q: before.q + before.count * q,
    r: before.r + before.count * r,
    count: before.count,
  }

  if cells.size > 0 {
    last = cells.size - 1
    the_totals_move_too(cells[..last], moved[..last], q, r)
    prove every i in 0..last { (moved[i] == moved[last]) == (cells[i] == cells[last]) }
    prove moved[..last].has(moved[last]) == cells[..last].has(cells[last])
  }
}

proof fn the_middle_moves_too(
  middle: Cell,
  new_middle: Cell,
  cells: [Cell],
  moved: [Cell],
  q: Int,
  r: Int,
) {
  require is_moved(moved, cells, q, r), is_middle(middle, cells), is_middle(new_middle, moved)

  claim new_middle.q == middle.q + q and new_middle.r == middle.r + r

  the_totals_move_too(cells, moved, q, r)
  prove cells.size > 0 and moved[0].q == cells[0].q + q and moved[0].r == cells[0].r + r
  if new_middle.q != middle.q + q or new_middle.r != middle.r + r {
    // Each would be better than the other.
    prove is_better_middle(middle, new_middle.q - q, new_middle.r - r, cells)
    prove is_better_middle(new_middle, middle.q + q, middle.r + r, moved)
    (before, after) = (totals_of(cells), totals_of(moved))
    prove before.squared_distance(middle.q, middle.r)
      == after.squared_distance(middle.q + q, middle.r + r)

    prove before.squared_distance(new_middle.q - q, new_middle.r - r)
      == after.squared_distance(new_middle.q, new_middle.r)
  }
}

proof fn a_cell_turns_the_same_anywhere(
  cell: Cell,
  center: Cell,
  moved: Cell,
  new_center: Cell,
  expected: Cell,
  q: Int,
  r: Int,
  turns: Int,
) {
  require moved.q == cell.q + q, moved.r == cell.r + r
  require new_center.q == center.q + q, new_center.r == center.r + r
  require cell.turned(center, turns) returns turned
    and expected.q == turned.q + q
    and expected.r == turned.r + r

  claim moved.turned(new_center, turns) == expected
}
