// No center is nearer to a point than its own cell's. Both the owner of a point and the middle of a
// group rest on this.
part of hexgrid

// Whether the point (q / scale, r / scale) is in cell (0, 0) or on its border.
internal spec fn touches_origin(q: Int, r: Int, scale: Int) -> Bool {
  -scale <= 2 * q + r <= scale and -scale <= q + 2 * r <= scale and -scale <= r - q <= scale
}

// No center is nearer to the point (q / scale, r / scale) than that of a cell which it touches. One
// that's as near is a neighbor's, and the point touches that cell too.
internal proof fn a_touched_cell_is_nearest(
  q: Int,
  r: Int,
  scale: Int,
  cell: (Int, Int),
  other: (Int, Int),
) {
  require scale > 0, touches_origin(q - scale * cell.0, r - scale * cell.1, scale)

  spec to_cell = squared_length(q - scale * cell.0, r - scale * cell.1)
  spec to_other = squared_length(q - scale * other.0, r - scale * other.1)

  claim to_cell <= to_other
  claim (to_cell == to_other) == touches_origin(q - scale * other.0, r - scale * other.1, scale)
  claim if to_cell == to_other { length(other.0 - cell.0, other.1 - cell.1) <= 1 }

  (x, y) = (other.0 - cell.0, other.1 - cell.1)
  (q_away, r_away) = (q - scale * cell.0, r - scale * cell.1)
  gain = x * (2 * q_away + r_away) + y * (q_away + 2 * r_away)

  // The cost of going further grows with the square of the steps, and the gain only in proportion.
  prove to_other - to_cell == scale * (scale * squared_length(x, y) - gain)
  only_a_touched_neighbor_ties(x, y, q_away, r_away, scale)
}

proof fn only_a_touched_neighbor_ties(x: Int, y: Int, q: Int, r: Int, scale: Int) {
  require scale > 0, touches_origin(q, r, scale)

  spec gap = scale * squared_length(x, y) - x * (2 * q + r) - y * (q + 2 * r)

  claim gap >= 0 and (gap == 0) == touches_origin(q - scale * x, r - scale * y, scale)
  claim if gap == 0 { length(x, y) <= 1 }

  if length(x, y) > 1 {
    gain_is_linear(x, y, q, r, scale)
    cost_is_square(x, y)
  } else {
    prove -1 <= x <= 1 and -1 <= y <= 1
  }
}

proof fn gain_is_linear(x: Int, y: Int, q: Int, r: Int, scale: Int) {
  require touches_origin(q, r, scale)

  claim x * (2 * q + r) + y * (q + 2 * r) <= scale * length(x, y)
}

proof fn cost_is_square(x: Int, y: Int) {
  claim if length(x, y) > 1 { squared_length(x, y) > length(x, y) }
}
