// Lemmas for ranges.stet.
part of hexgrid

// The row is cut short before `q_end`, for the induction.
proof fn a_row_is_one_run(range: Range, r: Int, q_end: Int) {
  decreases q_end - range.q.low

  claim range_list(range.q.low, q_end).count(q => range.s.low <= -q - r <= range.s.high)
    == max(0, min(q_end, 1 - r - range.s.low) - max(range.q.low, -r - range.s.high))

  if q_end > range.q.low { a_row_is_one_run(range, r, q_end - 1) }
}

spec fn Range.run_length(self, r: Int) -> Int {
  max(0, min(@q.high, -r - @s.low) + 1 - max(@q.low, -r - @s.high))
}

proof fn each_row_adds_its_run(range: Range, r: Int) {
  require r >= range.r.low

  claim range.count_above(r + 1) == range.count_above(r) + range.run_length(r)

  a_row_is_one_run(range, r, range.q.high + 1)
}

proof fn empty_rows_add_nothing(range: Range, from: Int, to: Int) {
  require range.r.low <= from <= to
  require every r in from..to { range.run_length(r) == 0 }
  decreases to - from

  claim range.count_above(to) == range.count_above(from)

  if from < to {
    empty_rows_add_nothing(range, from, to - 1)
    each_row_adds_its_run(range, to - 1)
  }
}

spec fn triangular(side: Int) -> Int {
  if side <= 0 { 0 } else { side * (side + 1) / 2 }
}

proof fn a_triangle_grows_by_its_side(side: Int) {
  claim triangular(side) == triangular(side - 1) + max(side, 0)
}

// `size_from`, for just the rows above this one.
spec fn Range.triangles_above(self, row: Int, s_low: Int) -> Int {
  side = 1 - @q.low - @r.low - s_low
  (across, down) = (@q.high + 1 - @q.low, row - @r.low)
  triangular(side)
    - triangular(side - across)
    - triangular(side - down)
    + triangular(side - across - down)
}

proof fn triangles_count_the_rows(range: Range, row: Int) {
  require range.q.low <= range.q.high, range.s.low <= range.s.high, range.r.low <= row
  decreases row - range.r.low

  claim range.count_above(row)
    == range.triangles_above(row, range.s.low) - range.triangles_above(row, range.s.high + 1)

  if row > range.r.low {
    triangles_count_the_rows(range, row - 1)
    each_row_adds_its_run(range, row - 1)

    // One more row changes four of the eight triangles, each by its side.
    a_triangle_grows_by_its_side(2 - row - range.q.low - range.s.low)

    // The high end of q cuts this one off the first.
    a_triangle_grows_by_its_side(1 - row - range.q.high - range.s.low)

    // The same two are taken away for the cells beyond the high end of s.
    a_triangle_grows_by_its_side(1 - row - range.q.low - range.s.high)
    a_triangle_grows_by_its_side(-row - range.q.high - range.s.high)
  }
}
