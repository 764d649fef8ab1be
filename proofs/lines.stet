// Lemmas for lines.stet.
part of hexgrid

// How far `value` is below the number that's `i` steps of the way, times `steps`.
spec fn shortfall(value: Int, from: Int, to: Int, i: Int, steps: Int) -> Int {
  from * steps + (to - from) * i - value * steps
}

spec fn is_rounded_step(q: Int, r: Int, start: Cell, end: Cell, i: Int) -> Bool {
  steps = start.distance(end)
  -steps <= 2 * shortfall(r, start.r, end.r, i, steps) < steps
    and -steps <= 2 * shortfall(q + r, start.q + start.r, end.q + end.r, i, steps) < steps
}

proof fn rounding_finds_the_owner(q: Int, r: Int, start: Cell, end: Cell, i: Int) {
  require start != end, 0 <= i <= start.distance(end), is_rounded_step(q, r, start, end, i)

  spec steps = start.distance(end)

  claim keeps_pace(q, start.q, end.q, i, steps) and keeps_pace(r, start.r, end.r, i, steps)
  claim keeps_pace(q + r, start.q + start.r, end.q + end.r, i, steps)
  claim every cell: Cell {
    if cell.q == q and cell.r == r { is_on_line(cell, start, end, i) }
  }

  // One of these three changes at every step, so it wasn't rounded at all.
  a_near_value_keeps_pace(q, start.q, end.q, i, steps)
  a_near_value_keeps_pace(r, start.r, end.r, i, steps)

  // The third is s, with its sign changed.
  a_near_value_keeps_pace(q + r, start.q + start.r, end.q + end.r, i, steps)
}

// A coordinate stays between its ends, and one that has to change at every step does.
spec fn keeps_pace(value: Int, from: Int, to: Int, i: Int, steps: Int) -> Bool {
  min(from, to) <= value <= max(from, to)
    and (to - from != steps or value == from + i)
    and (from - to != steps or value == from - i)
}

proof fn a_near_value_keeps_pace(value: Int, from: Int, to: Int, i: Int, steps: Int) {
  require 0 <= i <= steps, -steps < shortfall(value, from, to, i, steps) < steps

  claim keeps_pace(value, from, to, i, steps)
}

proof fn rounded_steps_are_neighbors(a: Cell, b: Cell, start: Cell, end: Cell, i: Int) {
  require start != end, 1 <= i <= start.distance(end)
  require is_rounded_step(a.q, a.r, start, end, i - 1), is_rounded_step(b.q, b.r, start, end, i)

  claim a.distance(b) == 1

  steps = start.distance(end)
  a_step_follows_the_slope(a.r, b.r, start.r, end.r, i, steps)
  a_step_follows_the_slope(a.q + a.r, b.q + b.r, start.q + start.r, end.q + end.r, i, steps)
  rounding_finds_the_owner(a.q, a.r, start, end, i - 1)
  rounding_finds_the_owner(b.q, b.r, start, end, i)
}

proof fn a_step_follows_the_slope(a: Int, b: Int, from: Int, to: Int, i: Int, steps: Int) {
  require -steps <= to - from <= steps
  require -steps < shortfall(b, from, to, i, steps) - shortfall(a, from, to, i - 1, steps) < steps

  claim -1 <= b - a <= 1
  claim if to >= from { b >= a }
  claim if to <= from { b <= a }
}
