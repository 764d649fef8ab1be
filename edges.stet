// The cells that an edge reaches, and those that it cuts into.
part of hexgrid

// A short way across the plane in axial coordinates, which needn't be whole.
data Axial { q: F64, r: F64 }

// An edge as seen from the center of a cell that's near it. Far from (0, 0), this keeps digits that
// positions don't have room for.
data Segment { base: Cell, start: Axial, travel: Axial }

// The next three add up to how much `cells_reached_by` enlarges a hexagon. covers.stet says how
// that keeps within the margin for ties.

// More than `cell_at` can round any of a position's three measures, for each cell size that it's
// from the origin. The roundings add up to 8.04 times 2^-53 at most.
const measure_rounding = 9e-16

// More than a measure changes when a point is rounded to a position, for each cell size that it's
// from (0, 0).
const position_rounding = 2e-16

// More than a Segment's own rounding, together with the change in the nudge along it, for each cell
// size of its length.
const segment_rounding = 1e-14

// The bounds on q that leave out no cell.
const whole_row = (-F64.infinity(), F64.infinity())

// Lists the cells that `cell_at` could give for a position on the edge. It nudges the edge as
// `cell_at` would, and enlarges the hexagons by all that rounding could add. That's less than the
// nudge, except near the limit, so the edge doesn't reach a cell that loses a tie.
fn Layout.cells_reached_by(self, edge: Edge) -> List<Cell> fails OffGrid {
  (left, right) = (edge.left, edge.right)
  if left == right { return [@cell_at(left)] }

  from_origin = max(@sizes_in(left - @origin), @sizes_in(right - @origin))
  rounding = measure_rounding * from_origin
    + position_rounding * @sizes_in(left)
    + segment_rounding * (@sizes_in(right - left) + 1.0)

  // The nudge adds the same to the measures in directions 0 and 2, which changes only r.
  var segment = @segment(edge)
  segment.start.r += @nudge(left)
  segment.cells_met(1.0 + rounding)
}

// Lists the cells that the edge goes into by more than a tie.
fn Layout.cells_cut_by(self, edge: Edge) -> List<Cell> fails OffGrid {
  @segment(edge).cells_met(1.0 - @nudge(edge.left))
}

fn Layout.sizes_in(self, gap: Point) -> F64 { gap.max_abs_component() / @size }

fn Layout.segment(self, edge: Edge) -> Segment fails OffGrid {
  base = @cell_at(edge.left)
  Segment {
    base,
    start: @axial(@sizes_from_center(base, edge.left)),
    travel: @axial((edge.right - edge.left) / @size),
  }
}

fn Layout.axial(self, sizes: Point) -> Axial {
  match @orientation {
    :pointy => Axial { q: sizes.x / sqrt_3 - sizes.y / 3.0, r: sizes.y / 1.5 }
    :flat => Axial { q: sizes.x / 1.5, r: sizes.y / sqrt_3 - sizes.x / 3.0 }
  }
}

// This is `(position - center) / size`, but the large numbers cancel before anything is rounded.
fn Layout.sizes_from_center(self, cell: Cell, position: Point) -> Point {
  (steps, stride) = match @orientation {
    :pointy => (Point { x: F64(2 * cell.q + cell.r), y: F64(cell.r) }, Point { x: sqrt_3, y: 3.0 })
    :flat => (Point { x: F64(cell.q), y: F64(cell.q + 2 * cell.r) }, Point { x: 3.0, y: sqrt_3 })
  }

  (position_whole, position_rest) = @whole_sizes(position)
  (origin_whole, origin_rest) = @whole_sizes(@origin)
  minus_product(position_whole - origin_whole, steps, stride / 2.0) + (position_rest - origin_rest)
}

// Returns a whole number of cell sizes on each axis, and the small part that's left over.
fn Layout.whole_sizes(self, point: Point) -> (Point, Point) {
  whole = (point / @size).map(sizes => sizes.floor())
  (whole, minus_product(point, whole, Point { x: @size, y: @size }) / @size)
}

// The product isn't rounded.
fn minus_product(from: Point, a: Point, b: Point) -> Point {
  Point { x: (-a.x).mul_add(b.x, from.x), y: (-a.y).mul_add(b.y, from.y) }
}

// The three measures of positions.stet.
fn Axial.measures(self) -> [F64; 3] { [2.0 * @q + @r, @q + 2.0 * @r, @r - @q] }

// Lists the cells whose hexagons would meet the segment if each were scaled about its center. They
// meet if they overlap in each of the three measures, and also across the segment's line. In one
// row, each of those four conditions is a pair of bounds on q.
fn Segment.cells_met(self, scale: F64) -> List<Cell> fails OffGrid {
  (from, change) = (@start.measures(), @travel.measures())
  (low_0, high_0) = widened(from[0], change[0], scale)
  (low_1, high_1) = widened(from[1], change[1], scale)
  (low_2, high_2) = widened(from[2], change[2], scale)

  // A hexagon's corners are two thirds of the way to the next row.
  (r_low, r_high) = widened(@start.r, @travel.r, scale / 1.5)

  var cells = List<Cell>()
  for row in to_coordinate(r_low.ceil())..=to_coordinate(r_high.floor()) {
    r = F64(row)
    (line_low, line_high) = @bounds_near_line(r, scale)
    q_low = max(max(line_low, (low_0 - r) / 2.0), max(low_1 - 2.0 * r, r - high_2))
    q_high = min(min(line_high, (high_0 - r) / 2.0), min(high_1 - 2.0 * r, r - low_2))
    if q_low > q_high { continue }
    for q in to_coordinate(q_low.ceil())..=to_coordinate(q_high.floor()) {
      cells.push(Cell.new(@base.q + q, @base.r + row))
    }
  }

  cells
}

// Returns the least and greatest values on the way from `from`, with `room` added at each end.
fn widened(from: F64, change: F64, room: F64) -> (F64, F64) {
  (from + min(change, 0.0) - room, from + max(change, 0.0) + room)
}

// Returns the least and greatest q in a row at which a scaled hexagon meets the segment's line. If
// that runs along the rows, the bounds on the rows have already said as much.
fn Segment.bounds_near_line(self, r: F64, scale: F64) -> (F64, F64) {
  if @travel.r == 0.0 { return whole_row }
  change = @travel.measures()
  length = max(change[0].abs(), max(change[1].abs(), change[2].abs()))
  (run, rise) = (@travel.q / length, @travel.r / length)
  (middle, half) = ((r - @start.r) * run, (scale / 3.0).copysign(rise))
  (low, high) = divided_by_rise(middle, half, rise)
  (@start.q + low, @start.q + high)
}

// Returns `middle` less and plus `half`, over a rise that may be so slight that it has rounded
// to 0. Both are then infinite, and leave all of the row or none of it.
//
// Such a line can't be treated as one that runs along the rows. The bounds on the rows are rounded
// differently, and may have let in a row whose corners the line misses by a few F64s.
fn divided_by_rise(middle: F64, half: F64, rise: F64) -> (F64, F64) {
  // This would be 0 / 0. The line is exactly on the row's corners, so it touches them all.
  if rise == 0.0 and middle.abs() == half.abs() { return whole_row }
  ((middle - half) / rise, (middle + half) / rise)
}
