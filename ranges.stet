// Ranges and their intersections.
part of hexgrid

// A number of steps.
pub type Radius = Int where 0 <= it

// The cells within some distance of a center, or those that several such ranges share. It takes the
// same few bytes however many cells it has.
pub type Range { q: Span, r: Span, s: Span }

// The values that one coordinate may have. There are none if `low` is above `high`.
data Span { low: Coordinate, high: Coordinate }

// Returns the range of cells that are at most `radius` steps from this one.
pub fn Cell.range(self, radius: Radius) -> Range {
  claim every cell: Cell { result.has(cell) == (@distance(cell) <= radius) }

  Range { q: Span.around(@q, radius), r: Span.around(@r, radius), s: Span.around(@s(), radius) }
}

pub fn Range.has(self, cell: Cell) -> Bool {
  @q.has(cell.q) and @r.has(cell.r) and @s.has(cell.s())
}

pub fn Range.intersection(self, other: Range) -> Range {
  claim every cell: Cell { result.has(cell) == (@has(cell) and other.has(cell)) }

  Range { q: @q.overlap(other.q), r: @r.overlap(other.r), s: @s.overlap(other.s) }
}

// This takes constant time, so it can say whether two large ranges meet.
pub fn Range.is_empty(self) -> Bool {
  claim result == not any cell: Cell { @has(cell) }

  @first() is none
}

// Lists the cells in order of r, and then of q. It fails if there are more than `max_cells`.
pub fn Range.cells(self, max_cells: Int = default_max_cells) -> List<Cell> fails TooManyCells {
  claim fails == (@cell_count() > max_cells)
  claim if succeeds { result.size == @cell_count() }
  claim if succeeds {
    every cell: Cell { result.has(cell) == @has(cell) }
  }

  claim if succeeds { is_in_range_order(result) }

  size = @size()
  if size > max_cells { fail TooManyCells { max_cells } }

  var cells = List<Cell>()
  cells.reserve(Int(size))
  first = @first() else return cells
  proof empty_rows_add_nothing(self, @r.low, first.r)
  for r in first.r..min(@r.high, -@q.low - @s.low) + 1 {
    invariant cells.size == @count_above(r)

    proof each_row_adds_its_run(self, r)
    for q in max(@q.low, -r - @s.high)..min(@q.high, -r - @s.low) + 1 {
      invariant cells.size == @count_above(r) + q - max(@q.low, -r - @s.high)
      invariant every cell: Cell {
        cells.has(cell) == (@has(cell) and (cell.r < r or (cell.r == r and cell.q < q)))
      }

      cells.push(Cell { q, r })
    }
  }

  cells
}

// Counts the cells without visiting them. The whole grid has too many for an Int.
fn Range.size(self) -> i128 {
  claim result == @cell_count()

  if @is_empty() { return 0 }
  proof triangles_count_the_rows(self, @r.high + 1)
  @size_from(@s.low) - @size_from(@s.high + 1)
}

// How many cells there would be if s only had to be at least `s_low`. With just the low ends of
// the three spans, they form a triangle. The high ends of q and r each cut a smaller triangle off
// that, and what both cut off is a triangle too.
fn Range.size_from(self, s_low: Int) -> i128 {
  require -grid_radius <= s_low <= grid_radius + 1

  side = 1 - @q.low - @r.low - s_low
  (across, down) = (@q.high + 1 - @q.low, @r.high + 1 - @r.low)
  triangle(side) - triangle(side - across) - triangle(side - down) + triangle(side - across - down)
}

// The number of cells in a triangle with this many along each side.
fn triangle(side: Int) -> i128 {
  if side <= 0 { 0 } else { i128(side) * (side + 1) / 2 }
}

fn Range.first(self) -> Cell? {
  r = max(@r.low, -@q.high - @s.high)
  q = max(@q.low, -r - @s.high)
  cell = try cell_if_on_grid(q, r)
  if @has(cell) { cell } else { none }
}

// No cell is beyond the grid's edge, so a span loses nothing by stopping there.
fn Span.around(center: Coordinate, radius: Radius) -> Span {
  Span {
    low: center - min(radius, center + grid_radius),
    high: center + min(radius, grid_radius - center),
  }
}

fn Span.has(self, value: Int) -> Bool { @low <= value <= @high }

fn Span.overlap(self, other: Span) -> Span {
  Span { low: max(@low, other.low), high: min(@high, other.high) }
}

pub spec fn comes_before(a: Cell, b: Cell) -> Bool { a.r < b.r or (a.r == b.r and a.q < b.q) }

// Whether the cells are in order of r and then q, with no repeats.
pub spec fn is_in_range_order(cells: [Cell]) -> Bool {
  every j in 0..cells.size {
    every i in 0..j { comes_before(cells[i], cells[j]) }
  }
}

// How many cells a range has, counted one by one.
pub spec fn Range.cell_count(self) -> Int { @count_above(@r.high + 1) }

spec fn Range.count_above(self, row: Int) -> Int {
  range_list(@r.low, row).sum(r => @count_in_row(r))
}

spec fn Range.count_in_row(self, r: Int) -> Int {
  range_list(@q.low, @q.high + 1).count(q => @s.low <= -q - r <= @s.high)
}
