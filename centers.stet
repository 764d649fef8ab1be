// The cells whose centers are in a shape.
//
// Each center is tested by way of a probe, which is a position just below it and a little to the
// right. That settles ties. The probe is the same for every shape and the test is exact, so pieces
// that share an edge never disagree. The probes lie on upright lines, and going down one of those,
// each edge that's crossed leads into the shape or out of it.
part of hexgrid

// A probe goes down by this part of its distance from (0, 0), which is 0.9 of the margin for ties.
// It has the margin's floor and ceiling too, less room for rounding: covers.stet adds them up.
const drop_per_size = 9e-15
const min_drop = 9e-7
const max_drop = 0.23

// Near (0, 0), a probe goes right by this part of its x, which is four to nine F64s. That's enough
// for an upright edge whose x took a few roundings to work out.
const wide_shift_per_size = 1e-15

// An x near zero may be the difference of numbers in the hundreds, and have their rounding.
const min_shift = 1e-13

// That shift stops at about a hundredth of `min_drop`, so that steep edges still have their ties.
const max_wide_shift = 1e-8

// Further out, this part of x is between a half and one and a half of the step to the next F64. So
// it rounds to one step, which is the least that a probe can move.
const narrow_shift_per_size = 1.5e-16

// A cell, by the upright line that its center is on and how far down that line it is. In a pointy
// layout, such a line has a cell from every other row.
data Slot { column: Coordinate, depth: Coordinate }

// The cells of a column from `top` down to `bottom`, but not including it.
data Run { column: Coordinate, top: Coordinate, bottom: Coordinate }

fn Layout.column_of(self, cell: Cell) -> Int {
  match @orientation {
    :pointy => 2 * cell.q + cell.r
    :flat => cell.q
  }
}

fn Layout.cell_in(self, slot: Slot) -> Cell fails OffGrid {
  match @orientation {
    :pointy => Cell.new(-slot.depth, slot.column + 2 * slot.depth)
    :flat => Cell.new(slot.column, slot.depth)
  }
}

// The further down a probe is for its move to the right, the steeper an edge it can settle a tie
// on. So it goes down by nearly all of the margin for ties, and right by just enough to outweigh
// the rounding of an upright edge: a few F64s near (0, 0), and one far out. That depends on x
// alone, which keeps a column's probes in line.
fn Layout.probe(self, cell: Cell) -> Point {
  center = @center(cell)
  out = center.abs().max(@origin.abs()) / @size
  wide_shift = min_shift + wide_shift_per_size * out.x
  rightward = min(wide_shift, max(max_wide_shift, narrow_shift_per_size * out.x))
  downward = (drop_per_size * max(out.x, out.y)).clamp(min_drop, max_drop)
  center + Point { x: rightward, y: downward } * @size
}

// Returns the first slot past the place where the edge crosses a column's probes, if it does. A
// probe that's exactly on the edge is past it, and an end that's in line with it is to its left.
fn Layout.crossing(self, edge: Edge, column: Coordinate) -> Slot? fails OffGrid {
  (left, right) = (edge.left, edge.right)
  start = @probe(@cell_in(Slot { column, depth: 0 }))
  if not (left.x <= start.x < right.x) { return none }

  // Rounding is far less than the gap between probes, so only the nearest one is in doubt.
  y = left.y + (start.x - left.x) / (right.x - left.x) * (right.y - left.y)
  gap = @size * if @orientation == :pointy { 3.0 } else { sqrt_3 }
  depth = (y - start.y) / gap
  nearest = Slot { column, depth: to_coordinate(depth.round()) }
  if edge.is_at_or_above(@probe(@cell_in(nearest)), @size) { return nearest }
  Slot { column, depth: to_coordinate(depth.round() + 1.0) }
}

// Returns the runs of cells whose centers are inside the edges, without visiting those cells.
fn Layout.centered_runs(self, edges: [Edge]) -> List<Run> fails OffGrid {
  // Two crossings at one slot cancel, so this stays small however many edges pass the same cells.
  var changes = Set<Slot>()
  for edge in edges {
    // An end is less than two columns from the center of its own cell.
    first = Coordinate.of(@column_of(@cell_at(edge.left)) - 1) else fail OffGrid {}
    last = Coordinate.of(@column_of(@cell_at(edge.right)) + 1) else fail OffGrid {}
    for column in first..=last {
      if @crossing(edge, column) is some(slot) and not changes.swap_remove(slot) {
        changes.add(slot)
      }
    }
  }

  // The borders are closed, so each column has an even number of changes.
  slots = changes.into_list().sorted_by(slot => (slot.column, slot.depth))
  List.filled_by(slots.size / 2, i => {
    Run { column: slots[2 * i].column, top: slots[2 * i].depth, bottom: slots[2 * i + 1].depth }
  })
}

fn Layout.cells_in(self, runs: [Run]) -> Set<Cell> fails OffGrid {
  var cells = Set<Cell>()
  for run in runs {
    for depth in run.top..run.bottom { cells.add(@cell_in(Slot { column: run.column, depth })) }
  }

  cells
}
