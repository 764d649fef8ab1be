// The cells that a shape covers.
//
// Each list settles its ties by moving something a little, and that has to keep within README.md's
// margin for ties. The table gives each move in cell sizes, where d is how many of those the shape
// or the origin is from (0, 0). The nudge is that of `cell_at`. It's in measures, and a nudge of n
// moves an edge by √3 n, while scaling a hexagon by 1 ± n moves its sides by √3/2 n.
//
//                                                   at least     in between    at most
//   The margin for ties                             1.1e-6       1e-14 d       0.3
//   centered: the probe drops below a center        9e-7         9e-15 d       0.23
//   whole: hexagons shrink by the nudge             4.4e-7       2.2e-15 d     0.09
//   reached: the edge is nudged                     8.7e-7       4.4e-15 d     0.174
//            and hexagons grow by the roundings     0            1.8e-15 d     0.174
//
// Only the last two add up, since the lists are found separately. What the first two leave of the
// margin is for rounding, and for the probe's far smaller shift to the right.
//
// The roundings are the three in edges.stet. An edge can be 2 d from the origin, so the first two
// come to 2e-15 d in measures. The third is 1e-14 of the edge's length, which only matters if
// that's millions of cells. Their sum is less than the nudge until d is 5e13, so an edge doesn't
// reach a cell that loses a tie. From 7e13 on, the last two rows can come to more than the margin,
// and up to 0.35. That's allowed, since an edge and a cell's border each have a margin.
part of hexgrid

// Each list has its cells once, in order of r and then q.
pub data Cover {
  // The cells that some position in the shape, or on an edge, belongs to.
  reached: List<Cell>,
  // The cells whose center is in the shape. A center that's on an edge counts as if it had moved a
  // hair down the screen, and then far less to the right.
  centered: List<Cell>,
  // The centered cells that no edge cuts into. Running along a side or touching a corner isn't a
  // cut.
  whole: List<Cell>,
}

// Lists the cells that the shape covers. It fails with OffGrid if `cell_at` would for any of the
// shape's positions, and otherwise with TooManyCells if the shape reaches more than `max_cells`.
pub fn Layout.cover(self, shape: Shape, max_cells: Int) -> Cover fails OffGrid | TooManyCells {
  spec is_within_limit = every border in shape.borders {
    every position in border { is_placeable(position, @size) }
  }

  claim if not is_within_limit { fails OffGrid }
  claim if succeeds { result.reached.size <= max_cells }
  claim if succeeds {
    every cell in result.whole { result.centered.has(cell) }
  }

  claim if succeeds {
    every cell in result.centered { result.reached.has(cell) }
  }

  claim if succeeds {
    is_in_range_order(result.reached)
      and is_in_range_order(result.centered)
      and is_in_range_order(result.whole)
  }

  if not shape.borders.all(border => border.all(position => @can_place(position))) {
    fail OffGrid {}
  }

  edges = shape.edges()
  on_edges = @cells_on_edges(edges, max_cells)
  runs = @centered_runs(edges)

  // Every centered cell is reached, and the runs can be counted before memory is spent on them.
  refuse_early(runs.sum(run => i128(run.bottom - run.top)), max_cells)

  // A cell that no edge reaches is all in the shape or all out of it, and its center says which.
  inside = @cells_in(runs)
  reached = in_range_order(on_edges.union(inside))

  // This is the rule. The calls of `refuse_early` only come to the same answer sooner.
  if reached.size > max_cells { fail TooManyCells { max_cells } }

  var cut = Set<Cell>()
  for edge in edges { cut.extend(@cells_cut_by(edge)) }

  centered = reached.filter(cell => inside.has(cell))
  Cover { reached, centered, whole: centered.filter(cell => not cut.has(cell)) }
}

fn Layout.cells_on_edges(self, edges: [Edge], max_cells: Int) -> Set<Cell>
    fails OffGrid | TooManyCells {
  // An edge reaches a chain of cells from one end to the other, so a long one needn't be followed.
  for edge in edges {
    refuse_early(@cell_at(edge.left).distance(@cell_at(edge.right)) + 1, max_cells)
  }

  var cells = Set<Cell>()
  for edge in edges {
    cells.extend(@cells_reached_by(edge))

    // Many short edges could fill memory too.
    refuse_early(cells.size, max_cells)
  }

  cells
}

// Saves the time or memory that a shape would take on its way to being refused. The shape has to be
// sure to reach `fewest_reached` cells, or this would refuse one that's allowed.
fn refuse_early(fewest_reached: i128, max_cells: Int) fails TooManyCells {
  if fewest_reached > max_cells { fail TooManyCells { max_cells } }
}

fn in_range_order(cells: Set<Cell>) -> List<Cell> {
  claim is_in_range_order(result)

  cells.keys().sorted_by(cell => (cell.r, cell.q))
}
