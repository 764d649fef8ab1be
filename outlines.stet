// The outlines of a set of cells.
part of hexgrid

// The shape of one connected group of cells. `outer` goes clockwise, and each hole
// counterclockwise, so the cells are always on the right. The first corner isn't repeated at the
// end.
pub data Outline { outer: List<Corner>, holes: List<List<Corner>> }

// Returns an outline for each connected group, including an island in another's hole. The order of
// the cells and any repeats make no difference: each border starts at its first corner in order of
// r and then q, and outlines and holes are in the order of those corners.
pub fn outlines(cells: [Cell]) -> List<Outline> {
  // Together, they go once around each of the cells, and around no others.
  claim every cell: Cell {
    result.sum(outline => outline.windings(cell)) == Int(cells.has(cell))
  }

  claim every outline in result {
    any cell in cells { outline.traces_group_of(cell, Set.of(cells)) }
  }

  claim are_in_order(result.map(outline => outline.outer))
  claim every outline in result { are_in_order(outline.borders()) }

  filled = Set.of(cells)
  walks = closed_walks(filled)
  var found = List<Outline>(), outline_of = Map<Cell, Size>(), ungrouped = copy filled

  // One cell from the group of each outline.
  spec var roots = List<Cell>()
  for at, walk in walks {
    invariant Grouping { outline_of, ungrouped, roots }.covers(walks, at, filled)

    // Each walk so far is a border of its own group's outline.
    invariant roots.size == found.size and are_assembled(found, walks, at, roots, filled)

    spec before = found
    spec grouping = Grouping { outline_of, ungrouped, roots }
    proof a_walk_finds_its_root(grouping, walks, at, filled)

    // A group's first corner is on its outside, so that walk comes before those around its holes.
    corners = walk.map(side => side.start())
    if outline_of.get(walk[0].cell) is some(index) {
      found[index].holes.push(corners)
      proof adding_a_hole(before, found, index, walks, at, roots, filled)
    } else {
      assign_group(walk[0].cell, found.size, edit outline_of, edit ungrouped)
      found.push(Outline { outer: corners, holes: [] })
      proof adding_an_outline(before, found, walks, at, roots, filled)
      spec roots += [walk[0].cell]
      proof adding_a_group(grouping, Grouping { outline_of, ungrouped, roots }, walks, at, filled)
    }
  }

  proof finished_outlines_trace_their_groups(found, walks, roots, filled)
  proof finished_outlines_enclose_the_set(
    found,
    Grouping { outline_of, ungrouped, roots },
    walks,
    filled,
  )
  found
}

// Gives the index to `root` and all that's connected to it, which are then no longer ungrouped.
fn assign_group(
  root: Cell,
  index: Size,
  edit outline_of: Map<Cell, Size>,
  edit ungrouped: Set<Cell>,
) {
  proved require ungrouped.has(root)

  claim every cell: Cell {
    if are_connected(root, cell, old ungrouped) {
      not ungrouped.has(cell) and outline_of.get(cell) == index
    } else {
      ungrouped.has(cell) == (old ungrouped).has(cell)
        and outline_of.get(cell) == (old outline_of).get(cell)
    }
  }

  group = remove_group(root, edit ungrouped)
  for at, cell in group {
    invariant every other: Cell {
      outline_of.get(other)
        == if group[..at].has(other) { some(index) } else { (old outline_of).get(other) }
    }

    outline_of[cell] = index
  }
}

pub spec fn Outline.borders(self) -> [List<Corner>] { [@outer] + @holes }

// Whether each border starts at its first corner, and they're in the order of those corners.
pub spec fn are_in_order(borders: [List<Corner>]) -> Bool {
  opaque
  (every border in borders {
    border.size > 0 and every corner in border { is_no_later(border[0], corner) }
  })
    and every j in 0..borders.size {
      every i in 0..j { is_no_later(borders[i][0], borders[j][0]) }
    }
}

// The lines that a user draws: from each corner to the next, and from the last back to the first.
spec fn edges_of(borders: [List<Corner>]) -> [(Corner, Corner)] {
  borders.flat_map(border => edges_around(border))
}

spec fn edges_around(border: [Corner]) -> [(Corner, Corner)] {
  range_list(0, border.size)
    .map(i => (border[i], border[if i + 1 < border.size { i + 1 } else { 0 }]))
}

// Whether the outline's edges are the exposed sides of the cell's group, each once, and no others.
pub spec fn Outline.traces_group_of(self, cell: Cell, filled: Set<Cell>) -> Bool {
  opaque
  any traced: Traced {
    edges_of(@borders()) == traced.sides.map(side => side.edge())
      and are_sides_of_group(traced.sides, cell, filled)
  }
}

spec data Traced { sides: List<Side> }

spec fn Side.edge(self) -> (Corner, Corner) {
  (@cell.corner(@direction), @cell.corner((@direction + 1) % 6))
}

spec fn are_sides_of_group(sides: [Side], cell: Cell, filled: Set<Cell>) -> Bool {
  every side: Side {
    sides.count_of(side) == Int(is_exposed(side, filled) and are_connected(cell, side.cell, filled))
  }
}

// How many times the outline goes clockwise around the cell's center, less counterclockwise. This
// looks only at the corners, as a program that fills polygons would.
pub spec fn Outline.windings(self, cell: Cell) -> Int {
  opaque
  edges_of(@borders()).sum(edge => crossings(edge, cell))
}

// 1 if the edge crosses the ray from the cell's center in direction 0 clockwise, and -1 if it does
// so counterclockwise. A side that crosses a row of centers does so at its own middle.
spec fn crossings(edge: (Corner, Corner), cell: Cell) -> Int {
  (from, to) = edge
  if from.q_thirds + to.q_thirds <= 6 * cell.q { return 0 }
  Int(from.r_thirds < 3 * cell.r < to.r_thirds) - Int(to.r_thirds < 3 * cell.r < from.r_thirds)
}
