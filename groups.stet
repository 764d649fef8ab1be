// Connected groups of cells.
part of hexgrid

// Takes `start` and all that's connected to it out of the set, and returns them.
fn remove_group(start: Cell, edit cells: Set<Cell>) -> List<Cell> {
  claim if (old cells).has(start) {
    every cell: Cell { result.has(cell) == are_connected(start, cell, old cells) }
  }

  claim every cell: Cell {
    cells.has(cell) == ((old cells).has(cell) and not result.has(cell))
  }

  var group = List<Cell>(), waiting: List<Cell> = [start]
  proof a_cell_is_connected_to_itself(start, cells)
  cells.swap_remove(start)
  while waiting.pop() is some(cell) {
    decreases waiting.size + cells.size
    invariant group.has(start) or waiting.has(start)
    invariant is_search_from(start, group, waiting, cells, old cells)
    invariant every done in group {
      every other in cells { not are_neighbors(done, other) }
    }

    group.push(cell)
    for direction in 0..6 {
      invariant is_search_from(start, group, waiting, cells, old cells)
      invariant every done in group[..group.size - 1] {
        every other in cells { not are_neighbors(done, other) }
      }

      invariant every other in cells { direction_to(cell, other) >= direction }

      proof across_is_in_that_direction(Side { cell, direction }, cells)
      neighbor = Side { cell, direction }.across(cells) else continue
      proof a_step_keeps_a_connection(start, cell, neighbor, old cells)
      if cells.swap_remove(neighbor) { waiting.push(neighbor) }
    }
  }

  prove every cell: Cell {
    if are_connected(start, cell, old cells) { group.has(cell) }
  } by {
    no_route_leaves(group, start, cell, old cells)
  }

  group
}

// Whether steps between neighbors lead from one cell to the other, without leaving the set.
pub spec fn are_connected(a: Cell, b: Cell, filled: Set<Cell>) -> Bool {
  opaque
  any route: Route { is_route(route.cells, a, b, filled) }
}

// Unlike a List in code, this can be of any length.
spec data Route { cells: List<Cell> }

spec fn is_route(cells: [Cell], start: Cell, end: Cell, filled: Set<Cell>) -> Bool {
  cells.size > 0
    and cells[0] == start
    and cells[cells.size - 1] == end
    and (every cell in cells { filled.has(cell) })
    and every i in 1..cells.size { are_neighbors(cells[i - 1], cells[i]) }
}

spec fn are_neighbors(a: Cell, b: Cell) -> Bool {
  opaque
  a.distance(b) == 1
}
