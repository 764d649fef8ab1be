// An invariant and lemmas for groups.stet.
part of hexgrid

// Whether `group` and `waiting` have just the cells that were taken out, all connected to `start`.
spec fn is_search_from(
  start: Cell,
  group: [Cell],
  waiting: [Cell],
  left: Set<Cell>,
  all: Set<Cell>,
) -> Bool {
  every cell: Cell {
    is_taken = group.has(cell) or waiting.has(cell)
    left.has(cell) == (all.has(cell) and not is_taken)
      and if is_taken and all.has(start) { are_connected(start, cell, all) }
  }
}

// The direction in which `other` is the cell's neighbor, or 6 if it isn't one.
spec fn direction_to(cell: Cell, other: Cell) -> Int {
  opaque

  claim 0 <= result <= 6 and (result < 6) == are_neighbors(cell, other)

  shift = (other.q - cell.q, other.r - cell.r)
  if shift == step(0) { return 0 }
  if shift == step(1) { return 1 }
  if shift == step(2) { return 2 }
  if shift == step(3) { return 3 }
  if shift == step(4) { return 4 }
  if shift == step(5) { 5 } else { 6 }
}

proof fn across_is_in_that_direction(side: Side, cells: Set<Cell>) {
  claim if side.across(cells) is some(other) {
    cells.has(other) and are_neighbors(side.cell, other)
  }

  claim every other in cells {
    if direction_to(side.cell, other) == side.direction { side.across(cells) == other }
  }
}

proof fn a_route_connects(route: Route, a: Cell, b: Cell, filled: Set<Cell>) {
  require is_route(route.cells, a, b, filled)

  claim are_connected(a, b, filled)
}

proof fn a_cell_is_connected_to_itself(cell: Cell, filled: Set<Cell>) {
  claim if filled.has(cell) { are_connected(cell, cell, filled) }

  if filled.has(cell) {
    a_route_connects(Route { cells: [cell] }, cell, cell, filled)
  }
}

proof fn a_step_keeps_a_connection(a: Cell, b: Cell, next: Cell, filled: Set<Cell>) {
  claim if are_connected(a, b, filled) and are_neighbors(b, next) and filled.has(next) {
    are_connected(a, next, filled)
  }

  if are_neighbors(b, next) and filled.has(next) {
    prove every route: Route {
      if is_route(route.cells, a, b, filled) { are_connected(a, next, filled) }
    } by {
      a_route_connects(Route { cells: route.cells + [next] }, a, next, filled)
    }
  }
}

// If no single step leads out of a group, then no route does.
proof fn no_route_leaves(group: [Cell], a: Cell, b: Cell, filled: Set<Cell>) {
  require group.has(a), are_connected(a, b, filled)
  require every cell in group {
    every other in filled {
      if are_neighbors(cell, other) { group.has(other) }
    }
  }

  claim group.has(b)

  prove every route: Route {
    if is_route(route.cells, a, b, filled) { group.has(b) }
  } by {
    prove every i in 0..route.cells.size { group.has(route.cells[i]) }
  }
}

proof fn connections_go_both_ways(a: Cell, b: Cell, filled: Set<Cell>) {
  require are_connected(a, b, filled)

  claim are_connected(b, a, filled) and filled.has(a) and filled.has(b)

  prove every route: Route {
    if is_route(route.cells, a, b, filled) { are_connected(b, a, filled) }
  } by {
    a_route_connects(Route { cells: route.cells.reversed() }, b, a, filled)
  }
}

proof fn connections_join(a: Cell, b: Cell, c: Cell, filled: Set<Cell>) {
  require are_connected(a, b, filled), are_connected(b, c, filled)

  claim are_connected(a, c, filled)

  prove every route: Route {
    if is_route(route.cells, b, c, filled) { are_connected(a, c, filled) }
  } by {
    prove every i in 0..route.cells.size { are_connected(a, route.cells[i], filled) } by {
      if i > 0 {
        a_step_keeps_a_connection(a, route.cells[i - 1], route.cells[i], filled)
      }
    }
  }
}

proof fn connected_cells_share_a_group(a: Cell, b: Cell, other: Cell, filled: Set<Cell>) {
  require are_connected(a, b, filled)

  claim are_connected(other, a, filled) == are_connected(other, b, filled)

  connections_go_both_ways(a, b, filled)
  if are_connected(other, a, filled) { connections_join(other, a, b, filled) }
}

// Taking other groups out of a set doesn't change this one.
proof fn a_group_stands_alone(a: Cell, b: Cell, left: Set<Cell>, filled: Set<Cell>) {
  require every cell in left { filled.has(cell) }
  require every cell: Cell {
    if are_connected(a, cell, filled) { left.has(cell) }
  }

  claim are_connected(a, b, left) == are_connected(a, b, filled)

  prove every route: Route {
    if is_route(route.cells, a, b, left) { are_connected(a, b, filled) }
  } by {
    a_route_connects(route, a, b, filled)
  }

  prove every route: Route {
    if is_route(route.cells, a, b, filled) { are_connected(a, b, left) }
  } by {
    prove every i, cell in route.cells { left.has(cell) } by {
      a_route_connects(Route { cells: route.cells[..i + 1] }, a, cell, filled)
    }

    a_route_connects(route, a, b, left)
  }
}
