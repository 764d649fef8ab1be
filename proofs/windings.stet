// Lemmas about which cells the outlines enclose.
part of hexgrid

spec fn windings_of(sides: [Side], cell: Cell) -> Int {
  sides.sum(side => crossings(side.edge(), cell))
}

// The ray from a center only meets sides 0 and 3 of the cells in its row.
proof fn which_sides_cross(side: Side, cell: Cell) {
  claim crossings(side.edge(), cell)
    == Int(side.cell.r == cell.r and side.direction == 0 and side.cell.q >= cell.q)
      - Int(side.cell.r == cell.r and side.direction == 3 and side.cell.q > cell.q)
}

// The next cell's ray meets the same sides, apart from those between the two cells.
proof fn one_step_along_the_ray(sides: [Side], cell: Cell) {
  decreases sides.size

  claim windings_of(sides, cell)
    == sides.count_of(Side { cell, direction: 0 })
      + if cell_if_on_grid(cell.q + 1, cell.r) is some(next) {
        windings_of(sides, next) - sides.count_of(Side { cell: next, direction: 3 })
      } else {
        0
      }

  if sides.last() is some(side) {
    earlier = sides[..sides.size - 1]
    one_step_along_the_ray(earlier, cell)
    which_sides_cross(side, cell)
  }
}

// By induction along the ray, from the grid's edge.
proof fn exposed_sides_enclose_the_group(sides: [Side], root: Cell, cell: Cell, filled: Set<Cell>) {
  require are_sides_of_group(sides, root, filled)
  decreases grid_radius - cell.q

  claim windings_of(sides, cell) == Int(are_connected(root, cell, filled))

  one_step_along_the_ray(sides, cell)
  if are_connected(root, cell, filled) { connections_go_both_ways(root, cell, filled) }
  if cell_if_on_grid(cell.q + 1, cell.r) is some(next) {
    exposed_sides_enclose_the_group(sides, root, next, filled)

    // A side between the two is traced just if one of them is in the group and the other isn't.
    prove are_neighbors(cell, next) and are_neighbors(next, cell)
    a_step_keeps_a_connection(root, cell, next, filled)
  }
}

// Going in direction 0 leads to an exposed side, and the walk along that gave the group an outline.
proof fn no_group_is_missed(
  cell: Cell,
  grouping: Grouping,
  walks: [List<Side>],
  filled: Set<Cell>,
) {
  require filled.has(cell), grouping.covers(walks, walks.size, filled)
  require every walk in walks { is_closed_walk(walk, filled) }
  require every side: Side { times_walked(walks, side) == Int(is_exposed(side, filled)) }
  decreases grid_radius - cell.q

  claim grouping.outline_of.has(cell)

  side = Side { cell, direction: 0 }
  if not grouping.outline_of.has(cell) {
    a_cell_is_connected_to_itself(cell, filled)
    if side.across(filled) is some(next) {
      no_group_is_missed(next, grouping, walks, filled)
      a_step_keeps_a_connection(cell, cell, next, filled)
      a_group_is_assigned_at_once(grouping, cell, next, filled)
    } else {
      prove every walk in walks { walk.count_of(side) == 0 } by {
        a_walk_stays_in_one_group(walk, cell, filled)
      }

      // That can't be, since the side is exposed.
      prove times_walked(walks, side) == 0
    }
  }
}

proof fn one_outline_encloses_a_cell(
  cell: Cell,
  found: [Outline],
  grouping: Grouping,
  filled: Set<Cell>,
) {
  require found.size == grouping.roots.size, grouping.is_right_about(cell, filled)
  require every i, outline in found { outline.traces_group_of(grouping.roots[i], filled) }

  claim found.sum(outline => outline.windings(cell)) == Int(grouping.outline_of.has(cell))

  prove every count in 0..found.size + 1 {
    found[..count].sum(outline => outline.windings(cell))
      == Int(grouping.outline_of.get(cell) is some(index) and index < count)
  } by {
    if count > 0 {
      an_outline_encloses_its_group(found[count - 1], grouping.roots[count - 1], cell, filled)
    }
  }
}

proof fn finished_outlines_enclose_the_set(
  found: [Outline],
  grouping: Grouping,
  walks: [List<Side>],
  filled: Set<Cell>,
) {
  require found.size == grouping.roots.size, grouping.covers(walks, walks.size, filled)
  require every i, outline in found { outline.traces_group_of(grouping.roots[i], filled) }
  require every walk in walks { is_closed_walk(walk, filled) }
  require every side: Side { times_walked(walks, side) == Int(is_exposed(side, filled)) }

  claim every cell: Cell {
    found.sum(outline => outline.windings(cell)) == Int(filled.has(cell))
  } by {
    one_outline_encloses_a_cell(cell, found, grouping, filled)
    if filled.has(cell) { no_group_is_missed(cell, grouping, walks, filled) }
  }
}
