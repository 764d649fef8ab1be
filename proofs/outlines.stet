// Invariants and lemmas for outlines.stet.
part of hexgrid

spec data Grouping { outline_of: Map<Cell, Size>, ungrouped: Set<Cell>, roots: List<Cell> }

// Whether each cell that's connected to a root has that root's index, and the rest are ungrouped.
spec fn Grouping.is_valid(self, filled: Set<Cell>) -> Bool {
  opaque
  every cell: Cell { @is_right_about(cell, filled) }
}

spec fn Grouping.is_right_about(self, cell: Cell, filled: Set<Cell>) -> Bool {
  index = Int(@outline_of.get(cell) else 0)
  @ungrouped.has(cell) == (filled.has(cell) and not @outline_of.has(cell))
    and (if @outline_of.has(cell) {
      index < @roots.size and are_connected(@roots[index], cell, filled)
    })
    and every i, root in @roots {
      are_connected(root, cell, filled) == (@outline_of.has(cell) and i == index)
    }
}

// Whether it's valid, and has the groups of the first `count` walks.
spec fn Grouping.covers(self, walks: [List<Side>], count: Int, filled: Set<Cell>) -> Bool {
  opaque
  @is_valid(filled) and every i, walk in walks {
    if i < count { walk.size > 0 and @outline_of.has(walk[0].cell) }
  }
}

proof fn a_group_is_assigned_at_once(grouping: Grouping, a: Cell, b: Cell, filled: Set<Cell>) {
  require grouping.is_valid(filled), are_connected(a, b, filled), not grouping.outline_of.has(a)

  claim grouping.ungrouped.has(b) and not grouping.outline_of.has(b)

  if grouping.outline_of.get(b) is some(index) {
    connected_cells_share_a_group(a, b, grouping.roots[index], filled)
  }
}

proof fn a_walk_finds_its_root(
  grouping: Grouping,
  walks: [List<Side>],
  at: Int,
  filled: Set<Cell>,
) {
  require 0 <= at < walks.size, walks[at].size > 0, grouping.covers(walks, at, filled)

  spec cell = walks[at][0].cell

  claim grouping.is_right_about(cell, filled)
  claim if grouping.outline_of.has(cell) {
    grouping.covers(walks, at + 1, filled)
  } else {
    borders_of(walks, at, cell, filled).size == 0
  }

  if not grouping.outline_of.has(cell) {
    prove every count in 0..at + 1 { borders_of(walks, count, cell, filled).size == 0 } by {
      if count > 0 and is_around(walks[count - 1], cell, filled) {
        a_group_is_assigned_at_once(grouping, cell, walks[count - 1][0].cell, filled)
      }
    }
  }
}

proof fn adding_a_group(
  before: Grouping,
  after: Grouping,
  walks: [List<Side>],
  at: Int,
  filled: Set<Cell>,
) {
  require 0 <= at < walks.size, walks[at].size > 0, before.covers(walks, at, filled)

  spec root = walks[at][0].cell

  require filled.has(root), not before.outline_of.has(root), after.roots == before.roots + [root]
  require every cell: Cell {
    if are_connected(root, cell, before.ungrouped) {
      not after.ungrouped.has(cell)
        and after.outline_of.get(cell) is some(index)
        and index == before.roots.size
    } else {
      after.ungrouped.has(cell) == before.ungrouped.has(cell)
        and after.outline_of.get(cell) == before.outline_of.get(cell)
    }
  }

  claim after.covers(walks, at + 1, filled)

  prove every cell: Cell {
    if are_connected(root, cell, filled) { before.ungrouped.has(cell) }
  } by {
    a_group_is_assigned_at_once(before, root, cell, filled)
  }

  prove every cell: Cell { after.is_right_about(cell, filled) } by {
    a_group_stands_alone(root, cell, before.ungrouped, filled)
  }

  a_cell_is_connected_to_itself(root, filled)
}

spec fn is_around(walk: [Side], root: Cell, filled: Set<Cell>) -> Bool {
  walk.size > 0 and are_connected(root, walk[0].cell, filled)
}

spec fn corners_of(walk: [Side]) -> List<Corner> { walk.map(side => side.start()) }

// The borders that the first `count` walks give the root's group.
spec fn borders_of(
  walks: [List<Side>],
  count: Int,
  root: Cell,
  filled: Set<Cell>,
) -> [List<Corner>] {
  if count <= 0 or count > walks.size { return [] }
  earlier = borders_of(walks, count - 1, root, filled)
  if is_around(walks[count - 1], root, filled) {
    earlier + [corners_of(walks[count - 1])]
  } else {
    earlier
  }
}

// Whether the first `count` walks have each gone to the outline of their group.
spec fn are_assembled(
  found: [Outline],
  walks: [List<Side>],
  count: Int,
  roots: [Cell],
  filled: Set<Cell>,
) -> Bool {
  opaque
  found.size == roots.size
    and (every i, root in roots {
      filled.has(root) and found[i].borders() == borders_of(walks, count, root, filled)
    })
    and are_in_order_up_to(found.map(outline => outline.outer), walks, count)
}

// Whether the borders are in order, and none starts after the walk at `next`.
spec fn are_in_order_up_to(borders: [List<Corner>], walks: [List<Side>], next: Int) -> Bool {
  opaque
  are_in_order(borders)
    and if 0 <= next < walks.size and walks[next].size > 0 {
      every border in borders {
        border.size > 0 and is_no_later(border[0], walks[next][0].start())
      }
    }
}

proof fn adding_a_hole(
  before: [Outline],
  after: [Outline],
  index: Int,
  walks: [List<Side>],
  at: Int,
  roots: [Cell],
  filled: Set<Cell>,
) {
  require 0 <= at < walks.size,
    are_walks_in_order(walks),
    are_assembled(before, walks, at, roots, filled)
  require 0 <= index < before.size, after.size == before.size
  require every i, root in roots { is_around(walks[at], root, filled) == (i == index) }
  require every i, outline in before { i == index or after[i] == outline }
  require after[index].outer == before[index].outer
  require after[index].holes == before[index].holes + [corners_of(walks[at])]

  claim are_assembled(after, walks, at + 1, roots, filled)
}

proof fn adding_an_outline(
  before: [Outline],
  after: [Outline],
  walks: [List<Side>],
  at: Int,
  roots: [Cell],
  filled: Set<Cell>,
) {
  require 0 <= at < walks.size,
    are_walks_in_order(walks),
    are_assembled(before, walks, at, roots, filled)
  require walks[at].size > 0,
    filled.has(walks[at][0].cell),
    borders_of(walks, at, walks[at][0].cell, filled).size == 0
  require every root in roots { not is_around(walks[at], root, filled) }
  require after.size == before.size + 1, after[..before.size] == before
  require after[before.size].outer == corners_of(walks[at]), after[before.size].holes.size == 0

  claim are_assembled(after, walks, at + 1, roots + [walks[at][0].cell], filled)

  a_cell_is_connected_to_itself(walks[at][0].cell, filled)
}

// The sides of the walks that `borders_of` picks.
spec fn sides_of(walks: [List<Side>], count: Int, root: Cell, filled: Set<Cell>) -> [Side] {
  if count <= 0 or count > walks.size { return [] }
  earlier = sides_of(walks, count - 1, root, filled)
  if is_around(walks[count - 1], root, filled) { earlier + walks[count - 1] } else { earlier }
}

proof fn the_next_side_joins_on(side: Side, filled: Set<Cell>) {
  require is_exposed(side, filled)

  claim side.edge() == (side.start(), side.next(filled).start())
  claim are_connected(side.cell, side.next(filled).cell, filled)

  a_cell_is_connected_to_itself(side.cell, filled)
  a_step_keeps_a_connection(side.cell, side.cell, side.next(filled).cell, filled)
}

proof fn a_walk_stays_in_one_group(walk: [Side], root: Cell, filled: Set<Cell>) {
  require is_closed_walk(walk, filled)

  claim every side in walk {
    are_connected(root, side.cell, filled) == is_around(walk, root, filled)
  }

  prove every i in 0..walk.size {
    are_connected(root, walk[i].cell, filled) == is_around(walk, root, filled)
  } by {
    if i > 0 {
      the_next_side_joins_on(walk[i - 1], filled)
      connected_cells_share_a_group(walk[i - 1].cell, walk[i].cell, root, filled)
    }
  }
}

proof fn corners_keep_the_sides(walk: [Side], filled: Set<Cell>) {
  require is_closed_walk(walk, filled)

  claim edges_around(corners_of(walk)) == walk.map(side => side.edge())

  prove every i, side in walk { edges_around(corners_of(walk))[i] == side.edge() } by {
    the_next_side_joins_on(side, filled)
    prove side.next(filled) == walk[if i + 1 < walk.size { i + 1 } else { 0 }]
  }
}

proof fn borders_are_in_order(walks: [List<Side>], count: Int, root: Cell, filled: Set<Cell>) {
  require 0 <= count <= walks.size, are_walks_in_order(walks)

  claim are_in_order_up_to(borders_of(walks, count, root, filled), walks, count)

  if count > 0 { borders_are_in_order(walks, count - 1, root, filled) }
}

proof fn borders_keep_the_sides(walks: [List<Side>], count: Int, root: Cell, filled: Set<Cell>) {
  require 0 <= count <= walks.size, every walk in walks { is_closed_walk(walk, filled) }

  claim edges_of(borders_of(walks, count, root, filled))
    == sides_of(walks, count, root, filled).map(side => side.edge())

  if count > 0 {
    borders_keep_the_sides(walks, count - 1, root, filled)
    corners_keep_the_sides(walks[count - 1], filled)
  }
}

proof fn a_side_goes_to_its_group(
  side: Side,
  walks: [List<Side>],
  count: Int,
  root: Cell,
  filled: Set<Cell>,
) {
  require 0 <= count <= walks.size, every walk in walks { is_closed_walk(walk, filled) }

  claim sides_of(walks, count, root, filled).count_of(side)
    == if are_connected(root, side.cell, filled) { times_walked(walks[..count], side) } else { 0 }

  if count > 0 {
    a_side_goes_to_its_group(side, walks, count - 1, root, filled)
    a_walk_stays_in_one_group(walks[count - 1], root, filled)
  }
}

proof fn a_finished_outline(
  found: [Outline],
  i: Int,
  walks: [List<Side>],
  roots: [Cell],
  filled: Set<Cell>,
) {
  require 0 <= i < found.size,
    found.size == roots.size,
    are_assembled(found, walks, walks.size, roots, filled)
  require are_walks_in_order(walks), every walk in walks { is_closed_walk(walk, filled) }
  require every side: Side { times_walked(walks, side) == Int(is_exposed(side, filled)) }

  claim filled.has(roots[i]),
    are_in_order(found[i].borders()),
    found[i].traces_group_of(roots[i], filled)

  borders_are_in_order(walks, walks.size, roots[i], filled)
  borders_keep_the_sides(walks, walks.size, roots[i], filled)
  traced = Traced { sides: sides_of(walks, walks.size, roots[i], filled) }
  prove every side: Side {
    traced.sides.count_of(side)
      == Int(is_exposed(side, filled) and are_connected(roots[i], side.cell, filled))
  } by {
    a_side_goes_to_its_group(side, walks, walks.size, roots[i], filled)
  }
}

proof fn finished_outlines_trace_their_groups(
  found: [Outline],
  walks: [List<Side>],
  roots: [Cell],
  filled: Set<Cell>,
) {
  require found.size == roots.size, are_assembled(found, walks, walks.size, roots, filled)
  require are_walks_in_order(walks), every walk in walks { is_closed_walk(walk, filled) }
  require every side: Side { times_walked(walks, side) == Int(is_exposed(side, filled)) }

  claim are_in_order(found.map(outline => outline.outer))
  claim every i, outline in found {
    filled.has(roots[i])
      and are_in_order(outline.borders())
      and outline.traces_group_of(roots[i], filled)
  } by {
    a_finished_outline(found, i, walks, roots, filled)
  }
}
