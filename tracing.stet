// Walks around a set of cells, one side at a time.
part of hexgrid

// One of a cell's sides. It runs clockwise, so the cell is on its right.
data Side { cell: Cell, direction: Direction }

fn Side.start(self) -> Corner { @cell.corner(@direction) }

// Returns the cell across the side, if that's in the set.
fn Side.across(self, filled: Set<Cell>) -> Cell? {
  claim (result is not none) == any cell in filled {
    cell.q == @cell.q + step(@direction).0 and cell.r == @cell.r + step(@direction).1
  }

  cell = @cell.neighbor(@direction) catch OffGrid(_) { return none }
  if filled.has(cell) { cell } else { none }
}

// Returns the exposed side that starts where this one ends. Only three cells meet at a corner, so
// unlike on a square grid, there's never a choice.
fn Side.next(self, filled: Set<Cell>) -> Side {
  claim result.start() == @cell.corner((@direction + 1) % 6)
  claim if is_exposed(self, filled) { is_exposed(result, filled) }

  ahead = Side { cell: @cell, direction: (@direction + 1) % 6 }
  neighbor = ahead.across(filled) else return ahead
  Side { cell: neighbor, direction: previous(@direction) }
}

// Sorts the exposed sides into closed walks. Each walk begins at its first corner in order of r and
// then q, and the walks are in the order of those corners.
fn closed_walks(filled: Set<Cell>) -> List<List<Side>> {
  claim every walk in result { is_closed_walk(walk, filled) }
  claim every side: Side { times_walked(result, side) == Int(is_exposed(side, filled)) }
  claim are_walks_in_order(result)

  sides = in_corner_order(exposed_sides(filled))
  var unwalked = Set.of(sides), walks = List<List<Side>>()
  for at, start in sides {
    invariant has_whole_walks(unwalked, filled)
    invariant every side in sides[..at] { not unwalked.has(side) }
    invariant every side: Side {
      times_walked(walks, side) + Int(unwalked.has(side)) == Int(is_exposed(side, filled))
    }

    invariant every walk in walks { is_closed_walk(walk, filled) }
    invariant are_walks_in_order(walks)
    invariant every walk in walks {
      at > 0 and is_no_later(walk[0].start(), sides[at - 1].start())
    }

    prove every side in unwalked { is_no_later(start.start(), side.start()) }
    if unwalked.has(start) { walks.push(walk_from(start, filled, edit unwalked)) }
  }

  walks
}

fn in_corner_order(take sides: List<Side>) -> List<Side> {
  claim every side: Side { result.has(side) == (old sides).has(side) }
  claim every j in 0..result.size {
    every i in 0..j { is_no_later(result[i].start(), result[j].start()) }
  }

  sides.sort_by(side => (side.start().r_thirds, side.start().q_thirds))
  sides
}

fn exposed_sides(filled: Set<Cell>) -> List<Side> {
  claim every side: Side { result.has(side) == is_exposed(side, filled) }

  var sides = List<Side>()
  for cell in filled {
    invariant every side: Side {
      sides.has(side) == (is_exposed(side, filled) and not _rest.has(side.cell))
    }

    spec before = sides
    for direction in 0..6 {
      invariant every side: Side {
        sides.has(side)
          == (before.has(side)
            or (is_exposed(side, filled) and side.cell == cell and side.direction < direction))
      }

      side = Side { cell, direction }
      if side.across(filled) is none { sides.push(side) }
    }
  }

  sides
}

fn walk_from(start: Side, filled: Set<Cell>, edit unwalked: Set<Side>) -> List<Side> {
  proved require unwalked.has(start) and has_whole_walks(unwalked, filled)

  claim is_closed_walk(result, filled) and not unwalked.has(start)
  claim result[0] == start and every side in result { (old unwalked).has(side) }
  claim has_whole_walks(unwalked, filled)
  claim every side: Side {
    result.count_of(side) + Int(unwalked.has(side)) == Int((old unwalked).has(side))
  }

  var walk = List<Side>(), side = start
  while unwalked.swap_remove(side) {
    decreases unwalked.size
    invariant is_exposed(side, filled)
    invariant if walk.is_empty() {
      side == start
    } else {
      walk[0] == start and walk[walk.size - 1].next(filled) == side
    }

    invariant every i in 1..walk.size { walk[i - 1].next(filled) == walk[i] }
    invariant every other: Side {
      walk.count_of(other) + Int(unwalked.has(other)) == Int((old unwalked).has(other))
    }

    invariant every done in walk { is_exposed(done, filled) and not unwalked.has(done) }
    invariant is_whole_apart_from(unwalked, start, side, filled)

    proof walks_never_merge(side, filled)
    walk.push(side)
    side = side.next(filled)
  }

  walk
}

// Whether the side has a cell of the set on its right, and none on its left.
spec fn is_exposed(side: Side, filled: Set<Cell>) -> Bool {
  filled.has(side.cell) and side.across(filled) is none
}

spec fn is_closed_walk(walk: [Side], filled: Set<Cell>) -> Bool {
  walk.size > 0
    and (every side in walk { is_exposed(side, filled) })
    and walk[walk.size - 1].next(filled) == walk[0]
    and every i in 1..walk.size { walk[i - 1].next(filled) == walk[i] }
}

spec fn times_walked(walks: [List<Side>], side: Side) -> Int {
  walks.sum(walk => walk.count_of(side))
}

spec fn starts_at_first_corner(walk: [Side]) -> Bool {
  walk.size > 0 and every side in walk { is_no_later(walk[0].start(), side.start()) }
}

spec fn are_walks_in_order(walks: [List<Side>]) -> Bool {
  (every walk in walks { starts_at_first_corner(walk) }) and every j in 0..walks.size {
    every i in 0..j { is_no_later(walks[i][0].start(), walks[j][0].start()) }
  }
}
