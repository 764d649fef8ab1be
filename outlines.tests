import random
import ./testing/helpers { cells_of, ends_around, grid_tips }

// For each outline, the number of corners on its outer border and then on each hole.
fn corner_counts(cells: [Cell]) -> List<List<Int>> {
  outlines(cells).map(outline => ([outline.outer] + outline.holes).map(border => border.size))
}

test "one cell's outline is its corners, from the top" {
  cell = Cell(2, -7)
  outer = [5, 0, 1, 2, 3, 4].map(side => cell.corner(side))
  expect outlines([cell]) == [Outline { outer, holes: [] }]
  expect outlines([]).is_empty()
}

test "an island in a hole has its own outline, and keeps its own hole" {
  center = Cell(0, 0)
  expect corner_counts(center.ring(1) + center.ring(3)) == [[42, 30], [18, 6]]
}

test "a group can have several holes" {
  expect corner_counts(Cell(0, 0).ring(1) + Cell(2, 0).ring(1)) == [[26, 6, 6]]
}

// In order of r and then q, which is neither the order of q nor its reverse.
fn scattered_cells() -> List<Cell> { cells_of([(1, -2), (-2, 0), (2, 0), (-1, 2)]) }

test "outlines are in order of r, and then of q" {
  starts = outlines(scattered_cells().reversed()).map(outline => outline.outer[0])
  expect starts == scattered_cells().map(cell => cell.corner(5))
}

test "holes are in the same order, and each goes counterclockwise from its top" {
  gaps = scattered_cells()
  sieve = Cell(0, 0).range(3).cells().filter(cell => not gaps.has(cell))
  holes = gaps.map(gap => [5, 4, 3, 2, 1, 0].map(side => gap.corner(side)))
  expect outlines(each(sieve, sieve.reversed())).map(outline => outline.holes) == [holes]
}

test "cells at the grid's edge have outlines" {
  expect corner_counts(grid_tips()) == List.filled(6, [6])
}

// The model knows nothing of sides or walks. It looks at the outlines as polygons in the plane.

// How many times the edges go clockwise around the point.
fn windings(edges: [(Point, Point)], point: Point) -> Int {
  edges.sum(((a, b)) => {
    turn_there = (b - a).cross(point - a)
    Int(a.y <= point.y < b.y and turn_there > 0.0) - Int(b.y <= point.y < a.y and turn_there < 0.0)
  })
}

fn groups_by_merging(cells: [Cell]) -> List<Set<Cell>> {
  var groups = List<Set<Cell>>()
  for cell in cells {
    var merged = Set.of([cell]), apart = List<Set<Cell>>()
    for group in groups {
      if group.any(other => other.distance(cell) <= 1) {
        merged.add_all(group)
      } else {
        apart.push(group)
      }
    }

    groups = apart + [merged]
  }

  groups
}

// With points facing up, the order of r and then q is the order in which a page is read.
fn reading_order(corner: Corner) -> (F64, F64) {
  point = Layout(:pointy, 1.0).position(corner)
  (point.y, point.x)
}

fn expect_in_order(borders: [List<Corner>]) {
  places = borders.map(border => border.map(corner => reading_order(corner)))
  for i, border in places {
    expect border[1..].all(place => border[0] < place)
    expect i == 0 or places[i - 1][0] < border[0]
  }
}

// The cells are all in `board`.
fn expect_right_outlines(cells: [Cell], board: [Cell]) {
  layout = Layout(:pointy, 1.0)
  groups = groups_by_merging(cells)
  var enclosed = List<Set<Cell>>(), seen = Set<Corner>()
  found = outlines(cells)
  expect_in_order(found.map(outline => outline.outer))
  for outline in found {
    expect_in_order(outline.holes)
    var all_edges = List<(Point, Point)>()
    for i, border in [outline.outer] + outline.holes {
      expect border.all(corner => seen.add(corner))
      sides = ends_around(border.map(corner => layout.position(corner)))
      expect sides.all(((a, b)) => (b - a).length().is_near(1.0, 1e-9))
      expect (sides.sum(((a, b)) => a.cross(b)) > 0.0) == (i == 0)
      all_edges.append(sides)
    }

    var inside = Set<Cell>()
    for cell in board {
      count = windings(all_edges, layout.center(cell))
      expect count is 0 | 1
      if count == 1 { inside.add(cell) }
    }

    enclosed.push(inside)
  }

  expect enclosed.size == groups.size and groups.all(group => enclosed.has(group))
}

test "each outline encloses one group, for every set of a cell and its neighbors" {
  board = Cell(0, 0).range(1).cells()
  for chosen in 0..128 {
    cells = [0, 1, 2, 3, 4, 5, 6].filter(i => ((chosen >> i) & 1) == 1).map(i => board[i])
    expect_right_outlines(cells, Cell(0, 0).range(2).cells())
  }
}

test "each outline encloses one group, on a board that's filled at random" (seed: u32) {
  var rng = random.new(seed), cells = List<Cell>()

  // Each ring has its own density, which makes islands in holes common.
  for radius in 0..=6 {
    percent = [0, 40, 70, 100][rng.below(4)]
    cells.append(Cell(1, -2).ring(radius).filter(_ => rng.below(100) < percent))
  }

  expect_right_outlines(cells, Cell(1, -2).range(7).cells())

  var shuffled = cells + cells.first_items(9)
  rng.shuffle(edit shuffled)
  expect outlines(shuffled) == outlines(cells)
}

test "several groups each keep their own holes" (seed: u32) {
  var rng = random.new(seed), cells = List<Cell>()

  // The patches share rows, so the holes of one come between those of another.
  for center in cells_of([(-8, 0), (0, 1), (9, -1)]) {
    cells.append(center.ring(3) + center.range(2).cells().filter(_ => rng.below(100) < 75))
  }

  expect_right_outlines(cells, Cell(0, 0).range(13).cells())
}

test "outlines have the same shape at each tip of the grid" {
  toward = each(Cell(0, 0).neighbors())
  shift = Cell(toward.q * (grid_radius - 3), toward.r * (grid_radius - 3))
  cells = Cell(0, 0).ring(1) + Cell(0, 0).ring(3)
  expect borders_from(shift, cells.map(cell => cell.plus(shift))) == borders_from(Cell(0, 0), cells)
}

// For each outline, the corners on each of its borders, measured from `base`.
fn borders_from(base: Cell, cells: [Cell]) -> List<List<List<(Int, Int)>>> {
  outlines(cells).map(outline => ([outline.outer] + outline.holes).map(border => {
    border.map(corner => (corner.q_thirds - 3 * base.q, corner.r_thirds - 3 * base.r))
  }))
}
