import random
import ./testing/draws { accepted_layouts, any_cell, any_point }
import ./testing/helpers { cells_of, ends_around, point }
import ./testing/hexagon_model { distance_outside, is_within_limit, tie_margin }
import ./testing/places { Distant, Place, Setup, distant_cell }

// The nearest cell.

test "a position belongs to the cell with the nearest center" (setup: Setup, x: i32, y: i32) {
  layout = setup.layout()
  position = layout.origin + point(F64(x % 100_000), F64(y % 100_000)) / 9973.0 * layout.size
  away = ((layout.center(layout.cell_at(position)) - position) / layout.size).length()
  for cell in Cell(0, 0).range(15).cells() {
    expect away <= ((layout.center(cell) - position) / layout.size).length() + 2e-6
  }
}

test "in any layout, a position gets its nearest cell, unless it's refused" (seed: u64) {
  var rng = random.new(seed)
  for layout in accepted_layouts(edit rng) {
    position = any_point(edit rng, layout.size)
    cell = layout.cell_at(position) catch OffGrid(_) {
      expect not is_within_limit(layout, position)
      continue
    }

    expect distance_outside(layout, position, cell) <= tie_margin(layout, position)
  }
}

test "a position can be nearly as far outside its cell as README.md says" {
  layout = Layout(:flat, 1.5507284243829731, point(-145958372449289.91, -146506482131796.03))
  position = point(146090096648706.31, 150208570681874.56)
  expect distance_outside(layout, position, layout.cell_at(position)).is_near(0.2809, 0.0001)
}

// A slow test gets fewer runs, so one that draws from a seed too takes several places in each.
type Places = [Place; 4]

test "a center leads back to its cell, unless it's beyond the limit" (places: Places, seed: u64) {
  for place in places {
    (setup, cell) = (place.setup, Cell(place.q, place.r))
    origin = point(F64(place.origin.0), F64(place.origin.1))
    sizes: List<F64> = [setup.layout().size, 1e-300, 1e-300 * (F64(setup.digits) + 2.0)]
    remote = sizes.map(size => Layout(setup.orientation, size, origin * size))
    for layout in remote + [setup.layout()] { expect layout.cell_at(layout.center(cell)) == cell }
  }

  var rng = random.new(seed)
  for layout in accepted_layouts(edit rng) {
    cell = any_cell(edit rng)
    center = layout.center(cell)
    if is_within_limit(layout, center) {
      expect layout.cell_at(center) == cell
    } else {
      expect layout.cell_at(center) fails OffGrid {}
    }
  }
}

// Ties on borders.

// The rule as a user would apply it, for cells that are equally near.
fn tie_winner(layout: Layout, cells: [Cell]) -> Cell? {
  cells.max_by(cell => (layout.center(cell).y, layout.center(cell).x))
}

fn side_winner(layout: Layout, cell: Cell, side: Direction) -> Cell? {
  tie_winner(layout, [cell, cell.neighbor(side)])
}

fn corner_winner(layout: Layout, cell: Cell, side: Direction) -> Cell? {
  tie_winner(layout, [cell, cell.neighbor(side), cell.neighbor((side + 5) % 6)])
}

// How many cell sizes to go from a corner, along a side or toward a center, to be out of its tie.
fn clearance(layout: Layout, corner: Point) -> F64 {
  furthest = corner.abs().max(layout.origin.abs()) / layout.size
  from_border = max(1.1e-6, 6e-15 * max(furthest.x, furthest.y))
  from_border * 2.0 / 3.0.sqrt()
}

test "a tie on a side always goes the same way" (places: Places, along: [u8; 4], seed: u64) {
  for i, place in places {
    layout = place.layout()
    for cell in place.cells() {
      for side, (start, end) in ends_around(layout.hexagon(cell)) {
        gap = clearance(layout, start)
        share = gap + (1.0 - 2.0 * gap) * F64(along[i]) / 255.0
        expect layout.cell_at(start + (end - start) * share) == side_winner(layout, cell, side)
      }
    }
  }

  // Near the limit, only the middle of a side is clear of the ties at its corners.
  var rng = random.new(seed)
  for layout in accepted_layouts(edit rng) {
    cell = any_cell(edit rng)
    for side, (start, end) in ends_around(layout.hexagon(cell)) {
      middle = start + (end - start) / 2.0
      if not is_within_limit(layout, middle) { continue }
      expect layout.cell_at(middle) == side_winner(layout, cell, side)
    }
  }
}

test "a tie at a corner always goes the same way" (places: Places, seed: u64, q: i8, r: i8) {
  for place in places {
    layout = place.layout()
    for cell in place.cells() {
      for side, corner in layout.hexagon(cell) {
        expect layout.cell_at(corner) == corner_winner(layout, cell, side)
      }
    }
  }

  var rng = random.new(seed)
  for layout in accepted_layouts(edit rng) {
    for cell in [Cell(q, r), any_cell(edit rng)] {
      for side, corner in layout.hexagon(cell) {
        if not is_within_limit(layout, corner) { continue }
        expect layout.cell_at(corner) == corner_winner(layout, cell, side)
      }
    }
  }
}

test "a far cell's corners go to the same neighbors as a near cell's" {
  layout = Layout(:pointy, 10.0)
  cell = each(Cell(0, 0), Cell(3_000_000_000, 3_000_000_000), Cell(0, 1_000_000_000_000))
  expect layout.hexagon(cell).map(position => layout.cell_at(position).minus(cell))
    == cells_of([(1, 0), (0, 1), (0, 1), (-1, 1), (0, 0), (0, 0)])
}

test "the smallest layout settles ties as any other does" {
  layout = Layout(:pointy, 1e-300)
  expect layout.hexagon(Cell(0, 0)).map(position => layout.cell_at(position))
    == cells_of([(1, 0), (0, 1), (0, 1), (-1, 1), (0, 0), (0, 0)])
}

test "a position just inside a cell isn't taken for a tie" (setup: Setup, x: Distant, y: Distant) {
  layout = setup.layout()
  cell = distant_cell(layout, x, y)
  for corner in layout.hexagon(cell) {
    // This is 1.1 millionths of the size from both of the sides that meet there.
    expect layout.cell_at(corner + (layout.center(cell) - corner) * 1.27e-6) == cell
  }
}

test "further out, what's taken for a tie grows only with the distance" (place: Place) {
  (layout, cell) = (place.layout(), place.cell())
  for corner in layout.hexagon(cell) {
    inward = (layout.center(cell) - corner) * clearance(layout, corner)
    expect layout.cell_at(corner + inward) == cell
  }
}

// The limit on positions.

test "a position has a cell just when it's within the limit" (position: Point) {
  layout = Layout(each(Orientation.all), 1.0)
  if is_within_limit(layout, position) {
    expect layout.cell_at(position) succeeds
  } else {
    expect layout.cell_at(position) fails OffGrid {}
  }
}

test "positions have cells right up to the limit, and none beyond it" (along: i8) {
  size = each(1e-300, 0.3, 0.7, 1.0, 1e9, 1e290)
  limit = 1e14 * size
  layout = Layout(each(Orientation.all), size, point(limit, limit) * each(-1.0, 0.0, 1.0))
  way = each(point(1.0, 0.0), point(0.0, 1.0)) * each(1.0, -1.0)
  aside = way.perpendicular() * (F64(along) / 128.0 * limit)

  edge = way * limit + aside
  expect distance_outside(layout, edge, layout.cell_at(edge)) <= 0.3
  expect layout.cell_at(way * limit.nextafter(F64.infinity()) + aside) fails OffGrid {}
}

test "a stray huge value is refused" {
  stray = each(point(1e17, 3.0), point(3.0, -1e17), point(100000000000001.0, 3.0))

  expect Layout(:pointy, 1.0).cell_at(stray) fails OffGrid {}
}

test "the limit counts cell sizes" {
  expect Layout(:flat, 1.0).cell_at(point(1e14, 1e14)) == Cell(66666666666667, 24401693585629)
  expect Layout(:pointy, 1e9).cell_at(point(1.8e18, 3e9)) == Cell(1039230484, 2)
}

test "the limit counts from zero, and not from the origin" {
  layout = Layout(:pointy, 1.0, point(1e14, 0.0))
  expect layout.cell_at(point(1e14, 3.0)) == Cell(-1, 2)
  expect layout.cell_at(point(100000000000001.0, 3.0)) fails OffGrid {}
}

test "a cell at the grid's edge has a center, which is too far out to place" (along: u8) {
  layout = Layout(each(Orientation.all), 1.0)
  r = grid_radius / 256 * Int(along)
  center = layout.center(Cell(grid_radius - r, r).turned(Cell(0, 0), each(0..6)))
  expect 1.49e18 < center.length() < 1.74e18
  expect layout.cell_at(center) fails OffGrid {}
}

test "the failure's message covers both the grid's edge and the limit" {
  expect "{OffGrid {}}".contains("edge of the hexagonal grid, or isn't within 1e14 cell sizes")
}

test "a position that isn't finite is off the grid" {
  layout = Layout(each(Orientation.all), 1.0)
  bad = each(F64.nan(), F64.infinity(), -F64.infinity())
  expect layout.cell_at(each(point(bad, 0.0), point(0.0, bad))) fails OffGrid {}
}
