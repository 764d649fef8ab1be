import random { Rng }
import ./testing/draws { accepted_layouts, any_middle, point_near }
import ./testing/helpers { cells_of, point }
import ./testing/hexagon_model { meets, tie_margin }
import ./testing/places { Place }

test "an edge reaches the cells that it passes through" {
  edge = Edge.between(point(0.0, 7.0), point(30.0, 7.0))
  expect Layout(:pointy, 10.0).cells_reached_by(edge)
    == cells_of([(0, 0), (1, 0), (2, 0), (0, 1), (1, 1)])
}

test "a side cuts nothing, and reaches just the cells that own parts of it" (place: Place) {
  (layout, cell) = (place.layout(), place.cell())
  corners = layout.hexagon(cell)
  for side, start in corners {
    end = corners[(side + 1) % 6]
    owners = [start, start.mix(end, 0.5), end].map(position => layout.cell_at(position))
    expect Set.of(layout.cells_reached_by(Edge.between(start, end))) == Set.of(owners)
    expect layout.cells_cut_by(Edge.between(start, end)).is_empty()
  }
}

test "an edge that only touches a corner cuts nothing there" (place: Place) {
  (layout, cell) = (place.layout(), place.cell())
  for side in 0..6 {
    // These two corners are on a line through the cell's own, at right angles to its radius.
    (before, after) = (cell.neighbor((side + 5) % 6), cell.neighbor(side))
    edge = Edge.between(
      layout.position(before.corner((side + 4) % 6)),
      layout.position(after.corner((side + 2) % 6)),
    )

    expect Set.of(layout.cells_cut_by(edge)) == Set.of([before, after])
  }
}

test "in any layout, an edge reaches and cuts the hexagons that it meets" (seed: u64) {
  var rng = random.new(seed)
  for layout in accepted_layouts(edit rng).first_items(20) {
    middle = any_middle(edit rng, layout)
    a = point_near(edit rng, layout, middle, 2.0)
    far = point_near(edit rng, layout, middle, 2.0)
    short = a + (far - a) * 1.0.ldexp(-rng.below(1100))
    b = [far, short, point(a.x, far.y), point(far.x, a.y), point(far.x, short.y)][rng.below(5)]
    margin = tie_margin(layout, a)
    reached = layout.cells_reached_by(Edge.between(a, b))
    cut = layout.cells_cut_by(Edge.between(a, b))
    expect reached.all(cell => meets(layout, a, b, cell, 1.25 * margin))
    expect cut.all(cell => meets(layout, a, b, cell, 0.0))
    for cell in layout.cell_at(middle).range(4).cells() {
      if meets(layout, a, b, cell, -margin) { expect reached.has(cell) and cut.has(cell) }
    }
  }
}

// Returns two positions as close as F64s get, one in the cell at `inside` and one in another.
fn astride_a_border(layout: Layout, inside: Point, outside: Point) -> (Point, Point) {
  cell = layout.cell_at(inside)
  var near = inside, far = outside
  for _ in 0..60 {
    middle = near + (far - near) / 2.0
    if layout.cell_at(middle) == cell { near = middle } else { far = middle }
  }

  (near, far)
}

// Draws a way that's up to `length` cell sizes long on each axis, and finds a border on it. The
// edges up to, across and on from that border have to reach the cells of their ends.
fn expect_ends_reached(edit rng: Rng, layout: Layout, inside: Point, length: F64) {
  outside = point_near(edit rng, layout, inside, length)
  (near, far) = astride_a_border(layout, inside, outside)
  for (a, b) in [(inside, far), (near, far), (near, outside)] {
    reached = layout.cells_reached_by(Edge.between(a, b))
    expect reached.has(layout.cell_at(a)) and reached.has(layout.cell_at(b))
  }
}

test "an edge reaches the cell of an end that's barely in it" (seed: u64) {
  var rng = random.new(seed)
  for layout in accepted_layouts(edit rng).first_items(50) {
    inside = point_near(edit rng, layout, any_middle(edit rng, layout), 2.0)
    expect_ends_reached(edit rng, layout, inside, 50.0)
  }

  // Near the origin, positions are hardly rounded, so a long or a short edge's own rounding shows.
  for orientation in Orientation.all {
    layout = Layout(orientation, 0.3)
    for (spread, length) in [(2.0, 3000.0)] + List.filled(20, (0.5, 3.0)) {
      inside = point_near(edit rng, layout, layout.origin, spread)
      expect_ends_reached(edit rng, layout, inside, length)
    }
  }
}

test "an upright edge reaches the flat cells whose tips it touches, since cell_at gives some" {
  layout = Layout(:flat, 10.0)
  expect layout.cell_at(point(800.0, 294.448628626455)) == Cell(54, -10)
  reached = layout.cells_reached_by(Edge.between(point(800.0, 1.0), point(800.0, 600.0)))
  expect reached.filter(cell => cell.q == 54) == List.filled_by(34, i => Cell(54, i - 26))
}

test "a position by itself reaches its own cell and no other" (seed: u64) {
  var rng = random.new(seed)
  for layout in accepted_layouts(edit rng) {
    position = any_middle(edit rng, layout)
    expect layout.cells_reached_by(Edge.between(position, position)) == [layout.cell_at(position)]
  }
}

test "a long edge settles its last tie as it does its first" {
  (layout, rows) = (Layout(:pointy, 0.3), 100_000)
  (top, bottom) = (layout.center(Cell(0, 0)), layout.center(Cell(-rows / 2, rows)))

  // In the even rows it goes through a center, and in the odd ones it runs along a side.
  column = List.filled_by(rows + 1, r => Cell(-(r / 2), r))
  expect layout.cells_reached_by(Edge.between(top, bottom)) == column
  expect layout.cells_cut_by(Edge.between(top, bottom)) == column.filter(cell => cell.r % 2 == 0)
}
