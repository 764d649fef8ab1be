// Runs each call that builds a list on about a million cells, and prints how long it took.
import hexgrid { Cell, Layout, OffGrid, Point, Shape, TooManyCells }
import math { tau }
import random

data Wrong { job: Text }

fn check(job: Str, is_right: fn() -> Bool fails OffGrid | TooManyCells) {
  start = Clock.monotonic()
  if not is_right() { fail Wrong { job } }
  Console.print("{job}: {Clock.monotonic() - start}")
}

fn main() {
  center = Cell(-5, 9)
  radius = 577
  cells = center.range(radius).cells()
  layout = Layout(:flat, 0.3)

  check("range", () => center.range(radius).cells().size == 3 * radius * (radius + 1) + 1)
  check("ring", () => center.ring(166_667).size == 1_000_002)
  check("line", () => center.line_to(center.plus(Cell(1_000_000, -314_159))).size == 1_000_001)
  check_default_limit()
  check("turn", () => hexgrid.turn(hexgrid.turn(cells, center, 2), center, 4) == cells)
  check("turn in place", () => hexgrid.turn_in_place(cells, 1) == hexgrid.turn(cells, center, 1))
  check("turn in place, at the grid's edge", () => {
    far = Cell(hexgrid.grid_radius - radius, 0)
    piece = far.range(radius).cells()
    hexgrid.turn_in_place(piece, 1) == hexgrid.turn(piece, far, 1)
  })

  check("positions", () => cells.all(cell => layout.cell_at(layout.center(cell)) == cell))

  check("one solid outline", () => {
    hexgrid.outlines(cells).map(outline => outline.outer.size) == [12 * radius + 6]
  })

  // No two of these are neighbors.
  spots = cells.filter(cell => is_spot(cell) and center.distance(cell) < radius)
  check("densest islands", () => hexgrid.outlines(spots).size == spots.size)
  check("a million islands", () => {
    hexgrid.outlines(cells.map(cell => cell.plus(cell))).size == cells.size
  })

  check("most holes", () => {
    sieve = cells.filter(cell => not is_spot(cell) or center.distance(cell) == radius)
    hexgrid.outlines(sieve).map(outline => outline.holes.size) == [spots.size]
  })

  check_shapes(layout, cells)
  check_zigzags()
}

// The longest lists that need no number, and one that does.
fn check_default_limit() {
  home = Cell(0, 0)
  check("longest line", () => home.line_to(Cell(9_999_999, 0)).size == 10_000_000)
  check("longer line", () => home.line_to(Cell(10_000_000, 0), 10_000_001).size == 10_000_001)
  check("largest ring", () => home.ring(1_666_666).size == 9_999_996)
  check("largest range", () => home.range(1825).cells().size == 9_997_351)
}

fn check_shapes(layout: Layout, cells: [Cell]) {
  smooth = coastline(layout, roughness: 0.002)
  check("coastline", () => {
    cover = layout.cover(smooth, 2_000_000)
    [cover.whole, cover.centered, cover.reached].all(list => 990_000 < list.size < 1_010_000)
  })

  // Each edge crosses about a hundred cells, which many of the others cross too.
  jagged = coastline(layout, roughness: 0.5)
  check(
    "jagged coastline",
    () => 990_000 < layout.cover(jagged, 2_000_000).centered.size < 1_050_000,
  )

  check("refusal", () => {
    _ = layout.cover(smooth, 900_000) catch TooManyCells(_) { return true }
    false
  })

  check("cover of an outline", () => {
    border = hexgrid.outlines(cells)[0].outer.map(corner => layout.position(corner))
    cover = layout.cover(Shape { borders: [border] }, 2_000_000)
    cover.centered == cells and cover.whole == cells
  })

  check("a million edges, far apart", () => {
    specks = cells[..250_000].map(cell => Cell(cell.q * 1_000_000_000, cell.r * 1_000_000_000))
    half = Point { x: 0.1, y: 0.1 }
    borders = specks.flat_map(cell => {
      Shape.rectangle(layout.center(cell) - half, layout.center(cell) + half).borders
    })

    layout.cover(Shape { borders }, specks.size).centered == specks
  })
}

// Shapes with few cells, whose every edge crosses a whole row of them. README.md's figures for
// limiting a shape's positions come from these, with more positions.
fn check_zigzags() {
  layout = Layout(:pointy, 1.0)
  var rng = random.new(1)
  zigzag = List.filled_by(10_000, i => Point { x: F64(i % 2) * 1700.0, y: rng.float() })
  check("zigzag", () => layout.cover(Shape { borders: [zigzag] }, 2000).reached.size == 1964)

  // At this height, each center is so near to a tie that it takes exact arithmetic.
  ties = List.filled_by(1000, i => Point { x: F64(i % 2) * 3450.0, y: 9e-7 })
  check("zigzag of ties", () => layout.cover(Shape { borders: [ties] }, 2000).reached.size == 1993)
}

// A border of 100,000 edges around about a million cells.
fn coastline(layout: Layout, roughness: F64) -> Shape {
  var rng = random.new(1)
  border = List.filled_by(100_000, i => {
    angle = tau * F64(i) / 100_000.0
    radius = 909.0 * layout.size * (1.0 + roughness * (rng.float() - 0.5))
    Point { x: angle.cos(), y: angle.sin() } * radius
  })

  Shape { borders: [border] }
}

fn is_spot(cell: Cell) -> Bool { (cell.q - cell.r) % 3 == 0 }
